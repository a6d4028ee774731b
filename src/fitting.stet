// Fits one more shift in beside the work that's already there: which rules the whole of it would
// break, and the longest stretch of it that breaks none.
import ./caps { Cap, Rule }
import ./clock { Minute, Span, span_between }
import ./diary { Diary }

// The order in which reasons are given.
table place(rule: Rule) -> Int {
  :overlap         => 0
  :too_young       => 1
  :too_early(_)    => 2
  :in_class        => 3
  :after_curfew(_) => 4
  :over_daily(_)   => 5
  :over_weekly(_)  => 6
}

// Returns each rule once. Two of one kind are in the order of their caps.
pub fn rules_broken(span: Span, work: Diary, limits: [Cap]) -> List<Rule> {
  var rules = List<Rule>()
  if work.minutes_in(span) > 0 { rules.push(:overlap) }
  for cap in limits {
    if goes_over(span, work, cap) { rules.push_unique(cap.rule) }
  }

  rules.sorted_by(rule => place(rule))
}

// The span's new minutes count after all the work in the window, even what's later in time. If it
// has none there, it's over the cap only if the work that it shares is, as in a check.
fn goes_over(span: Span, work: Diary, cap: Cap) -> Bool {
  part = span.shared_with(cap.window) else return false
  added = part.minutes() - work.minutes_in(part)
  counted = if added > 0 { cap.window } else { Span { start: cap.window.start, end: part.end } }
  work.minutes_in(counted) + added > cap.allowance
}

// Returns the earliest on a tie, or none if not one minute fits.
pub fn longest_stretch(span: Span, work: Diary, limits: [Cap]) -> Span? {
  left =
    limits.map(cap => Cap { ..cap, allowance: max(0, cap.allowance - work.minutes_in(cap.window)) })
  work.gaps_in(span)
    .flat_map(gap => starts_in(gap, left).filter_map(start => stretch_from(start, gap, left)))
    .min_by(stretch => (-stretch.minutes(), stretch.start))
}

// The earliest of the longest stretches can't begin a minute sooner. So it begins with its gap, or
// just where the rest of some cap's window comes to that cap's allowance.
fn starts_in(gap: Span, left: [Cap]) -> List<Minute> {
  var starts: List<Minute> = [gap.start]
  for cap in left {
    start = cap.window.end - cap.allowance
    if gap.has(start) { starts.push(start) }
  }

  starts
}

// Goes on until the gap ends or a cap runs out.
fn stretch_from(start: Minute, gap: Span, left: [Cap]) -> Span? {
  var end = gap.end
  for cap in left {
    runs_out = max(start, cap.window.start) + cap.allowance
    if runs_out < min(end, cap.window.end) { end = runs_out }
  }

  span_between(start, end)
}
