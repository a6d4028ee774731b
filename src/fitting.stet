// Fits one more shift in beside the work that's already there: which rules the whole of it would
// break, and the longest stretch of it that breaks none.
import ./caps { Cap, Rule }
import ./clock { Minute, Span, span_between }
import ./diary { Diary }
import ./timeline { Shift, is_free, minutes_of, time_at_work }

// The span overlaps none of the work, and with it keeps within each cap that it has a minute in.
pub spec fn fits(span: Span, work: [Shift], caps: [Cap]) -> Bool {
  is_free(work, span) and every cap in caps {
    if cap.window.overlaps(span) {
      time_at_work(work, cap.window.start, cap.window.end)
          + minutes_of(span, cap.window.start, cap.window.end)
        <= cap.allowance
    }
  }
}

pub spec fn is_as_good(stretch: Span, other: Span) -> Bool {
  stretch.minutes() > other.minutes()
    or (stretch.minutes() == other.minutes() and stretch.start <= other.start)
}

spec fn is_under(span: Span, left: [Cap]) -> Bool {
  every cap in left {
    minutes_of(span, cap.window.start, cap.window.end) <= cap.allowance
  }
}

// The order in which reasons are given.
table place(rule: Rule) -> Int {
  :overlap         => 0
  :too_young       => 1
  :too_early(_)    => 2
  :in_class        => 3
  :after_curfew(_) => 4
  :over_daily(_)   => 5
  :over_weekly(_)  => 6
}

// Returns each rule once. Two of one kind are in the order of their caps.
pub fn rules_broken(span: Span, work: Diary, caps: [Cap]) -> List<Rule> {
  claim result.is_empty() == fits(span, work.shifts, caps)

  proof timeline.no_time_means_free(work.shifts, span.start, span.end)
  var rules = List<Rule>()
  if work.minutes_in(span) > 0 { rules.push(:overlap) }
  for cap in caps {
    if goes_over(span, work, cap) { rules.push_unique(cap.rule) }
  }

  rules.sorted_by(rule => place(rule))
}

// The span's new minutes count after all the work in the window, even what's later in time. If it
// has none there, it's over the cap only if the work that it shares is, as in a check.
fn goes_over(span: Span, work: Diary, cap: Cap) -> Bool {
  claim if is_free(work.shifts, span) { result == not fits(span, work.shifts, [cap]) }

  part = span.shared_with(cap.window) else return false
  added = part.minutes() - work.minutes_in(part)
  counted = if added > 0 { cap.window } else { Span { start: cap.window.start, end: part.end } }
  work.minutes_in(counted) + added > cap.allowance
}

// Returns the earliest on a tie, or none if not one minute fits.
pub fn longest_stretch(span: Span, work: Diary, caps: [Cap]) -> Span? {
  claim if result is some(best) { span.contains(best) and fits(best, work.shifts, caps) }
  claim every other: Span {
    if span.contains(other) and fits(other, work.shifts, caps) {
      result is some(best) and is_as_good(best, other)
    }
  }

  left =
    caps.map(cap => Cap { ..cap, allowance: max(0, cap.allowance - work.minutes_in(cap.window)) })
  prove every other: Span {
    fits(other, work.shifts, caps) == (is_free(work.shifts, other) and is_under(other, left))
  }

  best_of(work.gaps_in(span).filter_map(gap => longest_in(gap, left)))
}

fn best_of(stretches: [Span]) -> Span? {
  claim if result is some(best) { stretches.has(best) }
  claim every other in stretches { result is some(best) and is_as_good(best, other) }

  stretches.min_by(stretch => (-stretch.minutes(), stretch.start))
}

// `left` has each cap with what's left of its allowance.
fn longest_in(gap: Span, left: [Cap]) -> Span? {
  claim if result is some(best) { gap.contains(best) and is_under(best, left) }
  claim every other: Span {
    if gap.contains(other) and is_under(other, left) {
      result is some(best) and is_as_good(best, other)
    }
  }

  starts = starts_in(gap, left)
  stretches = starts.filter_map(start => stretch_from(start, gap, left))
  prove every other: Span {
    if gap.contains(other) and is_under(other, left) {
      any stretch in stretches { is_as_good(stretch, other) }
    }
  } by {
    slides_back(other, gap, left, starts)
  }

  best_of(stretches)
}

// Moves a span earlier until it begins at one of the starts.
spec fn slid_back(span: Span, starts: [Minute]) -> Span {
  start = starts.filter(it => it <= span.start).max() else return span
  Span { start, end: start + span.minutes() }
}

proof fn slides_back(span: Span, gap: Span, left: [Cap], starts: [Minute]) {
  spec moved = slid_back(span, starts)

  require gap.contains(span), is_under(span, left), starts == starts_in(gap, left)

  claim starts.has(moved.start) and moved.start <= span.start and moved.minutes() == span.minutes()
  claim gap.contains(moved) and is_under(moved, left)
}

// The earliest of the longest stretches can't begin a minute sooner. So it begins with its gap, or
// just where the rest of some cap's window comes to that cap's allowance.
fn starts_in(gap: Span, left: [Cap]) -> List<Minute> {
  claim result.has(gap.start) and every start in result { gap.has(start) }
  claim every cap in left {
    if gap.has(cap.window.end - cap.allowance) {
      any start in result { start == cap.window.end - cap.allowance }
    }
  }

  var starts: List<Minute> = [gap.start]
  for cap in left {
    start = cap.window.end - cap.allowance
    if gap.has(start) { starts.push(start) }
  }

  starts
}

// Goes on until the gap ends or a cap runs out.
fn stretch_from(start: Minute, gap: Span, left: [Cap]) -> Span? {
  claim if result is some(span) {
    span.start == start and span.end <= gap.end and is_under(span, left)
  }

  claim every other: Span {
    if other.start == start and other.end <= gap.end and is_under(other, left) {
      result is some(span) and other.end <= span.end
    }
  }

  var end = gap.end
  for cap in left {
    runs_out = max(start, cap.window.start) + cap.allowance
    if runs_out < min(end, cap.window.end) { end = runs_out }
  }

  span_between(start, end)
}
