// One person's work in order of time, with each minute in it once, whoever the employer is.
import ./clock { Span, span_between }

// A shift for any employer, or a part of one. `id` is the caller's own number for the shift, such
// as its row, and every part of it has the same one.
pub data Shift { id: Size, span: Span }

pub spec fn minutes_of(span: Span, from: Int, to: Int) -> Int {
  max(0, min(span.end, to) - max(span.start, from))
}

// The minutes of work from `from` up to `to`.
pub spec fn minutes_between(parts: [Shift], from: Int, to: Int) -> Int {
  parts.sum(part => minutes_of(part.span, from, to))
}

pub spec fn total_minutes(parts: [Shift]) -> Int {
  parts.sum(part => part.span.end - part.span.start)
}

pub spec fn is_busy(shifts: [Shift], minute: Int) -> Bool {
  any shift in shifts { shift.span.has(minute) }
}

pub spec fn is_free(shifts: [Shift], span: Span) -> Bool {
  every minute in span.start..span.end { not is_busy(shifts, minute) }
}

// Like `minutes_between`, but a minute that several shifts share counts once.
pub spec fn time_at_work(shifts: [Shift], from: Int, to: Int) -> Int {
  claim 0 <= result <= max(0, to - from)
  decreases to - from

  if to <= from { return 0 }
  time_at_work(shifts, from, to - 1) + if is_busy(shifts, to - 1) { 1 } else { 0 }
}

// Whether the shift at index `i` starts before the one at `j`, or with it but is listed first.
pub spec fn comes_before(shifts: [Shift], i: Int, j: Int) -> Bool {
  require 0 <= i < shifts.size, 0 <= j < shifts.size

  (shifts[i].span.start, i) < (shifts[j].span.start, j)
}

pub spec fn is_at_work(shifts: [Shift], id: Size, minute: Int) -> Bool {
  any shift in shifts { shift.id == id and shift.span.has(minute) }
}

pub spec fn is_double_booked(shifts: [Shift], id: Size, minute: Int) -> Bool {
  any j, shift in shifts {
    shift.id == id
      and shift.span.has(minute)
      and any i, other in shifts { other.span.has(minute) and comes_before(shifts, i, j) }
  }
}

pub spec fn are_in_order(parts: [Shift]) -> Bool {
  every j in 0..parts.size {
    every i in 0..j { parts[i].span.end <= parts[j].span.start }
  }
}

pub spec fn are_apart(parts: [Shift]) -> Bool {
  every j in 0..parts.size {
    every i in 0..j { not parts[i].span.overlaps(parts[j].span) }
  }
}

pub spec fn is_part_of(part: Shift, wholes: [Shift]) -> Bool {
  any whole in wholes { whole.id == part.id and whole.span.contains(part.span) }
}

pub proof fn one_minute(parts: [Shift], from: Int, minute: Int) {
  require are_apart(parts), from <= minute
  claim minutes_between(parts, from, minute + 1)
    == minutes_between(parts, from, minute) + if is_busy(parts, minute) { 1 } else { 0 }

  if parts.size > 0 { one_minute(parts[..parts.size - 1], from, minute) }
}

// Shifts that don't overlap add up to the time at work, and so do any that cover the same minutes.
pub proof fn counted_once(parts: [Shift], shifts: [Shift], from: Int, to: Int) {
  require are_apart(parts), every minute: Int { is_busy(parts, minute) == is_busy(shifts, minute) }
  claim minutes_between(parts, from, to) == time_at_work(shifts, from, to)
  decreases to - from

  if from < to { counted_once(parts, shifts, from, to - 1) }
}

pub proof fn time_adds_up(shifts: [Shift], from: Int, middle: Int, to: Int) {
  require from <= middle <= to
  claim time_at_work(shifts, from, to)
    == time_at_work(shifts, from, middle) + time_at_work(shifts, middle, to)
  decreases to - middle

  if middle < to { time_adds_up(shifts, from, middle, to - 1) }
}

pub proof fn same_minutes_same_time(shifts: [Shift], others: [Shift], from: Int, to: Int) {
  require every minute in from..to { is_busy(shifts, minute) == is_busy(others, minute) }
  claim time_at_work(shifts, from, to) == time_at_work(others, from, to)
  decreases to - from

  if from < to { same_minutes_same_time(shifts, others, from, to - 1) }
}

pub proof fn no_time_means_free(shifts: [Shift], from: Int, to: Int) {
  claim (time_at_work(shifts, from, to) == 0)
    == every minute in from..to { not is_busy(shifts, minute) }
  decreases to - from

  if from < to { no_time_means_free(shifts, from, to - 1) }
}

pub type Timeline { pub readonly parts: List<Shift> }
  claim are_in_order(@parts)

pub fn Timeline.new() -> Timeline { Timeline { parts: [] } }

pub data Merged { timeline: Timeline, overlaps: List<Shift> }

// Where shifts overlap, the one that starts first keeps the minutes, or on a tie the one that's
// listed first. The others' minutes go in `overlaps`.
pub fn merge(shifts: [Shift]) -> Merged {
  claim result.overlaps.is_empty() == are_apart(shifts)
  claim every part in result.timeline.parts { is_part_of(part, shifts) }
  claim every part in result.overlaps { is_part_of(part, shifts) }
  claim if are_apart(shifts) { is_permutation(result.timeline.parts, shifts) }

  // No minute of any shift is lost, or counted twice.
  claim every minute: Int {
    is_busy(result.timeline.parts, minute) == is_busy(shifts, minute)
  }

  claim every from: Int, to: Int {
    minutes_between(result.timeline.parts, from, to) == time_at_work(shifts, from, to)
  }

  // The overlaps are just the minutes that a shift shares with one that comes before it.
  claim every id: Size, minute: Int {
    is_at_work(result.overlaps, id, minute) == is_double_booked(shifts, id, minute)
  }

  sorted = shifts.sorted_by(shift => shift.span.start)
  var parts = List<Shift>(), overlaps = List<Shift>()
  for at, whole in sorted {
    invariant are_in_order(parts)
    invariant overlaps.is_empty() == are_apart(sorted[..at])
    invariant if overlaps.is_empty() { parts == sorted[..at] }

    invariant if parts.last() is some(last) {
      any done in sorted[..at] { done.span.end == last.span.end }
    }

    invariant every minute: Int { is_busy(parts, minute) == is_busy(sorted[..at], minute) }
    invariant every id: Size, minute: Int {
      is_at_work(overlaps, id, minute) == any j in 0..at {
        sorted[j].id == id and sorted[j].span.has(minute) and is_busy(sorted[..j], minute)
      }
    }

    Shift { id, span } = whole
    busy_until = if parts.last() is some(last) { last.span.end } else { span.start }
    prove every minute: Int {
      if span.has(minute) { is_busy(sorted[..at], minute) == (minute < busy_until) }
    }

    prove every minute: Int {
      is_busy(sorted[..at + 1], minute) == (is_busy(sorted[..at], minute) or span.has(minute))
    }

    if span_between(span.start, min(span.end, busy_until)) is some(shared) {
      overlaps.push(Shift { id, span: shared })
    }

    if span_between(max(span.start, busy_until), span.end) is some(rest) {
      parts.push(Shift { id, span: rest })
    }
  }

  prove every minute: Int { is_busy(parts, minute) == is_busy(shifts, minute) }
  prove every from: Int, to: Int {
    minutes_between(parts, from, to) == time_at_work(shifts, from, to)
  } by {
    counted_once(parts, shifts, from, to)
  }

  Merged { timeline: Timeline { parts }, overlaps }
}

// Returns the parts that have a minute in the window.
pub fn Timeline.touching(self, window: Span) -> [Shift] {
  claim are_in_order(result) and every part in result { part.span.overlaps(window) }
  claim every from: Int, to: Int {
    if window.start <= from and to <= window.end {
      minutes_between(result, from, to) == minutes_between(@parts, from, to)
    }
  }

  claim every minute: Int {
    if window.has(minute) { is_busy(result, minute) == is_busy(@parts, minute) }
  }

  first = @parts.partition_point(part => part.span.end <= window.start)
  rest = @parts[first..]
  rest[..rest.partition_point(part => part.span.start < window.end)]
}

pub fn Timeline.minutes_in(self, window: Span) -> Int {
  claim result == minutes_between(@parts, window.start, window.end)

  @touching(window).sum(part => min(part.span.end, window.end) - max(part.span.start, window.start))
}

// Returns the rest of the window from the first minute of work that's over the allowance, or none
// if the work in the window is within it.
pub fn Timeline.excess(self, window: Span, allowance: Size) -> Span? {
  claim (result is none) == (minutes_between(@parts, window.start, window.end) <= allowance)
  claim if result is some(tail) {
    window.start <= tail.start
      and tail.end == window.end
      and minutes_between(@parts, window.start, tail.start) == allowance
      and minutes_between(@parts, window.start, tail.start + 1) > allowance
  }

  parts = @touching(window)
  var left = allowance
  for at, part in parts {
    invariant left == allowance - minutes_between(parts[..at], window.start, window.end)

    start = max(part.span.start, window.start)
    minutes = min(part.span.end, window.end) - start
    if minutes > left { return Span { start: start + left, end: window.end } }
    left -= minutes
  }

  none
}

// Adds work at a time that's free.
pub fn Timeline.insert(edit self, part: Shift) {
  proved require every other in @parts { not other.span.overlaps(part.span) }
  claim is_permutation(@parts, old @parts + [part])

  @parts.insert(@parts.partition_point(other => other.span.end <= part.span.start), part)
}

// Cuts a span out of the work, which splits a part in two if the span is in the middle of it.
pub fn Timeline.remove(edit self, gap: Span) {
  claim every part in @parts { is_part_of(part, old @parts) and not part.span.overlaps(gap) }
  claim every from: Int, to: Int {
    minutes_between(@parts, from, to)
      == minutes_between(old @parts, from, to)
        - minutes_between(old @parts, max(from, gap.start), min(to, gap.end))
  }

  claim every minute: Int {
    is_busy(@parts, minute) == (is_busy(old @parts, minute) and not gap.has(minute))
  }

  var kept = List<Shift>()
  for at, whole in @parts {
    invariant every from: Int, to: Int {
      minutes_between(kept, from, to)
        == minutes_between(@parts[..at], from, to)
          - minutes_between(@parts[..at], max(from, gap.start), min(to, gap.end))
    }

    Shift { id, span } = whole
    if span_between(span.start, min(span.end, gap.start)) is some(before) {
      kept.push(Shift { id, span: before })
    }

    if span_between(max(span.start, gap.end), span.end) is some(after) {
      kept.push(Shift { id, span: after })
    }
  }

  @parts = kept
}

// Cuts the latest work in the window, until what's left there is within the allowance.
pub fn Timeline.cut_down(edit self, window: Span, allowance: Size) {
  claim minutes_between(@parts, window.start, window.end)
    == min(allowance, minutes_between(old @parts, window.start, window.end))
  claim every from: Int, to: Int {
    minutes_between(@parts, from, to) <= minutes_between(old @parts, from, to)
  }

  claim every part in @parts { is_part_of(part, old @parts) }
  claim if minutes_between(old @parts, window.start, window.end) <= allowance {
    @parts == old @parts
  }

  // Nothing is cut outside the window, or before its allowance is used up.
  claim every minute: Int {
    if is_busy(old @parts, minute) and not is_busy(@parts, minute) {
      window.has(minute) and minutes_between(@parts, window.start, minute) >= allowance
    }
  }

  claim every from: Int, to: Int {
    if to <= window.start
        or window.end <= from
        or minutes_between(@parts, window.start, to) < allowance {
      minutes_between(@parts, from, to) == minutes_between(old @parts, from, to)
    }
  }

  if @excess(window, allowance) is some(tail) { @remove(tail) }
}

// Returns the times in the window when there's no work, as parts with the id 0.
pub fn Timeline.gaps_in(self, window: Span) -> Timeline {
  claim every gap in result.parts {
    window.contains(gap.span) and minutes_between(@parts, gap.span.start, gap.span.end) == 0
  }

  claim every minute: Int {
    is_busy(result.parts, minute) == (window.has(minute) and not is_busy(@parts, minute))
  }

  // Only work or the window's end can end a gap.
  claim every gap in result.parts { gap.span.end == window.end or is_busy(@parts, gap.span.end) }

  parts = @touching(window)
  var gaps = List<Shift>(), free_from = window.start
  for at, part in parts {
    invariant free_from == if at == 0 { window.start } else { parts[at - 1].span.end }
    invariant every gap in gaps {
      window.contains(gap.span)
        and gap.span.end < window.end
        and gap.span.end <= free_from
        and is_busy(parts, gap.span.end)
    }

    invariant every minute: Int {
      is_busy(gaps, minute)
        == (window.has(minute) and minute < free_from and not is_busy(parts, minute))
    }

    if span_between(free_from, part.span.start) is some(span) { gaps.push(Shift { id: 0, span }) }
    free_from = part.span.end
  }

  if span_between(free_from, window.end) is some(span) { gaps.push(Shift { id: 0, span }) }
  Timeline { parts: gaps }
}
