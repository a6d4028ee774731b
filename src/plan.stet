// Gives shifts their turns, in which each keeps what fits beside those that went before.
import ./caps { Cap, Rule }
import ./clock { Hours, Minute, Span, minutes_per_day }
import ./diary { Diary }
import ./fitting { fits, is_as_good }
import ./timeline { Shift }

// The least that a shift may be cut to.
pub data Shortest { minutes: Int } where 1 <= minutes <= minutes_per_day

pub const default_shortest = Shortest { minutes: 60 }

pub Shortest is Shown {
  fn text(self) -> Text { clock.format_hours(@minutes) }
}

pub Shortest is FromText {
  misfit = "must be hours and minutes from 0:01 to 24:00"

  fn read(text: Str) -> Shortest? {
    Hours { minutes } = try Hours.read(text)
    if 1 <= minutes <= minutes_per_day { Shortest { minutes } } else { none }
  }
}

// `keep` is none if the shift is dropped. `why` has the rules that the whole shift breaks, so it's
// empty unless the shift is changed, or was worked in spite of them.
pub data Turn { shift: Shift, is_worked: Bool, keep: Span?, why: List<Rule> }

// Each shift is a copy or has a turn. The turns are in the order that they were taken.
pub data Plan { copies: List<Shift>, turns: List<Turn> }

pub spec fn kept_in(turns: [Turn]) -> [Shift] {
  turns
    .filter(turn => turn.keep is not none)
    .map(turn => Shift { id: turn.shift.id, span: turn.keep else turn.shift.span })
}

// What a shift has to keep in its turn, beside the work that's already there.
pub spec fn is_right(
  turn: Turn,
  work: [Shift],
  caps: [Cap],
  from: Int,
  shortest: Shortest,
) -> Bool {
  whole = turn.shift.span
  if turn.is_worked != (whole.start < from) { return false }
  if turn.why.is_empty() != fits(whole, work, caps) { return false }
  if turn.is_worked or fits(whole, work, caps) { return turn.keep == whole }
  stretch = turn.keep else return every other: Span {
    if whole.contains(other) and fits(other, work, caps) { other.minutes() < shortest.minutes }
  }

  whole.contains(stretch)
    and fits(stretch, work, caps)
    and stretch.minutes() >= shortest.minutes
    and every other: Span {
      if whole.contains(other) and fits(other, work, caps) { is_as_good(stretch, other) }
    }
}

// A turn goes by the earlier ones alone.
pub spec fn are_right(turns: [Turn], caps: [Cap], from: Int, shortest: Shortest) -> Bool {
  every at, turn in turns { is_right(turn, kept_in(turns[..at]), caps, from, shortest) }
}

// Returns the worked shifts and all that's kept, in order of time.
pub fn Plan.schedule(self) -> List<Shift> {
  claim is_permutation(result, kept_in(@turns))

  @turns
    .filter_map(turn => Shift { id: turn.shift.id, span: try turn.keep })
    .sorted_by(part => part.span.start)
}

// Whether a worked shift breaks a rule, which no plan can mend.
pub fn Plan.has_violation(self) -> Bool {
  @turns.any(turn => turn.is_worked and not turn.why.is_empty())
}

// The shifts that start before `from` were worked, and have to come first, in order of time.
pub fn take_turns(queue: [Shift], caps: [Cap], from: Minute, shortest: Shortest) -> List<Turn> {
  proved require every cap in caps { cap.window.minutes() <= 7 * minutes_per_day }
  claim result.map(turn => turn.shift) == queue
  claim are_right(result, caps, from, shortest)

  by_start = caps.sorted_by(cap => cap.window.start)
  var work = Diary(), turns = List<Turn>()
  for shift in queue {
    invariant work.shifts == kept_in(turns)

    near = caps_touching(by_start, shift.span)
    prove every span: Span {
      if shift.span.contains(span) {
        fits(span, work.shifts, near) == fits(span, work.shifts, caps)
      }
    }

    turn = take_turn(shift, work, near, from, shortest)
    prove is_right(turn, kept_in(turns), caps, from, shortest)
    if turn.keep is some(span) { work.add(Shift { id: shift.id, span }) }
    turns.push(turn)
  }

  turns
}

fn take_turn(shift: Shift, work: Diary, caps: [Cap], from: Minute, shortest: Shortest) -> Turn {
  claim result.shift == shift and is_right(result, work.shifts, caps, from, shortest)

  is_worked = shift.span.start < from
  why = fitting.rules_broken(shift.span, work, caps)
  if is_worked or why.is_empty() { return Turn { shift, is_worked, keep: shift.span, why } }

  if fitting.longest_stretch(shift.span, work, caps) is some(stretch)
      and stretch.minutes() >= shortest.minutes {
    Turn { shift, is_worked, keep: stretch, why }
  } else {
    Turn { shift, is_worked, keep: none, why }
  }
}

// No cap's window is longer than a week, so only those that start near the span can touch it.
fn caps_touching(by_start: [Cap], span: Span) -> List<Cap> {
  proved require by_start.sorted((a, b) => a.window.start < b.window.start)
  proved require every cap in by_start { cap.window.minutes() <= 7 * minutes_per_day }
  claim every cap in result { by_start.has(cap) }
  claim every cap in by_start {
    if cap.window.overlaps(span) { result.has(cap) }
  }

  first = by_start.partition_point(cap => cap.window.start + 7 * minutes_per_day <= span.start)
  rest = by_start[first..]
  near = rest[..rest.partition_point(cap => cap.window.start < span.end)]
  near.filter(cap => cap.window.overlaps(span))
}
