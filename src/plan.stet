// Gives shifts their turns, in which each keeps what fits beside those that went before.
import ./caps { Cap, Rule }
import ./clock { Hours, Minute, Span, minutes_per_day }
import ./diary { Diary }
import ./fitting
import ./timeline { Shift }

// The least that a shift may be cut to.
pub data Shortest { minutes: Int } where 1 <= minutes <= minutes_per_day

pub const default_shortest = Shortest { minutes: 60 }

pub Shortest is Shown {
  fn text(self) -> Text { clock.format_hours(@minutes) }
}

pub Shortest is FromText {
  misfit = "must be hours and minutes from 0:01 to 24:00"

  fn read(text: Str) -> Shortest? {
    Hours { minutes } = try Hours.read(text)
    if 1 <= minutes <= minutes_per_day { Shortest { minutes } } else { none }
  }
}

// `keep` is none if the shift is dropped. `why` has the rules that the whole shift breaks, so it's
// empty unless the shift is changed, or was worked in spite of them.
pub data Turn { shift: Shift, is_worked: Bool, keep: Span?, why: List<Rule> }

// Each shift is a copy or has a turn. The turns are in the order that they were taken.
pub data Plan { copies: List<Shift>, turns: List<Turn> }

// Returns the worked shifts and all that's kept, in order of time.
pub fn Plan.schedule(self) -> List<Shift> {
  @turns
    .filter_map(turn => Shift { id: turn.shift.id, span: try turn.keep })
    .sorted_by(part => part.span.start)
}

// Whether a worked shift breaks a rule, which no plan can mend.
pub fn Plan.has_violation(self) -> Bool {
  @turns.any(turn => turn.is_worked and not turn.why.is_empty())
}

// The shifts that start before `from` were worked, and have to come first, in order of time.
pub fn take_turns(queue: [Shift], limits: [Cap], from: Minute, shortest: Shortest) -> List<Turn> {
  by_start = limits.sorted_by(cap => cap.window.start)
  var work = Diary(), turns = List<Turn>()
  for shift in queue {
    turn = take_turn(shift, work, caps_touching(by_start, shift.span), from, shortest)
    if turn.keep is some(span) { work.add(Shift { id: shift.id, span }) }
    turns.push(turn)
  }

  turns
}

fn take_turn(shift: Shift, work: Diary, limits: [Cap], from: Minute, shortest: Shortest) -> Turn {
  is_worked = shift.span.start < from
  why = fitting.rules_broken(shift.span, work, limits)
  if is_worked or why.is_empty() { return Turn { shift, is_worked, keep: shift.span, why } }

  if fitting.longest_stretch(shift.span, work, limits) is some(stretch)
      and stretch.minutes() >= shortest.minutes {
    Turn { shift, is_worked, keep: stretch, why }
  } else {
    Turn { shift, is_worked, keep: none, why }
  }
}

// No cap's window is longer than a week, so only those that start near the span can touch it.
fn caps_touching(by_start: [Cap], span: Span) -> List<Cap> {
  first = by_start.partition_point(cap => cap.window.start + 7 * minutes_per_day <= span.start)
  rest = by_start[first..]
  near = rest[..rest.partition_point(cap => cap.window.start < span.end)]
  near.filter(cap => cap.window.overlaps(span))
}
