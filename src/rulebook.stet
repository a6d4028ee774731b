// The library's front door: the limits on one teenager over a run of dates, and what they say about
// that teenager's shifts.
part proofs/plans, proofs/trims

import time { Date }
import ./calendar { Dates }
import ./caps {
  Cap, Rule, are_nested, breaks, is_spent, is_within, is_within_all, keeps_to, stand_for,
}
import ./clock { Minute, Span }
import ./copies
import ./fitting
import ./law { Law }
import ./limits { DayLimits, NotCovered, Teen }
import ./plan { Plan, Shortest, Turn, are_right, default_shortest, kept_in, take_turns }
import ./room { Room, filling_is_safe, is_within_room, is_room_on, is_safe, room_in }
import ./timeline { Shift, Timeline, are_apart, is_at_work, is_double_booked, is_part_of }
import ./timeline { is_busy, time_at_work, total_minutes, minutes_between }

pub type Rulebook { pub readonly period: Span, pub readonly days: List<DayLimits>, caps: List<Cap> }
  claim every shifts: List<Shift> {
    is_within_all(shifts, @caps) == every day in @days { keeps_to(shifts, day) }
  }
  claim are_nested(@caps) and every day in @days { stand_for(@caps, day) }
  claim every cap in @caps { cap.window.minutes() <= 7 * clock.minutes_per_day }

  // `days` has each date of the period, in order.
  claim @period.minutes() == @days.size * clock.minutes_per_day
  claim every i, day in @days {
    clock.midnight(day.date) == @period.start + i * clock.minutes_per_day
  }

pub fn Rulebook.new(law: Law, teen: Teen, dates: Dates) -> Rulebook fails NotCovered {
  claim succeeds
    == every date in dates.first.through(dates.last) { limits.limits_on(law, teen, date) succeeds }

  claim if succeeds {
    result.period.start == clock.midnight(dates.first)
      and result.period.end == clock.whole_day(dates.last).end
      and result.days.size == dates.first.through(dates.last).size
  }

  claim if succeeds {
    every i, date in dates.first.through(dates.last) {
      result.days[i] == limits.limits_on(law, teen, date)
    }
  }

  days = dates.first.through(dates.last).map(date => limits.limits_on(law, teen, date))
  prove every a in days {
    every b in days { limits.agree(a, b) }
  } by {
    limits.dates_agree(law, teen, a.date, b.date)
  }

  period = Span { start: clock.midnight(dates.first), end: clock.whole_day(dates.last).end }
  Rulebook { period, caps: caps.caps_for(days), days }
}

// No two shifts overlap, and together they keep to the limits of every date.
pub spec fn Rulebook.allows(self, shifts: [Shift]) -> Bool {
  are_apart(shifts) and every day in @days { keeps_to(shifts, day) }
}

// The shift with this id has minutes on a date that the rulebook wasn't made for.
pub data OutsidePeriod { id: Size }

fn Rulebook.refuse_outside(self, shifts: [Shift]) fails OutsidePeriod {
  claim succeeds == every shift in shifts { @period.contains(shift.span) }

  if shifts.first_where(shift => not @period.contains(shift.span)) is some(shift) {
    fail OutsidePeriod { id: shift.id }
  }
}

pub data Violation { part: Shift, rule: Rule }

spec fn is_marked(violations: [Violation], id: Size, minute: Int, rule: Rule) -> Bool {
  any found in violations {
    found.part.id == id and found.part.span.has(minute) and found.rule == rule
  }
}

// Marks the parts of shifts that break a rule, in order of time. Every scheduled minute counts
// toward its day and week, even if it breaks another rule, so one minute may have several marks.
pub fn Rulebook.check(self, shifts: [Shift]) -> List<Violation> fails OutsidePeriod {
  claim succeeds == every shift in shifts { @period.contains(shift.span) }
  claim if succeeds { result.is_empty() == @allows(shifts) }

  // A mark is part of a shift. Each minute has a mark for every rule that it breaks on its own
  // date, and no other.
  claim if succeeds {
    every found in result { is_part_of(found.part, shifts) }
  }

  claim if succeeds {
    every day in @days {
      every id: Size, minute: Int, rule: Rule {
        if clock.whole_day(day.date).has(minute) {
          is_marked(result, id, minute, rule)
            == if rule is :overlap {
              is_double_booked(shifts, id, minute)
            } else {
              is_at_work(shifts, id, minute) and breaks(shifts, day, rule, minute)
            }
        }
      }
    }
  }

  @refuse_outside(shifts)
  var violations = marks_by_cap(shifts, @caps)
  violations.sort_by(violation => (violation.part.span.start, violation.part.id))
  proof caps.spent_caps_are_broken_rules(shifts, @caps, @days)
  violations
}

fn marks_by_cap(shifts: [Shift], caps: [Cap]) -> List<Violation> {
  claim result.is_empty() == (are_apart(shifts) and is_within_all(shifts, caps))
  claim every found in result { is_part_of(found.part, shifts) }
  claim every id: Size, minute: Int, rule: Rule {
    is_marked(result, id, minute, rule)
      == ((rule is :overlap and is_double_booked(shifts, id, minute))
        or (is_at_work(shifts, id, minute) and is_spent(shifts, caps, rule, minute)))
  }

  merged = timeline.merge(shifts)
  var violations = merged.overlaps.map(part => Violation { part, rule: :overlap })
  for cap in caps { violations.append(marks_over(shifts, merged.timeline, cap)) }

  violations
}

fn marks_over(shifts: [Shift], work: Timeline, cap: Cap) -> List<Violation> {
  proved require every from: Int, to: Int {
    minutes_between(work.parts, from, to) == time_at_work(shifts, from, to)
  }

  proved require if are_apart(shifts) { is_permutation(work.parts, shifts) }
  claim if are_apart(shifts) { result.is_empty() == is_within(shifts, cap) }
  claim every found in result { is_part_of(found.part, shifts) }
  claim every id: Size, minute: Int, rule: Rule {
    is_marked(result, id, minute, rule)
      == (is_at_work(shifts, id, minute)
        and rule == cap.rule
        and cap.window.has(minute)
        and time_at_work(shifts, cap.window.start, minute) >= cap.allowance)
  }

  prove every minute: Int {
    if cap.window.has(minute) and is_busy(shifts, minute) {
      minutes_between(work.parts, cap.window.start, minute + 1)
        == time_at_work(shifts, cap.window.start, minute) + 1
    }
  }

  tail = work.excess(cap.window, cap.allowance) else return []
  prove every minute: Int {
    tail.has(minute)
      == (cap.window.has(minute)
        and minutes_between(work.parts, cap.window.start, minute + 1) > cap.allowance)
  }

  mark(shifts, tail, cap.rule)
}

fn mark(shifts: [Shift], tail: Span, rule: Rule) -> List<Violation> {
  claim result.is_empty() == (minutes_between(shifts, tail.start, tail.end) == 0)
  claim every found in result { is_part_of(found.part, shifts) }
  claim every id: Size, minute: Int, other: Rule {
    is_marked(result, id, minute, other)
      == (is_at_work(shifts, id, minute) and other == rule and tail.has(minute))
  }

  shifts.filter_map(shift => Violation {
    part: Shift { id: shift.id, span: try shift.span.shared_with(tail) },
    rule,
  })
}

// Returns the schedule with every suggested trim accepted, in order of time. It keeps as many
// minutes as the limits allow, and the earliest ones. A shift may be left whole, shortened, split
// or dropped.
pub fn Rulebook.trim(self, shifts: [Shift]) -> List<Shift> fails OutsidePeriod {
  claim succeeds == every shift in shifts { @period.contains(shift.span) }
  claim if succeeds { @allows(result) }
  claim if succeeds {
    every part in result { is_part_of(part, shifts) }
  }

  claim if succeeds and @allows(shifts) { is_permutation(result, shifts) }

  // A minute is only cut if it would break one of its date's limits, after the minutes that are
  // kept.
  claim if succeeds {
    every day in @days {
      every minute: Int {
        if clock.whole_day(day.date).has(minute)
            and is_busy(shifts, minute)
            and not is_busy(result, minute) {
          any rule: Rule { breaks(result, day, rule, minute) }
        }
      }
    }
  }

  @refuse_outside(shifts)
  var work = timeline.merge(shifts).timeline
  for at, cap in @caps {
    invariant is_within_all(work.parts, @caps[..at])
    invariant if @allows(shifts) { is_permutation(work.parts, shifts) }
    invariant every minute: Int {
      if is_busy(shifts, minute) and not is_busy(work.parts, minute) {
        any done in @caps[..at] {
          done.window.has(minute)
            and minutes_between(work.parts, done.window.start, minute) >= done.allowance
        }
      }
    }

    work.cut_down(cap.window, cap.allowance)
  }

  prove every from: Int, to: Int {
    minutes_between(work.parts, from, to) == time_at_work(work.parts, from, to)
  } by {
    timeline.counted_once(work.parts, work.parts, from, to)
  }

  prove every minute: Int {
    if is_busy(shifts, minute) and not is_busy(work.parts, minute) {
      any cap in @caps { is_spent(work.parts, @caps, cap.rule, minute) }
    }
  }

  proof caps.spent_caps_are_broken_rules(work.parts, @caps, @days)
  work.parts
}

// How many of the date on which a shift starts and the next are school days, or -1 if it was
// worked.
pub spec fn Rulebook.school_days_at(self, shift: Shift, from: Date) -> Int {
  if shift.span.start < clock.midnight(from) { return -1 }
  day = @days.first_where(day => clock.whole_day(day.date).has(shift.span.start)) else return 0
  (if day.is_school_day { 1 } else { 0 }) + if day.is_school_night { 1 } else { 0 }
}

pub spec fn Rulebook.is_in_turn(self, queue: [Shift], listed: [Shift], from: Date) -> Bool {
  is_permutation(queue, listed) and every j, later in queue {
    every earlier in queue[..j] {
      first = (@school_days_at(earlier, from), earlier.span.start)
      second = (@school_days_at(later, from), later.span.start)
      first < second or (first == second and appears_before(listed, earlier, later))
    }
  }
}

// Plans the days from a date on, so that each shift stays whole, is cut to one stretch or is
// dropped. Those that start before that date were worked, and stay whole. `employers` has each
// shift's employer, in the same order, by which a copy is told from a shift.
pub fn Rulebook.plan(
  self,
  shifts: [Shift],
  employers: [Text],
  from: Date,
  shortest: Shortest = default_shortest,
) -> Plan fails OutsidePeriod {
  spec is_repeat = copies.find(shifts, employers)
  spec originals = range_list(0, shifts.size).filter(at => not is_repeat[at]).map(at => shifts[at])

  require employers.size == shifts.size
  claim succeeds == every shift in shifts { @period.contains(shift.span) }
  claim if succeeds {
    are_right(result.turns, @caps, clock.midnight(from), shortest)
  }

  claim if succeeds {
    result.copies == range_list(0, shifts.size).filter(at => is_repeat[at]).map(at => shifts[at])
  }

  // Every other shift has one turn. Those that tie go in the order that they're listed.
  claim if succeeds {
    @is_in_turn(result.turns.map(turn => turn.shift), originals, from)
  }

  claim if succeeds {
    every turn in result.turns { shifts.has(turn.shift) }
  }

  @refuse_outside(shifts)
  is_copy = copies.find(shifts, employers)
  var repeated = List<Shift>(), rest = List<Shift>()
  for at, shift in shifts {
    invariant repeated == range_list(0, at).filter(i => is_copy[i]).map(i => shifts[i])
    invariant rest == range_list(0, at).filter(i => not is_copy[i]).map(i => shifts[i])

    if is_copy[at] { repeated.push(shift) } else { rest.push(shift) }
  }

  queue = @in_turn(rest, from)
  Plan { copies: repeated, turns: take_turns(queue, @caps, clock.midnight(from), shortest) }
}

fn Rulebook.in_turn(self, shifts: [Shift], from: Date) -> List<Shift> {
  proved require every shift in shifts { @period.contains(shift.span) }
  claim @is_in_turn(result, shifts, from)

  shifts.sorted_by(shift => (@round_of(shift, from), shift.span.start))
}

// Worked shifts go first, and then those that are furthest from school.
fn Rulebook.round_of(self, shift: Shift, from: Date) -> Int {
  proved require @period.contains(shift.span)
  claim result == @school_days_at(shift, from)

  if shift.span.start < clock.midnight(from) { return -1 }
  day = @days[(shift.span.start - @period.start) / clock.minutes_per_day]
  [day.is_school_day, day.is_school_night].count(is_school => is_school)
}

// Returns how much more work each of `days` could hold, beside the shifts as they stand. Pass the
// shifts outside the period too, since those in its first and last weeks count toward them.
pub fn Rulebook.room(self, shifts: [Shift]) -> List<Room> {
  claim result.size == @days.size
  claim every i, room in result {
    every span in room.open { clock.whole_day(@days[i].date).contains(span) }
  }

  claim every i, room in result { is_room_on(room, shifts, @days[i]) }
  claim if are_apart(shifts) {
    every room in result { is_safe(room, shifts, @caps) }
  }

  work = timeline.merge(shifts).timeline
  rooms = @days.map(day => room_in(clock.whole_day(day.date), work, @caps))
  prove every i, found in rooms { is_room_on(found, shifts, @days[i]) } by {
    room.room_follows_limits(found, work.parts, shifts, @days[i], @caps)
  }

  rooms
}

pub proof fn room_can_be_filled(
  rulebook: Rulebook,
  shifts: List<Shift>,
  room: Room,
  extra: List<Shift>,
  together: List<Shift>,
) {
  require rulebook.allows(shifts), rulebook.room(shifts).has(room), is_within_room(extra, room)
  require together == shifts + extra
  claim rulebook.allows(together)

  filling_is_safe(room, shifts, extra, rulebook.caps)
}
