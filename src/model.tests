// Compares the library with a slow model that looks at one half hour at a time, and shares none of
// its code. Days are numbered from Monday 2027-03-01, and half hours ("slots") from its midnight.
import time { Date }
import ./calendar { Calendar, ClassHours, Dates, Weekday }
import ./caps { Rule }
import ./clock { ClockTime, Hours, Span }
import ./law { Band, Law }
import ./limits { Teen }
import ./rulebook { Rulebook }
import ./timeline { Shift }

const day_count = 12

type Slots = Int where 0 <= it <= 48
type Morning = Int where 0 <= it <= 20
type Evening = Int where 30 <= it <= 54
type Day = Int where 0 <= it < day_count - 1
type Length = Int where 1 <= it <= 48
type FirstDayOff = Int where -7 <= it <= 20

// In each pair, the limit that goes with school is second.
data Ages { daily: [Slots; 2], weekly: [Slots; 2], earliest: Morning, curfew: [Evening; 2] }
data Job { day: Day, start: Slots, length: Length }

data World {
  younger: Ages?,  // From 14. Without it, nobody works before 16.
  older: Ages,
  birthday: Day,  // The sixteenth.
  week_starts_on: Weekday,
  break_starts: FirstDayOff,
  holiday: Day,
  has_class_hours: Bool,
  jobs: List<Job>,
}

fn World.has_school(self, day: Int) -> Bool {
  day.floor_mod(7) < 5 and day != @holiday and not (@break_starts <= day < @break_starts + 10)
}

fn World.ages(self, day: Int) -> Ages? {
  if day >= @birthday { @older } else { @younger }
}

fn World.week_start(self, day: Int) -> Int { day - (day - Int(@week_starts_on)).floor_mod(7) }

fn pick(is_school: Bool) -> Int {
  if is_school { 1 } else { 0 }
}

fn World.weekly(self, day: Int) -> Int? {
  week = List.filled_by(7, i => @week_start(day) + i)
  kind = pick(week.any(other => @has_school(other)))
  week.filter_map(other => @ages(other)).map(ages => ages.weekly[kind]).min()
}

fn World.curfew(self, day: Int) -> Int {
  ages = @ages(day) else return 0
  ages.curfew[pick(@has_school(day + 1))]
}

fn hours(slots: Int) -> Hours { Hours { minutes: slots * 30 } }

fn at(slots: Int) -> ClockTime { ClockTime { minutes: slots * 30 } }

// The rules that work in this slot breaks, after the work that `busy` has in earlier slots.
fn World.broken(self, busy: [Bool], slot: Int) -> List<Rule> {
  day = slot / 48
  now = slot % 48
  var rules = List<Rule>()
  this_week = busy[max(0, @week_start(day) * 48)..slot].count(it => it)
  if @weekly(day) is some(weekly) and this_week >= weekly {
    rules.push(:over_weekly(hours(weekly)))
  }

  ages = @ages(day) else return rules + [:too_young]
  daily = ages.daily[pick(@has_school(day))]
  if now < ages.earliest and now + 48 >= @curfew(day - 1) {
    rules.push(:too_early(at(ages.earliest)))
  }

  if now >= @curfew(day) { rules.push(:after_curfew(at(@curfew(day)))) }
  if @has_class_hours and @has_school(day) and 16 <= now < 30 { rules.push(:in_class) }
  if busy[day * 48..slot].count(it => it) >= daily { rules.push(:over_daily(hours(daily))) }

  rules
}

fn Job.first(self) -> Int { @day * 48 + min(@start, 47) }

// The jobs at work in a slot, with the one that started first at the front.
fn World.jobs_in(self, slot: Int) -> List<Int> {
  List
    .filled_by(@jobs.size, id => id)
    .filter(id => @jobs[id].first() <= slot < @jobs[id].first() + @jobs[id].length)
    .sorted_by(id => @jobs[id].first())
}

fn World.busy(self) -> List<Bool> {
  List.filled_by(day_count * 48, slot => not @jobs_in(slot).is_empty())
}

// The rest of the file gives the same world to the library, and reads its answers as slots.
const monday = Date { year: 2027, month: 3, day: 1 }

fn date_of(day: Int) -> Date { monday.plus_days(day) else panic("far too late") }

fn dates(first: Int, last: Int) -> Dates { Dates { first: date_of(first), last: date_of(last) } }

fn Ages.band(self, from_age: u8) -> Band {
  Band {
    from_age,
    school_day: hours(@daily[1]),
    other_day: hours(@daily[0]),
    school_week: hours(@weekly[1]),
    other_week: hours(@weekly[0]),
    earliest_start: at(@earliest),
    school_night_curfew: at(@curfew[1]),
    other_night_curfew: at(@curfew[0]),
  }
}

fn World.rulebook(self) -> Rulebook {
  var bands: List<Band> = [@older.band(16)]
  if @younger is some(ages) { bands.push(ages.band(14)) }
  school = Calendar {
    covers: dates(-7, 21),
    terms: [dates(-7, 21)],
    breaks: [dates(@break_starts, @break_starts + 9)],
    holidays: [date_of(@holiday)],
    class_hours: if @has_class_hours { ClassHours { start: at(16), end: at(30) } } else { none },
  }

  teen = Teen { born: Date { year: 2011, month: 3, day: 1 + @birthday }, school }
  Rulebook(Law { bands, week_starts_on: @week_starts_on }, teen, dates(0, day_count - 1))
}

const origin = monday.day_number() * 1440

fn World.shifts(self) -> List<Shift> {
  List.filled_by(@jobs.size, id => {
    start = origin + @jobs[id].first() * 30
    Shift { id, span: Span { start, end: start + @jobs[id].length * 30 } }
  })
}

fn slots_of(span: Span) -> List<Int> {
  require span.start % 30 == 0 and span.end % 30 == 0

  List.filled_by((span.end - span.start) / 30, i => (span.start - origin) / 30 + i)
}

test "the marks are the model's" (world: World) {
  busy = world.busy()
  var expected = Set<(Int, Int, Rule)>()
  for slot in 0..busy.size {
    for place, id in world.jobs_in(slot) {
      if place > 0 { expected.add((slot, id, :overlap)) }
      for rule in world.broken(busy, slot) { expected.add((slot, id, rule)) }
    }
  }

  var marked = List<(Int, Int, Rule)>()
  for mark in world.rulebook().check(world.shifts()) {
    for slot in slots_of(mark.part.span) { marked.push((slot, mark.part.id, mark.rule)) }
  }

  expect Set.of(marked) == expected
  expect marked.size == expected.size
}

test "a trim keeps every half hour that can be kept, from the earliest on" (world: World) {
  var kept = List.filled(day_count * 48, false), expected = List<(Int, Size)>()
  for slot in 0..kept.size {
    id = world.jobs_in(slot).first() else continue
    if not world.broken(kept, slot).is_empty() { continue }
    kept[slot] = true
    expected.push((slot, id))
  }

  trimmed = world.rulebook().trim(world.shifts())
  expect trimmed.flat_map(part => slots_of(part.span).map(slot => (slot, part.id))) == expected
  expect world.rulebook().check(trimmed).is_empty()
}

// Whether one more half hour here would be within every limit, given all the work in its week.
fn World.can_add(self, busy: [Bool], slot: Int) -> Bool {
  day = slot / 48
  ages = @ages(day) else return false
  week = busy[max(0, @week_start(day) * 48)..min(busy.size, (@week_start(day) + 7) * 48)]
  not busy[slot]
    and @broken(busy, slot).is_empty()
    and busy[day * 48..(day + 1) * 48].count(it => it) < ages.daily[pick(@has_school(day))]
    and @weekly(day) is some(weekly)
    and week.count(it => it) < weekly
}

test "a day's room is as much as the model can add to it" (world: World, day: Day) {
  var busy = world.busy(), added = 0
  open = List.filled_by(48, i => day * 48 + i).filter(slot => world.can_add(busy, slot))
  for slot in open {
    if not world.can_add(busy, slot) { continue }
    busy[slot] = true
    added += 1
  }

  room = world.rulebook().room(world.shifts())[day]
  expect room.minutes == added * 30
  expect room.open.flat_map(span => slots_of(span)) == open
}
