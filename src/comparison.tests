// Gives the model's worlds to the library, and compares their answers minute by minute.
import ./busy { busy_world }
import ./calendar { Calendar, ClassHours, Dates, Weekday }
import ./clock { ClockTime, Hours, Span }
import ./law { Band, Law }
import ./limits { Teen }
import ./model { Ages, CalendarDay, Day, Verdict, World, day_count, first_covered, last_covered }
import ./plan { Shortest }
import ./rulebook { Rulebook }
import ./timeline { Shift }

fn band(ages: Ages) -> Band {
  Band {
    from_age: u8(ages.from),
    school_day: Hours { minutes: ages.daily[1] },
    other_day: Hours { minutes: ages.daily[0] },
    school_week: Hours { minutes: ages.weekly[1] },
    other_week: Hours { minutes: ages.weekly[0] },
    earliest_start: ClockTime { minutes: ages.earliest },
    school_night_curfew: ClockTime { minutes: ages.curfew[1] },
    other_night_curfew: ClockTime { minutes: ages.curfew[0] },
  }
}

fn dates(world: World, first: Int, last: Int) -> Dates {
  Dates { first: world.date(first), last: world.date(last) }
}

fn school(world: World) -> Calendar {
  Calendar {
    covers: dates(world, first_covered, last_covered),
    terms: world.school.terms.map(days => dates(world, days.first, days.last)),
    weekdays: Weekday.all.filter(weekday => world.school.weekdays[Int(weekday)]),
    breaks: world.school.breaks.map(days => dates(world, days.first, days.last)),
    holidays: world.school.holidays.map(day => world.date(day)),
    extra_days: world.school.extra_days.map(day => world.date(day)),
    class_hours: world.school.classes.map(classes => ClassHours {
      start: ClockTime { minutes: classes.start },
      end: ClockTime { minutes: classes.end },
    }),
  }
}

fn rulebook(world: World, first_day: Int, last_day: Int) -> Rulebook {
  law = Law { bands: world.bands.map(band), week_starts_on: world.week_starts_on }
  teen = Teen { born: world.born(), school: school(world) }
  Rulebook(law, teen, dates(world, first_day, last_day))
}

// The answers mustn't depend on which dates a rulebook is for, so long as they hold the shifts. The
// command's run from the first shift to the last.
fn widest_and_narrowest(world: World) -> List<Rulebook> {
  first_day = world.jobs.map(job => job.day).min() else 0
  last_day = world.jobs.map(job => job.day + (job.end - 1) / 1440).max() else 0
  [rulebook(world, 0, day_count - 1), rulebook(world, first_day, last_day)]
}

fn shifts(world: World) -> List<Shift> {
  List.filled_by(world.jobs.size, id => {
    job = world.jobs[id]
    midnight = world.date(job.day).day_number() * 1440
    Shift { id, span: Span { start: midnight + job.start, end: midnight + job.end } }
  })
}

fn minutes_of(world: World, span: Span) -> List<Int> {
  origin = world.date(0).day_number() * 1440
  List.filled_by(span.end - span.start, i => span.start - origin + i)
}

fn compare_marks(world: World) {
  expected = world.marks()
  for rules in widest_and_narrowest(world) {
    marks = rules.check(shifts(world))
    expect marks.map(mark => mark.part.span.start).is_sorted()
    marked = marks.flat_map(mark => {
      minutes_of(world, mark.part.span).map(minute => (minute, Int(mark.part.id), mark.rule))
    })

    expect Set.of(marked) == Set.of(expected)
    expect marked.size == expected.size
  }
}

fn compare_trim(world: World) {
  expected = world.kept()
  for rules in widest_and_narrowest(world) {
    trimmed = rules.trim(shifts(world))
    expect trimmed.flat_map(part => minutes_of(world, part.span).map(at => (at, Int(part.id))))
      == expected
    expect rules.check(trimmed).is_empty()
  }
}

fn compare_room(world: World, day: Day) {
  room = rulebook(world, 0, day_count - 1).room(shifts(world))[day]
  expect (Int(room.minutes), room.open.flat_map(span => minutes_of(world, span))) == world.room(day)
  expect rulebook(world, day, day).room(shifts(world)) == [room]
}

// Jobs take turns between two employers, so one that's listed again may or may not be a copy.
fn compare_plan(world: World, from: Int, shortest: Shortest) {
  employers = List.filled_by(world.jobs.size, id => id % 2)
  expected = world.plan(employers, from, shortest.minutes)
  for rules in widest_and_narrowest(world) {
    found = rules.plan(shifts(world), employers.map(n => "{n}"), world.date(from), shortest)
    verdicts = found.turns.map(turn => Verdict {
      id: turn.shift.id,
      is_worked: turn.is_worked,
      keep: turn.keep.map(span => minutes_of(world, span)) else [],
      why: turn.why,
    })

    expect verdicts.sorted_by(verdict => verdict.id) == expected
    expect found.copies == shifts(world).filter(shift => not expected.any(it => it.id == shift.id))

    // Accepting the plan leaves the worked shifts' marks, and no others.
    worked = found.turns.filter(turn => turn.is_worked).map(turn => turn.shift)
    expect rules.check(found.schedule()) == rules.check(worked)
    expect found.has_violation() == not rules.check(worked).is_empty()
  }
}

test "the marks are the model's" (world: World) { compare_marks(world) }

test "a trim keeps every minute that can be kept, from the earliest on" (world: World) {
  compare_trim(world)
}

test "a day's room is as much as the model can add to it" (world: World, day: Day) {
  compare_room(world, day)
}

test "the marks, the trim and the room are the model's in a busy world" (seed: u64, day: Day) {
  world = busy_world(seed)
  compare_marks(world)
  compare_trim(world)
  compare_room(world, day)
}

// Generated bands seldom have the only curfews that go with an earliest start of 00:00.
test "they're also the model's if a band bans no time of day" (seed: u64, day: Day, which: u8) {
  var world = busy_world(seed)
  at = Int(which) % world.bands.size
  world.bands[at] = Ages { ..world.bands[at], earliest: 0, curfew: [1440, 1440] }
  compare_marks(world)
  compare_trim(world)
  compare_room(world, day)
}

test "a plan is the model's" (world: World, from: CalendarDay, shortest: Shortest) {
  compare_plan(world, from, shortest)
}

test "a plan is the model's in a busy world, with some jobs listed again" (
  seed: u64,
  from: Day,
  shortest: Shortest,
  repeats: [u8; 3],
) {
  var world = busy_world(seed)
  for which in repeats {
    if world.jobs.get(Int(which) % 25) is some(job) { world.jobs.push(job) }
  }

  compare_plan(world, from, plan.default_shortest)
  compare_plan(world, first_covered, shortest)
}

// Only here can a stretch run all night, and be held to two days' or two weeks' limits at once.
test "a plan is the model's if no time of day is banned" (seed: u64, from: Day) {
  var world = busy_world(seed)
  for edit ages in world.bands { ages = Ages { ..ages, earliest: 0, curfew: [1440, 1440] } }
  compare_plan(world, from, Shortest { minutes: 1 })
}
