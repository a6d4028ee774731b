// Calls the library directly, for a 14-year-old with two jobs on a school day.
import teen_hours {
  Band, Calendar, ClockTime, Dates, Hours, Law, Rulebook, Shift, Shortest, Span, Teen,
}
import time { Date }

const monday = Date { year: 2027, month: 1, day: 11 }
const january = Dates { first: monday.with_day(1), last: monday.with_day(31) }

fn hours(count: Int) -> Hours { Hours { minutes: count * 60 } }

fn at(hour: Int) -> ClockTime { ClockTime { minutes: hour * 60 } }

fn show(span: Span) -> Text {
  "{teen_hours.time_on(monday, span.start)}-{teen_hours.time_on(monday, span.end)}"
}

fn main() {
  band = Band {
    from_age: 14,
    school_day: hours(3),
    other_day: hours(8),
    school_week: hours(18),
    other_week: hours(40),
    earliest_start: at(7),
    school_night_curfew: at(19),
    other_night_curfew: at(21),
  }

  teen = Teen {
    born: Date { year: 2012, month: 10, day: 1 },
    school: Calendar { covers: january, terms: [january] },
  }

  rules = Rulebook(Law { bands: [band] }, teen, Dates { first: monday, last: monday })
  shifts = [
    Shift { id: 1, span: Span { start: at(15).on(monday), end: at(17).on(monday) } },
    Shift { id: 2, span: Span { start: at(17).on(monday), end: at(19).on(monday) } },
  ]

  for violation in rules.check(shifts) {
    Console.print("shift {violation.part.id}, {show(violation.part.span)}: {violation.rule}")
  }

  for part in rules.trim(shifts) { Console.print("keep {show(part.span)} of shift {part.id}") }

  plan = rules.plan(shifts, ["Bakery", "Cinema"], monday, Shortest { minutes: 90 })
  for part in plan.schedule() {
    Console.print("plan on {show(part.span)} of shift {part.id}")
  }

  Console.print("the first shift alone leaves {rules.room(shifts[..1])[0].minutes} minutes")
}
