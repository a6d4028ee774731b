// Puts every kind of limit in one form: at most so many minutes of work in a window of time. A
// curfew is a cap of no minutes. Checks, trims and room all go by the same caps.
import ./clock { ClockTime, Hours, Minute, Span, minutes_per_day }
import ./limits { DayLimits }
import ./timeline { Shift, worked }

// A rule that work can break, with the limit that it sets.
pub type Rule =
  | overlap
  | too_young
  | too_early(ClockTime)
  | in_class
  | after_curfew(ClockTime)
  | over_daily(Hours)
  | over_weekly(Hours)

pub data Cap { rule: Rule, window: Span, allowance: Size }

// What it means for work to keep to a date's limits. The sums are over all shifts together.
pub spec fn keeps_to(shifts: [Shift], day: DayLimits) -> Bool {
  if day.weekly is some(weekly) and worked(shifts, day.week.start, day.week.end) > weekly.minutes {
    return false
  }

  start = clock.midnight(day.date)
  end = start + minutes_per_day
  allowed = day.allowed else return worked(shifts, start, end) == 0
  worked(shifts, start, end) <= allowed.daily.minutes
    and worked(shifts, start + allowed.curfew.minutes, end) == 0
    and worked(
      shifts,
      start + allowed.last_night_ends.minutes,
      start + allowed.earliest_start.minutes,
    ) == 0
    and if allowed.class_hours is some(class) {
      worked(shifts, start + class.start.minutes, start + class.end.minutes) == 0
    }
}

pub spec fn is_within(shifts: [Shift], cap: Cap) -> Bool {
  worked(shifts, cap.window.start, cap.window.end) <= cap.allowance
}

pub spec fn is_within_all(shifts: [Shift], caps: [Cap]) -> Bool {
  every cap in caps { is_within(shifts, cap) }
}

fn ban(edit caps: List<Cap>, rule: Rule, start: Minute, end: Minute) {
  claim every shifts: List<Shift> {
    is_within_all(shifts, caps)
      == (is_within_all(shifts, old caps) and worked(shifts, start, end) == 0)
  }

  if start < end {
    caps.push(Cap { rule, window: Span { start, end }, allowance: 0 })
  }
}

fn caps_on(day: DayLimits) -> List<Cap> {
  claim every shifts: List<Shift> { is_within_all(shifts, result) == keeps_to(shifts, day) }

  date = day.date
  whole = clock.whole_day(date)
  var caps = List<Cap>()
  if day.weekly is some(weekly) {
    caps.push(Cap { rule: :over_weekly(weekly), window: day.week, allowance: weekly.minutes })
  }

  allowed = day.allowed else return caps + [Cap { rule: :too_young, window: whole, allowance: 0 }]
  daily = allowed.daily
  caps.push(Cap { rule: :over_daily(daily), window: whole, allowance: daily.minutes })
  earliest = allowed.earliest_start
  ban(edit caps, :too_early(earliest), allowed.last_night_ends.on(date), earliest.on(date))
  ban(edit caps, :after_curfew(allowed.curfew), allowed.curfew.on(date), whole.end)
  if allowed.class_hours is some(class) {
    ban(edit caps, :in_class, class.start.on(date), class.end.on(date))
  }

  caps
}

// Returns the caps with the narrowest first: hours that are banned, then days, then weeks. Trimming
// in that order cuts the least, since what one cut removes no longer counts toward a wider cap.
pub fn caps_for(days: [DayLimits]) -> List<Cap> {
  claim every shifts: List<Shift> {
    is_within_all(shifts, result) == every day in days { keeps_to(shifts, day) }
  }

  var caps = List<Cap>()
  for at, day in days {
    invariant every shifts: List<Shift> {
      is_within_all(shifts, caps) == every done in days[..at] { keeps_to(shifts, done) }
    }

    caps.append(caps_on(day))
  }

  caps.sort_by(cap => cap.window.minutes())
  caps.dedup()  // Each day of a week gives that week's cap.
  caps
}
