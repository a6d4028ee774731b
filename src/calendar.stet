// A school's calendar, which says whether a date is a school day.
import json { Json }
import time { Date }
import ./clock { ClockTime }

pub type Weekday = monday | tuesday | wednesday | thursday | friday | saturday | sunday

// The dates from `first` to `last`, including both.
pub data Dates { first: Date, last: Date } where first <= last, "`last` is before `first`"

pub fn Dates.has(self, date: Date) -> Bool {
  claim result == (@first.day_number() <= date.day_number() <= @last.day_number())

  @first <= date <= @last
}

// Returns the first or last date of one of the others, if it isn't among these.
fn Dates.end_outside(self, others: [Dates]) -> Date? {
  other = try others.first_where(dates => not @has(dates.first) or not @has(dates.last))
  if @has(other.first) { other.last } else { other.first }
}

// Days are numbered from Thursday 1970-01-01.
pub spec fn falls_on(date: Date, weekday: Weekday) -> Bool {
  date.day_number().floor_mod(7) == match weekday {
    :thursday => 0
    :friday => 1
    :saturday => 2
    :sunday => 3
    :monday => 4
    :tuesday => 5
    :wednesday => 6
  }
}

pub data ClassHours { start: ClockTime, end: ClockTime }
  where start.minutes < end.minutes <= clock.minutes_per_day, "must end after it starts, by 24:00"

pub data Calendar {
  covers: Dates,  // The dates that the school has announced, including its vacations.
  terms: List<Dates>,
  weekdays: List<Weekday> = [:monday, :tuesday, :wednesday, :thursday, :friday],
  breaks: List<Dates> = [],
  holidays: List<Date> = [],
  extra_days: List<Date> = [],  // School days whatever the rest says, such as make-up days.
  class_hours: ClassHours? = none,
}

Calendar is Json

// Whether staff gave the date, by itself or as part of a term or a break.
pub spec fn Calendar.mentions(self, date: Date) -> Bool {
  (any term in @terms { term.has(date) })
    or (any dates in @breaks { dates.has(date) })
    or @holidays.has(date)
    or @extra_days.has(date)
}

// Returns a date that the calendar gives but doesn't cover. That's most likely a wrong year, which
// would turn school days into days off, so such a calendar can't be used.
pub fn Calendar.stray_date(self) -> Date? {
  claim if result is some(date) { @mentions(date) and not @covers.has(date) }
  claim if result is none {
    every date: Date {
      if @mentions(date) { @covers.has(date) }
    }
  }

  @covers.end_outside(@terms)
    else @covers.end_outside(@breaks)
    else @holidays.first_where(date => not @covers.has(date))
    else @extra_days.first_where(date => not @covers.has(date))
}

// Returns none if the calendar doesn't cover the date.
pub fn Calendar.is_school_day(self, date: Date) -> Bool? {
  require @stray_date() is none
  spec is_usual = (any term in @terms { term.has(date) })
    and (any weekday in @weekdays { falls_on(date, weekday) })
  spec is_closed = @holidays.has(date) or any dates in @breaks { dates.has(date) }

  claim (result is none) == not @covers.has(date)
  claim if result is some(has_school) {
    has_school == (@extra_days.has(date) or (is_usual and not is_closed))
  }

  if not @covers.has(date) { return none }
  if @extra_days.has(date) { return true }
  if @holidays.has(date) or @breaks.any(dates => dates.has(date)) { return false }
  @weekdays.has(Weekday.all[date.weekday() - 1]) and @terms.any(term => term.has(date))
}

// Returns none if the answer depends on a date that the calendar doesn't cover.
pub fn Calendar.has_school_in(self, week: [Date]) -> Bool? {
  require @stray_date() is none
  claim (result == true) == week.any(date => @is_school_day(date) == true)
  claim (result == false) == week.all(date => @is_school_day(date) == false)

  if week.any(date => @is_school_day(date) == true) { return true }
  if week.all(date => @covers.has(date)) { false } else { none }
}

// The day number of the first date in a week. Day 0 was a Thursday.
spec fn week_start(date: Date, starts_on: Weekday) -> Int {
  date.day_number() - (date.day_number() + 3 - Int(starts_on)).floor_mod(7)
}

// Returns the seven dates of the week that `date` is in, or none at the very ends of Date's range.
pub fn week_of(date: Date, starts_on: Weekday) -> List<Date>? {
  spec start = week_start(date, starts_on)

  claim if 0 < date.year < 9999 { result is not none }
  claim (result is not none)
    == (clock.first_midnight <= start * 24 * 60 and (start + 7) * 24 * 60 <= clock.last_midnight)
  claim if result is some(week) { week.size == 7 and week[0].day_number() == start }
  claim if result is some(week) {
    week.size == 7 and week.has(date) and falls_on(week[0], starts_on)
  }

  claim if result is some(week) {
    every i, day in week { day.day_number() == week[0].day_number() + i }
  }

  days_into_week = (date.weekday() - 1 - Int(starts_on)).floor_mod(7)
  first = try date.plus_days(-days_into_week)
  first.through(try first.plus_days(6))
}

// Two weeks are the same, or have no date in common.
pub proof fn weeks_are_apart(date: Date, other: Date, starts_on: Weekday) {
  claim if week_of(date, starts_on) is some(a) and week_of(other, starts_on) is some(b) {
    a == b or (a[0].day_number() - b[0].day_number()).abs() >= 7
  }
}

// A later date is never in an earlier week, so only the very first and last dates have no week.
pub proof fn week_between(first: Date, date: Date, last: Date, starts_on: Weekday) {
  require first.day_number() <= date.day_number() <= last.day_number()
  claim if week_of(first, starts_on) is some(a) and week_of(last, starts_on) is some(b) {
    week_of(date, starts_on) is some(week)
      and a[0].day_number() <= week[0].day_number() <= b[0].day_number()
  }

  prove week_start(first, starts_on) <= week_start(date, starts_on) <= week_start(last, starts_on)
}
