// Works out which limits govern one teenager on one date.
import time { Date }
import ./calendar { Calendar, ClassHours }
import ./clock { ClockTime, Hours, Span, minutes_per_day }
import ./law { Band, Law, age_on }

pub data Teen { born: Date, school: Calendar }
  where school.stray_date() is none, "the school's calendar has a date outside `covers`"

pub proof fn no_date_is_ignored(teen: Teen, date: Date) {
  claim if teen.school.mentions(date) { teen.school.is_school_day(date) is not none }
}

pub data DayLimits {
  date: Date,
  age: Int,
  is_school_day: Bool,
  is_school_night: Bool,  // The next day is a school day.
  is_school_week: Bool,
  week: Span,
  weekly: Hours?,       // This is none for someone who is too young to work all that week.
  allowed: Allowance?,  // This is none for someone who is too young to work.
}

pub data Allowance {
  daily: Hours,
  earliest_start: ClockTime,
  curfew: ClockTime,
  // If the evening before had a curfew after midnight, work may go on until then. Else it's 00:00.
  last_night_ends: ClockTime,
  class_hours: ClassHours?,
} where earliest_start.minutes < minutes_per_day

// The limits for this date can't be known, and guessing "no school" would loosen them.
pub data NotCovered { date: Date }

pub NotCovered is Shown {
  fn text(self) -> LogLine {
    "the school's calendar has to cover {@date}, its week and the day after it"
  }
}

fn weekly_limit(band: Band, is_school_week: Bool) -> Hours {
  if is_school_week { band.school_week } else { band.other_week }
}

fn curfew(band: Band, is_school_night: Bool) -> ClockTime {
  if is_school_night { band.school_night_curfew } else { band.other_night_curfew }
}

// A week has one limit, so in the week of a birthday that's the stricter of the two.
fn strictest_weekly(law: Law, born: Date, week: [Date], is_school_week: Bool) -> Hours? {
  week
    .filter_map(date => law.band_on(born, date))
    .map(band => weekly_limit(band, is_school_week))
    .min_by(limit => limit.minutes)
}

fn last_night_ends(law: Law, born: Date, date: Date, is_school_day: Bool) -> ClockTime {
  if date.plus_days(-1) is some(eve) and law.band_on(born, eve) is some(band) {
    past_midnight = curfew(band, is_school_night: is_school_day).minutes - minutes_per_day
    if past_midnight > 0 { return ClockTime { minutes: past_midnight } }
  }

  ClockTime { minutes: 0 }
}

// Whether the calendar says enough about a date for its limits to be worked out.
pub spec fn is_known(law: Law, teen: Teen, date: Date) -> Bool {
  teen.school.covers.has(date)
    and date.plus_days(1) is some(tomorrow)
    and teen.school.covers.has(tomorrow)
    and calendar.week_of(date, law.week_starts_on) is some(week)
    and teen.school.has_school_in(week) is not none
}

pub fn limits_on(law: Law, teen: Teen, date: Date) -> DayLimits fails NotCovered {
  claim if succeeds {
    result.date == date and result.week.contains(clock.whole_day(date))
  }

  claim if succeeds { result.week.minutes() == 7 * minutes_per_day }

  // A date is answered whenever the calendar says enough about it.
  claim succeeds == is_known(law, teen, date)

  // Nothing is guessed about a date that the calendar doesn't cover.
  claim if succeeds { teen.school.is_school_day(date) == result.is_school_day }
  claim if succeeds {
    date.plus_days(1) is some(tomorrow)
      and teen.school.is_school_day(tomorrow) == result.is_school_night
  }

  claim if succeeds {
    calendar.week_of(date, law.week_starts_on) is some(week)
      and teen.school.has_school_in(week) == result.is_school_week
      and result.week.start == clock.midnight(week[0])
  }

  claim if succeeds { result.age == age_on(teen.born, date) }

  // The limits are those of the band that the teenager has reached on this date.
  claim if succeeds {
    (result.allowed is none) == (law.band_on(teen.born, date) is none)
  }

  claim if succeeds
      and result.allowed is some(allowed)
      and law.band_on(teen.born, date) is some(band) {
    allowed.daily == (if result.is_school_day { band.school_day } else { band.other_day })
      and allowed.earliest_start == band.earliest_start
      and allowed.curfew
        == (if result.is_school_night { band.school_night_curfew } else { band.other_night_curfew })
  }

  claim if succeeds and result.allowed is some(allowed) {
    allowed.class_hours == if result.is_school_day { teen.school.class_hours } else { none }
  }

  // Work past midnight is only allowed by the curfew of the evening before, at the age it was then.
  claim if succeeds and result.allowed is some(allowed) and allowed.last_night_ends.minutes > 0 {
    date.plus_days(-1) is some(eve)
      and law.band_on(teen.born, eve) is some(band)
      and minutes_per_day + allowed.last_night_ends.minutes
        == (if result.is_school_day {
          band.school_night_curfew
        } else {
          band.other_night_curfew
        }).minutes
  }

  // And it's allowed for as long as that curfew says.
  claim if succeeds
      and result.allowed is some(allowed)
      and date.plus_days(-1) is some(eve)
      and law.band_on(teen.born, eve) is some(band) {
    minutes_per_day + allowed.last_night_ends.minutes
      >= (if result.is_school_day {
        band.school_night_curfew
      } else {
        band.other_night_curfew
      }).minutes
  }

  // No date in the week is given a looser weekly limit than its own band has.
  claim if succeeds and calendar.week_of(date, law.week_starts_on) is some(week) {
    every day in week {
      if law.band_on(teen.born, day) is some(band) {
        result.weekly is some(weekly)
          and weekly.minutes
            <= (if result.is_school_week { band.school_week } else { band.other_week }).minutes
      }
    }
  }

  // Nor is it stricter than all of them.
  claim if succeeds
      and result.weekly is some(weekly)
      and calendar.week_of(date, law.week_starts_on) is some(week) {
    any day in week {
      law.band_on(teen.born, day) is some(band)
        and weekly == if result.is_school_week { band.school_week } else { band.other_week }
    }
  }

  week = calendar.week_of(date, law.week_starts_on) else fail NotCovered { date }
  tomorrow = date.plus_days(1) else fail NotCovered { date }
  is_school_day = teen.school.is_school_day(date) else fail NotCovered { date }
  is_school_night = teen.school.is_school_day(tomorrow) else fail NotCovered { date }
  is_school_week = teen.school.has_school_in(week) else fail NotCovered { date }

  allowed = law.band_on(teen.born, date).map(band => Allowance {
    daily: if is_school_day { band.school_day } else { band.other_day },
    earliest_start: band.earliest_start,
    curfew: curfew(band, is_school_night),
    last_night_ends: last_night_ends(law, teen.born, date, is_school_day),
    class_hours: if is_school_day { teen.school.class_hours } else { none },
  })

  DayLimits {
    date,
    age: age_on(teen.born, date),
    is_school_day,
    is_school_night,
    is_school_week,
    week: Span { start: clock.midnight(week[0]), end: clock.whole_day(week[6]).end },
    weekly: strictest_weekly(law, teen.born, week, is_school_week),
    allowed,
  }
}

// A date has one set of limits, and a week has one limit whichever of its dates is asked about.
pub spec fn agree(a: DayLimits, b: DayLimits) -> Bool {
  a.week.contains(clock.whole_day(a.date))
    and a.week.minutes() == 7 * minutes_per_day
    and (if a.date.day_number() == b.date.day_number() { a == b })
    and if a.week.overlaps(b.week) { a.week == b.week and a.weekly == b.weekly }
}

pub proof fn dates_agree(law: Law, teen: Teen, date: Date, other: Date) {
  claim if limits_on(law, teen, date) returns a and limits_on(law, teen, other) returns b {
    agree(a, b)
  }

  calendar.weeks_are_apart(date, other, law.week_starts_on)
}

// A calendar has no gaps, so only the ends of a run of dates have to be looked at.
pub proof fn known_between(law: Law, teen: Teen, first: Date, date: Date, last: Date) {
  require first.day_number() <= date.day_number() <= last.day_number()
  require is_known(law, teen, first), is_known(law, teen, last)
  claim is_known(law, teen, date)

  calendar.week_between(first, date, last, law.week_starts_on)
  calendar.weeks_are_apart(first, date, law.week_starts_on)
  calendar.weeks_are_apart(date, last, law.week_starts_on)
}
