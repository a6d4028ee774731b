// The local limits on work, by age.
import time { Date }
import ./calendar { Weekday }
import ./clock { ClockTime, Hours }

// The limits from the birthday on which a teenager turns `from_age`, until an older band takes
// over.
pub data Band {
  from_age: u8,
  school_day: Hours,
  other_day: Hours,
  school_week: Hours,
  other_week: Hours,
  earliest_start: ClockTime,
  school_night_curfew: ClockTime,
  other_night_curfew: ClockTime,
}
  where earliest_start.minutes < clock.minutes_per_day, "`earliest_start` must be before 24:00",
    // The earliest start is also where the night's ban ends.
    earliest_start.minutes > 0
      or school_night_curfew.minutes == other_night_curfew.minutes == clock.minutes_per_day,
    "`earliest_start` can only be 00:00 if both curfews are 24:00: write the time at which the curfew ends",
    earliest_start.minutes < min(school_night_curfew.minutes, other_night_curfew.minutes),
    "a curfew must be after `earliest_start`: write 19:00 for 7 pm, and 24:30 for half past midnight"

pub data Law { bands: List<Band>, week_starts_on: Weekday = :monday }
  where not bands.is_empty(), "needs at least one age band",
    every i in 0..bands.size {
      every j in 0..i { bands[i].from_age != bands[j].from_age }
    }, "two bands have the same `from_age`"

// Whether the birthday on which someone turns `age` has come. In a year with no 29 February, that
// birthday first counts as having come on 1 March.
pub spec fn has_turned(born: Date, age: Int, date: Date) -> Bool {
  (date.year, date.month, date.day) >= (born.year + age, born.month, born.day)
}

pub fn age_on(born: Date, date: Date) -> Int {
  claim has_turned(born, result, date) and not has_turned(born, result + 1, date)

  years = date.year - born.year
  if (date.month, date.day) < (born.month, born.day) { years - 1 } else { years }
}

// Returns none for someone who is younger than every band, and so may not work.
pub fn Law.band_on(self, born: Date, date: Date) -> Band? {
  // A band never governs before its birthday, and the oldest one that has been reached does.
  claim if result is some(band) { @bands.has(band) and has_turned(born, band.from_age, date) }
  claim every other in @bands {
    if has_turned(born, other.from_age, date) {
      result is some(band) and other.from_age <= band.from_age
    }
  }

  age = age_on(born, date)
  @bands.filter(band => band.from_age <= age).max_by(band => band.from_age)
}

// Before a birthday, what the law allows from that age on has no effect on which limits govern.
pub proof fn later_bands_wait(law: Law, other: Law, born: Date, date: Date) {
  require every band in law.bands {
    other.bands.has(band) or not has_turned(born, band.from_age, date)
  }

  require every band in other.bands {
    law.bands.has(band) or not has_turned(born, band.from_age, date)
  }

  claim law.band_on(born, date) == other.band_on(born, date)
}
