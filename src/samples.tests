// Sample data and short ways to write it, for the other tests.
import time { Date }
import ./calendar { Calendar, ClassHours, Dates }
import ./clock { ClockTime, Hours }
import ./law { Band, Law }

pub fn date(text: Str) -> Date { Date.read(text) else panic("not a date") }

pub fn dates(first: Str, last: Str) -> Dates { Dates { first: date(first), last: date(last) } }

pub fn at(text: Str) -> ClockTime { ClockTime.read(text) else panic("not a time") }

pub fn hours(text: Str) -> Hours { Hours.read(text) else panic("not hours") }

// 2027-01-11 is a Monday in an ordinary week. The next Monday is a holiday, 2027-01-30 is a
// Saturday with school, and the week of 2027-02-15 is a break.
pub fn lincoln_high() -> Calendar {
  Calendar {
    covers: dates("2026-12-01", "2027-08-18"),
    terms: [dates("2027-01-04", "2027-06-11")],
    breaks: [dates("2027-02-15", "2027-02-19")],
    holidays: [date("2027-01-18")],
    extra_days: [date("2027-01-30")],
    class_hours: ClassHours { start: at("08:00"), end: at("15:00") },
  }
}

pub fn from_14() -> Band {
  Band {
    from_age: 14,
    school_day: hours("3:00"),
    other_day: hours("8:00"),
    school_week: hours("18:00"),
    other_week: hours("40:00"),
    earliest_start: at("07:00"),
    school_night_curfew: at("19:00"),
    other_night_curfew: at("21:00"),
  }
}

pub fn from_16() -> Band {
  Band {
    from_age: 16,
    school_day: hours("4:00"),
    other_day: hours("9:00"),
    school_week: hours("28:00"),
    other_week: hours("48:00"),
    earliest_start: at("05:00"),
    school_night_curfew: at("22:00"),
    other_night_curfew: at("24:30"),
  }
}

pub fn local_law() -> Law { Law { bands: [from_14(), from_16()] } }
