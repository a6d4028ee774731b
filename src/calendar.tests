import ./samples { date, dates, lincoln_high }

test "weekdays in a term and extra days are school days" {
  day = each("2027-01-04", "2027-01-15", "2027-01-30", "2027-02-22", "2027-06-11")
  expect lincoln_high().is_school_day(date(day)) == true
}

test "weekends, holidays, breaks and vacations aren't" {
  day = each("2027-01-01", "2027-01-16", "2027-01-18", "2027-02-15", "2027-02-19", "2027-06-14")
  expect lincoln_high().is_school_day(date(day)) == false
}

test "a date outside the calendar is unknown" {
  expect lincoln_high().is_school_day(date(each("2026-11-30", "2027-08-19"))) is none
}

test "a school may teach on other weekdays" {
  school = Calendar { ..lincoln_high(), weekdays: [:sunday] }
  expect school.is_school_day(date("2027-01-10")) == true
  expect school.is_school_day(date("2027-01-11")) == false
}

fn is_school_week(school: Calendar, day: Str, starts_on: Weekday = :monday) -> Bool? {
  school.has_school_in(try week_of(date(day), starts_on))
}

test "one school day makes a school week" {
  school = Calendar { ..lincoln_high(), extra_days: [date("2027-02-21")] }
  expect is_school_week(school, "2027-02-15") == true
  expect is_school_week(school, "2027-02-15", :sunday) == false
}

test "a week that's partly covered is unknown, unless it has a school day" {
  expect is_school_week(lincoln_high(), "2027-08-16") is none
  from_wednesday = dates("2027-01-06", "2027-06-30")
  school = Calendar { covers: from_wednesday, terms: [from_wednesday] }
  expect is_school_week(school, "2027-01-06") == true
}

test "a calendar may give the first and last dates that it covers, and none beyond them" {
  (day, is_stray) =
    each(("2026-11-30", true), ("2026-12-01", false), ("2027-08-18", false), ("2027-08-19", true))
  to_day = dates(min(day, "2027-03-01"), max(day, "2027-03-01"))
  var school = lincoln_high()
  match each(0..4) {
    0 => school.terms.push(to_day)
    1 => school.breaks.push(to_day)
    2 => school.holidays.push(date(day))
    else => school.extra_days.push(date(day))
  }

  expect school.stray_date() == if is_stray { date(day) } else { none }
}
