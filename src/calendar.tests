import ./samples { date, dates, lincoln_high }

test "weekdays in a term and extra days are school days" {
  day = each("2027-01-04", "2027-01-15", "2027-01-30", "2027-02-22", "2027-06-11")
  expect lincoln_high().is_school_day(date(day)) == true
}

test "weekends, holidays, breaks and vacations aren't" {
  day = each("2027-01-01", "2027-01-16", "2027-01-18", "2027-02-15", "2027-02-19", "2027-06-14")
  expect lincoln_high().is_school_day(date(day)) == false
}

test "a date outside the calendar is unknown" {
  expect lincoln_high().is_school_day(date(each("2026-11-30", "2027-08-19"))) is none
}

test "a school may teach on other weekdays" {
  school = Calendar { ..lincoln_high(), weekdays: [:sunday] }
  expect school.is_school_day(date("2027-01-10")) == true
  expect school.is_school_day(date("2027-01-11")) == false
}

fn is_school_week(school: Calendar, day: Str, starts_on: Weekday = :monday) -> Bool? {
  school.has_school_in(try week_of(date(day), starts_on))
}

test "one school day makes a school week" {
  school = Calendar { ..lincoln_high(), extra_days: [date("2027-02-21")] }
  expect is_school_week(school, "2027-02-15") == true
  expect is_school_week(school, "2027-02-15", :sunday) == false
}

test "a week that's partly covered is unknown, unless it has a school day" {
  expect is_school_week(lincoln_high(), "2027-08-16") is none
  school = Calendar { ..lincoln_high(), covers: dates("2027-01-06", "2027-06-30") }
  expect is_school_week(school, "2027-01-06") == true
}
