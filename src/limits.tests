import ./samples { at, date, from_14, from_16, hours, lincoln_high, local_law }

fn limits_for(born: Str, day: Str, rules: Law = local_law()) -> DayLimits {
  limits_on(rules, Teen { born: date(born), school: lincoln_high() }, date(day))
}

fn allowed(born: Str, day: Str, rules: Law = local_law()) -> Allowance {
  limits_for(born, day, rules).allowed else panic("too young")
}

const fourteen = "2012-10-01"
const turns_16_on_jan_13 = "2011-01-13"

test "a school day has the shorter limit, and class hours" {
  expect allowed(fourteen, "2027-01-15").daily == hours("3:00")
  expect allowed(fourteen, "2027-01-15").class_hours == lincoln_high().class_hours
  expect allowed(fourteen, "2027-01-16").daily == hours("8:00")
  expect allowed(fourteen, "2027-01-16").class_hours is none
}

test "the curfew goes by the next day, and not by the day itself" {
  expect allowed(fourteen, "2027-01-10").curfew == at("19:00")  // An ordinary Sunday
  expect allowed(fourteen, "2027-01-15").curfew == at("21:00")  // An ordinary Friday
  expect allowed(fourteen, "2027-01-17").curfew == at("21:00")  // The Sunday before a holiday
  expect allowed(fourteen, "2027-01-18").curfew == at("19:00")  // The holiday
  expect allowed(fourteen, "2027-01-29").curfew == at("19:00")  // The Friday before a make-up day
}

test "a weekend belongs to its school week" {
  expect limits_for(fourteen, "2027-02-14").weekly == hours("18:00")
  expect limits_for(fourteen, "2027-02-15").weekly == hours("40:00")
  from_sunday = Law { ..local_law(), week_starts_on: :sunday }
  expect limits_for(fourteen, "2027-02-14", from_sunday).weekly == hours("40:00")
}

test "daily limits loosen on the birthday, and the weekly one in the next week" {
  eve = allowed(turns_16_on_jan_13, "2027-01-12")
  birthday = allowed(turns_16_on_jan_13, "2027-01-13")
  expect (eve.daily, eve.curfew) == (hours("3:00"), at("19:00"))
  expect limits_for(turns_16_on_jan_13, "2027-01-12").weekly == hours("18:00")
  expect (birthday.daily, birthday.curfew) == (hours("4:00"), at("22:00"))
  expect limits_for(turns_16_on_jan_13, "2027-01-17").weekly == hours("18:00")
  expect limits_for(turns_16_on_jan_13, "2027-01-18").weekly == hours("28:00")
}

test "the birthday's week has the stricter limit even if that's the older band's" {
  odd = Law { bands: [from_14(), Band { ..from_16(), school_week: hours("10:00") }] }
  expect limits_for(turns_16_on_jan_13, "2027-01-11", odd).weekly == hours("10:00")
}

test "a curfew after midnight runs into the next date, but not from the eve of the birthday" {
  expect allowed(turns_16_on_jan_13, "2027-01-16").last_night_ends == at("00:30")
  expect allowed(turns_16_on_jan_13, "2027-01-15").last_night_ends == at("00:00")
  expect allowed("2011-01-16", "2027-01-16").last_night_ends == at("00:00")
}

test "work may start on the birthday of the youngest band" {
  expect limits_for("2013-01-13", "2027-01-12").allowed is none
  expect limits_for("2013-01-13", "2027-01-13").weekly == hours("18:00")
  expect limits_for("2013-01-13", "2027-01-13").allowed is not none
}

test "the week of that birthday has its limit from its first day" {
  expect limits_for("2013-01-13", "2027-01-10").weekly is none
  expect limits_for("2013-01-13", "2027-01-11").weekly == hours("18:00")
}

test "a date is refused if its limits depend on one that the calendar doesn't cover" {
  day = each("0000-01-01", "2026-11-30", "2026-12-01", "2027-08-16", "2027-08-18", "9999-12-31")
  expect limits_for(fourteen, day) fails NotCovered { .. }
  expect limits_for(fourteen, "2027-08-15").is_school_week == false
}
