test "a minute is read back as a date and a time" {
  friday = Date { year: 2027, month: 1, day: 15 }
  late = ClockTime { minutes: 24 * 60 + 30 }
  expect date_of(late.on(friday)) == friday.with_day(16)
  expect time_on(friday, late.on(friday)) == late
}
