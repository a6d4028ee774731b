test "hours and times read back as they're written" (hours: Hours, moment: ClockTime) {
  expect Hours.read("{hours}") == hours
  expect ClockTime.read("{moment}") == moment
}

test "hours and times are written as H:MM" {
  expect Hours.read("18:30") == Hours { minutes: 1110 }
  expect ClockTime.read("7:05") == ClockTime { minutes: 425 }
  expect ClockTime.read("24:30") == ClockTime { minutes: 1470 }
  expect "{Hours { minutes: 65 }} {ClockTime { minutes: 65 }}" == "1:05 01:05"
  expect Hours.read("168:01") is none
  expect ClockTime.read("48:00") is none
}

test "anything else is refused" {
  text = each("", "3", "3.5", "3:5", "3:60", "-3:00", ":30", "3:00:00", "7:00pm", "99999999999:00")
  expect Hours.read(text) is none
  expect ClockTime.read(text) is none
}

test "spans that only touch share nothing" {
  first = Span { start: 0, end: 60 }
  expect first.shared_with(Span { start: 60, end: 90 }) is none
  expect first.shared_with(Span { start: 59, end: 90 }) == Span { start: 59, end: 60 }
}

test "every time is read as its own minute" {
  for hour in 0..48 {
    for minute in 0..60 {
      expected = ClockTime { minutes: hour * 60 + minute }
      expect ClockTime.read("{hour}:{minute.zero_pad(2)}") == expected
      expect ClockTime.read("{hour.zero_pad(2)}:{minute.zero_pad(2)}") == expected
    }
  }
}
