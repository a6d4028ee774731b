fn span(start: clock.Minute, end: clock.Minute) -> Span { Span { start, end } }

fn shift(start: clock.Minute, end: clock.Minute) -> Shift {
  Shift { id: 0, span: span(start, end) }
}

test "work is counted once, on each side of midnight" {
  var diary = Diary()
  diary.add(shift(1400, 1500))
  diary.add(shift(1380, 1450))
  expect diary.minutes_in(span(0, 1440)) == 60
  expect diary.minutes_in(span(1440, 2880)) == 60
  expect diary.minutes_in(span(1430, 1600)) == 70
}

test "midnight doesn't split a gap" {
  var diary = Diary()
  diary.add(shift(1500, 1510))
  diary.add(shift(1300, 1400))
  expect diary.gaps_in(span(1350, 1600)) == [span(1400, 1500), span(1510, 1600)]
}

// These are on both sides of the day that dates count from.
type Start = Int where -2 * 1440 <= it <= 2 * 1440
type Length = Int where 1 <= it <= 3 * 1440

test "a diary has the same minutes and gaps as a timeline" (
  added: List<(Start, Length)>,
  start: Start,
  length: Length,
) {
  shifts = added.map(((from, minutes)) => shift(from, from + minutes))
  var diary = Diary()
  for each_shift in shifts { diary.add(each_shift) }

  work = timeline.merge(shifts).timeline
  window = span(start, start + length)
  expect diary.minutes_in(window) == work.minutes_in(window)
  expect diary.gaps_in(window) == work.gaps_in(window).parts.map(gap => gap.span)
}
