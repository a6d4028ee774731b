fn part(id: Size, start: clock.Minute, end: clock.Minute) -> Shift {
  Shift { id, span: Span { start, end } }
}

test "shifts are put in order, and may touch" {
  merged = merge([part(0, 60, 90), part(1, 0, 60)])
  expect merged.timeline.parts == [part(1, 0, 60), part(0, 60, 90)]
  expect merged.overlaps.is_empty()
}

test "shared minutes stay with the shift that starts first, or is listed first" {
  merged = merge([part(0, 50, 120), part(1, 0, 100), part(2, 10, 20), part(3, 0, 5)])
  expect merged.timeline.parts == [part(1, 0, 100), part(0, 100, 120)]
  expect merged.overlaps == [part(3, 0, 5), part(2, 10, 20), part(0, 50, 100)]
}

fn two_jobs() -> Timeline { merge([part(0, 0, 60), part(1, 100, 160)]).timeline }

test "only the minutes inside a window count" {
  expect two_jobs().minutes_in(Span { start: 50, end: 110 }) == 20
  expect two_jobs().minutes_in(Span { start: 60, end: 100 }) == 0
}

test "the excess begins at the first minute over the allowance" {
  window = Span { start: 30, end: 200 }
  expect two_jobs().excess(window, 90) is none
  expect two_jobs().excess(window, 89) == Span { start: 159, end: 200 }
  expect two_jobs().excess(window, 30) == Span { start: 100, end: 200 }
  expect two_jobs().excess(window, 0) == window
}

test "a gap runs from one part to the next, and parts that touch have none between them" {
  work = merge([part(0, 0, 60), part(1, 60, 70), part(2, 100, 160)]).timeline
  expect work.gaps_in(Span { start: -5, end: 200 }).parts
    == [part(0, -5, 0), part(0, 70, 100), part(0, 160, 200)]
  expect work.gaps_in(Span { start: 30, end: 130 }).parts == [part(0, 70, 100)]
  expect work.gaps_in(Span { start: 10, end: 70 }).parts.is_empty()
}
