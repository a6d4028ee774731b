fn part(shift: Size, start: clock.Minute, end: clock.Minute) -> Part {
  Part { shift, span: Span { start, end } }
}

test "shifts are put in order, and may touch" {
  merged = merge([part(0, 60, 90), part(1, 0, 60)])
  expect merged.timeline.parts == [part(1, 0, 60), part(0, 60, 90)]
  expect merged.overlaps.is_empty()
}

test "shared minutes stay with the shift that starts first, or is listed first" {
  merged = merge([part(0, 50, 120), part(1, 0, 100), part(2, 10, 20), part(3, 0, 5)])
  expect merged.timeline.parts == [part(1, 0, 100), part(0, 100, 120)]
  expect merged.overlaps == [part(3, 0, 5), part(2, 10, 20), part(0, 50, 100)]
}
