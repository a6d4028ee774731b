// The times at which one person is at work, when they come in any order. There's a page for each
// date, with its total, so that a step takes no longer in a full diary than in an empty one.
import ./clock { Span, minutes_per_day }
import ./timeline {
  Shift, Timeline, is_busy, is_free, time_at_work, total_minutes, minutes_between,
}

type Page { work: Timeline = Timeline(), minutes: Int = 0 }
  claim @minutes == total_minutes(@work.parts)

// Pages go by their date's day number.
pub type Diary {
  pages: Map<Int, Page> = Map(),
  pub readonly shifts: ProofOnly<List<Shift>> = proof_only([]),
}
  claim are_filed(@pages)
  claim every minute: Int { is_busy(@shifts, minute) == is_entered(@pages, minute) }

spec fn are_filed(pages: Map<Int, Page>) -> Bool {
  every day, page in pages {
    every part in page.work.parts {
      day * minutes_per_day <= part.span.start and part.span.end <= (day + 1) * minutes_per_day
    }
  }
}

spec fn is_entered(pages: Map<Int, Page>, minute: Int) -> Bool {
  pages.get(minute.floor_div(minutes_per_day)) is some(page) and is_busy(page.work.parts, minute)
}

pub fn Diary.new() -> Diary {
  claim result.shifts.is_empty()

  Diary {}
}

fn day_of(minute: Int) -> Int { minute.floor_div(minutes_per_day) }

// Returns the part of the span that's on a day, which has to be one of the span's.
fn part_on(span: Span, day: Int) -> Span {
  Span {
    start: max(span.start, day * minutes_per_day),
    end: min(span.end, (day + 1) * minutes_per_day),
  }
}

// Minutes that the diary already has aren't added again.
pub fn Diary.add(edit self, shift: Shift) {
  claim @shifts == old @shifts + [shift]

  span = shift.span
  for day in day_of(span.start)..day_of(span.end - 1) + 1 {
    invariant are_filed(@pages)
    invariant every minute: Int {
      is_entered(@pages, minute)
        == (is_busy(@shifts, minute) or (span.has(minute) and minute < day * minutes_per_day))
    }

    @pages.get_or_insert(day, Page {}).add(part_on(span, day))
  }

  @shifts = proof_only(@shifts + [shift])
}

fn Page.add(edit self, span: Span) {
  claim every part in @work.parts { (old @work.parts).has(part) or span.contains(part.span) }
  claim every minute: Int {
    is_busy(@work.parts, minute) == (is_busy(old @work.parts, minute) or span.has(minute))
  }

  gaps = @work.gaps_in(span)
  for at, gap in gaps.parts {
    invariant is_permutation(@work.parts, old @work.parts + gaps.parts[..at])
    invariant @minutes == total_minutes(@work.parts)

    @work.insert(gap)
    @minutes += gap.span.minutes()
  }
}

pub fn Diary.minutes_in(self, window: Span) -> Int {
  claim result == time_at_work(@shifts, window.start, window.end)

  var total = 0
  for day in day_of(window.start)..day_of(window.end - 1) + 1 {
    invariant total == time_at_work(@shifts, window.start, min(window.end, day * minutes_per_day))

    part = part_on(window, day)
    total += @minutes_on(day, part)
  }

  total
}

fn Diary.minutes_on(self, day: Int, part: Span) -> Int {
  proved require day * minutes_per_day <= part.start and part.end <= (day + 1) * minutes_per_day
  claim result == time_at_work(@shifts, part.start, part.end)

  page = @pages.get(day) else return 0
  proof timeline.counted_once(page.work.parts, page.work.parts, part.start, part.end)
  proof timeline.same_minutes_same_time(page.work.parts, @shifts, part.start, part.end)
  if part.minutes() == minutes_per_day { page.minutes } else { page.work.minutes_in(part) }
}

// Returns the unbroken times in the window when there's no work, in order. One may cross midnight.
pub fn Diary.gaps_in(self, window: Span) -> List<Span> {
  claim every gap in result { window.contains(gap) and is_free(@shifts, gap) }
  claim every span: Span {
    if window.contains(span) and is_free(@shifts, span) {
      any gap in result { gap.contains(span) }
    }
  }

  var nearby = List<Shift>()
  for day in day_of(window.start)..day_of(window.end - 1) + 1 {
    invariant every minute: Int {
      if window.has(minute) {
        is_busy(nearby, minute) == (is_busy(@shifts, minute) and minute < day * minutes_per_day)
      }
    }

    if @pages.get(day) is some(page) { nearby.extend(page.work.touching(window)) }
  }

  gaps = timeline.merge(nearby).timeline.gaps_in(window).parts
  prove every span: Span {
    if window.contains(span) and is_free(@shifts, span) {
      any gap in gaps { gap.span.contains(span) }
    }
  } by {
    prove is_busy(gaps, span.start)
  }

  gaps.map(gap => gap.span)
}
