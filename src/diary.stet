// The times at which one person is at work, when they come in any order. There's a page for each
// date, with its total, so that a step takes no longer in a full diary than in an empty one.
import ./clock { Span, minutes_per_day }
import ./timeline { Shift, Timeline }

data Page { work: Timeline = Timeline(), minutes: Int = 0 }

// Pages go by their date's day number.
pub type Diary { pages: Map<Int, Page> = Map() }

pub fn Diary.new() -> Diary { Diary {} }

fn day_of(minute: Int) -> Int { minute.floor_div(minutes_per_day) }

// Returns the part of the span that's on a day, which has to be one of the span's.
fn part_on(span: Span, day: Int) -> Span {
  Span {
    start: max(span.start, day * minutes_per_day),
    end: min(span.end, (day + 1) * minutes_per_day),
  }
}

// Minutes that the diary already has aren't added again.
pub fn Diary.add(edit self, span: Span) {
  for day in day_of(span.start)..day_of(span.end - 1) + 1 {
    @pages.get_or_insert(day, Page {}).add(part_on(span, day))
  }
}

fn Page.add(edit self, span: Span) {
  gaps = @work.gaps_in(span)
  for gap in gaps.parts {
    @work.insert(gap)
    @minutes += gap.span.minutes()
  }
}

pub fn Diary.minutes_in(self, window: Span) -> Int {
  var total = 0
  for day in day_of(window.start)..day_of(window.end - 1) + 1 {
    page = @pages.get(day) else continue
    part = part_on(window, day)
    total += if part.minutes() == minutes_per_day {
      page.minutes
    } else {
      page.work.minutes_in(part)
    }
  }

  total
}

// Returns the unbroken times in the window when there's no work, in order. One may cross midnight.
pub fn Diary.gaps_in(self, window: Span) -> List<Span> {
  var nearby = List<Shift>()
  for day in day_of(window.start)..day_of(window.end - 1) + 1 {
    if @pages.get(day) is some(page) { nearby.extend(page.work.touching(window)) }
  }

  timeline.merge(nearby).timeline.gaps_in(window).parts.map(gap => gap.span)
}
