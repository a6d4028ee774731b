import ./clock { Hours }
import ./samples { at }
import ./timeline

fn span(start: Minute, end: Minute) -> Span { Span { start, end } }

fn diary_of(spans: [Span]) -> Diary {
  var work = Diary()
  for each_span in spans { work.add(timeline.Shift { id: 0, span: each_span }) }
  work
}

fn daily(minutes: Size) -> Rule { :over_daily(Hours { minutes }) }

fn day_cap(day: Int, allowance: Size) -> Cap {
  Cap { rule: daily(allowance), window: span(day * 1440, day * 1440 + 1440), allowance }
}

fn ban(rule: Rule, start: Minute, end: Minute) -> Cap {
  Cap { rule, window: span(start, end), allowance: 0 }
}

test "a shift that reaches a limit breaks no rule, and one more minute does" {
  work = diary_of([span(900, 960)])
  expect rules_broken(span(780, 900), work, [day_cap(0, 180)]).is_empty()
  expect rules_broken(span(779, 900), work, [day_cap(0, 180)]) == [daily(180)]
}

test "rules come by kind and then by time, each once" {
  curfew: Rule = :after_curfew(at("23:00"))
  caps = [day_cap(0, 90), ban(curfew, 1380, 1440), day_cap(1, 30), day_cap(2, 90)]
  expect rules_broken(span(1300, 3000), diary_of([span(2990, 3100)]), caps)
    == [:overlap, curfew, daily(90), daily(30)]
}

test "shared minutes count once, and break a limit only if they're past it" {
  expect rules_broken(span(30, 180), diary_of([span(0, 120)]), [day_cap(0, 180)]) == [:overlap]
  work = diary_of([span(0, 240)])
  expect rules_broken(span(120, 180), work, [day_cap(0, 180)]) == [:overlap]
  expect rules_broken(span(120, 181), work, [day_cap(0, 180)]) == [:overlap, daily(180)]
}

test "the longest stretch is kept, and the earliest on a tie" {
  classes = [ban(:in_class, 480, 900)]
  expect longest_stretch(span(420, 961), Diary(), classes) == span(900, 961)
  expect longest_stretch(span(420, 960), Diary(), classes) == span(420, 480)
  expect longest_stretch(span(480, 900), Diary(), classes) is none
  expect longest_stretch(span(0, 100), diary_of([span(40, 50)]), []) == span(50, 100)
}

test "a stretch across midnight takes what's left of both days" {
  work = diary_of([span(900, 1080), span(2040, 2460)])
  expect longest_stretch(span(1260, 1560), work, [day_cap(0, 240), day_cap(1, 480)])
    == span(1380, 1500)
}

test "a day that's already over its limit doesn't stop a stretch on the next" {
  expect longest_stretch(span(1380, 1500), diary_of([span(0, 300)]), [day_cap(0, 240)])
    == span(1440, 1500)
}
