import ./samples { at, date, dates, hours, lincoln_high, local_law }

const fourteen = "2012-10-01"

fn rulebook_for(born: Str) -> Rulebook {
  teen = Teen { born: date(born), school: lincoln_high() }
  Rulebook(local_law(), teen, dates("2027-01-04", "2027-01-31"))
}

// Reads a shift in January 2027, written as "11 16:00 19:00".
fn shift(id: Size, text: Str) -> Shift {
  [day, start, end] = text.words().list() else panic("not a shift")
  on = date("2027-01-{day}")
  Shift { id, span: Span { start: at(start).on(on), end: at(end).on(on) } }
}

fn numbered(texts: [Str]) -> List<Shift> { List.filled_by(texts.size, id => shift(id, texts[id])) }

fn marks(born: Str, texts: [Str]) -> List<(Shift, Rule)> {
  rulebook_for(born).check(numbered(texts)).map(violation => (violation.part, violation.rule))
}

test "work right up to the limits is fine" {
  expect marks(fourteen, ["11 16:00 19:00", "12 07:00 08:00", "16 13:00 21:00"]).is_empty()
  expect marks(fourteen, []).is_empty()
}

test "two jobs share the day's limit, and the later minutes are marked" {
  expect marks(fourteen, ["11 17:30 19:00", "11 15:00 17:00"])
    == [(shift(0, "11 18:30 19:00"), :over_daily(hours("3:00")))]
}

test "the week's limit runs out on the minute" {
  expect marks(fourteen, ["11 16:00 18:01", "16 09:00 17:00", "17 09:00 17:00"])
    == [(shift(2, "17 16:59 17:00"), :over_weekly(hours("18:00")))]
}

test "the same evening shift is late on a school night, and fine before a holiday" {
  expect marks(fourteen, ["10 17:00 20:00", "17 17:00 20:00"])
    == [(shift(0, "10 19:00 20:00"), :after_curfew(at("19:00")))]
}

test "banned minutes still count toward the day" {
  expect marks(fourteen, ["11 06:00 09:30"]) == [
    (shift(0, "11 06:00 07:00"), :too_early(at("07:00"))),
    (shift(0, "11 08:00 09:30"), :in_class),
    (shift(0, "11 09:00 09:30"), :over_daily(hours("3:00"))),
  ]
}

test "a shift may run past midnight, up to a late curfew" {
  expect marks("2010-10-01", ["15 20:00 25:00"])
    == [(shift(0, "16 00:30 01:00"), :too_early(at("05:00")))]
}

test "overlapping minutes count once, and a curfew marks both shifts" {
  expect marks(fourteen, ["11 17:00 20:00", "11 18:00 19:30"]) == [
    (shift(1, "11 18:00 19:30"), :overlap),
    (shift(0, "11 19:00 20:00"), :after_curfew(at("19:00"))),
    (shift(1, "11 19:00 19:30"), :after_curfew(at("19:00"))),
  ]
}

test "a shift that's fine on the birthday is marked the day before" {
  expect marks("2013-01-13", ["12 16:00 18:00", "13 16:00 18:00"])
    == [(shift(0, "12 16:00 18:00"), :too_young)]
  expect marks("2011-01-13", ["12 18:00 21:00", "13 18:00 21:00"])
    == [(shift(0, "12 19:00 21:00"), :after_curfew(at("19:00")))]
}

test "work just before the first legal birthday has the same marks, whatever the rulebook's dates" {
  teen = Teen { born: date("2013-01-13"), school: lincoln_high() }
  rules = Rulebook(local_law(), teen, dates("2027-01-11", each("2027-01-11", "2027-01-13")))
  expect rules.check(numbered(["11 04:00 23:00"])) == [
    Violation { part: shift(0, "11 04:00 23:00"), rule: :too_young },
    Violation { part: shift(0, "11 22:00 23:00"), rule: :over_weekly(hours("18:00")) },
  ]
}

test "a shift outside the rulebook's dates is refused, and not passed" {
  expect marks(fourteen, ["11 16:00 17:00", "31 23:00 24:01"]) fails OutsidePeriod { id: 1 }
}

fn trimmed(born: Str, texts: [Str]) -> List<Shift> { rulebook_for(born).trim(numbered(texts)) }

test "a trim takes the minutes over the limit from the later job" {
  expect trimmed(fourteen, ["11 17:30 19:00", "11 15:00 17:00"])
    == [shift(1, "11 15:00 17:00"), shift(0, "11 17:30 18:30")]
}

test "minutes that one trim cuts are free for the rest of the day and the week" {
  expect trimmed(fourteen, ["11 13:00 18:00", "16 09:00 17:00", "17 09:00 16:00"])
    == [shift(0, "11 15:00 18:00"), shift(1, "16 09:00 17:00"), shift(2, "17 09:00 16:00")]
}

test "a shift is split around classes, and one with nothing left is dropped" {
  expect trimmed(fourteen, ["11 07:00 16:00", "11 19:00 20:00"])
    == [shift(0, "11 07:00 08:00"), shift(0, "11 15:00 16:00")]
}

test "a shift that runs past midnight stays in one piece" {
  expect trimmed("2010-10-01", ["15 20:00 25:00"]) == [shift(0, "15 20:00 24:30")]
}

// Plans for a 14-year-old, whose shifts are all for one employer.
fn planned(from: Str, texts: [Str], shortest: Shortest = default_shortest) -> Plan {
  employers: List<Text> = List.filled(texts.size, "Bakery")
  rulebook_for(fourteen).plan(numbered(texts), employers, date("2027-01-{from}"), shortest)
}

test "turns go to worked shifts, and then by school days, by start and as listed" {
  texts = [
    "14 16:00 17:00", "12 16:00 18:00", "12 16:00 17:00", "15 16:00 17:00", "17 16:00 17:00",
    "18 16:00 17:00", "16 16:00 17:00", "11 16:00 17:00",
  ]
  expect planned("12", texts).turns.map(turn => turn.shift.id) == [7, 6, 4, 3, 5, 1, 2, 0]
}

test "a full week loses its school nights and keeps its weekend" {
  expect planned("04", ["04 16:00 19:00", "05 16:00 19:00", "09 09:00 17:00", "10 09:00 17:00"])
      .schedule()
    == [shift(0, "04 16:00 18:00"), shift(2, "09 09:00 17:00"), shift(3, "10 09:00 17:00")]
}

test "a shift that starts a minute before the date was worked, and one at midnight wasn't" {
  worked_late = planned("12", ["11 23:59 25:00"])
  expect worked_late.schedule() == [shift(0, "11 23:59 25:00")] and worked_late.has_violation()
  ahead = planned("12", ["12 00:00 01:00"])
  expect ahead.schedule().is_empty() and not ahead.has_violation()
}

test "a dropped shift's time is free for a later turn, which may be shorter if it's whole" {
  expect planned("11", ["11 18:01 20:00", "11 18:30 18:31"]).schedule()
    == [shift(1, "11 18:30 18:31")]
  expect planned("11", ["11 18:01 20:00", "11 18:30 18:31"], Shortest { minutes: 59 }).schedule()
    == [shift(0, "11 18:01 19:00")]
}

test "a copy keeps nothing, even what the shift that it repeats had to leave" {
  found = planned("11", ["11 07:00 16:00", "11 07:00 16:00"])
  expect found.schedule() == [shift(0, "11 07:00 08:00")]
  expect found.copies == [shift(1, "11 07:00 16:00")]
}

test "a plan refuses a shift outside the rulebook's dates, even one that was worked" {
  expect planned("11", ["11 16:00 17:00", "03 16:00 17:00"]) fails OutsidePeriod { id: 1 }
}

fn room_on(day: Int, born: Str, texts: [Str]) -> Room {
  rulebook_for(born).room(numbered(texts))[day - 4]
}

fn spans(texts: [Str]) -> List<Span> { numbered(texts).map(each_shift => each_shift.span) }

test "room is what's left of the day's limit, outside classes, curfew and other shifts" {
  expect room_on(11, fourteen, ["11 16:00 17:00"])
    == Room { minutes: 120, open: spans(["11 07:00 08:00", "11 15:00 16:00", "11 17:00 19:00"]) }
}

test "shifts later in the week take room from earlier days" {
  expect room_on(11, fourteen, ["15 16:00 17:30", "16 09:00 17:00", "17 09:00 17:00"]).minutes == 30
}

test "room is no more than the open times hold" {
  generous = Law { bands: [law.Band { ..samples.from_14(), school_day: hours("6:00") }] }
  teen = Teen { born: date(fourteen), school: lincoln_high() }
  expect Rulebook(generous, teen, dates("2027-01-11", "2027-01-11")).room([])[0].minutes == 5 * 60
}

test "there's no room on a day that's full or over, or for a child" {
  nothing = Room { minutes: 0, open: [] }
  expect room_on(11, fourteen, [each("11 16:00 19:00", "11 15:00 19:00")]) == nothing
  expect room_on(12, "2013-01-13", []) == nothing
}
