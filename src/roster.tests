const setup: Str = embed "../example/setup.json"

fn complaint(right: Str, wrong: Str, text: Str = setup) -> Text {
  _ = Roster.parse(text.replace(right, wrong)) catch e { return e.message }
  "accepted"
}

test "a name is found whatever its case" {
  expect Roster.parse(setup).find(" oMAR") == 1
  expect Roster.parse(setup).find("Oma") fails BadInput { .. }
}

test "a slip that could loosen a limit is refused" {
  expect complaint(`"holidays"`, `"holiday"`).contains("Did you mean holidays?")
  expect complaint(`"school_week": "18:00",`, "").contains("school_week")
  expect complaint(`"19:00"`, `"7:00"`).contains("write 19:00 for 7 pm")
  expect complaint(`"05:00"`, `"24:00"`).contains("`earliest_start` must be before 24:00")
  expect complaint(`"3:00"`, `"3.5"`).contains("must be hours and minutes")
  expect complaint("2026-12-18", "2025-12-18").contains("`last` is before `first`")
  expect complaint(`"from_age": 16`, `"from_age": 14`).contains("the same `from_age`")
}

test "a second calendar or list of the same name can't replace the first" {
  expect complaint("Valley Academy", "Lincoln High").contains("appears twice")
  expect complaint(`"holidays"`, `"terms": [], "holidays"`).contains("appears twice")
}

test "each teenager needs a name of their own, and a school with a calendar" {
  expect complaint("Omar", "MAYA") == "two teenagers are named MAYA"
  expect complaint("Omar", " ").contains("can't be blank")
  expect complaint(`: "Lincoln High"`, `: "Lincoln"`) == "Maya's school, Lincoln, has no calendar"
}

test "a date outside `covers` is refused, even at a school that nobody attends" {
  unused = `"schools": { "Hill": { "covers": { "first": "2027-01-04", "last": "2027-01-08" },`
  expect complaint(`"schools": {`, unused + `"terms": [], "extra_days": ["2027-01-09"] },`)
    == "Hill's calendar has 2027-01-09, which is outside `covers`, 2027-01-04 to 2027-01-08"
}

test "a band may start at 00:00 only if it has no curfew to lift" {
  start = each("00:00", "0:00", "00:01")
  times = ["00:00", "22:00", "23:59", "24:00", "24:01", "25:00"]
  (school_night, other_night) = (each(times), each(times))
  changed = setup
    .replace("05:00", start)
    .replace(`"school_night_curfew": "22:00"`, "\"school_night_curfew\": \"{school_night}\"")
  answer = complaint("24:30", other_night, changed)

  if start != "00:01" and not (school_night == "24:00" and other_night == "24:00") {
    expect answer.contains("`earliest_start`") and answer.contains("at which the curfew ends")
  } else {
    expect (answer == "accepted") == (school_night != "00:00" and other_night != "00:00")
  }
}

test "someone born on 29 February is too old from 1 March" {
  leapling = setup.replace("2012-10-01", "2004-02-29")
  expect complaint("2026-08-03", "2026-02-28", leapling) == "accepted"
  expect complaint("2026-08-03", "2026-03-01", leapling).starts_with("Omar, born 2004-02-29,")
}

test "an age goes by the calendar of the teenager's own school" {
  covers = `Academy": {` + "\n" + `      "covers": { "first": `
  earlier = setup.replace(covers + `"2026-08-03"`, covers + `"2025-08-03"`)
  expect complaint("2012-10-01", "2004-01-01", earlier) == "accepted"
  expect complaint("2011-01-13", "2004-01-01", earlier).starts_with("Maya, born 2004-01-01,")
}

const full_calendar = `{ "covers": { "first": "2026-08-03", "last": "2027-08-15" },`
  + ` "terms": [{ "first": "2026-08-24", "last": "2026-12-18" }], "weekdays": ["monday"],`
  + ` "breaks": [{ "first": "2026-10-12", "last": "2026-10-16" }], "holidays": ["2026-11-02"],`
  + ` "extra_days": ["2026-11-07"], "class_hours": { "start": "08:00", "end": "15:00" } }`

// Each is what's right in that calendar, and what's typed instead.
const slips: [(Str, Str); 17] = [
  ("2026-08-03", "2026-08-32"),
  ("2026-12-18", "2026-08-23"),
  ("monday", "mon"),
  (`"2026-10-12"`, "12"),
  (`["2026-11-02"]`, "null"),
  ("2026-11-07", "7 Nov"),
  ("15:00", "07:00"),
  (`"covers": { "first": "2026-08-03", "last": "2027-08-15" },`, ""),
  (`"terms": [{ "first": "2026-08-24", "last": "2026-12-18" }],`, ""),
  (`, "last": "2026-10-16"`, ""),
  (`"start": "08:00",`, ""),
  ("holidays", "holiday"),
  (`"weekdays"`, `"principal": "Ms. Li", "weekdays"`),
  (`"end"`, `"lunch": "12:00", "end"`),
  ("holidays", "extra_days"),
  (full_calendar, "[]"),
  (full_calendar, "null"),
]

test "whatever is wrong in a calendar, its school is named and no other" {
  (written, name) = each(
    ("Riverside", "Riverside"),
    ("St. Mary's [*]", "St. Mary's [*]"),
    (`\u00c9cole \"A\"`, `École "A"`),
  )
  (right, wrong) = each(slips)
  next_school = each(`"Lincoln High": {`, `"Valley Academy": {`)
  good = "\"{written}\": {full_calendar}, {next_school}"
  expect complaint(next_school, good) == "accepted"

  answer = complaint(next_school, good.replace(right, wrong))
  expect answer.contains(name) and not answer.contains("Lincoln") and not answer.contains("Valley")
}

test "of several mistakes, the one that's reported is given its own school or none" {
  bad_valley = setup.replace("2027-01-29", "2027-01-32")
  expect complaint("2027-01-18", "2027-02-30", bad_valley).contains("Lincoln High.holidays[0]")
  expect not complaint(`"3:00"`, `"3.5"`, bad_valley).contains("Valley")
  twice = "\"Lincoln High\": {full_calendar}, \"Valley Academy\": \{"
  expect complaint(`"Valley Academy": {`, twice, bad_valley).contains("Lincoln High")
  expect complaint(`"teens"`, `"schools": { "Hill": {} }, "teens"`, bad_valley).contains("Valley")
}
