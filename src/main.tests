// These tests run the real main on a simulated machine, with the files in example/.
import csv
import random
import server/scenarios { CommandResult, run_command, write_file }
import ./busy { busy_world }
import ./clock
import ./model { Day, World, day_count }
import ./model_files { day_in, minutes_in, minutes_on, table_rows }

const setup: Str = embed "../example/setup.json"
const bakery: Str = embed "../example/bakery.csv"
const cinema: Str = embed "../example/cinema.csv"

fn with_example(scene: fn()) {
  files = [("setup.json", setup), ("bakery.csv", bakery), ("cinema.csv", cinema)]
  scenarios.run(main, autostart: false, files: files.map(x => (x.0, x.1.bytes)), scene)
}

fn refusal(message: Str) -> CommandResult {
  CommandResult { exit_code: 2, stderr: "teen-hours: {message}\n" }
}

test "limits shows what governs each date" with scenarios {
  with_example(() => {
    expect run_command("limits setup.json --from 2027-01-12 --to 2027-01-13") == CommandResult {
      stdout: """
        Teen  Date            Age  School            Daily  Weekly  May work
        Maya  Tue 2027-01-12   15  day, night, week   3:00   18:00  07:00-19:00, not 08:00-15:00
        Maya  Wed 2027-01-13   16  day, night, week   4:00   18:00  05:00-22:00, not 08:00-15:00
        Omar  Tue 2027-01-12   14  day, night, week   3:00   18:00  07:00-19:00
        Omar  Wed 2027-01-13   14  day, night, week   3:00   18:00  07:00-19:00

        """,
    }

    expect run_command("limits setup.json --from 2026-08-10 --to 2026-08-10 --teen omar").stdout
      == """
        Teen  Date            Age  School  Daily  Weekly  May work
        Omar  Mon 2026-08-10   13  -        0:00       -  too young to work

        """
  })
}

test "a question that can't be answered is refused" with scenarios {
  with_example(() => {
    expect run_command("limits setup.json --from 2027-08-01 --to 2027-09-01") == refusal(
      "Maya: the school's calendar has to cover 2027-08-15, its week and the day after it"
    )
    expect run_command("limits setup.json --from 2027-01-12 --to 2027-01-12 --teen Zed")
      == refusal(`no teenager is named "Zed"`)
    expect run_command("limits nothing --from 2027-01-12 --to 2027-01-12")
      == refusal("nothing: no such file or folder")
    expect run_command("limits setup.json --from 2027-01-12 --to 2027-01-11").exit_code == 2
  })
}

test "check marks violations across both employers' files, and exits with 1" with scenarios {
  with_example(() => {
    expect run_command("check setup.json bakery.csv cinema.csv") == CommandResult {
      exit_code: 1,
      stdout: """
        Teen  Employer       Date            Shift        Part         Why
        Maya  Star Cinema    Mon 2027-01-11  17:45-19:30  18:45-19:30  over 3:00 in the day
        Maya  Star Cinema    Mon 2027-01-11  17:45-19:30  19:00-19:30  after the 19:00 curfew
        Maya  Star Cinema    Fri 2027-01-15  21:00-25:00  24:30-25:00  at night, before 05:00
        Omar  Corner Bakery  Fri 2027-01-15  06:30-11:00  06:30-07:00  at night, before 07:00
        Omar  Star Cinema    Sun 2027-01-17  16:00-20:00  19:00-20:00  after the 19:00 curfew

        """,
    }

    expect run_command("check setup.json bakery.csv --teen Maya")
      == CommandResult { stdout: "No violations.\n" }
  })
}

test "check refuses shifts that it can't judge" with scenarios {
  with_example(() => {
    write_file("odd.csv", bakery.replace("Omar", "Omer"))
    expect run_command("check setup.json odd.csv")
      == refusal(`odd.csv: line 4: no teenager is named "Omer"`)
    write_file("odd.csv", bakery.replace("2027-01-15", "2027-09-15"))
    expect run_command("check setup.json odd.csv")
      == not_covered("odd.csv: line 4", "Omar", "2027-09-15")
    expect run_command("check setup.json").exit_code == 2
  })
}

test "a second --teen can't hide the first one's violations" with scenarios {
  with_example(() => {
    answer = run_command("check setup.json bakery.csv --teen Omar --teen Maya")
    expect answer.exit_code == 2 and answer.stdout == ""
    expect answer.stderr.contains("--teen was given twice")
  })
}

test "trim suggests what to keep of each shift that has to change" with scenarios {
  with_example(() => {
    write_file(
      "more.csv",
      """
        teen,employer,date,start,end
        Maya,Library,2027-01-12,07:00,16:00
        Maya,Library,2027-01-11,16:00,17:00
        """,
    )
    expect run_command("trim setup.json bakery.csv more.csv") == CommandResult {
      stdout: """
        Teen  Employer       Date            Shift         Cut  Suggested
        Maya  Library        Mon 2027-01-11  16:00-17:00  1:00  drop the shift
        Maya  Library        Tue 2027-01-12  07:00-16:00  7:00  07:00-08:00, 15:00-16:00
        Omar  Corner Bakery  Fri 2027-01-15  06:30-11:00  0:30  07:00-11:00

        """,
    }
  })
}

test "trim --csv prints the whole schedule" with scenarios {
  with_example(() => {
    expect run_command("trim setup.json bakery.csv cinema.csv --csv --teen Maya") == CommandResult {
      stdout: """
        teen,employer,date,start,end
        Maya,Corner Bakery,2027-01-11,15:30,17:30
        Maya,Star Cinema,2027-01-11,17:45,18:45
        Maya,Star Cinema,2027-01-13,17:00,21:00
        Maya,Star Cinema,2027-01-15,21:00,24:30
        Maya,Corner Bakery,2027-01-16,06:00,12:00

        """,
    }
  })
}

test "every teenager is trimmed, and names that look like formulas read back" with scenarios {
  with_example(() => {
    third = `"Valley Academy" }, { "name": "=Li", "born": "2012-10-01", "school": "Lincoln High" }`
    write_file("setup.json", setup.replace(`"Valley Academy" }`, third))
    write_file("li.csv", "teen,employer,date,start,end\n=Li,@Home,2027-01-11,17:00,20:00\n")
    trimmed = run_command("trim setup.json li.csv --csv").stdout
    [_, row] = csv.rows(trimmed, ',') else panic("there's one shift")
    expect row == ["'=Li", "'@Home", "2027-01-11", "17:00", "19:00"]
    write_file("li.csv", trimmed)
    expect run_command("trim setup.json li.csv --csv").stdout == trimmed
  })
}

// Maya is 15, and the band from 18 has no limits.
const northgate = """
  \{
    "law": \{ "bands": [
      \{ "from_age": 14, "school_day": "3:00", "other_day": "8:00",
        "school_week": "18:00", "other_week": "40:00",
        "earliest_start": "07:00", "school_night_curfew": "19:00", "other_night_curfew": "21:00" },
      \{ "from_age": 18, "school_day": "24:00", "other_day": "24:00",
        "school_week": "168:00", "other_week": "168:00",
        "earliest_start": "00:00", "school_night_curfew": "24:00", "other_night_curfew": "24:00" }
    ] },
    "schools": \{
      "Northgate": \{ "covers": \{ "first": "2026-08-01", "last": "2027-07-31" }, "terms": [
        \{ "first": "2026-09-01", "last": "2026-12-18" },
        \{ "first": "2027-01-04", "last": "2027-06-11" }
      ], "breaks": [] }
    },
    "teens": [
      \{ "name": "Maya", "born": "2011-05-10", "school": "Northgate" },
      \{ "name": "Omar", "born": "2008-08-02", "school": "Northgate" }
    ]
  }
  """

const header = "teen,employer,date,start,end\n"

// Every command has to stop at this setup, whoever is asked about.
fn expect_refused(wrong_setup: Str, message: Str) {
  with_example(() => {
    write_file("setup.json", wrong_setup)
    write_file("a.csv", "{header}Maya,Bakery,2027-01-11,13:00,21:00\n")
    monday = "--from 2027-01-11 --to 2027-01-11"
    commands = [
      "limits {monday}",
      "check",
      "trim",
      "trim --csv",
      "plan --from 2027-01-11",
      "room {monday}",
    ]
    for command in commands {
      files = if command.starts_with("limits") { "setup.json" } else { "setup.json a.csv" }
      for teen in ["", "--teen Maya", "--teen Omar"] {
        expect run_command("{command} {files} {teen}") == refusal("setup.json: {message}")
      }
    }
  })
}

test "a wrong year can't turn school days into days off" with scenarios {
  (right, wrong, date) = each(
    (`"2027-01-04", "last": "2027-06-11"`, `"2026-01-04", "last": "2026-06-11"`, "2026-01-04"),
    (`[]`, `[{ "first": "2026-03-22", "last": "2027-03-26" }]`, "2026-03-22"),
  )
  expect_refused(
    northgate.replace(right, wrong),
    "Northgate's calendar has {date}, which is outside `covers`, 2026-08-01 to 2027-07-31",
  )
}

test "a curfew can't end at midnight" with scenarios {
  (school_night, other_night) = each(("22:00", "24:00"), ("24:00", "25:00"))
  wrong = northgate
    .replace(`"07:00"`, `"00:00"`)
    .replace(`"19:00"`, "\"{school_night}\"")
    .replace(`"21:00"`, "\"{other_night}\"")
  expect_refused(
    wrong,
    "\"law.bands[0]\": `earliest_start` can only be 00:00 if both curfews are 24:00: "
      + "write the time at which the curfew ends",
  )
}

test "a mistyped birth can't give a child an adult's limits" with scenarios {
  (right, wrong, who) = each(
    ("2011-05-10", "2001-05-10", "Maya, born 2001-05-10, would be 25"),
    ("2011-05-10", "1911-05-10", "Maya, born 1911-05-10, would be 115"),
    ("2008-08-02", "2004-08-01", "Omar, born 2004-08-01, would be 22"),
  )
  expect_refused(
    northgate.replace(right, wrong),
    "{who} on 2026-08-01, when Northgate's calendar begins, and has to be under 22",
  )
}

test "a setup at the very edge of each refusal is accepted" with scenarios {
  edge = northgate
    .replace("2008-08-02", "2004-08-02")
    .replace("2026-09-01", "2026-08-01")
    .replace("2027-06-11", "2027-07-31")
    .replace(`"breaks": []`, `"holidays": ["2026-08-01"], "extra_days": ["2027-07-31"]`)
  with_example(() => {
    write_file("setup.json", edge)
    rows = "Maya,Bakery,2027-01-11,13:00,21:00\nOmar,Diner,2027-01-11,21:00,02:00\n"
    write_file("a.csv", header + rows)
    expect run_command("check setup.json a.csv") == CommandResult {
      exit_code: 1,
      stdout: """
        Teen  Employer  Date            Shift        Part         Why
        Maya  Bakery    Mon 2027-01-11  13:00-21:00  16:00-21:00  over 3:00 in the day
        Maya  Bakery    Mon 2027-01-11  13:00-21:00  19:00-21:00  after the 19:00 curfew

        """,
    }
  })
}

test "a mistake in a calendar says whose it is" with scenarios {
  riverside = `, "Riverside": { "covers": { "first": "2026-08-01", "last": "2027-07-31" },`
    + ` "terms": [], "holidays": ["2027-02-30"] }`
  expect_refused(
    northgate.replace(`"breaks": [] }`, `"breaks": [] }` + riverside),
    `"schools.Riverside.holidays[0], line 14": must be a date, such as 2026-01-02`,
  )
}

test "trim tells a copy from a shift that has to be dropped" with scenarios {
  with_example(() => {
    write_file("setup.json", northgate)
    write_file(
      "a.csv",
      """
        teen,employer,date,start,end
        Maya,Bakery,2027-01-11,17:00,20:00
        Maya,Bakery,2027-01-16,10:00,14:00
        """,
    )
    write_file(
      "b.csv",
      """
        teen,employer,date,start,end
        maya,BAKERY,2027-01-11,17:00,20:00
        Maya,Cinema,2027-01-16,10:00,14:00
        Maya,Bakery,2027-01-16,10:00,14:00
        Maya,Bakery,2027-01-16,10:00,13:00
        """,
    )
    expect run_command("trim setup.json a.csv b.csv") == CommandResult {
      stdout: """
        Teen  Employer  Date            Shift         Cut  Suggested
        Maya  Bakery    Mon 2027-01-11  17:00-20:00  1:00  17:00-19:00
        Maya  BAKERY    Mon 2027-01-11  17:00-20:00  3:00  listed twice: delete this copy
        Maya  Cinema    Sat 2027-01-16  10:00-14:00  4:00  drop the shift
        Maya  Bakery    Sat 2027-01-16  10:00-14:00  4:00  listed twice: delete this copy
        Maya  Bakery    Sat 2027-01-16  10:00-13:00  3:00  drop the shift

        """,
    }
  })
}

type DayOfJanuary = Int where 8 <= it <= 19
data Booking { is_maya: Bool, employer: Text, day: DayOfJanuary, start: u16, length: u16 }

fn Booking.cells(self) -> List<Text> {
  start = Int(@start) % 1440
  end = (start + 1 + Int(@length) % 1439) % 1440
  teen = if @is_maya { "Maya" } else { "Omar" }
  [
    teen,
    @employer,
    "2027-01-{@day.zero_pad(2)}",
    clock.format_hours(start),
    clock.format_hours(end),
  ]
}

fn Booking.has_line_break(self) -> Bool {
  @employer.chars.any(c => c is '\n'..='\r' | '\u{85}' | '\u{2028}' | '\u{2029}')
}

test "the file that trim writes has no violations" (bookings: List<Booking>) with scenarios {
  var rows = csv.Writer.for_programs(',')
  rows.write_row(["teen", "employer", "date", "start", "end"])
  for booking in bookings { rows.write_row(booking.cells()) }
  text = rows.take_text()
  with_example(() => {
    write_file("shifts.csv", text)
    trimmed = run_command("trim setup.json shifts.csv --csv")

    if bookings.find_where(booking => booking.has_line_break()) is some(index) {
      expect trimmed == refusal("shifts.csv: line {index + 2}: {not_one_line}")
      return
    }

    write_file("trimmed.csv", trimmed.stdout)
    expect run_command("check setup.json trimmed.csv")
      == CommandResult { stdout: "No violations.\n" }
    expect run_command("trim setup.json trimmed.csv")
      == CommandResult { stdout: "Nothing to trim.\n" }
  })
}

// There are few shifts to list, so they often repeat, and each can be written in two ways.
data Listing { is_maya: Bool, is_cafe: Bool, times: Int where 0 <= it < 5, is_respelled: Bool }

// In each pair, the rows have the same first and last minute.
const listed_times: [[Str; 2]; 5] = [
  ["2027-01-11,16:00,18:00", "2027-01-11, 16:00 ,18:00"],
  ["2027-01-11,16:00,18:01", "2027-01-10,40:00,42:01"],
  ["2027-01-11,16:01,18:00", "2027-01-10,40:01,42:00"],
  ["2027-01-12,16:00,18:00", "2027-01-11,40:00,42:00"],
  ["2027-01-15,20:00,00:30", "2027-01-15,20:00,24:30"],
]

fn Listing.employer(self) -> Str {
  spellings = if @is_cafe { ["Café", "CAFE\u{301}"] } else { ["Bakery", "bakery"] }
  spellings[if @is_respelled { 1 } else { 0 }]
}

fn Listing.row(self) -> Text {
  spelling = if @is_respelled { 1 } else { 0 }
  teen = if @is_maya { ["Maya", " MAYA"] } else { ["Omar", "omar"] }
  "{teen[spelling]},{@employer()},{listed_times[@times][spelling]}\n"
}

fn trim_rows(first_file: [Listing], second_file: [Listing]) -> List<List<Text>> {
  write_file("a.csv", header + first_file.map(listing => listing.row()).join(""))

  // The empty line makes the files differ, even if they have the same rows.
  write_file("b.csv", header + "\n" + second_file.map(listing => listing.row()).join(""))
  table_rows(run_command("trim setup.json a.csv b.csv").stdout)
}

test "trim names just the copies, and advises on the rest as if they weren't there" (
  first_file: List<Listing>,
  second_file: List<Listing>,
) with scenarios {
  var seen = Set<(Bool, Bool, Int)>(), originals = List<Listing>(), copies = List<Listing>()
  for listing in first_file + second_file {
    is_new = seen.add((listing.is_maya, listing.is_cafe, listing.times))
    if is_new { originals.push(listing) } else { copies.push(listing) }
  }

  with_example(() => {
    rows = trim_rows(first_file, second_file)
    advice = "listed twice: delete this copy"
    expect rows.filter(row => row[5] != advice) == trim_rows(originals, [])
    expect rows.filter(row => row[5] == advice).map(row => (row[0] == "Maya", row[1])).sorted()
      == copies.map(listing => (listing.is_maya, "{listing.employer()}")).sorted()
  })
}

test "plan names the same copies as trim, whatever their date, and counts them for nothing" (
  listings: List<Listing>,
  from: DayOfJanuary,
) with scenarios {
  var seen = Set<(Bool, Bool, Int)>()
  originals = listings.filter(it => seen.add((it.is_maya, it.is_cafe, it.times)))

  with_example(() => {
    advice = "listed twice: delete this copy"
    copies = trim_rows(listings, []).filter(row => row[5] == advice)
    write_file("b.csv", header + originals.map(listing => listing.row()).join(""))
    command = "plan setup.json --from 2027-01-{from.zero_pad(2)}"
    with_copies = run_command("{command} a.csv")
    without = run_command("{command} b.csv")
    rows = table_rows(with_copies.stdout)
    expect rows.filter(row => row[5] == advice) == copies.map(row => row + ["-"])
    expect rows.filter(row => row[5] != advice) == table_rows(without.stdout)
    expect with_copies.exit_code == without.exit_code
    expect run_command("{command} a.csv --csv") == run_command("{command} b.csv --csv")
  })
}

test "plan refuses the shifts and the names that trim does" with scenarios {
  (shifts, teen) = each(
    (bakery.replace("Omar", "Omer"), "Maya"),
    (bakery.replace("2027-01-15", "2026-01-15"), "Omar"),
    (bakery.replace("2027-01-15", "2027-09-15"), "Omar"),
    (bakery.replace("11:00", "06:30"), "Omar"),
    ("{bakery}", "Zed"),
  )
  with_example(() => {
    write_file("odd.csv", shifts)
    refused = run_command("trim setup.json odd.csv --teen {teen}")
    expect refused.exit_code == 2
    for form in ["", "--csv"] {
      expect run_command("plan setup.json odd.csv --teen {teen} --from 2027-01-11 {form}")
        == refused
    }
  })
}

test "room counts the week's shifts, even those outside the dates asked for" with scenarios {
  with_example(() => {
    dates = "--from 2027-01-11 --to 2027-01-12"
    expect run_command("room setup.json bakery.csv cinema.csv {dates}") == CommandResult {
      stdout: """
        Teen  Date            Room  Open times
        Maya  Mon 2027-01-11  0:00  -
        Maya  Tue 2027-01-12  0:15  07:00-08:00, 15:00-19:00
        Omar  Mon 2027-01-11  3:00  07:00-19:00
        Omar  Tue 2027-01-12  3:00  07:00-19:00

        """,
    }
  })
}

// Changes one byte of a valid file, or cuts the file off there.
fn damaged(text: Str, position: u16, new_byte: u8?) -> List<u8> {
  var bytes = copy text.bytes
  index = Int(position) % bytes.size
  if new_byte is some(byte) { bytes[index] = byte } else { bytes.truncate(index) }
  bytes
}

test "a damaged file is answered or refused, with no crash" (
  is_setup: Bool,
  position: u16,
  new_byte: u8?,
) with scenarios {
  with_example(() => {
    (name, text) = if is_setup { ("setup.json", setup) } else { ("cinema.csv", cinema) }
    write_file(name, damaged(text, position, new_byte))
    for command in [
      "check",
      "trim",
      "plan --from 2027-01-13",
      "room --from 2027-01-11 --to 2027-01-17",
    ] {
      expect run_command("{command} setup.json cinema.csv").exit_code <= 2
    }
  })
}

const world_files = "setup.json a.csv b.csv c.csv --teen Zoë"

fn with_world(world: World, scene: fn()) {
  [a, b, c] = model_files.shift_files(world)
  files = [("setup.json", model_files.setup_file(world)), ("a.csv", a), ("b.csv", b), ("c.csv", c)]
  scenarios.run(main, autostart: false, files: files.map(x => (x.0, x.1.bytes)), scene)
}

fn job_of(row: [Text]) -> Int { row[1].to_int() else panic("an employer's name is a number") }

test "limits prints the model's limits" (seed: u64) with scenarios {
  world = busy_world(seed)
  with_world(world, () => {
    dates = "--from {world.date(0)} --to {world.date(day_count - 1)}"
    rows = table_rows(run_command("limits setup.json --teen Zoë {dates}").stdout)
    expect rows.size == day_count
    for day, row in rows {
      expect day_in(world, row[1]) == day
      expect row[2..] == model_files.limit_cells(world, day)
    }
  })
}

test "check prints the model's marks" (seed: u64) with scenarios {
  world = busy_world(seed)
  expected = world.marks().map(((minute, id, rule)) => (minute, id, model_files.wording(rule)))
  with_world(world, () => {
    answer = run_command("check {world_files}")
    marked = table_rows(answer.stdout).flat_map(row => {
      minutes_on(day_in(world, row[2]), row[4]).map(minute => (minute, job_of(row), row[5]))
    })

    expect marked.sorted() == expected.sorted()
    expect answer.exit_code == if expected.is_empty() { 0 } else { 1 }
  })
}

test "trim keeps what the model keeps, in its table and in its file" (seed: u64) with scenarios {
  world = busy_world(seed)
  kept = world.kept()
  var expected = List<(Int, Int, List<Int>)>()
  for id, job in world.jobs {
    minutes = kept.filter(entry => entry.1 == id).map(entry => entry.0)
    cut = job.end - job.start - minutes.size
    if cut > 0 { expected.push((id, cut, minutes)) }
  }

  with_world(world, () => {
    suggested = table_rows(run_command("trim {world_files}").stdout)
      .map(row => (job_of(row), minutes_in(row[4]), minutes_on(day_in(world, row[2]), row[5])))
    expect suggested.sorted() == expected

    written = csv.rows(run_command("trim {world_files} --csv").stdout, ',')[1..].flat_map(row => {
      minutes_on(day_in(world, row[2]), "{row[3]}-{row[4]}").map(minute => (minute, job_of(row)))
    })

    expect written == kept
  })
}

test "typing in trim's suggestions as they're shown leaves no violation" (seed: u64)
    with scenarios {
  world = busy_world(seed)
  with_world(world, () => {
    suggested = table_rows(run_command("trim {world_files}").stdout)
    var text = "teen,employer,date,start,end\n"
    for id, job in world.jobs {
      as_planned = "{clock.format_hours(job.start)}-{clock.format_hours(job.end)}"
      keep = suggested.first_where(row => job_of(row) == id).map(row => row[5]) else as_planned
      if keep == "drop the shift" { continue }
      for times in keep.split_text(", ") {
        text.add("Zoë,{id},{world.date(job.day)},{times.replace("-", ",")}\n")
      }
    }

    write_file("typed.csv", text)
    expect run_command("check setup.json typed.csv") == CommandResult { stdout: "No violations.\n" }
  })
}

test "plan prints the model's plan, in its table and in its file" (
  seed: u64,
  from: Day,
  shortest: u8,
) with scenarios {
  world = busy_world(seed)
  least = Int(shortest) + 1
  verdicts = world.plan(List.filled_by(world.jobs.size, id => id), from, least)
  exit_code: u8 = if verdicts.any(it => it.is_worked and not it.why.is_empty()) { 1 } else { 0 }
  listed = verdicts
    .filter(it => not it.why.is_empty())
    .sorted_by(it => (world.jobs[it.id].day, world.jobs[it.id].start))
  kept = verdicts.filter(it => not it.keep.is_empty()).sorted_by(it => it.keep[0])

  with_world(world, () => {
    command = "plan {world_files} --from {world.date(from)} --shortest {clock.format_hours(least)}"
    as_table = run_command(command)
    expect as_table.exit_code == exit_code
    expect table_rows(as_table.stdout) == listed.map(it => model_files.plan_cells(world, it))

    as_file = run_command("{command} --csv")
    expect as_file.exit_code == exit_code
    written = csv.rows(as_file.stdout, ',')[1..]
      .map(row => (job_of(row), minutes_on(day_in(world, row[2]), "{row[3]}-{row[4]}")))
    expect written == kept.map(it => (it.id, it.keep))
  })
}

test "room prints the model's room" (seed: u64, day: Day) with scenarios {
  world = busy_world(seed)
  with_world(world, () => {
    answer = run_command("room {world_files} --from {world.date(0)} --to {world.date(day)}")
    rows = table_rows(answer.stdout)
    expect rows.size == day + 1 and day_in(world, rows[day][1]) == day
    expect (minutes_in(rows[day][2]), minutes_on(day, rows[day][3])) == world.room(day)
  })
}

// Maya is 15 and Leo is 16. 2027-01-11 is a Monday.
const two_ages = """
  \{
    "law": \{ "bands": [
      \{ "from_age": 14, "school_day": "3:00", "other_day": "8:00",
        "school_week": "18:00", "other_week": "40:00",
        "earliest_start": "07:00", "school_night_curfew": "19:00", "other_night_curfew": "21:00" },
      \{ "from_age": 16, "school_day": "4:00", "other_day": "8:00",
        "school_week": "28:00", "other_week": "48:00",
        "earliest_start": "05:00", "school_night_curfew": "22:00", "other_night_curfew": "26:00" }
    ] },
    "schools": \{
      "Northgate": \{ "covers": \{ "first": "2026-08-01", "last": "2027-07-31" }, "terms": [
        \{ "first": "2026-09-01", "last": "2026-12-18" },
        \{ "first": "2027-01-04", "last": "2027-06-11" }
      ], "class_hours": \{ "start": "08:00", "end": "15:00" } }
    },
    "teens": [
      \{ "name": "Maya", "born": "2011-05-10", "school": "Northgate" },
      \{ "name": "Leo", "born": "2010-03-02", "school": "Northgate" }
    ]
  }
  """

// Runs plan with a file for each list of rows.
fn expect_plan(
  options: Str,
  files: [List<Str>],
  expected: CommandResult,
  setup_text: Str = two_ages,
) {
  with_example(() => {
    write_file("setup.json", setup_text)
    var command = "plan setup.json"
    for number, rows in files {
      write_file("{number}.csv", header + rows.join("\n") + "\n")
      command.add(" {number}.csv")
    }

    expect run_command("{command} {options}") == expected
  })
}

test "a full week loses its school nights, and keeps its weekend" with scenarios {
  first: List<Str> = [
    "Maya,Bakery,2027-01-11,16:00,19:00", "Maya,Bakery,2027-01-12,16:00,19:00",
    "Maya,Bakery,2027-01-13,16:00,19:00", "Maya,Bakery,2027-01-14,16:00,19:00",
    "Maya,Bakery,2027-01-15,16:00,19:00",
  ]
  second: List<Str> = ["Maya,Cinema,2027-01-16,09:00,17:00", "Maya,Cinema,2027-01-17,10:00,12:30"]
  expected = CommandResult {
    stdout: """
      Teen  Employer  Date            Shift         Cut  Suggested       Why
      Maya  Bakery    Tue 2027-01-12  16:00-19:00  1:30  16:00-17:30     over 18:00 in the week
      Maya  Bakery    Wed 2027-01-13  16:00-19:00  3:00  drop the shift  over 18:00 in the week
      Maya  Bakery    Thu 2027-01-14  16:00-19:00  3:00  drop the shift  over 18:00 in the week

      """,
  }

  expect_plan("--from 2027-01-11", [first, second], expected)
}

test "plan --csv prints the worked shifts and what's kept, with no stretch under --shortest"
    with scenarios {
  first: List<Str> = [
    "Maya,Bakery,2027-01-11,16:00,19:00", "Maya,Bakery,2027-01-12,16:00,19:00",
    "Maya,Bakery,2027-01-13,16:00,19:00", "Maya,Bakery,2027-01-14,16:00,19:00",
    "Maya,Bakery,2027-01-15,16:00,19:00",
  ]
  second: List<Str> = [
    "Maya,Cinema,2027-01-14,15:00,16:00", "Maya,Cinema,2027-01-16,09:00,17:00",
    "Maya,Cinema,2027-01-17,10:00,12:30",
  ]
  expected = CommandResult {
    stdout: """
      teen,employer,date,start,end
      Maya,Bakery,2027-01-11,16:00,19:00
      Maya,Bakery,2027-01-12,16:00,19:00
      Maya,Cinema,2027-01-14,15:00,16:00
      Maya,Bakery,2027-01-15,16:00,19:00
      Maya,Cinema,2027-01-16,09:00,17:00

      """,
  }

  expect_plan("--from 2027-01-13 --shortest 2:00 --csv", [first, second], expected)
}

test "a shift keeps one stretch or is dropped, and a copy keeps nothing" with scenarios {
  first: List<Str> = [
    "Maya,Bakery,2027-01-11,07:00,17:30", "Maya,Bakery,2027-01-12,07:00,16:00",
    "Maya,Bakery,2027-01-13,18:15,20:00",
  ]
  second: List<Str> = ["Maya,bakery,2027-01-11,07:00,17:30"]
  expected = CommandResult {
    stdout: """
      Teen  Employer  Date            Shift          Cut  Suggested                       Why
      Maya  Bakery    Mon 2027-01-11  07:00-17:30   8:00  15:00-17:30                     during classes; over 3:00 in the day
      Maya  bakery    Mon 2027-01-11  07:00-17:30  10:30  listed twice: delete this copy  -
      Maya  Bakery    Tue 2027-01-12  07:00-16:00   8:00  07:00-08:00                     during classes; over 3:00 in the day
      Maya  Bakery    Wed 2027-01-13  18:15-20:00   1:45  drop the shift                  after the 19:00 curfew

      """,
  }

  expect_plan("--from 2027-01-11", [first, second], expected)
}

test "a worked shift that breaks a rule stays whole, and plan exits with 1" with scenarios {
  first: List<Str> = [
    "Maya,Bakery,2027-01-11,15:00,20:00", "Maya,Bakery,2027-01-12,16:00,19:00",
    "Maya,Bakery,2027-01-12,16:00,19:00",
  ]
  second: List<Str> = ["Maya,Cinema,2027-01-16,09:00,17:00", "Maya,Cinema,2027-01-17,16:00,20:00"]
  expected = CommandResult {
    exit_code: 1,
    stdout: """
      Teen  Employer  Date            Shift         Cut  Suggested                       Why
      Maya  Bakery    Mon 2027-01-11  15:00-20:00  0:00  already worked                  after the 19:00 curfew; over 3:00 in the day
      Maya  Bakery    Tue 2027-01-12  16:00-19:00  3:00  listed twice: delete this copy  -
      Maya  Cinema    Sun 2027-01-17  16:00-20:00  2:00  16:00-18:00                     after the 19:00 curfew; over 18:00 in the week

      """,
  }

  expect_plan("--from 2027-01-13", [first, second], expected)
}

test "a stretch may cross midnight, and a worked shift's night counts toward the next day"
    with scenarios {
  first: List<Str> = ["Leo,Cinema,2027-01-15,21:00,01:00", "Leo,Cinema,2027-01-22,21:00,02:00"]
  second: List<Str> = [
    "Leo,Bakery,2027-01-16,00:30,02:30", "Leo,Bakery,2027-01-22,15:00,18:00",
    "Leo,Bakery,2027-01-23,10:00,17:00",
  ]
  expected = CommandResult {
    stdout: """
      Teen  Employer  Date            Shift         Cut  Suggested    Why
      Leo   Bakery    Sat 2027-01-16  00:30-02:30  1:00  01:00-02:00  overlaps another shift; at night, before 05:00
      Leo   Cinema    Fri 2027-01-22  21:00-26:00  3:00  23:00-25:00  over 4:00 in the day; over 8:00 in the day

      """,
  }

  expect_plan("--from 2027-01-16", [first, second], expected)
}

test "a holiday and its eve take their turns before school nights" with scenarios {
  first: List<Str> = [
    "Maya,Bakery,2027-01-11,16:00,19:00", "Maya,Bakery,2027-01-12,17:00,20:00",
    "Maya,Bakery,2027-01-13,10:00,18:00", "Maya,Bakery,2027-01-14,16:00,19:00",
  ]
  second: List<Str> = ["Maya,Cinema,2027-01-16,10:00,15:00"]
  with_holiday = two_ages.replace(`"class_hours"`, `"holidays": ["2027-01-13"], "class_hours"`)
  expected = CommandResult {
    stdout: """
      Teen  Employer  Date            Shift         Cut  Suggested       Why
      Maya  Bakery    Mon 2027-01-11  16:00-19:00  1:00  16:00-18:00     over 18:00 in the week
      Maya  Bakery    Thu 2027-01-14  16:00-19:00  3:00  drop the shift  over 18:00 in the week

      """,
  }

  expect_plan("--from 2020-01-01 --shortest 2:00", [first, second], expected, with_holiday)
}

test "only the teenager who is reported on sets plan's exit code" with scenarios {
  first: List<Str> = [
    "Maya,Bakery,2027-01-11,15:00,20:00", "Leo,Bakery,2027-01-11,15:00,19:00",
    "Leo,Cinema,2027-01-14,18:00,18:30",
  ]
  expected = CommandResult { stdout: "Nothing to change.\n" }
  expect_plan("--from 2027-01-13 --teen Leo", [first], expected)
}

test "--shortest is from 0:01 to 24:00, and --from is any date but can't be left out"
    with scenarios {
  with_example(() => {
    command = "plan setup.json bakery.csv --teen Maya"
    for wrong in ["0:00", "24:01", "60", "1:5"] {
      answer = run_command("{command} --from 2027-01-11 --shortest {wrong}")
      expect answer.exit_code == 2 and answer.stdout == ""
      expect answer.stderr.contains("--shortest") and answer.stderr.contains("from 0:01 to 24:00")
    }

    for right in ["--from 0000-01-01 --shortest 0:01", "--from 9999-12-31 --shortest 24:00"] {
      expect run_command("{command} {right}") == CommandResult { stdout: "Nothing to change.\n" }
    }

    answer = run_command(command)
    expect answer.exit_code == 2 and answer.stderr.contains("--from")
  })
}

const bakery_and_pool = """
  teen,employer,date,start,end
  Maya,Corner Bakery,2027-01-11,16:00,19:30
  Leo,Corner Bakery,2027-01-16,06:00,10:00
  Maya,Pool,2027-01-17,12:00,14:00

  """

const cinema_only = """
  teen,employer,date,start,end
  Leo,Cinema,2027-01-12,16:00,21:00
  Maya,Cinema,2027-01-16,10:00,14:00
  Maya,Cinema,2027-01-13,17:00,19:30

  """

// Runs a command on three employers' shifts, and any more rows after them.
fn expect_answer(command: Str, expected: CommandResult, more_rows: Str = "") {
  with_example(() => {
    write_file("setup.json", two_ages)
    write_file("a.csv", bakery_and_pool)
    write_file("b.csv", cinema_only + more_rows)
    expect run_command("{command} setup.json a.csv b.csv") == expected
  })
}

test "check --employer marks just that employer's shifts, and exits by them" with scenarios {
  expect_answer("check --employer Cinema", CommandResult {
    exit_code: 1,
    stdout: """
      Teen  Employer  Date            Shift        Part         Why
      Maya  Cinema    Wed 2027-01-13  17:00-19:30  19:00-19:30  after the 19:00 curfew
      Leo   Cinema    Tue 2027-01-12  16:00-21:00  20:00-21:00  over 4:00 in the day

      """,
  })

  expect_answer("check --employer Pool", CommandResult { stdout: "No violations.\n" })
}

// This would break no rule if it were Maya's only shift that day.
const after_the_cinema = "Maya,Pool,2027-01-16,13:30,19:00\n"

test "check --employer still counts the other employers' minutes" with scenarios {
  expected = CommandResult {
    exit_code: 1,
    stdout: """
      Teen  Employer  Date            Shift        Part         Why
      Maya  Pool      Sat 2027-01-16  13:30-19:00  13:30-14:00  overlaps another shift
      Maya  Pool      Sat 2027-01-16  13:30-19:00  18:00-19:00  over 8:00 in the day

      """,
  }

  expect_answer("check --employer Pool", expected, after_the_cinema)
}

test "trim --employer lists that employer's shifts and copies, as each row spells it"
    with scenarios {
  expected = CommandResult {
    stdout: """
      Teen  Employer  Date            Shift         Cut  Suggested
      Maya  Cinema    Wed 2027-01-13  17:00-19:30  0:30  17:00-19:00
      Maya  CINEMA    Sat 2027-01-16  10:00-14:00  4:00  listed twice: delete this copy
      Leo   Cinema    Tue 2027-01-12  16:00-21:00  1:00  16:00-20:00

      """,
  }

  expect_answer("trim --employer ' cinema '", expected, "Maya,CINEMA,2027-01-16,10:00,14:00\n")
  expect_answer("trim --employer Pool", CommandResult { stdout: "Nothing to trim.\n" })
}

test "trim --csv --employer prints the headings, and then that employer's rows" with scenarios {
  expect_answer("trim --csv --employer 'Corner Bakery'", CommandResult {
    stdout: """
      teen,employer,date,start,end
      Maya,Corner Bakery,2027-01-11,16:00,19:00
      Leo,Corner Bakery,2027-01-16,06:00,10:00

      """,
  })

  expect_answer("trim --csv --employer Pool --teen Leo", CommandResult { stdout: header })
}

test "plan --employer lists that employer's changes, and another's worked shift can't make it fail"
    with scenarios {
  expect_answer("plan --from 2027-01-12 --employer Cinema", CommandResult {
    stdout: """
      Teen  Employer  Date            Shift         Cut  Suggested    Why
      Maya  Cinema    Wed 2027-01-13  17:00-19:30  0:30  17:00-19:00  after the 19:00 curfew
      Leo   Cinema    Tue 2027-01-12  16:00-21:00  1:00  16:00-20:00  over 4:00 in the day

      """,
  })
}

test "with --teen and --employer, both apply" with scenarios {
  options = "--from 2027-01-12 --csv --teen Maya --employer 'corner bakery'"
  expect_answer("plan {options}", CommandResult {
    exit_code: 1,
    stdout: header + "Maya,Corner Bakery,2027-01-11,16:00,19:30\n",
  })

  expect_answer("plan --from 2027-01-13 --teen Leo --employer Pool", CommandResult {
    stdout: "Nothing to change.\n",
  })
}

const employer_commands: List<Str> = [
  "check",
  "trim",
  "trim --csv",
  "plan --from 2027-01-13",
  "plan --from 2027-01-13 --csv",
]

test "an employer that no row has is refused, by name" with scenarios {
  name = each("Cinnema", "Bakery", "Maya", "")
  expect_answer(
    "{each(employer_commands)} --employer '{name}'",
    refusal("no row has the employer \"{name}\""),
  )
}

test "a row with no employer is listed with the rest, and a blank --employer can't choose it"
    with scenarios {
  text = "{header}Leo,,2027-01-14,21:00,23:00\n"
  expect_for_file("check", text, CommandResult {
    exit_code: 1,
    stdout: """
      Teen  Employer  Date            Shift        Part         Why
      Leo             Thu 2027-01-14  21:00-23:00  22:00-23:00  after the 22:00 curfew

      """,
  })

  expect_for_file("check --employer '{each("", " ")}'", text, no_employer("a.csv: line 2"))
}

test "a mistake in another employer's row is still refused" with scenarios {
  (row, expected) = each(
    ("Lee,Cinema,2027-01-14,16:00,17:00", refusal(`b.csv: line 5: no teenager is named "Lee"`)),
    ("Leo,Cinema,2026-01-14,16:00,17:00", not_covered("b.csv: line 5", "Leo", "2026-01-14")),
  )
  expect_answer("{each(employer_commands)} --employer Pool", expected, row)
}

test "--employer is in the help, and can't be given twice" with scenarios {
  command = each(employer_commands)
  with_example(() => {
    expect run_command("--help").stdout.contains("--employer NAME")
    expect run_command("{command} --help").stdout.contains("--employer NAME")
    answer = run_command("{command} setup.json cinema.csv --employer 'Star Cinema' --employer Pool")
    expect answer.exit_code == 2 and answer.stdout == ""
    expect answer.stderr.contains("--employer was given twice")
  })
}

test "limits and room don't take --employer" with scenarios {
  command = each("limits setup.json", "room setup.json cinema.csv")
  with_example(() => {
    answer = run_command("{command} --from 2027-01-11 --to 2027-01-11 --employer 'Star Cinema'")
    expect answer.exit_code == 2 and answer.stdout == ""
    expect answer.stderr.contains("unknown option --employer")
  })
}

// Each employer has two spellings. The others' names are easy to mistake for the first one's.
const lookalikes: [[Str; 2]; 3] = [
  ["Café", "CAFE\u{301}"],
  ["Cafe", "cafe"],
  ["Café Royal", "café royal"],
]

type Lookalike = Int where 0 <= it < 3

// Gives the world's jobs to any teenager and employer, and lists some of them twice.
fn mixed_rows(world: World, seed: u64) -> List<List<Text>> {
  var rng = random.new(seed), rows = List<List<Text>>()
  for job in world.jobs {
    teen = if rng.chance(0.8) { "Zoë" } else { "Ben" }
    (start, end) = (clock.format_hours(job.start), clock.format_hours(job.end))
    for _ in 0..rng.between(1, 2) {
      rows.push([teen, lookalikes[rng.below(3)][rng.below(2)], "{world.date(job.day)}", start, end])
    }
  }

  rows
}

// The whole lists are compared with the model above.
test "a list for one employer is the whole list, less the other employers' rows" (
  seed: u64,
  from: Day,
  employer: Lookalike,
  is_for_one_teen: Bool,
) with scenarios {
  world = busy_world(seed)
  shifts = mixed_rows(world, seed)
  ours = lookalikes[employer]
  inputs = "setup.json a.csv" + if is_for_one_teen { " --teen Ben" } else { "" }
  plan_command = "plan --from {world.date(from)}"
  with_world(world, () => {
    write_file("a.csv", header + shifts.map(row => row.join(",") + "\n").join(""))
    plan_rows = table_rows(run_command("{plan_command} {inputs}").stdout)
    has_broken = plan_rows.any(row => ours.has(row[1]) and row[5] == "already worked")

    for command in ["check", "trim", "trim --csv", plan_command, "{plan_command} --csv"] {
      answer = run_command("{command} {inputs} --employer ' {ours[1]} '")
      if not shifts.any(row => ours.has(row[1])) {
        expect answer == refusal("no row has the employer \" {ours[1]} \"")
        continue
      }

      expected = rows_printed(command, run_command("{command} {inputs}").stdout)
        .filter(row => ours.has(row[1]))
      expect rows_printed(command, answer.stdout) == expected
      is_broken = if command == "check" {
        not expected.is_empty()
      } else {
        command.starts_with("plan") and has_broken
      }

      expect answer.exit_code == if is_broken { 1 } else { 0 }
    }
  })
}

fn rows_printed(command: Str, output: Str) -> List<List<Text>> {
  if command.ends_with("--csv") { csv.rows(output, ',')[1..] } else { table_rows(output) }
}

const shift_commands: List<Str> = employer_commands + ["room --from 2027-01-11 --to 2027-01-11"]

// Runs a command on Maya's and Leo's setup, and one file of shifts.
fn expect_for_file(command: Str, text: Str, expected: CommandResult) {
  with_example(() => {
    write_file("setup.json", two_ages)
    write_file("a.csv", text)
    expect run_command("{command} setup.json a.csv") == expected
  })
}

const not_one_line =
  `a row has to be one line, but a cell has a line break or a " that isn't closed`

test "two ditto marks stop every command, however the rows between them are written"
    with scenarios {
  text = each(
    """
      teen,employer,date,start,end
      Maya,Cafe,2027-01-09,10:00,11:00
      Maya,",2027-01-11,'15:00,'21:00
      Leo,",2027-01-16,12:00,13:00
      """,
    """
      teen,employer,date,start,end,note
      Maya,Cafe,2027-01-09,10:00,11:00,
      Maya,",2027-01-11,15:00,21:00
      Leo,",2027-01-16,12:00,13:00,swap
      """,
  )
  expect_for_file(each(shift_commands), text, refusal("a.csv: line 3: {not_one_line}"))
}

test "a schedule reads back if a name in the setup ends with a line break" with scenarios {
  with_example(() => {
    write_file("setup.json", setup.replace("Maya", "Maya" + each(`\n`, `\r\n`, `\u2028`)))
    trimmed = run_command("trim setup.json bakery.csv --csv").stdout
    write_file("trimmed.csv", trimmed)
    expect run_command("trim setup.json trimmed.csv --csv") == CommandResult { stdout: trimmed }
  })
}

fn not_covered(line: Str, teen: Str, date: Str) -> CommandResult {
  needed = "the school's calendar has to cover {date}, its week and the day after it"
  refusal("{line}: {teen}'s shift on {date} can't be checked: {needed}")
}

test "a mistyped year stops every command, which names its row" with scenarios {
  date = each("2026-01-11", "2028-01-12")
  rows = ["2027-01-11", date, "2027-01-13"].map(day => "Maya,Cafe,{day},15:30,18:30\n")
  expected = not_covered("a.csv: line 3", "Maya", date)
  expect_for_file(each(shift_commands.reversed()), header + rows.join(""), expected)
}

test "room doesn't offer the hours of a shift that has last year's date" with scenarios {
  expect_for_file(
    "room --from 2027-01-11 --to 2027-01-11",
    "{header}Maya,Cafe,2026-01-11,15:30,18:30\n",
    not_covered("a.csv: line 2", "Maya", "2026-01-11"),
  )
}

// Northgate's calendar runs from a Saturday to a Saturday in the summer, so it can't say whether
// those two weeks have school. These dates are at its edges, far outside it and well inside.
const edge_dates: List<Str> = [
  "0000-01-01", "2026-01-11", "2026-07-31", "2026-08-01", "2026-08-02", "2026-08-03", "2027-01-11",
  "2027-07-24", "2027-07-25", "2027-07-26", "2027-07-31", "2028-01-12", "9999-12-30",
]

type Hours = by_day | overnight | after_midnight
data DatedRow { is_maya: Bool, date: Int where 0 <= it < 13, hours: Hours }

fn DatedRow.teen(self) -> Str {
  if @is_maya { "Maya" } else { "Leo" }
}

fn DatedRow.written(self) -> Text {
  times = ["16:00,24:00", "23:00,00:30", "24:00,24:30"][Int(@hours)]
  "{@teen().lower_ascii()},Cafe,{edge_dates[@date]},{times}\n"
}

// Whether all its minutes are from 2026-08-03 to 2027-07-25.
fn DatedRow.can_be_checked(self) -> Bool {
  first = if @hours is :after_midnight { "2026-08-02" } else { "2026-08-03" }
  last = if @hours is :by_day { "2027-07-25" } else { "2027-07-24" }
  first <= edge_dates[@date] <= last
}

test "a command stops exactly when a shift can't be checked, and names such a row" (
  first_file: [DatedRow; 2],
  second_file: DatedRow?,
  is_for_leo: Bool,
) with scenarios {
  files: List<(Str, List<DatedRow>)> = [
    ("a.csv", copy first_file[..]),
    ("b.csv", second_file.map(row => [row]) else []),
  ]
  var refusals = List<Text>()
  for (file, rows) in files {
    for index, row in rows {
      if row.can_be_checked() or (is_for_leo and row.is_maya) { continue }
      shift = "{row.teen()}'s shift on {edge_dates[row.date]}"
      refusals.push("teen-hours: {file}: line {index + 2}: {shift} can't be checked")
    }
  }

  with_example(() => {
    write_file("setup.json", two_ages)
    for (file, rows) in files {
      write_file(file, header + rows.map(it => it.written()).join(""))
    }

    inputs = "setup.json a.csv b.csv" + if is_for_leo { " --teen Leo" } else { "" }
    for command in shift_commands {
      answer = run_command("{command} {inputs}")
      expect (answer.exit_code == 2) == not refusals.is_empty()
      if answer.exit_code == 2 {
        expect answer.stdout == "" and refusals.any(start => answer.stderr.starts_with(start))
      }
    }
  })
}

fn same_text(first: Str, second: Str) -> CommandResult {
  refusal("{first} and {second} have exactly the same text: give just one of them")
}

test "a file that's named twice stops every command" with scenarios {
  text = "{header}Maya,Cafe,2027-01-11,15:00,17:00\n"
  with_example(() => {
    write_file("a.csv", text)
    expect run_command("{each(shift_commands)} setup.json a.csv ./a.csv")
      == same_text("a.csv", "./a.csv")
  })
}

// The first three have no shifts. The rest differ, though most have the same shift.
const file_texts: List<Text> = [
  "{header}",
  "{header},,,,\n",
  "{header}\n",
  "{header}Maya,Cafe,2027-01-11,15:00,17:00\n",
  "{header}Maya,Cafe,2027-01-11,15:00,17:00",
  "{header}Maya,Cafe,2027-01-11,15:00,17:00\r\n",
  "{header}Maya,Cafe,2027-01-11,15:00,17:00\nOmar,Cafe,2027-01-11,15:00,17:00\n",
]

type FileText = Int where 0 <= it < 7
type FileNumber = Int where 0 <= it < 3
type FileCount = Int where 2 <= it <= 4

test "a command stops exactly when two of its files have the same text, with a shift in it" (
  texts: [FileText; 3],
  given: [FileNumber; 4],
  count: FileCount,
  is_for_omar: Bool,
) with scenarios {
  var paths = List<Text>(), refusals = List<CommandResult>()
  for at, number in given[..count] {
    path = "./".repeat(at) + "{number}.csv"
    for earlier, other in paths {
      if texts[given[earlier]] == texts[number] and file_texts[texts[number]].contains("Maya") {
        refusals.push(same_text(other, path))
      }
    }

    paths.push(path)
  }

  with_example(() => {
    for number, text in texts { write_file("{number}.csv", file_texts[text]) }
    inputs = "setup.json {paths.join(" ")}" + if is_for_omar { " --teen Omar" } else { "" }
    for command in shift_commands {
      answer = run_command("{command} {inputs}")
      expect if refusals.is_empty() { answer.stderr == "" } else { refusals.has(answer) }
    }
  })
}

test "an employer's list has its rows with a curly apostrophe or a doubled space" with scenarios {
  text = """
    teen,employer,date,start,end
    Maya,Joe's Cafe,2027-01-09,10:00,11:00
    Maya,Joe’s Cafe,2027-01-11,15:00,21:00
    Leo,Joe's  Cafe,2027-01-12,16:00,21:00
    Leo,Pool,2027-01-13,16:00,21:00
    """
  expect_for_file(`check --employer "Joe's Cafe"`, text, CommandResult {
    exit_code: 1,
    stdout: """
      Teen  Employer     Date            Shift        Part         Why
      Maya  Joe’s Cafe   Mon 2027-01-11  15:00-21:00  18:00-21:00  over 3:00 in the day
      Maya  Joe’s Cafe   Mon 2027-01-11  15:00-21:00  19:00-21:00  after the 19:00 curfew
      Leo   Joe's  Cafe  Tue 2027-01-12  16:00-21:00  20:00-21:00  over 4:00 in the day

      """,
  })
}

// Those in a row are the same in a name, and no two rows are.
const apostrophes: [[Str; 3]; 3] = [["'", "‘", "’"], ["", "", ""], ["´", "´", "´"]]
const gaps: [[Str; 3]; 3] = [[" ", "   ", "\u{a0} "], ["", "", ""], ["-", "-", "-"]]

type OneOfThree = Int where 0 <= it < 3
data Spelling { apostrophe: OneOfThree, gap: OneOfThree, is_upper: Bool }

// `kind` chooses the rows, and so the name. The spelling chooses how it's typed.
fn Spelling.of(self, kind: (Int, Int)) -> Text {
  (mark, gap) = (apostrophes[kind.0][@apostrophe], gaps[kind.1][@gap])
  name = "O{mark}Neil{mark}s{gap}Cafe{gap}2"
  if @is_upper { name.upper_ascii() } else { name }
}

test "names match alike in --teen, --employer, the setup, a row and a copy" (
  one: Spelling,
  other: Spelling,
) with scenarios {
  kind = each((0, 0), (1, 0), (2, 0), (0, 1), (0, 2))
  (first, second, is_same) = (one.of((0, 0)), other.of(kind), kind == (0, 0))
  with_example(() => {
    shift = "2027-01-11,16:00,17:00"
    write_file("setup.json", two_ages.replace("Maya", first))
    write_file("a.csv", "{header}Leo,{first},{shift}\nLeo,{second},{shift}\n")
    for command in ["trim", "plan --from 2027-01-11"] {
      listed = run_command("{command} setup.json a.csv --employer \"{first}\"").stdout
      expect listed.contains("Leo   {second}  Mon") == is_same
      whole = run_command("{command} setup.json a.csv").stdout
      expect whole.contains(if is_same { "delete this copy" } else { "drop the shift" })
    }

    expect (run_command("check setup.json a.csv --teen \"{second}\"").exit_code == 0) == is_same
    write_file("b.csv", "{header}{second},Pool,{shift}\n")
    expect (run_command("check setup.json b.csv").exit_code == 0) == is_same
    write_file("setup.json", two_ages.replace("Maya", first).replace("Leo", second))
    expect run_command("check setup.json b.csv").stderr.contains("two teenagers") == is_same
  })
}

fn no_employer(line: Str) -> CommandResult {
  refusal("{line}: the employer has no letter or digit, so --employer can't tell whose shift it is")
}

test "a row with a blank or a ditto mark for its employer stops --employer" with scenarios {
  employer = each("", `""""`)
  rows = "Maya,Cafe,2027-01-09,10:00,11:00\nMaya,{employer},2027-01-11,15:00,21:00\n"
  expect_for_file("check --employer Cafe", header + rows, no_employer("a.csv: line 3"))
}

const signs: List<Str> = [
  "",
  " ",
  `""""`,
  "''",
  "-",
  "?",
  "\u{3003}",
  "”",
  "\u{200b}",
  "\u{301}",
  "☕",
]

const letters_and_digits: List<Str> = ["x", "7", "é", "店", "٣"]

test "--employer stops exactly when some row's employer has no letter or digit" (
  before: u8,
  letter: u8?,
  is_in_first_file: Bool,
  is_leos: Bool,
) with scenarios {
  var employer = "{signs[Int(before) % signs.size]}"
  if letter is some(n) {
    employer = employer.replace(`"`, "") + letters_and_digits[Int(n) % letters_and_digits.size]
  }

  row = "{if is_leos { "Leo" } else { "Maya" }},{employer},2027-01-14,21:00,23:00\n"
  line = if is_in_first_file { "a.csv: line 5" } else { "b.csv: line 5" }
  with_example(() => {
    write_file("setup.json", two_ages)
    write_file("a.csv", bakery_and_pool + if is_in_first_file { row } else { "" })
    write_file("b.csv", cinema_only + if is_in_first_file { "" } else { row })
    for command in employer_commands {
      whole = "{command} setup.json a.csv b.csv --teen Maya"
      expect run_command(whole).stderr == ""
      answer = run_command("{whole} --employer Pool")
      expect if letter is none { answer == no_employer(line) } else { answer.stderr == "" }
      expect run_command("{whole} --employer ' '").exit_code == 2
    }
  })
}

test "'50s Diner keeps its apostrophe, and '15:00 is still a time" with scenarios {
  text = "{header}Maya,'50s Diner,'2027-01-11,'15:00,'21:00\n"
  expect_for_file(`check --employer "'50s Diner"`, text, CommandResult {
    exit_code: 1,
    stdout: """
      Teen  Employer    Date            Shift        Part         Why
      Maya  '50s Diner  Mon 2027-01-11  15:00-21:00  18:00-21:00  over 3:00 in the day
      Maya  '50s Diner  Mon 2027-01-11  15:00-21:00  19:00-21:00  after the 19:00 curfew

      """,
  })

  expect_for_file(each("trim --csv", "plan --from 2027-01-11 --csv"), text, CommandResult {
    stdout: header + `"Maya","'50s Diner","2027-01-11","15:00","18:00"` + "\n",
  })
}

test "the shifts of 'Ana 2 aren't counted for Ana 2, who is older" with scenarios {
  with_example(() => {
    write_file("setup.json", two_ages.replace("Maya", "'Ana 2").replace("Leo", "Ana 2"))
    write_file("a.csv", "{header}'Ana 2,Cafe,2027-01-11,18:00,20:00\n")
    expect run_command("check setup.json a.csv") == CommandResult {
      exit_code: 1,
      stdout: """
        Teen    Employer  Date            Shift        Part         Why
        'Ana 2  Cafe      Mon 2027-01-11  18:00-20:00  19:00-20:00  after the 19:00 curfew

        """,
    }
  })
}
