// The command `trim`, and the schedule that it writes.
import csv
import server/scenarios { CommandResult, run_command }
import ../clock
import ../main {
  DayOfJanuary, answer_to, bakery, example_setup, file_of, not_one_line, with_example,
}

test "trim suggests what to keep of each shift that has to change" with scenarios {
  more = file_of(["Maya,Library,2027-01-12,07:00,16:00", "Maya,Library,2027-01-11,16:00,17:00"])
  expect answer_to("trim", [bakery, more], example_setup) == CommandResult {
    stdout: """
      Teen  Employer       Date            Shift         Cut  Suggested
      Maya  Library        Mon 2027-01-11  16:00-17:00  1:00  drop the shift
      Maya  Library        Tue 2027-01-12  07:00-16:00  7:00  07:00-08:00, 15:00-16:00
      Omar  Corner Bakery  Fri 2027-01-15  06:30-11:00  0:30  07:00-11:00

      """,
  }
}

test "trim cuts the banned times first, and then the latest minutes of the day and the week"
    with scenarios {
  first = file_of(["Maya,Bakery,2027-01-11,07:00,17:30"])
  second = file_of(["Maya,Cinema,2027-01-16,09:00,17:00", "Maya,Cinema,2027-01-17,09:00,18:00"])
  expect answer_to("trim", [first, second]) == CommandResult {
    stdout: """
      Teen  Employer  Date            Shift         Cut  Suggested
      Maya  Bakery    Mon 2027-01-11  07:00-17:30  7:30  07:00-08:00, 15:00-17:00
      Maya  Cinema    Sun 2027-01-17  09:00-18:00  2:00  09:00-16:00

      """,
  }
}

test "trim --csv prints the whole schedule" with scenarios {
  with_example(() => {
    expect run_command("trim setup.json bakery.csv cinema.csv --csv --teen Maya") == CommandResult {
      stdout: """
        teen,employer,date,start,end
        Maya,Corner Bakery,2027-01-11,15:30,17:30
        Maya,Star Cinema,2027-01-11,17:45,18:45
        Maya,Star Cinema,2027-01-13,17:00,21:00
        Maya,Star Cinema,2027-01-15,21:00,24:30
        Maya,Corner Bakery,2027-01-16,06:00,12:00

        """,
    }
  })
}

test "trim --csv rewrites a spreadsheet's file in the usual columns" with scenarios {
  lines = [
    "\u{feff}End,Start,Date,Pay,Employer,Teen",
    "03:00,22:00,2027-01-15,12,Cinema, LEO",
    ",,,,,",
    "'20:00,'17:00,2027-01-11,12,'=Cafe,maya",
    "12:00,10:00,2027-01-16,12,'50s Diner,Maya",
  ]
  expect answer_to("trim --csv", [lines.join("\r\n") + "\r\n"]) == CommandResult {
    stdout: """
      teen,employer,date,start,end
      "Maya","'=Cafe","2027-01-11","17:00","19:00"
      "Maya","'50s Diner","2027-01-16","10:00","12:00"
      Leo,Cinema,2027-01-15,22:00,26:00

      """,
  }
}

data DrawnRow { is_maya: Bool, employer: Text, day: DayOfJanuary, start: u16, length: u16 }

fn DrawnRow.cells(self) -> List<Text> {
  start = Int(@start) % 1440
  end = (start + 1 + Int(@length) % 1439) % 1440
  teen = if @is_maya { "Maya" } else { "Omar" }
  [
    teen,
    @employer,
    "2027-01-{@day.zero_pad(2)}",
    clock.format_hours(start),
    clock.format_hours(end),
  ]
}

fn DrawnRow.has_line_break(self) -> Bool {
  @employer.chars.any(c => c is '\n'..='\r' | '\u{85}' | '\u{2028}' | '\u{2029}')
}

test "the file that trim writes has no violations" (drawn: List<DrawnRow>) with scenarios {
  var out = csv.Writer.for_programs(',')
  out.write_row(["teen", "employer", "date", "start", "end"])
  for row in drawn { out.write_row(row.cells()) }
  trimmed = answer_to("trim --csv", [out.take_text()], example_setup)

  if drawn.find_where(row => row.has_line_break()) is some(index) {
    expect trimmed == not_one_line("a.csv: line {index + 2}")
    return
  }

  expect answer_to("check", [trimmed.stdout], example_setup)
    == CommandResult { stdout: "No violations.\n" }
  expect answer_to("trim", [trimmed.stdout], example_setup)
    == CommandResult { stdout: "Nothing to trim.\n" }
}
