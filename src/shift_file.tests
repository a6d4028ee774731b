import random { Rng }
import ./samples { at, date, dates }
import ./scope
import ./timeline { Shift }
import ./timesheet { blank_sheets }

pub const setup: Str = embed "../example/setup.json"
pub const header = "teen,employer,date,start,end\n"

pub fn read(files: [Text]) -> List<Timesheet> {
  staff = Roster.parse(setup)
  var sheets = blank_sheets(staff)
  for text in files { _ = add_csv(edit sheets, staff, "a.csv", text) }
  sheets
}

fn complaint(text: Str) -> Text {
  _ = read([text]) catch e { return e.message }
  "accepted"
}

test "every file's shifts go to the same teenager, however the name is typed" {
  [maya, omar] = read([
    "{header}Maya,Bakery,2027-01-12,16:00,17:00\n",
    "Date, Start,End,Pay,Employer,Teen\r\n2027-01-11, 9:00,10:00,12,\"Star, Inc\", MAYA\r\n",
  ]) else panic("the roster has two members")
  expect maya.employers == ["Bakery", "Star, Inc"]
  expect maya.shifts.map(shift => (shift.id, shift.span.minutes())) == [(0, 60), (1, 60)]
  expect maya.dates() == dates("2027-01-11", "2027-01-12")
  expect omar.dates() is none
}

test "a shift may end at midnight, or on the next day" {
  (end, minutes, last) = each(
    ("00:00", 120, "2027-01-15"),
    ("24:00", 120, "2027-01-15"),
    ("00:30", 150, "2027-01-16"),
    ("24:30", 150, "2027-01-16"),
  )
  sheets = read(["{header}Maya,Cinema,2027-01-15,22:00,{end}"])
  start = at("22:00").on(date("2027-01-15"))
  expect sheets[0].shifts == [Shift { id: 0, span: Span { start, end: start + minutes } }]
  expect sheets[0].dates() == dates("2027-01-15", last)
}

test "a shift may start after the midnight that ends its date" {
  sheets = read(["{header}Maya,Cinema,2027-01-15,24:00,{each("24:30", "00:30")}"])
  start = at("00:00").on(date("2027-01-16"))
  expect sheets[0].shifts == [Shift { id: 0, span: Span { start, end: start + 30 } }]
}

test "a row that can't be counted is refused, with its line" {
  (row, message) = each(
    ("Mia,A,2027-01-15,16:00,17:00", `line 2: no teenager is named "Mia"`),
    ("Maya,A,2027-01-15,16:00,16:00", "line 2: the shift ends when it starts"),
    ("Maya,A,2027-01-15,24:15,00:15", "line 2: the shift ends when it starts"),
    ("Maya,A,2027-01-15,25:00,00:30", "line 2: the shift ends before it starts"),
    ("Maya,A,2027-01-15,25:00,24:30", "line 2: the shift ends before it starts"),
    ("Maya,A,9999-12-31,24:00,25:00", "line 2: the shift ends after the year 9999"),
    ("Maya,A,9999-12-31,23:00,01:00", "line 2: the shift ends after the year 9999"),
    ("Maya,A,2027-02-30,16:00,17:00", "line 2"),
    ("Maya,A,2027-01-15,4pm,17:00", "line 2"),
    ("Maya,A,2027-01-15,16:00", "line 2"),
  )
  expect complaint("{header}{row}\n").contains(message)
}

test "a file with no header isn't taken for one with no shifts" {
  expect complaint(each("", "Maya,A,2027-01-15,16:00,17:00\n")) == "there's no column named teen"
  expect complaint(header) == "accepted"
}

test "a file with two columns of one name is refused, since either could be meant" {
  expect complaint("teen,employer,date,start,end,END\n").contains("two columns have the same name")
}

test "shifts on the first and last dates are read, and refused if no calendar covers them" {
  day = each("0000-01-01", "9999-12-31")
  sheets = read(["{header}Maya,A,{day},00:00,24:00"])
  expect sheets[0].dates() == dates(day, day)
  expect scope.choose(Roster.parse(setup), [0], sheets, none) fails BadInput { .. }
}

test "a spreadsheet's blank row is skipped" {
  sheets = read(["{header}Maya,A,2027-01-11,16:00,17:00\n,,,,\n"])
  expect sheets[0].shifts.size == 1
}

test "a row is skipped if all its cells are blank, and is otherwise counted or refused" {
  blank = each("", " ", `""`)
  whole = ["Maya", "A", "2027-01-12", "16:00", "17:00", "note"]
  cells = whole.map(cell => each(cell, blank))
  var lines: List<Text> = ["Maya,A,2027-01-11,16:00,17:00,", "Maya,A,2027-01-13,16:00,17:00,"]
  lines.insert(each(0..=2), cells.join(","))
  text = "teen,employer,date,start,end,note\n" + lines.join("\n")

  if cells.all(cell => cell == blank) {
    expect read([text])[0].shifts.size == 2
  } else if [0, 2, 3, 4].all(i => cells[i] != blank) {
    expect read([text])[0].shifts.size == 3
  } else {
    expect read([text]) fails BadInput { .. }
  }
}

test "a row is one line, so a quote that's open at the end of a line is refused" {
  with_note = "teen,employer,date,start,end,note\nMaya,A,2027-01-11,16:00,17:00,"
  text: Text = each(
    // Two ditto marks would make one cell of all that's between them.
    "{header}Maya,\",2027-01-11,15:00,23:00\nMaya,\",2027-01-12,16:00,17:00\n",
    "{header}Omar,\",,,2:00\n,\",2027-01-08,0:00,0:01\n",
    // These notes are valid CSV.
    "{with_note}\"Swapped with Omar, from\n2027-01-10, 15:00\"\n",
    "{with_note}\"Bring a hat, gloves, an apron, boots,\nlunch, water, and a pen\"\n",
  )
  expect complaint(text).starts_with("line 2: a row has to be one line")
}

test "a line break in any cell is refused, with the line on which its row starts" {
  var rows: List<List<Text>> = [
    ["teen", "employer", "date", "start", "end", "note"],
    ["Maya", "A", "2027-01-11", "16:00", "17:00", "swap"],
    ["", "", "", "", "", ""],
    ["Omar", "A", "2027-01-12", "16:00", "17:00", ""],
  ]
  line_break = each("\n", "\r\n", "\r", "\u{b}", "\u{c}", "\u{85}", "\u{2028}", "\u{2029}")
  (row, column) = (each(0..4), each(0..6))
  cell = rows[row][column] + line_break
  rows[row][column] = "\"{cell}\"" + each("", `"`, "x", ",x")
  if not line_break.has('\n') and each(false, true) { rows[row][column] = cell + "x" }

  // There's an empty line before each row.
  ending = each("\n", "\r\n")
  text = rows.map(cells => ending + cells.join(",") + ending).join("")
  message = complaint(text)
  expect message.starts_with("line {2 * row + 2}:") or message.contains("on line {2 * row + 2} ")
}

// What people type in a cell of free text, with or without the quotes that CSV asks for.
const typed: [Str; 4] = [`"Star, Inc"`, `"`, `"Joe's`, `Joe's"`]

test "whatever two cells have quotes, each line's shift is counted or the file is refused" {
  var lines: List<List<Str>> = [
    ["ref", "teen", "employer", "date", "start", "end", "note"],
    ["", "Maya", "A", "2027-01-11", "16:00", "17:00", ""],
    ["", "Maya", "A", each("2027-01-12", "12 Jan"), "16:00", "17:00", ""],
    ["", "Maya", "A", "2027-01-13", "16:00", "17:00", ""],
  ]
  for _ in 0..2 { lines[each(0..4)][each(0, 2, 6)] = each(typed) }

  sheets = read([lines.map(cells => cells.join(",")).join("\n")]) catch _ { return }
  expect sheets[0].shifts.size == 3
}

// Returns a line as a person might write it, whether or not it can be read.
fn sloppy_line(edit rng: Rng, day: Int) -> Text {
  on = "2027-01-{day.zero_pad(2)}"
  times: List<Text> = ["{on},16:00,17:00", "'{on},'16:00,'17:00", "{day} Jan,4pm,5pm", "{on},,"]
  when = times[rng.below(if rng.chance(0.2) { 4 } else { 2 })]
  note = if rng.chance(0.2) { "" } else { ",{free_text(edit rng)}" }
  "{["Maya", "Omar"][rng.below(2)]},{free_text(edit rng)},{when}{note}\n"
}

fn free_text(edit rng: Rng) -> Text {
  if rng.chance(0.3) { typed[rng.below(4)] } else { ["A", "", "A", "\"A\nB\""][rng.below(4)] }
}

test "every line is one shift of the teenager that it names, or the file is refused" (seed: u64) {
  var rng = random.new(seed)
  for _ in 0..100 {
    var text = "teen,employer,date,start,end,note\n"
    for i in 0..rng.between(2, 4) { text.add(sloppy_line(edit rng, 11 + i)) }

    sheets = read([text]) catch _ { continue }
    expect sheets.sum(sheet => sheet.shifts.size) == text.lines().size - 1
    for member, name in ["Maya", "Omar"] {
      named = text.lines().filter(line => line.starts_with(name))
      expect sheets[member].shifts.size == named.size
      for id, line in named { expect line.contains("{sheets[member].date_of(id)}") }
    }
  }
}

test "one apostrophe is dropped before a formula's sign, and no other" {
  (cell, name) = each(
    ("'=Cafe", "=Cafe"),
    ("''=Cafe", "'=Cafe"),
    ("'-5", "-5"),
    ("A;'@B", "A;@B"),
    ("'50s;'+B", "'50s;+B"),
    ("'007", "'007"),
    ("' =Cafe", "' =Cafe"),
    ("’=Cafe", "’=Cafe"),
  )
  expect read(["{header}Maya, {cell} ,2027-01-11,16:00,17:00"])[0].employers == [name]
}
