// A schedule has to read back with the same names, whatever apostrophes and signs they have.
import csv
import json
import unicode
import ./roster { Roster }
import ./samples { at, date }
import ./shift_file { add_csv, header, read, setup }
import ./timesheet { Source, Timesheet, blank_sheets }

// What a name is made of here. A formula can start with any of the signs.
const plain_pieces: List<Str> = ["'", "''", "’", "50", "A", "true", " ", ",", ";", `"`, "."]
const signs: List<Str> = ["=", "+", "-", "@", "＝", "＋", "－", "＠", "\t"]

fn name_of(picks: [u8], pieces: [Str]) -> Text {
  picks.first_items(5).map(n => pieces[Int(n) % pieces.size]).join("")
}

// Gives Maya this name, and Omar the same one without its apostrophes if that's another.
fn roster_with(name: Str) -> Roster {
  renamed = setup.replace(`"Maya"`, json.encode("{name}"))
  Roster.parse(renamed.replace(`"Omar"`, json.encode(name.replace("'", "")))) catch _ {
    Roster.parse(renamed)
  }
}

fn add_shift_for(edit sheets: List<Timesheet>, staff: Roster, teen: Str, employer: Str) {
  monday = date("2027-01-11")
  span = Span { start: at("16:00").on(monday), end: at("17:00").on(monday) }
  source = Source { file: Frozen.of("a.csv"), line: 2, date: monday }
  sheets[staff.find(teen)].add(span, employer, source)
}

// No shift in these tests has to be trimmed.
fn schedule_of(staff: Roster, sheets: [Timesheet]) -> Text {
  trims_csv(scope.choose(staff, [0, 1], sheets, none))
}

test "a name with no formula's sign in it is read and written as it's typed" (picks: List<u8>) {
  name = each("", "'") + name_of(picks, plain_pieces).trim()
  if name.is_empty() { return }
  staff = roster_with(name)
  cell = "\"" + name.replace(`"`, `""`) + "\""
  var sheets = blank_sheets(staff)
  _ = add_csv(edit sheets, staff, "a.csv", "{header}{cell},A,2027-01-11,16:00,17:00")
  _ = add_csv(edit sheets, staff, "b.csv", "{header}{cell},{cell},2027-01-12,16:00,17:00")
  expect sheets[0].employers == ["A", name] and sheets[1].shifts.is_empty()
  expect csv.rows(schedule_of(staff, sheets), ',')[2][..2] == [name, name]
}

test "a schedule has no formula, and reads back with the same teenagers and employers" (
  teen_picks: List<u8>,
  employer_picks: List<u8>,
) {
  teen = each("", "'", " '") + name_of(teen_picks, plain_pieces + signs + ["\n"])
  employer = each("", "'") + name_of(employer_picks, plain_pieces + signs).trim()
  if teen.is_blank() { return }
  staff = roster_with(teen)
  var sheets = blank_sheets(staff), read_back = blank_sheets(staff)
  add_shift_for(edit sheets, staff, teen, employer)

  written = schedule_of(staff, sheets)
  _ = add_csv(edit read_back, staff, "b.csv", written)
  expect read_back.map(sheet => (sheet.shifts, sheet.employers))
    == sheets.map(sheet => (sheet.shifts, sheet.employers))

  // A spreadsheet may split cells at any of these. A + or a - only goes unguarded before a number,
  // or before a number's punctuation alone.
  for cell in written.replace(`"`, "").split_in(ascii_set(",;\t\n")) {
    is_number = cell.chars.any(c => c.is_digit()) and not cell.chars.any(unicode.is_letter)
    if signs.first_where(sign => cell.starts_with(sign)) is some(sign) {
      is_only_points = cell[sign.size..].chars.all(c => c is '.' | ' ')
      expect (sign == "+" or sign == "-") and (is_number or is_only_points)
    }
  }
}

test "spaces around a name in the setup don't change which apostrophes are guards" {
  name = each("-, ", "A,-, ", " '=Li", ` "'=Li`, "'\t")
  staff = roster_with(name)
  var sheets = blank_sheets(staff), read_back = blank_sheets(staff)
  add_shift_for(edit sheets, staff, name, "A")
  _ = add_csv(edit read_back, staff, "b.csv", schedule_of(staff, sheets))
  expect read_back[0].shifts == sheets[0].shifts
}

test "a sign with only a number's punctuation after it has no guard" {
  staff = Roster.parse(setup)
  sheets = read(["{header}Maya,+.,2027-01-11,16:00,17:00\nMaya,'+.,2027-01-12,16:00,17:00\n"])
  expect sheets[0].employers == ["+.", "'+."]
  expect csv.rows(schedule_of(staff, sheets), ',')[1..].map(row => row[1]) == ["+.", "'+."]
}
