// Gets names into and out of CSV cells, where a ' may be part of a name or a guard against
// formulas.
//
// The csv package also takes a ' before 007 or 50s for a guard, so it drops one as it reads and
// doubles it as it writes. So a name's own is hidden from the package, and then put back.
import csv
import unicode

// How to decode dates and times, before which a ' is always a guard.
pub const date_and_time_options = csv.RecordOptions { trim_cells: true, unescape_formulas: true }

// Takes the place of a hidden apostrophe. It's a line break, and a Writer writes none of those.
const stand_in = "\u{2028}"

fn is_line_break(c: Char) -> Bool {
  c is '\n' | '\u{b}' | '\u{c}' | '\r' | '\u{85}' | '\u{2028}' | '\u{2029}'
}

// This is asked of every line that's read and every cell that's written, and most are plain ASCII.
pub fn has_line_break(text: Str) -> Bool {
  text.bytes.any(byte => byte is not ' '..='~') and text.chars.any(is_line_break)
}

// What the csv package guards at the start of a cell.
fn starts_formula(c: Char) -> Bool {
  c is '=' | '+' | '-' | '@' | '＝' | '＋' | '－' | '＠' | '\t'
}

// Returns the rest of a name that starts with an apostrophe of its own. Those at the start are all
// its own, unless a formula's sign comes after them.
fn after_own_apostrophe(name: Str) -> Str? {
  rest = try name.strip_prefix("'")
  is_guard = rest.chars.first_where(c => c != '\'') is some(next) and starts_formula(next)
  if is_guard { none } else { rest }
}

pub fn read_name(cell: Str) -> Text {
  name = cell.trim()
  if not name.has('\'') { return name }
  rest = after_own_apostrophe(name) else return csv.unescape_formula(name)
  "'" + csv.unescape_formula(stand_in + rest).trim_prefix(stand_in)
}

// Writes CSV that's safe to open in a spreadsheet, with one line for each row.
pub type Writer { rows: csv.Writer }

pub fn Writer.new(headings: [Text]) -> Writer {
  var rows = csv.Writer.for_people(',', line_ending: :lf)
  rows.write_row(headings)
  Writer { rows }
}

pub fn Writer.write_row(edit self, take row: List<Text>) {
  for edit cell in row {
    if has_line_break(cell) { cell = on_one_line(cell) }
    if after_own_apostrophe(cell) is some(rest) { cell = stand_in + rest }
  }

  @rows.write_row(row)
}

pub fn Writer.take_text(edit self) -> Text { @rows.take_text().replace(stand_in, "'") }

fn on_one_line(text: Str) -> Text { unicode.split_where(text, is_line_break).join(" ") }

// A name in the setup may have spaces or line breaks around it, which `read_name` would trim. It
// and the Writer could then disagree on what's a guard.
pub fn from_setup(name: Str) -> Text {
  if name.chars.any(starts_formula) { on_one_line(name).trim() } else { name }
}
