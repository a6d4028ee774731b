// Gets names into and out of CSV cells, where a ' may be part of a name or a guard against
// formulas.
//
// The csv package also takes a ' before 007 or 50s for a guard, so it drops one as it reads and
// doubles it as it writes. So a name's own is hidden from the package, and then put back.
import csv
import unicode

pub fn is_line_break(c: Char) -> Bool {
  c is '\n' | '\u{b}' | '\u{c}' | '\r' | '\u{85}' | '\u{2028}' | '\u{2029}'
}

// This is a line break, so no cell has one of its own.
const stand_in = "\u{2028}"

// What the csv package guards at the start of a cell.
fn starts_formula(c: Char) -> Bool {
  c is '=' | '+' | '-' | '@' | '＝' | '＋' | '－' | '＠' | '\t'
}

// Apostrophes at the start of a name are all its own, unless a formula's sign comes after them.
pub fn hide_apostrophe(name: Str) -> Text {
  rest = name.strip_prefix("'") else return name
  is_guard = rest.chars.first_where(c => c != '\'') is some(next) and starts_formula(next)
  if is_guard { name } else { stand_in + rest }
}

pub fn show_apostrophes(text: Str) -> Text { text.replace(stand_in, "'") }

pub fn read_name(cell: Str) -> Text {
  show_apostrophes(csv.unescape_formula(hide_apostrophe(cell.trim())))
}

// A name in the setup may have a line break, which a cell can't. It may also have spaces around it,
// which the reader trims, and the writer and the reader could then disagree on what's a guard.
pub fn from_setup(name: Str) -> Text {
  line = unicode.split_where(name, is_line_break).join(" ")
  if line.chars.any(starts_formula) { line.trim() } else { line }
}
