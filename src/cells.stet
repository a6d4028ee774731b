// Keeps a name's own apostrophe apart from the one that guards a CSV cell against formulas.
//
// The csv package also takes a ' before 007 or 50s for a guard, so it drops one as it reads and
// doubles it as it writes. So a name's own is hidden from the package, and then put back.
import csv

// This is a line break, so no cell has one of its own.
const stand_in = "\u{2028}"

// What the csv package guards at the start of a cell.
fn starts_formula(c: Char) -> Bool {
  c is '=' | '+' | '-' | '@' | '＝' | '＋' | '－' | '＠' | '\t'
}

// Apostrophes at the start of a name are all its own, unless a formula's sign comes after them.
pub fn hide_apostrophe(name: Str) -> Text {
  rest = name.strip_prefix("'") else return name
  is_guard = rest.chars.first_where(c => c != '\'') is some(next) and starts_formula(next)
  if is_guard { name } else { stand_in + rest }
}

pub fn show_apostrophes(text: Str) -> Text { text.replace(stand_in, "'") }

pub fn read_name(cell: Str) -> Text {
  show_apostrophes(csv.unescape_formula(hide_apostrophe(cell.trim())))
}
