// Follows the CSV reader through a file, for the proof that no row is lost.
part of shift_file

// A row that can't be decoded is left out, which is why `add_csv` also claims how many there are.
spec fn first_rows(text: Str, count: Int) -> [Row] {
  decreases count

  if count <= 0 { return [] }
  before = first_rows(text, count - 1)
  if reader_after(text, count) is some(reader)
      and not is_on_blank_row(reader)
      and row_or_none(reader) is some(row) {
    before + [row]
  } else {
    before
  }
}

// How many of the first `count` rows have nothing in them.
pub spec fn blank_count(text: Str, count: Int) -> Int {
  decreases count

  if count <= 0 { return 0 }
  is_blank = reader_after(text, count) is some(reader) and is_on_blank_row(reader)
  blank_count(text, count - 1) + if is_blank { 1 } else { 0 }
}

spec fn is_on_blank_row(reader: csv.Reader) -> Bool {
  every cell in reader.row { cell.is_blank() }
}

spec fn reader_after(text: Str, count: Int) -> csv.Reader? {
  decreases count

  if count <= 0 { opened(text) } else { advanced(try reader_after(text, count - 1)) }
}

// A claim can't edit a reader, so these three make the same calls as `add_csv` does, on a copy.
fn opened(text: Str) -> csv.Reader? {
  open(text) catch _ { none }
}

fn advanced(take reader: csv.Reader) -> csv.Reader? {
  var moved = reader
  _ = moved.next() catch _ { return none }
  moved
}

fn row_or_none(reader: csv.Reader) -> Row? {
  current_row(reader) catch _ { none }
}

pub proof fn gains_add_up(
  first: [Timesheet],
  second: [Timesheet],
  third: [Timesheet],
  staff: Roster,
  earlier: [Row],
  later: [Row],
) {
  require have_gained(second, first, staff, earlier), have_gained(third, second, staff, later)
  claim have_gained(third, first, staff, earlier + later)
}
