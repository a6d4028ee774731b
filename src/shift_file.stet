// Reads the CSV files that employers send, and adds each row to its teenager's timesheet.
part proofs/rows

import csv
import time { Date }
import ./cells
import ./clock { ClockTime, Span, minutes_per_day }
import ./roster { BadInput, Member, Roster }
import ./timesheet { Booking, Source, Timesheet }

pub data Row { teen: Text, employer: Text, date: Date, start: ClockTime, end: ClockTime }

pub const headings: List<Text> = ["teen", "employer", "date", "start", "end"]

// The cells that the csv package decodes. It would take the ' in some names for a guard.
data Times { date: Date, start: ClockTime, end: ClockTime }

Times is csv.Csv

// A row's shift runs from its start until the clock next shows its end.
spec fn Row.minutes(self) -> Int {
  if @start.minutes < @end.minutes {
    @end.minutes - @start.minutes
  } else {
    24 * 60 - @start.minutes + @end.minutes
  }
}

spec fn Row.first_minute(self) -> Int { @date.day_number() * 24 * 60 + @start.minutes }

// An end that's earlier than the start is on the next day, as any time past 24:00 already is.
fn Row.span(self) -> Span fails BadInput {
  claim succeeds
    == ((@start.minutes < @end.minutes or @end.minutes < min(@start.minutes, 24 * 60))
      and @minutes() > 0
      and @first_minute() + @minutes() <= clock.last_midnight)
  claim if succeeds {
    result.start == @first_minute() and result.minutes() == @minutes()
  }

  is_overnight = @end.minutes < @start.minutes and @end.minutes < minutes_per_day
  start = @start.on(@date)
  end = @end.on(@date) + if is_overnight { minutes_per_day } else { 0 }
  if end == start { fail BadInput { message: "the shift ends when it starts" } }
  if end < start { fail BadInput { message: "the shift ends before it starts" } }
  if end > clock.last_midnight {
    fail BadInput { message: "the shift ends after the year 9999" }
  }

  Span { start, end }
}

pub spec fn bookings_for(member: Member, rows: [Row]) -> [Booking] {
  rows.filter(row => member.is_named(row.teen)).map(row => Booking {
    employer: row.employer,
    first_minute: row.first_minute(),
    minutes: row.minutes(),
  })
}

// Every row names a member, and each timesheet has gained the rows with its member's name, in
// order.
pub spec fn have_gained(
  sheets: [Timesheet],
  before: [Timesheet],
  staff: Roster,
  rows: [Row],
) -> Bool {
  sheets.size == before.size == staff.members.size
    and (every row in rows {
      any member in staff.members { member.is_named(row.teen) }
    })
    and every i, member in staff.members {
      sheets[i].bookings() == before[i].bookings() + bookings_for(member, rows)
    }
}

// Adds a file's rows to the timesheets, and returns how many there were. A row for an unknown name
// is refused, since skipping it would leave its minutes out.
pub fn add_csv(edit sheets: List<Timesheet>, staff: Roster, file_name: Str, text: Str) -> Int
    fails BadInput {
  require sheets.size == staff.members.size
  claim if succeeds {
    rows_in(text).size + blank_count(text, row_count(text)) == row_count(text)
  }

  claim if succeeds { have_gained(sheets, old sheets, staff, rows_in(text)) }
  claim if succeeds { result == rows_in(text).size }

  refuse_line_breaks(text)
  file = Frozen.of("{file_name}")
  {
    var reader = open(text), added = 0
    spec var count = 0
    while reader.next() {
      invariant count >= 0 and identical(reader_after(text, count), some(reader))
      invariant first_rows(text, count).size + blank_count(text, count) == count
      invariant added == first_rows(text, count).size
      invariant count + csv.table_of(reader.remaining(), ',').size == row_count(text)
      invariant reader.separator_byte() == ',' and not reader.is_exact()
      invariant have_gained(sheets, old sheets, staff, first_rows(text, count))

      // A spreadsheet saves an empty row as a line of commas.
      if not reader.row.all(cell => cell.is_blank()) {
        row = current_row(reader)
        spec before = sheets
        add_row(edit sheets, staff, row, Source {
          file,
          line: reader.line,
          date: row.date,
        }) catch e {
          fail BadInput { message: "line {reader.line}: {e.message}" }
        }

        added += 1
        proof gains_add_up(old sheets, before, sheets, staff, first_rows(text, count), [row])
        prove first_rows(text, count + 1) == first_rows(text, count) + [row]
      }

      spec count += 1
    }

    added
  } catch e {
    fail match e {
      BadInput(mistake) => mistake
      csv.ParseError(mistake) => BadInput { message: "{mistake}" }
      csv.RecordError(mistake) => BadInput { message: "{mistake}" }
    }
  }
}

// Returns a reader that has just read the headings.
fn open(text: Str) -> csv.Reader {
  claim if succeeds { result.separator_byte() == ',' and not result.is_exact() }
  claim if succeeds {
    csv.table_of(result.remaining(), ',').size == row_count(text)
  }

  var reader = csv.named_reader(text, ',')
  proof csv.table_splits_at_first_record(reader.names, csv.without_bom(text, true), ',')
  reader.rename_columns(name => name.trim().lower_ascii())
  for column in headings {
    if not reader.names.has(column) {
      fail BadInput { message: "there's no column named {column}" }
    }
  }

  reader
}

// A row is one line. CSV lets a quoted cell have several, but then two stray quotes, such as ditto
// marks, would make one cell of the shifts between them.
fn refuse_line_breaks(text: Str) fails BadInput {
  for index, line in text.lines() {
    if has_broken_cell(line) {
      mistake = `a row has to be one line, but a cell has a line break or a " that isn't closed`
      fail BadInput { message: "line {index + 1}: {mistake}" }
    }
  }
}

// A line that's wrong in another way is left for the reader, which says how.
fn has_broken_cell(line: Str) -> Bool {
  has_break = cells.has_line_break(line)
  if has_break or line.has('"') {
    _ = csv.rows(line, ',') catch e { return e.kind is :unclosed_quote }
  }

  has_break
}

fn current_row(reader: csv.Reader) -> Row {
  Times { date, start, end } = reader.decode<Times>(cells.date_and_time_options)
  Row { teen: name_in(reader, "teen"), employer: name_in(reader, "employer"), date, start, end }
}

fn name_in(reader: csv.Reader, column: Str) -> Text {
  cells.read_name(reader.get(column) else panic("the reader refuses a row that lacks a cell"))
}

// How many rows the text has below its headings, by the csv package's definition of the format.
pub spec fn row_count(text: Str) -> Int {
  max(0, csv.table_of(csv.without_bom(text, true), ',').size - 1)
}

// Those of them that aren't blank, each as `current_row` decodes it.
pub spec fn rows_in(text: Str) -> [Row] { first_rows(text, row_count(text)) }

fn add_row(edit sheets: List<Timesheet>, staff: Roster, row: Row, take source: Source)
    fails BadInput {
  require sheets.size == staff.members.size
  claim if succeeds { have_gained(sheets, old sheets, staff, [row]) }

  span = row.span()
  sheets[staff.find(row.teen)].add(span, row.employer, source)
}
