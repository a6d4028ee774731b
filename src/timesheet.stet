// Gathers the shifts that employers send, as CSV, under the teenager who works them.
part proofs/rows

import csv
import time { Date }
import ./calendar { Dates }
import ./cells
import ./clock { ClockTime, Span, minutes_per_day }
import ./copies
import ./law { Law }
import ./limits { Teen }
import ./names
import ./plan { Plan, Shortest }
import ./roster { BadInput, Member, Roster }
import ./rulebook { Violation }
import ./timeline { Shift }

pub data Row { teen: Text, employer: Text, date: Date, start: ClockTime, end: ClockTime }

const headings: List<Text> = ["teen", "employer", "date", "start", "end"]

// The cells that the csv package decodes. It would take the ' in some names for a guard.
data Times { date: Date, start: ClockTime, end: ClockTime }

Times is csv.Csv

// A row's shift runs from its start until the clock next shows its end.
spec fn Row.minutes(self) -> Int {
  if @start.minutes < @end.minutes {
    @end.minutes - @start.minutes
  } else {
    24 * 60 - @start.minutes + @end.minutes
  }
}

spec fn Row.first_minute(self) -> Int { @date.day_number() * 24 * 60 + @start.minutes }

// An end that's earlier than the start is on the next day, as any time past 24:00 already is.
fn Row.span(self) -> Span fails BadInput {
  claim succeeds
    == ((@start.minutes < @end.minutes or @end.minutes < min(@start.minutes, 24 * 60))
      and @minutes() > 0
      and @first_minute() + @minutes() <= clock.last_midnight)
  claim if succeeds {
    result.start == @first_minute() and result.minutes() == @minutes()
  }

  is_overnight = @end.minutes < @start.minutes and @end.minutes < minutes_per_day
  start = @start.on(@date)
  end = @end.on(@date) + if is_overnight { minutes_per_day } else { 0 }
  if end == start { fail BadInput { message: "the shift ends when it starts" } }
  if end < start { fail BadInput { message: "the shift ends before it starts" } }
  if end > clock.last_midnight {
    fail BadInput { message: "the shift ends after the year 9999" }
  }

  Span { start, end }
}

// Where staff can find a shift's row, and the date that's written there.
data Source { file: Frozen<Text>, line: Size, date: Date }

// One teenager's shifts. A shift's id is its position in each of these lists.
pub type Timesheet {
  pub readonly shifts: List<Shift> = [],
  pub readonly employers: List<Text> = [],
  sources: List<Source> = [],
}
  claim @employers.size == @shifts.size and every i, shift in @shifts { shift.id == i }
  claim @sources.size == @shifts.size
  claim every shift in @shifts {
    clock.first_midnight <= shift.span.start and shift.span.end <= clock.last_midnight
  }

// Returns the dates from the first minute of work to the last, or none if there are no shifts.
pub fn Timesheet.dates(self) -> Dates? {
  claim (result is none) == @shifts.is_empty()
  claim if result is some(dates) {
    every shift in @shifts {
      clock.midnight(dates.first) <= shift.span.start
        and shift.span.end <= clock.whole_day(dates.last).end
    }
  }

  start = try @shifts.map(shift => shift.span.start).min()
  end = try @shifts.map(shift => shift.span.end).max()
  Dates { first: clock.date_of(start), last: clock.date_of(end - 1) }
}

// Returns the date on which a shift starts.
pub fn Timesheet.date_of(self, id: Size) -> Date { clock.date_of(@shifts[id].span.start) }

fn Timesheet.mistake_in(self, id: Size, message: Str) -> BadInput {
  source = @sources[id]
  BadInput { message: "{source.file.value}: line {source.line}: {message}" }
}

// Whether the limits are known for every date on which there's work.
pub spec fn Timesheet.is_covered(self, local: Law, teen: Teen) -> Bool {
  every shift in @shifts {
    every date: Date {
      if shift.span.overlaps(clock.whole_day(date)) { limits.is_known(local, teen, date) }
    }
  }
}

// A shift that the calendar doesn't cover most likely has a mistyped year, so its minutes would be
// missing from the day on which it's really worked.
pub fn Timesheet.refuse_uncovered(self, staff: Roster, member: Size) fails BadInput {
  require member < staff.members.size
  claim succeeds == @is_covered(staff.law, staff.members[member].teen)

  dates = @dates() else return
  who = staff.members[member]
  for date in [dates.first, dates.last] {
    _ = limits.limits_on(staff.law, who.teen, date) catch e {
      id = @shifts.find_where(shift => shift.span.overlaps(clock.whole_day(date)))
        else panic("there's work on the first date and on the last")
      fail @mistake_in(id, "{who.name}'s shift on {@sources[id].date} can't be checked: {e}")
    }
  }

  prove every date: Date {
    if dates.first.day_number() <= date.day_number() <= dates.last.day_number() {
      limits.is_known(staff.law, who.teen, date)
    }
  } by {
    limits.known_between(staff.law, who.teen, dates.first, date, dates.last)
  }
}

// An employer that some row has. Employers match as names do.
pub type Employer { key: Text }

// Whether a row whose employer is written this way belongs in the list.
pub spec fn may_show(employer: Employer?, written: Str) -> Bool {
  if employer is some(only) { only.key == names.key(written) }
}

// A name that no row has is refused, since an empty list would look like a clean record. So is any
// row that doesn't say whose it is, since it may belong in the list.
pub fn find_employer(sheets: [Timesheet], name: Str) -> Employer fails BadInput {
  spec is_found = any sheet in sheets {
    any written in sheet.employers { names.key(written) == names.key(name) }
  }

  spec are_all_named = every sheet in sheets {
    every written in sheet.employers { names.has_letter_or_digit(written) }
  }

  claim succeeds == (is_found and are_all_named)
  claim if succeeds { result.key == names.key(name) }

  for sheet in sheets {
    if sheet.employers.find_where(written => not names.has_letter_or_digit(written)) is some(id) {
      why = "the employer has no letter or digit, so --employer can't tell whose shift it is"
      fail sheet.mistake_in(id, why)
    }
  }

  key = names.key(name)
  if not sheets.any(sheet => sheet.employers.any(written => names.key(written) == key)) {
    fail BadInput { message: "no row has the employer \"{name}\"" }
  }

  Employer { key }
}

// Whether a shift belongs in this employer's list. With none, the list is for them all. Only ask
// this of an answer, since every employer's shifts have to count toward the limits.
pub fn Timesheet.is_for(self, id: Size, employer: Employer?) -> Bool {
  if employer is some(only) { names.key(@employers[id]) == only.key } else { true }
}

pub fn Timesheet.check(self, staff: Roster, member: Size) -> List<Violation> fails BadInput {
  require member < staff.members.size
  claim if @shifts.is_empty() { succeeds and result.is_empty() }
  claim if succeeds and @dates() is some(dates) {
    result == staff.rulebook(member, dates).check(@shifts)
  }

  dates = @dates() else return []
  rules = staff.rulebook(member, dates)
  prove every shift in @shifts { rules.period.contains(shift.span) }  // So it never panics below.
  rules.check(@shifts) catch _ { panic("the rulebook is for these shifts' dates") }
}

pub fn Timesheet.trim(self, staff: Roster, member: Size) -> List<Shift> fails BadInput {
  require member < staff.members.size
  claim if @shifts.is_empty() { succeeds and result.is_empty() }
  claim if succeeds and @dates() is some(dates) {
    result == staff.rulebook(member, dates).trim(@shifts)
  }

  dates = @dates() else return []
  rules = staff.rulebook(member, dates)
  prove every shift in @shifts { rules.period.contains(shift.span) }  // So it never panics below.
  rules.trim(@shifts) catch _ { panic("the rulebook is for these shifts' dates") }
}

pub fn Timesheet.plan(self, staff: Roster, member: Size, from: Date, shortest: Shortest) -> Plan
    fails BadInput {
  require member < staff.members.size
  claim if @shifts.is_empty() {
    succeeds and result.copies.is_empty() and result.turns.is_empty()
  }

  claim if succeeds and @dates() is some(dates) {
    result == staff.rulebook(member, dates).plan(@shifts, @employers, from, shortest)
  }

  dates = @dates() else return Plan { copies: [], turns: [] }
  rules = staff.rulebook(member, dates)
  prove every shift in @shifts { rules.period.contains(shift.span) }  // So it never panics below.
  rules.plan(@shifts, @employers, from, shortest) catch _ {
    panic("the rulebook is for these shifts' dates")
  }
}

// What to keep of a shift that can't stay as it is. If that's nothing, the shift is dropped, unless
// it's a copy, whose minutes belong to the shift that it repeats.
pub data Suggestion { id: Size, keep: List<Span>, minutes_cut: Int, is_copy: Bool }

// Returns a suggestion for each shift that the trim changed, in order of time.
pub fn Timesheet.suggestions(self, trimmed: [Shift]) -> List<Suggestion> {
  is_copy = copies.find(@shifts, @employers)
  var all = @shifts.map(shift => Suggestion {
    id: shift.id,
    keep: [],
    minutes_cut: shift.span.minutes(),
    is_copy: is_copy[shift.id],
  })

  for part in trimmed {
    all[part.id].keep.push(part.span)
    all[part.id].minutes_cut -= part.span.minutes()
  }

  all.retain(suggestion => suggestion.minutes_cut > 0)
  all.sort_by(suggestion => @shifts[suggestion.id].span.start)
  all
}

// Returns an empty timesheet for each of the roster's members, in the same order.
pub fn blank_sheets(staff: Roster) -> List<Timesheet> {
  claim result.size == staff.members.size and every sheet in result { sheet.bookings().is_empty() }

  List.filled(staff.members.size, Timesheet {})
}

// What a row says of a shift, and what a timesheet has to keep of it.
pub spec data Booking { employer: Text, first_minute: Int, minutes: Int }

pub spec fn Timesheet.bookings(self) -> [Booking] {
  range_list(0, @shifts.size).map(id => Booking {
    employer: @employers[id],
    first_minute: @shifts[id].span.start,
    minutes: @shifts[id].span.end - @shifts[id].span.start,
  })
}

pub spec fn bookings_for(member: Member, rows: [Row]) -> [Booking] {
  rows.filter(row => member.is_named(row.teen)).map(row => Booking {
    employer: row.employer,
    first_minute: row.first_minute(),
    minutes: row.minutes(),
  })
}

// Every row names a member, and each timesheet has gained the rows with its member's name, in
// order.
pub spec fn have_gained(
  sheets: [Timesheet],
  before: [Timesheet],
  staff: Roster,
  rows: [Row],
) -> Bool {
  sheets.size == before.size == staff.members.size
    and (every row in rows {
      any member in staff.members { member.is_named(row.teen) }
    })
    and every i, member in staff.members {
      sheets[i].bookings() == before[i].bookings() + bookings_for(member, rows)
    }
}

// Adds a file's rows to the timesheets, and returns how many there were. A row for an unknown name
// is refused, since skipping it would leave its minutes out.
pub fn add_csv(edit sheets: List<Timesheet>, staff: Roster, file_name: Str, text: Str) -> Int
    fails BadInput {
  require sheets.size == staff.members.size
  claim if succeeds {
    rows_in(text).size + blank_count(text, row_count(text)) == row_count(text)
  }

  claim if succeeds { have_gained(sheets, old sheets, staff, rows_in(text)) }
  claim if succeeds { result == rows_in(text).size }

  refuse_line_breaks(text)
  file = Frozen.of("{file_name}")
  {
    var reader = open(text), added = 0
    spec var count = 0
    while reader.next() {
      invariant count >= 0 and identical(reader_after(text, count), some(reader))
      invariant first_rows(text, count).size + blank_count(text, count) == count
      invariant added == first_rows(text, count).size
      invariant count + csv.table_of(reader.remaining(), ',').size == row_count(text)
      invariant reader.separator_byte() == ',' and not reader.is_exact()
      invariant have_gained(sheets, old sheets, staff, first_rows(text, count))

      // A spreadsheet saves an empty row as a line of commas.
      if not reader.row.all(cell => cell.is_blank()) {
        row = current_row(reader)
        spec before = sheets
        add_row(edit sheets, staff, row, Source {
          file,
          line: reader.line,
          date: row.date,
        }) catch e {
          fail BadInput { message: "line {reader.line}: {e.message}" }
        }

        added += 1
        proof gains_add_up(old sheets, before, sheets, staff, first_rows(text, count), [row])
        prove first_rows(text, count + 1) == first_rows(text, count) + [row]
      }

      spec count += 1
    }

    added
  } catch e {
    fail match e {
      BadInput(mistake) => mistake
      csv.ParseError(mistake) => BadInput { message: "{mistake}" }
      csv.RecordError(mistake) => BadInput { message: "{mistake}" }
    }
  }
}

// Returns a reader that has just read the headings.
fn open(text: Str) -> csv.Reader {
  claim if succeeds { result.separator_byte() == ',' and not result.is_exact() }
  claim if succeeds {
    csv.table_of(result.remaining(), ',').size == row_count(text)
  }

  var reader = csv.named_reader(text, ',')
  proof csv.table_splits_at_first_record(reader.names, csv.without_bom(text, true), ',')
  reader.rename_columns(name => name.trim().lower_ascii())
  for column in headings {
    if not reader.names.has(column) {
      fail BadInput { message: "there's no column named {column}" }
    }
  }

  reader
}

// A row is one line. CSV lets a quoted cell have several, but then two stray quotes, such as ditto
// marks, would make one cell of the shifts between them.
fn refuse_line_breaks(text: Str) fails BadInput {
  for index, line in text.lines() {
    if has_broken_cell(line) {
      mistake = `a row has to be one line, but a cell has a line break or a " that isn't closed`
      fail BadInput { message: "line {index + 1}: {mistake}" }
    }
  }
}

// A line that's wrong in another way is left for the reader, which says how.
fn has_broken_cell(line: Str) -> Bool {
  has_break = line.chars.any(cells.is_line_break)
  if has_break or line.has('"') {
    _ = csv.rows(line, ',') catch e { return e.kind is :unclosed_quote }
  }

  has_break
}

fn current_row(reader: csv.Reader) -> Row {
  Times { date, start, end } = reader.decode<Times>(cells.date_and_time_options)
  Row { teen: name_in(reader, "teen"), employer: name_in(reader, "employer"), date, start, end }
}

fn name_in(reader: csv.Reader, column: Str) -> Text {
  cells.read_name(reader.get(column) else panic("the reader refuses a row that lacks a cell"))
}

// How many rows the text has below its headings, by the csv package's definition of the format.
pub spec fn row_count(text: Str) -> Int {
  max(0, csv.table_of(csv.without_bom(text, true), ',').size - 1)
}

// Those of them that aren't blank, each as `current_row` decodes it.
pub spec fn rows_in(text: Str) -> [Row] { first_rows(text, row_count(text)) }

fn add_row(edit sheets: List<Timesheet>, staff: Roster, row: Row, take source: Source)
    fails BadInput {
  require sheets.size == staff.members.size
  claim if succeeds { have_gained(sheets, old sheets, staff, [row]) }

  span = row.span()
  edit sheet = sheets[staff.find(row.teen)]
  sheet.shifts.push(Shift { id: sheet.shifts.size, span })
  sheet.employers.push(row.employer)
  sheet.sources.push(source)
}

// Writes what each member keeps of their shifts, in the form that `add_csv` reads.
pub fn schedule_csv(
  staff: Roster,
  members: [Size],
  sheets: [Timesheet],
  employer: Employer?,
  kept_by: fn(Size) -> List<Shift> fails BadInput,
) -> Text fails BadInput {
  claim before write_shift(_, _, written, _) { may_show(employer, written) }

  var out = cells.Writer(headings)
  for member in members {
    teen = cells.from_setup(staff.members[member].name)
    sheet = sheets[member]
    for part in kept_by(member) {
      if not sheet.is_for(part.id, employer) { continue }
      write_shift(edit out, teen, sheet.employers[part.id], part.span)
    }
  }

  out.take_text()
}

fn write_shift(edit out: cells.Writer, teen: Str, employer: Str, span: Span) {
  date = clock.date_of(span.start)
  start = clock.time_on(date, span.start)
  end = clock.time_on(date, span.end)
  out.write_row([teen, employer, "{date}", "{start}", "{end}"])
}
