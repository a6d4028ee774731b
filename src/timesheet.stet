// One teenager's shifts for all their employers, and the rows that they came from.
import time { Date }
import ./calendar { Dates }
import ./clock { Span }
import ./law { Law }
import ./limits { Teen }
import ./roster { BadInput, Roster }
import ./timeline { Shift }

// Where staff can find a shift's row, and the date that's written there.
pub data Source { file: Frozen<Text>, line: Size, date: Date }

// One teenager's shifts. A shift's id is its position in each of these lists.
pub type Timesheet {
  pub readonly shifts: List<Shift> = [],
  pub readonly employers: List<Text> = [],
  sources: List<Source> = [],
}
  claim @employers.size == @shifts.size and every i, shift in @shifts { shift.id == i }
  claim @sources.size == @shifts.size
  claim every shift in @shifts {
    clock.first_midnight <= shift.span.start and shift.span.end <= clock.last_midnight
  }

pub fn Timesheet.add(edit self, span: Span, employer: Str, take source: Source) {
  proved require clock.first_midnight <= span.start and span.end <= clock.last_midnight

  @shifts.push(Shift { id: @shifts.size, span })
  @employers.push(employer)
  @sources.push(source)
}

// Returns the dates from the first minute of work to the last, or none if there are no shifts.
pub fn Timesheet.dates(self) -> Dates? {
  claim (result is none) == @shifts.is_empty()
  claim if result is some(dates) {
    every shift in @shifts {
      clock.midnight(dates.first) <= shift.span.start
        and shift.span.end <= clock.whole_day(dates.last).end
    }
  }

  start = try @shifts.map(shift => shift.span.start).min()
  end = try @shifts.map(shift => shift.span.end).max()
  Dates { first: clock.date_of(start), last: clock.date_of(end - 1) }
}

// Returns the date on which a shift starts.
pub fn Timesheet.date_of(self, id: Size) -> Date { clock.date_of(@shifts[id].span.start) }

pub fn Timesheet.mistake_in(self, id: Size, message: Str) -> BadInput {
  source = @sources[id]
  BadInput { message: "{source.file.value}: line {source.line}: {message}" }
}

// Whether the limits are known for every date on which there's work.
pub spec fn Timesheet.is_covered(self, local: Law, teen: Teen) -> Bool {
  every shift in @shifts {
    every date: Date {
      if shift.span.overlaps(clock.whole_day(date)) { limits.is_known(local, teen, date) }
    }
  }
}

// The same of the dates between the shifts too, which a rulebook for them needs.
pub spec fn Timesheet.is_covered_throughout(self, local: Law, teen: Teen) -> Bool {
  if @dates() is some(dates) {
    every date: Date {
      if dates.has(date) { limits.is_known(local, teen, date) }
    }
  }
}

// A shift that the calendar doesn't cover most likely has a mistyped year, so its minutes would be
// missing from the day on which it's really worked.
pub fn Timesheet.refuse_uncovered(self, staff: Roster, member: Size) fails BadInput {
  require member < staff.members.size
  claim succeeds == @is_covered(staff.law, staff.members[member].teen)
  claim if succeeds {
    @is_covered_throughout(staff.law, staff.members[member].teen)
  }

  dates = @dates() else return
  who = staff.members[member]
  for date in [dates.first, dates.last] {
    _ = limits.limits_on(staff.law, who.teen, date) catch e {
      id = @shifts.find_where(shift => shift.span.overlaps(clock.whole_day(date)))
        else panic("there's work on the first date and on the last")
      fail @mistake_in(id, "{who.name}'s shift on {@sources[id].date} can't be checked: {e}")
    }
  }

  prove every date: Date {
    if dates.first.day_number() <= date.day_number() <= dates.last.day_number() {
      limits.is_known(staff.law, who.teen, date)
    }
  } by {
    limits.known_between(staff.law, who.teen, dates.first, date, dates.last)
  }
}

// Returns an empty timesheet for each of the roster's members, in the same order.
pub fn blank_sheets(staff: Roster) -> List<Timesheet> {
  claim result.size == staff.members.size and every sheet in result { sheet.bookings().is_empty() }

  List.filled(staff.members.size, Timesheet {})
}

// What a row says of a shift, and what a timesheet has to keep of it.
pub spec data Booking { employer: Text, first_minute: Int, minutes: Int }

pub spec fn Timesheet.bookings(self) -> [Booking] {
  range_list(0, @shifts.size).map(id => Booking {
    employer: @employers[id],
    first_minute: @shifts[id].span.start,
    minutes: @shifts[id].span.end - @shifts[id].span.start,
  })
}
