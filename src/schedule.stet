// Writes the schedule that --csv prints, in the form that shift_file.stet reads.
import ./cells
import ./clock { Span }
import ./employers { Employer, is_listed, may_show }
import ./roster { BadInput, Roster }
import ./shift_file
import ./timeline { Shift }
import ./timesheet { Timesheet }

// Writes what each member keeps of their shifts.
pub fn to_csv(
  staff: Roster,
  members: [Size],
  sheets: [Timesheet],
  employer: Employer?,
  kept_by: fn(Size) -> List<Shift> fails BadInput,
) -> Text fails BadInput {
  claim before write_shift(_, _, written, _) { may_show(employer, written) }

  var out = cells.Writer(shift_file.headings)
  for member in members {
    teen = cells.from_setup(staff.members[member].name)
    sheet = sheets[member]
    for part in kept_by(member) {
      if not is_listed(sheet, part.id, employer) { continue }
      write_shift(edit out, teen, sheet.employers[part.id], part.span)
    }
  }

  out.take_text()
}

fn write_shift(edit out: cells.Writer, teen: Str, employer: Str, span: Span) {
  date = clock.date_of(span.start)
  start = clock.time_on(date, span.start)
  end = clock.time_on(date, span.end)
  out.write_row([teen, employer, "{date}", "{start}", "{end}"])
}
