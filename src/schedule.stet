// Writes the schedule that --csv prints, in the form that shift_file.stet reads.
import ./cells
import ./clock { Span }
import ./plan { Plan }
import ./scope { Worker }
import ./shift_file
import ./timeline { Shift }

// Returns the workers' shifts, with every trim accepted.
pub fn trims_csv(workers: [Worker]) -> Text {
  claim before write_shift(_, _, written, _) { scope.may_show(workers, written) }

  var out = cells.Writer(shift_file.headings)
  for worker in workers { write_shifts(edit out, worker, worker.trimmed()) }
  out.take_text()
}

// Returns the worked shifts, and all that the plans keep.
pub fn plans_csv(workers: [Worker], plans: [Plan]) -> Text {
  proved require scope.are_plans_for(plans, workers)
  claim before write_shift(_, _, written, _) { scope.may_show(workers, written) }

  var out = cells.Writer(shift_file.headings)
  for at, worker in workers { write_shifts(edit out, worker, plans[at].schedule()) }
  out.take_text()
}

fn write_shifts(edit out: cells.Writer, worker: Worker, kept: [Shift]) {
  proved require every part in kept { worker.may_list(part.id) }
  claim before write_shift(_, _, written, _) { worker.may_show(written) }

  teen = cells.from_setup(worker.name())
  for part in kept {
    write_shift(edit out, teen, worker.sheet.employers[part.id], part.span)
  }
}

fn write_shift(edit out: cells.Writer, teen: Str, employer: Str, span: Span) {
  date = clock.date_of(span.start)
  start = clock.time_on(date, span.start)
  end = clock.time_on(date, span.end)
  out.write_row([teen, employer, "{date}", "{start}", "{end}"])
}
