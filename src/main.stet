// The command that drives the library. This is the only module that reads files or prints.
import cli
import io
import system
import time { Date }
import ./calendar { Dates }
import ./names
import ./plan { Shortest }
import ./report
import ./roster { BadInput, Roster }
import ./schedule
import ./scope { Worker }
import ./shift_file { have_gained, rows_in }
import ./timesheet { Timesheet }

// Checks teenagers' shifts, across all their jobs, against limits that protect their schooling.
// For a list to send to one employer, add --employer NAME to check, trim or plan.
data Options {
  teen: Text?,  // only report on this teenager
  command: Command,
}

type Command =
  | limits(setup: cli.File, Period)                 // show the limits that govern each date
  | check(setup: cli.File, shifts: Files, Check)    // mark the parts of shifts that break a limit
  | trim(setup: cli.File, shifts: Files, Trim)      // suggest shorter shifts that break none
  | plan(setup: cli.File, shifts: Files, Planning)  // plan the days ahead, school first
  | room(setup: cli.File, shifts: Files, Period)    // show how much more work each day could hold

type Files = List<cli.File> where it.size > 0

data Period {
  from: Date,  // the first date
  to: Date,    // the last date
} where from <= to, "--from is after --to"

data Check {
  employer: Text?,  // only report on this employer's shifts
}

data Trim {
  employer: Text?,  // only report on this employer's shifts
  csv: Bool,        // print the whole schedule, with every trim accepted
}

data Planning {
  from: Date,                                  // the first date whose shifts can still change
  shortest: Shortest = plan.default_shortest,  // the least that a shift may be cut to
  employer: Text?,                             // only report on this employer's shifts
  csv: Bool,                                   // print the whole schedule, with the plan accepted
}

Options is cli.Cli { teen as "--teen NAME", command as "COMMAND" }
Period is cli.Cli { from as "--from DATE", to as "--to DATE" }
Check is cli.Cli { employer as "--employer NAME" }
Trim is cli.Cli { employer as "--employer NAME" }

Planning is cli.Cli {
  from as "--from DATE", shortest as "--shortest H:MM", employer as "--employer NAME"
}

fn Period.dates(self) -> Dates { Dates { first: @from, last: @to } }

// Returns the setup, and the files of shifts.
fn Command.files(self) -> (cli.File, List<cli.File>) {
  match self {
    :limits(setup, _) => (setup, [])
    :check(setup, shifts, _)
      | :trim(setup, shifts, _)
      | :plan(setup, shifts, _)
      | :room(setup, shifts, _) => (setup, shifts)
  }
}

fn Command.employer(self) -> Text? {
  match self {
    :check(_, _, check) => check.employer
    :trim(_, _, trim) => trim.employer
    :plan(_, _, planning) => planning.employer
    :limits(_, _) | :room(_, _, _) => none
  }
}

fn read_text(file: cli.File) -> Text fails BadInput {
  claim if succeeds {
    any io.read_text(path, _) returned text { path == file.path() and text == result }
  }

  io.read_text(file.path()) catch e { fail BadInput { message: "{e.unquoted()}" } }
}

fn read_roster(file: cli.File) -> Roster fails BadInput {
  text = read_text(file)
  Roster.parse(text) catch e { fail BadInput { message: "{file}: {e.message}" } }
}

spec fn rows_read() -> [shift_file.Row] {
  read_text.calls.flat_map(call => if call.result is some(text) { rows_in(text) } else { [] })
}

// If two files had the same text, it held no shifts.
spec fn no_shift_is_read_twice() -> Bool {
  every j, later in read_text.calls {
    every i in 0..j {
      if later.result is some(text) and read_text.calls[i].result == text {
        rows_in(text).is_empty()
      }
    }
  }
}

// Returns a timesheet for everyone on the roster.
fn read_sheets(staff: Roster, files: [cli.File]) -> List<Timesheet> fails BadInput {
  // Each file is read once, and the timesheets have all their rows and nothing else.
  claim before read_text(file) { files.get(read_text.calls.size) == file }
  claim if succeeds { read_text.calls.size == files.size }
  claim if succeeds {
    have_gained(result, timesheet.blank_sheets(staff), staff, rows_read())
  }

  claim if succeeds { no_shift_is_read_twice() }

  var sheets = timesheet.blank_sheets(staff), file_with = Map<Text, Text>()
  spec blank = sheets
  for file in files {
    invariant have_gained(sheets, blank, staff, rows_read())
    invariant no_shift_is_read_twice()
    invariant every call in read_text.calls {
      if call.result is some(text) { rows_in(text).is_empty() or file_with.has(text) }
    }

    spec before = sheets
    spec earlier = rows_read()
    text = read_text(file)
    if file_with.get(text) is some(first) {
      fail BadInput {
        message: "{first} and {file} have exactly the same text: give just one of them",
      }
    }

    added = shift_file.add_csv(edit sheets, staff, "{file}", text) catch e {
      fail BadInput { message: "{file}: {e.message}" }
    }

    proof shift_file.gains_add_up(blank, before, sheets, staff, earlier, rows_in(text))

    // If these shifts came again, staff would be told to delete what may be their only rows.
    if added > 0 { file_with[text] = "{file}" }
  }

  sheets
}

fn chosen(staff: Roster, name: Text?) -> List<Size> fails BadInput {
  if name is some(only) { [staff.find(only)] } else { List.filled_by(staff.members.size, i => i) }
}

data Answer { output: Text, exit_code: u8 = 0 }

fn answer_check(workers: [Worker]) -> Answer {
  output = report.violations_table(workers) else return Answer { output: "No violations.\n" }
  Answer { output, exit_code: 1 }
}

fn answer_trim(workers: [Worker], trim: Trim) -> Answer {
  output = if trim.csv {
    schedule.trims_csv(workers)
  } else {
    report.trims_table(workers) else "Nothing to trim.\n"
  }

  Answer { output }
}

fn answer_plan(workers: [Worker], planning: Planning) -> Answer {
  plans = scope.plan_each(workers, planning.from, planning.shortest)
  output = if planning.csv {
    schedule.plans_csv(workers, plans)
  } else {
    report.plans_table(workers, plans) else "Nothing to change.\n"
  }

  Answer { output, exit_code: if plans.any(found => found.has_violation()) { 1 } else { 0 } }
}

// Whether the command line lets a row with this employer be printed. This doesn't call
// `Command.employer`, so that a slip there can't change the claim too.
spec fn Command.may_show(self, written: Str) -> Bool {
  asked = match self {
    :check(_, _, check) => check.employer
    :trim(_, _, trim) => trim.employer
    :plan(_, _, planning) => planning.employer
    :limits(_, _) | :room(_, _, _) => none
  }

  if asked is some(name) { names.key(written) == names.key(name) } else { true }
}

fn run(options: Options) -> Answer fails BadInput {
  // No row of a table or a schedule is made from another employer's shift.
  claim before report.shift_columns(worker, id) {
    if worker.sheet.employers.get(id) is some(written) { options.command.may_show(written) }
  }

  claim before schedule.write_shift(_, _, written, _) { options.command.may_show(written) }

  (setup, shifts) = options.command.files()
  staff = read_roster(setup)
  members = chosen(staff, options.teen)
  sheets = read_sheets(staff, shifts)
  workers = scope.choose(staff, members, sheets, options.command.employer())

  match options.command {
    :limits(_, period) => Answer { output: report.limits_table(workers, period.dates()) }
    :check(_, _, _) => answer_check(workers)
    :trim(_, _, trim) => answer_trim(workers, trim)
    :plan(_, _, planning) => answer_plan(workers, planning)
    :room(_, _, period) => Answer { output: report.room_table(workers, period.dates()) }
  }
}

fn main() -> u8 {
  options = cli.read<Options>("teen-hours", reject_repeats: true) catch e { return cli.report(e) }
  answer = run(options) catch e {
    return io.report(2, "teen-hours: {system.unquoted_line(e.message)}")
  }

  io.with_stdout(add => add(answer.output)) catch e {
    return io.report(3, "teen-hours: the output is incomplete: {e}")
  }

  answer.exit_code
}
