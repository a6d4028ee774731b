// The command that drives the library. This is the only module that reads files or prints.
import cli
import io
import system
import time { Date }
import ./calendar { Dates }
import ./employers { Employer, is_listed }
import ./names
import ./plan { Plan, Shortest }
import ./report
import ./roster { BadInput, Roster }
import ./schedule
import ./shift_file { have_gained, rows_in }
import ./timesheet { Timesheet }

// Checks teenagers' shifts, across all their jobs, against limits that protect their schooling.
// For a list to send to one employer, add --employer NAME to check, trim or plan.
data Options {
  teen: Text?,  // only report on this teenager
  command: Command,
}

type Command =
  | limits(setup: cli.File, Period)                 // show the limits that govern each date
  | check(setup: cli.File, shifts: Files, Check)    // mark the parts of shifts that break a limit
  | trim(setup: cli.File, shifts: Files, Trim)      // suggest shorter shifts that break none
  | plan(setup: cli.File, shifts: Files, Planning)  // plan the days ahead, school first
  | room(setup: cli.File, shifts: Files, Period)    // show how much more work each day could hold

type Files = List<cli.File> where it.size > 0

data Period {
  from: Date,  // the first date
  to: Date,    // the last date
} where from <= to, "--from is after --to"

data Check {
  employer: Text?,  // only report on this employer's shifts
}

data Trim {
  employer: Text?,  // only report on this employer's shifts
  csv: Bool,        // print the whole schedule, with every trim accepted
}

data Planning {
  from: Date,                                  // the first date whose shifts can still change
  shortest: Shortest = plan.default_shortest,  // the least that a shift may be cut to
  employer: Text?,                             // only report on this employer's shifts
  csv: Bool,                                   // print the whole schedule, with the plan accepted
}

Options is cli.Cli { teen as "--teen NAME", command as "COMMAND" }
Period is cli.Cli { from as "--from DATE", to as "--to DATE" }
Check is cli.Cli { employer as "--employer NAME" }
Trim is cli.Cli { employer as "--employer NAME" }

Planning is cli.Cli {
  from as "--from DATE", shortest as "--shortest H:MM", employer as "--employer NAME"
}

fn Period.dates(self) -> Dates { Dates { first: @from, last: @to } }

fn read_text(file: cli.File) -> Text fails BadInput {
  claim if succeeds {
    any io.read_text(path, _) returned text { path == file.path() and text == result }
  }

  io.read_text(file.path()) catch e { fail BadInput { message: "{e.unquoted()}" } }
}

fn read_roster(file: cli.File) -> Roster fails BadInput {
  text = read_text(file)
  Roster.parse(text) catch e { fail BadInput { message: "{file}: {e.message}" } }
}

spec fn rows_read() -> [shift_file.Row] {
  read_text.calls.flat_map(call => if call.result is some(text) { rows_in(text) } else { [] })
}

// If two files had the same text, it held no shifts.
spec fn no_shift_is_read_twice() -> Bool {
  every j, later in read_text.calls {
    every i in 0..j {
      if later.result is some(text) and read_text.calls[i].result == text {
        rows_in(text).is_empty()
      }
    }
  }
}

// `members` are the teenagers to report on, whose calendars have to cover their shifts.
fn read_sheets(staff: Roster, members: [Size], files: [cli.File]) -> List<Timesheet>
    fails BadInput {
  // Each file is read once, and the timesheets have all their rows and nothing else.
  claim before read_text(file) { files.get(read_text.calls.size) == file }
  claim if succeeds { read_text.calls.size == files.size }
  claim if succeeds {
    have_gained(result, timesheet.blank_sheets(staff), staff, rows_read())
  }

  claim if succeeds { no_shift_is_read_twice() }
  claim if succeeds {
    every member in members {
      if result.get(member) is some(sheet) and staff.members.get(member) is some(who) {
        sheet.is_covered(staff.law, who.teen)
      }
    }
  }

  var sheets = timesheet.blank_sheets(staff), file_with = Map<Text, Text>()
  spec blank = sheets
  for file in files {
    invariant have_gained(sheets, blank, staff, rows_read())
    invariant no_shift_is_read_twice()
    invariant every call in read_text.calls {
      if call.result is some(text) { rows_in(text).is_empty() or file_with.has(text) }
    }

    spec before = sheets
    spec earlier = rows_read()
    text = read_text(file)
    if file_with.get(text) is some(first) {
      fail BadInput {
        message: "{first} and {file} have exactly the same text: give just one of them",
      }
    }

    added = shift_file.add_csv(edit sheets, staff, "{file}", text) catch e {
      fail BadInput { message: "{file}: {e.message}" }
    }

    proof shift_file.gains_add_up(blank, before, sheets, staff, earlier, rows_in(text))

    // If these shifts came again, staff would be told to delete what may be their only rows.
    if added > 0 { file_with[text] = "{file}" }
  }

  for member in members { sheets[member].refuse_uncovered(staff, member) }
  sheets
}

fn chosen(staff: Roster, name: Text?) -> List<Size> fails BadInput {
  if name is some(only) { [staff.find(only)] } else { List.filled_by(staff.members.size, i => i) }
}

fn chosen_employer(sheets: [Timesheet], name: Text?) -> Employer? fails BadInput {
  Employer.find(sheets, try name)
}

data Answer { output: Text, exit_code: u8 = 0 }

// Whether a worked shift in this employer's list breaks a rule.
fn has_violation(found: Plan, sheet: Timesheet, employer: Employer?) -> Bool {
  claim if employer is none { result == found.has_violation() }

  found.turns.any(turn => {
    turn.is_worked and not turn.why.is_empty() and is_listed(sheet, turn.shift.id, employer)
  })
}

fn answer_plan(staff: Roster, members: [Size], sheets: [Timesheet], planning: Planning) -> Answer
    fails BadInput {
  employer = chosen_employer(sheets, planning.employer)
  var plans = Map<Size, Plan>()
  for member in members {
    plans[member] = sheets[member].plan(staff, member, planning.from, planning.shortest)
  }

  output = if planning.csv {
    schedule.to_csv(staff, members, sheets, employer, member => plans[member].schedule())
  } else {
    report.plans_table(staff, sheets, plans, employer) else "Nothing to change.\n"
  }

  is_broken = plans.any((member, found) => has_violation(found, sheets[member], employer))
  Answer { output, exit_code: if is_broken { 1 } else { 0 } }
}

// Whether the command line lets a row with this employer be printed.
spec fn Command.may_show(self, written: Str) -> Bool {
  asked = match self {
    :check(_, _, check) => check.employer
    :trim(_, _, trim) => trim.employer
    :plan(_, _, planning) => planning.employer
    :limits(_, _) | :room(_, _, _) => none
  }

  if asked is some(name) { names.key(written) == names.key(name) } else { true }
}

fn run(options: Options) -> Answer fails BadInput {
  // No row of a table or a schedule is made from another employer's shift.
  claim before report.shift_columns(_, sheet, id) {
    if sheet.employers.get(id) is some(written) { options.command.may_show(written) }
  }

  claim before schedule.write_shift(_, _, written, _) { options.command.may_show(written) }

  match options.command {
    :limits(setup, period) => {
      staff = read_roster(setup)
      Answer { output: report.limits_table(staff, chosen(staff, options.teen), period.dates()) }
    }
    :check(setup, files, check) => {
      staff = read_roster(setup)
      members = chosen(staff, options.teen)
      sheets = read_sheets(staff, members, files)
      employer = chosen_employer(sheets, check.employer)
      output = report.violations_table(staff, members, sheets, employer)
        else return Answer { output: "No violations.\n" }
      Answer { output, exit_code: 1 }
    }
    :trim(setup, files, trim) => {
      staff = read_roster(setup)
      members = chosen(staff, options.teen)
      sheets = read_sheets(staff, members, files)
      employer = chosen_employer(sheets, trim.employer)
      if trim.csv {
        return Answer {
          output: schedule.to_csv(
            staff,
            members,
            sheets,
            employer,
            member => sheets[member].trim(staff, member),
          ),
        }
      }

      Answer {
        output: report.trims_table(staff, members, sheets, employer) else "Nothing to trim.\n",
      }
    }
    :plan(setup, files, planning) => {
      staff = read_roster(setup)
      members = chosen(staff, options.teen)
      answer_plan(staff, members, read_sheets(staff, members, files), planning)
    }
    :room(setup, files, period) => {
      staff = read_roster(setup)
      members = chosen(staff, options.teen)
      Answer {
        output: report.room_table(
          staff,
          members,
          read_sheets(staff, members, files),
          period.dates(),
        ),
      }
    }
  }
}

fn main() -> u8 {
  options = cli.read<Options>("teen-hours", reject_repeats: true) catch e { return cli.report(e) }
  answer = run(options) catch e {
    return io.report(2, "teen-hours: {system.unquoted_line(e.message)}")
  }

  io.with_stdout(add => add(answer.output)) catch e {
    return io.report(3, "teen-hours: the output is incomplete: {e}")
  }

  answer.exit_code
}
