// What a report covers: some or all of the teenagers, and one employer or all of them.
//
// The command asks the library only through a Worker. Each answer is worked out from all of a
// teenager's shifts, and is then narrowed to the employer's, so a table prints all that it's given.
import time { Date }
import ./calendar { Dates }
import ./employers { Employer, is_listed, may_show }
import ./limits { DayLimits }
import ./plan { Plan, Shortest }
import ./room { Room }
import ./roster { BadInput, Roster }
import ./rulebook { Violation }
import ./suggestions { Suggestion }
import ./timeline { Shift }
import ./timesheet { Timesheet }

// A teenager who is reported on.
pub type Worker {
  staff: read Roster,
  member: Size,
  pub readonly sheet: read Timesheet,
  employer: Employer?,
}
  claim @member < @staff.members.size

// Whether a row whose employer is written this way may be printed.
pub spec fn Worker.may_show(self, written: Str) -> Bool { may_show(@employer, written) }

pub spec fn Worker.may_list(self, id: Size) -> Bool {
  if @sheet.employers.get(id) is some(written) { @may_show(written) }
}

spec fn Worker.may_list_plan(self, found: Plan) -> Bool {
  (every shift in found.copies { @may_list(shift.id) })
    and every turn in found.turns { @may_list(turn.shift.id) }
}

// There's a plan for each worker, in the same order, and it has no other employer's shift.
pub spec fn are_plans_for(plans: [Plan], workers: [Worker]) -> Bool {
  plans.size == workers.size and every at, worker in workers { worker.may_list_plan(plans[at]) }
}

// `members` are positions in the roster, and `sheets` has a timesheet for everyone on it.
pub fn choose(
  staff: Roster,
  members: [Size],
  sheets: [Timesheet],
  employer_name: Text?,
) -> List<Worker> fails BadInput {
  require every member in members { member < staff.members.size }
  claim if succeeds and employer_name is some(name) {
    every worker in result { worker.employer is some(only) and only.is_named(name) }
  }

  employer = employer_name.map(name => Employer.find(sheets, name))
  members.map(member => Worker { staff, member, sheet: sheets[member], employer })
}

pub fn Worker.name(self) -> Str { @staff.members[@member].name }

pub fn Worker.limits(self, dates: Dates) -> List<DayLimits> fails BadInput {
  @staff.rulebook(@member, dates).days
}

// Returns each of the dates with its room.
pub fn Worker.room(self, dates: Dates) -> List<(Date, Room)> fails BadInput {
  rules = @staff.rulebook(@member, dates)
  var rooms = List<(Date, Room)>()
  for i, found in take rules.room(@sheet.shifts) { rooms.push((rules.days[i].date, found)) }
  rooms
}

pub fn Worker.violations(self) -> List<Violation> fails BadInput {
  claim if succeeds {
    every violation in result { @may_list(violation.part.id) }
  }

  @narrow(@sheet.check(@staff, @member), violation => violation.part.id)
}

// Returns the shifts with every trim accepted.
pub fn Worker.trimmed(self) -> List<Shift> fails BadInput {
  claim if succeeds {
    every part in result { @may_list(part.id) }
  }

  @narrow(@sheet.trim(@staff, @member), part => part.id)
}

pub fn Worker.suggestions(self) -> List<Suggestion> fails BadInput {
  claim if succeeds {
    every suggestion in result { @may_list(suggestion.id) }
  }

  @narrow(suggestions.from_trim(@sheet, @sheet.trim(@staff, @member)), suggestion => suggestion.id)
}

pub fn Worker.plan(self, from: Date, shortest: Shortest) -> Plan fails BadInput {
  claim if succeeds { @may_list_plan(result) }

  Plan { copies, turns } = take @sheet.plan(@staff, @member, from, shortest)
  Plan { copies: @narrow(copies, shift => shift.id), turns: @narrow(turns, turn => turn.shift.id) }
}

// Leaves out the parts of an answer that are about another employer's shifts.
fn Worker.narrow<T>(self, take answer: List<T>, id_of: fn(T) -> Size) -> List<T> {
  answer.retain(item => is_listed(@sheet, id_of(item), @employer))
  answer
}
