// What a report covers: some or all of the teenagers, and one employer or all of them.
//
// The command asks the library only through a Worker. Each answer is worked out from all of a
// teenager's shifts, and is then narrowed to the employer's, so a table prints all that it's given.
import time { Date }
import ./calendar { Dates }
import ./employers { Employer }
import ./limits { DayLimits }
import ./plan { Plan, Shortest }
import ./room { Room }
import ./roster { BadInput, Roster }
import ./rulebook { OutsidePeriod, Rulebook, Violation }
import ./suggestions { Suggestion }
import ./timeline { Shift }
import ./timesheet { Timesheet }

// A teenager who is reported on, and whose calendar is known to cover all their shifts.
pub type Worker {
  staff: read Roster,
  member: Size,
  pub readonly sheet: read Timesheet,
  employer: Employer?,
}
  claim @member < @staff.members.size
  claim @sheet.is_covered(@staff.law, @staff.members[@member].teen)
  claim @sheet.is_covered_throughout(@staff.law, @staff.members[@member].teen)

// Whether a row whose employer is written this way may be printed.
pub spec fn Worker.may_show(self, written: Str) -> Bool {
  if @employer is some(only) { only.is_named(written) }
}

pub spec fn may_show(workers: [Worker], written: Str) -> Bool {
  any worker in workers { worker.may_show(written) }
}

pub spec fn Worker.may_list(self, id: Size) -> Bool {
  if @sheet.employers.get(id) is some(written) { @may_show(written) }
}

spec fn Worker.may_list_plan(self, found: Plan) -> Bool {
  (every shift in found.copies { @may_list(shift.id) })
    and every turn in found.turns { @may_list(turn.shift.id) }
}

// There's a plan for each worker, in the same order, and it has no other employer's shift.
pub spec fn are_plans_for(plans: [Plan], workers: [Worker]) -> Bool {
  plans.size == workers.size and every at, worker in workers { worker.may_list_plan(plans[at]) }
}

// `members` are positions in the roster, and `sheets` has a timesheet for everyone on it. This is
// the only place where a shift is refused for a date that its calendar doesn't cover.
pub fn choose(
  staff: Roster,
  members: [Size],
  sheets: [Timesheet],
  employer_name: Text?,
) -> List<Worker> fails BadInput {
  require every member in members { member < staff.members.size }
  claim if succeeds { result.map(worker => worker.member) == members }
  claim if succeeds {
    every worker in result {
      identical(worker.staff, staff) and identical(sheets.get(worker.member), some(worker.sheet))
    }
  }

  claim if succeeds and employer_name is some(name) {
    every worker in result { worker.employer is some(only) and only.is_named(name) }
  }

  for member in members { sheets[member].refuse_uncovered(staff, member) }
  employer = employer_name.map(name => Employer.find(sheets, name))
  members.map(member => Worker { staff, member, sheet: sheets[member], employer })
}

pub fn Worker.name(self) -> Str { @staff.members[@member].name }

pub fn Worker.limits(self, dates: Dates) -> List<DayLimits> fails BadInput {
  @staff.rulebook(@member, dates).days
}

// Returns the room on each of the dates, in order.
pub fn Worker.room(self, dates: Dates) -> List<Room> fails BadInput {
  @staff.rulebook(@member, dates).room(@sheet.shifts)
}

pub fn Worker.violations(self) -> List<Violation> {
  claim if @sheet.dates() is some(dates) {
    result
      == @staff.rulebook(@member, dates).check(@sheet.shifts).filter(it => @may_list(it.part.id))
  } else {
    result.is_empty()
  }

  found = @ask(rules => rules.check(@sheet.shifts)) else return []
  @narrow(found, violation => violation.part.id)
}

// Returns the shifts with every trim accepted.
pub fn Worker.trimmed(self) -> List<Shift> {
  claim if @sheet.dates() is some(dates) {
    result == @staff.rulebook(@member, dates).trim(@sheet.shifts).filter(it => @may_list(it.id))
  } else {
    result.is_empty()
  }

  kept = @ask(rules => rules.trim(@sheet.shifts)) else return []
  @narrow(kept, part => part.id)
}

pub fn Worker.suggestions(self) -> List<Suggestion> {
  claim every suggestion in result { @may_list(suggestion.id) }

  kept = @ask(rules => rules.trim(@sheet.shifts)) else return []
  @narrow(suggestions.from_trim(@sheet, kept), suggestion => suggestion.id)
}

pub fn plan_each(workers: [Worker], from: Date, shortest: Shortest) -> List<Plan> {
  claim are_plans_for(result, workers)

  workers.map(worker => worker.plan(from, shortest))
}

fn Worker.plan(self, from: Date, shortest: Shortest) -> Plan {
  claim @may_list_plan(result)
  claim if @sheet.dates() is some(dates) {
    @staff.rulebook(@member, dates)
        .plan(@sheet.shifts, @sheet.employers, from, shortest) returns whole
      and result.copies == whole.copies.filter(it => @may_list(it.id))
      and result.turns == whole.turns.filter(it => @may_list(it.shift.id))
  } else {
    result.copies.is_empty() and result.turns.is_empty()
  }

  found = @ask(rules => rules.plan(@sheet.shifts, @sheet.employers, from, shortest))
    else return Plan { copies: [], turns: [] }
  Plan { copies, turns } = take found
  Plan { copies: @narrow(copies, shift => shift.id), turns: @narrow(turns, turn => turn.shift.id) }
}

// Puts a question about the shifts to a rulebook for their dates. Returns none if there's no shift.
fn Worker.ask<T: Owned>(self, question: fn(Rulebook) -> T fails OutsidePeriod) -> T? {
  claim if @sheet.dates() is some(dates) {
    result is some(answer) and identical(answer, question(@staff.rulebook(@member, dates)))
  } else {
    result is none
  }

  dates = try @sheet.dates()
  rules = @staff.rulebook(@member, dates) catch _ {
    prove false  // So it never panics here.
    panic("`choose` refused any shift that isn't covered")
  }

  // So it never panics below.
  prove every shift in @sheet.shifts { rules.period.contains(shift.span) }
  question(rules) catch _ { panic("the rulebook is for these shifts' dates") }
}

// Leaves out the parts of an answer that are about another employer's shifts.
fn Worker.narrow<T: Equal>(self, take answer: List<T>, id_of: fn(T) -> Size) -> List<T> {
  claim result == (old answer).filter(item => @may_list(id_of(item)))

  answer.retain(item => @is_listed(id_of(item)))
  answer
}

fn Worker.is_listed(self, id: Size) -> Bool {
  claim result == @may_list(id)

  if @employer is some(only) { only.matches(@sheet.employers[id]) } else { true }
}
