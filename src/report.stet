// Lays the library's answers out as tables for staff.
import time { Date }
import unicode
import ./calendar { Dates }
import ./caps { Rule }
import ./clock { Span }
import ./employers { Employer, is_listed, may_show }
import ./limits { DayLimits }
import ./plan { Plan, Turn }
import ./roster { Roster }
import ./suggestions
import ./timeline { Shift }
import ./timesheet { Timesheet }

const weekday_names: [Str; 7] = ["Mon", "Tue", "Wed", "Thu", "Fri", "Sat", "Sun"]

const copy_advice = "listed twice: delete this copy"
const drop_advice = "drop the shift"

fn show_date(date: Date) -> Text { "{weekday_names[date.weekday() - 1]} {date}" }

// Times on the following day go on past 24:00, so that they can't be taken for the same morning.
fn show_span(span: Span, date: Date) -> Text {
  "{clock.time_on(date, span.start)}-{clock.time_on(date, span.end)}"
}

fn show_spans(spans: [Span], date: Date, if_none: Str) -> Text {
  if spans.is_empty() { if_none } else { spans.map(span => show_span(span, date)).join(", ") }
}

fn school_column(day: DayLimits) -> Text {
  var kinds = List<Str>()
  if day.is_school_day { kinds.push("day") }
  if day.is_school_night { kinds.push("night") }
  if day.is_school_week { kinds.push("week") }
  if kinds.is_empty() { "-" } else { kinds.join(", ") }
}

fn limit_columns(day: DayLimits) -> List<Text> {
  (some(allowed), some(weekly)) =
    (day.allowed, day.weekly) else return ["0:00", "-", "too young to work"]
  var times = "{allowed.earliest_start}-{allowed.curfew}"
  if allowed.class_hours is some(class) { times.add(", not {class.start}-{class.end}") }
  ["{allowed.daily}", "{weekly}", times]
}

pub fn limits_table(staff: Roster, members: [Size], dates: Dates) -> Text {
  var rows: List<List<Text>> = [["Teen", "Date", "Age", "School", "Daily", "Weekly", "May work"]]
  for member in members {
    name = staff.members[member].name
    for day in staff.rulebook(member, dates).days {
      var row: List<Text> = [name, show_date(day.date), "{day.age}", school_column(day)]
      rows.push(row + limit_columns(day))
    }
  }

  unicode.format_table(rows, [:left, :left, :right, :left, :right, :right])
}

fn reason(rule: Rule) -> Text {
  match rule {
    :overlap => "overlaps another shift"
    :too_young => "too young to work"
    :too_early(earliest) => "at night, before {earliest}"
    :in_class => "during classes"
    :after_curfew(curfew) => "after the {curfew} curfew"
    :over_daily(limit) => "over {limit} in the day"
    :over_weekly(limit) => "over {limit} in the week"
  }
}

fn shift_columns(name: Str, sheet: Timesheet, id: Size) -> List<Text> {
  claim result.size == 4 and sheet.employers.get(id) == result[1]

  date = sheet.date_of(id)
  [name, sheet.employers[id], show_date(date), show_span(sheet.shifts[id].span, date)]
}

spec fn is_in_list(sheet: Timesheet, id: Size, employer: Employer?) -> Bool {
  if sheet.employers.get(id) is some(written) { may_show(employer, written) }
}

// Returns none if there are no violations.
pub fn violations_table(
  staff: Roster,
  members: [Size],
  sheets: [Timesheet],
  employer: Employer?,
) -> Text? {
  claim before shift_columns(_, shown, id) { is_in_list(shown, id, employer) }

  var rows: List<List<Text>> = [["Teen", "Employer", "Date", "Shift", "Part", "Why"]]
  for member in members {
    sheet = sheets[member]
    for violation in sheet.check(staff, member) {
      id = violation.part.id
      if not is_listed(sheet, id, employer) { continue }
      var row = shift_columns(staff.members[member].name, sheet, id)
      row.append([show_span(violation.part.span, sheet.date_of(id)), reason(violation.rule)])
      rows.push(row)
    }
  }

  if rows.size > 1 { unicode.format_table(rows, []) } else { none }
}

fn table_of_cuts(rows: [List<Text>]) -> Text? {
  if rows.size > 1 {
    unicode.format_table(rows, [:left, :left, :left, :left, :right])
  } else {
    none
  }
}

// Returns none if nothing has to be trimmed.
pub fn trims_table(
  staff: Roster,
  members: [Size],
  sheets: [Timesheet],
  employer: Employer?,
) -> Text? {
  claim before shift_columns(_, shown, id) { is_in_list(shown, id, employer) }

  var rows: List<List<Text>> = [["Teen", "Employer", "Date", "Shift", "Cut", "Suggested"]]
  for member in members {
    sheet = sheets[member]
    for suggestion in suggestions.from_trim(sheet, sheet.trim(staff, member)) {
      if not is_listed(sheet, suggestion.id, employer) { continue }
      var row = shift_columns(staff.members[member].name, sheet, suggestion.id)
      row.push(clock.format_hours(suggestion.minutes_cut))
      advice = if suggestion.is_copy { copy_advice } else { drop_advice }
      row.push(show_spans(suggestion.keep, sheet.date_of(suggestion.id), if_none: advice))
      rows.push(row)
    }
  }

  table_of_cuts(rows)
}

// Returns the columns Cut, Suggested and Why.
fn turn_columns(turn: Turn, date: Date) -> List<Text> {
  cut = turn.shift.span.minutes() - (turn.keep?.minutes() else 0)
  suggested: Text = if turn.is_worked {
    "already worked"
  } else if turn.keep is some(stretch) {
    show_span(stretch, date)
  } else {
    drop_advice
  }

  [clock.format_hours(cut), suggested, turn.why.map(reason).join("; ")]
}

// `plans` has the plan of each member to report on. Returns none if there's nothing to list.
pub fn plans_table(
  staff: Roster,
  sheets: [Timesheet],
  plans: Map<Size, Plan>,
  employer: Employer?,
) -> Text? {
  claim before shift_columns(_, shown, id) { is_in_list(shown, id, employer) }

  var rows: List<List<Text>> = [["Teen", "Employer", "Date", "Shift", "Cut", "Suggested", "Why"]]
  for member, found in plans {
    sheet = sheets[member]
    var listed = List<(Shift, List<Text>)>()
    for shift in found.copies {
      listed.push((shift, [clock.format_hours(shift.span.minutes()), copy_advice, "-"]))
    }

    for turn in found.turns {
      if not turn.why.is_empty() {
        listed.push((turn.shift, turn_columns(turn, sheet.date_of(turn.shift.id))))
      }
    }

    listed.sort_by(((shift, _)) => (shift.span.start, shift.id))
    for (shift, columns) in take listed {
      if not is_listed(sheet, shift.id, employer) { continue }
      rows.push(shift_columns(staff.members[member].name, sheet, shift.id) + columns)
    }
  }

  table_of_cuts(rows)
}

pub fn room_table(staff: Roster, members: [Size], sheets: [Timesheet], dates: Dates) -> Text {
  var rows: List<List<Text>> = [["Teen", "Date", "Room", "Open times"]]
  for member in members {
    rules = staff.rulebook(member, dates)
    for i, room in rules.room(sheets[member].shifts) {
      date = rules.days[i].date
      open = show_spans(room.open, date, if_none: "-")
      rows.push([
        staff.members[member].name,
        show_date(date),
        clock.format_hours(room.minutes),
        open,
      ])
    }
  }

  unicode.format_table(rows, [:left, :left, :right])
}
