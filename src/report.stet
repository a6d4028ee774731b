// Lays the library's answers out as tables for staff.
import time { Date }
import unicode
import ./calendar { Dates }
import ./caps { Rule }
import ./clock { Span }
import ./limits { DayLimits }
import ./plan { Plan, Turn }
import ./scope { Worker }
import ./timeline { Shift }

const weekday_names: [Str; 7] = ["Mon", "Tue", "Wed", "Thu", "Fri", "Sat", "Sun"]

const copy_advice = "listed twice: delete this copy"
const drop_advice = "drop the shift"

fn show_date(date: Date) -> Text { "{weekday_names[date.weekday() - 1]} {date}" }

// Times on the following day go on past 24:00, so that they can't be taken for the same morning.
fn show_span(span: Span, date: Date) -> Text {
  "{clock.time_on(date, span.start)}-{clock.time_on(date, span.end)}"
}

fn show_spans(spans: [Span], date: Date, if_none: Str) -> Text {
  if spans.is_empty() { if_none } else { spans.map(span => show_span(span, date)).join(", ") }
}

fn school_column(day: DayLimits) -> Text {
  var kinds = List<Str>()
  if day.is_school_day { kinds.push("day") }
  if day.is_school_night { kinds.push("night") }
  if day.is_school_week { kinds.push("week") }
  if kinds.is_empty() { "-" } else { kinds.join(", ") }
}

fn limit_columns(day: DayLimits) -> List<Text> {
  (some(allowed), some(weekly)) =
    (day.allowed, day.weekly) else return ["0:00", "-", "too young to work"]
  var times = "{allowed.earliest_start}-{allowed.curfew}"
  if allowed.class_hours is some(class) { times.add(", not {class.start}-{class.end}") }
  ["{allowed.daily}", "{weekly}", times]
}

pub fn limits_table(workers: [Worker], dates: Dates) -> Text {
  var rows: List<List<Text>> = [["Teen", "Date", "Age", "School", "Daily", "Weekly", "May work"]]
  for worker in workers {
    for day in worker.limits(dates) {
      var row: List<Text> = [worker.name(), show_date(day.date), "{day.age}", school_column(day)]
      rows.push(row + limit_columns(day))
    }
  }

  unicode.format_table(rows, [:left, :left, :right, :left, :right, :right])
}

fn reason(rule: Rule) -> Text {
  match rule {
    :overlap => "overlaps another shift"
    :too_young => "too young to work"
    :too_early(earliest) => "at night, before {earliest}"
    :in_class => "during classes"
    :after_curfew(curfew) => "after the {curfew} curfew"
    :over_daily(limit) => "over {limit} in the day"
    :over_weekly(limit) => "over {limit} in the week"
  }
}

fn shift_columns(worker: Worker, id: Size) -> List<Text> {
  claim result.size == 4 and worker.sheet.employers.get(id) == result[1]

  sheet = worker.sheet
  date = sheet.date_of(id)
  [worker.name(), sheet.employers[id], show_date(date), show_span(sheet.shifts[id].span, date)]
}

spec fn is_in_list(shown: Worker, id: Size, workers: [Worker]) -> Bool {
  if shown.sheet.employers.get(id) is some(written) { scope.may_show(workers, written) }
}

// Returns none if there are no violations.
pub fn violations_table(workers: [Worker]) -> Text? {
  claim before shift_columns(shown, id) { is_in_list(shown, id, workers) }

  var rows: List<List<Text>> = [["Teen", "Employer", "Date", "Shift", "Part", "Why"]]
  for worker in workers {
    for violation in worker.violations() {
      id = violation.part.id
      var row = shift_columns(worker, id)
      row.append([show_span(violation.part.span, worker.sheet.date_of(id)), reason(violation.rule)])
      rows.push(row)
    }
  }

  if rows.size > 1 { unicode.format_table(rows, []) } else { none }
}

fn table_of_cuts(rows: [List<Text>]) -> Text? {
  if rows.size > 1 {
    unicode.format_table(rows, [:left, :left, :left, :left, :right])
  } else {
    none
  }
}

// Returns none if nothing has to be trimmed.
pub fn trims_table(workers: [Worker]) -> Text? {
  claim before shift_columns(shown, id) { is_in_list(shown, id, workers) }

  var rows: List<List<Text>> = [["Teen", "Employer", "Date", "Shift", "Cut", "Suggested"]]
  for worker in workers {
    for suggestion in worker.suggestions() {
      var row = shift_columns(worker, suggestion.id)
      row.push(clock.format_hours(suggestion.minutes_cut))
      advice = if suggestion.is_copy { copy_advice } else { drop_advice }
      row.push(show_spans(suggestion.keep, worker.sheet.date_of(suggestion.id), if_none: advice))
      rows.push(row)
    }
  }

  table_of_cuts(rows)
}

// Returns the columns Cut, Suggested and Why.
fn turn_columns(turn: Turn, date: Date) -> List<Text> {
  cut = turn.shift.span.minutes() - (turn.keep?.minutes() else 0)
  suggested: Text = if turn.is_worked {
    "already worked"
  } else if turn.keep is some(stretch) {
    show_span(stretch, date)
  } else {
    drop_advice
  }

  [clock.format_hours(cut), suggested, turn.why.map(reason).join("; ")]
}

// Returns none if there's nothing to list.
pub fn plans_table(workers: [Worker], plans: [Plan]) -> Text? {
  proved require scope.are_plans_for(plans, workers)
  claim before shift_columns(shown, id) { is_in_list(shown, id, workers) }

  var rows: List<List<Text>> = [["Teen", "Employer", "Date", "Shift", "Cut", "Suggested", "Why"]]
  for at, worker in workers {
    var listed = List<(Shift, List<Text>)>()
    for shift in plans[at].copies {
      invariant every entry in listed { worker.may_list(entry.0.id) }

      listed.push((shift, [clock.format_hours(shift.span.minutes()), copy_advice, "-"]))
    }

    for turn in plans[at].turns {
      invariant every entry in listed { worker.may_list(entry.0.id) }

      if not turn.why.is_empty() {
        listed.push((turn.shift, turn_columns(turn, worker.sheet.date_of(turn.shift.id))))
      }
    }

    listed.sort_by(((shift, _)) => (shift.span.start, shift.id))
    for (shift, columns) in take listed { rows.push(shift_columns(worker, shift.id) + columns) }
  }

  table_of_cuts(rows)
}

pub fn room_table(workers: [Worker], dates: Dates) -> Text {
  var rows: List<List<Text>> = [["Teen", "Date", "Room", "Open times"]]
  for worker in workers {
    for day, room in worker.room(dates) {
      date = dates.first.plus_days(day) else panic("there's a room for each of the dates")
      open = show_spans(room.open, date, if_none: "-")
      rows.push([worker.name(), show_date(date), clock.format_hours(room.minutes), open])
    }
  }

  unicode.format_table(rows, [:left, :left, :right])
}
