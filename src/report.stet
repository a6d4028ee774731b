// Lays the library's answers out as tables for staff.
import time { Date }
import unicode
import ./calendar { Dates }
import ./limits { DayLimits }
import ./roster { Roster }

const weekday_names: [Str; 7] = ["Mon", "Tue", "Wed", "Thu", "Fri", "Sat", "Sun"]

fn show_date(date: Date) -> Text { "{weekday_names[date.weekday() - 1]} {date}" }

fn school_column(day: DayLimits) -> Text {
  var kinds = List<Str>()
  if day.is_school_day { kinds.push("day") }
  if day.is_school_night { kinds.push("night") }
  if day.is_school_week { kinds.push("week") }
  if kinds.is_empty() { "-" } else { kinds.join(", ") }
}

fn limit_columns(day: DayLimits) -> List<Text> {
  allowed = day.allowed else return ["0:00", "-", "too young to work"]
  var times = "{allowed.earliest_start}-{allowed.curfew}"
  if allowed.class_hours is some(class) { times.add(", not {class.start}-{class.end}") }
  ["{allowed.daily}", "{allowed.weekly}", times]
}

pub fn limits_table(staff: Roster, members: [Size], dates: Dates) -> Text {
  var rows: List<List<Text>> = [["Teen", "Date", "Age", "School", "Daily", "Weekly", "May work"]]
  for member in members {
    name = staff.members[member].name
    for day in staff.rulebook(member, dates).days {
      var row: List<Text> = [name, show_date(day.date), "{day.age}", school_column(day)]
      rows.push(row + limit_columns(day))
    }
  }

  unicode.format_table(rows, [:left, :left, :right, :left, :right, :right])
}
