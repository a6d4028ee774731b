// Writes one of the model's worlds as the command's files, and reads the command's tables back as
// the model's minutes. It shares no code with the library's readers and reports.
import time { Date }
import ./calendar { Weekday }
import ./caps { Rule }
import ./model { Ages, Days, Verdict, World, first_covered, last_covered }

fn hours(minutes: Int) -> Text { "{minutes / 60}:{(minutes % 60).zero_pad(2)}" }

fn clock_time(minutes: Int) -> Text { hours(minutes).pad_start(5, '0') }

fn quoted(text: Str) -> Text { "\"{text}\"" }

fn array(items: [Text]) -> Text { "[" + items.join(", ") + "]" }

fn object(fields: [(Str, Text)]) -> Text {
  "\{" + fields.map(((name, value)) => "{quoted(name)}: {value}").join(", ") + "}"
}

fn band_json(ages: Ages) -> Text {
  object([
    ("from_age", "{ages.from}"),
    ("school_day", quoted(hours(ages.daily[1]))),
    ("other_day", quoted(hours(ages.daily[0]))),
    ("school_week", quoted(hours(ages.weekly[1]))),
    ("other_week", quoted(hours(ages.weekly[0]))),
    ("earliest_start", quoted(clock_time(ages.earliest))),
    ("school_night_curfew", quoted(clock_time(ages.curfew[1]))),
    ("other_night_curfew", quoted(clock_time(ages.curfew[0]))),
  ])
}

fn date_json(world: World, day: Int) -> Text { quoted("{world.date(day)}") }

fn days_json(world: World, days: Days) -> Text {
  object([("first", date_json(world, days.first)), ("last", date_json(world, days.last))])
}

fn teen_json(name: Str, born: Date, school: Str) -> Text {
  object([("name", quoted(name)), ("born", quoted("{born}")), ("school", quoted(school))])
}

// The world's teenager is Zoë. Ben, who is listed first, is of another age and at another school.
pub fn setup_file(world: World) -> Text {
  school = world.school
  covers = days_json(world, Days { first: first_covered, last: last_covered })
  weekdays = Weekday.all.filter(weekday => school.weekdays[Int(weekday)])
  class_hours = school.classes.map(classes => object([
    ("start", quoted(clock_time(classes.start))),
    ("end", quoted(clock_time(classes.end))),
  ]))
  calendar = object([
    ("covers", covers),
    ("terms", array(school.terms.map(days => days_json(world, days)))),
    ("weekdays", array(weekdays.map(weekday => quoted(weekday.name)))),
    ("breaks", array(school.breaks.map(days => days_json(world, days)))),
    ("holidays", array(school.holidays.map(day => date_json(world, day)))),
    ("extra_days", array(school.extra_days.map(day => date_json(world, day)))),
    ("class_hours", class_hours else "null"),
  ])
  law = object([
    ("bands", array(world.bands.map(band_json))),
    ("week_starts_on", quoted(world.week_starts_on.name)),
  ])
  ben = teen_json("Ben", Date { year: world.date(0).year - 21, month: 6, day: 1 }, "Closed")
  object([
    ("law", law),
    (
      "schools",
      object([("Closed", object([("covers", covers), ("terms", "[]")])), ("Open", calendar)]),
    ),
    ("teens", array([ben, teen_json("Zoë", world.born(), "Open")])),
  ])
}

// Returns the jobs in three files, each with its own columns and its own way to write the name. A
// job's number is its employer's name, and Ben has a shift beside each.
pub fn shift_files(world: World) -> [Text; 3] {
  var files: [Text; 3] = [
    "teen,employer,date,start,end\n",
    "End, Start ,Date,Pay,Employer,Teen\r\n",
    "\u{feff}teen,employer,date,start,end",
  ]
  for id, job in world.jobs {
    date = world.date(job.day)
    start = hours(job.start)
    end = hours(if id % 2 == 0 and job.end - job.start < 1440 { job.end % 1440 } else { job.end })
    file = id * 3 / world.jobs.size
    files[file].add(match file {
      0 => "Zoë,{id},{date},{start},{end}\nBen,{id},{date},9:00,17:00\n"
      1 => "17:00,9:00,{date},12,{id},Ben\r\n\r\n{end}, {start} ,{date},\"1,2\",{id}, ZOË\r\n"
      else => "\nBen,{id},{date},9:00,17:00\nzoe\u{308},{id},{date},{start},{end}"
    })
  }

  files
}

// Returns the cells in each row below a table's headings.
pub fn table_rows(table: Str) -> List<List<Text>> {
  table.lines()[1..].map(line => {
    line.split_text("  ").filter(cell => not cell.is_blank()).map(cell => "{cell.trim()}")
  })
}

// Reads H:MM.
pub fn minutes_in(text: Str) -> Int {
  [some(hour), some(minute)] = text.split(':').map(part => part.to_int()) else panic("not a time")
  hour * 60 + minute
}

// Reads a date, with or without its weekday, as one of the model's days.
pub fn day_in(world: World, text: Str) -> Int {
  date = Date.read(text.last_bytes(10)) else panic("not a date")
  date.day_number() - world.date(0).day_number()
}

// Reads times such as "07:00-08:00, 23:00-24:30" as the model's minutes.
pub fn minutes_on(day: Int, text: Str) -> List<Int> {
  if text == "-" or text == "drop the shift" { return [] }
  text.split_text(", ").list().flat_map(times => {
    [start, end] = times.split('-').map(time => minutes_in(time)) else panic("not two times")
    List.filled_by(end - start, i => day * 1440 + start + i)
  })
}

pub fn wording(rule: Rule) -> Text {
  match rule {
    :overlap => "overlaps another shift"
    :too_young => "too young to work"
    :too_early(earliest) => "at night, before {clock_time(earliest.minutes)}"
    :in_class => "during classes"
    :after_curfew(curfew) => "after the {clock_time(curfew.minutes)} curfew"
    :over_daily(limit) => "over {hours(limit.minutes)} in the day"
    :over_weekly(limit) => "over {hours(limit.minutes)} in the week"
  }
}

// The cells that `limits` should show for a day, after the name and the date.
pub fn limit_cells(world: World, day: Int) -> List<Text> {
  age = List.filled_by(30, i => i + 1).count(n => world.date_of_turning(n) <= world.date(day))
  kinds = [
    ("day", world.has_school(day)),
    ("night", world.has_school(day + 1)),
    ("week", world.week(day).any(other => world.has_school(other))),
  ]
    .filter(kind => kind.1)
    .map(kind => kind.0)
  school: Text = if kinds.is_empty() { "-" } else { kinds.join(", ") }
  today = world.today(day)
  earliest = today.earliest else return ["{age}", school, "0:00", "-", "too young to work"]
  weekly = today.weekly else panic("the day is in its own week")
  var times = "{clock_time(earliest)}-{clock_time(today.curfew)}"
  if today.classes is some(classes) {
    times.add(", not {clock_time(classes.start)}-{clock_time(classes.end)}")
  }

  ["{age}", school, hours(today.daily), hours(weekly), times]
}

fn span_cell(start: Int, end: Int) -> Text { "{clock_time(start)}-{clock_time(end)}" }

// The row that `plan` should show for a job that it lists.
pub fn plan_cells(world: World, verdict: Verdict) -> List<Text> {
  job = world.jobs[verdict.id]
  weekday = ["Mon", "Tue", "Wed", "Thu", "Fri", "Sat", "Sun"][job.day % 7]
  var suggested = "drop the shift"
  if verdict.keep.first() is some(first) {
    suggested = span_cell(first - job.day * 1440, first - job.day * 1440 + verdict.keep.size)
  }

  if verdict.is_worked { suggested = "already worked" }
  [
    "Zoë",
    "{verdict.id}",
    "{weekday} {world.date(job.day)}",
    span_cell(job.start, job.end),
    hours(job.end - job.start - verdict.keep.size),
    suggested,
    verdict.why.map(wording).join("; "),
  ]
}
