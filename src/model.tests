// A slow model of the rules, which looks at one minute at a time and shares no code with the
// library. Days are numbered from a Monday, and minutes from its midnight.
import time { Date }
import ./calendar { Weekday }
import ./caps { Rule }
import ./clock { ClockTime, Hours }

pub const day_count = 21

// The school's calendar covers a week more than the days that can have work, on each side.
pub const first_covered = -7
pub const last_covered = day_count + 6

pub type Day = Int where 0 <= it < day_count
pub type JobDay = Int where 0 <= it < day_count - 1
pub type CalendarDay = Int where first_covered <= it <= last_covered
pub type Age = Int where 13 <= it <= 18
pub type Daily = Int where 0 <= it <= 1440
pub type Weekly = Int where 0 <= it <= 7 * 1440
pub type Start = Int where 0 <= it < 1440
pub type End = Int where 0 < it < 2 * 1440

// The weeks around a new year, a 29 February or the lack of one, and the day that dates count from.
pub type Season = new_year | leap_year | common_year | epoch

// In each pair, the limit that goes with school is second.
pub data Ages {
  from: Age,
  daily: [Daily; 2],
  weekly: [Weekly; 2],
  earliest: Start,
  curfew: [End; 2],
} where earliest < min(curfew[0], curfew[1]), earliest > 0 or curfew == [1440, 1440]

pub data Days { first: CalendarDay, last: CalendarDay } where first <= last
pub data Classes { start: Start, end: Daily } where start < end
pub data Job { day: JobDay, start: Start, end: End } where start < end

pub data School {
  weekdays: [Bool; 7],
  terms: List<Days>,
  breaks: List<Days>,
  holidays: List<CalendarDay>,
  extra_days: List<CalendarDay>,
  classes: Classes?,
}

pub data World {
  season: Season,
  bands: List<Ages>,
  week_starts_on: Weekday,
  birthday: CalendarDay?,  // With none, the teenager was born on the 29 February before that year.
  turns: Age,
  school: School,
  jobs: List<Job>,
} where bands.size > 0, bands.all(band => bands.count(other => other.from == band.from) == 1)

table first_monday(season: Season) -> Date {
  :new_year    => Date { year: 2026, month: 12, day: 21 }
  :leap_year   => Date { year: 2028, month: 2, day: 21 }
  :common_year => Date { year: 2027, month: 2, day: 22 }
  :epoch       => Date { year: 1969, month: 12, day: 22 }
}

pub fn World.date(self, day: Int) -> Date {
  first_monday(@season).plus_days(day) else panic("far too late")
}

pub fn World.born(self) -> Date {
  date = @date(@birthday else 0)
  year = date.year - @turns
  if @birthday is not none and Date.of(year, date.month, date.day) is some(born) { return born }
  Date.of(year - year % 4, 2, 29) else panic("every fourth year of these is a leap year")
}

pub fn World.date_of_turning(self, age: Int) -> Date {
  born = @born()
  year = born.year + age
  Date.of(year, born.month, born.day) else Date.of(year, 3, 1) else panic("far too late")
}

pub fn World.ages(self, day: Int) -> Ages? {
  @bands.filter(band => @date_of_turning(band.from) <= @date(day)).sorted_by(it => it.from).last()
}

pub fn World.has_school(self, day: Int) -> Bool {
  var is_on = @school.terms.any(term => term.first <= day <= term.last)
  if not @school.weekdays[day.floor_mod(7)] { is_on = false }
  if @school.breaks.any(off => off.first <= day <= off.last) { is_on = false }
  if @school.holidays.any(holiday => holiday == day) { is_on = false }
  if @school.extra_days.any(extra => extra == day) { is_on = true }
  is_on
}

pub fn World.week(self, day: Int) -> List<Int> {
  List.filled_by(7, i => day - (day - Int(@week_starts_on)).floor_mod(7) + i)
}

fn pick(is_school: Bool) -> Int {
  if is_school { 1 } else { 0 }
}

fn World.curfew(self, day: Int) -> Int {
  ages = @ages(day) else return 0
  ages.curfew[pick(@has_school(day + 1))]
}

// What the model needs to know of a day, so that it isn't worked out again for every minute.
pub data Today {
  earliest: Int?,  // This is none for someone too young.
  curfew: Int,
  eve_curfew: Int,
  classes: Classes?,
  daily: Int,
  weekly: Int?,
  week: List<Int>,
}

pub fn World.today(self, day: Int) -> Today {
  week = @week(day)
  kind = pick(week.any(other => @has_school(other)))
  Today {
    earliest: @ages(day).map(ages => ages.earliest),
    curfew: @curfew(day),
    eve_curfew: @curfew(day - 1),
    classes: if @has_school(day) { @school.classes } else { none },
    daily: @ages(day).map(ages => ages.daily[pick(@has_school(day))]) else 0,
    weekly: week.filter_map(other => @ages(other)).map(ages => ages.weekly[kind]).min(),
    week: week.filter(other => 0 <= other < day_count),
  }
}

// The rules that one more minute of work breaks, when each day already has these totals.
fn Today.broken(self, minute: Int, totals: [Int]) -> List<Rule> {
  now = minute % 1440
  var rules = List<Rule>()
  if @weekly is some(weekly) and @week.sum(day => totals[day]) >= weekly {
    rules.push(:over_weekly(Hours { minutes: weekly }))
  }

  earliest = @earliest else return rules + [:too_young]
  if now < earliest and now + 1440 >= @eve_curfew {
    rules.push(:too_early(ClockTime { minutes: earliest }))
  }

  if now >= @curfew { rules.push(:after_curfew(ClockTime { minutes: @curfew })) }
  if @classes is some(classes) and classes.start <= now < classes.end { rules.push(:in_class) }
  if totals[minute / 1440] >= @daily { rules.push(:over_daily(Hours { minutes: @daily })) }

  rules
}

// Each minute that has work, in order, and its jobs, with the one that started first at the front.
fn World.busy_minutes(self) -> List<(Int, List<Int>)> {
  var jobs_at = Map<Int, List<Int>>()
  ids = List.filled_by(@jobs.size, id => id).sorted_by(id => (@jobs[id].day, @jobs[id].start))
  for id in ids {
    job = @jobs[id]
    for now in job.start..job.end { jobs_at.get_or_insert(job.day * 1440 + now, []).push(id) }
  }

  jobs_at.map((minute, jobs) => (minute, jobs)).sorted_by(entry => entry.0)
}

// Every minute, job and rule that should be marked.
pub fn World.marks(self) -> List<(Int, Int, Rule)> {
  days = List.filled_by(day_count, day => @today(day))
  var totals = List.filled(day_count, 0), marks = List<(Int, Int, Rule)>()
  for (minute, ids) in @busy_minutes() {
    for place, id in ids {
      if place > 0 { marks.push((minute, id, :overlap)) }
      for rule in days[minute / 1440].broken(minute, totals) { marks.push((minute, id, rule)) }
    }

    totals[minute / 1440] += 1
  }

  marks
}

// Every minute that a trim should keep, in order, and the job that has it.
pub fn World.kept(self) -> List<(Int, Int)> {
  days = List.filled_by(day_count, day => @today(day))
  var totals = List.filled(day_count, 0), kept = List<(Int, Int)>()
  for (minute, ids) in @busy_minutes() {
    if not days[minute / 1440].broken(minute, totals).is_empty() { continue }
    kept.push((minute, ids[0]))
    totals[minute / 1440] += 1
  }

  kept
}

// How many minutes can be added to a day one at a time, and the minutes that could be the first.
pub fn World.room(self, day: Int) -> (Int, List<Int>) {
  today = @today(day)
  busy = Set.of(@busy_minutes().map(entry => entry.0))
  var totals = List.filled(day_count, 0), added = 0
  for minute in busy { totals[minute / 1440] += 1 }
  open = List
    .filled_by(1440, now => day * 1440 + now)
    .filter(minute => not busy.has(minute) and today.broken(minute, totals).is_empty())
  for minute in open {
    if not today.broken(minute, totals).is_empty() { continue }
    totals[day] += 1
    added += 1
  }

  (added, open)
}

// What a plan should say of a job that isn't a copy, and the minutes that it should keep.
pub data Verdict { id: Int, is_worked: Bool, keep: List<Int>, why: List<Rule> }

fn Job.minutes(self) -> List<Int> { List.filled_by(@end - @start, i => @day * 1440 + @start + i) }

// Returns each rule once, kind by kind, from rules that are in order of time.
fn as_reasons(rules: [Rule]) -> List<Rule> {
  var distinct = List<Rule>()
  for rule in rules { distinct.push_unique(rule) }
  distinct.filter(rule => rule is :overlap)
    + distinct.filter(rule => rule is :too_young)
    + distinct.filter(rule => rule is :too_early(_))
    + distinct.filter(rule => rule is :in_class)
    + distinct.filter(rule => rule is :after_curfew(_))
    + distinct.filter(rule => rule is :over_daily(_))
    + distinct.filter(rule => rule is :over_weekly(_))
}

fn totals_before(busy: [Bool], end: Int) -> List<Int> {
  var totals = List.filled(day_count, 0)
  for minute in 0..end {
    if busy[minute] { totals[minute / 1440] += 1 }
  }

  totals
}

// A free minute comes on top of all the work so far. A shared one has the marks that it already
// had.
fn broken_in_turn(days: [Today], busy: [Bool], minutes: [Int]) -> List<Rule> {
  var totals = totals_before(busy, busy.size), earlier = totals_before(busy, minutes[0])
  var rules = List<Rule>()
  for minute in minutes {
    day = minute / 1440
    if busy[minute] {
      rules.append(days[day].broken(minute, earlier) + [:overlap])
      earlier[day] += 1
    } else {
      rules.append(days[day].broken(minute, totals))
      totals[day] += 1
    }
  }

  as_reasons(rules)
}

// Tries every first minute, and goes on from it for as long as the next one fits.
fn longest_run(days: [Today], busy: [Bool], minutes: [Int]) -> List<Int> {
  so_far = totals_before(busy, busy.size)
  var best = List<Int>()
  for first in 0..minutes.size {
    if minutes.size - first <= best.size { break }
    var totals = copy so_far, run = List<Int>()
    for minute in minutes[first..] {
      if busy[minute] or not days[minute / 1440].broken(minute, totals).is_empty() { break }
      totals[minute / 1440] += 1
      run.push(minute)
    }

    if run.size > best.size { best = run }
  }

  best
}

// Returns a verdict on each job but the copies, as they're listed.
pub fn World.plan(self, employers: [Int], from: Int, shortest: Int) -> List<Verdict> {
  ids = List
    .filled_by(@jobs.size, id => id)
    .filter(id => not List.filled_by(id, earlier => earlier).any(earlier => {
      @jobs[earlier] == @jobs[id] and employers[earlier] == employers[id]
    }))

  var busy = List.filled(day_count * 1440, false), verdicts = List<Verdict>()
  worked = ids.filter(id => @jobs[id].day < from)
  marks = World { ..self, jobs: worked.map(id => @jobs[id]) }.marks()
  for place, id in worked {
    why = as_reasons(marks.filter(mark => mark.1 == place).map(mark => mark.2))
    verdicts.push(Verdict { id, is_worked: true, keep: @jobs[id].minutes(), why })
    for minute in @jobs[id].minutes() { busy[minute] = true }
  }

  days = List.filled_by(day_count, day => @today(day))
  in_turn = ids.filter(id => not worked.has(id)).sorted_by(id => {
    job = @jobs[id]
    (pick(@has_school(job.day)) + pick(@has_school(job.day + 1)), job.day, job.start, id)
  })

  for id in in_turn {
    whole = @jobs[id].minutes()
    run = longest_run(days, busy, whole)
    keep: List<Int> = if run == whole or run.size >= shortest { run } else { [] }
    verdicts.push(Verdict { id, is_worked: false, keep, why: broken_in_turn(days, busy, whole) })
    for minute in keep { busy[minute] = true }
  }

  verdicts.sorted_by(verdict => verdict.id)
}
