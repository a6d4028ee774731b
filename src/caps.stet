// Puts every kind of limit in one form: at most so many minutes of work in a window of time. A
// curfew is a cap of no minutes. Checks, trims and room all go by the same caps.
import time { Date }
import ./clock { ClockTime, Hours, Minute, Span, minutes_per_day }
import ./law { Law }
import ./limits { DayLimits, Teen, agree, limits_on }
import ./timeline { Shift, time_at_work, minutes_between }

// A rule that work can break, with the limit that it sets.
pub type Rule =
  | overlap
  | too_young
  | too_early(ClockTime)
  | in_class
  | after_curfew(ClockTime)
  | over_daily(Hours)
  | over_weekly(Hours)

pub data Cap { rule: Rule, window: Span, allowance: Size }

// What it means for work to keep to a date's limits. The sums are over all shifts together.
pub spec fn keeps_to(shifts: [Shift], day: DayLimits) -> Bool {
  if day.weekly is some(weekly)
      and minutes_between(shifts, day.week.start, day.week.end) > weekly.minutes {
    return false
  }

  start = clock.midnight(day.date)
  end = start + minutes_per_day
  allowed = day.allowed else return minutes_between(shifts, start, end) == 0
  minutes_between(shifts, start, end) <= allowed.daily.minutes
    and minutes_between(shifts, start + allowed.curfew.minutes, end) == 0
    and minutes_between(
      shifts,
      start + allowed.last_night_ends.minutes,
      start + allowed.earliest_start.minutes,
    ) == 0
    and if allowed.class_hours is some(class) {
      minutes_between(shifts, start + class.start.minutes, start + class.end.minutes) == 0
    }
}

// Whether a rule, with the limit that it names, is one of the date's and applies to this minute.
pub spec fn governs(day: DayLimits, rule: Rule, minute: Int) -> Bool {
  if rule is :over_weekly(limit) { return day.weekly == limit }

  now = minute - clock.midnight(day.date)
  allowed = day.allowed else return rule is :too_young
  match rule {
    :too_early(earliest) => earliest == allowed.earliest_start
      and allowed.last_night_ends.minutes <= now < earliest.minutes
    :in_class =>
      allowed.class_hours is some(class) and class.start.minutes <= now < class.end.minutes
    :after_curfew(curfew) => curfew == allowed.curfew and now >= curfew.minutes
    :over_daily(limit) => limit == allowed.daily
    :overlap | :too_young | :over_weekly(_) => false
  }
}

// Once a curfew has begun, midnight doesn't lift it, unless that brings a birthday with new limits.
pub proof fn curfew_lasts_past_midnight(law: Law, teen: Teen, date: Date) {
  claim if limits_on(law, teen, date) returns evening
      and evening.allowed is some(allowed)
      and governs(evening, :after_curfew(allowed.curfew), clock.whole_day(date).end - 1)
      and date.plus_days(1) is some(tomorrow)
      and law.band_on(teen.born, tomorrow) == law.band_on(teen.born, date)
      and limits_on(law, teen, tomorrow) returns night {
    governs(night, :too_early(allowed.earliest_start), clock.midnight(tomorrow))
  }
}

// Whether work in this minute of the date breaks the rule, after the shifts' earlier minutes.
pub spec fn breaks(shifts: [Shift], day: DayLimits, rule: Rule, minute: Int) -> Bool {
  governs(day, rule, minute) and match rule {
    :over_daily(limit) => time_at_work(shifts, clock.midnight(day.date), minute) >= limit.minutes
    :over_weekly(limit) => time_at_work(shifts, day.week.start, minute) >= limit.minutes
    else => true
  }
}

// The cap has the window and the allowance that its rule has on this date.
pub spec fn is_shaped_for(cap: Cap, day: DayLimits) -> Bool {
  match cap.rule {
    :over_daily(limit) => cap.window == clock.whole_day(day.date) and cap.allowance == limit.minutes
    :over_weekly(limit) => cap.window == day.week and cap.allowance == limit.minutes
    else => clock.whole_day(day.date).contains(cap.window) and cap.allowance == 0
  }
}

pub spec fn has_cap(caps: [Cap], rule: Rule, minute: Int) -> Bool {
  any cap in caps { cap.rule == rule and cap.window.has(minute) }
}

// On this date, the caps are its limits and nothing else.
pub spec fn stand_for(caps: [Cap], day: DayLimits) -> Bool {
  whole = clock.whole_day(day.date)
  (every cap in caps {
    if cap.window.overlaps(whole) { is_shaped_for(cap, day) }
  })
    and every rule: Rule, minute: Int {
      if whole.has(minute) { has_cap(caps, rule, minute) == governs(day, rule, minute) }
    }
}

// Some cap for this rule has this minute, and the work before it has used up that cap's allowance.
pub spec fn is_spent(shifts: [Shift], caps: [Cap], rule: Rule, minute: Int) -> Bool {
  any cap in caps {
    cap.rule == rule
      and cap.window.has(minute)
      and time_at_work(shifts, cap.window.start, minute) >= cap.allowance
  }
}

pub proof fn spent_caps_are_broken_rules(shifts: [Shift], caps: [Cap], days: [DayLimits]) {
  require every day in days { stand_for(caps, day) }
  claim every day in days {
    every rule: Rule, minute: Int {
      if clock.whole_day(day.date).has(minute) {
        is_spent(shifts, caps, rule, minute) == breaks(shifts, day, rule, minute)
      }
    }
  }
}

pub spec fn is_within(shifts: [Shift], cap: Cap) -> Bool {
  minutes_between(shifts, cap.window.start, cap.window.end) <= cap.allowance
}

pub spec fn is_within_all(shifts: [Shift], caps: [Cap]) -> Bool {
  every cap in caps { is_within(shifts, cap) }
}

// The cap is one of those that this date's limits call for.
spec fn comes_from(cap: Cap, day: DayLimits) -> Bool {
  is_shaped_for(cap, day) and every minute: Int {
    if cap.window.has(minute) { governs(day, cap.rule, minute) }
  }
}

fn ban(edit caps: List<Cap>, rule: Rule, start: Minute, end: Minute) {
  claim every shifts: List<Shift> {
    is_within_all(shifts, caps)
      == (is_within_all(shifts, old caps) and minutes_between(shifts, start, end) == 0)
  }

  claim every other: Rule, minute: Int {
    has_cap(caps, other, minute)
      == (has_cap(old caps, other, minute) or (other == rule and start <= minute < end))
  }

  claim every cap in caps {
    (old caps).has(cap)
      or (cap.rule == rule
        and cap.window.start == start
        and cap.window.end == end
        and cap.allowance == 0)
  }

  if start < end {
    caps.push(Cap { rule, window: Span { start, end }, allowance: 0 })
  }
}

fn caps_on(day: DayLimits) -> List<Cap> {
  claim every shifts: List<Shift> { is_within_all(shifts, result) == keeps_to(shifts, day) }
  claim every cap in result { comes_from(cap, day) }
  claim every rule: Rule, minute: Int {
    if clock.whole_day(day.date).has(minute) and day.week.has(minute) {
      has_cap(result, rule, minute) == governs(day, rule, minute)
    }
  }

  date = day.date
  whole = clock.whole_day(date)
  var caps = List<Cap>()
  if day.weekly is some(weekly) {
    caps.push(Cap { rule: :over_weekly(weekly), window: day.week, allowance: weekly.minutes })
  }

  allowed = day.allowed else return caps + [Cap { rule: :too_young, window: whole, allowance: 0 }]
  daily = allowed.daily
  caps.push(Cap { rule: :over_daily(daily), window: whole, allowance: daily.minutes })
  earliest = allowed.earliest_start
  ban(edit caps, :too_early(earliest), allowed.last_night_ends.on(date), earliest.on(date))
  ban(edit caps, :after_curfew(allowed.curfew), allowed.curfew.on(date), whole.end)
  if allowed.class_hours is some(class) {
    ban(edit caps, :in_class, class.start.on(date), class.end.on(date))
  }

  caps
}

// A cap that allows any work is either inside each later one, or apart from it.
pub spec fn are_nested(caps: [Cap]) -> Bool {
  every j in 0..caps.size {
    every i in 0..j {
      caps[i].allowance == 0
        or caps[j].window.contains(caps[i].window)
        or not caps[j].window.overlaps(caps[i].window)
    }
  }
}

// Returns the caps with the narrowest first: hours that are banned, then days, then weeks. Trimming
// in that order cuts the least, since what one cut removes no longer counts toward a wider cap.
pub fn caps_for(days: [DayLimits]) -> List<Cap> {
  proved require every a in days {
    every b in days { agree(a, b) }
  }

  claim every day in days { stand_for(result, day) }
  claim are_nested(result)
  claim every cap in result { cap.window.minutes() <= 7 * minutes_per_day }
  claim every shifts: List<Shift> {
    is_within_all(shifts, result) == every day in days { keeps_to(shifts, day) }
  }

  var caps = List<Cap>()
  for at, day in days {
    invariant every shifts: List<Shift> {
      is_within_all(shifts, caps) == every done in days[..at] { keeps_to(shifts, done) }
    }

    invariant every cap in caps {
      any source in days { comes_from(cap, source) }
    }

    invariant every done in days[..at] {
      every rule: Rule, minute: Int {
        if clock.whole_day(done.date).has(minute) and governs(done, rule, minute) {
          has_cap(caps, rule, minute)
        }
      }
    }

    caps.append(caps_on(day))
  }

  caps.sort_by(cap => cap.window.minutes())
  caps.dedup()  // Each day of a week gives that week's cap.
  prove every j in 0..caps.size {
    every i in 0..j { caps[i].window.minutes() <= caps[j].window.minutes() }
  }

  prove every cap in caps {
    any source in days { comes_from(cap, source) }
  }

  prove every day in days {
    every cap in caps {
      if cap.window.overlaps(clock.whole_day(day.date)) { comes_from(cap, day) }
    }
  }

  caps
}
