// Checks a teenager's shifts, across all their jobs, against limits that change with age, school
// days and whether there's school tomorrow. Start with `Rulebook`.
pub module

import time { Date }
import ./src/calendar
import ./src/caps
import ./src/clock
import ./src/law
import ./src/limits
import ./src/plan
import ./src/room
import ./src/rulebook
import ./src/timeline

pub type Rulebook = rulebook.Rulebook

// What staff supply.
pub type Law = law.Law
pub type Band = law.Band
pub type Teen = limits.Teen
pub type Calendar = calendar.Calendar
pub type ClassHours = calendar.ClassHours
pub type Dates = calendar.Dates
pub type Weekday = calendar.Weekday
pub type Shift = timeline.Shift
pub type Shortest = plan.Shortest

// What a rulebook answers.
pub type DayLimits = limits.DayLimits
pub type Allowance = limits.Allowance
pub type Violation = rulebook.Violation
pub type Rule = caps.Rule
pub type Plan = plan.Plan
pub type Turn = plan.Turn
pub type Room = room.Room
pub type NotCovered = limits.NotCovered
pub type OutsidePeriod = rulebook.OutsidePeriod

// Time on the wall clock.
pub type Minute = clock.Minute
pub type Span = clock.Span
pub type Hours = clock.Hours
pub type ClockTime = clock.ClockTime

pub fn date_of(minute: Minute) -> Date { clock.date_of(minute) }

// The minute has to be on that date or the next, where times go on past 24:00.
pub fn time_on(date: Date, minute: Minute) -> ClockTime { clock.time_on(date, minute) }
