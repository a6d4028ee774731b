// Local wall-clock time, in whole minutes. There are no time zones, so every date has 24 hours.
import time { Date }

pub const minutes_per_day = 24 * 60

// Minutes since the start of 1970. The range holds every Date, and the weeks around it.
pub type Minute = Int where -1_100_000_000 <= it <= 4_300_000_000

// The minutes from `start` up to, but not including, `end`.
pub data Span { start: Minute, end: Minute } where start < end, "must end after it starts"

pub fn Span.minutes(self) -> Int { @end - @start }

pub fn Span.has(self, minute: Int) -> Bool { @start <= minute < @end }

pub fn Span.contains(self, other: Span) -> Bool {
  claim result == (@has(other.start) and @has(other.end - 1))

  @start <= other.start and other.end <= @end
}

pub fn Span.overlaps(self, other: Span) -> Bool {
  claim result == (@has(other.start) or other.has(@start))

  @start < other.end and other.start < @end
}

// Returns none if there's no minute from `start` to `end`.
pub fn span_between(start: Minute, end: Minute) -> Span? {
  if start < end { Span { start, end } } else { none }
}

pub fn Span.shared_with(self, other: Span) -> Span? {
  span_between(max(@start, other.start), min(@end, other.end))
}

pub fn midnight(date: Date) -> Minute {
  claim result == date.day_number() * 24 * 60

  date.day_number() * minutes_per_day
}

pub fn whole_day(date: Date) -> Span {
  claim every minute: Int {
    result.has(minute) == (minute.floor_div(24 * 60) == date.day_number())
  }

  Span { start: midnight(date), end: midnight(date) + minutes_per_day }
}

// The midnights that begin the first Date and end the last.
pub const first_midnight = midnight(Date { year: 0, month: 1, day: 1 })
pub const last_midnight = whole_day(Date { year: 9999, month: 12, day: 31 }).end

pub fn date_of(minute: Minute) -> Date {
  claim whole_day(result).has(minute)

  Date.from_day_number(minute.floor_div(minutes_per_day))
}

// An amount of work, written as hours and minutes, such as 18:30. No limit spans more than a week.
pub data Hours { minutes: Int } where 0 <= minutes <= 7 * minutes_per_day

// A time on some date, in minutes after its midnight. Times in the following night go on past
// 24:00, so half past midnight is 24:30.
pub data ClockTime { minutes: Int } where 0 <= minutes < 2 * minutes_per_day

pub fn ClockTime.on(self, date: Date) -> Minute { midnight(date) + @minutes }

pub fn time_on(date: Date, minute: Minute) -> ClockTime {
  ClockTime { minutes: minute - midnight(date) }
}

pub fn format_hours(minutes: Int) -> Text { "{minutes / 60}:{(minutes % 60).zero_pad(2)}" }

// Reads H:MM, and returns none if that's more than `limit` minutes.
fn parse_minutes(text: Str, limit: Int) -> Int? {
  (hour_digits, some(minute_digits)) = text.cut(':') else return none
  hours = try u8.of(try hour_digits.parse_digits(10))
  minutes = try u8.of(try minute_digits.parse_digits(10))
  total = Int(hours) * 60 + Int(minutes)
  if minute_digits.size == 2 and minutes < 60 and total <= limit { total } else { none }
}

pub Hours is Shown {
  fn text(self) -> Text { format_hours(@minutes) }
}

pub Hours is FromText {
  misfit = "must be hours and minutes from 0:00 to 168:00"

  fn read(text: Str) -> Hours? {
    Hours { minutes: try parse_minutes(text, 7 * minutes_per_day) }
  }
}

pub ClockTime is Shown {
  fn text(self) -> Text { format_hours(@minutes).pad_start(5, '0') }
}

pub ClockTime is FromText {
  misfit = "must be a time on the 24-hour clock, such as 19:00"

  fn read(text: Str) -> ClockTime? {
    ClockTime { minutes: try parse_minutes(text, 2 * minutes_per_day - 1) }
  }
}
