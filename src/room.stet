// Works out how much more work a day could hold.
part proofs/exact_room

import ./caps { Cap, governs, has_cap, is_within, is_within_all, stand_for }
import ./clock { Span }
import ./limits { DayLimits }
import ./timeline {
  Shift, Timeline, are_apart, is_busy, time_at_work, total_minutes, minutes_between,
}

// Up to `minutes` more may be worked, anywhere in the `open` times. A week's days share what's left
// of its limit, so this holds for one day at a time.
pub data Room { minutes: Size, open: List<Span> }

// The extra shifts are all in the open times, and come to no more than the room's minutes.
pub spec fn is_within_room(extra: [Shift], room: Room) -> Bool {
  are_apart(extra) and total_minutes(extra) <= room.minutes and every shift in extra {
    any span in room.open { span.contains(shift.span) }
  }
}

pub spec fn is_open(room: Room, minute: Int) -> Bool {
  any span in room.open { span.has(minute) }
}

pub spec fn open_minutes(room: Room) -> Int { room.open.sum(span => span.end - span.start) }

// What the shifts leave of a date's daily and weekly limits, which is negative if they're over one.
pub spec fn minutes_left(shifts: [Shift], day: DayLimits) -> Int {
  start = clock.midnight(day.date)
  allowed = day.allowed else return 0
  today = allowed.daily.minutes - time_at_work(shifts, start, start + clock.minutes_per_day)
  weekly = day.weekly else return today
  min(today, weekly.minutes - time_at_work(shifts, day.week.start, day.week.end))
}

// Whether this minute of the date is too early, in class or after the curfew.
pub spec fn is_banned(day: DayLimits, minute: Int) -> Bool {
  allowed = day.allowed else return true
  governs(day, :too_early(allowed.earliest_start), minute)
    or governs(day, :in_class, minute)
    or governs(day, :after_curfew(allowed.curfew), minute)
}

// While a date has minutes left, every free time that isn't banned is open. Its room is those
// minutes, or as many as the open times hold.
pub spec fn is_room_on(room: Room, shifts: [Shift], day: DayLimits) -> Bool {
  left = minutes_left(shifts, day)
  room.minutes == max(0, min(left, open_minutes(room)))
    and (every j in 0..room.open.size {
      every i in 0..j { room.open[i].end <= room.open[j].start }
    })
    and every minute: Int {
      is_open(room, minute)
        == (left > 0
          and clock.whole_day(day.date).has(minute)
          and not is_busy(shifts, minute)
          and not is_banned(day, minute))
    }
}

spec fn unused(work: [Shift], cap: Cap) -> Int {
  cap.allowance - minutes_between(work, cap.window.start, cap.window.end)
}

spec fn has_space(work: [Shift], caps: [Cap], minute: Int) -> Bool {
  every cap in caps { not cap.window.has(minute) or unused(work, cap) > 0 }
}

// The same as `is_room_on`, in terms of caps.
pub spec fn is_room_under(room: Room, work: [Shift], day: Span, caps: [Cap]) -> Bool {
  (every j in 0..room.open.size {
    every i in 0..j { room.open[i].end <= room.open[j].start }
  })
    and (every minute: Int {
      is_open(room, minute)
        == (day.has(minute) and not is_busy(work, minute) and has_space(work, caps, minute))
    })
    and room.minutes <= open_minutes(room)
    and (every cap in caps {
      if cap.window.overlaps(day) and unused(work, cap) > 0 { room.minutes <= unused(work, cap) }
    })
    and (room.minutes == open_minutes(room) or any cap in caps {
      cap.window.overlaps(day) and unused(work, cap) > 0 and room.minutes == unused(work, cap)
    })
}

// Filling the room can't take the work past this cap, wherever in the open times that's done.
spec fn respects(room: Room, work: [Shift], cap: Cap) -> Bool {
  minutes_between(work, cap.window.start, cap.window.end) + room.minutes <= cap.allowance
    or every span in room.open { not span.overlaps(cap.window) }
}

pub spec fn is_safe(room: Room, work: [Shift], caps: [Cap]) -> Bool {
  (every span in room.open { minutes_between(work, span.start, span.end) == 0 })
    and every cap in caps { respects(room, work, cap) }
}

pub fn room_in(day: Span, work: Timeline, caps: [Cap]) -> Room {
  claim every span in result.open { day.contains(span) }
  claim is_safe(result, work.parts, caps)
  claim is_room_under(result, work.parts, day, caps)

  var free = work.gaps_in(day), minutes: Size = day.minutes()
  for at, cap in caps {
    invariant every gap in free.parts {
      day.contains(gap.span) and minutes_between(work.parts, gap.span.start, gap.span.end) == 0
    }

    invariant every done in caps[..at] {
      minutes_between(work.parts, done.window.start, done.window.end) + minutes <= done.allowance
        or every gap in free.parts { not gap.span.overlaps(done.window) }
    }

    invariant every minute: Int {
      is_busy(free.parts, minute)
        == (day.has(minute)
          and not is_busy(work.parts, minute)
          and has_space(work.parts, caps[..at], minute))
    }

    invariant every done in caps[..at] {
      if done.window.overlaps(day) and unused(work.parts, done) > 0 {
        minutes <= unused(work.parts, done)
      }
    }

    invariant minutes == day.minutes() or any done in caps[..at] {
      done.window.overlaps(day)
        and unused(work.parts, done) > 0
        and minutes == unused(work.parts, done)
    }

    if not cap.window.overlaps(day) { continue }
    left = cap.allowance - work.minutes_in(cap.window)
    if left > 0 { minutes = min(minutes, left) } else { free.remove(cap.window) }
  }

  proof timeline.counted_once(free.parts, free.parts, day.start, day.end)
  prove minutes_between(free.parts, day.start, day.end) == total_minutes(free.parts)
  Room { minutes: min(minutes, free.minutes_in(day)), open: free.parts.map(gap => gap.span) }
}

pub proof fn filling_is_safe(room: Room, work: [Shift], extra: [Shift], caps: [Cap]) {
  require is_within_room(extra, room), are_apart(work), is_within_all(work, caps)
  require is_safe(room, work, caps)
  claim are_apart(work + extra) and is_within_all(work + extra, caps)
}
