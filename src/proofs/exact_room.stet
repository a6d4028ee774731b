// Shows that the room under the caps is the room under the date's own limits.
part of room

pub proof fn room_follows_limits(
  room: Room,
  work: [Shift],
  shifts: [Shift],
  day: DayLimits,
  caps: [Cap],
) {
  require is_room_under(room, work, clock.whole_day(day.date), caps), stand_for(caps, day)
  require every minute: Int { is_busy(work, minute) == is_busy(shifts, minute) }
  require every from: Int, to: Int {
    minutes_between(work, from, to) == time_at_work(shifts, from, to)
  }

  claim is_room_on(room, shifts, day)

  left = minutes_left(shifts, day)
  tightest_cap_is_what_is_left(work, shifts, day, caps)
  prove every minute: Int {
    if clock.whole_day(day.date).has(minute) {
      has_space(work, caps, minute) == (left > 0 and not is_banned(day, minute))
    }
  } by {
    space_follows_limits(work, shifts, day, caps, minute)
  }

  if room.open.size > 0 { prove is_open(room, room.open[0].start) }
}

proof fn space_follows_limits(
  work: [Shift],
  shifts: [Shift],
  day: DayLimits,
  caps: [Cap],
  minute: Int,
) {
  require stand_for(caps, day), clock.whole_day(day.date).has(minute)
  require every from: Int, to: Int {
    minutes_between(work, from, to) == time_at_work(shifts, from, to)
  }

  claim has_space(work, caps, minute)
    == (minutes_left(shifts, day) > 0 and not is_banned(day, minute))

  prove every cap in caps {
    if cap.window.has(minute) {
      has_cap(caps, cap.rule, minute) and governs(day, cap.rule, minute)
    }
  }

  if day.weekly is some(weekly) { prove has_cap(caps, :over_weekly(weekly), minute) }
  if day.allowed is some(allowed) {
    prove has_cap(caps, :over_daily(allowed.daily), minute)
  } else {
    prove has_cap(caps, :too_young, minute)
  }
}

proof fn tightest_cap_is_what_is_left(work: [Shift], shifts: [Shift], day: DayLimits, caps: [Cap]) {
  spec whole = clock.whole_day(day.date)
  spec left = minutes_left(shifts, day)

  require stand_for(caps, day)
  require every from: Int, to: Int {
    minutes_between(work, from, to) == time_at_work(shifts, from, to)
  }

  claim if left > 0 {
    any cap in caps { cap.window.overlaps(whole) and unused(work, cap) == left }
  }

  claim if left > 0 {
    every cap in caps {
      if cap.window.overlaps(whole) and unused(work, cap) > 0 { unused(work, cap) >= left }
    }
  }

  prove every cap in caps {
    if cap.window.overlaps(whole) { governs(day, cap.rule, max(cap.window.start, whole.start)) }
  }

  if day.weekly is some(weekly) { prove has_cap(caps, :over_weekly(weekly), whole.start) }
  if day.allowed is some(allowed) { prove has_cap(caps, :over_daily(allowed.daily), whole.start) }
}
