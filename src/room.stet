// Works out how much more work a day could hold.
import ./caps { Cap, is_within, is_within_all }
import ./clock { Span }
import ./timeline { Shift, Timeline, are_apart, total_minutes, worked }

// Up to `minutes` more may be worked, anywhere in the `open` times. A week's days share what's left
// of its limit, so this holds for one day at a time.
pub data Room { minutes: Size, open: List<Span> }

// The extra shifts are all in the open times, and come to no more than the room's minutes.
pub spec fn fits(extra: [Shift], room: Room) -> Bool {
  are_apart(extra) and total_minutes(extra) <= room.minutes and every shift in extra {
    any span in room.open { span.contains(shift.span) }
  }
}

// Filling the room can't take the work past this cap, wherever in the open times that's done.
spec fn respects(room: Room, work: [Shift], cap: Cap) -> Bool {
  worked(work, cap.window.start, cap.window.end) + room.minutes <= cap.allowance
    or every span in room.open { not span.overlaps(cap.window) }
}

pub spec fn is_safe(room: Room, work: [Shift], limits: [Cap]) -> Bool {
  (every span in room.open { worked(work, span.start, span.end) == 0 })
    and every cap in limits { respects(room, work, cap) }
}

pub fn room_in(day: Span, work: Timeline, limits: [Cap]) -> Room {
  claim every span in result.open { day.contains(span) }
  claim is_safe(result, work.parts, limits)

  var free = work.gaps_in(day), minutes: Size = day.minutes()
  for at, cap in limits {
    invariant every gap in free.parts {
      day.contains(gap.span) and worked(work.parts, gap.span.start, gap.span.end) == 0
    }

    invariant every done in limits[..at] {
      worked(work.parts, done.window.start, done.window.end) + minutes <= done.allowance
        or every gap in free.parts { not gap.span.overlaps(done.window) }
    }

    if not cap.window.overlaps(day) { continue }
    left = cap.allowance - work.minutes_in(cap.window)
    if left > 0 { minutes = min(minutes, left) } else { free.remove(cap.window) }
  }

  Room { minutes: min(minutes, free.minutes_in(day)), open: free.parts.map(gap => gap.span) }
}

pub proof fn filling_is_safe(room: Room, work: [Shift], extra: [Shift], limits: [Cap]) {
  require fits(extra, room), are_apart(work), is_within_all(work, limits)
  require is_safe(room, work, limits)
  claim are_apart(work + extra) and is_within_all(work + extra, limits)
}
