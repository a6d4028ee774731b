// What a trim does for the teenager, whatever way it's worked out.
part of rulebook

pub proof fn trims_leave_no_violation(rulebook: Rulebook, shifts: [Shift]) {
  claim if rulebook.trim(shifts) returns trimmed { rulebook.check(trimmed).is_empty() }
}

// No other way of cutting the shifts down to the limits would keep more paid work.
pub proof fn trims_keep_the_most(rulebook: Rulebook, shifts: [Shift], other: [Shift]) {
  require rulebook.allows(other), every part in other { is_part_of(part, shifts) }
  claim if rulebook.trim(shifts) returns trimmed { total_minutes(other) <= total_minutes(trimmed) }

  if rulebook.trim(shifts) returns trimmed {
    // A minute that was cut breaks a rule of its date, so that rule's cap is full.
    caps.spent_caps_are_broken_rules(trimmed, rulebook.caps, rulebook.days)
    prove every minute: Int {
      if is_busy(other, minute) and not is_busy(trimmed, minute) {
        is_full(trimmed, rulebook.caps, minute)
      }
    } by {
      spec day = rulebook.days[(minute - rulebook.period.start) / clock.minutes_per_day]
      prove clock.whole_day(day.date).has(minute)
    }

    stays_ahead(trimmed, other, rulebook.caps, rulebook.period.start, rulebook.period.end)
  }
}

spec fn is_full(work: [Shift], caps: [Cap], minute: Int) -> Bool {
  any cap in caps {
    cap.window.has(minute) and time_at_work(work, cap.window.start, minute) >= cap.allowance
  }
}

// Where `other` has a minute that `kept` lacks, `kept` has filled a cap by then. `other` can't have
// done more in that cap's window, so the two only have to be compared up to its start.
proof fn stays_ahead(kept: [Shift], other: [Shift], caps: [Cap], start: Minute, to: Minute) {
  require are_apart(kept), are_apart(other), is_within_all(other, caps)
  require every part in kept { start <= part.span.start }
  require every minute: Int {
    if is_busy(other, minute) and not is_busy(kept, minute) { is_full(kept, caps, minute) }
  }

  claim minutes_between(other, start, to) <= minutes_between(kept, start, to)
  decreases to - start

  if to <= start { return }
  last = to - 1
  if is_busy(other, last) and not is_busy(kept, last) {
    prove is_full(kept, caps, last)
    if caps.first_where(
      cap => cap.window.has(last) and time_at_work(kept, cap.window.start, last) >= cap.allowance
    ) is some(cap) {
      from = max(start, cap.window.start)
      timeline.counted_once(kept, kept, cap.window.start, last)
      prove minutes_between(kept, from, to) >= minutes_between(kept, cap.window.start, last)
      prove minutes_between(other, from, to)
        <= minutes_between(other, cap.window.start, cap.window.end)
      prove minutes_between(other, start, to)
        == minutes_between(other, start, from) + minutes_between(other, from, to)
      prove minutes_between(kept, start, to)
        == minutes_between(kept, start, from) + minutes_between(kept, from, to)
      stays_ahead(kept, other, caps, start, from)
    }
  } else {
    timeline.one_minute(kept, start, last)
    timeline.one_minute(other, start, last)
    stays_ahead(kept, other, caps, start, last)
  }
}
