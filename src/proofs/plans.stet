// What a plan does for the teenager and the employer, whatever way it's worked out.
part of rulebook

// Each shift in a plan is as it was, is dropped, or is one stretch of itself that's long enough.
pub proof fn plans_only_shorten(
  rulebook: Rulebook,
  shifts: [Shift],
  employers: [Text],
  from: Date,
  shortest: Shortest,
) {
  require employers.size == shifts.size
  claim if rulebook.plan(shifts, employers, from, shortest) returns found {
    every turn in found.turns {
      shifts.has(turn.shift)
        and (turn.keep == turn.shift.span
          or (turn.shift.span.start >= clock.midnight(from)
            and if turn.keep is some(stretch) {
              turn.shift.span.contains(stretch) and stretch.minutes() >= shortest.minutes
            }))
    }
  }
}

// Once a plan is accepted, no minute of a shift that wasn't yet worked has a mark.
pub proof fn plans_leave_no_violation(
  rulebook: Rulebook,
  shifts: [Shift],
  employers: [Text],
  from: Date,
  shortest: Shortest,
) {
  require employers.size == shifts.size
  claim if rulebook.plan(shifts, employers, from, shortest) returns found {
    rulebook.check(found.schedule()) returns marks and every part in found.schedule() {
      part.span.start < clock.midnight(from)
        or every violation in marks { not violation.part.span.overlaps(part.span) }
    }
  }

  if rulebook.plan(shifts, employers, from, shortest) returns found
      and rulebook.check(found.schedule()) returns marks {
    spec schedule = found.schedule()
    turns_stay_clear(found.turns, rulebook.caps, clock.midnight(from), shortest)
    prove every part in schedule {
      if part.span.start >= clock.midnight(from) { is_clear(part.span, schedule, rulebook.caps) }
    } by {
      prove kept_in(found.turns).has(part)
      clear_in_any_order(part.span, kept_in(found.turns), schedule, rulebook.caps)
    }

    prove every part in schedule {
      if part.span.start >= clock.midnight(from) {
        every violation in marks { not violation.part.span.overlaps(part.span) }
      }
    } by {
      clear_is_unmarked(rulebook, schedule, part.span)
    }
  }
}

// The span is worked once, and all the work keeps within every cap that the span has a minute in.
spec fn is_clear(span: Span, work: [Shift], caps: [Cap]) -> Bool {
  (every minute in span.start..span.end { work.count(part => part.span.has(minute)) == 1 })
    and every cap in caps {
      if cap.window.overlaps(span) {
        time_at_work(work, cap.window.start, cap.window.end) <= cap.allowance
      }
    }
}

proof fn turns_stay_clear(turns: [Turn], caps: [Cap], from: Int, shortest: Shortest) {
  require are_right(turns, caps, from, shortest)
  require every j in 0..turns.size {
    every i in 0..j { turns[i].is_worked or not turns[j].is_worked }
  }

  claim every part in kept_in(turns) {
    if part.span.start >= from { is_clear(part.span, kept_in(turns), caps) }
  }

  last = turns.last() else return
  earlier = turns[..turns.size - 1]
  turns_stay_clear(earlier, caps, from, shortest)
  if last.is_worked {
    // Worked shifts go first, so there's nothing yet for one to spoil.
    prove every turn in turns {
      turn.keep == turn.shift.span and turn.shift.span.start < from
    }
  } else if last.keep is some(span) {
    added = Shift { id: last.shift.id, span }
    prove kept_in(turns) == kept_in(earlier) + [added]
    fitting_keeps_clear(kept_in(earlier), added, caps)
  }
}

proof fn fitting_keeps_clear(work: [Shift], added: Shift, caps: [Cap]) {
  require fitting.fits(added.span, work, caps)
  claim is_clear(added.span, work + [added], caps)
  claim every part in work {
    if is_clear(part.span, work, caps) { is_clear(part.span, work + [added], caps) }
  }

  prove every cap in caps {
    time_at_work(work + [added], cap.window.start, cap.window.end)
      == time_at_work(work, cap.window.start, cap.window.end)
        + timeline.minutes_of(added.span, cap.window.start, cap.window.end)
  } by {
    free_time_is_added(work, added, cap.window.start, cap.window.end)
  }
}

proof fn free_time_is_added(work: [Shift], added: Shift, from: Int, to: Int) {
  require timeline.is_free(work, added.span)
  claim time_at_work(work + [added], from, to)
    == time_at_work(work, from, to) + timeline.minutes_of(added.span, from, to)
  decreases to - from

  if from < to { free_time_is_added(work, added, from, to - 1) }
}

proof fn clear_in_any_order(span: Span, work: [Shift], sorted: [Shift], caps: [Cap]) {
  require is_clear(span, work, caps), is_permutation(sorted, work)
  claim is_clear(span, sorted, caps)
}

proof fn clear_is_unmarked(rulebook: Rulebook, work: [Shift], span: Span) {
  require is_clear(span, work, rulebook.caps)
  claim if rulebook.check(work) returns marks {
    every violation in marks { not violation.part.span.overlaps(span) }
  }

  if rulebook.check(work) returns marks
      and marks.first_where(it => it.part.span.overlaps(span)) is some(violation) {
    minute = max(span.start, violation.part.span.start)
    spec day = rulebook.days[(minute - rulebook.period.start) / clock.minutes_per_day]
    prove clock.whole_day(day.date).has(minute)
    prove is_marked(marks, violation.part.id, minute, violation.rule)
    prove work.count(part => part.span.has(minute)) == 1
    prove not is_double_booked(work, violation.part.id, minute)
    caps.spent_caps_are_broken_rules(work, rulebook.caps, rulebook.days)
    prove every cap in rulebook.caps {
      if cap.window.has(minute) { time_at_work(work, cap.window.start, minute) < cap.allowance }
    } by {
      timeline.time_adds_up(work, cap.window.start, minute + 1, cap.window.end)
    }
  }
}
