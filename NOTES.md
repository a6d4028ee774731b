# Notes

## Open questions about the spec
None.

## Rules that must always hold
1. Minutes from all of a teenager's employers count toward the same limits, even in a list for one
   employer.
2. The evening curfew depends on whether the next day is a school day.
3. Looser limits never start before the birthday.
4. Accepting all the suggested trims leaves no violation. A trim never adds or moves work, and cuts
   no more than it has to.
5. A minute of a shift is marked with each limit that it breaks, and no other.
6. Taking on the extra work that a day is said to hold breaks no limit, and the day holds no more.
7. A date that the school's calendar doesn't cover is never taken for a day off, and a shift on such
   a date is never ignored for a teenager who is reported on.
8. Every line of a shift file, but for the headings and blank rows, is one shift of the teenager
   that it names, or the command stops. A row is blank if all its cells are.
9. No date that staff write in a calendar is ignored for lying outside what it covers.
10. A plan never changes a worked shift, and accepting it leaves no violation in any other shift.
11. A plan leaves every other shift whole, drops it, or cuts it to one stretch of itself that's at
    least the shortest length.
12. In a plan, a shift never loses time to one whose turn comes later.
13. A table or a schedule for one employer never names another employer, or lists one of its shifts.
14. An employer that no row has stops the command, and never looks like a clean record. Nor is a
    list for one employer made while any row's employer has no letter or digit.
15. A schedule that `--csv` prints reads back with the same teenagers and employers.

## Other rules
- The week of a birthday has the stricter of the two weekly limits, for the whole week. Daily limits
  and curfews change on the birthday itself.
- A 29 February birthday falls on 1 March in other years.
- One school day makes a school week.
- Minutes that two shifts share count once toward the limits, and are a violation of the shift that
  starts later.
- Times are as on the wall clock, and every date has 24 hours, even when the clocks change.
- A school has one set of class hours, which binds every age, even in a band with no limits.
- A week has one limit, and every minute in it counts. In the week of the first birthday on which
  work is allowed, that includes any minutes before the birthday, which are also marked as too young.
  That's so even if there's no shift on or after the birthday.
- A minute counts toward the date and the week in which it falls, so a shift that runs past midnight
  is shared between two dates.
- A day's or a week's limit is broken by its latest minutes, whoever the employer is. When marking,
  minutes at banned times count toward those limits too.
- A trim first cuts banned times, and then the latest minutes of each day and week, so it may cut less
  than was marked.
- A curfew after midnight belongs to the evening before, and goes by the teenager's age on that date.
  If it's as late as the next morning's earliest start, as 25:00 is with 00:30, it bans nothing.
- Only `plan` and `trim`'s table tell a copy from a shift. `check` marks it as an overlap.
- Two files with the same text stop the command even if `--teen` or `--employer` leaves out all their
  shifts. Files that differ by as little as a line ending aren't the same.
- In a plan, a day's or a week's limit is broken by the shift whose turn takes it over, even if that
  isn't the latest one. Minutes that it shares with other work add nothing, so they only break the
  limit where `check` would mark them for it.
- A plan keeps nothing more in a day or a week that the worked shifts have already taken over its
  limit.
- In a name, a tab, a no-break space and any other white space count as spaces. A setup is refused if
  two teenagers' names match.
- A shift for an unknown name, or one that ends when it starts, stops the command.
- A shift whose start is written past 24:00 is shown under the next date, and a plan takes that for
  the date on which it starts. It stops the command if its end, even on that next date, is earlier.
  If the calendar doesn't cover it, the message gives the date as the row has it.
- A line break is LF, CR, a vertical tab, a form feed, U+0085, U+2028 or U+2029. One in a quoted cell
  stops the command even if the row is otherwise blank. If a name in the setup has one, `--csv` writes
  a space. It leaves off the spaces around a name that has `=`, `+`, `-`, `@` or a tab.
- `--csv` doesn't guard a name that's written like a number, such as `-5`. One that's just a `+` or a
  `-` and a number's punctuation, such as `+.`, has no guard either, so a `'` before it is kept.
- A bad value, a missing field or an unknown field in a calendar is reported with its school's name.
  A file that isn't JSON at all is reported by its line and column.
- A teenager has one calendar. For someone who changes school, staff write one that joins the two.
- A list for one employer gives the same reasons as the whole list. So "overlaps another shift" or
  "over 3:00 in the day" may show that a teenager has other work, though never where.
- With `--employer`, a row whose employer has no letter or digit stops the command even if `--teen`
  names someone else. Letters and digits of any script count.
- With `--employer`, a date that a calendar doesn't cover stops the command even if it's in another
  employer's shift, or the teenager doesn't work for the one that was asked for.
