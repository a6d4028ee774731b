# Notes

## Open questions about the spec
None.

## Rules that must always hold
1. Minutes from all of a teenager's employers count toward the same limits, even in a list for one
   employer.
2. The evening curfew depends on whether the next day is a school day.
3. Looser limits never start before the birthday.
4. A minute of a shift is marked with each limit that it breaks, and no other.
5. Accepting all the suggested trims leaves no violation. A trim never adds or moves work, and cuts
   no more than it has to.
6. Taking on the extra work that a day is said to hold breaks no limit, and the day holds no more.
7. A plan never changes a worked shift. It leaves every other shift whole, drops it, or cuts it to one
   stretch of itself that's at least the shortest length, and accepting it leaves no violation in
   any of those. A shift never loses time to one whose turn comes later.
8. A date that the school's calendar doesn't cover is never taken for a day off. Nor is it ignored,
   whether staff wrote it in that calendar or a teenager who is reported on has a shift then.
9. Every line of a shift file, but for the headings and blank rows, is one shift of the teenager
   that it names, or the command stops. A row is blank if all its cells are.
10. A table or a schedule for one employer never names another employer, or lists one of its shifts.
    It never gives a clean record by mistake, so the command stops if no row has that employer, or
    if any row's employer has no letter or digit.
11. A schedule that `--csv` prints reads back with the same teenagers and employers.

## Other rules
**Limits**
- A 29 February birthday falls on 1 March in other years.
- One school day makes a school week.
- A curfew that's as late as the next morning's earliest start, as 25:00 is with 00:30, bans nothing.
- A teenager has one calendar. For someone who changes school, staff write one that joins the two.

**Counting**
- Every minute counts toward the date and the week in which it falls, even at a banned time, so a
  shift that runs past midnight is shared between two dates. In the week of the first birthday on
  which work is allowed, that includes the minutes that are marked as too young, even if there's no
  shift on or after the birthday.
- In `check`, a day's or a week's limit is broken by its latest minutes, whoever the employer is. A
  trim first cuts banned times, and then the latest minutes of each day and week, so it may cut less
  than was marked.
- In a plan, a day's or a week's limit is broken by the shift whose turn takes it over, even if that
  isn't the latest one. Minutes that it shares with other work add nothing, so they only break the
  limit where `check` would mark them for it. Nothing more is kept in a day or a week that the
  worked shifts have already taken over its limit.

**Reading and writing files**
- A shift for an unknown name, or one that ends when it starts, stops the command.
- A shift whose start is written past 24:00 is shown under the next date, and a plan takes that for
  the date on which it starts. It stops the command if its end, even on that next date, is earlier.
  If the calendar doesn't cover it, the message gives the date as the row has it.
- Two files with the same text, or with `--employer` a row with no letter or digit for its employer,
  stop the command even if the options leave out those shifts. Files that differ by as little as a
  line ending aren't the same, and letters and digits of any script count.
- In a name, a tab, a no-break space and any other white space count as spaces. A setup is refused if
  two teenagers' names match.
- A line break is LF, CR, a vertical tab, a form feed, U+0085, U+2028 or U+2029. One in a quoted cell
  stops the command even if the row is otherwise blank.
- `--csv` writes a space for a line break in a setup's name, and leaves off the spaces around such a
  name if it has `=`, `+`, `-`, `@` or a tab.
- `--csv` doesn't guard a name that's written like a number, such as `-5`. One that's just a `+` or a
  `-` and a number's punctuation, such as `+.`, has no guard either, so a `'` before it is kept.
- A bad value, a missing field or an unknown field in a calendar is reported with its school's name.
  A file that isn't JSON at all is reported by its line and column.
