# Reviews

## 2027-01-07, at cd2d914
One bug, which needs two slips in one file. The cases use example/setup.json unless they say otherwise.

### What was tried
- `check`, `trim`, `plan` and `room`, with `--csv` and `--employer`, against a new model that goes by
  half hours, on 4,000 random setups and schedules. They had birthdays, 29 February, curfews past
  midnight, any first day of the week, overlaps and copies. No answer differed.
- Odd files: other line endings and encodings, a byte-order mark, repeated columns, two files joined,
  files cut short, stray quotes, control characters, and names that look like formulas. Also a file
  given again through a link, `--csv` piped back in, a full disk, odd setups, and the years 0 and 9999.
- A million shifts: 3 to 5 s a command for 2,000 teenagers over a year. For 1,000 over four years,
  5 to 7 s, and 17 s for `room` on every date.
- The library was only tried through the command and example/demo.stet.

### Bug: two ditto marks still hide a shift, if its row leaves off an empty last cell
shifts.csv, where line 3 has no comma for its empty note:

    teen,employer,date,start,end,note
    Maya,Cafe,2027-01-09,10:00,11:00,
    Maya,",2027-01-11,15:00,21:00
    Omar,",2027-01-16,12:00,13:00,swap

**Right answer:** `check setup.json shifts.csv` stops with exit code 2. NOTES.md says that every row
is counted for the teenager that it names or the command stops (rule 8), and that a quoted cell that
looks like rows of shifts stops it. README.md's exception is for unreadable dates and times, and these
are all readable. Either slip alone, the ditto marks or the missing comma, is refused.

**What it did:** printed "No violations." with exit code 0. Maya's Monday shift, which is three hours
over her limit and two past her curfew, is lost. `plan --from 2027-01-12` says "Nothing to change.",
and `room` offers her 3:00 more that Monday. `trim --csv` gives Omar's Saturday shift to Maya.

### For the owner to decide
Each was seen. They look deliberate or are named as gaps, but could hurt someone.
1. **An employer that's spelled two ways can get a clean record.** With a good shift at `Joe's Cafe`
   and a bad one at `Joe’s Cafe` (a curly apostrophe), `check --employer "Joe's Cafe"` says "No
   violations." The same goes for a doubled space inside the name, `Işık` and `IŞIK`, and a row whose
   employer is blank. A copy with the other spelling gets "drop the shift". Should near matches and
   blank employers be refused, or warned of?
2. **`room` takes a shift with the wrong year without a word.** Given `Maya,Cafe,2026-01-11,15:30,18:30`,
   a typo for 2027, it offers 3:00 on 2027-01-11. `check` refuses that file, and NOTES.md says that a
   date that a calendar doesn't cover stops the command. Should `room` refuse it too?
3. **A shift that's too late for the calendar is hard to find.** With shifts on 2027-01-11 and
   2028-01-12, `check` says that the calendar "has to cover 2027-08-15". No row has that date, and no
   file or line is named. Staff may widen `covers`, and so make the mistyped date a day off.
4. **One employer's list can show when the other job is.** Cafe's list marks 12:00-13:00 of its
   12:00-16:00 shift with "overlaps another shift", so the other job ends at 13:00.
5. **A missing file or missing rows aren't noticed.** With bakery.csv left out, or cut off after its
   headings, Maya's "over 3:00 in the day" on 2027-01-11 disappears.
6. **Evening times on the 12-hour clock can pass as morning ones.** `Maya,Cafe,2027-01-24,5:00,11:00`
   has no violation, while 17:00-23:00 breaks her curfew.
7. **A school with no `class_hours` bans no work in class.** Omar may work 09:00-12:00 on Monday
   2027-01-11, a school day.
8. **A very early `earliest_start` all but removes the night.** With 00:01, or with 00:30 and curfews
   of 25:00, Maya may work 01:00-04:00 on a school day, 2027-01-20.

The gaps that the owner has already accepted are as README.md says: a wrong date inside `covers`, a
believable wrong birth, unreadable times between stray quotes, and a change of the clocks.
