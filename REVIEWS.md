# Reviews

## 2027-01-07, at cd2d914
One bug, which needs two slips in one file. The cases use example/setup.json unless they say otherwise.

### What was tried
- `check`, `trim`, `plan` and `room`, with `--csv` and `--employer`, against a new model that goes by
  half hours, on 4,000 random setups and schedules. They had birthdays, 29 February, curfews past
  midnight, any first day of the week, overlaps and copies. No answer differed.
- Odd files: other line endings and encodings, a byte-order mark, repeated columns, two files joined,
  files cut short, stray quotes, control characters, and names that look like formulas. Also a file
  given again through a link, `--csv` piped back in, a full disk, odd setups, and the years 0 and 9999.
- A million shifts: 3 to 5 s a command for 2,000 teenagers over a year. For 1,000 over four years,
  5 to 7 s, and 17 s for `room` on every date.
- The library was only tried through the command and example/demo.stet.

### Bug: two ditto marks still hide a shift, if its row leaves off an empty last cell
shifts.csv, where line 3 has no comma for its empty note:

    teen,employer,date,start,end,note
    Maya,Cafe,2027-01-09,10:00,11:00,
    Maya,",2027-01-11,15:00,21:00
    Omar,",2027-01-16,12:00,13:00,swap

**Right answer:** `check setup.json shifts.csv` stops with exit code 2. NOTES.md says that every row
is counted for the teenager that it names or the command stops (rule 8), and that a quoted cell that
looks like rows of shifts stops it. README.md's exception is for unreadable dates and times, and these
are all readable. Either slip alone, the ditto marks or the missing comma, is refused.

**What it did:** printed "No violations." with exit code 0. Maya's Monday shift, which is three hours
over her limit and two past her curfew, is lost. `plan --from 2027-01-12` says "Nothing to change.",
and `room` offers her 3:00 more that Monday. `trim --csv` gives Omar's Saturday shift to Maya.

### For the owner to decide
Each was seen. They look deliberate or are named as gaps, but could hurt someone.
1. **An employer that's spelled two ways can get a clean record.** With a good shift at `Joe's Cafe`
   and a bad one at `Joe’s Cafe` (a curly apostrophe), `check --employer "Joe's Cafe"` says "No
   violations." The same goes for a doubled space inside the name, `Işık` and `IŞIK`, and a row whose
   employer is blank. A copy with the other spelling gets "drop the shift". Should near matches and
   blank employers be refused, or warned of?
2. **`room` takes a shift with the wrong year without a word.** Given `Maya,Cafe,2026-01-11,15:30,18:30`,
   a typo for 2027, it offers 3:00 on 2027-01-11. `check` refuses that file, and NOTES.md says that a
   date that a calendar doesn't cover stops the command. Should `room` refuse it too?
3. **A shift that's too late for the calendar is hard to find.** With shifts on 2027-01-11 and
   2028-01-12, `check` says that the calendar "has to cover 2027-08-15". No row has that date, and no
   file or line is named. Staff may widen `covers`, and so make the mistyped date a day off.
4. **One employer's list can show when the other job is.** Cafe's list marks 12:00-13:00 of its
   12:00-16:00 shift with "overlaps another shift", so the other job ends at 13:00.
5. **A missing file or missing rows aren't noticed.** With bakery.csv left out, or cut off after its
   headings, Maya's "over 3:00 in the day" on 2027-01-11 disappears.
6. **Evening times on the 12-hour clock can pass as morning ones.** `Maya,Cafe,2027-01-24,5:00,11:00`
   has no violation, while 17:00-23:00 breaks her curfew.
7. **A school with no `class_hours` bans no work in class.** Omar may work 09:00-12:00 on Monday
   2027-01-11, a school day.
8. **A very early `earliest_start` all but removes the night.** With 00:01, or with 00:30 and curfews
   of 25:00, Maya may work 01:00-04:00 on a school day, 2027-01-20.

The gaps that the owner has already accepted are as README.md says: a wrong date inside `covers`, a
believable wrong birth, unreadable times between stray quotes, and a change of the clocks.

## 2027-01-07, a second look, at 17b9c4f
Two bugs, both with a `'` at the start of a cell. The bug above is still there. The cases use
example/setup.json unless they say otherwise.

### What was tried
- The library, added to a new project: its failures, repeated ids, no shifts, a shift of a week, and
  plans from the first and last dates. With 100,000 tied shifts, or 16 years of them, no call took a
  second.
- 600 random schedules with times to the minute. Each employer's `--csv` from `trim` and from `plan`
  was accepted separately. Together they left no violation outside the worked shifts, and a new plan,
  that day or later, changed nothing.
- About 3,000 random names of signs, digits and spaces, for a teenager and an employer, through
  `--employer` and `--csv` and back. Apart from bug 2, only five went wrong, and they end in a tab.
- Other ways to write dates and times, extra columns, misplaced and repeated options, and 30 odd setups.
- 400,000 shifts for 2,000 teenagers, with a calendar each, with five years of `extra_days`, and with
  `covers` up to 9999: under 3 s a command.

### Bug 1: two ditto marks also hide a shift whose times have a `'` before them
That's how people keep a spreadsheet from changing a time, and the command reads `'15:00` as 15:00.
Unlike in the bug above, every row has all its cells. shifts.csv:

    teen,employer,date,start,end
    Maya,Cafe,2027-01-09,10:00,11:00
    Maya,",2027-01-11,'15:00,'21:00
    Omar,",2027-01-16,12:00,13:00

**Right answer:** `check setup.json shifts.csv` stops with exit code 2, as it does without the `'`
marks (rule 8 in NOTES.md). README.md's exception is for unreadable times, and these are readable: with
`Cafe` for the ditto marks, `check` marks the shift as over 3:00 and after the curfew.

**What it did:** printed "No violations." with exit code 0. `trim --csv` loses Maya's Monday shift and
gives her Omar's Saturday one.

### Bug 2: a name such as `'50s Diner` loses its apostrophe, and then isn't found
shifts.csv:

    teen,employer,date,start,end
    Maya,'50s Diner,2027-01-11,15:00,21:00

**Right answer:** `check setup.json shifts.csv --employer "'50s Diner"` marks that shift, spells the
employer as the row does, and exits with 1. TICKET.md only has it stop if no row has that employer.

**What it did:** stopped with exit code 2 and `no row has the employer "'50s Diner"`, as do `trim` and
`plan`. Without `--employer`, the table and the `--csv` schedule say `50s Diner`. `'21' Club` isn't
found either, and `'Ohana Grill #2` is changed too, though `'Ohana` and `Cafe '88` are kept.

It's the same for a teenager. One who is `'Ana Fifita 2` in both files gets `no teenager is named "Ana
Fifita 2"`. And if the setup has both `'Ana 2`, born 2012-10-01, and `Ana 2`, born 2009-10-01, at Lincoln
High, then `'Ana 2,Cafe,2027-01-11,18:00,22:00` is counted for the older one. `check` says "No
violations." of a 14-year-old who works three hours past her curfew.

### For the owner to decide
Each was seen. They follow the eight above.

9. **Other columns are ignored without a word.** With the headings `…,start,end,start2,end2`, or two
   blank ones, `Maya,Cafe,2027-01-11,15:00,17:00,18:00,22:00` has no violation. A shift whose `status` is
   "canceled" still counts, so `trim` keeps it and drops a real one. `--csv` leaves out all such columns,
   notes included. Should unknown columns be warned of?
10. **A file that's named twice gets "delete this copy" for a shift with only one row.** So does
    `trim setup.json a.csv ./a.csv`. The table names no file or line, so staff may delete the only row.
    Should a repeated file be refused?
11. **A ditto mark that's properly quoted, as a spreadsheet saves it, is an employer named `"`.** With a
    good shift at Cafe and `Maya,"""",2027-01-11,15:00,21:00` below it, `check --employer Cafe` says "No
    violations." That's another way into item 1.
12. **Swapped times are taken for a very long shift.** For `Maya,Cafe,2027-01-16,14:00,10:00`,
    `plan --from 2027-01-11 --csv` books her from 16:00 to 24:30, with exit code 0. Should a shift of 20
    hours be refused?
13. **A term that's left out becomes a vacation.** Without Lincoln High's spring term, Maya may work
    13:00-21:00 on Monday 2027-01-11. `"terms": []` and `"weekdays": []` are accepted too, and so are a
    curfew of 47:00 and a daily limit of 30:00.
