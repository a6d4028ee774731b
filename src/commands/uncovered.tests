// Shifts on dates that the school's calendar doesn't cover.
import server/scenarios { run_command }
import ../main { answer_to, header, northgate, not_covered, shift_commands, with_inputs }

test "a mistyped year stops every command, which names its row" with scenarios {
  date = each("2026-01-11", "2028-01-12")
  rows = ["2027-01-11", date, "2027-01-13"].map(day => "Maya,Cafe,{day},15:30,18:30\n")
  expected = not_covered("a.csv: line 3", "Maya", date)
  expect answer_to(each(shift_commands()), [header + rows.join("")]) == expected
}

test "room doesn't offer the hours of a shift that has last year's date" with scenarios {
  text = "{header}Maya,Cafe,2026-01-11,15:30,18:30\n"
  expect answer_to("room --from 2027-01-11 --to 2027-01-11", [text])
    == not_covered("a.csv: line 2", "Maya", "2026-01-11")
}

// Northgate's calendar runs from a Saturday to a Saturday in the summer, so it can't say whether
// those two weeks have school. These dates are at its edges, far outside it and well inside.
const edge_dates: List<Str> = [
  "0000-01-01", "2026-01-11", "2026-07-31", "2026-08-01", "2026-08-02", "2026-08-03", "2027-01-11",
  "2027-07-24", "2027-07-25", "2027-07-26", "2027-07-31", "2028-01-12", "9999-12-30",
]

type ShiftTime = by_day | overnight | after_midnight
data DatedRow { is_maya: Bool, date: Int where 0 <= it < 13, time: ShiftTime }

fn DatedRow.teen(self) -> Str {
  if @is_maya { "Maya" } else { "Leo" }
}

fn DatedRow.written(self) -> Text {
  times = ["16:00,24:00", "23:00,00:30", "24:00,24:30"][Int(@time)]
  "{@teen().lower_ascii()},Cafe,{edge_dates[@date]},{times}\n"
}

// Whether all its minutes are from 2026-08-03 to 2027-07-25.
fn DatedRow.can_be_checked(self) -> Bool {
  first = if @time is :after_midnight { "2026-08-02" } else { "2026-08-03" }
  last = if @time is :by_day { "2027-07-25" } else { "2027-07-24" }
  first <= edge_dates[@date] <= last
}

test "a command stops exactly when a shift can't be checked, and names such a row" (
  first_file: [DatedRow; 2],
  second_file: DatedRow?,
  is_for_leo: Bool,
) with scenarios {
  files: List<(Str, List<DatedRow>)> = [
    ("a.csv", copy first_file[..]),
    ("b.csv", second_file.map(row => [row]) else []),
  ]
  var refusals = List<Text>()
  for (file, rows) in files {
    for index, row in rows {
      if row.can_be_checked() or (is_for_leo and row.is_maya) { continue }
      shift = "{row.teen()}'s shift on {edge_dates[row.date]}"
      refusals.push("teen-hours: {file}: line {index + 2}: {shift} can't be checked")
    }
  }

  texts = files.map(((_, rows)) => header + rows.map(it => it.written()).join(""))
  with_inputs(northgate, texts, () => {
    inputs = "setup.json a.csv b.csv" + if is_for_leo { " --teen Leo" } else { "" }
    for command in shift_commands() {
      answer = run_command("{command} {inputs}")
      expect (answer.exit_code == 2) == not refusals.is_empty()
      if answer.exit_code == 2 {
        expect answer.stdout == "" and refusals.any(start => answer.stderr.starts_with(start))
      }
    }
  })
}
