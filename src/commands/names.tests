// Which names match, and how they get into and out of files.
import csv
import server/scenarios { CommandResult, run_command }
import ../main { answer_to, bakery, example_setup, file_of, header, northgate, with_inputs }

test "an employer's list has its rows with a curly apostrophe or a doubled space" with scenarios {
  text = """
    teen,employer,date,start,end
    Maya,Joe's Cafe,2027-01-09,10:00,11:00
    Maya,Joe’s Cafe,2027-01-11,15:00,21:00
    Leo,Joe's  Cafe,2027-01-12,16:00,21:00
    Leo,Pool,2027-01-13,16:00,21:00
    """
  expect answer_to(`check --employer "Joe's Cafe"`, [text]) == CommandResult {
    exit_code: 1,
    stdout: """
      Teen  Employer     Date            Shift        Part         Why
      Maya  Joe’s Cafe   Mon 2027-01-11  15:00-21:00  18:00-21:00  over 3:00 in the day
      Maya  Joe’s Cafe   Mon 2027-01-11  15:00-21:00  19:00-21:00  after the 19:00 curfew
      Leo   Joe's  Cafe  Tue 2027-01-12  16:00-21:00  20:00-21:00  over 4:00 in the day

      """,
  }
}

// Those in a row are the same in a name, and no two rows are.
const apostrophes: [[Str; 3]; 3] = [["'", "‘", "’"], ["", "", ""], ["´", "´", "´"]]
const gaps: [[Str; 3]; 3] = [[" ", "   ", "\u{a0} "], ["", "", ""], ["-", "-", "-"]]

type OneOfThree = Int where 0 <= it < 3
data Spelling { apostrophe: OneOfThree, gap: OneOfThree, is_upper: Bool }

// `kind` chooses the rows, and so the name. The spelling chooses how it's typed.
fn Spelling.of(self, kind: (Int, Int)) -> Text {
  (mark, gap) = (apostrophes[kind.0][@apostrophe], gaps[kind.1][@gap])
  name = "O{mark}Neil{mark}s{gap}Cafe{gap}2"
  if @is_upper { name.upper_ascii() } else { name }
}

test "names match alike in --teen, --employer, the setup, a row and a copy" (
  one: Spelling,
  other: Spelling,
) with scenarios {
  kind = each((0, 0), (1, 0), (2, 0), (0, 1), (0, 2))
  (first, second, is_same) = (one.of((0, 0)), other.of(kind), kind == (0, 0))
  shift = "2027-01-11,16:00,17:00"
  setup = northgate.replace("Maya", first)
  as_employers = file_of(["Leo,{first},{shift}", "Leo,{second},{shift}"])
  as_teen = file_of(["{second},Pool,{shift}"])
  with_inputs(setup, [as_employers, as_teen], () => {
    for command in ["trim", "plan --from 2027-01-11"] {
      listed = run_command("{command} setup.json a.csv --employer \"{first}\"").stdout
      expect listed.contains("Leo   {second}  Mon") == is_same
      whole = run_command("{command} setup.json a.csv").stdout
      expect whole.contains(if is_same { "delete this copy" } else { "drop the shift" })
    }

    expect (run_command("check setup.json a.csv --teen \"{second}\"").exit_code == 0) == is_same
    expect (run_command("check setup.json b.csv").exit_code == 0) == is_same
  })

  with_both = setup.replace("Leo", second)
  expect answer_to("check", [as_teen], with_both).stderr.contains("two teenagers") == is_same
}

test "'50s Diner keeps its apostrophe, and '15:00 is still a time" with scenarios {
  text = "{header}Maya,'50s Diner,'2027-01-11,'15:00,'21:00\n"
  expect answer_to(`check --employer "'50s Diner"`, [text]) == CommandResult {
    exit_code: 1,
    stdout: """
      Teen  Employer    Date            Shift        Part         Why
      Maya  '50s Diner  Mon 2027-01-11  15:00-21:00  18:00-21:00  over 3:00 in the day
      Maya  '50s Diner  Mon 2027-01-11  15:00-21:00  19:00-21:00  after the 19:00 curfew

      """,
  }

  expect answer_to(each("trim --csv", "plan --from 2027-01-11 --csv"), [text])
    == CommandResult { stdout: header + `"Maya","'50s Diner","2027-01-11","15:00","18:00"` + "\n" }
}

test "the shifts of 'Ana 2 aren't counted for Ana 2, who is older" with scenarios {
  setup = northgate.replace("Maya", "'Ana 2").replace("Leo", "Ana 2")
  shifts = file_of(["'Ana 2,Cafe,2027-01-11,18:00,20:00"])
  expect answer_to("check", [shifts], setup) == CommandResult {
    exit_code: 1,
    stdout: """
      Teen    Employer  Date            Shift        Part         Why
      'Ana 2  Cafe      Mon 2027-01-11  18:00-20:00  19:00-20:00  after the 19:00 curfew

      """,
  }
}

test "every teenager is trimmed, and names that look like formulas read back" with scenarios {
  third = `"Valley Academy" }, { "name": "=Li", "born": "2012-10-01", "school": "Lincoln High" }`
  setup = example_setup.replace(`"Valley Academy" }`, third)
  trimmed = answer_to("trim --csv", [file_of(["=Li,@Home,2027-01-11,17:00,20:00"])], setup).stdout
  [_, row] = csv.rows(trimmed, ',') else panic("there's one shift")
  expect row == ["'=Li", "'@Home", "2027-01-11", "17:00", "19:00"]
  expect answer_to("trim --csv", [trimmed], setup).stdout == trimmed
}

test "a schedule reads back if a name in the setup ends with a line break" with scenarios {
  setup = example_setup.replace("Maya", "Maya" + each(`\n`, `\r\n`, `\u2028`))
  trimmed = answer_to("trim --csv", [bakery], setup).stdout
  expect answer_to("trim --csv", [trimmed], setup) == CommandResult { stdout: trimmed }
}
