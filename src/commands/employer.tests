// Lists for one employer, by --employer.
import csv
import random
import server/scenarios { CommandResult, run_command }
import ../busy { busy_world }
import ../clock
import ../main {
  answer_to, employer_commands, file_of, header, no_employer, northgate, not_covered, refusal,
  with_example, with_inputs,
}
import ../model { Day, World }
import ../model_files { table_rows }

const bakery_and_pool = """
  teen,employer,date,start,end
  Maya,Corner Bakery,2027-01-11,16:00,19:30
  Leo,Corner Bakery,2027-01-16,06:00,10:00
  Maya,Pool,2027-01-17,12:00,14:00

  """

const cinema_only = """
  teen,employer,date,start,end
  Leo,Cinema,2027-01-12,16:00,21:00
  Maya,Cinema,2027-01-16,10:00,14:00
  Maya,Cinema,2027-01-13,17:00,19:30

  """

// Three employers' shifts, and any more rows after them.
fn three_employers(more_rows: Str = "") -> List<Text> { [bakery_and_pool, cinema_only + more_rows] }

test "check --employer marks just that employer's shifts, and exits by them" with scenarios {
  expect answer_to("check --employer Cinema", three_employers()) == CommandResult {
    exit_code: 1,
    stdout: """
      Teen  Employer  Date            Shift        Part         Why
      Maya  Cinema    Wed 2027-01-13  17:00-19:30  19:00-19:30  after the 19:00 curfew
      Leo   Cinema    Tue 2027-01-12  16:00-21:00  20:00-21:00  over 4:00 in the day

      """,
  }

  expect answer_to("check --employer Pool", three_employers())
    == CommandResult { stdout: "No violations.\n" }
}

// This would break no rule if it were Maya's only shift that day.
const after_the_cinema = "Maya,Pool,2027-01-16,13:30,19:00\n"

test "check --employer still counts the other employers' minutes" with scenarios {
  expected = CommandResult {
    exit_code: 1,
    stdout: """
      Teen  Employer  Date            Shift        Part         Why
      Maya  Pool      Sat 2027-01-16  13:30-19:00  13:30-14:00  overlaps another shift
      Maya  Pool      Sat 2027-01-16  13:30-19:00  18:00-19:00  over 8:00 in the day

      """,
  }

  expect answer_to("check --employer Pool", three_employers(after_the_cinema)) == expected
}

test "another employer's minutes count even if they're during classes" with scenarios {
  first = file_of(["Maya,Bakery,2027-01-11,14:30,17:00"])
  second = file_of(["Maya,Cinema,2027-01-11,17:00,19:00"])
  expect answer_to("check --employer Cinema", [first, second]) == CommandResult {
    exit_code: 1,
    stdout: """
      Teen  Employer  Date            Shift        Part         Why
      Maya  Cinema    Mon 2027-01-11  17:00-19:00  17:30-19:00  over 3:00 in the day

      """,
  }
}

test "trim --employer lists that employer's shifts and copies, as each row spells it"
    with scenarios {
  expected = CommandResult {
    stdout: """
      Teen  Employer  Date            Shift         Cut  Suggested
      Maya  Cinema    Wed 2027-01-13  17:00-19:30  0:30  17:00-19:00
      Maya  CINEMA    Sat 2027-01-16  10:00-14:00  4:00  listed twice: delete this copy
      Leo   Cinema    Tue 2027-01-12  16:00-21:00  1:00  16:00-20:00

      """,
  }

  with_copy = three_employers("Maya,CINEMA,2027-01-16,10:00,14:00\n")
  expect answer_to("trim --employer ' cinema '", with_copy) == expected
  expect answer_to("trim --employer Pool", three_employers())
    == CommandResult { stdout: "Nothing to trim.\n" }
}

test "trim --csv --employer prints the headings, and then that employer's rows" with scenarios {
  expect answer_to("trim --csv --employer 'Corner Bakery'", three_employers()) == CommandResult {
    stdout: """
      teen,employer,date,start,end
      Maya,Corner Bakery,2027-01-11,16:00,19:00
      Leo,Corner Bakery,2027-01-16,06:00,10:00

      """,
  }

  expect answer_to("trim --csv --employer Pool --teen Leo", three_employers())
    == CommandResult { stdout: header }
}

test "plan --employer lists that employer's changes, and another's worked shift can't make it fail"
    with scenarios {
  expect answer_to("plan --from 2027-01-12 --employer Cinema", three_employers()) == CommandResult {
    stdout: """
      Teen  Employer  Date            Shift         Cut  Suggested    Why
      Maya  Cinema    Wed 2027-01-13  17:00-19:30  0:30  17:00-19:00  after the 19:00 curfew
      Leo   Cinema    Tue 2027-01-12  16:00-21:00  1:00  16:00-20:00  over 4:00 in the day

      """,
  }
}

test "with --teen and --employer, both apply" with scenarios {
  options = "--from 2027-01-12 --csv --teen Maya --employer 'corner bakery'"
  expect answer_to("plan {options}", three_employers()) == CommandResult {
    exit_code: 1,
    stdout: header + "Maya,Corner Bakery,2027-01-11,16:00,19:30\n",
  }

  expect answer_to("plan --from 2027-01-13 --teen Leo --employer Pool", three_employers())
    == CommandResult { stdout: "Nothing to change.\n" }
}

test "an employer that no row has is refused, by name" with scenarios {
  name = each("Cinnema", "Bakery", "Maya", "")
  expect answer_to("{each(employer_commands())} --employer '{name}'", three_employers())
    == refusal("no row has the employer \"{name}\"")
}

test "a mistake in another employer's row is still refused" with scenarios {
  (row, expected) = each(
    ("Lee,Cinema,2027-01-14,16:00,17:00", refusal(`b.csv: line 5: no teenager is named "Lee"`)),
    ("Leo,Cinema,2026-01-14,16:00,17:00", not_covered("b.csv: line 5", "Leo", "2026-01-14")),
  )
  expect answer_to("{each(employer_commands())} --employer Pool", three_employers(row)) == expected
}

test "--employer is in the help, and can't be given twice" with scenarios {
  command = each(employer_commands())
  with_example(() => {
    expect run_command("--help").stdout.contains("--employer NAME")
    expect run_command("{command} --help").stdout.contains("--employer NAME")
    answer = run_command("{command} setup.json cinema.csv --employer 'Star Cinema' --employer Pool")
    expect answer.exit_code == 2 and answer.stdout == ""
    expect answer.stderr.contains("--employer was given twice")
  })
}

test "limits and room don't take --employer" with scenarios {
  command = each("limits setup.json", "room setup.json cinema.csv")
  with_example(() => {
    answer = run_command("{command} --from 2027-01-11 --to 2027-01-11 --employer 'Star Cinema'")
    expect answer.exit_code == 2 and answer.stdout == ""
    expect answer.stderr.contains("unknown option --employer")
  })
}

// Each employer has two spellings. The others' names are easy to mistake for the first one's.
const lookalikes: [[Str; 2]; 3] = [
  ["Café", "CAFE\u{301}"],
  ["Cafe", "cafe"],
  ["Café Royal", "café royal"],
]

type Lookalike = Int where 0 <= it < 3

// Gives the world's jobs to any teenager and employer, and lists some of them twice.
fn mixed_rows(world: World, seed: u64) -> List<List<Text>> {
  var rng = random.new(seed), rows = List<List<Text>>()
  for job in world.jobs {
    teen = if rng.chance(0.8) { "Zoë" } else { "Ben" }
    (start, end) = (clock.format_hours(job.start), clock.format_hours(job.end))
    for _ in 0..rng.between(1, 2) {
      rows.push([teen, lookalikes[rng.below(3)][rng.below(2)], "{world.date(job.day)}", start, end])
    }
  }

  rows
}

// The whole lists are compared with the model in against_model.tests.
test "a list for one employer is the whole list, less the other employers' rows" (
  seed: u64,
  from: Day,
  employer: Lookalike,
  is_for_one_teen: Bool,
) with scenarios {
  world = busy_world(seed)
  shifts = mixed_rows(world, seed)
  ours = lookalikes[employer]
  inputs = "setup.json a.csv" + if is_for_one_teen { " --teen Ben" } else { "" }
  text = header + shifts.map(row => row.join(",") + "\n").join("")
  with_inputs(model_files.setup_file(world), [text], () => {
    plan_rows = table_rows(run_command("plan --from {world.date(from)} {inputs}").stdout)
    has_broken = plan_rows.any(row => ours.has(row[1]) and row[5] == "already worked")

    for command in employer_commands(plan_from: "{world.date(from)}") {
      answer = run_command("{command} {inputs} --employer ' {ours[1]} '")
      if not shifts.any(row => ours.has(row[1])) {
        expect answer == refusal("no row has the employer \" {ours[1]} \"")
        continue
      }

      expected = rows_printed(command, run_command("{command} {inputs}").stdout)
        .filter(row => ours.has(row[1]))
      expect rows_printed(command, answer.stdout) == expected
      is_broken = if command == "check" {
        not expected.is_empty()
      } else {
        command.starts_with("plan") and has_broken
      }

      expect answer.exit_code == if is_broken { 1 } else { 0 }
    }
  })
}

fn rows_printed(command: Str, output: Str) -> List<List<Text>> {
  if command.ends_with("--csv") { csv.rows(output, ',')[1..] } else { table_rows(output) }
}

test "a row with no employer is listed with the rest, and a blank --employer can't choose it"
    with scenarios {
  text = "{header}Leo,,2027-01-14,21:00,23:00\n"
  expect answer_to("check", [text]) == CommandResult {
    exit_code: 1,
    stdout: """
      Teen  Employer  Date            Shift        Part         Why
      Leo             Thu 2027-01-14  21:00-23:00  22:00-23:00  after the 22:00 curfew

      """,
  }

  expect answer_to("check --employer '{each("", " ")}'", [text]) == no_employer("a.csv: line 2")
}

test "a row with a blank or a ditto mark for its employer stops --employer" with scenarios {
  employer = each("", `""""`)
  rows = "Maya,Cafe,2027-01-09,10:00,11:00\nMaya,{employer},2027-01-11,15:00,21:00\n"
  expect answer_to("check --employer Cafe", [header + rows]) == no_employer("a.csv: line 3")
}

const signs: List<Str> = [
  "",
  " ",
  `""""`,
  "''",
  "-",
  "?",
  "\u{3003}",
  "”",
  "\u{200b}",
  "\u{301}",
  "☕",
]

const letters_and_digits: List<Str> = ["x", "7", "é", "店", "٣"]

test "--employer stops exactly when some row's employer has no letter or digit" (
  before: u8,
  letter: u8?,
  is_in_first_file: Bool,
  is_leos: Bool,
) with scenarios {
  var employer = "{signs[Int(before) % signs.size]}"
  if letter is some(n) {
    employer = employer.replace(`"`, "") + letters_and_digits[Int(n) % letters_and_digits.size]
  }

  row = "{if is_leos { "Leo" } else { "Maya" }},{employer},2027-01-14,21:00,23:00\n"
  line = if is_in_first_file { "a.csv: line 5" } else { "b.csv: line 5" }
  files = if is_in_first_file { [bakery_and_pool + row, cinema_only] } else { three_employers(row) }
  with_inputs(northgate, files, () => {
    for command in employer_commands() {
      whole = "{command} setup.json a.csv b.csv --teen Maya"
      expect run_command(whole).stderr == ""
      answer = run_command("{whole} --employer Pool")
      expect if letter is none { answer == no_employer(line) } else { answer.stderr == "" }
      expect run_command("{whole} --employer ' '").exit_code == 2
    }
  })
}
