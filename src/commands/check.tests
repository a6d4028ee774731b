// The command `check`.
import server/scenarios { CommandResult, run_command }
import ../main {
  answer_to, bakery, example_setup, file_of, northgate, not_covered, refusal, with_example,
}

test "check marks violations across both employers' files, and exits with 1" with scenarios {
  with_example(() => {
    expect run_command("check setup.json bakery.csv cinema.csv") == CommandResult {
      exit_code: 1,
      stdout: """
        Teen  Employer       Date            Shift        Part         Why
        Maya  Star Cinema    Mon 2027-01-11  17:45-19:30  18:45-19:30  over 3:00 in the day
        Maya  Star Cinema    Mon 2027-01-11  17:45-19:30  19:00-19:30  after the 19:00 curfew
        Maya  Star Cinema    Fri 2027-01-15  21:00-25:00  24:30-25:00  at night, before 05:00
        Omar  Corner Bakery  Fri 2027-01-15  06:30-11:00  06:30-07:00  at night, before 07:00
        Omar  Star Cinema    Sun 2027-01-17  16:00-20:00  19:00-20:00  after the 19:00 curfew

        """,
    }

    expect run_command("check setup.json bakery.csv --teen Maya")
      == CommandResult { stdout: "No violations.\n" }
  })
}

test "someone born on 29 February is too young until 1 March" with scenarios {
  setup = northgate.replace(`"from_age": 14`, `"from_age": 15`).replace("2011-05-10", "2012-02-29")
  shifts = file_of(["Maya,Bakery,2027-02-28,10:00,12:00", "Maya,Bakery,2027-03-01,16:00,19:00"])
  expect answer_to("check", [shifts], setup) == CommandResult {
    exit_code: 1,
    stdout: """
      Teen  Employer  Date            Shift        Part         Why
      Maya  Bakery    Sun 2027-02-28  10:00-12:00  10:00-12:00  too young to work

      """,
  }
}

test "a week may start on Sunday" with scenarios {
  setup = northgate.replace(`"bands"`, `"week_starts_on": "sunday", "bands"`)
  shifts = file_of([
    "Maya,Bakery,2027-01-10,09:00,17:00", "Maya,Bakery,2027-01-11,16:00,19:00",
    "Maya,Bakery,2027-01-16,09:00,17:00", "Maya,Bakery,2027-01-17,09:00,17:00",
  ])
  expect answer_to("check", [shifts], setup) == CommandResult {
    exit_code: 1,
    stdout: """
      Teen  Employer  Date            Shift        Part         Why
      Maya  Bakery    Sat 2027-01-16  09:00-17:00  16:00-17:00  over 18:00 in the week

      """,
  }
}

test "check refuses shifts that it can't judge" with scenarios {
  expect answer_to("check", [bakery.replace("Omar", "Omer")], example_setup)
    == refusal(`a.csv: line 4: no teenager is named "Omer"`)
  expect answer_to("check", [bakery.replace("2027-01-15", "2027-09-15")], example_setup)
    == not_covered("a.csv: line 4", "Omar", "2027-09-15")
  expect answer_to("check", [], example_setup).exit_code == 2
}

test "a second --teen can't hide the first one's violations" with scenarios {
  with_example(() => {
    answer = run_command("check setup.json bakery.csv --teen Omar --teen Maya")
    expect answer.exit_code == 2 and answer.stdout == ""
    expect answer.stderr.contains("--teen was given twice")
  })
}
