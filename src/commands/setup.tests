// Mistakes in the setup, which stop every command.
import server/scenarios { CommandResult, run_command }
import ../main { answer_to, file_of, northgate, refusal, shift_commands, with_inputs }

// Every command has to stop at this setup, whoever is asked about.
fn expect_refused(wrong_setup: Str, message: Str) {
  commands = shift_commands().map(command => "{command} setup.json a.csv")
  with_inputs(wrong_setup, [file_of(["Maya,Bakery,2027-01-11,13:00,21:00"])], () => {
    for command in commands + ["limits --from 2027-01-11 --to 2027-01-11 setup.json"] {
      for teen in ["", "--teen Maya", "--teen Leo"] {
        expect run_command("{command} {teen}") == refusal("setup.json: {message}")
      }
    }
  })
}

test "a wrong year can't turn school days into days off" with scenarios {
  (right, wrong, date) = each(
    (`"2027-01-04", "last": "2027-06-11"`, `"2026-01-04", "last": "2026-06-11"`, "2026-01-04"),
    (`[]`, `[{ "first": "2026-03-22", "last": "2027-03-26" }]`, "2026-03-22"),
  )
  expect_refused(
    northgate.replace(right, wrong),
    "Northgate's calendar has {date}, which is outside `covers`, 2026-08-01 to 2027-07-31",
  )
}

test "a curfew can't end at midnight" with scenarios {
  (school_night, other_night) = each(("22:00", "24:00"), ("24:00", "25:00"))
  wrong = northgate
    .replace(`"07:00"`, `"00:00"`)
    .replace(`"19:00"`, "\"{school_night}\"")
    .replace(`"21:00"`, "\"{other_night}\"")
  expect_refused(
    wrong,
    "\"law.bands[0]\": `earliest_start` can only be 00:00 if both curfews are 24:00: "
      + "write the time at which the curfew ends",
  )
}

test "a mistyped birth can't give a child an adult's limits" with scenarios {
  (right, wrong, who) = each(
    ("2011-05-10", "2001-05-10", "Maya, born 2001-05-10, would be 25"),
    ("2011-05-10", "1911-05-10", "Maya, born 1911-05-10, would be 115"),
    ("2010-03-02", "2004-08-01", "Leo, born 2004-08-01, would be 22"),
  )
  expect_refused(
    northgate.replace(right, wrong),
    "{who} on 2026-08-01, when Northgate's calendar begins, and has to be under 22",
  )
}

test "a setup at the very edge of each refusal is accepted" with scenarios {
  edge = northgate
    .replace("2010-03-02", "2004-08-02")
    .replace("2026-09-01", "2026-08-01")
    .replace("2027-06-11", "2027-07-31")
    .replace(`"breaks": []`, `"holidays": ["2026-08-01"], "extra_days": ["2027-07-31"]`)
  shifts = file_of(["Maya,Bakery,2027-01-11,13:00,21:00", "Leo,Diner,2027-01-11,21:00,02:00"])
  expect answer_to("check", [shifts], edge) == CommandResult {
    exit_code: 1,
    stdout: """
      Teen  Employer  Date            Shift        Part         Why
      Maya  Bakery    Mon 2027-01-11  13:00-21:00  13:00-15:00  during classes
      Maya  Bakery    Mon 2027-01-11  13:00-21:00  16:00-21:00  over 3:00 in the day
      Maya  Bakery    Mon 2027-01-11  13:00-21:00  19:00-21:00  after the 19:00 curfew

      """,
  }
}

test "a mistake in a calendar says whose it is" with scenarios {
  riverside = `, "Riverside": { "covers": { "first": "2026-08-01", "last": "2027-07-31" },`
    + ` "terms": [], "holidays": ["2027-02-30"] }`
  expect_refused(
    northgate.replace(`"breaks": [] }`, `"breaks": [] }` + riverside),
    `"schools.Riverside.holidays[0], line 17": must be a date, such as 2026-01-02`,
  )
}
