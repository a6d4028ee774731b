// The command `plan`, and the schedule that it writes.
import server/scenarios { CommandResult, run_command }
import ../main { answer_to, bakery, example_setup, file_of, northgate, with_example, with_inputs }

test "a full week loses its school nights, and keeps its weekend" with scenarios {
  first = file_of([
    "Maya,Bakery,2027-01-11,16:00,19:00", "Maya,Bakery,2027-01-12,16:00,19:00",
    "Maya,Bakery,2027-01-13,16:00,19:00", "Maya,Bakery,2027-01-14,16:00,19:00",
    "Maya,Bakery,2027-01-15,16:00,19:00",
  ])
  second = file_of(["Maya,Cinema,2027-01-16,09:00,17:00", "Maya,Cinema,2027-01-17,10:00,12:30"])
  expect answer_to("plan --from 2027-01-11", [first, second]) == CommandResult {
    stdout: """
      Teen  Employer  Date            Shift         Cut  Suggested       Why
      Maya  Bakery    Tue 2027-01-12  16:00-19:00  1:30  16:00-17:30     over 18:00 in the week
      Maya  Bakery    Wed 2027-01-13  16:00-19:00  3:00  drop the shift  over 18:00 in the week
      Maya  Bakery    Thu 2027-01-14  16:00-19:00  3:00  drop the shift  over 18:00 in the week

      """,
  }
}

test "plan --csv prints the worked shifts and what's kept, with no stretch under --shortest"
    with scenarios {
  first = file_of([
    "Maya,Bakery,2027-01-11,16:00,19:00", "Maya,Bakery,2027-01-12,16:00,19:00",
    "Maya,Bakery,2027-01-13,16:00,19:00", "Maya,Bakery,2027-01-14,16:00,19:00",
    "Maya,Bakery,2027-01-15,16:00,19:00",
  ])
  second = file_of([
    "Maya,Cinema,2027-01-14,15:00,16:00", "Maya,Cinema,2027-01-16,09:00,17:00",
    "Maya,Cinema,2027-01-17,10:00,12:30",
  ])
  expect answer_to("plan --from 2027-01-13 --shortest 2:00 --csv", [first, second])
    == CommandResult {
      stdout: """
        teen,employer,date,start,end
        Maya,Bakery,2027-01-11,16:00,19:00
        Maya,Bakery,2027-01-12,16:00,19:00
        Maya,Cinema,2027-01-14,15:00,16:00
        Maya,Bakery,2027-01-15,16:00,19:00
        Maya,Cinema,2027-01-16,09:00,17:00

        """,
    }
}

test "a shift keeps one stretch or is dropped, and a copy keeps nothing" with scenarios {
  first = file_of([
    "Maya,Bakery,2027-01-11,07:00,17:30", "Maya,Bakery,2027-01-12,07:00,16:00",
    "Maya,Bakery,2027-01-13,18:15,20:00",
  ])
  second = file_of(["Maya,bakery,2027-01-11,07:00,17:30"])
  expect answer_to("plan --from 2027-01-11", [first, second]) == CommandResult {
    stdout: """
      Teen  Employer  Date            Shift          Cut  Suggested                       Why
      Maya  Bakery    Mon 2027-01-11  07:00-17:30   8:00  15:00-17:30                     during classes; over 3:00 in the day
      Maya  bakery    Mon 2027-01-11  07:00-17:30  10:30  listed twice: delete this copy  -
      Maya  Bakery    Tue 2027-01-12  07:00-16:00   8:00  07:00-08:00                     during classes; over 3:00 in the day
      Maya  Bakery    Wed 2027-01-13  18:15-20:00   1:45  drop the shift                  after the 19:00 curfew

      """,
  }
}

test "a worked shift that breaks a rule stays whole, and plan exits with 1" with scenarios {
  first = file_of([
    "Maya,Bakery,2027-01-11,15:00,20:00", "Maya,Bakery,2027-01-12,16:00,19:00",
    "Maya,Bakery,2027-01-12,16:00,19:00",
  ])
  second = file_of(["Maya,Cinema,2027-01-16,09:00,17:00", "Maya,Cinema,2027-01-17,16:00,20:00"])
  expect answer_to("plan --from 2027-01-13", [first, second]) == CommandResult {
    exit_code: 1,
    stdout: """
      Teen  Employer  Date            Shift         Cut  Suggested                       Why
      Maya  Bakery    Mon 2027-01-11  15:00-20:00  0:00  already worked                  after the 19:00 curfew; over 3:00 in the day
      Maya  Bakery    Tue 2027-01-12  16:00-19:00  3:00  listed twice: delete this copy  -
      Maya  Cinema    Sun 2027-01-17  16:00-20:00  2:00  16:00-18:00                     after the 19:00 curfew; over 18:00 in the week

      """,
  }
}

test "a stretch may cross midnight, and a worked shift's night counts toward the next day"
    with scenarios {
  first = file_of(["Leo,Cinema,2027-01-15,21:00,01:00", "Leo,Cinema,2027-01-22,21:00,02:00"])
  second = file_of([
    "Leo,Bakery,2027-01-16,00:30,02:30", "Leo,Bakery,2027-01-22,15:00,18:00",
    "Leo,Bakery,2027-01-23,10:00,17:00",
  ])
  expect answer_to("plan --from 2027-01-16", [first, second]) == CommandResult {
    stdout: """
      Teen  Employer  Date            Shift         Cut  Suggested    Why
      Leo   Bakery    Sat 2027-01-16  00:30-02:30  1:00  01:00-02:00  overlaps another shift; at night, before 05:00
      Leo   Cinema    Fri 2027-01-22  21:00-26:00  3:00  23:00-25:00  over 4:00 in the day; over 8:00 in the day

      """,
  }
}

test "a holiday and its eve take their turns before school nights" with scenarios {
  first = file_of([
    "Maya,Bakery,2027-01-11,16:00,19:00", "Maya,Bakery,2027-01-12,17:00,20:00",
    "Maya,Bakery,2027-01-13,10:00,18:00", "Maya,Bakery,2027-01-14,16:00,19:00",
  ])
  second = file_of(["Maya,Cinema,2027-01-16,10:00,15:00"])
  with_holiday = northgate.replace(`"class_hours"`, `"holidays": ["2027-01-13"], "class_hours"`)
  expect answer_to("plan --from 2020-01-01 --shortest 2:00", [first, second], with_holiday)
    == CommandResult {
      stdout: """
        Teen  Employer  Date            Shift         Cut  Suggested       Why
        Maya  Bakery    Mon 2027-01-11  16:00-19:00  1:00  16:00-18:00     over 18:00 in the week
        Maya  Bakery    Thu 2027-01-14  16:00-19:00  3:00  drop the shift  over 18:00 in the week

        """,
    }
}

test "only the teenager who is reported on sets plan's exit code" with scenarios {
  first = file_of([
    "Maya,Bakery,2027-01-11,15:00,20:00", "Leo,Bakery,2027-01-11,15:00,19:00",
    "Leo,Cinema,2027-01-14,18:00,18:30",
  ])
  expect answer_to("plan --from 2027-01-13 --teen Leo", [first])
    == CommandResult { stdout: "Nothing to change.\n" }
}

test "--shortest is from 0:01 to 24:00, and --from is any date but can't be left out"
    with scenarios {
  with_example(() => {
    command = "plan setup.json bakery.csv --teen Maya"
    for wrong in ["0:00", "24:01", "60", "1:5"] {
      answer = run_command("{command} --from 2027-01-11 --shortest {wrong}")
      expect answer.exit_code == 2 and answer.stdout == ""
      expect answer.stderr.contains("--shortest") and answer.stderr.contains("from 0:01 to 24:00")
    }

    for right in ["--from 0000-01-01 --shortest 0:01", "--from 9999-12-31 --shortest 24:00"] {
      expect run_command("{command} {right}") == CommandResult { stdout: "Nothing to change.\n" }
    }

    answer = run_command(command)
    expect answer.exit_code == 2 and answer.stderr.contains("--from")
  })
}

test "plan refuses the shifts and the names that trim does" with scenarios {
  (shifts, teen) = each(
    (bakery.replace("Omar", "Omer"), "Maya"),
    (bakery.replace("2027-01-15", "2026-01-15"), "Omar"),
    (bakery.replace("2027-01-15", "2027-09-15"), "Omar"),
    (bakery.replace("11:00", "06:30"), "Omar"),
    ("{bakery}", "Zed"),
  )
  with_inputs(example_setup, [shifts], () => {
    refused = run_command("trim setup.json a.csv --teen {teen}")
    expect refused.exit_code == 2
    for form in ["", "--csv"] {
      expect run_command("plan setup.json a.csv --teen {teen} --from 2027-01-11 {form}") == refused
    }
  })
}
