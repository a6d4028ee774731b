// The command `limits`.
import server/scenarios { CommandResult, run_command }
import ../main { answer_to, northgate, refusal, with_example }

test "limits shows what governs each date" with scenarios {
  with_example(() => {
    expect run_command("limits setup.json --from 2027-01-12 --to 2027-01-13") == CommandResult {
      stdout: """
        Teen  Date            Age  School            Daily  Weekly  May work
        Maya  Tue 2027-01-12   15  day, night, week   3:00   18:00  07:00-19:00, not 08:00-15:00
        Maya  Wed 2027-01-13   16  day, night, week   4:00   18:00  05:00-22:00, not 08:00-15:00
        Omar  Tue 2027-01-12   14  day, night, week   3:00   18:00  07:00-19:00
        Omar  Wed 2027-01-13   14  day, night, week   3:00   18:00  07:00-19:00

        """,
    }

    expect run_command("limits setup.json --from 2026-08-10 --to 2026-08-10 --teen omar").stdout
      == """
        Teen  Date            Age  School  Daily  Weekly  May work
        Omar  Mon 2026-08-10   13  -        0:00       -  too young to work

        """
  })
}

test "a birthday loosens the daily limits at once, and the weekly one on Monday" with scenarios {
  setup = northgate
    .replace("2011-05-10", "2011-01-13")
    .replace(`"breaks": []`, `"holidays": ["2027-01-18"]`)
  command = "limits --from 2027-01-12 --to 2027-01-18 --teen Maya"
  expect answer_to(command, [], setup) == CommandResult {
    stdout: """
      Teen  Date            Age  School            Daily  Weekly  May work
      Maya  Tue 2027-01-12   15  day, night, week   3:00   18:00  07:00-19:00, not 08:00-15:00
      Maya  Wed 2027-01-13   16  day, night, week   4:00   18:00  05:00-22:00, not 08:00-15:00
      Maya  Thu 2027-01-14   16  day, night, week   4:00   18:00  05:00-22:00, not 08:00-15:00
      Maya  Fri 2027-01-15   16  day, week          4:00   18:00  05:00-26:00, not 08:00-15:00
      Maya  Sat 2027-01-16   16  week               8:00   18:00  05:00-26:00
      Maya  Sun 2027-01-17   16  week               8:00   18:00  05:00-26:00
      Maya  Mon 2027-01-18   16  night, week        8:00   28:00  05:00-22:00

      """,
  }
}

test "a question that can't be answered is refused" with scenarios {
  with_example(() => {
    expect run_command("limits setup.json --from 2027-08-01 --to 2027-09-01") == refusal(
      "Maya: the school's calendar has to cover 2027-08-15, its week and the day after it"
    )
    expect run_command("limits setup.json --from 2027-01-12 --to 2027-01-12 --teen Zed")
      == refusal(`no teenager is named "Zed"`)
    expect run_command("limits nothing --from 2027-01-12 --to 2027-01-12")
      == refusal("nothing: no such file or folder")
    expect run_command("limits setup.json --from 2027-01-12 --to 2027-01-11").exit_code == 2
  })
}
