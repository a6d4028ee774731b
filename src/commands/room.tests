// The command `room`.
import server/scenarios { CommandResult, run_command }
import ../main { answer_to, file_of, header, with_example }

test "room counts the week's shifts, even those outside the dates asked for" with scenarios {
  with_example(() => {
    dates = "--from 2027-01-11 --to 2027-01-12"
    expect run_command("room setup.json bakery.csv cinema.csv {dates}") == CommandResult {
      stdout: """
        Teen  Date            Room  Open times
        Maya  Mon 2027-01-11  0:00  -
        Maya  Tue 2027-01-12  0:15  07:00-08:00, 15:00-19:00
        Omar  Mon 2027-01-11  3:00  07:00-19:00
        Omar  Tue 2027-01-12  3:00  07:00-19:00

        """,
    }
  })
}

test "each day may have all that's left of its week, in the times that are free" with scenarios {
  first = file_of(["Maya,Bakery,2027-01-11,16:00,17:00"])
  second = file_of(["Maya,Cinema,2027-01-16,09:00,17:00", "Maya,Cinema,2027-01-17,10:00,17:30"])
  expect answer_to("room --from 2027-01-11 --to 2027-01-12", [first, second]) == CommandResult {
    stdout: """
      Teen  Date            Room  Open times
      Maya  Mon 2027-01-11  1:30  07:00-08:00, 15:00-16:00, 17:00-19:00
      Maya  Tue 2027-01-12  1:30  07:00-08:00, 15:00-19:00
      Leo   Mon 2027-01-11  4:00  05:00-08:00, 15:00-22:00
      Leo   Tue 2027-01-12  4:00  05:00-08:00, 15:00-22:00

      """,
  }
}

test "room --teen is answered despite two empty files and someone else's mistyped year"
    with scenarios {
  files: List<Text> = [header, header, file_of(["Maya,Cafe,2026-01-11,15:30,18:30"])]
  expect answer_to("room --from 2027-01-16 --to 2027-01-16 --teen Leo", files) == CommandResult {
    stdout: """
      Teen  Date            Room  Open times
      Leo   Sat 2027-01-16  8:00  00:00-02:00, 05:00-24:00

      """,
  }
}
