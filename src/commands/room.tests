// The command `room`.
import server/scenarios { CommandResult, run_command }
import ../main { with_example }

test "room counts the week's shifts, even those outside the dates asked for" with scenarios {
  with_example(() => {
    dates = "--from 2027-01-11 --to 2027-01-12"
    expect run_command("room setup.json bakery.csv cinema.csv {dates}") == CommandResult {
      stdout: """
        Teen  Date            Room  Open times
        Maya  Mon 2027-01-11  0:00  -
        Maya  Tue 2027-01-12  0:15  07:00-08:00, 15:00-19:00
        Omar  Mon 2027-01-11  3:00  07:00-19:00
        Omar  Tue 2027-01-12  3:00  07:00-19:00

        """,
    }
  })
}
