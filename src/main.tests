// Runs the real main on a simulated machine, for the tests in commands/, which has a file for each
// subject. Here are the inputs and the messages that several of them share.
import server/scenarios { CommandResult, run_command }

pub const example_setup: Str = embed "../example/setup.json"
pub const bakery: Str = embed "../example/bakery.csv"
pub const cinema: Str = embed "../example/cinema.csv"

// Maya is 15 and Leo is 16, and the band from 18 has no limits. 2027-01-11 is a Monday.
pub const northgate = """
  \{
    "law": \{ "bands": [
      \{ "from_age": 14, "school_day": "3:00", "other_day": "8:00",
        "school_week": "18:00", "other_week": "40:00",
        "earliest_start": "07:00", "school_night_curfew": "19:00", "other_night_curfew": "21:00" },
      \{ "from_age": 16, "school_day": "4:00", "other_day": "8:00",
        "school_week": "28:00", "other_week": "48:00",
        "earliest_start": "05:00", "school_night_curfew": "22:00", "other_night_curfew": "26:00" },
      \{ "from_age": 18, "school_day": "24:00", "other_day": "24:00",
        "school_week": "168:00", "other_week": "168:00",
        "earliest_start": "00:00", "school_night_curfew": "24:00", "other_night_curfew": "24:00" }
    ] },
    "schools": \{
      "Northgate": \{ "covers": \{ "first": "2026-08-01", "last": "2027-07-31" }, "terms": [
        \{ "first": "2026-09-01", "last": "2026-12-18" },
        \{ "first": "2027-01-04", "last": "2027-06-11" }
      ], "class_hours": \{ "start": "08:00", "end": "15:00" }, "breaks": [] }
    },
    "teens": [
      \{ "name": "Maya", "born": "2011-05-10", "school": "Northgate" },
      \{ "name": "Leo", "born": "2010-03-02", "school": "Northgate" }
    ]
  }
  """

pub type DayOfJanuary = Int where 8 <= it <= 19

pub const header = "teen,employer,date,start,end\n"

pub fn file_of(rows: [Str]) -> Text { header + rows.map(row => "{row}\n").join("") }

// Each form of each command that takes --employer.
pub fn employer_commands(plan_from: Str = "2027-01-13") -> List<Text> {
  ["check", "trim", "trim --csv", "plan --from {plan_from}", "plan --from {plan_from} --csv"]
}

// Each form of each command that takes shifts.
pub fn shift_commands() -> List<Text> {
  employer_commands() + ["room --from 2027-01-11 --to 2027-01-17"]
}

// Runs the scene on a machine that has the command, and just these files.
fn with_files(files: [(Str, Str)], scene: fn()) {
  scenarios.run(main, autostart: false, files: files.map(file => (file.0, file.1.bytes)), scene)
}

pub fn with_example(scene: fn()) {
  with_files([("setup.json", example_setup), ("bakery.csv", bakery), ("cinema.csv", cinema)], scene)
}

pub const file_names: [Str; 3] = ["a.csv", "b.csv", "c.csv"]

// The files are setup.json, and then a.csv, b.csv and so on.
pub fn with_inputs(setup: Str, shift_files: [Text], scene: fn()) {
  var files: List<(Str, Str)> = [("setup.json", setup)]
  for at, text in shift_files { files.push((file_names[at], text)) }
  with_files(files, scene)
}

// Runs one command, and gives it all those files.
pub fn answer_to(command: Str, shift_files: [Text], setup: Str = northgate) -> CommandResult {
  var answer = CommandResult {}
  with_inputs(setup, shift_files, () => {
    answer = run_command("{command} setup.json {file_names[..shift_files.size].join(" ")}")
  })

  answer
}

pub fn refusal(message: Str) -> CommandResult {
  CommandResult { exit_code: 2, stderr: "teen-hours: {message}\n" }
}

pub fn not_covered(line: Str, teen: Str, date: Str) -> CommandResult {
  needed = "the school's calendar has to cover {date}, its week and the day after it"
  refusal("{line}: {teen}'s shift on {date} can't be checked: {needed}")
}

pub fn not_one_line(line: Str) -> CommandResult {
  mistake = `a row has to be one line, but a cell has a line break or a " that isn't closed`
  refusal("{line}: {mistake}")
}

pub fn no_employer(line: Str) -> CommandResult {
  refusal("{line}: the employer has no letter or digit, so --employer can't tell whose shift it is")
}
