// Files that stop every command: those with a row of several lines, repeated ones and damaged ones.
import server/scenarios { CommandResult, run_command, write_file }
import ../main {
  answer_to, cinema, example_setup, file_names, header, not_one_line, refusal, shift_commands,
  with_example, with_inputs,
}

test "a row is one line, so two ditto marks stop every command" with scenarios {
  text = each(
    """
      teen,employer,date,start,end
      Maya,Cafe,2027-01-09,10:00,11:00
      Maya,",2027-01-11,'15:00,'21:00
      Leo,",2027-01-16,12:00,13:00
      """,
    """
      teen,employer,date,start,end,note
      Maya,Cafe,2027-01-09,10:00,11:00,
      Maya,",2027-01-11,15:00,21:00
      Leo,",2027-01-16,12:00,13:00,swap
      """,
  )
  expect answer_to(each(shift_commands()), [text]) == not_one_line("a.csv: line 3")
}

fn same_text(first: Str, second: Str) -> CommandResult {
  refusal("{first} and {second} have exactly the same text: give just one of them")
}

test "a file that's named twice stops every command" with scenarios {
  text = "{header}Maya,Cafe,2027-01-11,15:00,17:00\n"
  with_inputs(example_setup, [text], () => {
    expect run_command("{each(shift_commands())} setup.json a.csv ./a.csv")
      == same_text("a.csv", "./a.csv")
  })
}

// The first three have no shifts. The rest differ, though most have the same shift.
const file_texts: List<Text> = [
  "{header}",
  "{header},,,,\n",
  "{header}\n",
  "{header}Maya,Cafe,2027-01-11,15:00,17:00\n",
  "{header}Maya,Cafe,2027-01-11,15:00,17:00",
  "{header}Maya,Cafe,2027-01-11,15:00,17:00\r\n",
  "{header}Maya,Cafe,2027-01-11,15:00,17:00\nOmar,Cafe,2027-01-11,15:00,17:00\n",
]

type FileText = Int where 0 <= it < 7
type FileNumber = Int where 0 <= it < 3
type FileCount = Int where 2 <= it <= 4

test "a command stops exactly when two of its files have the same text, with a shift in it" (
  texts: [FileText; 3],
  given: [FileNumber; 4],
  count: FileCount,
  is_for_omar: Bool,
) with scenarios {
  var paths = List<Text>(), refusals = List<CommandResult>()
  for at, number in given[..count] {
    path = "./".repeat(at) + file_names[number]
    for earlier, other in paths {
      if texts[given[earlier]] == texts[number] and file_texts[texts[number]].contains("Maya") {
        refusals.push(same_text(other, path))
      }
    }

    paths.push(path)
  }

  with_inputs(example_setup, texts.map(text => file_texts[text]), () => {
    inputs = "setup.json {paths.join(" ")}" + if is_for_omar { " --teen Omar" } else { "" }
    for command in shift_commands() {
      answer = run_command("{command} {inputs}")
      expect if refusals.is_empty() { answer.stderr == "" } else { refusals.has(answer) }
    }
  })
}

// Changes one byte of a valid file, or cuts the file off there.
fn damaged(text: Str, position: u16, new_byte: u8?) -> List<u8> {
  var bytes = copy text.bytes
  index = Int(position) % bytes.size
  if new_byte is some(byte) { bytes[index] = byte } else { bytes.truncate(index) }
  bytes
}

test "a damaged file is answered or refused, with no crash" (
  is_setup: Bool,
  position: u16,
  new_byte: u8?,
) with scenarios {
  with_example(() => {
    (name, text) = if is_setup { ("setup.json", example_setup) } else { ("cinema.csv", cinema) }
    write_file(name, damaged(text, position, new_byte))
    for command in shift_commands() {
      expect run_command("{command} setup.json cinema.csv").exit_code <= 2
    }
  })
}
