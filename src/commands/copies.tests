// Shifts that are listed twice, which `trim` and `plan` tell from other overlaps.
import server/scenarios { CommandResult, run_command }
import ../main { DayOfJanuary, answer_to, example_setup, file_of, header, with_inputs }
import ../model_files { table_rows }

test "trim tells a copy from a shift that has to be dropped" with scenarios {
  first = file_of(["Maya,Bakery,2027-01-11,17:00,20:00", "Maya,Bakery,2027-01-16,10:00,14:00"])
  second = file_of([
    "maya,BAKERY,2027-01-11,17:00,20:00", "Maya,Cinema,2027-01-16,10:00,14:00",
    "Maya,Bakery,2027-01-16,10:00,14:00", "Maya,Bakery,2027-01-16,10:00,13:00",
  ])
  expect answer_to("trim", [first, second]) == CommandResult {
    stdout: """
      Teen  Employer  Date            Shift         Cut  Suggested
      Maya  Bakery    Mon 2027-01-11  17:00-20:00  1:00  17:00-19:00
      Maya  BAKERY    Mon 2027-01-11  17:00-20:00  3:00  listed twice: delete this copy
      Maya  Cinema    Sat 2027-01-16  10:00-14:00  4:00  drop the shift
      Maya  Bakery    Sat 2027-01-16  10:00-14:00  4:00  listed twice: delete this copy
      Maya  Bakery    Sat 2027-01-16  10:00-13:00  3:00  drop the shift

      """,
  }
}

// There are few shifts to list, so they often repeat, and each can be written in two ways.
data Listing { is_maya: Bool, is_cafe: Bool, times: Int where 0 <= it < 5, is_respelled: Bool }

// In each pair, the rows have the same first and last minute.
const listed_times: [[Str; 2]; 5] = [
  ["2027-01-11,16:00,18:00", "2027-01-11, 16:00 ,18:00"],
  ["2027-01-11,16:00,18:01", "2027-01-10,40:00,42:01"],
  ["2027-01-11,16:01,18:00", "2027-01-10,40:01,42:00"],
  ["2027-01-12,16:00,18:00", "2027-01-11,40:00,42:00"],
  ["2027-01-15,20:00,00:30", "2027-01-15,20:00,24:30"],
]

fn Listing.employer(self) -> Str {
  spellings = if @is_cafe { ["Café", "CAFE\u{301}"] } else { ["Bakery", "bakery"] }
  spellings[if @is_respelled { 1 } else { 0 }]
}

fn Listing.row(self) -> Text {
  spelling = if @is_respelled { 1 } else { 0 }
  teen = if @is_maya { ["Maya", " MAYA"] } else { ["Omar", "omar"] }
  "{teen[spelling]},{@employer()},{listed_times[@times][spelling]}\n"
}

fn file_listing(listings: [Listing]) -> Text {
  header + listings.map(listing => listing.row()).join("")
}

fn trim_rows(first_file: [Listing], second_file: [Listing]) -> List<List<Text>> {
  // The empty line makes the files differ, even if they have the same rows.
  files: List<Text> = [file_listing(first_file), file_listing(second_file) + "\n"]
  table_rows(answer_to("trim", files, example_setup).stdout)
}

test "trim names just the copies, and advises on the rest as if they weren't there" (
  first_file: List<Listing>,
  second_file: List<Listing>,
) with scenarios {
  var seen = Set<(Bool, Bool, Int)>(), originals = List<Listing>(), copies = List<Listing>()
  for listing in first_file + second_file {
    is_new = seen.add((listing.is_maya, listing.is_cafe, listing.times))
    if is_new { originals.push(listing) } else { copies.push(listing) }
  }

  rows = trim_rows(first_file, second_file)
  advice = "listed twice: delete this copy"
  expect rows.filter(row => row[5] != advice) == trim_rows(originals, [])
  expect rows.filter(row => row[5] == advice).map(row => (row[0] == "Maya", row[1])).sorted()
    == copies.map(listing => (listing.is_maya, "{listing.employer()}")).sorted()
}

test "plan names the same copies as trim, whatever their date, and counts them for nothing" (
  listings: List<Listing>,
  from: DayOfJanuary,
) with scenarios {
  var seen = Set<(Bool, Bool, Int)>()
  originals = listings.filter(it => seen.add((it.is_maya, it.is_cafe, it.times)))

  advice = "listed twice: delete this copy"
  copies = trim_rows(listings, []).filter(row => row[5] == advice)
  with_inputs(example_setup, [file_listing(listings), file_listing(originals)], () => {
    command = "plan setup.json --from 2027-01-{from.zero_pad(2)}"
    with_copies = run_command("{command} a.csv")
    without = run_command("{command} b.csv")
    rows = table_rows(with_copies.stdout)
    expect rows.filter(row => row[5] == advice) == copies.map(row => row + ["-"])
    expect rows.filter(row => row[5] != advice) == table_rows(without.stdout)
    expect with_copies.exit_code == without.exit_code
    expect run_command("{command} a.csv --csv") == run_command("{command} b.csv --csv")
  })
}
