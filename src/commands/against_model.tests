// Compares what each command prints with the slow model, in busy worlds.
import csv
import server/scenarios { CommandResult, run_command, write_file }
import ../busy { busy_world }
import ../clock
import ../main { with_inputs }
import ../model { Day, World, day_count }
import ../model_files { day_in, minutes_in, minutes_on, table_rows }

const world_files = "setup.json a.csv b.csv c.csv --teen Zoë"

fn with_world(world: World, scene: fn()) {
  with_inputs(model_files.setup_file(world), model_files.shift_files(world), scene)
}

fn job_of(row: [Text]) -> Int { row[1].to_int() else panic("an employer's name is a number") }

test "limits prints the model's limits" (seed: u64) with scenarios {
  world = busy_world(seed)
  with_world(world, () => {
    dates = "--from {world.date(0)} --to {world.date(day_count - 1)}"
    rows = table_rows(run_command("limits setup.json --teen Zoë {dates}").stdout)
    expect rows.size == day_count
    for day, row in rows {
      expect day_in(world, row[1]) == day
      expect row[2..] == model_files.limit_cells(world, day)
    }
  })
}

test "check prints the model's marks" (seed: u64) with scenarios {
  world = busy_world(seed)
  expected = world.marks().map(((minute, id, rule)) => (minute, id, model_files.wording(rule)))
  with_world(world, () => {
    answer = run_command("check {world_files}")
    marked = table_rows(answer.stdout).flat_map(row => {
      minutes_on(day_in(world, row[2]), row[4]).map(minute => (minute, job_of(row), row[5]))
    })

    expect marked.sorted() == expected.sorted()
    expect answer.exit_code == if expected.is_empty() { 0 } else { 1 }
  })
}

test "trim keeps what the model keeps, in its table and in its file" (seed: u64) with scenarios {
  world = busy_world(seed)
  kept = world.kept()
  var expected = List<(Int, Int, List<Int>)>()
  for id, job in world.jobs {
    minutes = kept.filter(entry => entry.1 == id).map(entry => entry.0)
    cut = job.end - job.start - minutes.size
    if cut > 0 { expected.push((id, cut, minutes)) }
  }

  with_world(world, () => {
    suggested = table_rows(run_command("trim {world_files}").stdout)
      .map(row => (job_of(row), minutes_in(row[4]), minutes_on(day_in(world, row[2]), row[5])))
    expect suggested.sorted() == expected

    written = csv.rows(run_command("trim {world_files} --csv").stdout, ',')[1..].flat_map(row => {
      minutes_on(day_in(world, row[2]), "{row[3]}-{row[4]}").map(minute => (minute, job_of(row)))
    })

    expect written == kept
  })
}

test "typing in trim's suggestions as they're shown leaves no violation" (seed: u64)
    with scenarios {
  world = busy_world(seed)
  with_world(world, () => {
    suggested = table_rows(run_command("trim {world_files}").stdout)
    var text = "teen,employer,date,start,end\n"
    for id, job in world.jobs {
      as_planned = "{clock.format_hours(job.start)}-{clock.format_hours(job.end)}"
      keep = suggested.first_where(row => job_of(row) == id).map(row => row[5]) else as_planned
      if keep == "drop the shift" { continue }
      for times in keep.split_text(", ") {
        text.add("Zoë,{id},{world.date(job.day)},{times.replace("-", ",")}\n")
      }
    }

    write_file("typed.csv", text)
    expect run_command("check setup.json typed.csv") == CommandResult { stdout: "No violations.\n" }
  })
}

test "plan prints the model's plan, in its table and in its file" (
  seed: u64,
  from: Day,
  shortest: u8,
) with scenarios {
  world = busy_world(seed)
  least = Int(shortest) + 1
  verdicts = world.plan(List.filled_by(world.jobs.size, id => id), from, least)
  exit_code: u8 = if verdicts.any(it => it.is_worked and not it.why.is_empty()) { 1 } else { 0 }
  listed = verdicts
    .filter(it => not it.why.is_empty())
    .sorted_by(it => (world.jobs[it.id].day, world.jobs[it.id].start))
  kept = verdicts.filter(it => not it.keep.is_empty()).sorted_by(it => it.keep[0])

  with_world(world, () => {
    command = "plan {world_files} --from {world.date(from)} --shortest {clock.format_hours(least)}"
    as_table = run_command(command)
    expect as_table.exit_code == exit_code
    expect table_rows(as_table.stdout) == listed.map(it => model_files.plan_cells(world, it))

    as_file = run_command("{command} --csv")
    expect as_file.exit_code == exit_code
    written = csv.rows(as_file.stdout, ',')[1..]
      .map(row => (job_of(row), minutes_on(day_in(world, row[2]), "{row[3]}-{row[4]}")))
    expect written == kept.map(it => (it.id, it.keep))
  })
}

test "room prints the model's room" (seed: u64, day: Day) with scenarios {
  world = busy_world(seed)
  with_world(world, () => {
    answer = run_command("room {world_files} --from {world.date(0)} --to {world.date(day)}")
    rows = table_rows(answer.stdout)
    expect rows.size == day + 1 and day_in(world, rows[day][1]) == day
    expect (minutes_in(rows[day][2]), minutes_on(day, rows[day][3])) == world.room(day)
  })
}
