// What a car's `skid_m` adds to the output, and what it leaves alone.
import server/scenarios { CommandResult, read_file, run_command, write_file }
import /src/samples
import ./tool { with_tool }

// Returns all that a command prints and saves.
fn outputs(file: Str, options: Str) -> (CommandResult, Text?, Text?) {
  write_file("scene", file)
  for name in ["out.csv", "out.svg"] { write_file(name, "") }
  (run_command("scene {options}"), read_file("out.csv"), read_file("out.svg"))
}

test "skid marks add their table if something fits, and change nothing else" with scenarios {
  (speeds, options, has_table) = each(
    ("65 to 80", "-n 500 --seed 3 --csv out.csv --svg out.svg", true),
    ("90 to 99", "-n 50 --csv out.csv --svg out.svg", false),
    ("72", "--replay 7", false),
  )
  file = samples.rear_end_file(behind_kmh: speeds)
  marked = samples.with_skid(file, each("Behind", "Parked"), `"14 +- 1"`)
  with_tool(() => {
    (result, csv, svg) = outputs(marked, options)
    parts = result.stdout.split_text("\n\n").list()
    others = parts.filter(part => not part.starts_with("Speed before braking"))
    expect parts.size - others.size == Int(has_table)
    expect (CommandResult { ..result, stdout: others.join("\n\n") }, csv, svg)
      == outputs(file, options)
  })
}

test "--could asks about the impact, and says so if that car has skid marks" with scenarios {
  (name, length, unit) = each(
    ("Behind", "20", "km/h at impact"),
    ("Behind", "0", "km/h at impact"),
    ("Parked", "20", "km/h"),
  )
  file = samples.rear_end_file(behind_kmh: "65 to 99")
  with_tool(() => {
    write_file("scene", samples.with_skid(file, name, length))
    expect run_command("scene -n 50 --could Behind=72") == CommandResult {
      stdout: "Two-car collision\n\nYES: a version fits with Behind at 72 {unit}.\n",
    }

    // With 20 m of marks, this is one of its speeds before braking.
    expect run_command("scene -n 50 --could Behind=88") == CommandResult {
      exit_code: 1,
      stdout: "Two-car collision\n\nNOTHING FITS with Behind at 88 {unit}, of the versions tried. A fit may still exist.\n",
    }
  })
}
