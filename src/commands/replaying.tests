// `--replay`, from a seed and from a saved file.
import server/scenarios { CommandResult, read_file, run_command, write_file }
import /src/samples
import ./tool { cells, row_of, with_tool }

test "a replay exits with 0 only if its version fits" with scenarios {
  with_tool(() => {
    rejected = run_command("too-fast --replay 7")
    expect rejected.exit_code == 1
      and rejected.stdout.contains("Version 7 from seed 1 is rejected.")

    report = run_command("fits -n 50").stdout
    accepted = run_command("fits --replay {row_of(report, "typical")[1]}")
    expect accepted.exit_code == 0 and accepted.stdout.contains("from seed 1 fits.")
  })
}

// Returns the options that the report says to use to see a version.
fn replay_options(report: Str, number: Str) -> Text {
  (_, some(hint)) = report.cut_text("typical version (") else panic("no hint")
  hint.cut_text(" prints any other)").0.replace("VERSION", number)
}

test "the report's way to replay its typical version works for a seed of the user's"
    with scenarios {
  with_tool(() => {
    report = run_command("fits -n 50 --seed 2").stdout
    number = row_of(report, "typical")[1]
    replayed = run_command("fits {replay_options(report, number)}")
    expect replayed.stdout.lines()[1] == "Version {number} from seed 2 fits."
  })
}

test "with any seed, each example replays as the report says, to its row of the CSV" (drawn: u64)
    with scenarios {
  seed = each(1, drawn)
  with_tool(() => {
    report = run_command("fits -n 100 --seed {seed} --csv out.csv").stdout
    rows = (read_file("out.csv") else panic("no file")).lines().map(row => row.split(',').list())
    for label in ["typical", "slowest Behind", "fastest Behind"] {
      [_, number, speed, ..] = row_of(report, label) else panic("too few cells")
      row = rows.first_where(row => row[0] == number) else panic("it isn't in the CSV")
      expect speed == F64(row[7].to_f32() else panic("no speed")).round_to(1).to_fixed(1)

      replayed = run_command("fits {replay_options(report, number)}")
      expect replayed.exit_code == 0
      expect replayed.stdout.lines()[4..28].map(line => cells(line)[1]).join(",")
        == row[1..].join(",")
    }
  })
}

// Another expert's fits of the example, and the replay of one.
const theirs: Str = embed "../../test/theirs.csv"
const their_s7: Str = embed "../../test/theirs_s7.txt"

fn replay_from(file: Str, options: Str) -> CommandResult {
  write_file("scene", samples.crossroads_file)
  write_file("theirs.csv", file)
  run_command("scene {options} --from theirs.csv")
}

test "a saved row is replayed from its starting values alone" with scenarios {
  file = each(
    Text(theirs),
    samples.edited(theirs, ",0,0,0", ",,unknown,"),
    "\u{feff}{samples.edited(theirs, "\n", "\r\n")}\r\n",
    samples.edited(theirs, "S7,0.6201", `"S7","6.201E-1"`).trim_end(),
  )
  with_tool(() => {
    for options in ["--replay S7", "--replay S7 --seed 9"] {
      expect replay_from(file, options) == CommandResult { stdout: their_s7 }
    }
  })
}

test "a usual version's row replays as its seed does" with scenarios {
  with_tool(() => {
    saved = replay_from(theirs, "--replay 443012 --seed 2")
    drawn = run_command("scene --replay 443012")
    expect saved == CommandResult { stdout: drawn.stdout.replace("seed 1", "theirs.csv") }
  })
}

test "a saved row is rejected for the first starting value that's outside its bounds"
    with scenarios {
  (file, outside) = each(
    (Text(theirs), "road grip"),
    (samples.edited(theirs, "S8,0.5", "S8,0.62"), "Hatchback mass"),
  )
  title = samples.crossroads().title
  with_tool(() => {
    expect replay_from(file, "--replay S8") == CommandResult {
      exit_code: 1,
      stdout: "{title}\nVersion S8 from theirs.csv is rejected: {outside} is outside its bounds.\n",
    }
  })
}

test "a saved row whose cars stop elsewhere is rejected, whatever rests it gives" with scenarios {
  with_tool(() => {
    result = replay_from(samples.edited(theirs, "68.48744", "60"), "--replay 443012")
    expect result.exit_code == 1 and result.stdout.contains("MISSED")
    expect result.stdout.lines()[1] == "Version 443012 from theirs.csv is rejected."
  })
}

test "a saved file that can't give the version is bad input" with scenarios {
  (before, after, message) = each(
    ("Hatchback", "Van", "its header isn't this scene's"),
    ("deg\n", "deg,notes\n", "its header isn't this scene's"),
    (theirs, "", "its header isn't this scene's"),
    ("S7,", "7,", "it has no version S7"),
    ("S8,", "S7,", "version S7 is repeated on line 4"),
    ("S8,", "mine,", "line 4 is malformed: it names no version"),
    ("S8,0.5,", "S8,", "line 4 is malformed: it has 24 cells, not 25"),
    ("S7,", "S7,1,", "line 3 is malformed: it has 26 cells, not 25"),
    ("54.951", "NaN", "line 3 is malformed: Sedan speed km/h isn't a number"),
    ("54.951", "", "line 3 is malformed: Sedan speed km/h isn't a number"),
  )
  with_tool(() => {
    expect replay_from(samples.edited(theirs, before, after), "--replay S7")
      == CommandResult { exit_code: 2, stderr: "speeds: theirs.csv: {message}\n" }
  })
}
