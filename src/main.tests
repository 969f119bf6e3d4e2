// These tests run the real main on a simulated machine.
import random
import server/scenarios { CommandResult, read_file, run_command, write_file }
import ./samples

fn with_tool(commands: fn()) {
  fits = samples.rear_end_file(behind_kmh: "65 to 80")
  too_fast = samples.rear_end_file(behind_kmh: "90 to 99")
  slippery = samples.edited(samples.rear_end_file(), `"grip": 0.5`, `"grip": 0`)
  scenarios.run(
    main,
    autostart: false,
    files: [("fits", fits), ("too-fast", too_fast), ("slippery", slippery)],
    commands,
  )
}

test "a search that finds fits" with scenarios {
  with_tool(() => {
    result = run_command("fits -n 500")
    expect result.exit_code == 0 and result.stderr == ""
    expect result.stdout.contains("70.2 to 73.8")
    expect run_command("fits -n 500") == result
    expect run_command("fits -n 500 --seed 2").stdout.contains("from seed 2")
  })
}

test "a search that finds nothing exits with 1" with scenarios {
  with_tool(() => {
    result = run_command("too-fast -n 50")
    expect result.exit_code == 1 and result.stdout.contains("NOTHING FITS")
  })
}

test "bad input exits with 2" with scenarios {
  with_tool(() => {
    expect run_command("x")
      == CommandResult { exit_code: 2, stderr: "speeds: \"x\": no such file or folder\n" }
    expect run_command("slippery") == CommandResult {
      exit_code: 2,
      stderr: "speeds: slippery: \"grip\": must be from 0.02 to 2\n",
    }

    expect run_command("fits -n 0").exit_code == 2
  })
}

test "a backward range or a negative uncertainty is refused with its reason" with scenarios {
  (before, after, message) = each(
    ("25 +- 10", "350 to 35", `"cars[0].rest.heading_deg": LOW can't be above HIGH`),
    ("0.7 +- 0.08", "0.7 +- -0.1", `"grip": an uncertainty can't be negative`),
  )
  with_tool(() => {
    write_file("scene", samples.edited(samples.crossroads_file, before, after))
    expect run_command("scene -n 1000")
      == CommandResult { exit_code: 2, stderr: "speeds: scene: {message}\n" }
  })
}

test "a replay exits with 0 only if its version fits" with scenarios {
  with_tool(() => {
    rejected = run_command("too-fast --replay 7")
    expect rejected.exit_code == 1
      and rejected.stdout.contains("Version 7 from seed 1 is rejected.")

    report = run_command("fits -n 50").stdout
    typical =
      report.lines().first_where(line => line.starts_with("typical")) else panic("no example")
    accepted = run_command("fits --replay {typical.words().get(1) else panic("no number")}")
    expect accepted.exit_code == 0 and accepted.stdout.contains("from seed 1 fits.")
  })
}

// Returns the options that the report says to use to see a version.
fn replay_options(report: Str, number: Str) -> Text {
  (_, some(hint)) = report.cut_text("typical version (") else panic("no hint")
  hint.cut_text(" prints any other)").0.replace("VERSION", number)
}

test "the report's way to replay its typical version works for a seed of the user's"
    with scenarios {
  with_tool(() => {
    report = run_command("fits -n 50 --seed 2").stdout
    typical =
      report.lines().first_where(line => line.starts_with("typical")) else panic("no example")
    number = typical.words().get(1) else panic("no number")
    replayed = run_command("fits {replay_options(report, number)}")
    expect replayed.stdout.lines()[1] == "Version {number} from seed 2 fits."
  })
}

test "with any seed, each example replays as the report says, to its row of the CSV" (drawn: u64)
    with scenarios {
  seed = each(1, drawn)
  with_tool(() => {
    report = run_command("fits -n 100 --seed {seed} --csv out.csv").stdout
    rows = (read_file("out.csv") else panic("no file")).lines().map(row => row.split(',').list())
    for label in ["typical", "slowest Behind", "fastest Behind"] {
      example = report.lines().first_where(line => line.starts_with(label)) else panic("no example")
      [_, number, speed, ..] = cells(example) else panic("too few cells")
      row = rows.first_where(row => row[0] == number) else panic("it isn't in the CSV")
      expect speed == F64(row[7].to_f32() else panic("no speed")).round_to(1).to_fixed(1)

      replayed = run_command("fits {replay_options(report, number)}")
      expect replayed.exit_code == 0
      expect replayed.stdout.lines()[4..28].map(line => cells(line)[1]).join(",")
        == row[1..].join(",")
    }
  })
}

// A table's columns are at least two spaces apart.
fn cells(line: Str) -> List<Text> {
  line.split_text("  ").map(cell => Text(cell.trim())).filter(cell => not cell.is_empty())
}

test "the CSV has a row for each accepted version, and none when nothing fits" with scenarios {
  with_tool(() => {
    report = run_command("fits -n 50 --csv out.csv").stdout
    accepted =
      report.lines().first_where(line => line.starts_with("Accepted")) else panic("no count")
    rows = read_file("out.csv") else panic("no file")
    expect rows.starts_with("version,road grip,impact x m,")
    expect accepted.ends_with(" {rows.lines().size - 1}")
    expect rows.lines().all(row => row.count(",") == 24)

    expect run_command("too-fast -n 50 --csv out.csv").exit_code == 1
    expect read_file("out.csv")?.lines().size == 1
  })
}

test "an output can't replace the scene, and one that's lost exits with 3" with scenarios {
  with_tool(() => {
    expect run_command("fits -n 5 --csv fits")
      == CommandResult { exit_code: 2, stderr: "speeds: saving fits would overwrite fits\n" }
    expect run_command("fits -n 5 --svg fits").exit_code == 2
    expect run_command("fits -n 5 --csv both --svg both").exit_code == 2
    expect run_command("fits --replay 1 --csv out.csv").exit_code == 2
    expect run_command("fits -n 5 --csv no/folder.csv").exit_code == 3
  })
}

test "one file that's named for both outputs is left as it was" with scenarios {
  with_tool(() => {
    write_file("both", "yesterday's answer")
    expect run_command("fits -n 5 --csv both --svg both")
      == CommandResult { exit_code: 2, stderr: "speeds: saving both would overwrite both\n" }
    expect read_file("both") == "yesterday's answer"
  })
}

test "a command saves all that it's asked to, or is refused and changes no file that was there"
    with scenarios {
  names = ["fits", "./fits", "old", "./old", "other", "new", "./new"]
  (csv, svg) = (names[each(0..7)], names[each(0..7)])
  with_tool(() => {
    for name in ["old", "other"] { write_file(name, "the contents of {name}") }
    kept = ["fits", "old", "other"].map(name => (name, read_file(name)))
    result = run_command("fits -n 2 --csv {csv} --svg {svg}")

    outputs = [csv.trim_prefix("./"), svg.trim_prefix("./")]
    is_refused = outputs.has("fits") or outputs[0] == outputs[1]
    expect result.exit_code == if is_refused { 2 } else { 0 }
    for (name, contents) in kept {
      if is_refused or not outputs.has(name) { expect read_file(name) == contents }
    }

    if is_refused { return }
    expect read_file(outputs[0])?.starts_with("version,") == true
    expect read_file(outputs[1])?.starts_with("<svg ") == true
  })
}

test "the picture is saved" with scenarios {
  with_tool(() => {
    expect run_command("fits -n 50 --svg out.svg").exit_code == 0
    expect read_file("out.svg")?.starts_with("<svg ") == true
  })
}

// Where a measurement goes in the file, what the report calls it, and a value in hundredths.
const fields: [(Str, Str, Int); 24] = [
  ("<grip>", "road grip", 70),
  ("<x>", "impact x", 100),
  ("<y>", "impact y", -200),
  ("<direction>", "impact direction", 300),
  ("<bounce>", "impact bounce", 20),
  ("<friction>", "impact friction", 400),
  ("<A speed>", "A speed", 6000),
  ("<A mass>", "A mass", 150_000),
  ("<A heading>", "A heading", 500),
  ("<A drag>", "A rolling drag", 45),
  ("<A forward>", "A contact forward", 170),
  ("<A left>", "A contact left", -25),
  ("<A x>", "A rest x", -90_000),
  ("<A y>", "A rest y", 80_000),
  ("<A facing>", "A rest heading", 2500),
  ("<B speed>", "B speed", -1000),
  ("<B mass>", "B mass", 120_000),
  ("<B heading>", "B heading", 9000),
  ("<B drag>", "B rolling drag", 130),
  ("<B forward>", "B contact forward", -150),
  ("<B left>", "B contact left", -60),
  ("<B x>", "B rest x", 1300),
  ("<B y>", "B rest y", -1200),
  ("<B facing>", "B rest heading", 19_300),
]

const blank_car: Str = """
  \{
    "name": "@", "length_m": 4, "width_m": 2, "locked_wheels": [], "speed_kmh": <@ speed>,
    "mass_kg": <@ mass>, "heading_deg": <@ heading>, "rolling_drag": <@ drag>,
    "contact": \{ "forward_m": <@ forward>, "left_m": <@ left> },
    "rest": \{ "x_m": <@ x>, "y_m": <@ y>, "heading_deg": <@ facing> }
  }
  """

const blank_scene: Str = """
  \{
    "grip": <grip>,
    "impact": \{
      "x_m": <x>, "y_m": <y>, "direction_deg": <direction>,
      "bounce": <bounce>, "friction": <friction>
    },
    "cars": [<A>, <B>]
  }
  """

fn blank_file() -> Text {
  blank_scene
    .replace("<A>", blank_car.replace("@", "A"))
    .replace("<B>", blank_car.replace("@", "B"))
}

fn decimal_of(hundredths: Int) -> Text { "{F64(hundredths) / 100.0}" }

test "each bound reaches the report as it was written, though nothing fits" (seed: u64)
    with scenarios {
  var rng = random.new(seed), expected = List<Text>()
  var file = blank_file()
  for (blank, label, usual) in fields {
    (middle, half) = (usual + rng.between(-5, 5), rng.between(0, 5))
    (value, range) =
      (decimal_of(middle), "{decimal_of(middle - half)} to {decimal_of(middle + half)}")
    spelling =
      ["{range}", "{value} +- {decimal_of(half)}", "{value}±{decimal_of(half)}"][rng.below(3)]
    file = file.replace(blank, if half == 0 and rng.chance(0.5) { value } else { "\"{spelling}\"" })
    expected.push("{label} {if half == 0 { value } else { range }}")
  }

  with_tool(() => {
    write_file("drawn", file)
    result = run_command("drawn -n 3")
    expect result.exit_code == 1 and result.stdout.starts_with("Two-car collision\n\nNOTHING FITS.")

    (answer, some(listed)) = result.stdout.cut_text("Bounds used\n") else panic("no bounds")
    expect not answer.contains("km/h")
    expect listed.lines().first_items(24).map(without_unit) == expected
  })
}

// Returns a measurement with one mistake, and what its writer has to be told.
fn any_mistake(edit rng: random.Rng) -> (Text, Text) {
  value = rng.between(-9000, 9000)
  (number, larger) = (decimal_of(value), decimal_of(value + rng.between(1, 9000)))
  sign = ["+-", " +- ", " +/- ", "±"][rng.below(4)]
  match rng.below(3) {
    0 => ("{larger} to {number}", "LOW can't be above HIGH")
    1 => ("{number}{sign}-1e{rng.between(-30, 3)}", "an uncertainty can't be negative")
    else => ("{larger}{[" to ", sign][rng.below(2)]}{number} m", "must be ")
  }
}

test "a mistake in any measurement, or in a question's speeds, gets its own reason" (seed: u64)
    with scenarios {
  var rng = random.new(seed)
  (written, reason) = any_mistake(edit rng)
  var valid = samples.with_skid(blank_file(), "A", "<skid>")
  blanks = fields.map(field => (field.0, field.2)) + [("<skid>", 1400)]
  var file = valid.replace(blanks[rng.below(blanks.size)].0, "\"{written}\"")
  for (blank, usual) in blanks {
    file = file.replace(blank, decimal_of(usual))
    valid = valid.replace(blank, decimal_of(usual))
  }

  with_tool(() => {
    write_file("mistaken", file)
    write_file("valid", valid)
    for command in ["mistaken -n 1", "valid -n 1 --could \"A={written}\""] {
      result = run_command(command)
      expect result.exit_code == 2 and result.stdout == ""
      for known in ["LOW can't be above HIGH", "an uncertainty can't be negative", "must be "] {
        expect result.stderr.contains(known) == (known == reason)
      }
    }
  })
}

fn without_unit(row: Str) -> Text {
  row.words().filter(word => word is not "m" | "kg" | "deg" | "km/h").join(" ")
}

// Another expert's fits of the example, and the replay of one.
const theirs: Str = embed "../test/theirs.csv"
const their_s7: Str = embed "../test/theirs_s7.txt"

fn replay_from(file: Str, options: Str) -> CommandResult {
  write_file("scene", samples.crossroads_file)
  write_file("theirs.csv", file)
  run_command("scene {options} --from theirs.csv")
}

test "a saved row is replayed from its starting values alone" with scenarios {
  file = each(
    Text(theirs),
    samples.edited(theirs, ",0,0,0", ",,unknown,"),
    "\u{feff}{samples.edited(theirs, "\n", "\r\n")}\r\n",
    samples.edited(theirs, "S7,0.6201", `"S7","6.201E-1"`).trim_end(),
  )
  with_tool(() => {
    for options in ["--replay S7", "--replay S7 --seed 9"] {
      expect replay_from(file, options) == CommandResult { stdout: their_s7 }
    }
  })
}

test "a usual version's row replays as its seed does" with scenarios {
  with_tool(() => {
    saved = replay_from(theirs, "--replay 443012 --seed 2")
    drawn = run_command("scene --replay 443012")
    expect saved == CommandResult { stdout: drawn.stdout.replace("seed 1", "theirs.csv") }
  })
}

test "a saved row is rejected for the first starting value that's outside its bounds"
    with scenarios {
  (file, outside) = each(
    (Text(theirs), "road grip"),
    (samples.edited(theirs, "S8,0.5", "S8,0.62"), "Hatchback mass"),
  )
  title = samples.crossroads().title
  with_tool(() => {
    expect replay_from(file, "--replay S8") == CommandResult {
      exit_code: 1,
      stdout: "{title}\nVersion S8 from theirs.csv is rejected: {outside} is outside its bounds.\n",
    }
  })
}

test "a saved row whose cars stop elsewhere is rejected, whatever rests it gives" with scenarios {
  with_tool(() => {
    result = replay_from(samples.edited(theirs, "68.48744", "60"), "--replay 443012")
    expect result.exit_code == 1 and result.stdout.contains("MISSED")
    expect result.stdout.lines()[1] == "Version 443012 from theirs.csv is rejected."
  })
}

test "a saved file that can't give the version is bad input" with scenarios {
  (before, after, message) = each(
    ("Hatchback", "Van", "its header isn't this scene's"),
    ("deg\n", "deg,notes\n", "its header isn't this scene's"),
    (theirs, "", "its header isn't this scene's"),
    ("S7,", "7,", "it has no version S7"),
    ("S8,", "S7,", "version S7 is repeated on line 4"),
    ("S8,", "mine,", "line 4 is malformed: it names no version"),
    ("S8,0.5,", "S8,", "line 4 is malformed: it has 24 cells, not 25"),
    ("S7,", "S7,1,", "line 3 is malformed: it has 26 cells, not 25"),
    ("54.951", "NaN", "line 3 is malformed: Sedan speed km/h isn't a number"),
    ("54.951", "", "line 3 is malformed: Sedan speed km/h isn't a number"),
  )
  with_tool(() => {
    expect replay_from(samples.edited(theirs, before, after), "--replay S7")
      == CommandResult { exit_code: 2, stderr: "speeds: theirs.csv: {message}\n" }
  })
}

test "options that don't go together are bad input" with scenarios {
  (options, message) = each(
    ("--could Behind=120", "overlap"),
    ("--could Ahead=70", "no car named"),
    ("--could Behind", "NAME=SPEEDS"),
    ("--could Behind=70 --svg out.svg", "--could can't be used with"),
    ("--could Behind=70 --replay 1", "--could can't be used with"),
    ("--could Behind=70 --csv fits", "would overwrite"),
    ("--replay 1 --home-in", "--replay can't be used with --home-in"),
    ("--replay S1", "needs --from"),
    ("--from fits", "--from needs --replay"),
    ("--replay 1 --from missing", "no such file"),
    ("--replay T1 --from fits", "such as 7 or S7"),
  )
  with_tool(() => {
    result = run_command("fits {options}")
    expect result.exit_code == 2 and result.stdout == "" and result.stderr.contains(message)
  })
}

test "a second --could doesn't replace the first" with scenarios {
  with_tool(() => {
    expect run_command("fits -n 50 --could Behind=80 --could Parked=0") == CommandResult {
      exit_code: 2,
      stderr: "speeds: --could can be given only once (see --help)\n",
    }
  })
}

test "a file that's named --could isn't a second question" with scenarios {
  with_tool(() => {
    write_file("--could", samples.rear_end_file())
    expect run_command("-n 1 --could Behind=72 --csv=--could=x -- --could").exit_code == 0
  })
}

test "every --could is answered, or else the command is refused and saves nothing" (seed: u64)
    with scenarios {
  var rng = random.new(seed)
  questions = List.filled_by(rng.between(1, 3), _ => {
    "--could{[" ", "="][rng.below(2)]}{["Behind=72", "Behind=71+-1", "Parked=0"][rng.below(3)]}"
  })

  var options = questions + ["fits", "-n 50", "--csv out.csv"]
  if rng.chance(0.5) { options.push("--home-in") }
  rng.shuffle(edit options)
  with_tool(() => {
    write_file("out.csv", "yesterday's answer")
    result = run_command(options.join(" "))
    if result.exit_code == 0 {
      expect result.stdout.count("YES") == questions.size
    } else {
      expect questions.size > 1 and result.stderr.contains("can be given only once")
      expect (result.exit_code, result.stdout[..]) == (2, "")
      expect read_file("out.csv") == "yesterday's answer"
    }
  })
}

test "--could saves one version that fits, or just the header" with scenarios {
  with_tool(() => {
    expect run_command("fits -n 50 --could Behind=0+-71 --csv out.csv") == CommandResult {
      stdout: "Two-car collision\n\nYES: a version fits with Behind at 65 to 71 km/h.\n",
    }

    [header, row] = (read_file("out.csv") else panic("no file")).lines().map(line => Text(line))
      else panic("not one row")
    expect row.starts_with("S1,")
      and row.split(',').get(7)?.to_float() is some(speed)
      and 65.0 <= speed <= 71.0
    expect run_command("fits --replay S1 --from out.csv").exit_code == 0

    expect run_command("fits -n 50 --could Behind=70 --csv out.csv") == CommandResult {
      exit_code: 1,
      stdout: "Two-car collision\n\nNOTHING FITS with Behind at 70 km/h, of the versions tried. A fit may still exist.\n",
    }

    expect read_file("out.csv") == "{header}\n"
  })
}

// Returns all that a command prints and saves.
fn outputs(file: Str, options: Str) -> (CommandResult, Text?, Text?) {
  write_file("scene", file)
  for name in ["out.csv", "out.svg"] { write_file(name, "") }
  (run_command("scene {options}"), read_file("out.csv"), read_file("out.svg"))
}

test "skid marks add their table if something fits, and change nothing else" with scenarios {
  (speeds, options, has_table) = each(
    ("65 to 80", "-n 500 --seed 3 --csv out.csv --svg out.svg", true),
    ("90 to 99", "-n 50 --csv out.csv --svg out.svg", false),
    ("72", "--replay 7", false),
  )
  file = samples.rear_end_file(behind_kmh: speeds)
  marked = samples.with_skid(file, each("Behind", "Parked"), `"14 +- 1"`)
  with_tool(() => {
    (result, csv, svg) = outputs(marked, options)
    parts = result.stdout.split_text("\n\n").list()
    others = parts.filter(part => not part.starts_with("Speed before braking"))
    expect parts.size - others.size == Int(has_table)
    expect (CommandResult { ..result, stdout: others.join("\n\n") }, csv, svg)
      == outputs(file, options)
  })
}

test "--could asks about the impact, and says so if that car has skid marks" with scenarios {
  (name, length, unit) = each(
    ("Behind", "20", "km/h at impact"),
    ("Behind", "0", "km/h at impact"),
    ("Parked", "20", "km/h"),
  )
  file = samples.rear_end_file(behind_kmh: "65 to 99")
  with_tool(() => {
    write_file("scene", samples.with_skid(file, name, length))
    expect run_command("scene -n 50 --could Behind=72") == CommandResult {
      stdout: "Two-car collision\n\nYES: a version fits with Behind at 72 {unit}.\n",
    }

    // With 20 m of marks, this is one of its speeds before braking.
    expect run_command("scene -n 50 --could Behind=88") == CommandResult {
      exit_code: 1,
      stdout: "Two-car collision\n\nNOTHING FITS with Behind at 88 {unit}, of the versions tried. A fit may still exist.\n",
    }
  })
}
