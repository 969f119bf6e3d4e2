// `--could`.
import random
import server/scenarios { CommandResult, read_file, run_command, write_file }
import /src/samples
import ./tool { with_tool }

test "a second --could doesn't replace the first" with scenarios {
  with_tool(() => {
    expect run_command("fits -n 50 --could Behind=80 --could Parked=0") == CommandResult {
      exit_code: 2,
      stderr: "speeds: --could can be given only once (see --help)\n",
    }
  })
}

test "a file that's named --could isn't a second question" with scenarios {
  with_tool(() => {
    write_file("--could", samples.rear_end_file())
    expect run_command("-n 1 --could Behind=72 --csv=--could=x -- --could").exit_code == 0
  })
}

test "every --could is answered, or else the command is refused and saves nothing" (seed: u64)
    with scenarios {
  var rng = random.new(seed)
  questions = List.filled_by(rng.between(1, 3), _ => {
    "--could{[" ", "="][rng.below(2)]}{["Behind=72", "Behind=71+-1", "Parked=0"][rng.below(3)]}"
  })

  var options = questions + ["fits", "-n 50", "--csv out.csv"]
  if rng.chance(0.5) { options.push("--home-in") }
  rng.shuffle(edit options)
  with_tool(() => {
    write_file("out.csv", "yesterday's answer")
    result = run_command(options.join(" "))
    if result.exit_code == 0 {
      expect result.stdout.count("YES") == questions.size
    } else {
      expect questions.size > 1 and result.stderr.contains("can be given only once")
      expect (result.exit_code, result.stdout[..]) == (2, "")
      expect read_file("out.csv") == "yesterday's answer"
    }
  })
}

test "--could saves one version that fits, or just the header" with scenarios {
  with_tool(() => {
    expect run_command("fits -n 50 --could Behind=0+-71 --csv out.csv") == CommandResult {
      stdout: "Two-car collision\n\nYES: a version fits with Behind at 65 to 71 km/h.\n",
    }

    [header, row] = (read_file("out.csv") else panic("no file")).lines().map(line => Text(line))
      else panic("not one row")
    expect row.starts_with("S1,")
      and row.split(',').get(7)?.to_float() is some(speed)
      and 65.0 <= speed <= 71.0
    expect run_command("fits --replay S1 --from out.csv").exit_code == 0

    expect run_command("fits -n 50 --could Behind=70 --csv out.csv") == CommandResult {
      exit_code: 1,
      stdout: "Two-car collision\n\nNOTHING FITS with Behind at 70 km/h, of the versions tried. A fit may still exist.\n",
    }

    expect read_file("out.csv") == "{header}\n"
  })
}
