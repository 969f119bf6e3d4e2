// These tests run the real main on a simulated machine.
import server/scenarios { CommandResult, read_file, run_command }
import ./samples

fn with_tool(commands: fn()) {
  fits = samples.rear_end_file.replace(": 72", `: "65 to 80"`)
  too_fast = samples.rear_end_file.replace(": 72", `: "90 to 99"`)
  slippery = samples.rear_end_file.replace(`"grip": 0.5`, `"grip": 0`)
  scenarios.run(
    main,
    autostart: false,
    files: [("fits", fits), ("too-fast", too_fast), ("slippery", slippery)],
    commands,
  )
}

test "a search that finds fits" with scenarios {
  with_tool(() => {
    result = run_command("fits -n 500")
    expect result.exit_code == 0 and result.stderr == ""
    expect result.stdout.contains("70.2 to 73.8")
    expect run_command("fits -n 500") == result
    expect run_command("fits -n 500 --seed 2").stdout.contains("from seed 2")
  })
}

test "a search that finds nothing exits with 1" with scenarios {
  with_tool(() => {
    result = run_command("too-fast -n 50")
    expect result.exit_code == 1 and result.stdout.contains("NOTHING FITS")
  })
}

test "bad input exits with 2" with scenarios {
  with_tool(() => {
    expect run_command("x")
      == CommandResult { exit_code: 2, stderr: "speeds: \"x\": no such file or folder\n" }
    expect run_command("slippery") == CommandResult {
      exit_code: 2,
      stderr: "speeds: slippery: \"grip\": must be from 0.02 to 2\n",
    }

    expect run_command("fits -n 0").exit_code == 2
  })
}

test "a replay exits with 0 only if its version fits" with scenarios {
  with_tool(() => {
    rejected = run_command("too-fast --replay 7")
    expect rejected.exit_code == 1
      and rejected.stdout.contains("Version 7 from seed 1 is rejected.")

    report = run_command("fits -n 50").stdout
    typical =
      report.lines().first_where(line => line.starts_with("typical")) else panic("no example")
    accepted = run_command("fits --replay {typical.words().get(1) else panic("no number")}")
    expect accepted.exit_code == 0 and accepted.stdout.contains("from seed 1 fits.")
  })
}

test "the CSV has a row for each accepted version, and none when nothing fits" with scenarios {
  with_tool(() => {
    report = run_command("fits -n 50 --csv out.csv").stdout
    accepted =
      report.lines().first_where(line => line.starts_with("Accepted")) else panic("no count")
    rows = read_file("out.csv") else panic("no file")
    expect rows.starts_with("version,road grip,impact x m,")
    expect accepted.ends_with(" {rows.lines().size - 1}")
    expect rows.lines().all(row => row.count(",") == 24)

    expect run_command("too-fast -n 50 --csv out.csv").exit_code == 1
    expect read_file("out.csv")?.lines().size == 1
  })
}

test "an output can't replace the scene, and one that's lost exits with 3" with scenarios {
  with_tool(() => {
    expect run_command("fits -n 5 --csv fits")
      == CommandResult { exit_code: 2, stderr: "speeds: saving fits would overwrite fits\n" }
    expect run_command("fits -n 5 --svg fits").exit_code == 2
    expect run_command("fits -n 5 --csv both --svg both").exit_code == 2
    expect run_command("fits --replay 1 --csv out.csv").exit_code == 2
    expect run_command("fits -n 5 --csv no/folder.csv").exit_code == 3
  })
}

test "the picture is saved" with scenarios {
  with_tool(() => {
    expect run_command("fits -n 50 --svg out.svg").exit_code == 0
    expect read_file("out.svg")?.starts_with("<svg ") == true
  })
}
