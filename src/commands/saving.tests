// `--csv` and `--svg`, and the files that they may replace.
import server/scenarios { CommandResult, read_file, run_command, write_file }
import ./tool { row_of, with_tool }

test "the CSV has a row for each accepted version, and none when nothing fits" with scenarios {
  with_tool(() => {
    report = run_command("fits -n 50 --csv out.csv").stdout
    rows = read_file("out.csv") else panic("no file")
    expect rows.starts_with("version,road grip,impact x m,")
    expect row_of(report, "Accepted")[1] == "{rows.lines().size - 1}"
    expect rows.lines().all(row => row.count(",") == 24)

    expect run_command("too-fast -n 50 --csv out.csv").exit_code == 1
    expect read_file("out.csv")?.lines().size == 1
  })
}

test "an output can't replace the scene, and one that's lost exits with 3" with scenarios {
  with_tool(() => {
    expect run_command("fits -n 5 --csv fits")
      == CommandResult { exit_code: 2, stderr: "speeds: saving fits would overwrite fits\n" }
    expect run_command("fits -n 5 --svg fits").exit_code == 2
    expect run_command("fits -n 5 --csv both --svg both").exit_code == 2
    expect run_command("fits --replay 1 --csv out.csv").exit_code == 2
    expect run_command("fits -n 5 --csv no/folder.csv").exit_code == 3
  })
}

test "one file that's named for both outputs is left as it was" with scenarios {
  with_tool(() => {
    write_file("both", "yesterday's answer")
    expect run_command("fits -n 5 --csv both --svg both")
      == CommandResult { exit_code: 2, stderr: "speeds: saving both would overwrite both\n" }
    expect read_file("both") == "yesterday's answer"
  })
}

test "a command saves all that it's asked to, or is refused and changes no file that was there"
    with scenarios {
  names = ["fits", "./fits", "old", "./old", "other", "new", "./new"]
  (csv, svg) = (names[each(0..7)], names[each(0..7)])
  with_tool(() => {
    for name in ["old", "other"] { write_file(name, "the contents of {name}") }
    kept = ["fits", "old", "other"].map(name => (name, read_file(name)))
    result = run_command("fits -n 2 --csv {csv} --svg {svg}")

    outputs = [csv.trim_prefix("./"), svg.trim_prefix("./")]
    is_refused = outputs.has("fits") or outputs[0] == outputs[1]
    expect result.exit_code == if is_refused { 2 } else { 0 }
    for (name, contents) in kept {
      if is_refused or not outputs.has(name) { expect read_file(name) == contents }
    }

    if is_refused { return }
    expect read_file(outputs[0])?.starts_with("version,") == true
    expect read_file(outputs[1])?.starts_with("<svg ") == true
  })
}

test "the picture is saved" with scenarios {
  with_tool(() => {
    expect run_command("fits -n 50 --svg out.svg").exit_code == 0
    expect read_file("out.svg")?.starts_with("<svg ") == true
  })
}
