// The exit codes, and the options that are refused together. src/commands has a file of tests for
// each other thing that the command does.
import server/scenarios { CommandResult, run_command }
import ./commands/tool { with_tool }

test "a search that finds fits exits with 0, and its report goes by the seed" with scenarios {
  with_tool(() => {
    result = run_command("fits -n 500")
    expect result.exit_code == 0 and result.stderr == ""
    expect result.stdout.contains("70.2 to 73.8")
    expect run_command("fits -n 500") == result
    expect run_command("fits -n 500 --seed 2").stdout.contains("from seed 2")
  })
}

test "a search that finds nothing exits with 1" with scenarios {
  with_tool(() => {
    result = run_command("too-fast -n 50")
    expect result.exit_code == 1 and result.stdout.contains("NOTHING FITS")
  })
}

test "bad input exits with 2" with scenarios {
  with_tool(() => {
    expect run_command("x")
      == CommandResult { exit_code: 2, stderr: "speeds: \"x\": no such file or folder\n" }
    expect run_command("slippery") == CommandResult {
      exit_code: 2,
      stderr: "speeds: slippery: \"grip\": must be from 0.02 to 2\n",
    }

    expect run_command("fits -n 0").exit_code == 2
  })
}

test "options that don't go together are bad input" with scenarios {
  (options, message) = each(
    ("--could Behind=120", "overlap"),
    ("--could Ahead=70", "no car named"),
    ("--could Behind", "NAME=SPEEDS"),
    ("--could Behind=70 --svg out.svg", "--could can't be used with"),
    ("--could Behind=70 --replay 1", "--could can't be used with"),
    ("--could Behind=70 --csv fits", "would overwrite"),
    ("--replay 1 --home-in", "--replay can't be used with --home-in"),
    ("--replay S1", "needs --from"),
    ("--from fits", "--from needs --replay"),
    ("--replay 1 --from missing", "no such file"),
    ("--replay T1 --from fits", "such as 7 or S7"),
  )
  with_tool(() => {
    result = run_command("fits {options}")
    expect result.exit_code == 2 and result.stdout == "" and result.stderr.contains(message)
  })
}
