// These tests run the real main on a simulated machine.
import server/scenarios { CommandResult, run_command, start_command }

const ann_passes =
  `{"exercise":"sum","student":"ann","time":"2027-01-05T10:00:00Z","type":"run","outcome":"passed"}`

// Runs a test's commands on a machine that has two small logs.
fn with_tool(scene: fn()) {
  bo_passes = ann_passes.replace("ann", "bo")
  scenarios.run(main, autostart: false, files: [("ann", ann_passes), ("bo", bo_passes)], scene)
}

test "logs come from files or from standard input" with scenarios {
  with_tool(() => {
    expect run_command("ann bo").stdout.starts_with("== sum: 2 students")
    expect run_command("", input: ann_passes) == run_command("ann")
    expect run_command("") == CommandResult { stdout: "The log has no events.\n" }
  })
}

test "a damaged line is named and skipped, and the rest is reported" with scenarios {
  with_tool(() => {
    result = run_command("", input: ann_passes + "\n" + ann_passes.replace("passed", "won"))
    expect result.exit_code == 1
    expect result.stderr.starts_with("errlife: standard input:2: skipped: ")
    expect result.stdout == run_command("ann").stdout
  })
}

test "a log that can't be read means no report" with scenarios {
  with_tool(() => {
    expect run_command("ann x")
      == CommandResult { exit_code: 2, stderr: "errlife: \"x\": no such file or folder\n" }
  })
}

test "a reader that goes away ends the tool with 141" with scenarios {
  with_tool(() => {
    process = start_command("ann")
    process.close_output()
    expect process.wait_for_exit(1m) == 141
  })
}

test "an option that's out of range is refused" with scenarios {
  with_tool(() => {
    expect run_command(each("--top 0", "--break 0s")).exit_code == 2
  })
}

test "giving up is judged at the end of the log, which --until can move" with scenarios {
  log = ann_passes.replace("passed", "finished") + "\n" + ann_passes.replace("T10", "T13")
  with_tool(() => {
    (arguments, standing) = each(
      ("", "1 passed"),
      ("--until 2027-01-05T10:59:59Z", "1 still working"),
      ("--until 2027-01-05T11:00:00Z", "1 gave up"),
      ("--until 2027-01-05T11:00:00Z --give-up-after 2h", "1 still working"),
    )
    expect run_command(arguments, input: log).stdout.starts_with("== sum: 1 student ({standing})")
    expect run_command("--until 2027-01-01T00:00:00Z ann").stdout == "The log has no events.\n"
  })
}

test "--json prints a line for each attempt" with scenarios {
  with_tool(() => {
    ann = `{"exercise":"sum","student":"ann","standing":"passed",`
      + `"errors":[],"returns":[],"unreliable":[]}`
    expect run_command("--json bo ann")
      == CommandResult { stdout: "{ann}\n{ann.replace("ann", "bo")}\n" }
  })
}

const sample_log: [u8] = embed "../sample/class.jsonl"
const sample_report: [u8] = embed "../sample/report.txt"

test "the sample class gives the sample report" with scenarios {
  with_tool(() => {
    expect run_command("", input: sample_log)
      == CommandResult { stdout: sample_report.utf8_lossy() }
  })
}

test "a student's errors are the same alone as in the class, in any order of lines" with scenarios {
  student = each("ann", "bo", "cy")
  own_lines = sample_log.utf8_lossy()
    .lines()
    .filter(line => line.contains("\"{student}\""))
    .reversed()
    .join("\n")
  with_tool(() => {
    arguments = "--json --until 2027-01-06T00:00:00Z"
    alone = run_command(arguments, input: own_lines).stdout
    expect alone.contains(`"kind"`)
    expect run_command(arguments, input: sample_log).stdout.contains(alone)
  })
}
