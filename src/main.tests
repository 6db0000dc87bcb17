// Runs the real main on a simulated machine. These tests are of its input, options and exit codes,
// and those of what it finds are in end_to_end/, by subject.
import server/scenarios { CommandResult, run_command, start_command }
import ./logs { log_of, runs, snapshot }

pub fn passing_log(student: Str) -> Text { log_of(student, "sum", [("10:00:00", runs(:passed))]) }

// Runs a test's commands on a machine that has two small logs.
pub fn with_tool(scene: fn()) {
  (ann, bo) = (passing_log("ann"), passing_log("bo"))
  scenarios.run(main, autostart: false, files: [("ann", ann), ("bo", bo)], scene)
}

// Runs the command on these logs, and expects it to print just this.
pub fn expect_output(options: Str, logs: [Text], stdout: Str) {
  with_tool(() => {
    var arguments = "{options}"
    for number, log in logs {
      scenarios.write_file("log{number}", log)
      arguments.add(" log{number}")
    }

    expect run_command(arguments.trim()) == CommandResult { stdout }
  })
}

// What the command finds in a log, with --time, before any of it is printed.
pub fn findings_in(text: Str) -> List<Findings> {
  var log = EventLog()
  for line in text.lines() { log.add_line(line) }

  study(log, Options { logs: [], until: none, as_json: false, with_time: true })
}

test "logs come from files or from standard input" with scenarios {
  with_tool(() => {
    expect run_command("ann bo").stdout.starts_with("== sum: 2 students")
    expect run_command("", input: passing_log("ann").trim_end()) == run_command("ann")
    expect run_command("") == CommandResult { stdout: "The log has no events.\n" }
  })
}

test "a damaged line is named and skipped, and the rest is reported" with scenarios {
  with_tool(() => {
    result =
      run_command("", input: passing_log("ann") + passing_log("ann").replace("passed", "won"))
    expect result.exit_code == 1
    expect result.stderr.starts_with("errlife: standard input:2: skipped: ")
    expect result.stdout == run_command("ann").stdout
  })
}

test "a null in an optional field loses no event" with scenarios {
  crashes = `"type":"run","outcome":"runtime_error",`
    + `"errors":[{"line":1,"kind":"NameError","message":null,"calls":null}]`
  log = log_of("flo", "sum", [
    ("09:00:00", snapshot("")),
    ("09:00:10", `"type":"edit","offset":0,"deleted":null,"inserted":"print(x)\n"`),
    ("09:00:15", crashes),
    ("09:00:45", `"type":"edit","offset":6,"deleted":1,"inserted":null`),
    ("09:00:50", `"type":"edit","offset":6,"deleted":null,"inserted":"1"`),
    ("09:00:55", runs(:passed) + `,"errors":null,"skipped":null,"checked_all":null`),
  ])
  expected = """
    == sum: 1 student (1 passed) ==

    Longest struggles (1 of 1 error)

      flo: 40s
        NameError on line 1
            1 | print(x)
        Shown in 1 run, first in run 1 at 2027-01-05 09:00:15.
        Run 2 got past it at 2027-01-05 09:00:55, after this change:
            1 - print(x)
            1 + print(1)
    """
  expect_output("--until 2027-01-06T00:00:00Z", [log], "{expected}\n")
}

test "a null in a required field makes a damaged line" with scenarios {
  log = log_of("gus", "sum", [
    ("09:00:00", snapshot("print(1)\n")),
    ("09:00:10", `"type":"edit","offset":null,"deleted":0,"inserted":"\n"`),
    ("09:00:15", runs(:passed)),
  ])
  with_tool(() => {
    expect run_command("", input: log) == CommandResult {
      exit_code: 1,
      stdout: "== sum: 1 student (1 passed) ==\n\nNo errors.\n",
      stderr: "errlife: standard input:2: skipped: \"offset\": is null\n",
    }
  })
}

test "a log that can't be read means no report" with scenarios {
  with_tool(() => {
    expect run_command("ann x")
      == CommandResult { exit_code: 2, stderr: "errlife: \"x\": no such file or folder\n" }
  })
}

test "a reader that goes away ends the tool with 141" with scenarios {
  with_tool(() => {
    process = start_command("ann")
    process.close_output()
    expect process.wait_for_exit(1m) == 141
  })
}

test "an option that's out of range is refused" with scenarios {
  with_tool(() => {
    expect run_command(each("--top 0", "--break 0s")).exit_code == 2
  })
}

test "--json prints a line for each attempt" with scenarios {
  with_tool(() => {
    ann = `{"exercise":"sum","student":"ann","standing":"passed",`
      + `"errors":[],"returns":[],"unreliable":[]}`
    expect run_command("--json bo ann")
      == CommandResult { stdout: "{ann}\n{ann.replace("ann", "bo")}\n" }
  })
}

const sample_log: [u8] = embed "../sample/class.jsonl"
const sample_report: [u8] = embed "../sample/report.txt"

test "the sample class gives the sample report" with scenarios {
  with_tool(() => {
    expect run_command("", input: sample_log)
      == CommandResult { stdout: sample_report.utf8_lossy() }
  })
}

const readme: [u8] = embed "../README.md"

test "the examples in README.md run as they're shown" with scenarios {
  page = readme.utf8_lossy()
  (_, some(rest)) = page.cut_text("tmp/main <<'END'\n") else panic("it has an example")
  (log, _) = rest.cut_text("END\n")
  with_tool(() => {
    result = run_command("", input: log)
    expect result.exit_code == 0 and page.contains("```\n{result.stdout}```")

    rows = run_command("--time", input: sample_log).stdout.lines()[2..8].map(row => "    {row}\n")
    expect page.contains("\n{rows.join("")}\n")
  })
}
