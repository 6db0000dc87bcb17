// These tests run the real main on a simulated machine.
import server/scenarios { CommandResult, run_command, start_command }
import ./class { Logged, Move, Name, day_of, day_start, log_of_day, study_day }
import ./findings { Struggle }
import ./logs { edits, error_on, log_of, name_error, runs, snapshot }

fn passing_log(student: Str) -> Text { log_of(student, "sum", [("10:00:00", runs(:passed))]) }

// Runs a test's commands on a machine that has two small logs.
fn with_tool(scene: fn()) {
  (ann, bo) = (passing_log("ann"), passing_log("bo"))
  scenarios.run(main, autostart: false, files: [("ann", ann), ("bo", bo)], scene)
}

// What the command finds in a log, with --time, before any of it is printed.
pub fn findings_in(text: Str) -> List<Findings> {
  var log = EventLog()
  for line in text.lines() { log.add_line(line) }

  study(log, Options { logs: [], until: none, as_json: false, with_time: true })
}

test "logs come from files or from standard input" with scenarios {
  with_tool(() => {
    expect run_command("ann bo").stdout.starts_with("== sum: 2 students")
    expect run_command("", input: passing_log("ann").trim_end()) == run_command("ann")
    expect run_command("") == CommandResult { stdout: "The log has no events.\n" }
  })
}

test "a damaged line is named and skipped, and the rest is reported" with scenarios {
  with_tool(() => {
    result =
      run_command("", input: passing_log("ann") + passing_log("ann").replace("passed", "won"))
    expect result.exit_code == 1
    expect result.stderr.starts_with("errlife: standard input:2: skipped: ")
    expect result.stdout == run_command("ann").stdout
  })
}

test "a log that can't be read means no report" with scenarios {
  with_tool(() => {
    expect run_command("ann x")
      == CommandResult { exit_code: 2, stderr: "errlife: \"x\": no such file or folder\n" }
  })
}

test "a reader that goes away ends the tool with 141" with scenarios {
  with_tool(() => {
    process = start_command("ann")
    process.close_output()
    expect process.wait_for_exit(1m) == 141
  })
}

test "an option that's out of range is refused" with scenarios {
  with_tool(() => {
    expect run_command(each("--top 0", "--break 0s")).exit_code == 2
  })
}

test "giving up is judged at the end of the log, which --until can move" with scenarios {
  log = log_of("ann", "sum", [("10:00:00", runs(:finished)), ("13:00:00", runs(:passed))])
  with_tool(() => {
    (arguments, standing) = each(
      ("", "1 passed"),
      ("--until 2027-01-05T10:59:59Z", "1 still working"),
      ("--until 2027-01-05T11:00:00Z", "1 gave up"),
      ("--until 2027-01-05T11:00:00Z --give-up-after 2h", "1 still working"),
    )
    expect run_command(arguments, input: log).stdout.starts_with("== sum: 1 student ({standing})")
    expect run_command("--until 2027-01-01T00:00:00Z ann").stdout == "The log has no events.\n"
  })
}

test "--json prints a line for each attempt" with scenarios {
  with_tool(() => {
    ann = `{"exercise":"sum","student":"ann","standing":"passed",`
      + `"errors":[],"returns":[],"unreliable":[]}`
    expect run_command("--json bo ann")
      == CommandResult { stdout: "{ann}\n{ann.replace("ann", "bo")}\n" }
  })
}

const sample_log: [u8] = embed "../sample/class.jsonl"
const sample_report: [u8] = embed "../sample/report.txt"

test "the sample class gives the sample report" with scenarios {
  with_tool(() => {
    expect run_command("", input: sample_log)
      == CommandResult { stdout: sample_report.utf8_lossy() }
  })
}

test "a student's errors are the same alone as in the class, in any order of lines" with scenarios {
  student = each("ann", "bo", "cy")
  own_lines = sample_log.utf8_lossy()
    .lines()
    .filter(line => line.contains("\"{student}\""))
    .reversed()
    .join("\n")
  with_tool(() => {
    arguments = "--json --until 2027-01-06T00:00:00Z"
    alone = run_command(arguments, input: own_lines).stdout
    expect alone.contains(`"kind"`)
    expect run_command(arguments, input: sample_log).stdout.contains(alone)
  })
}

// Runs the command on these logs, and expects it to print just this.
fn expect_output(options: Str, logs: [Text], stdout: Str) {
  with_tool(() => {
    var arguments = "{options}"
    for number, log in logs {
      scenarios.write_file("log{number}", log)
      arguments.add(" log{number}")
    }

    expect run_command(arguments.trim()) == CommandResult { stdout }
  })
}

// How --json gives the NameError of `print(x)`, in a run at this time of day.
fn x_seen_at(at: Str) -> Text {
  `{"time":"2027-01-05T`
    + at
    + `.000Z",`
    + `"line":1,"code":"print(x)","message":"name 'x' is not defined"}`
}

test "time on another exercise is a break" with scenarios {
  sum = log_of("ann", "sum", [
    ("09:00:00", snapshot("print(x)\n")),
    ("09:00:10", runs(:runtime_error, [name_error(1, "x")])),
    ("09:09:20", edits(6, 1, "1")),
    ("09:09:30", runs(:passed)),
  ])
  other = log_of("ann", "loop", [
    ("09:01:00", edits(0, 0, "f")),
    ("09:05:00", edits(1, 0, "o")),
    ("09:09:00", edits(2, 0, "r")),
  ])
  expected = """
    == loop: 1 student (1 still working) ==

    No errors.

    Still working when the log ends

      ann: at 2027-01-05 09:09:00, after 8m 00s and 0 runs
        Then made 3 edits without running the code.

    == sum: 1 student (1 passed) ==

    Longest struggles (1 of 1 error)

      ann: 10s, not counting 1 break
        NameError on line 1: name 'x' is not defined
            1 | print(x)
        Shown in 1 run, first in run 1 at 2027-01-05 09:00:10.
        Run 2 got past it at 2027-01-05 09:09:30, after this change:
            1 - print(x)
            1 + print(1)
    """
  expect_output("", [sum + other], "{expected}\n")
}

test "a snapshot, another student or a run at either end makes no break" with scenarios {
  log = log_of("ann", "sum", [
    ("09:00:00", snapshot("print(x)\n")),
    ("09:00:10", runs(:runtime_error, [name_error(1, "x")])),
  ])
    + log_of("ann", "loop", [("09:00:10", runs(:passed))])
    + log_of("ann", "maps", [("09:03:20", snapshot(""))])
    + log_of("bo", "loop", [("09:05:00", runs(:passed))])
    + log_of("ann", "sets", [("09:09:20", runs(:passed))])
    + log_of("ann", "sum", [("09:09:20", edits(6, 1, "1")), ("09:09:30", runs(:passed))])
  nothing = `"errors":[],"returns":[],"unreliable":[]}`
  seen = x_seen_at("09:00:10")
  expected: List<Text> = [
    `{"exercise":"loop","student":"ann","standing":"passed",` + nothing,
    `{"exercise":"loop","student":"bo","standing":"passed",` + nothing,
    `{"exercise":"maps","student":"ann","standing":"not_started",` + nothing,
    `{"exercise":"sets","student":"ann","standing":"passed",` + nothing,
    `{"exercise":"sum","student":"ann","standing":"passed","errors":[{"number":1,`
      + `"stage":"runtime","kind":"NameError","first_seen":`
      + seen
      + `,"last_seen":`
      + seen
      + `,"lasted":560,"breaks":0,"shown_in":[1],"fix":{"run":2,"time":"2027-01-05T09:09:30.000Z",`
      + `"change":[{"old_line":1,"removed":["print(x)"],"new_line":1,"added":["print(1)"]}]},`
      + `"is_reliable":true}],"returns":[],"unreliable":[]}`,
  ]
  expect_output("--json", [log], expected.join("\n") + "\n")
}

test "an exercise in another log makes a break, and just one if it's also long" with scenarios {
  sum = log_of("ann", "sum", [
    ("09:00:00", snapshot("print(x)\n")),
    ("09:00:10", runs(:runtime_error, [name_error(1, "x")])),
    ("09:01:10", runs(:runtime_error, [name_error(1, "x")])),
    ("09:03:20", runs(:runtime_error, [name_error(1, "x")])),
    ("09:03:50", runs(:runtime_error, [name_error(1, "x")])),
    ("09:25:00", runs(:runtime_error, [name_error(1, "x")])),
  ])
  other = log_of("ann", "loop", [
    ("09:01:40", runs(:finished)),
    ("09:02:40", runs(:finished)),
    ("09:05:00", runs(:finished)),
    ("09:06:00", runs(:finished)),
    ("10:25:00", runs(:finished)),
  ])
  expected: List<Text> = [
    `{"exercise":"loop","student":"ann","standing":"still_working","left_off":{`
      + `"time":"2027-01-05T10:25:00.000Z","worked":120,"runs":5,"last_outcome":"finished",`
      + `"edits_since_run":0,"is_reliable":true},"errors":[],"returns":[],"unreliable":[]}`,
    `{"exercise":"sum","student":"ann","standing":"gave_up","left_off":{`
      + `"time":"2027-01-05T09:25:00.000Z","worked":90,"runs":5,"last_outcome":"runtime_error",`
      + `"stuck_on":1,"edits_since_run":0,"is_reliable":true},"errors":[{"number":1,`
      + `"stage":"runtime","kind":"NameError","first_seen":`
      + x_seen_at("09:00:10")
      + `,"last_seen":`
      + x_seen_at("09:25:00")
      + `,"lasted":90,"breaks":2,`
      + `"shown_in":[1,2,3,4,5],"is_reliable":true}],"returns":[],"unreliable":[]}`,
  ]
  expect_output("--json", [sum, other], expected.join("\n") + "\n")
}

// The working time and the breaks among some edits and runs of one attempt, the slow way.
fn model_time(own: [Logged], day: [Logged]) -> (Duration, Int) {
  var worked = 0s, breaks = 0
  for at in 1..own.size {
    from = own[at - 1]
    to = own[at]
    was_elsewhere = day.any(other => {
      other.student == to.student
        and other.exercise != to.exercise
        and other.deed is not :save
        and from.time < other.time < to.time
    })

    pause = to.time - from.time
    if was_elsewhere or pause > 10m { breaks += 1 } else { worked += pause }
  }

  (worked, breaks)
}

test "every working time is as a model has it, however students switch" (moves: List<Move>) {
  day = day_of(moves)
  for found in study_day(day) {
    own = day.sorted_by(line => line.time).filter(line => {
      line.student.text == found.student
        and line.exercise.text == found.exercise
        and line.deed is not :save
    })

    worked = model_time(own, day).0
    expect found.time?.worked == worked
    if found.left_off is some(left_off) { expect left_off.worked == worked }

    positions = List.filled_by(own.size, at => at)
    run_at = positions.filter(at => own[at].deed is not :mend | :push_down)
    for error in found.errors {
      first = run_at[error.shown_in[0] - 1]
      last = (error.bypass else error.fix).map(end => run_at[end.run - 1]) else own.size - 1
      expect (error.lasted, error.breaks) == model_time(own[first..last + 1], day)
    }
  }
}

test "a student never works for more time than has gone by" (moves: List<Move>) {
  // Events at the same instant don't show which exercise the student was on.
  day = day_of(moves, gap: 1ms).filter(line => line.student is :short)
  times = day.map(line => line.time)
  if times.min() is some(first) and times.max() is some(last) {
    var worked = 0s
    for found in study_day(day) { worked += found.time?.worked else panic("it was asked for") }

    expect worked <= last - first
  }
}

fn untimed(errors: [Struggle]) -> List<Struggle> {
  errors.map(error => Struggle { ..error, lasted: 0s, breaks: 0 })
}

test "in any class, an attempt's errors are those that it has alone" (moves: List<Move>) {
  lines = day_of(moves)
  all = study_day(lines)
  expect all.size == Set.of(lines.map(line => (line.student, line.exercise))).size

  for found in all {
    own = lines.filter(line => line.student.text == found.student)
    alone = study_day(own.filter(line => line.exercise.text == found.exercise))[0]
    expect untimed(found.errors) == untimed(alone.errors)
    expect found.returns == alone.returns and found.unreliable == alone.unreliable

    // Only the student's own work on other exercises can change the times.
    expect study_day(own).first_where(same => same.exercise == found.exercise)?.errors
      == found.errors
  }
}

const opens_mean: Text = snapshot("xs = []\nprint(sum(xs) / len(xs))\n")
const adds_check: Text = edits(8, 0, "if xs:\n    ")

fn zero_division(line: Int, calls: [Int] = []) -> Text {
  error_on(line, "ZeroDivisionError", "division by zero", calls)
}

// How --json gives that error, in a run at this time of day.
fn division_seen_at(at: Str, line: Int) -> Text {
  `{"time":"2027-01-05T`
    + at
    + `.000Z","line":`
    + "{line}"
    + `,"code":"print(sum(xs) / len(xs))","message":"division by zero"}`
}

test "a struggle ends when the student passes without reaching the error" with scenarios {
  log = log_of("bo", "mean", [
    ("09:00:00", opens_mean),
    ("09:00:10", runs(:runtime_error, [zero_division(2)])),
    ("09:01:10", adds_check),
    ("09:01:15", runs(:passed, skipped: [3])),
    ("09:07:55", edits(0, 0, "# The mean.\n")),
    ("09:08:00", runs(:passed, skipped: [4])),
  ])
  expected = """
    == mean: 1 student (1 passed) ==

    Longest struggles (1 of 1 error)

      bo: 1m 05s
        ZeroDivisionError on line 2: division by zero
            2 | print(sum(xs) / len(xs))
        Shown in 1 run, first in run 1 at 2027-01-05 09:00:10.
        Run 2 passed the exercise without reaching it at 2027-01-05 09:01:15, after this change:
            2 - print(sum(xs) / len(xs))
            2 + if xs:
            3 +     print(sum(xs) / len(xs))
    """
  expect_output("", [log], "{expected}\n")
}

test "a fix after a bypass adds no time, breaks or hiding runs" with scenarios {
  log = log_of("bo", "mean", [
    ("09:00:00", opens_mean),
    ("09:00:10", runs(:runtime_error, [zero_division(2)])),
    ("09:01:10", adds_check),
    ("09:01:15", runs(:finished, skipped: [3])),
    ("09:01:40", runs(:passed, skipped: [3])),
    ("09:02:10", runs(:passed, skipped: [3])),
    ("09:33:20", edits(6, 0, "4")),
    ("09:33:30", runs(:finished)),
  ])
  seen = division_seen_at("09:00:10", 2)
  expected = `{"exercise":"mean","student":"bo","standing":"passed","errors":[{"number":1,`
    + `"stage":"runtime","kind":"ZeroDivisionError","first_seen":`
    + seen
    + `,"last_seen":`
    + seen
    + `,"lasted":90,"breaks":0,"shown_in":[1],"hidden":{"runs":[2],"behind":[]},`
    + `"bypass":{"run":3,"time":"2027-01-05T09:01:40.000Z","change":[{"old_line":2,`
    + `"removed":["print(sum(xs) / len(xs))"],"new_line":2,`
    + `"added":["if xs:","    print(sum(xs) / len(xs))"]}]},`
    + `"fix":{"run":5,"time":"2027-01-05T09:33:30.000Z","change":[{"old_line":1,`
    + `"removed":["xs = []","print(sum(xs) / len(xs))"],"new_line":1,`
    + `"added":["xs = [4]","if xs:","    print(sum(xs) / len(xs))"]}]},`
    + `"is_reliable":true}],"returns":[],"unreliable":[]}`
  expect_output("--json", [log], "{expected}\n")
}

test "a passing run only hid an error that shows again" with scenarios {
  log = log_of("bo", "mean", [
    ("09:00:00", opens_mean),
    ("09:00:10", runs(:runtime_error, [zero_division(2)])),
    ("09:01:10", adds_check),
    ("09:01:15", runs(:passed, skipped: [3])),
    ("09:01:40", edits(11, 0, "not ")),
    ("09:01:50", runs(:runtime_error, [zero_division(3)])),
    ("09:03:20", edits(0, 0, "#\n")),
  ])
  expected = `{"exercise":"mean","student":"bo","standing":"passed","errors":[{"number":1,`
    + `"stage":"runtime","kind":"ZeroDivisionError","first_seen":`
    + division_seen_at("09:00:10", 2)
    + `,"last_seen":`
    + division_seen_at("09:01:50", 3)
    + `,"lasted":190,"breaks":0,"shown_in":[1,3],"hidden":{"runs":[2],"behind":[]},`
    + `"is_reliable":true}],"returns":[],"unreliable":[]}`
  expect_output("--json", [log], "{expected}\n")
}

test "a bypass may need no change, and a later fix is reported after it" with scenarios {
  log = log_of("cy", "ask", [
    ("09:00:00", snapshot("if input():\n    print(x)\n")),
    ("09:00:10", runs(:runtime_error, [name_error(2, "x")])),
    ("09:00:40", runs(:passed, skipped: [2])),
    ("09:05:00", edits(22, 1, "1")),
    ("09:05:10", runs(:passed)),
  ])
  expected = """
    == ask: 1 student (1 passed) ==

    Longest struggles (1 of 1 error)

      cy: 30s
        NameError on line 2: name 'x' is not defined
            2 | print(x)
        Shown in 1 run, first in run 1 at 2027-01-05 09:00:10.
        Run 2 passed the exercise without reaching it at 2027-01-05 09:00:40, with no change to the code.
        Run 3 got past it at 2027-01-05 09:05:10, after this change:
            2 -     print(x)
            2 +     print(1)
    """
  expect_output("", [log], "{expected}\n")
}

// A snapshot of the function `avg`, and then these lines.
fn opens_avg(lines: [Str]) -> Text {
  text = "def avg(xs):\n    return sum(xs) / len(xs)\n{lines.join("\n")}\n"
  snapshot(text)
}

const mends_avg: Text = edits(34, 6, "max(len(xs), 1")

test "a run that skips an error's call doesn't cut the struggle in two" with scenarios {
  log = log_of("ann", "avg", [
    ("09:00:00", opens_avg(["print(avg([1, 3]))", "if input() == 'e':", "    print(avg([]))"])),
    ("09:00:10", runs(:runtime_error, [zero_division(2, calls: [5])])),
    ("09:01:10", runs(:finished, skipped: [5])),
    ("09:02:10", runs(:runtime_error, [zero_division(2, calls: [5])])),
    ("09:04:10", mends_avg),
    ("09:04:15", runs(:passed)),
  ])
  expected = """
    == avg: 1 student (1 passed) ==

    Longest struggles (1 of 1 error)

      ann: 4m 05s
        ZeroDivisionError on line 2: division by zero
            2 | return sum(xs) / len(xs)
        Shown in 2 runs, first in run 1 at 2027-01-05 09:00:10.
        After it showed, it was not reached in 1 run.
        Run 4 got past it at 2027-01-05 09:04:15, after this change:
            2 -     return sum(xs) / len(xs)
            2 +     return sum(xs) / max(len(xs), 1)
    """
  expect_output("", [log], "{expected}\n")
}

test "skipping an outer call hides an error before it shows, and bypasses it after" with scenarios {
  starter = opens_avg([
    "def show(xs):",
    "    print(avg(xs))",
    "show([1, 3])",
    "if input() == 'e':",
    "    show([])",
  ])
  log = log_of("bo", "avg", [
    ("09:00:00", starter),
    ("09:00:10", runs(:finished, skipped: [7])),
    ("09:00:30", runs(:runtime_error, [zero_division(2, calls: [7, 4])])),
    ("09:01:00", edits(0, 0, "# marks\n")),
    ("09:01:05", runs(:passed, skipped: [8])),
  ])
  seen = `{"time":"2027-01-05T09:00:30.000Z","line":2,"code":"return sum(xs) / len(xs)",`
    + `"message":"division by zero"}`
  expected = `{"exercise":"avg","student":"bo","standing":"passed","errors":[{"number":1,`
    + `"stage":"runtime","kind":"ZeroDivisionError","first_seen":`
    + seen
    + `,"last_seen":`
    + seen
    + `,"lasted":35,"breaks":0,"shown_in":[2],"hidden_before":{"runs":[1],"behind":[]},`
    + `"bypass":{"run":3,"time":"2027-01-05T09:01:05.000Z","change":[{"old_line":1,`
    + `"removed":[],"new_line":1,"added":["# marks"]}]},`
    + `"is_reliable":true}],"returns":[],"unreliable":[]}`
  expect_output("--json", [log], "{expected}\n")
}

test "a run that skips both sides of a deleted line doesn't reach it" with scenarios {
  starter = "if input() == 'y':\n    print('a')\n    print(b)\n    print('c')\nprint('end')\n"
  log = log_of("cy", "ask", [
    ("09:00:00", snapshot(starter)),
    ("09:00:10", runs(:runtime_error, [name_error(3, "b")], skipped: [4, 5])),
    ("09:00:40", edits(34, 13, "")),
    ("09:00:45", runs(:finished, skipped: [2, 3])),
    ("09:01:05", runs(:passed, skipped: [2, 3])),
    ("09:02:45", runs(:finished)),
  ])
  expected = """
    == ask: 1 student (1 passed) ==

    Longest struggles (1 of 1 error)

      cy: 55s
        NameError on line 3: name 'b' is not defined
            3 | print(b)
        Shown in 1 run, first in run 1 at 2027-01-05 09:00:10.
        After it showed, it was not reached in 1 run.
        Run 3 passed the exercise without reaching it at 2027-01-05 09:01:05, after this change:
            3 -     print(b)
        Run 4 got past it at 2027-01-05 09:02:45, after this change:
            3 -     print(b)
    """
  expect_output("", [log], "{expected}\n")
}

test "skipping one side of a deleted call, or some other line, is still a fix" with scenarios {
  top: List<Str> = ["print(avg([1, 3]))", "if input() == 'e':"]
  di = log_of("di", "avg", [
    ("09:00:00", opens_avg(top + ["    print('none')", "    print(avg([]))", "print('end')"])),
    ("09:00:10", runs(:runtime_error, [zero_division(2, calls: [6])], skipped: [7])),
    ("09:00:40", edits(98, 19, "")),
    ("09:00:45", runs(:passed, skipped: [5])),
  ])
  ed = log_of("ed", "avg", [
    ("09:00:00", opens_avg(top + ["    print(avg([]))", "else:", "    print('ok')"])),
    ("09:00:10", runs(:runtime_error, [zero_division(2, calls: [5])], skipped: [7])),
    ("09:01:10", mends_avg),
    ("09:01:15", runs(:passed, skipped: [7])),
  ])
  expected = """
    == avg: 2 students (2 passed) ==

    Longest struggles (2 of 2 errors)

      ed: 1m 05s
        ZeroDivisionError on line 2: division by zero
            2 | return sum(xs) / len(xs)
        Shown in 1 run, first in run 1 at 2027-01-05 09:00:10.
        Run 2 got past it at 2027-01-05 09:01:15, after this change:
            2 -     return sum(xs) / len(xs)
            2 +     return sum(xs) / max(len(xs), 1)

      di: 35s
        ZeroDivisionError on line 2: division by zero
            2 | return sum(xs) / len(xs)
        Shown in 1 run, first in run 1 at 2027-01-05 09:00:10.
        Run 2 got past it at 2027-01-05 09:00:45, after this change:
            6 -     print(avg([]))
    """
  expect_output("", [di + ed], "{expected}\n")
}

test "a null in an optional field loses no event" with scenarios {
  crashes = `"type":"run","outcome":"runtime_error",`
    + `"errors":[{"line":1,"kind":"NameError","message":null,"calls":null}]`
  log = log_of("flo", "sum", [
    ("09:00:00", snapshot("")),
    ("09:00:10", `"type":"edit","offset":0,"deleted":null,"inserted":"print(x)\n"`),
    ("09:00:15", crashes),
    ("09:00:45", `"type":"edit","offset":6,"deleted":1,"inserted":null`),
    ("09:00:50", `"type":"edit","offset":6,"deleted":null,"inserted":"1"`),
    ("09:00:55", runs(:passed) + `,"errors":null,"skipped":null,"checked_all":null`),
  ])
  expected = """
    == sum: 1 student (1 passed) ==

    Longest struggles (1 of 1 error)

      flo: 40s
        NameError on line 1
            1 | print(x)
        Shown in 1 run, first in run 1 at 2027-01-05 09:00:15.
        Run 2 got past it at 2027-01-05 09:00:55, after this change:
            1 - print(x)
            1 + print(1)
    """
  expect_output("--until 2027-01-06T00:00:00Z", [log], "{expected}\n")
}

test "a null in a required field makes a damaged line" with scenarios {
  log = log_of("gus", "sum", [
    ("09:00:00", snapshot("print(1)\n")),
    ("09:00:10", `"type":"edit","offset":null,"deleted":0,"inserted":"\n"`),
    ("09:00:15", runs(:passed)),
  ])
  with_tool(() => {
    expect run_command("", input: log) == CommandResult {
      exit_code: 1,
      stdout: "== sum: 1 student (1 passed) ==\n\nNo errors.\n",
      stderr: "errlife: standard input:2: skipped: \"offset\": is null\n",
    }
  })
}

test "a gap stays just below the line above it when the line below goes to the top" with scenarios {
  log = log_of("hal", "sum", [
    ("09:00:00", snapshot("n = 0\na = 1\nprint(b)\nc = 3\nd = 4\n")),
    ("09:00:10", runs(:runtime_error, [name_error(3, "b")])),
    ("09:00:40", edits(12, 9, "")),
    ("09:00:50", edits(10, 1, "z")),
    ("09:00:55", runs(:runtime_error, [name_error(2, "z")])),
    ("09:01:15", edits(12, 6, "")),
    ("09:01:20", edits(0, 0, "c = 3\n")),
    ("09:01:25", runs(:runtime_error, [name_error(3, "z")])),
    ("09:01:45", edits(16, 1, "1")),
    ("09:02:05", edits(22, 1, "y")),
    ("09:02:10", runs(:runtime_error, [name_error(4, "y")])),
  ])
  expected = """
    == sum: 1 student (1 still working) ==

    Longest struggles (1 of 3 errors)

      hal: 2m 00s
        NameError on line 3: name 'b' is not defined
            3 | print(b)
        Shown in 1 run, first in run 1 at 2027-01-05 09:00:10.
        After it showed, it was not reached in 2 runs, hidden behind NameError.
        Run 4 got past it at 2027-01-05 09:02:10, after this change:
            3 - print(b)
            4 - c = 3
            5 - d = 4
            4 + d = y
            1 + c = 3

    Still working when the log ends

      hal: at 2027-01-05 09:02:10, after 2m 00s and 4 runs
        Stuck for 0s on this:
        NameError on line 4: name 'y' is not defined
            4 | d = y
    """
  expect_output("--top 1", [log], "{expected}\n")
}

test "only a snapshot that's replayed shows a lost, repeated or broken edit" with scenarios {
  adds_x = edits(2, 0, "x")
  recorded: List<Str> = each(
    [`"type":"edit","inserted":"x"`],
    [adds_x, adds_x],
    [adds_x, `"type":"edit","offset":1,"deleted":1,"inserted":"\ude00"`],
  )
  log = log_of("ann", "sum", [("09:00:00", snapshot("😀"))])
    + log_of("ann", "sum", recorded.map(fields => ("09:00:10", fields)))
  checked = log + log_of("ann", "sum", [("09:01:00", snapshot("😀x"))])
  with_tool(() => {
    expect run_command("--json", input: checked).stdout.contains(`"fault":"snapshot_differs"`)

    unchecked = run_command("--json", input: log).stdout
    expect unchecked.contains(`"unreliable":[]`)
    expect run_command("--json --until 2027-01-05T09:00:59Z", input: checked).stdout == unchecked
  })
}

// An endless loop, with a typo on the way, and then a wrong answer.
fn counting_log() -> Text {
  log_of("ann", "count", [
    ("09:00:00", snapshot("")),
    ("09:01:00", edits(0, 0, "i = 0\nwhile i < 3:\n    print(i)\n")),
    ("09:02:30", runs(:stopped)),
    ("09:07:25", edits(15, 0, "=")),
    ("09:07:30", runs(:stopped)),
    ("09:14:25", edits(33, 0, "    j += 1\n")),
    ("09:14:30", runs(:runtime_error, [name_error(4, "j")])),
    ("09:14:55", edits(37, 6, "i += 0")),
    ("09:15:00", runs(:stopped)),
    ("09:22:55", edits(42, 1, "1")),
    ("09:23:00", runs(:finished)),
    ("09:24:55", edits(15, 1, "")),
    ("09:25:00", runs(:passed)),
  ])
}

test "--time adds each attempt's parts and stalls to the JSON" with scenarios {
  later = log_of("ann", "count", [
    ("09:25:55", edits(43, 0, "print('done')\n")),
    ("09:26:00", runs(:finished)),
    ("09:26:25", edits(41, 1, "0")),
    ("09:26:30", runs(:stopped)),
    ("09:27:05", edits(41, 1, "2")),
  ])
  expected = `{"exercise":"count","student":"ann","standing":"passed","errors":[{"number":1,`
    + `"stage":"runtime","kind":"NameError","first_seen":{"time":"2027-01-05T09:14:30.000Z",`
    + `"line":4,"code":"j += 1","message":"name 'j' is not defined"},`
    + `"last_seen":{"time":"2027-01-05T09:14:30.000Z","line":4,"code":"j += 1",`
    + `"message":"name 'j' is not defined"},"lasted":510,"breaks":0,"shown_in":[3],`
    + `"hidden":{"runs":[4],"behind":[]},"fix":{"run":5,"time":"2027-01-05T09:23:00.000Z",`
    + `"change":[{"old_line":4,"removed":["    j += 1"],"new_line":4,"added":["    i += 1"]}]},`
    + `"is_reliable":true}],"returns":[],"unreliable":[],"time":{"worked":1565,`
    + `"before_first_run":90,"after_passing":60,"errors":[30],"stalls":[{"outcome":"stopped",`
    + `"spent":1200,"breaks":0,"shown_in":[1,2,4],"fix":{"run":5,`
    + `"time":"2027-01-05T09:23:00.000Z","change":[{"old_line":4,"removed":["    i += 0"],`
    + `"new_line":4,"added":["    i += 1"]}]},"is_reliable":true},{"outcome":"finished",`
    + `"spent":120,"breaks":0,"shown_in":[5],"fix":{"run":6,"time":"2027-01-05T09:25:00.000Z",`
    + `"change":[{"old_line":2,"removed":["while i <= 3:"],"new_line":2,`
    + `"added":["while i < 3:"]}]},"is_reliable":true},{"outcome":"finished","spent":30,`
    + `"breaks":0,"shown_in":[7],"is_reliable":true},{"outcome":"stopped","spent":35,`
    + `"breaks":0,"shown_in":[8],"is_reliable":true}]}}`
  expect_output("--time --json", [counting_log() + later], "{expected}\n")
}

const bad_type: Text = error_on(2, "BadType", "not an int")
const unknown_name: Text = error_on(1, "Unknown", "no b")

fn mends_both_at_once() -> Text {
  log_of("flo", "types", [
    ("09:00:00", snapshot("int a = b;\nint c = \"\";\n")),
    ("09:00:10", runs(:compile_error, [bad_type, unknown_name], checked_all: true)),
    ("09:00:40", runs(:compile_error, [bad_type, unknown_name], checked_all: true)),
    ("09:01:05", edits(8, 13, "1;\nint c = 0")),
    ("09:01:10", runs(:passed)),
    ("09:02:10", edits(22, 0, "// ok\n")),
  ])
}

test "the JSON has zeros for an error that's never first, and before any work" with scenarios {
  log = mends_both_at_once() + log_of("ivy", "types", [("09:00:00", snapshot(""))])
  flo = `{"exercise":"types","student":"flo","standing":"passed","errors":[{"number":1,`
    + `"stage":"compile","kind":"BadType","first_seen":{"time":"2027-01-05T09:00:10.000Z",`
    + `"line":2,"code":"int c = \"\";","message":"not an int"},`
    + `"last_seen":{"time":"2027-01-05T09:00:40.000Z","line":2,"code":"int c = \"\";",`
    + `"message":"not an int"},"lasted":60,"breaks":0,"shown_in":[1,2],"fix":{"run":3,`
    + `"time":"2027-01-05T09:01:10.000Z","change":[{"old_line":1,"removed":["int a = b;",`
    + `"int c = \"\";"],"new_line":1,"added":["int a = 1;","int c = 0;"]}]},`
    + `"is_reliable":true},{"number":2,"stage":"compile","kind":"Unknown",`
    + `"first_seen":{"time":"2027-01-05T09:00:10.000Z","line":1,"code":"int a = b;",`
    + `"message":"no b"},"last_seen":{"time":"2027-01-05T09:00:40.000Z","line":1,`
    + `"code":"int a = b;","message":"no b"},"lasted":60,"breaks":0,"shown_in":[1,2],`
    + `"fix":{"run":3,"time":"2027-01-05T09:01:10.000Z","change":[{"old_line":1,`
    + `"removed":["int a = b;","int c = \"\";"],"new_line":1,"added":["int a = 1;",`
    + `"int c = 0;"]}]},"is_reliable":true}],"returns":[],"unreliable":[],"time":{"worked":120,`
    + `"before_first_run":0,"after_passing":60,"errors":[60,0],"stalls":[]}}`
  ivy = `{"exercise":"types","student":"ivy","standing":"not_started","errors":[],"returns":[],`
    + `"unreliable":[],"time":{"worked":0,"before_first_run":0,"after_passing":0,"errors":[],`
    + `"stalls":[]}}`
  expect_output("--time --json", [log], "{flo}\n{ivy}\n")
}

test "the JSON keeps fractions of a second" with scenarios {
  log = log_of("ann", "sum", [
    ("09:00:00", runs(:finished)),
    ("09:00:00.25", runs(:passed)),
    ("09:00:01.750001", runs(:passed)),
  ])
  with_tool(() => {
    expect run_command("--time --json", input: log).stdout.contains(
      `"worked":1.750001,"before_first_run":0,"after_passing":1.500001,"errors":[],`
        + `"stalls":[{"outcome":"finished","spent":0.25,`
    )
  })
}

test "an endless loop is a stall, which a typo doesn't split" with scenarios {
  expected = """
    == count: 1 student (1 passed) ==

    Where the time went (24m 00s in all)
       20m 00s   83%  Stopped before it ended (1 student)
        2m 00s    8%  Ended, but didn't pass (1 student)
        1m 30s    6%  Before the first run (1 student)
           30s    2%  NameError (1 student)

    Longest obstacles (3 of 3)

      ann: 20m 00s
        Stopped before it ended
        Shown in 3 runs, first in run 1 at 2027-01-05 09:02:30.
        Run 5 got past it at 2027-01-05 09:23:00, after this change:
            4 -     i += 0
            4 +     i += 1

      ann: 2m 00s
        Ended, but didn't pass
        Shown in 1 run, first in run 5 at 2027-01-05 09:23:00.
        Run 6 got past it at 2027-01-05 09:25:00, after this change:
            2 - while i <= 3:
            2 + while i < 3:

      ann: 30s
        NameError on line 4: name 'j' is not defined
            4 | j += 1
        Shown in 1 run, first in run 3 at 2027-01-05 09:14:30.
        After it showed, it was not reached in 1 run.
        Run 5 got past it at 2027-01-05 09:23:00, after this change:
            4 -     j += 1
            4 +     i += 1
    """
  expect_output("--time", [counting_log()], "{expected}\n")
}

fn not_an_int(text: Str) -> Text {
  error_on(1, "ValueError", "invalid literal for int() with base 10: '{text}'")
}

test "a hidden typo gets only its own time, and a row covers the class" with scenarios {
  ann = log_of("ann", "mean", [
    ("09:00:00", snapshot("")),
    ("09:00:40", edits(0, 0, "print(nmae)\n")),
    ("09:01:00", runs(:runtime_error, [name_error(1, "nmae")])),
    ("09:01:10", edits(7, 3, "")),
    ("09:01:40", edits(0, 0, "n = int('x')\n")),
    ("09:01:45", runs(:runtime_error, [not_an_int("x")])),
    ("09:06:45", edits(9, 1, "y")),
    ("09:06:50", runs(:runtime_error, [not_an_int("y")])),
    ("09:11:50", edits(9, 1, "z")),
    ("09:11:55", runs(:runtime_error, [not_an_int("z")])),
    ("09:16:55", edits(9, 1, "3")),
    ("09:17:00", runs(:passed)),
  ])
  bo = log_of("bo", "mean", [
    ("09:00:00", snapshot("total = 6\ncount = 2\n")),
    ("09:00:50", edits(20, 0, "print(totl // cont)\n")),
    ("09:01:00", runs(:runtime_error, [name_error(3, "totl")])),
    ("09:03:55", edits(29, 0, "a")),
    ("09:04:00", runs(:runtime_error, [name_error(3, "cont")])),
    ("09:05:55", edits(35, 4, "(cont)")),
    ("09:06:00", runs(:runtime_error, [name_error(3, "cont")])),
    ("09:07:55", edits(35, 6, "count")),
    ("09:08:00", runs(:passed)),
  ])
  expected = """
    == mean: 2 students (2 passed) ==

    Where the time went (23m 30s in all)
       15m 15s   65%  ValueError (1 student)
        7m 45s   33%  NameError (2 students)
           30s    2%  Before the first run (2 students)

    Longest obstacles (3 of 3)

      ann: 15m 15s
        ValueError on line 1: invalid literal for int() with base 10: 'x'
            1 | n = int('x')
        Shown in 3 runs, first in run 2 at 2027-01-05 09:01:45.
        Run 5 got past it at 2027-01-05 09:17:00, after this change:
            1 - n = int('z')
            1 + n = int('3')

      bo: 7m 00s
        NameError on line 3: name 'cont' is not defined
            3 | print(total // cont)
        Shown in 3 runs, first in run 1 at 2027-01-05 09:01:00.
        Run 4 got past it at 2027-01-05 09:08:00, after this change:
            3 - print(total // (cont))
            3 + print(total // count)

      ann: 45s
        NameError on line 1: name 'nmae' is not defined
            1 | print(nmae)
        Shown in 1 run, first in run 1 at 2027-01-05 09:01:00.
        After it showed, it was not reached in 3 runs, hidden behind ValueError.
        Run 5 got past it at 2027-01-05 09:17:00, after this change:
            1 - print(nmae)
            1 + n = int('3')
            2 + print(n)
    """
  expect_output("--time", [ann + bo], "{expected}\n")
}

test "a stall leaves out its breaks, and may never be fixed" with scenarios {
  count = log_of("cy", "count", [
    ("09:00:00", snapshot("")),
    ("09:00:10", edits(0, 0, "while True:\n    pass\n")),
    ("09:00:30", runs(:stopped)),
    ("09:02:25", edits(16, 4, "x = 1")),
    ("09:02:30", runs(:stopped)),
    ("09:14:10", edits(20, 1, "2")),
    ("09:14:30", runs(:stopped)),
    ("09:17:50", edits(20, 1, "3")),
    ("09:18:30", runs(:stopped)),
  ])
  hello = log_of("cy", "hello", [
    ("09:15:00", snapshot("")),
    ("09:15:10", edits(0, 0, "print('hi')\n")),
    ("09:15:25", runs(:passed)),
  ])
  expected = """
    == count: 1 student (1 gave up) ==

    Where the time went (3m 20s in all)
        3m 00s   90%  Stopped before it ended (1 student)
           20s   10%  Before the first run (1 student)

    Longest obstacles (1 of 1)

      cy: 3m 00s, not counting 2 breaks
        Stopped before it ended
        Shown in 4 runs, first in run 1 at 2027-01-05 09:00:30.
        No run ever got past it.

    Where students gave up

      cy: at 2027-01-05 09:18:30, after 3m 20s and 4 runs
        The last run was stopped before it ended.

    == hello: 1 student (1 passed) ==

    Where the time went (15s in all)
           15s  100%  Before the first run (1 student)
    """
  expect_output("--time --until 2027-01-05T12:00:00Z", [count + hello], "{expected}\n")
}

test "an unreliable stretch marks just the row and the stall that it touches" with scenarios {
  log = log_of("di", "sum", [
    ("09:00:00", snapshot("")),
    ("09:00:10", edits(0, 0, "print(sum(range(3))\n")),
    ("09:00:30", runs(:syntax_error, [error_on(1, "SyntaxError", "'(' was never closed")])),
    ("09:01:10", edits(19, 0, ")")),
    ("09:01:15", runs(:finished)),
    ("09:01:15", snapshot("print(sum(range(3)))\n")),
    ("09:02:55", edits(16, 1, "5")),
    ("09:03:00", runs(:finished)),
    ("09:03:00", snapshot("print(sum(range(5)))\n")),
    ("09:04:00", edits(0, 0, "# sum\n")),
    ("09:04:05", runs(:finished)),
    ("09:04:05", snapshot("# sum\nprint(sum(range(2)))\n")),
    ("09:06:05", edits(22, 1, "4")),
    ("09:06:10", runs(:passed)),
    ("09:06:40", edits(27, 0, "# done\n")),
    ("09:06:40", snapshot("# sum\nprint(sum(range(4)))\n# done\n")),
  ])
  expected = """
    == sum: 1 student (1 passed) ==

    Where the time went (6m 30s in all)
        4m 55s   76%  Ended, but didn't pass (1 student) [unreliable]
           45s   12%  SyntaxError (1 student)
           30s    8%  After passing (1 student)
           20s    5%  Before the first run (1 student)

    Longest obstacles (2 of 2)

      di: 4m 55s [unreliable]
        Ended, but didn't pass
        Shown in 3 runs, first in run 2 at 2027-01-05 09:01:15.
        Run 5 got past it at 2027-01-05 09:06:10, after this change:
            2 - print(sum(range(5)))
            2 + print(sum(range(4)))

      di: 45s
        SyntaxError on line 1: '(' was never closed
            1 | print(sum(range(3))
        Shown in 1 run, first in run 1 at 2027-01-05 09:00:30.
        Run 2 got past it at 2027-01-05 09:01:15, after this change:
            1 - print(sum(range(3))
            1 + print(sum(range(3)))

    Unreliable stretches
      di: 2027-01-05 09:04:00 to 2027-01-05 09:04:05, the replayed text doesn't match the snapshot
    """
  expect_output("--time", [log], "{expected}\n")
}

test "--top limits the obstacles, which tie by runs and then by student" with scenarios {
  ed = log_of("ed", "types", [
    ("09:00:00", snapshot("int a = b;\nint c = \"\";\n")),
    ("09:00:10", runs(:compile_error, [bad_type, unknown_name], checked_all: true)),
    ("09:01:05", edits(19, 2, "0")),
    ("09:01:10", runs(:compile_error, [unknown_name], checked_all: true)),
    ("09:02:05", edits(8, 1, "1")),
    ("09:02:10", runs(:passed)),
  ])
  expected = """
    == types: 2 students (2 passed) ==

    Where the time went (4m 00s in all)
        2m 00s   50%  BadType (2 students)
        1m 00s   25%  After passing (1 student)
        1m 00s   25%  Unknown (1 student)

    Longest obstacles (2 of 3)

      ed: 1m 00s
        Unknown on line 1: no b
            1 | int a = b;
        Shown in 2 runs, first in run 1 at 2027-01-05 09:00:10.
        Run 3 got past it at 2027-01-05 09:02:10, after this change:
            1 - int a = b;
            1 + int a = 1;

      flo: 1m 00s
        BadType on line 2: not an int
            2 | int c = "";
        Shown in 2 runs, first in run 1 at 2027-01-05 09:00:10.
        Run 3 got past it at 2027-01-05 09:01:10, after this change:
            1 - int a = b;
            2 - int c = "";
            1 + int a = 1;
            2 + int c = 0;
    """
  expect_output("--time --top 2", [ed + mends_both_at_once()], "{expected}\n")
}

test "the time after a bypass isn't the error's, and empty sections are left out" with scenarios {
  gus = log_of("gus", "avg", [
    ("09:00:00", snapshot("xs = []\n")),
    ("09:00:20", edits(8, 0, "print(sum(xs) / len(xs))\n")),
    ("09:00:25", runs(:runtime_error, [zero_division(2)])),
    ("09:01:45", edits(8, 0, "if not xs: print('none')\nelse:\n    ")),
    ("09:01:50", runs(:passed, skipped: [4])),
    ("09:03:40", edits(68, 0, "# done\n")),
  ])
  hal = log_of("hal", "read", [
    ("09:00:00", snapshot("input()\n")),
    ("09:00:05", runs(:runtime_error, [error_on(1, "EOFError", "EOF when reading a line")])),
  ])
  ivy = log_of("ivy", "read", [("09:00:00", snapshot("input()\n"))])
  expected = """
    == avg: 1 student (1 passed) ==

    Where the time went (3m 20s in all)
        1m 50s   55%  After passing (1 student)
        1m 25s   43%  ZeroDivisionError (1 student)
            5s    3%  Before the first run (1 student)

    Longest obstacles (1 of 1)

      gus: 1m 25s
        ZeroDivisionError on line 2: division by zero
            2 | print(sum(xs) / len(xs))
        Shown in 1 run, first in run 1 at 2027-01-05 09:00:25.
        Run 2 passed the exercise without reaching it at 2027-01-05 09:01:50, after this change:
            2 - print(sum(xs) / len(xs))
            2 + if not xs: print('none')
            3 + else:
            4 +     print(sum(xs) / len(xs))

    == read: 2 students (1 still working, 1 not started) ==

    Still working when the log ends

      hal: at 2027-01-05 09:00:05, after 0s and 1 run
        Stuck for 0s on this:
        EOFError on line 1: EOF when reading a line
            1 | input()
    """
  expect_output("--time", [gus + hal + ivy], "{expected}\n")
}

const bad_operands = "unsupported operand type(s) for +: 'int' and 'str'"

// Three students work on `greet`. Over an hour later, one of them and a fourth work on `sum`.
fn two_lessons() -> Text {
  never_closed = runs(:syntax_error, [error_on(1, "SyntaxError", "'(' was never closed")])
  ann_greets = log_of("ann", "greet", [
    ("09:00:00", snapshot("")),
    ("09:00:20", edits(0, 0, "print(hi)\n")),
    ("09:00:30", runs(:runtime_error, [name_error(1, "hi")])),
    ("09:01:55", edits(6, 2, `"hi"`)),
    ("09:02:00", runs(:passed)),
  ])
  bo_greets = log_of("bo", "greet", [
    ("09:00:10", snapshot("")),
    ("09:00:30", edits(0, 0, "print(\"hi\"\n")),
    ("09:00:50", never_closed),
    ("09:05:45", edits(6, 4, "'hi'")),
    ("09:05:50", never_closed),
  ])
  cy_greets = log_of("Lee, Cy", "greet", [
    ("09:00:20", snapshot("")),
    ("09:00:40", edits(0, 0, "prnt(\"hi\")\n")),
    ("09:01:00", runs(:runtime_error, [name_error(1, "prnt")])),
    ("09:03:55", edits(2, 0, "i")),
    ("09:04:00", runs(:passed)),
  ])
  ann_sums = log_of("ann", "sum", [
    ("10:30:00", snapshot("")),
    ("10:30:30", edits(0, 0, "print(1 + \"2\")\n")),
    ("10:30:45", runs(:runtime_error, [error_on(1, "TypeError", bad_operands)])),
    ("10:32:40", edits(10, 3, "2")),
    ("10:32:45", runs(:passed)),
  ])
  anna_sums = log_of("anna", "sum", [
    ("10:30:10", snapshot("")),
    ("10:30:40", edits(0, 0, "print(1 - 2)\n")),
    ("10:30:50", runs(:finished)),
  ])
  ann_greets + bo_greets + cy_greets + ann_sums + anna_sums
}

test "--exercise leaves out the other exercises" with scenarios {
  expected = """
    == sum: 2 students (1 passed, 1 still working) ==

    Longest struggles (1 of 1 error)

      ann: 2m 00s
        TypeError on line 1: unsupported operand type(s) for +: 'int' and 'str'
            1 | print(1 + "2")
        Shown in 1 run, first in run 1 at 2027-01-05 10:30:45.
        Run 2 got past it at 2027-01-05 10:32:45, after this change:
            1 - print(1 + "2")
            1 + print(1 + 2)

    Still working when the log ends

      anna: at 2027-01-05 10:30:50, after 10s and 1 run
        The last run ended, but didn't pass.
    """
  expect_output("--exercise sum", [two_lessons()], "{expected}\n")
}

test "--student leaves out the classmates, whose events still end the log" with scenarios {
  expected = """
    == greet: 1 student (1 gave up) ==

    Longest struggles (1 of 1 error)

      bo: 5m 00s
        SyntaxError on line 1: '(' was never closed
            1 | print("hi"
        Shown in 2 runs, first in run 1 at 2027-01-05 09:00:50.
        No run ever got past it.

    Where students gave up

      bo: at 2027-01-05 09:05:50, after 5m 20s and 2 runs
        Stuck for 5m 00s on this:
        SyntaxError on line 1: '(' was never closed
            1 | print('hi'
    """
  expect_output("--student bo", [two_lessons()], "{expected}\n")
}

test "counts, shares and --top cover just the work that matches both options" with scenarios {
  expected = """
    == greet: 2 students (2 passed) ==

    Where the time went (5m 00s in all)
        4m 30s   90%  NameError (2 students)
           30s   10%  Before the first run (2 students)

    Longest obstacles (1 of 2)

      Lee, Cy: 3m 00s
        NameError on line 1: name 'prnt' is not defined
            1 | prnt("hi")
        Shown in 1 run, first in run 1 at 2027-01-05 09:01:00.
        Run 2 got past it at 2027-01-05 09:04:00, after this change:
            1 - prnt("hi")
            1 + print("hi")
    """
  options = "--exercise greet --student ann --student 'Lee, Cy' --time --top 1"
  expect_output(options, [two_lessons()], "{expected}\n")
}

test "--json has just the picked lines, once each and in their usual order" with scenarios {
  name_error = `"line":1,"code":"print(hi)","message":"name 'hi' is not defined"}`
  type_error = `"line":1,"code":"print(1 + \"2\")","message":"` + bad_operands + `"}`
  expected: List<Text> = [
    `{"exercise":"greet","student":"ann","standing":"passed","errors":[{"number":1,`
      + `"stage":"runtime","kind":"NameError","first_seen":{"time":"2027-01-05T09:00:30.000Z",`
      + name_error
      + `,"last_seen":{"time":"2027-01-05T09:00:30.000Z",`
      + name_error
      + `,"lasted":90,"breaks":0,"shown_in":[1],"fix":{"run":2,"time":"2027-01-05T09:02:00.000Z",`
      + `"change":[{"old_line":1,"removed":["print(hi)"],"new_line":1,`
      + `"added":["print(\"hi\")"]}]},"is_reliable":true}],"returns":[],"unreliable":[]}`,
    `{"exercise":"sum","student":"ann","standing":"passed","errors":[{"number":1,`
      + `"stage":"runtime","kind":"TypeError","first_seen":{"time":"2027-01-05T10:30:45.000Z",`
      + type_error
      + `,"last_seen":{"time":"2027-01-05T10:30:45.000Z",`
      + type_error
      + `,"lasted":120,"breaks":0,"shown_in":[1],"fix":{"run":2,"time":"2027-01-05T10:32:45.000Z",`
      + `"change":[{"old_line":1,"removed":["print(1 + \"2\")"],"new_line":1,`
      + `"added":["print(1 + 2)"]}]},"is_reliable":true}],"returns":[],"unreliable":[]}`,
  ]
  options = "--exercise sum --exercise greet --exercise sum --student ann --json"
  expect_output(options, [two_lessons()], expected.join("\n") + "\n")
}

test "known names that pick no work are no failure" with scenarios {
  (options, stdout) = each(
    ("--exercise sum --student bo", "No work matches.\n"),
    ("--exercise sum --student bo --time", "No work matches.\n"),
    ("--exercise sum --until 2027-01-01T00:00:00Z", "No work matches.\n"),
    ("--student anna --until 2027-01-05T10:00:00Z", "No work matches.\n"),
    ("--student anna --json --until 2027-01-05T10:00:00Z", ""),
  )
  expect_output(options, [two_lessons()], stdout)
}

// Runs the command on `two_lessons`, with a damaged line of this student's as line 24.
fn run_with_damage(options: Str, student: Str, exercise: Str) -> CommandResult {
  damaged = log_of(student, exercise, [("09:07:00", `"type":"edit"`)])
  scenarios.write_file("log.jsonl", two_lessons() + damaged)
  run_command("{options} log.jsonl")
}

test "a damaged line is named though its student isn't picked" with scenarios {
  expected = """
    == sum: 1 student (1 still working) ==

    No errors.

    Still working when the log ends

      anna: at 2027-01-05 10:30:50, after 10s and 1 run
        The last run ended, but didn't pass.
    """
  with_tool(() => {
    (options, stdout) =
      each(("--student anna", expected), ("--student anna --exercise greet", "No work matches."))
    result = run_with_damage(options, "bo", "greet")
    expect result.exit_code == 1 and result.stdout == "{stdout}\n"
    expect result.stderr.starts_with("errlife: log.jsonl:24: skipped: ")
  })
}

test "time on an exercise that isn't picked is still a break" with scenarios {
  sum = log_of("ann", "sum", [
    ("09:00:00", snapshot("print(x)\n")),
    ("09:00:10", runs(:runtime_error, [name_error(1, "x")])),
    ("09:09:20", edits(6, 1, "1")),
    ("09:09:30", runs(:passed)),
  ])
  other = log_of("ann", "loop", [("09:05:00", runs(:finished))])
  with_tool(() => {
    page = run_command("--exercise sum", input: sum + other).stdout
    expect page.contains("  ann: 10s, not counting 1 break\n") and not page.contains("loop")
  })
}

test "a name may be empty, or look like an option" with scenarios {
  name = each("", "-x", "--json", " ann", "Zoë")
  log = log_of(name, name, [("09:00:00", snapshot(""))])
  with_tool(() => {
    expect run_command("--student '{name}' --exercise '{name}'", input: log + passing_log("ann"))
      == CommandResult { stdout: "== {name}: 1 student (1 not started) ==\n\nNo errors.\n" }
  })
}

test "each unknown name is given once, and there's no report" with scenarios {
  options = "--student an --student sum --student bo --exercise ann --student Ann --student an"
  expected = """
    errlife: the logs have no exercise named ann
    errlife: the logs have no student named Ann
    errlife: the logs have no student named an
    errlife: the logs have no student named sum
    """
  with_tool(() => {
    expect run_command(options + each("", " --json"), input: two_lessons())
      == CommandResult { exit_code: 2, stderr: "{expected}\n" }
  })
}

test "an unknown name outranks a damaged line, which makes no name known" with scenarios {
  with_tool(() => {
    result = run_with_damage("--student bo --student Ann", each("bo", "Ann"), "greet")
    expect result.exit_code == 2 and result.stdout.is_empty()

    [damaged, unknown] = result.stderr.lines() else panic("expected two messages")
    expect damaged.starts_with("errlife: log.jsonl:24: skipped: ")
    expect unknown == `errlife: the logs have no student named Ann`
  })
}

test "any of the logs makes a name known, and an empty one knows none" with scenarios {
  with_tool(() => {
    expect run_command("--student bo ann bo") == run_command("bo")
    expect run_command("--exercise sum")
      == CommandResult { exit_code: 2, stderr: "errlife: the logs have no exercise named sum\n" }
  })
}

test "an unknown name can't break its message's line" with scenarios {
  with_tool(() => {
    expect run_command("--student 'Zoë\nLee' ann").stderr
      == `errlife: the logs have no student named "Zoë\x0aLee"` + "\n"
  })
}

type Minute = Int where 0 <= it <= 60
type Pick = student(Name) | exercise(Name)

fn Pick.option(self) -> Text {
  match self {
    :student(name) => " --student {name.text}"
    :exercise(name) => " --exercise {name.text}"
  }
}

fn Pick.names(self, line: Logged) -> Bool {
  self == :student(line.student) or self == :exercise(line.exercise)
}

fn model_picks(picks: [Pick], line: Logged) -> Bool {
  (picks.has(:student(line.student)) or picks.all(pick => pick is :exercise(_)))
    and (picks.has(:exercise(line.exercise)) or picks.all(pick => pick is :student(_)))
}

fn Logged.is_reported_in(self, row: Str) -> Bool {
  row.starts_with("\{\"exercise\":\"{@exercise.text}\",\"student\":\"{@student.text}\",")
}

test "picking only leaves lines out of the JSON" (
  moves: List<Move>,
  picks: List<Pick>,
  until: Minute?,
) with scenarios {
  lines = day_of(moves)
  log = log_of_day(lines)
  var options = "--json --time --give-up-after 5m"
  if until is some(minute) { options.add(" --until {day_start + 1m * minute}") }

  with_tool(() => {
    known = picks.filter(pick => lines.any(line => pick.names(line)))
    picked = lines.filter(line => model_picks(known, line))
    whole = run_command(options, input: log).stdout
    rows = whole.lines().filter(row => picked.any(line => line.is_reported_in(row)))
    expect run_command(options + known.map(pick => pick.option()).join(""), input: log)
      == CommandResult { stdout: rows.map(row => "{row}\n").join("") }

    if known != picks {
      refusal = run_command(options + picks.map(pick => pick.option()).join(""), input: log)
      expect refusal.exit_code == 2 and refusal.stdout.is_empty()
      expect refusal.stderr.lines().size == Set.of(picks).size - Set.of(known).size
    }
  })
}

test "another test's crash doesn't fix an error whose own call stopped above it" with scenarios {
  no_total = name_error(3, "total", calls: [4])
  no_len = error_on(2, "AttributeError", "'list' object has no attribute 'len'", calls: [4])
  no_argument = error_on(4, "TypeError", "mean() missing 1 required positional argument: 'xs'")
  no_items = error_on(5, "ValueError", "max() arg is an empty sequence")
  mean = "def mean(xs):\n    n = len(xs)\n    return total / n\n"
  log = log_of("ann", "mean", [
    ("09:00:00", snapshot("{mean}def test_mean(): mean([1])\ndef test_empty(): max([])\n")),
    ("09:00:30", runs(:runtime_error, [no_total, no_items])),
    ("09:01:00", edits(22, 7, "xs.len")),
    ("09:01:30", runs(:runtime_error, [no_len, no_items])),
    ("09:02:00", edits(22, 6, "len(xs)")),
    ("09:02:30", edits(73, 3, "")),
    ("09:03:00", runs(:runtime_error, [no_argument, no_items])),
    ("09:03:30", edits(73, 0, "[2]")),
    ("09:04:00", runs(:runtime_error, [no_total, no_items])),
    ("09:04:30", edits(41, 5, "sum(xs)")),
    ("09:05:00", runs(:runtime_error, [no_items])),
    ("09:05:30", edits(103, 0, "0")),
    ("09:06:00", runs(:passed)),
  ])
  expected = """
    == mean: 1 student (1 passed) ==

    Longest struggles (2 of 4 errors)

      ann: 5m 30s
        ValueError on line 5: max() arg is an empty sequence
            5 | def test_empty(): max([])
        Shown in 5 runs, first in run 1 at 2027-01-05 09:00:30.
        Run 6 got past it at 2027-01-05 09:06:00, after this change:
            5 - def test_empty(): max([])
            5 + def test_empty(): max([0])

      ann: 4m 30s
        NameError on line 3: name 'total' is not defined
            3 | return total / n
        Shown in 2 runs, first in run 1 at 2027-01-05 09:00:30.
        After it showed, it was not reached in 2 runs, hidden behind AttributeError and TypeError.
        Run 5 got past it at 2027-01-05 09:05:00, after this change:
            3 -     return total / n
            3 +     return sum(xs) / n
    """
  expect_output("--top 2", [log], "{expected}\n")
}

test "a test that's mended is fixed, though those around it still crash" with scenarios {
  in_half = error_on(1, "ZeroDivisionError", "division by zero", calls: [4])
  in_first = error_on(2, "IndexError", "list index out of range", calls: [5])
  in_size = name_error(3, "ln", calls: [6])
  code = "def half(n): return n / 0\ndef first(xs): return xs[1]\ndef size(xs): return ln(xs)\n"
    + "def test_half(): half(4)\ndef test_first(): first([7])\ndef test_size(): size([])\n"
  log = log_of("bo", "tools", [
    ("09:00:00", snapshot(code)),
    ("09:00:30", runs(:runtime_error, [in_half, in_first, in_size])),
    ("09:01:00", edits(51, 1, "0")),
    ("09:01:30", runs(:runtime_error, [in_half, in_size])),
    ("09:02:00", edits(24, 1, "2")),
    ("09:02:30", runs(:runtime_error, [in_size])),
    ("09:03:00", edits(76, 0, "e")),
    ("09:03:30", runs(:passed)),
  ])
  expected = """
    == tools: 1 student (1 passed) ==

    Longest struggles (3 of 3 errors)

      bo: 3m 00s
        NameError on line 3: name 'ln' is not defined
            3 | def size(xs): return ln(xs)
        Shown in 3 runs, first in run 1 at 2027-01-05 09:00:30.
        Run 4 got past it at 2027-01-05 09:03:30, after this change:
            3 - def size(xs): return ln(xs)
            3 + def size(xs): return len(xs)

      bo: 2m 00s
        ZeroDivisionError on line 1: division by zero
            1 | def half(n): return n / 0
        Shown in 2 runs, first in run 1 at 2027-01-05 09:00:30.
        Run 3 got past it at 2027-01-05 09:02:30, after this change:
            1 - def half(n): return n / 0
            1 + def half(n): return n / 2

      bo: 1m 00s
        IndexError on line 2: list index out of range
            2 | def first(xs): return xs[1]
        Shown in 1 run, first in run 1 at 2027-01-05 09:00:30.
        Run 2 got past it at 2027-01-05 09:01:30, after this change:
            2 - def first(xs): return xs[1]
            2 + def first(xs): return xs[0]
    """
  expect_output("", [log], "{expected}\n")
}

test "a moved and changed line keeps its error when Enter follows the paste" with scenarios {
  [first, second, third, fourth] = each(
    [edits(6, 9, ""), edits(15, 0, "print(b)"), edits(23, 0, "\n"), edits(22, 0, ", a")],
    [edits(13, 0, ", a"), edits(6, 12, ""), edits(15, 0, "print(b, a)"), edits(26, 0, "\n")],
  )
  log = log_of("cy", "show", [
    ("09:00:00", snapshot("a = 1\nprint(b)\nprint(c)\nprint(a)\n")),
    ("09:00:30", runs(:runtime_error, [name_error(2, "b")], skipped: [3, 4])),
    ("09:01:00", first),
    ("09:01:30", second),
    ("09:02:00", third),
    ("09:02:30", fourth),
    ("09:03:00", runs(:runtime_error, [name_error(2, "c")], skipped: [3, 4])),
    ("09:03:30", edits(12, 1, "a")),
    ("09:04:00", runs(:runtime_error, [name_error(3, "b")], skipped: [4])),
    ("09:04:30", edits(21, 1, "a")),
    ("09:05:00", runs(:passed)),
  ])
  expected = """
    == show: 1 student (1 passed) ==

    Longest struggles (2 of 2 errors)

      cy: 4m 30s
        NameError on line 2: name 'b' is not defined
            2 | print(b)
        Shown in 2 runs, first in run 1 at 2027-01-05 09:00:30.
        After it showed, it was not reached in 1 run, hidden behind NameError.
        Run 4 got past it at 2027-01-05 09:05:00, after this change:
            3 - print(b, a)
            3 + print(a, a)

      cy: 1m 00s
        NameError on line 2: name 'c' is not defined
            2 | print(c)
        Its line was already there, but not reached in 1 run, hidden behind NameError.
        Shown in 1 run, first in run 2 at 2027-01-05 09:03:00.
        Run 3 got past it at 2027-01-05 09:04:00, after this change:
            2 - print(c)
            2 + print(a)
    """
  expect_output("", [log], "{expected}\n")
}

test "a struggle that may have begun in an unreliable stretch is marked" with scenarios {
  di = log_of("di", "show", [
    ("09:00:00", snapshot("a = 1\nprint(b)\nprint(a)\n")),
    ("09:01:00", runs(:runtime_error, [name_error(3, "b")])),
    ("09:01:30", runs(:runtime_error, [name_error(3, "b")])),
    ("09:02:00", runs(:runtime_error, [name_error(3, "b")])),
    ("09:02:30", snapshot("import math\na = 1\nprint(b)\nprint(a)\n")),
    ("09:03:00", runs(:runtime_error, [name_error(3, "b")])),
    ("09:03:30", runs(:runtime_error, [name_error(3, "b")])),
  ])
  ed = log_of("ed", "show", [
    ("09:00:00", snapshot("a = 1\nprint(b)\n")),
    ("09:00:30", runs(:runtime_error, [name_error(2, "b")])),
    ("09:01:00", runs(:finished)),
    ("09:01:30", snapshot("a = 1\nprint(a)\n")),
    ("09:02:00", edits(15, 0, "print(c)\n")),
    ("09:02:30", runs(:runtime_error, [name_error(3, "c")])),
    ("09:03:00", edits(21, 1, "2")),
    ("09:03:30", runs(:passed)),
  ])
  expected = """
    == show: 2 students (1 passed, 1 still working) ==

    Longest struggles (4 of 4 errors)

      di: 2m 30s [unreliable]
        NameError on line 3: name 'b' is not defined
            3 | print(a)
        Shown in 3 runs, first in run 1 at 2027-01-05 09:01:00.
        After it showed, it was not reached in 2 runs, hidden behind NameError.
        No run ever got past it.

      ed: 1m 00s
        NameError on line 3: name 'c' is not defined
            3 | print(c)
        Shown in 1 run, first in run 3 at 2027-01-05 09:02:30.
        Run 4 got past it at 2027-01-05 09:03:30, after this change:
            3 - print(c)
            3 + print(2)

      di: 30s [unreliable]
        NameError on line 3: name 'b' is not defined
            3 | print(b)
        Shown in 2 runs, first in run 4 at 2027-01-05 09:03:00.
        No run ever got past it.

      ed: 30s [unreliable]
        NameError on line 2: name 'b' is not defined
            2 | print(b)
        Shown in 1 run, first in run 1 at 2027-01-05 09:00:30.
        Run 2 got past it at 2027-01-05 09:01:00, with no change to the code.

    Still working when the log ends

      di: at 2027-01-05 09:03:30, after 2m 30s and 5 runs
        Stuck for 30s [unreliable] on this:
        NameError on line 3: name 'b' is not defined
            3 | print(b)

    Unreliable stretches
      di: 2027-01-05 09:01:00 to 2027-01-05 09:02:30, the replayed text doesn't match the snapshot
      ed: 2027-01-05 09:00:30 to 2027-01-05 09:01:30, the replayed text doesn't match the snapshot
    """
  expect_output("", [di, ed], "{expected}\n")
}

test "a line that's rewritten by a paste over the whole file keeps its error" with scenarios {
  undeclared = "'totl' undeclared (first use in this function)"
  start = "int main() \{\n  int n = 3;\n"
  log = log_of("flo", "total", [
    ("09:00:00", snapshot("{start}  return totl;\n}\n")),
    ("09:00:30", runs(:compile_error, [error_on(3, "error", undeclared)])),
    ("09:01:00", edits(0, 43, "{start}  if (n < 0) \{\n    n = 0;\n  }\n  return totl + n;\n}\n")),
    ("09:01:30", runs(:compile_error, [error_on(6, "error", undeclared)])),
    ("09:02:00", edits(65, 7, "")),
    ("09:02:30", runs(:passed)),
  ])
  expected = """
    == total: 1 student (1 passed) ==

    Longest struggles (1 of 1 error)

      flo: 2m 00s
        error on line 3: 'totl' undeclared (first use in this function)
            3 | return totl;
        Shown in 2 runs, first in run 1 at 2027-01-05 09:00:30.
        Run 3 got past it at 2027-01-05 09:02:30, after this change:
            6 -   return totl + n;
            6 +   return n;
    """
  expect_output("", [log], "{expected}\n")
}

fn index_error(line: Int) -> Text { error_on(line, "IndexError", "list index out of range") }

test "an error goes to a line that's written in its place, and not elsewhere" with scenarios {
  gus = log_of("gus", "item", [
    ("09:00:00", snapshot("xs = [1]\nprint(xs[1])\n")),
    ("09:00:30", runs(:runtime_error, [index_error(2)])),
    ("09:01:00", edits(9, 12, "")),
    ("09:01:30", edits(9, 0, "# get the item\nitem = xs[2]")),
    ("09:02:00", runs(:runtime_error, [index_error(3)])),
    ("09:02:30", edits(34, 1, "0")),
    ("09:03:00", runs(:passed)),
  ])
  hal = log_of("hal", "item", [
    ("09:00:00", snapshot("xs = [1]\nitem = xs[1]\nys = []\n")),
    ("09:00:30", runs(:runtime_error, [index_error(2)])),
    ("09:01:00", edits(9, 12, "")),
    ("09:01:30", edits(9, 0, "item = xs[0]")),
    ("09:02:00", edits(30, 0, "last = ys[0]\n")),
    ("09:02:30", runs(:runtime_error, [index_error(4)])),
    ("09:03:00", edits(37, 1, "x")),
    ("09:03:30", runs(:passed)),
  ])
  expected = """
    == item: 2 students (2 passed) ==

    Longest struggles (3 of 3 errors)

      gus: 2m 30s
        IndexError on line 2: list index out of range
            2 | print(xs[1])
        Shown in 2 runs, first in run 1 at 2027-01-05 09:00:30.
        Run 3 got past it at 2027-01-05 09:03:00, after this change:
            3 - item = xs[2]
            3 + item = xs[0]

      hal: 2m 00s
        IndexError on line 2: list index out of range
            2 | item = xs[1]
        Shown in 1 run, first in run 1 at 2027-01-05 09:00:30.
        Run 2 got past it at 2027-01-05 09:02:30, after this change:
            2 - item = xs[1]
            2 + item = xs[0]
            4 + last = ys[0]

      hal: 1m 00s
        IndexError on line 4: list index out of range
            4 | last = ys[0]
        Shown in 1 run, first in run 2 at 2027-01-05 09:02:30.
        Run 3 got past it at 2027-01-05 09:03:30, after this change:
            4 - last = ys[0]
            4 + last = xs[0]
    """
  expect_output("", [gus, hal], "{expected}\n")
}

test "errors that one paste fixes each show their own line of it first" with scenarios {
  words = List.filled_by(8, at => "word{at}")
  errors = List.filled_by(8, at => {
    error_on(at + 2, "error", "'{words[at]}' undeclared here (not in a function)")
  })

  log = log_of("ivy", "words", [
    ("09:00:00", snapshot("char *w[] = \{\n};\nint main() \{ return 0; }\n")),
    ("09:00:30", edits(14, 0, words.map(word => "  {word},\n").join(""))),
    ("09:01:00", runs(:compile_error, errors.map(error => error[..]), checked_all: true)),
    ("09:01:30", edits(14, 72, words.map(word => "  \"{word}\",\n").join(""))),
    ("09:02:00", runs(:passed)),
  ])
  expected = """
    == words: 1 student (1 passed) ==

    Longest struggles (2 of 8 errors)

      ivy: 1m 00s
        error on line 2: 'word0' undeclared here (not in a function)
            2 | word0,
        Shown in 1 run, first in run 1 at 2027-01-05 09:01:00.
        Run 2 got past it at 2027-01-05 09:02:00, after this change:
            2 -   word0,
            2 +   "word0",
            3 -   word1,
            4 -   word2,
            5 -   word3,
            6 -   word4,
            7 -   word5,
            8 -   word6,
            9 -   word7,
            3 +   "word1",
        ... and 6 more lines

      ivy: 1m 00s
        error on line 3: 'word1' undeclared here (not in a function)
            3 | word1,
        Shown in 1 run, first in run 1 at 2027-01-05 09:01:00.
        Run 2 got past it at 2027-01-05 09:02:00, after this change:
            3 -   word1,
            3 +   "word1",
            2 -   word0,
            4 -   word2,
            5 -   word3,
            6 -   word4,
            7 -   word5,
            8 -   word6,
            9 -   word7,
            2 +   "word0",
        ... and 6 more lines
    """
  expect_output("--top 2", [log], "{expected}\n")
}
