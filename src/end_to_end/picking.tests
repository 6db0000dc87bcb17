// What --exercise and --student leave out.
import server/scenarios { CommandResult, run_command }
import ../class { Logged, Move, Name, day_of, day_start, log_of_day }
import ../logs { edits, error_on, log_of, name_error, runs, snapshot }
import ../main { expect_output, passing_log, with_tool }

const bad_operands = "unsupported operand type(s) for +: 'int' and 'str'"

// Three students work on `greet`. Over an hour later, one of them and a fourth work on `sum`.
fn two_lessons() -> Text {
  never_closed = runs(:syntax_error, [error_on(1, "SyntaxError", "'(' was never closed")])
  ann_greets = log_of("ann", "greet", [
    ("09:00:00", snapshot("")),
    ("09:00:20", edits(0, 0, "print(hi)\n")),
    ("09:00:30", runs(:runtime_error, [name_error(1, "hi")])),
    ("09:01:55", edits(6, 2, `"hi"`)),
    ("09:02:00", runs(:passed)),
  ])
  bo_greets = log_of("bo", "greet", [
    ("09:00:10", snapshot("")),
    ("09:00:30", edits(0, 0, "print(\"hi\"\n")),
    ("09:00:50", never_closed),
    ("09:05:45", edits(6, 4, "'hi'")),
    ("09:05:50", never_closed),
  ])
  cy_greets = log_of("Lee, Cy", "greet", [
    ("09:00:20", snapshot("")),
    ("09:00:40", edits(0, 0, "prnt(\"hi\")\n")),
    ("09:01:00", runs(:runtime_error, [name_error(1, "prnt")])),
    ("09:03:55", edits(2, 0, "i")),
    ("09:04:00", runs(:passed)),
  ])
  ann_sums = log_of("ann", "sum", [
    ("10:30:00", snapshot("")),
    ("10:30:30", edits(0, 0, "print(1 + \"2\")\n")),
    ("10:30:45", runs(:runtime_error, [error_on(1, "TypeError", bad_operands)])),
    ("10:32:40", edits(10, 3, "2")),
    ("10:32:45", runs(:passed)),
  ])
  anna_sums = log_of("anna", "sum", [
    ("10:30:10", snapshot("")),
    ("10:30:40", edits(0, 0, "print(1 - 2)\n")),
    ("10:30:50", runs(:finished)),
  ])
  ann_greets + bo_greets + cy_greets + ann_sums + anna_sums
}

test "--exercise leaves out the other exercises" with scenarios {
  expected = """
    == sum: 2 students (1 passed, 1 still working) ==

    Longest struggles (1 of 1 error)

      ann: 2m 00s
        TypeError on line 1: unsupported operand type(s) for +: 'int' and 'str'
            1 | print(1 + "2")
        Shown in 1 run, first in run 1 at 2027-01-05 10:30:45.
        Run 2 got past it at 2027-01-05 10:32:45, after this change:
            1 - print(1 + "2")
            1 + print(1 + 2)

    Still working when the log ends

      anna: at 2027-01-05 10:30:50, after 10s and 1 run
        The last run ended, but didn't pass.
    """
  expect_output("--exercise sum", [two_lessons()], "{expected}\n")
}

test "--student leaves out the classmates, whose events still end the log" with scenarios {
  expected = """
    == greet: 1 student (1 gave up) ==

    Longest struggles (1 of 1 error)

      bo: 5m 00s
        SyntaxError on line 1: '(' was never closed
            1 | print("hi"
        Shown in 2 runs, first in run 1 at 2027-01-05 09:00:50.
        No run ever got past it.

    Where students gave up

      bo: at 2027-01-05 09:05:50, after 5m 20s and 2 runs
        Stuck for 5m 00s on this:
        SyntaxError on line 1: '(' was never closed
            1 | print('hi'
    """
  expect_output("--student bo", [two_lessons()], "{expected}\n")
}

test "counts, shares and --top cover just the work that matches both options" with scenarios {
  expected = """
    == greet: 2 students (2 passed) ==

    Where the time went (5m 00s in all)
        4m 30s   90%  NameError (2 students)
           30s   10%  Before the first run (2 students)

    Longest obstacles (1 of 2)

      Lee, Cy: 3m 00s
        NameError on line 1: name 'prnt' is not defined
            1 | prnt("hi")
        Shown in 1 run, first in run 1 at 2027-01-05 09:01:00.
        Run 2 got past it at 2027-01-05 09:04:00, after this change:
            1 - prnt("hi")
            1 + print("hi")
    """
  options = "--exercise greet --student ann --student 'Lee, Cy' --time --top 1"
  expect_output(options, [two_lessons()], "{expected}\n")
}

test "--json has just the picked lines, once each and in their usual order" with scenarios {
  name_error = `"line":1,"code":"print(hi)","message":"name 'hi' is not defined"}`
  type_error = `"line":1,"code":"print(1 + \"2\")","message":"` + bad_operands + `"}`
  expected: List<Text> = [
    `{"exercise":"greet","student":"ann","standing":"passed","errors":[{"number":1,`
      + `"stage":"runtime","kind":"NameError","first_seen":{"time":"2027-01-05T09:00:30.000Z",`
      + name_error
      + `,"last_seen":{"time":"2027-01-05T09:00:30.000Z",`
      + name_error
      + `,"lasted":90,"breaks":0,"shown_in":[1],"fix":{"run":2,"time":"2027-01-05T09:02:00.000Z",`
      + `"change":[{"old_line":1,"removed":["print(hi)"],"new_line":1,`
      + `"added":["print(\"hi\")"]}]},"is_reliable":true}],"returns":[],"unreliable":[]}`,
    `{"exercise":"sum","student":"ann","standing":"passed","errors":[{"number":1,`
      + `"stage":"runtime","kind":"TypeError","first_seen":{"time":"2027-01-05T10:30:45.000Z",`
      + type_error
      + `,"last_seen":{"time":"2027-01-05T10:30:45.000Z",`
      + type_error
      + `,"lasted":120,"breaks":0,"shown_in":[1],"fix":{"run":2,"time":"2027-01-05T10:32:45.000Z",`
      + `"change":[{"old_line":1,"removed":["print(1 + \"2\")"],"new_line":1,`
      + `"added":["print(1 + 2)"]}]},"is_reliable":true}],"returns":[],"unreliable":[]}`,
  ]
  options = "--exercise sum --exercise greet --exercise sum --student ann --json"
  expect_output(options, [two_lessons()], expected.join("\n") + "\n")
}

test "known names that pick no work are no failure" with scenarios {
  (options, stdout) = each(
    ("--exercise sum --student bo", "No work matches.\n"),
    ("--exercise sum --student bo --time", "No work matches.\n"),
    ("--exercise sum --until 2027-01-01T00:00:00Z", "No work matches.\n"),
    ("--student anna --until 2027-01-05T10:00:00Z", "No work matches.\n"),
    ("--student anna --json --until 2027-01-05T10:00:00Z", ""),
  )
  expect_output(options, [two_lessons()], stdout)
}

test "time on an exercise that isn't picked is still a break" with scenarios {
  sum = log_of("ann", "sum", [
    ("09:00:00", snapshot("print(x)\n")),
    ("09:00:10", runs(:runtime_error, [name_error(1, "x")])),
    ("09:09:20", edits(6, 1, "1")),
    ("09:09:30", runs(:passed)),
  ])
  other = log_of("ann", "loop", [("09:05:00", runs(:finished))])
  with_tool(() => {
    page = run_command("--exercise sum", input: sum + other).stdout
    expect page.contains("  ann: 10s, not counting 1 break\n") and not page.contains("loop")
  })
}

// Runs the command on `two_lessons`, with a damaged line of this student's as line 24.
fn run_with_damage(options: Str, student: Str, exercise: Str) -> CommandResult {
  damaged = log_of(student, exercise, [("09:07:00", `"type":"edit"`)])
  scenarios.write_file("log.jsonl", two_lessons() + damaged)
  run_command("{options} log.jsonl")
}

test "a damaged line is named though its student isn't picked" with scenarios {
  expected = """
    == sum: 1 student (1 still working) ==

    No errors.

    Still working when the log ends

      anna: at 2027-01-05 10:30:50, after 10s and 1 run
        The last run ended, but didn't pass.
    """
  with_tool(() => {
    (options, stdout) =
      each(("--student anna", expected), ("--student anna --exercise greet", "No work matches."))
    result = run_with_damage(options, "bo", "greet")
    expect result.exit_code == 1 and result.stdout == "{stdout}\n"
    expect result.stderr.starts_with("errlife: log.jsonl:24: skipped: ")
  })
}

test "a name may be empty, or look like an option" with scenarios {
  name = each("", "-x", "--json", " ann", "Zoë")
  log = log_of(name, name, [("09:00:00", snapshot(""))])
  with_tool(() => {
    expect run_command("--student '{name}' --exercise '{name}'", input: log + passing_log("ann"))
      == CommandResult { stdout: "== {name}: 1 student (1 not started) ==\n\nNo errors.\n" }
  })
}

test "each unknown name is given once, and there's no report" with scenarios {
  options = "--student an --student sum --student bo --exercise ann --student Ann --student an"
  expected = """
    errlife: the logs have no exercise named ann
    errlife: the logs have no student named Ann
    errlife: the logs have no student named an
    errlife: the logs have no student named sum
    """
  with_tool(() => {
    expect run_command(options + each("", " --json"), input: two_lessons())
      == CommandResult { exit_code: 2, stderr: "{expected}\n" }
  })
}

test "an unknown name outranks a damaged line, which makes no name known" with scenarios {
  with_tool(() => {
    result = run_with_damage("--student bo --student Ann", each("bo", "Ann"), "greet")
    expect result.exit_code == 2 and result.stdout.is_empty()

    [damaged, unknown] = result.stderr.lines() else panic("expected two messages")
    expect damaged.starts_with("errlife: log.jsonl:24: skipped: ")
    expect unknown == `errlife: the logs have no student named Ann`
  })
}

test "any of the logs makes a name known, and an empty one knows none" with scenarios {
  with_tool(() => {
    expect run_command("--student bo ann bo") == run_command("bo")
    expect run_command("--exercise sum")
      == CommandResult { exit_code: 2, stderr: "errlife: the logs have no exercise named sum\n" }
  })
}

test "an unknown name can't break its message's line" with scenarios {
  with_tool(() => {
    expect run_command("--student 'Zoë\nLee' ann").stderr
      == `errlife: the logs have no student named "Zoë\x0aLee"` + "\n"
  })
}

type Minute = Int where 0 <= it <= 60
type Pick = student(Name) | exercise(Name)

fn Pick.option(self) -> Text {
  match self {
    :student(name) => " --student {name.text}"
    :exercise(name) => " --exercise {name.text}"
  }
}

fn Pick.names(self, line: Logged) -> Bool {
  self == :student(line.student) or self == :exercise(line.exercise)
}

fn model_picks(picks: [Pick], line: Logged) -> Bool {
  (picks.has(:student(line.student)) or picks.all(pick => pick is :exercise(_)))
    and (picks.has(:exercise(line.exercise)) or picks.all(pick => pick is :student(_)))
}

fn is_row_of(row: Str, line: Logged) -> Bool {
  row.starts_with("\{\"exercise\":\"{line.exercise.text}\",\"student\":\"{line.student.text}\",")
}

test "picking only leaves lines out of the JSON" (
  moves: List<Move>,
  picks: List<Pick>,
  until: Minute?,
) with scenarios {
  lines = day_of(moves)
  log = log_of_day(lines)
  var options = "--json --time --give-up-after 5m"
  if until is some(minute) { options.add(" --until {day_start + 1m * minute}") }

  with_tool(() => {
    known = picks.filter(pick => lines.any(line => pick.names(line)))
    picked = lines.filter(line => model_picks(known, line))
    whole = run_command(options, input: log).stdout
    rows = whole.lines().filter(row => picked.any(line => is_row_of(row, line)))
    expect run_command(options + known.map(pick => pick.option()).join(""), input: log)
      == CommandResult { stdout: rows.map(row => "{row}\n").join("") }

    if known != picks {
      refusal = run_command(options + picks.map(pick => pick.option()).join(""), input: log)
      expect refusal.exit_code == 2 and refusal.stdout.is_empty()
      expect refusal.stderr.lines().size == Set.of(picks).size - Set.of(known).size
    }
  })
}
