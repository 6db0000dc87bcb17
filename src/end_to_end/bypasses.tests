// A student may pass the exercise without reaching an error.
import server/scenarios
import ../logs { edits, log_of, name_error, runs, snapshot, zero_division }
import ../main { expect_output }

const opens_mean: Text = snapshot("xs = []\nprint(sum(xs) / len(xs))\n")
const adds_check: Text = edits(8, 0, "if xs:\n    ")

// How --json gives the error of `opens_mean`, in a run at this time of day.
fn division_seen_at(at: Str, line: Int) -> Text {
  `{"time":"2027-01-05T`
    + at
    + `.000Z","line":`
    + "{line}"
    + `,"code":"print(sum(xs) / len(xs))","message":"division by zero"}`
}

test "a struggle ends when the student passes without reaching the error" with scenarios {
  log = log_of("bo", "mean", [
    ("09:00:00", opens_mean),
    ("09:00:10", runs(:runtime_error, [zero_division(2)])),
    ("09:01:10", adds_check),
    ("09:01:15", runs(:passed, skipped: [3])),
    ("09:07:55", edits(0, 0, "# The mean.\n")),
    ("09:08:00", runs(:passed, skipped: [4])),
  ])
  expected = """
    == mean: 1 student (1 passed) ==

    Longest struggles (1 of 1 error)

      bo: 1m 05s
        ZeroDivisionError on line 2: division by zero
            2 | print(sum(xs) / len(xs))
        Shown in 1 run, first in run 1 at 2027-01-05 09:00:10.
        Run 2 passed the exercise without reaching it at 2027-01-05 09:01:15, after this change:
            2 - print(sum(xs) / len(xs))
            2 + if xs:
            3 +     print(sum(xs) / len(xs))
    """
  expect_output("", [log], "{expected}\n")
}

test "a fix after a bypass adds no time, breaks or hiding runs" with scenarios {
  log = log_of("bo", "mean", [
    ("09:00:00", opens_mean),
    ("09:00:10", runs(:runtime_error, [zero_division(2)])),
    ("09:01:10", adds_check),
    ("09:01:15", runs(:finished, skipped: [3])),
    ("09:01:40", runs(:passed, skipped: [3])),
    ("09:02:10", runs(:passed, skipped: [3])),
    ("09:33:20", edits(6, 0, "4")),
    ("09:33:30", runs(:finished)),
  ])
  seen = division_seen_at("09:00:10", 2)
  expected = `{"exercise":"mean","student":"bo","standing":"passed","errors":[{"number":1,`
    + `"stage":"runtime","kind":"ZeroDivisionError","first_seen":`
    + seen
    + `,"last_seen":`
    + seen
    + `,"lasted":90,"breaks":0,"shown_in":[1],"hidden":{"runs":[2],"behind":[]},`
    + `"bypass":{"run":3,"time":"2027-01-05T09:01:40.000Z","change":[{"old_line":2,`
    + `"removed":["print(sum(xs) / len(xs))"],"new_line":2,`
    + `"added":["if xs:","    print(sum(xs) / len(xs))"]}]},`
    + `"fix":{"run":5,"time":"2027-01-05T09:33:30.000Z","change":[{"old_line":1,`
    + `"removed":["xs = []","print(sum(xs) / len(xs))"],"new_line":1,`
    + `"added":["xs = [4]","if xs:","    print(sum(xs) / len(xs))"]}]},`
    + `"is_reliable":true}],"returns":[],"unreliable":[]}`
  expect_output("--json", [log], "{expected}\n")
}

test "a passing run only hid an error that shows again" with scenarios {
  log = log_of("bo", "mean", [
    ("09:00:00", opens_mean),
    ("09:00:10", runs(:runtime_error, [zero_division(2)])),
    ("09:01:10", adds_check),
    ("09:01:15", runs(:passed, skipped: [3])),
    ("09:01:40", edits(11, 0, "not ")),
    ("09:01:50", runs(:runtime_error, [zero_division(3)])),
    ("09:03:20", edits(0, 0, "#\n")),
  ])
  expected = `{"exercise":"mean","student":"bo","standing":"passed","errors":[{"number":1,`
    + `"stage":"runtime","kind":"ZeroDivisionError","first_seen":`
    + division_seen_at("09:00:10", 2)
    + `,"last_seen":`
    + division_seen_at("09:01:50", 3)
    + `,"lasted":190,"breaks":0,"shown_in":[1,3],"hidden":{"runs":[2],"behind":[]},`
    + `"is_reliable":true}],"returns":[],"unreliable":[]}`
  expect_output("--json", [log], "{expected}\n")
}

test "a bypass may need no change, and a later fix is reported after it" with scenarios {
  log = log_of("cy", "ask", [
    ("09:00:00", snapshot("if input():\n    print(x)\n")),
    ("09:00:10", runs(:runtime_error, [name_error(2, "x")])),
    ("09:00:40", runs(:passed, skipped: [2])),
    ("09:05:00", edits(22, 1, "1")),
    ("09:05:10", runs(:passed)),
  ])
  expected = """
    == ask: 1 student (1 passed) ==

    Longest struggles (1 of 1 error)

      cy: 30s
        NameError on line 2: name 'x' is not defined
            2 | print(x)
        Shown in 1 run, first in run 1 at 2027-01-05 09:00:10.
        Run 2 passed the exercise without reaching it at 2027-01-05 09:00:40, with no change to the code.
        Run 3 got past it at 2027-01-05 09:05:10, after this change:
            2 -     print(x)
            2 +     print(1)
    """
  expect_output("", [log], "{expected}\n")
}
