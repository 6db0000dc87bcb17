// Which pauses count as work, and which are breaks.
import server/scenarios
import ../class { Logged, Move, day_of, study_day }
import ../logs { edits, log_of, name_error, runs, snapshot }
import ../main { expect_output }

// How --json gives the NameError of `print(x)`, in a run at this time of day.
fn x_seen_at(at: Str) -> Text {
  `{"time":"2027-01-05T`
    + at
    + `.000Z",`
    + `"line":1,"code":"print(x)","message":"name 'x' is not defined"}`
}

test "time on another exercise is a break" with scenarios {
  sum = log_of("ann", "sum", [
    ("09:00:00", snapshot("print(x)\n")),
    ("09:00:10", runs(:runtime_error, [name_error(1, "x")])),
    ("09:09:20", edits(6, 1, "1")),
    ("09:09:30", runs(:passed)),
  ])
  other = log_of("ann", "loop", [
    ("09:01:00", edits(0, 0, "f")),
    ("09:05:00", edits(1, 0, "o")),
    ("09:09:00", edits(2, 0, "r")),
  ])
  expected = """
    == loop: 1 student (1 still working) ==

    No errors.

    Still working when the log ends

      ann: at 2027-01-05 09:09:00, after 8m 00s and 0 runs
        Then made 3 edits without running the code.

    == sum: 1 student (1 passed) ==

    Longest struggles (1 of 1 error)

      ann: 10s, not counting 1 break
        NameError on line 1: name 'x' is not defined
            1 | print(x)
        Shown in 1 run, first in run 1 at 2027-01-05 09:00:10.
        Run 2 got past it at 2027-01-05 09:09:30, after this change:
            1 - print(x)
            1 + print(1)
    """
  expect_output("", [sum + other], "{expected}\n")
}

test "a snapshot, another student or a run at either end makes no break" with scenarios {
  log = log_of("ann", "sum", [
    ("09:00:00", snapshot("print(x)\n")),
    ("09:00:10", runs(:runtime_error, [name_error(1, "x")])),
  ])
    + log_of("ann", "loop", [("09:00:10", runs(:passed))])
    + log_of("ann", "maps", [("09:03:20", snapshot(""))])
    + log_of("bo", "loop", [("09:05:00", runs(:passed))])
    + log_of("ann", "sets", [("09:09:20", runs(:passed))])
    + log_of("ann", "sum", [("09:09:20", edits(6, 1, "1")), ("09:09:30", runs(:passed))])
  nothing = `"errors":[],"returns":[],"unreliable":[]}`
  seen = x_seen_at("09:00:10")
  expected: List<Text> = [
    `{"exercise":"loop","student":"ann","standing":"passed",` + nothing,
    `{"exercise":"loop","student":"bo","standing":"passed",` + nothing,
    `{"exercise":"maps","student":"ann","standing":"not_started",` + nothing,
    `{"exercise":"sets","student":"ann","standing":"passed",` + nothing,
    `{"exercise":"sum","student":"ann","standing":"passed","errors":[{"number":1,`
      + `"stage":"runtime","kind":"NameError","first_seen":`
      + seen
      + `,"last_seen":`
      + seen
      + `,"lasted":560,"breaks":0,"shown_in":[1],"fix":{"run":2,"time":"2027-01-05T09:09:30.000Z",`
      + `"change":[{"old_line":1,"removed":["print(x)"],"new_line":1,"added":["print(1)"]}]},`
      + `"is_reliable":true}],"returns":[],"unreliable":[]}`,
  ]
  expect_output("--json", [log], expected.join("\n") + "\n")
}

test "an exercise in another log makes a break, and just one if it's also long" with scenarios {
  sum = log_of("ann", "sum", [
    ("09:00:00", snapshot("print(x)\n")),
    ("09:00:10", runs(:runtime_error, [name_error(1, "x")])),
    ("09:01:10", runs(:runtime_error, [name_error(1, "x")])),
    ("09:03:20", runs(:runtime_error, [name_error(1, "x")])),
    ("09:03:50", runs(:runtime_error, [name_error(1, "x")])),
    ("09:25:00", runs(:runtime_error, [name_error(1, "x")])),
  ])
  other = log_of("ann", "loop", [
    ("09:01:40", runs(:finished)),
    ("09:02:40", runs(:finished)),
    ("09:05:00", runs(:finished)),
    ("09:06:00", runs(:finished)),
    ("10:25:00", runs(:finished)),
  ])
  expected: List<Text> = [
    `{"exercise":"loop","student":"ann","standing":"still_working","left_off":{`
      + `"time":"2027-01-05T10:25:00.000Z","worked":120,"runs":5,"last_outcome":"finished",`
      + `"edits_since_run":0,"is_reliable":true},"errors":[],"returns":[],"unreliable":[]}`,
    `{"exercise":"sum","student":"ann","standing":"gave_up","left_off":{`
      + `"time":"2027-01-05T09:25:00.000Z","worked":90,"runs":5,"last_outcome":"runtime_error",`
      + `"stuck_on":1,"edits_since_run":0,"is_reliable":true},"errors":[{"number":1,`
      + `"stage":"runtime","kind":"NameError","first_seen":`
      + x_seen_at("09:00:10")
      + `,"last_seen":`
      + x_seen_at("09:25:00")
      + `,"lasted":90,"breaks":2,`
      + `"shown_in":[1,2,3,4,5],"is_reliable":true}],"returns":[],"unreliable":[]}`,
  ]
  expect_output("--json", [sum, other], expected.join("\n") + "\n")
}

// The working time and the breaks among some edits and runs of one attempt, the slow way.
fn model_time(own: [Logged], day: [Logged]) -> (Duration, Int) {
  var worked = 0s, breaks = 0
  for at in 1..own.size {
    from = own[at - 1]
    to = own[at]
    was_elsewhere = day.any(other => {
      other.student == to.student
        and other.exercise != to.exercise
        and other.deed is not :save
        and from.time < other.time < to.time
    })

    pause = to.time - from.time
    if was_elsewhere or pause > 10m { breaks += 1 } else { worked += pause }
  }

  (worked, breaks)
}

test "every working time is as a model has it, however students switch" (moves: List<Move>) {
  day = day_of(moves)
  for found in study_day(day) {
    own = day.sorted_by(line => line.time).filter(line => {
      line.student.text == found.student
        and line.exercise.text == found.exercise
        and line.deed is not :save
    })

    worked = model_time(own, day).0
    expect found.time?.worked == worked
    if found.left_off is some(left_off) { expect left_off.worked == worked }

    positions = List.filled_by(own.size, at => at)
    run_at = positions.filter(at => own[at].deed is not :mend | :push_down)
    for error in found.errors {
      first = run_at[error.shown_in[0] - 1]
      last = (error.bypass else error.fix).map(end => run_at[end.run - 1]) else own.size - 1
      expect (error.lasted, error.breaks) == model_time(own[first..last + 1], day)
    }
  }
}

test "a student never works for more time than has gone by" (moves: List<Move>) {
  // Events at the same instant don't show which exercise the student was on.
  day = day_of(moves, gap: 1ms).filter(line => line.student is :short)
  times = day.map(line => line.time)
  if times.min() is some(first) and times.max() is some(last) {
    var worked = 0s
    for found in study_day(day) { worked += found.time?.worked else panic("it was asked for") }

    expect worked <= last - first
  }
}
