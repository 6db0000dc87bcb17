// A student may go back to code that they've tried, and bring a fixed error back with it.
import server/scenarios
import ../logs { edits, error_on, index_error, log_line, log_of, runs, snapshot }
import ../main { expect_output }

test "an error that comes back with its code is a new struggle, and a return" with scenarios {
  log = log_of("ann", "item", [
    ("09:00:00", snapshot("xs = [1]\nprint(xs[1])\n")),
    ("09:00:30", runs(:runtime_error, [index_error(2)])),
    ("09:01:00", edits(18, 1, "0")),
    ("09:01:30", runs(:finished)),
    ("09:02:00", edits(18, 1, "1")),
    ("09:02:30", runs(:runtime_error, [index_error(2)])),
    ("09:03:00", runs(:runtime_error, [index_error(2)])),
    ("09:03:30", edits(7, 0, ", 2")),
    ("09:04:00", runs(:passed)),
  ])
  expected = """
    == item: 1 student (1 passed) ==

    Longest struggles (2 of 2 errors)

      ann: 1m 30s
        IndexError on line 2: list index out of range
            2 | print(xs[1])
        It had been fixed before, and came back.
        Shown in 2 runs, first in run 3 at 2027-01-05 09:02:30.
        Run 5 got past it at 2027-01-05 09:04:00, after this change:
            1 - xs = [1]
            1 + xs = [1, 2]

      ann: 1m 00s
        IndexError on line 2: list index out of range
            2 | print(xs[1])
        Shown in 1 run, first in run 1 at 2027-01-05 09:00:30.
        Run 2 got past it at 2027-01-05 09:01:30, after this change:
            2 - print(xs[1])
            2 + print(xs[0])

    Returns to code that was already tried
      ann: run 3 at 2027-01-05 09:02:30 has the code of run 1
    """
  expect_output("", [log], "{expected}\n")
}

// How --json gives the error on the line with an emoji, in a run at this time of day.
fn smile_seen_at(at: Str) -> Text {
  `{"time":"2027-01-05T` + at + `Z","line":1,"code":"print('😀', n)","message":"no n"}`
}

test "the JSON has a repeat and a return, despite an emoji, CRLF and a time zone" with scenarios {
  starter = `"type":"snapshot","text":"print('\ud83d\ude00', n)\r\n"`
  no_n = runs(:runtime_error, [error_on(1, "NameError", "no n")])
  log = log_of("bo", "smile", [("09:00:00", starter)])
    + log_line("2027-01-05T10:00:30.5+01:00", "bo", "smile", no_n)
    + log_of("bo", "smile", [
      ("09:01:00", edits(12, 1, "1")),
      ("09:01:30", runs(:finished)),
      ("09:02:00", edits(12, 1, "n")),
      ("09:02:30", no_n),
      ("09:02:30", starter),
    ])
  (first, again) = (smile_seen_at("09:00:30.500"), smile_seen_at("09:02:30.000"))
  expected = `{"exercise":"smile","student":"bo","standing":"still_working","left_off":{`
    + `"time":"2027-01-05T09:02:30.000Z","worked":119.5,"runs":3,"last_outcome":"runtime_error",`
    + `"stuck_on":2,"edits_since_run":0,"is_reliable":true},"errors":[{"number":1,`
    + `"stage":"runtime","kind":"NameError",`
    + "\"first_seen\":{first},\"last_seen\":{first},"
    + `"lasted":59.5,"breaks":0,"shown_in":[1],"fix":{"run":2,"time":"2027-01-05T09:01:30.000Z",`
    + `"change":[{"old_line":1,"removed":["print('😀', n)\r"],"new_line":1,`
    + `"added":["print('😀', 1)\r"]}]},"is_reliable":true},{"number":2,`
    + `"stage":"runtime","kind":"NameError",`
    + "\"first_seen\":{again},\"last_seen\":{again},"
    + `"lasted":0,"breaks":0,"shown_in":[3],"repeats":1,"is_reliable":true}],"returns":[{"run":3,`
    + `"time":"2027-01-05T09:02:30.000Z","first_tried_in":1,"is_reliable":true}],"unreliable":[]}`
  expect_output("--json", [log], "{expected}\n")
}
