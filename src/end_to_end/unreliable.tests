// What's marked when the replay can't be trusted.
import server/scenarios { run_command }
import ../logs { edits, error_on, log_of, name_error, runs, snapshot }
import ../main { expect_output, with_tool }

test "only a snapshot that's replayed shows a lost, repeated or broken edit" with scenarios {
  adds_x = edits(2, 0, "x")
  recorded: List<Str> = each(
    [`"type":"edit","inserted":"x"`],
    [adds_x, adds_x],
    [adds_x, `"type":"edit","offset":1,"deleted":1,"inserted":"\ude00"`],
  )
  log = log_of("ann", "sum", [("09:00:00", snapshot("😀"))])
    + log_of("ann", "sum", recorded.map(fields => ("09:00:10", fields)))
  checked = log + log_of("ann", "sum", [("09:01:00", snapshot("😀x"))])
  with_tool(() => {
    expect run_command("--json", input: checked).stdout.contains(`"fault":"snapshot_differs"`)

    unchecked = run_command("--json", input: log).stdout
    expect unchecked.contains(`"unreliable":[]`)
    expect run_command("--json --until 2027-01-05T09:00:59Z", input: checked).stdout == unchecked
  })
}

test "a struggle that may have begun in an unreliable stretch is marked" with scenarios {
  di = log_of("di", "show", [
    ("09:00:00", snapshot("a = 1\nprint(b)\nprint(a)\n")),
    ("09:01:00", runs(:runtime_error, [name_error(3, "b")])),
    ("09:01:30", runs(:runtime_error, [name_error(3, "b")])),
    ("09:02:00", runs(:runtime_error, [name_error(3, "b")])),
    ("09:02:30", snapshot("import math\na = 1\nprint(b)\nprint(a)\n")),
    ("09:03:00", runs(:runtime_error, [name_error(3, "b")])),
    ("09:03:30", runs(:runtime_error, [name_error(3, "b")])),
  ])
  ed = log_of("ed", "show", [
    ("09:00:00", snapshot("a = 1\nprint(b)\n")),
    ("09:00:30", runs(:runtime_error, [name_error(2, "b")])),
    ("09:01:00", runs(:finished)),
    ("09:01:30", snapshot("a = 1\nprint(a)\n")),
    ("09:02:00", edits(15, 0, "print(c)\n")),
    ("09:02:30", runs(:runtime_error, [name_error(3, "c")])),
    ("09:03:00", edits(21, 1, "2")),
    ("09:03:30", runs(:passed)),
  ])
  expected = """
    == show: 2 students (1 passed, 1 still working) ==

    Longest struggles (4 of 4 errors)

      di: 2m 30s [unreliable]
        NameError on line 3: name 'b' is not defined
            3 | print(a)
        Shown in 3 runs, first in run 1 at 2027-01-05 09:01:00.
        After it showed, it was not reached in 2 runs, hidden behind NameError.
        No run ever got past it.

      ed: 1m 00s
        NameError on line 3: name 'c' is not defined
            3 | print(c)
        Shown in 1 run, first in run 3 at 2027-01-05 09:02:30.
        Run 4 got past it at 2027-01-05 09:03:30, after this change:
            3 - print(c)
            3 + print(2)

      di: 30s [unreliable]
        NameError on line 3: name 'b' is not defined
            3 | print(b)
        Shown in 2 runs, first in run 4 at 2027-01-05 09:03:00.
        No run ever got past it.

      ed: 30s [unreliable]
        NameError on line 2: name 'b' is not defined
            2 | print(b)
        Shown in 1 run, first in run 1 at 2027-01-05 09:00:30.
        Run 2 got past it at 2027-01-05 09:01:00, with no change to the code.

    Still working when the log ends

      di: at 2027-01-05 09:03:30, after 2m 30s and 5 runs
        Stuck for 30s [unreliable] on this:
        NameError on line 3: name 'b' is not defined
            3 | print(b)

    Unreliable stretches
      di: 2027-01-05 09:01:00 to 2027-01-05 09:02:30, the replayed text doesn't match the snapshot
      ed: 2027-01-05 09:00:30 to 2027-01-05 09:01:30, the replayed text doesn't match the snapshot
    """
  expect_output("", [di, ed], "{expected}\n")
}

test "an edit or an error that's outside the text marks its stretch, and says why" with scenarios {
  di = log_of("di", "show", [
    ("09:00:00", snapshot("print(b)\n")),
    ("09:00:30", runs(:runtime_error, [error_on(1, "NameError", "no b")])),
    ("09:01:00", edits(9, 1, "")),
    ("09:01:30", edits(6, 1, "1")),
    ("09:02:00", runs(:passed)),
  ])
  ed = log_of("ed", "show", [
    ("09:00:00", snapshot("print(1)\n")),
    ("09:00:30", runs(:runtime_error, [error_on(4, "TypeError", "bad")])),
    ("09:01:00", runs(:passed)),
    ("09:01:30", snapshot("print(1)\n")),
  ])
  expected = """
    == show: 2 students (2 passed) ==

    Longest struggles (2 of 2 errors)

      di: 1m 30s [unreliable]
        NameError on line 1: no b
            1 | print(b)
        Shown in 1 run, first in run 1 at 2027-01-05 09:00:30.
        Run 2 got past it at 2027-01-05 09:02:00, after this change:
            1 - print(b)
            1 + print(1)

      ed: 30s [unreliable]
        TypeError on line 4: bad
            4 |
        Shown in 1 run, first in run 1 at 2027-01-05 09:00:30.
        Run 2 got past it at 2027-01-05 09:01:00, with no change to the code.

    Unreliable stretches
      di: 2027-01-05 09:00:30 to 2027-01-05 09:02:00, an edit reaches outside the replayed text
      ed: 2027-01-05 09:00:30 to 2027-01-05 09:01:30, an error is on a line that the replayed text doesn't have
    """
  expect_output("", [di + ed], "{expected}\n")
}
