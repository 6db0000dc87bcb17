// Where each student stands when the log ends.
import server/scenarios { run_command }
import ../logs { edits, error_on, log_of, runs, snapshot }
import ../main { expect_output, with_tool }

test "giving up is judged at the end of the log, which --until can move" with scenarios {
  log = log_of("ann", "sum", [("10:00:00", runs(:finished)), ("13:00:00", runs(:passed))])
  with_tool(() => {
    (arguments, standing) = each(
      ("", "1 passed"),
      ("--until 2027-01-05T10:59:59Z", "1 still working"),
      ("--until 2027-01-05T11:00:00Z", "1 gave up"),
      ("--until 2027-01-05T11:00:00Z --give-up-after 2h", "1 still working"),
    )
    expect run_command(arguments, input: log).stdout.starts_with("== sum: 1 student ({standing})")
    expect run_command("--until 2027-01-01T00:00:00Z ann").stdout == "The log has no events.\n"
  })
}

test "--break and --give-up-after each hold to the second" with scenarios {
  no_b = runs(:runtime_error, [error_on(1, "NameError", "no b")])
  flo = log_of("flo", "show", [
    ("09:00:00", snapshot("print(b)\n")),
    ("09:00:30", no_b),
    ("10:00:30", no_b),
    ("11:00:31", no_b),
    ("11:06:00", no_b),
  ])
  gus = log_of("gus", "show", [("09:00:00", snapshot("")), ("11:06:01", edits(0, 0, "x"))])
  hal = log_of("hal", "show", [("11:11:00", snapshot(""))])
  expected = """
    == show: 3 students (1 gave up, 1 still working, 1 not started) ==

    Longest struggles (1 of 1 error)

      flo: 1h 05m, not counting 1 break
        NameError on line 1: no b
            1 | print(b)
        Shown in 4 runs, first in run 1 at 2027-01-05 09:00:30.
        No run ever got past it.

    Where students gave up

      flo: at 2027-01-05 11:06:00, after 1h 05m and 4 runs
        Stuck for 1h 05m on this:
        NameError on line 1: no b
            1 | print(b)

    Still working when the log ends

      gus: at 2027-01-05 11:06:01, after 0s and 0 runs
        Then made 1 edit without running the code.
    """
  expect_output("--break 1h --give-up-after 5m", [flo + gus + hal], "{expected}\n")
}
