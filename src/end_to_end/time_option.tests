// What --time adds to the report and to the JSON.
import server/scenarios { run_command }
import ../logs { edits, error_on, log_of, name_error, runs, snapshot, zero_division }
import ../main { expect_output, with_tool }

// An endless loop, with a typo on the way, and then a wrong answer.
fn counting_log() -> Text {
  log_of("ann", "count", [
    ("09:00:00", snapshot("")),
    ("09:01:00", edits(0, 0, "i = 0\nwhile i < 3:\n    print(i)\n")),
    ("09:02:30", runs(:stopped)),
    ("09:07:25", edits(15, 0, "=")),
    ("09:07:30", runs(:stopped)),
    ("09:14:25", edits(33, 0, "    j += 1\n")),
    ("09:14:30", runs(:runtime_error, [name_error(4, "j")])),
    ("09:14:55", edits(37, 6, "i += 0")),
    ("09:15:00", runs(:stopped)),
    ("09:22:55", edits(42, 1, "1")),
    ("09:23:00", runs(:finished)),
    ("09:24:55", edits(15, 1, "")),
    ("09:25:00", runs(:passed)),
  ])
}

const bad_type: Text = error_on(2, "BadType", "not an int")
const unknown_name: Text = error_on(1, "Unknown", "no b")

fn mends_both_at_once() -> Text {
  log_of("flo", "types", [
    ("09:00:00", snapshot("int a = b;\nint c = \"\";\n")),
    ("09:00:10", runs(:compile_error, [bad_type, unknown_name], checked_all: true)),
    ("09:00:40", runs(:compile_error, [bad_type, unknown_name], checked_all: true)),
    ("09:01:05", edits(8, 13, "1;\nint c = 0")),
    ("09:01:10", runs(:passed)),
    ("09:02:10", edits(22, 0, "// ok\n")),
  ])
}

test "an endless loop is a stall, which a typo doesn't split" with scenarios {
  expected = """
    == count: 1 student (1 passed) ==

    Where the time went (24m 00s in all)
       20m 00s   83%  Stopped before it ended (1 student)
        2m 00s    8%  Ended, but didn't pass (1 student)
        1m 30s    6%  Before the first run (1 student)
           30s    2%  NameError (1 student)

    Longest obstacles (3 of 3)

      ann: 20m 00s
        Stopped before it ended
        Shown in 3 runs, first in run 1 at 2027-01-05 09:02:30.
        Run 5 got past it at 2027-01-05 09:23:00, after this change:
            4 -     i += 0
            4 +     i += 1

      ann: 2m 00s
        Ended, but didn't pass
        Shown in 1 run, first in run 5 at 2027-01-05 09:23:00.
        Run 6 got past it at 2027-01-05 09:25:00, after this change:
            2 - while i <= 3:
            2 + while i < 3:

      ann: 30s
        NameError on line 4: name 'j' is not defined
            4 | j += 1
        Shown in 1 run, first in run 3 at 2027-01-05 09:14:30.
        After it showed, it was not reached in 1 run.
        Run 5 got past it at 2027-01-05 09:23:00, after this change:
            4 -     j += 1
            4 +     i += 1
    """
  expect_output("--time", [counting_log()], "{expected}\n")
}

fn not_an_int(text: Str) -> Text {
  error_on(1, "ValueError", "invalid literal for int() with base 10: '{text}'")
}

test "a hidden typo gets only its own time, and a row covers the class" with scenarios {
  ann = log_of("ann", "mean", [
    ("09:00:00", snapshot("")),
    ("09:00:40", edits(0, 0, "print(nmae)\n")),
    ("09:01:00", runs(:runtime_error, [name_error(1, "nmae")])),
    ("09:01:10", edits(7, 3, "")),
    ("09:01:40", edits(0, 0, "n = int('x')\n")),
    ("09:01:45", runs(:runtime_error, [not_an_int("x")])),
    ("09:06:45", edits(9, 1, "y")),
    ("09:06:50", runs(:runtime_error, [not_an_int("y")])),
    ("09:11:50", edits(9, 1, "z")),
    ("09:11:55", runs(:runtime_error, [not_an_int("z")])),
    ("09:16:55", edits(9, 1, "3")),
    ("09:17:00", runs(:passed)),
  ])
  bo = log_of("bo", "mean", [
    ("09:00:00", snapshot("total = 6\ncount = 2\n")),
    ("09:00:50", edits(20, 0, "print(totl // cont)\n")),
    ("09:01:00", runs(:runtime_error, [name_error(3, "totl")])),
    ("09:03:55", edits(29, 0, "a")),
    ("09:04:00", runs(:runtime_error, [name_error(3, "cont")])),
    ("09:05:55", edits(35, 4, "(cont)")),
    ("09:06:00", runs(:runtime_error, [name_error(3, "cont")])),
    ("09:07:55", edits(35, 6, "count")),
    ("09:08:00", runs(:passed)),
  ])
  expected = """
    == mean: 2 students (2 passed) ==

    Where the time went (23m 30s in all)
       15m 15s   65%  ValueError (1 student)
        7m 45s   33%  NameError (2 students)
           30s    2%  Before the first run (2 students)

    Longest obstacles (3 of 3)

      ann: 15m 15s
        ValueError on line 1: invalid literal for int() with base 10: 'x'
            1 | n = int('x')
        Shown in 3 runs, first in run 2 at 2027-01-05 09:01:45.
        Run 5 got past it at 2027-01-05 09:17:00, after this change:
            1 - n = int('z')
            1 + n = int('3')

      bo: 7m 00s
        NameError on line 3: name 'cont' is not defined
            3 | print(total // cont)
        Shown in 3 runs, first in run 1 at 2027-01-05 09:01:00.
        Run 4 got past it at 2027-01-05 09:08:00, after this change:
            3 - print(total // (cont))
            3 + print(total // count)

      ann: 45s
        NameError on line 1: name 'nmae' is not defined
            1 | print(nmae)
        Shown in 1 run, first in run 1 at 2027-01-05 09:01:00.
        After it showed, it was not reached in 3 runs, hidden behind ValueError.
        Run 5 got past it at 2027-01-05 09:17:00, after this change:
            1 - print(nmae)
            1 + n = int('3')
            2 + print(n)
    """
  expect_output("--time", [ann + bo], "{expected}\n")
}

test "a stall leaves out its breaks, and may never be fixed" with scenarios {
  count = log_of("cy", "count", [
    ("09:00:00", snapshot("")),
    ("09:00:10", edits(0, 0, "while True:\n    pass\n")),
    ("09:00:30", runs(:stopped)),
    ("09:02:25", edits(16, 4, "x = 1")),
    ("09:02:30", runs(:stopped)),
    ("09:14:10", edits(20, 1, "2")),
    ("09:14:30", runs(:stopped)),
    ("09:17:50", edits(20, 1, "3")),
    ("09:18:30", runs(:stopped)),
  ])
  hello = log_of("cy", "hello", [
    ("09:15:00", snapshot("")),
    ("09:15:10", edits(0, 0, "print('hi')\n")),
    ("09:15:25", runs(:passed)),
  ])
  expected = """
    == count: 1 student (1 gave up) ==

    Where the time went (3m 20s in all)
        3m 00s   90%  Stopped before it ended (1 student)
           20s   10%  Before the first run (1 student)

    Longest obstacles (1 of 1)

      cy: 3m 00s, not counting 2 breaks
        Stopped before it ended
        Shown in 4 runs, first in run 1 at 2027-01-05 09:00:30.
        No run ever got past it.

    Where students gave up

      cy: at 2027-01-05 09:18:30, after 3m 20s and 4 runs
        The last run was stopped before it ended.

    == hello: 1 student (1 passed) ==

    Where the time went (15s in all)
           15s  100%  Before the first run (1 student)
    """
  expect_output("--time --until 2027-01-05T12:00:00Z", [count + hello], "{expected}\n")
}

test "an unreliable stretch marks just the row and the stall that it touches" with scenarios {
  log = log_of("di", "sum", [
    ("09:00:00", snapshot("")),
    ("09:00:10", edits(0, 0, "print(sum(range(3))\n")),
    ("09:00:30", runs(:syntax_error, [error_on(1, "SyntaxError", "'(' was never closed")])),
    ("09:01:10", edits(19, 0, ")")),
    ("09:01:15", runs(:finished)),
    ("09:01:15", snapshot("print(sum(range(3)))\n")),
    ("09:02:55", edits(16, 1, "5")),
    ("09:03:00", runs(:finished)),
    ("09:03:00", snapshot("print(sum(range(5)))\n")),
    ("09:04:00", edits(0, 0, "# sum\n")),
    ("09:04:05", runs(:finished)),
    ("09:04:05", snapshot("# sum\nprint(sum(range(2)))\n")),
    ("09:06:05", edits(22, 1, "4")),
    ("09:06:10", runs(:passed)),
    ("09:06:40", edits(27, 0, "# done\n")),
    ("09:06:40", snapshot("# sum\nprint(sum(range(4)))\n# done\n")),
  ])
  expected = """
    == sum: 1 student (1 passed) ==

    Where the time went (6m 30s in all)
        4m 55s   76%  Ended, but didn't pass (1 student) [unreliable]
           45s   12%  SyntaxError (1 student)
           30s    8%  After passing (1 student)
           20s    5%  Before the first run (1 student)

    Longest obstacles (2 of 2)

      di: 4m 55s [unreliable]
        Ended, but didn't pass
        Shown in 3 runs, first in run 2 at 2027-01-05 09:01:15.
        Run 5 got past it at 2027-01-05 09:06:10, after this change:
            2 - print(sum(range(5)))
            2 + print(sum(range(4)))

      di: 45s
        SyntaxError on line 1: '(' was never closed
            1 | print(sum(range(3))
        Shown in 1 run, first in run 1 at 2027-01-05 09:00:30.
        Run 2 got past it at 2027-01-05 09:01:15, after this change:
            1 - print(sum(range(3))
            1 + print(sum(range(3)))

    Unreliable stretches
      di: 2027-01-05 09:04:00 to 2027-01-05 09:04:05, the replayed text doesn't match the snapshot
    """
  expect_output("--time", [log], "{expected}\n")
}

test "--top limits the obstacles, which tie by runs and then by student" with scenarios {
  ed = log_of("ed", "types", [
    ("09:00:00", snapshot("int a = b;\nint c = \"\";\n")),
    ("09:00:10", runs(:compile_error, [bad_type, unknown_name], checked_all: true)),
    ("09:01:05", edits(19, 2, "0")),
    ("09:01:10", runs(:compile_error, [unknown_name], checked_all: true)),
    ("09:02:05", edits(8, 1, "1")),
    ("09:02:10", runs(:passed)),
  ])
  expected = """
    == types: 2 students (2 passed) ==

    Where the time went (4m 00s in all)
        2m 00s   50%  BadType (2 students)
        1m 00s   25%  After passing (1 student)
        1m 00s   25%  Unknown (1 student)

    Longest obstacles (2 of 3)

      ed: 1m 00s
        Unknown on line 1: no b
            1 | int a = b;
        Shown in 2 runs, first in run 1 at 2027-01-05 09:00:10.
        Run 3 got past it at 2027-01-05 09:02:10, after this change:
            1 - int a = b;
            1 + int a = 1;

      flo: 1m 00s
        BadType on line 2: not an int
            2 | int c = "";
        Shown in 2 runs, first in run 1 at 2027-01-05 09:00:10.
        Run 3 got past it at 2027-01-05 09:01:10, after this change:
            1 - int a = b;
            2 - int c = "";
            1 + int a = 1;
            2 + int c = 0;
    """
  expect_output("--time --top 2", [ed + mends_both_at_once()], "{expected}\n")
}

test "the time after a bypass isn't the error's, and empty sections are left out" with scenarios {
  gus = log_of("gus", "avg", [
    ("09:00:00", snapshot("xs = []\n")),
    ("09:00:20", edits(8, 0, "print(sum(xs) / len(xs))\n")),
    ("09:00:25", runs(:runtime_error, [zero_division(2)])),
    ("09:01:45", edits(8, 0, "if not xs: print('none')\nelse:\n    ")),
    ("09:01:50", runs(:passed, skipped: [4])),
    ("09:03:40", edits(68, 0, "# done\n")),
  ])
  hal = log_of("hal", "read", [
    ("09:00:00", snapshot("input()\n")),
    ("09:00:05", runs(:runtime_error, [error_on(1, "EOFError", "EOF when reading a line")])),
  ])
  ivy = log_of("ivy", "read", [("09:00:00", snapshot("input()\n"))])
  expected = """
    == avg: 1 student (1 passed) ==

    Where the time went (3m 20s in all)
        1m 50s   55%  After passing (1 student)
        1m 25s   43%  ZeroDivisionError (1 student)
            5s    3%  Before the first run (1 student)

    Longest obstacles (1 of 1)

      gus: 1m 25s
        ZeroDivisionError on line 2: division by zero
            2 | print(sum(xs) / len(xs))
        Shown in 1 run, first in run 1 at 2027-01-05 09:00:25.
        Run 2 passed the exercise without reaching it at 2027-01-05 09:01:50, after this change:
            2 - print(sum(xs) / len(xs))
            2 + if not xs: print('none')
            3 + else:
            4 +     print(sum(xs) / len(xs))

    == read: 2 students (1 still working, 1 not started) ==

    Still working when the log ends

      hal: at 2027-01-05 09:00:05, after 0s and 1 run
        Stuck for 0s on this:
        EOFError on line 1: EOF when reading a line
            1 | input()
    """
  expect_output("--time", [gus + hal + ivy], "{expected}\n")
}

test "Stuck for is how long an error lasted, and a stall's long change is cut" with scenarios {
  ned = log_of("ned", "six", [
    ("09:00:00", snapshot("x0 = 0\nx1 = 1\nx2 = 2\nx3 = 3\nx4 = 4\nx5 = 5\n")),
    ("09:00:30", runs(:finished)),
    ("09:04:00", edits(0, 42, "y0 = 0\ny1 = 1\ny2 = 2\ny3 = 3\ny4 = 4\ny5 = 5\n")),
    ("09:04:30", runs(:passed)),
  ])
  oz = log_of("oz", "six", [
    ("09:00:00", snapshot("a = 1\nprint(b)\n")),
    ("09:00:30", runs(:runtime_error, [error_on(2, "NameError", "no b")])),
    ("09:01:00", edits(4, 1, "(")),
    ("09:01:30", runs(:syntax_error, [error_on(1, "SyntaxError", "never closed")])),
    ("09:03:00", edits(4, 1, "2")),
    ("09:03:30", runs(:runtime_error, [error_on(2, "NameError", "no b")])),
  ])
  expected = """
    == six: 2 students (1 passed, 1 still working) ==

    Where the time went (7m 00s in all)
        4m 00s   57%  Ended, but didn't pass (1 student)
        2m 00s   29%  SyntaxError (1 student)
        1m 00s   14%  NameError (1 student)

    Longest obstacles (3 of 3)

      ned: 4m 00s
        Ended, but didn't pass
        Shown in 1 run, first in run 1 at 2027-01-05 09:00:30.
        Run 2 got past it at 2027-01-05 09:04:30, after this change:
            1 - x0 = 0
            2 - x1 = 1
            3 - x2 = 2
            4 - x3 = 3
            5 - x4 = 4
            6 - x5 = 5
            1 + y0 = 0
            2 + y1 = 1
            3 + y2 = 2
            4 + y3 = 3
        ... and 2 more lines

      oz: 2m 00s
        SyntaxError on line 1: never closed
            1 | a = (
        Shown in 1 run, first in run 2 at 2027-01-05 09:01:30.
        Run 3 got past it at 2027-01-05 09:03:30, after this change:
            1 - a = (
            1 + a = 2

      oz: 1m 00s
        NameError on line 2: no b
            2 | print(b)
        Shown in 2 runs, first in run 1 at 2027-01-05 09:00:30.
        After it showed, it was not reached in 1 run, hidden behind SyntaxError.
        No run ever got past it.

    Still working when the log ends

      oz: at 2027-01-05 09:03:30, after 3m 00s and 3 runs
        Stuck for 3m 00s on this:
        NameError on line 2: no b
            2 | print(b)
    """
  expect_output("--time", [ned + oz], "{expected}\n")
}

test "--time adds each attempt's parts and stalls to the JSON" with scenarios {
  later = log_of("ann", "count", [
    ("09:25:55", edits(43, 0, "print('done')\n")),
    ("09:26:00", runs(:finished)),
    ("09:26:25", edits(41, 1, "0")),
    ("09:26:30", runs(:stopped)),
    ("09:27:05", edits(41, 1, "2")),
  ])
  expected = `{"exercise":"count","student":"ann","standing":"passed","errors":[{"number":1,`
    + `"stage":"runtime","kind":"NameError","first_seen":{"time":"2027-01-05T09:14:30.000Z",`
    + `"line":4,"code":"j += 1","message":"name 'j' is not defined"},`
    + `"last_seen":{"time":"2027-01-05T09:14:30.000Z","line":4,"code":"j += 1",`
    + `"message":"name 'j' is not defined"},"lasted":510,"breaks":0,"shown_in":[3],`
    + `"hidden":{"runs":[4],"behind":[]},"fix":{"run":5,"time":"2027-01-05T09:23:00.000Z",`
    + `"change":[{"old_line":4,"removed":["    j += 1"],"new_line":4,"added":["    i += 1"]}]},`
    + `"is_reliable":true}],"returns":[],"unreliable":[],"time":{"worked":1565,`
    + `"before_first_run":90,"after_passing":60,"errors":[30],"stalls":[{"outcome":"stopped",`
    + `"spent":1200,"breaks":0,"shown_in":[1,2,4],"fix":{"run":5,`
    + `"time":"2027-01-05T09:23:00.000Z","change":[{"old_line":4,"removed":["    i += 0"],`
    + `"new_line":4,"added":["    i += 1"]}]},"is_reliable":true},{"outcome":"finished",`
    + `"spent":120,"breaks":0,"shown_in":[5],"fix":{"run":6,"time":"2027-01-05T09:25:00.000Z",`
    + `"change":[{"old_line":2,"removed":["while i <= 3:"],"new_line":2,`
    + `"added":["while i < 3:"]}]},"is_reliable":true},{"outcome":"finished","spent":30,`
    + `"breaks":0,"shown_in":[7],"is_reliable":true},{"outcome":"stopped","spent":35,`
    + `"breaks":0,"shown_in":[8],"is_reliable":true}]}}`
  expect_output("--time --json", [counting_log() + later], "{expected}\n")
}

test "the JSON has zeros for an error that's never first, and before any work" with scenarios {
  log = mends_both_at_once() + log_of("ivy", "types", [("09:00:00", snapshot(""))])
  flo = `{"exercise":"types","student":"flo","standing":"passed","errors":[{"number":1,`
    + `"stage":"compile","kind":"BadType","first_seen":{"time":"2027-01-05T09:00:10.000Z",`
    + `"line":2,"code":"int c = \"\";","message":"not an int"},`
    + `"last_seen":{"time":"2027-01-05T09:00:40.000Z","line":2,"code":"int c = \"\";",`
    + `"message":"not an int"},"lasted":60,"breaks":0,"shown_in":[1,2],"fix":{"run":3,`
    + `"time":"2027-01-05T09:01:10.000Z","change":[{"old_line":1,"removed":["int a = b;",`
    + `"int c = \"\";"],"new_line":1,"added":["int a = 1;","int c = 0;"]}]},`
    + `"is_reliable":true},{"number":2,"stage":"compile","kind":"Unknown",`
    + `"first_seen":{"time":"2027-01-05T09:00:10.000Z","line":1,"code":"int a = b;",`
    + `"message":"no b"},"last_seen":{"time":"2027-01-05T09:00:40.000Z","line":1,`
    + `"code":"int a = b;","message":"no b"},"lasted":60,"breaks":0,"shown_in":[1,2],`
    + `"fix":{"run":3,"time":"2027-01-05T09:01:10.000Z","change":[{"old_line":1,`
    + `"removed":["int a = b;","int c = \"\";"],"new_line":1,"added":["int a = 1;",`
    + `"int c = 0;"]}]},"is_reliable":true}],"returns":[],"unreliable":[],"time":{"worked":120,`
    + `"before_first_run":0,"after_passing":60,"errors":[60,0],"stalls":[]}}`
  ivy = `{"exercise":"types","student":"ivy","standing":"not_started","errors":[],"returns":[],`
    + `"unreliable":[],"time":{"worked":0,"before_first_run":0,"after_passing":0,"errors":[],`
    + `"stalls":[]}}`
  expect_output("--time --json", [log], "{flo}\n{ivy}\n")
}

test "the JSON keeps fractions of a second" with scenarios {
  log = log_of("ann", "sum", [
    ("09:00:00", runs(:finished)),
    ("09:00:00.25", runs(:passed)),
    ("09:00:01.750001", runs(:passed)),
  ])
  with_tool(() => {
    expect run_command("--time --json", input: log).stdout.contains(
      `"worked":1.750001,"before_first_run":0,"after_passing":1.500001,"errors":[],`
        + `"stalls":[{"outcome":"finished","spent":0.25,`
    )
  })
}
