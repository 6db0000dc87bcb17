// Whether a run got past an error, when it skipped lines, or ran several tests.
import server/scenarios
import ../logs { edits, error_on, log_of, name_error, runs, snapshot, zero_division }
import ../main { expect_output }

// A snapshot of the function `avg`, and then these lines.
fn opens_avg(lines: [Str]) -> Text {
  text = "def avg(xs):\n    return sum(xs) / len(xs)\n{lines.join("\n")}\n"
  snapshot(text)
}

const mends_avg: Text = edits(34, 6, "max(len(xs), 1")

test "a run that skips an error's call doesn't cut the struggle in two" with scenarios {
  log = log_of("ann", "avg", [
    ("09:00:00", opens_avg(["print(avg([1, 3]))", "if input() == 'e':", "    print(avg([]))"])),
    ("09:00:10", runs(:runtime_error, [zero_division(2, calls: [5])])),
    ("09:01:10", runs(:finished, skipped: [5])),
    ("09:02:10", runs(:runtime_error, [zero_division(2, calls: [5])])),
    ("09:04:10", mends_avg),
    ("09:04:15", runs(:passed)),
  ])
  expected = """
    == avg: 1 student (1 passed) ==

    Longest struggles (1 of 1 error)

      ann: 4m 05s
        ZeroDivisionError on line 2: division by zero
            2 | return sum(xs) / len(xs)
        Shown in 2 runs, first in run 1 at 2027-01-05 09:00:10.
        After it showed, it was not reached in 1 run.
        Run 4 got past it at 2027-01-05 09:04:15, after this change:
            2 -     return sum(xs) / len(xs)
            2 +     return sum(xs) / max(len(xs), 1)
    """
  expect_output("", [log], "{expected}\n")
}

test "skipping an outer call hides an error before it shows, and bypasses it after" with scenarios {
  starter = opens_avg([
    "def show(xs):",
    "    print(avg(xs))",
    "show([1, 3])",
    "if input() == 'e':",
    "    show([])",
  ])
  log = log_of("bo", "avg", [
    ("09:00:00", starter),
    ("09:00:10", runs(:finished, skipped: [7])),
    ("09:00:30", runs(:runtime_error, [zero_division(2, calls: [7, 4])])),
    ("09:01:00", edits(0, 0, "# marks\n")),
    ("09:01:05", runs(:passed, skipped: [8])),
  ])
  seen = `{"time":"2027-01-05T09:00:30.000Z","line":2,"code":"return sum(xs) / len(xs)",`
    + `"message":"division by zero"}`
  expected = `{"exercise":"avg","student":"bo","standing":"passed","errors":[{"number":1,`
    + `"stage":"runtime","kind":"ZeroDivisionError","first_seen":`
    + seen
    + `,"last_seen":`
    + seen
    + `,"lasted":35,"breaks":0,"shown_in":[2],"hidden_before":{"runs":[1],"behind":[]},`
    + `"bypass":{"run":3,"time":"2027-01-05T09:01:05.000Z","change":[{"old_line":1,`
    + `"removed":[],"new_line":1,"added":["# marks"]}]},`
    + `"is_reliable":true}],"returns":[],"unreliable":[]}`
  expect_output("--json", [log], "{expected}\n")
}

test "a run that skips both sides of a deleted line doesn't reach it" with scenarios {
  starter = "if input() == 'y':\n    print('a')\n    print(b)\n    print('c')\nprint('end')\n"
  log = log_of("cy", "ask", [
    ("09:00:00", snapshot(starter)),
    ("09:00:10", runs(:runtime_error, [name_error(3, "b")], skipped: [4, 5])),
    ("09:00:40", edits(34, 13, "")),
    ("09:00:45", runs(:finished, skipped: [2, 3])),
    ("09:01:05", runs(:passed, skipped: [2, 3])),
    ("09:02:45", runs(:finished)),
  ])
  expected = """
    == ask: 1 student (1 passed) ==

    Longest struggles (1 of 1 error)

      cy: 55s
        NameError on line 3: name 'b' is not defined
            3 | print(b)
        Shown in 1 run, first in run 1 at 2027-01-05 09:00:10.
        After it showed, it was not reached in 1 run.
        Run 3 passed the exercise without reaching it at 2027-01-05 09:01:05, after this change:
            3 -     print(b)
        Run 4 got past it at 2027-01-05 09:02:45, after this change:
            3 -     print(b)
    """
  expect_output("", [log], "{expected}\n")
}

test "skipping one side of a deleted call, or some other line, is still a fix" with scenarios {
  top: List<Str> = ["print(avg([1, 3]))", "if input() == 'e':"]
  di = log_of("di", "avg", [
    ("09:00:00", opens_avg(top + ["    print('none')", "    print(avg([]))", "print('end')"])),
    ("09:00:10", runs(:runtime_error, [zero_division(2, calls: [6])], skipped: [7])),
    ("09:00:40", edits(98, 19, "")),
    ("09:00:45", runs(:passed, skipped: [5])),
  ])
  ed = log_of("ed", "avg", [
    ("09:00:00", opens_avg(top + ["    print(avg([]))", "else:", "    print('ok')"])),
    ("09:00:10", runs(:runtime_error, [zero_division(2, calls: [5])], skipped: [7])),
    ("09:01:10", mends_avg),
    ("09:01:15", runs(:passed, skipped: [7])),
  ])
  expected = """
    == avg: 2 students (2 passed) ==

    Longest struggles (2 of 2 errors)

      ed: 1m 05s
        ZeroDivisionError on line 2: division by zero
            2 | return sum(xs) / len(xs)
        Shown in 1 run, first in run 1 at 2027-01-05 09:00:10.
        Run 2 got past it at 2027-01-05 09:01:15, after this change:
            2 -     return sum(xs) / len(xs)
            2 +     return sum(xs) / max(len(xs), 1)

      di: 35s
        ZeroDivisionError on line 2: division by zero
            2 | return sum(xs) / len(xs)
        Shown in 1 run, first in run 1 at 2027-01-05 09:00:10.
        Run 2 got past it at 2027-01-05 09:00:45, after this change:
            6 -     print(avg([]))
    """
  expect_output("", [di + ed], "{expected}\n")
}

test "a gap stays just below the line above it when the line below goes to the top" with scenarios {
  log = log_of("hal", "sum", [
    ("09:00:00", snapshot("n = 0\na = 1\nprint(b)\nc = 3\nd = 4\n")),
    ("09:00:10", runs(:runtime_error, [name_error(3, "b")])),
    ("09:00:40", edits(12, 9, "")),
    ("09:00:50", edits(10, 1, "z")),
    ("09:00:55", runs(:runtime_error, [name_error(2, "z")])),
    ("09:01:15", edits(12, 6, "")),
    ("09:01:20", edits(0, 0, "c = 3\n")),
    ("09:01:25", runs(:runtime_error, [name_error(3, "z")])),
    ("09:01:45", edits(16, 1, "1")),
    ("09:02:05", edits(22, 1, "y")),
    ("09:02:10", runs(:runtime_error, [name_error(4, "y")])),
  ])
  expected = """
    == sum: 1 student (1 still working) ==

    Longest struggles (1 of 3 errors)

      hal: 2m 00s
        NameError on line 3: name 'b' is not defined
            3 | print(b)
        Shown in 1 run, first in run 1 at 2027-01-05 09:00:10.
        After it showed, it was not reached in 2 runs, hidden behind NameError.
        Run 4 got past it at 2027-01-05 09:02:10, after this change:
            3 - print(b)
            4 - c = 3
            5 - d = 4
            4 + d = y
            1 + c = 3

    Still working when the log ends

      hal: at 2027-01-05 09:02:10, after 2m 00s and 4 runs
        Stuck for 0s on this:
        NameError on line 4: name 'y' is not defined
            4 | d = y
    """
  expect_output("--top 1", [log], "{expected}\n")
}

test "another test's crash doesn't fix an error whose own call stopped above it" with scenarios {
  no_total = name_error(3, "total", calls: [4])
  no_len = error_on(2, "AttributeError", "'list' object has no attribute 'len'", calls: [4])
  no_argument = error_on(4, "TypeError", "mean() missing 1 required positional argument: 'xs'")
  no_items = error_on(5, "ValueError", "max() arg is an empty sequence")
  mean = "def mean(xs):\n    n = len(xs)\n    return total / n\n"
  log = log_of("ann", "mean", [
    ("09:00:00", snapshot("{mean}def test_mean(): mean([1])\ndef test_empty(): max([])\n")),
    ("09:00:30", runs(:runtime_error, [no_total, no_items])),
    ("09:01:00", edits(22, 7, "xs.len")),
    ("09:01:30", runs(:runtime_error, [no_len, no_items])),
    ("09:02:00", edits(22, 6, "len(xs)")),
    ("09:02:30", edits(73, 3, "")),
    ("09:03:00", runs(:runtime_error, [no_argument, no_items])),
    ("09:03:30", edits(73, 0, "[2]")),
    ("09:04:00", runs(:runtime_error, [no_total, no_items])),
    ("09:04:30", edits(41, 5, "sum(xs)")),
    ("09:05:00", runs(:runtime_error, [no_items])),
    ("09:05:30", edits(103, 0, "0")),
    ("09:06:00", runs(:passed)),
  ])
  expected = """
    == mean: 1 student (1 passed) ==

    Longest struggles (2 of 4 errors)

      ann: 5m 30s
        ValueError on line 5: max() arg is an empty sequence
            5 | def test_empty(): max([])
        Shown in 5 runs, first in run 1 at 2027-01-05 09:00:30.
        Run 6 got past it at 2027-01-05 09:06:00, after this change:
            5 - def test_empty(): max([])
            5 + def test_empty(): max([0])

      ann: 4m 30s
        NameError on line 3: name 'total' is not defined
            3 | return total / n
        Shown in 2 runs, first in run 1 at 2027-01-05 09:00:30.
        After it showed, it was not reached in 2 runs, hidden behind AttributeError and TypeError.
        Run 5 got past it at 2027-01-05 09:05:00, after this change:
            3 -     return total / n
            3 +     return sum(xs) / n
    """
  expect_output("--top 2", [log], "{expected}\n")
}

test "a test that's mended is fixed, though those around it still crash" with scenarios {
  in_half = error_on(1, "ZeroDivisionError", "division by zero", calls: [4])
  in_first = error_on(2, "IndexError", "list index out of range", calls: [5])
  in_size = name_error(3, "ln", calls: [6])
  code = "def half(n): return n / 0\ndef first(xs): return xs[1]\ndef size(xs): return ln(xs)\n"
    + "def test_half(): half(4)\ndef test_first(): first([7])\ndef test_size(): size([])\n"
  log = log_of("bo", "tools", [
    ("09:00:00", snapshot(code)),
    ("09:00:30", runs(:runtime_error, [in_half, in_first, in_size])),
    ("09:01:00", edits(51, 1, "0")),
    ("09:01:30", runs(:runtime_error, [in_half, in_size])),
    ("09:02:00", edits(24, 1, "2")),
    ("09:02:30", runs(:runtime_error, [in_size])),
    ("09:03:00", edits(76, 0, "e")),
    ("09:03:30", runs(:passed)),
  ])
  expected = """
    == tools: 1 student (1 passed) ==

    Longest struggles (3 of 3 errors)

      bo: 3m 00s
        NameError on line 3: name 'ln' is not defined
            3 | def size(xs): return ln(xs)
        Shown in 3 runs, first in run 1 at 2027-01-05 09:00:30.
        Run 4 got past it at 2027-01-05 09:03:30, after this change:
            3 - def size(xs): return ln(xs)
            3 + def size(xs): return len(xs)

      bo: 2m 00s
        ZeroDivisionError on line 1: division by zero
            1 | def half(n): return n / 0
        Shown in 2 runs, first in run 1 at 2027-01-05 09:00:30.
        Run 3 got past it at 2027-01-05 09:02:30, after this change:
            1 - def half(n): return n / 0
            1 + def half(n): return n / 2

      bo: 1m 00s
        IndexError on line 2: list index out of range
            2 | def first(xs): return xs[1]
        Shown in 1 run, first in run 1 at 2027-01-05 09:00:30.
        Run 2 got past it at 2027-01-05 09:01:30, after this change:
            2 - def first(xs): return xs[1]
            2 + def first(xs): return xs[0]
    """
  expect_output("", [log], "{expected}\n")
}

// README.md gives this as a limit.
test "if two tests reach one error, only the first report's call is its own" with scenarios {
  code = "def f(x):\n    y = 1 / x\n    return totl\n"
    + "def test_a(): f(1)\ndef test_b(): f(2)\ndef test_c(): max([])\n"
  no_totl_in_a = error_on(3, "NameError", "no totl", calls: [4])
  no_totl_in_b = error_on(3, "NameError", "no totl", calls: [5])
  no_items = error_on(6, "ValueError", "empty")
  zero_in_a = error_on(2, "ZeroDivisionError", "by zero", calls: [4])
  zero_in_b = error_on(2, "ZeroDivisionError", "by zero", calls: [5])
  ivy = log_of("ivy", "tests", [
    ("09:00:00", snapshot(code)),
    ("09:00:30", runs(:runtime_error, [no_totl_in_a, no_totl_in_b, no_items])),
    ("09:01:00", edits(35, 4, "y")),
    ("09:01:30", edits(72, 1, "0")),
    ("09:02:00", runs(:runtime_error, [zero_in_b, no_items])),
    ("09:02:30", edits(72, 1, "2")),
    ("09:03:00", edits(94, 0, "0")),
    ("09:03:30", runs(:passed)),
  ])
  jo = log_of("jo", "tests", [
    ("09:00:00", snapshot(code)),
    ("09:00:30", runs(:runtime_error, [no_totl_in_a, no_totl_in_b, no_items])),
    ("09:01:00", edits(35, 4, "y")),
    ("09:01:30", edits(53, 1, "0")),
    ("09:02:00", runs(:runtime_error, [zero_in_a, no_items])),
    ("09:02:30", edits(53, 1, "1")),
    ("09:03:00", edits(94, 0, "0")),
    ("09:03:30", runs(:passed)),
  ])
  expected = """
    == tests: 2 students (2 passed) ==

    Longest struggles (4 of 6 errors)

      ivy: 3m 00s
        ValueError on line 6: empty
            6 | def test_c(): max([])
        Shown in 2 runs, first in run 1 at 2027-01-05 09:00:30.
        Run 3 got past it at 2027-01-05 09:03:30, after this change:
            5 - def test_b(): f(0)
            6 - def test_c(): max([])
            5 + def test_b(): f(2)
            6 + def test_c(): max([0])

      jo: 3m 00s
        ValueError on line 6: empty
            6 | def test_c(): max([])
        Shown in 2 runs, first in run 1 at 2027-01-05 09:00:30.
        Run 3 got past it at 2027-01-05 09:03:30, after this change:
            6 - def test_c(): max([])
            6 + def test_c(): max([0])
            4 - def test_a(): f(0)
            4 + def test_a(): f(1)

      jo: 3m 00s
        NameError on line 3: no totl
            3 | return totl
        Shown in 1 run, first in run 1 at 2027-01-05 09:00:30.
        After it showed, it was not reached in 1 run, hidden behind ZeroDivisionError.
        Run 3 got past it at 2027-01-05 09:03:30, after this change:
            3 -     return totl
            3 +     return y
            6 - def test_c(): max([])
            6 + def test_c(): max([0])

      ivy: 1m 30s
        NameError on line 3: no totl
            3 | return totl
        Shown in 1 run, first in run 1 at 2027-01-05 09:00:30.
        Run 2 got past it at 2027-01-05 09:02:00, after this change:
            3 -     return totl
            3 +     return y
            5 - def test_b(): f(2)
            5 + def test_b(): f(0)
    """
  expect_output("--top 4", [ivy + jo], "{expected}\n")
}
