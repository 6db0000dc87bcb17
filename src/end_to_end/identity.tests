// An error stays the same error when its line is moved or rewritten.
import server/scenarios
import ../logs { edits, error_on, index_error, log_of, name_error, runs, snapshot }
import ../main { expect_output }

test "a moved and changed line keeps its error when Enter follows the paste" with scenarios {
  [first, second, third, fourth] = each(
    [edits(6, 9, ""), edits(15, 0, "print(b)"), edits(23, 0, "\n"), edits(22, 0, ", a")],
    [edits(13, 0, ", a"), edits(6, 12, ""), edits(15, 0, "print(b, a)"), edits(26, 0, "\n")],
  )
  log = log_of("cy", "show", [
    ("09:00:00", snapshot("a = 1\nprint(b)\nprint(c)\nprint(a)\n")),
    ("09:00:30", runs(:runtime_error, [name_error(2, "b")], skipped: [3, 4])),
    ("09:01:00", first),
    ("09:01:30", second),
    ("09:02:00", third),
    ("09:02:30", fourth),
    ("09:03:00", runs(:runtime_error, [name_error(2, "c")], skipped: [3, 4])),
    ("09:03:30", edits(12, 1, "a")),
    ("09:04:00", runs(:runtime_error, [name_error(3, "b")], skipped: [4])),
    ("09:04:30", edits(21, 1, "a")),
    ("09:05:00", runs(:passed)),
  ])
  expected = """
    == show: 1 student (1 passed) ==

    Longest struggles (2 of 2 errors)

      cy: 4m 30s
        NameError on line 2: name 'b' is not defined
            2 | print(b)
        Shown in 2 runs, first in run 1 at 2027-01-05 09:00:30.
        After it showed, it was not reached in 1 run, hidden behind NameError.
        Run 4 got past it at 2027-01-05 09:05:00, after this change:
            3 - print(b, a)
            3 + print(a, a)

      cy: 1m 00s
        NameError on line 2: name 'c' is not defined
            2 | print(c)
        Its line was already there, but not reached in 1 run, hidden behind NameError.
        Shown in 1 run, first in run 2 at 2027-01-05 09:03:00.
        Run 3 got past it at 2027-01-05 09:04:00, after this change:
            2 - print(c)
            2 + print(a)
    """
  expect_output("", [log], "{expected}\n")
}

test "a line that's rewritten by a paste over the whole file keeps its error" with scenarios {
  undeclared = "'totl' undeclared (first use in this function)"
  start = "int main() \{\n  int n = 3;\n"
  log = log_of("flo", "total", [
    ("09:00:00", snapshot("{start}  return totl;\n}\n")),
    ("09:00:30", runs(:compile_error, [error_on(3, "error", undeclared)])),
    ("09:01:00", edits(0, 43, "{start}  if (n < 0) \{\n    n = 0;\n  }\n  return totl + n;\n}\n")),
    ("09:01:30", runs(:compile_error, [error_on(6, "error", undeclared)])),
    ("09:02:00", edits(65, 7, "")),
    ("09:02:30", runs(:passed)),
  ])
  expected = """
    == total: 1 student (1 passed) ==

    Longest struggles (1 of 1 error)

      flo: 2m 00s
        error on line 3: 'totl' undeclared (first use in this function)
            3 | return totl;
        Shown in 2 runs, first in run 1 at 2027-01-05 09:00:30.
        Run 3 got past it at 2027-01-05 09:02:30, after this change:
            6 -   return totl + n;
            6 +   return n;
    """
  expect_output("", [log], "{expected}\n")
}

test "an error goes to a line that's written in its place, and not elsewhere" with scenarios {
  gus = log_of("gus", "item", [
    ("09:00:00", snapshot("xs = [1]\nprint(xs[1])\n")),
    ("09:00:30", runs(:runtime_error, [index_error(2)])),
    ("09:01:00", edits(9, 12, "")),
    ("09:01:30", edits(9, 0, "# get the item\nitem = xs[2]")),
    ("09:02:00", runs(:runtime_error, [index_error(3)])),
    ("09:02:30", edits(34, 1, "0")),
    ("09:03:00", runs(:passed)),
  ])
  hal = log_of("hal", "item", [
    ("09:00:00", snapshot("xs = [1]\nitem = xs[1]\nys = []\n")),
    ("09:00:30", runs(:runtime_error, [index_error(2)])),
    ("09:01:00", edits(9, 12, "")),
    ("09:01:30", edits(9, 0, "item = xs[0]")),
    ("09:02:00", edits(30, 0, "last = ys[0]\n")),
    ("09:02:30", runs(:runtime_error, [index_error(4)])),
    ("09:03:00", edits(37, 1, "x")),
    ("09:03:30", runs(:passed)),
  ])
  expected = """
    == item: 2 students (2 passed) ==

    Longest struggles (3 of 3 errors)

      gus: 2m 30s
        IndexError on line 2: list index out of range
            2 | print(xs[1])
        Shown in 2 runs, first in run 1 at 2027-01-05 09:00:30.
        Run 3 got past it at 2027-01-05 09:03:00, after this change:
            3 - item = xs[2]
            3 + item = xs[0]

      hal: 2m 00s
        IndexError on line 2: list index out of range
            2 | item = xs[1]
        Shown in 1 run, first in run 1 at 2027-01-05 09:00:30.
        Run 2 got past it at 2027-01-05 09:02:30, after this change:
            2 - item = xs[1]
            2 + item = xs[0]
            4 + last = ys[0]

      hal: 1m 00s
        IndexError on line 4: list index out of range
            4 | last = ys[0]
        Shown in 1 run, first in run 2 at 2027-01-05 09:02:30.
        Run 3 got past it at 2027-01-05 09:03:30, after this change:
            4 - last = ys[0]
            4 + last = xs[0]
    """
  expect_output("", [gus, hal], "{expected}\n")
}

test "an error follows a late paste, a dragged line and the end of the file" with scenarios {
  kim = log_of("kim", "move", [
    ("09:00:00", snapshot("a = 1\nprint(b)\nc = 2\n")),
    ("09:00:30", runs(:runtime_error, [error_on(2, "NameError", "no b")])),
    ("09:01:00", edits(6, 9, "")),
    ("09:01:30", runs(:stopped)),
    ("09:02:00", edits(12, 0, "print(b)\n")),
    ("09:02:30", runs(:runtime_error, [error_on(3, "NameError", "no b")])),
    ("09:03:00", edits(18, 1, "a")),
    ("09:03:30", runs(:passed)),
  ])
  lou = log_of("lou", "move", [
    ("09:00:00", snapshot("print(b)\nc = 2\n")),
    ("09:00:30", runs(:runtime_error, [error_on(1, "NameError", "no b")])),
    ("09:01:00", edits(15, 0, "print(b)\n")),
    ("09:01:30", edits(0, 9, "")),
    ("09:02:00", edits(12, 1, "d")),
    ("09:02:30", runs(:runtime_error, [error_on(2, "NameError", "no d")])),
    ("09:03:00", edits(12, 1, "c")),
    ("09:03:20", runs(:passed)),
  ])
  max_log = log_of("max", "move", [
    ("09:00:00", snapshot("print(1")),
    ("09:00:30", runs(:syntax_error, [error_on(2, "SyntaxError", "unexpected EOF")])),
    ("09:01:00", edits(7, 0, "\n")),
    ("09:01:30", runs(:syntax_error, [error_on(2, "SyntaxError", "unexpected EOF")])),
    ("09:02:00", edits(7, 0, ")")),
    ("09:02:30", runs(:passed)),
  ])
  expected = """
    == move: 3 students (3 passed) ==

    Longest struggles (3 of 3 errors)

      kim: 3m 00s
        NameError on line 2: no b
            2 | print(b)
        Shown in 2 runs, first in run 1 at 2027-01-05 09:00:30.
        After it showed, it was not reached in 1 run.
        Run 4 got past it at 2027-01-05 09:03:30, after this change:
            3 - print(b)
            3 + print(a)

      lou: 2m 50s
        NameError on line 1: no b
            1 | print(b)
        Shown in 2 runs, first in run 1 at 2027-01-05 09:00:30.
        Run 3 got past it at 2027-01-05 09:03:20, after this change:
            2 - print(d)
            2 + print(c)

      max: 2m 00s
        SyntaxError on line 2: unexpected EOF
            2 |
        Shown in 2 runs, first in run 1 at 2027-01-05 09:00:30.
        Run 3 got past it at 2027-01-05 09:02:30, after this change:
            1 - print(1
            1 + print(1)
    """
  expect_output("", [kim + lou + max_log], "{expected}\n")
}
