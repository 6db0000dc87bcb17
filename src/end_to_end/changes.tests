// How the report shows the change that ended an error.
import server/scenarios
import ../logs { edits, error_on, log_of, runs, snapshot }
import ../main { expect_output }

test "errors that one paste fixes each show their own line of it first" with scenarios {
  words = List.filled_by(8, at => "word{at}")
  errors = List.filled_by(8, at => {
    error_on(at + 2, "error", "'{words[at]}' undeclared here (not in a function)")
  })

  log = log_of("ivy", "words", [
    ("09:00:00", snapshot("char *w[] = \{\n};\nint main() \{ return 0; }\n")),
    ("09:00:30", edits(14, 0, words.map(word => "  {word},\n").join(""))),
    ("09:01:00", runs(:compile_error, errors.map(error => error[..]), checked_all: true)),
    ("09:01:30", edits(14, 72, words.map(word => "  \"{word}\",\n").join(""))),
    ("09:02:00", runs(:passed)),
  ])
  expected = """
    == words: 1 student (1 passed) ==

    Longest struggles (2 of 8 errors)

      ivy: 1m 00s
        error on line 2: 'word0' undeclared here (not in a function)
            2 | word0,
        Shown in 1 run, first in run 1 at 2027-01-05 09:01:00.
        Run 2 got past it at 2027-01-05 09:02:00, after this change:
            2 -   word0,
            2 +   "word0",
            3 -   word1,
            4 -   word2,
            5 -   word3,
            6 -   word4,
            7 -   word5,
            8 -   word6,
            9 -   word7,
            3 +   "word1",
        ... and 6 more lines

      ivy: 1m 00s
        error on line 3: 'word1' undeclared here (not in a function)
            3 | word1,
        Shown in 1 run, first in run 1 at 2027-01-05 09:01:00.
        Run 2 got past it at 2027-01-05 09:02:00, after this change:
            3 -   word1,
            3 +   "word1",
            2 -   word0,
            4 -   word2,
            5 -   word3,
            6 -   word4,
            7 -   word5,
            8 -   word6,
            9 -   word7,
            2 +   "word0",
        ... and 6 more lines
    """
  expect_output("--top 2", [log], "{expected}\n")
}

test "a change spells out its tabs, and can't control the terminal" with scenarios {
  mixed_tabs = error_on(3, "TabError", "inconsistent use of tabs\nand spaces")
  log = log_of("cy", "tabs", [
    ("09:00:00", snapshot("if 1:\n    a = 1\n\tb = 2\n")),
    ("09:00:30", runs(:syntax_error, [mixed_tabs])),
    ("09:01:00", edits(16, 1, "    ")),
    ("09:01:30", edits(26, 0, "print('\u{1b}[2J')\n")),
    ("09:02:00", runs(:passed)),
  ])
  expected = """
    == tabs: 1 student (1 passed) ==

    Longest struggles (1 of 1 error)

      cy: 1m 30s
        TabError on line 3: inconsistent use of tabs
            3 | b = 2
        Shown in 1 run, first in run 1 at 2027-01-05 09:00:30.
        Run 2 got past it at 2027-01-05 09:02:00, after this change:
            3 - →b·=·2
            3 + ····b·=·2
            4 + print('\u{fffd}[2J')
    """
  expect_output("", [log], "{expected}\n")
}
