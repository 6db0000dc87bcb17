import ./events { Diagnostic }
import ./session { Session }

fn report_of(session: Session) -> Text { as_text([session.findings()], 5) }

// A session with one error, which takes this many minutes to fix.
fn struggle_for(minutes: Int, fix: Str = "good") -> Session {
  var session = Session("bad\n")
  for _ in 1..minutes { session.syntax_error(1) }
  session.replace("bad", fix)
  session.run(:passed)
  session
}

test "the longest struggles come first, with the change that ended each" {
  all = [("ann", 2), ("bo", 61), ("cy", 3)].map(((name, minutes)) => {
    struggle_for(minutes).findings(name)
  })

  expected = """
    Longest struggles (2 of 3 errors)

      bo: 1h 01m
        SyntaxError on line 1: invalid syntax
            1 | bad
        Shown in 60 runs, first in run 1 at 1970-01-01 00:01:00.
        Run 61 got past it at 1970-01-01 01:02:00, after this change:
            1 - bad
            1 + good

      cy: 3m 00s
    """
  expect as_text(all, 2).contains(expected)
  expect not as_text(all, 2).contains("ann")
}

test "struggles that tie go by student, and then in the order that they began" {
  var session = Session("a\nb\n")
  session.run(:compile_error, [2, 1].map(line => Diagnostic { line, kind: "E" }))
  session.run(:finished)
  session.crash(1)
  session.run(:passed)

  lines = as_text([session.findings("a"), session.findings("b")], 4).lines()
  starts = List.filled_by(lines.size, at => at).filter(at => lines[at].ends_with(": 1m 00s"))
  expect starts.map(at => "{lines[at][2..3]} {lines[at + 1].trim()}")
    == ["a E on line 2", "a E on line 1", "a NameError on line 1", "b E on line 2"]
}

test "a long change is cut short, and an empty one is named" {
  expect report_of(struggle_for(2, "x\n".repeat(11) + "x"))
    .contains("9 + x\n    ... and 3 more lines")
  expect report_of(struggle_for(2, "bad")).contains("with no change to the code.")
}

test "a long change shows the error's own line, though it's far down a block that was indented" {
  var session = Session("x = 1\n".repeat(11) + "print(totl)\n")
  session.crash(12)
  session.replace(copy session.text, "try:\n" + "  x = 1\n".repeat(11) + "  print(total)\n")
  session.run(:passed)
  expect report_of(session)
    .contains("change:\n       12 - print(totl)\n       13 +   print(total)\n")
}

type Row = Int where 0 <= it <= 15

test "however much else changed, the report has the error's line before and after its fix" (
  bad_row: Row,
  moved_to: Row?,
  changed: Set<Row>,
  added: List<Row>,
) {
  var lines = List.filled_by(16, row => if row == bad_row { copy "bad\n" } else { "<{row}>\n" })
  var session = Session(lines.join(""))
  session.crash(bad_row + 1)
  if moved_to is some(to) {
    session.replace(lines.remove(bad_row), "")
    session.splice(lines[..to].join("").size, 0, "bad\n")
  }

  for row in changed {
    if row != bad_row { session.insert_before("<{row}>", "  ") }
  }

  session.run(:stopped)
  for row in added {
    if row != bad_row { session.insert_before("<{row}>", "new\n") }
  }

  session.replace("ad", "etter")
  session.run(:passed)

  new_row = session.text.lines().find("better") else panic("it was mended")
  report = report_of(session)
  expect report.contains(" {bad_row + 1} - bad\n") and report.contains(" {new_row + 1} + better\n")

  hunks = session.findings().errors[0].fix?.change.as_shown() else panic("it was fixed")
  size = hunks.sum(hunk => hunk.removed.size + hunk.added.size)
  shown = report.lines().filter(line => line.contains(" - ") or line.contains(" + "))
  expect shown.size == min(size, 10) and Set.of(shown).size == shown.size
}

test "a fix that turns a tab into spaces can be seen" {
  var session = Session("if a:\n    b\n\tc\n")
  session.syntax_error(3, "inconsistent use of tabs")
  session.replace("\t", "    ")
  session.run(:passed)
  expect report_of(session).contains("change:\n        3 - →c\n        3 + ····c\n")
}

table Spacing | text: Str {
  nothing     | ""
  space       | " "
  four_spaces | "    "
  tab         | "\t"
  mixed       | " \t"
}

data SpacedLine { indent: Spacing, middle: Spacing, end: Spacing, has_cr: Bool }

fn SpacedLine.text(self) -> Text {
  "{@indent.text}a{@middle.text}b{@end.text}{if @has_cr { "\r" } else { "" }}\n"
}

test "a line that changed never looks the same on both sides" (was: SpacedLine, now: SpacedLine) {
  var session = Session(was.text())
  session.syntax_error(1)
  session.replace(was.text(), now.text())
  session.run(:passed)

  report = report_of(session)
  expect report.contains("with no change") == (was == now)
  if was == now { return }

  [removed, added] = report.lines().last_items(2) else panic("it has a change")
  expect removed.starts_with("        1 - ") and added.starts_with("        1 + ")
  expect removed[12..].trim_end() != added[12..].trim_end()
}

test "a student's code can't control the terminal" {
  report = report_of(struggle_for(2, "\tgo\u{1b}[2J\r"))
  expect report.contains("1 +     go\u{fffd}[2J\n")
}

test "an unreliable stretch is listed, and so marked on its errors" {
  var session = struggle_for(2)
  session.text = "other"
  session.snapshot()

  report = report_of(session)
  expect report.contains("  ann: 2m 00s [unreliable]\n")
  expect report.contains("  ann: 1970-01-01 00:01:00 to 1970-01-01 00:04:00, the replayed text")
}

test "a return is listed, and is marked if its stretch is unreliable" {
  var session = struggle_for(2)
  session.replace("good", "bad")
  session.syntax_error(1)
  listed = "  ann: run 3 at 1970-01-01 00:05:00 has the code of run 1"
  expect report_of(session).contains("{listed}\n")

  session.text = "other"
  session.snapshot()
  expect report_of(session).contains("{listed} [unreliable]\n")
}

test "a student can give up without an error" {
  var session = Session("")
  session.append("a")
  expect report_of(session).contains("after 0s and 0 runs\n    Then made 1 edit without running")

  session.run(:stopped)
  expect report_of(session).ends_with("and 1 run\n    The last run was stopped before it ended.\n")

  session.run(:finished)
  expect report_of(session).ends_with("and 2 runs\n    The last run ended, but didn't pass.\n")
}

test "a student who gave up is shown with the error as they last saw it" {
  var session = Session("bad\n")
  session.syntax_error(1)
  session.replace("bad", "a\nstill bad")
  session.syntax_error(2, "try again\nand again")
  expected = """
      ann: at 1970-01-01 00:03:00, after 2m 00s and 2 runs
        Stuck for 2m 00s on this:
        SyntaxError on line 2: try again
            2 | still bad
    """
  expect report_of(session).ends_with("Where students gave up\n\n{expected}\n")
}

// The report with --time, on students who are called a, b, c and so on.
fn timed_report_of(sessions: [Session], top: Int = 5) -> Text {
  all = List.filled_by(sessions.size, at => {
    sessions[at].findings("abcdefgh"[at..at + 1], with_time: true)
  })

  as_text(all, top)
}

// A session with one error of this kind, and one pause after it.
fn stuck_for(pause: Duration, kind: Str) -> Session {
  var session = Session("bad\n")
  session.crash(1, kind)
  session.now += pause - 1m
  session.run(:passed)
  session
}

test "rows go longest first and then by label, and their shares round halves up" {
  sessions = [stuck_for(1m, "bad"), stuck_for(4m, "Worst"), stuck_for(1m, "Worse")]
  expected = """
    Where the time went (8m 00s in all)
        6m 00s   75%  Worst (2 students)
        1m 00s   13%  Worse (1 student)
        1m 00s   13%  bad (1 student)
    """
  expect timed_report_of(sessions + [stuck_for(2m, "Worst")], top: 1).contains("{expected}\n")
}

test "fractions of a second are added up before a row is rounded" {
  sessions = [stuck_for(600ms, "Slow"), stuck_for(900ms, "Slow"), stuck_for(500ms, "Quick")]
  expected = """
    Where the time went (2s in all)
            1s   75%  Slow (2 students)
            0s   25%  Quick (1 student)
    """
  expect timed_report_of(sessions).contains("{expected}\n")
}

test "a student who only took a break isn't counted in a row, but can make it unreliable" {
  var away = stuck_for(1h, "NameError")
  away.text = "other"
  away.snapshot()
  expect timed_report_of([stuck_for(1m, "NameError"), away])
    .contains("100%  NameError (1 student) [unreliable]\n")
}

test "an exercise with no time has no rows, and doesn't say that it had no errors" {
  expect timed_report_of([stuck_for(each(0s, 1h), "NameError")])
    == "== sum: 1 student (1 passed) ==\n"
}

test "an error's kind can't control the terminal from its row" {
  expect timed_report_of([stuck_for(1m, "a\n\u{1b}[2J")]).contains("%  a\u{fffd}\u{fffd}[2J (1 ")
}

// Records a run that shows a NameError, and then a pause of so many minutes.
fn Session.puzzle_over(edit self, line: Int, message: Str, minutes: Int) {
  @run(:runtime_error, [Diagnostic { line, kind: "NameError", message }])
  @now += 1m * (minutes - 1)
}

test "an obstacle gives the message that took most in all, and on a tie the earliest" {
  (minutes, message) = each((3, "first"), (4, "first"), (5, "second"))
  var session = Session("bad\n")
  session.puzzle_over(1, "first", 2)
  session.puzzle_over(1, "second", minutes)
  session.puzzle_over(1, "first", 2)
  session.run(:passed)
  expect timed_report_of([session]).contains("NameError on line 1: {message}\n")
}

test "a message takes no time while it's listed second, but is quoted from when it first showed" {
  other = Diagnostic { line: 1, kind: "Other" }
  var session = Session("a\nbad\n")
  session.run(:runtime_error, [other, Diagnostic { line: 2, kind: "NameError", message: "long" }])
  session.now += 8m
  session.run(:runtime_error, [other, Diagnostic { line: 2, kind: "NameError", message: "own" }])
  session.replace("bad", "\nstill bad")
  session.puzzle_over(3, "own", 1)
  session.run(:passed)
  expect timed_report_of([session])
    .contains("a: 1m 00s\n    NameError on line 2: own\n        2 | bad\n")
}

test "an obstacle has only its own breaks" {
  var session = Session("bad\n")
  session.puzzle_over(1, "", 60)
  session.puzzle_over(1, "", 2)
  for _ in 0..3 {
    session.run(:stopped)
    session.now += 1h
  }

  session.run(:stopped)
  session.run(:passed)
  report = timed_report_of([session])
  expect report.contains("a: 2m 00s, not counting 1 break\n    NameError")
  expect report.contains("a: 1m 00s, not counting 3 breaks\n    Stopped")
}

test "obstacles that tie go by student, and then in the order that they began" {
  var session = Session("bad\n")
  session.run(:finished)
  session.crash(1)
  session.run(:stopped)
  session.run(:passed)

  lines = timed_report_of([session, session], top: 4).lines()
  starts = List.filled_by(lines.size, at => at).filter(at => lines[at].ends_with(": 1m 00s"))
  expect lines.has("Longest obstacles (4 of 6)")
  expect starts.map(at => "{lines[at][2..3]} {lines[at + 1].trim()}") == [
    "a Ended, but didn't pass",
    "a NameError on line 1",
    "a Stopped before it ended",
    "b Ended, but didn't pass",
  ]
}

test "a stall's long change is cut short in order of lines" {
  var session = Session("a\nb\n")
  session.run(:stopped)
  session.replace("b", "B")
  session.insert_before("a", "x\n".repeat(9))
  session.run(:passed)
  expect timed_report_of([session])
    .ends_with("        9 + x\n        2 - b\n    ... and 1 more line\n")
}
