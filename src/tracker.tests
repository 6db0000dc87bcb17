import ./events { RunResult }
import ./replay
import ./session { Session }

type Row = Int where 0 <= it <= 5

fn lives_in(session: Session) -> List<Life> { follow_errors(replay.replay(session.events).runs) }

// Has a letter for each run: x if it showed the error, h if it hid it, F if it fixed it, or a dot.
fn history(life: Life, runs: Int) -> Text {
  var letters = ""
  for run in 0..runs {
    if life.sightings.any(sighting => sighting.run == run) { letters.add("x") }
    if life.hidden_in.has(run) { letters.add("h") }
    if life.fixed_in == run { letters.add("F") }
    if letters.size == run { letters.add(".") }
  }

  letters
}

pub fn histories(session: Session) -> List<Text> {
  runs = session.events.count(event => event.action is :run(_))
  lives_in(session).map(life => history(life, runs))
}

data BlockMove { from: Row, last: Row, to: Row }

// `lines` is the session's text, and no two of them are alike.
fn move_blocks(edit session: Session, edit lines: List<Text>, moves: [BlockMove]) {
  for move in moves {
    block = copy lines[move.from..=max(move.from, move.last)]
    session.replace(block.join(""), "")
    lines.remove_range(move.from, move.from + block.size)

    to = min(move.to, lines.size)
    session.splice(lines[..to].join("").size, 0, block.join(""))
    lines.replace_range(to, to, block)
  }
}

// An error's identity, while its line stays or shifts.

test "an error keeps its identity as its line shifts, though its message changes" {
  var session = Session("a\nbad\n")
  session.syntax_error(2, "unterminated string (detected at line 2)")
  session.insert_before("a", "x\ny\n")
  session.syntax_error(4, "unterminated string (detected at line 4)")
  session.replace("bad", "good")
  session.run(:passed)
  expect histories(session) == ["xxF"]
}

test "an error with the same line number on another line is another error" {
  var session = Session("a\nbad\n")
  session.crash(2)
  session.insert_before("bad", "worse\n")
  session.crash(2)
  session.replace("worse\n", "")
  session.crash(2)
  expect histories(session) == ["xhx", ".xF"]
}

test "another kind of error on the same line leaves the first one open" {
  var session = Session("bad\n")
  session.crash(1, "NameError")
  session.crash(1, "TypeError")
  session.run(:passed)
  expect histories(session) == ["xhF", ".xF"]
}

test "a compiler's errors are followed one by one, and repeats in a run count once" {
  var session = Session("a\nb\nc\n")
  session.run(:compile_error, [1, 1, 3].map(line => Diagnostic { line, kind: "type" }))
  session.replace("a\n", "")
  session.run(:compile_error, [Diagnostic { line: 2, kind: "type" }])
  expect histories(session) == ["xF", "xx"]
}

test "joining two lines that have errors fixes neither" {
  var session = Session("a\nb\n")
  session.run(:compile_error, [1, 2].map(line => Diagnostic { line, kind: "type" }))
  session.replace("\n", " ")
  session.run(:compile_error, [Diagnostic { line: 1, kind: "type" }])
  expect histories(session) == ["xx", "xx"]
}

test "the call that led to an error is followed as well" {
  var session = Session("def f():\n  bad\na\nf()\n")
  session.crash(2, calls: [4])
  session.insert_before("a\nf", "x\ny\nz\n")
  session.crash(5)
  expect histories(session) == ["xh", ".x"]
}

// Errors that are moved, or carried to another line.

test "an error that's cut, and only pasted after a run, is still the same error" {
  var session = Session("a\nbad\nc\n")
  session.syntax_error(2, "at line 2")
  session.replace("bad\n", "")
  session.syntax_error(1)
  session.append("bad\n")
  session.syntax_error(1)
  session.replace("a", "A")
  session.syntax_error(3, "at line 3")
  expect histories(session) == ["xhhx", ".xxF"]
}

test "an error goes with a line that's moved and changed, or with its part of a split line" {
  var moved = Session("bad\nb\n")
  moved.syntax_error(1)
  moved.replace("bad\n", "")
  moved.append("still bad\n")
  moved.syntax_error(2)
  expect histories(moved) == ["xx"]

  var split = Session("a long start; bad\n")
  split.syntax_error(1)
  split.replace("; ", "\n")
  split.syntax_error(2)
  expect histories(split) == ["xx"]
}

test "a line that's moved and changed isn't passed by a run that stops above its new place" {
  var session = Session("print(totl)\nb\nc\n")
  session.crash(1)
  session.replace("print(totl)\n", "")
  session.append("print(totl)\n")
  session.replace(")", ", 1)")
  session.crash(1, "TypeError")
  session.crash(3)
  expect histories(session) == ["xhx", ".xF"]
}

test "nor is an error whose call is moved and changed" {
  var session = Session("def f(n):\n  bad\nf(1)\nb\n")
  session.crash(2, calls: [3])
  session.replace("f(1)", "f(2)")
  session.replace("f(2)\n", "")
  session.append("f(2)\n")
  session.crash(3, "TypeError")
  session.crash(2, calls: [4])
  expect histories(session) == ["xhx", ".xF"]
}

test "the same mistake on another line is another error" {
  var mended = Session("if a\nb\n")
  mended.syntax_error(1)
  mended.replace("if a", "if a:")
  mended.append("if c\n")
  mended.syntax_error(3)
  expect histories(mended) == ["xF", ".x"]

  var deleted = Session("bad\nb\nbad\n")
  deleted.syntax_error(1)
  deleted.replace("bad\n", "")
  deleted.syntax_error(2)
  expect histories(deleted) == ["xF", ".x"]

  var copied = Session("a\nbad\n")
  copied.syntax_error(2)
  copied.insert_before("a", "bad\n")
  copied.syntax_error(1)
  expect histories(copied) == ["xh", ".x"]
}

test "indenting a line doesn't make it the home of an error that had its text" {
  var mended = Session("bad\nbad\n")
  mended.crash(1)
  mended.replace("bad", "good")
  mended.insert_before("bad", "  ")
  mended.crash(2)
  expect histories(mended) == ["xF", ".x"]

  var deleted = Session("bad\nb\nbad\n")
  deleted.crash(1)
  deleted.replace("bad\n", "")
  deleted.crash(1)
  deleted.insert_before("bad", "  ")
  deleted.crash(2)
  expect lives_in(deleted).map(life => life.past.repeats) == [none, none, none]
}

test "an error at the end of the file is the same error after Enter is pressed there" {
  var session = Session("print(1")
  session.syntax_error(2, "unexpected EOF")
  session.append("\n")
  session.syntax_error(2, "unexpected EOF")
  session.replace("1", "1)")
  session.run(:passed)
  expect histories(session) == ["xxF"]
}

table Key | text: Str {
  letter  | "x"
  space   | " "
  enter   | "\n"
  line    | "y\n"
  delete  | ""
}

data Keystroke { key: Key, from_end: Row, then_run: Bool }

test "an unexpected end of file is one error, however the file is edited" (keys: List<Keystroke>) {
  // Parsers differ on whether a blank last line counts.
  counts_blank_line = each(false, true)
  var session = Session("f(")
  session.syntax_error(2)
  for stroke in keys {
    end = max(session.text.size - stroke.from_end, 2)
    deleted = if stroke.key is :delete and end > 2 { 1 } else { 0 }
    session.splice(end - deleted, deleted, stroke.key.text)
    if stroke.then_run {
      line_count = session.text.count("\n") + 1
      is_left_out = not counts_blank_line and session.text.ends_with("\n")
      session.syntax_error(if is_left_out { line_count } else { line_count + 1 })
    }
  }

  expect lives_in(session).size == 1
}

// Errors whose lines are rewritten.

type Writing = erase_and_paste | erase_and_type | paste_over | paste_over_and_add | paste_whole_file
type Few = Int where 0 <= it <= 2

// The error's line goes, with `above` and `below` of its neighbors, and new lines take their place.
data Rewrite { above: Few, below: Few, extra_lines: Few, writing: Writing }

// Returns the new lines.
fn Rewrite.apply(self, edit session: Session) -> List<Text> {
  block = ["<1>\n", "<2>\n", "bad\n", "<4>\n", "<5>\n"][2 - @above..3 + @below].join("")
  lines = List.filled_by(@above + 1 + @below + @extra_lines, at => "new{at}")
  text = lines.join("\n") + "\n"
  offset = 4 * (3 - @above)
  match @writing {
    :erase_and_paste => {
      session.replace(block, "")
      session.splice(offset, 0, text)
    }
    :erase_and_type => {
      for _ in 0..block.size { session.splice(offset, 1, "") }
      for key in 0..text.size { session.splice(offset + key, 0, text[key..key + 1]) }
    }
    :paste_over => session.replace(block, text)
    :paste_over_and_add => {
      session.replace(block, text[..5])
      session.splice(offset + 5, 0, text[5..])
    }
    :paste_whole_file => session.replace(copy session.text, session.text.replace(block, text))
  }

  lines
}

type ReportedRow = Int where 0 <= it <= 10
data Report { row: ReportedRow, has_same_message: Bool }

test "a rewritten line's error takes the first report of its message on a line in its place" (
  rewrite: Rewrite,
  first: Report,
  others: List<Report>,
) {
  var session = Session("<0>\n<1>\n<2>\nbad\n<4>\n<5>\n<6>\n")
  session.syntax_error(4, "same")
  written = rewrite.apply(edit session)
  if rewrite.writing is not :paste_whole_file {
    session.insert_before("<0>", "top\n")
    session.append("end\n")
  }

  lines = session.text.lines().map(line => copy line)
  reports = ([first] + others).map(report => Diagnostic {
    line: report.row % lines.size + 1,
    kind: "SyntaxError",
    message: if report.has_same_message { "same" } else { "other" },
  })

  session.run(:syntax_error, reports)

  // On the line that it's guessed to be, any message will do.
  guess = replay.replay(session.events).runs[1].line_map.places[3].line
  expect written.has(lines[guess])
  expected = reports.first_where(error => error.line == guess + 1) else reports.first_where(
    error => error.message == "same" and written.has(lines[error.line - 1])
  )
  lives = lives_in(session)
  expect lives[0].sightings.get(1)?.line == expected?.line
  expect lives.count(life => life.last().run == 1) == Set.of(reports.map(error => error.line)).size
}

fn report_all(edit session: Session, reports: [(Int, Str)]) {
  errors = reports.map(((line, message)) => Diagnostic { line, kind: "SyntaxError", message })
  session.run(:syntax_error, errors)
}

fn last_lines(session: Session) -> List<Int> { lives_in(session).map(life => life.last().line) }

test "a rewritten line's error leaves the reports that other errors have" {
  var session = Session("a\none\ntwo\nb\n")
  report_all(edit session, [(2, "same"), (3, "same")])
  session.replace("one\ntwo", "one!\ntwo!\nx\ny\nz")
  (lines, expected) = each(([3, 5, 6], [5, 3, 6]), ([6, 4, 5], [6, 4, 5]))
  report_all(edit session, lines.map(line => (line, "same")))
  expect last_lines(session) == expected
}

test "an error that's carried to a later report doesn't take an earlier one in its place" {
  var session = Session("a\nlong bad\nb\n")
  session.syntax_error(2, "same")
  session.replace("long bad", "long bad!\nx")
  session.append("bad\n")
  report_all(edit session, [(3, "same"), (5, "same")])
  expect last_lines(session) == [5, 3]
}

test "a hidden error's line can be rewritten, but only the next run can say where it went" {
  var session = Session("a\nbad\nb\n")
  session.crash(2)
  session.insert_before("a", "top\n")
  session.run(:stopped)
  session.replace("bad", "# bad\nx")
  is_next = each(false, true)
  if not is_next { session.run(:stopped) }

  session.crash(4)
  expect histories(session)[0] == if is_next { "xhx" } else { "xhhF" }
}

test "a line can be written in another's place before that one is replaced" {
  var session = Session("bad\n")
  session.syntax_error(1)
  session.insert_before("bad", "x\ny\n")
  session.replace("bad", "good")
  session.syntax_error(1)
  expect histories(session) == ["xx"]
}

test "a line is written elsewhere if it's beyond a blank line, or one that's pasted over" {
  var blank = Session("bad\n\n")
  blank.crash(1)
  blank.replace("bad", "# mended\ngood")
  blank.append("x\n")
  blank.crash(4)
  expect histories(blank) == ["xF", ".x"]

  var pasted = Session("bad\nnext\n")
  pasted.crash(1)
  pasted.replace("bad", "# mended\nnot bad")
  pasted.replace("next", "other")
  pasted.append("x\n")
  pasted.crash(each(3, 4))
  expect histories(pasted) == ["xF", ".x"]
}

test "a moved line keeps its error, though one that's written in its old place has its message" {
  var session = Session("bad\nb\n")
  session.crash(1)
  session.replace("bad\n", "x\ny\n")
  session.append("bad\n")
  if each(false, true) { session.insert_before("ad", "r") }

  session.crash(2)
  expect histories(session) == ["xh", ".x"]
}

test "a snapshot that restores the text doesn't say where its lines were written" {
  var session = Session("bad\nb\n")
  session.crash(1)
  session.text = "good\nb\nx\n"
  session.snapshot()
  session.crash(3)
  expect histories(session) == ["xF", ".x"]
}

// Getting past a line that was deleted.

test "deleting an error's line doesn't fix it until a run gets past the gap" {
  var session = Session("a\nbad\nc\n")
  session.crash(2)
  session.replace("bad\n", "")
  expect histories(session) == ["x"]

  session.syntax_error(2)
  session.run(:stopped)
  session.run(:finished)
  expect histories(session) == ["xhhF", ".xF."]
}

test "moving the line below a gap to the top doesn't take a run past the gap" {
  var session = Session("a\nb\nbad\nc\n")
  session.crash(3)
  session.replace("bad\n", "")
  session.crash(1, "TypeError")
  session.replace("c\n", "")
  session.insert_before("a", "c\n")
  session.crash(2, "TypeError")
  expect histories(session) == ["xhh", ".xx"]
}

test "a deleted line's gap goes with its block, when that's moved" {
  var session = Session("a\nbad\nb\nc\n")
  session.crash(2)
  session.replace("bad\n", "")
  session.replace("a\nb\n", "")
  session.append("a\nb\n")
  session.crash(1, "TypeError")
  session.crash(3, "TypeError")
  expect histories(session) == ["xhF", ".xF", "..x"]
}

test "a deleted line is passed just when a run is past the line above it, and at the line below" (
  deleted: Row,
  moves: List<BlockMove>,
  stop: Row,
) {
  var lines = List.filled_by(7, row => "line{row}\n")
  var session = Session(lines.join(""))
  session.crash(deleted + 1)
  session.replace(lines.remove(deleted), "")
  if each(false, true) { session.run(:stopped) }

  move_blocks(edit session, edit lines, moves)
  session.crash(stop + 1, "TypeError")
  is_past_above = deleted == 0 or lines[..stop].has("line{deleted - 1}\n")
  is_at_below = lines[..=stop].has("line{deleted + 1}\n")
  expect lives_in(session)[0].is_open() != (is_past_above and is_at_below)
}

test "a deleted line isn't passed by a run that skipped the lines around it" {
  var session = Session("if q:\n  a\n  bad\n  c\n")
  session.crash(3)
  session.replace("  bad\n", "")
  session.run_without(:finished, [2, 3])
  expect histories(session) == ["xh"]
}

test "a run misses a deleted line or call just when it skips both sides of its gap" (
  deleted: Row,
  moves: List<BlockMove>,
  skipped: List<Row>,
) {
  var lines = List.filled_by(7, row => "line{row}\n")
  var session = Session(lines.join(""))
  is_call = each(false, true)
  if is_call { session.crash(7, calls: [deleted + 1]) } else { session.crash(deleted + 1) }
  session.replace(lines.remove(deleted), "")
  if each(false, true) { session.run(:stopped) }

  move_blocks(edit session, edit lines, moves)
  session.run_without(:finished, skipped.map(row => row + 1))

  above = lines.find("line{deleted - 1}\n") else -1
  below = lines.find("line{deleted + 1}\n") else panic("the last line is never deleted")
  gap = max(above + 1, below)
  is_missed = (skipped.any(row => row == gap - 1) and skipped.any(row => row == gap))
    or (is_call and skipped.any(row => lines[row] == "line6\n"))
  expect lives_in(session)[0].is_open() == is_missed
}

// A run only lists lines that have code. README.md gives it as a limit.
test "a line that's blanked or commented out is passed by a run that skipped those around it" {
  var session = Session("if q:\n  a\n  bad\n  c\n")
  session.crash(3)
  session.replace("bad", each("", "# bad"))
  session.run_without(:finished, [2, 4])
  expect histories(session) == ["xF"]
}

// Getting past an error, by its calls and the lines that were skipped.

data Crash { calls: List<Row>, row: Row }

// The text of the error's line and of each of its calls.
fn Crash.path(self) -> List<Text> { (@calls + [@row]).map(row => "line{row}\n") }

fn Crash.report(self) -> Diagnostic {
  Diagnostic { line: @row + 1, kind: "NameError", calls: @calls.map(row => row + 1) }
}

test "a run misses an error just when it skips its line or a call, wherever they've been moved" (
  crash: Crash,
  others: List<Crash>,  // The same run reports these too. Those on its line are the same error.
  moves: List<BlockMove>,
  skipped: List<Row>,
) {
  var lines = List.filled_by(7, row => "line{row}\n")
  var session = Session(lines.join(""))
  crashes = [crash] + others
  leading = crashes.filter(other => other.row == crash.row).flat_map(same => same.path())
  numbers = skipped.map(row => row + 1)
  session.run_without(:finished, numbers)
  session.run(:runtime_error, crashes.map(each => each.report()))
  was_missed = skipped.any(row => leading.has(lines[row]))
  expect lives_in(session)[0].past.hidden_in == if was_missed { [0] } else { [] }

  move_blocks(edit session, edit lines, moves)
  session.run_without(:passed, numbers)
  is_missed = skipped.any(row => leading.has(lines[row]))
  life = lives_in(session)[0]
  expect (if is_missed { life.bypassed_in } else { life.fixed_in }) == 2
  expect life.is_open() == is_missed
}

test "an error that a run reports twice is missed by skipping either of its calls" {
  var session = Session("def f():\n  bad\nf()\nf()\n")
  session.run(:runtime_error, [3, 4].map(call => Diagnostic { line: 2, kind: "E", calls: [call] }))
  session.run_without(:finished, [each(3, 4)])
  expect histories(session) == ["xh"]
}

// A checker runs three tests. Each has four lines: its call, and then a function of its own.
type Test = Int where 0 <= it <= 2
type Progress = Int where 0 <= it <= 3

// `shift` is how many lines are above the first test.
fn crash_in(test: Int, at: Int, kind: Str, shift: Int = 0) -> Diagnostic {
  call = shift + 4 * test + 1
  Diagnostic { line: call + at, kind, calls: if at == 0 { [] } else { [call] } }
}

fn run_checker(edit session: Session, stops: [Progress?], shift: Int, is_reversed: Bool) {
  var crashes = List<Diagnostic>()
  for test, stop in stops {
    if stop is some(at) { crashes.push(crash_in(test, at, "TypeError", shift)) }
  }

  if is_reversed { crashes.reverse() }
  session.run(if crashes.is_empty() { :finished } else { :runtime_error }, crashes)
}

test "an error is hidden while its own test stops short of it, whatever the other tests do" (
  own: Test,
  stops: [Progress?; 3],
  shift: Row,
) {
  at = each(1, 2, 3)
  is_reversed = each(false, true)
  var session = Session(List.filled_by(12, row => "line{row}\n").join(""))
  run_checker(edit session, stops, 0, is_reversed)
  session.run(:runtime_error, [crash_in(own, at, "NameError")])
  session.splice(0, 0, "new\n".repeat(shift))
  run_checker(edit session, stops, shift, is_reversed)

  // If its own test didn't crash, it's only known to have run if the checker went beyond it.
  is_hidden = if stops[own] is some(stop) {
    stop <= at
  } else {
    stops.find_last_where(stop => stop is not none) is some(last) and last < own
  }

  life = lives_in(session).first_where(life => life.kind == "NameError") else panic("it showed")
  expect history(life, 3) == if is_hidden { ".xh" } else { ".xF" }
  expect life.past.hidden_in.has(0) == is_hidden
}

// README.md gives this as a limit.
test "code that's wrapped in a function is passed by a crash above it, unless it's skipped" {
  var session = Session("a\nbad\n")
  session.crash(2)
  session.replace("a\nbad\n", "def main():\n  a\n  bad\nmain()\n")
  is_listed = each(false, true)
  errors: List<Diagnostic> = [Diagnostic { line: 2, kind: "TypeError", calls: [4] }]
  session.record(:run(RunResult {
    outcome: :runtime_error,
    errors,
    skipped: if is_listed { [3] } else { [] },
  }))

  expect lives_in(session)[0].is_open() == is_listed
}

// A log can't tell this from a real fix. README.md gives it as a limit.
test "a syntax error is called fixed if the parser reports only a dropped quote below it" {
  var session = Session("a\nif b\nprint('c')\n")
  session.syntax_error(2)
  session.replace("c'", "c")
  session.syntax_error(3, "unterminated string literal")
  session.replace("'c", "'c'")
  session.syntax_error(2)
  expect histories(session) == ["xF.", ".xh", "..x"]
  expect lives_in(session)[2].past.repeats == 0
}

// What's known of an error from before it showed.

test "an error whose line was there but never reached was hidden behind the errors before it" {
  var session = Session("a(\nb\nbad\n")
  session.syntax_error(1)
  session.replace("a(", "x\na")
  session.crash(3)
  session.replace("b\n", "B\n")
  session.crash(4)
  expect lives_in(session).map(life => life.past.hidden_in) == [[], [0], [0, 1]]
}

test "an error wasn't hidden if its line is new, or if a run had got past it" {
  var session = Session("a\nb\nc\n")
  session.crash(1)
  session.replace("b", "B")
  session.crash(2)
  session.run(:finished)
  session.crash(3)
  expect lives_in(session).map(life => life.past.hidden_in.size) == [0, 0, 0]
}

test "an error wasn't hidden if its line has been indented since" {
  var session = Session("a\nb\n")
  session.syntax_error(1)
  session.insert_before("b", "  ")
  session.syntax_error(2, "unexpected indent")
  expect lives_in(session)[1].past.hidden_in.is_empty()
}

test "a fixed error that comes back is a new struggle, which names the old one" {
  var session = Session("bad\nb\n")
  session.crash(1)
  session.replace("bad\n", each("good\n", ""))
  session.run(:finished)
  session.replace(copy session.text, "bad\nb\n")
  session.crash(1)
  session.run(:finished)
  session.replace("bad", "different")
  session.crash(1)
  expect histories(session) == ["xF...", "..xF.", "....x"]
  expect lives_in(session).map(life => life.past.repeats) == [none, 0, none]
}
