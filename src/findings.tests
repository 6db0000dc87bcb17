import ./change { Hunk }
import ./events { Diagnostic, Edit }
import ./session { Session }

test "a struggle lasts until a run gets past it, and its fix leaves out what was undone" {
  var session = Session("a\nbad\n")
  session.crash(2)
  session.replace("bad", "worse")
  session.crash(2)
  session.replace("worse", "good")
  session.replace("a", "a(")
  session.syntax_error(1)
  session.now += 2h
  session.replace("(", "")
  session.run(:passed)

  struggle = session.findings().errors[0]
  expect struggle.lasted == 6m and struggle.breaks == 1
  expect struggle.shown_in == [1, 2]
  expect struggle.first_seen.code == "bad" and struggle.last_seen.code == "worse"
  expect struggle.hidden == Hidden { runs: [3], behind: ["SyntaxError"] }
  hunk = Hunk { old_line: 2, removed: ["worse"], new_line: 2, added: ["good"] }
  mend = Change { hunks: Frozen.of([hunk]), error_line: 2, new_error_line: 2 }
  expect struggle.fix == Ending { run: 4, time: Moment.epoch() + 2h + 8m, change: mend }
}

test "the change on the error's own line comes first" {
  var session = Session("a\nb\nbad\n")
  session.crash(3)
  session.replace("a", "A")
  session.replace("bad", "good")
  session.run(:passed)
  expect session.findings().errors[0].fix?.change.as_shown().map(hunk => hunk.old_line) == [3, 1]
  expect json.encode(session.findings()).contains(`"change":[{"old_line":3,`)
}

test "an error that's never fixed lasts until the student last worked" {
  var session = Session("bad\n")
  session.crash(1)
  session.replace("bad", "good")
  session.snapshot()

  struggle = session.findings().errors[0]
  expect struggle.fix is none and struggle.lasted == 1m
}

test "just the errors that may have lived in an unreliable stretch are marked" {
  var session = Session("a\nb\nc\nd\n")
  session.crash(1)
  session.crash(2)
  session.snapshot()
  session.crash(3)
  session.text += "lost\n"
  session.snapshot()
  session.replace("d", "D")
  (kind, is_new_kind) = each(("NameError", false), ("TypeError", true))
  session.crash(4, kind)
  session.run(:passed)

  found = session.findings()
  expect found.errors.map(error => error.is_reliable) == [true, false, false, is_new_kind]
  from = Moment.epoch() + 4m
  expect found.unreliable == [UnreliableStretch { from, to: from + 1m, fault: :snapshot_differs }]
}

test "an error is marked if the runs that hid it are unreliable" {
  var session = Session("a\nb\n")
  session.crash(1)
  session.text += "lost\n"
  session.snapshot()
  session.crash(2)

  struggle = session.findings().errors[1]
  expect struggle.hidden_before == Hidden { runs: [1], behind: ["NameError"] }
  expect not struggle.is_reliable
}

test "an error that came back is marked if it was hidden in an unreliable run before all that" {
  var session = Session("def f():\n  bad\nf()\na\nf()\n")
  session.syntax_error(4)
  session.text += "lost\n"
  session.snapshot()
  session.crash(2, calls: [3])
  session.crash(4)
  session.crash(2, calls: [5])

  errors = session.findings().errors
  expect errors[3].repeats == 2 and errors[3].hidden_before?.runs == [1, 2, 3]
  expect not errors[3].is_reliable
}

test "an error is marked just if one like it was open, and began before the text was restored" {
  (outcome, kind) = each(
    (Outcome.runtime_error, "NameError"),
    (Outcome.runtime_error, "TypeError"),
    (Outcome.compile_error, "NameError"),
  )
  between = each(Outcome.syntax_error, :finished, :passed)
  var session = Session("a\nb\n")
  session.crash(2)
  session.text += "lost\n"
  session.snapshot()
  match between {
    :syntax_error => session.syntax_error(1)
    :passed => session.run_without(:passed, [2])  // A bypassed error is still open.
    else => session.run(:finished)
  }

  session.append("c\n")
  session.run(outcome, [Diagnostic { line: 4, kind }])
  is_marked = outcome is :runtime_error and kind == "NameError" and between is not :finished
  expect session.findings().errors.last()?.is_reliable == not is_marked
}

test "only the first pass since an error last showed bypasses it, and doesn't fix it" {
  var session = Session("a\nbad\n")
  session.crash(2)
  session.run_without(:passed, [2])
  session.syntax_error(1)
  session.replace("bad", "worse")
  session.crash(2)
  session.replace("a", "if a:")
  session.run_without(:passed, [2])
  session.syntax_error(1)
  session.run_without(:passed, [2])

  struggle = session.findings().errors[0]
  hunk = Hunk { old_line: 1, removed: ["a"], new_line: 1, added: ["if a:"] }
  mend = Change { hunks: Frozen.of([hunk]), error_line: 2, new_error_line: 2 }
  expect struggle.bypass == Ending { run: 5, time: Moment.epoch() + 7m, change: mend }
  expect struggle.fix is none and struggle.lasted == 6m
  expect struggle.hidden == Hidden { runs: [2, 3], behind: ["SyntaxError"] }
}

test "a bypassed error is marked if a later run that could have fixed it is unreliable" {
  var session = Session("bad\n")
  session.crash(1)
  session.run_without(:passed, [1])
  session.snapshot()
  expect session.findings().errors[0].is_reliable

  session.run(each(Outcome.finished, :stopped))
  session.text += "lost\n"
  session.snapshot()
  expect not session.findings().errors[0].is_reliable
}

test "a student who gave up left off at the error of their last run" {
  var session = Session("a\nb\n")
  session.crash(2)
  session.syntax_error(1)
  session.append("c")
  session.snapshot()

  found = session.findings()
  expect found.standing is :gave_up
  expect found.left_off == LeftOff {
    time: Moment.epoch() + 3m,
    worked: 2m,
    runs: 2,
    last_outcome: :syntax_error,
    stuck_on: 2,
    edits_since_run: 1,
    is_reliable: true,
  }
}

type Small = Int where 0 <= it <= 8
type Scrap = letter | line | newline | indented | nothing

// A step of a log that needn't make sense. Its edits may not fit, and its errors may be anywhere.
type Noise =
  | splice(offset: Small, deleted: Small, Scrap)
  | snapshot(Scrap)
  | run(Outcome, line: Small, call: Small?)

table Scrap.text(self) -> Str {
  :letter   => "a"
  :line     => "b\n"
  :newline  => "\n"
  :indented => " a\nc\n b"
  :nothing  => ""
}

test "in any log, each run of an error's life shows it or hides it, until one fixes it" (
  log: List<Noise>,
) {
  var session = Session("a\nb\n\nc\na\n"), runs = 0
  for noise in log {
    match noise {
      :splice(offset, deleted, scrap) =>
        session.record(:edit(Edit { offset, deleted, inserted: scrap.text() }))
      :snapshot(scrap) => {
        session.text += scrap.text()
        session.snapshot()
      }
      :run(outcome, line, call) => {
        var errors = List<Diagnostic>()
        if outcome.failed_in is not none {
          errors.push(Diagnostic { line: line + 1, kind: "Error" })
        }

        for edit error in errors {
          if call is some(above) { error.calls.push(above + 1) }
        }

        session.run(outcome, errors)
        runs += 1
      }
    }
  }

  for error in session.findings().errors {
    var lived = copy error.shown_in
    if error.hidden is some(hidden) { lived.extend(hidden.runs) }
    first = error.shown_in[0]
    end = error.fix?.run else runs + 1
    expect lived.sorted() == List.filled_by(end - first, at => first + at)
  }
}

type Line = Int where 1 <= it <= 3

// A step of a session in which runs often take another branch.
type Turn =
  | crash(Line)
  | misspell(Line)
  | finish(skipped: List<Line>)
  | pass(skipped: List<Line>)
  | tinker
  | leave

fn session_of(turns: [Turn]) -> Session {
  var session = Session("a\nb\nc\n")
  for turn in turns {
    match turn {
      :crash(line) => session.crash(line)
      :misspell(line) => session.syntax_error(line)
      :finish(skipped) => session.run_without(:finished, skipped.map(line => line))
      :pass(skipped) => session.run_without(:passed, skipped.map(line => line))
      :tinker => session.append("#")
      :leave => session.now += 1h
    }
  }

  session
}

test "once a student has passed, an error that never shows again gains nothing" (
  before: List<Turn>,
  skipped: List<Line>,
  after: List<Turn>,
) {
  until_passing = before + [Turn.pass(skipped)]
  later = session_of(until_passing + after).findings().errors
  for index, error in session_of(until_passing).findings().errors {
    if later[index].shown_in == error.shown_in {
      expect later[index].lasted == error.lasted and later[index].breaks == error.breaks
      expect later[index].hidden == error.hidden
    }
  }
}

test "a struggle ends at its fix, or sooner at the first pass after it last showed" (
  turns: List<Turn>,
) {
  session = session_of(turns)
  events = session.events
  runs = List.filled_by(events.size, at => at).filter(at => events[at].action is :run(_))
  for error in session.findings().errors {
    first = error.shown_in[0]
    last = error.shown_in[error.shown_in.size - 1]
    var ended_in: Int? = none
    for number in last + 1..=runs.size {
      has_passed = events[runs[number - 1]].action is :run(run) and run.outcome is :passed
      if has_passed or error.fix?.run == number {
        ended_in = number
        break
      }
    }

    var worked = 0s, breaks = 0
    end = if ended_in is some(number) { runs[number - 1] } else { events.size - 1 }
    for at in runs[first - 1]..end {
      pause = events[at + 1].time - events[at].time
      if pause > 10m { breaks += 1 } else { worked += pause }
    }

    expect error.lasted == worked and error.breaks == breaks
    expect error.bypass?.run == if ended_in == error.fix?.run { none } else { ended_in }

    lived = List.filled_by((ended_in else runs.size + 1) - first, at => first + at)
    hiding = if error.hidden is some(hidden) { hidden.runs } else { [] }
    expect hiding == lived.filter(number => not error.shown_in.has(number))
  }
}
