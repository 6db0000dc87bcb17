// Checks the findings against what a student really had, when the recorder may lose edits.
import ./findings { Ending, Findings }
import ./report
import ./session { Session }

type Line = Int where 1 <= it <= 3
type Digit = Int where 0 <= it <= 2

type Step =
  | rewrite(Line, Digit)
  | crash(Line, call: Line?)
  | misspell(Line)
  | finish(skipped: Line?)
  | pass(skipped: Line)
  | snapshot
  | lose_an_edit

type Steps = List<Step> where it.size <= 40

// A period is the time from one snapshot to the next.
data TrueRun { code: List<Text>, period: Int }

type Recording {
  session: Session = Session("a0\nb0\nc0\n"),
  runs: List<TrueRun> = [],
  has_lost: List<Bool> = [false],  // For each period.
  last_active: Int = 0,            // The period of the latest edit or run that was recorded.
}

fn Recording.take_step(edit self, step: Step) {
  period = @has_lost.size - 1
  match step {
    :rewrite(line, digit) => @session.splice(3 * line - 2, 1, "{digit}")
    :crash(line, call) => @session.crash(line, calls: if call is some(from) { [from] } else { [] })
    :misspell(line) => @session.syntax_error(line)
    :finish(skipped) =>
      @session.run_without(:finished, if skipped is some(line) { [line] } else { [] })
    :pass(skipped) => @session.run_without(:passed, [skipped])
    :snapshot => {
      @session.snapshot()
      @has_lost.push(false)
      return
    }
    :lose_an_edit => {
      @session.text += "#"
      @has_lost[period] = true
      return
    }
  }

  @last_active = period
  if step is not :rewrite(_, _) {
    @runs.push(TrueRun { code: @session.text.split('\n').map(line => copy line), period })
  }
}

fn record(steps: [Step]) -> (Recording, Findings) {
  var recording = Recording {}
  for step in steps { recording.take_step(step) }
  recording.session.snapshot()
  found = recording.session.findings()
  (recording, found)
}

fn Recording.period_of(self, run: Int) -> Int { @runs[run - 1].period }

fn Recording.is_whole(self, first: Int, last: Int) -> Bool {
  not @has_lost[first..last + 1].has(true)
}

test "just the findings that rest on a period with a lost edit are marked" (steps: Steps) {
  (recording, found) = record(steps)
  expect found.unreliable.size == recording.has_lost.count(has_lost => has_lost)

  for error in found.errors {
    var first = error.shown_in[0]
    if error.hidden_before is some(hidden) { first = min(first, hidden.runs[0]) }
    if error.repeats is some(number) { first = min(first, found.errors[number - 1].shown_in[0]) }
    for other in found.errors {
      is_alike = other.stage == error.stage and other.kind == error.kind
      was_fixed = other.fix is some(fix) and fix.run < error.shown_in[0]
      if is_alike and not was_fixed { first = min(first, other.shown_in[0]) }
    }

    end = error.fix.map(fix => recording.period_of(fix.run)) else recording.has_lost.size - 1
    expect error.is_reliable == recording.is_whole(recording.period_of(first), end)
  }

  for retry in found.returns {
    from = recording.period_of(retry.first_tried_in)
    expect retry.is_reliable == recording.is_whole(from, recording.period_of(retry.run))
  }

  if found.left_off is some(point) {
    from = recording.runs.last()?.period else 0
    expect point.is_reliable == recording.is_whole(from, recording.last_active)
  }
}

test "the report shows each mark, on its finding" (steps: Steps) {
  (_, found) = record(steps)
  lines = report.as_text([found], top: 100).lines()
  marks = lines.filter(line => line.contains("[unreliable]"))
  stuck_on = found.left_off?.stuck_on.map(number => found.errors[number - 1].is_reliable)
  returns = marks.count(line => line.contains("has the code of"))
  stops = marks.count(line => line.contains("ann: at "))
  stucks = marks.count(line => line.contains("Stuck for"))
  expect returns == found.returns.count(retry => not retry.is_reliable)
  expect stops == if found.left_off?.is_reliable == false { 1 } else { 0 }
  expect stucks == if stuck_on == false { 1 } else { 0 }
  expect marks.size - returns - stops - stucks == found.errors.count(error => not error.is_reliable)
  expect lines.count(line => line.contains("match the snapshot")) == found.unreliable.size
}

// Lists a change's lines as "1 - a0" and "1 + a1".
fn rows_of(ending: Ending) -> List<Text> {
  var rows = List<Text>()
  for hunk in ending.change.as_shown() {
    for at, text in hunk.removed { rows.push("{hunk.old_line + at} - {text}") }
    for at, text in hunk.added { rows.push("{hunk.new_line + at} + {text}") }
  }

  rows.sorted()
}

test "a reliable fix or bypass shows just what the student changed since the error last showed" (
  steps: Steps,
) {
  (recording, found) = record(steps)
  for error in found.errors.filter(error => error.is_reliable) {
    before = recording.runs[error.shown_in[error.shown_in.size - 1] - 1].code
    for ending in [error.fix, error.bypass].filter_map(end => end) {
      var expected = List<Text>()
      for at, text in recording.runs[ending.run - 1].code {
        if text != before[at] {
          expected.extend(["{at + 1} - {before[at]}", "{at + 1} + {text}"])
        }
      }

      expect rows_of(ending) == expected.sorted()
    }
  }
}
