// Checks --time against a slow model, which goes a pause at a time, on generated classes.
import ./breakdown { Row }
import ./events { Diagnostic, Event, Outcome }
import ./findings { Findings, TimeSpent }
import ./replay
import ./report
import ./session { Session }

type Line = Int where 1 <= it <= 2
type Kind = typo | mismatch
type Message = this | that
data Mistake { line: Line, kind: Kind, message: Message }

table Wait   | length: Duration {
  at_once    | 0s
  an_instant | 700ms
  briefly    | 1m
  too_long   | 11m
}

type Deed =
  | crash(Mistake)
  | miscompile(Mistake, Mistake)
  | stop
  | finish
  | pass(skipped: Line?)
  | tinker
  | snapshot
  | lose_an_edit
  | work_elsewhere

data Step { wait: Wait, deed: Deed }
type Steps = List<Step> where it.size <= 30

// No line is ever moved, so an error keeps the number of its line.
type Work { session: Session = Session("a\nb\n"), elsewhere: List<Moment> = [] }

fn Mistake.reported(self) -> Diagnostic {
  Diagnostic { line: @line, kind: @kind.name, message: @message.name }
}

fn work_of(steps: [Step]) -> Work {
  var work = Work {}, now = Moment.epoch()
  for step in steps {
    now += step.wait.length
    edit session = work.session
    session.now = now
    match step.deed {
      :crash(mistake) => session.run(:runtime_error, [mistake.reported()])
      :miscompile(one, other) => session.run(:compile_error, [one.reported(), other.reported()])
      :stop => session.run(:stopped)
      :finish => session.run(:finished)
      :pass(skipped) => session.run_without(:passed, if skipped is some(at) { [at] } else { [] })
      :tinker => session.insert_before("\nb", "#")
      :snapshot => session.snapshot()
      :lose_an_edit => {
        session.text += "#"
        session.snapshot()
      }
      :work_elsewhere => work.elsewhere.push(now)
    }
  }

  work
}

fn Work.findings(self, student: Str = "ann", with_time: Bool = true) -> Findings {
  @session.findings(student, with_time, @elsewhere)
}

fn time_of(found: Findings) -> TimeSpent { found.time else panic("it was asked for") }

fn is_untouched(events: [Event], from: Int, to: Int) -> Bool {
  replay.replay(events).unreliable.all(stretch => stretch.last < from or stretch.first > to)
}

// `run` is the number of the last run at or before its start, or 0. `first` is that run's first
// error.
data ModelPause {
  run: Int,
  label: Text,
  first: Diagnostic?,
  worked: Duration,
  is_break: Bool,
  is_reliable: Bool,
}

fn Work.pauses(self) -> List<ModelPause> {
  events = @session.events
  active = List.filled_by(events.size, at => at).filter(at => events[at].action is not :snapshot(_))
  var pauses = List<ModelPause>()
  for next in 1..active.size {
    (from, to) = (active[next - 1], active[next])
    runs = events[..from + 1].filter_map(event => {
      if event.action is :run(run) { some(copy run) } else { none }
    })

    first = runs.last().map(run => run.errors.first()) else none
    label: Str = match runs.last()?.outcome {
      none => "Before the first run"
      some(:stopped) => "Stopped before it ended"
      some(:finished) => "Ended, but didn't pass"
      some(:passed) => "After passing"
      else => first?.kind else panic("the run has errors")
    }

    length = events[to].time - events[from].time
    is_break = length > 10m or @elsewhere.any(time => events[from].time < time < events[to].time)
    pauses.push(ModelPause {
      run: runs.size,
      label,
      first,
      worked: if is_break { 0s } else { length },
      is_break,
      is_reliable: is_untouched(events, from, to),
    })
  }

  pauses
}

fn total(pauses: [ModelPause]) -> Duration { 1us * pauses.sum(pause => pause.worked.micros()) }

test "every second is counted once, and no error gets more than it lasted" (steps: Steps) {
  work = work_of(steps)
  found = work.findings()
  time = time_of(found)
  parts = [time.before_first_run, time.after_passing]
    + time.errors.map(error => error.spent)
    + time.stalls.map(stall => stall.spent)
  expect parts.sum(part => part.micros()) == time.worked.micros()
  expect time.worked == total(work.pauses())
  expect time.errors.size == found.errors.size
  for at, own in time.errors { expect 0s <= own.spent <= found.errors[at].lasted }
}

test "an error gets the pauses after the runs that list it first" (steps: Steps) {
  work = work_of(steps)
  found = work.findings()
  time = time_of(found)
  pauses = work.pauses()
  expect time.before_first_run == total(pauses.filter(pause => pause.run == 0))
  expect time.after_passing == total(pauses.filter(pause => pause.label == "After passing"))

  for at, error in found.errors {
    own = pauses.filter(pause => {
      error.shown_in.has(pause.run)
        and pause.first?.kind == error.kind
        and pause.first?.line == error.first_seen.line
    })

    timed = time.errors[at]
    expect timed.spent == total(own) and timed.breaks == own.count(pause => pause.is_break)

    on_first = total(own.filter(pause => pause.first?.message == error.first_seen.message))
    expect (timed.costliest == error.first_seen) == (on_first >= total(own) - on_first)
    expect (timed.costliest.message == error.first_seen.message)
      == (timed.costliest == error.first_seen)
  }
}

data ModelStall { outcome: Outcome, shown_in: List<Int>, fix: Int? = none }

fn model_stalls(outcomes: [Outcome]) -> List<ModelStall> {
  var all = List<ModelStall>()
  for at, outcome in outcomes {
    var is_shown = false
    for edit stall in all {
      if stall.fix is not none { continue }

      if stall.outcome == outcome {
        stall.shown_in.push(at + 1)
        is_shown = true
      }

      if outcome is :passed or (outcome is :finished and stall.outcome is :stopped) {
        stall.fix = at + 1
      }
    }

    if outcome is :stopped | :finished and not is_shown {
      all.push(ModelStall { outcome, shown_in: [at + 1] })
    }
  }

  all
}

test "each stall has the runs, time, change and mark that the model gives it" (steps: Steps) {
  work = work_of(steps)
  events = work.session.events
  runs = replay.replay(events).runs
  stalls = time_of(work.findings()).stalls
  expect model_stalls(runs.map(run => run.result.outcome)) == stalls.map(stall => ModelStall {
    outcome: stall.outcome,
    shown_in: stall.shown_in,
    fix: stall.fix?.run,
  })

  pauses = work.pauses()
  for stall in stalls {
    own = pauses.filter(pause => stall.shown_in.has(pause.run))
    expect stall.spent == total(own) and stall.breaks == own.count(pause => pause.is_break)

    end = stall.fix.map(fix => runs[fix.run - 1].event) else events.size - 1
    expect stall.is_reliable == is_untouched(events, runs[stall.shown_in[0] - 1].event, end)

    if stall.fix is some(fix) {
      before = runs[stall.shown_in[stall.shown_in.size - 1] - 1].code
      after = runs[fix.run - 1].code
      changed = [0, 1, 2].filter(line => before[line] != after[line])
      hunks = fix.change.as_shown()
      expect hunks.flat_map(hunk => hunk.removed) == changed.map(line => copy before[line])
      expect hunks.flat_map(hunk => hunk.added) == changed.map(line => copy after[line])
    }
  }
}

test "each row has all of a class's pauses with its label" (ann: Steps, bo: Steps) {
  works = [work_of(ann), work_of(bo)]
  by_student = works.map(work => work.pauses())
  pauses = by_student[0] + by_student[1]
  var expected = List<Row>()
  for label in Set.of(pauses.map(pause => copy pause.label)) {
    own = pauses.filter(pause => pause.label == label)
    if total(own) == 0s { continue }

    expected.push(Row {
      label,
      spent: total(own),
      students: by_student.count(all => all.any(one => one.label == label and one.worked > 0s)),
      is_reliable: own.all(pause => pause.is_reliable),
    })
  }

  expected.sort_with((a, b) => a.spent > b.spent or (a.spent == b.spent and a.label < b.label))
  group = [works[0].findings("ann"), works[1].findings("bo")]
  expect breakdown.rows(group.filter_map(found => found.timed())) == expected
}

test "the report lists each obstacle that took time, with its mark" (steps: Steps) {
  found = work_of(steps).findings()
  time = time_of(found)
  var marks = time.stalls.filter(stall => stall.spent > 0s).map(stall => not stall.is_reliable)
  for at, error in found.errors {
    if time.errors[at].spent > 0s { marks.push(not error.is_reliable) }
  }

  page = report.as_text([found], top: 100)
  entries = own_sections(page).lines().filter(line => line.starts_with("  ann: "))
  expect entries.map(line => line.ends_with("[unreliable]")).sorted() == marks.sorted()
}

const later_headings: [Str] = [
  "\nWhere students gave up\n",
  "\nStill working when the log ends\n",
  "\nReturns to code that was already tried\n",
  "\nUnreliable stretches\n",
]

// The part of an exercise's report that --time may change.
fn own_sections(page: Str) -> Str {
  end = later_headings.filter_map(heading => page.find_bytes(heading)).min() else page.size
  page[page.find_or_end('\n') + 1..end]
}

test "--time changes nothing else that's found or reported" (steps: Steps) {
  work = work_of(steps)
  timed = work.findings()
  plain = work.findings(with_time: false)
  expect plain == Findings { ..timed, time: none }

  timed_page = report.as_text([timed], top: 5)
  plain_page = report.as_text([plain], top: 5)
  expect plain_page.replace(own_sections(plain_page), own_sections(timed_page)) == timed_page
}
