// What's proved of each error's whole life, in terms of the runs alone. None of this is built.
import ./events { Diagnostic, RunResult, Stage }
import ./life { Life }
import ./replay { Run }
import ./spot { Spot, gets_past, is_at, moved_spot, reported_spot }

// Whether what's said of the error since it last showed is right for the first `done` runs.
pub spec fn is_true_to(life: Life, runs: [Run], done: Int) -> Bool {
  last = life.last().run
  end = life.fixed_in else done
  0 <= last < end <= done <= runs.size
    and was_last_shown_by(life, runs[last].result)
    and (life.fixed_in is none
      or (end < done and gets_past(runs[end].result, spot_in(life, runs, end))))
    and (every run in last + 1..end { only_hid(life, runs, run) })
    and is_first_pass(life.bypassed_in, runs, last + 1, end)
}

// The run neither got past the error, nor reported its kind on the line where the edits had put it.
spec fn only_hid(life: Life, runs: [Run], run: Int) -> Bool {
  0 <= run < runs.size
    and not gets_past(runs[run].result, spot_in(life, runs, run))
    and not is_reported_at(spot_in(life, runs, run), life.kind, runs[run].result)
}

// `pass` is the first run in `from..to` that passed the exercise, if there is one.
spec fn is_first_pass(pass: Int?, runs: [Run], from: Int, to: Int) -> Bool {
  0 <= from
    and to <= runs.size
    and (pass is none
      or (pass is some(run) and from <= run < to and runs[run].result.outcome is :passed))
    and every run in from..(pass else to) { runs[run].result.outcome is not :passed }
}

// Where the error is in the code of this run, going by the line maps since it last showed.
pub spec fn spot_in(life: Life, runs: [Run], run: Int) -> Spot {
  last = life.last().run
  reports: [Diagnostic] = if 0 <= last < runs.size { runs[last].result.errors } else { [] }
  followed(reported_spot(life.spot.stage, life.last_report, reports), runs, last, run)
}

spec fn followed(spot: Spot, runs: [Run], from: Int, to: Int) -> Spot {
  claim result.stage == spot.stage

  if to <= from or to < 0 or to >= runs.size { return spot }
  moved_spot(followed(spot, runs, from, to - 1), runs[to].line_map)
}

pub spec fn is_reported_at(spot: Spot, kind: Text, run: RunResult) -> Bool {
  run.outcome.failed_in == spot.stage
    and any error in run.errors { error.kind == kind and is_at(spot.place, error.line) }
}

spec fn was_last_shown_by(life: Life, run: RunResult) -> Bool {
  run.outcome.failed_in == life.spot.stage
    and run.errors.has(life.last_report)
    and life.last_report.kind == life.kind
    and life.last_report.line == life.last().line
}

// The run with this position has just been recorded as showing the error.
pub spec fn is_just_shown(life: Life, run: RunResult, position: Int) -> Bool {
  life.last().run == position
    and was_last_shown_by(life, run)
    and life.spot == reported_spot(life.spot.stage, life.last_report, run.errors)
    and life.fixed_in is none
    and life.bypassed_in is none
}

// Whether the runs that showed or hid each error lie within its life, as far as the run `next`.
pub spec fn are_in_order(lives: [Life], next: Int) -> Bool {
  every life in lives {
    first = life.first().run
    (every run in life.past.hidden_in { run < first })
      and (every sighting in life.sightings {
        0 <= first <= sighting.run <= life.last().run <= next
      })
      and every run in life.hidden_in { first < run < next and run < (life.fixed_in else next) }
  }
}

// The rest is about recording one run's errors. `before` is the errors as they were until then.
pub spec fn is_recording(before: [Life], after: [Life], run: RunResult, position: Int) -> Bool {
  before.size <= after.size
    and (every at, was in before {
      identical(after[at], was)
        or (goes_on(was, after[at]) and is_just_shown(after[at], run, position))
    })
    and every at in before.size..after.size { is_just_shown(after[at], run, position) }
}

pub spec fn shows_again(
  before: [Life],
  after: [Life],
  stage: Stage,
  errors: [Diagnostic],
  position: Int,
) -> Bool {
  before.size <= after.size and every at, was in before {
    every error in errors {
      if is_open_at(was, stage, error) {
        after[at].last().run == position and after[at].spot.place == was.spot.place
      }
    }
  }
}

pub spec fn is_new(life: Life, before: [Life]) -> Bool {
  every was in before { not is_open_at(was, life.spot.stage, life.last_report) }
}

pub spec fn is_open_at(life: Life, stage: Stage, error: Diagnostic) -> Bool {
  life.fixed_in is none
    and life.spot.stage == stage
    and life.kind == error.kind
    and is_at(life.spot.place, error.line)
}

pub spec fn shows(life: Life, error: Diagnostic, position: Int) -> Bool {
  life.last().run == position and life.kind == error.kind and life.last().line == error.line
}

pub spec fn is_shown_by(
  life: Life,
  stage: Stage,
  error: Diagnostic,
  reports: [Diagnostic],
  position: Int,
) -> Bool {
  shows(life, error, position)
    and life.last_report == error
    and life.spot == reported_spot(stage, error, reports)
    and life.fixed_in is none
    and life.bypassed_in is none
}

pub spec fn is_shown_as(
  was: Life,
  life: Life,
  stage: Stage,
  error: Diagnostic,
  reports: [Diagnostic],
  position: Int,
) -> Bool {
  was.last().run != position
    and goes_on(was, life)
    and is_shown_by(life, stage, error, reports, position)
}

// It's the same open error, with all its sightings.
spec fn goes_on(was: Life, life: Life) -> Bool {
  was.fixed_in is none
    and life.kind == was.kind
    and life.spot.stage == was.spot.stage
    and was.sightings.is_prefix_of(life.sightings)
}
