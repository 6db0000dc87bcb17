import ./events { LineNumber, Outcome }

// A path is the lines of the calls, and then the error's own.
fn error_at(path: [LineNumber]) -> Diagnostic {
  Diagnostic { line: path[path.size - 1], kind: "Error", calls: copy path[..path.size - 1] }
}

fn spot_at(stage: Stage, path: [LineNumber]) -> Spot { Spot.of(stage, error_at(path)) }

fn failure(outcome: Outcome, path: [LineNumber]) -> RunResult {
  RunResult { outcome, errors: [error_at(path)] }
}

test "in one stage, only an error further down shows that a spot was passed" {
  (stage, outcome) = each(
    (Stage.syntax, Outcome.syntax_error),
    (Stage.compile, Outcome.compile_error),
    (Stage.runtime, Outcome.runtime_error),
  )
  line = each(4, 5, 6)
  expect spot_at(stage, [5]).is_passed_by(failure(outcome, [line])) == (line == 6)
}

test "a later stage passes all of an earlier one, and an earlier stage passes none of a later" {
  line = each(4, 5, 6)
  expect spot_at(:syntax, [5]).is_passed_by(failure(:compile_error, [line]))
  expect spot_at(:compile, [5]).is_passed_by(failure(:runtime_error, [line]))
  expect not spot_at(:runtime, [5]).is_passed_by(failure(:syntax_error, [line]))
}

test "a run that's killed has been compiled, but may have got nowhere" {
  expect spot_at(:compile, [5]).is_passed_by(RunResult { outcome: :stopped })
  expect not spot_at(:runtime, [5]).is_passed_by(RunResult { outcome: :stopped })
}

test "a compiler that checked the whole file has passed the lines that it doesn't name" {
  run = RunResult { ..failure(:compile_error, [2]), checked_all: true }
  expect spot_at(:compile, [5]).is_passed_by(run)
  expect not spot_at(:compile, [2]).is_passed_by(run)
}

test "a crash in a function is placed by its call" {
  spot = spot_at(:runtime, [20, 2])
  expect not spot.is_passed_by(failure(:runtime_error, [10]))
  expect not spot.is_passed_by(failure(:runtime_error, [19, 3]))
  expect not spot.is_passed_by(failure(:runtime_error, [20]))
  expect not spot.is_passed_by(failure(:runtime_error, [20, 2, 9]))
  expect not spot.is_passed_by(failure(:runtime_error, [21, 2]))
  expect spot.is_passed_by(failure(:runtime_error, [20, 3]))
  expect spot.is_passed_by(failure(:runtime_error, [21, 1]))
}

test "a run that skipped the line hasn't passed it" {
  run = RunResult { outcome: :passed, skipped: [5] }
  expect not spot_at(:runtime, [5]).is_passed_by(run)
  expect spot_at(:runtime, [6]).is_passed_by(run)
  expect spot_at(:syntax, [5]).is_passed_by(run)
}

test "nor has one that skipped any call to it, even if it crashed further on" {
  ending = each(RunResult { outcome: :passed }, failure(:runtime_error, [30]))
  line = each(9, 20, 21)
  run = RunResult { ..ending, skipped: [line] }
  expect spot_at(:runtime, [20, 9, 2]).is_passed_by(run) == (line == 21)
  expect spot_at(:compile, [20, 9, 2]).is_passed_by(run)
}

test "the gap of a removed line is passed on reaching the line below it" {
  gap = Spot { stage: :runtime, calls: [], place: Place { line: 4, is_removed: true } }
  expect not gap.is_passed_by(failure(:runtime_error, [4]))
  expect gap.is_passed_by(failure(:runtime_error, [5]))
}
