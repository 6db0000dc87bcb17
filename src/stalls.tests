import ./events { Diagnostic }
import ./replay
import ./session { Session }

fn stalls_of(outcomes: [Outcome]) -> List<Stall> {
  var session = Session("a\n")
  for outcome in outcomes {
    error = Diagnostic { line: 1, kind: "Error" }
    session.run(outcome, if outcome.failed_in is none { [] } else { [error] })
  }

  find(replay.replay(session.events).runs)
}

test "errors and passes begin no stall" {
  expect stalls_of([:syntax_error, :compile_error, :runtime_error, :passed]) == []
}

test "a run that finishes fixes a stopped stall, and begins one of its own" {
  expect stalls_of([:stopped, :stopped, :finished, :passed]) == [
    Stall { outcome: :stopped, shown_in: [0, 1], fixed_in: 2 },
    Stall { outcome: :finished, shown_in: [2], fixed_in: 3 },
  ]
}

test "an error neither ends nor splits a stall" {
  outcome = each(Outcome.stopped, :finished)
  error = each(Outcome.syntax_error, :compile_error, :runtime_error)
  expect stalls_of([outcome, error, outcome, error])
    == [Stall { outcome, shown_in: [0, 2], fixed_in: none }]
}

test "a finished stall stays open as stopped ones come and go, and one pass fixes both" {
  expect stalls_of([:finished, :stopped, :finished, :stopped, :passed]) == [
    Stall { outcome: :finished, shown_in: [0, 2], fixed_in: 4 },
    Stall { outcome: :stopped, shown_in: [1], fixed_in: 2 },
    Stall { outcome: :stopped, shown_in: [3], fixed_in: 4 },
  ]
}

test "a stall can begin after a pass" {
  outcome = each(Outcome.stopped, :finished)
  expect stalls_of([outcome, :passed, outcome]) == [
    Stall { outcome, shown_in: [0], fixed_in: 1 },
    Stall { outcome, shown_in: [2], fixed_in: none },
  ]
}
