// Finds where a student was held up with no error to show for it: their program kept being stopped,
// or kept ending without passing. Runs are named by their position among the attempt's runs.
import ./events { Outcome }
import ./replay { Run }

pub data Stall { outcome: Outcome, shown_in: List<Int>, fixed_in: Int? }

// Returns the stalls in the order that they began.
pub fn find(runs: [Run]) -> List<Stall> {
  claim every stall in result { is_stall_of(stall, runs) }

  // No run that was stopped or didn't pass is left out,
  claim every index, run in runs {
    if run.result.outcome is :stopped | :finished {
      any stall in result { stall.shown_in.has(index) }
    }
  }

  // and none begins a stall while one of its outcome is open.
  claim every stall in result {
    every other in result {
      stall == other
        or stall.outcome != other.outcome
        or is_fixed_before(stall, other)
        or is_fixed_before(other, stall)
    }
  }

  stalls = with_outcome(:stopped, runs) + with_outcome(:finished, runs)
  stalls.sorted_by(stall => stall.shown_in[0])
}

// Stalls of one outcome follow one another, whatever those of the other do.
fn with_outcome(outcome: Outcome, runs: [Run]) -> List<Stall> {
  proved require outcome is :stopped | :finished
  claim every stall in result { stall.outcome == outcome and is_stall_of(stall, runs) }
  claim every index, run in runs {
    if run.result.outcome == outcome {
      any stall in result { stall.shown_in.has(index) }
    }
  }

  claim every later in 0..result.size {
    every earlier in 0..later { is_fixed_before(result[earlier], result[later]) }
  }

  var stalls = List<Stall>(), shown_in = List<Int>()
  for index, run in runs {
    invariant every stall in stalls {
      stall.outcome == outcome
        and is_stall_of(stall, runs)
        and stall.fixed_in is some(fix)
        and fix < (shown_in.first() else index)
    }

    invariant shown_in.is_empty() or is_open_until(outcome, shown_in, runs, index)

    if run.result.outcome == outcome {
      shown_in.push(index)
    } else if run.result.outcome is :finished | :passed and not shown_in.is_empty() {
      stalls.push(Stall { outcome, shown_in: shown_in.take(), fixed_in: index })
    }
  }

  if not shown_in.is_empty() { stalls.push(Stall { outcome, shown_in, fixed_in: none }) }
  stalls
}

// The stall has all the runs of its outcome up to its fix, which is the first run that can fix it.
pub spec fn is_stall_of(stall: Stall, runs: [Run]) -> Bool {
  stall.outcome is :stopped | :finished
    and is_open_until(stall.outcome, stall.shown_in, runs, stall.fixed_in else runs.size)
    and (stall.fixed_in is not some(fix)
      or (fix < runs.size and fixes(runs[fix].result.outcome, stall.outcome)))
}

spec fn is_open_until(outcome: Outcome, shown_in: [Int], runs: [Run], end: Int) -> Bool {
  first = shown_in.first() else return false
  0 <= first < end <= runs.size
    and (every run in shown_in {
      first <= run <= shown_in[shown_in.size - 1]
        and run < end
        and runs[run].result.outcome == outcome
    })
    and every run in first..end {
      not fixes(runs[run].result.outcome, outcome)
        and (runs[run].result.outcome != outcome or shown_in.has(run))
    }
}

spec fn fixes(run: Outcome, stall: Outcome) -> Bool {
  run is :passed or (run is :finished and stall is :stopped)
}

spec fn is_fixed_before(stall: Stall, next: Stall) -> Bool {
  stall.fixed_in is some(fix) and next.shown_in.first() is some(first) and fix < first
}
