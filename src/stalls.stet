// Finds where a student was held up with no error to show for it: their program kept being stopped,
// or kept ending without passing. Runs are named by their position among the attempt's runs.
import ./events { Outcome }
import ./replay { Run }

pub data Stall { outcome: Outcome, shown_in: List<Int>, fixed_in: Int? }

// Returns the stalls in the order that they began.
pub fn find(runs: [Run]) -> List<Stall> {
  stalls = with_outcome(:stopped, runs) + with_outcome(:finished, runs)
  stalls.sorted_by(stall => stall.shown_in[0])
}

// Stalls of one outcome follow one another, whatever those of the other do.
fn with_outcome(outcome: Outcome, runs: [Run]) -> List<Stall> {
  var stalls = List<Stall>(), shown_in = List<Int>()
  for index, run in runs {
    if run.result.outcome == outcome {
      shown_in.push(index)
    } else if run.result.outcome is :finished | :passed and not shown_in.is_empty() {
      stalls.push(Stall { outcome, shown_in: shown_in.take(), fixed_in: index })
    }
  }

  if not shown_in.is_empty() { stalls.push(Stall { outcome, shown_in, fixed_in: none }) }
  stalls
}
