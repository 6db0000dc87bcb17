// Compares the code of two runs just once, however many errors ended between them.
import ./change { Hunk }
import ./life { Life }
import ./replay { Run }

// The key is the positions of the earlier run and the later one.
pub type Comparisons = Map<(Int, Int), Frozen<List<Hunk>>>

// Compares the last run that showed each error with its bypass and its fix.
pub fn for_endings(lives: [Life], runs: [Run]) -> Comparisons {
  claim are_comparisons_of(result, runs)

  var compared = Comparisons()
  for life in lives {
    from = life.last().run
    for end in [life.bypassed_in, life.fixed_in] {
      if end is some(to) and not compared.has((from, to)) {
        compared[(from, to)] = Frozen.of(change.between(runs[from].code, runs[to].code))
      }
    }
  }

  compared
}

pub spec fn are_comparisons_of(compared: Comparisons, runs: [Run]) -> Bool {
  every pair, hunks in compared {
    0 <= pair.0 < runs.size
      and 0 <= pair.1 < runs.size
      and hunks.value == change.between(runs[pair.0].code, runs[pair.1].code)
  }
}
