// The difference between two versions of the code.
import diff

// Neighboring lines that were replaced. Each side's first line is numbered from 1 in its version.
pub data Hunk { old_line: Int, removed: List<Text> = [], new_line: Int, added: List<Text> = [] }

// Returns the hunks from top to bottom.
pub fn between(before: [Text], after: [Text]) -> List<Hunk> {
  var hunks = List<Hunk>(), hunk = Hunk { old_line: 1, new_line: 1 }
  for item in diff.items(before, after) {
    match item {
      :removed(line) => hunk.removed.push(before[line])
      :added(line) => hunk.added.push(after[line])
      :same(old_index, new_index) => {
        ended = replace(edit hunk, Hunk { old_line: old_index + 2, new_line: new_index + 2 })
        if not ended.is_empty() { hunks.push(ended) }
      }
    }
  }

  if not hunk.is_empty() { hunks.push(hunk) }
  hunks
}

fn Hunk.is_empty(self) -> Bool { @removed.is_empty() and @added.is_empty() }

// Whether it changed or removed this line of the old version.
fn Hunk.touches(self, line: Int) -> Bool { @old_line <= line < @old_line + @removed.size }

// The change that ended an error or a stall. One paste can end thousands of errors, so they share
// its hunks, and each only puts them in its own order when it's printed.
pub data Change {
  hunks: Frozen<List<Hunk>>,  // From top to bottom.
  error_line: Int? = none,    // In the old version.
}

// A hunk on the error's own line comes first.
pub fn Change.as_shown(self) -> List<Hunk> {
  claim is_permutation(result, @hunks.value)

  @hunks.value.sorted_by(hunk => not (@error_line is some(line) and hunk.touches(line)))
}

pub Change is StandIn {
  fn stand_in(self) -> List<Hunk> { @as_shown() }
  fn from_stand_in(take hunks: List<Hunk>) -> Change? { Change { hunks: Frozen.of(hunks) } }
}
