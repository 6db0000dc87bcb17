// The difference between two versions of the code.
import diff

// Neighboring lines that were replaced. Each side's first line is numbered from 1 in its version.
pub data Hunk { old_line: Int, removed: List<Text> = [], new_line: Int, added: List<Text> = [] }

// Returns the hunks from top to bottom.
pub fn between(before: [Text], after: [Text]) -> List<Hunk> {
  var hunks = List<Hunk>(), hunk = Hunk { old_line: 1, new_line: 1 }
  for item in diff.items(before, after) {
    match item {
      :removed(line) => hunk.removed.push(before[line])
      :added(line) => hunk.added.push(after[line])
      :same(old_index, new_index) => {
        ended = replace(edit hunk, Hunk { old_line: old_index + 2, new_line: new_index + 2 })
        if not ended.is_empty() { hunks.push(ended) }
      }
    }
  }

  if not hunk.is_empty() { hunks.push(hunk) }
  hunks
}

fn Hunk.is_empty(self) -> Bool { @removed.is_empty() and @added.is_empty() }

// Whether it changed or removed this line of the old version.
fn Hunk.touches(self, line: Int) -> Bool { @old_line <= line < @old_line + @removed.size }

// The change that ended an error or a stall. One paste can end thousands of errors, so they share
// its hunks, and each only puts them in its own order when it's printed.
pub data Change {
  hunks: Frozen<List<Hunk>>,    // From top to bottom.
  error_line: Int? = none,      // In the old version. A stall has none.
  new_error_line: Int? = none,  // In the new version, unless it was removed.
}

// A hunk on the error's own line comes first.
pub fn Change.as_shown(self) -> List<Hunk> {
  claim is_permutation(result, @hunks.value)

  @hunks.value.sorted_by(hunk => not (@error_line is some(line) and hunk.touches(line)))
}

// A line that a change removed or added.
pub data ChangedLine { line: Int, is_added: Bool, text: Text }

pub data Excerpt { lines: List<ChangedLine>, left_out: Int }

// Returns the first lines of the hunks as they're shown. If that leaves any out, the error's own
// line goes ahead of the rest, as it was and as it became, since it may be far down its hunk.
pub fn Change.excerpt(self, max_lines: Size) -> Excerpt {
  var lines = List<ChangedLine>()
  for hunk in take @as_shown() {
    for at, text in take hunk.removed {
      lines.push(ChangedLine { line: hunk.old_line + at, is_added: false, text })
    }

    for at, text in take hunk.added {
      lines.push(ChangedLine { line: hunk.new_line + at, is_added: true, text })
    }
  }

  left_out = max(lines.size - max_lines, 0)
  if left_out > 0 { lines.sort_by(changed => not @is_error_line(changed)) }
  lines.truncate(max_lines)
  Excerpt { lines, left_out }
}

fn Change.is_error_line(self, changed: ChangedLine) -> Bool {
  changed.line == if changed.is_added { @new_error_line } else { @error_line }
}

pub Change is StandIn {
  fn stand_in(self) -> List<Hunk> { @as_shown() }
  fn from_stand_in(take hunks: List<Hunk>) -> Change? { Change { hunks: Frozen.of(hunks) } }
}
