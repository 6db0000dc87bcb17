// The text in a student's editor, rebuilt from the recorded changes.

pub type Buffer {
  pub readonly units: List<u16>,    // The text is in UTF-16, since that's what an edit counts.
  pub readonly marks: List<Size?>,  // For each unit, the line that `mark_lines` found it on.
  marked_lines: Size = 0,
}
  claim @marks.size == @units.size

pub fn Buffer.new() -> Buffer { Buffer { units: [], marks: [] } }

// Makes an edit, or returns false if it reaches outside the text.
pub fn Buffer.splice(edit self, offset: Int, deleted: Int, inserted: [u16]) -> Bool {
  claim result == (offset >= 0 and deleted >= 0 and offset + deleted <= (old @units).size)
  claim if result {
    @units == (old @units)[..offset] + inserted + (old @units)[offset + deleted..]
  }

  // Every character that stays keeps its mark, and no new one has a mark.
  claim if result {
    @marks[..offset] == (old @marks)[..offset]
      and @marks[offset + inserted.size..] == (old @marks)[offset + deleted..]
      and every at in offset..offset + inserted.size { @marks[at] is none }
  }

  claim if not result { identical(self, old self) }

  if offset < 0 or deleted < 0 or offset > @units.size - deleted { return false }

  @units.replace_range(offset, offset + deleted, copy inserted)
  @marks.replace_range(offset, offset + deleted, unmarked(inserted.size))
  true
}

// Returns whether the text matched the snapshot. Either way, it does afterward.
pub fn Buffer.sync(edit self, snapshot: [u16]) -> Bool {
  claim result == (old @units == snapshot)
  claim @units == snapshot

  if @units == snapshot { return true }

  @units = copy snapshot
  @marks = unmarked(snapshot.size)
  false
}

// Returns the text split at each LF, so text that ends with one has an empty last line.
pub fn Buffer.lines(self) -> List<Text> {
  text = Text.from_utf16(@units)
  text.split('\n').map(line => copy line)
}

// Marks the characters that stand for each line: its visible ones, or a blank line's LF.
pub fn Buffer.mark_lines(edit self) {
  claim @units == old @units

  var line = 0, is_blank = true
  for at, unit in @units {
    is_visible = unit > ' '
    @marks[at] = if is_visible or (unit == '\n' and is_blank) { line } else { none }
    if is_visible { is_blank = false }
    if unit == '\n' {
      line += 1
      is_blank = true
    }
  }

  @marked_lines = line + 1
}

// For each line that was marked, returns the line that now has most of its marked characters, or
// none if they're all gone. Edits never reorder characters, so the answers are in order.
pub fn Buffer.trace_lines(self) -> List<Size?> {
  var traces = List<Size?>.filled(@marked_lines, none), most = List.filled(@marked_lines, 0)
  var line = 0, counting: Size? = none, count = 0
  for at, unit in @units {
    if @marks[at] is some(marked) {
      count = if counting == marked { count + 1 } else { 1 }
      counting = marked
      if count > most[marked] {
        most[marked] = count
        traces[marked] = line
      }
    }

    if unit == '\n' {
      line += 1
      counting = none
    }
  }

  traces
}

fn unmarked(size: Size) -> List<Size?> { List<Size?>.filled(size, none) }

test "offsets count UTF-16 code units" {
  var buffer = Buffer()
  expect not buffer.sync("é😀b\n".to_utf16())
  expect buffer.splice(3, 1, "c\nd".to_utf16())
  expect buffer.lines() == ["é😀c", "d", ""]
  expect not buffer.splice(7, 1, [])
  expect not buffer.splice(Int.max_value(), Int.max_value(), [])
}
