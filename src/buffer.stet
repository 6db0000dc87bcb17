// The text in a student's editor, rebuilt from the recorded changes.

// The text is kept in UTF-16 code units, since that's what an edit counts.
pub type Buffer { pub readonly units: List<u16> }

pub fn Buffer.new() -> Buffer { Buffer { units: [] } }

// Makes an edit, or returns false if it reaches outside the text.
pub fn Buffer.splice(edit self, offset: Int, deleted: Int, inserted: [u16]) -> Bool {
  claim result == (offset >= 0 and deleted >= 0 and offset + deleted <= (old @units).size)
  claim if result {
    @units == (old @units)[..offset] + inserted + (old @units)[offset + deleted..]
  }

  claim if not result { identical(self, old self) }

  if offset < 0 or deleted < 0 or offset > @units.size - deleted { return false }

  @units.replace_range(offset, offset + deleted, copy inserted)
  true
}

// Returns whether the text matched the snapshot. Either way, it does afterward.
pub fn Buffer.sync(edit self, snapshot: [u16]) -> Bool {
  claim result == (old @units == snapshot)
  claim @units == snapshot

  if @units == snapshot { return true }

  @units = copy snapshot
  false
}

// Returns the text split at each LF, so text that ends with one has an empty last line.
pub fn Buffer.lines(self) -> List<Text> {
  text = Text.from_utf16(@units)
  text.split('\n').map(line => copy line)
}

test "offsets count UTF-16 code units" {
  var buffer = Buffer()
  expect not buffer.sync("é😀b\n".to_utf16())
  expect buffer.splice(3, 1, "c\nd".to_utf16())
  expect buffer.lines() == ["é😀c", "d", ""]
  expect not buffer.splice(7, 1, [])
  expect not buffer.splice(Int.max_value(), Int.max_value(), [])
}
