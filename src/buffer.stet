// The text in a student's editor, rebuilt from the recorded changes.
import ./span { Span, is_visible }

pub type Buffer {
  pub readonly units: List<u16>,    // The text is in UTF-16, since that's what an edit counts.
  pub readonly marks: List<Size?>,  // For each unit, the line that it was on when it was marked.
  marked_lines: Size = 0,           // The lines of the last run, and then any pasted since.
}
  claim @marks.size == @units.size

pub fn Buffer.new() -> Buffer { Buffer { units: [], marks: [] } }

// Returns the range that an edit names, or none if it reaches outside the text.
pub fn Buffer.span_at(self, offset: Int, size: Int) -> Span? {
  claim (result is not none) == (offset >= 0 and size >= 0 and offset + size <= @units.size)
  claim if result is some(span) { span.from == offset and span.to == offset + size }

  if offset < 0 or size < 0 or offset > @units.size - size { return none }

  Span { from: offset, to: offset + size }
}

pub fn Buffer.splice(edit self, removed: Span, inserted: [u16]) {
  require removed.from <= removed.to <= @units.size
  spec offset = removed.from
  spec end = removed.to
  claim @units == (old @units)[..offset] + inserted + (old @units)[end..]

  // Every character that stays keeps its mark.
  claim @marks[..offset] == (old @marks)[..offset]
    and @marks[offset + inserted.size..] == (old @marks)[end..]

  // No new one has a mark, unless just spaces and tabs have changed. Then the rest keep theirs.
  claim if solid((old @units)[offset..end]) == solid(inserted) {
    solid_marks(inserted, @marks[offset..offset + inserted.size])
      == solid_marks((old @units)[offset..end], (old @marks)[offset..end])
  } else {
    every at in offset..offset + inserted.size { @marks[at] is none }
  }

  Span { from, to } = removed
  kept = if from < to { respaced(@units[from..to], @marks[from..to], inserted) } else { none }
  marks = kept else unmarked(inserted.size)
  @units.replace_range(from, to, copy inserted)
  @marks.replace_range(from, to, marks)
}

// An editor may indent a block by replacing it. If `after` differs from `before` only in its spaces
// and tabs, returns the marks for `after`.
fn respaced(before: [u16], marks: [Size?], after: [u16]) -> List<Size?>? {
  require marks.size == before.size
  claim (result is not none) == (solid(before) == solid(after))
  claim if result is some(kept) {
    kept.size == after.size and solid_marks(after, kept) == solid_marks(before, marks)
  }

  solid_before = before.filter(unit => not is_space_or_tab(unit))
  if solid_before != after.filter(unit => not is_space_or_tab(unit)) { return none }

  var waiting = List<Size?>()
  for at, unit in before {
    invariant waiting == solid_marks(before[..at], marks[..at])

    if not is_space_or_tab(unit) { waiting.push(marks[at]) }
  }

  var kept = List<Size?>(), next = 0
  for at, unit in after {
    invariant kept.size == at and next <= waiting.size and next == solid(after[..at]).size
    invariant solid_marks(after[..at], kept) == waiting[..next]

    if is_space_or_tab(unit) {
      kept.push(none)
    } else {
      kept.push(waiting[next])
      next += 1
    }
  }

  kept
}

fn is_space_or_tab(unit: u16) -> Bool { unit == ' ' or unit == '\t' }

// The text without its spaces and tabs.
spec fn solid(units: [u16]) -> [u16] { units.filter(unit => unit != ' ' and unit != '\t') }

// The marks of what's left.
spec fn solid_marks(units: [u16], marks: [Size?]) -> [Size?] {
  claim if marks.size == units.size { result.size == solid(units).size }

  unit = units.last() else return []
  mark = marks.last() else return []
  earlier = solid_marks(units[..units.size - 1], marks[..marks.size - 1])
  if unit == ' ' or unit == '\t' { earlier } else { earlier + [mark] }
}

// Returns whether the text matched the snapshot. Either way, it does afterward.
pub fn Buffer.sync(edit self, snapshot: [u16]) -> Bool {
  claim result == (old @units == snapshot)
  claim @units == snapshot

  if @units == snapshot { return true }

  @units = copy snapshot
  @marks = unmarked(snapshot.size)
  false
}

// Returns the text split at each LF, so text that ends with one has an empty last line.
pub fn Buffer.lines(self) -> List<Text> {
  claim are_lines_of(result, @units)

  text = Text.from_utf16(@units)
  text.split('\n').map(line => copy line)
}

// Marks the characters that stand for each line: its visible ones, or a blank line's LF.
pub fn Buffer.mark_lines(edit self) {
  claim @units == old @units
  claim is_freshly_marked(self)

  var line = 0, is_blank = true
  for at, unit in @units {
    invariant line == line_at(@units, at) and is_blank == is_blank_so_far(@units, at)

    @marks[at] = if is_visible(unit) or (unit == '\n' and is_blank) { line } else { none }
    if is_visible(unit) { is_blank = false }
    if unit == '\n' {
      line += 1
      is_blank = true
    }
  }

  @marked_lines = line + 1
}

// Returns the span's first mark. If it has none, what's visible in it is marked as a new line.
pub fn Buffer.ensure_mark(edit self, span: Span) -> Size {
  claim @units == old @units

  // What has a mark keeps it.
  claim every at, mark in old @marks { mark is none or @marks[at] == mark }

  if @first_mark(span) is some(mark) { return mark }

  mark = @marked_lines
  for at in span.from..span.to {
    if is_visible(@units[at]) { @marks[at] = mark }
  }

  @marked_lines += 1
  mark
}

pub fn Buffer.first_mark(self, span: Span) -> Size? {
  claim if result is none {
    every at in span.from..span.to { @marks[at] is none }
  }

  for mark in @marks[span.from..span.to] {
    if mark is not none { return mark }
  }

  none
}

// For each line that was marked, returns the line that now has most of its marked characters, or
// none if they're all gone. Edits never reorder characters, so the last run's lines are in order.
pub fn Buffer.trace_lines(self) -> List<Size?> {
  claim result.size == @marked_lines

  // A line is only traced to one that has some of it, so one that wasn't split is traced exactly.
  claim every marked, trace in result {
    if trace is some(line) { has_part_of(self, line, marked) }
  }

  // It's never lost while any of it is left.
  claim every mark in @marks {
    if mark is some(marked) { marked < result.size and result[marked] is not none }
  }

  var traces = List<Size?>.filled(@marked_lines, none), most = List.filled(@marked_lines, 0)
  var line = 0, counting: Size? = none, count = 0
  for at, unit in @units {
    invariant line == line_at(@units, at) and count >= 0
    invariant every marked, trace in traces {
      if trace is some(found) { has_part_of(self, found, marked) } else { most[marked] == 0 }
    }

    if @marks[at] is some(marked) {
      count = if counting == marked { count + 1 } else { 1 }
      counting = marked
      if count > most[marked] {
        most[marked] = count
        traces[marked] = line
      }
    }

    if unit == '\n' {
      line += 1
      counting = none
    }
  }

  traces
}

pub spec fn lines_of(units: [u16]) -> [[u8]] { utf8_of_utf16(units).parts('\n') }

pub spec fn are_lines_of(code: [Text], units: [u16]) -> Bool {
  code.size == lines_of(units).size and every at, line in code { line.bytes == lines_of(units)[at] }
}

// Whether this line has a character that was marked as on the line `marked`.
pub spec fn has_part_of(buffer: Buffer, line: Int, marked: Int) -> Bool {
  any at in 0..buffer.units.size {
    buffer.marks[at] is some(mark) and mark == marked and line_at(buffer.units, at) == line
  }
}

pub spec fn is_freshly_marked(buffer: Buffer) -> Bool {
  buffer.marked_lines == line_at(buffer.units, buffer.units.size) + 1
    and every at in 0..buffer.units.size { buffer.marks[at] == fresh_mark(buffer.units, at) }
}

spec fn fresh_mark(units: [u16], at: Int) -> Int? {
  require 0 <= at < units.size

  if units[at] > ' ' or (units[at] == '\n' and is_blank_so_far(units, at)) {
    line_at(units, at)
  } else {
    none
  }
}

spec fn line_at(units: [u16], at: Int) -> Int {
  require 0 <= at <= units.size

  units[..at].count(unit => unit == '\n')
}

// Whether nothing is visible between this position and the LF before it.
spec fn is_blank_so_far(units: [u16], at: Int) -> Bool {
  require 0 <= at <= units.size

  at == 0 or units[at - 1] == '\n' or (units[at - 1] <= ' ' and is_blank_so_far(units, at - 1))
}

fn unmarked(size: Size) -> List<Size?> { List<Size?>.filled(size, none) }

test "offsets count UTF-16 code units" {
  var buffer = Buffer()
  expect not buffer.sync("é😀b\n".to_utf16())
  letter = buffer.span_at(3, 1) else panic("it's inside")
  buffer.splice(letter, "c\nd".to_utf16())
  expect buffer.lines() == ["é😀c", "d", ""]
  expect buffer.span_at(7, 1) is none
  expect buffer.span_at(Int.max_value(), Int.max_value()) is none
}
