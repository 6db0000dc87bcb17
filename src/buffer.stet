// The text in a student's editor, rebuilt from the recorded changes.

pub type Buffer {
  pub readonly units: List<u16>,    // The text is in UTF-16, since that's what an edit counts.
  pub readonly marks: List<Size?>,  // For each unit, the line that it was on when it was marked.
  marked_lines: Size = 0,           // The lines of the last run, and then any pasted since.
}
  claim @marks.size == @units.size

pub fn Buffer.new() -> Buffer { Buffer { units: [], marks: [] } }

// Makes an edit, or returns false if it reaches outside the text.
pub fn Buffer.splice(edit self, offset: Int, deleted: Int, inserted: [u16]) -> Bool {
  claim result == (offset >= 0 and deleted >= 0 and offset + deleted <= (old @units).size)
  claim if result {
    @units == (old @units)[..offset] + inserted + (old @units)[offset + deleted..]
  }

  // Every character that stays keeps its mark.
  claim if result {
    @marks[..offset] == (old @marks)[..offset]
      and @marks[offset + inserted.size..] == (old @marks)[offset + deleted..]
  }

  // No new one has a mark, unless just the spacing has changed, and then the rest keep theirs.
  claim if result {
    if solid((old @units)[offset..offset + deleted]) == solid(inserted) {
      solid_marks(inserted, @marks[offset..offset + inserted.size]) == solid_marks(
        (old @units)[offset..offset + deleted],
        (old @marks)[offset..offset + deleted],
      )
    } else {
      every at in offset..offset + inserted.size { @marks[at] is none }
    }
  }

  claim if not result { identical(self, old self) }

  if offset < 0 or deleted < 0 or offset > @units.size - deleted { return false }

  end = offset + deleted
  kept = if deleted > 0 {
    respaced(@units[offset..end], @marks[offset..end], inserted)
  } else {
    none
  }

  marks = kept else unmarked(inserted.size)
  @units.replace_range(offset, end, copy inserted)
  @marks.replace_range(offset, end, marks)
  true
}

// An editor may indent a block by replacing it. If `after` differs from `before` only in its spaces
// and tabs, returns the marks for `after`.
fn respaced(before: [u16], marks: [Size?], after: [u16]) -> List<Size?>? {
  require marks.size == before.size
  claim (result is not none) == (solid(before) == solid(after))
  claim if result is some(kept) {
    kept.size == after.size and solid_marks(after, kept) == solid_marks(before, marks)
  }

  if before.filter(unit => not is_spacing(unit)) != after.filter(unit => not is_spacing(unit)) {
    return none
  }

  var waiting = List<Size?>()
  for at, unit in before {
    invariant waiting == solid_marks(before[..at], marks[..at])

    if not is_spacing(unit) { waiting.push(marks[at]) }
  }

  var kept = List<Size?>(), next = 0
  for at, unit in after {
    invariant kept.size == at and next <= waiting.size and next == solid(after[..at]).size
    invariant solid_marks(after[..at], kept) == waiting[..next]

    if is_spacing(unit) {
      kept.push(none)
    } else {
      kept.push(waiting[next])
      next += 1
    }
  }

  kept
}

fn is_spacing(unit: u16) -> Bool { unit == ' ' or unit == '\t' }

// The text without its spaces and tabs.
spec fn solid(units: [u16]) -> [u16] { units.filter(unit => unit != ' ' and unit != '\t') }

// The marks of what's left.
spec fn solid_marks(units: [u16], marks: [Size?]) -> [Size?] {
  claim if marks.size == units.size { result.size == solid(units).size }

  unit = units.last() else return []
  mark = marks.last() else return []
  earlier = solid_marks(units[..units.size - 1], marks[..marks.size - 1])
  if unit == ' ' or unit == '\t' { earlier } else { earlier + [mark] }
}

// Returns whether the text matched the snapshot. Either way, it does afterward.
pub fn Buffer.sync(edit self, snapshot: [u16]) -> Bool {
  claim result == (old @units == snapshot)
  claim @units == snapshot

  if @units == snapshot { return true }

  @units = copy snapshot
  @marks = unmarked(snapshot.size)
  false
}

// Returns the text split at each LF, so text that ends with one has an empty last line.
pub fn Buffer.lines(self) -> List<Text> {
  claim are_lines_of(result, @units)

  text = Text.from_utf16(@units)
  text.split('\n').map(line => copy line)
}

// Marks the characters that stand for each line: its visible ones, or a blank line's LF.
pub fn Buffer.mark_lines(edit self) {
  claim @units == old @units
  claim is_freshly_marked(self)

  var line = 0, is_blank = true
  for at, unit in @units {
    invariant line == line_at(@units, at) and is_blank == is_blank_so_far(@units, at)

    is_visible = unit > ' '
    @marks[at] = if is_visible or (unit == '\n' and is_blank) { line } else { none }
    if is_visible { is_blank = false }
    if unit == '\n' {
      line += 1
      is_blank = true
    }
  }

  @marked_lines = line + 1
}

// A line that one edit cut or pasted, with its text less its spacing.
pub data WholeLine { mark: Size, text: List<u16> }

// Returns the marked lines that are wholly within these units.
pub fn Buffer.whole_lines(self, offset: Int, size: Int) -> List<WholeLine> {
  @line_ranges(offset, size).filter_map(((from, to)) => {
    mark = try @first_mark(from, to)
    WholeLine { mark, text: @units[from..to].filter(unit => unit > ' ') }
  })
}

// Gives a new mark to each line that has none, and is wholly within these units.
pub fn Buffer.mark_pasted(edit self, offset: Int, size: Int) {
  claim @units == old @units

  // What has a mark keeps it.
  claim every at, mark in old @marks { mark is none or @marks[at] == mark }

  for (from, to) in @line_ranges(offset, size) {
    if @first_mark(from, to) is none { _ = @add_mark(from, to) }
  }
}

// Gives a new mark to what's visible in this range, and returns it.
pub fn Buffer.add_mark(edit self, from: Size, to: Size) -> Size {
  mark = @marked_lines
  for at in from..to {
    if @units[at] > ' ' { @marks[at] = mark }
  }

  @marked_lines += 1
  mark
}

// Pasted text that shares its line with other text. `text` is what was pasted, less its spacing.
pub data Piece { from: Size, to: Size, text: List<u16> }

// Returns the parts of these units that aren't whole lines.
pub fn Buffer.pieces(self, offset: Int, size: Int) -> List<Piece> {
  @parts(offset, size).filter_map(((from, to)) => {
    if @is_whole_line(from, to) { return none }

    Piece { from, to, text: @units[from..to].filter(unit => unit > ' ') }
  })
}

// If these units split a line when they were inserted, returns where each half that has no mark
// starts and ends.
pub fn Buffer.unmarked_halves(self, offset: Size, size: Size) -> List<(Size, Size)> {
  end = offset + size
  if not (@units[offset..end].has('\n') and @has_text_before(offset) and @has_text_after(end)) {
    return []
  }

  from = @units[..offset].find_last_where(unit => unit == '\n').map(at => at + 1) else 0
  to = @units[end..].find('\n').map(at => end + at) else @units.size
  halves: List<(Size, Size)> = [(from, offset), (end, to)]
  halves.filter(half => @first_mark(half.0, half.1) is none)
}

fn Buffer.first_mark(self, from: Size, to: Size) -> Size? {
  claim if result is none {
    every at in from..to { @marks[at] is none }
  }

  for mark in @marks[from..to] {
    if mark is not none { return mark }
  }

  none
}

fn Buffer.line_ranges(self, offset: Int, size: Int) -> List<(Size, Size)> {
  @parts(offset, size).filter(((from, to)) => @is_whole_line(from, to))
}

// Splits these units at each LF, and returns where each part starts and ends, unless it's blank. A
// single unit is a keystroke, which moves no line.
fn Buffer.parts(self, offset: Int, size: Int) -> List<(Size, Size)> {
  if size < 2 or offset > @units.size - size { return [] }

  var ranges = List<(Size, Size)>(), from = offset
  for to in offset..=offset + size {
    if to < offset + size and @units[to] != '\n' { continue }

    if @units[from..to].any(unit => unit > ' ') { ranges.push((from, to)) }
    from = to + 1
  }

  ranges
}

fn Buffer.is_whole_line(self, from: Size, to: Size) -> Bool {
  not @has_text_before(from) and not @has_text_after(to)
}

// Whether anything is visible between this position and the start of its line.
fn Buffer.has_text_before(self, at: Size) -> Bool {
  (@units[..at].last_where(unit => unit > ' ' or unit == '\n') else '\n') != '\n'
}

fn Buffer.has_text_after(self, at: Size) -> Bool {
  (@units[at..].first_where(unit => unit > ' ' or unit == '\n') else '\n') != '\n'
}

// For each line that was marked, returns the line that now has most of its marked characters, or
// none if they're all gone. Edits never reorder characters, so the last run's lines are in order.
pub fn Buffer.trace_lines(self) -> List<Size?> {
  claim result.size == @marked_lines

  // A line is only traced to one that has some of it, so one that wasn't split is traced exactly.
  claim every marked, trace in result {
    if trace is some(line) { has_part_of(self, line, marked) }
  }

  // It's never lost while any of it is left.
  claim every mark in @marks {
    if mark is some(marked) { marked < result.size and result[marked] is not none }
  }

  var traces = List<Size?>.filled(@marked_lines, none), most = List.filled(@marked_lines, 0)
  var line = 0, counting: Size? = none, count = 0
  for at, unit in @units {
    invariant line == line_at(@units, at) and count >= 0
    invariant every marked, trace in traces {
      if trace is some(found) { has_part_of(self, found, marked) } else { most[marked] == 0 }
    }

    if @marks[at] is some(marked) {
      count = if counting == marked { count + 1 } else { 1 }
      counting = marked
      if count > most[marked] {
        most[marked] = count
        traces[marked] = line
      }
    }

    if unit == '\n' {
      line += 1
      counting = none
    }
  }

  traces
}

pub spec fn lines_of(units: [u16]) -> [[u8]] { utf8_of_utf16(units).parts('\n') }

pub spec fn are_lines_of(code: [Text], units: [u16]) -> Bool {
  code.size == lines_of(units).size and every at, line in code { line.bytes == lines_of(units)[at] }
}

// Whether this line has a character that was marked as on the line `marked`.
pub spec fn has_part_of(buffer: Buffer, line: Int, marked: Int) -> Bool {
  any at in 0..buffer.units.size {
    buffer.marks[at] is some(mark) and mark == marked and line_at(buffer.units, at) == line
  }
}

pub spec fn is_freshly_marked(buffer: Buffer) -> Bool {
  buffer.marked_lines == line_at(buffer.units, buffer.units.size) + 1
    and every at in 0..buffer.units.size { buffer.marks[at] == fresh_mark(buffer.units, at) }
}

spec fn fresh_mark(units: [u16], at: Int) -> Int? {
  require 0 <= at < units.size

  if units[at] > ' ' or (units[at] == '\n' and is_blank_so_far(units, at)) {
    line_at(units, at)
  } else {
    none
  }
}

spec fn line_at(units: [u16], at: Int) -> Int {
  require 0 <= at <= units.size

  units[..at].count(unit => unit == '\n')
}

// Whether nothing is visible between this position and the LF before it.
spec fn is_blank_so_far(units: [u16], at: Int) -> Bool {
  require 0 <= at <= units.size

  at == 0 or units[at - 1] == '\n' or (units[at - 1] <= ' ' and is_blank_so_far(units, at - 1))
}

fn unmarked(size: Size) -> List<Size?> { List<Size?>.filled(size, none) }

test "offsets count UTF-16 code units" {
  var buffer = Buffer()
  expect not buffer.sync("é😀b\n".to_utf16())
  expect buffer.splice(3, 1, "c\nd".to_utf16())
  expect buffer.lines() == ["é😀c", "d", ""]
  expect not buffer.splice(7, 1, [])
  expect not buffer.splice(Int.max_value(), Int.max_value(), [])
}
