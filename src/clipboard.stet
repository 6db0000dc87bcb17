// Follows the lines that are cut and pasted between two runs, so that a line is found even if it's
// changed before it's moved, or after. Lines are named by their marks in the buffer.
//
// A log doesn't say what was a cut or a paste, so any edit may be both:
// 1. The whole lines that it removes are *cut*, and wait to be pasted.
// 2. The whole lines that it inserts are *pasted*. Each becomes the oldest waiting line with its
//    text. If there's none, it has until the next edit to be cut, as a dragged line is.
// 3. What it inserts against other text is a *piece*. If a later edit puts a newline between the
//    two, the piece is then pasted as a line.
import ./buffer { Buffer }
import ./events { Edit }
import ./span { Span }

// Lines and pieces are known by their visible characters, so an indent makes no difference.
data Line { mark: Size, visible: List<u16> }
data Piece { span: Span, visible: List<u16> }

pub type Clipboard {
  waiting: Map<List<u16>, Deque<Size>> = Map(),  // What's been cut and not pasted, by its text.
  just_pasted: List<Line> = [],  // What the latest edit pasted that hadn't been cut.
  pieces: List<Piece> = [],  // Oldest first.
  identities: Map<Size, Size> = Map(),  // For a pasted line, the line that it first was.
  pasted_over: Set<Size> = Set(),  // The identities of lines that got another text.
}

pub fn Clipboard.new() -> Clipboard { Clipboard {} }

// Makes an edit in the buffer, and follows what it moves. Returns false, and does nothing, if the
// edit reaches outside the text.
pub fn Clipboard.apply(edit self, edit buffer: Buffer, change: Edit) -> Bool {
  spec offset = change.offset
  spec end = change.offset + change.deleted
  claim result == (end <= (old buffer).units.size)
  claim if result {
    buffer.units
      == (old buffer).units[..offset] + change.inserted.to_utf16() + (old buffer).units[end..]
  }

  claim if not result { identical(buffer, old buffer) }

  inserted = change.inserted.to_utf16()
  removed = buffer.span_at(change.offset, change.deleted) else return false
  added = Span { from: removed.from, to: removed.from + inserted.size }

  // Only the old text shows what was cut, and only the new what was pasted.
  cut = marked_lines_in(buffer, removed)
  buffer.splice(removed, inserted)
  @shift_pieces(removed, added)
  @paste_freed_pieces(edit buffer, added)

  // Enter may come between a paste and its cut, so it doesn't count as the next edit.
  is_enter = cut.is_empty() and change.inserted.has('\n') and change.inserted.is_blank()
  if not is_enter { @cut_and_paste(cut, read_paste(edit buffer, added)) }
  true
}

// Returns what's on each line of the span. A single unit is a keystroke, which moves nothing.
fn movable_parts(buffer: Buffer, span: Span) -> List<Span> {
  if span.to - span.from < 2 { [] } else { span.split(buffer.units) }
}

fn marked_lines_in(buffer: Buffer, span: Span) -> List<Line> {
  movable_parts(buffer, span).filter_map(part => {
    if not part.is_whole_line(buffer.units) { return none }

    Line { mark: try buffer.first_mark(part), visible: part.visible(buffer.units) }
  })
}

// What one edit inserted.
data Paste { lines: List<Line> = [], pieces: List<Piece> = [] }

// This also marks the lines, so that the buffer follows them from here on.
fn read_paste(edit buffer: Buffer, added: Span) -> Paste {
  var paste = Paste {}
  for part in movable_parts(buffer, added) {
    visible = part.visible(buffer.units)
    if part.is_whole_line(buffer.units) {
      paste.lines.push(Line { mark: buffer.ensure_mark(part), visible })
    } else {
      paste.pieces.push(Piece { span: part, visible })
    }
  }

  paste
}

fn Clipboard.cut_and_paste(edit self, cut: [Line], take paste: Paste) {
  // A line that's pasted over is still the same line, unless the new text was cut from another.
  if cut is [was] and paste.lines is [now] {
    @identities[now.mark] = @identity_of(was)
    if now.visible != was.visible { @pasted_over.add(@identity_of(was)) }
  }

  var cut_marks = Set<Size>()
  for line in cut {
    identity = @identity_of(line)
    @waiting.get_or_insert(line.visible, Deque()).push_back(identity)
    cut_marks.add(line.mark)
  }

  unknown = @recognize(take paste.lines)

  // When a line is dragged or moved up, an editor may paste it first, and cut it in the next edit.
  earlier = replace(edit @just_pasted, unknown)
  _ = @recognize(earlier.filter(line => not cut_marks.has(line.mark)))

  // An earlier piece that hasn't been cut by now wasn't moved.
  @pieces.retain(piece => @waiting.get(piece.visible) is some(queue) and not queue.is_empty())
  @pieces.append(take paste.pieces)
}

fn Clipboard.identity_of(self, line: Line) -> Size { @identities.get(line.mark) else line.mark }

// Pairs these lines with those that are waiting, in order, and returns the rest.
fn Clipboard.recognize(edit self, take pasted: List<Line>) -> List<Line> {
  var unknown = List<Line>()
  for line in take pasted {
    if edit @waiting.get(line.visible) is some(queue) and queue.pop_front() is some(identity) {
      @identities[line.mark] = identity
    } else {
      unknown.push(line)
    }
  }

  unknown
}

// Keeps each piece on its text, or on what replaces that.
fn Clipboard.shift_pieces(edit self, removed: Span, added: Span) {
  growth = added.to - removed.to
  for edit piece in @pieces {
    Span { from, to } = piece.span
    if removed.to <= from {
      piece.span = Span { from: from + growth, to: to + growth }
    } else if removed.from < to {
      piece.span = Span { from: min(from, added.from), to: max(to + growth, added.to) }
    }
  }

  @pieces.retain(piece => piece.span.from < piece.span.to)
}

// If the added text split a line, a half that has no mark is pasted as the oldest piece in it.
fn Clipboard.paste_freed_pieces(edit self, edit buffer: Buffer, added: Span) {
  for half in added.halves_around(buffer.units) {
    if buffer.first_mark(half) is not none { continue }

    at = @pieces.find_where(piece => piece.span.overlaps(half)) else continue
    Piece { span, visible } = @pieces.remove(at)
    mark = buffer.ensure_mark(span.within(half))
    unknown = @recognize([Line { mark, visible }])
    @just_pasted.append(unknown)
  }
}

// A line of the last run, and the pasted line that it now is.
pub data Move { line: Size, target: Size, was_pasted_over: Bool }

// Pairs each of the last run's `line_count` lines that was pasted with the line where it now is.
// `traces` says where each mark is.
pub fn Clipboard.moves(self, line_count: Int, traces: [Size?]) -> List<Move> {
  var moves = List<Move>()
  for mark, line in @identities {
    if line < line_count and traces[mark] is some(target) {
      moves.push(Move { line, target, was_pasted_over: @pasted_over.has(line) })
    }
  }

  moves
}
