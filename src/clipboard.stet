// Works out which of the lines that were pasted since the last run had been cut, so that a line can
// be followed even if it's changed before it's moved, or after. Lines are named by their marks.
import ./buffer { Piece, WholeLine }

pub type Clipboard {
  waiting: Map<List<u16>, Deque<Size>> = Map(),  // What's been cut and not pasted, by its text.
  just_pasted: List<WholeLine> = [],  // What the latest edit pasted that hadn't been cut.
  origins: Map<Size, Size> = Map(),  // For a line that an edit put in, the line that it first was.
  pasted_over: Set<Size> = Set(),  // The origins of lines that another text was pasted over.
  pieces: List<Piece> = [],  // What was pasted against other text, and may yet get its own line.
}

pub fn Clipboard.new() -> Clipboard { Clipboard {} }

// Takes the lines that one edit removed, and the lines and pieces that it put in.
pub fn Clipboard.record(
  edit self,
  cut: [WholeLine],
  take pasted: List<WholeLine>,
  take pieces: List<Piece>,
) {
  // A line that's pasted over is still the same line, unless the new text was cut from another.
  if cut is [was] and pasted is [now] {
    @origins[now.mark] = @origin_of(was)
    if now.text != was.text { @pasted_over.add(@origin_of(was)) }
  }

  var cut_marks = Set<Size>()
  for line in cut {
    origin = @origin_of(line)
    @waiting.get_or_insert(line.text, Deque()).push_back(origin)
    cut_marks.add(line.mark)
  }

  unknown = @recognize(pasted)

  // When a line is dragged or moved up, an editor may paste it first, and cut it in the next edit.
  earlier = replace(edit @just_pasted, unknown)
  _ = @recognize(earlier.filter(line => not cut_marks.has(line.mark)))

  // An earlier piece that hasn't been cut by now wasn't moved.
  @pieces.retain(piece => @waiting.get(piece.text) is some(queue) and not queue.is_empty())
  @pieces.append(pieces)
}

// Keeps each piece on its text, or on what replaces that, when an edit is made.
pub fn Clipboard.shift_pieces(edit self, offset: Size, deleted: Size, inserted: Size) {
  for edit piece in @pieces {
    if offset + deleted <= piece.from {
      piece.from += inserted - deleted
      piece.to += inserted - deleted
    } else if offset < piece.to {
      piece.from = min(piece.from, offset)
      piece.to = max(piece.to - deleted, offset) + inserted
    }
  }

  @pieces.retain(piece => piece.from < piece.to)
}

// Removes the oldest piece that's in this range, and returns the part of it that's there.
pub fn Clipboard.take_piece(edit self, from: Size, to: Size) -> Piece? {
  piece = @pieces.remove(try @pieces.find_where(each => each.from < to and from < each.to))
  Piece { ..piece, from: max(piece.from, from), to: min(piece.to, to) }
}

// Takes a piece that has become a line, as if it had been pasted as one.
pub fn Clipboard.finish_paste(edit self, take line: WholeLine) {
  unknown = @recognize([line])
  @just_pasted.append(unknown)
}

fn Clipboard.origin_of(self, line: WholeLine) -> Size { @origins.get(line.mark) else line.mark }

// Pairs these lines with those that are waiting, in order, and returns the rest.
fn Clipboard.recognize(edit self, take pasted: List<WholeLine>) -> List<WholeLine> {
  var unknown = List<WholeLine>()
  for line in take pasted {
    if edit @waiting.get(line.text) is some(queue) and queue.pop_front() is some(origin) {
      @origins[line.mark] = origin
    } else {
      unknown.push(line)
    }
  }

  unknown
}

// A line of the last run, and the pasted line that it now is.
pub data Move { line: Size, target: Size, was_pasted_over: Bool }

// Pairs each of the last run's `line_count` lines that was pasted with the line where it now is.
// `traces` says where each mark is.
pub fn Clipboard.moves(self, line_count: Int, traces: [Size?]) -> List<Move> {
  var moves = List<Move>()
  for mark, line in @origins {
    if line < line_count and traces[mark] is some(target) {
      moves.push(Move { line, target, was_pasted_over: @pasted_over.has(line) })
    }
  }

  moves
}
