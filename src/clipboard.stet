// Works out which of the lines that were pasted since the last run had been cut, so that a line can
// be followed even if it's changed before it's moved, or after. Lines are named by their marks.
import ./buffer { WholeLine }

pub type Clipboard {
  waiting: Map<List<u16>, Deque<Size>> = Map(),  // What's been cut and not pasted, by its text.
  just_pasted: List<WholeLine> = [],  // What the latest edit pasted that hadn't been cut.
  origins: Map<Size, Size> = Map(),  // For a line that an edit put in, the line that it first was.
}

pub fn Clipboard.new() -> Clipboard { Clipboard {} }

// Takes the lines that one edit removed, and those that it put in.
pub fn Clipboard.record(edit self, cut: [WholeLine], take pasted: List<WholeLine>) {
  // A line that's pasted over is still the same line, unless the new text was cut from another.
  if cut is [was] and pasted is [now] { @origins[now.mark] = @origin_of(was) }

  var cut_marks = Set<Size>()
  for line in cut {
    origin = @origin_of(line)
    @waiting.get_or_insert(line.text, Deque()).push_back(origin)
    cut_marks.add(line.mark)
  }

  unknown = @recognize(pasted)

  // When a line is dragged or moved up, an editor may paste it first, and cut it in the next edit.
  earlier = replace(edit @just_pasted, unknown)
  _ = @recognize(earlier.filter(line => not cut_marks.has(line.mark)))
}

fn Clipboard.origin_of(self, line: WholeLine) -> Size { @origins.get(line.mark) else line.mark }

// Pairs these lines with those that are waiting, in order, and returns the rest.
fn Clipboard.recognize(edit self, take pasted: List<WholeLine>) -> List<WholeLine> {
  var unknown = List<WholeLine>()
  for line in take pasted {
    if edit @waiting.get(line.text) is some(queue) and queue.pop_front() is some(origin) {
      @origins[line.mark] = origin
    } else {
      unknown.push(line)
    }
  }

  unknown
}

// Pairs each of the last run's `line_count` lines that was pasted with the line where it now is.
// `traces` says where each mark is.
pub fn Clipboard.moves(self, line_count: Int, traces: [Size?]) -> List<(Size, Size)> {
  var moves = List<(Size, Size)>()
  for mark, origin in @origins {
    if origin < line_count and traces[mark] is some(target) { moves.push((origin, target)) }
  }

  moves
}
