// Says which lines were written in place of which, between two runs. The lines that stayed put cut
// both versions of the code into the same sections, and a line's place is its section.

// A line of the old code, and where it is in the new.
pub data Pair { line: Size, target: Size }

pub type Rewrites {
  replaced: Map<Int, (Size, Size)> = Map(),  // The first and last section of an old line's place.
  written: Map<Int, Size> = Map(),           // The section of each newly written line.
}

pub fn Rewrites.new() -> Rewrites { Rewrites {} }

// `stayed` is in order. Each line in `pasted_over` was replaced by exactly one, and nothing is
// known to have replaced those in `erased`. The `fresh` lines are the new ones that came from no
// old one.
pub fn Rewrites.of(
  take stayed: List<Pair>,
  pasted_over: [Pair],
  erased: [Size],
  fresh: [Size],
) -> Rewrites {
  // Unless it was moved too, a line that's pasted over still parts its neighbors.
  for pair in pasted_over {
    section = old_section(stayed, pair.line)
    if section == new_section(stayed, pair.target) { stayed.insert(section, pair) }
  }

  var rewrites = Rewrites()
  for Pair { line, target } in pasted_over {
    rewrites.replaced[line] = (new_section(stayed, target), new_section(stayed, target + 1))
  }

  for line in erased {
    section = old_section(stayed, line)
    rewrites.replaced[line] = (section, section)
  }

  for target in fresh { rewrites.written[target] = new_section(stayed, target) }
  rewrites
}

fn old_section(stayed: [Pair], line: Int) -> Size {
  stayed.partition_point(pair => pair.line < line)
}

fn new_section(stayed: [Pair], target: Int) -> Size {
  stayed.partition_point(pair => pair.target < target)
}

// Whether the old `line` was erased or pasted over, and the new line `target` written in its place.
pub fn Rewrites.has(self, line: Int, target: Int) -> Bool {
  (first, last) = @replaced.get(line) else return false
  @written.get(target) is some(section) and first <= section <= last
}
