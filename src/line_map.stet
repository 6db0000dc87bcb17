// Says where each line of one run's code is in the next run's. Lines are counted from 0.
import diff
import ./clipboard { Move }
import ./events { Count }
import ./rewrites { Pair, Rewrites }

// Where a line is now. A line that was removed leaves a gap, which is just above `line`.
pub data Place { line: Count, is_removed: Bool = false }

// The old line that a new one was. Only the white space around it can have changed.
type Origin = unchanged(Size) | reindented(Size) | written

pub type LineMap {
  pub readonly places: List<Place>,  // One for each old line.
  origins: List<Origin>,             // One for each new line.
  pub readonly rewrites: Rewrites,   // Where else a line may be, if its place is only a guess.
}

// `traces` says where the edits left each old line's characters, and is trusted first. It knows
// nothing of a line that was cut and pasted or typed again, so those are looked for by their text.
// `moves` pairs old lines with where they were pasted, and finds those whose text has changed too.
// If a snapshot has restored the text, nothing says what was written in place of what.
pub fn LineMap.new(
  before: [Text],
  after: [Text],
  traces: [Size?],
  moves: [Move] = [],
  was_restored: Bool = false,
) -> LineMap {
  require traces.size == before.size
  claim result.places.size == before.size

  // A line that the edits only shifted is where they left it, however many others look like it.
  claim every line, trace in traces {
    if trace is some(target) and (not before[line].is_blank() or line < before.size - 1) {
      result.places[line] == Place { line: target }
    }
  }

  // One that was cut and pasted is found at any indent, unless another like it was cut or written.
  claim every line in 0..before.size {
    every target in 0..after.size {
      if was_moved(before, after, traces, line, target) {
        result.places[line] == Place { line: target }
      }
    }
  }

  var matcher = Matcher(before, after)
  for line, trace in traces {
    invariant matcher.before == before and matcher.after == after
    invariant every at, link in matcher.links {
      link?.target == if at < line and not before[at].is_blank() { traces[at] } else { none }
    }

    invariant every at, is_taken in matcher.is_taken {
      is_taken == any done in 0..line { traces[done] == at and not before[done].is_blank() }
    }

    if trace is some(target) and not before[line].is_blank() { matcher.link(line, target) }
  }

  spec traced = matcher
  prove every line in 0..before.size {
    every target in 0..after.size {
      if was_moved(before, after, traces, line, target) { is_only_pair(traced, line, target) }
    }
  }

  matcher.match_retyped()
  matcher.match_moved()
  matcher.match_pasted(moves)

  // What's left can only be guessed, so first note every line that each could have become.
  rewrites = if was_restored { Rewrites() } else { matcher.rewrites(traces, moves) }
  matcher.match_by_likeness()

  places = matcher.places(traces)
  var origins = List.filled(after.size, Origin.written)
  for line, place in places {
    if place.is_removed { continue }

    if before[line] == after[place.line] {
      origins[place.line] = :unchanged(line)
    } else if before[line].trim() == after[place.line].trim() {
      origins[place.line] = :reindented(line)
    }
  }

  LineMap { places, origins, rewrites }
}

// Whether these are the only old line with its text that the edits removed, and the only new line
// with that text that they wrote.
spec fn was_moved(before: [Text], after: [Text], traces: [Size?], line: Int, target: Int) -> Bool {
  require 0 <= line < before.size and 0 <= target < after.size and traces.size == before.size

  text = before[line].trim()
  not before[line].is_blank()
    and not after[target].is_blank()
    and (every other in 0..before.size {
      (traces[other] is none and before[other].trim() == text) == (other == line)
    })
    and every other in 0..after.size {
      is_traced = any from in 0..before.size {
        traces[from] == other and not before[from].is_blank()
      }

      (not is_traced and after[other].trim() == text) == (other == target)
    }
}

pub fn LineMap.follow(self, place: Place) -> Place {
  claim if place.line < @places.size and not place.is_removed { result == @places[place.line] }

  // A gap moves with the line that was below it. But if the line that was above it ends up further
  // down, the gap is just below that one, or in its gap if it has been removed.
  claim if place.line < @places.size and place.is_removed {
    below = @places[place.line]
    result.is_removed
      and if @places.get(place.line - 1) is some(above) and above.line > below.line {
        if above.is_removed { result == above } else { result.line == above.line + 1 }
      } else {
        result.line == below.line
      }
  }

  // The end of the file stays the end.
  claim if place.line == @places.size { result == Place { ..place, line: @origins.size } }

  // A line beyond the end comes from an unreliable stretch, where its number is all that's known.
  claim if place.line > @places.size { result == place }

  if place.line == @places.size { return Place { ..place, line: @origins.size } }

  next = @places.get(place.line) else return place
  if place.is_removed { gap_between(@places.get(place.line - 1), next.line) } else { next }
}

// Places a gap, given where the lines on either side of it are now. If they've changed order,
// nothing says which it went with, so it's where a run will have got past both.
fn gap_between(above: Place?, below: Count) -> Place {
  if above is some(upper) and upper.line > below {
    Place { line: if upper.is_removed { upper.line } else { upper.line + 1 }, is_removed: true }
  } else {
    Place { line: below, is_removed: true }
  }
}

// Returns the old line that this one was, or none if it's new or has been changed.
pub fn LineMap.origin(self, line: Int) -> Size? {
  if @origins.get(line) is some(:unchanged(earlier)) { earlier } else { none }
}

// The same, except that a new indent doesn't count as a change.
pub fn LineMap.origin_at_any_indent(self, line: Int) -> Size? {
  if @origins.get(line) is some(:unchanged(earlier) | :reindented(earlier)) {
    earlier
  } else {
    none
  }
}

type Link { target: Size, is_moved: Bool }

// The old and new lines that are still unmatched, between two lines that stayed in order.
type Unmatched { lost: List<Size>, fresh: List<Size> }

// Links old lines to new ones. It leaves blank lines out, since they all look alike.
type Matcher { before: [Text], after: [Text], links: List<Link?>, is_taken: List<Bool> }
  claim @links.size == @before.size and @is_taken.size == @after.size

// Whether the matcher has only linked lines that were lost.
spec fn only_adds(was: Matcher, now: Matcher) -> Bool {
  now.before == was.before and now.after == was.after and every line, link in was.links {
    if link is not none or was.before[line].is_blank() { now.links[line] == link }
  }
}

// Whether these are the only lost line and the only fresh line that have their text.
spec fn is_only_pair(matcher: Matcher, line: Int, target: Int) -> Bool {
  require 0 <= line < matcher.before.size and 0 <= target < matcher.after.size

  text = matcher.before[line].trim()
  not matcher.before[line].is_blank()
    and not matcher.after[target].is_blank()
    and (every other, link in matcher.links {
      (link is none
          and not matcher.before[other].is_blank()
          and matcher.before[other].trim() == text)
        == (other == line)
    })
    and every other, is_taken in matcher.is_taken {
      (not is_taken and matcher.after[other].trim() == text) == (other == target)
    }
}

// Whether every such pair has been linked, or is still such a pair.
spec fn keeps_pairs(was: Matcher, now: Matcher) -> Bool {
  now.before == was.before and now.after == was.after and every line in 0..was.before.size {
    every target in 0..was.after.size {
      if is_only_pair(was, line, target) {
        now.links[line]?.target == target or is_only_pair(now, line, target)
      }
    }
  }
}

fn Matcher.new(before: [Text], after: [Text]) -> Matcher {
  links = List<Link?>.filled(before.size, none)
  Matcher { before, after, links, is_taken: List.filled(after.size, false) }
}

fn Matcher.link(edit self, line: Size, target: Size, is_moved: Bool = false) {
  @links[line] = Link { target, is_moved }
  @is_taken[target] = true
}

fn Matcher.is_lost(self, line: Size) -> Bool {
  @links[line] is none and not @before[line].is_blank()
}

fn Matcher.fresh_lines(self, from: Size, to: Size) -> List<Size> {
  claim every line in result { line < @after.size and not @is_taken[line] }
  claim every line in from..to {
    if line < @after.size and not @is_taken[line] and not @after[line].is_blank() {
      result.has(line)
    }
  }

  var fresh = List<Size>()
  for line in from..to {
    if not @is_taken[line] and not @after[line].is_blank() { fresh.push(line) }
  }

  fresh
}

// Returns each group that has lost a line.
fn Matcher.unmatched(self) -> List<Unmatched> {
  claim every group in result {
    every line in group.fresh { line < @after.size and not @is_taken[line] }
  }

  claim every group in result {
    every line in group.lost {
      line < @links.size and @links[line] is none and not @before[line].is_blank()
    }
  }

  var groups = List<Unmatched>(), lost = List<Size>(), from = 0
  for line, link in @links {
    if @is_lost(line) { lost.push(line) }
    if link is some(kept) and not kept.is_moved {
      if not lost.is_empty() {
        groups.push(Unmatched { lost: lost.take(), fresh: @fresh_lines(from, kept.target) })
      }

      from = kept.target
    }
  }

  if not lost.is_empty() {
    groups.push(Unmatched { lost, fresh: @fresh_lines(from, @after.size) })
  }

  groups
}

// Finds lines that were put back where they were, as by an undo or by pasting over the whole file.
fn Matcher.match_retyped(edit self) {
  claim only_adds(old self, self)
  claim keeps_pairs(old self, self)

  for group in @unmatched() {
    invariant only_adds(old self, self) and keeps_pairs(old self, self)

    pairs = common_lines(
      group.lost.map(line => @before[line].trim()),
      group.fresh.map(line => @after[line].trim()),
    )
    for (lost, fresh) in pairs {
      line = group.lost[lost]
      target = group.fresh[fresh]
      if @before[line].trim() != @after[target].trim() { panic("a diff pairs equal lines") }

      @link(line, target)
    }
  }
}

// Pairs as many equal lines as it can, in order. Identical lines only trade places if that pairs
// more of them.
fn common_lines(before: [Str], after: [Str]) -> List<(Size, Size)> {
  in_turn = common_items(numbered(before), numbered(after))
  if in_turn.size == min(before.size, after.size) { return in_turn }

  freely = common_items(before, after)
  if freely.size > in_turn.size { freely } else { in_turn }
}

fn common_items<T: Key>(before: [T], after: [T]) -> List<(Size, Size)> {
  diff.items(before, after).filter_map(change => if change is :same(a, b) { (a, b) } else { none })
}

// Tells identical lines apart, by how many of them have come so far.
fn numbered(lines: [Str]) -> List<(Str, Int)> {
  var counts = Map<Text, Int>(), turns = List<(Str, Int)>()
  for line in lines {
    edit count = counts.get_or_insert(line, 0)
    count += 1
    turns.push((line, count))
  }

  turns
}

// Finds lines that turned up somewhere else, however they're indented there.
fn Matcher.match_moved(edit self) {
  claim only_adds(old self, self)
  claim every line in 0..@before.size {
    every target in 0..@after.size {
      if is_only_pair(old self, line, target) { @links[line]?.target == target }
    }
  }

  var arrivals = Map<Text, Deque<Size>>()
  fresh = @fresh_lines(0, @after.size)
  for done, line in fresh {
    invariant every text, queue in arrivals {
      every at in queue {
        at < @after.size and not @is_taken[at] and @after[at].trim() == text
      }
    }

    invariant every at in fresh[..done] {
      arrivals.get(@after[at].trim()) is some(queue) and queue.size > 0
    }

    arrivals.get_or_insert(@after[line].trim(), Deque()).push_back(line)
  }

  for line in 0..@before.size {
    invariant only_adds(old self, self)
    invariant every later in line..@before.size { @links[later] == (old self).links[later] }
    invariant every lost in 0..@before.size {
      every target in 0..@after.size {
        if is_only_pair(old self, lost, target) {
          if lost < line {
            @links[lost]?.target == target
          } else {
            arrivals.get(@before[lost].trim()) is some(queue)
              and queue.size > 0
              and queue.items()[0] == target
          }
        }
      }
    }

    if not @is_lost(line) { continue }

    edit candidates = arrivals.get(@before[line].trim()) else continue
    if candidates.pop_front() is some(target) { @link(line, target, is_moved: true) }
  }
}

// Finds lines that were moved, and also changed.
fn Matcher.match_pasted(edit self, moves: [Move]) {
  claim only_adds(old self, self)

  for Move { line, target, .. } in moves {
    if @is_lost(line) and not @is_taken[target] { @link(line, target, is_moved: true) }
  }
}

// Says which fresh lines were written in place of which lost ones, and links none of them.
fn Matcher.rewrites(self, traces: [Size?], moves: [Move]) -> Rewrites {
  var stayed = List<Pair>(), erased = List<Size>(), pasted_over = List<Pair>()
  for line, trace in traces {
    if @is_lost(line) { erased.push(line) }

    // A blank line that's been written on no longer parts its neighbors.
    if trace is some(target) and (not @before[line].is_blank() or @after[target].is_blank()) {
      stayed.push(Pair { line, target })
    }
  }

  for Move { line, target, was_pasted_over } in moves {
    is_changed = was_pasted_over and @before[line].trim() != @after[target].trim()
    if is_changed and @links[line]?.target == target { pasted_over.push(Pair { line, target }) }
  }

  if erased.is_empty() and pasted_over.is_empty() { return Rewrites() }

  Rewrites.of(stayed, pasted_over, erased, @fresh_lines(0, @after.size))
}

// Guesses that a lost line became the fresh line in its group that looks most like it.
fn Matcher.match_by_likeness(edit self) {
  claim only_adds(old self, self)

  for group in @unmatched() {
    pairs = diff.pair_lines(
      group.lost.map(line => @before[line][..]),
      group.fresh.map(line => @after[line][..]),
      text => text.bytes,
    )
    for (lost, fresh) in pairs { @link(group.lost[lost], group.fresh[fresh]) }
  }
}

fn Matcher.places(self, traces: [Size?]) -> List<Place> {
  require traces.size == @before.size
  claim result.size == @links.size
  claim every line in 0..result.size { is_placed(self, traces, line, result[line]) }

  var lines_below = List.filled(@links.size, @after.size), below = @after.size
  for line, link in reverse @links {
    lines_below[line] = below
    if link is some(kept) { below = kept.target }
  }

  var places = List<Place>(), above: Place? = none
  for line, link in @links {
    if link is some(kept) { above = Place { line: kept.target } }

    target = link?.target else @blank_line_target(line, traces)
    places.push(target.map(at => Place { line: at }) else gap_between(above, lines_below[line]))
  }

  places
}

spec fn is_placed(matcher: Matcher, traces: [Size?], line: Int, place: Place) -> Bool {
  require traces.size == matcher.before.size and 0 <= line < traces.size

  is_blank = matcher.before[line].is_blank() and line < traces.size - 1
  target = matcher.links[line]?.target else (if is_blank { traces[line] } else { none })
  target is none or (target == place.line and not place.is_removed)
}

// A blank line is traced by its LF. The last line has none, so it stays last while it's blank.
fn Matcher.blank_line_target(self, line: Size, traces: [Size?]) -> Size? {
  if not @before[line].is_blank() { return none }
  if line < @before.size - 1 { return traces[line] }

  last = try @after.last()
  if last.is_blank() { @after.size - 1 } else { none }
}
