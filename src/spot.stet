// Where an error is, and whether a run got past that point.
import ./events { Diagnostic, RunResult, Stage }
import ./line_map { LineMap, Place }

pub data Spot {
  stage: Stage,
  calls: List<Place>,                   // The calls that led to a runtime error, outermost first.
  other_paths: List<List<Place>> = [],  // The calls of each other report of it in the same run.
  place: Place,
}

// `reports` are all the errors of the run that showed this one.
pub fn Spot.of(stage: Stage, error: Diagnostic, reports: [Diagnostic] = []) -> Spot {
  claim result == reported_spot(stage, error, reports)

  // No call that led to this kind of error on this line is left out.
  claim every report in reports {
    if report.line == error.line and report.kind == error.kind {
      path = report.calls.map(number => Place { line: number - 1 })
      result.calls == path or result.other_paths.has(path)
    }
  }

  calls = error.calls.map(line => Place { line: line - 1 })
  other_paths = reports
    .filter(other => other.line == error.line and other.kind == error.kind and other != error)
    .map(other => other.calls.map(line => Place { line: line - 1 }))
  Spot { stage, calls, other_paths, place: Place { line: error.line - 1 } }
}

pub fn Spot.follow(self, line_map: LineMap) -> Spot {
  claim result == moved_spot(self, line_map)

  calls = @calls.map(call => line_map.follow(call))
  other_paths = @other_paths.map(path => path.map(call => line_map.follow(call)))
  Spot { stage: @stage, calls, other_paths, place: line_map.follow(@place) }
}

// Returns the spot in the run before, or none if its line or one of its calls has changed since.
// Another report's call is just left out if it has changed.
pub fn Spot.earlier(self, line_map: LineMap) -> Spot? {
  var calls = List<Place>()
  for call in @calls { calls.push(Place { line: try line_map.origin(call.line) }) }
  other_paths = @other_paths.map(path => {
    path.filter_map(call => Place { line: try line_map.origin(call.line) })
  })

  place = Place { line: try line_map.origin(@place.line) }
  Spot { stage: @stage, calls, other_paths, place }
}

// Whether it's on the line with this number, which counts from 1 as a run's do.
pub fn Spot.is_on(self, line_number: Int) -> Bool {
  claim result == (not @place.is_removed and line_number == @place.line + 1)

  not @place.is_removed and line_number > 0 and line_number - 1 == @place.line
}

// Whether the run shows that the spot was passed without an error. If there's doubt, it doesn't.
pub fn Spot.is_passed_by(self, run: RunResult) -> Bool {
  claim result == gets_past(run, self)

  // A run that failed in an earlier stage never got here.
  claim if run.outcome is :syntax_error and @stage is not :syntax { not result }
  claim if run.outcome is :compile_error and @stage is :runtime { not result }

  // Nor is it passed by a run that failed on this very line,
  claim if run.outcome.failed_in == @stage and not @place.is_removed {
    every error in run.errors {
      if error.line == @place.line + 1 { not result }
    }
  }

  // or that stopped above it, outside any call,
  claim if run.outcome.failed_in == @stage and @calls.is_empty() and not run.checked_all {
    if (every error in run.errors { error.calls.is_empty() and error.line <= @place.line }) {
      not result
    }
  }

  // or whose call to it stopped above it, at any depth, whatever else crashed,
  claim if @stage is :runtime and not @calls.is_empty() {
    every error in run.errors {
      if stops_short(error, self) { not result }
    }
  }

  // or that was killed, or took another branch.
  claim if @stage is :runtime and run.outcome is :stopped { not result }
  claim if @stage is :runtime and result {
    every path in [[@place], @calls] + @other_paths {
      every place in path {
        every line in run.skipped { not is_at(place, line) }
      }
    }
  }

  // A removed line can't be listed, but the lines on both sides of its gap can.
  claim if @stage is :runtime and result {
    every path in [[@place], @calls] + @other_paths {
      every gap in path {
        not (gap.is_removed and lists(run, gap.line) and lists(run, gap.line + 1))
      }
    }
  }

  // A run that skipped nothing and reached its end has passed every spot.
  claim if run.outcome is :finished | :passed and run.skipped.is_empty() { result }

  if @stage is :runtime and @is_skipped_by(run) { return false }

  failed_in =
    run.outcome.failed_in else return @stage is not :runtime or run.outcome is not :stopped
  if failed_in != @stage { return Int(failed_in) > Int(@stage) }
  if run.errors.any(error => @is_on(error.line)) { return false }
  if @stage is :runtime and run.errors.any(error => @is_cut_off_by(error)) { return false }

  (run.checked_all and @stage is not :runtime) or run.errors.any(error => @comes_before(error))
}

// Whether the spot's own outermost call crashed before it got there. A checker then goes on to its
// next test, so a crash further on says nothing about this one.
fn Spot.is_cut_off_by(self, error: Diagnostic) -> Bool {
  outermost = error.calls.first() else error.line
  @calls.first() == Place { line: outermost - 1 } and not @comes_before(error)
}

// The error's line may have been run from another call, which says nothing about this one.
fn Spot.is_skipped_by(self, run: RunResult) -> Bool {
  skips(run, @place)
    or @calls.any(call => skips(run, call))
    or @other_paths.any(path => path.any(call => skips(run, call)))
}

// A removed line can't be listed, so the lines on both sides of its gap have to be. One alone may
// be in a branch that the removed line wasn't part of.
fn skips(run: RunResult, place: Place) -> Bool {
  run.skipped.any(line => line - 1 == place.line)
    and (not place.is_removed or run.skipped.any(line => line == place.line))
}

// Compares the two call paths at the first line where they part. A function can be defined above
// code that runs before it, so the errors' own lines aren't enough.
fn Spot.comes_before(self, error: Diagnostic) -> Bool {
  claim result == is_further_on(error, self)

  var depth = 0
  while depth < @calls.size and depth < error.calls.size {
    call = @calls[depth]
    if call.is_removed or call.line != error.calls[depth] - 1 { break }

    depth += 1
  }

  ours = @calls.get(depth) else @place
  theirs = (error.calls.get(depth) else error.line) - 1
  if ours.is_removed { theirs >= ours.line } else { theirs > ours.line }
}

pub spec fn reported_spot(stage: Stage, error: Diagnostic, reports: [Diagnostic]) -> Spot {
  calls = error.calls.map(number => Place { line: number - 1 })
  other_paths = reports
    .filter(other => other.line == error.line and other.kind == error.kind and other != error)
    .map(other => other.calls.map(number => Place { line: number - 1 }))
  Spot { stage, calls, other_paths, place: Place { line: error.line - 1 } }
}

// A spot's line and each of its calls go where the line map says.
pub spec fn moved_spot(spot: Spot, line_map: LineMap) -> Spot {
  calls = spot.calls.map(call => line_map.follow(call))
  other_paths = spot.other_paths.map(path => path.map(call => line_map.follow(call)))
  Spot { stage: spot.stage, calls, other_paths, place: line_map.follow(spot.place) }
}

// The rule for getting past a spot, as README.md gives it. It uses none of the code above.
pub spec fn gets_past(run: RunResult, spot: Spot) -> Bool {
  was_skipped = is_skipped(spot.place, run) or any path in [spot.calls] + spot.other_paths {
    any call in path { is_skipped(call, run) }
  }

  failed_there = any error in run.errors { is_at(spot.place, error.line) }
  failed_further_on = any error in run.errors { is_further_on(error, spot) }
  call_stopped = any error in run.errors {
    is_in_outermost_call(error, spot) and not is_further_on(error, spot)
  }

  match (spot.stage, run.outcome) {
    (:syntax, :syntax_error) | (:compile, :compile_error) =>
      not failed_there and (failed_further_on or run.checked_all)
    (:runtime, :runtime_error) =>
      not was_skipped and not failed_there and not call_stopped and failed_further_on
    (:runtime, :finished | :passed) => not was_skipped
    (:runtime, _) | (:compile, :syntax_error) => false
    else => true
  }
}

// The error is on the line of the spot's outermost call, or has that as its own outermost call.
spec fn is_in_outermost_call(error: Diagnostic, spot: Spot) -> Bool {
  spot.calls.size > 0
    and is_at(spot.calls[0], if error.calls.size > 0 { error.calls[0] } else { error.line })
}

// A gap lies between the lines whose numbers are `place.line` and the next.
spec fn is_skipped(place: Place, run: RunResult) -> Bool {
  if place.is_removed {
    lists(run, place.line) and lists(run, place.line + 1)
  } else {
    lists(run, place.line + 1)
  }
}

spec fn lists(run: RunResult, number: Int) -> Bool {
  any line in run.skipped { line == number }
}

// After going through some of the same calls as the spot, the error's path is on a lower line.
spec fn is_further_on(error: Diagnostic, spot: Spot) -> Bool {
  any depth in 0..=min(spot.calls.size, error.calls.size) {
    shares_calls(error, spot, depth)
      and is_above(
        if depth < spot.calls.size { spot.calls[depth] } else { spot.place },
        if depth < error.calls.size { error.calls[depth] } else { error.line },
      )
  }
}

// The error came through some of the spot's calls, and is on the next line that leads to the spot,
// or inside those calls and above that line.
spec fn stops_short(error: Diagnostic, spot: Spot) -> Bool {
  depth = error.calls.size
  next = if depth < spot.calls.size { spot.calls[depth] } else { spot.place }
  shares_calls(error, spot, depth)
    and (is_at(next, error.line) or (depth > 0 and error.line <= next.line))
}

spec fn shares_calls(error: Diagnostic, spot: Spot, depth: Int) -> Bool {
  every outer in 0..depth {
    outer < spot.calls.size
      and outer < error.calls.size
      and is_at(spot.calls[outer], error.calls[outer])
  }
}

// These take a line's number as a run gives it, from 1.
pub spec fn is_at(place: Place, number: Int) -> Bool {
  not place.is_removed and place.line + 1 == number
}

spec fn is_above(place: Place, number: Int) -> Bool {
  place.line + 1 < number or (place.is_removed and place.line + 1 == number)
}

// If one error counts as past another, the other never counts as past it. So going back to an
// earlier error can't fix a later one.
pub proof fn further_on_is_one_way(stage: Stage, first: Diagnostic, second: Diagnostic) {
  claim not (Spot.of(stage, first).comes_before(second)
    and Spot.of(stage, second).comes_before(first))
}

// An error that's further on than one that got past a spot is past that spot too.
pub proof fn further_on_is_transitive(spot: Spot, next: Diagnostic, last: Diagnostic) {
  claim if spot.comes_before(next) and Spot.of(spot.stage, next).comes_before(last) {
    spot.comes_before(last)
  }
}
