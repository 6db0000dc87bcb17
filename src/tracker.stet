// Follows every error through an attempt's runs.
import ./events { Diagnostic, Stage }
import ./life { Life, Past }
import ./replay { Run }
import ./spot { Spot, is_at }
import ./story {
  are_in_order, is_just_shown, is_new, is_open_at, is_recording, is_reported_at, is_shown_as,
  is_shown_by, is_true_to, shows, shows_again, spot_in,
}

// Returns the errors in the order that they first showed.
pub fn follow_errors(runs: [Run]) -> List<Life> {
  claim every life in result { is_true_to(life, runs, runs.size) }
  claim are_in_order(result, runs.size)

  var lives = List<Life>()
  for index, run in runs {
    invariant are_in_order(lives, index)
    invariant every life in lives {
      is_true_to(life, runs, index) and life.spot == spot_in(life, runs, index - 1)
    }

    for edit life in lives {
      life.follow(run.line_map)
      prove life.spot == spot_in(life, runs, index)
      prove is_true_to(life, runs, index)
    }

    prove every life in lives {
      is_true_to(life, runs, index) and life.spot == spot_in(life, runs, index)
    }

    if run.result.outcome.failed_in is some(stage) {
      record_errors(edit lives, runs[..index + 1], stage)
    }

    prove every life in lives {
      is_just_shown(life, runs[index].result, index)
        or (is_true_to(life, runs, index)
          and life.spot == spot_in(life, runs, index)
          and not (life.fixed_in is none
            and is_reported_at(life.spot, life.kind, runs[index].result)))
    }

    for edit life in lives { life.settle(index, run.result) }
  }

  lives
}

// Here and below, `runs` ends with the run that's being looked at.
fn record_errors(edit lives: List<Life>, runs: [Run], stage: Stage) {
  proved require runs.size > 0 and runs[runs.size - 1].result.outcome.failed_in == stage
  proved require every life in lives { life.last().run < runs.size - 1 }
  spec now = runs.size - 1
  spec reported = runs[now].result

  // The errors so far keep their places in the list, and all that may happen to one is to show.
  claim is_recording(old lives, lives, reported, now)
  claim if are_in_order(old lives, now) { are_in_order(lives, now) }

  // An open error that's reported where it now is shows again as itself, and not as a new one.
  claim shows_again(old lives, lives, stage, reported.errors, now)
  claim every at in (old lives).size..lives.size { is_new(lives[at], old lives) }

  // No report is dropped.
  claim every error in reported.errors {
    any life in lives { shows(life, error, now) }
  }

  // Each step takes what those before it left, so that no guess can take a surer match's place.
  var search = show_on_own_lines(edit lives, runs, stage)
  search.show_carried(edit lives, runs)
  search.show_rewritten(edit lives, runs)
  search.add_new_errors(edit lives, runs)
}

// What's still to be paired up, in the run that's being looked at.
type Search {
  stage: Stage,
  // The positions of the stage's open errors that haven't shown in it, oldest first.
  missing: List<Size> = [],
  unclaimed: Map<ReportKey, Diagnostic> = Map(),  // For each key with no error, its first report.
  before: ProofOnly<List<Life>>,                  // The errors as they were before this run.
}

// Reports of one kind on one line are one error, which shows as the first of them.
type ReportKey = (Int, Text)

fn key_of(report: Diagnostic) -> ReportKey { (report.line, report.kind) }

// Gives each report to the open errors of its kind that are on its line, and returns what's left.
fn show_on_own_lines(edit lives: List<Life>, runs: [Run], stage: Stage) -> Search {
  proved require runs.size > 0 and runs[runs.size - 1].result.outcome.failed_in == stage
  proved require every life in lives { life.last().run < runs.size - 1 }
  claim is_under_way(result, lives, runs) and identical(result.before, old lives)

  run = runs.size - 1
  reports = runs[run].result.errors
  var search = Search { stage, before: proof_only(lives) }
  for done, report in reports {
    invariant lives.size == (old lives).size
      and is_recording(old lives, lives, runs[run].result, run)
    invariant every at in 0..lives.size { lives[at].spot.place == (old lives)[at].spot.place }

    // Each report so far has been matched with every open error that's on its line.
    invariant shows_again(old lives, lives, stage, reports[..done], run)
    invariant are_unclaimed(search, reports)
      and none_is_dropped(search, lives, reports[..done], run)

    if not show_matching(edit lives, run, stage, report, reports) {
      _ = search.unclaimed.get_or_insert(key_of(report), report)
    }
  }

  for at, life in lives {
    invariant are_missing(search, lives, run) and every found in search.missing { found < at }

    if life.is_open() and life.last().run != run and life.spot.stage == stage {
      search.missing.push(at)
    }
  }

  search
}

// Only an error's first report can say that it was carried to that line.
fn Search.show_carried(edit self, edit lives: List<Life>, runs: [Run]) {
  proved require is_under_way(self, lives, runs)
  claim is_under_way(self, lives, runs) and identical(@before, old @before)

  for report in @unclaimed.values() {
    found = @missing.find_where(at => was_carried(lives[at], runs, report)) else continue
    @pair(edit lives, runs, found, key_of(report))
  }
}

// Any report can say that its line was rewritten, and the earliest gets the error.
fn Search.show_rewritten(edit self, edit lives: List<Life>, runs: [Run]) {
  proved require is_under_way(self, lives, runs)
  claim is_under_way(self, lives, runs) and identical(@before, old @before)

  run = runs[runs.size - 1]
  for report in run.result.errors {
    if not @unclaimed.has(key_of(report)) { continue }

    found = @missing.find_where(at => was_rewritten(lives[at], run, report)) else continue
    @pair(edit lives, runs, found, key_of(report))
  }
}

// Gives an unclaimed report to the error at this position in `missing`.
fn Search.pair(edit self, edit lives: List<Life>, runs: [Run], found: Size, key: ReportKey) {
  proved require is_under_way(self, lives, runs)
  proved require found < @missing.size and lives[@missing[found]].kind == key.1
  claim is_under_way(self, lives, runs) and identical(@before, old @before)

  // An error that has been found in this run stays where it was found.
  claim every at, was in old lives {
    if was.last().run == runs.size - 1 { identical(lives[at], was) }
  }

  run = runs.size - 1
  first = @unclaimed.swap_remove(key) else panic("it's unclaimed")
  lives[@missing.remove(found)].show(run, first, runs[run].result.errors)
}

// The reports that are left begin new errors, in the order that the run lists them.
fn Search.add_new_errors(edit self, edit lives: List<Life>, runs: [Run]) {
  proved require is_under_way(self, lives, runs)
  claim is_under_way(self, lives, runs) and identical(@before, old @before)
  claim every report in runs[runs.size - 1].result.errors {
    not @unclaimed.has((report.line, report.kind))
  }

  run = runs.size - 1
  reports = runs[run].result.errors
  for report in reports {
    first = @unclaimed.swap_remove(key_of(report)) else continue
    past = Past {
      hidden_in: runs_that_hid(Spot.of(@stage, first, reports), runs),
      repeats: lives.find_last_where(life => has_come_back(life, runs, @stage, first)),
    }

    lives.push(Life(run, @stage, first, reports, past))
  }
}

// Returns whether any open error matched. Several can, if their lines were joined.
fn show_matching(
  edit lives: List<Life>,
  run: Int,
  stage: Stage,
  error: Diagnostic,
  reports: [Diagnostic],
) -> Bool {
  claim result == any life in old lives { is_open_at(life, stage, error) }
  claim lives.size == (old lives).size
  claim if are_in_order(old lives, run) { are_in_order(lives, run) }
  claim every at, was in old lives {
    if is_open_at(was, stage, error) and was.last().run != run {
      is_shown_as(was, lives[at], stage, error, reports, run)
    } else {
      identical(lives[at], was)
    }
  }

  var is_known = false
  for edit life in lives {
    if life.is_open() and life.matches(stage, error) {
      life.show(run, error, reports)
      is_known = true
    }
  }

  is_known
}

// Whether the report has the error's kind and last message, on a line that was just written in
// place of its own.
fn was_rewritten(life: Life, run: Run, error: Diagnostic) -> Bool {
  claim if result { error.kind == life.kind }

  life.line_in_run_before is some(line)
    and error.kind == life.kind
    and error.message == life.last().message
    and run.line_map.rewrites.has(line, error.line - 1)
}

// Whether the student carried an open error to a line that the line maps don't connect with its
// own. That happens when they cut it and only paste it after a run, retype it somewhere else, or
// split its line. It also happens at the end of the file, as a blank last line comes and goes.
fn was_carried(life: Life, runs: [Run], error: Diagnostic) -> Bool {
  claim if result { error.kind == life.kind }

  if error.kind != life.kind { return false }

  latest = runs[runs.size - 1]
  earlier = runs[life.last().run]
  if earlier.is_end(life.last().line) and latest.is_end(error.line) { return true }

  old_text = earlier.line_text(life.last().line)
  new_text = latest.line_text(error.line)
  is_removed = life.spot.place.is_removed
  is_in_place = not is_removed and latest.line_text(life.spot.place.line + 1) == old_text
  is_piece = not new_text.is_empty() and old_text.contains(new_text)
  is_alike =
    new_text == old_text or (error.message == life.last().message and (is_removed or is_piece))

  is_alike and not is_in_place and was_written_in(runs[life.last().run + 1..], error.line - 1)
}

// Whether a line of the last of these runs was added or changed for any of them. Indenting a line
// isn't writing it.
fn was_written_in(runs: [Run], line: Int) -> Bool {
  claim if runs.is_empty() { not result }

  var earlier = line
  for run in reverse runs {
    earlier = run.line_map.origin_at_any_indent(earlier) else return true
  }

  false
}

// Goes back from a new error's first run, for as long as its line was there and wasn't passed.
fn runs_that_hid(spot: Spot, runs: [Run]) -> List<Int> {
  claim every run in result { run < runs.size - 1 }

  var hiding = List<Int>(), earlier = spot
  for run in reverse 1..runs.size {
    earlier = earlier.earlier(runs[run].line_map) else break
    if earlier.is_passed_by(runs[run - 1].result) { break }

    hiding.push(run - 1)
  }

  hiding.reversed()
}

// Whether a new error is a fixed one over again, in code that had it before.
fn has_come_back(life: Life, runs: [Run], stage: Stage, error: Diagnostic) -> Bool {
  if life.is_open() or life.spot.stage != stage or life.kind != error.kind { return false }

  text = runs[runs.size - 1].line_text(error.line)
  is_same_line = life.spot.is_on(error.line)
    or (life.spot.place.is_removed and was_written_in(runs[life.last().run + 1..], error.line - 1))

  is_same_line and life.sightings.any(seen => runs[seen.run].line_text(seen.line) == text)
}

// What holds from one step of a search to the next.
spec fn is_under_way(search: Search, lives: [Life], runs: [Run]) -> Bool {
  latest = runs.last() else return false
  run = latest.result
  now = runs.size - 1
  before = search.before
  run.outcome.failed_in == search.stage
    and is_recording(before, lives, run, now)
    and (not are_in_order(before, now) or are_in_order(lives, now))
    and shows_again(before, lives, search.stage, run.errors, now)
    and (every at in before.size..lives.size { is_new(lives[at], before) })
    and are_missing(search, lives, now)
    and are_unclaimed(search, run.errors)
    and none_is_dropped(search, lives, run.errors, now)
}

spec fn are_missing(search: Search, lives: [Life], now: Int) -> Bool {
  missing = search.missing
  (every at in missing {
    at < lives.size
      and lives[at].fixed_in is none
      and lives[at].spot.stage == search.stage
      and lives[at].last().run < now
  })
    and every later in 0..missing.size {
      every earlier in 0..later { missing[earlier] < missing[later] }
    }
}

// Each is one of the reports, and isn't on the line of an error of its kind that was open.
spec fn are_unclaimed(search: Search, reports: [Diagnostic]) -> Bool {
  every key, first in search.unclaimed {
    reports.has(first)
      and key == (first.line, first.kind)
      and every was in search.before { not is_open_at(was, search.stage, first) }
  }
}

spec fn none_is_dropped(search: Search, lives: [Life], reports: [Diagnostic], now: Int) -> Bool {
  every report in reports {
    search.unclaimed.has((report.line, report.kind))
      or any life in lives { shows(life, report, now) }
  }
}
