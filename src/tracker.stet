// Follows every error through an attempt's runs.
import ./events { Diagnostic, Stage }
import ./life { Life, Past }
import ./replay { Run }
import ./spot { Spot, is_at }
import ./story {
  are_in_order, is_just_shown, is_new, is_open_at, is_recording, is_reported_at, is_shown_as,
  is_shown_by, is_true_to, shows, shows_again, spot_in,
}

// Returns the errors in the order that they first showed.
pub fn follow_errors(runs: [Run]) -> List<Life> {
  claim every life in result { is_true_to(life, runs, runs.size) }
  claim are_in_order(result, runs.size)

  var lives = List<Life>()
  for index, run in runs {
    invariant are_in_order(lives, index)
    invariant every life in lives {
      is_true_to(life, runs, index) and life.spot == spot_in(life, runs, index - 1)
    }

    for edit life in lives {
      life.follow(run.line_map)
      prove life.spot == spot_in(life, runs, index)
      prove is_true_to(life, runs, index)
    }

    prove every life in lives {
      is_true_to(life, runs, index) and life.spot == spot_in(life, runs, index)
    }

    if run.result.outcome.failed_in is some(stage) {
      record_errors(edit lives, runs[..index + 1], stage)
    }

    prove every life in lives {
      is_just_shown(life, runs[index].result, index)
        or (is_true_to(life, runs, index)
          and life.spot == spot_in(life, runs, index)
          and not (life.fixed_in is none
            and is_reported_at(life.spot, life.kind, runs[index].result)))
    }

    for edit life in lives { life.settle(index, run.result) }
  }

  lives
}

// Here and below, `runs` ends with the run that's being looked at.
fn record_errors(edit lives: List<Life>, runs: [Run], stage: Stage) {
  proved require runs.size > 0 and runs[runs.size - 1].result.outcome.failed_in == stage
  proved require every life in lives { life.last().run < runs.size - 1 }
  spec now = runs.size - 1
  spec reported = runs[now].result

  // The errors so far keep their places in the list, and all that may happen to one is to show.
  claim is_recording(old lives, lives, reported, now)
  claim if are_in_order(old lives, now) { are_in_order(lives, now) }

  // An open error that's reported where it now is shows again as itself, and not as a new one.
  claim shows_again(old lives, lives, stage, reported.errors, now)
  claim every at in (old lives).size..lives.size { is_new(lives[at], old lives) }

  // No report is dropped.
  claim every error in reported.errors {
    any life in lives { shows(life, error, now) }
  }

  run = runs.size - 1
  errors = runs[run].result.errors

  // Errors that are on their own lines go first, so that no guess can take one's place.
  var unmatched = List<Size>()
  for done, error in errors {
    invariant lives.size == (old lives).size and is_recording(old lives, lives, reported, now)
    invariant every at in 0..lives.size { lives[at].spot.place == (old lives)[at].spot.place }

    // Each report so far has been matched with every open error that's on its line.
    invariant shows_again(old lives, lives, stage, errors[..done], now)

    if not show_matching(edit lives, run, stage, error, errors) { unmatched.push(done) }
  }

  var missing = List<Size>()
  for at, life in lives {
    if life.is_open() and life.last().run != run { missing.push(at) }
  }

  for clue in Clue.all {
    for at in unmatched {
      show_by_clue(edit lives, missing, runs, stage, errors[at], clue)
    }
  }

  for error in errors { record_error(edit lives, runs, stage, error) }
}

fn record_error(edit lives: List<Life>, runs: [Run], stage: Stage, error: Diagnostic) {
  proved require runs.size > 0
  proved require every life in lives {
    if life.last().run == runs.size - 1 { is_at(life.spot.place, life.last().line) }
  }

  spec now = runs.size - 1
  claim if are_in_order(old lives, now) { are_in_order(lives, now) }
  claim (old lives).size <= lives.size <= (old lives).size + 1
  claim every at, was in old lives {
    identical(lives[at], was)
      or is_shown_as(was, lives[at], stage, error, runs[now].result.errors, now)
  }

  claim if lives.size > (old lives).size {
    is_shown_by(lives[lives.size - 1], stage, error, runs[now].result.errors, now)
      and every life in old lives { not is_open_at(life, stage, error) }
  }

  claim any life in lives { shows(life, error, now) }

  run = runs.size - 1
  reports = runs[run].result.errors
  if show_matching(edit lives, run, stage, error, reports) { return }

  past = Past {
    hidden_in: runs_that_hid(Spot.of(stage, error, reports), runs),
    repeats: lives.find_last_where(life => has_come_back(life, runs, stage, error)),
  }

  lives.push(Life(run, stage, error, reports, past))
}

// Returns whether any open error matched. Several can, if their lines were joined.
fn show_matching(
  edit lives: List<Life>,
  run: Int,
  stage: Stage,
  error: Diagnostic,
  reports: [Diagnostic],
) -> Bool {
  claim result == any life in old lives { is_open_at(life, stage, error) }
  claim lives.size == (old lives).size
  claim if are_in_order(old lives, run) { are_in_order(lives, run) }
  claim every at, was in old lives {
    if is_open_at(was, stage, error) and was.last().run != run {
      is_shown_as(was, lives[at], stage, error, reports, run)
    } else {
      identical(lives[at], was)
    }
  }

  var is_known = false
  for edit life in lives {
    if life.is_open() and life.matches(stage, error) {
      life.show(run, error, reports)
      is_known = true
    }
  }

  is_known
}

// What may show that a report is of an open error that was thought to be elsewhere, strongest
// first.
type Clue = carried | rewritten

// Gives a report to the oldest open error that the clue points to, unless it's already another's.
// `missing` has the positions of the open errors that weren't on their own lines.
fn show_by_clue(
  edit lives: List<Life>,
  missing: [Size],
  runs: [Run],
  stage: Stage,
  error: Diagnostic,
  clue: Clue,
) {
  proved require runs.size > 0 and runs[runs.size - 1].result.outcome.failed_in == stage
  spec now = runs.size - 1
  claim lives.size == (old lives).size and is_recording(old lives, lives, runs[now].result, now)
  claim if are_in_order(old lives, now) { are_in_order(lives, now) }

  // An error that has been found in this run stays where it was found.
  claim every at, was in old lives {
    if was.last().run == now { identical(lives[at], was) }
  }

  run = runs.size - 1
  found = missing.first_where(at => {
    is_missing(lives[at], run, stage, error.kind) and match clue {
      :carried => was_carried(lives[at], runs, error)
      :rewritten => was_rewritten(lives[at], runs[run], error)
    }
  }) else return

  if lives.any(life => life.is_open() and life.matches(stage, error)) { return }

  // Reports of one kind on one line are one error, which shows as the first of them. Only that one
  // can say that it was carried.
  reports = runs[run].result.errors
  first = reports.first_where(other => other.line == error.line and other.kind == error.kind)
    else panic("it's one of the reports")
  if clue is :rewritten or first == error { lives[found].show(run, first, reports) }
}

// Whether it's an open error of this stage and kind, which hasn't yet been found in the run.
fn is_missing(life: Life, run: Int, stage: Stage, kind: Str) -> Bool {
  claim if result {
    life.fixed_in is none
      and life.spot.stage == stage
      and life.kind == kind
      and life.last().run != run
  }

  life.is_open() and life.last().run != run and life.spot.stage == stage and life.kind == kind
}

// Whether the report has the error's last message, on a line just written in place of its own.
fn was_rewritten(life: Life, run: Run, error: Diagnostic) -> Bool {
  life.earlier_place is some(place)
    and not place.is_removed
    and error.message == life.last().message
    and run.line_map.rewrites.has(place.line, error.line - 1)
}

// Whether the student carried an open error to a line that the line maps don't connect with its
// own. That happens when they cut it and only paste it after a run, retype it somewhere else, or
// split its line. It also happens at the end of the file, as a blank last line comes and goes.
fn was_carried(life: Life, runs: [Run], error: Diagnostic) -> Bool {
  latest = runs[runs.size - 1]
  earlier = runs[life.last().run]
  if earlier.is_end(life.last().line) and latest.is_end(error.line) { return true }

  old_text = earlier.line_text(life.last().line)
  new_text = latest.line_text(error.line)
  is_removed = life.spot.place.is_removed
  is_in_place = not is_removed and latest.line_text(life.spot.place.line + 1) == old_text
  is_piece = not new_text.is_empty() and old_text.contains(new_text)
  is_alike =
    new_text == old_text or (error.message == life.last().message and (is_removed or is_piece))

  is_alike and not is_in_place and was_written_in(runs[life.last().run + 1..], error.line - 1)
}

// Whether a line of the last of these runs was added or changed for any of them. Indenting a line
// isn't writing it.
fn was_written_in(runs: [Run], line: Int) -> Bool {
  claim if runs.is_empty() { not result }

  var earlier = line
  for run in reverse runs {
    earlier = run.line_map.origin_at_any_indent(earlier) else return true
  }

  false
}

// Goes back from a new error's first run, for as long as its line was there and wasn't passed.
fn runs_that_hid(spot: Spot, runs: [Run]) -> List<Int> {
  claim every run in result { run < runs.size - 1 }

  var hiding = List<Int>(), earlier = spot
  for run in reverse 1..runs.size {
    earlier = earlier.earlier(runs[run].line_map) else break
    if earlier.is_passed_by(runs[run - 1].result) { break }

    hiding.push(run - 1)
  }

  hiding.reversed()
}

// Whether a new error is a fixed one over again, in code that had it before.
fn has_come_back(life: Life, runs: [Run], stage: Stage, error: Diagnostic) -> Bool {
  if life.is_open() or life.spot.stage != stage or life.kind != error.kind { return false }

  text = runs[runs.size - 1].line_text(error.line)
  is_same_line = life.spot.is_on(error.line)
    or (life.spot.place.is_removed and was_written_in(runs[life.last().run + 1..], error.line - 1))

  is_same_line and life.sightings.any(seen => runs[seen.run].line_text(seen.line) == text)
}
