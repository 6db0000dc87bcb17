// Puts one attempt's findings together, from its replay, its errors and its clock.
part of findings

pub data Limits { longest_pause: Duration, give_up_after: Duration, log_end: Moment }

type Study { attempt: read Attempt, played: Replay, clock: WorkClock }

pub fn Findings.of(
  attempt: Attempt,
  timeline: Timeline,
  limits: Limits,
  with_time: Bool = false,
) -> Findings {
  spec played = replay.replay(attempt.events)

  // Nobody is said to have given up who passed, or who has edited or run anything lately.
  claim if result.standing is :gave_up {
    every event in attempt.events {
      (event.action is not :run(run) or run.outcome is not :passed)
        and (event.action is :snapshot(_) or limits.log_end - event.time >= limits.give_up_after)
    }
  }

  // Nor is one who only opened the exercise.
  claim if result.standing is :gave_up {
    any event in attempt.events { event.action is not :snapshot(_) }
  }

  // Each error is reported as the tracker found it, with the runs that show, bypass and fix it.
  claim result.errors.size == tracker.follow_errors(played.runs).size
  claim every at, life in tracker.follow_errors(played.runs) {
    is_account_of(result.errors[at], life)
  }

  // Apart from their times, the errors depend on this attempt alone.
  claim every at, error in result.errors {
    found = tracker.follow_errors(played.runs)
    untimed =
      untimed_struggle(attempt, played, found, comparisons.for_endings(found, played.runs), at)
    error == Struggle { ..untimed, lasted: error.lasted, breaks: error.breaks }
  }

  // A struggle lasts for the pauses from its first run to its bypass or its fix, or else to the
  // end.
  spec pauses = pauses_of(attempt.events, timeline, limits.longest_pause)
  claim every error in result.errors { has_lasted(error, played.runs, pauses) }
  claim if result.left_off is some(point) {
    point.worked.micros() == pauses.sum(pause => pause.micros_worked)
  }

  // Every second of work is counted exactly once, and no error gets more than it lasted.
  claim (result.time is not none) == with_time
  claim if result.time is some(spent) {
    adds_up(spent, pauses)
      and spent.errors.size == result.errors.size
      and every at, own in spent.errors { 0s <= own.spent <= result.errors[at].lasted }
  }

  // The change for a fix or a bypass leads to that run, from the last one that showed the error.
  claim every error in result.errors { has_true_changes(error, played.runs) }

  // Whatever is reported from an unreliable stretch is marked,
  claim every error in result.errors {
    if error.is_reliable { rests_on_reliable_runs(error, played, attempt.events.size) }
  }

  // as is a struggle that may have begun in one, as another error.
  claim every error in result.errors {
    every other in result.errors {
      if error.is_reliable and may_continue(error, other) {
        are_reliable(played, other.shown_in[0], error.shown_in[0])
      }
    }
  }

  claim every retry in result.returns {
    retry.is_reliable == are_reliable(played, retry.first_tried_in, retry.run)
  }

  claim if result.left_off is some(point) and point.is_reliable {
    every at, event in attempt.events {
      if event.action is not :snapshot(_) and (every run in played.runs { run.event <= at }) {
        not is_marked(played.unreliable, at)
      }
    }
  }

  // Each such stretch is listed. Without one, nothing is marked.
  claim result.unreliable.size == played.unreliable.size
  claim if played.unreliable.is_empty() {
    result.errors.all(error => error.is_reliable) and result.left_off?.is_reliable != false
  }

  events = attempt.events
  study = Study {
    attempt,
    played: replay.replay(events),
    clock: WorkClock(events, timeline, limits.longest_pause),
  }

  lives = tracker.follow_errors(study.played.runs)
  compared = comparisons.for_endings(lives, study.played.runs)
  standing = Standing.of(events, limits.log_end, limits.give_up_after)
  Findings {
    exercise: attempt.exercise,
    student: attempt.student,
    standing,
    left_off: if standing is :gave_up | :still_working { study.left_off(lives) } else { none },
    errors: List.filled_by(lives.size, index => study.struggle(lives, compared, index)),
    returns: returns.find(study.played.runs).map(found => study.retry(found)),
    unreliable: study.played.unreliable.map(stretch => UnreliableStretch {
      from: events[stretch.first].time,
      to: events[stretch.last].time,
      fault: stretch.fault,
    }),
    time: if with_time { study.time_spent(lives) } else { none },
  }
}

fn Study.left_off(self, lives: [Life]) -> LeftOff {
  proved require @clock.pauses.size == @attempt.events.size
  proved require every at, event in @attempt.events {
    if at == 0 or event.action is :snapshot(_) { @clock.pauses[at].micros_worked == 0 }
  }

  claim result.worked.micros() == @clock.pauses.sum(pause => pause.micros_worked)

  events = @attempt.events
  runs = @played.runs
  last = events.find_last_where(event => event.is_activity()) else panic("the student has started")
  last_run_event = runs.last()?.event else 0
  LeftOff {
    time: events[last].time,
    worked: @clock.between(0, last).worked,
    runs: runs.size,
    last_outcome: runs.last()?.result.outcome,
    stuck_on: lives.find_where(life => life.last().run == runs.size - 1).map(index => index + 1),
    edits_since_run: events[last_run_event..].count(event => event.action is :edit(_)),
    is_reliable: @played.is_reliable(last_run_event, last),
  }
}

fn Study.struggle(self, lives: [Life], compared: Comparisons, index: Int) -> Struggle {
  proved require are_runs_of(@played.runs, @attempt.events, @attempt.events.size)
  proved require every life in lives { is_true_to(life, @played.runs, @played.runs.size) }
  proved require are_in_order(lives, @played.runs.size)
  proved require @clock.pauses.size == @attempt.events.size
  proved require are_comparisons_of(compared, @played.runs)
  claim has_lasted(result, @played.runs, @clock.pauses)
  claim is_account_of(result, lives[index]) and has_true_changes(result, @played.runs)
  claim if result.is_reliable {
    rests_on_reliable_runs(result, @played, @attempt.events.size)
  }

  claim if @played.unreliable.is_empty() { result.is_reliable }
  claim if result.is_reliable { began_reliably(lives[index], lives, @played) }
  claim result == Struggle {
    ..untimed_struggle(@attempt, @played, lives, compared, index),
    lasted: result.lasted,
    breaks: result.breaks,
  }

  life = lives[index]
  runs = @played.runs
  end = event_or_last(life.ended_in(), runs, @attempt.events)
  elapsed = @clock.between(runs[life.first().run].event, end)
  Struggle {
    ..untimed_struggle(@attempt, @played, lives, compared, index),
    lasted: elapsed.worked,
    breaks: elapsed.breaks,
  }
}

// This isn't given the clock, which is how other attempts could reach it.
fn untimed_struggle(
  attempt: Attempt,
  played: Replay,
  lives: [Life],
  compared: Comparisons,
  index: Int,
) -> Struggle {
  proved require are_runs_of(played.runs, attempt.events, attempt.events.size)
  proved require every life in lives { is_true_to(life, played.runs, played.runs.size) }
  proved require are_in_order(lives, played.runs.size)
  proved require are_comparisons_of(compared, played.runs)
  claim is_account_of(result, lives[index]) and has_true_changes(result, played.runs)
  claim if result.is_reliable { rests_on_reliable_runs(result, played, attempt.events.size) }
  claim if result.is_reliable { began_reliably(lives[index], lives, played) }
  claim if played.unreliable.is_empty() { result.is_reliable }

  life = lives[index]
  runs = played.runs
  hidden_in = life.hidden_in.filter(run => run < (life.bypassed_in else runs.size))
  Struggle {
    number: index + 1,
    stage: life.spot.stage,
    kind: life.kind,
    first_seen: seen(life.first(), runs),
    last_seen: seen(life.last(), runs),
    lasted: 0s,
    breaks: 0,
    shown_in: life.sightings.map(sighting => sighting.run + 1),
    hidden_before: hidden_by(life.past.hidden_in, runs),
    hidden: hidden_by(hidden_in, runs),
    repeats: life.past.repeats.map(earlier => earlier + 1),
    bypass: life.bypassed_in.map(run => ending(life, run, runs, compared)),
    fix: life.fixed_in.map(run => ending(life, run, runs, compared)),
    is_reliable: is_reliable_life(life, lives, played, attempt.events),
  }
}

// Whether no unreliable stretch touches what's said of the error. That goes on after a bypass,
// since a later run could show or fix it.
fn is_reliable_life(life: Life, lives: [Life], played: Replay, events: [Event]) -> Bool {
  var first = first_run_named(life, lives)

  // The search is slow among many errors, and only matters if there's a stretch to find.
  if not played.unreliable.is_empty() { first = min(first, earliest_start(life, lives)) }
  played.is_reliable(played.runs[first].event, event_or_last(life.fixed_in, played.runs, events))
}

// A struggle also names the runs that hid it before it showed, and the error that it brings back.
fn first_run_named(life: Life, lives: [Life]) -> Int {
  first = life.first().run
  min(
    life.past.hidden_in.min() else first,
    life.past.repeats.map(earlier => lives[earlier].first().run) else first,
  )
}

// A wrong replay can make two errors of one. So an error may really have begun with any other of
// its stage and kind that was open just before it showed. Returns the first run of the oldest.
fn earliest_start(life: Life, lives: [Life]) -> Int {
  claim result <= life.first().run
  claim every other in lives {
    if was_open_before(other, life) { result <= other.first().run }
  }

  first = life.first().run
  var earliest = first
  for other in lives {
    was_open = (other.fixed_in else first) >= first
    if was_open
        and other.first().run < earliest
        and other.spot.stage == life.spot.stage
        and other.kind == life.kind {
      earliest = other.first().run
    }
  }

  earliest
}

// Where something ends among the events: at the run that ended it, or else with the attempt.
fn event_or_last(ended_in: Int?, runs: [Run], events: [Event]) -> Int {
  if ended_in is some(run) { runs[run].event } else { events.size - 1 }
}

fn Study.retry(self, found: Return) -> Retry {
  run = @played.runs[found.run]
  Retry {
    run: found.run + 1,
    time: run.time,
    first_tried_in: found.first_tried_in + 1,
    is_reliable: @played.is_reliable(@played.runs[found.first_tried_in].event, run.event),
  }
}

fn seen(sighting: Sighting, runs: [Run]) -> Seen {
  run = runs[sighting.run]
  line = sighting.line
  Seen { time: run.time, line, code: run.line_text(line), message: sighting.message }
}

fn hidden_by(hiding: [Int], runs: [Run]) -> Hidden? {
  if hiding.is_empty() { return none }

  var behind = List<Text>()
  for run in hiding {
    if runs[run].result.errors.first() is some(error) { behind.push_unique(error.kind) }
  }

  Hidden { runs: hiding.map(run => run + 1), behind }
}

fn ending(life: Life, run: Int, runs: [Run], compared: Comparisons) -> Ending {
  last = life.last()
  Ending {
    run: run + 1,
    time: runs[run].time,
    change: Change {
      hunks: compared[(last.run, run)],
      error_line: last.line,
      new_error_line: line_after(last.line, runs[last.run + 1..=run]),
    },
  }
}

// Follows the line with this number through some later runs.
fn line_after(number: LineNumber, later: [Run]) -> Int? {
  var place = Place { line: number - 1 }
  for run in later { place = run.line_map.follow(place) }
  if place.is_removed { none } else { place.line + 1 }
}
