// What the claims about findings mean, in terms of the runs and pauses. None of this is built.
part of findings

// It has the error's stage and kind, and the runs that showed, bypassed and fixed it.
spec fn is_account_of(error: Struggle, life: Life) -> Bool {
  error.stage == life.spot.stage
    and error.kind == life.kind
    and error.shown_in.size == life.sightings.size
    and (every at, sighting in life.sightings { error.shown_in[at] == sighting.run + 1 })
    and error.fix?.run == life.fixed_in.map(run => run + 1)
    and error.bypass?.run == life.bypassed_in.map(run => run + 1)
}

spec fn has_true_changes(error: Struggle, runs: [Run]) -> Bool {
  every end in [error.fix, error.bypass] {
    if end is some(ending) {
      error.shown_in.last() is some(last)
        and 1 <= last < ending.run <= runs.size
        and ending.change.hunks.value
          == change.between(runs[last - 1].code, runs[ending.run - 1].code)
    }
  }
}

spec fn has_lasted(error: Struggle, runs: [Run], pauses: [Pause]) -> Bool {
  first = error.shown_in.first() else return false
  start = runs.get(first - 1) else return false
  ending = error.bypass else error.fix
  from = start.event + 1
  to = if ending is some(end) {
    if runs.get(end.run - 1) is some(run) { run.event + 1 } else { -1 }
  } else {
    pauses.size
  }

  0 <= from <= to <= pauses.size
    and is_elapsed(Elapsed { worked: error.lasted, breaks: error.breaks }, pauses[from..to])
}

// Whether every run that the struggle names is reliable, and if it's still open, all that came
// since.
spec fn rests_on_reliable_runs(error: Struggle, played: Replay, event_count: Int) -> Bool {
  (every run in error.shown_in { is_reliable_run(played, run) })
    and (error.hidden_before is not some(hidden)
      or every run in hidden.runs { is_reliable_run(played, run) })
    and (error.hidden is not some(hidden)
      or every run in hidden.runs { is_reliable_run(played, run) })
    and (error.bypass is not some(bypass) or is_reliable_run(played, bypass.run))
    and error.shown_in.first() is some(first)
    and if error.fix is some(fix) {
      are_reliable(played, first, fix.run)
    } else {
      1 <= first <= played.runs.size and every event in played.runs[first - 1].event..event_count {
        not is_marked(played.unreliable, event)
      }
    }
}

// Whether `other` has the error's stage and kind, and was open just before its first run.
spec fn may_continue(error: Struggle, other: Struggle) -> Bool {
  first = error.shown_in.first() else return false
  other.stage == error.stage
    and other.kind == error.kind
    and other.shown_in.first() is some(began)
    and began < first
    and (other.fix is not some(fix) or fix.run >= first)
}

// The same, of the tracker's errors.
spec fn was_open_before(other: Life, life: Life) -> Bool {
  other.spot.stage == life.spot.stage
    and other.kind == life.kind
    and other.first().run < life.first().run
    and (other.fixed_in is not some(fix) or fix >= life.first().run)
}

spec fn began_reliably(life: Life, lives: [Life], played: Replay) -> Bool {
  every other in lives {
    if was_open_before(other, life) {
      are_reliable(played, other.first().run + 1, life.first().run + 1)
    }
  }
}

spec fn is_reliable_run(played: Replay, number: Int) -> Bool {
  1 <= number <= played.runs.size
    and not is_marked(played.unreliable, played.runs[number - 1].event)
}

// Whether no unreliable stretch has either of the runs with these numbers, or lies between them.
spec fn are_reliable(played: Replay, first: Int, last: Int) -> Bool {
  1 <= first <= last <= played.runs.size and every stretch in played.unreliable {
    stretch.last < played.runs[first - 1].event or played.runs[last - 1].event < stretch.first
  }
}

spec fn adds_up(spent: TimeSpent, pauses: [Pause]) -> Bool {
  spent.worked.micros() == pauses.sum(pause => pause.micros_worked)
    and spent.worked.micros()
      == spent.before_first_run.micros()
        + spent.after_passing.micros()
        + spent.errors.sum(error => error.spent.micros())
        + spent.stalls.sum(stall => stall.spent.micros())
}

spec fn has_own_times(spent: TimeSpent) -> Bool {
  spent.before_first_run.micros() == micros_of(:start, spent.spells)
    and spent.after_passing.micros() == micros_of(:after_passing, spent.spells)
    and (every at, own in spent.errors {
      own.spent.micros() == micros_of(:error(at), spent.spells)
    })
    and every at, stall in spent.stalls {
      stall.spent.micros() == micros_of(:stall(at), spent.spells)
    }
}

// It has the stall's runs, and is marked just if a stretch has an event from the first of them to
// the fix, or else to the end.
spec fn is_report_of(timed: TimedStall, stall: Stall, played: Replay, event_count: Int) -> Bool {
  first = timed.shown_in.first() else return false
  timed.outcome == stall.outcome
    and timed.shown_in.size == stall.shown_in.size
    and (every at, run in stall.shown_in { timed.shown_in[at] == run + 1 })
    and timed.fix?.run == stall.fixed_in.map(run => run + 1)
    and 1 <= first <= played.runs.size
    and timed.is_reliable
      == if timed.fix is some(fix) {
        are_reliable(played, first, fix.run)
      } else {
        every stretch in played.unreliable {
          stretch.last < played.runs[first - 1].event or stretch.first >= event_count
        }
      }
}

// The working time from an error's first run to its bypass or its fix, or else to the end.
spec fn micros_lived(life: Life, runs: [Run], pauses: [Pause]) -> Int {
  from = ledger.start_of(life.first().run + 1, runs, pauses)
  to = ledger.start_of((life.ended_in() else runs.size) + 1, runs, pauses)
  if 0 <= from <= to <= pauses.size {
    pauses[from..to].sum(pause => pause.micros_worked)
  } else {
    0
  }
}
