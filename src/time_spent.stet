// Works out, for --time, where one attempt's time went.
part of findings

fn Study.time_spent(self, lives: [Life]) -> TimeSpent {
  proved require are_runs_of(@played.runs, @attempt.events, @attempt.events.size)
  proved require every life in lives { is_true_to(life, @played.runs, @played.runs.size) }
  proved require are_in_order(lives, @played.runs.size)
  proved require @clock.pauses.size == @attempt.events.size
  proved require @clock.pauses.first() is not some(pause) or pause.micros_worked == 0
  claim adds_up(result, @clock.pauses)
  claim result.errors.size == lives.size
  claim every at, own in result.errors {
    0 <= own.spent.micros() <= micros_lived(lives[at], @played.runs, @clock.pauses)
  }

  // Each part has just the pauses after the runs that are its own.
  claim are_spells_of(result.spells, @played.runs, @clock.pauses) and has_own_times(result)
  claim result.spells[0].owner is :start
  claim every run in 0..@played.runs.size {
    is_owner(result.spells[run + 1].owner, run, @played.runs, lives, stalls.find(@played.runs))
  }

  claim result.stalls.size == stalls.find(@played.runs).size
  claim every at, stall in stalls.find(@played.runs) {
    is_report_of(result.stalls[at], stall, @played, @attempt.events.size)
  }

  events = @attempt.events
  found = stalls.find(@played.runs)
  spells = ledger.spells(events, @played, @clock, lives, found)
  proof ledger.spells_add_up(spells, @played.runs, @clock.pauses, 0, spells.size)
  totals = Ledger.of(spells, lives.size, found.size)
  prove every at, life in lives {
    0 <= micros_of(:error(at), spells) <= micros_lived(life, @played.runs, @clock.pauses)
  } by {
    ledger.within_range(
      spells,
      :error(at),
      life.first().run + 1,
      (life.ended_in() else @played.runs.size) + 1,
    )
    ledger.spells_add_up(
      spells,
      @played.runs,
      @clock.pauses,
      life.first().run + 1,
      (life.ended_in() else @played.runs.size) + 1,
    )
  }

  timed_errors = List.filled_by(lives.size, index => TimedError {
    spent: totals.errors[index].worked,
    breaks: totals.errors[index].breaks,
    costliest: seen(costliest_sighting(lives[index], index, spells), @played.runs),
  })

  timed_stalls =
    List.filled_by(found.size, index => @timed_stall(found[index], totals.stalls[index]))
  prove timed_errors.map(error => error.spent.micros())
    == totals.errors.map(own => own.worked.micros())
  prove timed_errors.sum(error => error.spent.micros())
    == totals.errors.sum(own => own.worked.micros())
  prove timed_stalls.map(stall => stall.spent.micros())
    == totals.stalls.map(own => own.worked.micros())
  prove timed_stalls.sum(stall => stall.spent.micros())
    == totals.stalls.sum(own => own.worked.micros())
  TimeSpent {
    worked: @clock.between(0, events.size - 1).worked,
    before_first_run: totals.start.worked,
    after_passing: totals.after_passing.worked,
    errors: timed_errors,
    stalls: timed_stalls,
    spells,
  }
}

// `index` is the error's position. On a tie, it's the message that showed first.
fn costliest_sighting(life: Life, index: Int, spells: [Spell]) -> Sighting {
  var by_message = Map<Str, Duration>()
  for sighting in life.sightings {
    edit spent = by_message.get_or_insert(sighting.message, 0s)
    after = spells[sighting.run + 1]
    if after.owner == :error(index) { spent += after.elapsed.worked }
  }

  life.sightings.max_by(sighting => by_message[sighting.message]) else panic("it has shown")
}

fn Study.timed_stall(self, stall: Stall, own: Elapsed) -> TimedStall {
  proved require is_stall_of(stall, @played.runs)
  claim result.spent == own.worked and is_report_of(result, stall, @played, @attempt.events.size)

  runs = @played.runs
  first = runs[stall.shown_in[0]]
  last = runs[stall.shown_in[stall.shown_in.size - 1]]
  TimedStall {
    outcome: stall.outcome,
    spent: own.worked,
    breaks: own.breaks,
    shown_in: stall.shown_in.map(run => run + 1),
    fix: stall.fixed_in.map(run => Ending {
      run: run + 1,
      time: runs[run].time,
      change: Change { hunks: Frozen.of(change.between(last.code, runs[run].code)) },
    }),
    is_reliable: @played.is_reliable(
      first.event,
      event_or_last(stall.fixed_in, runs, @attempt.events),
    ),
    began: first.time,
  }
}
