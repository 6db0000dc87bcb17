// Gives each pause of an attempt to one thing, and adds up what each of them got.
import ./events { Event }
import ./life { Life }
import ./replay { Replay, Run }
import ./stalls { Stall }
import ./work_clock { Elapsed, WorkClock }

// What a pause belongs to. Errors and stalls are named by their positions.
pub type Owner = start | error(Int) | stall(Int) | after_passing

// All the pauses before the first run, or from one run to the next, or after the last.
pub data Spell { owner: Owner, elapsed: Elapsed, is_reliable: Bool }

// Returns the spell before the first run, and then the one after each run.
pub fn spells(
  events: [Event],
  played: Replay,
  clock: WorkClock,
  lives: [Life],
  stalls: [Stall],
) -> List<Spell> {
  runs = played.runs
  owners = run_owners(runs, lives, stalls)
  List.filled_by(runs.size + 1, at => {
    first = if at == 0 { 0 } else { runs[at - 1].event }
    last = if at == runs.size { events.size - 1 } else { runs[at].event }
    Spell {
      owner: if at == 0 { :start } else { owners[at - 1] else panic("each run shows something") },
      elapsed: clock.between(first, last),
      is_reliable: are_pauses_reliable(events, played, first, last),
    }
  })
}

// For each run, what the pauses after it belong to.
fn run_owners(runs: [Run], lives: [Life], stalls: [Stall]) -> List<Owner?> {
  var owners: List<Owner?> = runs.map(run => {
    if run.result.outcome is :passed { some(Owner.after_passing) } else { none }
  })

  for index, stall in stalls {
    for run in stall.shown_in { owners[run] = Owner.stall(index) }
  }

  // One report shows several errors if their lines were joined. The oldest of them gets the time.
  for index, life in reverse lives {
    for sighting in life.sightings {
      first = runs[sighting.run].result.errors[0]
      if first.kind == life.kind and first.line == sighting.line {
        owners[sighting.run] = Owner.error(index)
      }
    }
  }

  owners
}

// Whether no unreliable stretch touches a pause among the events from `first` to `last`, inclusive.
// Snapshots before the first edit or run, or after the last, aren't in any pause.
fn are_pauses_reliable(events: [Event], played: Replay, first: Int, last: Int) -> Bool {
  among = events[first..last + 1]
  from = among.find_where(event => event.is_activity()) else return true
  to = among.find_last_where(event => event.is_activity()) else return true
  from == to or played.is_reliable(first + from, first + to)
}

// The total for each owner.
pub data Ledger {
  start: Elapsed = Elapsed {},
  errors: List<Elapsed>,
  stalls: List<Elapsed>,
  after_passing: Elapsed = Elapsed {},
}

pub fn Ledger.of(spells: [Spell], error_count: Size, stall_count: Size) -> Ledger {
  var ledger = Ledger {
    errors: List.filled(error_count, Elapsed {}),
    stalls: List.filled(stall_count, Elapsed {}),
  }

  for spell in spells {
    match spell.owner {
      :start => ledger.start.add(spell.elapsed)
      :error(index) => ledger.errors[index].add(spell.elapsed)
      :stall(index) => ledger.stalls[index].add(spell.elapsed)
      :after_passing => ledger.after_passing.add(spell.elapsed)
    }
  }

  ledger
}
