// Gives each pause of an attempt to one thing, and adds up what each of them got.
import ./events { Event }
import ./life { Life }
import ./replay { Replay, Run, are_runs_of }
import ./stalls { Stall }
import ./work_clock { Elapsed, Pause, WorkClock, is_elapsed }

// What a pause belongs to. Errors and stalls are named by their positions.
pub type Owner = start | error(Int) | stall(Int) | after_passing

// All the pauses before the first run, or from one run to the next, or after the last.
pub data Spell { owner: Owner, elapsed: Elapsed, is_reliable: Bool }

// Returns the spell before the first run, and then the one after each run.
pub fn spells(
  events: [Event],
  played: Replay,
  clock: WorkClock,
  lives: [Life],
  stalls: [Stall],
) -> List<Spell> {
  proved require are_runs_of(played.runs, events, events.size) and clock.pauses.size == events.size
  claim are_spells_of(result, played.runs, clock.pauses)
  claim result[0].owner is :start
  claim every run in 0..played.runs.size {
    is_owner(result[run + 1].owner, run, played.runs, lives, stalls)
  }

  runs = played.runs
  owners = run_owners(runs, lives, stalls)
  List.filled_by(runs.size + 1, at => {
    first = if at == 0 { 0 } else { runs[at - 1].event }
    last = if at == runs.size { events.size - 1 } else { runs[at].event }
    Spell {
      owner: if at == 0 { :start } else { owners[at - 1] else panic("each run shows something") },
      elapsed: clock.between(first, last),
      is_reliable: are_pauses_reliable(events, played, first, last),
    }
  })
}

// For each run, what the pauses after it belong to.
fn run_owners(runs: [Run], lives: [Life], stalls: [Stall]) -> List<Owner?> {
  claim result.size == runs.size
  claim every run, found in result {
    if found is some(owner) { is_owner(owner, run, runs, lives, stalls) }
  }

  var owners: List<Owner?> = runs.map(run => {
    if run.result.outcome is :passed { some(Owner.after_passing) } else { none }
  })

  for index, stall in stalls {
    for run in stall.shown_in { owners[run] = Owner.stall(index) }
  }

  // One report shows several errors if their lines were joined. The oldest of them gets the time.
  for index, life in reverse lives {
    for sighting in life.sightings {
      first = runs[sighting.run].result.errors[0]
      if first.kind == life.kind and first.line == sighting.line {
        owners[sighting.run] = Owner.error(index)
      }
    }
  }

  owners
}

// Whether no unreliable stretch touches a pause among the events from `first` to `last`, inclusive.
// Snapshots before the first edit or run, or after the last, aren't in any pause.
fn are_pauses_reliable(events: [Event], played: Replay, first: Int, last: Int) -> Bool {
  among = events[first..last + 1]
  from = among.find_where(event => event.is_activity()) else return true
  to = among.find_last_where(event => event.is_activity()) else return true
  from == to or played.is_reliable(first + from, first + to)
}

// The total for each owner.
pub data Ledger {
  start: Elapsed = Elapsed {},
  errors: List<Elapsed>,
  stalls: List<Elapsed>,
  after_passing: Elapsed = Elapsed {},
}

pub fn Ledger.of(spells: [Spell], error_count: Size, stall_count: Size) -> Ledger {
  proved require every spell in spells { spell.elapsed.worked >= 0s }
  proved require micros_in(spells) <= 1 << 60  // It fits in a Duration.
  claim result.errors.size == error_count and result.stalls.size == stall_count
  claim has_totals(result, spells)

  var ledger = Ledger {
    errors: List.filled(error_count, Elapsed {}),
    stalls: List.filled(stall_count, Elapsed {}),
  }

  for done, spell in spells {
    // The ledger is right for the spells so far, and this one goes to just one owner.
    invariant has_totals(ledger, spells[..done])

    proof within_total(spells, done + 1, spell.owner)
    match spell.owner {
      :start => ledger.start.add(spell.elapsed)
      :error(index) => ledger.errors[index].add(spell.elapsed)
      :stall(index) => ledger.stalls[index].add(spell.elapsed)
      :after_passing => ledger.after_passing.add(spell.elapsed)
    }
  }

  ledger
}

// Whether the pauses after this run can belong to this owner, by the table in README.md.
pub spec fn is_owner(owner: Owner, run: Int, runs: [Run], lives: [Life], stalls: [Stall]) -> Bool {
  0 <= run < runs.size and match owner {
    :start => false
    :error(index) => 0 <= index < lives.size
      and runs[run].result.errors.first() is some(first)
      and first.kind == lives[index].kind
      and any sighting in lives[index].sightings {
        sighting.run == run and sighting.line == first.line
      }
    :stall(index) => 0 <= index < stalls.size and stalls[index].shown_in.has(run)
    :after_passing => runs[run].result.outcome is :passed
  }
}

// The position of a spell's first pause. Each pause is at the event that ends it.
pub spec fn start_of(spell: Int, runs: [Run], pauses: [Pause]) -> Int {
  if spell <= 0 { 1 } else if spell <= runs.size { runs[spell - 1].event + 1 } else { pauses.size }
}

// Whether the spells are the pauses, cut at each run.
pub spec fn are_spells_of(spells: [Spell], runs: [Run], pauses: [Pause]) -> Bool {
  spells.size == runs.size + 1 and every at, spell in spells {
    from = start_of(at, runs, pauses)
    to = start_of(at + 1, runs, pauses)
    1 <= from <= to <= pauses.size and is_elapsed(spell.elapsed, pauses[from..to])
  }
}

pub spec fn micros_in(spells: [Spell]) -> Int { spells.sum(spell => spell.elapsed.worked.micros()) }

pub spec fn micros_of(owner: Owner, spells: [Spell]) -> Int {
  spells.sum(spell => if spell.owner == owner { spell.elapsed.worked.micros() } else { 0 })
}

// Each owner has the time of its own spells, and together they have it all.
pub spec fn has_totals(ledger: Ledger, spells: [Spell]) -> Bool {
  ledger.start.worked.micros() == micros_of(:start, spells)
    and ledger.after_passing.worked.micros() == micros_of(:after_passing, spells)
    and (every index, own in ledger.errors {
      own.worked.micros() == micros_of(:error(index), spells)
    })
    and (every index, own in ledger.stalls {
      own.worked.micros() == micros_of(:stall(index), spells)
    })
    and micros_in(spells)
      == ledger.start.worked.micros()
        + ledger.after_passing.worked.micros()
        + ledger.errors.sum(own => own.worked.micros())
        + ledger.stalls.sum(own => own.worked.micros())
}

// No owner's total so far is too long for a Duration, since it's part of the whole.
proof fn within_total(spells: [Spell], done: Int, owner: Owner) {
  require 0 <= done <= spells.size, every spell in spells { spell.elapsed.worked >= 0s }
  claim 0 <= micros_of(owner, spells[..done]) <= micros_in(spells)
}

// Spells that follow one another have the time of the pauses that they span.
pub proof fn spells_add_up(spells: [Spell], runs: [Run], pauses: [Pause], from: Int, to: Int) {
  require are_spells_of(spells, runs, pauses), 0 <= from < to <= spells.size

  spec first = start_of(from, runs, pauses)
  spec end = start_of(to, runs, pauses)
  claim 1 <= first <= end <= pauses.size
  claim micros_in(spells[from..to]) == pauses[first..end].sum(pause => pause.micros_worked)

  if from < to - 1 { spells_add_up(spells, runs, pauses, from, to - 1) }
}

// An owner whose spells all lie in a range has no more than the time of that range.
pub proof fn within_range(spells: [Spell], owner: Owner, from: Int, to: Int) {
  require 0 <= from <= to <= spells.size
  require every at, spell in spells {
    spell.elapsed.worked >= 0s and (spell.owner != owner or from <= at < to)
  }

  claim 0 <= micros_of(owner, spells) <= micros_in(spells[from..to])
}
