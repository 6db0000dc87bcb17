// What's reported about one attempt. Here runs and errors are numbered from 1, as people read them.
// This file has the types, study.stet and time_spent.stet fill them in, and promises.stet has the
// terms that their claims use.
part study, time_spent, promises

import json { Json }
import time
import ./change { Change }
import ./comparisons { Comparisons, are_comparisons_of }
import ./events { Attempt, Event, LineNumber, Outcome, Stage }
import ./ledger { Ledger, Spell, are_spells_of, is_owner, micros_of }
import ./life { Life, Sighting }
import ./line_map { Place }
import ./replay { Fault, Replay, Run, are_runs_of, is_marked }
import ./returns { Return }
import ./stalls { Stall, is_stall_of }
import ./standing { Standing }
import ./story { are_in_order, is_true_to }
import ./timeline { Timeline }
import ./tracker
import ./work_clock { Elapsed, Pause, WorkClock, is_elapsed, pauses_of }

pub data Findings {
  exercise: Text,
  student: Text,
  standing: Standing,
  left_off: LeftOff?,  // For a student who started and hasn't passed.
  errors: List<Struggle>,
  returns: List<Retry>,
  unreliable: List<UnreliableStretch>,
  time: TimeSpent?,  // If it was asked for.
}

pub Findings is Json

// Findings that are known to have their time.
pub data TimedFindings { found: read Findings, time: read TimeSpent }

pub fn Findings.timed(self) -> TimedFindings? { TimedFindings { found: self, time: try @time } }

// How things stood when the student last worked.
pub data LeftOff {
  time: Moment,
  worked: time.Seconds,  // On the whole exercise.
  runs: Int,
  last_outcome: Outcome?,
  stuck_on: Int?,  // The number of the oldest error that the last run showed.
  edits_since_run: Int,
  is_reliable: Bool,
}

// The life of one error.
pub data Struggle {
  number: Int,
  stage: Stage,
  kind: Text,
  first_seen: Seen,
  last_seen: Seen,
  // Working time, until it was bypassed or fixed, or the student last worked.
  lasted: time.Seconds,
  breaks: Int,
  shown_in: List<Int>,
  hidden_before: Hidden?,  // Before it first showed.
  hidden: Hidden?,
  repeats: Int?,    // The number of a fixed error that this one brings back.
  bypass: Ending?,  // A run that passed the exercise without reaching it.
  fix: Ending?,
  is_reliable: Bool,
}

// An error as one run showed it. `code` is the text of its line.
pub data Seen { time: Moment, line: Int, code: Text, message: Text }

// Runs that didn't reach an error, and the kinds of error that stopped them.
pub data Hidden { runs: List<Int>, behind: List<Text> }

// A run that bypassed or fixed an error, or fixed a stall. `change` leads to it from the last run
// that showed that.
pub data Ending { run: Int, time: Moment, change: Change }

// A run of code that had already been tried.
pub data Retry { run: Int, time: Moment, first_tried_in: Int, is_reliable: Bool }

pub data UnreliableStretch { from: Moment, to: Moment, fault: Fault }

// Where the attempt's time went, for --time.
pub data TimeSpent {
  worked: time.Seconds,  // On the whole exercise. The other times add up to it.
  before_first_run: time.Seconds,
  after_passing: time.Seconds,
  errors: List<TimedError>,  // In the order of the struggles.
  stalls: List<TimedStall>,
  spells: List<Spell> = [],
}

pub TimeSpent is Json { skip spells }

// An error's own time, the breaks in it, and the first showing of the message that took most of it.
pub data TimedError { spent: time.Seconds, breaks: Int, costliest: Seen }

// The JSON has just the time, which isn't enough to read one back.
pub TimedError is StandIn {
  fn stand_in(self) -> time.Seconds { @spent }
  fn from_stand_in(take _spent: time.Seconds) -> TimedError? { none }
}

pub data TimedStall {
  outcome: Outcome,
  spent: time.Seconds,
  breaks: Int,
  shown_in: List<Int>,
  fix: Ending?,  // Its change is in order of lines.
  is_reliable: Bool,
  began: Moment = Moment.epoch(),
}

pub TimedStall is Json { skip began }
