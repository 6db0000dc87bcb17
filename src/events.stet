// What the school's editor records. Each line of a log is one Event, in JSON.
import format
import json { Json }

pub type LineNumber = Int where it >= 1
pub type Count = Int where it >= 0

// The stages of a run, in the order that it goes through them.
pub type Stage = syntax | compile | runtime

// `failed_in` is the stage in which a run with this outcome met an error.
pub table Outcome | failed_in: Stage? {
  syntax_error    | :syntax
  compile_error   | :compile
  runtime_error   | :runtime
  stopped         | none  // It started, and was killed or timed out.
  finished        | none  // It ran to its end, but didn't pass the exercise's checks.
  passed          | none
}

// One error, as a run reported it.
pub data Diagnostic {
  line: LineNumber,
  kind: Text,
  message: Text = "",
  calls: List<LineNumber> = [],  // The lines of the calls that led there, outermost first.
}

pub data RunResult {
  outcome: Outcome,
  errors: List<Diagnostic> = [],
  skipped: List<LineNumber> = [],  // Lines with code that this run is known not to have executed.
  checked_all: Bool = false,       // The compiler went on to the end of the file after its errors.
} where errors.is_empty() == (outcome.failed_in is none)

// `offset` and `deleted` count UTF-16 code units, as editors in a browser do.
pub data Edit { offset: Count, deleted: Count = 0, inserted: Text = "" }

pub data Snapshot { text: Text }

pub type Action = snapshot(Snapshot) | edit(Edit) | run(RunResult)

pub data Event { time: Moment, action: Action }

// Whether the student did something. An editor may take snapshots while nobody is there.
pub fn Event.is_activity(self) -> Bool { @action is not :snapshot(_) }

// An event as it's logged, with whose it is.
pub data Entry { exercise: Text, student: Text, time: Moment, action: format.Flat<LoggedAction> }
pub Entry is Json

// A null in an optional field means the same as leaving it out. The JSON reader only takes one for
// a `T?` or for a list that's empty by default, so each optional field here has to be one of those.
pub type LoggedAction = snapshot(Snapshot) | edit(LoggedEdit) | run(LoggedRun)
pub LoggedAction is Json { tag = :member("type") }

pub data LoggedEdit { offset: Count, deleted: Count?, inserted: Text? }

pub data LoggedRun {
  outcome: Outcome,
  errors: List<LoggedError> = [],
  skipped: List<LineNumber> = [],
  checked_all: Bool?,
}
  where errors.is_empty() == (outcome.failed_in is none),
    "a run lists errors if its outcome is an error, and only then"

pub data LoggedError { line: LineNumber, kind: Text, message: Text?, calls: List<LineNumber> = [] }

fn LoggedAction.with_defaults(take self) -> Action {
  match take self {
    :snapshot(snapshot) => :snapshot(snapshot)
    :edit(LoggedEdit { offset, deleted, inserted }) =>
      :edit(Edit { offset, deleted: deleted else 0, inserted: inserted else "" })
    :run(LoggedRun { outcome, errors, skipped, checked_all }) => :run(RunResult {
      outcome,
      errors: errors.map(error => error.with_defaults()),
      skipped,
      checked_all: checked_all else false,
    })
  }
}

fn LoggedError.with_defaults(self) -> Diagnostic {
  Diagnostic { line: @line, kind: @kind, message: @message else "", calls: @calls }
}

// One student's work on one exercise.
pub type Attempt {
  pub readonly exercise: Text,
  pub readonly student: Text,
  pub readonly events: List<Event>,
}
  claim is_in_order(@events)

pub spec fn is_in_order(events: [Event]) -> Bool {
  every later in 0..events.size {
    every earlier in 0..later { events[earlier].time <= events[later].time }
  }
}

// Events that have the same time stay in the order that they're given in.
pub fn Attempt.new(take exercise: Text, take student: Text, take events: List<Event>) -> Attempt {
  claim result.exercise == old exercise and result.student == old student
  claim is_permutation(result.events, old events)

  events.sort_by(event => event.time)
  Attempt { exercise, student, events }
}

// The events that have been read so far, by exercise and student.
pub type EventLog { events: Map<(Text, Text), List<Event>> }

pub fn EventLog.new() -> EventLog { EventLog { events: Map() } }

pub fn EventLog.add_line(edit self, line: [u8]) {
  // A line only adds to the events of its own student and exercise, and a damaged one to nobody's.
  claim if fails { identical(self, old self) }
  claim if json.decode<Entry>(line) returns entry {
    every owner: (Text, Text) {
      owner == (entry.exercise, entry.student) or @events.get(owner) == (old @events).get(owner)
    }
  }

  if line.trim().is_empty() { return }

  Entry { exercise, student, time, action } = json.decode<Entry>(line)
  event = Event { time, action: action.value.with_defaults() }
  @events.get_or_insert((exercise, student), []).push(event)
}

pub fn EventLog.exercises(self) -> Set<Text> { Set.of(@events.keys().map(owner => owner.0)) }
pub fn EventLog.students(self) -> Set<Text> { Set.of(@events.keys().map(owner => owner.1)) }

// Returns the time of the latest event.
pub fn EventLog.end(self) -> Moment? {
  var end: Moment? = none
  for _, events in @events {
    for event in events { end = max(end else event.time, event.time) }
  }

  end
}

pub fn EventLog.drop_after(edit self, end: Moment) {
  for _, edit events in @events { events.retain(event => event.time <= end) }
  @events.retain((_, events) => not events.is_empty())
}

// Returns the attempts in order of exercise, and then of student. Events that have the same time
// stay in the order in which they were read.
pub fn EventLog.into_attempts(take self) -> List<Attempt> {
  claim result.size == (old @events).size
  claim every attempt in result { is_from(attempt, old self) }

  var attempts = List<Attempt>()
  for (exercise, student), edit events in @events {
    attempts.push(Attempt(exercise, student, events.take()))
  }

  attempts.sorted_by(attempt => (attempt.exercise[..], attempt.student[..]))
}

// Whether the attempt has just the events that the log has for its student and exercise.
spec fn is_from(attempt: Attempt, log: EventLog) -> Bool {
  log.events.get((attempt.exercise, attempt.student)) is some(events)
    and is_permutation(attempt.events, events)
}
