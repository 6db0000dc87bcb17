// Records a student's session, for the other tests.
import ./events { Action, Attempt, Diagnostic, Edit, Event, Outcome, RunResult, Snapshot }
import ./findings { Findings, Limits }
import ./timeline { Timeline }

// Events are a minute apart. The text has to be ASCII, so that its bytes are its offsets.
pub type Session { pub text: Text, pub now: Moment, pub events: List<Event> }

pub fn Session.new(starter: Str) -> Session {
  var session = Session { text: starter, now: Moment.epoch(), events: [] }
  session.snapshot()
  session
}

pub fn Session.record(edit self, take action: Action) {
  @events.push(Event { time: @now, action })
  @now += 1m
}

pub fn Session.snapshot(edit self) { @record(:snapshot(Snapshot { text: @text })) }

pub fn Session.splice(edit self, offset: Int, deleted: Int, inserted: Str) {
  @text = "{@text[..offset]}{inserted}{@text[offset + deleted..]}"
  @record(:edit(Edit { offset, deleted, inserted }))
}

fn Session.offset_of(self, part: Str) -> Int {
  @text.find_bytes(part) else panic("the text should contain that")
}

// Selects the first `part`, and types over it.
pub fn Session.replace(edit self, part: Str, by: Str) { @splice(@offset_of(part), part.size, by) }

pub fn Session.insert_before(edit self, part: Str, text: Str) { @splice(@offset_of(part), 0, text) }

pub fn Session.append(edit self, text: Str) { @splice(@text.size, 0, text) }

pub fn Session.run(edit self, outcome: Outcome, errors: [Diagnostic] = []) {
  @record(:run(RunResult { outcome, errors: copy errors }))
}

pub fn Session.run_without(edit self, outcome: Outcome, skipped: [Int]) {
  @record(:run(RunResult { outcome, skipped: skipped.map(line => line) }))
}

pub fn Session.syntax_error(edit self, line: Int, message: Str = "invalid syntax") {
  @run(:syntax_error, [Diagnostic { line, kind: "SyntaxError", message }])
}

pub fn Session.crash(edit self, line: Int, kind: Str = "NameError", calls: [Int] = []) {
  @run(:runtime_error, [Diagnostic { line, kind, calls: calls.map(call => call) }])
}

// The timeline of a student who has no other exercise.
pub fn Session.timeline(self) -> Timeline {
  Timeline(@events.filter(event => event.is_activity()).map(event => event.time))
}

// What's found with the default options, in a log that ends an hour after the session. `elsewhere`
// is when the student worked on other exercises.
pub fn Session.findings(
  self,
  student: Str = "ann",
  with_time: Bool = false,
  elsewhere: [Moment] = [],
) -> Findings {
  limits = Limits { longest_pause: 10m, give_up_after: 1h, log_end: @now + 1h }
  timeline = Timeline(@timeline().times + elsewhere)
  Findings.of(Attempt("sum", student, @events), timeline, limits, with_time)
}
