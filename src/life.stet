// One error, from the run that first showed it to the run that got past it. Only this module can
// call an error fixed. Runs are named by their position among the attempt's runs.
import ./events { Diagnostic, LineNumber, RunResult, Stage }
import ./line_map { LineMap }
import ./spot { Spot, gets_past }

pub data Sighting { run: Int, line: LineNumber, message: Text }

// What's known of an error from before it showed.
pub data Past {
  // The runs just before, which had its line as it is but didn't get past it.
  hidden_in: List<Int>,
  repeats: Int?,  // The fixed error that this one brings back, by its position among the errors.
}

pub type Life {
  pub readonly past: Past,
  pub readonly kind: Text,
  pub readonly spot: Spot,  // In the code of the latest run.
  // Its line in the run before that, unless it had been removed. This is only kept so that the
  // tracker can ask what was written in its place.
  pub readonly line_in_run_before: Int? = none,
  pub readonly sightings: List<Sighting>,
  pub readonly last_report: ProofOnly<Diagnostic>,  // The last sighting in full, with its calls.
  pub readonly hidden_in: List<Int> = [],  // The runs that neither showed it nor got past it.
  // The first run since it last showed that passed the exercise, but didn't get past it.
  pub readonly bypassed_in: Int? = none,
  pub readonly fixed_in: Int? = none,
}
  claim @sightings.size > 0

pub fn Life.new(
  run: Int,
  stage: Stage,
  error: Diagnostic,
  reports: [Diagnostic],
  past: Past,
) -> Life {
  claim result.fixed_in is none and result.bypassed_in is none

  sighting = Sighting { run, line: error.line, message: error.message }
  Life {
    past,
    kind: error.kind,
    spot: Spot.of(stage, error, reports),
    sightings: [sighting],
    last_report: proof_only(error),
  }
}

pub fn Life.first(self) -> read Sighting { @sightings[0] }

pub fn Life.last(self) -> read Sighting { @sightings[@sightings.size - 1] }

pub fn Life.is_open(self) -> Bool { @fixed_in is none }

// The run that ended the struggle. A bypassed error is still open, and may be fixed later.
pub fn Life.ended_in(self) -> Int? { @bypassed_in else @fixed_in }

// Whether a report is of this kind of error, on this line. The message isn't compared, since it may
// hold a line number or an address, and changes as a student tries one thing after another.
pub fn Life.matches(self, stage: Stage, error: Diagnostic) -> Bool {
  @spot.stage == stage and @kind == error.kind and @spot.is_on(error.line)
}

pub fn Life.follow(edit self, line_map: LineMap) {
  // No edit fixes an error, not even one that removes its line.
  claim @fixed_in == old @fixed_in and @bypassed_in == old @bypassed_in

  @line_in_run_before = if @spot.place.is_removed { none } else { @spot.place.line }
  @spot = @spot.follow(line_map)
}

// Records that a run showed the error, among these `reports`. One that's shown twice in a run
// counts once.
pub fn Life.show(edit self, run: Int, error: Diagnostic, reports: [Diagnostic]) {
  claim @fixed_in == old @fixed_in
  claim @last().run == run
  claim if (old self).last().run != run { @bypassed_in is none }

  if @last().run == run { return }

  @spot = Spot.of(@spot.stage, error, reports)
  @bypassed_in = none
  @last_report = proof_only(error)
  @sightings.push(Sighting { run, line: error.line, message: error.message })
}

// Decides what a run meant for the error, once all that it showed has been recorded.
pub fn Life.settle(edit self, run: Int, outcome: RunResult) {
  claim @fixed_in
    == if (old self).is_open() and @last().run != run and gets_past(outcome, @spot) {
      some(run)
    } else {
      old @fixed_in
    }

  // A struggle ends at the first run that fixes the error, or passes without showing it.
  claim @ended_in()
    == if (old self).ended_in() is none
        and @last().run != run
        and (outcome.outcome is :passed or gets_past(outcome, @spot)) {
          some(run)
        } else {
          (old self).ended_in()
        }

  // A run that got past the error is never said to have missed it.
  claim if gets_past(outcome, @spot) { @bypassed_in == old @bypassed_in }

  if not @is_open() or @last().run == run { return }

  if @spot.is_passed_by(outcome) {
    @fixed_in = run
  } else {
    @hidden_in.push(run)
    if outcome.outcome is :passed and @bypassed_in is none { @bypassed_in = run }
  }
}
