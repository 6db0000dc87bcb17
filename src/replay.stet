// Replays an attempt's events, to find the code that each run ran, and the stretches in which the
// replay can't be trusted.
import ./buffer { Buffer }
import ./events { Edit, Event, RunResult }
import ./line_map { LineMap }

pub data Run {
  event: Int,  // Its position among the attempt's events.
  time: Moment,
  code: List<Text>,
  result: RunResult,
  line_map: LineMap,  // From the code of the run before, which for the first run has no lines.
}

// Returns the line with this number, without its indent. Past the end of the code there's no text.
pub fn Run.line_text(self, number: Int) -> Str {
  if @code.get(number - 1) is some(line) { line.trim() } else { "" }
}

// What showed that the replay had gone wrong.
pub type Fault = snapshot_differs | edit_outside_text | error_outside_text

// The events from `first` to `last`, inclusive. Nothing says which of them went wrong, so a stretch
// reaches back to the snapshot before its fault, and on to the snapshot that restores the text.
pub data Stretch { first: Int, last: Int, fault: Fault }

pub data Replay { runs: List<Run>, unreliable: List<Stretch> }

// Whether the events from `first` to `last`, inclusive, are all outside the unreliable stretches.
pub fn Replay.is_reliable(self, first: Int, last: Int) -> Bool {
  claim every stretch in @unreliable {
    every event in first..=last {
      if stretch.first <= event <= stretch.last { not result }
    }
  }

  not @unreliable.any(stretch => stretch.first <= last and first <= stretch.last)
}

type Player {
  buffer: Buffer = Buffer(),
  unchecked_from: Int = 0,  // The first event after the latest snapshot.
  fault: Fault? = none,     // The first one since then.
  replay: Replay = Replay { runs: [], unreliable: [] },
}

pub fn replay(events: [Event]) -> Replay {
  var player = Player {}
  for index, event in events {
    match event.action {
      :snapshot(snapshot) => player.check_snapshot(index, snapshot.text.to_utf16())
      :edit(change) => player.apply(change)
      :run(result) => player.record_run(index, event.time, result)
    }
  }

  player.end_stretch(events.size - 1)
  take player.replay
}

fn Player.check_snapshot(edit self, event: Int, snapshot: [u16]) {
  // Unless it's the starter code, a snapshot that differs marks everything since the one before.
  claim if event > 0 and old @buffer.units != snapshot {
    @replay.unreliable.last() is some(stretch)
      and stretch.first <= old @unchecked_from
      and stretch.last == event
  }

  // A snapshot that matches marks nothing, unless something else went wrong before it.
  claim if old @buffer.units == snapshot and old @fault is none {
    @replay.unreliable == old @replay.unreliable
  }

  is_starter_code = event == 0
  if not @buffer.sync(snapshot) and not is_starter_code { @note(:snapshot_differs) }

  @end_stretch(event)
}

fn Player.apply(edit self, change: Edit) {
  if not @buffer.splice(change.offset, change.deleted, change.inserted.to_utf16()) {
    @note(:edit_outside_text)
  }
}

fn Player.record_run(edit self, event: Int, time: Moment, result: RunResult) {
  code = @buffer.lines()

  // Compilers put an unexpected end of file on the line after the last.
  if result.errors.any(error => error.line > code.size + 1) { @note(:error_outside_text) }

  before: [Text] = if @replay.runs.last() is some(run) { run.code } else { [] }
  line_map = LineMap(before, code, @buffer.trace_lines())
  @buffer.mark_lines()
  @replay.runs.push(Run { event, time, code, result, line_map })
}

fn Player.note(edit self, fault: Fault) {
  if @fault is none { @fault = fault }
}

fn Player.end_stretch(edit self, last: Int) {
  if @fault.take() is some(fault) {
    @replay.unreliable.push(Stretch { first: @unchecked_from, last, fault })
  }

  @unchecked_from = last + 1
}
