// Replays an attempt's events, to find the code that each run ran, and the stretches in which the
// replay can't be trusted.
import ./buffer { Buffer, are_lines_of, has_part_of, is_freshly_marked, lines_of }
import ./clipboard { Clipboard }
import ./events { Edit, Event, RunResult }
import ./line_map { LineMap }

pub data Run {
  event: Int,  // Its position among the attempt's events.
  time: Moment,
  code: List<Text>,
  result: RunResult,
  line_map: LineMap,  // From the code of the run before, which for the first run has no lines.
}

// Returns the line with this number, without its indent. Past the end of the code there's no text.
pub fn Run.line_text(self, number: Int) -> Str {
  if @code.get(number - 1) is some(line) { line.trim() } else { "" }
}

// Whether this number stands for the end of the file: a blank last line, or the line after the
// last.
pub fn Run.is_end(self, number: Int) -> Bool {
  @code.size <= number <= @code.size + 1 and @line_text(number).is_empty()
}

// What showed that the replay had gone wrong.
pub type Fault = snapshot_differs | edit_outside_text | error_outside_text

// The events from `first` to `last`, inclusive. Nothing says which of them went wrong, so a stretch
// reaches back to the snapshot before its fault, and on to the snapshot that restores the text.
pub data Stretch { first: Int, last: Int, fault: Fault }

pub data Replay { runs: List<Run>, unreliable: List<Stretch> }

// Whether the events from `first` to `last`, inclusive, are all outside the unreliable stretches.
pub fn Replay.is_reliable(self, first: Int, last: Int) -> Bool {
  claim result == every stretch in @unreliable { stretch.last < first or last < stretch.first }

  not @unreliable.any(stretch => stretch.first <= last and first <= stretch.last)
}

type Player {
  buffer: Buffer = Buffer(),
  clipboard: Clipboard = Clipboard(),
  unchecked_from: Int = 0,     // The first event after the latest snapshot.
  fault: Fault? = none,        // The first one since then.
  was_restored: Bool = false,  // Whether a snapshot has changed the text since the latest run.
  replay: Replay = Replay { runs: [], unreliable: [] },
}

pub fn replay(events: [Event]) -> Replay {
  // Whatever goes wrong marks all from the snapshot before it, up to the snapshot that mends it.
  claim every fault in 0..events.size {
    if goes_wrong(events, fault) { is_marked(result.unreliable, fault) }
  }

  claim every stretch in result.unreliable { is_between_snapshots(stretch, events) }

  // Nothing is marked without the cause that's given.
  claim every stretch in result.unreliable {
    has_cause(stretch.fault, events, stretch.first, stretch.last + 1)
  }

  // The runs are the log's own, in order, and each has the text that was replayed up to it.
  claim are_runs_of(result.runs, events, events.size)

  var player = Player {}
  for index, event in events {
    invariant player.buffer.units == text_before(events, index)
    invariant 0 <= player.unchecked_from <= index
    invariant player.unchecked_from == 0 or events[player.unchecked_from - 1].action is :snapshot(_)
    invariant every at in player.unchecked_from..index { events[at].action is not :snapshot(_) }
    invariant every fault in 0..index {
      if goes_wrong(events, fault) {
        if fault < player.unchecked_from {
          is_marked(player.replay.unreliable, fault)
        } else {
          player.fault is not none
        }
      }
    }

    // Each stretch has its cause, whether it has ended or is still open.
    invariant every stretch in player.replay.unreliable {
      is_between_snapshots(stretch, events)
        and has_cause(stretch.fault, events, stretch.first, stretch.last + 1)
    }

    invariant if player.fault is some(fault) {
      has_cause(fault, events, player.unchecked_from, index)
    }

    match event.action {
      :snapshot(snapshot) => player.check_snapshot(index, snapshot.text.to_utf16())
      :edit(change) => player.apply(change)
      :run(result) => player.record_run(index, event.time, result)
    }
  }

  player.end_stretch(events.size - 1)
  take player.replay
}

fn Player.check_snapshot(edit self, event: Int, snapshot: [u16]) {
  // Unless it's the starter code, a snapshot that differs marks everything since the one before.
  claim if event > 0 and old @buffer.units != snapshot {
    @replay.unreliable.last() is some(stretch)
      and stretch.first <= old @unchecked_from
      and stretch.last == event
  }

  // A snapshot that matches marks nothing, unless something else went wrong before it.
  claim if old @buffer.units == snapshot and old @fault is none {
    @replay.unreliable == old @replay.unreliable
  }

  is_starter_code = event == 0
  if not @buffer.sync(snapshot) and not is_starter_code {
    @note(:snapshot_differs)
    @was_restored = true
  }

  @end_stretch(event)
}

fn Player.apply(edit self, change: Edit) {
  if not @clipboard.apply(edit @buffer, change) { @note(:edit_outside_text) }
}

fn Player.record_run(edit self, event: Int, time: Moment, result: RunResult) {
  // A line of the run before, if any of it is left, is placed on a line that has some of it.
  claim if (old @replay.runs).last() is some(before) and @replay.runs.last() is some(run) {
    every mark in old @buffer.marks {
      if mark is some(line)
          and line < before.code.size
          and (line < before.code.size - 1 or not before.code[line].is_blank()) {
        place = run.line_map.places[line]
        not place.is_removed and has_part_of(old @buffer, place.line, line)
      }
    }
  }

  claim is_freshly_marked(@buffer)

  code = @buffer.lines()

  // Compilers put an unexpected end of file on the line after the last.
  if result.errors.any(error => error.line > code.size + 1) { @note(:error_outside_text) }

  before: [Text] = if @replay.runs.last() is some(run) { run.code } else { [] }
  traces = @buffer.trace_lines()
  moves = @clipboard.moves(before.size, traces)
  line_map = LineMap(before, code, traces[..before.size], moves, @was_restored)
  @was_restored = false
  @clipboard = Clipboard()
  @buffer.mark_lines()
  @replay.runs.push(Run { event, time, code, result, line_map })
}

fn Player.note(edit self, fault: Fault) {
  if @fault is none { @fault = fault }
}

fn Player.end_stretch(edit self, last: Int) {
  if @fault.take() is some(fault) {
    @replay.unreliable.push(Stretch { first: @unchecked_from, last, fault })
  }

  @unchecked_from = last + 1
}

// The text as it's replayed up to this event.
spec fn text_before(events: [Event], event: Int) -> [u16] {
  if event <= 0 or event > events.size { return [] }

  text = text_before(events, event - 1)
  match events[event - 1].action {
    :snapshot(snapshot) => snapshot.text.to_utf16()
    :edit(change) if change.offset + change.deleted <= text.size =>
      text[..change.offset] + change.inserted.to_utf16() + text[change.offset + change.deleted..]
    else => text
  }
}

// Whether this is a snapshot, other than the starter code, that isn't just the replayed text.
spec fn differs(events: [Event], at: Int) -> Bool {
  0 < at < events.size
    and events[at].action is :snapshot(snapshot)
    and snapshot.text.to_utf16() != text_before(events, at)
}

spec fn misfits(events: [Event], at: Int) -> Bool {
  0 <= at < events.size
    and events[at].action is :edit(change)
    and change.offset + change.deleted > text_before(events, at).size
}

// Whether this is a run with an error that's more than one line past the end.
spec fn overshoots(events: [Event], at: Int) -> Bool {
  0 <= at < events.size
    and events[at].action is :run(run)
    and any error in run.errors { error.line > lines_of(text_before(events, at)).size + 1 }
}

spec fn goes_wrong(events: [Event], at: Int) -> Bool {
  differs(events, at) or misfits(events, at) or overshoots(events, at)
}

spec fn has_cause(fault: Fault, events: [Event], from: Int, to: Int) -> Bool {
  any at in from..to {
    match fault {
      :snapshot_differs => differs(events, at)
      :edit_outside_text => misfits(events, at)
      :error_outside_text => overshoots(events, at)
    }
  }
}

pub spec fn is_marked(unreliable: [Stretch], event: Int) -> Bool {
  any stretch in unreliable { stretch.first <= event <= stretch.last }
}

// It starts just after a snapshot and ends with the next, or else where the log does.
spec fn is_between_snapshots(stretch: Stretch, events: [Event]) -> Bool {
  0 <= stretch.first <= stretch.last < events.size
    and (stretch.first == 0 or events[stretch.first - 1].action is :snapshot(_))
    and (stretch.last == events.size - 1 or events[stretch.last].action is :snapshot(_))
    and every at in stretch.first..stretch.last { events[at].action is not :snapshot(_) }
}

// Whether these are all the runs among the first `done` events, in order and with their code.
pub spec fn are_runs_of(runs: [Run], events: [Event], done: Int) -> Bool {
  0 <= done <= events.size
    and runs.size == events[..done].count(event => event.action is :run(_))
    and (every run in runs {
      0 <= run.event < done
        and events[run.event].time == run.time
        and events[run.event].action is :run(result)
        and result == run.result
        and are_lines_of(run.code, text_before(events, run.event))
    })
    and every later in 0..runs.size {
      every earlier in 0..later { runs[earlier].event < runs[later].event }
    }
}
