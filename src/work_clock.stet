// Measures the time that a student spent working, and leaves out their breaks.
import ./events { Event, is_in_order }
import ./timeline { Timeline }

pub data Elapsed { worked: Duration = 0s, breaks: Int = 0 }

pub fn Elapsed.add(edit self, more: Elapsed) {
  @worked += more.worked
  @breaks += more.breaks
}

// Has what had elapsed by each of an attempt's events.
pub type WorkClock { readings: List<Elapsed>, pub readonly pauses: ProofOnly<List<Pause>> }
  claim @readings.size == @pauses.size
  claim every at, reading in @readings { is_elapsed(reading, @pauses[..at + 1]) }
  claim every reading in @readings { reading.worked >= 0s }
  claim every pause in @pauses { pause.micros_worked >= 0 }

// `timeline` is the student's, on all their exercises.
pub fn WorkClock.new(events: [Event], timeline: Timeline, longest_pause: Duration) -> WorkClock {
  proved require is_in_order(events)
  spec pauses = pauses_of(events, timeline, longest_pause)
  claim result.pauses == pauses

  // The time that an event adds never reaches back over something else that the student did.
  claim result.readings.size == events.size
  claim every at in 1..events.size {
    every time in timeline.times {
      if time < events[at].time {
        result.readings[at].worked - result.readings[at - 1].worked <= events[at].time - time
      }
    }
  }

  var readings = List<Elapsed>(), elapsed = Elapsed {}, last_active: Moment? = none
  for done, event in events {
    invariant readings.size == done and last_active == active_before(events, done)
    invariant is_elapsed(elapsed, pauses[..done]) and (done == 0 or readings[done - 1] == elapsed)
    invariant every at, reading in readings {
      is_elapsed(reading, pauses[..at + 1]) and reading.worked >= 0s
    }

    // The total fits in a Duration, since it's no more than has gone by.
    invariant if last_active is some(last) {
      done > 0 and last <= events[done - 1].time and 0s <= elapsed.worked <= last - events[0].time
    } else {
      elapsed.worked == 0s
    }

    if event.is_activity() {
      if last_active is some(last) {
        elapsed = elapsed.after(last, event.time, timeline, longest_pause)
      }

      last_active = event.time
    }

    readings.push(elapsed)
  }

  WorkClock { readings, pauses: proof_only(pauses) }
}

// Adds the pause between two edits or runs. The attempt has no others between them, so whatever the
// timeline has there was done on another exercise.
fn Elapsed.after(
  self,
  from: Moment,
  to: Moment,
  timeline: Timeline,
  longest_pause: Duration,
) -> Elapsed {
  claim if to - from > longest_pause or (any time in timeline.times { from < time < to }) {
    result.worked == @worked and result.breaks == @breaks + 1
  } else {
    result.worked == @worked + (to - from) and result.breaks == @breaks
  }

  pause = to - from
  if pause > longest_pause or timeline.is_active_between(from, to) {
    Elapsed { worked: @worked, breaks: @breaks + 1 }
  } else {
    Elapsed { worked: @worked + pause, breaks: @breaks }
  }
}

// Takes the positions of two events.
pub fn WorkClock.between(self, first: Int, last: Int) -> Elapsed {
  claim if 0 <= first <= last < @pauses.size { is_elapsed(result, @pauses[first + 1..last + 1]) }

  start = @readings[first]
  end = @readings[last]
  Elapsed { worked: end.worked - start.worked, breaks: end.breaks - start.breaks }
}

// What an event adds to the clock.
pub spec data Pause { micros_worked: Int, is_break: Bool }

// Whether this is the total of these pauses.
pub spec fn is_elapsed(elapsed: Elapsed, pauses: [Pause]) -> Bool {
  elapsed.worked.micros() == pauses.sum(pause => pause.micros_worked)
    and elapsed.breaks == pauses.count(pause => pause.is_break)
}

// For each event, the pause that it ends. A snapshot ends none, and nor does the first edit or run.
pub spec fn pauses_of(events: [Event], timeline: Timeline, longest_pause: Duration) -> [Pause] {
  claim result.size == events.size
  claim every at, event in events {
    if at == 0 or event.action is :snapshot(_) { result[at].micros_worked == 0 }
  }

  range_list(0, events.size).map(at => pause_before(events, at, timeline, longest_pause))
}

spec fn pause_before(
  events: [Event],
  at: Int,
  timeline: Timeline,
  longest_pause: Duration,
) -> Pause {
  nothing = Pause { micros_worked: 0, is_break: false }
  event = events.get(at) else return nothing
  from = active_before(events, at) else return nothing
  if event.action is :snapshot(_) { return nothing }

  is_break = event.time - from > longest_pause
    or any time in timeline.times { from < time < event.time }
  Pause { micros_worked: if is_break { 0 } else { (event.time - from).micros() }, is_break }
}

// The time of the last edit or run before this event.
spec fn active_before(events: [Event], at: Int) -> Moment? {
  if at <= 0 or at > events.size { return none }
  if events[at - 1].action is :snapshot(_) {
    active_before(events, at - 1)
  } else {
    events[at - 1].time
  }
}
