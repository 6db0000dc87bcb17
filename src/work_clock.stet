// Measures the time that a student spent working, and leaves out their breaks.
import ./events { Event }
import ./timeline { Timeline }

pub data Elapsed { worked: Duration = 0s, breaks: Int = 0 }

// Has what had elapsed by each of an attempt's events.
pub type WorkClock { readings: List<Elapsed> }

// `timeline` is the student's, on all their exercises.
pub fn WorkClock.new(events: [Event], timeline: Timeline, longest_pause: Duration) -> WorkClock {
  // The time that an event adds never reaches back over something else that the student did.
  claim result.readings.size == events.size
  claim every at in 1..events.size {
    every time in timeline.times {
      if time < events[at].time {
        result.readings[at].worked - result.readings[at - 1].worked <= events[at].time - time
      }
    }
  }

  var readings = List<Elapsed>(), elapsed = Elapsed {}, last_active: Moment? = none
  for event in events {
    if event.is_activity() {
      if last_active is some(last) {
        elapsed = elapsed.after(last, event.time, timeline, longest_pause)
      }

      last_active = event.time
    }

    readings.push(elapsed)
  }

  WorkClock { readings }
}

// Adds the pause between two edits or runs. The attempt has no others between them, so whatever the
// timeline has there was done on another exercise.
fn Elapsed.after(
  self,
  from: Moment,
  to: Moment,
  timeline: Timeline,
  longest_pause: Duration,
) -> Elapsed {
  claim if to - from > longest_pause or (any time in timeline.times { from < time < to }) {
    result.worked == @worked and result.breaks == @breaks + 1
  } else {
    result.worked == @worked + (to - from) and result.breaks == @breaks
  }

  pause = to - from
  if pause > longest_pause or timeline.is_active_between(from, to) {
    Elapsed { worked: @worked, breaks: @breaks + 1 }
  } else {
    Elapsed { worked: @worked + pause, breaks: @breaks }
  }
}

// Takes the positions of two events.
pub fn WorkClock.between(self, first: Int, last: Int) -> Elapsed {
  start = @readings[first]
  end = @readings[last]
  Elapsed { worked: end.worked - start.worked, breaks: end.breaks - start.breaks }
}
