// Measures the time that a student spent working, and leaves out their breaks.
import ./events { Event }

pub data Elapsed { worked: Duration = 0s, breaks: Int = 0 }

// Has what had elapsed by each of an attempt's events.
pub type WorkClock { readings: List<Elapsed> }

// A pause of more than `longest_pause` is a break.
pub fn WorkClock.new(events: [Event], longest_pause: Duration) -> WorkClock {
  var readings = List<Elapsed>(), elapsed = Elapsed {}, last_active: Moment? = none
  for event in events {
    if event.is_activity() {
      if last_active is some(last) { elapsed = elapsed.after(event.time - last, longest_pause) }
      last_active = event.time
    }

    readings.push(elapsed)
  }

  WorkClock { readings }
}

fn Elapsed.after(self, pause: Duration, longest_pause: Duration) -> Elapsed {
  claim if pause > longest_pause { result.worked == @worked and result.breaks == @breaks + 1 }
  claim if pause <= longest_pause {
    result.worked == @worked + pause and result.breaks == @breaks
  }

  if pause > longest_pause {
    Elapsed { worked: @worked, breaks: @breaks + 1 }
  } else {
    Elapsed { worked: @worked + pause, breaks: @breaks }
  }
}

// Takes the positions of two events.
pub fn WorkClock.between(self, first: Int, last: Int) -> Elapsed {
  start = @readings[first]
  end = @readings[last]
  Elapsed { worked: end.worked - start.worked, breaks: end.breaks - start.breaks }
}
