// Where a student stands with an exercise when the log ends.
import ./events { Event, is_in_order }

pub table Standing | label: Str {
  passed           | "passed"
  gave_up          | "gave up"
  still_working    | "still working"
  not_started      | "not started"
}

// A student has given up once they've left an exercise alone for `give_up_after`, without passing.
// The events have to be in order of time.
pub fn Standing.of(events: [Event], log_end: Moment, give_up_after: Duration) -> Standing {
  claim (result is :passed)
    == any event in events { event.action is :run(run) and run.outcome is :passed }

  // Nobody has given up who has edited or run anything lately,
  claim if result is :gave_up and is_in_order(events) {
    every event in events {
      if event.action is not :snapshot(_) { log_end - event.time >= give_up_after }
    }
  }

  // or who only opened the exercise.
  claim (result is :not_started) == every event in events { event.action is :snapshot(_) }

  // Nobody is still working who hasn't done anything lately.
  claim if result is :still_working {
    any event in events {
      event.action is not :snapshot(_) and log_end - event.time < give_up_after
    }
  }

  if events.any(event => event.action is :run(run) and run.outcome is :passed) { return :passed }

  last = events.find_last_where(event => event.is_activity()) else return :not_started
  if log_end - events[last].time >= give_up_after { :gave_up } else { :still_working }
}
