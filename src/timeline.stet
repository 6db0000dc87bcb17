// When each student was at work, on any exercise.
import ./events { Attempt, Event }

// The times of one student's edits and runs.
pub type Timeline { pub readonly times: List<Moment> }
  claim every i in 0..@times.size {
    every j in 0..i { @times[j] <= @times[i] }
  }

pub fn Timeline.new(take times: List<Moment>) -> Timeline {
  claim is_permutation(result.times, old times)

  times.sort()
  Timeline { times }
}

pub fn by_student(attempts: [Attempt]) -> Map<Text, Timeline> {
  // A timeline has all the student's edits and runs, on every exercise, and nothing else.
  claim every attempt in attempts { result.has(attempt.student) }
  claim every student, timeline in result {
    every time: Moment {
      timeline.times.has(time) == was_active(attempts, student, time)
    }
  }

  var times = Map<Text, List<Moment>>()
  for done, attempt in attempts {
    invariant every earlier in attempts[..done] { times.has(earlier.student) }
    invariant every student, own in times {
      every time: Moment { own.has(time) == was_active(attempts[..done], student, time) }
    }

    prove every student: Text {
      every time: Moment {
        was_active(attempts[..done + 1], student, time)
          == (was_active(attempts[..done], student, time)
            or (attempt.student == student and is_active_at(attempt.events, time)))
      }
    }

    add_activity(edit times.get_or_insert(attempt.student, []), attempt.events)
  }

  var timelines = Map<Text, Timeline>()
  spec gathered = times.entry_list()
  spec var made = 0
  for student, own in take times {
    invariant 0 <= made <= gathered.size
    invariant every entry in gathered[..made] { timelines.has(entry.key) }

    timelines[student] = Timeline(own)
    spec made += 1
  }

  timelines
}

fn add_activity(edit times: List<Moment>, events: [Event]) {
  claim every time: Moment {
    times.has(time) == ((old times).has(time) or is_active_at(events, time))
  }

  for event in events {
    if event.is_activity() { times.push(event.time) }
  }
}

spec fn is_active_at(events: [Event], time: Moment) -> Bool {
  any event in events { event.time == time and event.action is not :snapshot(_) }
}

spec fn was_active(attempts: [Attempt], student: Text, time: Moment) -> Bool {
  any attempt in attempts {
    attempt.student == student and is_active_at(attempt.events, time)
  }
}

pub fn Timeline.is_active_between(self, from: Moment, to: Moment) -> Bool {
  claim result == any time in @times { from < time < to }

  next = @times.partition_point(time => time <= from)
  next < @times.size and @times[next] < to
}
