// When each student was at work, on any exercise.
import ./events { Attempt }

// The times of one student's edits and runs.
pub type Timeline { pub readonly times: List<Moment> }
  claim every i in 0..@times.size {
    every j in 0..i { @times[j] <= @times[i] }
  }

pub fn Timeline.new(take times: List<Moment>) -> Timeline {
  claim is_permutation(result.times, old times)

  times.sort()
  Timeline { times }
}

pub fn by_student(attempts: [Attempt]) -> Map<Text, Timeline> {
  var times = Map<Text, List<Moment>>()
  for attempt in attempts {
    edit own = times.get_or_insert(attempt.student, [])
    for event in attempt.events {
      if event.is_activity() { own.push(event.time) }
    }
  }

  var timelines = Map<Text, Timeline>()
  for student, edit own in times { timelines[student] = Timeline(own.take()) }
  timelines
}

pub fn Timeline.is_active_between(self, from: Moment, to: Moment) -> Bool {
  claim result == any time in @times { from < time < to }

  next = @times.partition_point(time => time <= from)
  next < @times.size and @times[next] < to
}
