// Generates a day in a class, in which students go back and forth between exercises.
import ./findings { Findings }
import ./logs { edits, error_on, log_line, name_error, runs, snapshot }
import ./main { findings_in }

// Names that run together, or differ only in case, are still different students and exercises.
pub table Name | text: Str {
  short        | "a"
  long         | "aa"
  capital      | "A"
}

pub table Wait | length: Duration {
  at_once      | 0s
  briefly      | 1m
  longest      | 10m
  too_long     | 11m
  out_of_order | -2m
}

pub table Deed | fields: Text {
  save         | snapshot("print(x)\n")
  push_down    | edits(0, 0, "y\n")
  mend         | edits(6, 1, "1")
  crash        | runs(:runtime_error, [name_error(1, "x")])
  divide       | runs(:runtime_error, [error_on(2, "ZeroDivisionError", "")])
  skip         | runs(:passed, skipped: [1])
  finish       | runs(:finished)
}

// What a test generates, and the line of the log that it becomes.
pub data Move { wait: Wait, student: Name, exercise: Name, deed: Deed }
pub data Logged { time: Moment, student: Name, exercise: Name, deed: Deed }

pub const day_start = Moment.epoch() + 9h

// Each move also takes `gap`, so that a test can keep two from being at the same time.
pub fn day_of(moves: [Move], gap: Duration = 0s) -> List<Logged> {
  var day = List<Logged>(), time = day_start
  for Move { wait, student, exercise, deed } in moves {
    time += wait.length + gap
    day.push(Logged { time, student, exercise, deed })
  }

  day
}

pub fn log_of_day(day: [Logged]) -> Text {
  lines = day.map(line => {
    log_line("{line.time}", line.student.text, line.exercise.text, line.deed.fields)
  })

  lines.join("")
}

pub fn study_day(day: [Logged]) -> List<Findings> { findings_in(log_of_day(day)) }
