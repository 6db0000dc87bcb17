// The exercises and students that a teacher asked for.
import ./events { Attempt, EventLog }

// An empty set of names leaves nothing out.
pub data Selection { exercises: Set<Text>, students: Set<Text> }

pub fn Selection.has_names(self) -> Bool { not @exercises.is_empty() or not @students.is_empty() }

pub fn Selection.picks(self, attempt: Attempt) -> Bool {
  // Work is left out just when an option was given, and none of its names is the work's.
  claim (not result)
    == ((@exercises.size > 0 and not @exercises.has(attempt.exercise))
      or (@students.size > 0 and not @students.has(attempt.student)))

  allows(@exercises, attempt.exercise) and allows(@students, attempt.student)
}

fn allows(names: Set<Text>, name: Str) -> Bool { names.is_empty() or names.has(name) }

// Returns the names that no event of the log has.
pub fn Selection.unknown_to(self, log: EventLog) -> Selection {
  Selection {
    exercises: @exercises.difference(log.exercises()),
    students: @students.difference(log.students()),
  }
}
