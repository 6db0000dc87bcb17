// The exercises and students that a teacher asked for.
import ./events { Attempt }

// An empty set of names leaves nothing out.
pub data Selection { exercises: Set<Text>, students: Set<Text> }

pub fn Selection.has_names(self) -> Bool { not @exercises.is_empty() or not @students.is_empty() }

pub fn Selection.picks(self, attempt: Attempt) -> Bool {
  allows(@exercises, attempt.exercise) and allows(@students, attempt.student)
}

fn allows(names: Set<Text>, name: Str) -> Bool { names.is_empty() or names.has(name) }
