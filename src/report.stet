// The report that a teacher reads.
import printf
import ./events { Attempt }

// The attempts have to be in order of exercise.
pub fn as_text(attempts: [Attempt]) -> Text {
  if attempts.is_empty() { return "The log has no events.\n" }

  attempts.chunks_by(attempt => attempt.exercise[..]).map(group => exercise_text(group)).join("\n")
}

fn exercise_text(attempts: [Attempt]) -> Text {
  name = printf.replace_control_chars(attempts[0].exercise)
  "== {name}: {attempts.size.with_noun("student")} ==\n"
}
