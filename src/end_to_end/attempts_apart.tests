// One student's work on one exercise never changes the errors that are found in another's.
import server/scenarios { run_command }
import ../class { Move, day_of, study_day }
import ../findings { Struggle }
import ../main { with_tool }

const sample_log: [u8] = embed "../../sample/class.jsonl"

test "a student's errors are the same alone as in the class, in any order of lines" with scenarios {
  student = each("ann", "bo", "cy")
  own_lines = sample_log.utf8_lossy()
    .lines()
    .filter(line => line.contains("\"{student}\""))
    .reversed()
    .join("\n")
  with_tool(() => {
    arguments = "--json --until 2027-01-06T00:00:00Z"
    alone = run_command(arguments, input: own_lines).stdout
    expect alone.contains(`"kind"`)
    expect run_command(arguments, input: sample_log).stdout.contains(alone)
  })
}

fn untimed(errors: [Struggle]) -> List<Struggle> {
  errors.map(error => Struggle { ..error, lasted: 0s, breaks: 0 })
}

test "in any class, an attempt's errors are those that it has alone" (moves: List<Move>) {
  lines = day_of(moves)
  all = study_day(lines)
  expect all.size == Set.of(lines.map(line => (line.student, line.exercise))).size

  for found in all {
    own = lines.filter(line => line.student.text == found.student)
    alone = study_day(own.filter(line => line.exercise.text == found.exercise))[0]
    expect untimed(found.errors) == untimed(alone.errors)
    expect found.returns == alone.returns and found.unreliable == alone.unreliable

    // Only the student's own work on other exercises can change the times.
    expect study_day(own).first_where(same => same.exercise == found.exercise)?.errors
      == found.errors
  }
}
