import ./logs { edits, error_on, log_of, runs, snapshot }

fn attempts_in(lines: [Text]) -> List<Attempt> {
  var log = EventLog()
  for text in lines { log.add_line(text) }
  log.into_attempts()
}

test "each type of event is read" {
  [attempt] = attempts_in([
    log_of("ann", "sum", [("10:00:00", snapshot("x"))]),
    log_of("ann", "sum", [("10:00:01", edits(1, 0, "y") + `,"cursor":2`)]),
    " ",
    log_of("ann", "sum", [("10:00:02", runs(:runtime_error, [error_on(1, "Name", "")]))]),
  ]) else panic("expected one attempt")
  expected: List<Action> = [
    :snapshot(Snapshot { text: "x" }),
    :edit(Edit { offset: 1, inserted: "y" }),
    :run(RunResult { outcome: :runtime_error, errors: [Diagnostic { line: 1, kind: "Name" }] }),
  ]
  expect attempt.events.map(event => event.action) == expected
}

test "events are grouped by student and put in order of time, and ties keep their order" {
  attempts = attempts_in([
    log_of("bo", "sum", [("10:00:05", edits(9, 0, ""))]),
    log_of("ann", "sum", [("10:00:07", edits(2, 0, ""))]),
    log_of("ann", "sum", [("10:00:07", edits(1, 0, ""))]),
    log_of("ann", "sum", [("10:00:06", edits(3, 0, ""))]),
  ])
  expected: List<Action> = [3, 2, 1].map(offset => Action.edit(Edit { offset }))
  expect attempts.map(attempt => attempt.student) == ["ann", "bo"]
  expect attempts[0].events.map(event => event.action) == expected
}

test "an event that makes no sense is refused" {
  fields = each(
    `"type":"scroll"`,
    `"type":"edit","offset":-1`,
    `"type":"snapshot"`,
    `"type":"run","outcome":"syntax_error"`,
    `"type":"run","outcome":"passed","errors":[{"line":1,"kind":"Name"}]`,
    `"type":"run","outcome":"syntax_error","errors":[{"line":0,"kind":"Syntax"}]`,
  )
  expect attempts_in([log_of("ann", "sum", [("10:00:00", fields)])]) fails json.Error { .. }
}

// What an editor does with an optional field.
type Written = left_out | null | given

// An object's optional members, each with a comma before it.
fn members(fields: [(Str, Written, Str)], writes_null: Bool) -> Text {
  fields
    .map(((name, written, value)) => match written {
      :given => ",\"{name}\":{value}"
      :null if writes_null => ",\"{name}\":null"
      else => ""
    })
    .join("")
}

type Draft =
  | edit(deleted: Written, inserted: Written)
  | run(Outcome, errors: Written, skipped: Written, checked_all: Written, DraftError)

data DraftError { message: Written, calls: Written }

fn Draft.fields(self, writes_null: Bool) -> Text {
  match self {
    :edit(deleted, inserted) => `"type":"edit","offset":1`
      + members([("deleted", deleted, "2"), ("inserted", inserted, `"x"`)], writes_null)
    :run(outcome, errors, skipped, checked_all, error) => {
      inner =
        members([("message", error.message, `"m"`), ("calls", error.calls, "[3]")], writes_null)
      error_list = `[{"line":1,"kind":"Name"` + inner + "}]"
      "\"type\":\"run\",\"outcome\":\"{outcome.name}\"" + members(
        [
          ("errors", errors, error_list[..]),
          ("skipped", skipped, "[2]"),
          ("checked_all", checked_all, "true"),
        ],
        writes_null,
      )
    }
  }
}

// Returns the event's action, or else why its line is damaged.
fn reading_of(fields: Str) -> (Action?, Text) {
  attempts = attempts_in([log_of("ann", "sum", [("10:00:00", fields)])]) catch e {
    return (none, "{e}")
  }

  (attempts[0].events[0].action, "")
}

test "an event is read the same whether its optional fields are null or left out" (draft: Draft) {
  reading = reading_of(draft.fields(writes_null: true))
  expect reading == reading_of(draft.fields(writes_null: false))

  is_sound = draft is not :run(outcome, errors, _, _, _)
    or (errors is :given) == (outcome.failed_in is not none)
  expect (reading.0 is not none) == is_sound
}

test "an event is read the same whether its defaults are spelled out or left out" {
  (spelled_out, left_out) = each(
    (`"type":"edit","offset":1,"deleted":0,"inserted":""`, edits(1, 0, "")),
    (`"type":"run","outcome":"passed","errors":[],"skipped":[],"checked_all":false`, runs(:passed)),
    (
      runs(:runtime_error, [`{"line":1,"kind":"Name","message":"","calls":[]}`])[..],
      runs(:runtime_error, [error_on(1, "Name", "")]),
    ),
  )
  expect reading_of(spelled_out).0 is some(action) and reading_of(left_out).0 == action
}

test "a null is refused in a required field, and as an item of a list" {
  fields = each(
    `"type":null`,
    `"type":"snapshot","text":null`,
    `"type":"edit","offset":null`,
    `"type":"run","outcome":null`,
    `"type":"run","outcome":"passed","skipped":[null]`,
    `"type":"run","outcome":"runtime_error","errors":[null]`,
    `"type":"run","outcome":"runtime_error","errors":[{"line":null,"kind":"Name"}]`,
    `"type":"run","outcome":"runtime_error","errors":[{"line":1,"kind":null}]`,
    `"type":"run","outcome":"runtime_error","errors":[{"line":1,"kind":"Name","calls":[null]}]`,
  )
  expect attempts_in([log_of("ann", "sum", [("10:00:00", fields)])]) fails json.Error { .. }
}

test "an event whose time, student or exercise is null is refused" {
  sound = log_of("ann", "sum", [("10:00:00", edits(0, 0, ""))])
  damaged = sound.replace(each(`"2027-01-05T10:00:00Z"`, `"ann"`, `"sum"`), "null")
  expect attempts_in([damaged]) fails json.Error { .. }
}
