fn line(student: Str, second: Int, fields: Str) -> Text {
  time = "2027-01-05T10:00:{second.zero_pad(2)}Z"
  `{"exercise":"sum","student":"` + student + `","time":"` + time + `",` + fields + "}"
}

fn attempts_in(lines: [Text]) -> List<Attempt> {
  var log = EventLog()
  for text in lines { log.add_line(text) }
  log.into_attempts()
}

test "each type of event is read" {
  [attempt] = attempts_in([
    line("ann", 0, `"type":"snapshot","text":"x"`),
    line("ann", 1, `"type":"edit","offset":1,"inserted":"y","cursor":2`),
    " ",
    line("ann", 2, `"type":"run","outcome":"runtime_error","errors":[{"line":1,"kind":"Name"}]`),
  ]) else panic("expected one attempt")
  expected: List<Action> = [
    :snapshot(Snapshot { text: "x" }),
    :edit(Edit { offset: 1, inserted: "y" }),
    :run(RunResult { outcome: :runtime_error, errors: [Diagnostic { line: 1, kind: "Name" }] }),
  ]
  expect attempt.events.map(event => event.action) == expected
}

test "events are grouped by student and put in order of time, and ties keep their order" {
  attempts = attempts_in([
    line("bo", 5, `"type":"edit","offset":9`),
    line("ann", 7, `"type":"edit","offset":2`),
    line("ann", 7, `"type":"edit","offset":1`),
    line("ann", 6, `"type":"edit","offset":3`),
  ])
  expected: List<Action> = [3, 2, 1].map(offset => Action.edit(Edit { offset }))
  expect attempts.map(attempt => attempt.student) == ["ann", "bo"]
  expect attempts[0].events.map(event => event.action) == expected
}

test "an event that makes no sense is refused" {
  fields = each(
    `"type":"scroll"`,
    `"type":"edit","offset":-1`,
    `"type":"snapshot"`,
    `"type":"run","outcome":"syntax_error"`,
    `"type":"run","outcome":"passed","errors":[{"line":1,"kind":"Name"}]`,
    `"type":"run","outcome":"syntax_error","errors":[{"line":0,"kind":"Syntax"}]`,
  )
  expect attempts_in([line("ann", 0, fields)]) fails json.Error { .. }
}
