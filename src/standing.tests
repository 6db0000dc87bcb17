import ./session { Session }

test "a student gives up by staying away, whatever the editor saves meanwhile" {
  var session = Session("")
  expect Standing.of(session.events, session.now + 9h, 1h) is :not_started

  left_at = session.now
  session.append("a")
  session.snapshot()
  expect Standing.of(session.events, left_at + 1h - 1ms, 1h) is :still_working
  expect Standing.of(session.events, left_at + 1h, 1h) is :gave_up
}

test "a student who passed hasn't given up, even if they then broke their code" {
  var session = Session("a")
  session.run(:passed)
  session.append("(")
  session.syntax_error(1)
  expect Standing.of(session.events, session.now + 9h, 1h) is :passed
}
