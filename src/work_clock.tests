import ./session { Session }

test "a pause counts in full up to the limit, and not at all beyond it" {
  var session = Session("")
  session.append("a")
  session.now += 9m
  session.append("b")
  session.now += 9m + 1ms
  session.append("c")
  session.run(:passed)

  clock = WorkClock(session.events, session.timeline(), 10m)
  expect clock.between(0, 2) == Elapsed { worked: 10m }
  expect clock.between(0, 4) == Elapsed { worked: 11m, breaks: 1 }
  expect clock.between(3, 4) == Elapsed { worked: 1m }
}

test "an editor that's left open and keeps saving isn't work" {
  var session = Session("")
  session.append("a")
  for _ in 0..60 { session.snapshot() }
  session.append("b")
  expect WorkClock(session.events, session.timeline(), 10m).between(0, 62) == Elapsed { breaks: 1 }
}
