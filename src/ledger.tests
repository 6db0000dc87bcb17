import ./events { Diagnostic }
import ./session { Session }
import ./tracker

fn spells_of(session: Session) -> List<Spell> {
  played = replay.replay(session.events)
  clock = WorkClock(session.events, session.timeline(), 10m)
  spells(
    session.events,
    played,
    clock,
    tracker.follow_errors(played.runs),
    stalls.find(played.runs),
  )
}

fn owners_in(session: Session) -> List<Owner> { spells_of(session).map(spell => spell.owner) }

fn marks_in(session: Session) -> List<Bool> {
  spells_of(session).map(spell => not spell.is_reliable)
}

test "each pause goes to what the run before it showed, and a break adds no time" {
  var session = Session("a\nb\n")
  session.append("c")
  session.crash(2)
  session.append("c")
  session.run(:stopped)
  session.now += 1h
  session.crash(2)
  session.run(:finished)
  session.run(:passed)
  session.append("c")
  session.snapshot()

  expect owners_in(session) == [:start, :error(0), :stall(0), :error(0), :stall(1), :after_passing]
  expect Ledger.of(spells_of(session), 1, 2) == Ledger {
    start: Elapsed { worked: 1m },
    errors: [Elapsed { worked: 3m }],
    stalls: [Elapsed { breaks: 1 }, Elapsed { worked: 1m }],
    after_passing: Elapsed { worked: 1m },
  }
}

test "the time goes to the error that's listed first, though another is older or higher up" {
  unknown = Diagnostic { line: 1, kind: "Unknown" }
  other = each(Diagnostic { line: 2, kind: "Unknown" }, Diagnostic { line: 1, kind: "BadType" })
  var session = Session("a\nb\n")
  session.run(:compile_error, [unknown])
  session.run(:compile_error, [other, unknown])
  session.run(:compile_error, [unknown, other])
  expect owners_in(session) == [:start, :error(0), :error(1), :error(0)]
}

test "of two errors whose lines were joined, just the older gets the time" {
  var session = Session("a\nb\n")
  session.crash(2)
  session.crash(1)
  session.replace("\n", "")
  session.crash(1)

  lives = tracker.follow_errors(replay.replay(session.events).runs)
  expect lives.map(life => life.last().run) == [2, 2]
  expect owners_in(session) == [:start, :error(0), :error(1), :error(0)]
}

test "an unreliable run marks the pauses on both sides of it" {
  var session = Session("a\n")
  session.append("b")
  session.run(:stopped)
  session.snapshot()
  session.run(:finished)
  session.text += "lost"
  session.snapshot()
  session.run(:passed)
  session.append("c")
  expect marks_in(session) == [false, true, true, false]
}

test "a stretch marks nothing if it's outside every pause" {
  var session = Session("a\n")
  session.text += "lost"
  session.snapshot()
  session.append("b")
  session.run(:stopped)
  session.append("c")
  session.snapshot()
  session.text += "lost"
  session.snapshot()
  expect marks_in(session) == [false, false]
}

test "an attempt's only run begins and ends no pause, so it marks none" {
  var session = Session("a\n")
  session.run(:stopped)
  session.text += "lost"
  session.snapshot()
  expect marks_in(session) == [false, false]
}
