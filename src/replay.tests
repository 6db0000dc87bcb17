import ./session { Session }

test "each run has the code that was in the editor" {
  var session = Session("a\nb")
  session.syntax_error(2)
  session.replace("b", "c\nd")
  session.run(:passed)
  session.snapshot()

  played = replay(session.events)
  expect played.runs.map(run => run.code.join("|")) == ["a|b", "a|c|d"]
  expect played.unreliable.is_empty()
}

test "a log with no starter code starts from an empty file" {
  var session = Session("")
  session.append("a")
  session.snapshot()
  expect replay(session.events[1..]).unreliable.is_empty()
}

test "the least difference marks the stretch since the snapshot before, and the replay recovers" {
  var session = Session("a\n")
  session.append("b\n")
  session.snapshot()
  session.run(:finished)
  session.text = each("a\nb", "a\nb\n ", "a\r\nb\n", "a\nB\n", "")
  session.snapshot()
  session.run(:finished)

  played = replay(session.events)
  expect played.unreliable == [Stretch { first: 3, last: 4, fault: :snapshot_differs }]
  expect played.runs[1].code.join("\n") == session.text
  expect played.is_reliable(0, 2) and played.is_reliable(5, 5)
  expect not played.is_reliable(3, 3) and not played.is_reliable(2, 5)
}

test "an edit that doesn't fit marks its stretch, whatever comes next" {
  var session = Session("a")
  session.record(:edit(Edit { offset: 1, deleted: 1 }))
  session.run(:finished)
  if each(false, true) { session.snapshot() }

  last = session.events.size - 1
  expect replay(session.events).unreliable
    == [Stretch { first: 1, last, fault: :edit_outside_text }]
}

test "an error may be one line past the end, and no further" {
  var session = Session("a\nb")
  session.syntax_error(3)
  expect replay(session.events).unreliable.is_empty()

  session.syntax_error(4)
  expect replay(session.events).unreliable
    == [Stretch { first: 1, last: 2, fault: :error_outside_text }]
}

type Typed = letter | newline | delete
type Spot = Int where 0 <= it <= 5
data Keystroke { typed: Typed, spot: Spot, is_lost: Bool, then_snapshot: Bool }

test "just the stretches that end with the wrong text are marked" (keystrokes: List<Keystroke>) {
  var session = Session("hello"), replayed = "hello", first = 1, has_misfit = false
  var expected = List<(Int, Int)>()
  for key in keystrokes {
    offset = min(key.spot, session.text.size)
    deleted = if key.typed is :delete and offset < session.text.size { 1 } else { 0 }
    inserted = match key.typed {
      :letter => "x"
      :newline => "\n"
      :delete => ""
    }

    session.splice(offset, deleted, inserted)
    if key.is_lost {
      session.events.pop()
    } else if offset + deleted > replayed.size {
      has_misfit = true
    } else {
      replayed = "{replayed[..offset]}{inserted}{replayed[offset + deleted..]}"
    }

    if key.then_snapshot {
      session.snapshot()
      if has_misfit or replayed != session.text { expected.push((first, session.events.size - 1)) }
      replayed = session.text
      first = session.events.size
      has_misfit = false
    }
  }

  if has_misfit { expected.push((first, session.events.size - 1)) }
  expect replay(session.events).unreliable.map(found => (found.first, found.last)) == expected
}
