import ./replay
import ./session { Session }

// Edits the code between two runs, and shows where each line went. "^2" is the gap above line 2.
fn after_edits(code: Str, edits: fn(edit Session)) -> Text {
  var session = Session(code)
  session.run(:finished)
  edits(edit session)
  session.run(:finished)

  played = replay.replay(session.events)
  places = played.runs[1].line_map.places
  places.map(place => if place.is_removed { "^{place.line}" } else { "{place.line}" }).join(" ")
}

test "lines shift as others come and go" {
  expect after_edits("a\nb\nc", session => session.insert_before("b", "x\ny\n")) == "0 3 4"
  expect after_edits("a\nb\nc", session => session.replace("b\n", "")) == "0 ^1 1"
  expect after_edits("a\nb\nc", session => session.replace("\nc", "")) == "0 1 ^2"
  expect after_edits("a\n\nc", session => session.insert_before("\nc", "x\n")) == "0 2 3"
  expect after_edits("a\n", session => session.append("b\n")) == "0 2"
}

test "the edits tell identical lines apart" {
  expect after_edits("a\na\na", session => session.splice(0, 0, "a\n")) == "1 2 3"
  expect after_edits("a\na\na", session => session.splice(2, 2, "")) == "0 ^1 1"
}

test "identical lines stay apart when their block is replaced by an indented copy" {
  moved = after_edits("a\nb\nc\na\n", session => {
    session.replace("b\nc\n", "")
    session.splice(0, 0, "b\nc\n")
    session.replace("a\na\n", "  a\n  a\n")
  })

  expect moved == "2 0 1 3 4"

  pushed = after_edits("a\n\nb\n", session => {
    session.replace("a\n\nb", "\ta\n\t\n\tb")
    session.splice(0, 0, "a\n")
  })

  expect pushed == "1 2 3 4"
}

test "typing in front of a line and then pressing Enter pushes it down" {
  moved = after_edits("a\nb", session => {
    for key in ["l", "o", "n", "g", "\n"] { session.insert_before("b", key) }
  })

  expect moved == "0 2"
}

test "a split line goes with its larger part, and joined lines share a place" {
  expect after_edits("a; long\nc", session => session.replace("; ", "\n")) == "1 2"
  expect after_edits("a\nb\nc", session => session.replace("\n", " ")) == "0 0 1"
}

test "a line that's cut and pasted is followed, even to a blank line or a new indent" {
  moved = after_edits("a\nb\nc\n", session => {
    session.replace("a", "")
    session.append("  a")
  })

  expect moved == "3 1 2 ^4"
}

test "a line that's cut and pasted is followed, though it's changed first, or afterward" {
  moved = after_edits("one\ntwo\nsix\n", session => {
    session.replace("ne", "nce")
    session.replace("once\n", "")
    session.replace("two\n", "")
    session.append("\tonce\n")
    session.replace("ce", "ly")
  })

  expect moved == "1 ^2 0 2"
}

test "two lines that are pasted against a third are followed, whichever Enter comes first" {
  moved = after_edits("one\ntwo\nsix\nten\n", session => {
    session.replace("one\ntwo\n", "")
    session.insert_before("ten", "one")
    session.insert_before("ten", "two")
    for word in each(["two", "ten"], ["ten", "two"]) { session.insert_before(word, "\n") }
    for word in ["one", "two"] { session.insert_before(word, "#") }
  })

  expect moved == "1 2 0 3 4"
}

test "a paste that's undone, or stays in another line, doesn't stop a line from being followed" {
  moved = after_edits("one\ntwo\nsix\n", session => {
    session.replace("one\n", "")
    session.insert_before("six", "one")
    if each(false, true) { session.replace("one", "") }
    session.append("one\n")
    session.insert_before("e\n", "c")
  })

  expect moved == "2 0 1 3"
}

test "a copy that's changed doesn't take the place of a line that's rewritten later" {
  copied = after_edits("one\ntwo\n", session => {
    session.append("one\n")
    session.splice(10, 1, "")
    session.replace("one", "six")
  })

  expect copied == "0 1 3"
}

// Nothing of the line is left to follow. README.md gives it as a limit.
test "a line that's erased and typed again, and also moved, is taken to be removed" {
  retyped = after_edits("ab\ntwo\n", session => {
    for _ in 0..2 { session.splice(0, 1, "") }
    for at, key in ["c", "d"] { session.splice(at, 0, key) }
    session.replace("cd\n", "")
    session.append("cd\n")
  })

  expect retyped == "^0 0 2"
}

test "a line that's deleted and written anew is the same line" {
  rewritten = after_edits("a\nprint(totl)\nc", session => {
    session.replace("print(totl)\n", "")
    session.insert_before("c", "x = 1\nprint(total)\n")
  })

  expect rewritten == "0 2 3"
}

test "lines are found again after the whole text is replaced" {
  expect after_edits("a\nb\nc\nd", session => session.replace("a\nb\nc\nd", "d\nx\na\nB\nc"))
    == "2 3 4 0"

  restored = after_edits("a\nb", session => {
    session.text = "x\na\nb"
    session.snapshot()
  })

  expect restored == "1 2"
}

test "identical lines that are pasted over keep their order, unless their neighbors say otherwise" {
  expect after_edits("b\na\na", session => session.replace("b\na\na", "a\nb\na")) == "1 0 2"
  expect after_edits(
    "a\nb\nc\na\nd",
    session => session.replace(copy session.text, "b\nc\na\nd\na"),
  ) == "4 0 1 2 3"
}

// The edits don't say which was pasted where. README.md gives it as a limit.
test "identical lines that are each cut and pasted are taken to have kept their order" {
  crossed = after_edits("a\nb\na\nc\n", session => {
    session.splice(0, 2, "")
    session.append("a\n")
    session.splice(2, 2, "")
    session.splice(0, 0, "a\n")
  })

  expect crossed == "0 1 3 2 4"
}

test "a gap and the end of the file are followed too" {
  map = LineMap(["a", "b"], ["x", "a", "b"], [1, 2])
  expect map.follow(Place { line: 1, is_removed: true }) == Place { line: 2, is_removed: true }
  expect map.follow(Place { line: 2 }) == Place { line: 3 }
  expect map.follow(Place { line: 9 }) == Place { line: 9 }
}

test "only an unchanged line has an origin" {
  map = LineMap(["a", "b"], ["x", "a", "b!"], [1, 2])
  expect [0, 1, 2, 3].map(line => map.origin(line)) == [none, 0, none, none]
}
