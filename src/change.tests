test "separate changes are separate hunks" {
  hunks = between(["a", "b", "c", "d"], ["new", "a", "B", "c"])
  expect hunks == [
    Hunk { old_line: 1, new_line: 1, added: ["new"] },
    Hunk { old_line: 2, removed: ["b"], new_line: 3, added: ["B"] },
    Hunk { old_line: 4, removed: ["d"], new_line: 5 },
  ]
  expect hunks.map(hunk => hunk.touches(2)) == [false, true, false]
}

type Word = red | green | blue

test "the hunks turn the old code into the new" (old_words: List<Word>, new_words: List<Word>) {
  before = old_words.map(word => copy word.name)
  after = new_words.map(word => copy word.name)
  hunks = between(before, after)
  expect hunks.is_empty() == (before == after)

  var code = copy before
  for hunk in reverse hunks {
    from = hunk.old_line - 1
    expect code[from..from + hunk.removed.size] == hunk.removed
    expect after[hunk.new_line - 1..hunk.new_line - 1 + hunk.added.size] == hunk.added
    code.replace_range(from, from + hunk.removed.size, hunk.added)
  }

  expect code == after
}
