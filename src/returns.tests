import ./replay
import ./session { Session }

fn returns_in(versions: [Str]) -> List<(Int, Int)> {
  var session = Session("")
  for version in versions {
    session.splice(0, session.text.size, version)
    session.run(:finished)
  }

  find(replay.replay(session.events).runs).map(found => (found.run, found.first_tried_in))
}

test "a return is to exactly the same code, after trying something else" {
  expect returns_in(["a", "a", "b", "a", "a", "b"]) == [(3, 0), (5, 2)]
  expect returns_in(["a", "b", " a", "a\n"]).is_empty()
}

type Version = red | green | blue

test "returns are those that a plain search finds" (versions: List<Version>) {
  var expected = List<(Int, Int)>()
  for run in 1..versions.size {
    if versions[run] != versions[run - 1] and versions[..run].find(versions[run]) is some(first) {
      expected.push((run, first))
    }
  }

  expect returns_in(versions.map(version => version.name)) == expected
}
