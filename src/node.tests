import ./helpers { a_x, b_x, stamp }

fn commit_at(wall: Int) -> Record {
  :commit(Commit { at: stamp(wall), writes: Map.of([a_x, b_x], key => (key, some("v{wall}"))) })
}

test "a node recovers its own part of each commit" {
  node = Node.recover("a", [:ceiling(stamp(5, 1000)), commit_at(5)])
  expect node.history(a_x).versions == [Version { at: stamp(5), value: "v5" }]
  expect node.history(b_x).versions.is_empty()
  expect node.latest == stamp(5, 1000)
}

test "a log whose commits are out of order is refused" {
  expect Node.recover("a", [commit_at(5), commit_at(each(4, 5))]) fails CommitsOutOfOrder {}
}

test "one ceiling covers a thousand timestamps, and no more" {
  var node = Node.recover("a", [])
  _ = node.issue(7)
  expect node.raise_ceiling() == :ceiling(stamp(7, 1000))
  for _ in 0..1000 {
    _ = node.issue(7)
    expect node.raise_ceiling() is none
  }

  _ = node.issue(7)
  expect node.raise_ceiling() == :ceiling(stamp(7, 2001))
}

type Action = issue(u8) | witness(u8, u16) | kill

test "timestamps rise through kills, whatever the clock does" (actions: List<Action>) {
  var node = Node.recover("a", []), log = List<Record>(), highest = stamp(0)
  for action in actions {
    match action {
      :issue(reading) => {
        at = node.issue(reading)
        expect at > highest and at.wall == max(highest.wall, reading)
        highest = at
      }
      :witness(wall, count) => {
        node.witness(stamp(wall, count))
        highest = max(highest, stamp(wall, count))
      }
      :kill => node = Node.recover("a", log)
    }

    if node.raise_ceiling() is some(record) { log.push(record) }
  }
}
