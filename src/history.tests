import ./helpers { stamp }

fn written_then_deleted() -> History {
  var history = History()
  history.add(Version { at: stamp(10), value: "draft" })
  history.add(Version { at: stamp(20), value: none })
  history
}

test "a reader gets the newest version that isn't later than it" {
  history = written_then_deleted()
  expect history.version_at(stamp(9, 9)) is none
  expect history.version_at(stamp(each(10, 19))) == Version { at: stamp(10), value: "draft" }
  expect history.version_at(stamp(each(20, 99))) == Version { at: stamp(20), value: none }
}

test "the last change is no later" {
  history = written_then_deleted()
  expect history.last_change(stamp(9)) is none
  expect history.last_change(stamp(each(10, 19))) == stamp(10)
  expect history.last_change(stamp(20)) == stamp(20)
}

test "the next change is strictly later" {
  history = written_then_deleted()
  expect history.next_change(stamp(9)) == stamp(10)
  expect history.next_change(stamp(10)) == stamp(20)
  expect history.next_change(stamp(20)) is none
}

expect History().version_at(stamp(1)) is none and History().next_change(stamp(1)) is none
