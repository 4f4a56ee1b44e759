import ./helpers { a_x, b_x, c_x }

test "puts and deletions are merged into a prefix's keys, once each, in the store's order" {
  a_xy = Key { node: "a", name: "xy" }
  var writes = Writes(), keys = [c_x, a_xy].list()
  for key in [a_xy, a_x, a_x, b_x, Key { node: "a", name: "y" }, Key { node: "d", name: "x" }] {
    writes.put(key, each(some("v"), none))
  }

  writes.merge_into(edit keys, Prefix { place: "*", nodes: ["c", "b", "a"], start: "x" })
  expect keys == [c_x, b_x, a_x, a_xy]
}
