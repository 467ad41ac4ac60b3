import ./worlds { World }

test "one pass finds what a search for each choice would" (world: World) {
  expect run(world.facets(), world.filters(), world.rows.size) == world.expected()
}

test "a slot that fails one filter counts there, and one that fails two counts nowhere" {
  world = World {
    rows: [[[0], [0], [0]], [[1], [0], [1]], [[2], [1], [2]]],
    chosen: [[0], [0], none],
  }

  expect run(world.facets(), world.filters(), 3)
    == Found { slots: [0], counts: [[1, 1, 0], [1, 0, 0], [1, 0, 0]] }
}
