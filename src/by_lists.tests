import ./worlds { World }

test "the lists give what a search for each choice would" (world: World) {
  expect run(world.facets(), world.filters(), world.rows.size) == world.expected()
}

test "a slot that has two of the selected choices matches once" {
  world = World { rows: [[[0, 1], [0], []], [[2], [1], []]], chosen: [[0, 1], none, none] }
  expect run(world.facets(), world.filters(), 2)
    == Found { slots: [0], counts: [[1, 1, 1], [1, 0, 0], [0, 0, 0]] }
}
