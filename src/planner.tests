import ./worlds { World }

fn plan_for(chosen: [List<worlds.Choice>?; 3]) -> Plan {
  world = World { rows: [[[0], [0], [0]], [[0], [0], [1]], [[1], [1], [2]]], chosen }
  choose(selected_entries(world.facets(), world.filters()), world.rows.size)
}

test "narrow filters use the lists, and wide ones the pass" {
  expect plan_for([none, none, none]) == :lists
  expect plan_for([[1], [1], none]) == :lists
  expect plan_for([[0], [0], none]) == :pass
  expect plan_for([[1], none, [0, 1, 2]]) == :pass
}

test "either plan gives the same answer" (world: World, plan: Plan) {
  expect plan.run(world.facets(), world.filters(), world.rows.size) == world.expected()
  expect plan.passing_slots(world.facets(), world.filters(), world.rows.size)
    == world.expected().slots
}
