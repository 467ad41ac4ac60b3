type Few = Size where it < 5

test "a repeated choice is listed once, and old choices are dropped" {
  var facet = Facet.new()
  facet.retag(0, [2, 0, 2])
  facet.retag(1, [0])
  expect facet.lists == [[0, 1], [], [0]]

  facet.retag(0, [1])
  expect facet.lists == [[1], [0], []] and facet.tags == [[1], [0]]
}

test "a facet can be restored from its lists alone" (edits: List<(Few, List<Few>)>) {
  var facet = Facet.new()
  for (slot, choices) in edits { facet.retag(slot, choices.map(choice => Size(choice))) }
  expect Facet.of_lists(facet.lists, facet.tags.size) == facet
}

test "lists that no edit could have made are refused" {
  expect Facet.of_lists([[1, 0]], 2) is none
  expect Facet.of_lists([[1, 1]], 2) is none
  expect Facet.of_lists([[2]], 2) is none
}
