import ./samples { Step, survivors }

fn Index.listed(self, category: Category, name: Str) -> List<Size> {
  choice = @names[Int(category)].find(name) else return []
  @facets[Int(category)].lists[choice]
}

test "a defect in two rooms is listed once for their floor, until it leaves both" {
  var index = Index.new()
  index.apply(:put(samples.at("D1", ["A/L1/Bath", "A/L1/Hall"])))
  expect index.listed(:location, "A/L1") == [0]

  index.apply(:put(samples.at("D1", ["A/L1/Hall"])))
  expect index.listed(:location, "A/L1") == [0] and index.listed(:location, "A/L1/Bath") == []

  index.apply(:remove("D1"))
  expect index.listed(:location, "A/L1") == [] and index.register.get("D1") is none
}

test "edits one at a time and a rebuild both leave the right defects, rightly filed" (
  steps: List<Step>,
) {
  var stepped = Index.new()
  for step in steps { stepped.apply(step.change()) }
  rebuilt = Index.new().rebuilt(steps.map(step => step.change()))
  expected = survivors(steps).map(sample => sample.defect())
  for index in [stepped, rebuilt] {
    expect index.register.into_defects() == expected and index.register.size() == expected.size
    expect index.misfiled() is none
  }

  expect rebuilt.register.slots.size == expected.size
}

test "a defect that's on the wrong list is noticed" {
  var index = Index.new()
  index.apply(:put(samples.at("D1", ["A/L1"])))
  index.facets[Int(Category.location)].retag(0, [0])
  expect index.misfiled() == :defect("D1")
}

test "a removed defect that's left on a list is noticed, and a rebuild drops it" {
  var index = Index.new()
  index.apply(:put(samples.at("D1", ["A/L1"])))
  index.apply(:remove("D1"))
  expect index.misfiled() is none

  index.facets[Int(each(Category.trade, :status, :location))].retag(0, [0])
  expect index.misfiled() == :removed
  expect index.rebuilt([]) == Index.new()
}

test "a snapshot restores the same index" (steps: List<Step>) {
  index = Index.new().rebuilt(steps.map(step => step.change()))
  saved =
    bytes.try_decode<Snapshot>(bytes.encode(index.into_snapshot())) else panic("it reads back")
  expect Index.restore(saved) == index
}

test "a snapshot whose parts don't fit together is refused" {
  var saved = Index.new().rebuilt([:put(samples.at("D1", ["A/L1"]))]).into_snapshot()
  match each(0..5) {
    0 => saved.defects.push(saved.defects[0])
    1 => saved.defects.clear()
    2 => saved.facets.truncate(3)
    3 => saved.facets[0].names.clear()
    else => saved.facets[3].names[1] = "A"
  }

  expect Index.restore(saved) is none
}
