import ./samples { Contractor, Place, Sample, Status, Step, Trade, survivors }

// The model follows the spec's words, with a search of its own for each count.
data Selection { values: [List<Text>; 4] }

fn shows(sample: Sample, category: Category, value: Str) -> Bool {
  match category {
    :trade => sample.trade.name == value
    :status => sample.status.name == value
    :contractor => (sample.contractor?.name else "") == value
    :location => sample.paths().any(path => "{path}/".starts_with("{value}/"))
  }
}

fn Selection.results(self, all: [Sample]) -> List<Sample> {
  all.filter(sample => Category.all.all(category => {
    values = @values[Int(category)]
    values.is_empty() or values.any(value => shows(sample, category, value))
  }))
}

fn every_value(category: Category) -> List<Text> {
  match category {
    :trade => ["paint", "tiling", "wiring"]
    :status => ["closed", "open"]
    :contractor => ["", "lim", "tan"]
    :location => ["A", "A/L1", "A/L1/Bath", "A/L1/Hall", "A/L10", "A/L10/Bath", "B", "B/L1"]
  }
}

fn Selection.counts(self, all: [Sample], category: Category, depth: Int?, inside: Text?) -> Counts {
  selected = @values[Int(category)]
  var listed = List<Choice>()
  for value in every_value(category) {
    var alone = copy self
    alone.values[Int(category)] = [value]
    count = alone.results(all).size
    is_in_depth = depth is not some(most) or value.split('/').count() <= most
    is_in_branch = category != :location
      or inside is not some(place)
      or "{place}/".starts_with("{value}/")
      or value.starts_with("{place}/")
    if (count > 0 and is_in_depth and is_in_branch)
        or selected.any(path => "{path}/".starts_with("{value}/")) {
      listed.push(Choice { value, count, is_selected: selected.has(value) })
    }
  }

  Counts { category, choices: listed }
}

type Short = Int where 1 <= it <= 3

test "an answer is the model's, after any edits and under any plan" (
  steps: List<Step>,
  trades: [Trade?; 2],
  status: Status?,
  contractors: List<Contractor?>,
  places: [Place?; 2],
  plan: Plan?,
  page_size: Short,
  depth: Short?,
  inside: Place?,
) {
  var index = Index.new()
  for step in steps { index.apply(step.change()) }
  query = Query {
    trade: trades.filter_map(trade => trade.map(known => Text(known.name))),
    status: if status is some(known) { [known.name] } else { [] },
    contractor: contractors.map(contractor => Text(contractor?.name else "")),
    location: places.filter_map(place => place.map(known => Text(known.path))),
    page_size,
    depth: depth.map(levels => Positive(levels)),
    inside: inside.map(known => Text(known.path)),
    plan,
  }

  model = Selection { values: [query.trade, query.status, query.contractor, query.location] }
  all = survivors(steps)
  expected = model.results(all).map(sample => sample.defect())
  first = query.answer(index)
  expect first.total == expected.size
  expect first.counts
    == Category.all.map(category => model.counts(all, category, query.depth, query.inside))
  expect Query { ..query, depth: none, inside: none }.answer(index).counts
    == Category.all.map(category => model.counts(all, category, none, none))

  if contractors.is_empty() {
    expect first.counts[Int(Category.contractor)].choices.sum(choice => choice.count) == first.total
  }

  var paged = List<Defect>()
  for page in 1..=first.pages {
    defects = Query { ..query, page }.answer(index).defects
    expect 1 <= defects.size <= page_size
    paged.extend(defects)
  }

  expect paged == expected

  filters = Filters {
    trade: query.trade,
    status: query.status,
    contractor: query.contractor,
    location: query.location,
  }

  expect filters.matches(index) == expected
}

fn flat() -> Index {
  Index.new()
    .rebuilt([:put(samples.at("D1", ["A/L1/Bath", "A/L1/Hall"])), :put(samples.at("D2", ["A/L2"]))])
}

test "a defect in two rooms counts once for their floor" {
  answer = Query { location: ["A/L1/Bath", " A / L1 "], plan: each(Plan.all) }.answer(flat())
  expect answer.total == 1
  expect answer.counts[Int(Category.location)].choices
      .map(choice => "{choice.value}={choice.count}")
      .join(" ")
    == "A=2 A/L1=1 A/L1/Bath=1 A/L1/Hall=1 A/L2=1"
}

test "a value that no defect has shows nothing, and stays visible at zero" {
  answer = Query { trade: ["glazing"], plan: each(Plan.all) }.answer(flat())
  expect answer.total == 0 and answer.pages == 0
  expect answer.counts[Int(Category.trade)].choices == [
    Choice { value: "glazing", count: 0, is_selected: true },
    Choice { value: "paint", count: 2, is_selected: false },
  ]
}

test "the largest page and page size don't overflow" {
  most = Int.max_value()
  expect Query { page: most, page_size: most }.answer(flat()).defects.is_empty()
  expect Query { page_size: most }.answer(flat()).defects.size == 2
}
