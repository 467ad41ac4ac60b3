// Which choices an answer lists for a category, and in what order.
import ./defect { Category, is_within, level, takes_in }
import ./names { Names }

pub data Choice { value: Text, count: Int, is_selected: Bool }

// How much of the tree of locations to list: so many levels from the top, of one place's branch.
pub data Reach { depth: Int?, inside: Text? }

// A place's branch has the place, those that hold it and those inside it.
spec fn is_in_reach(category: Category, name: [u8], reach: Reach) -> Bool {
  (reach.depth is not some(most) or level(category, name) <= most)
    and if category is :location and reach.inside is some(place) {
      takes_in(category, name, place) or takes_in(category, place, name)
    }
}

fn Reach.covers(self, category: Category, name: Str) -> Bool {
  claim result == is_in_reach(category, name, self)

  if category is :location and @inside is some(place) {
    if not is_within(name, place) and not is_within(place, name) { return false }
  }

  @depth is not some(most) or category.level_of(name) <= most
}

// A name that no defect has ever had is in no list, so its count is 0.
pub spec fn count_beside(name: [u8], names: Names, counts: [Int]) -> Int {
  number = names.list.find_where(listed => listed == name) else return 0
  counts.get(number) else 0
}

fn count_of(name: Str, names: Names, counts: [Int]) -> Int {
  claim result == count_beside(name, names, counts)

  if names.find(name) is some(number) { counts[number] } else { 0 }
}

// The selected choices are listed, with the places that hold them, and so is each other choice that
// would show a defect and is in reach.
pub spec fn is_due(
  category: Category,
  name: [u8],
  count: Int,
  selected: Set<Text>,
  reach: Reach,
) -> Bool {
  (any chosen in selected { takes_in(category, name, chosen) })
    or (count > 0 and is_in_reach(category, name, reach))
}

pub spec fn is_listed(listed: [Choice], name: [u8]) -> Bool {
  any choice in listed { choice.value == name }
}

pub spec fn has_no_repeat(listed: [Choice]) -> Bool {
  every i in 0..listed.size, j in 0..listed.size { i == j or listed[i].value != listed[j].value }
}

// Lists the choices that are due. `counts` has a count for each of `names`.
pub fn visible(
  category: Category,
  names: Names,
  counts: [Int],
  selected: Set<Text>,
  reach: Reach,
) -> List<Choice> {
  proved require counts.size == names.list.size

  // A selected choice stays visible even at zero.
  claim every name in selected {
    any choice in result { choice.value == name and choice.is_selected }
  }

  claim every choice in result {
    choice.count == count_beside(choice.value, names, counts)
      and choice.is_selected == selected.has(choice.value)
  }

  claim every name: Text {
    is_listed(result, name)
      == is_due(category, name, count_beside(name, names, counts), selected, reach)
  }

  claim has_no_repeat(result)

  values = in_order(category, due_names(category, names, counts, selected, reach))
  listed = values.map(value => Choice {
    value,
    count: count_of(value, names, counts),
    is_selected: selected.has(value),
  })

  // Each name is found at its own position.
  prove every at, value in values { listed[at].value == value and is_listed(listed, value) }
  listed
}

fn in_order(category: Category, shown: Set<Text>) -> List<Text> {
  claim every name: Text { result.has(name) == shown.has(name) }
  claim every i in 0..result.size, j in 0..result.size { i == j or result[i] != result[j] }

  var values = shown.keys()
  values.sort_by(value => order_key(category, value))
  values
}

fn due_names(
  category: Category,
  names: Names,
  counts: [Int],
  selected: Set<Text>,
  reach: Reach,
) -> Set<Text> {
  proved require counts.size == names.list.size
  claim every name: Text {
    result.has(name) == is_due(category, name, count_beside(name, names, counts), selected, reach)
  }

  var shown = with_holders(category, selected)
  spec pinned = shown
  for number, name in names.list {
    invariant every other: Text {
      shown.has(other)
        == (pinned.has(other) or any done in 0..number {
          names.list[done] == other and counts[done] > 0 and is_in_reach(category, other, reach)
        })
    }

    if counts[number] > 0 and reach.covers(category, name) { shown.add(name) }
  }

  shown
}

fn with_holders(category: Category, selected: Set<Text>) -> Set<Text> {
  claim every name: Text {
    result.has(name) == any chosen in selected { takes_in(category, name, chosen) }
  }

  Set.of(selected.keys().flat_map(name => category.lineage(name).map(place => Text(place))))
}

// Puts each place just before what it holds, and "L2" before "L10". A name has no zero byte, so one
// can end each part. A part's exact spelling breaks ties, which keeps the rooms of "L1" and "L01"
// apart.
fn order_key(category: Category, value: Str) -> List<u8> {
  var key = List<u8>()
  for place in category.lineage(value) {
    part = category.own_name(place)
    for run in part.bytes.chunks_by(byte => byte.is_digit()) { add_run(edit key, run) }
    key.push(0)
    key.extend(part)
    key.push(0)
  }

  key
}

// A run is all digits or has none. Numbers compare by their length first, without leading zeros.
fn add_run(edit key: List<u8>, run: [u8]) {
  if not run[0].is_digit() { return key.extend(run.lower_ascii()) }
  digits = run[run.skip(0, "0")..]
  key.push('0')
  key.put_be64(u64(digits.size))
  key.extend(digits)
}
