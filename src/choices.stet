// Which choices an answer lists for a category, and in what order.
import ./defect { Category }
import ./names { Names }

pub data Choice { value: Text, count: Int, is_selected: Bool }

// A name that no defect has ever had is in no list, so its count is 0.
fn count_of(name: Str, names: Names, counts: [Int]) -> Int {
  if names.find(name) is some(number) { counts[number] } else { 0 }
}

// Lists the selected choices, the places that hold them, and each other choice that would show a
// defect and is at most `depth` levels deep. `counts` has a count for each of `names`.
pub fn visible(
  category: Category,
  names: Names,
  counts: [Int],
  selected: Set<Text>,
  depth: Int?,
) -> List<Choice> {
  // A selected choice stays visible even at zero.
  claim every name in selected {
    any choice in result { choice.value == name and choice.is_selected }
  }

  var shown = copy selected
  for name in selected {
    for place in category.lineage(name) { shown.add(place) }
  }

  for number, name in names.list {
    invariant every kept in selected { shown.has(kept) }

    if counts[number] > 0 and (depth is not some(most) or category.lineage(name).size <= most) {
      shown.add(name)
    }
  }

  var values = shown.keys()
  values.sort_by(value => order_key(category, value))
  prove every kept in selected { values.has(kept) }
  values.map(value => Choice {
    value,
    count: count_of(value, names, counts),
    is_selected: selected.has(value),
  })
}

// Puts each place just before what it holds, and "L2" before "L10". A name has no zero byte, so one
// can end each part. A part's exact spelling breaks ties, which keeps the rooms of "L1" and "L01"
// apart.
fn order_key(category: Category, value: Str) -> List<u8> {
  var key = List<u8>()
  for place in category.lineage(value) {
    part = category.own_name(place)
    for run in part.bytes.chunks_by(byte => byte.is_digit()) { add_run(edit key, run) }
    key.push(0)
    key.extend(part)
    key.push(0)
  }

  key
}

// A run is all digits or has none. Numbers compare by their length first, without leading zeros.
fn add_run(edit key: List<u8>, run: [u8]) {
  if not run[0].is_digit() { return key.extend(run.lower_ascii()) }
  digits = run[run.skip(0, "0")..]
  key.push('0')
  key.put_be64(u64(digits.size))
  key.extend(digits)
}
