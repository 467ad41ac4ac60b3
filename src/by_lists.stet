// The plan that intersects stored lists, and never reads a slot that can't count. A facet's counts
// come from the slots that pass the other facets' filters, so those with no filter of their own all
// share the matches.
import ./ascending { ascends }
import ./facet { Facet, has_at }
import ./search {
  FacetFilter, Found, credit, fits, passes, passes_all, passes_others, is_credited, has_right_slots,
  has_right_counts,
}

// The slots that pass one facet's filter.
data Passing { own: Size, slots: List<Size> }

spec fn is_passing(list: Passing, facets: [Facet], filters: [FacetFilter]) -> Bool {
  list.own < facets.size
    and list.own < filters.size
    and filters[list.own] is :any_of(_)
    and ascends(list.slots)
    and every slot: Size {
      list.slots.has(slot) == passes(facets[list.own], filters[list.own], slot)
    }
}

// Each list is right, and no filter lacks one.
spec fn cover(lists: [Passing], facets: [Facet], filters: [FacetFilter]) -> Bool {
  (every list in lists { is_passing(list, facets, filters) }) and every own in 0..filters.size {
    filters[own] is :everything or any list in lists { list.own == own }
  }
}

// Whether a slot is in a set, where none stands for all of them.
spec fn is_among(among: List<Size>?, slot: Int, slot_count: Int) -> Bool {
  if among is some(slots) {
    any item in slots { item == slot }
  } else {
    0 <= slot < slot_count
  }
}

fn union(facet: Facet, choices: [Size]) -> List<Size> {
  claim ascends(result)
  claim every slot: Size {
    result.has(slot) == any choice in choices { has_at(facet.lists, choice, slot) }
  }

  if choices is [only] { return copy facet.lists[only] }
  var slots = List<Size>()
  for choice in choices { slots.extend(facet.lists[choice]) }

  ascending.of(slots)
}

// The shortest comes first, so that each intersection starts as small as it can.
fn passing_lists(facets: [Facet], filters: [FacetFilter]) -> List<Passing> {
  claim cover(result, facets, filters)

  var lists = List<Passing>()
  for own, filter in filters {
    invariant every list in lists { is_passing(list, facets, filters) }
    invariant every done in 0..own {
      filters[done] is :everything or any list in lists { list.own == done }
    }

    if filter is :any_of(choices) {
      lists.push(Passing { own, slots: union(facets[own], choices) })
    }
  }

  lists.sort_by(list => list.slots.size)
  lists
}

// Intersects the lists of all the facets but `skipped`. Returns none if that leaves no filter.
fn intersect(lists: [Passing], skipped: Size?) -> List<Size>? {
  proved require every list in lists { ascends(list.slots) }
  claim (result is none) == every list in lists { list.own == skipped }
  claim if result is some(slots) {
    ascends(slots) and every slot: Size {
      slots.has(slot) == every list in lists { list.own == skipped or list.slots.has(slot) }
    }
  }

  var common: List<Size>? = none
  for at, list in lists {
    invariant (common is none) == every done in lists[..at] { done.own == skipped }
    invariant if common is some(slots) {
      ascends(slots) and every slot: Size {
        slots.has(slot) == every done in lists[..at] { done.own == skipped or done.slots.has(slot) }
      }
    }

    if list.own == skipped { continue }
    common = if common is some(slots) {
      ascending.intersection(slots, list.slots)
    } else {
      copy list.slots
    }
  }

  common
}

// Counting a set's members is the same as counting the numbers in a range that belong to it.
proof fn count_members(slots: [Size], slot_count: Int, test: fn(Int) -> Bool) {
  require ascends(slots), every slot in slots { slot < slot_count }
  decreases slot_count
  claim slots.count(slot => test(slot))
    == range_list(0, slot_count).count(slot => test(slot) and any item in slots { item == slot })

  if slot_count > 0 {
    if slots.last() == slot_count - 1 {
      rest = slots[..slots.size - 1]
      count_members(rest, slot_count - 1, test)
    } else {
      count_members(slots, slot_count - 1, test)
    }
  }
}

// Counts a facet's choices among some slots, or among all of them for none.
fn tally(facet: Facet, among: List<Size>?) -> List<Int> {
  proved require if among is some(slots) {
    ascends(slots) and every slot in slots { slot < facet.tags.size }
  }

  claim result.size == facet.lists.size
  claim every choice in 0..result.size {
    result[choice] == range_list(0, facet.tags.size)
      .count(slot => has_at(facet.tags, slot, choice) and is_among(among, slot, facet.tags.size))
  }

  slots = among else {
    prove every choice in 0..facet.lists.size {
      facet.lists[choice].size == range_list(0, facet.tags.size)
        .count(slot => has_at(facet.tags, slot, choice) and is_among(among, slot, facet.tags.size))
    } by {
      count_members(facet.lists[choice], facet.tags.size, _ => true)
    }

    return facet.lists.map(list => Int(list.size))
  }

  var counts = List.filled(facet.lists.size, 0)
  for at, slot in slots {
    invariant counts.size == facet.lists.size
    invariant every choice in 0..counts.size {
      counts[choice] == slots[..at].count(done => has_at(facet.tags, done, choice))
    }

    credit(edit counts, facet.tags[slot])
  }

  prove every choice in 0..counts.size {
    counts[choice] == range_list(0, facet.tags.size)
      .count(slot => has_at(facet.tags, slot, choice) and is_among(among, slot, facet.tags.size))
  } by {
    count_members(slots, facet.tags.size, slot => has_at(facet.tags, slot, choice))
  }

  counts
}

fn count_facet(
  facets: [Facet],
  filters: [FacetFilter],
  own: Size,
  lists: [Passing],
  matches: List<Size>?,
  slot_count: Size,
) -> List<Int> {
  proved require fits(facets, filters, slot_count)
    and cover(lists, facets, filters)
    and own < facets.size
  proved require if matches is some(slots) { ascends(slots) }
  proved require every slot: Size {
    is_among(matches, slot, slot_count) == (slot < slot_count and passes_all(facets, filters, slot))
  }

  claim result.size == facets[own].lists.size
  claim every choice in 0..result.size {
    result[choice]
      == range_list(0, slot_count).count(slot => is_credited(facets, filters, own, choice, slot))
  }

  if filters[own] is :everything {
    prove every slot: Size {
      passes_all(facets, filters, slot) == passes_others(facets, filters, own, slot)
    }

    return tally(facets[own], matches)
  }

  others = intersect(lists, skipped: own)
  prove every slot: Size {
    is_among(others, slot, slot_count)
      == (slot < slot_count and passes_others(facets, filters, own, slot))
  }

  tally(facets[own], others)
}

fn every_slot(slot_count: Size) -> List<Size> { List.filled_by(slot_count, slot => Size(slot)) }

// Finds the matches, and counts nothing.
pub fn passing_slots(facets: [Facet], filters: [FacetFilter], slot_count: Size) -> List<Size> {
  proved require fits(facets, filters, slot_count)
  claim has_right_slots(result, facets, filters, slot_count)

  intersect(passing_lists(facets, filters), skipped: none) else every_slot(slot_count)
}

pub fn run(facets: [Facet], filters: [FacetFilter], slot_count: Size) -> Found {
  proved require fits(facets, filters, slot_count)
  claim has_right_slots(result.slots, facets, filters, slot_count)
  claim has_right_counts(result.counts, facets, filters, slot_count)

  lists = passing_lists(facets, filters)
  matches = intersect(lists, skipped: none)
  prove every slot: Size {
    is_among(matches, slot, slot_count) == (slot < slot_count and passes_all(facets, filters, slot))
  }

  counts = List.filled_by(
    facets.size,
    own => count_facet(facets, filters, own, lists, matches, slot_count),
  )
  Found { slots: matches else every_slot(slot_count), counts }
}
