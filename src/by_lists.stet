// The plan that intersects stored lists, and never reads a slot that can't count. A facet's counts
// come from the slots that pass the other facets' filters, so those with no filter of their own all
// share the matches.
import ./ascending
import ./facet { Facet }
import ./search { Filter, Found, credit }

// The slots that pass one facet's filter.
data Passing { own: Size, slots: List<Size> }

fn union(facet: Facet, choices: [Size]) -> List<Size> {
  if choices is [only] { return copy facet.lists[only] }
  var slots = List<Size>()
  for choice in choices { slots.extend(facet.lists[choice]) }
  ascending.of(slots)
}

// The shortest comes first, so that each intersection starts as small as it can.
fn passing_lists(facets: [Facet], filters: [Filter]) -> List<Passing> {
  var lists = List<Passing>()
  for own, filter in filters {
    if filter is :any_of(choices) {
      lists.push(Passing { own, slots: union(facets[own], choices) })
    }
  }

  lists.sort_by(list => list.slots.size)
  lists
}

// Intersects the lists of all the facets but `skipped`. Returns none if that leaves no filter.
fn intersect(lists: [Passing], skipped: Size?) -> List<Size>? {
  var common: List<Size>? = none
  for list in lists {
    if list.own == skipped { continue }
    common = if common is some(slots) {
      ascending.intersection(slots, list.slots)
    } else {
      copy list.slots
    }
  }

  common
}

// Counts a facet's choices among some slots, or among all of them for none.
fn tally(facet: Facet, among: List<Size>?) -> List<Int> {
  slots = among else return facet.lists.map(list => Int(list.size))
  var counts = List.filled(facet.lists.size, 0)
  for slot in slots { credit(edit counts, facet.tags[slot]) }
  counts
}

pub fn run(facets: [Facet], filters: [Filter], slot_count: Size) -> Found {
  lists = passing_lists(facets, filters)
  matches = intersect(lists, skipped: none)
  var counts = List<List<Int>>()
  for own, facet in facets {
    counts.push(match filters[own] {
      :everything => tally(facet, matches)
      :any_of(_) => tally(facet, intersect(lists, skipped: own))
    })
  }

  Found { slots: matches else List.filled_by(slot_count, slot => Size(slot)), counts }
}
