// What a search has to find, whichever plan carries it out, and the counting that the plans share.
import ./ascending { ascends }
import ./facet { Facet, has_at }

// One category's filter, with its choices as their numbers in that facet. `selection.filters_for`
// makes these from the names that were typed. `any_of([])` lets nothing through.
pub type FacetFilter = everything | any_of(List<Size>)

// The slots that pass every filter, in order, and for each facet a count for each of its choices.
pub data Found { slots: List<Size>, counts: List<List<Int>> }

// Each facet has a filter, and they all have the same slots.
pub spec fn fits(facets: [Facet], filters: [FacetFilter], slot_count: Int) -> Bool {
  filters.size == facets.size and every facet in facets { facet.tags.size == slot_count }
}

pub spec fn passes(facet: Facet, filter: FacetFilter, slot: Int) -> Bool {
  match filter {
    :everything => true
    :any_of(choices) => any choice in choices { has_at(facet.tags, slot, choice) }
  }
}

pub spec fn passes_all(facets: [Facet], filters: [FacetFilter], slot: Int) -> Bool {
  every at in 0..min(facets.size, filters.size) { passes(facets[at], filters[at], slot) }
}

pub spec fn passes_others(facets: [Facet], filters: [FacetFilter], own: Int, slot: Int) -> Bool {
  every at in 0..min(facets.size, filters.size) {
    at == own or passes(facets[at], filters[at], slot)
  }
}

// Whether a slot adds to the count beside `choice`, which belongs to the facet numbered `own`.
pub spec fn is_credited(
  facets: [Facet],
  filters: [FacetFilter],
  own: Int,
  choice: Int,
  slot: Int,
) -> Bool {
  0 <= own < facets.size
    and has_at(facets[own].tags, slot, choice)
    and passes_others(facets, filters, own, slot)
}

pub spec fn has_right_slots(
  slots: [Size],
  facets: [Facet],
  filters: [FacetFilter],
  slot_count: Int,
) -> Bool {
  ascends(slots) and every slot: Size {
    slots.has(slot) == (slot < slot_count and passes_all(facets, filters, slot))
  }
}

pub spec fn has_right_counts(
  counts: [List<Int>],
  facets: [Facet],
  filters: [FacetFilter],
  slot_count: Int,
) -> Bool {
  counts.size == facets.size and every own in 0..facets.size {
    counts[own].size == facets[own].lists.size and every choice in 0..counts[own].size {
      counts[own][choice]
        == range_list(0, slot_count).count(slot => is_credited(facets, filters, own, choice, slot))
    }
  }
}

// Adds one to the count of each choice that a slot is tagged with.
pub fn credit(edit counts: List<Int>, tags: [Size]) {
  proved require ascends(tags)
  claim counts.size == old counts.size
  claim every choice in 0..counts.size {
    counts[choice] == (old counts)[choice] + Int(tags.has(choice))
  }

  for choice in tags { counts[choice] += 1 }
}
