// Chooses between the two plans, and runs one.
import ./by_lists
import ./facet { Facet }
import ./one_pass
import ./search { FacetFilter, Found, fits, has_right_counts, has_right_slots }

pub type Plan = lists | pass

// Returns the total length of the selected choices' lists.
pub fn selected_entries(facets: [Facet], filters: [FacetFilter]) -> Int {
  var entries = 0
  for own, filter in filters {
    if filter is :any_of(choices) {
      entries += choices.sum(choice => facets[own].lists[choice].size)
    }
  }

  entries
}

// Timed on 5,000 and 200,000 defects, an entry of a selected list costs the one plan about what a
// slot costs the other. So narrow filters go to the lists, and several wide ones to the pass.
pub fn choose(entries: Int, slot_count: Size) -> Plan {
  if entries <= slot_count { :lists } else { :pass }
}

pub fn Plan.run(self, facets: [Facet], filters: [FacetFilter], slot_count: Size) -> Found {
  proved require fits(facets, filters, slot_count)
  claim has_right_slots(result.slots, facets, filters, slot_count)
  claim has_right_counts(result.counts, facets, filters, slot_count)

  match self {
    :lists => by_lists.run(facets, filters, slot_count)
    :pass => one_pass.run(facets, filters, slot_count)
  }
}

// Finds the same slots as `run`, and counts nothing.
pub fn Plan.passing_slots(
  self,
  facets: [Facet],
  filters: [FacetFilter],
  slot_count: Size,
) -> List<Size> {
  proved require fits(facets, filters, slot_count)
  claim has_right_slots(result, facets, filters, slot_count)

  match self {
    :lists => by_lists.passing_slots(facets, filters, slot_count)
    :pass => one_pass.passing_slots(facets, filters, slot_count)
  }
}
