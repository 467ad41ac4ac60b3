// What a user's choices should show, going only by the defects' own fields, and why a search of the
// facets gives just that. `selected` has the chosen names for each of `Category.all`.
import ./ascending { ascends }
import ./choices { Choice, count_beside, has_no_repeat, is_listed }
import ./defect { Category, Defect, is_under, no_contractor }
import ./facet { Facet }
import ./index { Index, is_slot_filed, is_tagged }
import ./names { Names }
import ./search {
  FacetFilter, has_right_counts, has_right_slots, is_credited, passes, passes_all, passes_others,
}

// A defect needs any one of a category's choices, unless there are none.
spec fn lets_through(chosen: Set<Text>, category: Category, found: Defect) -> Bool {
  chosen.is_empty() or any name in chosen { is_under(found, category, name) }
}

pub spec fn shows(selected: [Set<Text>], entry: Defect?) -> Bool {
  entry is some(found) and every own in 0..min(selected.size, Category.all.size) {
    lets_through(selected[own], Category.all[own], found)
  }
}

// The same, with `name` as the only choice in the category numbered `own`.
pub spec fn would_show(selected: [Set<Text>], own: Int, name: [u8], entry: Defect?) -> Bool {
  entry is some(found) and every at in 0..min(selected.size, Category.all.size) {
    if at == own {
      is_under(found, Category.all[at], name)
    } else {
      lets_through(selected[at], Category.all[at], found)
    }
  }
}

pub spec fn shown_by(selected: [Set<Text>], slots: [Defect?]) -> [Defect?] {
  slots.filter(entry => shows(selected, entry))
}

pub spec fn count_for(selected: [Set<Text>], own: Int, name: [u8], slots: [Defect?]) -> Int {
  slots.count(entry => would_show(selected, own, name, entry))
}

// `next` has `name` alone in the category numbered `own`, and keeps the other choices.
pub spec fn picks(selected: [Set<Text>], own: Int, name: Text, next: [Set<Text>]) -> Bool {
  next.size == selected.size and every at, chosen in next {
    if at == own {
      chosen.has(name) and every other in chosen { other == name }
    } else {
      chosen == selected[at]
    }
  }
}

pub proof fn picking_shows_the_count(
  selected: [Set<Text>],
  own: Size,
  name: Text,
  next: [Set<Text>],
  slots: [Defect?],
) {
  require picks(selected, own, name, next)
  claim shown_by(next, slots).size == count_for(selected, own, name, slots)

  prove every entry in slots { shows(next, entry) == would_show(selected, own, name, entry) }
}

pub proof fn contractors_share_the_total(
  listed: [Choice],
  selected: [Set<Text>],
  slots: [Defect?],
) {
  spec own = Int(Category.contractor)

  require selected.size == Category.all.size, selected[own].is_empty(), has_no_repeat(listed)
  require every name: Text {
    if count_for(selected, own, name, slots) > 0 { is_listed(listed, name) }
  }

  decreases slots.size

  claim listed.sum(choice => count_for(selected, own, choice.value, slots))
    == shown_by(selected, slots).size

  if slots.size > 0 {
    last = slots[slots.size - 1]
    rest = slots[..slots.size - 1]
    contractors_share_the_total(listed, selected, rest)
    prove listed.sum(choice => count_for(selected, own, choice.value, slots))
      == listed.sum(choice => count_for(selected, own, choice.value, rest))
        + listed.count(choice => would_show(selected, own, choice.value, last))

    // The last defect is under just one contractor if it's shown, and otherwise under none.
    if last is some(found) and shows(selected, last) {
      name = found.contractor else no_contractor
      prove would_show(selected, own, name, last)
      prove is_listed(listed, name)
      prove listed.count(choice => choice.value == name) == 1
      prove every choice in listed {
        would_show(selected, own, choice.value, last) == (choice.value == name)
      }
    } else {
      prove every choice in listed { not would_show(selected, own, choice.value, last) }
    }
  }
}

// Each filter lets through the same defects as the names that it was made from.
pub spec fn stand_for(filters: [FacetFilter], selected: [Set<Text>], index: Index) -> Bool {
  filters.size == selected.size == Category.all.size
    and every own in 0..filters.size, slot in 0..index.register.slots.size {
      if index.register.slots[slot] is some(found) {
        passes(index.facets[own], filters[own], slot)
          == lets_through(selected[own], Category.all[own], found)
      }
    }
}

pub fn filters_for(selected: [Set<Text>], index: Index) -> List<FacetFilter> {
  proved require selected.size == Category.all.size
  claim result.size == Category.all.size
  claim if index.is_filed() { stand_for(result, selected, index) }

  List.filled_by(Category.all.size, own => filter_for(selected[own], index.names[own]))
}

// A name that no defect has still makes a filter, though it lets nothing through.
fn filter_for(chosen: Set<Text>, names: Names) -> FacetFilter {
  claim every facet: Facet, slot: Size {
    passes(facet, result, slot)
      == (chosen.is_empty() or any name in chosen { is_tagged(facet, names, slot, name) })
  }

  if chosen.is_empty() { :everything } else { :any_of(chosen.filter_map(name => names.find(name))) }
}

// A removed defect's slot has no tags. So it's in no count, but a search with no filter finds it.
pub fn drop_removed(
  edit found: List<Size>,
  index: Index,
  filters: ProofOnly<[FacetFilter]>,
  selected: ProofOnly<[Set<Text>]>,
) {
  proved require has_right_slots(found, index.facets, filters, index.register.slots.size)
  claim if stand_for(filters, selected, index) {
    are_at(shown_by(selected, index.register.slots), found, index.register.slots)
  }

  found.retain(slot => index.register.slots[slot] is not none)
  prove if stand_for(filters, selected, index) {
    are_at(shown_by(selected, index.register.slots), found, index.register.slots)
  } by {
    matches_are_shown(found, filters, selected, index)
  }
}

pub proof fn matches_are_shown(
  matches: [Size],
  filters: [FacetFilter],
  selected: [Set<Text>],
  index: Index,
) {
  require stand_for(filters, selected, index), ascends(matches)
  require every slot: Size {
    matches.has(slot)
      == (slot < index.register.slots.size
        and index.register.slots[slot] is not none
        and passes_all(index.facets, filters, slot))
  }

  claim are_at(shown_by(selected, index.register.slots), matches, index.register.slots)

  picking_is_filtering(matches, index.register.slots, selected)
}

pub spec fn are_at(picked: [Defect?], matches: [Size], slots: [Defect?]) -> Bool {
  picked.size == matches.size
    and every at, slot in matches { slot < slots.size and picked[at] == slots[slot] }
}

proof fn picking_is_filtering(matches: [Size], slots: [Defect?], selected: [Set<Text>]) {
  require ascends(matches), every slot in matches { slot < slots.size }
  require every slot, entry in slots {
    shows(selected, entry) == any item in matches { item == slot }
  }

  decreases slots.size
  claim are_at(slots.filter(entry => shows(selected, entry)), matches, slots)

  if slots.size > 0 {
    last = slots.size - 1
    if matches.last() == last {
      picking_is_filtering(matches[..matches.size - 1], slots[..last], selected)
    } else {
      picking_is_filtering(matches, slots[..last], selected)
    }
  }
}

pub proof fn count_is_what_would_show(
  counts: [List<Int>],
  filters: [FacetFilter],
  selected: [Set<Text>],
  index: Index,
  own: Size,
  name: Text,
) {
  require index.is_filed(), stand_for(filters, selected, index), own < Category.all.size
  require has_right_counts(counts, index.facets, filters, index.register.slots.size)
  claim count_beside(name, index.names[own], counts[own])
    == count_for(selected, own, name, index.register.slots)

  // A defect would show just when it has the name's tag and passes the other filters.
  slots = index.register.slots
  prove every slot, entry in slots {
    would_show(selected, own, name, entry)
      == (is_tagged(index.facets[own], index.names[own], slot, name)
        and passes_others(index.facets, filters, own, slot))
  }

  if index.names[own].list.find_where(listed => listed == name) is some(choice) {
    prove every slot, entry in slots {
      would_show(selected, own, name, entry)
        == is_credited(index.facets, filters, own, choice, slot)
    }
  } else {
    // No defect is under a name that has no number.
    prove every entry in slots { not would_show(selected, own, name, entry) }
  }
}
