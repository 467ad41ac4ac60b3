// The plan that reads every slot once. A slot that passes all the filters is a match, and counts in
// every facet. One that fails just one filter counts in that facet alone, since choosing one of its
// own values there would show it.
import ./facet { Facet, has_at }
import ./search {
  FacetFilter, Found, credit, fits, passes, passes_all, passes_others, is_credited, has_right_slots,
  has_right_counts,
}

// A filter as a lookup table, with a Bool for each of its facet's choices.
type Sieve = open | only(List<Bool>)

type Verdict = matches | fails_only(Size) | fails_several

spec fn stands_for(sieve: Sieve, facet: Facet, filter: FacetFilter) -> Bool {
  match filter {
    :everything => sieve is :open
    :any_of(choices) => sieve is :only(is_chosen)
      and is_chosen.size == facet.lists.size
      and every choice in 0..is_chosen.size { is_chosen[choice] == choices.has(choice) }
  }
}

spec fn stand_for(sieves: [Sieve], facets: [Facet], filters: [FacetFilter]) -> Bool {
  sieves.size == facets.size == filters.size
    and every own in 0..sieves.size { stands_for(sieves[own], facets[own], filters[own]) }
}

fn Sieve.of(facet: Facet, filter: FacetFilter) -> Sieve {
  claim stands_for(result, facet, filter)

  :any_of(choices) = filter else return :open
  var is_chosen = List.filled(facet.lists.size, false)
  for choice in choices { is_chosen[choice] = true }
  :only(is_chosen)
}

fn sieves_for(facets: [Facet], filters: [FacetFilter]) -> List<Sieve> {
  List.filled_by(facets.size, own => Sieve.of(facets[own], filters[own]))
}

inline fn Sieve.lets_through(self, facet: Facet, slot: Size) -> Bool {
  claim every filter: FacetFilter {
    if stands_for(self, facet, filter) { result == passes(facet, filter, slot) }
  }

  self is not :only(is_chosen) or facet.tags[slot].any(choice => is_chosen[choice])
}

inline fn judge(
  facets: [Facet],
  sieves: [Sieve],
  slot: Size,
  filters: ProofOnly<[FacetFilter]>,
) -> Verdict {
  proved require stand_for(sieves, facets, filters)
  claim (result is :matches) == passes_all(facets, filters, slot)
  claim if result is :fails_only(own) { own < facets.size }
  claim every own in 0..facets.size {
    passes_others(facets, filters, own, slot)
      == (result is :matches or (result is :fails_only(failed) and failed == own))
  }

  var verdict = Verdict.matches
  for own, sieve in sieves {
    invariant if verdict is :fails_only(failed) { failed < own }
    invariant every at in 0..own {
      passes(facets[at], filters[at], slot) == not (verdict is :fails_only(failed) and failed == at)
    }

    if sieve.lets_through(facets[own], slot) { continue }
    if verdict is :fails_only(failed) {
      // Whichever filter is set aside, one of these two still keeps the slot out.
      prove not passes(facets[failed], filters[failed], slot)
      prove not passes(facets[own], filters[own], slot)  // It has just failed this one too.
      return :fails_several
    }

    verdict = :fails_only(own)
  }

  verdict
}

fn credit_slot(edit counts: List<List<Int>>, facets: [Facet], slot: Size, verdict: Verdict) {
  proved require counts.size == facets.size
  claim counts.size == old counts.size
  claim every own in 0..counts.size {
    counts[own].size == (old counts)[own].size and every choice in 0..counts[own].size {
      counts[own][choice]
        == (old counts)[own][choice] + Int(
          has_at(facets[own].tags, slot, choice)
            and (verdict is :matches or (verdict is :fails_only(failed) and failed == own))
        )
    }
  }

  match verdict {
    :matches => for own, facet in facets { credit(edit counts[own], facet.tags[slot]) }
    :fails_only(own) => credit(edit counts[own], facets[own].tags[slot])
    :fails_several => {}
  }
}

// Finds the matches, and counts nothing.
pub fn passing_slots(facets: [Facet], filters: [FacetFilter], slot_count: Size) -> List<Size> {
  proved require fits(facets, filters, slot_count)
  claim has_right_slots(result, facets, filters, slot_count)

  sieves = sieves_for(facets, filters)
  var slots = List<Size>()
  for slot in 0..slot_count {
    if judge(facets, sieves, slot, proof_only(filters)) is :matches { slots.push(slot) }
  }

  slots
}

pub fn run(facets: [Facet], filters: [FacetFilter], slot_count: Size) -> Found {
  proved require fits(facets, filters, slot_count)
  claim has_right_slots(result.slots, facets, filters, slot_count)
  claim has_right_counts(result.counts, facets, filters, slot_count)

  sieves = sieves_for(facets, filters)
  var slots = List<Size>(), counts = facets.map(facet => List.filled(facet.lists.size, 0))
  for slot in 0..slot_count {
    // So far, this is the answer for a store that ends at this slot.
    invariant has_right_slots(slots, facets, filters, slot)
    invariant has_right_counts(counts, facets, filters, slot)

    verdict = judge(facets, sieves, slot, proof_only(filters))
    if verdict is :matches { slots.push(slot) }
    credit_slot(edit counts, facets, slot, verdict)
  }

  Found { slots, counts }
}
