// The plan that reads every slot once. A slot that passes all the filters is a match, and counts in
// every facet. One that fails just one filter counts in that facet alone, since choosing one of its
// own values there would show it.
import ./facet { Facet }
import ./search { Filter, Found, credit }

// A filter as a lookup table, with a Bool for each of its facet's choices.
data Sieve { own: Size, is_chosen: List<Bool> }

type Verdict = passes | fails_only(Size) | fails_several

fn sieves_for(facets: [Facet], filters: [Filter]) -> List<Sieve> {
  var sieves = List<Sieve>()
  for own, filter in filters {
    :any_of(choices) = filter else continue
    var is_chosen = List.filled(facets[own].lists.size, false)
    for choice in choices { is_chosen[choice] = true }
    sieves.push(Sieve { own, is_chosen })
  }

  sieves
}

fn judge(facets: [Facet], sieves: [Sieve], slot: Size) -> Verdict {
  var verdict = Verdict.passes
  for sieve in sieves {
    if facets[sieve.own].tags[slot].any(choice => sieve.is_chosen[choice]) { continue }
    if verdict is not :passes { return :fails_several }
    verdict = :fails_only(sieve.own)
  }

  verdict
}

pub fn run(facets: [Facet], filters: [Filter], slot_count: Size) -> Found {
  sieves = sieves_for(facets, filters)
  var slots = List<Size>(), counts = facets.map(facet => List.filled(facet.lists.size, 0))
  for slot in 0..slot_count {
    match judge(facets, sieves, slot) {
      :passes => {
        slots.push(slot)
        for own, facet in facets { credit(edit counts[own], facet.tags[slot]) }
      }
      :fails_only(own) => credit(edit counts[own], facets[own].tags[slot])
      :fails_several => {}
    }
  }

  Found { slots, counts }
}
