// Small generated searches, and their answers worked out the slow way from the spec's words.
import ./facet { Facet }
import ./search { FacetFilter, Found }

pub type Choice = Size where it < 3

// Each row has a slot's choices in three facets. A filter that's none lets everything through.
pub data World { rows: List<[List<Choice>; 3]>, chosen: [List<Choice>?; 3] }

pub fn World.facets(self) -> List<Facet> {
  List.filled_by(3, own => {
    var facet = Facet.of_lists([[], [], []], 0) else panic("empty lists are valid")
    for slot, row in @rows { facet.retag(slot, row[own].map(choice => Size(choice))) }
    facet
  })
}

pub fn World.filters(self) -> List<FacetFilter> {
  @chosen.map(chosen => if chosen is some(choices) {
    FacetFilter.any_of(choices.map(choice => Size(choice)))
  } else {
    FacetFilter.everything
  })
}

fn World.results(self) -> List<Size> {
  var slots = List<Size>()
  for slot, row in @rows {
    if [0, 1, 2].all(
      own => @chosen[own] is not some(choices) or choices.any(choice => row[own].has(choice))
    ) {
      slots.push(slot)
    }
  }

  slots
}

// Runs a search of its own for each count.
pub fn World.expected(self) -> Found {
  counts = List.filled_by(3, own => List.filled_by(3, choice => {
    var alone = copy self
    alone.chosen[own] = [Choice(choice)]
    Int(alone.results().size)
  }))

  Found { slots: @results(), counts }
}
