// The four filters as someone typed them, which a query, an export and an update all go by.
import cli
import ./defect { Category, Defect }
import ./index { Index }
import ./planner
import ./selection { shown_by }

pub data Filters {
  trade: List<Text> = [],       // match this trade
  status: List<Text> = [],      // match this status
  contractor: List<Text> = [],  // match this contractor, or '' for none
  location: List<Text> = [],    // match what's in this place, such as "Blk 1/L2"
}

pub Filters is cli.Cli

// Returns the chosen names for each of `Category.all`.
pub fn Filters.selected(self) -> List<Set<Text>> {
  claim succeeds
    == (cleaned(:trade, @trade) succeeds
      and cleaned(:status, @status) succeeds
      and cleaned(:contractor, @contractor) succeeds
      and cleaned(:location, @location) succeeds)

  // Each option filters its own category.
  claim if succeeds {
    result.size == Category.all.size
      and result[Int(Category.trade)] == cleaned(:trade, @trade)
      and result[Int(Category.status)] == cleaned(:status, @status)
      and result[Int(Category.contractor)] == cleaned(:contractor, @contractor)
      and result[Int(Category.location)] == cleaned(:location, @location)
  }

  Category.all.map(category => cleaned(category, match category {
    :trade => @trade
    :status => @status
    :contractor => @contractor
    :location => @location
  }))
}

fn cleaned(category: Category, typed: [Text]) -> Set<Text> {
  claim succeeds == every value in typed { category.clean(value) succeeds }
  claim if succeeds {
    every name: Text {
      result.has(name) == any value in typed { category.clean(value) == name }
    }
  }

  Set.of(typed.map(value => category.clean(value)))
}

pub fn Filters.matches(self, index: Index) -> List<Defect> {
  claim succeeds == (@selected() succeeds)

  // They're all the defects that a query would show, in its order.
  claim if succeeds and index.is_filed() {
    shown = shown_by(@selected(), index.register.slots)
    result.size == shown.size and every at, found in result { shown[at] == found }
  }

  claim if succeeds and index.is_filed() {
    every found: Defect {
      result.has(found) == (index.register.holds(found) and selection.shows(@selected(), found))
    }
  }

  selected = @selected()
  by_facet = selection.filters_for(selected, index)
  slot_count = index.register.slots.size
  plan = planner.choose(planner.selected_entries(index.facets, by_facet), slot_count)
  var slots = plan.passing_slots(index.facets, by_facet, slot_count)
  selection.drop_removed(edit slots, index, proof_only(by_facet), proof_only(selected))
  slots.map(slot => index.register.slots[slot] else panic("the gaps were dropped"))
}
