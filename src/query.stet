// Answers a query in names: a page of defects, and the choices in each category with their counts.
import cli
import json { Json }
import ./choices { Choice }
import ./defect { Category, Defect }
import ./index { Index }
import ./planner { Plan }
import ./selection

pub type Positive = Int where it >= 1, "has to be at least 1"

pub data Query {
  trade: List<Text> = [],       // show this trade
  status: List<Text> = [],      // show this status
  contractor: List<Text> = [],  // show this contractor
  location: List<Text> = [],    // show what's in this place, such as "Blk 1/L2"
  page: Positive = 1,           // which page to show
  page_size: Positive = 20,     // how many defects a page has
  depth: Positive? = none,      // count locations only this many levels down
  plan: Plan? = none,           // force the way that it's worked out
}

pub Query is cli.Cli { plan as "--plan" }
pub Query is Json

pub data Counts { category: Category, choices: List<Choice> }

pub data Answer {
  total: Size,
  page: Positive,
  pages: Size,
  defects: List<Defect>,
  counts: List<Counts>,
  plan: Plan,
}

pub Answer is Json

fn Query.selected(self, category: Category) -> Set<Text> {
  typed = match category {
    :trade => @trade
    :status => @status
    :contractor => @contractor
    :location => @location
  }

  Set.of(typed.map(value => category.clean(value)))
}

// Pages count from 1, and any past the last is empty.
fn page_of(slots: [Size], page: Positive, page_size: Positive) -> [Size] {
  claim result.size == max(0, min(page_size, slots.size - (page - 1) * page_size))
  claim every at in 0..result.size { result[at] == slots[(page - 1) * page_size + at] }

  if page > slots.size.ceil_div(page_size) { return [] }
  slots[(page - 1) * page_size..].first_items(page_size)
}

pub fn Query.answer(self, index: Index) -> Answer {
  selected = Category.all.map(category => @selected(category))
  filters = selection.filters_for(selected, index)
  slot_count = index.register.slots.size
  plan = @plan else planner.choose(planner.selected_entries(index.facets, filters), slot_count)
  var found = plan.run(index.facets, filters, slot_count)

  // A removed defect's slot has no tags. So it's in no count, but it matches if there's no filter.
  found.slots.retain(slot => index.register.slots[slot] is not none)

  Answer {
    total: found.slots.size,
    page: @page,
    pages: found.slots.size.ceil_div(@page_size),
    defects: page_of(found.slots, @page, @page_size)
      .map(slot => index.register.slots[slot] else panic("the gaps were dropped")),
    counts: Category.all.map(category => {
      own = Int(category)
      Counts {
        category,
        choices: choices.visible(
          category,
          index.names[own],
          found.counts[own],
          selected[own],
          @depth,
        ),
      }
    }),
    plan,
  }
}
