// Answers a query in names: a page of defects, and the choices in each category with their counts.
import cli
import json { Json }
import ./choices { Choice, Reach, count_beside, has_no_repeat, is_due, is_listed }
import ./defect { Category, Defect }
import ./filters { Filters }
import ./index { Index }
import ./planner { Plan }
import ./selection { count_for, picks, shown_by }

pub type Positive = Int where it >= 1, "has to be at least 1"

pub data Query {
  trade: List<Text> = [],       // show this trade
  status: List<Text> = [],      // show this status
  contractor: List<Text> = [],  // show this contractor, or '' for none
  location: List<Text> = [],    // show what's in this place, such as "Blk 1/L2"
  page: Positive = 1,           // which page to show
  page_size: Positive = 20,     // how many defects a page has
  depth: Positive? = none,      // count locations only this many levels down
  inside: Text? = none,         // list only this place's branch of the locations
  plan: Plan? = none,           // force the way that it's worked out
}

pub Query is cli.Cli { inside as "--inside PLACE", plan as "--plan" }
pub Query is Json

pub data Counts { category: Category, choices: List<Choice> }

pub data Answer {
  total: Size,
  page: Positive,
  pages: Size,
  defects: List<Defect>,
  counts: List<Counts>,
  plan: Plan,
}

pub Answer is Json

// A query lists the four fields itself only so that it's read rightly. With a `Filters` inside it,
// its help would have that type's wording, and a session would report faults in another order.
fn Query.filters(self) -> Filters {
  claim result.trade == @trade and result.status == @status
  claim result.contractor == @contractor and result.location == @location

  Filters { trade: @trade, status: @status, contractor: @contractor, location: @location }
}

fn Query.reach(self) -> Reach {
  // The place is cleaned as a location in a filter is.
  claim succeeds == (@inside is not some(typed) or Category.location.clean(typed) succeeds)
  claim if succeeds {
    result.depth == @depth and match @inside {
      some(typed) => result.inside == Category.location.clean(typed)
      none => result.inside is none
    }
  }

  Reach { depth: @depth, inside: @inside.map(typed => Category.location.clean(typed)) }
}

// Pages count from 1, and any past the last is empty.
fn page_of(slots: [Size], page: Positive, page_size: Positive) -> [Size] {
  claim result.size == max(0, min(page_size, slots.size - (page - 1) * page_size))
  claim every at in 0..result.size { result[at] == slots[(page - 1) * page_size + at] }

  if page > slots.size.ceil_div(page_size) { return [] }
  slots[(page - 1) * page_size..].first_items(page_size)
}

// `shown` is all the defects that pass the filters, in order.
spec fn Query.has_right_page(self, answer: Answer, shown: [Defect?]) -> Bool {
  skipped = (@page - 1) * @page_size
  answer.total == shown.size
    and answer.page == @page
    and (answer.pages - 1) * @page_size < shown.size <= answer.pages * @page_size
    and answer.defects.size == max(0, min(@page_size, shown.size - skipped))
    and every at, found in answer.defects { shown[skipped + at] == found }
}

spec fn Query.has_right_choices(
  self,
  listed: [Choice],
  selected: [Set<Text>],
  reach: Reach,
  own: Int,
  slots: [Defect?],
) -> Bool {
  0 <= own < min(selected.size, Category.all.size)
    and has_no_repeat(listed)
    and (every choice in listed {
      choice.count == count_for(selected, own, choice.value, slots)
        and choice.is_selected == selected[own].has(choice.value)
    })
    and every name: Text {
      is_listed(listed, name) == is_due(
        Category.all[own],
        name,
        count_for(selected, own, name, slots),
        selected[own],
        reach,
      )
    }
}

pub fn Query.answer(self, index: Index) -> Answer {
  // It refuses only a name that can't be cleaned.
  claim succeeds == (@filters().selected() succeeds and @reach() succeeds)

  // The page and the totals are those of the defects whose own fields pass the filters.
  claim if succeeds and index.is_filed() {
    @has_right_page(result, shown_by(@filters().selected(), index.register.slots))
  }

  // Each category lists the right choices, each with the number of defects that it would show.
  claim if succeeds and index.is_filed() {
    result.counts.size == Category.all.size and every own, counts in result.counts {
      counts.category == Category.all[own]
        and @has_right_choices(
          counts.choices,
          @filters().selected(),
          @reach(),
          own,
          index.register.slots,
        )
    }
  }

  selected = @filters().selected()
  reach = @reach()
  by_facet = selection.filters_for(selected, index)
  slot_count = index.register.slots.size
  plan = @plan else planner.choose(planner.selected_entries(index.facets, by_facet), slot_count)
  var found = plan.run(index.facets, by_facet, slot_count)
  selection.drop_removed(edit found.slots, index, proof_only(by_facet), proof_only(selected))

  prove every own in 0..Category.all.size, name: Text {
    if index.is_filed() {
      count_beside(name, index.names[own], found.counts[own])
        == count_for(selected, own, name, index.register.slots)
    }
  } by {
    selection.count_is_what_would_show(found.counts, by_facet, selected, index, own, name)
  }

  Answer {
    total: found.slots.size,
    page: @page,
    pages: found.slots.size.ceil_div(@page_size),
    defects: page_of(found.slots, @page, @page_size)
      .map(slot => index.register.slots[slot] else panic("the gaps were dropped")),
    counts: List.filled_by(Category.all.size, own => {
      category = Category.all[own]
      listed = choices.visible(category, index.names[own], found.counts[own], selected[own], reach)
      Counts { category, choices: listed }
    }),
    plan,
  }
}

// A count never misleads: someone who picks a listed choice in place of that category's others gets
// just as many defects as the number beside it, whatever page, depth and plan they then ask for.
pub proof fn count_comes_true(index: Index, query: Query, next: Query, own: Size, choice: Choice) {
  require index.is_filed(), own < Category.all.size
  claim if query.answer(index) returns first and next.answer(index) returns second {
    if first.counts[own].choices.has(choice)
        and picks(query.filters().selected(), own, choice.value, next.filters().selected()) {
      second.total == choice.count
    }
  }

  if query.filters().selected() returns before
      and next.filters().selected() returns after
      and picks(before, own, choice.value, after) {
    selection.picking_shows_the_count(before, own, choice.value, after, index.register.slots)
  }
}

// Asking for a branch can only drop locations that aren't selected. It adds no choice, and changes
// no count, nor the total or the page.
pub proof fn inside_only_shortens(index: Index, query: Query) {
  spec plain = Query { ..query, inside: none }

  require index.is_filed()

  claim if query.answer(index) returns branch and plain.answer(index) returns whole {
    branch.total == whole.total
      and branch.page == whole.page
      and branch.pages == whole.pages
      and branch.defects == whole.defects
  }

  claim if query.answer(index) returns branch and plain.answer(index) returns whole {
    every own in 0..Category.all.size, choice in branch.counts[own].choices {
      whole.counts[own].choices.has(choice)
    }
  }

  claim if query.answer(index) returns branch and plain.answer(index) returns whole {
    every own in 0..Category.all.size, choice in whole.counts[own].choices {
      if own != Int(Category.location) or choice.is_selected {
        branch.counts[own].choices.has(choice)
      }
    }
  }

  prove (plain.filters().selected() succeeds) == (query.filters().selected() succeeds)
  prove plain.reach() succeeds
  if query.answer(index) returns branch
      and plain.answer(index) returns whole
      and query.filters().selected() returns selected
      and plain.filters().selected() returns same {
    prove identical(selected, same)
    prove every own in 0..Category.all.size, choice in branch.counts[own].choices {
      is_listed(whole.counts[own].choices, choice.value)
    } by {
      prove is_listed(branch.counts[own].choices, choice.value)
    }

    prove every own in 0..Category.all.size, choice in whole.counts[own].choices {
      if own != Int(Category.location) or choice.is_selected {
        is_listed(branch.counts[own].choices, choice.value)
      }
    } by {
      prove is_listed(whole.counts[own].choices, choice.value)
    }
  }
}

// With no filter on contractors, their counts leave out no defect, and have none twice.
pub proof fn contractors_add_up(index: Index, query: Query) {
  require index.is_filed(), query.contractor.is_empty()
  claim if query.answer(index) returns answer {
    answer.counts[Int(Category.contractor)].choices.sum(choice => choice.count) == answer.total
  }

  if query.answer(index) returns answer and query.filters().selected() returns selected {
    listed = answer.counts[Int(Category.contractor)].choices
    selection.contractors_share_the_total(listed, selected, index.register.slots)
  }
}
