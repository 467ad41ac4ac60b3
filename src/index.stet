// The defects together with a facet for each category, which every edit keeps in step with them.
import bytes { Bytes }
import ./defect { Category, Defect }
import ./facet { Facet }
import ./names { Names }
import ./register { Edit, Register }

// `names` and `facets` are in the order of `Category.all`.
pub type Index {
  pub readonly register: Register,
  pub readonly names: List<Names>,
  pub readonly facets: List<Facet>,
}
  claim @facets.size == Category.all.size
  claim every facet in @facets { facet.tags.size == @register.slots.size }

pub fn Index.new() -> Index {
  Index {
    register: Register.new(),
    names: List.filled(Category.all.size, Names.new()),
    facets: List.filled(Category.all.size, Facet.new()),
  }
}

pub fn Index.apply(edit self, take change: Edit) {
  slot = @register.apply(change) else return
  for own, category in Category.all {
    var choices = List<Size>()
    if @register.slots[slot] is some(found) {
      for name in found.choices(category) { choices.push(@names[own].add(name)) }
    }

    @facets[own].retag(slot, choices)
  }
}

// Makes the edits and builds the lists afresh, with no gaps and no unused names. That takes linear
// time however many edits there are, whereas `apply` may have to shift a long list for each.
pub fn Index.rebuilt(take self, take changes: List<Edit>) -> Index {
  Index { register, .. } = take self
  var edited = register, fresh = Index.new()
  for change in take changes { edited.apply(change) }
  for defect in take edited.into_defects() { fresh.apply(:put(defect)) }
  fresh
}

// A defect that has been removed no longer has an id to be named by.
pub type Misfiled = defect(id: Text) | removed

// Returns a defect whose tags aren't the choices that its own fields give, or a removed one that
// still has tags, if there's one.
pub fn Index.misfiled(self) -> Misfiled? {
  for slot, entry in @register.slots {
    for own, category in Category.all {
      tagged = @facets[own].tags[slot].map(choice => @names[own].list[choice][..])
      if entry is some(found) {
        if Set.of(tagged) != Set.of(found.choices(category)) { return :defect(found.id) }
      } else if not tagged.is_empty() {
        return :removed
      }
    }
  }

  none
}

// An index as it's saved. A defect's slot is its position, and a choice's number is its name's.
pub data Snapshot { defects: List<Defect>, facets: List<SavedFacet> }
pub data SavedFacet { names: List<Text>, lists: List<List<Size>> }

pub Snapshot is Bytes { is_saved = true }

pub fn Index.into_snapshot(take self) -> Snapshot {
  require @register.size() == @register.slots.size  // Gaps would shift the slots, so rebuild first.

  facets = List.filled_by(@facets.size, own => SavedFacet {
    names: @names[own].list,
    lists: @facets[own].lists,
  })

  Index { register, .. } = take self
  Snapshot { defects: register.into_defects(), facets }
}

// Returns none if the snapshot's parts don't fit together.
pub fn Index.restore(take snapshot: Snapshot) -> Index? {
  Snapshot { defects, facets: saved_facets } = take snapshot
  slot_count = defects.size
  var register = Register.new(), all_names = List<Names>(), facets = List<Facet>()
  for defect in take defects { register.apply(:put(defect)) }
  if register.slots.size != slot_count { return none }

  for saved in take saved_facets {
    var numbered = Names.new()
    for name in saved.names { numbered.add(name) }
    if not numbered.list.size == saved.names.size == saved.lists.size { return none }
    all_names.push(numbered)
    facets.push(try Facet.of_lists(take saved.lists, slot_count))
  }

  if facets.size == Category.all.size { Index { register, names: all_names, facets } } else { none }
}
