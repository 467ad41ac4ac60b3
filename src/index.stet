// The defects together with a facet for each category, which every edit keeps in step with them.
import bytes { Bytes }
import ./ascending { ascends }
import ./defect { Category, Defect, is_under, no_contractor }
import ./facet { Facet, has_at }
import ./names { Names }
import ./register { Edit, Register, is_left_by, is_left_by_all }

// `names` and `facets` are in the order of `Category.all`.
pub type Index {
  pub readonly register: Register,
  pub readonly names: List<Names>,
  pub readonly facets: List<Facet>,
}
  claim @facets.size == @names.size == Category.all.size
  claim every facet in @facets { facet.tags.size == @register.slots.size }
  claim every own, facet in @facets { facet.lists.size == @names[own].list.size }

pub spec fn is_tagged(facet: Facet, numbered: Names, slot: Int, name: [u8]) -> Bool {
  any choice in 0..numbered.list.size {
    numbered.list[choice] == name and has_at(facet.tags, slot, choice)
  }
}

// A slot has the tags of its defect's own fields and no others, or none if the defect was removed.
pub spec fn is_slot_filed(
  facet: Facet,
  numbered: Names,
  category: Category,
  slot: Int,
  entry: Defect?,
) -> Bool {
  every name: Text {
    is_tagged(facet, numbered, slot, name)
      == (entry is some(found) and is_under(found, category, name))
  }
}

// This isn't a claim on the type, because a load trusts the saved lists, and leaves it to `check`
// to compare them with the defects.
pub spec fn Index.is_filed(self) -> Bool {
  every own in 0..Category.all.size, slot in 0..@register.slots.size {
    is_slot_filed(@facets[own], @names[own], Category.all[own], slot, @register.slots[slot])
  }
}

pub fn Index.new() -> Index {
  claim result.is_filed()

  Index {
    register: Register.new(),
    names: List.filled(Category.all.size, Names.new()),
    facets: List.filled(Category.all.size, Facet.new()),
  }
}

pub fn Index.apply(edit self, take change: Edit) {
  claim if (old self).is_filed() { @is_filed() }
  claim every found: Defect {
    @register.holds(found) == is_left_by(old change, found, (old @register).holds(found))
  }

  slot = @register.apply(change) else return
  for own, category in Category.all {
    wanted = choices_of(@register.slots[slot], category)
    retag_by_name(edit @facets[own], edit @names[own], slot, wanted)
  }
}

pub fn Index.apply_all(edit self, take changes: List<Edit>) {
  claim if (old self).is_filed() { @is_filed() }
  claim every found: Defect {
    @register.holds(found) == is_left_by_all(old changes, found, (old @register).holds(found))
  }

  for change in take changes { @apply(change) }
}

fn choices_of(entry: Defect?, category: Category) -> List<Str> {
  if entry is some(found) { found.choices(category) } else { [] }
}

fn retag_by_name(edit facet: Facet, edit numbered: Names, slot: Size, wanted: [Str]) {
  proved require facet.lists.size == numbered.list.size
  claim facet.lists.size == numbered.list.size
  claim facet.tags.size == max(old facet.tags.size, slot + 1)
  claim every name: Text { is_tagged(facet, numbered, slot, name) == wanted.has(name) }
  claim every other: Size, name: Text {
    if other != slot {
      is_tagged(facet, numbered, other, name) == is_tagged(old facet, old numbered, other, name)
    }
  }

  facet.retag(slot, numbered.add_all(wanted))
}

// Makes the edits and builds the lists afresh, with no gaps and no unused names. That takes linear
// time however many edits there are, whereas `apply` may have to shift a long list for each.
pub fn Index.rebuilt(take self, take changes: List<Edit>) -> Index {
  claim result.is_filed()
  claim every found: Defect {
    result.register.holds(found) == is_left_by_all(old changes, found, (old @register).holds(found))
  }

  Index { register, .. } = take self
  var edited = register
  for change in take changes { edited.apply(change) }

  Index.of(edited.into_defects())
}

fn Index.of(take defects: List<Defect>) -> Index {
  proved require every one in defects, other in defects { one == other or one.id != other.id }
  claim result.is_filed()
  claim every found: Defect { result.register.holds(found) == (old defects).has(found) }

  var fresh = Index.new()
  for done, added in take defects {
    invariant every found: Defect {
      fresh.register.holds(found) == (old defects)[..done].has(found)
    }

    fresh.apply(:put(added))
  }

  fresh
}

// A defect that has been removed no longer has an id to be named by.
pub type Misfiled = defect(id: Text) | removed

// Returns a defect whose tags aren't the choices that its own fields give, or a removed one that
// still has tags, if there's one.
pub fn Index.misfiled(self) -> Misfiled? {
  claim (result is none) == @is_filed()

  for slot, entry in @register.slots {
    if not @has_right_tags(slot) {
      return if entry is some(found) { :defect(found.id) } else { :removed }
    }
  }

  none
}

fn Index.has_right_tags(self, slot: Size) -> Bool {
  proved require slot < @register.slots.size
  claim result == every own in 0..Category.all.size {
    is_slot_filed(@facets[own], @names[own], Category.all[own], slot, @register.slots[slot])
  }

  for own, category in Category.all {
    tagged = tag_names(@facets[own], @names[own], slot)
    if not are_choices_of(tagged, @register.slots[slot], category) { return false }
  }

  true
}

fn are_choices_of(tagged: Set<Str>, entry: Defect?, category: Category) -> Bool {
  claim result == every name: Text {
    tagged.has(name) == (entry is some(found) and is_under(found, category, name))
  }

  tagged == Set.of(choices_of(entry, category))
}

fn tag_names(facet: Facet, numbered: Names, slot: Size) -> Set<Str> {
  from numbered
  claim every name: Text { result.has(name) == is_tagged(facet, numbered, slot, name) }

  Set.of(facet.tags[slot].map(choice => numbered.list[choice][..]))
}

// An index as it's saved. A defect's slot is its position, and a choice's number is its name's.
pub data Snapshot { defects: List<Defect>, facets: List<SavedFacet> }
pub data SavedFacet { names: List<Text>, lists: List<List<Size>> }

pub Snapshot is Bytes { is_saved = true }

// The snapshot has the index's defects, each at its slot, and its names and lists.
pub spec fn Snapshot.is_of(self, index: Index) -> Bool {
  index.register.has_just(@defects)
    and @facets.size == index.facets.size
    and every own, saved in @facets {
      saved.names == index.names[own].list and saved.lists == index.facets[own].lists
    }
}

// An index that was rightly filed when it was saved is rightly filed when it's restored.
pub proof fn restored_is_filed(saved: Index, snapshot: Snapshot, restored: Index) {
  require saved.is_filed(), snapshot.is_of(saved), snapshot.is_of(restored)
  claim restored.is_filed()
}

pub fn Index.into_snapshot(take self) -> Snapshot {
  require @register.size() == @register.slots.size  // Gaps would shift the slots, so rebuild first.
  claim result.is_of(old self)

  facets = List.filled_by(@facets.size, own => SavedFacet {
    names: @names[own].list,
    lists: @facets[own].lists,
  })

  Index { register, .. } = take self
  Snapshot { defects: register.into_defects(), facets }
}

spec fn are_unassigned(slots: [Size], defects: [Defect]) -> Bool {
  ascends(slots) and every slot: Size {
    slots.has(slot) == (slot < defects.size and is_under(defects[slot], :contractor, no_contractor))
  }
}

fn unassigned_slots(defects: [Defect]) -> List<Size> {
  claim are_unassigned(result, defects)

  var slots = List<Size>()
  for slot, found in defects {
    if found.contractor_or_blank() == no_contractor { slots.push(slot) }
  }

  slots
}

// Adds the list of the defects that have no contractor, which an older snapshot lacks.
pub fn Snapshot.upgrade(edit self) {
  claim @defects == old @defects and @facets.size == old @facets.size
  claim every own, earlier in old @facets {
    if own == Int(Category.contractor)
        and not earlier.names.has(no_contractor)
        and any found in @defects { is_under(found, :contractor, no_contractor) } {
      @facets[own].names == earlier.names + [no_contractor]
        and @facets[own].lists.last() is some(added)
        and @facets[own].lists == earlier.lists + [added]
        and are_unassigned(added, @defects)
    } else {
      @facets[own] == earlier
    }
  }

  // A snapshot that was made from right lists needs nothing more.
  claim every saved: Index {
    if saved.is_filed() and (old self).is_of(saved) { @is_of(saved) }
  }

  edit contractors = @facets.get(Int(Category.contractor)) else return  // `restore` refuses that.
  if contractors.names.has(no_contractor) { return }
  unassigned = unassigned_slots(@defects)
  if unassigned.is_empty() { return }
  contractors.names.push(no_contractor)
  contractors.lists.push(unassigned)
}

// Returns none if the snapshot's parts don't fit together.
pub fn Index.restore(take snapshot: Snapshot) -> Index? {
  claim if result is some(index) { (old snapshot).is_of(index) }

  Snapshot { defects, facets: saved_facets } = take snapshot
  register = try Register.of(defects)
  var all_names = List<Names>(), facets = List<Facet>()
  for done, saved in take saved_facets {
    invariant all_names.size == facets.size == done
    invariant every own, earlier in (old snapshot).facets[..done] {
      earlier.names == all_names[own].list and earlier.lists == facets[own].lists
    }

    if saved.names.size != saved.lists.size { return none }
    all_names.push(try Names.of(saved.names))
    facets.push(try Facet.of_lists(take saved.lists, register.slots.size))
  }

  if facets.size == Category.all.size { Index { register, names: all_names, facets } } else { none }
}
