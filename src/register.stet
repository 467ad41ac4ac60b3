// The defects themselves. Each has a slot, in the order that they were added. It keeps that slot
// when it's edited, and leaves a gap when it's removed.
import bytes { Bytes }
import ./defect { Defect }

// `put` adds a defect, or replaces the one that has its id.
pub type Edit = put(Defect) | remove(Text)

pub Edit is Bytes { is_saved = true }

pub type Register { pub readonly slots: List<Defect?> = [], slot_by_id: Map<Text, Size> = Map() }
  // An id leads to its own defect, and each defect is found by its id, so no two share one.
  claim every id, slot in @slot_by_id {
    slot < @slots.size and @slots[slot] is some(found) and found.id == id
  }
  claim every slot, entry in @slots {
    if entry is some(found) { @slot_by_id.get(found.id) == slot }
  }
  claim @slot_by_id.size == @slots.count(entry => entry is not none)

pub spec fn Register.holds(self, defect: Defect) -> Bool {
  any entry in @slots { entry == defect }
}

// These are its defects, in order and with no gaps.
pub spec fn Register.has_just(self, defects: [Defect]) -> Bool {
  @slots.size == defects.size and every slot, defect in defects { @slots[slot] == defect }
}

// Whether a defect, with exactly these fields, should be there after an edit.
pub spec fn is_left_by(change: Edit, defect: Defect, was_there: Bool) -> Bool {
  match change {
    :put(new) => defect == new or (was_there and defect.id != new.id)
    :remove(id) => was_there and defect.id != id
  }
}

pub spec fn is_left_by_all(changes: [Edit], defect: Defect, was_there: Bool) -> Bool {
  last = changes.last() else return was_there
  is_left_by(last, defect, is_left_by_all(changes[..changes.size - 1], defect, was_there))
}

pub fn Register.new() -> Register { Register {} }

// Gives each defect its position as its slot. Returns none if two have the same id.
pub fn Register.of(take defects: List<Defect>) -> Register? {
  claim if result is some(register) { register.has_just(old defects) }

  var register = Register.new()
  for slot, defect in take defects {
    invariant register.has_just((old defects)[..slot])

    if register.apply(:put(defect)) != slot { return none }
  }

  register
}

pub fn Register.size(self) -> Size { @slot_by_id.size }

pub fn Register.get(self, id: Str) -> read Defect? {
  claim every defect: Defect { (result == defect) == (@holds(defect) and defect.id == id) }

  if @slots[try @slot_by_id.get(id)] is some(found) {
    found
  } else {
    panic("an id's slot is filled")
  }
}

// Returns the slot that changed, or none if there was nothing to remove.
pub fn Register.apply(edit self, take change: Edit) -> ignorable Size? {
  claim every defect: Defect {
    @holds(defect) == is_left_by(old change, defect, (old self).holds(defect))
  }

  claim @slots.size
    == if result is some(slot) { max(old @slots.size, slot + 1) } else { old @slots.size }
  claim if result is some(slot) { slot <= old @slots.size }
  claim every slot, entry in old @slots { result == slot or @slots[slot] == entry }

  match take change {
    :put(defect) => {
      slot = @slot_by_id.get_or_insert(defect.id, @slots.size)
      if slot == @slots.size { @slots.push(defect) } else { @slots[slot] = defect }
      slot
    }
    :remove(id) => {
      slot = try @slot_by_id.swap_remove(id)
      @slots[slot] = none
      slot
    }
  }
}

pub fn Register.into_defects(take self) -> List<Defect> {
  claim every defect: Defect { result.has(defect) == (old self).holds(defect) }
  claim if (old self).size() == old @slots.size { (old self).has_just(result) }

  var defects = List<Defect>()
  for slot in take @slots {
    if take slot is some(defect) { defects.push(defect) }
  }

  defects
}
