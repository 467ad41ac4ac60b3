// One category's index. Defects and choices are just numbers here, and a defect's is its slot.
import ./ascending { ascends }

// `lists` has the slots for each choice, and `tags` has the choices for each slot.
pub type Facet {
  pub readonly lists: List<List<Size>> = [],
  pub readonly tags: List<List<Size>> = [],
}
  // Nothing is listed twice, so a defect counts once for a choice.
  claim every list in @lists { ascends(list) }
  claim every choices in @tags { ascends(choices) }
  // The two tables say the same thing.
  claim every choice: Size, slot: Size {
    has_at(@lists, choice, slot) == has_at(@tags, slot, choice)
  }

pub spec fn has_at(rows: [List<Size>], row: Int, number: Int) -> Bool {
  0 <= row < rows.size and any item in rows[row] { item == number }
}

pub fn Facet.new() -> Facet { Facet {} }

// Restores a facet from its lists. Returns none if one is out of order or has an unknown slot.
pub fn Facet.of_lists(take lists: List<List<Size>>, slot_count: Size) -> Facet? {
  claim (result is not none)
    == (old lists).all(list => ascends(list) and list.all(slot => slot < slot_count))
  claim if result is some(facet) { facet.lists == old lists and facet.tags.size == slot_count }

  if not lists.all(list => ascending.is_valid(list) and list.all(slot => slot < slot_count)) {
    return none
  }

  var tags = List.filled(slot_count, List<Size>())
  for choice, list in lists { add_to_rows(edit tags, list, choice) }
  Facet { lists, tags }
}

// Gives a slot these choices in place of its old ones. They may be in any order, and may repeat.
pub fn Facet.retag(edit self, slot: Size, choices: [Size]) {
  claim @tags.size == max(old @tags.size, slot + 1)
  claim @lists.size == old @lists.size
    or (@lists.size > old @lists.size and any choice in choices { choice == @lists.size - 1 })
  claim every choice in choices { choice < @lists.size }
  claim every choice: Size { has_at(@tags, slot, choice) == choices.has(choice) }
  claim every other: Size, choice: Size {
    if other != slot {
      has_at(@tags, other, choice) == has_at(old @tags, other, choice)
    }
  }

  tags = ascending.of(copy choices)
  make_row(edit @tags, slot)
  if tags.last() is some(highest) { make_row(edit @lists, highest) }
  remove_from_rows(edit @lists, @tags[slot], slot)
  add_to_rows(edit @lists, tags, slot)
  @tags[slot] = tags
}

fn make_row(edit rows: List<List<Size>>, row: Size) {
  proved require every numbers in rows { ascends(numbers) }
  claim rows.size == max(old rows.size, row + 1) and every numbers in rows { ascends(numbers) }
  claim every at: Size, number: Size { has_at(rows, at, number) == has_at(old rows, at, number) }

  rows.grow_to(row + 1, [])
}

fn add_to_rows(edit rows: List<List<Size>>, targets: [Size], number: Size) {
  proved require every numbers in rows { ascends(numbers) }
  claim rows.size == old rows.size and every numbers in rows { ascends(numbers) }
  claim every row: Size, other: Size {
    has_at(rows, row, other)
      == (has_at(old rows, row, other) or (other == number and targets.has(row)))
  }

  for target in targets { ascending.add(edit rows[target], number) }
}

fn remove_from_rows(edit rows: List<List<Size>>, targets: [Size], number: Size) {
  proved require every numbers in rows { ascends(numbers) }
  claim rows.size == old rows.size and every numbers in rows { ascends(numbers) }
  claim every row: Size, other: Size {
    has_at(rows, row, other)
      == (has_at(old rows, row, other) and not (other == number and targets.has(row)))
  }

  for target in targets { ascending.remove(edit rows[target], number) }
}
