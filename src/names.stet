// The names of one category's choices, numbered from 0 as they're first seen.

pub type Names { pub readonly list: List<Text> = [], numbers: Map<Text, Size> = Map() }
  // Each name has one number, and each number one name.
  claim every name, number in @numbers { number < @list.size and @list[number] == name }
  claim every number, name in @list { @numbers.get(name) == number }

pub fn Names.new() -> Names { Names {} }

// Numbers the names by their positions. Returns none if one is there twice.
pub fn Names.of(list: [Text]) -> Names? {
  claim if result is some(names) { names.list == list }

  var names = Names.new()
  for number, name in list {
    if names.add(name) != number { return none }
  }

  names
}

pub fn Names.find(self, name: Str) -> Size? {
  claim if result is some(number) { number < @list.size }
  claim every number, listed in @list { (result == number) == (listed == name) }

  try @numbers.get(name)
}

// Returns the name's number, which is a new one if the name is.
pub fn Names.add(edit self, name: Str) -> ignorable Size {
  claim result < @list.size and @list[result] == name
  claim (old @list).is_prefix_of(@list) and @list.size == max(old @list.size, result + 1)

  if @find(name) is some(number) { return number }
  number = @list.size
  @list.push(name)
  @numbers[name] = number
  number
}

pub fn Names.add_all(edit self, names: [Str]) -> List<Size> {
  claim result.size == names.size
  claim every at, number in result { number < @list.size and @list[number] == names[at] }
  claim (old @list).is_prefix_of(@list)
  claim @list.size == old @list.size or any number in result { number == @list.size - 1 }

  var numbers = List<Size>()
  for done, name in names {
    invariant numbers.size == done

    numbers.push(@add(name))
  }

  numbers
}
