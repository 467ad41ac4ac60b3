// The names of one category's choices, numbered from 0 as they're first seen.

pub type Names { pub readonly list: List<Text> = [], numbers: Map<Text, Size> = Map() }
  claim every _, number in @numbers { number < @list.size }

pub fn Names.new() -> Names { Names {} }

pub fn Names.find(self, name: Str) -> Size? {
  claim if result is some(number) { number < @list.size }

  try @numbers.get(name)
}

// Returns the name's number, which is a new one if the name is.
pub fn Names.add(edit self, name: Str) -> ignorable Size {
  if @find(name) is some(number) { return number }
  number = @list.size
  @list.push(name)
  @numbers[name] = number
  number
}
