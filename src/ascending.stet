// Sets of numbers, each kept as a list in ascending order with no repeats.

pub spec fn ascends(numbers: [Size]) -> Bool {
  every i in 0..numbers.size, j in 0..numbers.size {
    if i < j { numbers[i] < numbers[j] }
  }
}

// Returns the set of numbers that may be in any order, and may repeat.
pub fn of(take numbers: List<Size>) -> List<Size> {
  claim ascends(result)
  claim every number: Size { result.has(number) == (old numbers).has(number) }

  numbers.sort()
  numbers.dedup()
  numbers
}

pub fn is_valid(numbers: [Size]) -> Bool {
  claim result == ascends(numbers)

  every i in 1..numbers.size { numbers[i - 1] < numbers[i] }
}

// Returns where `wanted` is or would go, given that it isn't before `start`. The steps double, so
// a short list is matched against a long one without reading most of the long one.
fn seek(numbers: [Size], start: Size, wanted: Size) -> Size {
  proved require ascends(numbers) and start <= numbers.size
  proved require every i in 0..start { numbers[i] < wanted }
  claim result <= numbers.size
  claim every i in 0..numbers.size { (numbers[i] < wanted) == (i < result) }

  var low: Int = start, high: Int = start, step = 1
  while high < numbers.size and numbers[high] < wanted {
    low = high + 1
    high = min(high + step, numbers.size)
    step *= 2
  }

  while low < high {
    middle = (low + high) / 2
    if numbers[middle] < wanted { low = middle + 1 } else { high = middle }
  }

  low
}

pub fn add(edit numbers: List<Size>, number: Size) {
  proved require ascends(numbers)
  claim ascends(numbers)
  claim every other: Size {
    numbers.has(other) == (other == number or (old numbers).has(other))
  }

  at = seek(numbers, 0, number)
  if numbers.get(at) != number { numbers.insert(at, number) }
}

pub fn remove(edit numbers: List<Size>, number: Size) {
  proved require ascends(numbers)
  claim ascends(numbers)
  claim every other: Size {
    numbers.has(other) == (other != number and (old numbers).has(other))
  }

  at = seek(numbers, 0, number)
  if numbers.get(at) == number { numbers.remove(at) }
}

// It's quickest with the shorter list first.
pub fn intersection(few: [Size], many: [Size]) -> List<Size> {
  proved require ascends(few) and ascends(many)
  claim ascends(result)
  claim every number: Size { result.has(number) == (few.has(number) and many.has(number)) }

  var both = List<Size>(), at: Size = 0
  for number in few {
    at = seek(many, at, number)
    if many.get(at) == number { both.push(number) }
  }

  both
}
