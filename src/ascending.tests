fn set_of(numbers: [u8]) -> List<Size> { of(numbers.map(number => Size(number))) }

test "adding and removing agree with a Set" (steps: List<(Bool, u8)>) {
  var numbers = List<Size>(), model = Set<Size>()
  for (is_add, byte) in steps {
    number = Size(byte % 16)
    if is_add {
      add(edit numbers, number)
      model.add(number)
    } else {
      remove(edit numbers, number)
      _ = model.swap_remove(number)
    }

    expect numbers == model.keys().sorted() and is_valid(numbers)
  }
}

test "an intersection has what's in both" (a: List<u8>, b: List<u8>) {
  (first, second) = (set_of(a), set_of(b))
  expect intersection(first, second) == first.filter(number => second.has(number))
}

test "a number is found however far along a long list it is" {
  evens = List.filled_by(100, i => Size(2 * i))
  wanted = Size(each(0..202))
  expect intersection([wanted], evens).size == Int(wanted % 2 == 0 and wanted < 200)
}

expect not is_valid([1, 1]) and not is_valid([2, 1])
