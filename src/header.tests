fn marks_in(contents: [u8]) -> Marks? { decode(contents)?.marks }

test "a new header reads back, and has a mark to spare" (end: Place) {
  marks = Marks { ends: [end.offset, end.offset] }
  expect decode(encode(end)) == Header { start: Place { ..end, offset: size }, marks }
  expect marks.allow(end.offset) and marks.spare(end.offset) == 0
}

test "a changed bit spoils just its own mark, or both if it's in the salt" {
  var contents = encode(Place { salt: 7, offset: 100 })
  at = each(0..size)
  contents[at] ^= u8(1) << each(0..8)
  expect marks_in(contents) == match at {
    0..=7 => none
    8..=15 => Marks { ends: [none, none] }
    16..=39 => Marks { ends: [none, 100] }
    else => Marks { ends: [100, none] }
  }
}

test "part of a header isn't one" {
  expect decode(encode(Place { salt: 7, offset: 100 })[..each(0..size)]) is none
}

test "an older file's snapshot follows its salt" {
  expect decode(concat(["facets1\n", u64(7).le_bytes()]))
    == Header { start: Place { salt: 7, offset: 16 }, marks: none }
}
