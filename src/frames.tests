const start = Place { salt: 7, offset: 100 }

fn joined(payloads: [List<u8>]) -> List<u8> {
  var out = List<u8>()
  for payload in payloads { out.extend(frame(start.plus(out.size), payload)) }
  out
}

test "a cut anywhere leaves exactly the frames before it" (payloads: List<List<u8>>, cut: u16) {
  bytes = joined(payloads)
  size = Int(cut) % (bytes.size + 1)
  found = read(start, bytes[..size])
  kept = found.size
  expect found.map(payload => copy payload) == payloads[..kept]
  expect kept == payloads.size or joined(payloads[..kept + 1]).size > size
}

test "a flipped bit is damage before the last frame, and a torn end in it" {
  var bytes = joined([[1, 2, 3], [4]])
  at = each(0..36)
  bytes[at] ^= u8(1) << each(0..8)
  if at < 19 {
    expect read(start, bytes) fails Damaged { offset: 100 }
  } else {
    expect read(start, bytes) is [[1, 2, 3]]
  }
}

test "zeros, and frames from another file or offset, aren't frames" {
  bytes = joined([[1], [2]])
  expect read(start, List.filled(64, u8(0))).is_empty()
  expect read(Place { ..start, salt: 8 }, bytes).is_empty()
  expect read(start.plus(1), bytes).is_empty()
}
