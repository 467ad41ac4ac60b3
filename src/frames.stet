// Checksummed records, laid end to end in a file that a crash may cut short.
//
// A frame is a prefix and then a payload. The prefix is the payload's size (8 bytes), the payload's
// checksum (4) and its own checksum (4). That also covers the file's salt and the frame's offset,
// so bytes that were left by an older file, or that sit inside a payload, don't pass for a frame.
import crc

pub const prefix_size = 16

pub data Place { salt: u64, offset: Size }

pub data Damaged { offset: Size }

pub fn Place.plus(self, size: Size) -> Place { Place { ..self, offset: @offset + size } }

// Returns where the next frame goes, after one with this payload.
pub fn Place.after(self, payload: [u8]) -> Place { @plus(prefix_size + payload.size) }

fn Place.checksum(self, fields: [u8]) -> u32 {
  crc.crc32c(crc.crc32c(crc.crc32c(0, @salt.le_bytes()), u64(@offset).le_bytes()), fields)
}

pub fn prefix(place: Place, payload: [u8]) -> List<u8> {
  var out = List<u8>()
  out.put_le64(u64(payload.size))
  out.put_le32(crc.crc32c(0, payload))
  out.put_le32(place.checksum(out))
  out
}

pub fn frame(place: Place, payload: [u8]) -> List<u8> { prefix(place, payload) + payload }

// Returns the payload of the frame that `bytes` start with, if it's whole.
pub fn first(place: Place, bytes: [u8]) -> [u8]? {
  claim if result is some(payload) { prefix_size + payload.size <= bytes.size }

  if bytes.size < prefix_size or bytes.le32(12) != place.checksum(bytes[..12]) { return none }
  size = try bytes.le64(0)
  if size > u64(bytes.size - prefix_size) { return none }
  payload = bytes[prefix_size..prefix_size + Int(size)]
  if bytes.le32(8) == crc.crc32c(0, payload) { payload } else { none }
}

// Returns the frames' payloads, up to one that isn't whole. A frame is written only once those
// before it are on the disk, so a crash can tear just the last. A whole frame after a broken one
// therefore means damage.
pub fn read(place: Place, bytes: [u8]) -> List<[u8]> {
  var payloads = List<[u8]>(), size: Size = 0
  while first(place.plus(size), bytes[size..]) is some(payload) {
    payloads.push(payload)
    size += prefix_size + payload.size
  }

  for at in size + 1..bytes.size {
    if first(place.plus(at), bytes[at..]) is not none {
      fail Damaged { offset: place.offset + size }
    }
  }

  payloads
}
