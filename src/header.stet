// The start of a store's file, which says how far its log has to reach:
//
//     magic | salt | mark | mark
//
// A mark is a frame that holds where the log ended after some change. Once a change is on the disk,
// its end is written over the older mark. A crash may tear that one, but then the log reaches past
// the other. So a torn mark can be told from one that was damaged along with the log's end.
import ./frames { Place }

const magic = "facets2\n"
const unmarked_magic = "facets1\n"  // An older file has this, and no marks.

pub const salt_offset = magic.size
const marks_offset = salt_offset + 8
const mark_size = frames.prefix_size + 8
pub const size = marks_offset + 2 * mark_size

pub type Mark = Size where it < 2

// An end is none if its mark isn't whole.
pub data Marks { ends: [Size?; 2] }

// `start` is where the snapshot is.
pub data Header { start: Place, marks: Marks? }

pub fn mark_offset(mark: Mark) -> Size { marks_offset + mark * mark_size }

pub fn mark_bytes(mark: Mark, end: Place) -> List<u8> {
  frames.frame(Place { ..end, offset: mark_offset(mark) }, u64(end.offset).le_bytes())
}

// Returns the header of a new file, whose snapshot stops at `end`.
pub fn encode(end: Place) -> List<u8> {
  concat([magic, end.salt.le_bytes(), mark_bytes(0, end), mark_bytes(1, end)])
}

// Reads the header that `contents` start with.
pub fn decode(contents: [u8]) -> Header? {
  claim if result is some(found) { found.start.offset <= contents.size }

  // Only a file that says it's an older one goes without marks.
  claim if result is some(found) and found.marks is none { contents.starts_with(unmarked_magic) }

  salt = try contents.le64(salt_offset)
  if contents.starts_with(unmarked_magic) {
    return Header { start: Place { salt, offset: marks_offset }, marks: none }
  }

  if not contents.starts_with(magic) or contents.size < size { return none }
  Header {
    start: Place { salt, offset: size },
    marks: Marks { ends: [read_mark(contents, salt, 0), read_mark(contents, salt, 1)] },
  }
}

fn read_mark(contents: [u8], salt: u64, mark: Mark) -> Size? {
  offset = mark_offset(mark)
  payload = try frames.first(Place { salt, offset }, contents[offset..offset + mark_size])
  Size.of(try payload.le64(0))
}

// Whether a log whose whole frames stop at `end` can be trusted to have every confirmed change.
pub fn Marks.allow(self, end: Size) -> Bool {
  match @ends {
    [some(one), some(other)] => end >= max(one, other)
    [some(whole), none] | [none, some(whole)] => end > whole
    [none, none] => false
  }
}

// Returns the mark that the next change writes over, or none if the last one wasn't fully marked.
pub fn Marks.spare(self, end: Size) -> Mark? {
  [some(one), some(other)] = @ends else return none
  if max(one, other) != end { return none }
  if one <= other { 0 } else { 1 }
}

spec fn Marks.with_end(self, mark: Mark, end: Size?) -> Marks {
  Marks { ends: if mark == 0 { [end, @ends[1]] } else { [@ends[0], end] } }
}

// Once a change has been marked, a log without it is refused, even if marks are damaged too.
pub proof fn loss_is_noticed(marks: Marks, end: Size, mark: Mark, new_end: Size, found: Marks) {
  require marks.spare(end) == mark, end < new_end
  require every own: Mark {
    found.ends[own] is none or found.ends[own] == marks.with_end(mark, new_end).ends[own]
  }

  claim every left in 0..=end { not found.allow(left) }
}

// Wherever a change stops, what it leaves is allowed: the log with or without it beside the old
// marks, or the log with it beside a torn mark or the new one.
pub proof fn crash_is_not_damage(marks: Marks, end: Size, mark: Mark, new_end: Size) {
  require marks.spare(end) == mark, end < new_end
  claim marks.allow(end) and marks.allow(new_end)
  claim marks.with_end(mark, none).allow(new_end)
  claim marks.with_end(mark, new_end).allow(new_end)

  // A change that finishes leaves a spare mark, so the next needs no new snapshot.
  claim marks.with_end(mark, new_end).spare(new_end) is not none
}
