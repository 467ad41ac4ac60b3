// Stores that earlier versions of the program wrote. Each is named for what that version lacked.
import /src/frames

// It's in the facets1 format, whose header has no marks. Its snapshot has D1 and D2. Its log adds
// D3 with a description that isn't UTF-8, imports no rows, removes D2 and closes D1.
pub const before_marks: [u8] = embed "../../test/stores/before_marks.db"

// In that file, these are where the closing of D1 starts, and the empty frame that follows it.
pub const last_edit_offset = 288
pub const seal_offset = before_marks.size - frames.prefix_size

// That store, as a crash just before the end of its last edit would have left it.
pub const torn_before_marks: [u8] = before_marks[..seal_offset - 1]

// It's in today's format, but has no list for the choice "(no contractor)". In its snapshot, Lim
// has D1 and nobody has D2 to D4. Its log takes D1 from Lim, gives D2 to Tan, removes D4 and adds
// D5 with none.
pub const before_no_contractor: [u8] = embed "../../test/stores/before_no_contractor.db"

// D1 has a location of 33 levels, and D2 has one with a Chinese semicolon.
pub const before_location_limits: [u8] = embed "../../test/stores/before_location_limits.db"
