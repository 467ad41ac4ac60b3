// Keeps an index in a folder, in one file:
//
//     header | snapshot | a frame for each change since
//
// A change is appended and synced, and then marked in the header and synced again, before it's
// confirmed. So a log that falls short of its marks is damaged, and isn't taken for a torn end. A
// new snapshot replaces the whole file at once, with a new salt, so a log never meets the wrong
// snapshot.
//
// An older file has no marks, and an empty frame, its seal, may end its log. It's read as it is,
// and its next change makes a new snapshot.
//
// This module gives the bytes their meaning, and store_file.stet does all the locking, reading and
// writing.
import bytes
import ./defect { Defect }
import ./frames { Place }
import ./header { Header, Mark, Marks }
import ./index { Index, Misfiled, Snapshot }
import ./register { Edit, is_left_by_all }
import ./store_file { Turn }

// Every run replays the log, so a change that would take it past this makes a snapshot instead.
const max_logged_edits = 1000

pub type Problem = damaged(offset: Size) | misfiled(Misfiled)

pub Problem is Shown {
  fn text(self) -> Text {
    match self {
      :damaged(offset) =>
        "the store is damaged at or after byte {offset}, so restore it from a backup"
      :misfiled(:defect(id)) => "the lists disagree with defect {id} (compact rebuilds them)"
      :misfiled(:removed) => "the lists still have a removed defect (compact rebuilds them)"
    }
  }
}

// `start` is where the snapshot is. `log` is the frames that have been replayed, and `end` is just
// after them, where the next goes.
pub type Store {
  pub readonly index: Index,
  start: Place,
  end: Place,
  log: List<u8> = [],
  logged_edits: Int = 0,
  spare_mark: Mark? = none,  // This is none if the file mustn't be added to.
}

pub fn create(folder: Path) {
  claim before store_file.create(into, _) { into == folder }

  (head, snapshot) = encode(Index.new())
  store_file.create(folder, head + snapshot)
}

pub fn open(folder: Path) -> Store { decode(store_file.read(folder)) }

// Catches up with other runs.
pub fn Store.refresh(edit self, folder: Path) {
  claim if succeeds { Store.catch_up returned _ }

  if @unread_log(folder) is some((marks, rest)) {
    @catch_up(marks, rest)
  } else {
    self = open(folder)
  }
}

// Returns the file's marks, and its bytes from `end` on. Returns none if there's a new snapshot, or
// the file no longer has what was replayed, as when a backup has been put back.
fn Store.unread_log(self, folder: Path) -> (Marks?, List<u8>)? {
  (marks, log) = try store_file.read_log(folder, @start, @end.offset - @log.size)
  (marks, copy try log.strip_prefix(@log))
}

spec fn is_turn_at(held: Turn, folder: Path) -> Bool {
  any Turn.wait_for(path) returned given { path == folder and identical(held, given) }
}

// Makes the edits that `decide` returns, all or none. No other run changes the store in between.
pub fn change<E>(folder: Path, decide: fn(Index) -> List<Edit> fails E) {
  claim if succeeds { Store.commit returned _ }
  claim before Store.commit(_, into, _) { is_turn_at(into, folder) }

  // The edits are made to the store that was just loaded, so a new snapshot loses nothing of it.
  claim before Store.commit(committed, into, _) {
    last load(source) returned loaded and identical(committed, loaded) and identical(into, source)
  }

  held = Turn.wait_for(folder)
  store = load(held)
  edits = decide(store.index)
  store.commit(held, edits)
}

fn Store.commit(take self, held: Turn, take edits: List<Edit>) {
  // The edits are confirmed only once they've been saved, in the log or in a new snapshot.
  claim if succeeds and not (old edits).is_empty() { Turn.append returned _ or save returned _ }
  claim before Turn.append(into, end, mark, payload) {
    identical(into, held)
      and end == old @end
      and old @spare_mark == mark
      and payload == bytes.encode(old edits)
  }

  claim before save(into, index) {
    identical(into, held) and identical(index, (old @index).rebuilt(old edits))
  }

  // Nothing is written without an edit, so each frame counts toward the log's limit, which holds.
  claim before save(_, _) { not (old edits).is_empty() }
  claim before Turn.append(_, _, _, _) {
    old @logged_edits < old @logged_edits + (old edits).size <= max_logged_edits
  }

  if edits.is_empty() { return }
  if @spare_mark is some(mark) and @logged_edits + edits.size <= max_logged_edits {
    held.append(@end, mark, bytes.encode(edits))
  } else {
    save(held, (take @index).rebuilt(edits))
  }
}

spec fn have_same_defects(one: Index, other: Index) -> Bool {
  every found: Defect { one.register.holds(found) == other.register.holds(found) }
}

// Folds the log into a new snapshot, which leaves out whatever was removed or replaced.
pub fn compact(folder: Path) {
  claim before save(into, _) { is_turn_at(into, folder) }

  // It loses no defect, and brings none back.
  claim before save(into, saved) {
    last load(source) returned loaded
      and have_same_defects(saved, loaded.index)
      and identical(into, source)
  }

  held = Turn.wait_for(folder)
  Store { index, .. } = load(held)
  save(held, index.rebuilt([]))
}

fn load(held: Turn) -> Store { decode(held.read()) }

fn decode(contents: [u8]) -> Store {
  // No store is loaded whose log falls short of the marks in its file.
  claim if succeeds {
    header.decode(contents) is some(found)
      and (found.marks is not some(marks) or marks.allow(result.end.offset))
  }

  Header { start, marks } = header.decode(contents) else fail Problem.damaged(0)
  payload =
    frames.first(start, contents[start.offset..]) else fail Problem.damaged(header.salt_offset)
  var snapshot = bytes.try_decode<Snapshot>(payload) else fail Problem.damaged(start.offset)
  snapshot.upgrade()
  index = Index.restore(snapshot) else fail Problem.damaged(start.offset)

  var store = Store { index, start, end: start.after(payload) }
  store.catch_up(marks, contents[store.end.offset..])
  store
}

// Replays `log`, which is the file from `end` on, and checks that no confirmed change is missing.
fn Store.catch_up(edit self, marks: Marks?, log: [u8]) {
  claim if succeeds and marks is some(found) { found.allow(@end.offset) }

  // Only a file that ends at its newer mark is added to. Otherwise a run was cut short, and what it
  // wrote may read back without being on the disk.
  claim if succeeds and @spare_mark is some(mark) {
    marks is some(found)
      and found.spare(@end.offset) == mark
      and @end.offset == old @end.offset + log.size
  }

  file_size = @end.offset + log.size
  @replay(log)
  if marks is some(found) and not found.allow(@end.offset) { fail Problem.damaged(@end.offset) }
  @spare_mark = if @end.offset == file_size { marks?.spare(@end.offset) } else { none }
}

// Whether a defect should be there after the changes that these payloads hold.
spec fn is_left_by_log(payloads: [[u8]], defect: Defect, was_there: Bool) -> Bool {
  last = payloads.last() else return was_there
  bytes.try_decode<List<Edit>>(last) is some(edits)
    and is_left_by_all(
      edits,
      defect,
      is_left_by_log(payloads[..payloads.size - 1], defect, was_there),
    )
}

// Applies the changes in `log`, which is the file from `end` on.
fn Store.replay(edit self, log: [u8]) {
  claim if (old @index).is_filed() { @index.is_filed() }

  // It makes every edit before any seal, in order, and no others.
  claim if succeeds and frames.read(old @end, log) returns whole {
    changes = whole[..whole.find_where(payload => payload.is_empty()) else whole.size]
    every defect: Defect {
      @index.register.holds(defect)
        == is_left_by_log(changes, defect, (old @index).register.holds(defect))
    }
  }

  payloads = frames.read(@end, log) catch e { fail Problem.damaged(e.offset) }
  for done, payload in payloads {
    invariant every defect: Defect {
      @index.register.holds(defect)
        == is_left_by_log(payloads[..done], defect, (old @index).register.holds(defect))
    }

    if payload.is_empty() { return }
    edits = bytes.try_decode<List<Edit>>(payload) else fail Problem.damaged(@end.offset)
    @logged_edits += edits.size
    @index.apply_all(edits)
    @log.extend(frames.frame(@end, payload))
    @end = @end.after(payload)
  }
}

fn save(held: Turn, take index: Index) {
  proved require index.is_filed()
  claim if succeeds { Turn.replace returned _ }
  claim before Turn.replace(into, _, _) { identical(into, held) }

  (head, snapshot) = encode(index)
  held.replace(head, snapshot)
}

// Returns a new file in two parts, so that its snapshot needn't be copied.
fn encode(take index: Index) -> (List<u8>, List<u8>) {
  proved require index.is_filed()

  salt = Random.bytes(8).le64(0) else panic("eight bytes make a salt")
  start = Place { salt, offset: header.size }
  payload = bytes.encode(index.into_snapshot())
  (header.encode(start.after(payload)) + frames.prefix(start, payload), payload)
}
