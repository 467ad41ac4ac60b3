// Keeps an index in a folder, in one file:
//
//     magic | salt | snapshot | a frame for each change since | seal
//
// A change is appended and synced before it's confirmed. A new snapshot replaces the whole file at
// once, with a new salt, so a log never meets the wrong snapshot.
//
// The seal is an empty frame that's added after each sync, and the next change takes its place. It
// shows that all before it is on the disk, so damage to the last change isn't taken for a torn end.
import bytes
import io
import ./defect { Defect }
import ./frames { Place }
import ./index { Index, Misfiled, Snapshot }
import ./register { Edit, Register, is_left_by_all }

const magic = "facets1\n"
const snapshot_offset = magic.size + 8

// Every run replays the log, so a change that would take it past this makes a snapshot instead.
const max_logged_edits = 1000

pub type Problem = no_store | already_a_store | damaged(offset: Size) | misfiled(Misfiled)

pub Problem is Shown {
  fn text(self) -> Text {
    match self {
      :no_store => "there's no store in that folder (init makes one)"
      :already_a_store => "there's already a store in that folder"
      :damaged(offset) =>
        "the store is damaged at or after byte {offset}, so restore it from a backup"
      :misfiled(:defect(id)) => "the lists disagree with defect {id} (compact rebuilds them)"
      :misfiled(:removed) => "the lists still have a removed defect (compact rebuilds them)"
    }
  }
}

// `log` is the frames that have been replayed, and `end` is just after them, where the next goes.
pub type Store {
  pub readonly index: Index,
  end: Place,
  log: List<u8> = [],
  logged_edits: Int = 0,
  is_sealed: Bool = false,
}

fn file_in(folder: Path) -> Path { "{folder}/defects.db" }

fn file_header(salt: u64) -> List<u8> { concat([magic, salt.le_bytes()]) }

pub fn create(folder: Path) {
  // It never writes over a store.
  claim before save(into, _) {
    last io.exists(path) returned false and path == file_in(into)
  }

  io.make_folders(folder)
  _lock = io.lock("{folder}/")
  if io.exists(file_in(folder)) { fail Problem.already_a_store }
  save(folder, Index.new())
}

pub fn open(folder: Path) -> Store { decode(read_in_turn(folder)) }

// Shared locks that keep overlapping never let a writer in. So a reader holds one only while it
// copies bytes, here and in `unread_log`, and makes sense of them afterward.
fn read_in_turn(folder: Path) -> List<u8> {
  _lock = lock(folder, shared: true)
  read_file(folder)
}

// Catches up with other runs.
pub fn Store.refresh(edit self, folder: Path) {
  if @unread_log(folder) is some(rest) { @replay(rest) } else { self = open(folder) }
}

// Returns the file from `end` on. Returns none if there's a new snapshot, or the file no longer has
// what was replayed, as when a backup has been put back.
fn Store.unread_log(self, folder: Path) -> List<u8>? {
  _lock = lock(folder, shared: true)
  file = io.open(file_in(folder))
  if file.read_exact(0, snapshot_offset) != file_header(@end.salt) { return none }
  log = file.reader(at: @end.offset - @log.size).read_all()
  copy try log.strip_prefix(@log)
}

// Makes the edits that `decide` returns, all or none. No other run changes the store in between.
pub fn change<E>(folder: Path, decide: fn(Register) -> List<Edit> fails E) {
  claim if succeeds { Store.commit returned _ }

  _lock = lock(folder, shared: false)
  store = load(folder)
  edits = decide(store.index.register)
  store.commit(folder, edits)
}

fn Store.commit(take self, folder: Path, take edits: List<Edit>) {
  // The edits are confirmed only once they've been saved, in the log or in a new snapshot.
  claim if succeeds { append returned _ or save returned _ }
  claim before append(into, end, payload) {
    into == folder and end == old @end and payload == bytes.encode(old edits)
  }

  claim before save(into, index) {
    into == folder and identical(index, (old @index).rebuilt(old edits))
  }

  // With no seal, a run was cut short, and what it wrote may read back without being on the disk.
  if not @is_sealed or @logged_edits + edits.size > max_logged_edits {
    save(folder, (take @index).rebuilt(edits))
  } else {
    append(folder, @end, bytes.encode(edits))
  }
}

spec fn have_same_defects(one: Index, other: Index) -> Bool {
  every found: Defect { one.register.holds(found) == other.register.holds(found) }
}

// Folds the log into a new snapshot, which leaves out whatever was removed or replaced.
pub fn compact(folder: Path) {
  // It loses no defect, and brings none back.
  claim before save(_, saved) {
    last load returned loaded and have_same_defects(saved, loaded.index)
  }

  _lock = lock(folder, shared: false)
  Store { index, .. } = load(folder)
  save(folder, index.rebuilt([]))
}

fn lock(folder: Path, shared: Bool) -> io.Lock {
  io.lock("{folder}/", shared: shared) catch io.Error { reason: :missing, .. } {
    fail Problem.no_store
  }
}

// This is for a writer, which has the lock already.
fn load(folder: Path) -> Store { decode(read_file(folder)) }

fn read_file(folder: Path) -> List<u8> {
  io.read(file_in(folder)) catch io.Error { reason: :missing, .. } { fail Problem.no_store }
}

fn decode(contents: [u8]) -> Store {
  salt = contents.strip_prefix(magic)?.le64(0) else fail Problem.damaged(0)
  start = Place { salt, offset: snapshot_offset }
  payload = frames.first(start, contents[snapshot_offset..]) else fail Problem.damaged(magic.size)
  snapshot = bytes.try_decode<Snapshot>(payload) else fail Problem.damaged(snapshot_offset)
  index = Index.restore(snapshot) else fail Problem.damaged(snapshot_offset)

  var store = Store { index, end: start.after(payload) }
  store.replay(contents[store.end.offset..])
  store
}

// Whether a defect should be there after the changes that these payloads hold.
spec fn is_left_by_log(payloads: [[u8]], defect: Defect, was_there: Bool) -> Bool {
  last = payloads.last() else return was_there
  bytes.try_decode<List<Edit>>(last) is some(edits)
    and is_left_by_all(
      edits,
      defect,
      is_left_by_log(payloads[..payloads.size - 1], defect, was_there),
    )
}

// Applies the changes in `log`, which is the file from `end` on.
fn Store.replay(edit self, log: [u8]) {
  claim if (old @index).is_filed() { @index.is_filed() }

  // It makes every edit before the seal, in order, and no others.
  claim if succeeds and frames.read(old @end, log) returns whole {
    changes = whole.payloads[
      ..whole.payloads.find_where(payload => payload.is_empty()) else whole.payloads.size
    ]
    every defect: Defect {
      @index.register.holds(defect)
        == is_left_by_log(changes, defect, (old @index).register.holds(defect))
    }
  }

  found = frames.read(@end, log) catch e { fail Problem.damaged(e.offset) }
  for done, payload in found.payloads {
    invariant every defect: Defect {
      @index.register.holds(defect)
        == is_left_by_log(found.payloads[..done], defect, (old @index).register.holds(defect))
    }

    @is_sealed = payload.is_empty()
    if @is_sealed { return }
    edits = bytes.try_decode<List<Edit>>(payload) else fail Problem.damaged(@end.offset)
    @logged_edits += edits.size
    @index.apply_all(edits)
    @log.extend(frames.frame(@end, payload))
    @end = @end.after(payload)
  }
}

fn save(folder: Path, take index: Index) {
  proved require index.is_filed()

  // A snapshot is sealed, and so confirmed, only once it has durably replaced the store's file.
  claim if succeeds { io.save_with returned _ }
  claim before io.save_with(path, durable, _) { durable and path == file_in(folder) }
  claim before seal(_, _) { io.save_with returned _ }

  salt = Random.bytes(8).le64(0) else panic("eight bytes make a salt")
  start = Place { salt, offset: snapshot_offset }
  payload = bytes.encode(index.into_snapshot())
  io.save_with(file_in(folder), add => {
    add(file_header(salt) + frames.header(start, payload))
    add(payload)
  })

  seal(folder, start.after(payload))
}

fn append(folder: Path, end: Place, payload: [u8]) {
  // A change is sealed, and so confirmed, only once it has been synced.
  claim if succeeds { io.Appender.sync returned _ }
  claim before io.Appender.sync(_) { io.Appender.add returned _ }
  claim before seal(_, _) { io.Appender.sync returned _ }

  // What's synced is the change's whole frame, just after the earlier ones, which are all kept.
  claim before io.open_appender(path, _, _, _) { path == file_in(folder) }
  claim before io.Appender.cut_to(_, size) { size == end.offset }
  claim before io.Appender.sync(synced) {
    synced.added == frames.frame(end, payload) and synced.size == end.offset + synced.added.size
  }

  var log = io.open_appender(file_in(folder))
  log.cut_to(end.offset)
  log.add(frames.frame(end, payload))
  log.sync()
  _ = take log
  seal(folder, end.after(payload))
}

// The change is safe by now, so a failure here isn't its failure. The next writer finds no seal,
// and makes a new snapshot.
fn seal(folder: Path, end: Place) {
  io.open_to_write(file_in(folder), durable: false)
    .write_at(end.offset, frames.frame(end, [])) catch _ {}
}
