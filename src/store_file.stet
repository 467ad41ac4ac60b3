// Locks, reads and writes a store's file. Commands take turns by locking its folder: readers share
// that lock, and a writer has it alone.
import file_changes { PendingFile, SaveOptions }
import io
import ./frames { Place }
import ./header { Mark, Marks }

const file_name = "defects.db"

// The name is spelled out, so that the compiler can check this against the program's limits.
fn file_in(folder: Path) -> Path { "{folder}/defects.db" }

// The slash keeps a path from being taken for a file's.
fn as_folder(path: Path) -> Path { "{path}/" }

pub type WrongFolder = no_store | already_a_store

pub WrongFolder is Shown {
  fn text(self) -> Text {
    match self {
      :no_store => "there's no store in that folder (init makes one)"
      :already_a_store => "there's already a store in that folder"
    }
  }
}

// Runs a step in which a missing folder or file means that there's no store.
fn needing_store<T: Owned>(step: fn() -> T fails io.Error) -> T {
  step() catch io.Error { reason: :missing, .. } { fail WrongFolder.no_store }
}

// Shared locks that keep overlapping never let a writer in. So a reader holds one only while it
// copies bytes, and makes sense of them afterward.
fn lock_to_read(folder: Path) -> io.Lock {
  needing_store(() => io.lock(as_folder(folder), shared: true))
}

pub fn read(folder: Path) -> List<u8> {
  _lock = lock_to_read(folder)
  needing_store(() => io.read(file_in(folder)))
}

// Returns the file's marks, and its bytes from `offset` on. Returns none if it's too short for
// that, or no longer has the snapshot that was at `start`.
pub fn read_log(folder: Path, start: Place, offset: Int) -> (Marks?, List<u8>)? {
  _lock = lock_to_read(folder)
  file = io.open(file_in(folder))
  found = try header.decode(try file.read_exact(0, start.offset))
  if found.start != start or file.size() < offset { return none }
  (found.marks, file.reader(at: offset).read_all())
}

spec fn was_opened_at(folder: io.Folder, path: Path) -> Bool {
  any io.Folder.open_to_edit(named) returned opened {
    named == as_folder(path) and identical(folder, opened)
  }
}

// Makes the file in a folder that has none.
pub fn create(path: Path, contents: [u8]) {
  // It never writes over a store.
  claim never uses files except [
    files.read,
    io.make_folders,
    io.Folder.open_to_edit,
    io.Folder.lock,
    io.Folder.save_new,
  ]
  claim if succeeds { io.Folder.save_new returned _ }
  claim before io.Folder.save_new(folder, name, saved, _, durable) {
    was_opened_at(folder, path) and name == "defects.db" and durable and saved == contents
  }

  {
    io.make_folders(path)
    folder = io.Folder.open_to_edit(as_folder(path))
    _lock = folder.lock()
    check_leads_to(path, folder)
    if folder.exists(file_name) { fail WrongFolder.already_a_store }  // Even on a full disk.
    folder.save_new(file_name, contents)
  } catch io.Error { reason: :exists, .. } {
    fail WrongFolder.already_a_store
  }
}

// A writer's turn, which keeps every other command waiting until it's dropped.
//
// A path may lead somewhere else each time that it's used. So a turn opens its folder once, and
// locks, reads and writes through that. Another program may also replace the file without taking a
// turn, so each write comes just after a check that the file is still the one that was read.
//
// `entry` is what has the file's name, which may be a link, and `name` is where that leads in the
// folder. `file` stays open so that no other can be given its identity.
pub type Turn {
  folder: io.Folder,
  lock: io.Lock,
  entry: io.Stat,
  name: Text,
  file: io.File,
  seen: io.Stat,
  seen_header: List<u8>?,
}

pub fn Turn.wait_for(path: Path) -> Turn {
  claim if succeeds { was_opened_at(result.folder, path) }

  // Its file is that folder's defects.db, or where that leads if it's a link.
  claim if succeeds {
    any io.Folder.stat(folder, name) returned some(entry) {
      identical(folder, result.folder)
        and name == "defects.db"
        and if entry.kind is :link {
          link_leads_to(path, result.name)
        } else {
          result.name == "defects.db"
        }
    }
  }

  claim if succeeds {
    any io.Folder.open(folder, name) returned file {
      identical(folder, result.folder) and name == result.name and identical(file, result.file)
    }
  }

  needing_store(() => {
    folder = io.Folder.open_to_edit(as_folder(path))
    lock = folder.lock()
    entry = folder.stat(file_name) else fail folder.error(file_name, :missing)
    name: Text = if entry.kind is :link { linked_name(path) } else { file_name }
    check_leads_to(path, folder)
    file = folder.open(name)
    seen = file.stat()
    seen_header = file.read_exact(0, header.size)
    Turn { folder, lock, entry, name, file, seen, seen_header }
  })
}

// Whether the disk has said that the folder's defects.db is really the file `name` in that folder.
spec fn link_leads_to(path: Path, name: Str) -> Bool {
  any Disk.real_path(link) returned :ok(real_file) {
    link == file_in(path)
      and any Disk.real_path(folder) returned :ok(real_folder) {
        folder == path and real_file.bytes == real_folder.bytes + "/".bytes + name.bytes
      }
  }
}

// An open folder follows no link, so this finds where the file's leads.
fn linked_name(path: Path) -> Text {
  claim if succeeds { link_leads_to(path, result) }

  link = file_in(path)
  real_path(link).strip_prefix("{real_path(path)}/") else fail io.error(link, :denied)
}

fn real_path(path: Path) -> Text {
  match Disk.real_path(path) {
    :ok(found) => found
    :failed(reason) => fail io.error(path, reason)
  }
}

// Whoever had the last turn may have put another folder in this one's place.
fn check_leads_to(path: Path, folder: io.Folder) {
  if not is_same_file(io.stat(as_folder(path)), folder.stat()) { fail io.error(path, :changed) }
}

fn is_same_file(one: io.Stat?, other: io.Stat?) -> Bool {
  one is some(first) and other is some(second) and first.is_same_file(second)
}

pub fn Turn.read(self) -> List<u8> { @file.read_all() }

fn Turn.check_unchanged(self) {
  is_unchanged = is_same_file(@folder.stat(file_name), @entry)
    and @file.read_exact(0, header.size) == @seen_header
    and @folder.stat(@name) == @seen
  if not is_unchanged { fail @file.error(:changed) }
}

// Replaces the whole file with `head` and then `body`.
pub fn Turn.replace(self, head: [u8], body: [u8]) {
  // It's confirmed only once it has durably replaced the store's file.
  claim if succeeds { PendingFile.commit returned _ }
  claim before file_changes.with_uncommitted_file_in(folder, name, _, _) {
    identical(folder, @folder) and name == @name
  }

  claim before Disk.sync(_, _) {
    Disk.write_at(_, 0, head) returned :done and Disk.write_at(_, head.size, body) returned :done
  }

  claim before PendingFile.commit_unsynced(pending) {
    Disk.write_at(pending.file, 0, head) returned :done
      and Disk.write_at(pending.file, head.size, body) returned :done
      and Disk.sync(pending.file, _) returned :done
      and Turn.check_unchanged returned _
  }

  claim before PendingFile.commit(_) { PendingFile.commit_unsynced returned _ }

  file_changes.with_uncommitted_file_in(@folder, @name, SaveOptions {}, pending => {
    if Disk.write_at(pending.file, 0, head) is :failed(reason) { fail @file.error(reason) }
    if Disk.write_at(pending.file, head.size, body) is :failed(reason) { fail @file.error(reason) }

    // `commit` alone would sync and then rename, and so put a slow sync after the check. So this
    // syncs first, and `commit_unsynced` does just the rename. The `commit` after it renames
    // nothing, but syncs the folder, without which a power cut could undo the rename.
    if Disk.sync(pending.file, true) is :failed(reason) { fail @file.error(reason) }
    @check_unchanged()
    pending.commit_unsynced()
    pending.commit()
  })
}

// Adds a frame at `end`, which is the end of the file, and marks it.
pub fn Turn.append(self, end: Place, mark: Mark, payload: [u8]) {
  // A change is marked only once it has been synced, and confirmed only once it has been marked.
  claim if succeeds { io.Appender.sync returned _ and mark_frame returned _ }
  claim if succeeds { last write_mark(_, mark, end.after(payload)) returned _ }
  claim before io.Appender.sync(_) { io.Appender.add returned _ }
  claim before mark_frame(_, written, place, marked) {
    io.Appender.sync returned _
      and written == mark
      and place == end
      and marked == frames.frame(end, payload)
  }

  // It writes to no file but the turn's, and each mark goes through the one that it opened for
  // that.
  claim never uses files except [
    files.read,
    io.Folder.open_appender,
    io.Folder.open_to_write,
    io.Appender.add,
    io.Appender.sync,
    write_mark,
  ]
  claim before io.Folder.open_appender(folder, name, _, _, _, _) {
    identical(folder, @folder) and name == @name
  }

  claim before io.Folder.open_to_write(folder, name, _, _, _) {
    identical(folder, @folder) and name == @name
  }

  claim before write_mark(file, _, _) {
    any io.Folder.open_to_write returned opened { identical(file, opened) }
  }

  // What's synced is the change's whole frame, just after the earlier ones, which are all kept.
  claim before io.Appender.add(_, _) { Turn.check_unchanged returned _ }
  claim before io.Appender.sync(synced) {
    synced.added == frames.frame(end, payload) and synced.size == end.offset + synced.added.size
  }

  file = @folder.open_to_write(@name, create: false)  // An appender can't write the mark.
  var log = @folder.open_appender(@name)

  // Both were opened by name, so either may be another file, which had that name for a moment.
  if file.stat() != @seen or log.file.stat() != @seen or log.size != end.offset {
    fail file.error(:changed)
  }

  // That can't tell if the file has lost its name since, or been overwritten by a copy of the same
  // size and time. This can, since it looks at the names and the header.
  @check_unchanged()
  frame = frames.frame(end, payload)
  log.add(frame)
  log.sync()
  mark_frame(file, mark, end, frame)
}

// Marks the frame that was just added at `place`, unless another file has been copied over this
// one.
fn mark_frame(file: io.File, mark: Mark, place: Place, frame: [u8]) {
  claim if succeeds { last write_mark(_, mark, place.plus(frame.size)) returned _ }

  end = place.plus(frame.size)
  if not has_at(file, place.offset, frame) { fail file.error(:changed) }
  write_mark(file, mark, end)
  if not has_at(file, place.offset, frame) {
    take_back_mark(file, mark, end)
    fail file.error(:changed)
  }
}

// A file that was copied in just before a mark was written would look damaged. What the mark
// replaced is gone, but a repeat of the file's other mark makes it sound again.
fn take_back_mark(file: io.File, mark: Mark, end: Place) {
  if file.read_exact(0, header.size) is some(head)
      and head[header.mark_offset(mark)..].starts_with(header.mark_bytes(mark, end))
      and header.decode(head) is some(found)
      and found.marks is some(marks)
      and marks.ends[1 - mark] is some(offset) {
    write_mark(file, mark, Place { ..found.start, offset })
  }
}

fn has_at(file: io.File, offset: Size, expected: [u8]) -> Bool {
  file.read_exact(offset, expected.size) is some(found) and found == expected
}

fn write_mark(file: io.File, mark: Mark, end: Place) {
  // It writes that mark and nothing else, and then syncs it.
  claim never uses files except [io.File.write_at, io.File.sync]
  claim io.File.write_at.calls.size <= 1
  claim if succeeds { io.File.sync returned _ }
  claim before io.File.sync(synced) { identical(synced, file) and io.File.write_at returned _ }
  claim before io.File.write_at(into, at, written) {
    identical(into, file)
      and at == header.mark_offset(mark)
      and written == header.mark_bytes(mark, end)
  }

  file.write_at(header.mark_offset(mark), header.mark_bytes(mark, end))
  file.sync()
}
