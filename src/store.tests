import io
import system { FakeDisk }
import ./samples { Step, survivors }
import ./store_file { WrongFolder }

with Fs, Disk, FileInfo, FileControl = FakeDisk.new()

const file = "site/defects.db"

fn put(id: Str) { change("site", _ => [:put(samples.at(id, ["A/L1"]))]) }

fn ids() -> List<Text> {
  open("site").index.register.into_defects().map(defect => defect.id)
}

type History = List<Step?> where it.size <= 4

// A none stands for a compaction.
fn create_with(changes: [Step?]) {
  create("site")
  for entry in changes {
    if entry is some(step) { change("site", _ => [step.change()]) } else { compact("site") }
  }
}

test "what's opened is what was saved" (changes: List<Step?>) {
  create_with(changes)
  index = open("site").index
  expect index.misfiled() is none
  expect index.register.into_defects()
    == survivors(changes.filter_map(entry => entry)).map(sample => sample.defect())
}

test "the log is folded into a snapshot when it would pass its limit" {
  create("site")
  change("site", _ => List.filled_by(max_logged_edits, n => Edit.put(samples.at("D{n}", ["A"]))))
  expect open("site").logged_edits == max_logged_edits

  put("last")
  expect open("site").logged_edits == 0 and ids().size == max_logged_edits + 1
}

// Puts these bytes in the file's place. Nothing may answer from them, or write over them.
fn expect_damaged(broken: [u8]) {
  Fs.files[file] = broken
  expect open("site") fails Problem.damaged(_)
  expect put("D9") fails Problem.damaged(_)
  expect compact("site") fails Problem.damaged(_)
  expect Fs.files[file] == broken
}

test "a change that's torn at any byte is dropped, and the next one is kept" {
  create("site")
  put("D1")
  earlier = copy Fs.files[file]
  put("D2")
  frame = copy Fs.files[file][earlier.size..]
  for size in 0..frame.size {
    Fs.files[file] = earlier + frame[..size]
    expect ids() == ["D1"]
    put("D3")
    expect ids() == ["D1", "D3"]
  }
}

test "a change whose mark is torn at any byte is kept, and so is the next one" (history: History) {
  create_with(history)
  earlier = copy Fs.files[file]
  put("last")
  expected = ids()
  whole = copy Fs.files[file]
  for at in 0..=header.size {
    for torn in [earlier[..at] + whole[at..header.size], whole[..at] + earlier[at..header.size]] {
      Fs.files[file] = torn + whole[header.size..]
      expect ids() == expected
      put("next")
      expect ids() == expected + ["next"]
    }
  }
}

type Fault = power_cut(seed: u8) | disk_error(drops_cache: Bool)
type DiskChanges = Int where 0 <= it <= 7

// An edit or a compaction, with a fault that comes after some of its changes to the disk.
data Mishap { is_compaction: Bool, is_long: Bool, fault: Fault, after: DiskChanges }

// Returns whether it confirmed an edit that adds this id.
fn Mishap.run(self, id: Str) -> Bool {
  match @fault {
    :power_cut(_) => Disk.power_loss_after = @after
    :disk_error(_) => Disk.failing_changes = [@after]
  }

  added = samples.at(id, [if @is_long { "A".repeat(5000) } else { "A" }])
  is_confirmed = {
    if @is_compaction { compact("site") } else { change("site", _ => [:put(added)]) }
    not @is_compaction
  } catch io.Error(_) {
    false
  }

  match @fault {
    :power_cut(seed) => Disk.restart(seed)
    :disk_error(drops_cache) => if drops_cache { Disk.drop_cache() }
  }

  Disk.power_loss_after = -1
  Disk.failing_changes = []
  is_confirmed
}

test "no run of faults loses a confirmed edit, or leaves the store looking damaged" (
  mishaps: List<Mishap>,
  last_seed: u8,
) {
  Disk.garbles_torn_writes = true
  create("site")
  var confirmed = List<Text>()
  for number, mishap in mishaps {
    if mishap.run("D{number}") { confirmed.push("D{number}") }
    expect ids().filter(id => confirmed.has(id)) == confirmed
  }

  put("last")
  expected = ids()
  Disk.restart(last_seed)
  expect ids() == expected and open("site").index.misfiled() is none
}

test "a power cut at any point of an edit leaves it whole or absent, and a confirmed one protected" {
  Disk.garbles_torn_writes = true
  create("site")
  put("D1")
  size = Fs.files[file].size
  fault = Fault.power_cut(u8(each(0..20)))
  if (Mishap { is_compaction: false, is_long: true, fault, after: each(0..=7) }).run("D2") {
    expect ids() == ["D1", "D2"]
    expect_damaged(Fs.files[file][..size])
  } else {
    expect ids() == ["D1"] or ids() == ["D1", "D2"]
  }
}

test "a small edit writes just its frame and one mark" (history: History) {
  create_with(history)
  opened = open("site")
  earlier = copy Fs.files[file]
  put("last")
  later = copy Fs.files[file]
  latest = open("site")
  expect latest.logged_edits == opened.logged_edits + 1
  for at, byte in earlier { expect later[at] == byte or is_in_newer_mark(latest, at) }
}

// Whether a byte is in the mark that the last change wrote.
fn is_in_newer_mark(store: Store, at: Size) -> Bool {
  offset = header.mark_offset(1 - (store.spare_mark else panic("the last change finished")))
  offset <= at < offset + frames.prefix_size + 8
}

test "damage to any byte outside the newer mark is reported, and isn't written over" {
  flipped: u8 = each(3, 4)  // The first turns the magic into an older file's.
  create("site")
  put("D1")
  compact("site")
  put("D2")
  put("D3")
  latest = open("site")
  whole = copy Fs.files[file]
  for at in 0..whole.size {
    if is_in_newer_mark(latest, at) { continue }
    var broken = copy whole
    broken[at] ^= flipped
    expect_damaged(broken)
  }
}

test "damage to the newer mark, or bytes after the log, loses nothing" {
  create("site")
  put("D1")
  latest = open("site")
  whole = copy Fs.files[file]
  for at in 0..=whole.size {
    if at < whole.size and not is_in_newer_mark(latest, at) { continue }
    var broken = copy whole
    if at < whole.size { broken[at] ^= 4 } else { broken.push(4) }
    Fs.files[file] = broken
    expect ids() == ["D1"]
    put("D2")
    expect ids() == ["D1", "D2"]
  }
}

test "losing any length from the end of the confirmed edits is reported" (
  history: History,
  filler: u8?,
) {
  create_with(history)
  opened = open("site")
  put("last")
  latest = open("site")
  whole = copy Fs.files[file]
  for size in 0..latest.end.offset {
    var broken = copy whole[..size]
    if filler is some(byte) { broken.grow_to(whole.size, byte) }
    if broken.starts_with(whole[..latest.end.offset]) { continue }
    expect_damaged(broken)

    // One session has read the last edit, and the other hasn't yet.
    var ahead = copy latest, behind = copy opened
    expect ahead.refresh("site") fails Problem.damaged(_)
    expect behind.refresh("site") fails Problem.damaged(_)
  }
}

test "the loss of the last edit is reported, whatever else was overwritten" (
  history: History,
  filler: List<u8>,
) {
  create_with(history)
  opened = open("site")
  put("last")
  cut = copy Fs.files[file][..opened.end.offset]
  for at in 0..cut.size {
    var broken = copy cut, held = copy opened
    for done, byte in filler.first_items(cut.size - at) { broken[at + done] = byte }
    expect_damaged(broken)
    expect held.refresh("site") fails Problem.damaged(_)
  }
}

// Makes a store with one defect in its snapshot, and returns where its log starts.
fn create_with_snapshot() -> Size {
  create("site")
  put("D1")
  compact("site")
  open("site").end.offset
}

test "an open store reports damage to the header or the log, and no other changes its answers" {
  log_offset = create_with_snapshot()
  put("D2")
  opened = open("site")
  put("D3")  // The log has an edit that it has replayed, and one that it hasn't.
  latest = open("site")
  whole = copy Fs.files[file]
  for at in 0..whole.size {
    var broken = copy whole, held = copy opened
    broken[at] ^= 4
    Fs.files[file] = broken
    if (at < header.size and not is_in_newer_mark(latest, at)) or at >= log_offset {
      expect held.refresh("site") fails Problem.damaged(_)
    } else {
      held.refresh("site")
      expect held.index == latest.index
    }
  }
}

test "an open store checks every byte of a new snapshot" {
  _ = create_with_snapshot()
  var held = open("site")
  compact("site")
  whole = copy Fs.files[file]
  for at in 0..whole.size {
    var broken = copy whole
    broken[at] ^= 4
    Fs.files[file] = broken
    expect held.refresh("site") fails Problem.damaged(_)
  }
}

test "a file that's cut short inside its snapshot is damaged" {
  log_offset = create_with_snapshot()
  whole = copy Fs.files[file]
  for size in 0..log_offset {
    Fs.files[file] = whole[..size]
    expect open("site") fails Problem.damaged(_)
  }
}

test "contents that make no sense are damage, even with good checksums" {
  log_offset = create_with_snapshot()
  unfit = bytes.encode(Snapshot { defects: [], facets: [] })
  offset = each(header.size, log_offset)
  payload = each(unfit, [0xff])
  forged = frames.frame(Place { salt: open("site").end.salt, offset }, payload)
  Fs.files[file] = Fs.files[file][..offset] + forged
  expect open("site") fails Problem.damaged(offset)
}

// No file can put a removed defect on a list, so no command can show this message.
test "a removed defect that's still listed has its own message" {
  expect "{Problem.misfiled(:removed)}"
    == "the lists still have a removed defect (compact rebuilds them)"
}

test "a store is made once, and only on request" {
  expect open("site") fails WrongFolder.no_store
  expect put("D1") fails WrongFolder.no_store
  create("site")
  expect create("site") fails WrongFolder.already_a_store
}

test "an open store catches up with changes, a new snapshot and a restored backup" {
  create("site")
  var held = open("site")
  put("D1")
  backup = copy Fs.files[file]
  put("D2")
  held.refresh("site")
  expect held.index == open("site").index and held.index.register.size() == 2

  Fs.files[file] = backup
  put("D3")  // The file is now as long as it was, and has the same salt.
  held.refresh("site")
  expect held.index == open("site").index and held.index.register.get("D2") is none

  compact("site")
  put("D4")
  held.refresh("site")
  held.refresh("site")
  expect held.index == open("site").index and held.logged_edits == 1
}
