// Commands whose folder or file is switched for another while they run.
import file_changes
import file_details
import io
import sim
import server/scenarios { becomes_true, run_command }
import ./site {
  Action, meddle, open_session, output, store_path, stored_bytes, with_site, write_store,
}

const writers = [Action.add, :close, :close_all, :remove, :compact, :load]

// The files of the stores a and b.
type Pair = [List<u8>?; 2]

// How b's file compares with a's.
type Length = shorter | same | longer

fn two_stores(length: Length) -> Pair {
  earlier = stored_bytes()
  _ = output("amend D3 --description Loose")
  a = stored_bytes()
  write_store(earlier)
  match length {
    :shorter => {}
    :same => _ = output("amend D3 --description Stain")
    :longer => for command in ["compact", "amend D3 --description {"x".repeat(500)}"] {
      _ = output(command)
    }
  }

  [a, stored_bytes()]
}

// Makes the folders a and b afresh, with the link "site" to a.
fn lay_out(files: Pair) {
  meddle(() => {
    io.remove_tree("site")
    io.remove_tree("old")
    for at, name in ["a", "b"] {
      io.remove_tree("./{name}")
      io.make_folders("./{name}")
      if files[at] is some(contents) { io.save("./{name}/defects.db", contents) }
    }

    file_details.make_symlink("a", "site")
  })
}

fn file_of(folder: Str) -> List<u8>? { scenarios.read_file_bytes("{folder}/defects.db") }

// What has become of a store's file. One that's changed has to be sound.
type Fate = kept | changed(export: Text)

fn fate(folder: Str, before: List<u8>?) -> Fate {
  if file_of(folder) == before { return :kept }
  expect run_command("{folder} check").stderr == ""
  :changed(run_command("{folder} export").stdout)
}

// Runs a command, and `work` just before one of its file operations. Returns its exit code, or none
// if it doesn't make that many.
fn interrupt(command: Str, operation: Int, work: concurrent fn() fails io.Error) -> Int? {
  (outcome, some(_)) = sim.pause_at_file_operation(
    operation,
    1m,
    () => run_command(command),
    _ => meddle(work),
  ) else return none
  outcome.exit_code
}

// The ways to make "site" lead to b's folder, and where each leaves the two.
table Switch | a: Str | b: Str {
  relink     | "a"    | "b"
  rename     | "old"  | "a"
}

fn Switch.run(self) {
  match self {
    :relink => {
      file_details.make_symlink("b", "next")
      io.rename("next", "site")
    }
    :rename => {
      io.rename("a", "old")
      io.rename("b", "a")
    }
  }
}

// The command has to do just what it would to one of the stores, or exit with 2 and do nothing.
fn Switch.check(self, command: Str, files: Pair) {
  var allowed: List<(Int, Fate, Fate)> = [(2, :kept, :kept)]
  for folder in ["a", "b"] {
    lay_out(files)
    exit_code = run_command(command.replace("site", folder)).exit_code
    allowed.push((exit_code, fate("a", files[0]), fate("b", files[1])))
  }

  for operation in 1..Int.max_value() {
    lay_out(files)
    exit_code = interrupt(command, operation, () => @run()) else break
    expect allowed.has((exit_code, fate(@a, files[0]), fate(@b, files[1])))
  }
}

// The ways to put b's file in the place of a's, as mv and cp do.
type Replacement = move | overwrite

fn Replacement.run(self) {
  match self {
    :move => io.rename("b/defects.db", "a/defects.db")
    :overwrite => file_changes.create("a/defects.db").add(io.read("b/defects.db"))
  }
}

// Counts the file operations before which b's file can be put in place and not be kept, apart from
// the first ones, after which it's the store that the command reads. It's sound after them all.
fn Replacement.unguarded_instants(self, command: Str, files: Pair) -> Int {
  lay_out(files)
  as_read = (run_command(command.replace("site", "b")).exit_code, fate("b", files[1]))
  var count = 0
  for operation in 1..Int.max_value() {
    lay_out(files)
    exit_code = interrupt(command, operation, () => @run()) else break
    outcome = (exit_code, fate("a", files[1]))
    if outcome == as_read { continue }
    expect exit_code is 0 | 2
    count += Int(outcome.1 is :changed(_))
  }

  count
}

test "whenever its folder is switched, a writer changes only the store that it read"
    with scenarios {
  switch = each(Switch.all)
  writer = each(writers)
  with_site(() => switch.check(writer.arguments, two_stores(:longer)))
}

test "whenever its folder is switched, init writes over no store" with scenarios {
  switch = each(Switch.all)
  with_site(() => switch.check("site init", [none, stored_bytes()]))
}

test "an open session follows its path to another store" with scenarios {
  switch = each(Switch.all)
  with_site(() => {
    lay_out(two_stores(:longer))
    process = open_session()
    expected = process.stdout() + run_command("b query --json").stdout
    meddle(() => switch.run())
    process.type_text("\{}\n")
    expect becomes_true(1s, () => process.stdout() == expected)
  })
}

test "a store's file can be a link within its folder, and stays one" with scenarios {
  with_site(() => {
    meddle(() => {
      io.make_folders("site/data")
      io.rename(store_path, "site/data/defects.db")
      file_details.make_symlink("data/defects.db", store_path)
    })

    for command in ["remove D1", "compact", "remove D2"] { _ = output(command) }
    expect run_command("site/data check").stdout == "the lists agree with 1 defect\n"
  })
}

test "a file that's put in the store's place is kept until a writer's last instant, and is sound"
    with scenarios {
  replacement = each(Replacement.all)
  writer = each(writers)
  length = each(Length.all)
  with_site(() => {
    count = replacement.unguarded_instants(writer.arguments, two_stores(length))
    expect count == match (writer, replacement, length) {
      (:compact, _, _) => 3        // They're the operations that make up the library's rename.
      (_, :overwrite, :same) => 1  // The frame fits b's file, as if that had been read.
      (_, :overwrite, _) => 2      // They're just before the frame and the mark.
      (_, :move, _) => 0
    }
  })
}

test "a file that's put in the folder at any point of init is kept" with scenarios {
  replacement = each(Replacement.all)
  with_site(() => {
    expect replacement.unguarded_instants("site init", [none, stored_bytes()]) == 0
  })
}
