// What the tests in this folder share. They run the real main on a simulated machine, whose store
// is in the folder "site".
import io
import server/scenarios {
  CommandResult, becomes_true, check_all_or_nothing, main_host, run_command, start_command,
}
import /src/main { with_machine }
import /src/samples { headings }

pub const store_path = "site/defects.db"

// A sheet that adds one defect to the usual three, and replaces another.
pub const walk_csv = headings + """
  D4,Loose socket,Electrical,Open,Tan,A/L2/Hall
  D1,Hollow tiles,Tiling,Closed,Lim,A/L2/Bath
  """

// Runs a test's commands on a store that has the usual three defects in its log, beside walk.csv.
pub fn with_site(scene: fn()) {
  with_machine([("walk.csv", walk_csv)], () => {
    _ = output("init")
    _ = output(
      "add D1 --trade Tiling --status Open --contractor Lim --location A/L2/Bath --location A/L2/Hall --description 'Hollow tiles'"
    )
    _ = output("add D2 --trade Paint --status Open --location A/L10")
    _ = output("add D3 --trade Tiling --status Closed --contractor Tan --location B")
    scene()
  })
}

// Runs a test's commands on a new store, after importing a sheet that has to add `added` defects.
pub fn with_imported(sheet: Str, added: Size, scene: fn()) {
  with_machine([("defects.csv", sheet)], () => {
    expect output("init") == ""
    expect output("import defects.csv") == "{added} added, 0 replaced\n"
    scene()
  })
}

// Commands that each succeed on the usual three defects.
pub table Action | arguments: Str {
  query          | "site query"
  add            | "site add D4 --trade Paint --status Open --location A/L2/Bath"
  add_same_id    | "site add D4 --trade Doors --status Open --location C"
  close          | "site amend D1 --status Closed"
  move           | "site amend D1 --location B/L1"
  close_all      | "site update --status Open --set-status Closed --expect 2"
  assign         | "site update --contractor '' --set-contractor Ong --expect 1"
  remove         | "site remove D1 D3"
  compact        | "site compact"
  load           | "site import walk.csv"
}

// Runs a command on the store, and returns its output. It has to succeed.
pub fn output(arguments: Str) -> Text {
  outcome = run_command("site {arguments}")
  expect outcome.stderr == "" and outcome.exit_code == 0
  outcome.stdout
}

// Starts a session, and waits for it to answer a query that has no filters.
pub fn open_session() -> scenarios.HostProcess {
  process = start_command("site session")
  process.type_text("\{}\n")
  expect becomes_true(1s, () => process.stdout().ends_with("\n"))
  process
}

// Tries each fault at each of a command's file operations. It compares answers and not bytes, since
// each snapshot has a salt of its own.
pub fn check_whole_or_absent(command: Str) {
  check_all_or_nothing(command, reads: ["site query"], ignored_files: [store_path])
}

pub fn refusal(exit_code: u8, message: Str) -> CommandResult {
  CommandResult { exit_code, stderr: "facets: {message}\n" }
}

pub fn no_store() -> CommandResult {
  refusal(2, "there's no store in that folder (init makes one)")
}

pub fn damage_at(offset: Size) -> CommandResult {
  refusal(3, "the store is damaged at or after byte {offset}, so restore it from a backup")
}

pub fn stored_bytes() -> List<u8> {
  scenarios.read_file_bytes(store_path) else panic("there's a store")
}

pub fn write_store(contents: [u8]) { scenarios.write_file(store_path, contents) }

// Changes a letter of D1's description in the store's file.
pub fn damage_description() { write_store(stored_bytes().replace("Hollow", "Follow")) }

// Changes the disk as another program would, which takes no turn.
pub fn meddle(work: fn() fails io.Error) {
  main_host().run_function(() => work() catch e { panic("{e}") })
}
