// facets FOLDER COMMAND
//
// Exits with 1 if a request is refused, 2 for a wrong command line or a file that can't be used,
// and 3 if the store is damaged.
import cli
import io
import json
import system
import ./changes { Addition, Amendment, Update }
import ./filters { Filters }
import ./query { Query }
import ./register { Edit }
import ./report
import ./session
import ./sheet
import ./store
import ./store_file { Turn, WrongFolder }

// Keeps building defects in FOLDER, and finds them with a count beside every filter choice.
data Options {
  folder: cli.File,
  json: Bool,  // have query and show print JSON
  command: Command,
}

type Command =
  | init                          // make an empty store
  | import(file: cli.FileOrDash)  // add or replace the defects in a CSV file, all or none
  | add(id: Text, Addition)       // add a defect
  | amend(id: Text, Amendment)    // change some of a defect's fields
  | update(Filters, Update)       // change every defect that matches, all or none
  | remove(ids: Ids)              // remove defects, all or none
  | show(id: Text)                // show one defect
  | compact                       // rewrite the store without what was removed or replaced
  | check                         // check that the stored lists agree with the defects
  | query(Query)                  // show a page of defects and all the counts
  | export(Filters)               // print every defect that matches, as CSV
  | session                       // answer a JSON query on each line of standard input

type Ids = List<Text> where it.size > 0

Options is cli.Cli { folder as "FOLDER", command as "COMMAND" }

fn import_sheet(folder: Path, contents: [u8]) {
  claim before io.write_stdout(_) { store.change returned _ }

  defects = sheet.read(contents)
  var replaced = 0
  store.change(folder, index => {
    replaced = defects.count(defect => index.register.get(defect.id) is not none)
    defects.map(defect => Edit.put(defect))
  })

  io.write_stdout("{defects.size - replaced} added, {replaced} replaced\n")
}

fn update(folder: Path, filters: Filters, request: Update) {
  claim before io.write_stdout(_) { store.change returned _ }

  var changed = 0
  store.change(folder, index => {
    edits = changes.update(index, filters, request)
    changed = edits.size
    edits
  })

  io.write_stdout("{request.expected} matched, {changed} changed\n")
}

fn run_query(folder: Path, request: Query, as_json: Bool) {
  answer = request.answer(store.open(folder).index)
  io.write_stdout(if as_json { "{json.encode(answer)}\n" } else { report.answer_text(answer) })
}

fn export_sheet(folder: Path, filters: Filters) {
  matches = filters.matches(store.open(folder).index)
  io.write_stdout(sheet.write(matches))
}

fn show(folder: Path, id: Str, as_json: Bool) {
  opened = store.open(folder)
  found = changes.find(opened.index.register, id)
  io.write_stdout(if as_json { "{json.encode(found)}\n" } else { report.defects_text([found]) })
}

fn check_store(folder: Path) {
  opened = store.open(folder)
  if opened.index.misfiled() is some(found) { fail store.Problem.misfiled(found) }
  io.write_stdout(
    "the lists agree with {opened.index.register.size().with_noun("defect", "defects")}\n"
  )
}

fn run(options: Options) {
  // No command reports an edit that the store didn't confirm, or has another way to write.
  claim if succeeds
      and options.command is :import(_) | :add(_, _) | :amend(_, _) | :update(_, _) | :remove(_) {
    store.change returned _
  }

  claim never uses files except [
    files.read,
    io.lock,
    io.Folder.open_to_edit,
    io.Folder.lock,
    store_file.create,
    Turn.replace,
    Turn.append,
  ]

  // Looking at a store never changes it.
  claim if options.command is :query(_) | :export(_) | :show(_) | :check | :session {
    store_file.create never called and Turn.replace never called and Turn.append never called
  }

  folder = options.folder.path()
  match options.command {
    :init => store.create(folder)
    :import(file) => import_sheet(folder, io.reader_or_stdin(file.path()).read_all())
    :add(id, fields) => store.change(folder, index => [changes.add(index.register, id, fields)])
    :amend(id, fields) => store.change(folder, index => [changes.amend(index.register, id, fields)])
    :update(filters, request) => update(folder, filters, request)
    :remove(ids) => store.change(folder, index => ids.map(id => changes.remove(index.register, id)))
    :show(id) => show(folder, id, options.json)
    :compact => store.compact(folder)
    :check => check_store(folder)
    :query(request) => run_query(folder, request, options.json)
    :export(filters) => export_sheet(folder, filters)
    :session => session.run(folder)
  }
}

fn main() -> u8 {
  // Any other way to print would exit with 101 if its output were lost. The library prints nothing
  // there but the help, and it's never asked to.
  claim never uses Console except [io.write_stdout, cli.read, cli.report]
  claim before cli.read<Options>(prints_help: prints) { not prints }
  claim before cli.report(stopped) { stopped.reason is not :help }

  {
    options = cli.read<Options>("facets", reject_repeats: true, prints_help: false) catch stopped {
      if stopped.reason is not :help { return cli.report(stopped) }
      io.write_stdout(stopped.help.map(line => "{line}\n").join(""))
      return 0
    }

    run(options)
  } catch e {
    exit_code: u8 = match e {
      store.Problem(_) => 3
      io.Error(io.Error { reason: :closed, .. }) => return 141  // As after `| head`.
      io.Error(_) | WrongFolder(:no_store) => 2
      else => 1
    }

    return io.report(exit_code, "facets: {system.unquoted_line("{e}")}")
  }

  0
}
