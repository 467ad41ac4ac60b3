// facets FOLDER COMMAND
//
// Exits with 1 if a request is refused, 2 for a wrong command line or a file that can't be used,
// and 3 if the store is damaged.
import cli
import io
import system
import ./changes { Addition }
import ./query { Query }
import ./report
import ./store

// Keeps building defects in FOLDER, and finds them with a count beside every filter choice.
data Options { folder: cli.File, command: Command }

type Command =
  | init                     // make an empty store
  | add(id: Text, Addition)  // add a defect
  | query(Query)             // show a page of defects and all the counts

Options is cli.Cli { folder as "FOLDER", command as "COMMAND" }

fn run(options: Options) {
  folder = options.folder.path()
  match options.command {
    :init => store.create(folder)
    :add(id, fields) => store.change(folder, register => [changes.add(register, id, fields)])
    :query(request) => io.write_stdout(report.answer_text(request.answer(store.open(folder).index)))
  }
}

fn main() -> u8 {
  options = cli.read<Options>("facets") catch e { return cli.report(e) }
  run(options) catch e {
    exit_code: u8 = match e {
      store.Problem(:damaged(_)) => 3
      io.Error(_) | store.Problem(:no_store) => 2
      else => 1
    }

    return io.report(exit_code, "facets: {system.unquoted_line("{e}")}")
  }

  0
}
