// The help and the exit codes. The tests of what each command does are in commands/.
import io
import server/scenarios { run_command, start_command }
import ./commands/site {
  damage_at, meddle, no_store, output, refusal, store_path, with_site, write_store,
}

// Runs a test's commands on a machine that has the program and these files, and no store yet.
pub fn with_machine(files: [(Str, [u8])] = [], scene: fn()) {
  scenarios.run(main, autostart: false, files: files, scene)
}

test "each refusal has its message and exit code, and changes nothing" with scenarios {
  with_site(() => {
    before = output("query")
    expect run_command("site add ' D1' --trade T --status S --location A")
      == refusal(1, "there's already a defect D1")
    expect run_command("site add D4 --trade T --status S")
      == refusal(1, "the location can't be blank")
    expect run_command("site query --trade ''") == refusal(1, "the trade can't be blank")
    expect run_command("site init") == refusal(1, "there's already a store in that folder")
    expect run_command("typo query") == no_store()
    expect run_command("site query --page 0").exit_code == 2
    expect output("query") == before

    write_store("something else")
    expect run_command("site query") == damage_at(0)
  })
}

test "a folder without the store's file has no store, for a reader or a writer" with scenarios {
  command = each("query", "session", "remove D1", "compact")
  with_site(() => {
    meddle(() => io.remove(store_path))
    for folder in ["site", "typo"] { expect run_command("{folder} {command}") == no_store() }
  })
}

test "the help says that a query's filters show defects, and that the others' match them"
    with scenarios {
  (command, verb) = each(("query", "show"), ("export", "match"), ("update", "match"))
  with_machine(() => {
    expect output("{command} --help").contains(" {verb} this trade (can be repeated)\n")
  })
}

test "the help is printed whole, with no store" with scenarios {
  with_machine(() => {
    expect output("--help").starts_with("usage: facets [options] FOLDER COMMAND\nKeeps building")
    expect output("add --help").ends_with("  --description TEXT\n  -h, --help\n")
  })
}

test "a reader that goes away ends the tool quietly with 141" with scenarios {
  command = each("query", "export", "--help")
  with_site(() => {
    process = start_command("site {command}")
    process.close_output()
    expect process.wait_for_exit(1m) == 141 and process.stderr() == ""
  })
}
