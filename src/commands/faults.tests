// Commands that run at the same time, or meet a kill, a power cut or a failing disk.
import server/scenarios { check_concurrent, run_command }
import /src/header
import /src/main { with_machine }
import /src/samples { headings }
import ./site { Action, check_whole_or_absent, output, stored_bytes, with_site, write_store }

// The ways in which an edit comes to replace the whole file.
table Rewrite   | arguments: Str {
  large_import  | "site import many.csv"
  large_update  | "site update --status S --set-status Done --expect 500"
  full_log      | "site remove D1 D3"
  after_a_crash | "site remove D1 D3"
}

// It moves D1, and adds defects for the rest of its rows.
fn write_many_csv(rows: Size) {
  var text = "{headings}D1,,T,S,,C\n"
  for row in 1..rows { text.add("{row},,T,S,,C\n") }
  scenarios.write_file("many.csv", text)
}

fn Rewrite.prepare(self) {
  room = 1000 - 3  // The site's three defects are in the log.
  match self {
    :large_import => write_many_csv(room + 1)
    :large_update => {
      write_many_csv(500)  // The log has room for these once, but not twice.
      _ = output("import many.csv")
    }
    :full_log => {
      write_many_csv(room - 1)
      _ = output("import many.csv")
    }
    :after_a_crash => {
      unmarked = stored_bytes()[..header.size]
      _ = output("amend D2 --status Closed")
      write_store(unmarked + stored_bytes()[header.size..])
    }
  }
}

test "two commands at once act as if one ran after the other" (first: Action, second: Action)
    with scenarios {
  with_site(() => check_concurrent(first.arguments, second.arguments, reads: ["site query"]))
}

test "no edit comes between an update's counting and its change" with scenarios {
  other = each(Action.add, :close, :close_all, :remove)
  with_site(() => check_concurrent(Action.close_all.arguments, other.arguments, reads: [
    "site query",
  ]))
}

test "a new snapshot loses no edit that's made at the same time" with scenarios {
  rewrite = each(Rewrite.all)
  with_site(() => {
    rewrite.prepare()
    check_concurrent(rewrite.arguments, Action.add.arguments, reads: ["site query"])
  })
}

test "whatever fails, a store is made completely or not at all" with scenarios {
  with_machine(() => check_whole_or_absent("site init"))
}

test "whatever fails, a command happens completely or not at all" (action: Action) with scenarios {
  with_site(() => check_whole_or_absent(action.arguments))
}

test "each rewrite makes a new snapshot, and its edit outlasts a power cut" with scenarios {
  rewrite = each(Rewrite.all)
  with_site(() => {
    salt = stored_bytes().le64(8)
    rewrite.prepare()
    expect stored_bytes().le64(8) == salt
    expect run_command(rewrite.arguments).exit_code == 0
    scenarios.power_loss()
    expect stored_bytes().le64(8) != salt
    expect output("check") == match rewrite {
      :large_import => "the lists agree with 1,000 defects\n"
      :large_update => "the lists agree with 502 defects\n"
      :full_log => "the lists agree with 996 defects\n"
      :after_a_crash => "the lists agree with 1 defect\n"
    }
  })
}

test "whatever fails, an edit that makes a snapshot happens completely or not at all"
    with scenarios {
  rewrite = each(Rewrite.all)
  with_site(() => {
    rewrite.prepare()
    check_whole_or_absent(rewrite.arguments)
  })
}
