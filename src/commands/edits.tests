// add, amend, update and remove.
import system
import server/scenarios { CommandResult, run_command }
import /src/main { with_machine }
import /src/samples { headings }
import ./fixtures
import ./site { output, refusal, stored_bytes, walk_csv, with_site, write_store }

test "an amendment changes only the fields that it gives" with scenarios {
  with_site(() => {
    _ = output("amend D1 --status Closed")
    expect output("show D1")
      .ends_with("D1  Tiling  Closed  Lim         A/L2/Bath; A/L2/Hall  Hollow tiles\n")
    _ = output("amend D1 --trade Paint --contractor '' --location B/L1 --description Peeling")
    expect output("show D1").ends_with("D1  Paint  Closed  -           B/L1       Peeling\n")
    expect output("query --status Closed").contains("location\n  [ ] B (2)\n    [ ] L1 (1)\n")
    expect run_command("site amend D9 --status Open") == refusal(1, "there's no defect D9")
  })
}

test "an edit with several faults is refused for the first, in the order of the fields"
    with scenarios {
  command = each("add D4", "amend D1")
  (options, reason) = each(
    ("--trade '' --status '' --contractor 'a\tb'", "the trade can't be blank"),
    ("--trade T --status '' --contractor 'a\tb'", "the status can't be blank"),
    ("--trade T --status S --contractor 'a\tb'", "the contractor can't have a control character"),
    ("--trade T --status S", "the location can't have a blank part between slashes"),
  )
  with_site(() => {
    expect run_command("site {command} --location A//B {options}") == refusal(1, reason)
  })
}

test "an edit that gives a field two values is refused, and doesn't drop one" with scenarios {
  command = each("add D4 --trade Paint --status Open --location A", "amend D1")
  option = each("--trade", "--status", "--contractor", "--description")
  with_site(() => {
    before = output("query")
    expect run_command("site {command} {option} One {option} Two")
      == refusal(2, "{option} was given twice (see --help)")
    expect output("query") == before
  })
}

test "a description that isn't UTF-8 is refused, and changes nothing" with scenarios {
  command = each("add D4 --trade Paint --status Open --location A", "amend D1")
  with_site(() => {
    before = stored_bytes()
    typed = system.decode_file_name(concat(["caf", [0xe9]]))
    expect run_command("site {command} --description {typed}")
      == refusal(1, "the description isn't UTF-8")
    expect stored_bytes() == before
  })
}

test "a description keeps a private-use character that was really typed" with scenarios {
  with_site(() => {
    _ = output("amend D1 --description {system.decode_file_name("\u{10fe80}")}")
    expect output("show D1 --json").contains(`"description":"` + "\u{10fe80}" + `"`)
  })
}

test "a location that's absurdly deep is refused, wherever it's given" with scenarios {
  with_site(() => {
    before = output("query")
    path = "a/".repeat(2000) + "a"
    reason = "the location can't be more than 32 levels deep"
    expect run_command("site import -", input: walk_csv + "\nD5,,Paint,Open,,{path}")
      == refusal(1, "nothing was imported: line 4: {reason}")
    for command in ["add D5 --trade Paint --status Open", "amend D1", "query"] {
      expect run_command("site {command} --location {path}") == refusal(1, reason)
    }

    expect run_command("site query --inside {path}") == refusal(1, reason)
    expect output("query") == before
  })
}

test "a Chinese semicolon is refused in a new location, and nowhere else" with scenarios {
  reason = "the location can't have a Chinese semicolon (only ; separates an import's locations)"
  with_machine(() => {
    expect output("init") == ""
    empty = stored_bytes()
    joined = "{headings}D1,Hollow tiles,Tiling,Open,Lim,Blk 1/L2/Hall\n"
      + "D2,Leaking stack,Plumbing,Open,Tan,Blk 1/L2/Hall；Blk 2/L3/Hall\n"
    expect run_command("site import -", input: joined)
      == refusal(1, "nothing was imported: line 3: {reason}")
    expect stored_bytes() == empty

    rows = "{headings}D1,漏水；Hollow tiles,Tiling,Open,Lim；Tan,\"Blk 1/Hall, east;Blk 2\"\n"
      + "id,description,trade,status,contractor,Blk 2\n"
    expect run_command("site import -", input: rows)
      == CommandResult { stdout: "2 added, 0 replaced\n" }

    before = stored_bytes()
    for command in ["amend D1", "add D2 --trade Paint --location A"] {
      expect run_command("site {command} --status Closed --location 'Blk 1；Blk 2'")
        == refusal(1, reason)
    }

    expect stored_bytes() == before
    expect output("query --location 'Blk 1；Blk 2' --inside 'Blk 1；Blk 2' --json --plan pass")
      == [
        `{"total":0,"page":1,"pages":0,"defects":[],"counts":[{"category":"trade","choices":[]},`,
        `{"category":"status","choices":[]},{"category":"contractor","choices":[]},`,
        `{"category":"location","choices":[{"value":"Blk 1；Blk 2","count":0,"is_selected":true}]}],`,
        `"plan":"pass"}`,
        "\n",
      ].join("")
    expect output("export --location 'Blk 2'") == rows
  })
}

test "an update changes each match once, as judged before the change" with scenarios {
  with_site(() => {
    expect output("update --status Open --location A --set-status Closed --expect 2")
      == "2 matched, 2 changed\n"
    expect output("update --set-trade ' Paint ' --set-contractor '' --expect 3")
      == "3 matched, 2 changed\n"
    expect output("export").lines()[1..] == [
      "D1,Hollow tiles,Paint,Closed,,A/L2/Bath;A/L2/Hall",
      "D2,,Paint,Closed,,A/L10",
      "D3,,Paint,Closed,,B",
    ]
    expect output("show D1 --json").contains(`"contractor":null`)
  })
}

test "an update that's refused or changes nothing leaves the store's bytes as they are"
    with scenarios {
  (options, outcome) = each(
    (
      "--location A/L2/Bath --set-trade Tiling --expect 1",
      CommandResult { stdout: "1 matched, 0 changed\n" },
    ),
    (
      "--trade Doors --set-status Done --expect 0",
      CommandResult { stdout: "0 matched, 0 changed\n" },
    ),
    (
      "--trade Tiling --set-status Done --expect 0",
      refusal(1, "nothing was updated: 2 matched, not the 0 expected"),
    ),
    (
      "--trade Tiling --set-status Done --expect 3",
      refusal(1, "nothing was updated: 2 matched, not the 3 expected"),
    ),
    ("--trade Doors --set-trade '' --expect 0", refusal(1, "the trade can't be blank")),
    ("--trade Doors --set-status ' ' --expect 0", refusal(1, "the status can't be blank")),
    (
      "--trade Doors --set-contractor 'a\tb' --expect 0",
      refusal(1, "the contractor can't have a control character"),
    ),
    ("--status '' --set-status Done --expect 0", refusal(1, "the status can't be blank")),
    ("--set-status Done", refusal(2, "--expect is needed (see --help)")),
    ("--set-status Done --expect -1", refusal(2, "--expect: has to be at least 0 (see --help)")),
    (
      "--expect 3",
      refusal(2, "--set-trade, --set-status or --set-contractor is needed (see --help)"),
    ),
    (
      "--set-status A --set-status B --expect 3",
      refusal(2, "--set-status was given twice (see --help)"),
    ),
  )
  with_site(() => {
    for before in [stored_bytes(), copy fixtures.before_marks, copy fixtures.torn_before_marks] {
      write_store(before)
      expect run_command("site update {options}") == outcome
      expect stored_bytes() == before
    }
  })
}

test "defects are removed all or none, and compacting erases them" with scenarios {
  with_site(() => {
    expect run_command("site remove D1 D9") == refusal(1, "there's no defect D9")
    expect output("check") == "the lists agree with 3 defects\n"
    _ = output("remove D1 D2 D1")
    expect output("check") == "the lists agree with 1 defect\n"

    before = output("query")
    _ = output("compact")
    expect output("query") == before
    expect not stored_bytes().contains("Hollow")
  })
}
