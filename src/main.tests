// These tests run the real main on a simulated machine.
import io
import system
import server/scenarios { CommandResult, becomes_true, run_command, start_command }
import ./samples { headings }
import ./commands/fixtures
import ./commands/site {
  damage_at, damage_description, meddle, no_store, open_session, output, refusal, store_path,
  stored_bytes, walk_csv, with_imported, with_site, write_store,
}

// Runs a test's commands on a machine that has the program and these files, and no store yet.
pub fn with_machine(files: [(Str, [u8])] = [], scene: fn()) {
  scenarios.run(main, autostart: false, files: files, scene)
}

test "a query shows a page, and each choice's count under the other filters" with scenarios {
  with_site(() => {
    expect output("query --trade Tiling --trade Glazing --status Open") == """
      1 defect, page 1 of 1
      ID  TRADE   STATUS  CONTRACTOR  LOCATIONS             DESCRIPTION
      D1  Tiling  Open    Lim         A/L2/Bath; A/L2/Hall  Hollow tiles

      trade
        [x] Glazing (0)
        [ ] Paint (1)
        [x] Tiling (1)

      status
        [ ] Closed (1)
        [x] Open (1)

      contractor
        [ ] Lim (1)

      location
        [ ] A (1)
          [ ] L2 (1)
            [ ] Bath (1)
            [ ] Hall (1)

      """
  })
}

test "a later page and the choices keep their order after a removal and a compaction"
    with scenarios {
  rows = headings + """
    D10,Hollow tiles,Tiling,Open,Lim,Blk 10/L2
    D2,"Dripping tap
      under the sink",plumbing,Open,,Blk 2/L10/Bath;Blk 2/L10/Yard
    D3,Cracked pane,Glazing,Closed,Ong,Blk 3
    D4,Slow drain,Plumbing,Closed,Ravi s/o Muthu,Blk 2/L2
    D1,Door sticks,doors,Open,Lim,Blk 2/L10/Bath

    """
  with_machine(() => {
    expect run_command("site query") == no_store()
    expect output("init") == ""
    expect run_command("site import -", input: rows)
      == CommandResult { stdout: "5 added, 0 replaced\n" }
    expect run_command("site remove D2 D9") == refusal(1, "there's no defect D9")
    expect output("remove D3") == ""
    expect output("compact") == ""
    expect output("show D2") == """
      ID  TRADE     STATUS  CONTRACTOR  LOCATIONS                       DESCRIPTION
      D2  plumbing  Open    -           Blk 2/L10/Bath; Blk 2/L10/Yard  Dripping tap under the sink

      """
    expect output("query --page 2 --page-size 2") == """
      4 defects, page 2 of 2
      ID  TRADE     STATUS  CONTRACTOR      LOCATIONS       DESCRIPTION
      D4  Plumbing  Closed  Ravi s/o Muthu  Blk 2/L2        Slow drain
      D1  doors     Open    Lim             Blk 2/L10/Bath  Door sticks

      trade
        [ ] doors (1)
        [ ] Plumbing (1)
        [ ] plumbing (1)
        [ ] Tiling (1)

      status
        [ ] Closed (1)
        [ ] Open (3)

      contractor
        [ ] (no contractor) (1)
        [ ] Lim (2)
        [ ] Ravi s/o Muthu (1)

      location
        [ ] Blk 2 (3)
          [ ] L2 (1)
          [ ] L10 (2)
            [ ] Bath (2)
            [ ] Yard (1)
        [ ] Blk 10 (1)
          [ ] L2 (1)

      """
  })
}

test "no contractor is counted under the other filters, so the contractors add up" with scenarios {
  rows = headings + """
    D1,Hollow tiles,Tiling,Open,Lim,Blk 1/L2/Bath;Blk 1/L2/Hall
    D2,Dripping tap,Plumbing,Open,Tan,Blk 1/L2/Bath
    D3,Slow drain,plumbing,Open,Tan,Blk 1/L3
    D4,Cracked pane,Glazing,Closed,,Blk 2
    """
  with_imported(rows, added: 4, () => {
    _ = output("add D5 --trade Tiling --status Open --location 'Blk 2' --description 'Café 漏水'")
    answer = output("query --trade Plumbing --trade Tiling --status Open")
    expect answer.starts_with("3 defects,")
    expect answer.contains(
      "contractor\n  [ ] (no contractor) (1)\n  [ ] Lim (1)\n  [ ] Tan (1)\n\n"
    )
  })
}

test "having no contractor is the first choice, apart from names that look like it" with scenarios {
  plan = each("lists", "pass")
  with_site(() => {
    _ = output("amend D1 --contractor '(no contractor)'")
    _ = output("amend D3 --contractor -")
    unassigned = output("query --contractor '  ' --plan {plan}")
    expect unassigned.starts_with("1 defect,") and unassigned.contains("\nD2 ")
    expect unassigned.contains(
      "contractor\n  [x] (no contractor) (1)\n  [ ] (no contractor) (1)\n  [ ] - (1)\n\n"
    )

    named = output("query --contractor '(no contractor)' --plan {plan}")
    expect named.starts_with("1 defect,") and named.contains("\nD1 ")
    expect output("query --contractor '' --contractor - --plan {plan}").starts_with("2 defects,")
    expect output("query --contractor '' --status Closed --plan {plan}")
      .contains("contractor\n  [x] (no contractor) (0)\n  [ ] - (1)\n\n")
  })
}

test "each refusal has its message and exit code, and changes nothing" with scenarios {
  with_site(() => {
    before = output("query")
    expect run_command("site add ' D1' --trade T --status S --location A")
      == refusal(1, "there's already a defect D1")
    expect run_command("site add D4 --trade T --status S")
      == refusal(1, "the location can't be blank")
    expect run_command("site query --trade ''") == refusal(1, "the trade can't be blank")
    expect run_command("site init") == refusal(1, "there's already a store in that folder")
    expect run_command("typo query") == no_store()
    expect run_command("site query --page 0").exit_code == 2
    expect output("query") == before

    write_store("something else")
    expect run_command("site query") == damage_at(0)
  })
}

test "a folder without the store's file has no store, for a reader or a writer" with scenarios {
  command = each("query", "session", "remove D1", "compact")
  with_site(() => {
    meddle(() => io.remove(store_path))
    for folder in ["site", "typo"] { expect run_command("{folder} {command}") == no_store() }
  })
}

test "an amendment changes only the fields that it gives" with scenarios {
  with_site(() => {
    _ = output("amend D1 --status Closed")
    expect output("show D1")
      .ends_with("D1  Tiling  Closed  Lim         A/L2/Bath; A/L2/Hall  Hollow tiles\n")
    _ = output("amend D1 --trade Paint --contractor '' --location B/L1 --description Peeling")
    expect output("show D1").ends_with("D1  Paint  Closed  -           B/L1       Peeling\n")
    expect output("query --status Closed").contains("location\n  [ ] B (2)\n    [ ] L1 (1)\n")
    expect run_command("site amend D9 --status Open") == refusal(1, "there's no defect D9")
  })
}

test "an edit with several faults is refused for the first, in the order of the fields"
    with scenarios {
  command = each("add D4", "amend D1")
  (options, reason) = each(
    ("--trade '' --status '' --contractor 'a\tb'", "the trade can't be blank"),
    ("--trade T --status '' --contractor 'a\tb'", "the status can't be blank"),
    ("--trade T --status S --contractor 'a\tb'", "the contractor can't have a control character"),
    ("--trade T --status S", "the location can't have a blank part between slashes"),
  )
  with_site(() => {
    expect run_command("site {command} --location A//B {options}") == refusal(1, reason)
  })
}

test "an edit that gives a field two values is refused, and doesn't drop one" with scenarios {
  command = each("add D4 --trade Paint --status Open --location A", "amend D1")
  option = each("--trade", "--status", "--contractor", "--description")
  with_site(() => {
    before = output("query")
    expect run_command("site {command} {option} One {option} Two")
      == refusal(2, "{option} was given twice (see --help)")
    expect output("query") == before
  })
}

test "defects are removed all or none, and compacting erases them" with scenarios {
  with_site(() => {
    expect run_command("site remove D1 D9") == refusal(1, "there's no defect D9")
    expect output("check") == "the lists agree with 3 defects\n"
    _ = output("remove D1 D2 D1")
    expect output("check") == "the lists agree with 1 defect\n"

    before = output("query")
    _ = output("compact")
    expect output("query") == before
    expect not stored_bytes().contains("Hollow")
  })
}

test "an import adds and replaces defects, or does nothing if a row is wrong" with scenarios {
  with_site(() => {
    before = output("query")
    expect run_command("site import -", input: walk_csv + "\nD5,,Paint,Open,,A//Hall") == refusal(
      1,
      "nothing was imported: line 4: the location can't have a blank part between slashes",
    )
    expect run_command("site import lost.csv") == refusal(2, `"lost.csv": no such file or folder`)
    expect output("query") == before

    expect output("import walk.csv") == "1 added, 1 replaced\n"
    expect output("query --location A/L2").contains("[ ] Closed (1)\n  [ ] Open (1)\n")
  })
}

test "two exports that are joined are refused at the second row of headings" with scenarios {
  first = "D1,Hollow tiles,Tiling,Open,Lim,Blk 1/L2/Hall\n"
  (joined, line) = each(
    ("{headings}{first}{headings}D2,Dripping tap,Plumbing,Open,Tan,Blk 2\n", 3),
    (
      "\u{feff}{headings}{first}\n\u{feff}ID,Description, Status ,TRADE,Contractor,Locations\r\n"
        + "D2,Dripping tap,Open,Plumbing,Tan,Blk 2\r\n",
      4,
    ),
  )
  with_site(() => {
    before = stored_bytes()
    scenarios.write_file("joined.csv", joined)
    for file in ["-", "joined.csv"] {
      expect run_command("site import {file}", input: joined)
        == refusal(1, "nothing was imported: line {line}: the headings are repeated")
    }

    expect stored_bytes() == before
  })
}

test "an import with no rows leaves the store's bytes as they are" with scenarios {
  with_site(() => {
    for before in [stored_bytes(), copy fixtures.before_marks, copy fixtures.torn_before_marks] {
      write_store(before)
      expect run_command("site import -", input: headings.trim())
        == CommandResult { stdout: "0 added, 0 replaced\n" }
      expect stored_bytes() == before
    }

    damage_description()
    expect run_command("site import -", input: headings.trim()) == damage_at(8)
  })
}

test "an export has each match once, in order, and always has the headings" with scenarios {
  with_site(() => {
    before = stored_bytes()
    expect output("export --location A/L2/Bath --location A") == headings + """
      D1,Hollow tiles,Tiling,Open,Lim,A/L2/Bath;A/L2/Hall
      D2,,Paint,Open,,A/L10

      """
    expect output("export --contractor '' --status Closed") == headings
    expect stored_bytes() == before
  })
}

test "an export refuses a bad name, and a query's other options" with scenarios {
  with_site(() => {
    expect run_command("site export --trade ' '") == refusal(1, "the trade can't be blank")
    for option in ["--page 1", "--page-size 1", "--depth 1", "--plan pass"] {
      expect run_command("site export {option}") is CommandResult { exit_code: 2, stdout: "", .. }
    }
  })
}

test "an update changes each match once, as judged before the change" with scenarios {
  with_site(() => {
    expect output("update --status Open --location A --set-status Closed --expect 2")
      == "2 matched, 2 changed\n"
    expect output("update --set-trade ' Paint ' --set-contractor '' --expect 3")
      == "3 matched, 2 changed\n"
    expect output("export").lines()[1..] == [
      "D1,Hollow tiles,Paint,Closed,,A/L2/Bath;A/L2/Hall",
      "D2,,Paint,Closed,,A/L10",
      "D3,,Paint,Closed,,B",
    ]
    expect output("show D1 --json").contains(`"contractor":null`)
  })
}

test "an update that's refused or changes nothing leaves the store's bytes as they are"
    with scenarios {
  (options, outcome) = each(
    (
      "--location A/L2/Bath --set-trade Tiling --expect 1",
      CommandResult { stdout: "1 matched, 0 changed\n" },
    ),
    (
      "--trade Doors --set-status Done --expect 0",
      CommandResult { stdout: "0 matched, 0 changed\n" },
    ),
    (
      "--trade Tiling --set-status Done --expect 0",
      refusal(1, "nothing was updated: 2 matched, not the 0 expected"),
    ),
    (
      "--trade Tiling --set-status Done --expect 3",
      refusal(1, "nothing was updated: 2 matched, not the 3 expected"),
    ),
    ("--trade Doors --set-trade '' --expect 0", refusal(1, "the trade can't be blank")),
    ("--trade Doors --set-status ' ' --expect 0", refusal(1, "the status can't be blank")),
    (
      "--trade Doors --set-contractor 'a\tb' --expect 0",
      refusal(1, "the contractor can't have a control character"),
    ),
    ("--status '' --set-status Done --expect 0", refusal(1, "the status can't be blank")),
    ("--set-status Done", refusal(2, "--expect is needed (see --help)")),
    ("--set-status Done --expect -1", refusal(2, "--expect: has to be at least 0 (see --help)")),
    (
      "--expect 3",
      refusal(2, "--set-trade, --set-status or --set-contractor is needed (see --help)"),
    ),
    (
      "--set-status A --set-status B --expect 3",
      refusal(2, "--set-status was given twice (see --help)"),
    ),
  )
  with_site(() => {
    for before in [stored_bytes(), copy fixtures.before_marks, copy fixtures.torn_before_marks] {
      write_store(before)
      expect run_command("site update {options}") == outcome
      expect stored_bytes() == before
    }
  })
}

const estate_csv = headings + """
  D1,"Hollow tiles, two rooms",Tiling,Open,,Blk 1/L2/Bath; Blk 1/L2/Hall
  D2,Dripping tap,Plumbing,Open,-,Blk 1/L2/Bath
  D3,"Chipped 12"" tile
  by the door",Tiling,In progress,Lim,Blk 1/L2/Hall
  D4,Stained grout,Tiling,Open,,Blk 1/L3;Blk 1/L2
  D5,Cracked pane,Glazing,Open,,Blk 2
  D6,Loose skirting,Tiling,Closed,Tan,Blk 1/L2

  """

test "a coordinator finds unassigned work, hands it out and exports the list" with scenarios {
  with_imported(estate_csv, added: 6, () => {
    expect run_command("site update --trade Tiling --set-status Closed")
      == refusal(2, "--expect is needed (see --help)")

    hand_out = "update --contractor '' --contractor Lim --location 'Blk 1/L2' "
      + "--set-contractor ' Lim ' --set-status 'In progress'"
    expect run_command("site {hand_out} --expect 4")
      == refusal(1, "nothing was updated: 3 matched, not the 4 expected")
    expect output("query --contractor '' --status Open --depth 1") == """
      3 defects, page 1 of 1
      ID  TRADE    STATUS  CONTRACTOR  LOCATIONS                     DESCRIPTION
      D1  Tiling   Open    -           Blk 1/L2/Bath; Blk 1/L2/Hall  Hollow tiles, two rooms
      D4  Tiling   Open    -           Blk 1/L3; Blk 1/L2            Stained grout
      D5  Glazing  Open    -           Blk 2                         Cracked pane

      trade
        [ ] Glazing (1)
        [ ] Tiling (2)

      status
        [x] Open (3)

      contractor
        [x] (no contractor) (3)
        [ ] - (1)

      location
        [ ] Blk 1 (2)
        [ ] Blk 2 (1)

      """

    expect output("{hand_out} --expect 3") == "3 matched, 2 changed\n"
    expect output("export --contractor Lim --contractor ''") == headings + """
      D1,"Hollow tiles, two rooms",Tiling,In progress,Lim,Blk 1/L2/Bath;Blk 1/L2/Hall
      D3,"Chipped 12"" tile
      by the door",Tiling,In progress,Lim,Blk 1/L2/Hall
      D4,Stained grout,Tiling,In progress,Lim,Blk 1/L3;Blk 1/L2
      D5,Cracked pane,Glazing,Open,,Blk 2

      """

    asked = `{"trade":["Tiling"],"contractor":[""],"depth":1,"plan":"lists"}` + "\n"
    answer = [
      `{"total":0,"page":1,"pages":0,"defects":[],"counts":[`,
      `{"category":"trade","choices":[{"value":"Glazing","count":1,"is_selected":false},`,
      `{"value":"Tiling","count":0,"is_selected":true}]},`,
      `{"category":"status","choices":[]},`,
      `{"category":"contractor","choices":[{"value":"","count":0,"is_selected":true},`,
      `{"value":"Lim","count":3,"is_selected":false},`,
      `{"value":"Tan","count":1,"is_selected":false}]},`,
      `{"category":"location","choices":[]}],"plan":"lists"}`,
      "\n",
    ].join("")
    expect run_command("site session", input: asked) == CommandResult { stdout: answer }
  })
}

const floors_csv = headings + """
  D1,Hollow tiles,Tiling,Open,Lim,Blk 1/L2/Bath;Blk 1/L2/Hall
  D2,Dripping tap,Plumbing,Closed,Tan,Blk 1/L2/Yard
  D3,Stained grout,Tiling,Open,,Blk 1/L20/Bath
  D4,Leaking stack,Plumbing,Open,Tan,Blk 1/L2/Bath;Blk 1/L3/Bath
  D5,Loose tile,Tiling,Open,Lim,Blk 10/L2/Hall

  """

test "--inside lists one branch of the locations, and filters nothing" with scenarios {
  with_imported(floors_csv, added: 5, () => {
    expect output("query --status Open --inside ' Blk 1 / L2 '") == """
      4 defects, page 1 of 1
      ID  TRADE     STATUS  CONTRACTOR  LOCATIONS                     DESCRIPTION
      D1  Tiling    Open    Lim         Blk 1/L2/Bath; Blk 1/L2/Hall  Hollow tiles
      D3  Tiling    Open    -           Blk 1/L20/Bath                Stained grout
      D4  Plumbing  Open    Tan         Blk 1/L2/Bath; Blk 1/L3/Bath  Leaking stack
      D5  Tiling    Open    Lim         Blk 10/L2/Hall                Loose tile

      trade
        [ ] Plumbing (1)
        [ ] Tiling (3)

      status
        [ ] Closed (1)
        [x] Open (4)

      contractor
        [ ] (no contractor) (1)
        [ ] Lim (2)
        [ ] Tan (1)

      location
        [ ] Blk 1 (3)
          [ ] L2 (2)
            [ ] Bath (2)
            [ ] Hall (1)

      """
  })
}

test "--depth counts from the top of the tree, even with --inside" with scenarios {
  with_imported(floors_csv, added: 5, () => {
    expect output("query --location 'Blk 1/L2' --inside 'Blk 1' --depth 2") == """
      3 defects, page 1 of 1
      ID  TRADE     STATUS  CONTRACTOR  LOCATIONS                     DESCRIPTION
      D1  Tiling    Open    Lim         Blk 1/L2/Bath; Blk 1/L2/Hall  Hollow tiles
      D2  Plumbing  Closed  Tan         Blk 1/L2/Yard                 Dripping tap
      D4  Plumbing  Open    Tan         Blk 1/L2/Bath; Blk 1/L3/Bath  Leaking stack

      trade
        [ ] Plumbing (2)
        [ ] Tiling (1)

      status
        [ ] Closed (1)
        [ ] Open (2)

      contractor
        [ ] Lim (1)
        [ ] Tan (2)

      location
        [ ] Blk 1 (4)
          [x] L2 (3)
          [ ] L3 (1)
          [ ] L20 (1)

      """
  })
}

test "--inside doesn't hide a selected location in another branch" with scenarios {
  with_imported(floors_csv, added: 5, () => {
    expect output("query --location 'Blk 10/L2' --inside 'Blk 1/L9'")
      .ends_with("location\n  [ ] Blk 1 (4)\n  [ ] Blk 10 (1)\n    [x] L2 (1)\n")
  })
}

test "a session lists a branch, even of a place that no defect has" with scenarios {
  with_imported(floors_csv, added: 5, () => {
    asked = [
      `{"trade":["Plumbing"],"inside":"Blk 1/L3","page_size":1,"plan":"pass"}`,
      "\n",
      `{"inside":"Blk 1/L9","page":9,"plan":"lists"}`,
      "\n",
    ].join("")
    answers = [
      `{"total":2,"page":1,"pages":2,"defects":[`,
      `{"id":"D2","description":"Dripping tap","trade":"Plumbing","status":"Closed",`,
      `"contractor":"Tan","locations":["Blk 1/L2/Yard"]}],"counts":[`,
      `{"category":"trade","choices":[{"value":"Plumbing","count":2,"is_selected":true},`,
      `{"value":"Tiling","count":3,"is_selected":false}]},`,
      `{"category":"status","choices":[{"value":"Closed","count":1,"is_selected":false},`,
      `{"value":"Open","count":1,"is_selected":false}]},`,
      `{"category":"contractor","choices":[{"value":"Tan","count":2,"is_selected":false}]},`,
      `{"category":"location","choices":[{"value":"Blk 1","count":2,"is_selected":false},`,
      `{"value":"Blk 1/L3","count":1,"is_selected":false},`,
      `{"value":"Blk 1/L3/Bath","count":1,"is_selected":false}]}],"plan":"pass"}`,
      "\n",
      `{"total":5,"page":9,"pages":1,"defects":[],"counts":[`,
      `{"category":"trade","choices":[{"value":"Plumbing","count":2,"is_selected":false},`,
      `{"value":"Tiling","count":3,"is_selected":false}]},`,
      `{"category":"status","choices":[{"value":"Closed","count":1,"is_selected":false},`,
      `{"value":"Open","count":4,"is_selected":false}]},`,
      `{"category":"contractor","choices":[{"value":"","count":1,"is_selected":false},`,
      `{"value":"Lim","count":2,"is_selected":false},`,
      `{"value":"Tan","count":2,"is_selected":false}]},`,
      `{"category":"location","choices":[`,
      `{"value":"Blk 1","count":4,"is_selected":false}]}],"plan":"lists"}`,
      "\n",
    ].join("")
    expect run_command("site session", input: asked) == CommandResult { stdout: answers }
  })
}

test "--inside takes one good place, and only in a query" with scenarios {
  with_imported(floors_csv, added: 5, () => {
    before = stored_bytes()
    expect run_command("site query --inside 'Blk 1//Bath'")
      == refusal(1, "the location can't have a blank part between slashes")
    expect run_command("site query --inside ''") == refusal(1, "the location can't be blank")
    expect run_command("site query --inside 'Blk 1' --inside 'Blk 10'")
      == refusal(2, "--inside was given twice (see --help)")
    for command in [
      "update --inside 'Blk 1' --set-status Closed --expect 5",
      "export --inside 'Blk 1'",
    ] {
      expect run_command("site {command}") == refusal(2, "unknown option --inside (see --help)")
    }

    expect stored_bytes() == before
  })
}

test "a location that's absurdly deep is refused, wherever it's given" with scenarios {
  with_site(() => {
    before = output("query")
    path = "a/".repeat(2000) + "a"
    reason = "the location can't be more than 32 levels deep"
    expect run_command("site import -", input: walk_csv + "\nD5,,Paint,Open,,{path}")
      == refusal(1, "nothing was imported: line 4: {reason}")
    for command in ["add D5 --trade Paint --status Open", "amend D1", "query"] {
      expect run_command("site {command} --location {path}") == refusal(1, reason)
    }

    expect run_command("site query --inside {path}") == refusal(1, reason)
    expect output("query") == before
  })
}

test "a Chinese semicolon is refused in a new location, and nowhere else" with scenarios {
  reason = "the location can't have a Chinese semicolon (only ; separates an import's locations)"
  with_machine(() => {
    expect output("init") == ""
    empty = stored_bytes()
    joined = "{headings}D1,Hollow tiles,Tiling,Open,Lim,Blk 1/L2/Hall\n"
      + "D2,Leaking stack,Plumbing,Open,Tan,Blk 1/L2/Hall；Blk 2/L3/Hall\n"
    expect run_command("site import -", input: joined)
      == refusal(1, "nothing was imported: line 3: {reason}")
    expect stored_bytes() == empty

    rows = "{headings}D1,漏水；Hollow tiles,Tiling,Open,Lim；Tan,\"Blk 1/Hall, east;Blk 2\"\n"
      + "id,description,trade,status,contractor,Blk 2\n"
    expect run_command("site import -", input: rows)
      == CommandResult { stdout: "2 added, 0 replaced\n" }

    before = stored_bytes()
    for command in ["amend D1", "add D2 --trade Paint --location A"] {
      expect run_command("site {command} --status Closed --location 'Blk 1；Blk 2'")
        == refusal(1, reason)
    }

    expect stored_bytes() == before
    expect output("query --location 'Blk 1；Blk 2' --inside 'Blk 1；Blk 2' --json --plan pass")
      == [
        `{"total":0,"page":1,"pages":0,"defects":[],"counts":[{"category":"trade","choices":[]},`,
        `{"category":"status","choices":[]},{"category":"contractor","choices":[]},`,
        `{"category":"location","choices":[{"value":"Blk 1；Blk 2","count":0,"is_selected":true}]}],`,
        `"plan":"pass"}`,
        "\n",
      ].join("")
    expect output("export --location 'Blk 2'") == rows
  })
}

test "a description that isn't UTF-8 is refused, and changes nothing" with scenarios {
  command = each("add D4 --trade Paint --status Open --location A", "amend D1")
  with_site(() => {
    before = stored_bytes()
    typed = system.decode_file_name(concat(["caf", [0xe9]]))
    expect run_command("site {command} --description {typed}")
      == refusal(1, "the description isn't UTF-8")
    expect stored_bytes() == before
  })
}

test "a description keeps a private-use character that was really typed" with scenarios {
  with_site(() => {
    _ = output("amend D1 --description {system.decode_file_name("\u{10fe80}")}")
    expect output("show D1 --json").contains(`"description":"` + "\u{10fe80}" + `"`)
  })
}

test "JSON has the page, the counts and the plan" with scenarios {
  with_site(() => {
    paint = `{"id":"D2","description":"","trade":"Paint","status":"Open","contractor":null,`
      + `"locations":["A/L10"]}`
    expect output("show D2 --json") == paint + "\n"
    expect output("query --json --trade Paint --depth 1 --plan pass")
      == [
        `{"total":1,"page":1,"pages":1,"defects":[`,
        paint,
        `],"counts":[`,
        `{"category":"trade","choices":[{"value":"Paint","count":1,"is_selected":true},`,
        `{"value":"Tiling","count":2,"is_selected":false}]},`,
        `{"category":"status","choices":[{"value":"Open","count":1,"is_selected":false}]},`,
        `{"category":"contractor","choices":[{"value":"","count":1,"is_selected":false}]},`,
        `{"category":"location","choices":[{"value":"A","count":1,"is_selected":false}]}],`,
        `"plan":"pass"}`,
        "\n",
      ].join("")
  })
}

test "a session answers each line as it comes, and sees other runs' edits" with scenarios {
  with_site(() => {
    process = start_command("site session")
    var expected = ""
    for command in [
      "check",
      "amend D2 --status Closed",
      "compact",
      "remove D3",
      "update --set-status Closed --expect 2",
    ] {
      _ = output(command)
      expected += output("query --json --status Closed")
      process.type_text(`{"status":["Closed"]}` + "\n")
      expect becomes_true(1s, () => process.stdout() == expected)
    }
  })
}

test "a session reports a wrong query, and goes on" with scenarios {
  with_site(() => {
    outcome = run_command(
      "site session",
      input: [`{"trades":[]}`, `{"page":0}`, `{"trade":[""]}`, `{"inside":""}`, "", `{}`].join(
        "\n"
      ),
    )
    expect outcome.exit_code == 0
    expect outcome.stdout.lines() == [
      `{"error":"line 1: trades isn't allowed here. Did you mean trade?"}`,
      `{"error":"\"page\": has to be at least 1"}`,
      `{"error":"the trade can't be blank"}`,
      `{"error":"the location can't be blank"}`,
      `{"error":"must be JSON, but is empty"}`,
      output("query --json").trim(),
    ]
  })
}

test "a session reports the first of a query's faults" with scenarios {
  with_site(() => {
    expect run_command("site session", input: `{"trade":1,"page":"x"}`).stdout
      == `{"error":"\"trade\": must be a list"}` + "\n"
  })
}

test "an open session ends if its file or its folder is taken away" with scenarios {
  (is_whole_folder, message) = each(
    (false, `"site/defects.db": no such file or folder`),
    (true, "there's no store in that folder (init makes one)"),
  )
  with_site(() => {
    process = open_session()
    meddle(() => if is_whole_folder { io.remove_tree("site") } else { io.remove(store_path) })

    process.type_text("\{}\n")
    expect process.wait_for_exit(1s) == 2 and process.stderr() == "facets: {message}\n"
  })
}

test "the help says that a query's filters show defects, and that the others' match them"
    with scenarios {
  (command, verb) = each(("query", "show"), ("export", "match"), ("update", "match"))
  with_machine(() => {
    expect output("{command} --help").contains(" {verb} this trade (can be repeated)\n")
  })
}

test "the help is printed whole, with no store" with scenarios {
  with_machine(() => {
    expect output("--help").starts_with("usage: facets [options] FOLDER COMMAND\nKeeps building")
    expect output("add --help").ends_with("  --description TEXT\n  -h, --help\n")
  })
}

test "a reader that goes away ends the tool quietly with 141" with scenarios {
  command = each("query", "export", "--help")
  with_site(() => {
    process = start_command("site {command}")
    process.close_output()
    expect process.wait_for_exit(1m) == 141 and process.stderr() == ""
  })
}
