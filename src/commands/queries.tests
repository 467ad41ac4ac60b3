// What a query prints, as text and as JSON.
import server/scenarios { CommandResult, run_command }
import /src/main { with_machine }
import /src/samples { headings }
import ./site { no_store, output, refusal, stored_bytes, with_imported, with_site }

const floors_csv = headings + """
  D1,Hollow tiles,Tiling,Open,Lim,Blk 1/L2/Bath;Blk 1/L2/Hall
  D2,Dripping tap,Plumbing,Closed,Tan,Blk 1/L2/Yard
  D3,Stained grout,Tiling,Open,,Blk 1/L20/Bath
  D4,Leaking stack,Plumbing,Open,Tan,Blk 1/L2/Bath;Blk 1/L3/Bath
  D5,Loose tile,Tiling,Open,Lim,Blk 10/L2/Hall

  """

test "a query shows a page, and each choice's count under the other filters" with scenarios {
  with_site(() => {
    expect output("query --trade Tiling --trade Glazing --status Open") == """
      1 defect, page 1 of 1
      ID  TRADE   STATUS  CONTRACTOR  LOCATIONS             DESCRIPTION
      D1  Tiling  Open    Lim         A/L2/Bath; A/L2/Hall  Hollow tiles

      trade
        [x] Glazing (0)
        [ ] Paint (1)
        [x] Tiling (1)

      status
        [ ] Closed (1)
        [x] Open (1)

      contractor
        [ ] Lim (1)

      location
        [ ] A (1)
          [ ] L2 (1)
            [ ] Bath (1)
            [ ] Hall (1)

      """
  })
}

test "a later page and the choices keep their order after a removal and a compaction"
    with scenarios {
  rows = headings + """
    D10,Hollow tiles,Tiling,Open,Lim,Blk 10/L2
    D2,"Dripping tap
      under the sink",plumbing,Open,,Blk 2/L10/Bath;Blk 2/L10/Yard
    D3,Cracked pane,Glazing,Closed,Ong,Blk 3
    D4,Slow drain,Plumbing,Closed,Ravi s/o Muthu,Blk 2/L2
    D1,Door sticks,doors,Open,Lim,Blk 2/L10/Bath

    """
  with_machine(() => {
    expect run_command("site query") == no_store()
    expect output("init") == ""
    expect run_command("site import -", input: rows)
      == CommandResult { stdout: "5 added, 0 replaced\n" }
    expect run_command("site remove D2 D9") == refusal(1, "there's no defect D9")
    expect output("remove D3") == ""
    expect output("compact") == ""
    expect output("show D2") == """
      ID  TRADE     STATUS  CONTRACTOR  LOCATIONS                       DESCRIPTION
      D2  plumbing  Open    -           Blk 2/L10/Bath; Blk 2/L10/Yard  Dripping tap under the sink

      """
    expect output("query --page 2 --page-size 2") == """
      4 defects, page 2 of 2
      ID  TRADE     STATUS  CONTRACTOR      LOCATIONS       DESCRIPTION
      D4  Plumbing  Closed  Ravi s/o Muthu  Blk 2/L2        Slow drain
      D1  doors     Open    Lim             Blk 2/L10/Bath  Door sticks

      trade
        [ ] doors (1)
        [ ] Plumbing (1)
        [ ] plumbing (1)
        [ ] Tiling (1)

      status
        [ ] Closed (1)
        [ ] Open (3)

      contractor
        [ ] (no contractor) (1)
        [ ] Lim (2)
        [ ] Ravi s/o Muthu (1)

      location
        [ ] Blk 2 (3)
          [ ] L2 (1)
          [ ] L10 (2)
            [ ] Bath (2)
            [ ] Yard (1)
        [ ] Blk 10 (1)
          [ ] L2 (1)

      """
  })
}

test "JSON has the page, the counts and the plan" with scenarios {
  with_site(() => {
    paint = `{"id":"D2","description":"","trade":"Paint","status":"Open","contractor":null,`
      + `"locations":["A/L10"]}`
    expect output("show D2 --json") == paint + "\n"
    expect output("query --json --trade Paint --depth 1 --plan pass")
      == [
        `{"total":1,"page":1,"pages":1,"defects":[`,
        paint,
        `],"counts":[`,
        `{"category":"trade","choices":[{"value":"Paint","count":1,"is_selected":true},`,
        `{"value":"Tiling","count":2,"is_selected":false}]},`,
        `{"category":"status","choices":[{"value":"Open","count":1,"is_selected":false}]},`,
        `{"category":"contractor","choices":[{"value":"","count":1,"is_selected":false}]},`,
        `{"category":"location","choices":[{"value":"A","count":1,"is_selected":false}]}],`,
        `"plan":"pass"}`,
        "\n",
      ].join("")
  })
}

test "no contractor is counted under the other filters, so the contractors add up" with scenarios {
  rows = headings + """
    D1,Hollow tiles,Tiling,Open,Lim,Blk 1/L2/Bath;Blk 1/L2/Hall
    D2,Dripping tap,Plumbing,Open,Tan,Blk 1/L2/Bath
    D3,Slow drain,plumbing,Open,Tan,Blk 1/L3
    D4,Cracked pane,Glazing,Closed,,Blk 2
    """
  with_imported(rows, added: 4, () => {
    _ = output("add D5 --trade Tiling --status Open --location 'Blk 2' --description 'Café 漏水'")
    answer = output("query --trade Plumbing --trade Tiling --status Open")
    expect answer.starts_with("3 defects,")
    expect answer.contains(
      "contractor\n  [ ] (no contractor) (1)\n  [ ] Lim (1)\n  [ ] Tan (1)\n\n"
    )
  })
}

test "having no contractor is the first choice, apart from names that look like it" with scenarios {
  plan = each("lists", "pass")
  with_site(() => {
    _ = output("amend D1 --contractor '(no contractor)'")
    _ = output("amend D3 --contractor -")
    unassigned = output("query --contractor '  ' --plan {plan}")
    expect unassigned.starts_with("1 defect,") and unassigned.contains("\nD2 ")
    expect unassigned.contains(
      "contractor\n  [x] (no contractor) (1)\n  [ ] (no contractor) (1)\n  [ ] - (1)\n\n"
    )

    named = output("query --contractor '(no contractor)' --plan {plan}")
    expect named.starts_with("1 defect,") and named.contains("\nD1 ")
    expect output("query --contractor '' --contractor - --plan {plan}").starts_with("2 defects,")
    expect output("query --contractor '' --status Closed --plan {plan}")
      .contains("contractor\n  [x] (no contractor) (0)\n  [ ] - (1)\n\n")
  })
}

test "--inside lists one branch of the locations, and filters nothing" with scenarios {
  with_imported(floors_csv, added: 5, () => {
    expect output("query --status Open --inside ' Blk 1 / L2 '") == """
      4 defects, page 1 of 1
      ID  TRADE     STATUS  CONTRACTOR  LOCATIONS                     DESCRIPTION
      D1  Tiling    Open    Lim         Blk 1/L2/Bath; Blk 1/L2/Hall  Hollow tiles
      D3  Tiling    Open    -           Blk 1/L20/Bath                Stained grout
      D4  Plumbing  Open    Tan         Blk 1/L2/Bath; Blk 1/L3/Bath  Leaking stack
      D5  Tiling    Open    Lim         Blk 10/L2/Hall                Loose tile

      trade
        [ ] Plumbing (1)
        [ ] Tiling (3)

      status
        [ ] Closed (1)
        [x] Open (4)

      contractor
        [ ] (no contractor) (1)
        [ ] Lim (2)
        [ ] Tan (1)

      location
        [ ] Blk 1 (3)
          [ ] L2 (2)
            [ ] Bath (2)
            [ ] Hall (1)

      """
  })
}

test "--depth counts from the top of the tree, even with --inside" with scenarios {
  with_imported(floors_csv, added: 5, () => {
    expect output("query --location 'Blk 1/L2' --inside 'Blk 1' --depth 2") == """
      3 defects, page 1 of 1
      ID  TRADE     STATUS  CONTRACTOR  LOCATIONS                     DESCRIPTION
      D1  Tiling    Open    Lim         Blk 1/L2/Bath; Blk 1/L2/Hall  Hollow tiles
      D2  Plumbing  Closed  Tan         Blk 1/L2/Yard                 Dripping tap
      D4  Plumbing  Open    Tan         Blk 1/L2/Bath; Blk 1/L3/Bath  Leaking stack

      trade
        [ ] Plumbing (2)
        [ ] Tiling (1)

      status
        [ ] Closed (1)
        [ ] Open (2)

      contractor
        [ ] Lim (1)
        [ ] Tan (2)

      location
        [ ] Blk 1 (4)
          [x] L2 (3)
          [ ] L3 (1)
          [ ] L20 (1)

      """
  })
}

test "--inside doesn't hide a selected location in another branch" with scenarios {
  with_imported(floors_csv, added: 5, () => {
    expect output("query --location 'Blk 10/L2' --inside 'Blk 1/L9'")
      .ends_with("location\n  [ ] Blk 1 (4)\n  [ ] Blk 10 (1)\n    [x] L2 (1)\n")
  })
}

test "a session lists a branch, even of a place that no defect has" with scenarios {
  with_imported(floors_csv, added: 5, () => {
    asked = [
      `{"trade":["Plumbing"],"inside":"Blk 1/L3","page_size":1,"plan":"pass"}`,
      "\n",
      `{"inside":"Blk 1/L9","page":9,"plan":"lists"}`,
      "\n",
    ].join("")
    answers = [
      `{"total":2,"page":1,"pages":2,"defects":[`,
      `{"id":"D2","description":"Dripping tap","trade":"Plumbing","status":"Closed",`,
      `"contractor":"Tan","locations":["Blk 1/L2/Yard"]}],"counts":[`,
      `{"category":"trade","choices":[{"value":"Plumbing","count":2,"is_selected":true},`,
      `{"value":"Tiling","count":3,"is_selected":false}]},`,
      `{"category":"status","choices":[{"value":"Closed","count":1,"is_selected":false},`,
      `{"value":"Open","count":1,"is_selected":false}]},`,
      `{"category":"contractor","choices":[{"value":"Tan","count":2,"is_selected":false}]},`,
      `{"category":"location","choices":[{"value":"Blk 1","count":2,"is_selected":false},`,
      `{"value":"Blk 1/L3","count":1,"is_selected":false},`,
      `{"value":"Blk 1/L3/Bath","count":1,"is_selected":false}]}],"plan":"pass"}`,
      "\n",
      `{"total":5,"page":9,"pages":1,"defects":[],"counts":[`,
      `{"category":"trade","choices":[{"value":"Plumbing","count":2,"is_selected":false},`,
      `{"value":"Tiling","count":3,"is_selected":false}]},`,
      `{"category":"status","choices":[{"value":"Closed","count":1,"is_selected":false},`,
      `{"value":"Open","count":4,"is_selected":false}]},`,
      `{"category":"contractor","choices":[{"value":"","count":1,"is_selected":false},`,
      `{"value":"Lim","count":2,"is_selected":false},`,
      `{"value":"Tan","count":2,"is_selected":false}]},`,
      `{"category":"location","choices":[`,
      `{"value":"Blk 1","count":4,"is_selected":false}]}],"plan":"lists"}`,
      "\n",
    ].join("")
    expect run_command("site session", input: asked) == CommandResult { stdout: answers }
  })
}

test "--inside takes one good place, and only in a query" with scenarios {
  with_imported(floors_csv, added: 5, () => {
    before = stored_bytes()
    expect run_command("site query --inside 'Blk 1//Bath'")
      == refusal(1, "the location can't have a blank part between slashes")
    expect run_command("site query --inside ''") == refusal(1, "the location can't be blank")
    expect run_command("site query --inside 'Blk 1' --inside 'Blk 10'")
      == refusal(2, "--inside was given twice (see --help)")
    for command in [
      "update --inside 'Blk 1' --set-status Closed --expect 5",
      "export --inside 'Blk 1'",
    ] {
      expect run_command("site {command}") == refusal(2, "unknown option --inside (see --help)")
    }

    expect stored_bytes() == before
  })
}
