// import and export.
import server/scenarios { CommandResult, run_command }
import /src/samples { headings }
import ./fixtures
import ./site {
  damage_at, damage_description, output, refusal, stored_bytes, walk_csv, with_imported, with_site,
  write_store,
}

const estate_csv = headings + """
  D1,"Hollow tiles, two rooms",Tiling,Open,,Blk 1/L2/Bath; Blk 1/L2/Hall
  D2,Dripping tap,Plumbing,Open,-,Blk 1/L2/Bath
  D3,"Chipped 12"" tile
  by the door",Tiling,In progress,Lim,Blk 1/L2/Hall
  D4,Stained grout,Tiling,Open,,Blk 1/L3;Blk 1/L2
  D5,Cracked pane,Glazing,Open,,Blk 2
  D6,Loose skirting,Tiling,Closed,Tan,Blk 1/L2

  """

test "an import adds and replaces defects, or does nothing if a row is wrong" with scenarios {
  with_site(() => {
    before = output("query")
    expect run_command("site import -", input: walk_csv + "\nD5,,Paint,Open,,A//Hall") == refusal(
      1,
      "nothing was imported: line 4: the location can't have a blank part between slashes",
    )
    expect run_command("site import lost.csv") == refusal(2, `"lost.csv": no such file or folder`)
    expect output("query") == before

    expect output("import walk.csv") == "1 added, 1 replaced\n"
    expect output("query --location A/L2").contains("[ ] Closed (1)\n  [ ] Open (1)\n")
  })
}

test "two exports that are joined are refused at the second row of headings" with scenarios {
  first = "D1,Hollow tiles,Tiling,Open,Lim,Blk 1/L2/Hall\n"
  (joined, line) = each(
    ("{headings}{first}{headings}D2,Dripping tap,Plumbing,Open,Tan,Blk 2\n", 3),
    (
      "\u{feff}{headings}{first}\n\u{feff}ID,Description, Status ,TRADE,Contractor,Locations\r\n"
        + "D2,Dripping tap,Open,Plumbing,Tan,Blk 2\r\n",
      4,
    ),
  )
  with_site(() => {
    before = stored_bytes()
    scenarios.write_file("joined.csv", joined)
    for file in ["-", "joined.csv"] {
      expect run_command("site import {file}", input: joined)
        == refusal(1, "nothing was imported: line {line}: the headings are repeated")
    }

    expect stored_bytes() == before
  })
}

test "an import with no rows leaves the store's bytes as they are" with scenarios {
  with_site(() => {
    for before in [stored_bytes(), copy fixtures.before_marks, copy fixtures.torn_before_marks] {
      write_store(before)
      expect run_command("site import -", input: headings.trim())
        == CommandResult { stdout: "0 added, 0 replaced\n" }
      expect stored_bytes() == before
    }

    damage_description()
    expect run_command("site import -", input: headings.trim()) == damage_at(8)
  })
}

test "an export has each match once, in order, and always has the headings" with scenarios {
  with_site(() => {
    before = stored_bytes()
    expect output("export --location A/L2/Bath --location A") == headings + """
      D1,Hollow tiles,Tiling,Open,Lim,A/L2/Bath;A/L2/Hall
      D2,,Paint,Open,,A/L10

      """
    expect output("export --contractor '' --status Closed") == headings
    expect stored_bytes() == before
  })
}

test "an export refuses a bad name, and a query's other options" with scenarios {
  with_site(() => {
    expect run_command("site export --trade ' '") == refusal(1, "the trade can't be blank")
    for option in ["--page 1", "--page-size 1", "--depth 1", "--plan pass"] {
      expect run_command("site export {option}") is CommandResult { exit_code: 2, stdout: "", .. }
    }
  })
}

test "a coordinator finds unassigned work, hands it out and exports the list" with scenarios {
  with_imported(estate_csv, added: 6, () => {
    expect run_command("site update --trade Tiling --set-status Closed")
      == refusal(2, "--expect is needed (see --help)")

    hand_out = "update --contractor '' --contractor Lim --location 'Blk 1/L2' "
      + "--set-contractor ' Lim ' --set-status 'In progress'"
    expect run_command("site {hand_out} --expect 4")
      == refusal(1, "nothing was updated: 3 matched, not the 4 expected")
    expect output("query --contractor '' --status Open --depth 1") == """
      3 defects, page 1 of 1
      ID  TRADE    STATUS  CONTRACTOR  LOCATIONS                     DESCRIPTION
      D1  Tiling   Open    -           Blk 1/L2/Bath; Blk 1/L2/Hall  Hollow tiles, two rooms
      D4  Tiling   Open    -           Blk 1/L3; Blk 1/L2            Stained grout
      D5  Glazing  Open    -           Blk 2                         Cracked pane

      trade
        [ ] Glazing (1)
        [ ] Tiling (2)

      status
        [x] Open (3)

      contractor
        [x] (no contractor) (3)
        [ ] - (1)

      location
        [ ] Blk 1 (2)
        [ ] Blk 2 (1)

      """

    expect output("{hand_out} --expect 3") == "3 matched, 2 changed\n"
    expect output("export --contractor Lim --contractor ''") == headings + """
      D1,"Hollow tiles, two rooms",Tiling,In progress,Lim,Blk 1/L2/Bath;Blk 1/L2/Hall
      D3,"Chipped 12"" tile
      by the door",Tiling,In progress,Lim,Blk 1/L2/Hall
      D4,Stained grout,Tiling,In progress,Lim,Blk 1/L3;Blk 1/L2
      D5,Cracked pane,Glazing,Open,,Blk 2

      """

    asked = `{"trade":["Tiling"],"contractor":[""],"depth":1,"plan":"lists"}` + "\n"
    answer = [
      `{"total":0,"page":1,"pages":0,"defects":[],"counts":[`,
      `{"category":"trade","choices":[{"value":"Glazing","count":1,"is_selected":false},`,
      `{"value":"Tiling","count":0,"is_selected":true}]},`,
      `{"category":"status","choices":[]},`,
      `{"category":"contractor","choices":[{"value":"","count":0,"is_selected":true},`,
      `{"value":"Lim","count":3,"is_selected":false},`,
      `{"value":"Tan","count":1,"is_selected":false}]},`,
      `{"category":"location","choices":[]}],"plan":"lists"}`,
      "\n",
    ].join("")
    expect run_command("site session", input: asked) == CommandResult { stdout: answer }
  })
}
