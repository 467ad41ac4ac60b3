// These tests run the real main on a simulated machine.
import server/scenarios { CommandResult, check_all_or_nothing, check_concurrent, run_command }

// Runs a command on the store, and returns its output. It has to succeed.
fn output(arguments: Str) -> Text {
  outcome = run_command("site {arguments}")
  expect outcome.stderr == "" and outcome.exit_code == 0
  outcome.stdout
}

fn refusal(exit_code: u8, message: Str) -> CommandResult {
  CommandResult { exit_code, stderr: "facets: {message}\n" }
}

// Runs a test's commands on a store that has three defects.
fn with_site(scene: fn()) {
  scenarios.run(main, autostart: false, () => {
    _ = output("init")
    _ = output(
      "add D1 --trade Tiling --status Open --contractor Lim --location A/L2/Bath --location A/L2/Hall --description 'Hollow tiles'"
    )
    _ = output("add D2 --trade Paint --status Open --location A/L10")
    _ = output("add D3 --trade Tiling --status Closed --contractor Tan --location B")
    scene()
  })
}

test "a query shows a page, and each choice's count under the other filters" with scenarios {
  with_site(() => {
    expect output("query --trade Tiling --trade Glazing --status Open") == """
      1 defect, page 1 of 1
      ID  TRADE   STATUS  CONTRACTOR  LOCATIONS             DESCRIPTION
      D1  Tiling  Open    Lim         A/L2/Bath; A/L2/Hall  Hollow tiles

      trade
        [x] Glazing (0)
        [ ] Paint (1)
        [x] Tiling (1)

      status
        [ ] Closed (1)
        [x] Open (1)

      contractor
        [ ] Lim (1)

      location
        [ ] A (1)
          [ ] L2 (1)
            [ ] Bath (1)
            [ ] Hall (1)

      """
  })
}

test "each refusal has its message and exit code, and changes nothing" with scenarios {
  with_site(() => {
    before = output("query")
    expect run_command("site add ' D1' --trade T --status S --location A")
      == refusal(1, "there's already a defect D1")
    expect run_command("site add D4 --trade T --status S")
      == refusal(1, "the location can't be blank")
    expect run_command("site query --trade ''") == refusal(1, "the trade can't be blank")
    expect run_command("site init") == refusal(1, "there's already a store in that folder")
    expect run_command("typo query")
      == refusal(2, "there's no store in that folder (init makes one)")
    expect run_command("site query --page 0").exit_code == 2
    expect output("query") == before

    scenarios.write_file("site/defects.db", "something else")
    expect run_command("site query")
      == refusal(3, "the store is damaged at or after byte 0, so restore it from a backup")
  })
}

table Action  | arguments: Str {
  query       | "site query"
  add         | "site add D4 --trade Paint --status Open --location A/L2/Bath"
  add_same_id | "site add D4 --trade Doors --status Open --location C"
}

test "two commands at once act as if one ran after the other" (first: Action, second: Action)
    with scenarios {
  with_site(() => check_concurrent(first.arguments, second.arguments, reads: ["site query"]))
}

test "whatever fails, a command happens completely or not at all" (action: Action) with scenarios {
  with_site(() => check_all_or_nothing(action.arguments, reads: ["site query"], ignored_files: [
    "site/defects.db",
  ]))
}
