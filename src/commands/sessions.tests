// session, which answers one query after another.
import io
import server/scenarios { becomes_true, run_command, start_command }
import ./site { meddle, open_session, output, store_path, with_site }

test "a session answers each line as it comes, and sees other runs' edits" with scenarios {
  with_site(() => {
    process = start_command("site session")
    var expected = ""
    for command in [
      "check",
      "amend D2 --status Closed",
      "compact",
      "remove D3",
      "update --set-status Closed --expect 2",
    ] {
      _ = output(command)
      expected += output("query --json --status Closed")
      process.type_text(`{"status":["Closed"]}` + "\n")
      expect becomes_true(1s, () => process.stdout() == expected)
    }
  })
}

test "a session reports a wrong query, and goes on" with scenarios {
  with_site(() => {
    outcome = run_command(
      "site session",
      input: [`{"trades":[]}`, `{"page":0}`, `{"trade":[""]}`, `{"inside":""}`, "", `{}`].join(
        "\n"
      ),
    )
    expect outcome.exit_code == 0
    expect outcome.stdout.lines() == [
      `{"error":"line 1: trades isn't allowed here. Did you mean trade?"}`,
      `{"error":"\"page\": has to be at least 1"}`,
      `{"error":"the trade can't be blank"}`,
      `{"error":"the location can't be blank"}`,
      `{"error":"must be JSON, but is empty"}`,
      output("query --json").trim(),
    ]
  })
}

test "a session reports the first of a query's faults" with scenarios {
  with_site(() => {
    expect run_command("site session", input: `{"trade":1,"page":"x"}`).stdout
      == `{"error":"\"trade\": must be a list"}` + "\n"
  })
}

test "an open session ends if its file or its folder is taken away" with scenarios {
  (is_whole_folder, message) = each(
    (false, `"site/defects.db": no such file or folder`),
    (true, "there's no store in that folder (init makes one)"),
  )
  with_site(() => {
    process = open_session()
    meddle(() => if is_whole_folder { io.remove_tree("site") } else { io.remove(store_path) })

    process.type_text("\{}\n")
    expect process.wait_for_exit(1s) == 2 and process.stderr() == "facets: {message}\n"
  })
}
