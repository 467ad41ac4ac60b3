// Commands on stores that earlier versions wrote.
import server/scenarios { becomes_true, run_command }
import ./fixtures
import ./site {
  check_whole_or_absent, open_session, output, refusal, stored_bytes, with_site, write_store,
}

// Runs a test's commands on as much of the store from before marks as a crash has left.
fn with_unmarked_store(size: Size, scene: fn()) {
  with_site(() => {
    write_store(fixtures.before_marks[..size])
    scene()
  })
}

test "an unmarked store has the same answers, even after a crash, and reading doesn't change it"
    with scenarios {
  size = each(fixtures.last_edit_offset..=fixtures.before_marks.size)
  with_unmarked_store(size, () => {
    is_closed = size >= fixtures.seal_offset
    expect output("query --status Closed").starts_with(if is_closed { "1 defect," } else { "0 " })
    expect output("query --status Open").starts_with(if is_closed { "1 defect," } else { "2 " })
    expect output("show D3 --json")
      == `{"id":"D3","description":"caf`
        + "\u{10fee9}"
        + `","trade":"Tiling","status":"Open","contractor":null,"locations":["A/L2"]}`
        + "\n"
    expect output("check") == "the lists agree with 2 defects\n"
    expect run_command("site session", input: "\{}\n").stdout == output("query --json")
    expect stored_bytes() == fixtures.before_marks[..size]
  })
}

test "an old description that wasn't UTF-8 doesn't stop an amendment of another field"
    with scenarios {
  with_unmarked_store(fixtures.before_marks.size, () => {
    before = output("show D3 --json")
    _ = output("amend D3 --status Closed")
    expect output("show D3 --json") == before.replace("Open", "Closed")
  })
}

test "a refused edit doesn't change an unmarked store, even after a crash" with scenarios {
  size = each(fixtures.seal_offset - 1, fixtures.seal_offset, fixtures.before_marks.size)
  with_unmarked_store(size, () => {
    expect run_command("site remove D2") == refusal(1, "there's no defect D2")
    expect stored_bytes() == fixtures.before_marks[..size]
  })
}

test "an unmarked store is protected from its next edit or compaction, under an open session too"
    with scenarios {
  size = each(fixtures.seal_offset, fixtures.before_marks.size)
  command = each("amend D3 --status Closed", "compact")
  with_unmarked_store(size, () => {
    answers = output("query --json")
    process = open_session()
    _ = output(command)
    expect output("show D1").ends_with("D1  Tiling  Closed  Lim         A/L2/Bath  Hollow tiles\n")
    expected = answers + output("query --json")
    process.type_text("\{}\n")
    expect becomes_true(1s, () => process.stdout() == expected)

    whole = stored_bytes()
    for kept in 0..whole.size {
      write_store(whole[..kept])
      expect run_command("site query").exit_code == 3
    }

    process.type_text("\{}\n")
    expect process.wait_for_exit(1s) == 3 and process.stdout() == expected
  })
}

test "whatever fails, an unmarked store's first edit happens completely or not at all"
    with scenarios {
  with_unmarked_store(fixtures.before_marks.size, () => {
    check_whole_or_absent("site remove D1 D3")
  })
}

test "damage to any byte before an unmarked store's seal is reported" with scenarios {
  with_site(() => {
    for at in 0..fixtures.seal_offset {
      var broken = copy fixtures.before_marks
      broken[at] ^= 3
      write_store(broken)
      expect run_command("site query").exit_code == 3
    }
  })
}

test "an older store has the choice of no contractor at once, and reading doesn't change it"
    with scenarios {
  plan = each("lists", "pass")
  with_site(() => {
    write_store(fixtures.before_no_contractor)
    answer = output("query --contractor '' --plan {plan}")
    expect answer.lines()[2..5].map(line => line[..2]) == ["D1", "D3", "D5"]
    expect answer.contains("contractor\n  [x] (no contractor) (3)\n  [ ] Tan (1)\n\n")
    expect run_command("site session", input: `{"contractor":[""]}`).stdout
      == output("query --json --contractor ''")
    expect output("check") == "the lists agree with 4 defects\n"
    expect stored_bytes() == fixtures.before_no_contractor

    _ = output("compact")
    expect output("query --contractor '' --plan {plan}") == answer
  })
}

test "an export imports into an empty store as the same defects, from an older store too"
    with scenarios {
  saved = each(fixtures.before_marks, fixtures.before_no_contractor)
  with_site(() => {
    write_store(saved)
    expect run_command("copy init").exit_code == 0
    expect run_command("copy import -", input: output("export")).exit_code == 0
    expect run_command("copy query --json").stdout == output("query --json")
    expect stored_bytes() == saved
  })
}

test "a stored location that's now refused is kept by an amendment, and exported as it is"
    with scenarios {
  (id, trade, rest, reason) = each(
    ("D1", "Tiling", "Lim,{"a/".repeat(32)}a;B", "can't be more than 32 levels"),
    ("D2", "Plumbing", Text(",Blk 1/L2/Hall；Blk 2/L3/Hall"), "can't have a Chinese semicolon"),
  )
  with_site(() => {
    write_store(fixtures.before_location_limits)
    _ = output("amend {id} --status X")
    exported = output("export --status X")
    expect exported.lines()[1..] == ["{id},,{trade},X,{rest}"]

    refused = run_command("site import -", input: exported)
    expect refused.exit_code == 1 and refused.stderr.contains("line 2: the location {reason}")
    expect output(
      "query --location 'Blk 1/L2/Hall；Blk 2' --inside 'Blk 1/L2/Hall；Blk 2' --depth 4"
    ).ends_with("      [x] Hall；Blk 2 (1)\n        [ ] L3 (1)\n")
  })
}
