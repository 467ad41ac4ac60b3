// Commands and open sessions on a store whose bytes have changed.
import bytes
import server/scenarios { becomes_true, run_command }
import /src/frames { Place }
import /src/header
import /src/index { Snapshot }
import ./fixtures
import ./site {
  Action, damage_at, damage_description, open_session, output, refusal, stored_bytes, with_site,
  write_store,
}

test "check reports wrong lists that have good checksums, and compact mends them" with scenarios {
  with_site(() => {
    _ = output("compact")
    before = output("query")

    saved = stored_bytes()
    start = Place {
      salt: saved.le64(8) else panic("the salt follows the magic"),
      offset: header.size,
    }

    payload = frames.first(start, saved[start.offset..]) else panic("the snapshot is whole")
    var snapshot = bytes.try_decode<Snapshot>(payload) else panic("it reads back")
    snapshot.facets[0].lists.swap(0, 1)
    forged = saved[..start.offset] + frames.frame(start, bytes.encode(snapshot))
    write_store(forged)
    expect run_command("site check")
      == refusal(3, "the lists disagree with defect D1 (compact rebuilds them)")

    _ = output("compact")
    expect output("check") == "the lists agree with 3 defects\n" and output("query") == before
  })
}

test "a damaged snapshot stops every new run, while an open session still answers rightly"
    with scenarios {
  with_site(() => {
    _ = output("compact")
    answer = output("query --json")
    process = open_session()
    damage_description()
    damaged = stored_bytes()
    for action in Action.all { expect run_command(action.arguments) == damage_at(8) }
    for command in ["show D1", "check", "export", "session"] {
      expect run_command("site {command}", input: "\{}\n") == damage_at(8)
    }

    process.type_text("\{}\n")
    process.close_input()
    expect process.wait_for_exit(1s) == 0 and process.stdout() == answer + answer
    expect stored_bytes() == damaged
  })
}

test "a damaged log ends an open session, with no more answers" with scenarios {
  with_site(() => {
    answer = output("query --json")
    process = open_session()
    damage_description()
    process.type_text("\{}\n")
    expect process.wait_for_exit(1s) == 3 and process.stdout() == answer
    expect process.stderr() == damage_at(100).stderr  // An empty snapshot ends there.
  })
}

test "a store that has lost its last edits is reported by every command" with scenarios {
  (lost, is_zeroed) = each((512, false), (512, true), (17, false))
  with_site(() => {
    for number in 4..=60 {
      _ = output("add D{number} --trade Tiling --status Open --location 'Blk 1/L2'")
    }

    answer = output("query --json")
    process = open_session()
    var damaged = stored_bytes()
    damaged.truncate(damaged.size - lost)
    if is_zeroed { damaged.grow_by(lost, 0) }
    write_store(damaged)

    report = run_command("site check")
    expect report.exit_code == 3 and report.stdout == ""
    expect report.stderr.starts_with("facets: the store is damaged")
    for action in Action.all { expect run_command(action.arguments) == report }
    for command in ["show D60", "export", "session"] {
      expect run_command("site {command}", input: "\{}\n") == report
    }

    process.type_text("\{}\n")
    expect process.wait_for_exit(1s) == 3 and process.stdout() == answer
    expect process.stderr() == report.stderr
    expect stored_bytes() == damaged
  })
}

test "a whole earlier copy can be put back, even under an open session" with scenarios {
  with_site(() => {
    var copies: List<(List<u8>, Text)> = []
    write_store(fixtures.before_marks)
    for command in [
      "check",
      "remove D1",
      "amend D3 --status Closed",
      "compact",
      "import walk.csv",
    ] {
      _ = output(command)
      copies.push((stored_bytes(), output("query --json")))
    }

    process = open_session()
    var expected = process.stdout()
    for _, (saved, answer) in reverse copies {
      write_store(saved)
      expect output("query --json") == answer
      expected += answer
      process.type_text("\{}\n")
      expect becomes_true(1s, () => process.stdout() == expected)
    }
  })
}
