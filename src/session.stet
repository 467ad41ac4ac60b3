// Answers queries from another program, a line of JSON for each, without loading the store again.
import io
import json
import ./index { Index }
import ./query { Query }
import ./store

fn reply(index: Index, line: [u8]) -> Text {
  // The decoding is strict, since a mistyped category would otherwise just not filter.
  json.encode(json.decode_strict<Query>(line).answer(index)) catch e {
    json.object().put("error", "{e}").finish()
  }
}

pub fn run(folder: Path) {
  var opened = store.open(folder)
  io.each_stdin_line(line => {
    opened.refresh(folder)
    io.write_stdout("{reply(opened.index, line)}\n")
  })
}
