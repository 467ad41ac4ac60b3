// Reads and writes defects as CSV.
import csv
import unicode
import ./defect { Defect, Draft }

const column_names: [Str; 6] = ["id", "description", "trade", "status", "contractor", "locations"]

pub data BadSheet { message: Text }

pub BadSheet is Shown {
  fn text(self) -> Text { "nothing was imported: {@message}" }
}

// Where each field is among a row's cells.
data Layout {
  id: Size,
  description: Size,
  trade: Size,
  status: Size,
  contractor: Size,
  locations: Size,
}

// Every column is required, since a mistyped heading would otherwise blank a field in each defect
// that the file replaces.
fn Layout.of(headings: [Text]) -> Layout {
  Layout {
    id: column(headings, "id"),
    description: column(headings, "description"),
    trade: column(headings, "trade"),
    status: column(headings, "status"),
    contractor: column(headings, "contractor"),
    locations: column(headings, "locations"),
  }
}

fn column(headings: [Text], name: Str) -> Size {
  at = headings.find(name) else fail BadSheet { message: "there's no column named {name}" }
  if headings[at + 1..].has(name) { fail BadSheet { message: "two columns are named {name}" } }
  at
}

fn Layout.draft(self, cells: [Text]) -> Draft {
  paths = cells[@locations].split(';').filter(path => not unicode.trim(path).is_empty())
  Draft {
    id: cells[@id],
    description: cells[@description],
    trade: cells[@trade],
    status: cells[@status],
    contractor: cells[@contractor],
    locations: paths.map(path => Text(path)),
  }
}

pub fn read(contents: [u8]) -> List<Defect> {
  text = contents.utf8() else fail BadSheet { message: "the file isn't UTF-8" }
  read_rows(text) catch e {
    fail match e {
      BadSheet(problem) => problem
      csv.ParseError(fault) if has_headings_on(text, fault.line) => repeated_headings(fault.line)
      else => BadSheet { message: "{e}" }
    }
  }
}

fn read_rows(text: Str) -> List<Defect> {
  // A `named_reader` would hold blank rows and extra columns to its own rules.
  var rows = csv.reader(text, ','), defects = List<Defect>(), line_by_id = Map<Text, Size>()
  headings = if next_filled(edit rows) {
    rows.row.map(name => name.trim().lower_ascii())
  } else {
    []
  }

  layout = Layout.of(headings)
  while next_filled(edit rows) {
    if has_headings(rows.row) { fail repeated_headings(rows.line) }
    if rows.row.size != headings.size {
      fail csv.ParseError { line: rows.line, kind: :wrong_cell_count }
    }

    found = Defect.of(layout.draft(rows.row)) catch e {
      fail BadSheet { message: "line {rows.line}: {e}" }
    }

    if line_by_id.get(found.id) is some(earlier) {
      fail BadSheet { message: "line {rows.line}: {found.id} is also on line {earlier}" }
    }

    line_by_id[found.id] = rows.line
    defects.push(found)
  }

  defects
}

// Files that have been joined have such a row where each one starts.
fn has_headings(cells: [Text]) -> Bool {
  column_names.all(name => cells.any(cell => {
    unicode.trim(unicode.trim(cell).trim_prefix("\u{feff}")).equals_no_case_ascii(name)
  }))
}

// A byte-order mark before a quote is only valid CSV at the start of a file, so this reads a later
// line as if it began one.
fn has_headings_on(text: Str, line_number: Size) -> Bool {
  line = text.split('\n').get(line_number - 1) else return false
  var rows = csv.reader(line.trim_suffix("\r"), ',')
  (line_number > 1 and rows.next() and has_headings(rows.row)) catch csv.ParseError(_) { false }
}

fn repeated_headings(line: Size) -> BadSheet {
  BadSheet { message: "line {line}: the headings are repeated" }
}

// Moves to the next row that isn't blank, and returns whether there's one.
fn next_filled(edit rows: csv.Reader) -> Bool {
  while rows.next() {
    if not rows.row.all(cell => cell.is_blank()) { return true }
  }

  false
}

pub fn write(defects: [Defect]) -> Text {
  var text = column_names.join(",") + "\n"
  for found in defects {
    locations = found.locations.join(";")
    cells: [Str; 6] = [
      found.id,
      found.description,
      found.trade,
      found.status,
      found.contractor_or_blank(),
      locations,
    ]
    text.add(cells.map(cell => written_cell(cell)).join(","))
    text.push('\n')
  }

  text
}

// A `csv.Writer` would also quote a cell that starts with a byte-order mark.
fn written_cell(cell: Str) -> Text {
  if cell.bytes.any(byte => byte is ',' | '"' | '\r' | '\n') {
    `"` + cell.replace(`"`, `""`) + `"`
  } else {
    cell
  }
}
