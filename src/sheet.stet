// Reads defects from a CSV file.
import csv
import unicode
import ./defect { Defect, Draft }

// Every column is required, since a mistyped heading would otherwise blank a field in each defect
// that the file replaces.
data Row {
  id: Text,
  description: Text,
  trade: Text,
  status: Text,
  contractor: Text,
  locations: Text,
}

Row is csv.Csv

pub data BadSheet { message: Text }

pub BadSheet is Shown {
  fn text(self) -> Text { "nothing was imported: {@message}" }
}

fn Row.draft(self) -> Draft {
  Row { id, description, trade, status, contractor, locations } = self
  paths =
    locations.split(';').filter(path => not unicode.trim(path).is_empty()).map(path => Text(path))
  Draft { id, description, trade, status, contractor, locations: paths }
}

pub fn read(contents: [u8]) -> List<Defect> {
  text = contents.utf8() else fail BadSheet { message: "the file isn't UTF-8" }
  read_rows(text) catch e {
    fail match e {
      BadSheet(problem) => problem
      else => BadSheet { message: "{e}" }
    }
  }
}

fn read_rows(text: Str) -> List<Defect> {
  var rows = csv.named_reader(text, ','), defects = List<Defect>(), line_by_id = Map<Text, Size>()
  rows.rename_columns(name => name.trim().lower_ascii())
  for column in csv.column_names<Row>() {
    if not rows.names.has(column) {
      fail BadSheet { message: "there's no column named {column}" }
    }
  }

  while rows.next() {
    if rows.row.all(cell => cell.is_blank()) { continue }  // Spreadsheets leave these at the end.
    found = Defect.of(rows.decode<Row>().draft()) catch e {
      fail BadSheet { message: "line {rows.line}: {e}" }
    }

    if line_by_id.get(found.id) is some(earlier) {
      fail BadSheet { message: "line {rows.line}: {found.id} is also on line {earlier}" }
    }

    line_by_id[found.id] = rows.line
    defects.push(found)
  }

  defects
}
