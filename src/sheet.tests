import ./samples { Place, headings }

fn complaint(text: [u8]) -> Text {
  _ = read(text) catch e { return e.message }
  "accepted"
}

test "a spreadsheet's export is read, whatever its columns' order and case" {
  text = "\u{feff}Locations, ID ,Photo,Trade,Status,Contractor,Description\r\n"
    + "A/L1; B ;,D1,x.jpg,M&E/ACMV,Open,,\"Leaks,\nbadly\"\r\n,,,,,,\r\n"
  [found] = read(text) else panic("there's one defect")
  expect found.id == "D1" and found.trade == "M&E/ACMV" and found.contractor is none
  expect found.locations == ["A/L1", "B"] and found.description == "Leaks,\nbadly"
}

test "a blank row is ignored, even if it's short or comes before the headings" {
  blank = each("  \n", ",,\n", ",,,,,\n")
  expect complaint(headings + "D1,,T,S,,A\n" + blank) == "accepted"
  expect complaint(blank + headings + "D1,,T,S,,A\n") == "accepted"
}

test "extra columns are ignored, even if they share a heading" {
  extra = each("Photo,Photo", "Photo,photo", " , ")
  expect complaint("{extra},{headings}a.jpg,b.jpg,D1,,T,S,,A") == "accepted"
}

table Extra   | heading: Str {
  unnamed     | ""
  spaces      | " "
  photo       | "Photo"
  lower_photo | "photo"
}

// Each extra column and blank row comes with its position, and a blank row with its cells too.
test "blank rows and extra columns never change what's read" (
  extras: List<(u8, Extra)>,
  blanks: List<(u8, List<Bool>)>,
) {
  plain = headings + "D1,Leaks,T,S,C,A/L1;B\nD2,,U,V,,C"
  var rows = csv.rows(plain, ',')
  for (position, extra) in extras {
    at = Int(position) % (rows[0].size + 1)
    for number, edit row in rows {
      row.insert(at, if number == 0 { extra.heading } else { "x" })
    }
  }

  for (position, cells) in blanks {
    row = cells.map(has_space => Text(if has_space { " " } else { "" }))
    rows.insert(Int(position) % (rows.size + 1), row)
  }

  expect read(rows.map(row => row.join(",")).join("\n")) == read(plain)
}

table Padding | text: Str {
  bare        | ""
  space       | " "
  tab         | "\t"
  wide_space  | "\u{3000}"
}

// How another program might write a heading, and where in its row.
data Spelling { position: u8, capitals: u16, before: Padding, after: Padding, is_quoted: Bool }

fn Spelling.of(self, name: Str) -> Text {
  var cell: Text = @before.text
  for at in 0..name.size {
    letter = name[at..at + 1]
    cell.add(if (@capitals >> at) % 2 == 1 { letter.upper_ascii() } else { letter })
  }

  cell.add(@after.text)
  if @is_quoted { `"` + cell + `"` } else { cell }
}

test "a later row is refused as headings exactly when it has all six, however they're written" (
  spellings: [Spelling; 6],
  extras: List<Extra>,
  has_byte_order_mark: Bool,
) {
  names = headings.trim().split(',').list()
  for lacking in 0..=names.size {
    var cells = extras.map(extra => Text(extra.heading))
    for at, spelling in spellings {
      cell = spelling.of(if at == lacking { "{names[at]}s" } else { names[at] })
      cells.insert(Int(spelling.position) % (cells.size + 1), cell)
    }

    start = if has_byte_order_mark { "\u{feff}" } else { "" }
    for ending in ["\n", "\r\n"] {
      rows: List<Text> = [
        headings.trim(),
        "D1,\"a\nb\rc\",T,S,,A",
        start + cells.join(","),
        "D2,,T,S,,A",
      ]
      expect (complaint(rows.join(ending)) == "line 4: the headings are repeated")
        == (lacking == names.size)
    }
  }
}

test "a carriage return alone doesn't end a row, or make the first one a repeat" {
  expect complaint("{headings.trim()}\rD1,,T,S,,A\r")
    == "{csv.ParseError { line: 1, kind: :bare_cr }}"
}

test "a row counts under each place that it lists, or is refused for a Chinese semicolon" (
  first: Place,
  more: List<(Padding, Bool, Place)>,
) {
  var cell: Text = first.path
  for (padding, is_chinese, place) in more {
    cell.add("{padding.text}{if is_chinese { "；" } else { ";" }}{place.path}")
  }

  defects = read("{headings}D；1,a；b,T；,；S,C；C,{cell}") catch e {
    expect cell.contains("；") and e.message.starts_with("line 2: the location")
    return
  }

  for place in [first] + more.map(entry => entry.2) {
    expect defects[0].choices(:location).has(place.path)
  }
}

test "a mistake is reported with its line" {
  expect complaint(headings + "D1,,T,S,,A\nD2,,T,,,A") == "line 3: the status can't be blank"
  expect complaint(headings + "D1,,T,S,,;") == "line 2: the location can't be blank"
  expect complaint(headings + "D1,,T,S,,A\n D1,,T,S,,B") == "line 3: D1 is also on line 2"
  expect complaint(headings + "D1,,T")
    == "a row has a different number of cells than the header, on line 2"
  expect complaint(headings + "D1,Leaks, badly,T,S,,A")
    == "a row has a different number of cells than the header, on line 2"
  expect complaint("Trade," + headings) == "two columns are named trade"
  expect complaint("id,description,trade,status,locations\n")
    == "there's no column named contractor"
  expect complaint("") == "there's no column named id"
  expect complaint([255]) == "the file isn't UTF-8"
}

test "a damaged file is read or refused, without a panic" (position: u16, new_byte: u8?) {
  var input = copy (headings + "D1,\"a,b\",T,S,C,A/L1;楼/L2\n").bytes
  at = Int(position) % input.size
  if new_byte is some(byte) { input[at] = byte } else { input.truncate(at) }
  _ = complaint(input)
}

fn described(id: Str, description: Str) -> Defect {
  Defect.of(Draft { id, description, trade: "T", status: "S", locations: ["B", "A/L1"] })
}

test "a cell is quoted only for a comma, a double quote or a line break" {
  (description, cell) = each(
    ("a,b", `"a,b"`),
    (`12"`, `"12"""`),
    ("a\rb", "\"a\rb\""),
    ("a\nb", "\"a\nb\""),
    ("=1; 'a'\tb", "=1; 'a'\tb"),
    ("\u{feff}a", "\u{feff}a"),
    ("", ""),
  )
  expect write([described("007", description)]) == "{headings}007,{cell},T,S,,B;A/L1\n"
}

// What CSV, a spreadsheet or an import might treat specially.
table Hazard      | text: Str {
  letter          | "a"
  comma           | ","
  quote           | `"`
  apostrophe      | "'"
  formula         | "="
  backslash       | `\`
  space           | " "
  wide_space      | "\u{3000}"
  byte_order_mark | "\u{feff}"
}

type Word = [Hazard; 3]
type Break = cr | lf | cr_lf | other(Char)

fn spelled(word: Word) -> Text { word.map(hazard => hazard.text).join("") }

test "what's written reads back with every field the same" (rows: List<([Word; 7], [Break; 2])>) {
  var defects = List<Defect>()
  for (words, breaks) in rows {
    [id, description, trade, status, contractor, block, room] =
      words.map(word => spelled(word)) else panic("there are seven words")
    gap = breaks.map(own => match own {
      :cr => Text("\r")
      :lf => "\n"
      :cr_lf => "\r\n"
      :other(letter) => "{letter}"
    })

    draft = Draft {
      id,
      description: description + gap.join("") + description,
      trade,
      status,
      contractor,
      locations: ["{block}/{room}", room],
    }

    found = Defect.of(draft) catch defect.BadName(_) { continue }
    if defects.all(other => other.id != found.id) { defects.push(found) }
  }

  expect read(write(defects)) == defects
}
