import system
import ./samples { Contractor, Place, Sample, Status, Step, Trade, survivors }

// The escapes are the private-use characters that stand for bad bytes in an argument.
type Piece = letter(Char) | byte(u8) | escape(u8)
type Field = description | trade | status | contractor | location | id

fn typed_bytes(pieces: [Piece]) -> List<u8> {
  middle = pieces.flat_map(piece => match piece {
    :letter(letter) => copy "{letter}".bytes
    :byte(byte) => [byte]
    :escape(byte) => copy "{Char.of(0x10fe00 + u32(byte)) else panic("it's a character")}".bytes
  })

  concat(["<", middle, ">"])
}

test "an edit stores a description just as it was typed, or refuses it if it isn't UTF-8" (
  pieces: List<Piece>,
  is_new: Bool,
) {
  var register = Register.new()
  register.apply(:put(samples.at("D1", ["A"])))
  typed = typed_bytes(pieces)
  description = system.decode_file_name(typed)
  made = {
    if is_new {
      add(register, "D2", Addition { trade: "T", status: "S", location: ["A"], description })
    } else {
      amend(register, "D1", Amendment {
        trade: none,
        status: none,
        contractor: none,
        location: [],
        description,
      })
    }
  } catch _ {
    expect typed.utf8() is none
    return
  }

  expect made is :put(stored) and stored.description.bytes == typed
}

test "no field of an edit takes bytes that aren't UTF-8" (pieces: List<Piece>, field: Field) {
  typed = typed_bytes(pieces + [:letter('a'), :byte(0xe9)])
  texts = Field.all.map(own => if own == field { system.decode_file_name(typed) } else { "A" })
  [description, trade, status, contractor, place, id] = texts else panic("there are six fields")
  fields = Addition { trade, status, contractor, location: [place], description }
  expect add(Register.new(), id, fields) fails _
}

// A contractor as a filter or an update names one, where none is the blank.
data Assignee { contractor: Contractor? }

fn Assignee.typed(self) -> Text { @contractor?.name else "" }

test "an update changes just the fields and defects that the model does, or is refused" (
  steps: List<Step>,
  statuses: List<Status>,
  assignees: List<Assignee>,
  places: List<Place>,
  trade: Trade?,
  status: Status?,
  assignee: Assignee?,
) {
  if trade is none and status is none and assignee is none { return }
  var index = Index.new()
  for step in steps { index.apply(step.change()) }

  var model = survivors(steps), matched = 0, changed = 0
  for edit sample in model {
    is_match = (statuses.is_empty() or statuses.has(sample.status))
      and (assignees.is_empty() or assignees.has(Assignee { contractor: sample.contractor }))
      and (places.is_empty()
        or places.any(place => sample.paths().any(path => "{path}/".starts_with("{place.path}/"))))
    if not is_match { continue }
    updated = Sample {
      ..sample,
      trade: trade else sample.trade,
      status: status else sample.status,
      contractor: if assignee is some(given) { given.contractor } else { sample.contractor },
    }

    matched += 1
    changed += Int(updated != sample)
    sample = updated
  }

  filters = Filters {
    status: statuses.map(known => Text(known.name)),
    contractor: assignees.map(known => known.typed()),
    location: places.map(known => Text(known.path)),
  }

  request = Update {
    set_trade: trade.map(known => Text(known.name)),
    set_status: status.map(known => Text(known.name)),
    set_contractor: assignee?.typed(),
    expected: matched,
  }

  for wrong in 0..=model.size + 1 {
    if wrong == matched { continue }
    expect update(index, filters, Update {
      ..request,
      expected: wrong,
    }) fails Refusal.unexpected_total(matched, wrong)
  }

  edits = update(index, filters, request)
  expect edits.size == changed
  index.apply_all(edits)
  expect index.register.into_defects() == model.map(sample => sample.defect())
}
