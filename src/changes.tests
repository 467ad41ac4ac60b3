import system
import ./samples

// The escapes are the private-use characters that stand for bad bytes in an argument.
type Piece = letter(Char) | byte(u8) | escape(u8)
type Field = description | trade | status | contractor | location | id

fn typed_bytes(pieces: [Piece]) -> List<u8> {
  middle = pieces.flat_map(piece => match piece {
    :letter(letter) => copy "{letter}".bytes
    :byte(byte) => [byte]
    :escape(byte) => copy "{Char.of(0x10fe00 + u32(byte)) else panic("it's a character")}".bytes
  })

  concat(["<", middle, ">"])
}

test "an edit stores a description just as it was typed, or refuses it if it isn't UTF-8" (
  pieces: List<Piece>,
  is_new: Bool,
) {
  var register = Register.new()
  register.apply(:put(samples.at("D1", ["A"])))
  typed = typed_bytes(pieces)
  description = system.decode_file_name(typed)
  made = {
    if is_new {
      add(register, "D2", Addition { trade: "T", status: "S", location: ["A"], description })
    } else {
      amend(register, "D1", Amendment {
        trade: none,
        status: none,
        contractor: none,
        location: [],
        description,
      })
    }
  } catch _ {
    expect typed.utf8() is none
    return
  }

  expect made is :put(stored) and stored.description.bytes == typed
}

test "no field of an edit takes bytes that aren't UTF-8" (pieces: List<Piece>, field: Field) {
  typed = typed_bytes(pieces + [:letter('a'), :byte(0xe9)])
  texts = Field.all.map(own => if own == field { system.decode_file_name(typed) } else { "A" })
  [description, trade, status, contractor, place, id] = texts else panic("there are six fields")
  fields = Addition { trade, status, contractor, location: [place], description }
  expect add(Register.new(), id, fields) fails _
}
