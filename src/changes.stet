// Turns what a coordinator asks for into edits, or refuses it.
import cli
import ./defect { Defect, Draft }
import ./register { Edit, Register }

pub type Refusal = taken(id: Text) | unknown(id: Text)

pub Refusal is Shown {
  fn text(self) -> Text {
    match self {
      :taken(id) => "there's already a defect {id}"
      :unknown(id) => "there's no defect {id}"
    }
  }
}

pub data Addition {
  trade: Text,
  status: Text,
  contractor: Text = "",
  location: List<Text>,  // a place such as "Blk 1/L2/Kitchen"
  description: Text = "",
}

pub Addition is cli.Cli

pub fn add(register: Register, id: Str, fields: Addition) -> Edit {
  Addition { trade, status, contractor, location, description } = fields
  added = Defect.of(Draft { id, description, trade, status, contractor, locations: location })
  if register.get(added.id) is not none { fail Refusal.taken(added.id) }
  :put(added)
}

pub data Amendment {
  trade: Text?,
  status: Text?,
  contractor: Text?,     // '' leaves it with none
  location: List<Text>,  // replaces all of its locations
  description: Text?,
}

pub Amendment is cli.Cli

pub fn find(register: Register, typed_id: Str) -> read Defect {
  from register

  id = defect.clean_id(typed_id)
  register.get(id) else fail Refusal.unknown(id)
}

// Changes the fields that are given, and keeps the rest.
pub fn amend(register: Register, id: Str, fields: Amendment) -> Edit {
  current = find(register, id)
  :put(Defect.of(Draft {
    id: current.id,
    description: fields.description else current.description,
    trade: fields.trade else current.trade,
    status: fields.status else current.status,
    contractor: fields.contractor else current.contractor else "",
    locations: if fields.location.is_empty() { current.locations } else { fields.location },
  }))
}

pub fn remove(register: Register, id: Str) -> Edit { :remove(find(register, id).id) }
