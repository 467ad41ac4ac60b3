// Turns what a coordinator asks for into edits, or refuses it.
import cli
import ./defect { Defect, Draft }
import ./register { Edit, Register }

pub type Refusal = taken(id: Text)

pub Refusal is Shown {
  fn text(self) -> Text {
    match self {
      :taken(id) => "there's already a defect {id}"
    }
  }
}

pub data Addition {
  trade: Text,
  status: Text,
  contractor: Text = "",
  location: List<Text>,  // a place such as "Blk 1/L2/Kitchen"; repeat it for more
  description: Text = "",
}

pub Addition is cli.Cli

pub fn add(register: Register, id: Str, fields: Addition) -> Edit {
  Addition { trade, status, contractor, location, description } = fields
  added = Defect.of(Draft { id, description, trade, status, contractor, locations: location })
  if register.get(added.id) is not none { fail Refusal.taken(added.id) }
  :put(added)
}
