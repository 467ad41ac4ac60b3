// Turns what a coordinator asks for into edits, or refuses it.
import cli
import system
import ./defect { Category, Defect, Draft, Revision }
import ./filters { Filters }
import ./index { Index }
import ./register { Edit, Register }
import ./selection { shown_by, shows }

pub type Refusal =
  | taken(id: Text)
  | unknown(id: Text)
  | description_not_utf8
  | unexpected_total(matched: Size, expected: Total)

pub Refusal is Shown {
  fn text(self) -> Text {
    match self {
      :taken(id) => "there's already a defect {id}"
      :unknown(id) => "there's no defect {id}"
      :description_not_utf8 => "the description isn't UTF-8"
      :unexpected_total(matched, expected) =>
        "nothing was updated: {matched} matched, not the {expected} expected"
    }
  }
}

// An argument comes with its bad bytes escaped as private-use characters, and those characters
// escaped in turn. A name refuses them all, but a description can have any character.
fn typed_description(argument: Str) -> Text {
  system.raw_name_bytes(argument).into_text() else fail Refusal.description_not_utf8
}

pub data Addition {
  trade: Text,
  status: Text,
  contractor: Text = "",
  location: List<Text>,  // a place such as "Blk 1/L2/Kitchen"
  description: Text = "",
}

pub Addition is cli.Cli

pub fn add(register: Register, id: Str, fields: Addition) -> Edit {
  Addition { trade, status, contractor, location, .. } = fields
  description = typed_description(fields.description)
  added = Defect.of(Draft { id, description, trade, status, contractor, locations: location })
  if register.get(added.id) is not none { fail Refusal.taken(added.id) }
  :put(added)
}

pub data Amendment {
  trade: Text?,
  status: Text?,
  contractor: Text?,     // '' leaves it with none
  location: List<Text>,  // replaces all of its locations
  description: Text?,
}

pub Amendment is cli.Cli

pub fn find(register: Register, typed_id: Str) -> read Defect {
  from register

  id = defect.clean_id(typed_id)
  register.get(id) else fail Refusal.unknown(id)
}

spec fn Amendment.is_acceptable(self) -> Bool {
  (@trade is not some(trade) or Category.trade.clean(trade) succeeds)
    and (@status is not some(status) or Category.status.clean(status) succeeds)
    and (@contractor is not some(contractor) or Category.contractor.clean(contractor) succeeds)
    and (@description is not some(given) or typed_description(given) succeeds)
    and every typed in @location {
      Category.location.clean(typed) succeeds and not defect.joins_places(typed)
    }
}

// Changes the fields that are given, and keeps the rest.
pub fn amend(register: Register, id: Str, fields: Amendment) -> Edit {
  // It's refused just for what's given, whatever the defect has in its other fields.
  claim succeeds == (find(register, id) succeeds and fields.is_acceptable())

  // A field that isn't given stays just as it's stored.
  claim if succeeds {
    stored = find(register, id)
    result is :put(new)
      and new.id == stored.id
      and (fields.description is not none or new.description == stored.description)
      and (fields.trade is not none or new.trade == stored.trade)
      and (fields.status is not none or new.status == stored.status)
      and (fields.contractor is not none or new.contractor == stored.contractor)
      and (not fields.location.is_empty() or new.locations == stored.locations)
  }

  current = find(register, id)
  description = fields.description.map(given => typed_description(given))
  revision =
    Revision.of(fields.trade, fields.status, fields.contractor, fields.location, description)
  :put(current.revised(revision))
}

pub fn remove(register: Register, id: Str) -> Edit { :remove(find(register, id).id) }

pub type Total = Int where it >= 0, "has to be at least 0"

pub data Update {
  set_trade: Text?,
  set_status: Text?,
  set_contractor: Text?,  // '' leaves them with none
  expected: Total,        // refuse unless this many defects match
}
  where set_trade is not none or set_status is not none or set_contractor is not none,
    "--set-trade, --set-status or --set-contractor is needed"

pub Update is cli.Cli { expected as "--expect N" }

fn Update.revision(self) -> Revision { Revision.of(@set_trade, @set_status, @set_contractor) }

// Returns an edit for each match that doesn't have the new names already.
pub fn update(index: Index, filters: Filters, request: Update) -> List<Edit> {
  // It's refused just for a bad name, or if the query's total isn't the one that's expected.
  claim if index.is_filed() {
    succeeds
      == (request.revision() succeeds
        and filters.selected() returns selected
        and shown_by(selected, index.register.slots).size == request.expected)
  }

  // It removes nothing, and replaces just the defects that the query shows and the names change.
  claim if succeeds {
    every change in result { change is :put(_) }
  }

  claim if succeeds and index.is_filed() {
    every new: Defect {
      result.has(:put(new)) == any current: Defect {
        index.register.holds(current)
          and shows(filters.selected(), current)
          and new == current.revised(request.revision())
          and new != current
      }
    }
  }

  revision = request.revision()
  matches = filters.matches(index)
  if matches.size != request.expected {
    fail Refusal.unexpected_total(matches.size, request.expected)
  }

  var edits = List<Edit>()
  spec matched = matches
  for done, current in take matches {
    invariant every new: Defect {
      edits.has(:put(new))
        == any earlier in matched[..done] { new == earlier.revised(revision) and new != earlier }
    }

    revised = current.revised(revision)
    if revised != current { edits.push(:put(revised)) }
  }

  edits
}
