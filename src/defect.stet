// A building defect, and the filter choices that it counts under.
import bytes { Bytes }
import json { Json }
import unicode

pub type Category = trade | status | contractor | location

// Each place in a path is kept under its full name, so a path can take this many times its own
// size. The spec has no limit, but without one a single row could leave a store too large to load.
const max_levels = 32

// The choice for defects that have no contractor. No real name is blank, so none can clash with it.
pub const no_contractor = ""

// A defect as someone typed it. A blank contractor means that there's none yet.
pub data Draft {
  id: Text,
  description: Text = "",
  trade: Text,
  status: Text,
  contractor: Text = "",
  locations: List<Text>,
}

// A defect whose names have been checked and trimmed. Each location is a path from the outside in,
// such as "Blk 1/L2/Kitchen".
pub type Defect {
  pub readonly id: Text,
  pub readonly description: Text,
  pub readonly trade: Text,
  pub readonly status: Text,
  pub readonly contractor: Text?,
  pub readonly locations: List<Text>,
}

pub Defect is Bytes
pub Defect is Json { writes_null = true }

pub table Flaw      | message: Str {
  blank             | "can't be blank"
  blank_part        | "can't have a blank part between slashes"
  control_character | "can't have a control character"
  semicolon         | "can't have a semicolon, which separates locations"
  chinese_semicolon | "can't have a Chinese semicolon (only ; separates an import's locations)"
  too_deep          | "can't be more than {max_levels} levels deep"
}

pub data BadName { field: Text, flaw: Flaw }

pub BadName is Shown {
  fn text(self) -> Text { "the {@field} {@flaw.message}" }
}

fn clean_name(field: Str, typed: Str) -> Text {
  name = unicode.trim(typed)
  if name.is_empty() { fail BadName { field, flaw: :blank } }
  for character in name.chars {
    if character.is_unsafe_to_print() { fail BadName { field, flaw: :control_character } }
  }

  name
}

fn clean_location(typed: Str) -> Text {
  claim if succeeds { level(:location, result) <= max_levels }

  field = Category.location.name
  path = clean_name(field, typed)
  if path.has(';') { fail BadName { field, flaw: :semicolon } }
  parts = path.split('/').map(part => unicode.trim(part))
  if parts.any(part => part.is_empty()) { fail BadName { field, flaw: :blank_part } }
  cleaned = parts.join("/")
  if Category.location.level_of(cleaned) > max_levels { fail BadName { field, flaw: :too_deep } }

  cleaned
}

// A filter isn't checked for the Chinese semicolon, since an older store may have such a place.
fn new_locations(typed: [Text]) -> List<Text> {
  if typed.any(path => path.contains("；")) {
    fail BadName { field: Category.location.name, flaw: :chinese_semicolon }
  }

  Set.of(typed.map(path => clean_location(path))).keys()
}

fn clean_contractor(typed: Str) -> Text? {
  if unicode.trim(typed).is_empty() { none } else { clean_name(Category.contractor.name, typed) }
}

pub fn clean_id(typed: Str) -> Text { clean_name("id", typed) }

// Returns a value as it's stored. Filters go through this too, so that they match what was saved.
pub fn Category.clean(self, typed: Str) -> Text {
  claim if succeeds { level(self, result) <= max_levels }

  // A blank contractor means none, and no other does.
  claim if self is :contractor {
    (succeeds and result == no_contractor) == unicode.trim(typed).is_empty()
  }

  match self {
    :trade | :status => clean_name(@name, typed)
    :contractor => clean_contractor(typed) else no_contractor
    :location => clean_location(typed)
  }
}

// Whether `value` is `choice` itself or a place inside it, so "A/L1" takes in "A/L1/Bath" but not
// "A/L10".
pub spec fn takes_in(category: Category, choice: [u8], value: [u8]) -> Bool {
  choice == value
    or (category is :location
      and choice.size < value.size
      and value[choice.size] == '/'
      and value[..choice.size] == choice)
}

pub fn is_within(path: Str, place: Str) -> Bool {
  claim result == takes_in(:location, place, path)

  path.starts_with(place) and (path.size == place.size or path[place.size] == '/')
}

// A block is at level 1, its floors are at 2, and so on.
pub spec fn level(category: Category, choice: [u8]) -> Int {
  if category is :location { 1 + choice.count(byte => byte == '/') } else { 1 }
}

pub fn Category.level_of(self, value: Str) -> Int {
  claim result == level(self, value)

  if self is :location { 1 + value.bytes.count(byte => byte == '/') } else { 1 }
}

// Whether choosing `choice` in its category shows a defect, going by the defect's own fields.
pub spec fn is_under(defect: Defect, category: Category, choice: [u8]) -> Bool {
  match category {
    :trade => defect.trade == choice
    :status => defect.status == choice
    :contractor => (defect.contractor else no_contractor) == choice
    :location => any path in defect.locations { takes_in(category, choice, path) }
  }
}

// Returns the places that hold `value`, outermost first, and then `value` itself. Only locations
// nest, so the slash in a contractor such as "Ravi s/o Muthu" is part of the name.
pub fn Category.lineage(self, value: Str) -> List<Str> {
  claim every choice: Text { result.has(choice) == takes_in(self, choice, value) }
  claim result.size == level(self, value)

  var choices = List<Str>()
  if self is :location {
    for at, byte in value.bytes {
      if byte == '/' { choices.push(value[..at]) }
    }
  }

  choices.push(value)
  choices
}

// Returns a value without the places that hold it.
pub fn Category.own_name(self, value: Str) -> Str {
  if self is :location and value.find_last('/') is some(at) { value[at + 1..] } else { value }
}

// Whether what was typed as one location is really several, with a Chinese semicolon between them.
pub spec fn joins_places(typed: Str) -> Bool { typed.contains("；") }

pub type FieldChange<T> = keep | set(T)

// Checked and trimmed values to give to a defect.
pub type Revision {
  pub readonly trade: FieldChange<Text> = :keep,
  pub readonly status: FieldChange<Text> = :keep,
  pub readonly contractor: FieldChange<Text?> = :keep,
  pub readonly locations: FieldChange<List<Text>> = :keep,
  pub readonly description: FieldChange<Text> = :keep,
}

// Checks the fields that were typed, whether for a new defect, an amendment or an update.
pub inline fn Revision.of(
  trade: Str?,
  status: Str?,
  contractor: Str?,
  locations: [Text] = [],
  description: Str? = none,
) -> Revision {
  // It keeps just the fields that aren't given.
  claim if succeeds {
    (result.trade is :keep) == (trade is none)
      and (result.status is :keep) == (status is none)
      and (result.contractor is :keep) == (contractor is none)
      and (result.locations is :keep) == locations.is_empty()
      and (result.description is :keep) == (description is none)
  }

  // A blank contractor leaves a defect with none, and any other is stored as a filter would name
  // it.
  claim if succeeds and contractor is some(typed) {
    name = Category.contractor.clean(typed)
    result.contractor is :set(stored)
      and if name == no_contractor { stored is none } else { stored == name }
  }

  var revision = Revision {}
  if trade is some(typed) { revision.trade = :set(Category.trade.clean(typed)) }
  if status is some(typed) { revision.status = :set(Category.status.clean(typed)) }
  if contractor is some(typed) { revision.contractor = :set(clean_contractor(typed)) }
  if not locations.is_empty() { revision.locations = :set(new_locations(locations)) }
  if description is some(typed) { revision.description = :set(unicode.trim(typed)) }
  revision
}

spec fn FieldChange.turns<T: Equal>(self, before: T, after: T) -> Bool {
  match self {
    :keep => after == before
    :set(value) => after == value
  }
}

pub inline fn Defect.revised(take self, take revision: Revision) -> Defect {
  claim result.id == old @id
  claim (old revision).trade.turns(old @trade, result.trade)
  claim (old revision).status.turns(old @status, result.status)
  claim (old revision).contractor.turns(old @contractor, result.contractor)
  claim (old revision).locations.turns(old @locations, result.locations)
  claim (old revision).description.turns(old @description, result.description)

  if take revision.trade is :set(value) { @trade = value }
  if take revision.status is :set(value) { @status = value }
  if take revision.contractor is :set(value) { @contractor = value }
  if take revision.locations is :set(value) { @locations = value }
  if take revision.description is :set(value) { @description = value }
  self
}

pub fn Defect.of(draft: Draft) -> Defect {
  claim if succeeds {
    every typed in draft.locations { not joins_places(typed) }
  }

  claim if succeeds {
    every path in result.locations { level(:location, path) <= max_levels }
  }

  id = clean_id(draft.id)
  if draft.locations.is_empty() { fail BadName { field: Category.location.name, flaw: :blank } }

  // A new defect is a blank one that's given every field.
  blank = Defect { id, description: "", trade: "", status: "", contractor: none, locations: [] }
  blank.revised(
    Revision.of(draft.trade, draft.status, draft.contractor, draft.locations, draft.description)
  )
}

// Having no contractor is a blank in a list of choices and in a sheet.
pub fn Defect.contractor_or_blank(self) -> Str {
  if @contractor is some(name) { name } else { no_contractor }
}

// Returns the choices that show this defect. A floor is there once for each of its tagged rooms.
pub fn Defect.choices(self, category: Category) -> List<Str> {
  claim every choice: Text { result.has(choice) == is_under(self, category, choice) }

  match category {
    :trade => [@trade[..]]
    :status => [@status[..]]
    :contractor => [@contractor_or_blank()]
    :location => @locations.flat_map(path => category.lineage(path))
  }
}
