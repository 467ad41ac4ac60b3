// Defects and edits for tests. They have few values, so that generated ones often overlap.
import ./defect { Defect, Draft }
import ./register { Edit }

// The first line of a sheet.
pub const headings = "id,description,trade,status,contractor,locations\n"

pub type Id = d1 | d2 | d3 | d4 | d5
pub type Trade = paint | tiling | wiring
pub type Status = open | closed
pub type Contractor = lim | tan

// "A/L1" is a prefix of "A/L10" without holding it, and two floors each have a bath.
pub table Place | path: Str {
  block         | "A"
  floor         | "A/L1"
  bath          | "A/L1/Bath"
  hall          | "A/L1/Hall"
  upper_bath    | "A/L10/Bath"
  other_floor   | "B/L1"
}

pub data Sample {
  id: Id,
  trade: Trade,
  status: Status,
  contractor: Contractor?,
  place: Place,
  more: [Place?; 2],
}

pub type Step = put(Sample) | remove(Id)

pub fn Sample.paths(self) -> List<Text> {
  var paths: List<Text> = [@place.path]
  for extra in @more {
    if extra is some(place) { paths.push_unique(place.path) }
  }

  paths
}

pub fn Sample.defect(self) -> Defect {
  draft = Draft {
    id: @id.name,
    trade: @trade.name,
    status: @status.name,
    contractor: @contractor?.name else "",
    locations: @paths(),
  }

  Defect.of(draft) catch _ { panic("a sample's names are valid") }
}

pub fn Step.change(self) -> Edit {
  match self {
    :put(sample) => :put(sample.defect())
    :remove(id) => :remove(id.name)
  }
}

// The defects that these steps leave, in the order that they were added.
pub fn survivors(steps: [Step]) -> List<Sample> {
  var samples = List<Sample>()
  for step in steps {
    match step {
      :put(sample) => if samples.find_where(other => other.id == sample.id) is some(at) {
        samples[at] = sample
      } else {
        samples.push(sample)
      }
      :remove(id) => samples.retain(sample => sample.id != id)
    }
  }

  samples
}

// An open painting defect with no contractor.
pub fn at(id: Str, locations: List<Text>) -> Defect {
  Defect.of(Draft { id, trade: "paint", status: "open", locations }) catch _ {
    panic("the names are valid")
  }
}
