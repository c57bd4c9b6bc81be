// The named things that a treaty can refer to.
import ./grid { Cell }

// `fate` says how such a thing is lost.
pub table Kind | fate: Str {
  cape         | "was swallowed by new coast"
  stream       | "ran dry when lava sealed its spring"
  summit       | "was blown away"
  chapel       | "was buried by lava"
  tree         | "was burned and buried"
  mill         | "was buried by lava"
  cairn        | "was buried by lava"
  cone         | "was buried by newer lava"
}

// A landmark's position in its island's list. The list only grows, so an id is never given again.
pub type LandmarkId = Int

// A cape's site is its tip, and a stream's is its spring. A stream that's lost leaves a dry bed.
pub data Landmark {
  name: Text,
  kind: Kind,
  site: Cell,
  lost_in: Int? = none,
  dry_bed: List<Cell> = [],
} where dry_bed.is_empty() or (lost_in is not none and dry_bed[0] == site)

pub fn Landmark.stands(self) -> Bool { @lost_in is none }

// What it's called as a single point, in the middle of a sentence.
pub fn Landmark.point_name(self) -> Text {
  if @kind == :stream { "the spring of {@name}" } else { @name }
}

// A name as the map has it.
pub fn without_the(name: Str) -> Str {
  name.strip_prefix("the ") else name.strip_prefix("The ") else name
}

// The map and the articles put this after the name of a landmark that's gone.
pub const lost_tag = "(lost)"

pub fn with_lost_tag(name: Str) -> Text { "{name} {lost_tag}" }
pub fn without_lost_tag(name: Str) -> Str { name.strip_suffix(with_lost_tag("")) else name }
