// How posterity judges a commission.
import ./people/census { Lot }
import ./people/family { FamilyId }
import ./people/story
import ./settlement { at_peace }

// Each family counts once for each generation that it lived through. It's rounded down, so 100
// means that nobody ever had a grievance.
pub fn percent_at_peace(lots: [List<Lot>]) -> Int {
  100 * lots.sum(all => at_peace(all)) / max(lots.sum(all => all.size), 1)
}

pub table honor(percent: Int) -> Str {
  94..=100 => "There is a statue of you in both ports."
  88..=93  => "A street is named after you. It runs through both countries."
  78..=87  => "You are given a pension, half in each currency."
  else     => "You are burned in effigy each spring, and it brings the two peoples together."
}

// The family whose country changed most often, or none if nobody's did.
pub fn most_traveled(lots: [List<Lot>]) -> (FamilyId, Int)? {
  everyone = try lots.last()
  counts = List.filled_by(everyone.size, id => (id, story.changes_of_country(story.of(id, lots))))
  counts.filter(((_, changes)) => changes > 0).max_by(((_, changes)) => changes)
}
