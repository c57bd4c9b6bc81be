// How posterity judges a commission.
import ./people/census { Lot }
import ./people/family { FamilyId }
import ./people/story
import ./settlement { at_peace }

// Each family counts once for each generation that it lived through. It's rounded down, so 100
// means that nobody ever had a grievance.
pub fn percent_at_peace(lots: [List<Lot>]) -> Int {
  100 * lots.sum(all => at_peace(all)) / max(lots.sum(all => all.size), 1)
}

pub const statue_percent = 94
pub const statue_families = 5

pub table Honor | sentence: Str {
  statue        | "There is a statue of you in both ports."
  street        | "A street is named after you. It runs through both countries."
  pension       | "You are given a pension, half in each currency."
  effigy        | "You are burned in effigy each spring, and it brings the two peoples together."
}

// `kept` is how many of the families that have the commissioner's word end at peace.
pub fn honor(percent: Int, kept: Int) -> Honor {
  claim (result == :statue) == (percent >= 94 and kept >= 5)
  claim (result is :statue | :street) == (percent >= 88)
  claim (result == :effigy) == (percent < 78)

  if percent >= statue_percent and kept >= statue_families { return :statue }
  if percent >= 88 { :street } else if percent >= 78 { :pension } else { :effigy }
}

// Why a score that's high enough for the statue didn't earn it.
pub fn why_no_statue(percent: Int, kept: Int) -> Text? {
  claim (result is not none) == (percent >= 94 and honor(percent, kept) != :statue)

  if percent < statue_percent or kept >= statue_families { return none }
  had = if kept == 0 { "none" } else { "only {kept}" }
  "That is peace enough for a statue. But a statue also needs {statue_families} families who have your word to end at peace, and you have {had}."
}

// The family whose country changed most often, or none if nobody's did.
pub fn most_traveled(lots: [List<Lot>]) -> (FamilyId, Int)? {
  everyone = try lots.last()
  counts = List.filled_by(everyone.size, id => (id, story.changes_of_country(story.of(id, lots))))
  counts.filter(((_, changes)) => changes > 0).max_by(((_, changes)) => changes)
}
