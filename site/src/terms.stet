// When the republics let time move on.
import ./history { Era, year_of }
import ./law/commission { Commission, Promise }
import ./notices { listed }
import ./people/family { Family }
import ./settlement { Settlement, chronicle, settle }

// Why the republics won't pass a wording. `inherited` is what the words that it amends make of
// the same land, and a draft has none. `promises` are those of earlier generations.
pub fn objection(
  proposed: Settlement,
  inherited: read Settlement?,
  promises: [Promise],
  families: [Family],
) -> Text? {
  claim (result is none) == is_acceptable(proposed, inherited, promises)

  // An objection about land comes first.
  claim if inherited is some(before) and not proposed.may_replace(before) {
    result == proposed.objection_in_place_of(before)
  }

  before = inherited else return proposed.objection()
  if proposed.objection_in_place_of(before) is some(about_land) { return about_land }
  broken =
    promises.filter(one => before.has_peace(one.family) and not proposed.has_peace(one.family))
  if broken.is_empty() { return none }
  given =
    broken.map(one => "the {families[one.family].surname} family in {year_of(one.generation)}")
  "You gave your word to {listed(given)}, and this amendment would take their peace."
}

pub spec fn is_acceptable(
  proposed: Settlement,
  inherited: Settlement?,
  promises: [Promise],
) -> Bool {
  before = inherited else return proposed.meets_the_terms()
  proposed.may_replace(before) and every promise in promises {
    if before.has_peace(promise.family) { proposed.has_peace(promise.family) }
  }
}

// Signs the draft, or hands the treaty on to the next generation. It returns false, and changes
// nothing, if the republics object.
pub fn hand_on(edit commission: Commission, eras: [Frozen<Era>]) -> Bool {
  require commission.wordings.size <= eras.size
  spec was = old commission
  spec now = was.generation()
  spec past = chronicle(was.wordings[..now], eras)
  spec proposed = settle(was.wording(), eras[now], past)
  spec inherited = settle(was.inherited(now), eras[now], past)
  claim result
    == if now == 0 {
      proposed.meets_the_terms()
    } else {
      is_acceptable(proposed, inherited, was.promises_before(now))
    }

  claim if result { commission.comes_next_after(was) } else { identical(commission, was) }

  // Whatever the lava does, a signed treaty that's left alone never holds up the game.
  claim if now > 0 and identical(was.wording(), was.inherited(now)) { result }

  // No amendment takes all the land of a republic that had any.
  claim if result and now > 0 {
    (inherited.shares.vesper == 0 or proposed.shares.vesper > 0)
      and (inherited.shares.matin == 0 or proposed.shares.matin > 0)
  }

  // Nor does one take the peace of a family that any earlier generation gave its word to.
  claim every g in 0..now {
    if result and was.promised.get(g) is some(id) and 0 <= id < eras[now].families.size {
      inherited.lots[id].grievance() is not none or proposed.lots[id].grievance() is none
    }
  }

  // No treaty is signed that takes a republic's port from it.
  claim if result and now == 0 {
    proposed.standings[eras[0].land.ports.west] == :held(:vesper)
      and proposed.standings[eras[0].land.ports.east] == :held(:matin)
  }

  generation = commission.generation()
  era = eras[generation]
  earlier = chronicle(commission.wordings[..generation], eras)
  before = if generation == 0 {
    none
  } else {
    some(settle(commission.inherited(generation), era, earlier))
  }

  after = settle(commission.wording(), era, earlier)
  promises = commission.promises_before(generation)
  if objection(after, before, promises, era.families) is not none { return false }
  if before is some(was_so) {
    proof settlement.keeps_some_land(after, was_so)
  }

  commission.advance()
  true
}
