// When the republics let time move on.
import ./history { Era }
import ./law/commission { Commission }
import ./settlement { Settlement, chronicle, settle }

// Why the republics won't pass a wording. `inherited` is what the words that it amends make of
// the same land, and a draft has none.
pub fn objection(proposed: Settlement, inherited: read Settlement?) -> Text? {
  claim (result is none) == is_acceptable(proposed, inherited)

  before = inherited else return proposed.objection()
  proposed.objection_in_place_of(before)
}

spec fn is_acceptable(proposed: Settlement, inherited: Settlement?) -> Bool {
  if inherited is some(before) { proposed.may_replace(before) } else { proposed.meets_the_terms() }
}

// Signs the draft, or hands the treaty on to the next generation. It returns false, and changes
// nothing, if the republics object.
pub fn hand_on(edit commission: Commission, eras: [Frozen<Era>]) -> Bool {
  require commission.wordings.size <= eras.size
  spec was = old commission
  spec now = was.generation()
  spec past = chronicle(was.wordings[..now], eras)
  spec proposed = settle(was.wording(), eras[now], past)
  spec inherited = settle(was.inherited(now), eras[now], past)
  claim result
    == if now == 0 { proposed.meets_the_terms() } else { proposed.may_replace(inherited) }
  claim if result { commission.comes_next_after(was) } else { identical(commission, was) }

  // Whatever the lava does, a signed treaty that's left alone never holds up the game.
  claim if now > 0 and identical(was.wording(), was.inherited(now)) { result }

  // No amendment takes all the land of a republic that had any.
  claim if result and now > 0 {
    (inherited.shares.vesper == 0 or proposed.shares.vesper > 0)
      and (inherited.shares.matin == 0 or proposed.shares.matin > 0)
  }

  // No treaty is signed that takes a republic's port from it.
  claim if result and now == 0 {
    proposed.standings[eras[0].land.ports.west] == :held(:vesper)
      and proposed.standings[eras[0].land.ports.east] == :held(:matin)
  }

  generation = commission.generation()
  era = eras[generation]
  earlier = chronicle(commission.wordings[..generation], eras)
  before = if generation == 0 {
    none
  } else {
    some(settle(commission.inherited(generation), era, earlier))
  }

  if objection(settle(commission.wording(), era, earlier), before) is not none { return false }
  commission.advance()
  true
}
