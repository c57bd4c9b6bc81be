// When the republics let time move on.
import ./history { Era }
import ./law/commission { Commission }
import ./settlement { Settlement, chronicle, settle }

// Why the republics won't pass a wording. They hold an amendment to the same terms as the draft,
// unless the inherited words already break those. `inherited` is what those words make of the same
// land, and a draft has none.
pub fn objection(proposed: Settlement, inherited: read Settlement?) -> Text? {
  claim (result is none) == is_acceptable(proposed, inherited)

  if inherited is some(before) and before.objection() is not none { return none }
  proposed.objection()
}

spec fn is_acceptable(proposed: Settlement, inherited: Settlement?) -> Bool {
  proposed.meets_the_terms() or (inherited is some(before) and not before.meets_the_terms())
}

// Signs the draft, or hands the treaty on to the next generation. It returns false, and changes
// nothing, if the republics object.
pub fn hand_on(edit commission: Commission, eras: [Frozen<Era>]) -> Bool {
  require commission.wordings.size <= eras.size
  spec was = old commission
  spec now = was.generation()
  spec past = chronicle(was.wordings[..now], eras)
  spec proposed = settle(was.wording(), eras[now], past)
  spec inherited = settle(was.inherited(now), eras[now], past)
  claim result == (proposed.meets_the_terms() or (now > 0 and not inherited.meets_the_terms()))
  claim if result { commission.comes_next_after(was) } else { identical(commission, was) }

  // Whatever the lava does, a signed treaty that's left alone never holds up the game.
  claim if now > 0 and identical(was.wording(), was.inherited(now)) { result }

  // No treaty is signed that takes a republic's port from it.
  claim if result and now == 0 {
    proposed.standings[eras[0].land.ports.west] == :held(:vesper)
      and proposed.standings[eras[0].land.ports.east] == :held(:matin)
  }

  generation = commission.generation()
  era = eras[generation]
  earlier = chronicle(commission.wordings[..generation], eras)
  before = if generation == 0 {
    none
  } else {
    some(settle(commission.inherited(generation), era, earlier))
  }

  if objection(settle(commission.wording(), era, earlier), before) is not none { return false }
  commission.advance()
  true
}
