// The clerk, who tries every amendment that a generation could make, and offers the best of those
// that would answer a letter.
import ./history { Era }
import ./land/grid { Layer, cell_count }
import ./law/border { Leg }
import ./law/clause { Clause }
import ./law/commission { Commission, Promise }
import ./law/drafting
import ./law/sitting { Move, Sitting }
import ./law/territory { Republic, Standing }
import ./law/treaty { Treaty }
import ./people/family { FamilyId }
import ./settlement { Settlement, at_peace, chronicle, settle }
import ./terms

// All that the clerk goes by. The present generation's own amendment and word aren't in it.
pub type Brief { island: Int, wordings: List<Treaty>, promises: List<Promise> }
  where wordings.size > 0

// A draft isn't amended, so there's no brief until it's signed.
pub fn Brief.of(commission: Commission) -> Brief? {
  now = commission.generation()
  if now == 0 { return none }
  Brief {
    island: commission.island,
    wordings: commission.wordings[..now],
    promises: commission.promises_before(now),
  }
}

fn Brief.inherited(self) -> read Treaty { @wordings[@wordings.size - 1] }

// An amendment that would pass, and what it would change from the inherited words.
pub type Offer {
  pub readonly position: Int,
  pub readonly clause: Clause,
  pub readonly legs: List<Leg>,
  pub readonly put_right: List<FamilyId>,
  pub readonly upset: List<FamilyId>,
  pub readonly at_peace: Int,
  ground_moved: Int,
}

// Every amendment that would pass. It's the same whoever wrote, so one search answers every letter.
pub fn search(brief: Brief, eras: [Frozen<Era>]) -> List<Offer> {
  require brief.wordings.size < eras.size
  spec past = chronicle(brief.wordings, eras)
  spec unamended = outcome(brief.inherited(), brief, eras)
  spec land = eras[brief.wordings.size].land

  // Each names only what stands, and is just what came of trying it.
  claim every offer in result {
    drafting.is_sayable(offer.clause, land)
      and try_out(offer.position, offer.clause, brief, eras, past, unamended) == offer
  }

  // He misses none.
  claim every position, was in brief.inherited().clauses {
    every clause: Clause {
      if clause.phrase.part == was.phrase.part
          and drafting.is_sayable(clause, land)
          and try_out(position, clause, brief, eras, past, unamended) is some(offer) {
        result.has(offer)
      }
    }
  }

  earlier = chronicle(brief.wordings, eras)
  before = settle(brief.inherited(), eras[brief.wordings.size], earlier)
  amendments = drafting.every_amendment(brief.inherited(), eras[brief.wordings.size].land)
  found =
    amendments.filter_map(one => try_out(one.position, one.clause, brief, eras, earlier, before))
  prove every one in amendments {
    if try_out(one.position, one.clause, brief, eras, past, unamended) is some(offer) {
      found.has(offer)
    }
  }

  prove every position, was in brief.inherited().clauses {
    every clause: Clause {
      if clause.phrase.part == was.phrase.part and drafting.is_sayable(clause, land) {
        any one in amendments { one.position == position and identical(one.clause, clause) }
      }
    }
  }

  found
}

// It's none unless the amendment would pass. `earlier` and `before` are the same for every clause,
// so they're worked out just once.
fn try_out(
  position: Int,
  clause: Clause,
  brief: Brief,
  eras: [Frozen<Era>],
  earlier: [Frozen<Settlement>],
  before: Settlement,
) -> Offer? {
  proved require brief.wordings.size < eras.size
    and identical(earlier, chronicle(brief.wordings, eras))
  proved require identical(before, outcome(brief.inherited(), brief, eras))
  claim (result is not none) == would_pass(position, clause, brief, eras)
  claim if result is some(offer) {
    offer.position == position and offer.clause == clause and is_true(offer, brief, eras)
  }

  era = eras[brief.wordings.size]
  after = settle(try brief.inherited().with_replaced(position, clause), era, earlier)
  if terms.objection(after, before, brief.promises, era.families) is not none { return none }
  Offer.of(position, clause, before, after)
}

// What a wording makes of the land in the brief's generation.
spec fn outcome(wording: Treaty, brief: Brief, eras: [Frozen<Era>]) -> Settlement {
  settle(wording, eras[brief.wordings.size], chronicle(brief.wordings, eras))
}

spec fn would_pass(position: Int, clause: Clause, brief: Brief, eras: [Frozen<Era>]) -> Bool {
  opaque

  wording = brief.inherited().with_replaced(position, clause) else return false
  before = outcome(brief.inherited(), brief, eras)
  terms.is_acceptable(outcome(wording, brief, eras), before, brief.promises)
}

// It would pass, and says just what would come of it.
spec fn is_true(offer: Offer, brief: Brief, eras: [Frozen<Era>]) -> Bool {
  opaque

  wording = brief.inherited().with_replaced(offer.position, offer.clause) else return false
  would_pass(offer.position, offer.clause, brief, eras)
    and offer.describes(outcome(brief.inherited(), brief, eras), outcome(wording, brief, eras))
}

spec fn Offer.describes(self, before: Settlement, after: Settlement) -> Bool {
  @legs == after.legs
    and @at_peace == at_peace(after.lots)
    and @ground_moved == ground_moved(before.standings, after.standings)
    and every id: FamilyId {
      @put_right.has(id) == (after.has_peace(id) and not before.has_peace(id))
        and @upset.has(id) == (before.has_peace(id) and not after.has_peace(id))
    }
}

fn Offer.of(position: Int, clause: Clause, before: Settlement, after: Settlement) -> Offer {
  require before.lots.size == after.lots.size
  claim result.position == position and result.clause == clause and result.describes(before, after)

  families = List.filled_by(after.lots.size, id => id)
  Offer {
    position,
    clause,
    legs: after.legs,
    put_right: families.filter(id => after.has_peace(id) and not before.has_peace(id)),
    upset: families.filter(id => before.has_peace(id) and not after.has_peace(id)),
    at_peace: at_peace(after.lots),
    ground_moved: ground_moved(before.standings, after.standings),
  }
}

// Ground that stays disputed hasn't moved, even if the reason is new.
fn ground_moved(before: Layer<Standing>, after: Layer<Standing>) -> Int {
  claim result == range_list(0, cell_count).count(cell => {
    before[cell] != after[cell] and (before[cell] is :held(_) or after[cell] is :held(_))
  })

  var cells = 0
  for cell, was in before {
    if holder(was) != holder(after[cell]) { cells += 1 }
  }

  cells
}

fn holder(standing: Standing) -> Republic? {
  if standing is :held(republic) { republic } else { none }
}

// For each article in turn, the best of those found that put the writer right. Of equals, it's the
// one that was tried first.
pub fn offers(found: [Offer], writer: FamilyId) -> List<Offer> {
  claim every offer in result { found.has(offer) and offer.put_right.has(writer) }
  claim every i in 1..result.size { result[i - 1].position < result[i].position }

  // Whatever else would put the writer right, its article has an offer that's at least as good.
  claim every rival in found {
    if rival.put_right.has(writer) and 0 <= rival.position < treaty.most_clauses {
      any offer in result {
        offer.position == rival.position
          and (offer.at_peace > rival.at_peace
            or (offer.at_peace == rival.at_peace and offer.ground_moved <= rival.ground_moved))
      }
    }
  }

  var best = List<Offer>()
  for position in 0..treaty.most_clauses {
    answers = found.filter(one => one.position == position and one.put_right.has(writer))
    best.push(answers.min_by(one => (-one.at_peace, one.ground_moved)) else continue)
  }

  best
}

pub fn Offer.adoption(self, writer: FamilyId) -> Move { :adopt(@position, @clause, writer) }

// Whatever was pending or half made, an offer that's adopted lets time pass, and has done just what
// it said. Nothing calls this but the tests: it's here for its claims.
pub fn after_adopting(
  take sitting: Sitting,
  offer: Offer,
  writer: FamilyId,
  eras: [Frozen<Era>],
) -> Commission? {
  require sitting.commission.wordings.size <= eras.size
  spec now = (old sitting).commission.generation()
  spec is_on_offer = Brief.of((old sitting).commission) is some(brief)
    and not (old sitting).commission.is_closed
    and offers(search(brief, eras), writer).has(offer)
  claim if is_on_offer {
    result is some(passed)
      and passed.promised.get(now) == writer
      and offer.came_true(passed, now, eras)
  }

  prove if is_on_offer and Brief.of(sitting.commission) is some(brief) {
    is_true(offer, brief, eras) and offer.put_right.has(writer)
  }

  sitting.make(offer.adoption(writer), eras[sitting.commission.generation()].land)

  // The game is now the brief's with just that amendment, and owes nobody else its word. So the
  // republics judge it as the clerk did.
  spec adopted = sitting.commission
  prove if is_on_offer and Brief.of((old sitting).commission) is some(brief) {
    adopted.wordings[..now] == brief.wordings
      and adopted.generation() == now
      and adopted.inherited(now) == brief.inherited()
  }

  prove if is_on_offer {
    offer.adoption(writer).is_adoptable((old sitting).commission)
  }

  prove if is_on_offer and Brief.of((old sitting).commission) is some(brief) {
    brief.inherited().with_replaced(offer.position, offer.clause) == adopted.wording()
      and every promise in adopted.promises_before(now) {
        any known in brief.promises { known.family == promise.family }
      }
  }

  prove if is_on_offer and Brief.of((old sitting).commission) is some(brief) {
    terms.is_acceptable(
      outcome(adopted.wording(), brief, eras),
      outcome(brief.inherited(), brief, eras),
      adopted.promises_before(now),
    )
  }

  if terms.hand_on(edit sitting.commission, eras) { sitting.commission } else { none }
}

spec fn Offer.came_true(self, game: Commission, generation: Int, eras: [Frozen<Era>]) -> Bool {
  (inherited, wording) = (game.wordings[generation - 1], game.wordings[generation])
  past = chronicle(game.wordings[..generation], eras)
  inherited.with_replaced(@position, @clause) == wording
    and @describes(
      settle(inherited, eras[generation], past),
      settle(wording, eras[generation], past),
    )
}
