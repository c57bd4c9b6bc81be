// The clerk, who tries every amendment that a generation could make, and offers the best of those
// that would answer a letter.
import ./history { Era }
import ./land/grid { Layer }
import ./law/border { Leg }
import ./law/clause { Clause }
import ./law/commission { Commission, Promise }
import ./law/drafting
import ./law/territory { Republic, Standing }
import ./law/treaty { Treaty }
import ./people/family { FamilyId }
import ./settlement { Settlement, at_peace, chronicle, settle }
import ./terms

// All that the clerk goes by. The present generation's own amendment and word aren't in it.
pub type Brief { island: Int, wordings: List<Treaty>, promises: List<Promise> }
  where wordings.size > 0

// A draft isn't amended, so there's no brief until it's signed.
pub fn Brief.of(commission: Commission) -> Brief? {
  now = commission.generation()
  if now == 0 { return none }
  Brief {
    island: commission.island,
    wordings: commission.wordings[..now],
    promises: commission.promises_before(now),
  }
}

// An amendment that would pass, and what it would change from the inherited words.
pub type Offer {
  pub readonly position: Int,
  pub readonly clause: Clause,
  pub readonly legs: List<Leg>,
  pub readonly put_right: List<FamilyId>,
  pub readonly upset: List<FamilyId>,
  pub readonly at_peace: Int,
  ground_moved: Int,
}

// Every amendment that would pass. It's the same whoever wrote, so one search answers every letter.
pub fn search(brief: Brief, eras: [Frozen<Era>]) -> List<Offer> {
  require brief.wordings.size < eras.size

  era = eras[brief.wordings.size]
  inherited = brief.wordings[brief.wordings.size - 1]
  earlier = chronicle(brief.wordings, eras)
  before = settle(inherited, era, earlier)
  var found = List<Offer>()
  for position, was in inherited.clauses {
    for clause in drafting.every_clause(was.phrase.part, era.land) {
      wording = inherited.with_replaced(position, clause) else panic("the clause doesn't fit")
      after = settle(wording, era, earlier)
      if terms.objection(after, before, brief.promises, era.families) is none {
        found.push(Offer.of(position, clause, before, after))
      }
    }
  }

  found
}

fn Offer.of(position: Int, clause: Clause, before: Settlement, after: Settlement) -> Offer {
  families = List.filled_by(after.lots.size, id => id)
  Offer {
    position,
    clause,
    legs: after.legs,
    put_right: families.filter(id => after.has_peace(id) and not before.has_peace(id)),
    upset: families.filter(id => before.has_peace(id) and not after.has_peace(id)),
    at_peace: at_peace(after.lots),
    ground_moved: ground_moved(before.standings, after.standings),
  }
}

// Ground that stays disputed hasn't moved, even if the reason is new.
fn ground_moved(before: Layer<Standing>, after: Layer<Standing>) -> Int {
  var cells = 0
  for cell, was in before {
    if holder(was) != holder(after[cell]) { cells += 1 }
  }

  cells
}

fn holder(standing: Standing) -> Republic? {
  if standing is :held(republic) { republic } else { none }
}

// For each article in turn, the best of those found that put the writer right. Of equals, it's the
// one that was tried first.
pub fn offers(found: [Offer], writer: FamilyId) -> List<Offer> {
  var best = List<Offer>()
  for position in 0..treaty.most_clauses {
    answers = found.filter(one => one.position == position and one.put_right.has(writer))
    best.push(answers.min_by(one => (-one.at_peace, one.ground_moved)) else continue)
  }

  best
}
