// The letters that the commissioner is answering, and the clerk's search. None of it is saved.
import worker
import ./clerk { Brief, Offer }
import ./people/family { FamilyId }
import ./people/letters { Letter }
import ./session

data Findings { brief: Brief, found: List<Offer> }

// The writers whose offers are on show.
var writers = Set<FamilyId>()

// These go with their brief, so that no offer is ever shown for another year or another game.
var findings: Findings? = none

live brief = Brief.of(session.commission)
live is_searching = not @writers.is_empty() and @findings?.brief != @brief

task put_away {
  restart on @brief

  @writers = Set()
}

task search {
  run while @is_searching
  restart on @brief

  asked = @brief else return
  eras = session.eras

  // If the browser can't start a worker, the page has to wait.
  found = await worker.run(() => clerk.search(asked, eras)) else clerk.search(asked, eras)
  @findings = Findings { brief: asked, found }
}

pub fn can_answer(letter: Letter) -> Bool {
  session.is_open and letter.grievance is not none and letter.occasion is not :amendment | :draft
}

pub fn is_answering(letter: Letter) -> Bool { can_answer(letter) and @writers.has(letter.from) }

pub fn toggle(writer: FamilyId) {
  if @writers.has(writer) { _ = @writers.swap_remove(writer) } else { @writers.add(writer) }
}

// It's none while the clerk is searching.
pub fn offers_to(writer: FamilyId) -> List<Offer>? {
  latest = try @findings
  if latest.brief == @brief { clerk.offers(latest.found, writer) } else { none }
}

pub fn adopt(offer: Offer, writer: FamilyId) {
  session.make(:adopt(offer.position, offer.clause, writer))
}

pub fn is_adopted(offer: Offer, writer: FamilyId) -> Bool {
  session.commission.promised.get(session.generation) == writer
    and session.wording.clauses.get(offer.position) == offer.clause
}
