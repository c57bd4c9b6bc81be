// The letters that the commissioner is answering, and the clerk's search. None of it is saved.
import worker
import ./attention
import ./clerk { Brief, Offer }
import ./people/family { FamilyId }
import ./people/letters { Letter }
import ./session

data Findings { brief: Brief, found: List<Offer> }

// The writers whose offers are on show.
var writers = Set<FamilyId>()

// These go with their brief, so that no offer is ever shown for another year or another game.
var findings: Findings? = none

// An offer is known by its writer and its article's position. The pointer and the focus each keep
// their own, since Tab may scroll a letter out from under the pointer.
var under_pointer: (FamilyId, Int)? = none
var in_focus: (FamilyId, Int)? = none

// The offer that's sketched on the map.
pub live sketched = offer_in_view()

live brief = Brief.of(session.commission)
live is_searching = not @writers.is_empty() and @findings?.brief != @brief

task put_away {
  restart on @brief

  @writers = Set()
  focus_on(none)
}

task search {
  run while @is_searching
  restart on @brief

  asked = @brief else return
  eras = session.eras

  // If the browser can't start a worker, the page has to wait.
  found = await worker.run(() => clerk.search(asked, eras)) else clerk.search(asked, eras)
  @findings = Findings { brief: asked, found }
}

pub fn can_answer(letter: Letter) -> Bool {
  session.is_open and letter.grievance is not none and letter.occasion is not :amendment | :draft
}

pub fn is_answering(letter: Letter) -> Bool { can_answer(letter) and @writers.has(letter.from) }

pub fn toggle(writer: FamilyId) {
  if @writers.has(writer) { _ = @writers.swap_remove(writer) } else { @writers.add(writer) }
}

// It's none while the clerk is searching.
pub fn offers_to(writer: FamilyId) -> List<Offer>? {
  latest = try @findings
  if latest.brief == @brief { clerk.offers(latest.found, writer) } else { none }
}

pub fn adopt(offer: Offer, writer: FamilyId) { session.make(offer.adoption(writer)) }

pub fn is_adopted(offer: Offer, writer: FamilyId) -> Bool {
  session.commission.promised.get(session.generation) == writer
    and session.wording.clauses.get(offer.position) == offer.clause
}

pub fn point_at(offer: (FamilyId, Int)?) { @under_pointer = offer }

pub fn focus_on(offer: (FamilyId, Int)?) {
  @in_focus = offer
  @under_pointer = none
}

// One that's been adopted is the border itself, and no longer a proposal.
fn offer_in_view() -> Offer? {
  (writer, position) = @under_pointer else try @in_focus
  if not session.is_open or attention.paper != :letters or not @writers.has(writer) { return none }
  (try offers_to(writer)).first_where(
    one => one.position == position and not is_adopted(one, writer)
  )
}
