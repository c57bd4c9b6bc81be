// The page's state: the saved commission, and all that follows from it.
import storage
import ./history
import ./law/commission as commissions { Commission }
import ./law/treaty { Treaty }
import ./settlement

// On this island, the first eruption comes between the baker and her oven.
const first_island = 63

live saved = storage.slot("commission", Commission(first_island))

pub live commission = @saved.value
live island_number = @commission.island
pub live eras = history.unfold(@island_number)

pub live generation = @commission.generation()
pub live era = @eras[@generation]

live past_wordings: List<Treaty> = @commission.wordings[..@commission.generation()]
live past_lots = settlement.chronicle(@past_wordings, @eras)

pub live wording = @commission.wordings[@generation]
pub live settled = settlement.settle(@wording, @era, @past_lots[..@generation])

pub live is_drafting = @commission.generation() == 0

// The clause that's been amended in the generation on show.
pub live amended = @commission.amended(@generation)

// Whether the wording on show is the one that's being worked on.
pub live is_open = not @commission.is_closed

pub fn can_change(position: Int) -> Bool { @is_open and (@amended is none or @amended == position) }

// A wording of none is ignored.
pub fn reword(proposed: Treaty?) {
  new_wording = proposed else return
  change(it => _ = it.reword(new_wording))
}

pub fn withdraw_amendment() { reword(copy @commission.inherited(@generation)) }

pub fn advance() { change(it => it.advance()) }

// Does nothing if another tab has moved the commission on, and this one hasn't heard yet.
fn change(make_change: pure fn(edit Commission)) {
  seen = @commission
  @saved.change(it => if it == seen { make_change(edit it) })
}
