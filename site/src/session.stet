// The page's state: the saved commission, and all that follows from it.
import storage
import ./animation
import ./attention
import ./history
import ./land/landmark { LandmarkId }
import ./law/commission as commissions { Commission, IslandNumber, generations }
import ./law/sitting as sittings { HalfMade, Move, Sitting }
import ./law/treaty { Treaty }
import ./naming
import ./people/family { FamilyId }
import ./settlement { Settlement }
import ./terms

// On this island, the first eruption comes between the baker and her oven.
const first_island = 639

live saved =
  storage.slot("commission", Commission(first_island), on.outside_change: hear_other_tab())

// An earlier generation that's on show in place of the present one.
var looked_back_at: Int? = none

// A new phrase that still has an empty blank, and the game that it was begun in, less its names.
data Unfinished { choice: HalfMade, game: Commission }

// It isn't saved, and nothing is traced from it.
var unfinished: Unfinished? = none

pub live commission = @saved.value
pub live sitting = Sitting { commission: @commission, half_made: @unfinished?.choice }
live island_number = @commission.island
pub live eras = history.unfold(@island_number)

live past_wordings: List<Treaty> = @commission.wordings[..@commission.generation()]
live past = settlement.chronicle(@past_wordings, @eras)

// These describe what's on show. The border is traced from the era and the wording whenever either
// changes, even in the middle of an eruption. The era has the surveyors' names, so any name that's
// shown comes from `landmarks`.
pub live generation = min(@looked_back_at else generations, @commission.generation())
pub live era = era_on_show()
pub live landmarks = naming.landmarks(@era.land.landmarks, @commission)
pub live wording = @commission.wordings[@generation]
pub live settled = settle(@wording)
pub live amended = @commission.amended(@generation)

// How things stood before this generation's amendment, and at the end of the generation before.
live inherited_wording = @commission.wordings[max(@generation - 1, 0)]

pub live inherited = if @amended is none { @settled } else { settle(@inherited_wording) }

// Who had the commissioner's word when the generation on show began, and who has it with that
// generation's own.
pub live inherited_promises = @commission.promises_before(@generation)
pub live promises = @commission.promises_before(@generation + 1)

pub live former = if @generation == 0 { none } else { some(@past[@generation - 1]) }

// The map shows the border of the generation before, and beside the report, every earlier one.
pub live former_legs = if @has_report and attention.paper == :report {
  @past.flat_map(one => one.legs)
} else {
  @former?.legs else []
}

// Every family's lot in each generation, up to the one on show.
pub live lots_so_far = @past[..@generation].map(one => one.lots) + [@settled.lots]

// Where the mountain is smoking, which is where it will next break out.
pub live next_vent = @eras.get(@generation + 1).map(next => next.flows[@generation].vent)

pub live is_erupting = animation.is_playing

// Whether the wording on show can be worked on.
pub live is_open =
  @generation == @commission.generation() and not @commission.is_closed and not @is_erupting

pub live has_report = @commission.is_closed and @generation == @commission.generation()
pub live is_drafting = @commission.generation() == 0

pub live nameable = if @is_open { naming.nameable(@commission, @eras) } else { List<LandmarkId>() }

// Why the republics won't pass the wording on show.
pub live objection = if @is_open {
  before = if @is_drafting { none } else { some(@inherited.value) }
  terms.objection(@settled, before, @inherited_promises, @era.families)
} else {
  none
}

fn settle(words: Treaty) -> Frozen<Settlement> {
  Frozen.of(settlement.settle(words, @era, @past[..@generation]))
}

fn era_on_show() -> Frozen<history.Era> {
  share = animation.poured else return @eras[@generation]
  flow = @eras[@generation].flows.last() else return @eras[@generation]
  Frozen.of(@eras[@generation - 1].erupting(flow, share))
}

// The year in which a family was first given the commissioner's word, if it had been by the one on
// show.
pub fn year_promised(id: FamilyId) -> Int? {
  history.year_of((try @promises.first_where(one => one.family == id)).generation)
}

pub fn can_change(position: Int) -> Bool { @is_open and @commission.can_change(position) }

pub fn make(move: Move) {
  if not @is_open { return }
  var next = copy @sitting
  next.make(move, @era.land)
  if next.commission == @commission {
    game = @commission.unnamed()
    @unfinished = next.half_made.map(choice => Unfinished { choice, game })
  } else {
    _ = reset_view_and_save(next.commission)
  }
}

// Returns the reason if the name wasn't given. It isn't an amendment, so a half-made choice stays.
pub fn give_name(id: LandmarkId, typed: Str) -> Text? {
  if not @is_open { return naming.Refusal.not_new.reason() }
  var next = copy @commission
  naming.give(edit next, id, typed, @eras) catch refusal { return refusal.reason() }
  if save(next) {
    none
  } else {
    "Another tab has changed the game, so the name wasn’t given."
  }
}

pub fn look_at(chosen: Int) {
  if chosen != @generation { @unfinished = none }
  @looked_back_at = if chosen < @commission.generation() { chosen } else { none }
}

// Does nothing if the republics object, or the present isn't open to work on.
pub fn advance() {
  var next = copy @commission
  if not @is_open or not terms.hand_on(edit next, @eras) { return }
  if not reset_view_and_save(next) { return }
  attention.turn_to(if @commission.is_closed { :report } else { :letters })
  if not @commission.is_closed { animation.start() }
}

// Returns false if another tab has changed the game that this would have ended.
pub fn begin_again(island: IslandNumber) -> Bool {
  if not reset_view_and_save(Commission(island)) { return false }
  attention.turn_to(:treaty)
  attention.follow(none)
  true
}

// A name that's given there leaves a half-made choice in place, as one that's given here does.
fn hear_other_tab() {
  if @unfinished?.game != @commission.unnamed() { @unfinished = none }
  show_the_present()
}

fn show_the_present() {
  @looked_back_at = none
  animation.stop()
}

// Every change but a name drops a half-made choice, and goes back to the present.
fn reset_view_and_save(next: Commission) -> Bool {
  @unfinished = none
  show_the_present()
  save(next)
}

// Returns false if another tab has changed the commission, and this one hadn't heard. That tab's
// game is then kept, and shown here.
fn save(next: Commission) -> Bool {
  seen = @commission
  @saved.change(it => {
    if it != seen { return false }
    it = copy next
    true
  })
}
