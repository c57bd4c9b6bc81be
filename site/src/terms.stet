// The republics' terms: which drafts they sign, which amendments they pass, and when time moves on.
import ./history { Era, year_of }
import ./law/commission { Commission, Promise }
import ./law/territory { Republic }
import ./notices { listed }
import ./people/family { Family }
import ./settlement { Settlement, chronicle, settle }

const least_percent = 30
const divides_nothing = "This line doesn’t run between the two ports, so it divides nothing."

// Why the republics won't pass a wording. `inherited` is what the words that it amends make of
// the same land, and a draft has none. `promises` are those of earlier generations.
pub fn objection(
  proposed: Settlement,
  inherited: read Settlement?,
  promises: [Promise],
  families: [Family],
) -> Text? {
  claim (result is none) == is_acceptable(proposed, inherited, promises)

  // An objection about land comes first.
  claim if inherited is some(before) and not may_replace(proposed, before) {
    result == loss_of_land(proposed, before)
  }

  before = inherited else return fault_in_draft(proposed)
  if loss_of_land(proposed, before) is some(about_land) { return about_land }
  breach_of_word(proposed, before, promises, families)
}

pub spec fn is_acceptable(
  proposed: Settlement,
  inherited: Settlement?,
  promises: [Promise],
) -> Bool {
  before = inherited else return may_be_signed(proposed)
  may_replace(proposed, before) and every promise in promises {
    if before.has_peace(promise.family) { proposed.has_peace(promise.family) }
  }
}

// Why the republics won't sign a draft, or none if they will.
pub fn fault_in_draft(draft: Settlement) -> Text? {
  claim (result is none) == may_be_signed(draft)

  if not parts_the_ports(draft) { return divides_nothing }
  republic = try Republic.all.first_where(one => is_short(one, draft))
  complaint(republic, draft, least_percent)
}

// The line parts the two ports, and leaves each republic 30% of the land, with no rounding.
spec fn may_be_signed(draft: Settlement) -> Bool {
  shares = draft.shares
  whole = shares.vesper + shares.matin + shares.disputed
  not draft.standings.has(:disputed(:claimed_by_both))
    and whole > 0
    and 10 * shares.vesper >= 3 * whole
    and 10 * shares.matin >= 3 * whole
}

// Why an amendment leaves a republic too little land, or none if it doesn't.
pub fn loss_of_land(proposed: Settlement, inherited: Settlement) -> Text? {
  claim (result is none) == may_replace(proposed, inherited)

  republic = try Republic.all.first_where(
    one => is_short(one, proposed) and gets_less(one, proposed, inherited)
  )
  reason = complaint(republic, proposed, min(inherited.percents.of(republic), least_percent))
  if parts_the_ports(proposed) { reason } else { "{divides_nothing} {reason}" }
}

// Each republic has 30% of the land, or else as large a share as it inherited, with no rounding.
spec fn may_replace(proposed: Settlement, inherited: Settlement) -> Bool {
  (now, was) = (proposed.shares, inherited.shares)
  whole = max(now.vesper + now.matin + now.disputed, 1)
  whole_before = max(was.vesper + was.matin + was.disputed, 1)
  (10 * now.vesper >= 3 * whole or now.vesper * whole_before >= was.vesper * whole)
    and (10 * now.matin >= 3 * whole or now.matin * whole_before >= was.matin * whole)
}

// An amendment that passes leaves some land to a republic that had any.
pub proof fn keeps_some_land(proposed: Settlement, inherited: Settlement) {
  require may_replace(proposed, inherited)
  claim inherited.shares.vesper == 0 or proposed.shares.vesper > 0
  claim inherited.shares.matin == 0 or proposed.shares.matin > 0
}

// Why an amendment breaks the commissioner's word, or none if it keeps it.
fn breach_of_word(
  proposed: Settlement,
  inherited: Settlement,
  promises: [Promise],
  families: [Family],
) -> Text? {
  broken =
    promises.filter(one => inherited.has_peace(one.family) and not proposed.has_peace(one.family))
  if broken.is_empty() { return none }
  given =
    broken.map(one => "the {families[one.family].surname} family in {year_of(one.generation)}")
  "You gave your word to {listed(given)}, and this amendment would take their peace."
}

fn parts_the_ports(settled: Settlement) -> Bool {
  not settled.standings.has(:disputed(:claimed_by_both))
}

fn is_short(republic: Republic, settled: Settlement) -> Bool {
  100 * settled.shares.of(republic) < least_percent * max(settled.shares.total(), 1)
}

// Two lines cover different amounts of land, so it's the fractions that are compared.
fn gets_less(republic: Republic, proposed: Settlement, inherited: Settlement) -> Bool {
  proposed.shares.of(republic) * max(inherited.shares.total(), 1)
    < inherited.shares.of(republic) * max(proposed.shares.total(), 1)
}

// The figures are rounded as the tally's are.
fn complaint(republic: Republic, proposed: Settlement, least: Int) -> Text {
  if least == 0 {
    return "{republic.title} would get just under the share that it has, which rounds to 0% of the land, and won’t sign for less."
  }

  percent = proposed.percents.of(republic)
  share = if percent < least { "{percent}%" } else { "just under {least}%" }
  "{republic.title} would get {share} of the land, and won’t sign for less than {least}%."
}

// Signs the draft, or hands the treaty on to the next generation. It returns false, and changes
// nothing, if the republics object.
pub fn hand_on(edit commission: Commission, eras: [Frozen<Era>]) -> Bool {
  require commission.wordings.size <= eras.size
  spec was = old commission
  spec now = was.generation()
  spec past = chronicle(was.wordings[..now], eras)
  spec proposed = settle(was.wording(), eras[now], past)
  spec inherited = settle(was.inherited(now), eras[now], past)
  claim result
    == if now == 0 {
      may_be_signed(proposed)
    } else {
      is_acceptable(proposed, inherited, was.promises_before(now))
    }

  claim if result { commission.comes_next_after(was) } else { identical(commission, was) }

  // Whatever the lava does, a signed treaty that's left alone never holds up the game.
  claim if now > 0 and identical(was.wording(), was.inherited(now)) { result }

  // No amendment takes all the land of a republic that had any.
  claim if result and now > 0 {
    (inherited.shares.vesper == 0 or proposed.shares.vesper > 0)
      and (inherited.shares.matin == 0 or proposed.shares.matin > 0)
  }

  // Nor does one take the peace of a family that any earlier generation gave its word to.
  claim every g in 0..now {
    if result and was.promised.get(g) is some(id) and 0 <= id < eras[now].families.size {
      inherited.lots[id].grievance() is not none or proposed.lots[id].grievance() is none
    }
  }

  // No treaty is signed that takes a republic's port from it.
  claim if result and now == 0 {
    proposed.standings[eras[0].land.ports.west] == :held(:vesper)
      and proposed.standings[eras[0].land.ports.east] == :held(:matin)
  }

  generation = commission.generation()
  era = eras[generation]
  earlier = chronicle(commission.wordings[..generation], eras)
  before = if generation == 0 {
    none
  } else {
    some(settle(commission.inherited(generation), era, earlier))
  }

  after = settle(commission.wording(), era, earlier)
  promises = commission.promises_before(generation)
  if objection(after, before, promises, era.families) is not none { return false }
  if before is some(was_so) {
    proof keeps_some_land(after, was_so)
  }

  commission.advance()
  true
}
