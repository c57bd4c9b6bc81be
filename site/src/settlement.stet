// A wording applied to an era: the line, the land on each side, and how the families fare.
import ./history { Era }
import ./land/grid { Cell, Layer, cell_count, center, middle }
import ./law/border { Leg }
import ./law/territory { Republic, Shares, Standing }
import ./law/treaty { Treaty }
import ./people/census { Census, Lot }
import ./people/family { Family, FamilyId }

pub type Settlement {
  pub readonly legs: List<Leg>,
  pub readonly standings: Layer<Standing>,
  pub readonly shares: Shares,
  pub readonly percents: Shares,
  pub readonly lots: List<Lot>,
  pub readonly census: Census,
}

// `earlier` has how things stood at the end of each generation before this one.
pub fn settle(wording: Treaty, era: Era, earlier: [Frozen<Settlement>]) -> Settlement {
  // The border comes from this wording and this land alone. So do the countries, unless it has a
  // gap.
  spec by_words = territory.divide(result.legs, era.land)
  claim result.legs == border.trace(wording, era.land)
  claim border.has_gap(result.legs) or result.standings == by_words

  // Then ground that would go to one republic is disputed if the other held it last.
  claim every cell in 0..cell_count {
    spec would_change_hands =
      by_words[cell] is :held(taker) and held_last(taker.other(), cell, earlier)
    result.standings[cell]
      == if border.has_gap(result.legs) and would_change_hands {
        :disputed(:not_given_up)
      } else {
        by_words[cell]
      }
  }

  claim if border.has_gap(result.legs) { respects_holders(result.standings, earlier) }

  claim result.shares == territory.shares(result.standings, era.land)
  claim result.percents == result.shares.percents()

  // A line that doesn't part the ports gives each republic nothing.
  claim if result.standings.has(:disputed(:claimed_by_both)) {
    result.shares.vesper == 0 and result.shares.matin == 0
  }

  // The register and the letters read the lots, so those go by the same ground.
  claim result.lots.size == era.families.size
  claim every id, one in era.families {
    result.lots[id].house == result.standings[one.house]
      and result.lots[id].work == result.standings[one.work]
  }

  // A founder's loyalty goes by the house, an heir's by the parents' lot, and a newcomer has none.
  claim every id, one in era.families {
    result.lots[id].loyalty == match earlier.last() {
      none => founding_loyalty(one)
      some(parents) if id < parents.lots.size => parents.lots[id].loyalty_of_heirs()
      some(_) => none
    }
  }

  // Every house is listed once, under the standing of the ground that it's on.
  spec lists = result.census
  claim lists.vesper.size + lists.matin.size + lists.disputed.size == era.families.size
  claim every id in 0..era.families.size {
    match result.standings[era.families[id].house] {
      :held(:vesper) => lists.vesper.has(id)
      :held(:matin) => lists.matin.has(id)
      :disputed(_) => lists.disputed.has(id)
    }
  }

  legs = border.trace(wording, era.land)
  var standings = territory.divide(legs, era.land)
  if border.has_gap(legs) { standings = without_handovers(standings, earlier) }
  lots = census.lots(era.families, standings, loyalties(era, earlier))
  shares = territory.shares(standings, era.land)
  Settlement {
    legs,
    shares,
    percents: shares.percents(),
    standings,
    census: census.count(lots),
    lots,
  }
}

// Nobody can say where a missing line runs, so no ground is handed over on the strength of it.
fn without_handovers(by_words: Layer<Standing>, earlier: [Frozen<Settlement>]) -> Layer<Standing> {
  List.filled_by(cell_count, cell => match by_words[cell] {
    :held(taker) if last_holder(cell, earlier) == taker.other() => :disputed(:not_given_up)
    else => by_words[cell]
  })
}

fn last_holder(cell: Cell, earlier: [Frozen<Settlement>]) -> Republic? {
  claim every republic: Republic { (result == republic) == held_last(republic, cell, earlier) }

  for settled in reverse earlier {
    if settled.standings[cell] is :held(holder) { return holder }
  }

  none
}

// The republic held the cell at the end of some generation, and neither has held it since.
spec fn held_last(republic: Republic, cell: Cell, earlier: [Frozen<Settlement>]) -> Bool {
  any g in 0..earlier.size {
    earlier[g].standings[cell] == :held(republic)
      and every since in g + 1..earlier.size { earlier[since].standings[cell] is :disputed(_) }
  }
}

// What comes of each generation's wording, in turn.
pub fn chronicle(wordings: [Treaty], eras: [Frozen<Era>]) -> List<Frozen<Settlement>> {
  require wordings.size <= eras.size
  claim result.size == wordings.size
  claim every g in 0..wordings.size { result[g].value == settle(wordings[g], eras[g], result[..g]) }

  // No ground passes from one republic to the other while the treaty has a gap, however long it
  // lies in dispute on the way.
  claim every later in 0..result.size {
    every before in 0..later {
      if every g in before + 1..=later { border.has_gap(result[g].legs) } {
        hands_nothing_over(result[before].standings, result[later].standings)
      }
    }
  }

  var earlier = List<Frozen<Settlement>>()
  for generation, wording in wordings {
    invariant earlier.size == generation and every g in 0..generation {
      earlier[g].value == settle(wordings[g], eras[g], earlier[..g])
    }

    invariant every g in 0..generation {
      if border.has_gap(earlier[g].legs) { respects_holders(earlier[g].standings, earlier[..g]) }
    }

    earlier.push(Frozen.of(settle(wording, eras[generation], earlier)))
  }

  prove every later in 0..earlier.size {
    every before in 0..later {
      if every g in before + 1..=later { border.has_gap(earlier[g].legs) } {
        hands_nothing_over(earlier[before].standings, earlier[later].standings)
      }
    }
  } by {
    holders_stay_the_last(earlier, before, later)
  }

  earlier
}

// Neither republic has ground that the other held last.
spec fn respects_holders(standings: Layer<Standing>, earlier: [Frozen<Settlement>]) -> Bool {
  opaque

  every cell in 0..cell_count {
    if standings[cell] is :held(taker) { not held_last(taker.other(), cell, earlier) }
  }
}

// By induction, whoever held a cell is still its last holder after each generation that follows.
proof fn holders_stay_the_last(all: [Frozen<Settlement>], before: Int, later: Int) {
  require 0 <= before <= later < all.size
  require every g in before + 1..=later { respects_holders(all[g].standings, all[..g]) }
  claim hands_nothing_over(all[before].standings, all[later].standings)
  claim every cell in 0..cell_count {
    if all[before].standings[cell] is :held(holder) { held_last(holder, cell, all[..later + 1]) }
  }

  if later > before { holders_stay_the_last(all, before, later - 1) }
}

spec fn hands_nothing_over(was: Layer<Standing>, now: Layer<Standing>) -> Bool {
  every cell in 0..cell_count {
    if was[cell] is :held(holder) and now[cell] is :held(taker) { taker == holder }
  }
}

fn loyalties(era: Era, earlier: [Frozen<Settlement>]) -> List<Republic?> {
  parents = earlier.last() else return era.families.map(founding_loyalty)
  parents.lots.map(lot => lot.loyalty_of_heirs())
}

// Before there's a border, people look to the nearer port, more or less. The line between them
// winds, so that no straight border pleases everyone.
fn founding_loyalty(one: Family) -> Republic? {
  offset = center(one.house) - middle
  if offset.x < 13.0 * (offset.y / 13.0).sin() { :vesper } else { :matin }
}

pub fn at_peace(lots: [Lot]) -> Int { lots.count(lot => lot.grievance() is none) }

// Only a save that was edited by hand can ask about a family that isn't on the island.
pub fn Settlement.has_peace(self, id: FamilyId) -> Bool {
  claim result == (0 <= id < @lots.size and @lots[id].grievance() is none)

  @lots.get(id) is some(lot) and lot.grievance() is none
}
