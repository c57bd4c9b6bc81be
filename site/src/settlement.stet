// A wording applied to an era: the line, the land on each side, and how the families fare.
import ./history { Era }
import ./land/grid { Layer, cell_count, center, middle }
import ./law/border { Leg }
import ./law/territory { Republic, Shares, Standing }
import ./law/treaty { Treaty }
import ./people/census { Census, Lot }
import ./people/family { Family }

const least_percent = 30

pub type Settlement {
  pub readonly legs: List<Leg>,
  pub readonly standings: Layer<Standing>,
  pub readonly shares: Shares,
  pub readonly percents: Shares,
  pub readonly lots: List<Lot>,
  pub readonly census: Census,
}

// `earlier` has how things stood at the end of each generation before this one.
pub fn settle(wording: Treaty, era: Era, earlier: [Frozen<Settlement>]) -> Settlement {
  // The border, and the countries that it makes, come from this wording and this land alone.
  claim result.legs == border.trace(wording, era.land)
  claim result.standings == territory.divide(result.legs, era.land)
  claim result.shares == territory.shares(result.standings, era.land)
  claim result.percents == result.shares.percents()

  // The register and the letters read the lots, so those go by the same ground.
  claim result.lots.size == era.families.size
  claim every id, one in era.families {
    result.lots[id].house == result.standings[one.house]
      and result.lots[id].work == result.standings[one.work]
  }

  // A founder's loyalty goes by the house, an heir's by the parents' lot, and a newcomer has none.
  claim every id, one in era.families {
    result.lots[id].loyalty == match earlier.last() {
      none => founding_loyalty(one)
      some(parents) if id < parents.lots.size => parents.lots[id].loyalty_of_heirs()
      some(_) => none
    }
  }

  // Every house is listed once, under the standing of the ground that it's on.
  spec lists = result.census
  claim lists.vesper.size + lists.matin.size + lists.disputed.size == era.families.size
  claim every id in 0..era.families.size {
    match result.standings[era.families[id].house] {
      :held(:vesper) => lists.vesper.has(id)
      :held(:matin) => lists.matin.has(id)
      :disputed(_) => lists.disputed.has(id)
    }
  }

  legs = border.trace(wording, era.land)
  standings = territory.divide(legs, era.land)
  lots = census.lots(era.families, standings, loyalties(era, earlier))
  shares = territory.shares(standings, era.land)
  Settlement {
    legs,
    shares,
    percents: shares.percents(),
    standings,
    census: census.count(lots),
    lots,
  }
}

// What comes of each generation's wording, in turn.
pub fn chronicle(wordings: [Treaty], eras: [Frozen<Era>]) -> List<Frozen<Settlement>> {
  require wordings.size <= eras.size
  claim result.size == wordings.size
  claim every g in 0..wordings.size { result[g].value == settle(wordings[g], eras[g], result[..g]) }

  // No ground passes from one republic to the other while the treaty has a gap, however long it
  // lies in dispute on the way.
  claim every later in 0..result.size {
    every before in 0..later {
      if every g in before + 1..=later { border.has_gap(result[g].legs) } {
        hands_nothing_over(result[before].standings, result[later].standings)
      }
    }
  }

  var earlier = List<Frozen<Settlement>>()
  for generation, wording in wordings {
    earlier.push(Frozen.of(settle(wording, eras[generation], earlier)))
  }

  earlier
}

spec fn hands_nothing_over(was: Layer<Standing>, now: Layer<Standing>) -> Bool {
  every cell in 0..cell_count {
    if was[cell] is :held(holder) and now[cell] is :held(taker) { taker == holder }
  }
}

fn loyalties(era: Era, earlier: [Frozen<Settlement>]) -> List<Republic?> {
  parents = earlier.last() else return era.families.map(founding_loyalty)
  parents.lots.map(lot => lot.loyalty_of_heirs())
}

// Before there's a border, people look to the nearer port, more or less. The line between them
// winds, so that no straight border pleases everyone.
fn founding_loyalty(one: Family) -> Republic? {
  offset = center(one.house) - middle
  if offset.x < 13.0 * (offset.y / 13.0).sin() { :vesper } else { :matin }
}

pub fn at_peace(lots: [Lot]) -> Int { lots.count(lot => lot.grievance() is none) }

// The line parts the two ports, and leaves each republic 30% of the land, with no rounding.
pub spec fn Settlement.meets_the_terms(self) -> Bool {
  whole = @shares.vesper + @shares.matin + @shares.disputed
  not @standings.has(:disputed(:claimed_by_both))
    and whole > 0
    and 10 * @shares.vesper >= 3 * whole
    and 10 * @shares.matin >= 3 * whole
}

// Why the republics won't sign this wording, or none if they will.
pub fn Settlement.objection(self) -> Text? {
  claim (result is none) == @meets_the_terms()

  if @standings.has(:disputed(:claimed_by_both)) {
    return "This line doesn’t run between the two ports, so it divides nothing."
  }

  for (republic, cells, percent) in [
    (Republic.vesper, @shares.vesper, @percents.vesper),
    (Republic.matin, @shares.matin, @percents.matin),
  ] {
    if 100 * cells < least_percent * max(@shares.total(), 1) {
      share = if percent < least_percent { "{percent}%" } else { "just under {least_percent}%" }
      return "{republic.title} would get {share} of the land, and won’t sign for less than {least_percent}%."
    }
  }

  none
}
