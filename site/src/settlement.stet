// A wording applied to an era: the line, the land on each side, and how the families fare.
import ./history { Era }
import ./land/grid { Layer, center, middle }
import ./law/border { Leg }
import ./law/territory { Republic, Shares, Standing }
import ./law/treaty { Treaty }
import ./people/census { Census, Lot }
import ./people/family { Family }

const least_percent = 30

pub type Settlement {
  pub readonly legs: List<Leg>,
  pub readonly standings: Layer<Standing>,
  pub readonly percents: Shares,
  pub readonly lots: List<Lot>,
  pub readonly census: Census,
}

// `earlier` has the families' lots at the end of each generation before this one.
pub fn settle(wording: Treaty, era: Era, earlier: [List<Lot>]) -> Settlement {
  // The border, and the countries that it makes, come from this wording and this land alone.
  claim result.legs == border.trace(wording, era.land)
  claim result.standings == territory.divide(result.legs, era.land)
  claim result.percents == territory.shares(result.standings, era.land).percents()

  // The register and the letters read the lots, so those go by the same ground.
  claim result.lots.size == era.families.size
  claim every id, one in era.families {
    result.lots[id].house == result.standings[one.house]
      and result.lots[id].work == result.standings[one.work]
  }

  // A founder is loyal to the nearer port, an heir by the parents' lot, and a newcomer to neither.
  claim every id, one in era.families {
    result.lots[id].loyalty == match earlier.last() {
      none => founding_loyalty(one)
      some(parents) if id < parents.size => parents[id].loyalty_of_heirs()
      some(_) => none
    }
  }

  // Every house is listed once, under the standing of the ground that it's on.
  spec lists = result.census
  claim lists.vesper.size + lists.matin.size + lists.disputed.size == era.families.size
  claim every id in 0..era.families.size {
    match result.standings[era.families[id].house] {
      :held(:vesper) => lists.vesper.has(id)
      :held(:matin) => lists.matin.has(id)
      :disputed(_) => lists.disputed.has(id)
    }
  }

  legs = border.trace(wording, era.land)
  standings = territory.divide(legs, era.land)
  lots = census.lots(era.families, standings, loyalties(era, earlier))
  Settlement {
    legs,
    percents: territory.shares(standings, era.land).percents(),
    standings,
    census: census.count(lots),
    lots,
  }
}

// The families' lots under each generation's wording, in turn.
pub fn chronicle(wordings: [Treaty], eras: [Frozen<Era>]) -> List<List<Lot>> {
  require wordings.size <= eras.size
  claim result.size == wordings.size
  claim every g in 0..wordings.size { result[g] == settle(wordings[g], eras[g], result[..g]).lots }

  var earlier = List<List<Lot>>()
  for generation, wording in wordings {
    earlier.push(settle(wording, eras[generation], earlier).lots)
  }

  earlier
}

fn loyalties(era: Era, earlier: [List<Lot>]) -> List<Republic?> {
  parents = earlier.last() else return era.families.map(founding_loyalty)
  parents.map(lot => lot.loyalty_of_heirs())
}

// Before there's a border, people look to the nearer port, more or less. The line between them
// winds, so that no straight border pleases everyone.
fn founding_loyalty(one: Family) -> Republic? {
  offset = center(one.house) - middle
  if offset.x < 13.0 * (offset.y / 13.0).sin() { :vesper } else { :matin }
}

pub fn at_peace(lots: [Lot]) -> Int { lots.count(lot => lot.grievance() is none) }

// Why the republics won't sign this wording, or none if they will.
pub fn Settlement.objection(self) -> Text? {
  if @standings.has(:disputed(:claimed_by_both)) {
    return "This line doesn’t run between the two ports, so it divides nothing."
  }

  for (republic, percent) in [
    (Republic.vesper, @percents.vesper),
    (Republic.matin, @percents.matin),
  ] {
    if percent < least_percent {
      return "{republic.title} would get {percent}% of the land, and won’t sign for less than {least_percent}%."
    }
  }

  none
}
