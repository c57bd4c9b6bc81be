// What holds of the landmarks' names over a whole game, whatever the commissioner does. The page
// doesn't run this file: it's here for its claims.
import ./history { Era }
import ./land/eruption
import ./land/landmark { LandmarkId }
import ./law/commission { Commission, generations }
import ./law/sitting { Move, Sitting }
import ./naming { are_apart, first_new, give, landmarks }
import ./terms

// All that the page can do to a game.
pub type Deed = name(id: LandmarkId, typed: Text) | move(Move) | pass

pub fn after_deeds(start: Commission, deeds: [Deed]) -> Commission {
  spec years = history.unfold(start.island)

  // In no year do two landmarks share a name, lost ones included.
  claim if start.names.is_empty() {
    every g in 0..generations {
      landmarks(years[g].land.landmarks, result).all_distinct(mark => mark.name)
    }
  }

  // Once time has passed, a landmark keeps its name, whether that's mine or the surveyors'.
  claim every id in 0..first_new(start.generation(), years) {
    result.names.get(id) == start.names.get(id)
  }

  claim if start.is_closed { result.names == start.names }

  eras = history.unfold(start.island)
  var sitting = Sitting { commission: start }
  for deed in deeds {
    invariant sitting.commission.generation() >= start.generation()
    invariant if start.names.is_empty() { are_apart(sitting.commission, eras) }
    invariant every id in 0..first_new(start.generation(), eras) {
      sitting.commission.names.get(id) == start.names.get(id)
    }

    invariant if start.is_closed {
      sitting.commission.is_closed and sitting.commission.names == start.names
    }

    match deed {
      :name(id, typed) => give(edit sitting.commission, id, typed, eras) catch _ { continue }
      :move(move) => sitting.make(move, eras[sitting.commission.generation()].land)
      :pass => _ = terms.hand_on(edit sitting.commission, eras)
    }
  }

  // Each year's landmarks are the first of the last year's, which are all apart.
  prove every g in 0..generations {
    if start.names.is_empty() {
      landmarks(eras[g].land.landmarks, sitting.commission).all_distinct(mark => mark.name)
    }
  } by {
    if start.names.is_empty() { apart_in_a_year(sitting.commission, eras, g) }
  }

  sitting.commission
}

proof fn apart_in_a_year(commission: Commission, eras: [Frozen<Era>], g: Int) {
  require 0 <= g < eras.size, commission.wordings.size <= eras.size, are_apart(commission, eras)
  require g == eras.size - 1 or eruption.is_same_island(eras[g].land, eras[eras.size - 1].land)
  claim landmarks(eras[g].land.landmarks, commission).all_distinct(mark => mark.name)
}
