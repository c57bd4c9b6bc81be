// How each family fares under a border.
import ../land/grid { Layer }
import ../law/territory { Dispute, Republic, Standing }
import ./family { Family, FamilyId }

// `loyalty` is the country that the family thinks of as its own. Newcomers have none.
pub data Lot { house: Standing, work: Standing, loyalty: Republic? }

// A family is uprooted if its house is outside its own country, and parted if its work is abroad.
pub type Grievance = disputed(Dispute) | uprooted | parted

pub table Grievance.label(self) -> Str {
  :disputed(_) => "Disputed house"
  :uprooted    => "Wrong country"
  :parted      => "Work abroad"
}

pub fn Lot.grievance(self) -> Grievance? {
  // A family is at peace just when it has its country, and no frontier on the way to work.
  claim (result is none) == any country: Republic {
    @house == :held(country) and @loyalty != country.other() and @work != :held(country.other())
  }

  // What it complains of is true, and is the worst of its troubles.
  claim match result {
    some(:disputed(dispute)) => @house == :disputed(dispute)
    some(:uprooted) => @house is :held(country) and @loyalty is some(own) and own != country
    some(:parted) => @house is :held(country)
      and @work is :held(abroad)
      and abroad != country
      and @loyalty != abroad
    none => true
  }

  match @house {
    :disputed(dispute) => :disputed(dispute)
    :held(country) if @loyalty == country.other() => :uprooted
    :held(country) if @work == :held(country.other()) => :parted
    :held(_) => none
  }
}

// Children belong to the country that they grew up in. In a disputed house, they keep their
// parents' loyalty.
pub fn Lot.loyalty_of_heirs(self) -> Republic? {
  claim every country: Republic {
    (result == country)
      == (@house == :held(country) or (@house is :disputed(_) and @loyalty == country))
  }

  match @house {
    :held(country) => country
    :disputed(_) => @loyalty
  }
}

// A family that's past the end of `loyalties` is new to the island.
pub fn lots(families: [Family], standings: Layer<Standing>, loyalties: [Republic?]) -> List<Lot> {
  claim result.size == families.size
  claim every id in 0..families.size { result[id].house == standings[families[id].house] }
  claim every id in 0..families.size { result[id].work == standings[families[id].work] }
  claim every id in 0..families.size { result[id].loyalty == (loyalties.get(id) else none) }

  List.filled_by(families.size, id => Lot {
    house: standings[families[id].house],
    work: standings[families[id].work],
    loyalty: if id < loyalties.size { loyalties[id] } else { none },
  })
}

pub data Census { vesper: List<FamilyId>, matin: List<FamilyId>, disputed: List<FamilyId> }

pub fn count(all: [Lot]) -> Census {
  // Every house is on exactly one list, and it's the right one.
  claim result.vesper.size + result.matin.size + result.disputed.size == all.size
  claim every id in 0..all.size {
    result.vesper.has(id) == (all[id].house == :held(:vesper))
      and result.matin.has(id) == (all[id].house == :held(:matin))
      and result.disputed.has(id) == (all[id].house is :disputed(_))
  }

  var census = Census { vesper: [], matin: [], disputed: [] }
  for id, lot in all {
    match lot.house {
      :held(:vesper) => census.vesper.push(id)
      :held(:matin) => census.matin.push(id)
      :disputed(_) => census.disputed.push(id)
    }
  }

  census
}
