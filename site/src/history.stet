// An island's whole natural history, which follows from its number alone.
import ./land/eruption
import ./land/island { Island }
import ./land/lava { Flow }
import ./land/raise
import ./land/volcano
import ./law/commission { generations }
import ./people/family { Family }
import ./people/settling { Population }

const first_year = 1783
pub const generation_years = 25

// The island and its people in one generation. `flows` has every eruption so far, oldest first.
pub data Era { year: Int, land: Island, families: List<Family>, flows: List<Flow> }

pub fn year_of(generation: Int) -> Int { first_year + generation_years * generation }

// An era for each generation. They're large, so they're frozen to save the page copying them.
pub fn unfold(number: Int) -> List<Frozen<Era>> {
  claim result.size == generations and result[0].land.is_surveyed()
  claim every g in 0..generations { result[g].year == year_of(g) and result[g].flows.size == g }
  claim every g in 1..generations { comes_after(result[g].value, result[g - 1].value) }

  // However many years lie between them.
  claim every later in 0..generations {
    every earlier in 0..later {
      eruption.is_same_island(result[earlier].land, result[later].land)
    }
  }

  land = raise.island(number)
  var people = Population(land, number)
  var eras: List<Frozen<Era>> = [
    Frozen.of(Era { year: year_of(0), land, families: people.families, flows: [] }),
  ]
  for generation in 1..generations {
    invariant eras.size == generation and eras[0].land.is_surveyed()
    invariant every g in 0..generation { eras[g].year == year_of(g) and eras[g].flows.size == g }
    invariant every g in 1..generation { comes_after(eras[g].value, eras[g - 1].value) }

    // This is why the next eruption's names are unused.
    invariant eras[generation - 1].land.has_names_left(generation - 1)

    // The step below carries this to each new era, by way of the one before it.
    invariant every later in 0..generation {
      every earlier in 0..later {
        eruption.is_same_island(eras[earlier].land, eras[later].land)
      }
    }

    era = eras[generation - 1].next(number, generation, edit people)
    prove every earlier in 0..generation - 1 {
      eruption.is_same_island(eras[earlier].land, era.land)
    } by {
      eruption.sameness_carries(eras[earlier].land, eras[generation - 1].land, era.land)
    }

    eras.push(Frozen.of(era))
  }

  eras
}

// Whether an era's land is what one more eruption, in its own year, leaves of another's.
spec fn comes_after(era: Era, before: Era) -> Bool {
  flow = era.flows.last() else return false
  identical(era.flows, before.flows + [flow])
    and flow.year == era.year
    and eruption.is_left_by(flow, before.land, era.land)
}

fn Era.next(self, number: Int, generation: Int, edit people: Population) -> Era {
  proved require @land.has_names_left(generation - 1)
  claim result.land.has_names_left(generation)
  claim comes_after(result, self) and result.year == year_of(generation)

  year = year_of(generation)
  flow = volcano.plan(@land, number, generation - 1, year)
  var land = eruption.after(@land, flow)
  eruption.name_new_places(edit land, flow, generation - 1)
  people.live_through(flow, @land, land)
  Era { year, land, families: people.families, flows: @flows + [flow] }
}

// The island partway from this era to the next. Nobody has moved yet, and nothing new is named.
pub fn Era.erupting(self, flow: Flow, progress: F64) -> Era {
  claim comes_after(result, self) and identical(result.flows.last(), some(flow.so_far(progress)))
  claim result.families == @families and result.land.landmarks.size == @land.landmarks.size

  poured = flow.so_far(progress)
  Era {
    year: flow.year,
    land: eruption.after(@land, poured),
    families: @families,
    flows: @flows + [poured],
  }
}
