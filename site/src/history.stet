// An island's whole natural history, which follows from its number alone.
import ./land/eruption
import ./land/island { Island }
import ./land/lava { Flow }
import ./land/raise
import ./land/volcano
import ./law/commission { generations }
import ./people/family { Family }
import ./people/settling { Population }

const first_year = 1783
pub const generation_years = 25

// The island and its people in one generation. `flows` has every eruption so far, oldest first.
pub data Era { year: Int, land: Island, families: List<Family>, flows: List<Flow> }

pub fn year_of(generation: Int) -> Int { first_year + generation_years * generation }

// An era for each generation. They're large, so they're frozen to save the page copying them.
pub fn unfold(number: Int) -> List<Frozen<Era>> {
  land = raise.island(number)
  var people = Population(land, number)
  var eras: List<Frozen<Era>> = [
    Frozen.of(Era { year: year_of(0), land, families: people.families, flows: [] }),
  ]
  for generation in 1..generations {
    eras.push(Frozen.of(eras[generation - 1].next(number, generation, edit people)))
  }

  eras
}

fn Era.next(self, number: Int, generation: Int, edit people: Population) -> Era {
  year = year_of(generation)
  flow = volcano.plan(@land, number, generation - 1, year)
  var land = eruption.after(@land, flow)
  eruption.name_new_places(edit land, flow, generation - 1)
  people.live_through(flow, @land, land)
  Era { year, land, families: people.families, flows: @flows + [flow] }
}

// The island partway from this era to the next. Nobody has moved yet, and nothing new is named.
pub fn Era.erupting(self, flow: Flow, progress: F64) -> Era {
  poured = flow.so_far(progress)
  Era {
    year: flow.year,
    land: eruption.after(@land, poured),
    families: @families,
    flows: @flows + [poured],
  }
}
