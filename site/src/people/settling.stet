// Finds the families somewhere to live, at first and after each eruption.
import random
import ../land/grid { Cell, Point, center, distance, middle }
import ../land/island { Island }
import ../land/lava { Flow }
import ../land/raise
import ./family { Family, Trade }

const founding_families = 40
const newcomers_per_eruption = 2

const highest_house_meters = 260.0

// These are in cells.
const elbow_room = 5.0
const shortest_walk = 4.0
const longest_walk = 8.0

// An island's families, as they stand in the latest generation.
pub type Population {
  pub readonly families: List<Family>,
  island: Int,
  generation: Int,
  rng: random.Rng,
}

pub fn Population.new(land: Island, number: Int) -> Population {
  plots = grid.cells_near(middle, 70.0).filter(cell => is_habitable(cell, land))
  stream = land.stream(land.landmarks[raise.south_stream])
  banks = plots.filter(cell => stream.any(bed => 2.0 < distance(cell, bed) < longest_walk))
  borderland = plots.filter(cell => (center(cell).x - middle.x).abs() < 22.0)

  // The volcano uses the random streams from 0 up.
  var people = Population {
    families: [],
    island: number,
    generation: 0,
    rng: random.stream(number, 100),
  }

  // Most live where the border will matter to them, and the first, who is a baker, most of all.
  people.add_family(banks, land)
  for id in 1..founding_families {
    people.add_family(if id % 4 == 3 { plots } else { borderland }, land)
  }

  people
}

// A generation passes. Whatever the lava took is rebuilt close by, and a few newcomers settle on
// the new coast.
pub fn Population.live_through(edit self, flow: Flow, before: Island, land: Island) {
  @generation += 1
  for id in 0..@families.size {
    var heirs = Family { ..@families[id], head: family.head_for(id, @generation) }
    is_homeless = flow.covers(heirs.house)
    if is_homeless { heirs.house = refuge(heirs.house, @families, land, flow) }
    if is_homeless or flow.covers(heirs.work) or not suits(heirs.trade, heirs.work, land) {
      heirs.work = workplace(heirs.trade, heirs.house, land, edit @rng)
    }

    @families[id] = heirs
  }

  new_coast = grid.cells_near(middle, 120.0)
    .filter(cell => { is_habitable(cell, land) and not before.ground.is_land(cell) })
  for _ in 0..newcomers_per_eruption { @add_family(new_coast, land) }
}

// Adds nobody if none of the plots has room.
fn Population.add_family(edit self, plots: [Cell], land: Island) {
  id = @families.size
  trade = Trade.all[id % Trade.all.size]
  free = plots.filter(cell => has_room(cell, @families))
  by_the_sea = free.filter(cell => land.shore_distances[cell] < shortest_walk)
  house = @rng.choice(if trade.is_on_shore { by_the_sea } else { free }) else return
  work = workplace(trade, house, land, edit @rng)
  (surname, head) = (family.surname_for(@island, id), family.head_for(id, @generation))
  @families.push(Family { surname, head, trade, house, work })
}

fn is_habitable(cell: Cell, land: Island) -> Bool {
  land.ground.is_land(cell)
    and land.shore_distances[cell] > 1.5
    and land.drainage.levels[cell] < min(land.ground.heights[cell] + 1.0, highest_house_meters)
    and distance(cell, land.ports.west) > elbow_room
    and distance(cell, land.ports.east) > elbow_room
    and land.landmarks.all(mark => distance(cell, mark.site) > shortest_walk)
}

fn has_room(cell: Cell, families: [Family]) -> Bool {
  families.all(other => distance(cell, other.house) >= elbow_room)
}

// The nearest plot to a buried house that this flow spared.
fn refuge(ruin: Cell, families: [Family], land: Island, flow: Flow) -> Cell {
  for radius in [10.0, 25.0, 120.0] {
    plots = grid.cells_near(center(ruin), radius).filter(cell => {
      is_habitable(cell, land) and has_room(cell, families) and not flow.covers(cell)
    })

    if plots.min_by(cell => distance(cell, ruin)) is some(plot) { return plot }
  }

  panic("the island is full")
}

fn suits(trade: Trade, cell: Cell, land: Island) -> Bool {
  if trade.is_on_shore { land.ground.is_shore(cell) } else { land.ground.is_land(cell) }
}

fn workplace(trade: Trade, house: Cell, land: Island, edit rng: random.Rng) -> Cell {
  sites = grid.cells_near(center(house), longest_walk).filter(cell => {
    distance(cell, house) >= shortest_walk and suits(trade, cell, land)
  })

  rng.choice(sites) else land.shore.nearest(center(house))
}
