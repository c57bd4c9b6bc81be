// Finds the families somewhere to live, at first and after each eruption.
import random
import ../land/grid { Cell, Point, center, distance, middle }
import ../land/island { Island }
import ../land/lava { Flow }
import ./family { Family, Trade }

pub const founding_families = 32
const newcomers_per_eruption = 2

const highest_house_meters = 260.0

// These are in cells.
const elbow_room = 6.0
const shortest_walk = 4.0
const longest_walk = 8.0

pub fn founders(land: Island, number: Int, edit rng: random.Rng) -> List<Family> {
  plots = grid.cells_near(middle, 70.0).filter(cell => is_habitable(cell, land))

  // Most live in the middle of the island, where the border will matter to them.
  borderland = plots.filter(cell => (center(cell).x - middle.x).abs() < 26.0)

  var families = List<Family>()
  for id in 0..founding_families {
    add_family(
      edit families,
      if id % 4 == 3 { plots } else { borderland },
      land,
      number,
      0,
      edit rng,
    )
  }

  families
}

// The same families a generation later. Whatever the lava took has been rebuilt close by, and a few
// newcomers have settled on the new coast.
pub fn heirs(
  parents: [Family],
  before: Island,
  land: Island,
  flow: Flow,
  number: Int,
  generation: Int,
  edit rng: random.Rng,
) -> List<Family> {
  var families: List<Family> = parents
  for id in 0..families.size {
    families[id].head = family.head_for(id, generation)
    if flow.covers(families[id].house) {
      families[id].house = refuge(families[id].house, families, land, flow)
    }

    now = copy families[id]
    if flow.covers(now.work)
        or now.house != parents[id].house
        or not suits(now.trade, now.work, land) {
      families[id].work = workplace(now.trade, now.house, land, edit rng)
    }
  }

  new_coast = grid.cells_near(middle, 120.0)
    .filter(cell => { is_habitable(cell, land) and not before.ground.is_land(cell) })
  for _ in 0..newcomers_per_eruption {
    add_family(edit families, new_coast, land, number, generation, edit rng)
  }

  families
}

// Adds nobody if none of the plots has room.
fn add_family(
  edit families: List<Family>,
  plots: [Cell],
  land: Island,
  number: Int,
  generation: Int,
  edit rng: random.Rng,
) {
  id = families.size
  trade = Trade.all[id % Trade.all.size]
  free = plots.filter(cell => {
    has_room(cell, families)
      and (not trade.is_on_shore or land.shore_distances[cell] < shortest_walk)
  })

  house = rng.choice(free) else return
  families.push(Family {
    surname: family.surname_for(number, id),
    head: family.head_for(id, generation),
    trade,
    house,
    work: workplace(trade, house, land, edit rng),
  })
}

fn is_habitable(cell: Cell, land: Island) -> Bool {
  land.ground.is_land(cell)
    and land.shore_distances[cell] > 1.5
    and land.drainage.levels[cell] < min(land.ground.heights[cell] + 1.0, highest_house_meters)
    and distance(cell, land.ports.west) > elbow_room
    and distance(cell, land.ports.east) > elbow_room
    and land.landmarks.all(mark => distance(cell, mark.site) > shortest_walk)
}

fn has_room(cell: Cell, families: [Family]) -> Bool {
  families.all(other => distance(cell, other.house) >= elbow_room)
}

// The nearest plot to a buried house that this flow spared.
fn refuge(ruin: Cell, families: [Family], land: Island, flow: Flow) -> Cell {
  var plots = grid.cells_near(center(ruin), 120.0).filter(cell => is_habitable(cell, land))
  plots.sort_by(cell => distance(cell, ruin))
  plots.first_where(cell => has_room(cell, families) and not flow.covers(cell))
    else panic("the island is full")
}

fn suits(trade: Trade, cell: Cell, land: Island) -> Bool {
  if trade.is_on_shore { land.ground.is_shore(cell) } else { land.ground.is_land(cell) }
}

fn workplace(trade: Trade, house: Cell, land: Island, edit rng: random.Rng) -> Cell {
  sites = grid.cells_near(center(house), longest_walk).filter(cell => {
    distance(cell, house) >= shortest_walk and suits(trade, cell, land)
  })

  rng.choice(sites) else land.shore.nearest(center(house))
}
