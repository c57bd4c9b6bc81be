// What the rules take for granted about an island, tried on any that a player could ask for.
import ./history { Era }
import ./land/grid { Cell, cell_count, center, columns, distance, rows }
import ./land/island { Island }
import ./land/walk
import ./law/commission { Commission, IslandNumber }
import ./settlement
import ./terms

// A step off one side of the map comes back on the other, so nobody must be able to take one.
fn expect_sea_all_round(land: Island) {
  for row in 0..rows {
    expect not land.ground.is_land(row * columns)
    expect not land.ground.is_land(row * columns + columns - 1)
  }
}

fn expect_sound(era: Era) {
  land = era.land
  expect_sea_all_round(land)
  expect land.shore.cells.all(cell => land.ground.is_shore(cell))
  for cell in 0..cell_count by 101 {
    expect land.shore_distances[cell] == distance(cell, land.shore.nearest(center(cell)))
  }

  // A line can part the ports, and no house is cut off until one does.
  mainland = walk.reach(land.ground.heights.map(height => height > 0.0), land.ports.west)
  expect mainland[land.ports.east]
  expect era.families.all(one => mainland[one.house] and land.ground.is_land(one.work))

  // A cape's tip and a stream's mouth are on the shore that the phrases go by.
  for mark in land.landmarks.filter(one => one.stands()) {
    expect land.ground.is_land(mark.site)
    if mark.kind == :cape { expect land.shore.cells.has(mark.site) }
    if mark.kind == :stream { expect land.shore.cells.has(land.stream(mark).last() else 0) }
  }
}

test "any island grows with each eruption, and its first draft can be signed" (
  number: IslandNumber,
) {
  set_time_limit(3m)
  eras = history.unfold(number)
  expect terms.fault_in_draft(settlement.settle(Commission(number).wording(), eras[0], [])) is none
  for generation, era in eras {
    expect_sound(era)
    if generation == 0 { continue }
    expect era.land.ground.land_cells() > eras[generation - 1].land.ground.land_cells()
  }
}

// How far it is clockwise from one cell of the shore to another.
fn walk_along(shore: [Cell], from: Cell, to: Cell) -> F64 {
  var at = shore.find(from) else panic("it isn't on the shore"), total = 0.0
  while shore[at] != to {
    next = (at + 1) % shore.size
    total += distance(shore[at], shore[next])
    at = next
  }

  total
}

test "halfway between any two capes is half the shorter walk from each, to within a step" {
  land = history.unfold(each(1, 2, 639))[each(0, 7)].land
  capes = land.landmarks.filter(mark => mark.kind == :cape and mark.stands()).map(mark => mark.site)
  shore = land.shore.cells
  for a in capes {
    for b in capes {
      shorter = walk_along(shore, a, b)
      if shorter > walk_along(shore, b, a) { continue }
      halfway = land.shore.halfway(a, b)
      expect walk_along(shore, a, halfway).is_near(shorter / 2.0, 0.75)
      expect land.shore.halfway(b, a) == halfway
    }
  }
}
