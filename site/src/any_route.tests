// Holds the lines that go by the height of the ground to their words, on any island in any year.
import random
import ./history
import ./land/grid { Cell, cell_at, cell_count, center, distance }
import ./land/island { Island }
import ./land/landmark { Landmark }
import ./land/ways { cells_under, end_of }
import ./law/commission { IslandNumber }
import ./law/route

fn any_mark(land: Island, edit rng: random.Rng) -> Landmark {
  rng.choice(land.landmarks) else panic("there are no landmarks")
}

fn any_cell(edit rng: random.Rng, fits: fn(Cell) -> Bool) -> Cell {
  rng.choice(List.filled_by(cell_count, cell => cell).filter(fits)) else panic("no cell fits")
}

test "from anywhere on the shore, a level line is the line that follows the shore" (
  number: IslandNumber,
  seed: u32,
) {
  set_time_limit(3m)
  var rng = random.new(seed)
  for era in history.unfold(number) {
    from = any_cell(edit rng, cell => era.land.ground.is_shore(cell))
    marks = [any_mark(era.land, edit rng)]
    expect route.follow(:level, marks, from, era.land)
      == route.follow(:with_shore, marks, from, era.land)
  }
}

// A point that's halfway between two places can be just inland, or out in a bay.
test "from near the shore, a level line gets as near its landmark as any coast that's higher" (
  number: IslandNumber,
  seed: u32,
) {
  set_time_limit(3m)
  var rng = random.new(seed)
  for era in history.unfold(number) {
    (land, mark) = (era.land, any_mark(era.land, edit rng))
    from = any_cell(edit rng, cell => 0.0 < land.shore_distances[cell] <= 3.0)
    way = route.follow(:level, [mark], from, land)
    end = end_of(way)
    for shore in land.shore.cells {
      if land.ground.heights[shore] <= land.ground.heights[from] { continue }
      expect distance(end, mark.site) <= distance(shore, mark.site)
    }
  }
}

// The margin is the 200 meters by which a line that follows the shore can cut across a headland.
test "where the coast is higher than a level line, the line doesn't climb inland from it" {
  set_time_limit(3m)
  number = each(1, 12, 139, 639)
  var rng = random.new(number)
  for era in history.unfold(number) {
    (land, heights) = (era.land, era.land.ground.heights)
    for cape in land.landmarks.filter(mark => mark.kind == :cape and mark.stands()) {
      from = any_cell(edit rng, cell => 0.0 < land.shore_distances[cell] <= 2.0)
      for cell in route.follow(:level, [cape], from, land) {
        if heights[cell] <= heights[from] + 10.0 { continue }
        if heights[land.shore.nearest(center(cell))] <= heights[from] { continue }
        expect land.shore_distances[cell] <= 4.0
      }
    }
  }
}

fn lowest_under(way: [Cell], land: Island) -> F64 {
  cells_under(way).map(cell => land.ground.heights[cell]).min() else panic("it's empty")
}

test "a line along the high ground never goes lower than a straight one would" (
  number: IslandNumber,
  seed: u32,
) {
  set_time_limit(3m)
  var rng = random.new(seed)
  for era in history.unfold(number) {
    (land, mark) = (era.land, any_mark(era.land, edit rng))
    (one, other) = (any_mark(land, edit rng).site, any_mark(land, edit rng).site)
    from = if rng.chance(0.5) { one } else { cell_at((center(one) + center(other)) / 2.0) }
    way = route.follow(:high_ground, [mark], from, land)
    expect lowest_under(way, land) >= lowest_under([from, mark.site], land)
  }
}
