// Works out where the words of one clause lead.
import ../land/grid { Cell, Layer, Point, all_steps, beside, cell_at, cell_count, center, distance }
import ../land/island { Island }
import ../land/landmark { Landmark }
import ../land/ways { cells_under, cheapest }
import ./clause { Phrase }

// A line may have to cross water, if it starts in a bay, say, so the sea is dear and isn't barred.
// Along the high ground, it costs more than twice the deepest valley, which is about 20.
const sea_cost_for_ridges = 50.0

// Along a contour, it costs as much as straying by 32 cells, which is most of the way inland.
const sea_cost_for_contours = 1000.0

// About how many meters the ground rises from one cell to the next.
const usual_rise = 10.0

// `marks` fills the phrase's blanks. An opening ignores `from`, and its route is a single cell.
pub fn follow(phrase: Phrase, marks: [Landmark], from: Cell, land: Island) -> List<Cell> {
  require marks.size == phrase.blanks
  claim obeys(result, phrase, marks, from, land)

  match phrase {
    :from_between_capes => [land.shore.halfway(marks[0].site, marks[1].site)]
    :from_cape | :from_nearest_shore => [nearest_shore(marks[0].site, land)]
    :from_mouth => [land.stream(marks[0]).last() else marks[0].site]
    :straight => [from, marks[0].site]
    :to_midpoint => [from, cell_at((center(marks[0].site) + center(marks[1].site)) / 2.0)]
    :high_ground => keep_high(from, marks[0].site, land)
    :upstream => join(from, land.stream(marks[0]).reversed())
    :with_shore => keep_distance(from, marks[0].site, land)
    :level => keep_height(from, marks[0].site, land)
    :downstream => join(from, land.stream(marks[0]))
    :to_between_capes => [from, land.shore.halfway(marks[0].site, marks[1].site)]
    :to_cape => [from, nearest_shore(marks[0].site, land)]
    :downhill => land.course(from)
    :shortest_way => [from, nearest_shore(from, land)]
    :due_south => [from, land.ground.last_land(from, Point { x: 0.0, y: 1.0 })]
    :due_north => [from, land.ground.last_land(from, Point { x: 0.0, y: -1.0 })]
  }
}

// Whether a route does as its words say, with these landmarks in their blanks.
pub spec fn obeys(
  way: [Cell],
  phrase: Phrase,
  marks: [Landmark],
  from: Cell,
  land: Island,
) -> Bool {
  end = way.last() else return false
  if marks.size != phrase.blanks { return false }
  if phrase.part == :opening and way.size != 1 { return false }
  if phrase.part != :opening and way[0] != from { return false }
  is_straight = way.size <= 2

  match phrase {
    :from_between_capes | :to_between_capes =>
      is_straight and end == land.shore.halfway(marks[0].site, marks[1].site)
    :from_cape | :from_nearest_shore | :to_cape =>
      is_straight and land.shore.has_nearest(center(marks[0].site), end)
    :shortest_way => is_straight and land.shore.has_nearest(center(from), end)
    :straight => is_straight and end == marks[0].site
    :to_midpoint =>
      is_straight and end == cell_at((center(marks[0].site) + center(marks[1].site)) / 2.0)
    :high_ground => end == marks[0].site and stays_up(way, from, end, land)
    :from_mouth => land.stream(marks[0]).last() == end
    :upstream => end == marks[0].site and runs_along(way, land.stream(marks[0]).reversed())
    :downstream => runs_along(way, land.stream(marks[0]))
    :with_shore => ends_at_its_distance(end, marks[0].site, from, land)
    :level => ends_at_its_height(end, marks[0].site, from, land)
      and goes_far_enough(end, marks[0].site, from, land)
    :downhill => way == land.course(from)
    :due_south => is_straight and end == land.ground.last_land(from, Point { x: 0.0, y: 1.0 })
    :due_north => is_straight and end == land.ground.last_land(from, Point { x: 0.0, y: -1.0 })
  }
}

// Once it has left its start, the way is the last part of the course, and leaves none of it out.
spec fn runs_along(way: [Cell], course: [Cell]) -> Bool {
  1 <= way.size <= course.size + 1
    and way.last() == course.last()
    and way[1..] == course[course.size - (way.size - 1)..]
}

// Between its ends, no cell of the way is lower than all the ground under a straight line.
spec fn stays_up(way: [Cell], from: Cell, to: Cell, land: Island) -> Bool {
  heights = land.ground.heights
  every cell in way {
    cell == from
      or cell == to
      or any under in cells_under([from, to]) { not (heights[cell] < heights[under]) }
  }
}

spec fn ends_at_its_distance(end: Cell, toward: Cell, from: Cell, land: Island) -> Bool {
  inland = land.shore_distances
  is_abreast(end, toward, from, land, cell => is_on_contour(cell, inland[from], inland))
}

spec fn ends_at_its_height(end: Cell, toward: Cell, from: Cell, land: Island) -> Bool {
  if land.is_on_main_shore(from) { return ends_at_its_distance(end, toward, from, land) }
  is_abreast(end, toward, from, land, cell => is_at_level(cell, land.ground.heights[from], land))
}

// Of the land that's on a line's contour, no part is nearer to `toward` than `end` is.
spec fn is_abreast(
  end: Cell,
  toward: Cell,
  from: Cell,
  land: Island,
  fits: fn(Cell) -> Bool,
) -> Bool {
  (end == from or (land.ground.is_land(end) and fits(end))) and every cell in 0..cell_count {
    if land.ground.is_land(cell) and fits(cell) {
      not (distance(cell, toward) < distance(end, toward))
    }
  }
}

// The line gets as near to `toward` as any shore that's higher than its start does, or any shore at
// all if it starts there.
spec fn goes_far_enough(end: Cell, toward: Cell, from: Cell, land: Island) -> Bool {
  heights = land.ground.heights
  every cell in 0..cell_count {
    if land.is_on_main_shore(cell)
        and (land.is_on_main_shore(from) or heights[cell] > heights[from]) {
      not (distance(cell, toward) < distance(end, toward))
    }
  }
}

// For a cape that still stands, this is its tip.
fn nearest_shore(cell: Cell, land: Island) -> Cell { land.shore.nearest(center(cell)) }

// Goes straight to the nearest point of a way, and then follows the rest of it.
fn join(from: Cell, way: [Cell]) -> List<Cell> {
  claim result.first() == from and runs_along(result, way)

  var nearest = 0
  for i, cell in way {
    if distance(from, cell) < distance(from, way[nearest]) { nearest = i }
  }

  if way[nearest] == from { way[nearest..] } else { [from] + way[nearest..] }
}

// Takes the ridges, but none that leads lower than a straight line would go.
fn keep_high(from: Cell, to: Cell, land: Island) -> List<Cell> {
  claim result.first() == from and result.last() == to and stays_up(result, from, to, land)

  heights = land.ground.heights
  lowest = cells_under([from, to]).min_by(cell => heights[cell]) else panic("a line has no cells")

  // Barring the low ground can break a tie another way, so it's only done where it has to be.
  way = cheapest(from, to, cell => valley_cost(cell, land))
  if not way.any(cell => heights[cell] < heights[lowest]) { return way }
  cheapest(from, to, cell => if heights[cell] < heights[lowest] {
    none
  } else {
    valley_cost(cell, land)
  })
}

// A ridge stands above the ground round it, and is cheap. A valley or the sea is dear.
fn valley_cost(cell: Cell, land: Island) -> F64 {
  if not land.ground.is_land(cell) { return sea_cost_for_ridges }
  around = all_steps.sum(step => land.ground.heights[beside(cell, 3 * step)]) / 8.0
  ((around - land.ground.heights[cell]) / 4.0).clamp(-2.0, 3.0).exp()
}

// Stays as far from the shore as `from` is.
fn keep_distance(from: Cell, toward: Cell, land: Island) -> List<Cell> {
  claim result.first() == from
  claim result.last() is some(end) and ends_at_its_distance(end, toward, from, land)

  inland = land.shore_distances
  kept = inland[from]
  end = abreast_of(toward, from, land, cell => is_on_contour(cell, kept, inland))
  cheapest(from, end, cell => straying_cost(cell, inland[cell] - kept, land))
}

// Stays as high as `from` is, or on the shore wherever the coast is higher than that.
fn keep_height(from: Cell, toward: Cell, land: Island) -> List<Cell> {
  claim result.first() == from
  claim result.last() is some(end) and ends_at_its_height(end, toward, from, land)

  // The shore is the contour at sea level, though its cells' heights vary from beach to cliff. A
  // line that went by the height of its first cell would wander inland, or find no way on.
  if land.is_on_main_shore(from) { return keep_distance(from, toward, land) }

  heights = land.ground.heights
  level = heights[from]
  end = abreast_of(toward, from, land, cell => is_at_level(cell, level, land))

  // Behind a coast that's above the level, the line strays by leaving the shore.
  high_coast = land.shore.cells.filter(shore => heights[shore] > level)
  cheapest(from, end, cell => {
    inland = land.shore_distances[cell]
    is_behind = heights[cell] > level and high_coast.any(shore => distance(cell, shore) <= inland)
    straying_cost(cell, if is_behind { inland } else { (heights[cell] - level) / usual_rise }, land)
  })
}

// `stray` is how many cells this one is from where the line should be.
fn straying_cost(cell: Cell, stray: F64, land: Island) -> F64 {
  if land.ground.is_land(cell) { 1.0 + stray * stray } else { sea_cost_for_contours }
}

// Of `from` and the land that `fits` a line's contour, the cell that's nearest to `toward`.
fn abreast_of(toward: Cell, from: Cell, land: Island, fits: fn(Cell) -> Bool) -> Cell {
  claim is_abreast(result, toward, from, land, fits)

  var end = from
  for cell in 0..cell_count {
    invariant end == from or (land.ground.is_land(end) and fits(end))
    invariant every tried in 0..cell {
      if land.ground.is_land(tried) and fits(tried) {
        not (distance(tried, toward) < distance(end, toward))
      }
    }

    if not land.ground.is_land(cell) or not fits(cell) { continue }
    if distance(cell, toward) < distance(end, toward) { end = cell }
  }

  end
}

// Where the coast is above the level, the shore stands in for the contour.
fn is_at_level(cell: Cell, level: F64, land: Island) -> Bool {
  heights = land.ground.heights
  if heights[cell] > level { return land.is_on_main_shore(cell) }
  is_on_contour(cell, level, heights)
}

// Whether a cell has just this value, or has less and is beside one that has more.
fn is_on_contour(cell: Cell, value: F64, values: Layer<F64>) -> Bool {
  if values[cell] > value { return false }
  values[cell] == value or grid.side_steps.any(step => values[beside(cell, step)] > value)
}
