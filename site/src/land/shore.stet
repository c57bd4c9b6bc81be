// Measurements along the shore, and inland from it.
import ./grid { Cell, Layer, Point, all_steps, beside, cell_count, center, columns, distance }
import ./ground { Ground }

// Its position in `all_steps`.
const north = 6

// The island's shore cells, in clockwise order.
pub type Shore { pub readonly cells: List<Cell> } where cells.size > 0

pub fn Shore.new(ground: Ground) -> Shore {
  // Come in from the west along the middle row, and then walk with the sea on the left.
  var start = grid.cell_at(Point { x: 0.0, y: grid.middle.y })
  while not ground.is_land(start) { start += 1 }

  var cells: List<Cell> = [start], facing = north
  loop {
    here = cells[cells.size - 1]
    facing = next_facing(ground, here, facing) else break
    next = beside(here, all_steps[facing])
    if here == start and cells.get(1) == next {
      _ = cells.pop()
      break
    }

    cells.push(next)
  }

  Shore { cells }
}

// Looks clockwise, starting from the sea on the left, for the next cell of land.
fn next_facing(ground: Ground, here: Cell, facing: Int) -> Int? {
  for turn in 0..8 {
    tried = (facing + 7 - facing % 2 + turn) % 8
    if ground.is_land(beside(here, all_steps[tried])) { return tried }
  }

  none
}

fn Shore.position_nearest(self, point: Point) -> Int {
  var best = 0
  for position, cell in @cells {
    invariant 0 <= best < @cells.size and every i in 0..position {
      not (center(@cells[i]).distance_to(point) < center(@cells[best]).distance_to(point))
    }

    if center(cell).distance_to(point) < center(@cells[best]).distance_to(point) { best = position }
  }

  best
}

pub fn Shore.nearest(self, point: Point) -> Cell {
  claim @has_nearest(point, result)

  @cells[@position_nearest(point)]
}

// Whether a cell is on the shore, and none of the shore is nearer to the point.
pub spec fn Shore.has_nearest(self, point: Point, cell: Cell) -> Bool {
  @cells.has(cell) and every other in @cells {
    not (center(other).distance_to(point) < center(cell).distance_to(point))
  }
}

// The walk along the shore between two places on it, by the shorter way round.
pub fn Shore.between(self, a: Cell, b: Cell) -> List<Cell> {
  spec near_a = @nearest(center(a))
  spec near_b = @nearest(center(b))
  claim every cell in result { @cells.has(cell) }
  claim (result.first() == near_a and result.last() == near_b)
    or (result.first() == near_b and result.last() == near_a)

  // Starting from the same one each time makes the answer independent of the order they're named
  // in.
  (from, to) = (@position_nearest(center(min(a, b))), @position_nearest(center(max(a, b))))
  (one_way, other_way) = (@clockwise(from, to), @clockwise(to, from))
  if length(one_way) <= length(other_way) { one_way } else { other_way }
}

// The place that's an equal walk along the shore from each of two others.
pub fn Shore.halfway(self, a: Cell, b: Cell) -> Cell {
  claim @cells.has(result) and @between(a, b).has(result)

  way = @between(a, b)
  var remaining = length(way) / 2.0
  for i in 1..way.size {
    stride = distance(way[i - 1], way[i])
    if remaining < stride / 2.0 { return way[i - 1] }
    remaining -= stride
  }

  way[way.size - 1]
}

fn Shore.clockwise(self, from: Int, to: Int) -> List<Cell> {
  List.filled_by((to - from).floor_mod(@cells.size) + 1, i => @cells[(from + i) % @cells.size])
}

fn length(way: [Cell]) -> F64 {
  var total = 0.0
  for i in 1..way.size { total += distance(way[i - 1], way[i]) }
  total
}

// How far each cell is from the shore, on land or at sea. In two sweeps of the map, each cell takes
// the nearest shore cell that its neighbors know of, which is right to a small part of a cell.
pub fn Shore.distances(self) -> Layer<F64> {
  var nearest = List.filled(cell_count, @cells[0])
  for cell in @cells { nearest[cell] = cell }

  var distances = List.filled_by(cell_count, cell => distance(cell, nearest[cell]))
  for backward in [false, true] {
    for i in 0..cell_count {
      cell = if backward { cell_count - 1 - i } else { i }
      for step in all_steps[if backward { 0 } else { 4 }..][..4] {
        offered = nearest[beside(cell, step)]
        if offered != nearest[cell] and distance(cell, offered) < distances[cell] {
          nearest[cell] = offered
          distances[cell] = distance(cell, offered)
        }
      }
    }
  }

  distances
}
