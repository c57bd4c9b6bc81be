// Measurements along the shore, and inland from it.
import ./grid { Cell, Layer, Point, all_steps, beside, cell_count, center, columns, distance, rows }
import ./ground { Ground }
import ./ways { end_of }

// Its position in `all_steps`.
const north = 6

// It's more than the square of any distance on the map.
const out_of_reach = columns * columns + rows * rows

// The main island's shore cells, in clockwise order. An islet's aren't among them.
pub type Shore { pub readonly cells: List<Cell> } where cells.size > 0

pub fn Shore.new(ground: Ground) -> Shore {
  // Come in from the west along the middle row, and then walk with the sea on the left.
  var start = grid.cell_at(Point { x: 0.0, y: grid.middle.y })
  while not ground.is_land(start) { start += 1 }

  var cells: List<Cell> = [start], facing = north
  loop {
    here = end_of(cells)
    facing = next_facing(ground, here, facing) else break
    next = beside(here, all_steps[facing])
    if here == start and cells.get(1) == next {
      _ = cells.pop()
      break
    }

    cells.push(next)
  }

  Shore { cells }
}

// Looks clockwise, starting from the sea on the left, for the next cell of land.
fn next_facing(ground: Ground, here: Cell, facing: Int) -> Int? {
  for turn in 0..8 {
    tried = (facing + 7 - facing % 2 + turn) % 8
    if ground.is_land(beside(here, all_steps[tried])) { return tried }
  }

  none
}

fn Shore.position_nearest(self, point: Point) -> Int {
  var best = 0
  for position, cell in @cells {
    invariant 0 <= best < @cells.size and every i in 0..position {
      not (center(@cells[i]).distance_to(point) < center(@cells[best]).distance_to(point))
    }

    if center(cell).distance_to(point) < center(@cells[best]).distance_to(point) { best = position }
  }

  best
}

pub fn Shore.nearest(self, point: Point) -> Cell {
  claim @has_nearest(point, result)

  @cells[@position_nearest(point)]
}

// Whether a cell is on the shore, and none of the shore is nearer to the point.
pub spec fn Shore.has_nearest(self, point: Point, cell: Cell) -> Bool {
  @cells.has(cell) and every other in @cells {
    not (center(other).distance_to(point) < center(cell).distance_to(point))
  }
}

// The walk along the shore between two places on it, by the shorter way round.
pub fn Shore.between(self, a: Cell, b: Cell) -> List<Cell> {
  spec near_a = @nearest(center(a))
  spec near_b = @nearest(center(b))
  claim every cell in result { @cells.has(cell) }
  claim (result.first() == near_a and result.last() == near_b)
    or (result.first() == near_b and result.last() == near_a)

  // Starting from the same one each time makes the answer independent of the order they're named
  // in.
  (from, to) = (@position_nearest(center(min(a, b))), @position_nearest(center(max(a, b))))
  (one_way, other_way) = (@clockwise(from, to), @clockwise(to, from))
  if length(one_way) <= length(other_way) { one_way } else { other_way }
}

// The place that's an equal walk along the shore from each of two others.
pub fn Shore.halfway(self, a: Cell, b: Cell) -> Cell {
  claim @cells.has(result) and @between(a, b).has(result)

  way = @between(a, b)
  var remaining = length(way) / 2.0
  for i in 1..way.size {
    stride = distance(way[i - 1], way[i])
    if remaining < stride / 2.0 { return way[i - 1] }
    remaining -= stride
  }

  end_of(way)
}

fn Shore.clockwise(self, from: Int, to: Int) -> List<Cell> {
  List.filled_by((to - from).floor_mod(@cells.size) + 1, i => @cells[(from + i) % @cells.size])
}

fn length(way: [Cell]) -> F64 {
  var total = 0.0
  for i in 1..way.size { total += distance(way[i - 1], way[i]) }
  total
}

// How far each cell is from the shore, on land or at sea.
pub fn Shore.distances(self) -> Layer<F64> { @square_distances().map(area => F64(area).sqrt()) }

fn square(n: Int) -> Int { n * n }

spec fn square_between(a: Cell, b: Cell) -> Int {
  claim result < out_of_reach

  square(b % columns - a % columns) + square(b / columns - a / columns)
}

// In any one column, the nearest shore is the one that's fewest rows away. So that's found first,
// and then each cell tries the columns.
fn Shore.square_distances(self) -> Layer<Int> {
  claim every cell in 0..cell_count {
    (every shore in @cells { result[cell] <= square_between(cell, shore) })
      and any shore in @cells { result[cell] == square_between(cell, shore) }
  }

  by_row = List.filled_by(rows, row => @squares_down(row))
  List.filled_by(cell_count, cell => {
    least = least_square(by_row[cell / columns], cell % columns)

    // There's always some shore, so the answer isn't from a column that has none.
    prove least <= square_between(cell, @cells[0])
    prove any shore in @cells { least == square_between(cell, shore) }
    least
  })
}

// For each column, the square of the number of rows between this row and that column's nearest
// shore.
fn Shore.squares_down(self, row: Int) -> List<Int> {
  require 0 <= row < rows
  claim result.size == columns and every down in result { 0 <= down <= out_of_reach }
  claim every shore in @cells { result[shore % columns] <= square(shore / columns - row) }
  claim every column, down in result {
    down == out_of_reach or any shore in @cells {
      shore % columns == column and down == square(shore / columns - row)
    }
  }

  var squares = List.filled(columns, out_of_reach)
  for shore in @cells {
    squares[shore % columns] = min(squares[shore % columns], square(shore / columns - row))
  }

  squares
}

// Works outward from a column, and stops where the way across is already too long.
fn least_square(squares_down: [Int], column: Int) -> Int {
  require 0 <= column < squares_down.size
  proved require every down in squares_down { 0 <= down <= out_of_reach }
  claim every other, down in squares_down { result <= square(other - column) + down }
  claim any other, down in squares_down { result == square(other - column) + down }

  var least = squares_down[column], across = 1
  while square(across) < least {
    invariant across >= 1 and every other, down in squares_down {
      if (other - column).abs() < across { least <= square(other - column) + down }
    }

    invariant any other, down in squares_down { least == square(other - column) + down }

    (west, east) = (column - across, column + across)
    if west >= 0 {
      least = min(least, square(west - column) + squares_down[west])
    }

    if east < squares_down.size {
      least = min(least, square(east - column) + squares_down[east])
    }

    across += 1
  }

  least
}
