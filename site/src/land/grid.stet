// The map is a grid of square cells, numbered row by row from the north-west corner.

pub const columns = 180
pub const rows = 150
pub const cell_count = columns * rows

// A cell is 50 meters across.
pub const cell_meters = 50.0

pub type Cell = Int where 0 <= it < cell_count

// One value for each cell.
pub type Layer<T> = List<T> where it.size == cell_count

// A place on the map, measured in cells, with y pointing south. A cell's center has whole numbers.
pub data Point { x: F64, y: F64 }
pub Point is vector

pub const middle = Point { x: 90.0, y: 75.0 }

pub fn Point.length(self) -> F64 { (@x * @x + @y * @y).sqrt() }
pub fn Point.distance_to(self, other: Point) -> F64 { (other - self).length() }

// The angle in radians, clockwise from east.
pub fn Point.bearing(self) -> F64 { @y.atan2(@x) }

// A step of one cell on a bearing.
pub fn heading(bearing: F64) -> Point { Point { x: bearing.cos(), y: bearing.sin() } }

pub fn center(cell: Cell) -> Point { Point { x: F64(cell % columns), y: F64(cell / columns) } }

// A point that's off the map gives the nearest cell on its edge.
pub fn cell_at(point: Point) -> Cell {
  column = point.x.round().to_int_clamped(0, columns - 1)
  row = point.y.round().to_int_clamped(0, rows - 1)
  row * columns + column
}

pub fn distance(a: Cell, b: Cell) -> F64 { center(a).distance_to(center(b)) }

// What to add to a cell to go east, south, west or north. A step off one side of the map comes back
// on the other, which does no harm, since the map's edge is always sea.
pub const side_steps: [Int] = [1, columns, -1, -columns]

// The same with the diagonals, clockwise from east.
pub const all_steps: [Int] = [
  1,
  columns + 1,
  columns,
  columns - 1,
  -1,
  -columns - 1,
  -columns,
  -columns + 1,
]

// The cells whose centers are within `radius` of a point.
pub fn cells_near(point: Point, radius: F64) -> List<Cell> {
  claim every cell in result { center(cell).distance_to(point) <= radius }

  corner = Point { x: radius, y: radius }
  (first, last) = (cell_at(point - corner), cell_at(point + corner))
  var cells = List<Cell>()
  for row in first / columns..=last / columns {
    for column in first % columns..=last % columns {
      cell = row * columns + column
      if center(cell).distance_to(point) <= radius { cells.push(cell) }
    }
  }

  cells
}

// The cell that's one of those steps away. There's nothing past the first and last rows, so a step
// that way goes nowhere.
pub fn beside(cell: Cell, step: Int) -> Cell { Cell.of(cell + step) else cell }
