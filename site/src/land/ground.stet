// The height of every cell, in meters above the sea.
import ./grid { Cell, Layer, Point, cell_count, center, columns, side_steps }
import ./walk

const lagoon_bed = 0.5

pub type Ground { pub readonly heights: Layer<F64> }

// Water that's cut off from the open sea silts up, so that an island has just one shore.
pub fn Ground.new(take heights: Layer<F64>) -> Ground {
  claim every cell in 0..cell_count {
    if heights[cell] > 0.0 { result.is_land(cell) }
  }

  is_open_sea = walk.reach(heights.map(height => height <= 0.0), 0)
  Ground {
    heights: List.filled_by(cell_count, cell => {
      if is_open_sea[cell] or heights[cell] > 0.0 { heights[cell] } else { lagoon_bed }
    }),
  }
}

pub fn Ground.is_land(self, cell: Cell) -> Bool { @heights[cell] > 0.0 }

// Whether a cell is land with the sea along one of its sides, even on an islet.
pub fn Ground.is_shore(self, cell: Cell) -> Bool {
  @is_land(cell) and side_steps.any(step => not @is_land(grid.beside(cell, step)))
}

// How many meters the ground rises for each cell to the east, and for each cell to the south.
pub fn Ground.slope(self, cell: Cell) -> Point {
  Point {
    x: (@heights[grid.beside(cell, 1)] - @heights[grid.beside(cell, -1)]) / 2.0,
    y: (@heights[grid.beside(cell, columns)] - @heights[grid.beside(cell, -columns)]) / 2.0,
  }
}

pub fn Ground.land_cells(self) -> Int { @heights.count(height => height > 0.0) }

// The last land before the sea, for someone who goes in a straight line from a cell.
pub fn Ground.last_land(self, from: Cell, direction: Point) -> Cell {
  var last = from
  for steps in 1..2 * columns {
    cell = grid.cell_at(center(from) + direction * (F64(steps) / 2.0))
    if not @is_land(cell) { break }
    last = cell
  }

  last
}
