// The sheet that the map is drawn on, and the strokes that all its layers use.
import browser
import math { tau }
import ../land/grid { Cell, Point, center }

// The map is drawn in units of about a screen pixel, and its canvases have two dots to each.
pub const cell_size = 5.0
pub const width = cell_size * F64(grid.columns)
pub const height = cell_size * F64(grid.rows)
pub const sharpness = 2.0

pub const ink = "#33291f"
pub const paper = "#f6eed9"

// A pale edge or wash, which lets a line or a symbol show on any ground.
pub const halo = "#fffaf0"

pub const serif =
  "'Iowan Old Style', 'Palatino Linotype', Palatino, Georgia, 'Liberation Serif', serif"

pub type Pen = CanvasRenderingContext2D

// Where a point of the grid is on the sheet.
pub fn place(point: Point) -> Point { (point + 0.5) * cell_size }
pub fn place_cell(cell: Cell) -> Point { place(center(cell)) }

// Wipes a canvas, and returns a pen that draws on it in the sheet's units.
pub fn fresh_pen(canvas: HTMLCanvasElement) -> Pen? {
  pen = try canvas.get_context("2d")
  pen.reset()
  pen.scale(sharpness, sharpness)
  pen.line_join = :round
  pen.line_cap = :round
  pen
}

// A closed shape from loops on the grid, with their corners rounded.
pub fn shape(loops: [List<Point>]) -> Path2D {
  path = Path2D()
  for points in loops {
    start = place((points[points.size - 1] + points[0]) / 2.0)
    path.move_to(start.x, start.y)
    for i, point in points {
      (corner, next) = (place(point), place((point + points[(i + 1) % points.size]) / 2.0))
      path.quadratic_curve_to(corner.x, corner.y, next.x, next.y)
    }
  }

  path
}

// An open line through points on the grid.
pub fn line(points: [Point]) -> Path2D {
  path = Path2D()
  for point in points { path.line_to(place(point).x, place(point).y) }
  path
}

// `at` and `radius` are in the sheet's units.
pub fn add_circle(path: Path2D, at: Point, radius: F64) {
  path.move_to(at.x + radius, at.y)
  path.arc(at.x, at.y, radius, 0, tau)
}

pub fn circle(at: Point, radius: F64) -> Path2D {
  path = Path2D()
  add_circle(path, at, radius)
  path
}

pub fn fill(pen: Pen, path: Path2D, color: Str) {
  pen.fill_style = color
  pen.fill(path, :nonzero)
}

pub fn stroke(pen: Pen, path: Path2D, color: Str, thickness: F64, dashes: [F64] = []) {
  pen.stroke_style = color
  pen.line_width = thickness
  pen.set_line_dash(dashes)
  pen.stroke(path)
}
