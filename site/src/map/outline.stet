// Turns a grid of values into the smooth shapes that are drawn.
import ../land/grid { Cell, Layer, Point, center, columns, rows }

// The loops that enclose every value above `level`, found by marching squares. The map's outermost
// cells count as below it, so that every loop closes.
pub fn loops(values: Layer<F64>, level: F64) -> List<List<Point>> {
  var links = links_between_edges(values, level), found = List<List<Point>>()
  for start in links.keys() {
    var points = List<Point>(), edge = start
    while links.swap_remove(edge) is some(next) {
      points.push(crossing(values, level, edge))
      edge = next
    }

    if points.size > 2 { found.push(points) }
  }

  found
}

// An edge joins the centers of two cells. It's numbered 2c if it runs east from cell c, and 2c + 1
// if it runs south. This maps each edge that a loop crosses to the next one that it crosses.
fn links_between_edges(values: Layer<F64>, level: F64) -> Map<Int, Int> {
  var is_inside = List.filled(grid.cell_count, false)
  for row in 1..rows - 1 {
    for cell in row * columns + 1..(row + 1) * columns - 1 {
      is_inside[cell] = values[cell] > level
    }
  }

  var links = Map<Int, Int>()
  for cell in 0..grid.cell_count - columns - 1 {
    here = is_inside[cell]
    is_uniform = here == is_inside[cell + 1]
      and here == is_inside[cell + columns]
      and here == is_inside[cell + columns + 1]
    if is_uniform { continue }

    // Both go clockwise round the square, and each edge follows its corner.
    corners = [cell, cell + 1, cell + columns + 1, cell + columns].map(corner => is_inside[corner])
    edges = [2 * cell, 2 * cell + 3, 2 * (cell + columns), 2 * cell + 1]
    for out in 0..4 {
      if not corners[out] or corners[(out + 1) % 4] { continue }
      var back = out + 1
      while not corners[(back + 1) % 4] { back += 1 }
      links[edges[out]] = edges[back % 4]
    }
  }

  links
}

fn crossing(values: Layer<F64>, level: F64, edge: Int) -> Point {
  from = edge / 2
  to = from + if edge % 2 == 0 { 1 } else { columns }
  rise = values[to] - values[from]
  share = if rise == 0.0 { 0.5 } else { ((level - values[from]) / rise).clamp(0.0, 1.0) }
  center(from) + (center(to) - center(from)) * share
}

// Rounds off the stair steps in a route that goes from cell to cell. Its ends, and the corners of
// its long straight stretches, stay put, and no point leaves its own cell.
pub fn smoothed(route: [Cell]) -> List<Point> {
  List.filled_by(route.size, i => {
    is_step = 0 < i < route.size - 1
      and grid.distance(route[i - 1], route[i]) < 1.5
      and grid.distance(route[i], route[i + 1]) < 1.5
    if is_step {
      (center(route[i - 1]) + center(route[i]) * 2.5 + center(route[i + 1])) / 4.5
    } else {
      center(route[i])
    }
  })
}
