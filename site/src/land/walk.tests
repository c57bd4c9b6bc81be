import ./grid { Point, cell_at, center }

// A wall in the shape of a diamond, whose cells touch only at their corners.
fn steps_from_middle(cell: Cell) -> F64 {
  offset = center(cell) - grid.middle
  offset.x.abs() + offset.y.abs()
}

test "a walk fills a walled yard, and doesn't slip out between corners" {
  is_open = List.filled_by(cell_count, cell => steps_from_middle(cell) != 5.0)
  inside = reach(is_open, cell_at(grid.middle))
  expect inside == List.filled_by(cell_count, cell => steps_from_middle(cell) < 5.0)
}

test "a walk that starts in a wall goes nowhere" {
  is_open = List.filled_by(cell_count, cell => cell != 500)
  expect not reach(is_open, 500).has(true)
}
