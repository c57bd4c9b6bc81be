test "a cell's center is in that cell" (cell: Cell) { expect cell_at(center(cell)) == cell }

expect cell_at(Point { x: 2.4, y: 0.6 }) == 182
expect cell_at(Point { x: -5.0, y: 900.0 }) == 149 * 180

test "the cells near a point make a disc, which the map's edge cuts off" {
  expect cells_near(Point { x: 1.0, y: 1.0 }, 1.0) == [1, 180, 181, 182, 361]
  expect cells_near(Point { x: 0.0, y: 0.0 }, 1.0) == [0, 1, 180]
}
