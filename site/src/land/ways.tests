test "the cells under a way leave no gap" (from: Cell, to: Cell) {
  cells = cells_under([from, to])
  expect cells.first() == from and cells.last() == to
  for i in 1..cells.size { expect 0.0 < distance(cells[i - 1], cells[i]) < 1.5 }
}
