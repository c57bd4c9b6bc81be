import ./samples { at, pyramid, pyramid_with_pier }

test "the shore goes once round the island, clockwise" {
  ground = pyramid()
  shore = Shore(ground)
  expect shore.cells.size == 4 * 80 and Set.of(shore.cells).size == 4 * 80
  expect shore.cells.all(cell => ground.is_shore(cell))
  expect shore.cells[..2] == [at(50, 75), at(50, 74)]
}

test "halfway is measured along the shore, by the shorter way round" {
  shore = Shore(pyramid())
  expect shore.halfway(at(50, 35), at(130, 35)) == at(90, 35)
  expect shore.halfway(at(130, 35), at(50, 35)) == at(90, 35)
  expect shore.halfway(at(50, 45), at(80, 35)) == at(60, 35)
  expect shore.halfway(at(50, 45), at(50, 45)) == at(50, 45)
}

test "new coast lengthens the walk, and draws the halfway point toward it" {
  // The pier adds 20 cells, less 1.2 for the two corners that are cut.
  expect Shore(pyramid_with_pier()).halfway(at(50, 35), at(130, 35)) == at(81, 35)
}

test "each cell's distance is to the nearest shore" {
  shore = Shore(pyramid_with_pier())
  for cell, found in shore.distances() {
    if cell % 37 != 0 { continue }
    expect found == distance(cell, shore.nearest(center(cell)))
  }
}
