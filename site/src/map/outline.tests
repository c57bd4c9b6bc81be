import ../land/samples { at, pyramid }

test "a contour of the pyramid is one square, at the height that's asked for" {
  [square] = loops(pyramid().heights, 302.5) else panic("there isn't just one loop")
  for point in square {
    expect max((point.x - 90.0).abs(), (point.y - 75.0).abs()) == 10.25
  }
}

test "a ring has an outer loop and an inner one" {
  ring = pyramid().heights.map(height => if 100.0 < height < 200.0 { 1.0 } else { 0.0 })
  expect loops(ring, 0.5).size == 2 and loops(ring, 2.0) == []
}

test "smoothing keeps a route in its own cells" (turns: List<u8>) {
  var route: List<Cell> = [at(60, 60), at(90, 75)]
  for turn in turns[..min(turns.size, 40)] {
    route.push(route[route.size - 1] + grid.all_steps[turn % 8])
  }

  expect smoothed(route).map(point => grid.cell_at(point)) == route
}
