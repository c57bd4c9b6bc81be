import ./samples { at, pyramid, pyramid_height, shaped }

test "land is what's above the sea, and the shore is its edge" {
  ground = pyramid()
  expect ground.land_cells() == 81 * 81
  expect ground.is_shore(at(50, 60)) and not ground.is_shore(at(51, 60))
  expect not ground.is_shore(at(49, 60))
}

test "a lagoon silts up, but an inlet stays sea" {
  ground = shaped(point => {
    is_lagoon = point.x == 60.0 and point.y == 60.0
    is_inlet = point.x <= 60.0 and point.y == 70.0
    if is_lagoon or is_inlet { -5.0 } else { pyramid_height(point) }
  })

  expect ground.is_land(at(60, 60)) and not ground.is_land(at(60, 70))
}

expect pyramid().slope(at(60, 75)) == Point { x: 10.0, y: 0.0 }
expect pyramid().last_land(at(70, 70), Point { x: 0.0, y: 1.0 }) == at(70, 115)
