import ./samples { at, pyramid, pyramid_height, shaped }

test "water runs straight down an even slope" {
  ground = pyramid()
  expect Drainage(ground).course(ground, at(90, 112)) == [112, 113, 114, 115].map(y => at(90, y))
}

test "water ponds behind a dam, and goes round its nearer end" {
  ground = shaped(point => {
    is_dam = point.y == 100.0 and 85.0 <= point.x <= 100.0
    is_wing = 97.0 <= point.y <= 100.0 and (point.x == 85.0 or point.x == 100.0)
    pyramid_height(point) + if is_dam or is_wing { 100.0 } else { 0.0 }
  })

  drainage = Drainage(ground)
  expect drainage.levels[at(90, 99)].is_near(195.0, 0.1) and ground.heights[at(90, 99)] == 165.0
  expect drainage.course(ground, at(88, 90)).last() == at(84, 115)
}
