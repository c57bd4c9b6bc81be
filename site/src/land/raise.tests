test "a new island has its landmarks on land, its capes on the shore and streams that reach it" {
  raised = island(each(1, 2, 9, 77, 9999))
  expect raised.landmarks.all(mark => raised.ground.is_land(mark.site) and mark.stands())
  expect raised.ground.is_land(raised.ports.west) and raised.ground.is_land(raised.ports.east)
  expect Set.of(raised.landmarks.map(mark => mark.name)).size == 17

  for mark in raised.landmarks {
    if mark.kind == :cape { expect raised.ground.is_shore(mark.site) }
    if mark.kind == :stream {
      expect raised.ground.is_shore(raised.stream(mark).last() else 0)
    }
  }
}

test "a number always gives the same island, and another number gives another" {
  expect island(5) == island(5)
  expect island(5).ground != island(6).ground
}
