import ./raise
import ./samples { at, blob, brook, chapel, island_on, pyramid, west_cape }
import ./volcano

fn lost(land: Island) -> List<Text> {
  land.landmarks.filter(mark => not mark.stands()).map(mark => mark.name)
}

test "lava buries only what it covers" {
  land = after(island_on(pyramid()), blob(102, 55, 3.0))
  expect lost(land) == ["the chapel"] and land.landmarks[chapel].lost_in == 1808
  expect lost(after(island_on(pyramid()), blob(104, 55, 3.0))) == []
}

test "a cape is lost when new coast closes round it, though the lava never touched it" {
  flow = Flow { ..blob(47, 35, 2.5), lobes: blob(47, 35, 2.5).lobes + blob(50, 32, 2.5).lobes }
  expect not flow.covers(at(50, 35))
  expect lost(after(island_on(pyramid()), flow)) == ["West Cape"]
}

test "lava across a stream moves its mouth, and lava on its spring ends it" {
  before = island_on(pyramid())
  expect before.stream(before.landmarks[brook]).last() == at(90, 115)

  dammed = after(before, blob(91, 104, 4.0))
  expect lost(dammed) == []
    and center(dammed.stream(dammed.landmarks[brook]).last() else 179).x < 88.0

  sealed = after(before, blob(90, 90, 2.0))
  expect lost(sealed) == ["the Brook"]
  expect sealed.landmarks[brook].dry_bed == List.filled_by(26, i => at(90, 90 + i))
}

test "new coast gets a new name, and the cape that it swallowed stays lost" {
  flow = blob(50, 35, 4.5)
  var land = after(island_on(pyramid()), flow)
  name_new_places(edit land, flow, 0)
  expect lost(land) == ["West Cape"]
  expect land.landmarks[6..].map(mark => mark.name) == ["Red Hill", "Cape Ember"]
  expect land.landmarks[7].site == at(46, 33)
}

test "each of the volcano's eruptions enlarges the island, and spares its ports and summit" {
  number = each(1, 2, 77)
  var land = raise.island(number)
  for index in 0..7 {
    flow = volcano.plan(land, number, index, 1800 + index)
    expect not [land.ports.west, land.ports.east, at(90, 75)].any(cell => flow.covers(cell))

    next = after(land, flow)
    expect next.ground.land_cells() > land.ground.land_cells()
    land = next
  }
}
