import ./land/eruption
import ./land/island { Island }
import ./land/lava
import ./land/samples as isle { at, blob, island_on, pyramid }
import ./law/samples { down_the_middle }
import ./people/family { Family }

fn news_of(take land: Island, flow: lava.Flow) -> List<Text> {
  families = [
    Family { surname: "Alder", head: "Marta", trade: :baker, house: at(101, 55), work: 0 },
  ]
  before = Era { year: 1783, land: island_on(pyramid()), families, flows: [] }
  eruption.name_new_places(edit land, flow, 0)
  after = Era { year: 1808, land, families, flows: [flow] }
  wording = down_the_middle()
  news(
    before,
    after,
    settlement.settle(wording, before, []),
    settlement.settle(wording, after, []),
    after.land.landmarks,
  )
}

test "the news has what was buried" {
  flow = blob(100, 55, 2.0)
  expect news_of(eruption.after(island_on(pyramid()), flow), flow) == [
    "Lava from the north-east flank built 0 hectares of new land.",
    "It buried 1 house, and everyone got out.",
    "The chapel was buried by lava in 1808.",
    "New on the map: Red Hill.",
  ]
}

test "the news has the land that was built, and the land that changed hands" {
  // The pier is 11 cells by 10. It swings the line over a triangle 9 by 40, of which the 146 cells
  // that are clear of both lines change hands.
  expect news_of(island_on(isle.pyramid_with_pier()), blob(65, 30, 0.0)) == [
    "Lava from the north-west flank built 28 hectares of new land.",
    "New on the map: Red Hill.",
    "The same words now give Matin 37 hectares of what was Vesper.",
  ]
}

test "the news says how far a stream's mouth has moved" {
  // A longer south side carries the brook 4 cells farther.
  longer = isle.shaped(point => {
    is_new = 50.0 <= point.x <= 130.0 and 115.0 < point.y <= 119.0
    if is_new { 120.0 - point.y } else { isle.pyramid_height(point) }
  })

  expect news_of(island_on(longer), blob(60, 100, 0.0))
    .has("The Brook meets the sea 200 meters from its old mouth.")
}
