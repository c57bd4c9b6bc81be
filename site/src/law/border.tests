import ../land/eruption
import ../land/samples as isle { at, blob, brook, chapel, island_on, pyramid, summit, west_cape }
import ./samples { down_the_middle, treaty_of, words }

fn kinds(legs: [Leg]) -> List<Text> {
  legs.map(leg => match leg {
    :drawn(_) => "drawn"
    :flagged(_) => "flagged"
    :adrift(_) => "adrift"
  })
}

test "the same words give a different line on different land" {
  before = trace(down_the_middle(), island_on(pyramid()))
  expect before[..2] == [:drawn([at(90, 35)]), :drawn([at(90, 35), at(90, 75)])]
  expect before[2] == :drawn([at(90, 75)] + List.filled_by(26, i => at(90, 90 + i)))

  after = trace(down_the_middle(), island_on(isle.pyramid_with_pier()))
  expect after[1] == :drawn([at(81, 35), at(90, 75)])
}

test "a lost landmark flags its clause, and the line resumes at the next place that's sure" {
  land = eruption.after(island_on(pyramid()), blob(100, 55, 2.0))
  wording = treaty_of([
    words(:from_cape, [west_cape]),
    words(:straight, [chapel]),
    words(:straight, [summit]),
    words(:due_south),
  ])
  legs = trace(wording, land)
  expect kinds(legs) == ["drawn", "flagged", "adrift", "drawn"]
  expect legs[3] == :drawn([at(90, 75), at(90, 115)])
  expect missing(wording.clauses[1], land) == [chapel]
}

test "doubt passes along clauses whose ends depend on their starts" {
  land = eruption.after(island_on(pyramid()), blob(50, 35, 2.0))
  wording = treaty_of([words(:from_cape, [west_cape]), words(:level, [chapel]), words(:due_south)])
  expect kinds(trace(wording, land)) == ["flagged", "adrift", "adrift"]
}

test "a new cape beside a lost one doesn't stand in for it" {
  var land = eruption.after(island_on(pyramid()), blob(50, 35, 2.0))
  eruption.name_new_places(edit land, blob(50, 35, 2.0), 0)
  expect kinds(trace(down_the_middle(), land)) == ["flagged", "adrift", "drawn"]
}

test "a name that isn't on the island, or is of the wrong kind, is flagged" {
  wording = treaty_of([words(:from_cape, [each(-1, 99, brook)]), words(:due_south)])
  expect kinds(trace(wording, island_on(pyramid()))) == ["flagged", "adrift"]
}
