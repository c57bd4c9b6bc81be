import ../games { landmark_id }
import ../history
import ../land/samples { at, brook, chapel, east_cape, island_on, pyramid, pyramid_height }
import ../land/samples { pyramid_with_pier, shaped, south_cape, summit, west_cape }

fn route_on(land: Island, phrase: Phrase, names: [Int], from: Cell) -> List<Cell> {
  follow(phrase, names.map(id => land.landmarks[id]), from, land)
}

test "each opening finds its place on the shore" {
  land = island_on(pyramid())
  expect route_on(land, :from_between_capes, [west_cape, east_cape], 0) == [at(90, 35)]
  expect route_on(land, :from_cape, [south_cape], 0) == [at(110, 115)]
  expect route_on(land, :from_mouth, [brook], 0) == [at(90, 115)]
  expect route_on(land, :from_nearest_shore, [chapel], 0) == [at(100, 35)]
}

test "each straight phrase ends where it says" {
  (land, from) = (island_on(pyramid()), at(60, 60))
  expect route_on(land, :straight, [brook], from) == [from, at(90, 90)]
  expect route_on(land, :to_midpoint, [summit, chapel], from) == [from, at(95, 65)]
  expect route_on(land, :to_between_capes, [east_cape, south_cape], from) == [from, at(130, 85)]
  expect route_on(land, :to_cape, [south_cape], from) == [from, at(110, 115)]
  expect route_on(land, :shortest_way, [], from) == [from, at(50, 60)]
  expect route_on(land, :due_south, [], from) == [from, at(60, 115)]
  expect route_on(land, :due_north, [], from) == [from, at(60, 35)]
  expect route_on(island_on(pyramid_with_pier()), :due_north, [], from) == [from, at(60, 25)]
}

test "a stream is joined at its nearest point, and followed down or up" {
  land = island_on(pyramid())
  expect route_on(land, :downstream, [brook], at(80, 113))
    == [at(80, 113), at(90, 113), at(90, 114), at(90, 115)]
  expect route_on(land, :upstream, [brook], at(90, 92)) == [at(90, 92), at(90, 91), at(90, 90)]
  expect route_on(land, :downhill, [], at(52, 70)) == [at(52, 70), at(51, 70), at(50, 70)]
}

test "a line that keeps its height or its distance from the shore goes round the pyramid" {
  land = island_on(pyramid())
  way = route_on(land, each(Phrase.level, Phrase.with_shore), [chapel], at(60, 60))
  expect way.first() == at(60, 60) and way.last() == at(100, 45)
  expect way.all(cell => center(cell).x == 60.0 or center(cell).y == 45.0)
}

test "a line that follows the shore bends with new coast, and one that keeps its height doesn't" {
  land = island_on(pyramid_with_pier())
  northmost = route_on(land, :with_shore, [chapel], at(52, 60)).min() else panic("it's empty")
  expect center(northmost).y < 35.0
  expect route_on(land, :level, [chapel], at(52, 60)).all(cell => center(cell).y >= 37.0)
}

test "a level line from inland keeps to a coast that's higher than it is" {
  // The line is 25 meters up, and east of x = 70 the north shore is a cliff of 45.
  land = island_on(shaped(point => {
    height = pyramid_height(point)
    if height > 0.0 and point.x >= 70.0 and point.y < 75.0 { max(height, 45.0) } else { height }
  }))

  way = route_on(land, :level, [chapel], at(60, 37))
  expect way.has(at(65, 37)) and way.last() == at(100, 35)
  expect way.all(cell => center(cell).x < 72.0 or center(cell).y == 35.0)
}

test "a line on the high ground leaves the straight way for a ridge" {
  land = island_on(shaped(point => {
    is_ridge = point.x == 104.0 and 40.0 <= point.y <= 55.0
    pyramid_height(point) + if is_ridge { 30.0 } else { 0.0 }
  }))

  way = route_on(land, :high_ground, [chapel], at(100, 38))
  expect way.has(at(104, 47)) and way.last() == at(100, 55)
}

test "a line on the high ground passes up a ridge that dips, for one that doesn't" {
  // Both ends are 205 meters up. A spur runs north from each, and a low ridge joins their feet.
  land = island_on(shaped(point => {
    is_spur = (point.x == 80.0 or point.x == 100.0) and 50.0 <= point.y < 55.0
    is_low_ridge = point.y == 50.0 and 80.0 <= point.x <= 100.0
    is_high_ridge = point.y == 57.0 and 82.0 <= point.x <= 98.0
    pyramid_height(point)
      + if is_spur or is_low_ridge { 30.0 } else if is_high_ridge { 5.0 } else { 0.0 }
  }))

  expect cheapest(at(80, 55), at(100, 55), cell => valley_cost(cell, land)).has(at(90, 50))
  expect route_on(land, :high_ground, [chapel], at(80, 55)).has(at(90, 57))
}

test "a line on the high ground that's high enough is left as it is, even where two ways tie" {
  // From the summit of island 1, in 1958.
  era = history.unfold(1)[7]
  (land, cape) = (era.land, landmark_id("Cape Ember", era))
  (from, to) = (at(90, 75), land.landmarks[cape].site)
  expect route_on(land, :high_ground, [cape], from)
    == cheapest(from, to, cell => valley_cost(cell, land))
}

test "a line that follows the shore keeps its distance, even far inland" {
  // From the summit of the first island.
  era = history.unfold(639)[0]
  land = era.land
  way = route_on(land, :with_shore, [landmark_id("Cape Sorrow", era)], at(90, 75))
  inland = way.map(cell => distance(cell, land.shore.nearest(center(cell))))
  expect way.size > 1 and inland.all(cells => cells.is_near(inland[0], 1.0))
}
