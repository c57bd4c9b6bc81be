import ../land/eruption
import ../land/samples as isle {
  at, blob, brook, chapel, east_cape, island_on, pyramid, south_cape,
}
import ./samples { down_the_middle, words }

// The first phrase that a generation tries, while the inherited words are still in force.
fn first_try(inherited: Clause, phrase: Phrase, near: Cell, land: Island) -> Clause? {
  rephrased(inherited, inherited, phrase, near, land)
}

test "a blank offers only standing landmarks of its kind" {
  land = eruption.after(island_on(pyramid()), blob(50, 35, 2.0))
  expect choices(:cape, land) == [east_cape, south_cape] and choices(:stream, land) == [brook]
  expect choices(:place, land) == [1, 2, 3, 4, 5]
}

test "a new phrase keeps the names that fit, and takes the nearest for the rest" {
  land = island_on(pyramid())
  expect first_try(words(:downstream, [brook]), :to_cape, at(90, 115), land)
    == words(:to_cape, [south_cape])
  expect first_try(words(:straight, [chapel]), :to_midpoint, at(100, 55), land)
    == words(:to_midpoint, [chapel, isle.summit])
}

test "a new phrase doesn't replace a lost landmark" {
  land = eruption.after(island_on(pyramid()), blob(100, 55, 2.0))
  expect first_try(words(:straight, [chapel]), :level, at(100, 55), land) == words(:level, [chapel])
}

test "there's no phrase about a stream once the last has gone" {
  land = eruption.after(island_on(pyramid()), blob(90, 90, 2.0))
  expect first_try(words(:due_south), :downstream, at(90, 115), land) is none
}

test "the inherited phrase can be gone back to even then" {
  land = eruption.after(island_on(pyramid()), blob(90, 90, 2.0))
  inherited = words(:downstream, [brook])
  expect rephrased(words(:due_south), inherited, :downstream, at(90, 115), land) == inherited
}

expect new_clause(down_the_middle(), at(90, 80), island_on(pyramid())) == words(:straight, [chapel])
