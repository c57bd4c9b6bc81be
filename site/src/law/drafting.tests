import ../land/eruption
import ../land/samples as isle {
  at, blob, brook, chapel, east_cape, island_on, pyramid, south_cape,
}
import ./samples { down_the_middle, words }

// The first phrase that a generation tries, while the inherited words are still in force.
fn first_try(inherited: Clause, phrase: Phrase, near: Cell, land: Island) -> Proposal? {
  rephrased(Proposal.of(inherited), inherited, inherited, phrase, near, land)
}

fn offer(phrase: Phrase, names: List<LandmarkId?>) -> Proposal { Proposal { phrase, names } }

test "a blank offers only standing landmarks of its kind" {
  land = eruption.after(island_on(pyramid()), blob(50, 35, 2.0))
  expect choices(:cape, land) == [east_cape, south_cape] and choices(:stream, land) == [brook]
  expect choices(:place, land) == [1, 2, 3, 4, 5]
}

test "a new phrase keeps the names that fit, and takes the nearest for the rest" {
  land = island_on(pyramid())
  expect first_try(words(:downstream, [brook]), :to_cape, at(90, 115), land)
    == offer(:to_cape, [south_cape])
  expect first_try(words(:straight, [chapel]), :to_midpoint, at(100, 55), land)
    == offer(:to_midpoint, [chapel, isle.summit])
}

test "a new phrase doesn't replace a lost landmark" {
  land = eruption.after(island_on(pyramid()), blob(100, 55, 2.0))
  expect first_try(words(:straight, [chapel]), :level, at(100, 55), land) == offer(:level, [chapel])
}

test "there's no phrase about a stream once the last has gone" {
  land = eruption.after(island_on(pyramid()), blob(90, 90, 2.0))
  expect first_try(words(:due_south), :downstream, at(90, 115), land) is none
}

test "the inherited phrase can be gone back to even then" {
  land = eruption.after(island_on(pyramid()), blob(90, 90, 2.0))
  inherited = words(:downstream, [brook])
  expect rephrased(
    offer(:due_south, []),
    words(:due_south),
    inherited,
    :downstream,
    at(90, 115),
    land,
  ) == offer(:downstream, [brook])
}

test "a flagged article keeps the names that fit, and its other blanks are empty" {
  land = eruption.after(island_on(pyramid()), blob(100, 55, 2.0))
  (inherited, near) = (words(:straight, [chapel]), at(100, 55))
  expect first_try(inherited, :to_midpoint, near, land) == offer(:to_midpoint, [chapel, none])
  expect first_try(inherited, :upstream, near, land) == offer(:upstream, [none])

  // That's still so once an amendment has taken the flag away.
  amended = words(:straight, [east_cape])
  expect rephrased(Proposal.of(amended), amended, inherited, :to_midpoint, near, land)
    == offer(:to_midpoint, [east_cape, none])
}

test "after a half-made choice, a name that was picked carries over, or else one that's in force" {
  land = eruption.after(island_on(pyramid()), blob(100, 55, 2.0))
  (inherited, near) = (words(:straight, [chapel]), at(100, 55))
  expect rephrased(offer(:to_midpoint, [east_cape, none]), inherited, inherited, :level, near, land)
    == offer(:level, [east_cape])
  expect rephrased(offer(:upstream, [none]), inherited, inherited, :level, near, land)
    == offer(:level, [chapel])
}

test "a flagged article isn't offered a phrase whose blanks could never be filled" {
  land = eruption.after(island_on(pyramid()), blob(90, 90, 2.0))
  expect first_try(words(:from_nearest_shore, [99]), :from_mouth, at(90, 115), land) is none
}

expect new_clause(down_the_middle(), at(90, 80), island_on(pyramid())) == words(:straight, [chapel])
