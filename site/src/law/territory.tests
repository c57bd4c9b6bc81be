import ../land/eruption
import ../land/samples as isle {
  at, blob, chapel, east_cape, island_on, pyramid, summit, west_cape,
}
import ./samples { down_the_middle, treaty_of, words }
import ./treaty { Treaty }

fn divided(wording: Treaty, land: Island) -> Layer<Standing> {
  divide(border.trace(wording, land), land)
}

test "a line down the middle gives each republic half" {
  land = island_on(pyramid())
  standings = divided(down_the_middle(), land)
  expect [89, 90, 91].map(x => standings[at(x, 60)])
    == [:held(:vesper), :disputed(:on_the_line), :held(:matin)]
  expect shares(standings, land) == Shares { vesper: 40 * 81, matin: 40 * 81 }
}

test "new coast belongs to the side that it joins, and moves the old land too" {
  standings = divided(down_the_middle(), island_on(isle.pyramid_with_pier()))
  expect standings[at(65, 27)] == :held(:vesper)
  expect standings[at(86, 40)] == :held(:matin)
}

test "a flagged clause puts a belt of land in dispute, and leaves the rest as it was" {
  land = eruption.after(island_on(pyramid()), blob(90, 90, 2.0))
  standings = divided(down_the_middle(), land)
  expect [78, 79, 101, 102].map(x => standings[at(x, 110)])
    == [:held(:vesper), :disputed(:in_the_gap), :disputed(:in_the_gap), :held(:matin)]
  expect standings[at(89, 60)] == :held(:vesper) and standings[at(91, 60)] == :held(:matin)
}

test "a line that leaves both ports on one side settles nothing" {
  wording = treaty_of([
    words(:from_cape, [west_cape]),
    words(:straight, [summit]),
    words(:to_cape, [east_cape]),
  ])
  land = island_on(pyramid())
  standings = divided(wording, land)
  expect standings[at(90, 100)] == :disputed(:claimed_by_both)
  expect standings[at(90, 50)] == :disputed(:cut_off)
  expect shares(standings, land).percents() == Shares { disputed: 100 }
}

test "land that the line loops round belongs to neither" {
  wording = treaty_of([
    words(:from_between_capes, [west_cape, east_cape]),
    words(:straight, [summit]),
    words(:straight, [chapel]),
    words(:to_midpoint, [west_cape, summit]),
    words(:due_south),
  ])
  expect divided(wording, island_on(pyramid()))[at(93, 60)] == :disputed(:cut_off)
}

expect Shares { vesper: 1, matin: 1, disputed: 1 }.percents()
  == Shares { vesper: 33, matin: 34, disputed: 33 }

expect Shares { vesper: 505, matin: 495 }.percents() == Shares { vesper: 51, matin: 49 }
