import ./games { clause_on, landmark_id }
import ./land/ground
import ./land/landmark { Landmark }
import ./land/samples as isle { at, island_on, pyramid }
import ./law/samples { down_the_middle, treaty_of, words }
import ./terms

fn household(house: Int, work: Int) -> Family {
  Family { surname: "Alder", head: "Marta", trade: :baker, house, work }
}

// At y = 45, the founders' loyalties divide at x = 80.4, and at y = 75, at x = 90.
pub fn era_on(ground: ground.Ground) -> Era {
  families = [
    household(at(60, 75), at(64, 75)),
    household(at(88, 75), at(93, 75)),
    household(at(87, 45), at(88, 45)),
    household(at(90, 100), at(95, 100)),
    household(at(120, 75), at(124, 75)),
  ]
  Era { year: 1783, land: island_on(ground), families, flows: [] }
}

test "each house is in a country or disputed, and each family has its grievance" {
  settled = settle(down_the_middle(), era_on(pyramid()), [])
  expect settled.census == Census { vesper: [0, 1, 2], matin: [4], disputed: [3] }
  expect settled.lots.map(lot => lot.grievance())
    == [none, :parted, :uprooted, :disputed(:on_the_line), none]
  expect at_peace(settled.lots) == 2 and settled.percents == Shares { vesper: 50, matin: 50 }
}

test "children take the country that they grew up in, until the ground moves it" {
  eras = [era_on(pyramid()), era_on(pyramid()), era_on(isle.pyramid_with_pier())]
  story = chronicle(List.filled(3, down_the_middle()), eras.map(era => Frozen.of(era)))
    .map(settled => settled.lots[2])
  expect story.map(lot => lot.house) == [:held(:vesper), :held(:vesper), :held(:matin)]
  expect story.map(lot => lot.grievance()) == [:uprooted, none, :uprooted]
}

// On the pyramid, a line that runs due south from this far along the north shore.
pub fn due_south_from(x: Int) -> Settlement {
  var era = era_on(pyramid())
  era.land.add(Landmark { name: "the post", kind: :cairn, site: at(x, 36) })
  post = landmark_id("the post", era)
  settle(treaty_of([words(:from_nearest_shore, [post]), words(:due_south)]), era, [])
}

// On the pyramid, a line whose shares are replaced by these.
pub fn with_shares(vesper: Size, matin: Size) -> Settlement {
  shares = Shares { vesper, matin }
  Settlement { ..due_south_from(90), shares, percents: shares.percents() }
}

test "a gap beside a port leaves the rest of the republic as it was" {
  // The line starts close to Port Matin, and in 1833 Cape Mercy is lost.
  eras = history.unfold(639)
  wording = treaty_of([
    clause_on(eras[0], :from_between_capes, ["Cape Patience", "Cape Mercy"]),
    clause_on(eras[0], :straight, ["the summit"]),
    clause_on(eras[0], :downstream, ["the Sorrel"]),
  ])
  expect terms.fault_in_draft(settle(wording, eras[0], [])) is none
  (before, after) = (settle(wording, eras[1], []), settle(wording, eras[2], []))
  expect after.legs[0] is :flagged(_) and before.census.matin.size == 21

  // Those in the south are far from the gap, and the lava didn't touch them.
  southerners = before.census.matin.filter(id => center(eras[1].families[id].house).y > 100.0)
  expect southerners.size > 10 and southerners.all(id => after.census.matin.has(id))
}
