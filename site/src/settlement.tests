import ./games { clause_on, landmark_id }
import ./land/ground
import ./land/landmark { Landmark }
import ./land/samples as isle { at, east_cape, island_on, pyramid, summit, west_cape }
import ./law/commission { Commission }
import ./law/samples { down_the_middle, treaty_of, words }

fn household(house: Int, work: Int) -> Family {
  Family { surname: "Alder", head: "Marta", trade: :baker, house, work }
}

// At y = 45, the founders' loyalties divide at x = 80.4, and at y = 75, at x = 90.
fn era_on(ground: ground.Ground) -> Era {
  families = [
    household(at(60, 75), at(64, 75)),
    household(at(88, 75), at(93, 75)),
    household(at(87, 45), at(88, 45)),
    household(at(90, 100), at(95, 100)),
    household(at(120, 75), at(124, 75)),
  ]
  Era { year: 1783, land: island_on(ground), families, flows: [] }
}

test "each house is in a country or disputed, and each family has its grievance" {
  settled = settle(down_the_middle(), era_on(pyramid()), [])
  expect settled.census == Census { vesper: [0, 1, 2], matin: [4], disputed: [3] }
  expect settled.lots.map(lot => lot.grievance())
    == [none, :parted, :uprooted, :disputed(:on_the_line), none]
  expect at_peace(settled.lots) == 2 and settled.percents == Shares { vesper: 50, matin: 50 }
}

test "children take the country that they grew up in, until the ground moves it" {
  eras = [era_on(pyramid()), era_on(pyramid()), era_on(isle.pyramid_with_pier())]
  story = chronicle(List.filled(3, down_the_middle()), eras.map(era => Frozen.of(era)))
    .map(settled => settled.lots[2])
  expect story.map(lot => lot.house) == [:held(:vesper), :held(:vesper), :held(:matin)]
  expect story.map(lot => lot.grievance()) == [:uprooted, none, :uprooted]
}

test "the republics won't sign a line that's lopsided or divides nothing" {
  era = era_on(pyramid())
  expect settle(down_the_middle(), era, []).objection() is none

  lopsided = treaty_of([words(:from_cape, [east_cape]), words(:to_cape, [isle.south_cape])])
  expect settle(lopsided, era, []).objection()
    == "Matin would get 12% of the land, and won’t sign for less than 30%."

  corner = treaty_of([words(:from_cape, [west_cape]), words(:to_cape, [east_cape])])
  expect settle(corner, era, []).objection()
    == "This line doesn’t run between the two ports, so it divides nothing."
}

test "the first draft can be signed as it stands" {
  number = each(1..=12)
  expect settle(Commission(number).wording(), history.unfold(number)[0], []).objection() is none
}

// On the pyramid, a line that runs due south from this far along the north shore.
fn due_south_from(x: Int) -> Settlement {
  var era = era_on(pyramid())
  era.land.add(Landmark { name: "the post", kind: :cairn, site: at(x, 36) })
  post = landmark_id("the post", era)
  settle(treaty_of([words(:from_nearest_shore, [post]), words(:due_south)]), era, [])
}

test "30% of the land is enough" {
  // Without the line, the pyramid is 80 columns wide, and 24 of them are 30%.
  expect due_south_from(each(74, 106)).objection() is none
  expect due_south_from(each(73, 107)).objection() is not none
}

test "an amendment may leave a republic under 30%, but not with less than it inherited" {
  // Vesper has x - 50 of the 80 columns, and Matin has the rest.
  (was, now) = (each(60, 73, 74, 90, 107, 120), each(59, 60, 61, 73, 74, 106, 107, 120, 121))
  expect (due_south_from(now).objection_in_place_of(due_south_from(was)) is none)
    == (min(was, 74) <= now <= max(was, 106))
}

fn objection_to_moving(from: Int, to: Int) -> Text? {
  due_south_from(to).objection_in_place_of(due_south_from(from))
}

test objection_to_moving {
  90, 66   => "Vesper would get 20% of the land, and won’t sign for less than 30%."
  70, 66   => "Vesper would get 20% of the land, and won’t sign for less than 25%."
  110, 114 => "Matin would get 20% of the land, and won’t sign for less than 25%."
  110, 66  => "Vesper would get 20% of the land, and won’t sign for less than 30%."
}

// On the pyramid, a line whose shares are replaced by these.
fn with_shares(vesper: Size, matin: Size) -> Settlement {
  shares = Shares { vesper, matin }
  Settlement { ..due_south_from(90), shares, percents: shares.percents() }
}

test "shares are compared as fractions of the land, with no rounding" {
  inherited = with_shares(750, 250)
  expect with_shares(747, 249).objection_in_place_of(inherited) is none
  expect with_shares(751, 250).objection_in_place_of(inherited)
    == "Matin would get just under 25% of the land, and won’t sign for less than 25%."
}

test "a republic that has only a sliver of land won't give that up either" {
  expect with_shares(1, 999).objection_in_place_of(with_shares(2, 998))
    == "Vesper would get just under the share that it has, which rounds to 0% of the land, and won’t sign for less."
}

test "a line that doesn't part the ports passes only in place of one that gives nothing either" {
  (beside_the_port, halves) = (due_south_from(51), due_south_from(90))
  expect beside_the_port.objection_in_place_of(halves)
    == "This line doesn’t run between the two ports, so it divides nothing. Vesper would get 0% of the land, and won’t sign for less than 30%."
  expect due_south_from(129).objection_in_place_of(beside_the_port) is none
  expect due_south_from(60).objection_in_place_of(beside_the_port) is none
}

test "a share that only rounds up to 30% isn't enough" {
  // Matin has 2,384 cells of 8,049.
  era = history.unfold(639)[0]
  wording = treaty_of([
    clause_on(era, :from_between_capes, ["Gull Point", "Cape Mercy"]),
    clause_on(era, :straight, ["Cape Mercy"]),
    clause_on(era, :straight, ["the Linnet"]),
    clause_on(era, :downstream, ["the Wend"]),
  ])
  settled = settle(wording, era, [])
  expect settled.percents.matin == 30
  expect settled.objection()
    == "Matin would get just under 30% of the land, and won’t sign for less than 30%."
}

test "a gap beside a port leaves the rest of the republic as it was" {
  // The line starts close to Port Matin, and in 1833 Cape Mercy is lost.
  eras = history.unfold(639)
  wording = treaty_of([
    clause_on(eras[0], :from_between_capes, ["Cape Patience", "Cape Mercy"]),
    clause_on(eras[0], :straight, ["the summit"]),
    clause_on(eras[0], :downstream, ["the Sorrel"]),
  ])
  expect settle(wording, eras[0], []).objection() is none
  (before, after) = (settle(wording, eras[1], []), settle(wording, eras[2], []))
  expect after.legs[0] is :flagged(_) and before.census.matin.size == 21

  // Those in the south are far from the gap, and the lava didn't touch them.
  southerners = before.census.matin.filter(id => center(eras[1].families[id].house).y > 100.0)
  expect southerners.size > 10 and southerners.all(id => after.census.matin.has(id))
}
