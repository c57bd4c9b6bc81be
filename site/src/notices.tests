import ./land/samples { at, island_on, pyramid }

// On the sample island, the ports are at x = 52 and x = 128, where y = 75.
fn about_ports(legs: [Leg]) -> List<Text> {
  Republic.all.filter_map(republic => about_port(republic, legs, island_on(pyramid())))
}

test "a port is named if the line or the middle of a gap runs through it, and not just near it" {
  expect about_ports([:drawn([at(53, 35), at(53, 115)])]).is_empty()
  expect about_ports([:flagged([at(127, 35), at(127, 115)])]).is_empty()

  way = [at(128, 35), at(128, 115)]
  expect about_ports([each(Leg.flagged(way), Leg.adrift(way))])
    == ["The middle of a gap runs through Port Matin, so Matin holds no land."]

  expect about_ports([:drawn([at(50, 75), at(130, 75)])]) == [
    "The line runs through Port Vesper, so Vesper holds no land.",
    "The line runs through Port Matin, so Matin holds no land.",
  ]
}

expect listed(["Ashby"]) == "Ashby"
expect listed(["Ashby", "Crake"]) == "Ashby and Crake"
expect listed(["Ashby", "Crake", "Pike"]) == "Ashby, Crake and Pike"

expect capitalized("the Loaf") == "The Loaf"
expect capitalized("étoile Point") == "Étoile Point"
expect capitalized("мыс Розы") == "Мыс Розы"
expect capitalized("岬") == "岬"
