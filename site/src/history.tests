fn check_families(before: Era, era: Era) {
  flow = era.flows.last() else panic("there was no eruption")
  expect era.families.size >= before.families.size
  for id, parents in before.families {
    heirs = era.families[id]
    expect heirs.surname == parents.surname and heirs.trade == parents.trade
    expect heirs.head != parents.head
    expect (heirs.house != parents.house) == flow.covers(parents.house)
    expect not flow.covers(heirs.house)
  }

  for newcomer in era.families[before.families.size..] {
    expect not before.land.ground.is_land(newcomer.house)
  }
}

test "families live on land, keep their names, and move only when lava takes the house" {
  eras = unfold(each(1, 2, 9999))
  expect eras.map(era => era.year) == [1783, 1808, 1833, 1858, 1883, 1908, 1933, 1958]
  expect eras[0].families.size == 40 and eras[7].families.size > 46

  for generation, era in eras {
    expect era.families.all(one => era.land.ground.is_land(one.house))
    expect era.families.all(one => era.land.ground.is_land(one.work))
    expect Set.of(era.families.map(one => one.surname)).size == era.families.size
    if generation > 0 { check_families(eras[generation - 1], era) }
  }
}

test "an eruption that's played through starts from one era's ground and ends at the next's" {
  eras = unfold(1)
  flow = eras[1].flows[0]
  expect eras[0].erupting(flow, 0.0).land.ground == eras[0].land.ground
  expect eras[0].erupting(flow, 1.0).land.ground == eras[1].land.ground
}

// A sum that almost any change to the land, the landmarks or the houses would alter.
fn fingerprint(era: Era) -> Int {
  era.land.ground.land_cells()
    + era.land.landmarks.sum(mark => if mark.stands() { Int(mark.site) } else { 0 })
    + era.families.sum(one => Int(one.house) + one.work)
}

// A save has only an island's number, and its landmarks' ids. If this fails, the change has moved
// the land under saved games. The figures are from the build that those were played on.
test "an island is as it was when games were saved on it" {
  (number, first, last, chapel) = each(
    (1, 1_281_593, 1_814_089, "St Blaise’s Chapel"),
    (2, 1_238_070, 1_794_760, "St Brigid’s Chapel"),
    (639, 1_310_871, 1_862_526, "St Florian’s Chapel"),
    (9999, 1_348_026, 1_845_157, "St Agatha’s Chapel"),
  )
  eras = unfold(number)
  expect fingerprint(eras[0]) == first and fingerprint(eras[7]) == last
  expect eras[7].land.landmarks[13].name == chapel
}
