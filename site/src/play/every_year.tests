// Reads back every year of a game, and every frame of an eruption. The census here is worked out
// from the rules in README.md, and shares only the line, and what the words alone make of the land,
// with the page.
import test_tabs { BrowserTab, css, open_tab, wait }
import ../games { amendment, game_in }
import ../history { Era }
import ../land/grid { Cell, Layer, center }
import ../land/ways { cells_under }
import ../law/border { Leg }
import ../law/territory { Republic, Standing }
import ../law/treaty { article }
import ../settlement
import ../steps { has_line_at, houses, open_game, peace, tally, turn_to }

with test_tabs

table country(standing: Standing) -> Str {
  :held(:vesper) => "Vesper"
  :held(:matin)  => "Matin"
  :disputed(_)   => "Disputed"
}

// `holders` has the republic that last held each cell.
fn standings_under(legs: [Leg], era: Era, holders: [Republic?]) -> Layer<Standing> {
  var standings = territory.divide(legs, era.land)
  if legs.all(leg => leg is :drawn(_)) { return standings }
  for cell, holder in holders {
    if holder is some(last) and standings[cell] == :held(last.other()) {
      standings[cell] = :disputed(:not_given_up)
    }
  }

  standings
}

fn note_holders(edit holders: List<Republic?>, standings: Layer<Standing>) {
  for cell, standing in standings {
    if standing is :held(holder) { holders[cell] = holder }
  }
}

// A family that has no loyalty has an empty one.
fn state(house: Str, work: Str, loyalty: Str) -> Str {
  if house == "Disputed" { return "Disputed house" }
  if loyalty != "" and loyalty != house { return "Wrong country" }
  if work != "Disputed" and work != house { "Work abroad" } else { "At peace" }
}

fn expect_tally(tab: BrowserTab, standings: Layer<Standing>, era: Era) {
  percents = territory.shares(standings, era.land).percents()
  shares = [("Vesper", percents.vesper), ("Disputed", percents.disputed), ("Matin", percents.matin)]
  expect tally(tab) == shares.map(((name, percent)) => {
    houses = era.families.count(one => country(standings[one.house]) == name)
    "{houses.with_noun("house", "houses")} · {percent}% land"
  })
}

// Houses and names are painted over the line, but they're opaque too.
fn expect_line(tab: BrowserTab, legs: [Leg]) {
  for leg in legs {
    :drawn(way) = leg else continue
    cells = cells_under(way)
    for i in 0..cells.size by 8 {
      expect has_line_at(tab, center(cells[i]).x, center(cells[i]).y)
    }
  }
}

test "in every year, the map, the tally, the register and the letters follow that year's words" {
  set_time_limit(5m)
  (island, chapel) = each((639, "St Florian’s Chapel"), (2, "St Brigid’s Chapel"))
  commission = game_in(1958, island: island, amendments: [
    amendment(1808, "III", :due_south),
    amendment(1858, "I", :from_nearest_shore, ["the summit"]),
    amendment(1883, "II", :high_ground, [chapel]),
    amendment(1958, "III", :downhill),
  ])
  eras = history.unfold(commission.island)
  tab = open_game(commission)
  tab.resize(1280, 2800)

  founders = settlement.settle(commission.wordings[0], eras[0], []).lots
  var loyalties = founders.map(lot => "{lot.loyalty?.title else ""}")
  var holders = List<Republic?>.filled(grid.cell_count, none)
  for generation, era in eras {
    tab.click("{era.year}")
    legs = border.trace(commission.wordings[generation], era.land)
    standings = standings_under(legs, era, holders)
    note_holders(edit holders, standings)
    expect_line(tab, legs)
    expect_tally(tab, standings, era)

    turn_to(tab, "Treaty")
    for position, leg in legs {
      expect tab.texts(css(".flagged h3")).has(article(position)) == (leg is :flagged(_))
    }

    var rows = List<Text>(), aggrieved = List<Text>()
    for id, one in era.families {
      if id == loyalties.size { loyalties.push("") }
      house = country(standings[one.house])
      trouble = state(house, country(standings[one.work]), loyalties[id])
      rows.push("{one.surname}, {one.trade.title} {house} {trouble}")
      if trouble != "At peace" {
        aggrieved.push("{one.full_name()}, {one.trade.title} {trouble}")
      }

      if house != "Disputed" { loyalties[id] = house }
    }

    turn_to(tab, "Families")
    expect tab.texts(css("tbody tr")).sorted() == rows.sorted()
    expect peace(tab) == "{rows.size - aggrieved.size} of {rows.size}"

    // Everyone who's aggrieved has written about that. An amendment may have changed a family's
    // grievance, and then its earlier letter is there too.
    turn_to(tab, "Letters")
    complaints = tab.texts(css(".letter:has(.danger) footer"))
    expect aggrieved.all(complaint => complaints.has(complaint))
    if commission.amended(generation) is none { expect complaints.size == aggrieved.size }
  }
}

test "in each frame of an eruption, the line and the tally are those of the lava so far" {
  set_time_limit(3m)
  (eras, wording) = (history.unfold(639), game_in(1783).wording())
  tab = open_tab("/")
  tab.set_frame_rate(4)
  tab.click("Sign the treaty")

  // The lava flows for 4.2 seconds, which is 17 frames.
  var ends = Set<Cell?>()
  for frame in 1..=17 {
    wait(250ms)
    era = eras[0].erupting(eras[1].flows[0], min(F64(frame) * 0.25 / 4.2, 1.0))
    legs = border.trace(wording, era.land)
    expect_line(tab, legs)
    expect_tally(tab, territory.divide(legs, era.land), era)
    ends.add(legs[2].way().last())
  }

  expect ends.size == 5
}

test "in each frame of an eruption, a gap hands no ground over" {
  set_time_limit(3m)
  (eras, wording) = (history.unfold(639), game_in(1783).wording())
  var holders = List<Republic?>.filled(grid.cell_count, none)
  for era in eras[..7] {
    note_holders(edit holders, standings_under(border.trace(wording, era.land), era, holders))
  }

  tab = open_game(game_in(1933))
  tab.set_frame_rate(4)
  tab.click("Let 25 years pass")

  for frame in 1..=17 {
    wait(250ms)
    era = eras[6].erupting(eras[7].flows[6], min(F64(frame) * 0.25 / 4.2, 1.0))
    standings = standings_under(border.trace(wording, era.land), era, holders)
    expect_tally(tab, standings, era)
    expect era.families.any(one => standings[one.house] == :disputed(:not_given_up))
  }
}
