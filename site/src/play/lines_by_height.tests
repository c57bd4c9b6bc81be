// Reads back the lines that go by the height of the ground, on islands where that's awkward.
import test_tabs { BrowserTab, css }
import ../games { game_in, landmark_id }
import ../history { Era }
import ../land/grid { Cell, center }
import ../land/ways { cells_under }
import ../law/border
import ../steps { answer, has_line_at, houses, open_game, pass, peace, saved, sign, turn_to }

with test_tabs

fn site_of(name: Str, era: Era) -> Cell { era.land.landmarks[landmark_id(name, era)].site }

fn reword(tab: BrowserTab, numeral: Str, phrase: Str, landmark: Str) {
  turn_to(tab, "Treaty")
  tab.type("Phrase of Article {numeral}", phrase)
  tab.type("Landmark in Article {numeral}", landmark)
}

test "a level line from the shore runs along it to Cape Patience, and the clerk knows that" {
  set_time_limit(3m)
  era = history.unfold(139)[1]
  tab = open_game(game_in(1783, island: 139))
  sign(tab)
  answer(tab, "Corvo")
  expect tab.has_text(css(".offers"), "for the Corvo family")
  expect not tab.texts(css(".offer")).any(offer => {
    offer.contains("its height, until abreast of Cape Patience.") and offer.contains("41 of 42")
  })

  for phrase in ["Level round the mountain", "Following the shore"] {
    reword(tab, "II", phrase, "Cape Patience")
    expect houses(tab) == [30, 1, 11] and peace(tab) == "32 of 42"
    way = border.trace(saved(tab).wording(), era.land)[1].way()
    expect way.last() == site_of("Cape Patience", era)
    expect way.all(cell => has_line_at(tab, center(cell).x, center(cell).y))
  }
}

test "a level line from the shore sets off for the Old Windmill, and then divides nothing" {
  set_time_limit(3m)
  tab = open_game(game_in(1783, island: 254))
  reword(tab, "II", "Level round the mountain", "the Old Windmill")
  expect houses(tab) == [0, 40, 0] and tab.is_disabled("Sign the treaty")
  expect tab.has_text(css(".objection"), "divides nothing")
}

test "a level line from Cape Mercy reaches Cape Herring" {
  set_time_limit(3m)
  era = history.unfold(639)[0]
  tab = open_game(game_in(1783))
  reword(tab, "I", "At a cape", "Cape Mercy")
  reword(tab, "II", "Level round the mountain", "Cape Herring")
  expect border.trace(saved(tab).wording(), era.land)[1].way().last()
    == site_of("Cape Herring", era)
  expect houses(tab) == [40, 0, 0] and tab.has_text(css(".objection"), "Matin would get 0% of")
}

// The height of the lowest ground under Article III, in the game that's saved.
fn lowest_of_third(tab: BrowserTab, era: Era) -> F64 {
  cells = cells_under(border.trace(saved(tab).wording(), era.land)[2].way())
  expect cells.all(cell => has_line_at(tab, center(cell).x, center(cell).y))
  cells.map(cell => era.land.ground.heights[cell]).min() else panic("it has no line")
}

fn height_of(name: Str, era: Era) -> F64 { era.land.ground.heights[site_of(name, era)] }

test "the high ground from the summit to the Chimney is never lower than the Chimney" {
  set_time_limit(3m)
  era = history.unfold(124)[7]
  tab = open_game(game_in(1783, island: 124))
  tab.click("Add an article")
  reword(tab, "III", "Straight to a place", "the summit")
  sign(tab)
  pass(tab, 6)
  reword(tab, "III", "Along the high ground", "the Chimney")
  expect lowest_of_third(tab, era) == height_of("the Chimney", era)
}

test "the high ground between two springs that are 284 meters up stays at that height or above" {
  set_time_limit(3m)
  era = history.unfold(108)[0]
  tab = open_game(game_in(1783, island: 108))
  reword(tab, "II", "Straight to a place", "the spring of the Ouzel")
  tab.click("Add an article")
  reword(tab, "III", "Along the high ground", "the spring of the Merrow")
  lower = min(height_of("the Ouzel", era), height_of("the Merrow", era))
  expect lower.round() == 284.0 and lowest_of_third(tab, era) == lower
}
