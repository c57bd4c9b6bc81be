// What the page says and allows when the republics object to a wording.
import test_tabs { css, open_tab, role }
import ../games { game_in }
import ../steps { houses, open_game, sign, tally, turn_to }

with test_tabs

test "a draft that the republics won't sign says why" {
  set_time_limit(2m)
  tab = open_tab("/")
  tab.type("Phrase of Article III", "Due north to the sea")
  expect tab.is_disabled("Sign the treaty")
  expect tab.texts(role(:alert))
    == ["This line doesn’t run between the two ports, so it divides nothing."]

  tab.type("Phrase of Article III", "Due south to the sea")
  expect tab.is_enabled("Sign the treaty") and tab.count(css(".objection")) == 0
}

test "the republics won't pass an amendment that they wouldn't have signed" {
  set_time_limit(2m)
  tab = open_tab("/")
  sign(tab)
  turn_to(tab, "Treaty")
  tab.type("Phrase of Article III", "Due north to the sea")
  expect tab.is_disabled("Let 25 years pass") and tab.count(css(".objection")) == 1
  tab.click("Withdraw the amendment")
  expect tab.is_enabled("Let 25 years pass")
}

test "once the lava has broken the terms, the republics pass only what leaves neither worse off" {
  set_time_limit(3m)

  // On island 35, the first draft leaves Matin 25% of the land after the last eruption.
  tab = open_game(game_in(1958, island: 35))
  expect tally(tab)[2].ends_with("25% land") and tab.is_enabled("Write your report")

  tab.type("Phrase of Article I", "At a cape")
  for (cape, percent) in [("Seal Head", 12), ("Black Head", 22)] {
    tab.type("Landmark in Article I", cape)
    expect tab.is_disabled("Write your report")
      and tab.texts(css(".objection"))
        == ["Matin would get {percent}% of the land, and won’t sign for less than 25%."]
  }

  // An amendment that was saved is judged again when the game is opened.
  tab.reload()
  expect tab.is_disabled("Write your report") and tab.count(css(".objection")) == 1

  tab.type("Phrase of Article I", "At a stream’s mouth")
  tab.type("Landmark in Article I", "the Linnet")
  expect houses(tab) == [38, 0, 16] and tab.count(css(".objection")) == 0
  if each(true, false) { tab.click("Withdraw the amendment") }
  tab.click("Write your report")
  expect tab.count(css(".report")) == 1
}
