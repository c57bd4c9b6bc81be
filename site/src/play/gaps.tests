// Plays games in which the treaty has a gap, and reads back who holds what.
import test_tabs { css, open_tab }
import ../games { game_in }
import ../steps { houses, open_game, pass, peace, sign, tally, turn_to }

with test_tabs

const reason = "neither republic gives up ground while the treaty has a gap"

test "a gap that moves with the coast gives none of Matin's houses to Vesper" {
  set_time_limit(3m)
  tab = open_game(game_in(1783, island: 17))
  tab.click("Strike out Article II")
  tab.type("Phrase of Article I", "At the shore nearest a place")
  tab.type("Landmark in Article I", "the Old Windmill")
  tab.type("Phrase of Article II", "Due north to the sea")
  sign(tab)
  pass(tab, 5)
  expect houses(tab) == [16, 15, 21]

  pass(tab, 1)
  expect houses(tab) == [26, 28, 0]
  expect tab.is_visible("The eruption of 1958")
  expect not tab.has_text(css(".gazette"), "The same words now give")
  expect tab.count(css(".letter"), showing: "Our house is disputed, because {reason}.") == 24

  turn_to(tab, "Families")
  expect tab.texts(css(".disputed-houses li")).count(row => row.ends_with(": {reason}.")) == 24
}

test "a generation in dispute hands nothing over" {
  set_time_limit(3m)
  tab = open_game(game_in(1783, island: 35))
  sign(tab)
  for counts in [[18, 6, 20], [17, 9, 20], [20, 11, 17]] {
    pass(tab, 1)
    expect houses(tab) == counts
  }

  pass(tab, 3)
  expect houses(tab) == [26, 16, 12] and peace(tab) == "37 of 54"
  tab.click("Write your report")
  expect tab.texts(css(".report li .muted")).last() == "37 of 54"
}

test "closing the gap lets the words decide at once, and an amendment that's withdrawn leaves no trace" {
  set_time_limit(3m)
  tab = open_tab("/")
  sign(tab)
  pass(tab, 6)
  turn_to(tab, "Treaty")
  expect houses(tab) == [20, 19, 15] and peace(tab) == "35 of 54"

  tab.type("Phrase of Article I", "At a cape")
  tab.type("Landmark in Article I", "Upstart Point")
  expect houses(tab) == [36, 1, 17] and tab.count(css(".trouble")) == 0

  tab.click("Withdraw the amendment")
  expect houses(tab) == [20, 19, 15]
  tab.reload()
  expect houses(tab) == [20, 19, 15]
  tab.click("1933")
  expect houses(tab) == [17, 11, 24]
}

test "an amendment that leaves a gap hands nothing over, and is judged by what's left" {
  set_time_limit(3m)
  tab = open_tab("/")
  tab.type("Landmark in Article III", "the Linnet")
  sign(tab)
  pass(tab, 2)
  turn_to(tab, "Treaty")
  expect tab.texts(css(".flagged h3")) == ["Article I", "Article III"]
  expect houses(tab) == [28, 11, 7] and tally(tab)[2].ends_with("22% land")

  tab.type("Landmark in Article III", "the Sorrel")
  expect tally(tab)[2].ends_with("31% land") and tab.is_disabled("Let 25 years pass")
  expect tab.texts(css(".objection"))
    == ["Vesper would get just under 30% of the land, and won’t sign for less than 30%."]

  tab.type("Landmark in Article III", "the Wend")
  expect houses(tab) == [20, 15, 11] and tab.texts(css(".flagged h3")) == ["Article I"]
  pass(tab, 1)
  expect tab.is_visible("The eruption of 1883")
}
