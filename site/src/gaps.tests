// Plays games in which the treaty has a gap, and reads back who holds what.
import test_tabs { css }
import ./law/commission { Commission }
import ./steps { houses, open_game, pass, sign }

with test_tabs

test "a gap that moves with the coast gives none of Matin's houses to Vesper" {
  set_time_limit(3m)
  tab = open_game(Commission(17))
  tab.click("Strike out Article II")
  tab.type("Phrase of Article I", "At the shore nearest a place")
  tab.type("Landmark in Article I", "the Old Windmill")
  tab.type("Phrase of Article II", "Due north to the sea")
  sign(tab)
  pass(tab, 5)
  expect houses(tab) == [16, 15, 21]

  pass(tab, 1)
  expect houses(tab) == [26, 28, 0]
  expect tab.is_visible("The eruption of 1958")
  expect not tab.has_text(css(".gazette"), "The same words now give")
}
