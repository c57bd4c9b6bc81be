// Names the new landmarks, and reads the names back from every part of the page.
import test_tabs { BrowserTab, css }
import ./history
import ./law/commission { Commission }
import ./naming
import ./steps { game_of_promises, open_game, turn_to }

with test_tabs

// A game on island 639, in which 1833's cape has a name that begins with a small letter.
fn game_with_a_star(year: Int) -> Commission {
  var commission = game_of_promises(1833)
  naming.give(edit commission, 20, "étoile Point", history.unfold(639))
  expect commission.reword(copy game_of_promises(1858).wording())
  for _ in 1833..year by 25 { commission.advance() }
  commission
}

fn news(tab: BrowserTab) -> List<Text> {
  turn_to(tab, "Letters")
  tab.texts(css(".gazette li"))
}

test "a lost landmark has my name in the news, the flag, its blank and the words that are replaced" {
  set_time_limit(3m)
  tab = open_game(game_with_a_star(1883))
  loss = "Étoile Point was swallowed by new coast in 1883."
  expect news(tab).has(loss)

  turn_to(tab, "Treaty")
  expect tab.has_text(css(".flagged .trouble"), loss)
  expect tab.texts(css("select.lost option:checked")) == ["étoile Point (lost)"]
  words = "The border begins on the shore, halfway between Gull Point and étoile Point."
  tab.type("Phrase of Article I", "At a stream’s mouth")
  expect tab.texts(css(".in-force .sentence")) == [words]
  tab.type("Landmark in Article I", "the Sorrel")
  expect tab.texts(css("del")) == [words]

  tab.click("1833")
  expect tab.texts(css(".sentence"))[0] == words
  expect news(tab).has("New on the map: the Anvil and étoile Point.")
}
