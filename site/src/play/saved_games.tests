// Opens saves that are unreadable or couldn't be made today, and plays where nothing can be saved.
import json
import test_tabs { BrowserTab, css, open_tab }
import ../games { amendment, clause_on, game_in }
import ../history
import ../law/clause { Clause }
import ../law/samples { words }
import ../steps { houses, open_game, pass, peace, saved, sign, turn_to }

with test_tabs

test "a save that can't be read gives a fresh draft" {
  set_time_limit(2m)
  tab = open_tab("/")
  sign(tab)
  tab.store(:local, "commission", `{"island":639,"wordings":[]}`)
  tab.reload()
  expect tab.is_enabled("Sign the treaty")
}

test "the game goes on when the browser won't save it" {
  set_time_limit(2m)
  tab = open_tab("/")
  tab.set_storage_full(true)
  sign(tab)
  pass(tab, 1)
  expect tab.is_visible("The eruption of 1833")
}

test "a player can set sail when the save is unreadable, or the browser won't save" {
  set_time_limit(2m)
  tab = open_tab("/")
  if each(true, false) {
    tab.store(:local, "commission", "nonsense")
  } else {
    tab.set_storage_full(true)
    sign(tab)
  }

  tab.click("Another island")
  tab.type("Island number", "7")
  tab.click("Set sail")
  expect tab.count(css("dialog")) == 0 and tab.is_enabled("Sign the treaty")
  tab.click("Another island")
  expect tab.has_text(css("dialog"), "You are now on Tephra, number 7.")
}

test "an earlier generation's amendment stands, though it would now be refused" {
  set_time_limit(3m)
  commission = game_in(1958, island: 35, amendments: [amendment(1933, "III", :due_north)])
  tab = open_game(commission)
  tab.click("Write your report")
  expect tab.texts(css(".report li span:first-of-type"))[6]
    == "Article III: Lastly it runs due north to the sea."
}

test "a saved game whose treaty couldn't be signed today keeps its words, and plays to its report" {
  set_time_limit(3m)
  level = amendment(1783, "II", :level, ["the Old Windmill"])
  game = game_in(1808, island: 254, amendments: [level])
  tab = open_game(game)
  expect tab.texts(css("select.blank option:checked")).has("the Old Windmill")
  tab.click("1783")
  expect houses(tab) == [0, 40, 0]
  tab.click("Return to 1808")
  pass(tab, 6)
  tab.click("Write your report")
  expect tab.count(css(".report ol li")) == 8
    and saved(tab).wordings == List.filled(8, game.wordings[0])
}

test "a saved offer that would no longer be made keeps my word, and goes by today's line" {
  set_time_limit(3m)
  level = amendment(1808, "II", :level, ["Cape Patience"], word_to: "Corvo")
  game = game_in(1808, island: 139, amendments: [level])
  tab = open_game(game)
  turn_to(tab, "Families")
  expect tab.texts(css(".promises li")) == ["Corvo, since 1808."] and peace(tab) == "32 of 42"
  pass(tab, 6)
  tab.click("Write your report")
  expect tab.has_text(css(".report .promises"), "Corvo") and saved(tab).promised == game.promised
}

// Opens a save of 1808, in whose text Article II has been given these words in both years.
fn open_with_article_ii(edited: Clause) -> BrowserTab {
  game = game_in(1808)
  text = json.encode(game).replace(json.encode(game.wording().clauses[1]), json.encode(edited))
  tab = open_tab("/")
  tab.store(:local, "commission", text)
  tab.reload()
  tab
}

test "a save that names a landmark that never was has that article flagged" {
  set_time_limit(2m)
  tab = open_with_article_ii(words(:straight, [99]))
  expect tab.texts(css(".flagged h3")) == ["Article II"] and houses(tab) == [13, 13, 16]
  expect tab.texts(css(".flagged .trouble")) == [
    "Flagged. It names a place that isn’t on the island. No line is drawn here, and nothing takes its place.",
  ]
}

test "a save that names a cape for a stream has that article flagged" {
  set_time_limit(2m)
  tab = open_with_article_ii(clause_on(history.unfold(639)[1], :upstream, ["Gull Point"]))
  expect tab.texts(css(".flagged h3")) == ["Article II"] and houses(tab) == [6, 18, 18]
  expect tab.texts(css(".flagged .trouble"))[0]
    .starts_with("Flagged. Gull Point can’t be used in this phrase.")
}
