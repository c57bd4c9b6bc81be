// Plays one game in two tabs. Offers, names and half-made choices have theirs in panels/.
import json
import test_tabs { BrowserTab, css, open_tab }
import ../games { amendment, game_in, game_with_two_flags }
import ../law/commission { Commission }
import ../steps { open_game, saved, sign, tally, turn_to }

with test_tabs

test "a reload keeps the year and the amendment, and a second tab follows them" {
  set_time_limit(2m)
  tab = open_tab("/")
  sign(tab)
  turn_to(tab, "Treaty")
  tab.type("Phrase of Article III", "Due south to the sea")
  other = open_tab("/")
  tab.reload()
  expect tab.is_visible("Withdraw the amendment") and tally(other) == tally(tab)

  other.click("Withdraw the amendment")
  expect tab.value("Phrase of Article III") == "downstream"
}

// Every control that changes the save, but for naming, which panels/new_name.tests has.
type Control = phrase | blank | add_article | strike_out | sign | withdraw | pass | report | sail

fn game_with(control: Control) -> Commission {
  match control {
    :add_article | :strike_out | :sign => game_in(1783)
    :phrase | :blank | :pass | :sail => game_in(1808)
    :withdraw => game_in(1808, amendments: [amendment(1808, "III", :due_south)])
    :report => game_in(1958)
  }
}

fn use(tab: BrowserTab, control: Control) {
  match control {
    :phrase => tab.type("Phrase of Article III", "Due south to the sea")
    :blank => tab.type("Landmark in Article III", "the Sorrel")
    :add_article => tab.click("Add an article")
    :strike_out => tab.click("Strike out Article II")
    :sign => tab.click("Sign the treaty")
    :withdraw => tab.click("Withdraw the amendment")
    :pass => tab.click("Let 25 years pass")
    :report => tab.click("Write your report")
    :sail => {
      tab.click("Another island")
      tab.click("Set sail")
    }
  }
}

test "a tab that hasn't heard of another's move doesn't overwrite it, and shows it as it is" {
  set_time_limit(5m)
  control = each(Control.all)
  tab = open_game(game_with(control))
  stale = tab.texts(css(".desk"))
  tab.store(:local, "commission", json.encode(game_with_two_flags()), is_heard: false)
  expect tab.texts(css(".desk")) == stale

  use(tab, control)
  expect saved(tab) == game_with_two_flags()
  shown = tab.texts(css(".desk"))
  tab.reload()
  expect tab.texts(css(".desk")) == shown and shown != stale
}

test "a tab whose move is dropped plays no eruption" {
  set_time_limit(3m)
  tab = open_game(game_in(1808))
  tab.store(:local, "commission", json.encode(game_in(1783, island: 7)), is_heard: false)
  tab.click("Let 25 years pass")
  expect not tab.is_visible("Skip") and tab.is_enabled("Sign the treaty")
}

test "setting sail doesn't end a game that the tab hasn't heard of" {
  set_time_limit(3m)
  tab = open_tab("/")
  tab.click("Another island")
  tab.store(:local, "commission", json.encode(game_in(1883, island: 7)), is_heard: false)
  tab.click("Set sail")
  expect saved(tab) == game_in(1883, island: 7)
  expect tab.has_text(css("dialog"), "You are now on Tephra, number 7.")
}
