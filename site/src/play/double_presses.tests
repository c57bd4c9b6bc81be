// Presses buttons twice in haste, by the pointer and by the keyboard.
import json
import test_tabs { BrowserTab, css, open_tab }
import ../games { amendment, clause_on, game_in }
import ../history
import ../law/commission { Commission }
import ../steps { open_game, saved, sign }

with test_tabs

test "a double click strikes out one article, and not the next as well" {
  set_time_limit(2m)
  tab = open_tab("/")
  tab.click("Add an article")
  tab.double_click("Strike out Article II")
  expect tab.count(css(".article")) == 3
}

test "a double click passes one generation, and a reload in mid-eruption lands at its end" {
  set_time_limit(2m)
  tab = open_tab("/")
  tab.double_click("Sign the treaty")
  tab.reload()
  expect not tab.is_visible("Skip") and tab.has_text(css(".peace"), "of 42")
}

test "pressing Enter twice on Another island doesn't end the game" {
  set_time_limit(2m)
  tab = open_tab("/")
  sign(tab)
  tab.press_in("Another island", "enter")
  tab.press("enter")
  expect tab.is_visible("The eruption of 1808")
}

// The names of the buttons that Tab stops at.
fn buttons(tab: BrowserTab) -> List<Text> {
  var names = Set<Text>()
  for _ in 0..40 {
    tab.press("tab")
    if tab.count(css("button:focus")) == 1 { names.add(tab.name_of(css("button:focus"))) }
  }

  names.keys()
}

fn long_draft() -> Commission {
  var commission = game_in(1783)
  to_the_tree = clause_on(history.unfold(639)[0], :straight, ["the Dragon Tree"])
  longer = commission.wording().with_added(to_the_tree) else panic("it's full")
  expect commission.reword(longer)
  commission
}

test "no button, pressed twice in haste, ends the game, skips a generation or strikes out two articles" {
  set_time_limit(5m)
  before = each(
    long_draft(),
    game_in(1808, amendments: [amendment(1808, "III", :due_south)]),
    game_in(1958),
  )
  is_by_key = each(true, false)
  tab = open_game(before)
  names = buttons(tab)
  expect names.has("Another island")

  for name in names {
    // A reload is slow, so it's only for when the last button has put this one out of reach.
    tab.press("escape")
    tab.store(:local, "commission", json.encode(before))
    if not tab.is_visible(name) or tab.is_disabled(name) { tab.reload() }

    if is_by_key {
      tab.press_in(name, "enter")
      tab.press("enter")
    } else {
      tab.double_click(name)
    }

    after = saved(tab)
    expect after.island == before.island and 0 <= after.generation() - before.generation() <= 1
    expect after.wording().clauses.size >= before.wording().clauses.size - 1
  }
}
