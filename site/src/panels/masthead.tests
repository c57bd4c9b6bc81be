import test_tabs { css, open_tab }
import ../steps { has_line_at, pass, sign, tally, turn_to }

with test_tabs

test "an earlier year shows its own land and wording, and can't be changed" {
  set_time_limit(2m)
  tab = open_tab("/")
  expect tab.is_disabled("1808")
  in_1783 = tally(tab)
  sign(tab)
  turn_to(tab, "Treaty")
  tab.type("Phrase of Article III", "Due south to the sea")
  in_1808 = tally(tab)
  pass(tab, 1)
  turn_to(tab, "Treaty")

  tab.click("1783")
  expect tally(tab) == in_1783 and has_line_at(tab, 96.0, 98.0)
  expect tab.texts(css(".sentence"))[2] == "Lastly it runs along the Wend to its mouth."
  expect tab.count(css("select")) == 0 and tab.is_disabled("Let 25 years pass")

  tab.click("1808")
  expect tally(tab) == in_1808 and not has_line_at(tab, 96.0, 98.0)
  expect tab.count(css("del")) == 1 and tab.count(css(".article button")) == 0

  tab.click("Return to 1833")
  expect tab.count(css("select.phrase")) == 3 and tab.is_enabled("Let 25 years pass")
}

test "another island starts a new draft, even in the middle of an eruption" {
  set_time_limit(2m)
  tab = open_tab("/")
  at_first = tally(tab)
  tab.click("Sign the treaty")
  tab.click("Another island")
  tab.type("Island number", "7")
  tab.click("Set sail")
  expect tab.is_enabled("Sign the treaty") and not tab.is_visible("Skip") and tally(tab) != at_first

  tab.click("Another island")
  expect tab.has_text(css("dialog"), "You are now on Tephra, number 7.")
  tab.type("Island number", "639")
  tab.press_in("Island number", "enter")
  expect tally(tab) == at_first
}

test "a number that's no island's, or a change of mind, loses nothing" {
  set_time_limit(2m)
  tab = open_tab("/")
  sign(tab)
  tab.click("Another island")
  for mistake in ["", "0", "10000", "seven"] {
    tab.type("Island number", mistake)
    expect tab.is_disabled("Set sail")
  }

  tab.click("Stay here")
  expect tab.count(css("dialog")) == 0 and tab.is_visible("The eruption of 1808")
}

test "the help opens and closes" {
  tab = open_tab("/")
  tab.click("How it works")
  expect tab.has_text(css("dialog"), "One amendment to a generation.")
  for topic in ["New names.", "The clerk’s offers.", "Your word.", "The statue."] {
    expect tab.is_visible(topic)
  }

  expect tab.bounding_box(css("dialog h2")).y > 0.0
  tab.click("Back to the map")
  expect tab.count(css("dialog")) == 0
}
