// Plays the example in README.md, click for click.
import test_tabs { css, open_tab, wait }
import ../steps { houses, offer_for, peace, writers }

with test_tabs

test "the example in README.md works as it's shown" {
  set_time_limit(3m)
  tab = open_tab("/")
  expect houses(tab) == [26, 0, 14] and peace(tab) == "34 of 40"

  tab.set_frame_rate(4)
  tab.click("Sign the treaty")
  wait(6s)
  expect tab.is_visible("The eruption of 1808") and peace(tab) == "35 of 42"
  expect writers(tab)[0] == "Ashby"

  tab.click("Answer Rosa Ashby")
  wait(100ms)
  offer = offer_for("Ashby", "III")
  expect tab.count(css(".offer")) == 2
  expect tab.texts(css("{offer} .sentence"))
    == ["Lastly it runs straight to the tip of Cape Patience."]

  tab.click(css("{offer} button", text: "Adopt, and give my word"))
  expect peace(tab) == "41 of 42"
}
