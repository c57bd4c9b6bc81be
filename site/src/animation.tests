import test_tabs { css, open_tab, wait }
import ./steps { tally }

with test_tabs

test "the border moves while the lava flows, and the words can't be changed until it stops" {
  set_time_limit(2m)
  tab = open_tab("/")
  tab.set_frame_rate(4)
  before = tally(tab)
  tab.click("Sign the treaty")
  wait(3s)
  expect tab.is_visible("Skip") and tab.is_disabled("Let 25 years pass")
  expect tab.count(css("select")) == 0 and tally(tab) != before

  wait(3s)
  expect not tab.is_visible("Skip") and tab.is_enabled("Let 25 years pass")
}

test "with reduced motion the lava has flowed at once, and a double click still passes one generation" {
  set_time_limit(2m)
  tab = open_tab("/")
  tab.set_frame_rate(4)
  tab.set_reduced_motion(true)
  tab.double_click("Sign the treaty")
  expect tally(tab)[0].ends_with("46% land")
  wait(2s)
  expect tab.is_visible("The eruption of 1808")
}
