// The page as a whole: its first screen, a phone, and steps at random.
import test_tabs { TestColor, css, open_tab }
import ./steps { color, has_line_at, sign, tally, turn_to }

with test_tabs

test "the first screen has the island, and a draft that's ready to sign" {
  set_time_limit(2m)
  tab = open_tab("/")
  expect color(tab, "#land", 5.0, 100.0) == TestColor { r: 191, g: 213, b: 208, a: 255 }
  land = color(tab, "#land", 60.0, 80.0)
  expect land.r > land.g > land.b

  expect tab.texts(css(".article h3")).size == 3 and tab.is_enabled("Sign the treaty")
  expect tally(tab) == ["26 houses · 56% land", "0 houses · 0% land", "14 houses · 44% land"]
}

test "the line and the countries' colors follow the wording" {
  tab = open_tab("/")
  expect has_line_at(tab, 96.0, 98.0) and not has_line_at(tab, 90.0, 103.0)
  was_vesper = color(tab, "#politics", 108.0, 114.0)
  expect was_vesper.b > was_vesper.r

  tab.type("Phrase of Article III", "Due south to the sea")
  expect has_line_at(tab, 90.0, 103.0) and not has_line_at(tab, 96.0, 98.0)
  now_matin = color(tab, "#politics", 108.0, 114.0)
  expect now_matin.r > now_matin.b
}

test "the page fits a phone" {
  set_time_limit(2m)
  tab = open_tab("/")
  tab.resize(360, 740)
  expect not tab.overflows_horizontally(css("html"))
  sign(tab)
  for paper in ["Treaty", "Letters", "Families"] {
    turn_to(tab, paper)
    expect not tab.overflows_horizontally(css("html"))
  }
}

test "nothing that's done at random breaks the page" {
  set_time_limit(3m)
  tab = open_tab("/")
  tab.set_frame_rate(2)
  tab.run_random_steps(60)
}
