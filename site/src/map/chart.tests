import test_tabs { BrowserTab, css, open_tab }
import ../games { game_in }
import ../history
import ../land/grid { Cell, center }
import ../steps { color, has_line_at, open_game, sign, turn_to }

with test_tabs

test "lava turns sea into land, and the old border stays as a faint line" {
  set_time_limit(2m)
  tab = open_tab("/")
  sea = color(tab, "#land", 127.0, 119.0)
  expect sea.b > sea.r

  sign(tab)
  lava = color(tab, "#land", 127.0, 119.0)
  expect lava.r > lava.b and lava.g < 150

  // The faint line's halo has an opacity of 160, and a country's wash has far less.
  expect color(tab, "#politics", 96.0, 98.0).a >= 160 and not has_line_at(tab, 96.0, 98.0)
}

fn is_smoking(tab: BrowserTab, vent: Cell) -> Bool {
  color(tab, "#fire", center(vent).x, center(vent).y).a == 255
}

test "the mountain smokes where it will next erupt" {
  set_time_limit(2m)
  vents = history.unfold(639)[2].flows.map(flow => flow.vent)
  tab = open_tab("/")
  expect vents.map(vent => is_smoking(tab, vent)) == [true, false]
  expect tab.texts(css(".omen")) == ["Smoke is rising from the south flank."]

  sign(tab)
  turn_to(tab, "Treaty")
  expect vents.map(vent => is_smoking(tab, vent)) == [false, true]
  expect tab.texts(css(".omen")) == ["Smoke is rising from the north flank."]
}

fn is_ringed(tab: BrowserTab, house: Cell) -> Bool {
  rim = color(tab, "#politics", center(house).x, center(house).y - 1.9)
  rim.a > 200 and rim.r > 170 and rim.g < 130 and rim.b < 130 and rim.g - rim.b < 30
}

test "the houses that are ringed are those of the families who write to complain" {
  set_time_limit(2m)
  tab = open_tab("/")
  turn_to(tab, "Letters")
  ringed = history.unfold(639)[0].families.filter(one => is_ringed(tab, one.house))
  expect ringed.size == 6
  expect ringed.map(one => "{one.full_name()}, {one.trade.title}") == tab.texts(css(".signature"))
}

test "on a phone, no name is printed over the year of the survey" {
  set_time_limit(2m)
  tab = open_game(game_in(1858, island: 35))
  tab.resize(390, 800)

  // These run through the second half of "as surveyed in 1858", which is on the land's layer.
  xs = List.filled_by(24, i => 18.0 + F64(i) / 2.0)
  expect xs.any(x => color(tab, "#land", x, 14.8).g < 150)
  for y in [13.6, 14.8, 16.0] { expect xs.all(x => color(tab, "#politics", x, y).a == 0) }
}
