import test_tabs { BrowserTab, css, open_tab }
import ../games { amendment, game_in, game_with_two_flags }
import ../history
import ../land/grid { Cell, center }
import ../land/ways { cells_under }
import ../law/border
import ../steps { color, has_line_at, open_game, sign, turn_to }

with test_tabs

test "lava turns sea into land, and the old border stays as a faint line" {
  set_time_limit(2m)
  tab = open_tab("/")
  sea = color(tab, "#land", 127.0, 119.0)
  expect sea.b > sea.r

  sign(tab)
  lava = color(tab, "#land", 127.0, 119.0)
  expect lava.r > lava.b and lava.g < 150

  // The faint line's halo has an opacity of 160, and a country's wash has far less.
  expect color(tab, "#politics", 96.0, 98.0).a >= 160 and not has_line_at(tab, 96.0, 98.0)
}

fn is_smoking(tab: BrowserTab, vent: Cell) -> Bool {
  color(tab, "#fire", center(vent).x, center(vent).y).a == 255
}

test "the mountain smokes where it will next erupt" {
  set_time_limit(2m)
  vents = history.unfold(639)[2].flows.map(flow => flow.vent)
  tab = open_tab("/")
  expect vents.map(vent => is_smoking(tab, vent)) == [true, false]
  expect tab.texts(css(".omen")) == ["Smoke is rising from the south flank."]

  sign(tab)
  turn_to(tab, "Treaty")
  expect vents.map(vent => is_smoking(tab, vent)) == [false, true]
  expect tab.texts(css(".omen")) == ["Smoke is rising from the north flank."]
}

fn is_ringed(tab: BrowserTab, house: Cell) -> Bool {
  rim = color(tab, "#politics", center(house).x, center(house).y - 1.9)
  rim.a > 200 and rim.r > 170 and rim.g < 130 and rim.b < 130 and rim.g - rim.b < 30
}

test "the houses that are ringed are those of the families who write to complain" {
  set_time_limit(2m)
  tab = open_tab("/")
  turn_to(tab, "Letters")
  ringed = history.unfold(639)[0].families.filter(one => is_ringed(tab, one.house))
  expect ringed.size == 6
  expect ringed.map(one => "{one.full_name()}, {one.trade.title}") == tab.texts(css(".signature"))
}

test "on a phone, no name is printed over the year of the survey" {
  set_time_limit(2m)
  tab = open_game(game_in(1858, island: 35))
  tab.resize(390, 800)

  // These run through the second half of "as surveyed in 1858", which is on the land's layer.
  xs = List.filled_by(24, i => 18.0 + F64(i) / 2.0)
  expect xs.any(x => color(tab, "#land", x, 14.8).g < 150)
  for y in [13.6, 14.8, 16.0] { expect xs.all(x => color(tab, "#politics", x, y).a == 0) }
}

fn is_red(tab: BrowserTab, x: F64, y: F64) -> Bool {
  paint = color(tab, "#politics", x, y)
  paint.r > 170 and paint.g < 130 and paint.b < 130
}

test "a gap is hatched, and has no line where the lost landmarks would have led" {
  set_time_limit(3m)
  tab = open_game(game_with_two_flags())
  legs = border.trace(game_with_two_flags().wording(), history.unfold(639)[3].land)
  expect legs[1] is :adrift(_) and legs[2] is :flagged(_)

  // A line would make every one of these cells opaque, and the names and symbols make a few so.
  for leg in legs[1..] {
    guess = cells_under(leg.way()).map(center)
    expect guess.count(spot => has_line_at(tab, spot.x, spot.y)) < guess.size / 2
  }

  // The hatching's strokes are less than two cells apart. The second stretch is in Vesper.
  stretch = List.filled_by(20, i => F64(i) / 10.0)
  expect stretch.any(x => is_red(tab, 85.0 + x, 66.0))
  expect not stretch.any(x => is_red(tab, 60.0 + x, 80.0))
}

test "ground that isn't given up is hatched, until the gap is closed" {
  set_time_limit(3m)
  tab = open_game(game_in(1958))

  // This was Matin's until the Wend was turned, and it's far from the gap, which is in the north.
  stretch = List.filled_by(20, i => 98.0 + F64(i) / 10.0)
  expect stretch.any(x => is_red(tab, x, 109.0))

  tab.type("Phrase of Article I", "At a cape")
  tab.type("Landmark in Article I", "Upstart Point")
  expect not stretch.any(x => is_red(tab, x, 109.0))
}

test "the map crosses out the landmarks that are lost, and no others" {
  set_time_limit(3m)
  tab = open_game(game_with_two_flags())
  marks = history.unfold(639)[3].land.landmarks
  crossed = marks.filter(mark => is_red(tab, center(mark.site).x, center(mark.site).y))
  expect crossed.map(mark => mark.name)
    == marks.filter(mark => not mark.stands()).map(mark => mark.name)
  expect crossed.any(mark => mark.kind == :cape) and crossed.any(mark => mark.kind == :stream)
}

test "beside the report, the map has the line of an amendment that was later replaced" {
  set_time_limit(3m)
  commission = game_in(1958, amendments: [
    amendment(1808, "III", :to_cape, ["Wreck Head"]),
    amendment(1833, "III", :due_south),
  ])
  tab = open_game(commission)
  legs = border.trace(commission.wordings[1], history.unfold(639)[1].land)
  way = cells_under(legs[2].way())
  spot = center(way[way.size * 3 / 4])

  // The faint line's halo has an opacity of 160, and a country's wash has far less.
  expect color(tab, "#politics", spot.x, spot.y).a < 160
  tab.click("Write your report")
  expect color(tab, "#politics", spot.x, spot.y).a >= 160
}
