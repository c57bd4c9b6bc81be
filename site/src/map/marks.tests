// Picks an article out on the map, by the pointer and by the keyboard.
import test_tabs { BrowserTab, css, open_tab }
import ../games { after_the_report, amendment, game_in }
import ../history
import ../land/grid { center }
import ../steps { color, open_game, sign, turn_to }

with test_tabs

test "pointing at an article picks out its stretch of the line" {
  tab = open_tab("/")
  expect color(tab, "#marks", 88.0, 55.0).a == 0
  tab.hover(css(".article", showing: "straight to"))
  expect color(tab, "#marks", 88.0, 55.0).a > 0 and color(tab, "#marks", 96.0, 98.0).a == 0
}

test "the keyboard can pick out an article's stretch of the line in an earlier year" {
  set_time_limit(2m)
  tab = open_tab("/")
  sign(tab)
  turn_to(tab, "Treaty")
  tab.click("1783")
  tab.focus(css("[role=tabpanel]"))
  for _ in 0..2 { tab.press("tab") }
  expect color(tab, "#marks", 88.0, 55.0).a > 0 and color(tab, "#marks", 96.0, 98.0).a == 0
}

// Whether the marks are painted at the end of each leg.
fn marked_ends(tab: BrowserTab, legs: [Leg]) -> List<Bool> {
  legs.map(leg => {
    end = center(end_of(leg.way()))
    color(tab, "#marks", end.x + 1.6, end.y).a > 0
  })
}

test "Tab picks out on the map each article that the pointer does, whether it's open or not" {
  set_time_limit(5m)
  year = each(1783, 1808, after_the_report)
  commission = game_in(year, amendments: [amendment(1808, "I", :from_cape, ["Gull Point"])])
  legs = border.trace(commission.wording(), history.unfold(639)[commission.generation()].land)
  tab = open_game(commission)
  articles = List.filled_by(legs.size, position => ".article:nth-child({position + 1})")

  var by_key = List.filled(legs.size, List<Bool>())
  for _ in 0..30 {
    tab.press("tab")
    position = articles.find_where(one => tab.count(css("{one}:focus-within")) == 1) else continue
    by_key[position] = marked_ends(tab, legs)
  }

  for position, one in articles {
    tab.hover(css(one))
    expect marked_ends(tab, legs) == by_key[position]
    expect by_key[position][position] == (legs[position] is :drawn(_))
  }
}
