import test_tabs { BrowserTab, TestColor, css, open_tab }
import ../games { game_in, game_of_promises }
import ../history
import ../land/grid { Cell, center }
import ../steps { adopt, answer, color, open_game, pass, sign, tally, turn_to }

with test_tabs

fn country_by_color(tab: BrowserTab, house: Cell) -> Str {
  match color(tab, "#politics", center(house).x, center(house).y + 0.2) {
    TestColor { r: 125, g: 75, b: 176, .. } => "Vesper"
    TestColor { r: 217, g: 138, b: 11, .. } => "Matin"
    TestColor { r: 255, g: 255, b: 255, .. } => "Disputed"
    else => "something else"
  }
}

test "every house on the map is in the register once, under the country of its color" {
  set_time_limit(120s)
  tab = open_tab("/")
  sign(tab)
  pass(tab, 1)
  turn_to(tab, "Families")
  tab.resize(1280, 2400)

  rows = tab.texts(css("tbody tr"))
  families = history.unfold(639)[2].families
  countries = families.map(one => "{country_by_color(tab, one.house)}")
  expect rows.size == 44 and families.size == 44
  for id, one in families {
    expect rows.count(row => row.starts_with("{one.surname}, {one.trade.title} {countries[id]}"))
      == 1
  }

  for i, name in ["Vesper", "Disputed", "Matin"] {
    expect tally(tab)[i].starts_with("{countries.count(it => it == name)} houses")
  }

  listed = tab.texts(css(".disputed-houses button"))
  expect listed == List
    .filled_by(44, id => id)
    .filter(id => countries[id] == "Disputed")
    .map(id => families[id].surname)
  expect tab.texts(css(".disputed-houses li"))[..2] == [
    "Pike: the border runs through it.",
    "Bruna: a flagged article leaves the border undrawn there.",
  ]
}

test "the register says so when no house is disputed" {
  tab = open_tab("/")
  turn_to(tab, "Families")
  expect tab.is_visible("None. Every house has a country.")
}

// The families that have a gold star over their houses in a generation.
fn starred(tab: BrowserTab, generation: Int) -> List<Text> {
  history.unfold(639)[generation].families
    .filter(one => {
      paint = color(tab, "#marks", center(one.house).x + 1.3, center(one.house).y - 1.7)
      paint == TestColor { r: 255, g: 217, b: 26, a: 255 }
    })
    .map(one => one.surname)
    .sorted()
}

fn expect_marked(tab: BrowserTab, generation: Int, promises: [(Str, Int)]) {
  surnames = promises.map(((surname, _)) => "{surname}").sorted()
  turn_to(tab, "Families")
  expect starred(tab, generation) == surnames
  expect tab.texts(css("tr:has(.star) .family-link")).map(row => "{row.cut(',').0}") == surnames
  expect tab.texts(css(".promises li"))
    == promises.map(((surname, year)) => "{surname}, since {year}.")
}

test "the map, the register and the card mark who had my word by the year on show" {
  set_time_limit(3m)
  tab = open_game(game_of_promises(1883))
  tab.resize(1280, 2800)
  expect tab.texts(css(".key li")).has("Has your word")
  expect_marked(tab, 4, [("Ashby", 1808), ("Thorne", 1833), ("Prado", 1858)])
  tab.click(css(".promises button", text: "Prado"))
  expect tab.texts(css(".family-card .promised")) == ["Has your word, since 1858."]

  tab.click("1833")
  expect_marked(tab, 2, [("Ashby", 1808), ("Thorne", 1833)])
  expect tab.count(css(".family-card")) == 1 and tab.count(css(".promised")) == 0
  tab.click("1783")
  expect_marked(tab, 0, [])
}

test "the marks follow my word as it's given and taken back, even if the line doesn't move" {
  set_time_limit(3m)
  tab = open_game(game_in(1808))
  tab.resize(1280, 2800)
  for surname in ["Ashby", "Pike"] {
    answer(tab, surname)
    adopt(tab, surname, "III")
    expect_marked(tab, 1, [(surname, 1808)])
  }

  turn_to(tab, "Treaty")
  tab.type("Landmark in Article III", "Cape Ember")
  expect_marked(tab, 1, [])
}
