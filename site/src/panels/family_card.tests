import test_tabs { BrowserTab, css, open_tab }
import ../games { family_id, game_in }
import ../land/grid { Cell, center }
import ../steps { open_game, pixel, sign, turn_to }

with test_tabs

fn click_house(tab: BrowserTab, house: Cell) {
  at = pixel(tab, center(house))
  tab.point_at(css(".chart"), at.x, at.y)
  tab.pointer_down()
  tab.pointer_up()
}

fn house_of(surname: Str, year: Int) -> Cell {
  era = history.unfold(639).first_where(one => one.year == year) else panic("there's no such year")
  era.families[family_id(surname, era)].house
}

test "a click on a house opens its story, which follows an amendment, and a click on the sea closes it" {
  set_time_limit(2m)
  tab = open_tab("/")
  sign(tab)
  click_house(tab, house_of("Larkin", 1808))
  expect tab.texts(css(".family-card h2")) == ["Anselm Larkin, smith"]
  expect tab.texts(css(".family-card li")) == ["1783 Mateo Vesper", "1808 Anselm Matin"]
  expect tab.is_visible("Lives in Matin, but is loyal to Vesper.")

  turn_to(tab, "Treaty")
  tab.type("Landmark in Article III", "the Linnet")
  expect tab.texts(css(".family-card .flag")) == ["Vesper", "Vesper"]

  click_house(tab, 140 * 180 + 40)
  expect tab.count(css(".family-card")) == 0
}

test "a house can be clicked when the map is zoomed" {
  tab = open_tab("/")
  tab.click("Zoom in")
  test_tabs.wait(1s)
  nearest = history.unfold(639)[0].families
      .min_by(one => center(one.house).distance_to(grid.middle))
    else panic("there's nobody")
  click_house(tab, nearest.house)
  expect tab.has_text(css(".family-card h2"), nearest.surname)
}

test "a newcomer's card is put away in the years before the family came" {
  set_time_limit(2m)
  tab = open_tab("/")
  sign(tab)
  tab.click(css(".letter button", showing: "doctor"))
  expect tab.count(css(".family-card li")) == 1
  tab.click("1783")
  expect tab.count(css(".family-card")) == 0
}

fn side_of_card(tab: BrowserTab) -> Str {
  (card, map) = (tab.bounding_box(css(".family-card")), tab.bounding_box(css(".chart")))
  middle = map.x + map.width / 2.0
  if card.x > middle { "right" } else if card.x + card.width < middle { "left" } else { "across" }
}

test "the baker's card says where her oven is, and a card lies across the map from its house" {
  set_time_limit(2m)
  tab = open_game(game_in(1808))
  tab.resize(1280, 800)
  click_house(tab, house_of("Ashby", 1808))
  expect tab.is_visible("Lives in Vesper, but the oven is in Matin.")
  expect side_of_card(tab) == "right"

  click_house(tab, house_of("Larkin", 1808))
  expect side_of_card(tab) == "left"
}

test "a disputed house's card says why, and which year it was first disputed" {
  set_time_limit(2m)
  tab = open_game(game_in(1833))
  click_house(tab, house_of("Bruna", 1833))
  expect tab.is_visible("The house is disputed: a flagged article leaves the border undrawn there.")
  expect tab.texts(css(".family-card li"))
    == ["1783 Odile Vesper", "1808 Edith Vesper", "1833 Leonor Disputed"]
}
