import test_tabs { BrowserTab, css, open_tab }
import ../games { family_id }
import ../land/grid { Cell, center }
import ../steps { pixel, sign, turn_to }

with test_tabs

fn click_house(tab: BrowserTab, house: Cell) {
  at = pixel(tab, center(house))
  tab.point_at(css(".chart"), at.x, at.y)
  tab.pointer_down()
  tab.pointer_up()
}

test "a click on a house opens its story, which follows an amendment, and a click on the sea closes it" {
  set_time_limit(2m)
  tab = open_tab("/")
  sign(tab)
  era = history.unfold(639)[1]
  click_house(tab, era.families[family_id("Larkin", era)].house)
  expect tab.texts(css(".family-card h2")) == ["Anselm Larkin, smith"]
  expect tab.texts(css(".family-card li")) == ["1783 Mateo Vesper", "1808 Anselm Matin"]
  expect tab.is_visible("Lives in Matin, but is loyal to Vesper.")

  turn_to(tab, "Treaty")
  tab.type("Landmark in Article III", "the Linnet")
  expect tab.texts(css(".family-card .flag")) == ["Vesper", "Vesper"]

  click_house(tab, 140 * 180 + 40)
  expect tab.count(css(".family-card")) == 0
}

test "a house can be clicked when the map is zoomed" {
  tab = open_tab("/")
  tab.click("Zoom in")
  test_tabs.wait(1s)
  nearest = history.unfold(639)[0].families
      .min_by(one => center(one.house).distance_to(grid.middle))
    else panic("there's nobody")
  click_house(tab, nearest.house)
  expect tab.has_text(css(".family-card h2"), nearest.surname)
}

test "a newcomer's card is put away in the years before the family came" {
  set_time_limit(2m)
  tab = open_tab("/")
  sign(tab)
  tab.click(css(".letter button", showing: "doctor"))
  expect tab.count(css(".family-card li")) == 1
  tab.click("1783")
  expect tab.count(css(".family-card")) == 0
}
