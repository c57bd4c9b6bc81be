// What the page tests do again and again.
import json
import test_tabs { BrowserTab, TestColor, css, open_tab, role, wait }
import ./land/grid { Point }
import ./law/commission { Commission }

pub fn open_game(commission: Commission) -> BrowserTab {
  tab = open_tab("/")
  tab.store(:local, "commission", json.encode(commission))
  tab.reload()
  tab
}

pub fn sign(tab: BrowserTab) {
  tab.click("Sign the treaty")
  tab.click("Skip")
}

pub fn turn_to(tab: BrowserTab, paper: Str) { tab.click(css("[role=tab]", showing: paper)) }

pub fn pass(tab: BrowserTab, generations: Int) {
  for _ in 0..generations {
    tab.click("Let 25 years pass")
    tab.click("Skip")
  }
}

// Opens the clerk's offers for a letter, and waits for them.
pub fn answer(tab: BrowserTab, surname: Str) {
  turn_to(tab, "Letters")
  tab.click(css(".answer[aria-label$=' {surname}']"))
  wait(100ms)
}

// The surname of each letter's writer, of the letters that a selector picks.
pub fn writers(tab: BrowserTab, letters: Str = ".letter") -> List<Text> {
  tab.texts(css("{letters} .signature"))
    .map(signature => "{signature.cut(',').0.cut_last(' ').1 else ""}")
}

// A selector for the offers to one family.
pub fn offers_for(surname: Str) -> Text { ".offers[aria-label*=' {surname} ']" }

// The same for just one, whose article has this numeral.
pub fn offer_for(surname: Str, numeral: Str) -> Text {
  "{offers_for(surname)} .offer[aria-label$=' {numeral}']"
}

pub fn adopt(tab: BrowserTab, surname: Str, numeral: Str) {
  tab.click(css("{offer_for(surname, numeral)} button"))
}

// Types a name for the new "hill" or "cape", and confirms it.
pub fn give_name(tab: BrowserTab, what: Str, typed: Str) {
  turn_to(tab, "Letters")
  tab.click(role(:button, "Name the {what}"))
  tab.type("Name", typed)
  tab.click("Confirm")
}

pub fn peace(tab: BrowserTab) -> Text { tab.texts(css(".peace strong")).join("") }

pub fn saved(tab: BrowserTab) -> Commission {
  json.decode<Commission>(tab.stored(:local, "commission") else panic("nothing is saved"))
}

// Vesper's houses and land, then those in dispute, and then Matin's.
pub fn tally(tab: BrowserTab) -> List<Text> { tab.texts(css(".tally dd")) }

pub fn houses(tab: BrowserTab) -> List<Int> {
  tally(tab).map(share => share.cut(' ').0.to_int() else panic("it isn't a count"))
}

// Where a point of the grid is, in pixels from the map's corner.
pub fn pixel(tab: BrowserTab, point: Point) -> Point {
  (point + 0.5) * (tab.bounding_box(css("#politics")).width / 180.0)
}

pub fn color(tab: BrowserTab, canvas: Str, x: F64, y: F64) -> TestColor {
  at = pixel(tab, Point { x, y })
  tab.color_at(css(canvas), at.x, at.y)
}

// The border is the only thing on its layer that's opaque, apart from symbols, streams and names.
pub fn has_line_at(tab: BrowserTab, x: F64, y: F64) -> Bool {
  color(tab, "#politics", x, y).a == 255
}
