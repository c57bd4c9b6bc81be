// What the page tests do again and again.
import json
import test_tabs { BrowserTab, TestColor, css, open_tab }
import ./land/grid { Point }
import ./law/commission { Commission }

pub fn open_game(commission: Commission) -> BrowserTab {
  tab = open_tab("/")
  tab.store(:local, "commission", json.encode(commission))
  tab.reload()
  tab
}

pub fn sign(tab: BrowserTab) {
  tab.click("Sign the treaty")
  tab.click("Skip")
}

pub fn turn_to(tab: BrowserTab, paper: Str) { tab.click(css("[role=tab]", showing: paper)) }

pub fn pass(tab: BrowserTab, generations: Int) {
  for _ in 0..generations {
    tab.click("Let 25 years pass")
    tab.click("Skip")
  }
}

// Vesper's houses and land, then those in dispute, and then Matin's.
pub fn tally(tab: BrowserTab) -> List<Text> { tab.texts(css(".tally dd")) }

pub fn houses(tab: BrowserTab) -> List<Int> {
  tally(tab).map(share => share.cut(' ').0.to_int() else panic("it isn't a count"))
}

// Where a point of the grid is, in pixels from the map's corner.
pub fn pixel(tab: BrowserTab, point: Point) -> Point {
  (point + 0.5) * (tab.bounding_box(css("#politics")).width / 180.0)
}

pub fn color(tab: BrowserTab, canvas: Str, x: F64, y: F64) -> TestColor {
  at = pixel(tab, Point { x, y })
  tab.color_at(css(canvas), at.x, at.y)
}

// The border is the only thing on its layer that's opaque, apart from symbols, streams and names.
pub fn has_line_at(tab: BrowserTab, x: F64, y: F64) -> Bool {
  color(tab, "#politics", x, y).a == 255
}
