import test_tabs { css, open_tab }

with test_tabs

test "the map shows land in the middle, and sea in the corner" {
  tab = open_tab("/")
  expect tab.color_at(css("#land"), 20.0, 20.0)
    == test_tabs.TestColor { r: 191, g: 213, b: 208, a: 255 }
  land = tab.color_at(css("#land"), 300.0, 300.0)
  expect land.r > land.g > land.b
}
