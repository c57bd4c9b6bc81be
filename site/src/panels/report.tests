import test_tabs { css, open_tab }
import ../steps { pass, sign, turn_to }

with test_tabs

test "the report adds up what each generation showed, and closes the commission" {
  set_time_limit(3m)
  tab = open_tab("/")
  var shown = tab.texts(css(".peace strong"))
  sign(tab)
  for generation in 1..8 {
    if generation == 2 {
      turn_to(tab, "Treaty")
      tab.type("Second landmark in Article I", "Clinker Point")
    }

    shown.append(tab.texts(css(".peace strong")))
    if generation < 7 { pass(tab, 1) }
  }

  tab.click("Write your report")
  expect tab.texts(css(".report li .muted")) == shown
  expect tab.texts(css(".report li span:first-of-type"))[..3] == [
    "The treaty was signed.",
    "The words were left alone.",
    "Article I: The border begins on the shore, halfway between Gull Point and Clinker Point.",
  ]

  // Left alone, the treaty gives 89 grievances among the 376 families of all eight generations.
  at_peace = shown.sum(text => text[..2].to_int() else panic("it's not a number"))
  lived = shown.sum(text => text[6..].to_int() else panic("it's not a number"))
  expect tab.texts(css(".score strong")) == ["{100 * at_peace / lived}%", "76%"]

  turn_to(tab, "Treaty")
  expect tab.count(css("select")) == 0 and tab.is_visible("Take another post")
  turn_to(tab, "Report")
  tab.click("1783")
  expect tab.count(css(".report")) == 0 and tab.count(css(".article")) == 3
}

test "a treaty that was never amended isn't compared with itself" {
  set_time_limit(3m)
  tab = open_tab("/")
  sign(tab)
  pass(tab, 6)
  tab.click("Write your report")
  expect tab.texts(css(".score")) == ["Over eight generations, 76% of families were at peace."]
}
