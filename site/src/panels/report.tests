import json
import test_tabs { css, open_tab }
import ../games { after_the_report, game_in, game_of_promises, offers_before }
import ../steps { open_game, pass, peace, sign, turn_to }

with test_tabs

// Adds up counts such as "35 of 42".
fn totals(counts: [Text]) -> (Int, Int) {
  at_peace = counts.sum(text => text[..2].to_int() else panic("it's not a number"))
  lived = counts.sum(text => text[6..].to_int() else panic("it's not a number"))
  (at_peace, lived)
}

test "the report adds up what each generation showed, and closes the commission" {
  set_time_limit(3m)
  tab = open_tab("/")
  var shown: List<Text> = [peace(tab)]
  sign(tab)
  for generation in 1..8 {
    if generation == 2 {
      turn_to(tab, "Treaty")
      tab.type("Second landmark in Article I", "Clinker Point")
    }

    shown.push(peace(tab))
    if generation < 7 { pass(tab, 1) }
  }

  tab.click("Write your report")
  expect tab.texts(css(".report li .muted")) == shown
  expect tab.texts(css(".report li span:first-of-type"))[..3] == [
    "The treaty was signed.",
    "The words were left alone.",
    "Article I: The border begins on the shore, halfway between Gull Point and Clinker Point.",
  ]

  // Left alone, the treaty gives 89 grievances among the 376 families of all eight generations.
  (at_peace, lived) = totals(shown)
  expect tab.texts(css(".score strong")) == ["{100 * at_peace / lived}%", "76%"]

  turn_to(tab, "Treaty")
  expect tab.count(css("select")) == 0 and tab.is_visible("Take another post")
  turn_to(tab, "Report")
  tab.click("1783")
  expect tab.count(css(".report")) == 0 and tab.count(css(".article")) == 3
}

test "a treaty that was never amended isn't compared with itself" {
  set_time_limit(3m)
  tab = open_tab("/")
  sign(tab)
  pass(tab, 6)
  tab.click("Write your report")
  expect tab.texts(css(".score")) == ["Over eight generations, 76% of families were at peace."]
}

test "left alone, the first island earns the effigy, and says who changed country most" {
  set_time_limit(3m)
  tab = open_game(game_in(after_the_report))
  turn_to(tab, "Report")
  expect tab.texts(css(".score strong")) == ["76%"]
  expect tab.texts(css(".report h2"))
    == ["You are burned in effigy each spring, and it brings the two peoples together."]
  expect tab.texts(css(".traveled"))
    == ["The Quill family changed country once, and nobody did so more often."]
}

test "left alone, island 1 earns the pension, since its 87.5% is rounded down" {
  set_time_limit(3m)
  tab = open_game(game_in(after_the_report, island: 1))
  turn_to(tab, "Report")
  expect totals(tab.texts(css(".report li .muted"))) == (329, 376)
  expect tab.texts(css(".score strong")) == ["87%"]
  expect tab.texts(css(".report h2")) == ["You are given a pension, half in each currency."]
  expect tab.texts(css(".traveled"))
    == ["The Costa family changed country twice, and nobody did so more often."]
}

const street = "A street is named after you. It runs through both countries."

test "the statue needs five families who have my word, and the report says when that's all it lacks" {
  set_time_limit(3m)
  tab = open_game(game_of_promises(after_the_report, by_hand: [1808]))
  turn_to(tab, "Report")
  expect tab.is_visible("There is a statue of you in both ports.")
    and tab.count(css(".no-statue")) == 0

  tab.store(:local, "commission", json.encode(game_of_promises(after_the_report, by_hand: [
    1808, 1958,
  ])))
  expect tab.is_visible(street) and tab.texts(css(".score strong")) == ["94%", "76%"]
  expect tab.texts(css(".no-statue")) == [
    "That is peace enough for a statue. But a statue also needs 5 families who have your word to end at peace, and you have only 4.",
  ]
}

test "the same amendments, made by hand or read from an older save, earn the street" {
  set_time_limit(3m)
  by_hand = game_of_promises(after_the_report, by_hand: [1808, 1833, 1858, 1883, 1933, 1958])
  tab = open_game(by_hand)
  if each(true, false) {
    older = `{"island":639,"wordings":` + json.encode(by_hand.wordings) + `,"is_closed":true}`
    tab.store(:local, "commission", older)
    tab.reload()
  }

  turn_to(tab, "Report")
  expect tab.is_visible(street) and tab.texts(css(".score strong"))[0] == "94%"
  expect tab.has_text(css(".no-statue"), "and you have none.")
  expect tab.is_visible("You gave no family your word.")
}

test "the report says who has my word and ends without peace" {
  set_time_limit(3m)
  tab = open_game(game_in(after_the_report, amendments: offers_before(1883)))
  turn_to(tab, "Report")
  expect tab.texts(css(".promises li")) == [
    "1808 Ashby At peace in 1958",
    "1833 Thorne Not at peace in 1958",
    "1858 Prado At peace in 1958",
  ]
  expect tab.count(css(".no-statue")) == 0
}
