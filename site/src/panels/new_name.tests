// Names the new landmarks, and reads the names back from every part of the page.
import json
import test_tabs { BrowserTab, TestColor, css, open_tab, role }
import ../games { game_in, game_of_promises, landmark_id, offers_before }
import ../history
import ../land/grid { center }
import ../steps {
  adopt, answer, color, give_name, offer_for, open_game, pass, peace, saved, sign, tally, turn_to,
}

with test_tabs

fn news(tab: BrowserTab) -> List<Text> {
  turn_to(tab, "Letters")
  tab.texts(css(".gazette li"))
}

test "a lost landmark has my name in the news, the flag, its blank and the words that are replaced" {
  set_time_limit(3m)

  // The name begins with a small letter, and the loss is told at the start of a sentence.
  amendments = offers_before(1858, by_hand: [1833])
  tab = open_game(game_in(1883, amendments: amendments, names: [("Clinker Point", "étoile Point")]))
  loss = "Étoile Point was swallowed by new coast in 1883."
  expect news(tab).has(loss)

  turn_to(tab, "Treaty")
  expect tab.has_text(css(".flagged .trouble"), loss)
  expect tab.texts(css("select.lost option:checked")) == ["étoile Point (lost)"]
  words = "The border begins on the shore, halfway between Gull Point and étoile Point."
  tab.type("Phrase of Article I", "At a stream’s mouth")
  expect tab.texts(css(".in-force .sentence")) == [words]
  tab.type("Landmark in Article I", "the Sorrel")
  expect tab.texts(css("del")) == [words]

  tab.click("1833")
  expect tab.texts(css(".sentence"))[0] == words
  expect news(tab).has("New on the map: the Anvil and étoile Point.")
}

// The surveyors' names for the landmarks that can be named.
fn nameable(tab: BrowserTab) -> List<Text> {
  turn_to(tab, "Letters")
  tab.texts(css(".gazette button")).filter(label => label.starts_with("Name")).map(label => {
    tab.click(role(:button, label))
    name = tab.attribute("Name", "placeholder") else ""
    tab.click("Cancel")
    name
  })
}

fn choices(tab: BrowserTab) -> List<Text> {
  turn_to(tab, "Treaty")
  tab.texts(css("select.blank option"))
}

test "a commissioner names a cape after the baker, and the names last to the report" {
  set_time_limit(5m)
  tab = open_tab("/")
  expect nameable(tab) == []
  sign(tab)
  expect nameable(tab) == ["Red Hill", "Cape Ember"]
  (surveyed, shares) = (choices(tab), tally(tab))
  give_name(tab, "cape", "  Rosa Point ")
  expect news(tab).has("New on the map: Red Hill and Rosa Point.")
  expect surveyed.has("Cape Ember")
    and choices(tab) == surveyed.map(name => name.replace("Cape Ember", "Rosa Point"))
  expect peace(tab) == "35 of 42" and tally(tab) == shares and tab.count(css("select.phrase")) == 3

  answer(tab, "Ashby")
  expect tab.texts(css("{offer_for("Ashby", "II")} :is(.sentence, strong)"))
    == ["Thence it runs to a point halfway between Wreck Head and Rosa Point.", "40 of 42"]
  adopt(tab, "Ashby", "III")
  give_name(tab, "hill", "the Loaf")
  expect tab.is_visible("Adopted. The Ashby family has your word.")
  for is_reloaded in [false, true] {
    if is_reloaded { tab.reload() }
    expect news(tab).has("New on the map: the Loaf and Rosa Point.") and peace(tab) == "41 of 42"
    turn_to(tab, "Treaty")
    expect tab.is_visible("Withdraw the amendment")
    turn_to(tab, "Families")
    expect tab.texts(css(".promises li")) == ["Ashby, since 1808."]
  }

  before = saved(tab)
  give_name(tab, "hill", "the Great Northern Bakery")
  expect tab.texts(css("dialog [role=alert]"))
    == ["A name can have 24 characters at most, and that one has 25."]
  tab.click("Cancel")
  expect news(tab).has("New on the map: the Loaf and Rosa Point.") and saved(tab) == before
  for (typed, name) in [
    ("the Great Western Bakery", "the Great Western Bakery"),
    ("   ", "Red Hill"),
    ("the Loaf", "the Loaf"),
  ] {
    give_name(tab, "hill", typed)
    expect news(tab).has("New on the map: {name} and Rosa Point.")
  }

  pass(tab, 1)
  expect nameable(tab) == ["the Anvil", "Clinker Point"]
  turn_to(tab, "Treaty")
  tab.type("Phrase of Article I", "At a stream’s mouth")
  give_name(tab, "cape", "Étoile Point")
  turn_to(tab, "Treaty")
  expect tab.value("Phrase of Article I") == "from_mouth" and tab.count(css("select.empty")) == 1
  answer(tab, "Thorne")
  words = "The border begins on the shore, halfway between Gull Point and Étoile Point."
  expect tab.texts(css("{offer_for("Thorne", "I")} .sentence")) == [words]
  adopt(tab, "Thorne", "I")
  expect peace(tab) == "41 of 44"
  tab.click("1808")
  expect news(tab).has("New on the map: the Loaf and Rosa Point.") and nameable(tab) == []
  tab.click("Return to 1833")

  pass(tab, 2)
  loss = "Étoile Point was swallowed by new coast in 1883."
  expect news(tab).has(loss) and news(tab).has("New on the map: Little Sister and Black Head.")
  turn_to(tab, "Treaty")
  expect tab.has_text(css(".flagged:first-child .trouble"), loss)
  pass(tab, 3)
  expect nameable(tab) == ["Last Word", "Cape Latecomer"]
  tab.click("Write your report")
  expect tab.texts(css(".report ol li"))[2] == "1833 Article I: {words} 41 of 44"
  expect nameable(tab) == []

  tab.click("Another island")
  tab.type("Island number", "639")
  tab.click("Set sail")
  sign(tab)
  expect news(tab).has("New on the map: Red Hill and Cape Ember.")
}

test "a game that was saved before there were names has the surveyors'" {
  set_time_limit(2m)
  tab = open_tab("/")
  wordings = json.encode(game_in(1808).wordings)
  older = `{"island":639,"wordings":` + wordings + `,"is_closed":false,"promised":[]}`
  tab.store(:local, "commission", older)
  tab.reload()
  expect news(tab).has("New on the map: Red Hill and Cape Ember.")
  expect nameable(tab) == ["Red Hill", "Cape Ember"]
}

test "a saved name that would be refused today stays" {
  set_time_limit(3m)
  var game = game_in(1808)
  game.set_name(landmark_id("Cape Ember", history.unfold(639)[1]), "Port Vesper")
  tab = open_game(game)
  give_name(tab, "hill", "Port Matin")
  expect tab.texts(css("dialog [role=alert]")) == ["That name could be mistaken for Port Matin."]
  tab.click("Cancel")
  expect news(tab).has("New on the map: Red Hill and Port Vesper.") and saved(tab) == game

  pass(tab, 1)
  expect choices(tab).has("Port Vesper")
}

test "a refused name stays in its field to be mended, and open offers take the new one" {
  set_time_limit(3m)
  tab = open_game(game_in(1808))
  answer(tab, "Ashby")
  give_name(tab, "cape", "Clinker Point")
  expect tab.texts(css("dialog [role=alert]"))
    == ["The surveyors are keeping the name Clinker Point for another landmark."]
  expect tab.value("Name") == "Clinker Point" and saved(tab) == game_in(1808)

  tab.type("Name", "мыс Розы")
  expect tab.count(css("dialog [role=alert]")) == 0
  tab.press_in("Name", "enter")
  expect tab.count(css("dialog")) == 0 and tab.is_focused("Name the cape")
  expect tab.texts(css("{offer_for("Ashby", "II")} .sentence"))
    == ["Thence it runs to a point halfway between Wreck Head and мыс Розы."]

  // The field opens with my name, and what isn't confirmed isn't kept.
  tab.click("Name the cape")
  expect tab.value("Name") == "мыс Розы"
  tab.type("Name", "Rosa Point")
  tab.press("escape")
  expect news(tab).has("New on the map: Red Hill and мыс Розы.")
}

// A sample of what's printed round the hill of 1808.
fn round_the_hill(tab: BrowserTab) -> List<TestColor> {
  era = history.unfold(639)[1]
  hill = center(era.land.landmarks[landmark_id("Red Hill", era)].site)
  List.filled_by(99, i => {
    color(tab, "#politics", hill.x + 2.0 * F64(i % 11 - 5), hill.y + F64(i / 11 - 4))
  })
}

test "the map is painted again with each name that I give" {
  set_time_limit(3m)
  tab = open_game(game_in(1808))
  surveyed = round_the_hill(tab)
  give_name(tab, "hill", "the Loaf")
  loaf = round_the_hill(tab)
  give_name(tab, "hill", "Loaf")
  expect loaf != surveyed and round_the_hill(tab) == loaf
  give_name(tab, "hill", "")
  expect round_the_hill(tab) == surveyed
}

test "another tab shows my name, and keeps its offers and its half-made choice until I amend" {
  set_time_limit(3m)
  tab = open_game(game_of_promises(1833))
  other = open_tab("/")
  answer(other, "Thorne")
  turn_to(other, "Treaty")
  other.type("Phrase of Article I", "At a stream’s mouth")

  give_name(tab, "cape", "Étoile Point")
  expect other.count(css("select.empty")) == 1
  expect news(other).has("New on the map: the Anvil and Étoile Point.")
  expect other.has_text(css(offer_for("Thorne", "I")), "Gull Point and Étoile Point.")

  turn_to(other, "Treaty")
  turn_to(tab, "Treaty")
  tab.type("Phrase of Article III", "Due south to the sea")
  tab.click("Withdraw the amendment")
  expect other.count(css("select.empty")) == 0
}

test "a tab that hasn't heard of my name doesn't overwrite it" {
  set_time_limit(3m)
  tab = open_game(game_in(1808))
  theirs = game_in(1808, names: [("Cape Ember", "Rosa Point")])
  tab.store(:local, "commission", json.encode(theirs), is_heard: false)
  match each("amend", "pass", "hill", "cape") {
    "amend" => tab.type("Phrase of Article III", "Due south to the sea")
    "pass" => tab.click("Let 25 years pass")
    what => {
      give_name(tab, what, "the Loaf")
      expect tab.texts(css("dialog [role=alert]"))
        == ["Another tab has changed the game, so the name wasn’t given."]
      tab.click("Cancel")
    }
  }

  expect saved(tab) == theirs and news(tab).has("New on the map: Red Hill and Rosa Point.")
}

test "a name can't be confirmed once another tab has let time pass, whether this one heard or not" {
  set_time_limit(3m)
  is_heard = each(true, false)
  tab = open_game(game_in(1808))
  turn_to(tab, "Letters")
  tab.click("Name the cape")
  tab.type("Name", "Rosa Point")
  tab.store(:local, "commission", json.encode(game_of_promises(1833)), is_heard: is_heard)
  if not is_heard { tab.click("Confirm") }
  expect tab.count(css("dialog")) == 0 and tab.is_visible("The eruption of 1833")
  expect saved(tab) == game_of_promises(1833)
}

test "a name that's dropped for another tab's amendment takes my half-made choice with it" {
  set_time_limit(3m)
  tab = open_game(game_of_promises(1833))
  tab.type("Phrase of Article I", "At a stream’s mouth")
  expect tab.count(css("select.empty")) == 1
  theirs = game_in(1833, amendments: offers_before(1858, by_hand: [1833]))
  tab.store(:local, "commission", json.encode(theirs), is_heard: false)
  give_name(tab, "hill", "the Loaf")
  tab.click("Cancel")
  turn_to(tab, "Treaty")
  expect saved(tab) == theirs and tab.count(css("select.empty")) == 0
}

fn fits(tab: BrowserTab) -> Bool {
  not tab.overflows_horizontally(css("html")) and not tab.overflows_horizontally(css(".papers"))
}

test "the widest of names leaves the page fitting a phone" {
  set_time_limit(3m)
  tab = open_game(game_in(1808))
  tab.resize(360, 740)
  answer(tab, "Ashby")
  give_name(tab, "cape", "W".repeat(24))
  expect tab.has_text(css(offer_for("Ashby", "II")), "WWW") and fits(tab)

  adopt(tab, "Ashby", "II")
  turn_to(tab, "Treaty")
  expect fits(tab)
  pass(tab, 1)
  give_name(tab, "cape", "W".repeat(24))
  expect tab.has_text(css("dialog"), "already called WWW")
  expect not tab.overflows_horizontally(css("dialog"))
  tab.click("Cancel")
  turn_to(tab, "Treaty")
  tab.click("1808")
  expect tab.texts(css(".sentence"))[1].contains("WWW") and fits(tab)
}
