import json
import test_tabs { BrowserTab, css, open_tab, wait }
import ../games { family_id, game_in, game_of_promises }
import ../history
import ../land/grid { center }
import ../people/family { FamilyId }
import ../steps {
  adopt, answer, color, has_line_at, offer_for, offers_for, open_game, pass, peace, saved, sign,
  tally, turn_to, writers,
}

with test_tabs

const by_wreck_head = "Article II Thence it runs to a point halfway between Wreck Head and Cape Ember. Puts 5 right: Ashby, Crake, Larkin, Pike and Ulloa. Takes nobody’s peace. 40 of 42 would be at peace. The border would have no gap. Adopt, and give my word"

const to_cape_patience = "Article III Lastly it runs straight to the tip of Cape Patience. Puts 6 right: Ashby, Crake, Larkin, Navarro, Pike and Ulloa. Takes nobody’s peace. 41 of 42 would be at peace. The border would have no gap. Adopt, and give my word"

fn baker() -> FamilyId { family_id("Ashby", history.unfold(639)[1]) }

fn open_in_1808() -> BrowserTab {
  tab = open_tab("/")
  sign(tab)
  tab
}

test "only the eruption's complaints can be answered, and only while the treaty can be amended" {
  set_time_limit(3m)
  tab = open_tab("/")
  turn_to(tab, "Letters")
  expect tab.count(css(".letter")) == 6 and tab.count(css(".answer")) == 0

  sign(tab)
  expect tab.count(css(".letter")) == 9 and tab.texts(css(".answer")) == List.filled(7, "Answer")
  expect tab.count(css(".letter:has(.danger) .answer")) == 7

  // This puts all seven right, and draws protests.
  turn_to(tab, "Treaty")
  tab.type("Landmark in Article III", "the Linnet")
  answer(tab, "Ashby")
  expect tab.count(css(".letter")) > 9 and tab.count(css(".answered .answer")) == 7
  expect tab.count(css(".answer")) == 7 and tab.count(css(".offer")) == 2

  pass(tab, 1)
  expect tab.count(css(".answer")) > 0 and tab.count(css(".offers")) == 0
  tab.click("1808")
  expect tab.count(css(".letter")) > 9 and tab.count(css(".answer, .offers")) == 0
}

test "the baker has two offers, and looking at them changes nothing" {
  set_time_limit(3m)
  tab = open_in_1808()
  (shares, save) = (tally(tab), saved(tab))
  answer(tab, "Ashby")
  expect tab.texts(css(".offer")) == [by_wreck_head, to_cape_patience]
  for numeral in ["II", "III"] {
    tab.hover(css(offer_for("Ashby", numeral)))
    expect peace(tab) == "35 of 42" and tally(tab) == shares and saved(tab) == save
  }

  tab.click("Answer Rosa Ashby")
  expect tab.count(css(".offers")) == 0
  tab.double_click("Answer Rosa Ashby")
  expect tab.count(css(".offer")) == 2
}

test "the page says that the clerk is searching, and can be used meanwhile" {
  set_time_limit(3m)
  tab = open_in_1808()
  tab.click("Answer Rosa Ashby")
  expect tab.texts(css(".offers")) == ["The clerk is searching…"]

  turn_to(tab, "Treaty")
  tab.type("Phrase of Article I", "At a cape")
  turn_to(tab, "Letters")
  wait(100ms)
  expect tab.texts(css(".offer")) == [by_wreck_head, to_cape_patience]
}

test "a search that time overtakes offers nothing in the next generation" {
  set_time_limit(3m)
  tab = open_in_1808()
  tab.click("Answer Rosa Ashby")
  pass(tab, 1)
  wait(100ms)
  expect tab.count(css(".offers")) == 0

  answer(tab, "Thorne")
  expect tab.texts(css(".offer .sentence")) == [
    "The border begins on the shore, halfway between Gull Point and Clinker Point.",
    "Thence it runs to a point halfway between Gull Point and Clinker Point.",
  ]
}

test "an offer replaces an amendment made by hand, and only an offer gives my word" {
  set_time_limit(3m)
  tab = open_in_1808()
  turn_to(tab, "Treaty")
  tab.type("Phrase of Article I", "At a cape")
  answer(tab, "Ashby")
  expect tab.texts(css(".offer")) == [by_wreck_head, to_cape_patience]

  adopt(tab, "Ashby", "III")
  expect tab.texts(css(".given")) == ["Adopted. The Ashby family has your word."]
  tab.reload()
  expect tab.texts(css(".sentence"))[0]
    == "The border begins on the shore, halfway between Gull Point and Cape Mercy."
  expect peace(tab) == "41 of 42" and saved(tab).promised.values() == [baker()]

  adopted = saved(tab).wording()
  tab.click("Withdraw the amendment")
  expect peace(tab) == "35 of 42" and saved(tab).promised.is_empty()
  tab.type("Phrase of Article III", "Straight to a cape")
  tab.type("Landmark in Article III", "Cape Patience")
  expect saved(tab).wording() == adopted and saved(tab).promised.is_empty()

  answer(tab, "Ashby")
  expect tab.count(css(".given")) == 0
  adopt(tab, "Ashby", "III")
  pass(tab, 1)
  expect saved(tab).promised.get(1) == baker() and saved(tab).promised.size == 1
}

test "adopting the same words for another writer moves my word to that family" {
  set_time_limit(3m)
  tab = open_in_1808()
  for surname in ["Ashby", "Pike"] {
    answer(tab, surname)
    adopt(tab, surname, "III")
    expect tab.texts(css(".given")) == ["Adopted. The {surname} family has your word."]
    expect peace(tab) == "41 of 42" and saved(tab).promised.size == 1
  }
}

test "an offer replaces a half-made choice, and keeps the focus once it's adopted" {
  set_time_limit(3m)
  tab = open_in_1808()
  pass(tab, 1)
  turn_to(tab, "Treaty")
  tab.type("Phrase of Article I", "At a stream’s mouth")
  answer(tab, "Thorne")
  turn_to(tab, "Treaty")
  expect tab.count(css(".in-force")) == 1

  turn_to(tab, "Letters")
  tab.press_in(css("{offer_for("Thorne", "I")} button"), "enter")
  expect tab.is_focused(css(".offer.adopted"))
  turn_to(tab, "Treaty")
  expect tab.count(css(".in-force, .flagged")) == 0
}

test "the clerk says so when he has no offer" {
  set_time_limit(3m)
  tab = open_game(game_in(1783, island: 35))
  sign(tab)
  pass(tab, 2)
  for surname in ["Hale", "Zabala"] { answer(tab, surname) }
  expect tab.texts(css(offers_for("Hale")))
    == ["The clerk has no offer. No amendment that would pass puts the Hale family at peace."]
  expect tab.texts(css(".offer .sentence")) == ["The border begins at the mouth of the Linnet."]
  expect tab.texts(css("{offer_for("Zabala", "I")} strong")) == ["43 of 46"]
}

test "a tab that hasn't heard of my word doesn't overwrite it" {
  set_time_limit(3m)
  tab = open_in_1808()
  turn_to(tab, "Treaty")
  tab.type("Phrase of Article III", "Straight to a cape")
  tab.type("Landmark in Article III", "Cape Patience")
  answer(tab, "Pike")

  // The other tab's game differs in nothing but the word.
  var theirs = saved(tab)
  theirs.give_word(baker())
  tab.store(:local, "commission", json.encode(theirs), is_heard: false)
  if each(true, false) { adopt(tab, "Pike", "III") } else { tab.click("Let 25 years pass") }
  expect saved(tab) == theirs and tab.count(css(".given")) == 0
}

test "offers follow another tab's amendment, and are put away when it moves on" {
  set_time_limit(3m)
  tab = open_in_1808()
  other = open_tab("/")
  for one in [tab, other] { answer(one, "Ashby") }
  adopt(other, "Ashby", "II")
  expect tab.texts(css(".adopted h3")) == ["Article II"] and peace(tab) == "40 of 42"

  adopt(tab, "Ashby", "III")
  expect other.texts(css(".adopted h3")) == ["Article III"]
  pass(other, 1)
  expect tab.is_visible("The eruption of 1833") and tab.count(css(".offers")) == 0
}

test "the offers to a letter at the foot of the desk are brought into view" {
  set_time_limit(3m)
  tab = open_in_1808()
  tab.resize(1280, 600)
  tab.click("Answer Rosa Ashby")
  status = tab.bounding_box(css(".offers"))
  expect status.y + status.height < tab.bounding_box(css(".next-step")).y
}

// In a narrow window, the letters scroll with the whole page.
fn scroll_letters(tab: BrowserTab, pixels: F64) {
  is_narrow = tab.bounding_box(css(".desk")).x < 20.0
  tab.scroll_by(css(if is_narrow { ".next-step" } else { ".papers" }), 0.0, pixels)
  wait(500ms)
}

// Scrolls until an offer's button just shows above the foot of the desk, and presses it.
fn expect_adopting_in_place(tab: BrowserTab, offer: Str) {
  button = css("{offer} button")
  for _ in 0..2 {
    box = tab.bounding_box(button)
    scroll_letters(tab, box.y + box.height + 2.0 - tab.bounding_box(css(".next-step")).y)
  }

  // A test's pointer may itself scroll a little, to honor the button's margin.
  tab.hover(button)
  (top, pressed) = (tab.bounding_box(css(offer)).y, tab.bounding_box(button))
  tab.click(button)
  wait(500ms)
  expect tab.bounding_box(css(offer)).y.is_near(top, 10.0)

  // "Adopted" is in the sentence's first line, which takes the button's place.
  given = tab.bounding_box(css("{offer} .given"))
  expect given.y.is_near(pressed.y, 2.0)
  expect pressed.y + pressed.height <= tab.bounding_box(css(".next-step")).y
  for other in tab.bounding_boxes(css(".papers button")) { expect not other.overlaps(pressed) }
}

test "Ulloa's offer stays where it is on the screen when I adopt it" {
  set_time_limit(3m)
  (width, height) = each((1920, 950), (1366, 800), (390, 664))
  tab = open_in_1808()
  tab.resize(width, height)
  answer(tab, "Ulloa")
  expect_adopting_in_place(tab, offer_for("Ulloa", "III"))
  expect peace(tab) == "41 of 42"
}

// Each offer takes the place of the one before, and the first of an amendment that's refused. So
// protests, badges, the news of a flag and the objection all come and go.
test "any offer keeps its place when it's adopted, whatever letters come or go above it" {
  set_time_limit(5m)
  tab = open_game(game_of_promises(each(1833, 1858)))
  (width, height) = each((1366, 800), (390, 664))
  tab.resize(width, height)
  tab.type("Phrase of Article III", "Due north to the sea")
  expect tab.count(css(".objection")) == 1
  turn_to(tab, "Letters")
  complainers = writers(tab, letters: ".letter:has(.answer)")
  for surname in complainers { answer(tab, surname) }

  var letter_counts = Set<Int>()
  for surname in complainers.reversed() {
    for title in tab.texts(css("{offers_for(surname)} h3")) {
      offer = offer_for(surname, title.replace("Article ", ""))
      letter_counts.add(tab.count(css(".letter")))
      expect_adopting_in_place(tab, offer)
    }
  }

  expect letter_counts.size > 1
}

// Whether one of the sketch's dots is within a cell or two of a point.
fn is_sketched(tab: BrowserTab, x: F64, y: F64) -> Bool {
  List
    .filled_by(49, i => color(tab, "#marks", x + F64(i % 7 - 3) / 2.0, y + F64(i / 7 - 3) / 2.0))
    .any(paint => paint.b > 190 and paint.r < 60)
}

// The families whose houses have a green ring in 1858, and those that have a red one.
fn marked(tab: BrowserTab) -> (List<Text>, List<Text>) {
  var green = List<Text>(), red = List<Text>()
  for one in history.unfold(639)[3].families {
    rim = color(tab, "#marks", center(one.house).x + 2.2, center(one.house).y)
    if rim.a == 255 and rim.g > 2 * rim.r and rim.g > rim.b { green.push(one.surname) }
    if rim.a == 255 and rim.r > 2 * rim.g { red.push(one.surname) }
  }

  (green, red)
}

test "pointing at an offer or tabbing to it sketches its line, and marks its families" {
  set_time_limit(3m)
  tab = open_game(game_of_promises(1858))
  answer(tab, "Prado")
  expect not is_sketched(tab, 89.0, 90.0) and tab.count(css(".caption")) == 0

  if each(true, false) { tab.hover(css(offer_for("Prado", "II"))) } else { tab.press("tab") }
  expect tab.texts(css(".caption li")) == ["Only a proposal", "Put right", "Loses peace"]
  expect is_sketched(tab, 89.0, 90.0) and marked(tab) == (["Prado"], ["Navarro", "Zabala"])

  // The border still goes straight from the summit to Cape Patience.
  expect has_line_at(tab, 96.0, 86.0) and not is_sketched(tab, 96.0, 86.0)
  expect peace(tab) == "45 of 46"

  // The focus takes over from a pointer that's resting.
  tab.focus(css(offer_for("Prado", "III")))
  expect marked(tab).1 == ["Pike", "Larkin", "Navarro", "Zabala"]

  turn_to(tab, "Treaty")
  expect marked(tab) == ([], []) and tab.count(css(".caption")) == 0
}

test "a sketch has no line across a gap, and goes when its offer is adopted" {
  set_time_limit(3m)
  tab = open_game(game_of_promises(1883))
  answer(tab, "Quill")
  tab.hover(css(offer_for("Quill", "II")))
  expect tab.texts(css(".caption strong")) == ["Only a proposal, with a gap"]
  expect is_sketched(tab, 103.0, 107.0)
  expect List.filled_by(6, i => 80.0 + 3.0 * F64(i)).all(x => not is_sketched(tab, x, 60.0))

  adopt(tab, "Quill", "II")
  expect not is_sketched(tab, 103.0, 107.0) and tab.count(css(".caption")) == 0
}
