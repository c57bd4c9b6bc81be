import random
import test_tabs { BrowserTab, css, open_tab }
import ../games { game_in }
import ../history { Era }
import ../law/treaty { Treaty, article }
import ../settlement { Settlement }
import ../steps { has_line_at, houses, open_game, pass, peace, saved, sign, tally, turn_to }

with test_tabs

// Signs the draft as it stands, and turns to the treaty in that year.
fn go_on_to(tab: BrowserTab, year: Int) {
  sign(tab)
  pass(tab, (year - 1808) / 25)
  turn_to(tab, "Treaty")
}

// The texts of one kind of element, in the article at a position.
fn within(tab: BrowserTab, position: Int, selector: Str) -> List<Text> {
  tab.texts(css(".article:nth-child({position + 1}) {selector}"))
}

fn blanks(tab: BrowserTab, position: Int) -> List<Text> {
  within(tab, position, "select.blank option:checked")
}

fn flagged(tab: BrowserTab) -> List<Text> { tab.texts(css(".flagged h3")) }

fn is_amended(tab: BrowserTab) -> Bool { tab.is_visible("Withdraw the amendment") }

test "a draft takes up to six articles, and those in the middle can be struck out" {
  set_time_limit(2m)
  tab = open_tab("/")
  for _ in 0..3 { tab.click("Add an article") }
  expect tab.count(css(".article")) == 6 and not tab.is_visible("Add an article")

  for _ in 0..4 { tab.click("Strike out Article II") }
  expect tab.count(css(".article")) == 2 and tab.count(css(".article button")) == 0
  expect tab.value("Phrase of Article II") == "downstream"
}

test "amending one article locks the others, until it's withdrawn" {
  set_time_limit(2m)
  tab = open_tab("/")
  sign(tab)
  tab.click("Amend an article")
  before = tally(tab)
  expect tab.count(css("select.phrase")) == 3 and tab.count(css(".article button")) == 0

  tab.type("Landmark in Article III", "the Sorrel")
  expect tab.count(css("select.phrase")) == 1 and tally(tab) != before
  expect tab.texts(css("del")) == ["Lastly it runs along the Wend to its mouth."]

  tab.click("Withdraw the amendment")
  expect tab.count(css("select.phrase")) == 3 and tally(tab) == before
}

test "a lost cape flags its article, which keeps the name until another is picked" {
  set_time_limit(2m)
  tab = open_tab("/")
  sign(tab)
  expect tab.texts(css("[role=tab]"))[0] == "Treaty"

  pass(tab, 1)
  turn_to(tab, "Treaty")
  expect tab.has_text(css("[role=tablist]"), "flagged")
  expect tab.texts(css(".flagged .trouble")) == [
    "Flagged. Cape Mercy was swallowed by new coast in 1833. No line is drawn here, and nothing takes its place.",
  ]
  expect tab.texts(css("select.lost option:checked")) == ["Cape Mercy (lost)"]
  expect tally(tab)[1] == "7 houses · 12% land"
  expect List.filled_by(12, i => 87.0 + F64(i) / 2.0).all(x => not has_line_at(tab, x, 69.0))

  tab.type("Second landmark in Article I", "Clinker Point")
  expect tab.count(css(".trouble")) == 0 and tab.count(css("select.lost")) == 0
  expect List.filled_by(12, i => 87.0 + F64(i) / 2.0).any(x => has_line_at(tab, x, 69.0))
}

test "an article that starts where a flagged one would have ended says so, and the next resumes" {
  set_time_limit(2m)
  tab = open_game(game_in(1833))
  expect flagged(tab) == ["Article I"] and within(tab, 2, ".trouble").is_empty()
  expect within(tab, 1, ".trouble")
    == ["No line is drawn, since nobody can say where the article before this one ends."]
}

fn preamble_of(tab: BrowserTab) -> Text { tab.texts(css(".preamble")).join("") }

test "the sentence above the articles says what can be done with them" {
  set_time_limit(2m)
  tab = open_tab("/")
  tab.click("Sign the treaty")
  expect preamble_of(tab) == "The mountain is erupting. The words stay the same, so watch the line."

  tab.click("Skip")
  turn_to(tab, "Treaty")
  expect preamble_of(tab) == "This generation may amend one article, or leave the words alone."

  tab.type("Phrase of Article III", "Due south to the sea")
  expect preamble_of(tab)
    == "This generation has had its one amendment. Withdraw it to amend another article instead."

  tab.click("1783")
  expect preamble_of(tab) == "The treaty as it stood in this year."
}

// Article I has lost a cape and Article III its stream, while Article II has lost nothing.
fn open_with_two_flags() -> BrowserTab {
  tab = open_tab("/")
  tab.type("Landmark in Article III", "the Linnet")
  go_on_to(tab, 1858)
  tab
}

test "going back to the inherited phrase gives back a stream that has run dry" {
  set_time_limit(3m)
  tab = open_with_two_flags()
  tab.type("Phrase of Article III", "Due south to the sea")
  expect is_amended(tab) and flagged(tab) == ["Article I"]

  tab.type("Phrase of Article III", "Along a stream to its mouth")
  expect blanks(tab, 2) == ["the Linnet (lost)"]
  expect flagged(tab) == ["Article I", "Article III"] and tab.count(css("select.phrase")) == 3
}

test "going back to the inherited phrase gives back a lost cape that was left out on the way" {
  set_time_limit(3m)
  tab = open_tab("/")
  go_on_to(tab, 1833)
  tab.type("Phrase of Article I", "At a cape")
  expect blanks(tab, 0) == ["Gull Point"] and houses(tab) == [19, 2, 23] and is_amended(tab)

  tab.type("Phrase of Article I", "Halfway between two capes")
  expect blanks(tab, 0) == ["Gull Point", "Cape Mercy (lost)"]
  expect flagged(tab) == ["Article I"] and houses(tab) == [20, 7, 17] and not is_amended(tab)
}

test "an article with no flag has its blank filled, and gets its own names back in their order" {
  set_time_limit(3m)
  tab = open_tab("/")
  go_on_to(tab, 1808)
  tab.type("Phrase of Article I", "At a stream’s mouth")
  expect blanks(tab, 0) == ["the Rush"] and is_amended(tab)

  tab.type("Phrase of Article I", "Halfway between two capes")
  expect blanks(tab, 0) == ["Gull Point", "Cape Mercy"] and not is_amended(tab)
}

test "trying any phrase in any article, and going back, leaves the page and the save as they were" {
  set_time_limit(4m)
  tab = open_with_two_flags()
  (screen, save) = (tab.texts(css(".desk")), tab.stored(:local, "commission"))
  for position in 0..3 {
    picker = "Phrase of {article(position)}"
    (inherited, names) = (tab.value(picker), blanks(tab, position))
    for phrase in within(tab, position, "select.phrase option:not(:checked)") {
      tab.type(picker, phrase)
      expect tab.value(picker) != inherited

      tab.type(picker, inherited)
      expect blanks(tab, position) == names and tab.texts(css(".desk")) == screen
      expect tab.stored(:local, "commission") == save
    }
  }
}

const between_capes = "The border begins on the shore, halfway between Gull Point and Cape Mercy."

// In 1833, Article I has lost Cape Mercy, and names no stream.
fn open_with_empty_blank() -> BrowserTab {
  tab = open_tab("/")
  go_on_to(tab, 1833)
  tab.type("Phrase of Article I", "At a stream’s mouth")
  expect blanks(tab, 0) == ["choose a stream"]
  tab
}

// The words that are shown as in force beneath a half-made choice.
fn still_in_force(tab: BrowserTab) -> List<Text> { tab.texts(css(".in-force .sentence")) }

fn expect_inherited_words(tab: BrowserTab) {
  expect tab.value("Phrase of Article I") == "from_between_capes"
  expect blanks(tab, 0) == ["Gull Point", "Cape Mercy (lost)"]
  expect flagged(tab).has("Article I") and still_in_force(tab).is_empty()
}

test "a flagged article's new blank is empty, and the old words are in force until it's filled" {
  set_time_limit(3m)
  tab = open_with_empty_blank()
  expect tab.has_text(css(".in-force"), "The new phrase isn’t yet in force.")
  expect still_in_force(tab) == [between_capes] and flagged(tab) == ["Article I"]
  expect tab.has_text(css(".flagged .trouble"), "Cape Mercy was swallowed")
  expect houses(tab) == [20, 7, 17] and not is_amended(tab)

  tab.type("Landmark in Article I", "the Rush")
  expect blanks(tab, 0) == ["the Rush"] and still_in_force(tab).is_empty() and is_amended(tab)
  expect flagged(tab).is_empty() and houses(tab) == [29, 1, 14]
  expect peace(tab) == "34 of 44"
}

test "a half-made choice is dropped when time passes, and is no amendment" {
  set_time_limit(3m)
  tab = open_with_empty_blank()
  pass(tab, 1)
  turn_to(tab, "Treaty")
  expect_inherited_words(tab)

  tab.click("1833")
  expect within(tab, 0, ".sentence") == [between_capes] and tab.count(css("del")) == 0
}

test "a half-made choice is dropped by a reload" {
  set_time_limit(3m)
  tab = open_with_empty_blank()
  tab.reload()
  expect_inherited_words(tab)
  expect houses(tab) == [20, 7, 17]
}

test "an amendment stays in force under a half-made choice, and withdrawing it drops both" {
  set_time_limit(3m)
  tab = open_tab("/")
  go_on_to(tab, 1833)
  tab.type("Phrase of Article I", "At a cape")
  tab.type("Phrase of Article I", "At a stream’s mouth")
  expect blanks(tab, 0) == ["choose a stream"] and houses(tab) == [19, 2, 23]
  expect still_in_force(tab) == ["The border begins at the tip of Gull Point."]
  expect flagged(tab).is_empty()

  tab.click("Withdraw the amendment")
  expect_inherited_words(tab)
}

test "a half-made choice is dropped by another article's amendment, another year or another island" {
  set_time_limit(3m)
  tab = open_with_empty_blank()
  tab.type("Landmark in Article III", "the Sorrel")
  expect within(tab, 0, ".sentence") == [between_capes]
  tab.click("Withdraw the amendment")
  expect_inherited_words(tab)

  tab.type("Phrase of Article I", "At a stream’s mouth")
  tab.click("1808")
  expect within(tab, 0, ".sentence") == [between_capes]
  tab.click("Return to 1833")
  expect_inherited_words(tab)

  tab.type("Phrase of Article I", "At a stream’s mouth")
  tab.click("Another island")
  tab.type("Island number", "639")
  tab.click("Set sail")
  expect blanks(tab, 0) == ["Gull Point", "Cape Mercy"] and still_in_force(tab).is_empty()
}

test "a half-made choice is seen only in its own tab, and is dropped when another tab amends" {
  set_time_limit(3m)
  tab = open_with_empty_blank()
  other = open_tab("/")
  expect_inherited_words(other)
  expect still_in_force(tab) == [between_capes]

  other.type("Second landmark in Article I", "Clinker Point")
  expect blanks(tab, 0) == ["Gull Point", "Clinker Point"] and still_in_force(tab).is_empty()
}

test "the letters follow the words in force, and reading them keeps a half-made choice" {
  set_time_limit(3m)
  tab = open_tab("/")
  go_on_to(tab, 1833)
  tab.type("Phrase of Article I", "At a cape")
  turn_to(tab, "Letters")
  letters = tab.texts(css(".letter"))
  turn_to(tab, "Treaty")

  tab.type("Phrase of Article I", "At a stream’s mouth")
  turn_to(tab, "Letters")
  expect tab.texts(css(".letter")) == letters and not letters.is_empty()
  tab.click("1833")
  turn_to(tab, "Treaty")
  expect blanks(tab, 0) == ["choose a stream"]
}

fn has_line_toward_gull_point(tab: BrowserTab) -> Bool {
  List.filled_by(12, i => 84.0 + F64(i) / 2.0).any(x => has_line_at(tab, x, 66.0))
}

test "under a half-made choice, the map has the line of the words in force, or their gap" {
  set_time_limit(3m)
  tab = open_with_empty_blank()
  expect not has_line_toward_gull_point(tab)

  tab.type("Phrase of Article I", "At a cape")
  expect blanks(tab, 0) == ["Gull Point"] and has_line_toward_gull_point(tab)
  tab.type("Phrase of Article I", "At a stream’s mouth")
  expect has_line_toward_gull_point(tab)
}

test "two empty blanks can be filled in either order, and the phrase waits for both" {
  set_time_limit(3m)
  tab = open_with_two_flags()
  before = tally(tab)
  tab.type("Phrase of Article I", "At a stream’s mouth")
  tab.type("Phrase of Article III", "To halfway between two capes")
  expect blanks(tab, 0) == ["Gull Point", "Cape Mercy (lost)"]
  expect blanks(tab, 2) == ["choose a cape", "choose a cape"]

  tab.type("Second landmark in Article III", "Wreck Head")
  expect blanks(tab, 2) == ["choose a cape", "Wreck Head"] and tally(tab) == before
  expect still_in_force(tab) == ["Lastly it runs along the Linnet to its mouth."]

  tab.type("Landmark in Article III", "Cape Patience")
  expect blanks(tab, 2) == ["Cape Patience", "Wreck Head"] and flagged(tab) == ["Article I"]
  expect is_amended(tab) and tab.is_focused("Landmark in Article III")
}

test "a game that was saved before blanks could be empty still opens" {
  set_time_limit(3m)
  wording = `{"clauses":[{"phrase":"from_between_capes","names":[0,1]},{"phrase":"straight","names":[12]},{"phrase":"downstream","names":[9]}]}`
  wordings = List.filled(4, wording).join(",")
  tab = open_tab("/")
  tab.store(:local, "commission", `{"island":639,"wordings":[` + wordings + `],"is_closed":false}`)
  tab.reload()
  expect blanks(tab, 2) == ["the Linnet (lost)"] and houses(tab) == [28, 11, 7]
}

// The labels of an article's blanks, of which a locked article has none.
fn blank_labels(tab: BrowserTab, position: Int) -> List<Text> {
  labels = ["Landmark in {article(position)}", "Second landmark in {article(position)}"]
  labels[..blanks(tab, position).size]
}

fn ids_in_blanks(tab: BrowserTab, position: Int) -> List<Int> {
  blank_labels(tab, position).filter_map(label => tab.value(label).to_int())
}

// The landmarks that an article names, whether in its blanks or in force.
fn named(tab: BrowserTab, position: Int) -> List<Int> {
  ids_in_blanks(tab, position) + saved(tab).wording().clauses[position].names
}

fn expect_in_force(tab: BrowserTab, wording: Treaty, era: Era, earlier: [Frozen<Settlement>]) {
  for position, clause in wording.clauses {
    sentence = clause.sentence(era.land.landmarks)
    if within(tab, position, "select").is_empty() {
      expect within(tab, position, ".sentence") == [sentence]
    } else if ids_in_blanks(tab, position).size < blanks(tab, position).size {
      expect within(tab, position, ".in-force .sentence") == [sentence]
    } else {
      expect tab.value("Phrase of {article(position)}") == clause.phrase.name
      expect ids_in_blanks(tab, position) == clause.names
      expect within(tab, position, ".in-force").is_empty()
    }
  }

  settled = settlement.settle(wording, era, earlier)
  (vesper, disputed, matin) = (settled.census.vesper, settled.census.disputed, settled.census.matin)
  expect houses(tab) == [vesper.size, disputed.size, matin.size]
  for position, leg in settled.legs {
    expect flagged(tab).has(article(position)) == (leg is :flagged(_))
  }
}

test "whatever is tried, a flagged article gains only what's picked, and the tally follows the words in force" {
  set_time_limit(5m)
  var rng = random.new(each(1, 2))
  tab = open_with_two_flags()
  (eras, inherited) = (history.unfold(639), saved(tab).wording())
  earlier = settlement.chronicle(saved(tab).wordings[..3], eras)
  for _ in 0..25 {
    if is_amended(tab) and rng.chance(0.25) { tab.click("Withdraw the amendment") }
    position = saved(tab).amended(3) else rng.below(3)
    var allowed = named(tab, position) + inherited.clauses[position].names
    if rng.chance(0.3) and rng.choice(blank_labels(tab, position)) is some(label) {
      options = tab.texts(css("[aria-label='{label}'] option:enabled"))
      tab.type(label, options[rng.below(options.size)])
      allowed.push(tab.value(label).to_int() else panic("the blank is still empty"))
    } else {
      options = within(tab, position, "select.phrase option:not(:checked)")
      tab.type("Phrase of {article(position)}", options[rng.below(options.size)])
    }

    if position != 1 { expect named(tab, position).all(id => allowed.has(id)) }
    expect_in_force(tab, saved(tab).wording(), eras[3], earlier)
  }
}

test "a sentence above the articles names a port that the line runs through, in the year on show" {
  set_time_limit(3m)
  tab = open_game(game_in(1783, island: 115))
  tab.type("Phrase of Article I", "At the shore nearest a place")
  tab.type("Landmark in Article I", "the spring of the Sorrel")
  tab.type("Phrase of Article II", "Along the high ground")
  tab.type("Landmark in Article II", "Cape Mercy")
  tab.type("Phrase of Article III", "Due south to the sea")
  expect tab.count(css(".landless")) == 0

  go_on_to(tab, 1808)
  expect houses(tab) == [0, 1, 41]
  expect tab.texts(css(".landless"))
    == ["The line runs through Port Vesper, so Vesper holds no land."]
  expect tab.bounding_box(css(".landless")).y < tab.bounding_box(css(".articles")).y

  pass(tab, 6)
  turn_to(tab, "Treaty")
  expect tab.count(css(".landless")) == 0

  tab.type("Phrase of Article III", "To halfway between two capes")
  tab.type("Landmark in Article III", "Cape Gannet")
  tab.type("Second landmark in Article III", "Cape Ember")
  expect houses(tab) == [29, 25, 0]
  expect tab.texts(css(".landless"))
    == ["The line runs through Port Matin, so Matin holds no land."]

  tab.click("1883")
  expect tab.texts(css(".landless"))
    == ["The line runs through Port Vesper, so Vesper holds no land."]
}
