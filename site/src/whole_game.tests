// Reads back every year of a game, and every frame of an eruption. The census here is worked out
// from the rules in README.md, and shares only the line, and what the words alone make of the land,
// with the page.
import json
import test_tabs { BrowserTab, css, open_tab, wait }
import ./games { after_the_report, amendment, clause_on, game_in }
import ./history { Era }
import ./land/grid { Cell, Layer, center }
import ./law/border { Leg }
import ./law/clause { Clause }
import ./law/commission { Commission }
import ./law/route
import ./law/samples { words }
import ./law/territory { Republic, Standing }
import ./law/treaty { article }
import ./settlement
import ./steps { color, has_line_at, houses, open_game, peace, saved, tally, turn_to }

with test_tabs

table country(standing: Standing) -> Str {
  :held(:vesper) => "Vesper"
  :held(:matin)  => "Matin"
  :disputed(_)   => "Disputed"
}

// `holders` has the republic that last held each cell.
fn standings_under(legs: [Leg], era: Era, holders: [Republic?]) -> Layer<Standing> {
  var standings = territory.divide(legs, era.land)
  if legs.all(leg => leg is :drawn(_)) { return standings }
  for cell, holder in holders {
    if holder is some(last) and standings[cell] == :held(last.other()) {
      standings[cell] = :disputed(:not_given_up)
    }
  }

  standings
}

fn note_holders(edit holders: List<Republic?>, standings: Layer<Standing>) {
  for cell, standing in standings {
    if standing is :held(holder) { holders[cell] = holder }
  }
}

// A family that has no loyalty has an empty one.
fn state(house: Str, work: Str, loyalty: Str) -> Str {
  if house == "Disputed" { return "Disputed house" }
  if loyalty != "" and loyalty != house { return "Wrong country" }
  if work != "Disputed" and work != house { "Work abroad" } else { "At peace" }
}

fn expect_tally(tab: BrowserTab, standings: Layer<Standing>, era: Era) {
  percents = territory.shares(standings, era.land).percents()
  shares = [("Vesper", percents.vesper), ("Disputed", percents.disputed), ("Matin", percents.matin)]
  expect tally(tab) == shares.map(((name, percent)) => {
    houses = era.families.count(one => country(standings[one.house]) == name)
    "{houses.with_noun("house", "houses")} · {percent}% land"
  })
}

// Houses and names are painted over the line, but they're opaque too.
fn expect_line(tab: BrowserTab, legs: [Leg]) {
  for leg in legs {
    :drawn(way) = leg else continue
    cells = route.cells_under(way)
    for i in 0..cells.size by 8 {
      expect has_line_at(tab, center(cells[i]).x, center(cells[i]).y)
    }
  }
}

test "in every year, the map, the tally, the register and the letters follow that year's words" {
  set_time_limit(5m)
  (island, chapel) = each((639, "St Florian’s Chapel"), (2, "St Brigid’s Chapel"))
  commission = game_in(1958, island: island, amendments: [
    amendment(1808, "III", :due_south),
    amendment(1858, "I", :from_nearest_shore, ["the summit"]),
    amendment(1883, "II", :high_ground, [chapel]),
    amendment(1958, "III", :downhill),
  ])
  eras = history.unfold(commission.island)
  tab = open_game(commission)
  tab.resize(1280, 2800)

  founders = settlement.settle(commission.wordings[0], eras[0], []).lots
  var loyalties = founders.map(lot => "{lot.loyalty?.title else ""}")
  var holders = List<Republic?>.filled(grid.cell_count, none)
  for generation, era in eras {
    tab.click("{era.year}")
    legs = border.trace(commission.wordings[generation], era.land)
    standings = standings_under(legs, era, holders)
    note_holders(edit holders, standings)
    expect_line(tab, legs)
    expect_tally(tab, standings, era)

    turn_to(tab, "Treaty")
    for position, leg in legs {
      expect tab.texts(css(".flagged h3")).has(article(position)) == (leg is :flagged(_))
    }

    var rows = List<Text>(), aggrieved = List<Text>()
    for id, one in era.families {
      if id == loyalties.size { loyalties.push("") }
      house = country(standings[one.house])
      trouble = state(house, country(standings[one.work]), loyalties[id])
      rows.push("{one.surname}, {one.trade.title} {house} {trouble}")
      if trouble != "At peace" {
        aggrieved.push("{one.full_name()}, {one.trade.title} {trouble}")
      }

      if house != "Disputed" { loyalties[id] = house }
    }

    turn_to(tab, "Families")
    expect tab.texts(css("tbody tr")).sorted() == rows.sorted()
    expect peace(tab) == "{rows.size - aggrieved.size} of {rows.size}"

    // Everyone who's aggrieved has written about that. An amendment may have changed a family's
    // grievance, and then its earlier letter is there too.
    turn_to(tab, "Letters")
    complaints = tab.texts(css(".letter:has(.danger) footer"))
    expect aggrieved.all(complaint => complaints.has(complaint))
    if commission.amended(generation) is none { expect complaints.size == aggrieved.size }
  }
}

test "in each frame of an eruption, the line and the tally are those of the lava so far" {
  set_time_limit(3m)
  (eras, wording) = (history.unfold(639), game_in(1783).wording())
  tab = open_tab("/")
  tab.set_frame_rate(4)
  tab.click("Sign the treaty")

  // The lava flows for 4.2 seconds, which is 17 frames.
  var ends = Set<Cell?>()
  for frame in 1..=17 {
    wait(250ms)
    era = eras[0].erupting(eras[1].flows[0], min(F64(frame) * 0.25 / 4.2, 1.0))
    legs = border.trace(wording, era.land)
    expect_line(tab, legs)
    expect_tally(tab, territory.divide(legs, era.land), era)
    ends.add(legs[2].way().last())
  }

  expect ends.size == 5
}

test "in each frame of an eruption, a gap hands no ground over" {
  set_time_limit(3m)
  (eras, wording) = (history.unfold(639), game_in(1783).wording())
  var holders = List<Republic?>.filled(grid.cell_count, none)
  for era in eras[..7] {
    note_holders(edit holders, standings_under(border.trace(wording, era.land), era, holders))
  }

  tab = open_game(game_in(1933))
  tab.set_frame_rate(4)
  tab.click("Let 25 years pass")

  for frame in 1..=17 {
    wait(250ms)
    era = eras[6].erupting(eras[7].flows[6], min(F64(frame) * 0.25 / 4.2, 1.0))
    standings = standings_under(border.trace(wording, era.land), era, holders)
    expect_tally(tab, standings, era)
    expect era.families.any(one => standings[one.house] == :disputed(:not_given_up))
  }
}

test "once the lava has broken the terms, the republics pass only what leaves neither worse off" {
  set_time_limit(3m)

  // On island 35, the first draft leaves Matin 25% of the land after the last eruption.
  tab = open_game(game_in(1958, island: 35))
  expect tally(tab)[2].ends_with("25% land") and tab.is_enabled("Write your report")

  tab.type("Phrase of Article I", "At a cape")
  for (cape, percent) in [("Seal Head", 12), ("Black Head", 22)] {
    tab.type("Landmark in Article I", cape)
    expect tab.is_disabled("Write your report")
      and tab.texts(css(".objection"))
        == ["Matin would get {percent}% of the land, and won’t sign for less than 25%."]
  }

  // An amendment that was saved is judged again when the game is opened.
  tab.reload()
  expect tab.is_disabled("Write your report") and tab.count(css(".objection")) == 1

  tab.type("Phrase of Article I", "At a stream’s mouth")
  tab.type("Landmark in Article I", "the Linnet")
  expect houses(tab) == [38, 0, 16] and tab.count(css(".objection")) == 0
  if each(true, false) { tab.click("Withdraw the amendment") }
  tab.click("Write your report")
  expect tab.count(css(".report")) == 1
}

test "an earlier generation's amendment stands, though it would now be refused" {
  set_time_limit(3m)
  commission = game_in(1958, island: 35, amendments: [amendment(1933, "III", :due_north)])
  tab = open_game(commission)
  tab.click("Write your report")
  expect tab.texts(css(".report li span:first-of-type"))[6]
    == "Article III: Lastly it runs due north to the sea."
}

// In 1858, the opening has lost a cape and the closing its stream, so no article has a line.
fn with_two_flags() -> Commission {
  game_in(1858, amendments: [amendment(1808, "III", :downstream, ["the Linnet"])])
}

fn is_red(tab: BrowserTab, x: F64, y: F64) -> Bool {
  paint = color(tab, "#politics", x, y)
  paint.r > 170 and paint.g < 130 and paint.b < 130
}

test "a gap is hatched, and has no line where the lost landmarks would have led" {
  set_time_limit(3m)
  tab = open_game(with_two_flags())
  legs = border.trace(with_two_flags().wording(), history.unfold(639)[3].land)
  expect legs[1] is :adrift(_) and legs[2] is :flagged(_)

  // A line would make every one of these cells opaque, and the names and symbols make a few so.
  for leg in legs[1..] {
    guess = route.cells_under(leg.way()).map(center)
    expect guess.count(spot => has_line_at(tab, spot.x, spot.y)) < guess.size / 2
  }

  // The hatching's strokes are less than two cells apart. The second stretch is in Vesper.
  stretch = List.filled_by(20, i => F64(i) / 10.0)
  expect stretch.any(x => is_red(tab, 85.0 + x, 66.0))
  expect not stretch.any(x => is_red(tab, 60.0 + x, 80.0))
}

test "ground that isn't given up is hatched, until the gap is closed" {
  set_time_limit(3m)
  tab = open_game(game_in(1958))

  // This was Matin's until the Wend was turned, and it's far from the gap, which is in the north.
  stretch = List.filled_by(20, i => 98.0 + F64(i) / 10.0)
  expect stretch.any(x => is_red(tab, x, 109.0))

  tab.type("Phrase of Article I", "At a cape")
  tab.type("Landmark in Article I", "Upstart Point")
  expect not stretch.any(x => is_red(tab, x, 109.0))
}

test "the map crosses out the landmarks that are lost, and no others" {
  set_time_limit(3m)
  tab = open_game(with_two_flags())
  marks = history.unfold(639)[3].land.landmarks
  crossed = marks.filter(mark => is_red(tab, center(mark.site).x, center(mark.site).y))
  expect crossed.map(mark => mark.name)
    == marks.filter(mark => not mark.stands()).map(mark => mark.name)
  expect crossed.any(mark => mark.kind == :cape) and crossed.any(mark => mark.kind == :stream)
}

test "beside the report, the map has the line of an amendment that was later replaced" {
  set_time_limit(3m)
  commission = game_in(1958, amendments: [
    amendment(1808, "III", :to_cape, ["Wreck Head"]),
    amendment(1833, "III", :due_south),
  ])
  tab = open_game(commission)
  legs = border.trace(commission.wordings[1], history.unfold(639)[1].land)
  way = route.cells_under(legs[2].way())
  spot = center(way[way.size * 3 / 4])

  // The faint line's halo has an opacity of 160, and a country's wash has far less.
  expect color(tab, "#politics", spot.x, spot.y).a < 160
  tab.click("Write your report")
  expect color(tab, "#politics", spot.x, spot.y).a >= 160
}

// Every control that changes the save, but for naming, which names_given.tests has.
type Control = phrase | blank | add_article | strike_out | sign | withdraw | pass | report | sail

fn game_with(control: Control) -> Commission {
  match control {
    :add_article | :strike_out | :sign => game_in(1783)
    :phrase | :blank | :pass | :sail => game_in(1808)
    :withdraw => game_in(1808, amendments: [amendment(1808, "III", :due_south)])
    :report => game_in(1958)
  }
}

fn use(tab: BrowserTab, control: Control) {
  match control {
    :phrase => tab.type("Phrase of Article III", "Due south to the sea")
    :blank => tab.type("Landmark in Article III", "the Sorrel")
    :add_article => tab.click("Add an article")
    :strike_out => tab.click("Strike out Article II")
    :sign => tab.click("Sign the treaty")
    :withdraw => tab.click("Withdraw the amendment")
    :pass => tab.click("Let 25 years pass")
    :report => tab.click("Write your report")
    :sail => {
      tab.click("Another island")
      tab.click("Set sail")
    }
  }
}

test "a tab that hasn't heard of another's move doesn't overwrite it, and shows it as it is" {
  set_time_limit(5m)
  control = each(Control.all)
  tab = open_game(game_with(control))
  stale = tab.texts(css(".desk"))
  tab.store(:local, "commission", json.encode(with_two_flags()), is_heard: false)
  expect tab.texts(css(".desk")) == stale

  use(tab, control)
  expect saved(tab) == with_two_flags()
  shown = tab.texts(css(".desk"))
  tab.reload()
  expect tab.texts(css(".desk")) == shown and shown != stale
}

test "a tab whose move is dropped plays no eruption" {
  set_time_limit(3m)
  tab = open_game(game_in(1808))
  tab.store(:local, "commission", json.encode(game_in(1783, island: 7)), is_heard: false)
  tab.click("Let 25 years pass")
  expect not tab.is_visible("Skip") and tab.is_enabled("Sign the treaty")
}

test "setting sail doesn't end a game that the tab hasn't heard of" {
  set_time_limit(3m)
  tab = open_tab("/")
  tab.click("Another island")
  tab.store(:local, "commission", json.encode(game_in(1883, island: 7)), is_heard: false)
  tab.click("Set sail")
  expect saved(tab) == game_in(1883, island: 7)
  expect tab.has_text(css("dialog"), "You are now on Tephra, number 7.")
}

// The names of the buttons that Tab stops at.
fn buttons(tab: BrowserTab) -> List<Text> {
  var names = Set<Text>()
  for _ in 0..40 {
    tab.press("tab")
    if tab.count(css("button:focus")) == 1 { names.add(tab.name_of(css("button:focus"))) }
  }

  names.keys()
}

fn long_draft() -> Commission {
  var commission = game_in(1783)
  to_the_tree = clause_on(history.unfold(639)[0], :straight, ["the Dragon Tree"])
  longer = commission.wording().with_added(to_the_tree) else panic("it's full")
  expect commission.reword(longer)
  commission
}

test "no button, pressed twice in haste, ends the game, skips a generation or strikes out two articles" {
  set_time_limit(5m)
  before = each(
    long_draft(),
    game_in(1808, amendments: [amendment(1808, "III", :due_south)]),
    game_in(1958),
  )
  is_by_key = each(true, false)
  tab = open_game(before)
  names = buttons(tab)
  expect names.has("Another island")

  for name in names {
    // A reload is slow, so it's only for when the last button has put this one out of reach.
    tab.press("escape")
    tab.store(:local, "commission", json.encode(before))
    if not tab.is_visible(name) or tab.is_disabled(name) { tab.reload() }

    if is_by_key {
      tab.press_in(name, "enter")
      tab.press("enter")
    } else {
      tab.double_click(name)
    }

    after = saved(tab)
    expect after.island == before.island and 0 <= after.generation() - before.generation() <= 1
    expect after.wording().clauses.size >= before.wording().clauses.size - 1
  }
}

// Whether the marks are painted at the end of each leg.
fn marked_ends(tab: BrowserTab, legs: [Leg]) -> List<Bool> {
  legs.map(leg => {
    end = center(leg.way()[leg.way().size - 1])
    color(tab, "#marks", end.x + 1.6, end.y).a > 0
  })
}

test "Tab picks out on the map each article that the pointer does, whether it's open or not" {
  set_time_limit(5m)
  year = each(1783, 1808, after_the_report)
  commission = game_in(year, amendments: [amendment(1808, "I", :from_cape, ["Gull Point"])])
  legs = border.trace(commission.wording(), history.unfold(639)[commission.generation()].land)
  tab = open_game(commission)
  articles = List.filled_by(legs.size, position => ".article:nth-child({position + 1})")

  var by_key = List.filled(legs.size, List<Bool>())
  for _ in 0..30 {
    tab.press("tab")
    position = articles.find_where(one => tab.count(css("{one}:focus-within")) == 1) else continue
    by_key[position] = marked_ends(tab, legs)
  }

  for position, one in articles {
    tab.hover(css(one))
    expect marked_ends(tab, legs) == by_key[position]
    expect by_key[position][position] == (legs[position] is :drawn(_))
  }
}
