import test_tabs { TestColor, css, open_tab, role, wait }
import ./steps { color, has_line_at, pass, sign, tally, turn_to }

with test_tabs

test "the first screen has the island, and a draft that's ready to sign" {
  set_time_limit(2m)
  tab = open_tab("/")
  expect color(tab, "#land", 5.0, 100.0) == TestColor { r: 191, g: 213, b: 208, a: 255 }
  land = color(tab, "#land", 60.0, 80.0)
  expect land.r > land.g > land.b

  expect tab.texts(css(".article h3")).size == 3 and tab.is_enabled("Sign the treaty")
  expect tally(tab) == ["26 houses · 56% land", "0 houses · 0% land", "14 houses · 44% land"]
}

test "the line and the countries' colors follow the wording" {
  tab = open_tab("/")
  expect has_line_at(tab, 96.0, 98.0) and not has_line_at(tab, 90.0, 103.0)
  was_vesper = color(tab, "#politics", 108.0, 114.0)
  expect was_vesper.b > was_vesper.r

  tab.type("Phrase of Article III", "Due south to the sea")
  expect has_line_at(tab, 90.0, 103.0) and not has_line_at(tab, 96.0, 98.0)
  now_matin = color(tab, "#politics", 108.0, 114.0)
  expect now_matin.r > now_matin.b
}

test "a draft takes up to six articles, and those in the middle can be struck out" {
  set_time_limit(2m)
  tab = open_tab("/")
  for _ in 0..3 { tab.click("Add an article") }
  expect tab.count(css(".article")) == 6 and not tab.is_visible("Add an article")

  for _ in 0..4 { tab.click("Strike out Article II") }
  expect tab.count(css(".article")) == 2 and tab.count(css(".article button")) == 0
  expect tab.value("Phrase of Article II") == "downstream"
}

test "a double click strikes out one article, and not the next as well" {
  set_time_limit(2m)
  tab = open_tab("/")
  tab.click("Add an article")
  tab.double_click("Strike out Article II")
  expect tab.count(css(".article")) == 3
}

test "a draft that the republics won't sign says why" {
  set_time_limit(2m)
  tab = open_tab("/")
  tab.type("Phrase of Article III", "Due north to the sea")
  expect tab.is_disabled("Sign the treaty")
  expect tab.texts(role(:alert))
    == ["This line doesn’t run between the two ports, so it divides nothing."]

  tab.type("Phrase of Article III", "Due south to the sea")
  expect tab.is_enabled("Sign the treaty") and tab.count(css(".objection")) == 0
}

test "amending one article locks the others, until it's withdrawn" {
  set_time_limit(2m)
  tab = open_tab("/")
  sign(tab)
  tab.click("Amend an article")
  before = tally(tab)
  expect tab.count(css("select.phrase")) == 3 and tab.count(css(".article button")) == 0

  tab.type("Landmark in Article III", "the Sorrel")
  expect tab.count(css("select.phrase")) == 1 and tally(tab) != before
  expect tab.texts(css("del")) == ["Lastly it runs along the Wend to its mouth."]

  tab.click("Withdraw the amendment")
  expect tab.count(css("select.phrase")) == 3 and tally(tab) == before
}

test "a lost cape flags its article, which keeps the name until another is picked" {
  set_time_limit(2m)
  tab = open_tab("/")
  sign(tab)
  expect tab.texts(css("[role=tab]"))[0] == "Treaty"

  pass(tab, 1)
  turn_to(tab, "Treaty")
  expect tab.has_text(css("[role=tablist]"), "flagged")
  expect tab.texts(css(".flagged .trouble")) == [
    "Flagged. Cape Mercy was swallowed by new coast in 1833. No line is drawn here, and nothing takes its place.",
  ]
  expect tab.texts(css("select.lost option:checked")) == ["Cape Mercy (lost)"]
  expect tally(tab)[1] == "7 houses · 12% land"
  expect List.filled_by(12, i => 87.0 + F64(i) / 2.0).all(x => not has_line_at(tab, x, 69.0))

  tab.type("Second landmark in Article I", "Clinker Point")
  expect tab.count(css(".trouble")) == 0 and tab.count(css("select.lost")) == 0
  expect List.filled_by(12, i => 87.0 + F64(i) / 2.0).any(x => has_line_at(tab, x, 69.0))
}

test "a reload keeps the year and the amendment, and a second tab follows them" {
  set_time_limit(2m)
  tab = open_tab("/")
  sign(tab)
  turn_to(tab, "Treaty")
  tab.type("Phrase of Article III", "Due south to the sea")
  other = open_tab("/")
  tab.reload()
  expect tab.is_visible("Withdraw the amendment") and tally(other) == tally(tab)

  other.click("Withdraw the amendment")
  expect tab.value("Phrase of Article III") == "downstream"
}

test "the border moves while the lava flows, and the words can't be changed until it stops" {
  set_time_limit(2m)
  tab = open_tab("/")
  tab.set_frame_rate(4)
  before = tally(tab)
  tab.click("Sign the treaty")
  wait(3s)
  expect tab.is_visible("Skip") and tab.is_disabled("Let 25 years pass")
  expect tab.count(css("select")) == 0 and tally(tab) != before

  wait(3s)
  expect not tab.is_visible("Skip") and tab.is_enabled("Let 25 years pass")
}

test "a double click passes one generation, and a reload in mid-eruption lands at its end" {
  set_time_limit(2m)
  tab = open_tab("/")
  tab.double_click("Sign the treaty")
  tab.reload()
  expect not tab.is_visible("Skip") and tab.has_text(css(".peace"), "of 42")
}

test "the republics won't pass an amendment that they wouldn't have signed" {
  set_time_limit(2m)
  tab = open_tab("/")
  sign(tab)
  turn_to(tab, "Treaty")
  tab.type("Phrase of Article III", "Due north to the sea")
  expect tab.is_disabled("Let 25 years pass") and tab.count(css(".objection")) == 1
  tab.click("Withdraw the amendment")
  expect tab.is_enabled("Let 25 years pass")
}

test "a save that can't be read gives a fresh draft" {
  set_time_limit(2m)
  tab = open_tab("/")
  sign(tab)
  tab.store(:local, "commission", `{"island":639,"wordings":[]}`)
  tab.reload()
  expect tab.is_enabled("Sign the treaty")
}

test "the page fits a phone" {
  set_time_limit(2m)
  tab = open_tab("/")
  tab.resize(360, 740)
  expect not tab.overflows_horizontally(css("html"))
  sign(tab)
  for paper in ["Treaty", "Letters", "Families"] {
    turn_to(tab, paper)
    expect not tab.overflows_horizontally(css("html"))
  }
}

test "nothing that's done at random breaks the page" {
  set_time_limit(3m)
  tab = open_tab("/")
  tab.set_frame_rate(2)
  tab.run_random_steps(60)
}

test "with reduced motion the lava has flowed at once, and a double click still passes one generation" {
  set_time_limit(2m)
  tab = open_tab("/")
  tab.set_frame_rate(4)
  tab.set_reduced_motion(true)
  tab.double_click("Sign the treaty")
  expect tally(tab)[0].ends_with("46% land")
  wait(2s)
  expect tab.is_visible("The eruption of 1808")
}

test "the game goes on when the browser won't save it" {
  set_time_limit(2m)
  tab = open_tab("/")
  tab.set_storage_full(true)
  sign(tab)
  pass(tab, 1)
  expect tab.is_visible("The eruption of 1833")
}

test "a player can set sail when the save is unreadable, or the browser won't save" {
  set_time_limit(2m)
  tab = open_tab("/")
  if each(true, false) {
    tab.store(:local, "commission", "nonsense")
  } else {
    tab.set_storage_full(true)
    sign(tab)
  }

  tab.click("Another island")
  tab.type("Island number", "7")
  tab.click("Set sail")
  expect tab.count(css("dialog")) == 0 and tab.is_enabled("Sign the treaty")
  tab.click("Another island")
  expect tab.has_text(css("dialog"), "You are now on Tephra, number 7.")
}
