// Plays a whole game by answering letters, and is held to its word.
import test_tabs { BrowserTab, css, open_tab }
import ../games { after_the_report, game_in, game_of_promises, offers_before }
import ../steps {
  adopt, answer, offer_for, offers_for, open_game, pass, peace, saved, sign, turn_to,
}

with test_tabs

// Each offer to a family, as its article, its sentence and how many would be at peace.
fn offered(tab: BrowserTab, surname: Str) -> List<Text> {
  answer(tab, surname)
  tab.texts(css("{offers_for(surname)} :is(h3, .sentence, strong)"))
    .chunks(3)
    .map(parts => parts.join(" | "))
}

fn says(tab: BrowserTab, surname: Str, numeral: Str, line: Str) -> Bool {
  tab.texts(css("{offer_for(surname, numeral)} li")).has(line)
}

fn adopt_and_pass(tab: BrowserTab, surname: Str, numeral: Str, expected_peace: Str) {
  adopt(tab, surname, numeral)
  expect peace(tab) == expected_peace
  pass(tab, 1)
}

test "a commissioner who answers six letters earns the statue" {
  set_time_limit(5m)
  tab = open_tab("/")
  sign(tab)
  answer(tab, "Ashby")
  adopt_and_pass(tab, "Ashby", "III", "41 of 42")

  expect offered(tab, "Thorne") == [
    "Article I | The border begins on the shore, halfway between Gull Point and Clinker Point. | 41 of 44",
  ]
  tab.hover(css(offer_for("Thorne", "I")))
  expect says(tab, "Thorne", "I", "The border would have no gap.")
  expect tab.texts(css(".warning-line")) == ["Article I is flagged, since it names what is gone."]
  adopt_and_pass(tab, "Thorne", "I", "41 of 44")

  expect peace(tab) == "45 of 46"
    and offered(tab, "Prado") == [
      "Article II | Thence it runs to a point halfway between the spring of the Sorrel and the Old Windmill. | 44 of 46",
      "Article III | Lastly it runs to the shore, halfway between Cape Patience and Wreck Head. | 42 of 46",
    ]
  expect says(tab, "Prado", "II", "Takes the peace of Navarro and Zabala.")
  adopt_and_pass(tab, "Prado", "II", "44 of 46")

  expect peace(tab) == "37 of 48"
    and offered(tab, "Quill") == [
      "Article I | The border begins on the shore, halfway between Gull Point and Black Head. | 45 of 48",
      "Article II | Thence it runs straight to Red Hill. | 40 of 48",
    ]
  expect says(tab, "Quill", "II", "A gap would remain in the border.")
  expect not tab.has_text(css(offer_for("Quill", "I")), "Thorne")
  adopt_and_pass(tab, "Quill", "I", "45 of 48")

  pass(tab, 1)
  expect offered(tab, "Lacey") == [
    "Article I | The border begins on the shore, halfway between Black Head and Upstart Point. | 49 of 52",
  ]
  adopt_and_pass(tab, "Lacey", "I", "49 of 52")

  expect offered(tab, "Zabala").last()
    == "Article III | Lastly it runs to the shore, halfway between Cape Herring and Cape Latecomer. | 52 of 54"
  adopt(tab, "Zabala", "III")
  tab.click("Write your report")

  expect tab.is_visible("There is a statue of you in both ports.")
  expect tab.texts(css(".score strong"))[0] == "94%"
    and saved(tab) == game_of_promises(after_the_report)
  expect tab.texts(css(".promises li"))
    == ["1808 Ashby", "1833 Thorne", "1858 Prado", "1883 Quill", "1933 Lacey", "1958 Zabala"].map(
      promise => "{promise} At peace in 1958"
    )
  turn_to(tab, "Letters")
  expect tab.count(css(".letter .danger")) > 0 and tab.count(css(".answer")) == 0
}

test "an amendment that would take Prado's peace is refused, if Prado has my word" {
  set_time_limit(3m)
  is_promised = each(true, false)
  tab = open_game(game_of_promises(1883, by_hand: if is_promised { [] } else { [1858] }))
  tab.type("Landmark in Article II", "the Dragon Tree")
  tab.type("Second landmark in Article II", "Little Sister")
  expect peace(tab) == "43 of 48" and tab.is_disabled("Let 25 years pass") == is_promised
  if not is_promised { return }

  objection =
    "You gave your word to the Prado family in 1858, and this amendment would take their peace."
  expect tab.texts(css(".objection")) == [objection]
  tab.reload()
  expect tab.texts(css(".objection")) == [objection] and tab.is_disabled("Let 25 years pass")
  tab.click("Withdraw the amendment")
  expect tab.is_enabled("Let 25 years pass")
}

test "a family whose peace the lava took can be answered again, and counts once" {
  set_time_limit(3m)
  tab = open_game(game_of_promises(1883))
  answer(tab, "Thorne")
  expect tab.has_text(css(".letter:first-of-type footer"), "Disputed house")
  adopt(tab, "Thorne", "I")
  expect saved(tab).promised.get(4) == saved(tab).promised.get(2)

  for is_withdrawn in [false, true] {
    turn_to(tab, "Treaty")
    if is_withdrawn { tab.click("Withdraw the amendment") }
    turn_to(tab, "Families")
    expect tab.texts(css(".promises li"))
      == ["Ashby, since 1808.", "Thorne, since 1833.", "Prado, since 1858."]
  }
}

test "a save whose word was given to a family that never was still plays" {
  set_time_limit(3m)
  var commission = game_in(1808, amendments: offers_before(1833, by_hand: [1808]))
  commission.give_word(each(-1, 99))
  tab = open_game(commission)
  pass(tab, 1)
  expect offered(tab, "Thorne").size == 1
  turn_to(tab, "Families")
  expect tab.count(css(".promises li, tr .star")) == 0
}
