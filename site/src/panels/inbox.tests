import test_tabs { BrowserTab, css, open_tab }
import ../games { game_in, game_of_promises }
import ../steps { adopt, answer, open_game, pass, peace, sign, turn_to, writers }

with test_tabs

test "a draft draws a letter from each family that isn't at peace with it" {
  tab = open_tab("/")
  turn_to(tab, "Letters")
  expect peace(tab) == "34 of 40" and tab.count(css(".letter")) == 6
  expect tab.count(css(".gazette")) == 0
}

test "the first eruption brings news, and a letter from the baker whose oven is abroad" {
  set_time_limit(2m)
  tab = open_tab("/")
  sign(tab)
  expect tab.texts(css(".gazette li")) == [
    "Lava from the south flank built 92 hectares of new land.",
    "It buried 4 houses, and everyone got out.",
    "The Wend meets the sea 2,800 meters from its old mouth.",
    "New on the map: Red Hill and Cape Ember.",
    "The same words now give Matin 151 hectares of what was Vesper.",
  ]
  expect tab.texts(css(".letter"))[0]
    .contains("I sleep in Vesper, and my oven is abroad, in Matin.")
  expect peace(tab) == "35 of 42" and tab.count(css(".letter .danger")) == 7
}

test "an amendment marks the letters that it answers, and draws protests of its own" {
  set_time_limit(2m)
  tab = open_tab("/")
  sign(tab)
  (news, letters) = (tab.texts(css(".gazette li")), tab.texts(css(".letter .body")))
  turn_to(tab, "Treaty")
  tab.type("Landmark in Article III", "the Linnet")
  turn_to(tab, "Letters")

  answered = tab.count(css(".answered"))
  protests = tab.count(css(".letter"), showing: "your amendment does")
  expect answered == 7 and protests > 0
  expect letters.size == 9 and tab.texts(css(".letter .body"))[protests..] == letters
  expect tab.texts(css(".gazette li")) == news
  expect peace(tab) == "{35 + answered - protests} of 42"
}

test "in no year do neighboring letters have the same text" {
  set_time_limit(3m)
  tab = open_tab("/")
  sign(tab)
  pass(tab, 6)
  for year in 1783..=1958 by 25 {
    tab.click("{year}")
    bodies = tab.texts(css(".letter .body"))
    expect bodies.size > 1
    for i in 1..bodies.size { expect bodies[i] != bodies[i - 1] }
  }
}

test "a letter that recalls my word leads, and giving my word rewords none of the eruption's" {
  set_time_limit(3m)
  tab = open_game(game_of_promises(1883))
  turn_to(tab, "Letters")
  letters = tab.texts(css(".letter .body"))
  expect tab.texts(css(".signature"))[0].contains("Thorne")
  expect letters[0].starts_with("Commissioner, In 1833 you gave my family your word")
  expect letters.count(text => text.contains("your word")) == 1

  answer(tab, "Quill")
  adopt(tab, "Quill", "I")

  // A protest at the amendment goes above them, as ever.
  expect tab.texts(css(".letter .body"))[0].contains("your amendment does")
  expect tab.texts(css(".letter .body"))[1..] == letters
}

// The writers of the letters that open with these words, in order.
fn opening_with(tab: BrowserTab, opening: Str) -> List<Text> {
  (surnames, bodies) = (writers(tab), tab.texts(css(".letter .body")))
  List
    .filled_by(bodies.size, i => i)
    .filter(i => bodies[i].starts_with("Commissioner, {opening}"))
    .map(i => surnames[i])
}

test "those who rebuilt and newcomers open by saying so, and only the first can be answered" {
  set_time_limit(2m)
  tab = open_game(game_in(1808))
  turn_to(tab, "Letters")
  rebuilt = opening_with(tab, "The lava took our house, and we have built again.")
  newcomers = opening_with(
    tab,
    "We have settled on land that was sea when the treaty was signed. By your treaty, that puts us in Matin.",
  )
  expect rebuilt == ["Navarro", "Pike", "Zabala"] and newcomers == ["Tallis", "Brandt"]

  answerable = writers(tab, letters: ".letter:has(.answer)")
  expect rebuilt.all(one => answerable.has(one)) and not newcomers.any(one => answerable.has(one))
}

test "those whose trouble the lava has ended open by saying so, and can't be answered" {
  set_time_limit(2m)
  tab = open_game(game_in(1933))
  turn_to(tab, "Letters")
  relieved = opening_with(
    tab,
    "The mountain has ended the trouble that I was born to. We are at peace in Matin.",
  )
  expect relieved == ["Thorne", "Costa", "Farrow"]

  answerable = writers(tab, letters: ".letter:has(.answer)")
  expect not answerable.is_empty() and not relieved.any(one => answerable.has(one))
}
