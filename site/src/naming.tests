import ./games { after_the_report, clause_on, family_id, game_in }
import ./notices

// On island 639, 1808 brings this hill and this cape, and 1833 the next cape.
const hill = 17
const cape = 18
const next_cape = 20

fn shown(id: LandmarkId, commission: Commission, eras: [Frozen<Era>]) -> Text {
  landmarks(eras[7].land.landmarks, commission)[id].name
}

// Why a name is refused, or "" if it isn't.
fn objection(take commission: Commission, id: LandmarkId, typed: Str, eras: [Frozen<Era>]) -> Text {
  before = copy commission
  give(edit commission, id, typed, eras) catch refusal {
    expect commission == before
    return refusal.reason()
  }

  ""
}

test "just the landmarks of the latest eruption can be named" {
  eras = history.unfold(639)
  expect [1783, 1808, 1833, 1958, after_the_report].map(year => nameable(game_in(year), eras))
    == [[], [17, 18], [19, 20], [29, 30], []]
  for id in [-1, 0, cape, 21, 99] {
    expect objection(game_in(1833), id, "Rosa Point", eras) == "This landmark can’t be named now."
  }
}

test "spaces at a name's ends are dropped, and an empty one gives back the surveyors'" {
  eras = history.unfold(639)
  var commission = game_in(1808)
  for blank in ["", "   ", "\u{a0}\u{3000}"] {
    give(edit commission, cape, "{blank}Rosa Point{blank}", eras)
    expect shown(cape, commission, eras) == "Rosa Point"
    expect shown(hill, commission, eras) == "Red Hill"
    give(edit commission, cape, blank, eras)
    expect commission == game_in(1808)
  }
}

test "a name has 24 characters at most, in any alphabet" {
  eras = history.unfold(639)
  for letter in ["a", "É", "E\u{301}", "ж", "岬", "कि", "𐌰"] {
    expect objection(game_in(1808), hill, " {letter.repeat(24)} ", eras) == ""
    expect objection(game_in(1808), hill, letter.repeat(25), eras)
      == "A name can have 24 characters at most, and that one has 25."
  }

  expect objection(game_in(1808), hill, "a{"👩‍🍳".repeat(23)}", eras) == ""
  expect objection(game_in(1808), hill, "a{"👩‍🍳".repeat(24)}", eras)
    == "A name can have 24 characters at most, and that one has 25."
}

test "a name that can't be printed is refused, but Persian may have its non-joiner" {
  eras = history.unfold(639)
  for name in ["Rosa\nPoint", "Rosa\u{0}", "\u{202e}Rosa", "\u{200b}", "\u{3164} \u{200d}"] {
    expect objection(game_in(1808), hill, name, eras)
      == "That name has characters that can’t be printed."
  }

  expect objection(game_in(1808), hill, "دماغه\u{200c}ی نانوا", eras) == ""
}

test "a name needs a letter or a digit that shows, even where the map drops its “the”" {
  eras = history.unfold(639)
  for name in [
    "\u{2800}",
    "...",
    "\u{2bc}",
    "\u{301}",
    "★",
    "\u{3164}!",
    "\u{13441}",
    "the \u{2800}",
  ] {
    expect objection(game_in(1808), cape, name, eras)
      == "A name needs at least one letter or digit that shows, besides a leading “the”."
  }

  for name in ["Мыс Роза", "1808", "١٨٠٨", "〇", "★ A", "The"] {
    expect objection(game_in(1808), cape, name, eras) == ""
  }
}

test "a name has five combining marks in a row at most, however it was typed" {
  eras = history.unfold(639)
  (acute, five) = ("\u{301}", "\u{301}".repeat(5))
  for name in ["e{five}{acute}", "e{acute.repeat(300)}", "é{five}", "e{five}\u{200d}{five}"] {
    expect objection(game_in(1808), cape, name, eras)
      == "A name can have no more than 5 accents or other combining marks in a row."
  }

  for name in ["Vie\u{323}\u{302}t", "e{five}", "e{five}a{five}", "မြှော်"] {
    expect objection(game_in(1808), cape, name, eras) == ""
  }
}

test "a name that could pass for another landmark's is refused, even if that one is lost" {
  eras = history.unfold(639)
  commission = game_in(1833, names: [("Red Hill", "the Crêpe")])
  for (typed, name) in [
    ("Cape Mercy", "Cape Mercy"),
    ("Cape Mercy (lost)", "Cape Mercy"),
    ("cape  ember", "Cape Ember"),
    ("The Gull\u{200b} Point", "Gull Point"),
    ("Anvil", "the Anvil"),
    ("Summit", "the summit"),
    ("St Florian's Chapel", "St Florian’s Chapel"),
    ("the spring of the Wend", "the Wend"),
    ("CRE\u{302}PE", "the Crêpe"),
  ] {
    expect objection(commission, next_cape, typed, eras)
      == "Another landmark is already called {name}."
  }

  // Red Hill has another name for good, and this island has no Cape Gannet.
  for free in ["Red Hill", "Cape Gannet", "Crepe", "Clinker Point", "the Clinker Point"] {
    expect objection(commission, next_cape, free, eras) == ""
  }
}

test "spaces, punctuation and the kind of apostrophe don't make a name another" {
  eras = history.unfold(639)
  for (typed, name) in [
    ("St Florian\u{2018}s Chapel", "St Florian’s Chapel"),
    ("Hermit\u{2bc}s Cairn", "the Hermit’s Cairn"),
    ("Hermit´s Cairn", "the Hermit’s Cairn"),
    ("Hermit`s Cairn", "the Hermit’s Cairn"),
    ("Hermits Cairn", "the Hermit’s Cairn"),
    ("RedHill", "Red Hill"),
    ("Gull-Point", "Gull Point"),
  ] {
    expect objection(game_in(1808), cape, typed, eras)
      == "Another landmark is already called {name}."
  }

  for free in ["Rosa’s Point", "Cape Vesper", "Réd Hill", "Lost Hope"] {
    expect objection(game_in(1808), cape, free, eras) == ""
  }
}

test are_alike {
  "theAnvil", "the Anvil"    => true
  "An-vil", "the Anvil"      => true
  "“the Loaf”", "Loaf"       => true
  "Rosa", "the Rosa (lost)"  => true
  "Rosa lost", "Rosa (lost)" => true
  "Theresa", "Resa"          => false
  "Rosa lost", "Rosa"        => false
  "Rosa+", "Rosa"            => false
}

test "a name can't pass for a port, a republic or the mouth of a stream" {
  eras = history.unfold(639)
  for (typed, name) in [
    ("Port Vesper", "Port Vesper"),
    ("matin", "Matin"),
    ("the mouth of the Wend", "the mouth of the Wend"),
  ] {
    expect objection(game_in(1808), cape, typed, eras) == "That name could be mistaken for {name}."
  }
}

test "a name can't pass for that of something lost" {
  eras = history.unfold(639)
  for typed in [
    "Rosa (lost)",
    "Rosa(LOST)",
    "Rosa （lost）",
    "Rosa ( lost ).",
    "Rosa (lost)\u{2800}",
    "(lost)",
  ] {
    expect objection(game_in(1808), cape, typed, eras)
      == "A name can’t end in “(lost)”, which is how the map marks a landmark that’s gone."
  }

  for free in ["Paradise Lost", "Rosa (lost) Point", "Rosa (found)"] {
    expect objection(game_in(1808), cape, free, eras) == ""
  }
}

test "the surveyors' name for a landmark that's new, or still to come, is kept for it" {
  eras = history.unfold(639)
  commission = game_in(1808, names: [("Cape Ember", "Rosa Point")])
  for name in ["Cape Ember", "Clinker Point", "the Anvil", "Cape Latecomer"] {
    expect objection(commission, hill, name, eras)
      == "The surveyors are keeping the name {name} for another landmark."
  }
}

test "a name that has two faults is refused for the first that's checked" {
  eras = history.unfold(639)
  for (typed, reason) in [
    (".........................", "A name can have 24 characters at most, and that one has 25."),
    ("Black Head (lost)", "The surveyors are keeping the name Black Head for another landmark."),
    ("Port Vesper (lost)", "That name could be mistaken for Port Vesper."),
  ] {
    expect objection(game_in(1808), cape, typed, eras) == reason
  }
}

test "the island's name, the mouth of a stream that it hasn't got and a look-alike are all free" {
  eras = history.unfold(639)
  for free in ["Brasa", "the mouth of the Teal", "R\u{435}d Hill"] {
    expect objection(game_in(1808), cape, free, eras) == ""
  }

  expect objection(game_in(1808), cape, "the mouth of the Merrow", eras)
    == "That name could be mistaken for the mouth of the Merrow."
}

// These clash with each other, with the surveyors' names of every year, or with nothing.
const favorites: [Str] = [
  "", "the Loaf", "loaf", "Rosa Point", "Red Hill", "Cape Ember", "Anvil", "Clinker Point",
  "the Kettle", "Last Word", "Cape Mercy",
]

// Each choice is of a landmark near those that are new, a name for it, and whether time then
// passes.
test "however a game is named, it plays the same, and no two names can be confused" (
  choices: List<(u8, u8, Bool)>,
) {
  set_time_limit(3m)
  eras = history.unfold(639)
  offer = clause_on(eras[1], :to_cape, ["Cape Patience"])
  var deeds: List<Deed> = [:pass, :move(:adopt(2, offer, family_id("Ashby", eras[1])))]
  var newest = cape
  for (which, name, is_last) in choices[..min(choices.size, 16)] {
    deeds.push(:name(newest - Int(which) % 3, favorites[Int(name) % favorites.size]))
    if is_last {
      deeds.push(:pass)
      newest += 2
    }
  }

  game = after_deeds(game_in(1783), deeds)
  expect game.unnamed() == after_deeds(game_in(1783), deeds.filter(deed => deed is not :name(_, _)))
  on_the_map = landmarks(eras[7].land.landmarks, game)
    .map(mark => { mark.name.lower_ascii().replace("the ", "") })

  expect Set.of(on_the_map).size == on_the_map.size
}

test "whatever is typed is refused, or can begin a sentence" (typed: Text) {
  set_time_limit(3m)
  eras = history.unfold(639)
  var commission = game_in(1808)
  give(edit commission, cape, typed, eras) catch _ { return }
  expect 1 <= unicode.grapheme_count(notices.capitalized(shown(cape, commission, eras))) <= 24
}
