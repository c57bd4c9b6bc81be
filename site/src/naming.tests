import ./games { after_the_report, game_in }
import ./notices

// On island 639, 1808 brings this hill and this cape, and 1833 the next cape.
pub const hill = 17
pub const cape = 18
const next_cape = 20

fn shown(id: LandmarkId, commission: Commission, eras: [Frozen<Era>]) -> Text {
  landmarks(eras[7].land.landmarks, commission)[id].name
}

// Why a name is refused, or "" if it isn't.
pub fn refusal_of(
  take commission: Commission,
  id: LandmarkId,
  typed: Str,
  eras: [Frozen<Era>],
) -> Text {
  before = copy commission
  give(edit commission, id, typed, eras) catch refusal {
    expect commission == before
    return refusal.reason()
  }

  ""
}

test "just the landmarks of the latest eruption can be named" {
  eras = history.unfold(639)
  expect [1783, 1808, 1833, 1958, after_the_report].map(year => nameable(game_in(year), eras))
    == [[], [17, 18], [19, 20], [29, 30], []]
  for id in [-1, 0, cape, 21, 99] {
    expect refusal_of(game_in(1833), id, "Rosa Point", eras) == "This landmark can’t be named now."
  }
}

test "spaces at a name's ends are dropped, and an empty one gives back the surveyors'" {
  eras = history.unfold(639)
  var commission = game_in(1808)
  for blank in ["", "   ", "\u{a0}\u{3000}"] {
    give(edit commission, cape, "{blank}Rosa Point{blank}", eras)
    expect shown(cape, commission, eras) == "Rosa Point"
    expect shown(hill, commission, eras) == "Red Hill"
    give(edit commission, cape, blank, eras)
    expect commission == game_in(1808)
  }
}

test "a name that could pass for another landmark's is refused, even if that one is lost" {
  eras = history.unfold(639)
  commission = game_in(1833, names: [("Red Hill", "the Crêpe")])
  for (typed, name) in [
    ("Cape Mercy", "Cape Mercy"),
    ("Cape Mercy (lost)", "Cape Mercy"),
    ("cape  ember", "Cape Ember"),
    ("The Gull\u{200b} Point", "Gull Point"),
    ("Anvil", "the Anvil"),
    ("Summit", "the summit"),
    ("St Florian's Chapel", "St Florian’s Chapel"),
    ("the spring of the Wend", "the Wend"),
    ("CRE\u{302}PE", "the Crêpe"),
  ] {
    expect refusal_of(commission, next_cape, typed, eras)
      == "Another landmark is already called {name}."
  }

  // Red Hill has another name for good, and this island has no Cape Gannet.
  for free in ["Red Hill", "Cape Gannet", "Crepe", "Clinker Point", "the Clinker Point"] {
    expect refusal_of(commission, next_cape, free, eras) == ""
  }
}

test "a name can't pass for a port, a republic or the mouth of a stream" {
  eras = history.unfold(639)
  for (typed, name) in [
    ("Port Vesper", "Port Vesper"),
    ("matin", "Matin"),
    ("the mouth of the Wend", "the mouth of the Wend"),
  ] {
    expect refusal_of(game_in(1808), cape, typed, eras) == "That name could be mistaken for {name}."
  }
}

test "the surveyors' name for a landmark that's new, or still to come, is kept for it" {
  eras = history.unfold(639)
  commission = game_in(1808, names: [("Cape Ember", "Rosa Point")])
  for name in ["Cape Ember", "Clinker Point", "the Anvil", "Cape Latecomer"] {
    expect refusal_of(commission, hill, name, eras)
      == "The surveyors are keeping the name {name} for another landmark."
  }
}

test "a name that has two faults is refused for the first that's checked" {
  eras = history.unfold(639)
  for (typed, reason) in [
    (".........................", "A name can have 24 characters at most, and that one has 25."),
    ("Black Head (lost)", "The surveyors are keeping the name Black Head for another landmark."),
    ("Port Vesper (lost)", "That name could be mistaken for Port Vesper."),
  ] {
    expect refusal_of(game_in(1808), cape, typed, eras) == reason
  }
}

test "the island's name, the mouth of a stream that it hasn't got and a look-alike are all free" {
  eras = history.unfold(639)
  for free in ["Brasa", "the mouth of the Teal", "R\u{435}d Hill"] {
    expect refusal_of(game_in(1808), cape, free, eras) == ""
  }

  expect refusal_of(game_in(1808), cape, "the mouth of the Merrow", eras)
    == "That name could be mistaken for the mouth of the Merrow."
}

test "whatever is typed is refused, or can begin a sentence" (typed: Text) {
  set_time_limit(3m)
  eras = history.unfold(639)
  var commission = game_in(1808)
  give(edit commission, cape, typed, eras) catch _ { return }
  expect 1 <= unicode.grapheme_count(notices.capitalized(shown(cape, commission, eras))) <= 24
}
