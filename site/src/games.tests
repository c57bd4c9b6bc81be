// Sets up a game for a test, in the words that the page uses for its years, places and families.
import ./history { Era }
import ./land/landmark { LandmarkId }
import ./law/clause { Clause, Phrase }
import ./law/commission { Commission, IslandNumber }
import ./law/samples { amend, words }
import ./law/treaty { article }
import ./naming
import ./people/family { FamilyId }

// The year after the last generation's stands for a game whose report has been written.
pub const after_the_report = 1983

// A game in one of its years. Its treaty is the first draft, left alone but for those `amendments`
// that fall in that year or before. Each of `names` has the surveyors' name for a landmark, and the
// one that it's given when it's new.
pub fn game_in(
  year: Int,
  island: IslandNumber = 639,
  amendments: [Amendment] = [],
  names: [(Str, Str)] = [],
) -> Commission {
  var game = Commission(island)
  eras = if amendments.is_empty() and names.is_empty() { [] } else { history.unfold(island) }
  for now in 1783..=year by 25 {
    if now > 1783 { game.advance() }
    for one in amendments.filter(one => one.year == now) {
      one.make(edit game, eras[game.generation()])
    }

    for (surveyed, given) in names {
      id = landmark_id(surveyed, eras[7])
      if naming.nameable(game, eras).has(id) { naming.give(edit game, id, given, eras) }
    }
  }

  game
}

pub type Amendment {
  year: Int,
  numeral: Text,
  phrase: Phrase,
  landmarks: List<Text>,
  word_to: Text?,
}

// New words for the article that has this numeral. In 1783, they change the draft. `word_to` is the
// surname of a family that's given the commissioner's word with them.
pub fn amendment(
  year: Int,
  numeral: Str,
  phrase: Phrase,
  landmarks: List<Text> = [],
  word_to: Text? = none,
) -> Amendment {
  Amendment { year, numeral, phrase, landmarks, word_to }
}

fn Amendment.make(self, edit game: Commission, era: Era) {
  titles = List.filled_by(treaty.most_clauses, article)
  position = titles.find("Article {@numeral}") else panic("there's no such article")
  expect amend(edit game, position, clause_on(era, @phrase, @landmarks))
  if @word_to is some(surname) { game.give_word(family_id(surname, era)) }
}

// On island 639, these offers of the clerk's earn the statue.
const six_offers = [
  amendment(1808, "III", :to_cape, ["Cape Patience"], word_to: "Ashby"),
  amendment(1833, "I", :from_between_capes, ["Gull Point", "Clinker Point"], word_to: "Thorne"),
  amendment(1858, "II", :to_midpoint, ["the Sorrel", "the Old Windmill"], word_to: "Prado"),
  amendment(1883, "I", :from_between_capes, ["Gull Point", "Black Head"], word_to: "Quill"),
  amendment(1933, "I", :from_between_capes, ["Black Head", "Upstart Point"], word_to: "Lacey"),
  amendment(1958, "III", :to_between_capes, ["Cape Herring", "Cape Latecomer"], word_to: "Zabala"),
]

// Those of the six that come before a year. In the years of `by_hand`, the same amendment is made
// without the commissioner's word.
pub fn offers_before(year: Int, by_hand: [Int] = []) -> List<Amendment> {
  six_offers.filter(one => one.year < year).map(one => {
    if by_hand.has(one.year) { Amendment { ..one, word_to: none } } else { one }
  })
}

// A game that has adopted those offers so far, and hasn't yet spent this year's amendment.
pub fn game_of_promises(year: Int, by_hand: [Int] = []) -> Commission {
  game_in(year, amendments: offers_before(year, by_hand: by_hand))
}

// In 1858, the opening has lost a cape and the closing its stream, so no article has a line.
pub fn game_with_two_flags() -> Commission {
  game_in(1858, amendments: [amendment(1808, "III", :downstream, ["the Linnet"])])
}

pub fn clause_on(era: Era, phrase: Phrase, landmarks: [Text]) -> Clause {
  words(phrase, landmarks.map(name => landmark_id(name, era)))
}

// `name` is the surveyors'.
pub fn landmark_id(name: Str, era: Era) -> LandmarkId {
  era.land.landmarks.find_where(mark => mark.name == name) else panic("there's no such landmark")
}

pub fn family_id(surname: Str, era: Era) -> FamilyId {
  era.families.find_where(one => one.surname == surname) else panic("there's no such family")
}
