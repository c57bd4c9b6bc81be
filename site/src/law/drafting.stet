// Offers the commissioner words to choose from.
import ../land/grid { Cell, distance }
import ../land/island { Island }
import ../land/landmark { LandmarkId }
import ./border
import ./clause { Blank, Clause, Phrase }
import ./treaty { Treaty }

// The landmarks that may be written in a blank today.
pub fn choices(blank: Blank, land: Island) -> List<LandmarkId> {
  land.standing().filter(id => blank.accepts(land.landmarks[id].kind))
}

// A clause put into another phrase. It keeps the names that fit, even of landmarks that are lost,
// since replacing one of those has to be the commissioner's own act. The blanks that are left get
// the landmarks nearest to `near`. It's none if there aren't enough of those.
pub fn rephrased(
  before: Clause,
  inherited: Clause,
  phrase: Phrase,
  near: Cell,
  land: Island,
) -> Clause? {
  // The inherited phrase gives back the inherited words, whatever was tried in between.
  claim if phrase == inherited.phrase { result == inherited }

  // A flagged article is never given a landmark that it didn't name.
  claim if result is some(after) and border.names_a_loss(inherited, land) {
    every id in after.names { before.names.has(id) or inherited.names.has(id) }
  }

  if phrase == inherited.phrase { return inherited }
  kept = before.names.filter(id => {
    mark = land.landmarks.get(id) else return false
    phrase.blank.accepts(mark.kind)
  })

  names = kept + nearest_first(phrase.blank, near, land).filter(id => not kept.has(id))
  if names.size < phrase.blanks { return none }
  Clause { phrase, names: names[..phrase.blanks] }
}

// A clause to add, which goes to the nearest landmark that the treaty doesn't yet name.
pub fn new_clause(wording: Treaty, near: Cell, land: Island) -> Clause? {
  named = wording.clauses.flat_map(clause => clause.names)
  id = try nearest_first(:place, near, land).first_where(id => not named.has(id))
  Clause { phrase: :straight, names: [id] }
}

fn nearest_first(blank: Blank, near: Cell, land: Island) -> List<LandmarkId> {
  choices(blank, land).sorted_by(id => distance(land.landmarks[id].site, near))
}

pub fn with_name(before: Clause, blank: Int, id: LandmarkId) -> Clause {
  var names = before.names
  names[blank] = id
  Clause { phrase: before.phrase, names }
}
