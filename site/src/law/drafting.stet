// Offers the commissioner words to choose from.
import ../land/grid { Cell, distance }
import ../land/island { Island }
import ../land/landmark { LandmarkId }
import ./border
import ./clause { Blank, Clause, Part, Phrase }
import ./proposal { Proposal }
import ./treaty { Treaty }

// The landmarks that may be written in a blank today.
pub fn choices(blank: Blank, land: Island) -> List<LandmarkId> {
  claim every id: LandmarkId {
    result.has(id)
      == (land.landmarks.get(id) is some(mark)
        and mark.lost_in is none
        and blank.accepts(mark.kind))
  }

  land.standing().filter(id => blank.accepts(land.landmarks[id].kind))
}

// Every way to word one part of a treaty today. Two names give the same line in either order, so
// they come just once, with the older first.
pub fn every_clause(part: Part, land: Island) -> List<Clause> {
  claim every clause: Clause { result.has(clause) == is_sayable(clause, part, land) }

  Phrase.all.filter(phrase => phrase.part == part).flat_map(phrase => every_filling(phrase, land))
}

pub spec fn is_sayable(clause: Clause, part: Part, land: Island) -> Bool {
  clause.phrase.part == part
    and not border.names_a_loss(clause, land)
    and (clause.names.size < 2 or clause.names[0] < clause.names[1])
}

fn every_filling(phrase: Phrase, land: Island) -> List<Clause> {
  ids = choices(phrase.blank, land)
  match phrase.blanks {
    0 => [Clause { phrase, names: [] }]
    1 => ids.map(id => Clause { phrase, names: [id] })
    else => ids.flat_map(first => {
      ids.filter(second => first < second).map(second => Clause { phrase, names: [first, second] })
    })
  }
}

// An article put into another phrase. It keeps the names that fit, first from the blanks on show
// and then from the words in force. It keeps even those that are lost, since replacing one has to
// be the commissioner's own act. The blanks that are left get the landmarks nearest to `near`,
// unless the inherited words are flagged. It's none if the island hasn't enough landmarks to fill
// them.
pub fn rephrased(
  shown: Proposal,
  in_force: Clause,
  inherited: Clause,
  phrase: Phrase,
  near: Cell,
  land: Island,
) -> Proposal? {
  claim if result is some(after) { after.phrase == phrase }

  // The inherited phrase gives back the inherited words, whatever was tried in between.
  claim if phrase == inherited.phrase { result is some(after) and after.completed() == inherited }

  // A flagged article is never given a landmark that it didn't name.
  claim if result is some(after) and border.names_a_loss(inherited, land) {
    every name in after.names {
      if name is some(id) {
        shown.names.has(name) or in_force.names.has(id) or inherited.names.has(id)
      }
    }
  }

  // Whatever is filled in unasked is still standing.
  claim if result is some(after) {
    every name in after.names {
      if name is some(id) {
        shown.names.has(name)
          or in_force.names.has(id)
          or inherited.names.has(id)
          or choices(phrase.blank, land).has(id)
      }
    }
  }

  // Any other article is left with no blank empty.
  claim if result is some(after) and not border.names_a_loss(inherited, land) {
    not after.names.has(none)
  }

  if phrase == inherited.phrase { return Proposal.of(inherited) }
  in_blanks = shown.names.filter_map(name => name)
  kept = (in_blanks + in_force.names.filter(id => not in_blanks.has(id))).filter(id => {
    mark = land.landmarks.get(id) else return false
    phrase.blank.accepts(mark.kind)
  })

  filled = kept + nearest_first(phrase.blank, near, land).filter(id => not kept.has(id))
  if filled.size < phrase.blanks { return none }
  names = if border.missing(inherited, land).is_empty() { filled } else { kept }
  Proposal { phrase, names: List.filled_by(phrase.blanks, blank => names.get(blank)) }
}

// A clause to add, which goes to the nearest landmark that the treaty doesn't yet name.
pub fn new_clause(wording: Treaty, near: Cell, land: Island) -> Clause? {
  named = wording.clauses.flat_map(clause => clause.names)
  id = try nearest_first(:place, near, land).first_where(id => not named.has(id))
  Clause { phrase: :straight, names: [id] }
}

fn nearest_first(blank: Blank, near: Cell, land: Island) -> List<LandmarkId> {
  choices(blank, land).sorted_by(id => distance(land.landmarks[id].site, near))
}
