// Offers the commissioner words to choose from.
import ../land/grid { Cell, distance }
import ../land/island { Island }
import ../land/landmark { LandmarkId }
import ./border
import ./clause { Blank, Clause, Phrase }
import ./proposal { Proposal }
import ./treaty { Treaty }

// The landmarks that may be written in a blank today.
pub fn choices(blank: Blank, land: Island) -> List<LandmarkId> {
  claim every id: LandmarkId {
    result.has(id)
      == (land.landmarks.get(id) is some(mark)
        and mark.lost_in is none
        and blank.accepts(mark.kind))
  }

  land.standing().filter(id => blank.accepts(land.landmarks[id].kind))
}

pub data Amendment { position: Int, clause: Clause }

// Every way to reword one article of a treaty today, its own words included.
pub fn every_amendment(wording: Treaty, land: Island) -> List<Amendment> {
  claim every one in result { is_sayable(one.clause, land) }
  claim every position, was in wording.clauses {
    every clause: Clause {
      if clause.phrase.part == was.phrase.part and is_sayable(clause, land) {
        result.has(Amendment { position, clause })
      }
    }
  }

  clauses = every_clause(land)
  List.filled_by(wording.clauses.size, i => i).flat_map(position => {
    clauses
      .filter(clause => clause.phrase.part == wording.clauses[position].phrase.part)
      .map(clause => Amendment { position, clause })
  })
}

// Its landmarks stand, and fit its blanks. Two give the same line in either order, so only the
// order with the older one first counts.
pub spec fn is_sayable(clause: Clause, land: Island) -> Bool {
  not border.names_a_loss(clause, land)
    and (clause.names.size < 2 or clause.names[0] < clause.names[1])
}

fn every_clause(land: Island) -> List<Clause> {
  claim every clause in result { is_sayable(clause, land) }
  claim every clause: Clause {
    if is_sayable(clause, land) { result.has(clause) }
  }

  var clauses = List<Clause>()
  for i, phrase in Phrase.all {
    invariant every clause: Clause {
      if Int(clause.phrase) < i and is_sayable(clause, land) { clauses.has(clause) }
    }

    clauses.append(every_filling(phrase, land))
  }

  clauses
}

fn every_filling(phrase: Phrase, land: Island) -> List<Clause> {
  claim every clause in result { is_sayable(clause, land) }
  claim every clause: Clause {
    if clause.phrase == phrase and is_sayable(clause, land) { result.has(clause) }
  }

  fillings = fillings_from(choices(phrase.blank, land), phrase.blanks)
  var clauses = List<Clause>()
  for names in fillings { clauses.push(Clause { phrase, names }) }

  clauses
}

fn fillings_from(ids: [LandmarkId], blanks: Int) -> List<List<LandmarkId>> {
  require 0 <= blanks <= 2
  claim every names in result { is_filling(names, ids, blanks) }
  claim every names: List<LandmarkId> {
    if is_filling(names, ids, blanks) { result.has(names) }
  }

  prove every names: List<LandmarkId> {
    (names.size != 1 or names == [names[0]]) and (names.size != 2 or names == [names[0], names[1]])
  }

  match blanks {
    0 => [[]]
    1 => ids.map(id => [id])
    else =>
      ids.flat_map(first => ids.filter(second => first < second).map(second => [first, second]))
  }
}

spec fn is_filling(names: [LandmarkId], ids: [LandmarkId], blanks: Int) -> Bool {
  names.size == blanks
    and (every id in names { ids.has(id) })
    and (blanks < 2 or names[0] < names[1])
}

// An article put into another phrase. It keeps the names that fit, first from the blanks on show
// and then from the words in force. It keeps even those that are lost, since replacing one has to
// be the commissioner's own act. The blanks that are left get the landmarks nearest to `near`,
// unless the inherited words are flagged. It's none if the island hasn't enough landmarks to fill
// them.
pub fn rephrased(
  shown: Proposal,
  in_force: Clause,
  inherited: Clause,
  phrase: Phrase,
  near: Cell,
  land: Island,
) -> Proposal? {
  claim if result is some(after) { after.phrase == phrase }

  // The inherited phrase gives back the inherited words, whatever was tried in between.
  claim if phrase == inherited.phrase { result is some(after) and after.completed() == inherited }

  // A flagged article is never given a landmark that it didn't name.
  claim if result is some(after) and border.names_a_loss(inherited, land) {
    every name in after.names {
      if name is some(id) {
        shown.names.has(name) or in_force.names.has(id) or inherited.names.has(id)
      }
    }
  }

  // Whatever is filled in unasked is still standing.
  claim if result is some(after) {
    every name in after.names {
      if name is some(id) {
        shown.names.has(name)
          or in_force.names.has(id)
          or inherited.names.has(id)
          or choices(phrase.blank, land).has(id)
      }
    }
  }

  // Any other article is left with no blank empty.
  claim if result is some(after) and not border.names_a_loss(inherited, land) {
    not after.names.has(none)
  }

  if phrase == inherited.phrase { return Proposal.of(inherited) }
  in_blanks = shown.names.filter_map(name => name)
  kept = (in_blanks + in_force.names.filter(id => not in_blanks.has(id))).filter(id => {
    mark = land.landmarks.get(id) else return false
    phrase.blank.accepts(mark.kind)
  })

  filled = kept + nearest_first(phrase.blank, near, land).filter(id => not kept.has(id))
  if filled.size < phrase.blanks { return none }
  names = if border.missing(inherited, land).is_empty() { filled } else { kept }
  Proposal { phrase, names: List.filled_by(phrase.blanks, blank => names.get(blank)) }
}

// A clause to add, which goes to the nearest landmark that the treaty doesn't yet name.
pub fn new_clause(wording: Treaty, near: Cell, land: Island) -> Clause? {
  named = wording.clauses.flat_map(clause => clause.names)
  id = try nearest_first(:place, near, land).first_where(id => not named.has(id))
  Clause { phrase: :straight, names: [id] }
}

fn nearest_first(blank: Blank, near: Cell, land: Island) -> List<LandmarkId> {
  choices(blank, land).sorted_by(id => distance(land.landmarks[id].site, near))
}
