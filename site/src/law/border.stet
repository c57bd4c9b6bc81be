// Reads a treaty against the land. A border is never kept: it's traced afresh from these two.
import ../land/grid { Cell, cell_at, middle }
import ../land/island { Island }
import ../land/landmark { LandmarkId }
import ./clause { Clause, Phrase }
import ./route
import ./treaty { Treaty }

// What comes of one clause. It's flagged if it names a landmark that's gone, and adrift if it
// starts wherever such a clause would have ended. Neither has a line. A guess goes by where the
// lost landmark used to be. The land near it is disputed, and it parts the land beyond that.
pub type Leg = drawn(route: List<Cell>) | flagged(guess: List<Cell>) | adrift(guess: List<Cell>)

// The border has a leg for each clause.
pub fn trace(wording: Treaty, land: Island) -> List<Leg> {
  spec clauses = wording.clauses
  claim result.size == clauses.size

  // A clause is flagged exactly when something that it names is gone.
  claim every i in 0..clauses.size { (result[i] is :flagged(_)) == names_a_loss(clauses[i], land) }

  // Each leg goes by the landmarks that its own words name, and the opening is no exception.
  claim goes_as_worded(result[0].way(), clauses[0], cell_at(middle), land)
  claim every i in 1..clauses.size {
    if result[i - 1].way().last() is some(start) {
      goes_as_worded(result[i].way(), clauses[i], start, land)
    }
  }

  // The line is unbroken.
  claim every leg in result { not leg.way().is_empty() }
  claim every i in 1..clauses.size { result[i].way().first() == result[i - 1].way().last() }

  // Each leg goes where its own words lead, from the end of the leg before.
  claim every i in 1..clauses.size {
    if result[i - 1].way().last() is some(start) {
      result[i].way() == follow(clauses[i], start, land)
    }
  }

  // No line starts from a guess.
  claim every i in 1..clauses.size {
    if result[i] is :drawn(_) { ends_surely(result[i - 1], clauses[i - 1].phrase) }
  }

  // Nothing is withheld without cause.
  claim every i in 0..clauses.size {
    if result[i] is :adrift(_) {
      i > 0 and not ends_surely(result[i - 1], clauses[i - 1].phrase)
    }
  }

  var legs = List<Leg>(), from = cell_at(middle), is_start_sure = true
  for i, clause in wording.clauses {
    invariant legs.size == i
    invariant if i == 0 {
      from == cell_at(middle)
    } else {
      goes_as_worded(legs[0].way(), clauses[0], cell_at(middle), land)
    }

    invariant every j in 1..i {
      if legs[j - 1].way().last() is some(start) {
        goes_as_worded(legs[j].way(), clauses[j], start, land)
      }
    }

    invariant is_start_sure == (i == 0 or ends_surely(legs[i - 1], clauses[i - 1].phrase))
    invariant if i > 0 and legs[i - 1].way().last() is some(end) { from == end }

    leg = leg_for(clause, from, is_start_sure, land)
    from = leg.way().last() else from
    is_start_sure = leg is :drawn(_) or (leg is :adrift(_) and has_own_end(clause.phrase))
    legs.push(leg)
  }

  legs
}

fn leg_for(clause: Clause, from: Cell, is_start_sure: Bool, land: Island) -> Leg {
  claim result.way() == follow(clause, from, land)
  claim goes_as_worded(result.way(), clause, from, land)
  claim (result is :flagged(_)) == names_a_loss(clause, land)
  claim (result is :drawn(_)) == (is_start_sure and not names_a_loss(clause, land))

  way = follow(clause, from, land)
  if not missing(clause, land).is_empty() { return :flagged(way) }
  if is_start_sure { :drawn(way) } else { :adrift(way) }
}

pub spec fn names_a_loss(clause: Clause, land: Island) -> Bool {
  any id in clause.names {
    not 0 <= id < land.landmarks.size
      or land.landmarks[id].lost_in is not none
      or not clause.phrase.blank.accepts(land.landmarks[id].kind)
  }
}

// Only a save that was edited by hand can name a landmark that never was, and that leads nowhere.
pub spec fn goes_as_worded(way: [Cell], clause: Clause, from: Cell, land: Island) -> Bool {
  opaque

  if any id in clause.names { not 0 <= id < land.landmarks.size } { return way.size == 1 }
  route.obeys(way, clause.phrase, clause.names.map(id => land.landmarks[id]), from, land)
}

spec fn ends_surely(leg: Leg, phrase: Phrase) -> Bool {
  match leg {
    :drawn(_) => true
    :flagged(_) => false
    :adrift(_) => has_own_end(phrase)
  }
}

// Whether a phrase ends in the same place wherever it starts.
table has_own_end(phrase: Phrase) -> Bool {
  :straight or :to_midpoint or :high_ground or :upstream => true
  _ => false
}

// So a line that resumes after a gap owes nothing to the guess.
pub proof fn own_end_ignores_the_start(clause: Clause, one: Cell, another: Cell, land: Island) {
  require has_own_end(clause.phrase), not names_a_loss(clause, land)
  claim follow(clause, one, land).last() == follow(clause, another, land).last()
}

// The landmarks that a clause names and the island hasn't got.
pub fn missing(clause: Clause, land: Island) -> List<LandmarkId> {
  clause.names.filter(id => {
    mark = land.landmarks.get(id) else return true
    not mark.stands() or not clause.phrase.blank.accepts(mark.kind)
  })
}

fn follow(clause: Clause, from: Cell, land: Island) -> List<Cell> {
  claim goes_as_worded(result, clause, from, land)
  claim not result.is_empty() and (clause.phrase.part == :opening or result.first() == from)

  marks = clause.names.filter_map(id => land.landmarks.get(id))
  if marks.size < clause.names.size { return [from] }
  route.follow(clause.phrase, marks, from, land)
}

// Whether any article has no line.
pub fn has_gap(legs: [Leg]) -> Bool {
  claim result == any leg in legs { leg is :flagged(_) | :adrift(_) }

  legs.any(leg => leg is not :drawn(_))
}

// Where a leg runs, or is guessed to.
pub fn Leg.way(self) -> [Cell] {
  match self {
    :drawn(way) | :flagged(way) | :adrift(way) => way
  }
}
