// A treaty's wording. It holds only words, and never a line, so the line can't be out of date.
import json { Json }
import ./clause { Clause, Part }

pub const most_clauses = 6

const numerals: [Str] = ["I", "II", "III", "IV", "V", "VI"]

pub type Treaty { pub readonly clauses: List<Clause> }
  claim 2 <= @clauses.size <= most_clauses
  claim every i in 0..@clauses.size { @clauses[i].phrase.part == part_at(i, @clauses.size) }

pub Treaty is Json

pub fn part_at(position: Int, count: Int) -> Part {
  if position == 0 { :opening } else if position == count - 1 { :closing } else { :middle }
}

// What the clause at a position is called, as in "Article II".
pub fn article(position: Int) -> Text { "Article {numerals[position]}" }

// Returns none unless the clauses are an opening, up to four for the middle, and a closing.
pub fn Treaty.of(take clauses: List<Clause>) -> Treaty? {
  claim if result is some(treaty) { treaty.clauses == clauses }

  if not 2 <= clauses.size <= most_clauses { return none }
  for i, clause in clauses {
    if clause.phrase.part != part_at(i, clauses.size) { return none }
  }

  Treaty { clauses }
}

pub fn Treaty.with_replaced(self, position: Int, clause: Clause) -> Treaty? {
  claim if result is some(treaty) {
    treaty.clauses.size == @clauses.size
      and treaty.clauses[position] == clause
      and every i in 0..@clauses.size { i == position or treaty.clauses[i] == @clauses[i] }
  }

  if not 0 <= position < @clauses.size { return none }
  var clauses = @clauses
  clauses[position] = clause
  Treaty.of(clauses)
}

// The new clause goes just before the closing.
pub fn Treaty.with_added(self, clause: Clause) -> Treaty? {
  spec closing = @clauses.size - 1
  claim (result is not none) == (@clauses.size < most_clauses and clause.phrase.part == :middle)
  claim if result is some(treaty) {
    treaty.clauses == @clauses[..closing] + [clause] + @clauses[closing..]
  }

  var clauses = @clauses
  clauses.insert(clauses.size - 1, clause)
  Treaty.of(clauses)
}

pub fn Treaty.without(self, position: Int) -> Treaty? {
  claim (result is not none) == (0 < position < @clauses.size - 1)
  claim if result is some(treaty) {
    treaty.clauses == @clauses[..position] + @clauses[position + 1..]
  }

  if not 0 <= position < @clauses.size { return none }
  var clauses = @clauses
  _ = clauses.remove(position)
  Treaty.of(clauses)
}
