// Words that the commissioner is still choosing. Only a Clause can be in force, so a treaty never
// has an empty blank.
import ../land/landmark { LandmarkId }
import ./clause { Clause, Phrase }

// A phrase whose blanks may be empty.
pub data Proposal { phrase: Phrase, names: List<LandmarkId?> } where names.size == phrase.blanks

pub fn Proposal.of(clause: Clause) -> Proposal {
  Proposal { phrase: clause.phrase, names: clause.names.map(id => some(id)) }
}

pub fn Proposal.with_name(self, blank: Int, id: LandmarkId) -> Proposal {
  claim result.phrase == @phrase and every i in 0..@names.size {
    result.names[i] == if i == blank { some(id) } else { @names[i] }
  }

  var names = @names
  names[blank] = id
  Proposal { phrase: @phrase, names }
}

// The clause with just these words, or none while a blank is empty.
pub fn Proposal.completed(self) -> Clause? {
  claim (result is none) == @names.has(none)
  claim if result is some(clause) {
    clause.phrase == @phrase and every i in 0..@names.size { @names[i] == clause.names[i] }
  }

  var names = List<LandmarkId>()
  for name in @names { names.push(try name) }
  Clause { phrase: @phrase, names }
}
