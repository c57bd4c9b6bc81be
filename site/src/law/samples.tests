import ../land/samples { brook, east_cape, summit, west_cape }
import ./clause { Clause, Phrase }
import ./commission { Commission }
import ./treaty { Treaty }

pub fn words(phrase: Phrase, names: List<Int> = []) -> Clause { Clause { phrase, names } }

pub fn treaty_of(clauses: List<Clause>) -> Treaty {
  Treaty.of(clauses) else panic("the test's treaty is malformed")
}

// On the sample island, this runs down x = 90 from shore to shore.
pub fn down_the_middle() -> Treaty {
  treaty_of([
    words(:from_between_capes, [west_cape, east_cape]),
    words(:straight, [summit]),
    words(:downstream, [brook]),
  ])
}

// Rewords one article, and returns false if that isn't allowed.
pub fn amend(edit commission: Commission, position: Int, clause: Clause) -> Bool {
  wording = commission.wording().with_replaced(position, clause) else return false
  commission.reword(wording)
}
