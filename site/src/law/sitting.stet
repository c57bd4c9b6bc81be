// A generation at work on the treaty. The page only says what the commissioner did, and the words
// that come of it are all worked out here.
import ../land/grid { Cell }
import ../land/island { Island }
import ../land/landmark { LandmarkId }
import ../people/family { FamilyId }
import ./border { names_a_loss }
import ./clause { Clause, Phrase }
import ./commission { Commission }
import ./drafting
import ./proposal { Proposal }
import ./treaty { Treaty }

// `near` is where to look for a landmark, if a blank may be filled unasked.
pub type Move =
  | rephrase(position: Int, phrase: Phrase, near: Cell)
  | pick(position: Int, blank: Int, id: LandmarkId)
  | add_article(near: Cell)
  | strike_out(position: Int)
  | withdraw
  | adopt(position: Int, clause: Clause, family: FamilyId)

// A new phrase that still has an empty blank. No other module can make one up.
pub type HalfMade { position: Int, proposal: Proposal }

pub data Sitting { commission: Commission, half_made: HalfMade? = none }

pub fn Sitting.half_made_in(self, position: Int) -> Proposal? {
  choice = try @half_made
  if choice.position == position { choice.proposal } else { none }
}

// What's in an article's blanks.
fn Sitting.shown(self, position: Int) -> Proposal {
  @half_made_in(position) else Proposal.of(@commission.wording().clauses[position])
}

// What an article would say in another phrase, or none if that isn't on offer.
pub fn Sitting.rephrased(
  self,
  position: Int,
  phrase: Phrase,
  near: Cell,
  land: Island,
) -> Proposal? {
  if not @commission.can_change(position) { return none }
  in_force = @commission.wording().clauses[position]
  inherited = @commission.inherited(@commission.generation()).clauses[position]
  if phrase.part != in_force.phrase.part { return none }
  drafting.rephrased(@shown(position), in_force, inherited, phrase, near, land)
}

// A move that isn't allowed changes no words.
pub fn Sitting.make(edit self, move: Move, land: Island) {
  spec was = old self
  spec now = was.commission.generation()
  spec inherited = was.commission.inherited(now)
  claim @commission.generation() == now and @commission.island == was.commission.island
  claim every g in 0..now { @commission.wordings[g] == was.commission.wordings[g] }
  claim identical(@commission.names, was.commission.names)

  // A flagged article gains no landmark but one that it inherited, or that has just been picked.
  claim every position in 0..inherited.clauses.size {
    if now > 0 and names_a_loss(inherited.clauses[position], land) {
      every id: LandmarkId {
        if @names(position, id) {
          was.names(position, id)
            or inherited.clauses[position].names.has(id)
            or move.picks(position, id)
        }
      }
    }
  }

  // A pick fills its own blank, and leaves the others as they were, even with a lost name.
  claim if move is :pick(position, blank, id) and was.commission.can_change(position) {
    spec before = was.shown(position)
    if 0 <= blank < before.names.size
        and before.phrase.part == inherited.clauses[position].phrase.part {
      @shown(position) == before.with_name(blank, id)
    }
  }

  // Going back to the inherited phrase, or withdrawing, leaves the amendment unspent.
  claim if move.goes_back(was.commission) {
    @commission.wording() == inherited and @commission.amended(now) is none and @half_made is none
  }

  // An offer that's adopted is the generation's one amendment, whatever was pending or half made.
  claim if move is :adopt(position, clause, family) and move.is_adoptable(was.commission) {
    inherited.with_replaced(position, clause) == @commission.wording()
      and @commission.promised.get(now) == family
      and @half_made is none
  }

  // No other move gives the commissioner's word, and any that changes the words takes it back.
  claim if not move.is_adoptable(was.commission) {
    spec is_unchanged = @commission.wording() == was.commission.wording()
    @commission.promised.get(now)
      == if is_unchanged { was.commission.promised.get(now) } else { none }
  }

  claim every g in 0..now {
    @commission.promised.get(g) == was.commission.promised.get(g)
  }

  // While a blank is empty, the words in force stay as they were.
  claim @half_made is none or @commission == was.commission

  match move {
    :rephrase(position, phrase, near) =>
      @propose(position, @rephrased(position, phrase, near, land) else return)
    :pick(position, blank, id) => {
      if not @commission.can_change(position) { return }
      shown = @shown(position)
      if 0 <= blank < shown.names.size { @propose(position, shown.with_name(blank, id)) }
    }
    :add_article(near) => {
      clause = drafting.new_clause(@commission.wording(), near, land) else return
      @reword(@commission.wording().with_added(clause))
    }
    :strike_out(position) => @reword(@commission.wording().without(position))
    :withdraw => @reword(copy @commission.inherited(@commission.generation()))
    :adopt(position, clause, family) => @adopt(position, clause, family)
  }
}

fn Sitting.adopt(edit self, position: Int, clause: Clause, family: FamilyId) {
  now = @commission.generation()
  wording = @commission.inherited(now).with_replaced(position, clause) else return
  if now == 0 or @commission.is_closed or wording == @commission.inherited(now) { return }
  @reword(wording)
  @commission.give_word(family)
}

// Puts an article's new words in force, unless they have an empty blank.
fn Sitting.propose(edit self, position: Int, proposal: Proposal) {
  if proposal.completed() is some(clause) {
    @reword(@commission.wording().with_replaced(position, clause))
  } else {
    @half_made = HalfMade { position, proposal }
  }
}

fn Sitting.reword(edit self, proposed: Treaty?) {
  wording = proposed else return
  if @commission.reword(wording) { @half_made = none }
}

// Whether an article names a landmark, either in force or in a half-made choice.
pub spec fn Sitting.names(self, position: Int, id: LandmarkId) -> Bool {
  (@commission.wording().clauses.get(position) is some(clause) and clause.names.has(id))
    or (@half_made_in(position) is some(proposal) and proposal.names.has(some(id)))
}

// Adopting an offer picks the landmarks that it names.
pub spec fn Move.picks(self, position: Int, id: LandmarkId) -> Bool {
  match self {
    :pick(article, _, picked) => article == position and picked == id
    :adopt(article, clause, _) => article == position and clause.names.has(id)
    else => false
  }
}

// Whether it adopts new words that fit their article, in a treaty that can be amended.
pub spec fn Move.is_adoptable(self, commission: Commission) -> Bool {
  :adopt(position, clause, _) = self else return false
  was = commission.inherited(commission.generation()).clauses.get(position) else return false
  commission.generation() > 0
    and not commission.is_closed
    and clause.phrase.part == was.phrase.part
    and clause != was
}

spec fn Move.goes_back(self, commission: Commission) -> Bool {
  match self {
    :withdraw => not commission.is_closed
    :rephrase(position, phrase, _) => commission.can_change(position)
      and phrase == commission.inherited(commission.generation()).clauses[position].phrase
    else => false
  }
}

// However long a generation works, a flagged article names only what it inherited or was picked for
// it. Nothing calls this but the tests: it's here for its claim.
pub fn after_moves(handed: Commission, moves: [Move], land: Island) -> Sitting {
  require handed.generation() > 0 and handed.amended(handed.generation()) is none
  spec inherited = handed.inherited(handed.generation()).clauses
  claim every position in 0..inherited.size {
    if names_a_loss(inherited[position], land) {
      every id: LandmarkId {
        if result.names(position, id) {
          inherited[position].names.has(id) or any move in moves { move.picks(position, id) }
        }
      }
    }
  }

  var sitting = Sitting { commission: handed }
  for move in moves { sitting.make(move, land) }
  sitting
}
