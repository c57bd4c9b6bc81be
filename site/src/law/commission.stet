// All that the commissioner has decided, which is all that the page saves.
import json { Json }
import ../land/landmark { LandmarkId }
import ../land/raise
import ../people/family { FamilyId }
import ./clause { Clause }
import ./treaty { Treaty }

pub const generations = 8

pub type IslandNumber = Int where 1 <= it <= 9999, "Choose a number from 1 to 9999."

// There's a wording for each generation so far. The first is the treaty as it's drafted and signed.
// `promised` has the family that a generation gave its word to, so none can give it twice.
// `names` has those that the commissioner gave to landmarks, in place of the surveyors'.
pub type Commission {
  pub readonly island: IslandNumber,
  pub readonly wordings: List<Treaty>,
  pub readonly is_closed: Bool = false,
  pub readonly promised: Map<Int, FamilyId> = Map(),
  pub readonly names: Map<LandmarkId, GivenName> = Map(),
}
  claim 1 <= @wordings.size <= generations
  claim if @is_closed { @wordings.size == generations }

  // No generation changes more than one clause.
  claim every g in 1..@wordings.size {
    differ_by_one_clause_at_most(@wordings[g - 1], @wordings[g])
  }

  // A generation gives its word only with an amendment.
  claim every g, _ in @promised { 0 < g < @wordings.size and @wordings[g] != @wordings[g - 1] }

  // Nothing is named before the first eruption.
  claim every _, name in @names { 0 < name.generation < @wordings.size }

  // Nothing rewrites the past, or a commission that has closed.
  claim every method { keeps_the_past(old self, self) }

pub Commission is Json

// A landmark's name, and the generation that gave it.
pub data GivenName { text: Text, generation: Int }
pub GivenName is Json

// A family that has the commissioner's word, and the first generation that gave it.
pub data Promise { key family: FamilyId, generation: Int }

spec fn keeps_the_past(was: Commission, now: Commission) -> Bool {
  now.island == was.island
    and now.wordings.size >= was.wordings.size
    and (every g in 0..was.wordings.size - 1 { now.wordings[g] == was.wordings[g] })
    and (every g in 0..was.wordings.size - 1 { now.promised.get(g) == was.promised.get(g) })
    and (every id: LandmarkId {
      now.name_before(was.generation(), id) == was.name_before(was.generation(), id)
    })
    and (not was.is_closed or now == was)
}

fn differ_by_one_clause_at_most(a: Treaty, b: Treaty) -> Bool {
  claim result
    == (a.clauses.size == b.clauses.size and any amended in 0..a.clauses.size {
      every i in 0..a.clauses.size { i == amended or a.clauses[i] == b.clauses[i] }
    })

  if a.clauses.size != b.clauses.size { return false }
  first = first_change(a, b) else 0
  a.clauses[first + 1..] == b.clauses[first + 1..]
}

fn first_change(a: Treaty, b: Treaty) -> Int? {
  for i, clause in a.clauses {
    if b.clauses.get(i) != clause { return i }
  }

  none
}

pub fn Commission.new(island: IslandNumber) -> Commission {
  claim result.island == island and result.wordings.size == 1 and result.promised.is_empty()
  claim result.names.is_empty()

  Commission { island, wordings: [first_draft()] }
}

fn first_draft() -> Treaty {
  Treaty.of([
    Clause { phrase: :from_between_capes, names: [raise.north_west_cape, raise.north_east_cape] },
    Clause { phrase: :straight, names: [raise.summit] },
    Clause { phrase: :downstream, names: [raise.south_stream] },
  ]) else panic("the first draft is malformed")
}

// The present generation, counting from 0.
pub fn Commission.generation(self) -> Int { @wordings.size - 1 }

pub fn Commission.wording(self) -> read Treaty {
  claim result == @wordings[@wordings.size - 1]

  @wordings[@generation()]
}

// The wording that a generation was handed, before any amendment of its own.
pub fn Commission.inherited(self, generation: Int) -> read Treaty {
  require 0 <= generation < @wordings.size
  claim result == @wordings[if generation == 0 { 0 } else { generation - 1 }]

  @wordings[max(generation - 1, 0)]
}

// The position of the clause that a generation amended.
pub fn Commission.amended(self, generation: Int) -> Int? {
  require 0 <= generation < @wordings.size
  spec was = @inherited(generation).clauses
  spec now = @wordings[generation].clauses

  // The amendment is unspent just when the words are those that were inherited.
  claim (result is none) == (now == was)

  // Otherwise it names the clause that changed, and no other has.
  claim if result is some(position) {
    0 <= position < now.size and every i in 0..now.size { (now[i] != was[i]) == (i == position) }
  }

  first_change(@inherited(generation), @wordings[generation])
}

// Whether the present generation may change the clause at a position.
pub fn Commission.can_change(self, position: Int) -> Bool {
  spec now = @wording().clauses
  spec was = @inherited(@generation()).clauses

  // Only an amendment to another clause locks it.
  claim result
    == (not @is_closed
      and 0 <= position < now.size
      and every i in 0..now.size { i == position or now[i] == was[i] })

  if @is_closed or not 0 <= position < @wording().clauses.size { return false }
  (@amended(@generation()) else position) == position
}

// Changes the present generation's wording, and returns false if that isn't allowed.
pub fn Commission.reword(edit self, wording: Treaty) -> Bool {
  spec present = old @generation()
  claim result
    == (not @is_closed
      and (present == 0 or differ_by_one_clause_at_most(old @wordings[present - 1], wording)))
  claim if result { @wording() == wording } else { identical(self, old self) }
  claim @island == old @island and @is_closed == old @is_closed and identical(@names, old @names)

  // The past can't be rewritten.
  claim @generation() == present and every g in 0..present { @wordings[g] == old @wordings[g] }

  // A change to the words takes back this generation's word, and no rewording gives one.
  claim @promised.get(present)
    == if @wording() == old @wording() { old @promised.get(present) } else { none }

  now = @generation()
  if @is_closed { return false }
  if now > 0 and not differ_by_one_clause_at_most(@wordings[now - 1], wording) { return false }
  if wording != @wordings[now] { _ = @promised.swap_remove(now) }
  @wordings[now] = wording
  true
}

// Gives a family the present generation's word, in place of any other that had it.
pub fn Commission.give_word(edit self, family: FamilyId) {
  require not @is_closed and @amended(@generation()) is not none
  claim @promised.get(@generation()) == family
  claim identical(self, Commission { ..old self, promised: @promised })

  @promised[@generation()] = family
}

// The families that had been given the commissioner's word before a generation, earliest first.
pub fn Commission.promises_before(self, generation: Int) -> List<Promise> {
  // Each is there once, from the first time that it was given.
  claim every promise in result {
    0 <= promise.generation < generation
      and @promised.get(promise.generation) == promise.family
      and every g in 0..promise.generation { @promised.get(g) != promise.family }
  }

  claim result.all_distinct(promise => promise.family)
  claim every g in 0..generation {
    if @promised.get(g) is some(family) {
      any promise in result { promise.family == family }
    }
  }

  var promises = List<Promise>()
  for g in 0..generation {
    family = @promised.get(g) else continue
    if promises.all(one => one.family != family) {
      promises.push(Promise { family, generation: g })
    }
  }

  promises
}

// The name that a landmark had been given before a generation.
pub fn Commission.name_before(self, generation: Int, id: LandmarkId) -> Text? {
  name = try @names.get(id)
  if name.generation < generation { name.text } else { none }
}

// An earlier generation's name stands for good.
pub fn Commission.can_name(self, id: LandmarkId) -> Bool {
  not @is_closed and @generation() > 0 and @name_before(@generation(), id) is none
}

// Gives a landmark a name, or with an empty one, takes back the one that it was given.
pub fn Commission.set_name(edit self, id: LandmarkId, text: Str) {
  proved require @can_name(id)
  claim @names.get(id)?.text == if text.is_empty() { none } else { some(text) }
  claim every other: LandmarkId { other == id or @names.get(other) == old @names.get(other) }
  claim identical(@unnamed(), old @unnamed())

  if text.is_empty() {
    _ = @names.swap_remove(id)
  } else {
    @names[id] = GivenName { text, generation: @generation() }
  }
}

// The same game, had nothing been named.
pub fn Commission.unnamed(self) -> Commission { Commission { ..self, names: Map() } }

// Hands the treaty on to the next generation, or closes the commission after the last.
pub fn Commission.advance(edit self) {
  claim @comes_next_after(old self)

  if @wordings.size == generations { @is_closed = true } else { @wordings.push(copy @wording()) }
}

// There's one more generation, which has its amendment still to spend, unless that was the last.
pub spec fn Commission.comes_next_after(self, was: Commission) -> Bool {
  was_last = was.wordings.size == generations
  @wordings.size == was.wordings.size + (if was_last { 0 } else { 1 })
    and @is_closed == was_last
    and @island == was.island
    and @wording() == was.wording()
    and identical(@promised, was.promised)
    and identical(@names, was.names)
    and (every g in 0..was.wordings.size { @wordings[g] == was.wordings[g] })
    and (was_last or @amended(@generation()) is none)
}
