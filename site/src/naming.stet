// The names that the commissioner gives to new landmarks. They're laid over the surveyors' only to
// be shown: the eras, which the border and the families' lots are worked out from, never have them.
import unicode
import ./history { Era }
import ./land/eruption
import ./land/landmark { Landmark, LandmarkId }
import ./law/commission { Commission, generations }
import ./law/sitting { Move, Sitting }
import ./terms

pub const most_characters = 24

pub type Refusal =
  | not_new
  | too_long(characters: Int)
  | unprintable
  | taken(name: Text)
  | kept(name: Text)

pub fn Refusal.reason(self) -> Text {
  match self {
    :not_new => "This landmark can’t be named now."
    :too_long(characters) => "A name can have {most_characters} characters at most, and that one has {characters.with_commas()}."
    :unprintable => "That name has characters that can’t be printed."
    :taken(name) => "Another landmark is already called {name}."
    :kept(name) => "The surveyors are keeping the name {name} for another landmark."
  }
}

// An era's landmarks, as the page calls them.
pub fn landmarks(surveyed: [Landmark], commission: Commission) -> List<Landmark> {
  claim result.size == surveyed.size
  claim every id, mark in surveyed {
    result[id] == Landmark { ..mark, name: commission.names.get(id)?.text else mark.name }
  }

  List.filled_by(surveyed.size, id => {
    Landmark { ..surveyed[id], name: commission.names.get(id)?.text else surveyed[id].name }
  })
}

// The landmarks that the present generation's eruption brought, until the commission closes.
pub fn nameable(commission: Commission, eras: [Frozen<Era>]) -> List<LandmarkId> {
  require commission.wordings.size <= eras.size
  claim every id: LandmarkId {
    result.has(id) == (commission.can_name(id) and is_new(id, commission.generation(), eras))
  }

  now = commission.generation()
  List
    .filled_by(eras[now].land.landmarks.size, id => id)
    .filter(id => id >= first_new(now, eras) and commission.can_name(id))
}

spec fn is_new(id: LandmarkId, generation: Int, eras: [Frozen<Era>]) -> Bool {
  generation > 0
    and eras[generation - 1].land.landmarks.size <= id < eras[generation].land.landmarks.size
}

// The names of the landmarks before this one stand for good.
fn first_new(generation: Int, eras: [Frozen<Era>]) -> LandmarkId {
  eras[max(generation - 1, 0)].land.landmarks.size
}

// Names a landmark as it was typed, or gives back the surveyors' name if nothing was.
pub fn give(edit commission: Commission, id: LandmarkId, typed: Str, eras: [Frozen<Era>]) {
  require commission.wordings.size <= eras.size
  spec was = old commission
  spec wanted = unicode.trim(typed)
  claim succeeds
    == (was.can_name(id)
      and is_new(id, was.generation(), eras)
      and (wanted.is_empty() or (is_well_spelled(wanted) and is_free(wanted, id, was, eras))))
  claim if fails { identical(commission, was) }
  claim if succeeds {
    commission.names.get(id)?.text == if wanted.is_empty() { none } else { some(wanted) }
  }

  claim every other: LandmarkId {
    other == id or commission.names.get(other) == was.names.get(other)
  }

  // Naming changes no words, spends no amendment and takes back nobody's word.
  claim commission.island == was.island
    and identical(commission.wordings, was.wordings)
    and identical(commission.promised, was.promised)
    and commission.is_closed == was.is_closed

  claim if are_apart(was, eras) { are_apart(commission, eras) }

  name = unicode.trim(typed)
  if not nameable(commission, eras).has(id) { fail Refusal.not_new }
  if not name.is_empty() {
    check_spelling(name)
    check_free(name, id, commission, eras)
  }

  commission.set_name(id, name)
}

// A letter with its accents is one character, however it was typed.
fn check_spelling(name: Str) {
  claim succeeds == is_well_spelled(name)

  characters = unicode.grapheme_count(name)
  if characters > most_characters { fail Refusal.too_long(characters) }
  if name.chars.list().any(is_disruptive) or gist(name).is_empty() { fail Refusal.unprintable }
}

spec fn is_well_spelled(name: Str) -> Bool {
  unicode.grapheme_count(name) <= 24
    and not name.chars.list().any(is_disruptive)
    and not gist(name).is_empty()
}

// These would break a line, or turn round the rest of the sentence that a name is in.
fn is_disruptive(c: Char) -> Bool {
  unicode.category(c) == :control or c is '\u{2028}'..='\u{202e}' | '\u{2066}'..='\u{2069}'
}

// The last era has every landmark that the island ever will. The surveyors' name for one that's
// new, or still to come, has to stay free, since that's what it's called if it's left alone.
fn check_free(name: Str, id: LandmarkId, commission: Commission, eras: [Frozen<Era>]) {
  require commission.wordings.size <= eras.size
  claim succeeds == is_free(name, id, commission, eras)

  now = commission.generation()
  surveyed = eras[eras.size - 1].land.landmarks
  for other, mark in landmarks(surveyed, commission) {
    if other == id { continue }
    if passes_for(name, mark) and other < eras[now].land.landmarks.size {
      fail Refusal.taken(mark.name)
    }

    if passes_for(name, surveyed[other]) and other >= first_new(now, eras) {
      fail Refusal.kept(surveyed[other].name)
    }
  }
}

spec fn is_free(name: Str, id: LandmarkId, commission: Commission, eras: [Frozen<Era>]) -> Bool {
  now = commission.generation()
  surveyed = eras[eras.size - 1].land.landmarks
  every other, mark in landmarks(surveyed, commission) {
    other == id
      or ((other >= eras[now].land.landmarks.size or not passes_for(name, mark))
        and (other < first_new(now, eras) or not passes_for(name, surveyed[other])))
  }
}

// No two landmarks are called the same, nor would be if the surveyors' names were given back to
// those that are new.
spec fn are_apart(commission: Commission, eras: [Frozen<Era>]) -> Bool {
  now = commission.generation()
  surveyed = eras[eras.size - 1].land.landmarks
  (every id, _ in commission.names { id < eras[now].land.landmarks.size })
    and eras[now].land.landmarks.size <= surveyed.size
    and every id in 0..surveyed.size {
      every other in 0..surveyed.size {
        id == other
          or (called(id, commission, surveyed) != called(other, commission, surveyed)
            and (other < first_new(now, eras)
              or called(id, commission, surveyed) != surveyed[other].name))
      }
    }
}

spec fn called(id: LandmarkId, commission: Commission, surveyed: [Landmark]) -> Str {
  commission.names.get(id)?.text else surveyed[id].name
}

fn passes_for(name: Str, mark: Landmark) -> Bool {
  claim if name == mark.name { result }

  gist(name) == gist(mark.name) or gist(name) == gist(mark.point_name())
}

// What's left of a name without the differences that a reader could miss, or that the map hides.
fn gist(name: Str) -> Text {
  var seen = ""
  for c in unicode.nfkc(name).chars {
    if not unicode.is_default_ignorable(c) {
      seen.push_char(if c == '’' { '\'' } else { c })
    }
  }

  key = unicode.name_key(unicode.words(seen).join(" "))
  landmark.without_the(key.strip_suffix(" (lost)") else key)
}

// All that the page can do to a game.
pub type Deed = name(id: LandmarkId, typed: Text) | move(Move) | pass

// Nothing calls this but the tests: it's here for its claims, which cover a whole game.
pub fn after_deeds(start: Commission, deeds: [Deed]) -> Commission {
  spec years = history.unfold(start.island)

  // In no year do two landmarks share a name, lost ones included.
  claim if start.names.is_empty() {
    every g in 0..generations {
      landmarks(years[g].land.landmarks, result).all_distinct(mark => mark.name)
    }
  }

  // Once time has passed, a landmark keeps its name, whether that's mine or the surveyors'.
  claim every id in 0..first_new(start.generation(), years) {
    result.names.get(id) == start.names.get(id)
  }

  claim if start.is_closed { result.names == start.names }

  eras = history.unfold(start.island)
  var sitting = Sitting { commission: start }
  for deed in deeds {
    invariant sitting.commission.generation() >= start.generation()
    invariant if start.names.is_empty() { are_apart(sitting.commission, eras) }
    invariant every id in 0..first_new(start.generation(), eras) {
      sitting.commission.names.get(id) == start.names.get(id)
    }

    invariant if start.is_closed {
      sitting.commission.is_closed and sitting.commission.names == start.names
    }

    match deed {
      :name(id, typed) => give(edit sitting.commission, id, typed, eras) catch _ { continue }
      :move(move) => sitting.make(move, eras[sitting.commission.generation()].land)
      :pass => _ = terms.hand_on(edit sitting.commission, eras)
    }
  }

  // Each year's landmarks are the first of the last year's, which are all apart.
  prove every g in 0..generations {
    if start.names.is_empty() {
      landmarks(eras[g].land.landmarks, sitting.commission).all_distinct(mark => mark.name)
    }
  } by {
    if start.names.is_empty() { apart_in_a_year(sitting.commission, eras, g) }
  }

  sitting.commission
}

proof fn apart_in_a_year(commission: Commission, eras: [Frozen<Era>], g: Int) {
  require 0 <= g < eras.size, commission.wordings.size <= eras.size, are_apart(commission, eras)
  require g == eras.size - 1 or eruption.is_same_island(eras[g].land, eras[eras.size - 1].land)
  claim landmarks(eras[g].land.landmarks, commission).all_distinct(mark => mark.name)
}
