// The names that the commissioner gives to new landmarks. They're laid over the surveyors' only to
// be shown: the eras, which the border and the families' lots are worked out from, never have them.
import unicode
import ./history { Era }
import ./land/eruption
import ./land/landmark { Landmark, LandmarkId }
import ./law/commission { Commission, generations }
import ./law/sitting { Move, Sitting }
import ./law/territory { Republic }
import ./terms

pub const most_characters = 24
const most_marks = 5

pub type Refusal =
  | not_new
  | too_long(characters: Int)
  | unprintable
  | no_letter
  | too_many_marks
  | taken(name: Text)
  | kept(name: Text)
  | mistakable(place: Text)
  | marked_lost

pub fn Refusal.reason(self) -> Text {
  match self {
    :not_new => "This landmark can’t be named now."
    :too_long(characters) => "A name can have {most_characters} characters at most, and that one has {characters.with_commas()}."
    :unprintable => "That name has characters that can’t be printed."
    :no_letter => "A name needs at least one letter or digit that shows, besides a leading “the”."
    :too_many_marks =>
      "A name can have no more than {most_marks} accents or other combining marks in a row."
    :taken(name) => "Another landmark is already called {name}."
    :kept(name) => "The surveyors are keeping the name {name} for another landmark."
    :mistakable(place) => "That name could be mistaken for {place}."
    :marked_lost =>
      "A name can’t end in “(lost)”, which is how the map marks a landmark that’s gone."
  }
}

// An era's landmarks, as the page calls them.
pub fn landmarks(surveyed: [Landmark], commission: Commission) -> List<Landmark> {
  claim result.size == surveyed.size
  claim every id, mark in surveyed {
    result[id] == Landmark { ..mark, name: commission.names.get(id)?.text else mark.name }
  }

  List.filled_by(surveyed.size, id => {
    Landmark { ..surveyed[id], name: commission.names.get(id)?.text else surveyed[id].name }
  })
}

// The landmarks that the present generation's eruption brought, until the commission closes.
pub fn nameable(commission: Commission, eras: [Frozen<Era>]) -> List<LandmarkId> {
  require commission.wordings.size <= eras.size
  claim every id: LandmarkId {
    result.has(id) == (commission.can_name(id) and is_new(id, commission.generation(), eras))
  }

  now = commission.generation()
  List
    .filled_by(eras[now].land.landmarks.size, id => id)
    .filter(id => id >= first_new(now, eras) and commission.can_name(id))
}

spec fn is_new(id: LandmarkId, generation: Int, eras: [Frozen<Era>]) -> Bool {
  generation > 0
    and eras[generation - 1].land.landmarks.size <= id < eras[generation].land.landmarks.size
}

// The names of the landmarks before this one stand for good.
fn first_new(generation: Int, eras: [Frozen<Era>]) -> LandmarkId {
  eras[max(generation - 1, 0)].land.landmarks.size
}

// Names a landmark as it was typed, or gives back the surveyors' name if nothing was.
pub fn give(edit commission: Commission, id: LandmarkId, typed: Str, eras: [Frozen<Era>]) {
  require commission.wordings.size <= eras.size
  spec was = old commission
  spec wanted = unicode.trim(typed)
  claim succeeds
    == (was.can_name(id)
      and is_new(id, was.generation(), eras)
      and (wanted.is_empty() or (is_well_spelled(wanted) and is_free(wanted, id, was, eras))))
  claim if fails { identical(commission, was) }
  claim if succeeds {
    commission.names.get(id)?.text == if wanted.is_empty() { none } else { some(wanted) }
  }

  claim every other: LandmarkId {
    other == id or commission.names.get(other) == was.names.get(other)
  }

  // Naming changes no words, spends no amendment and takes back nobody's word.
  claim commission.island == was.island
    and identical(commission.wordings, was.wordings)
    and identical(commission.promised, was.promised)
    and commission.is_closed == was.is_closed

  claim if are_apart(was, eras) { are_apart(commission, eras) }

  name = unicode.trim(typed)
  if not nameable(commission, eras).has(id) { fail Refusal.not_new }
  if not name.is_empty() {
    check_spelling(name)
    check_free(name, id, commission, eras)
  }

  commission.set_name(id, name)
}

// A letter with its accents is one character, however it was typed.
fn check_spelling(name: Str) {
  claim succeeds == is_well_spelled(name)

  characters = unicode.grapheme_count(name)
  if characters > most_characters { fail Refusal.too_long(characters) }
  if name.chars.list().any(is_disruptive) or as_seen(name).is_empty() { fail Refusal.unprintable }
  if not shows_a_letter(name) { fail Refusal.no_letter }
  if most_marks_in_a_row(name) > most_marks { fail Refusal.too_many_marks }
}

spec fn is_well_spelled(name: Str) -> Bool {
  unicode.grapheme_count(name) <= 24
    and not name.chars.list().any(is_disruptive)
    and not as_seen(name).is_empty()
    and shows_a_letter(name)
    and most_marks_in_a_row(name) <= 5
}

// A digit counts too, but a leading "the" doesn't, since the map drops it.
fn shows_a_letter(name: Str) -> Bool {
  unicode.nfkd(landmark.without_the(name)).chars.list().any(c => {
    if is_invisible(c) or is_blank(c) or is_punctuation(c) { return false }
    unicode.is_letter(c) or unicode.category(c).label.starts_with("N")
  })
}

// A letter's own accents count, and marks still pile up across something that's invisible.
fn most_marks_in_a_row(name: Str) -> Int {
  var most = 0, run = 0
  for c in unicode.nfkd(name).chars {
    if unicode.mark_category(c) is not none { run += 1 } else if not is_invisible(c) { run = 0 }

    most = max(most, run)
  }

  most
}

// These would break a line, or turn round the rest of the sentence that a name is in.
fn is_disruptive(c: Char) -> Bool {
  unicode.category(c) == :control or c is '\u{2028}'..='\u{202e}' | '\u{2066}'..='\u{2069}'
}

// The last era has every landmark that the island ever will. The surveyors' name for one that's
// new, or still to come, has to stay free, since that's what it's called if it's left alone.
fn check_free(name: Str, id: LandmarkId, commission: Commission, eras: [Frozen<Era>]) {
  require commission.wordings.size <= eras.size
  claim succeeds == is_free(name, id, commission, eras)

  now = commission.generation()
  surveyed = eras[eras.size - 1].land.landmarks
  for other, mark in landmarks(surveyed, commission) {
    if other == id { continue }
    if passes_for(name, mark) and other < eras[now].land.landmarks.size {
      fail Refusal.taken(mark.name)
    }

    if passes_for(name, surveyed[other]) and other >= first_new(now, eras) {
      fail Refusal.kept(surveyed[other].name)
    }
  }

  for place in other_places(surveyed) {
    if are_alike(name, place) { fail Refusal.mistakable(place) }
  }

  if ends_in_lost(name) { fail Refusal.marked_lost }
}

spec fn is_free(name: Str, id: LandmarkId, commission: Commission, eras: [Frozen<Era>]) -> Bool {
  now = commission.generation()
  surveyed = eras[eras.size - 1].land.landmarks
  not ends_in_lost(name)
    and (every place in other_places(surveyed) { not are_alike(name, place) })
    and every other, mark in landmarks(surveyed, commission) {
      other == id
        or ((other >= eras[now].land.landmarks.size or not passes_for(name, mark))
          and (other < first_new(now, eras) or not passes_for(name, surveyed[other])))
    }
}

// What the map and the articles name, besides landmarks.
fn other_places(surveyed: [Landmark]) -> List<Text> {
  Republic.all.map(one => "{one.title}")
    + Republic.all.map(one => "{one.port}")
    + surveyed.filter(mark => mark.kind == :stream).map(mark => "the mouth of {mark.name}")
}

// No two landmarks are called the same, nor would be if the surveyors' names were given back to
// those that are new.
spec fn are_apart(commission: Commission, eras: [Frozen<Era>]) -> Bool {
  now = commission.generation()
  surveyed = eras[eras.size - 1].land.landmarks
  (every id, _ in commission.names { id < eras[now].land.landmarks.size })
    and eras[now].land.landmarks.size <= surveyed.size
    and every id in 0..surveyed.size {
      every other in 0..surveyed.size {
        id == other
          or (called(id, commission, surveyed) != called(other, commission, surveyed)
            and (other < first_new(now, eras)
              or called(id, commission, surveyed) != surveyed[other].name))
      }
    }
}

spec fn called(id: LandmarkId, commission: Commission, surveyed: [Landmark]) -> Str {
  commission.names.get(id)?.text else surveyed[id].name
}

fn passes_for(name: Str, mark: Landmark) -> Bool {
  claim if name == mark.name { result }

  name == mark.name or are_alike(name, mark.name) or are_alike(name, mark.point_name())
}

fn are_alike(name: Str, other: Str) -> Bool {
  theirs = gists(other)
  gists(name).any(gist => theirs.has(gist))
}

// A name without its spaces and punctuation, both with and without the words that the map may drop
// or add. So "theAnvil" and "Anvil" each meet "the Anvil", but "Theresa" doesn't meet "Resa".
fn gists(name: Str) -> List<Text> {
  seen = as_seen(name)
  (whole, short) = (words_of(seen), words_of(seen.strip_suffix(" (lost)") else seen))
  [
    whole.replace(" ", ""),
    landmark.without_the(whole).replace(" ", ""),
    landmark.without_the(short).replace(" ", ""),
  ]
}

fn ends_in_lost(name: Str) -> Bool {
  squeezed = as_seen(name).replace(" ", "")
  parts = squeezed.split_text("(lost)").list()
  parts.size > 1 and words_of(parts[parts.size - 1]).is_empty()
}

// A name in small letters, with single spaces and nothing that's invisible.
fn as_seen(name: Str) -> Text {
  var seen = ""
  for c in unicode.nfkc(name).chars {
    if not is_invisible(c) { seen.push_char(c) }
  }

  unicode.name_key(unicode.words(seen).join(" "))
}

// The same with one space for each run of punctuation, and none at its ends. An accent goes with
// what it's on, and `as_seen` has made one that stands alone, such as ´, into an accent on a space.
fn words_of(seen: Str) -> Text {
  var spaced = "", is_in_word = false
  for c in seen.chars {
    if unicode.mark_category(c) is none { is_in_word = not (is_blank(c) or is_punctuation(c)) }
    spaced.push_char(if is_in_word { c } else { ' ' })
  }

  unicode.words(spaced).join(" ")
}

fn is_invisible(c: Char) -> Bool {
  unicode.is_default_ignorable(c) or unicode.category(c) == :format
}

// Braille, hieroglyphs and music each have blanks that Unicode doesn't count as spaces.
fn is_blank(c: Char) -> Bool {
  unicode.category(c) == :space_separator
    or c is '\u{2800}' | '\u{13441}' | '\u{13442}' | '\u{1d159}'
}

// Unicode counts these apostrophes as letters or symbols.
const apostrophes = "`\u{2b9}\u{2ba}\u{2bb}\u{2bc}\u{2bd}\u{2be}\u{2bf}\u{2c8}\u{2ca}\u{2cb}\u{2ee}\u{2f4}\u{559}\u{7f4}\u{7f5}\u{275b}\u{275c}\u{a78c}"

fn is_punctuation(c: Char) -> Bool {
  unicode.category(c).label.starts_with("P") or apostrophes.chars.has(c)
}

// All that the page can do to a game.
pub type Deed = name(id: LandmarkId, typed: Text) | move(Move) | pass

// Nothing calls this but the tests: it's here for its claims, which cover a whole game.
pub fn after_deeds(start: Commission, deeds: [Deed]) -> Commission {
  spec years = history.unfold(start.island)

  // In no year do two landmarks share a name, lost ones included.
  claim if start.names.is_empty() {
    every g in 0..generations {
      landmarks(years[g].land.landmarks, result).all_distinct(mark => mark.name)
    }
  }

  // Once time has passed, a landmark keeps its name, whether that's mine or the surveyors'.
  claim every id in 0..first_new(start.generation(), years) {
    result.names.get(id) == start.names.get(id)
  }

  claim if start.is_closed { result.names == start.names }

  eras = history.unfold(start.island)
  var sitting = Sitting { commission: start }
  for deed in deeds {
    invariant sitting.commission.generation() >= start.generation()
    invariant if start.names.is_empty() { are_apart(sitting.commission, eras) }
    invariant every id in 0..first_new(start.generation(), eras) {
      sitting.commission.names.get(id) == start.names.get(id)
    }

    invariant if start.is_closed {
      sitting.commission.is_closed and sitting.commission.names == start.names
    }

    match deed {
      :name(id, typed) => give(edit sitting.commission, id, typed, eras) catch _ { continue }
      :move(move) => sitting.make(move, eras[sitting.commission.generation()].land)
      :pass => _ = terms.hand_on(edit sitting.commission, eras)
    }
  }

  // Each year's landmarks are the first of the last year's, which are all apart.
  prove every g in 0..generations {
    if start.names.is_empty() {
      landmarks(eras[g].land.landmarks, sitting.commission).all_distinct(mark => mark.name)
    }
  } by {
    if start.names.is_empty() { apart_in_a_year(sitting.commission, eras, g) }
  }

  sitting.commission
}

proof fn apart_in_a_year(commission: Commission, eras: [Frozen<Era>], g: Int) {
  require 0 <= g < eras.size, commission.wordings.size <= eras.size, are_apart(commission, eras)
  require g == eras.size - 1 or eruption.is_same_island(eras[g].land, eras[eras.size - 1].land)
  claim landmarks(eras[g].land.landmarks, commission).all_distinct(mark => mark.name)
}
