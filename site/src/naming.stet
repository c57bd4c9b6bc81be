// The names that the commissioner gives to new landmarks. They're laid over the surveyors' only to
// be shown: the eras, which the border and the families' lots are worked out from, never have them.
import unicode
import ./history { Era }
import ./land/landmark { Landmark, LandmarkId }
import ./law/commission { Commission }

pub const most_characters = 24

pub type Refusal =
  | not_new
  | too_long(characters: Int)
  | unprintable
  | taken(name: Text)
  | kept(name: Text)

pub fn Refusal.reason(self) -> Text {
  match self {
    :not_new => "This landmark can’t be named now."
    :too_long(characters) => "A name can have {most_characters} characters at most, and that one has {characters.with_commas()}."
    :unprintable => "That name has characters that can’t be printed."
    :taken(name) => "Another landmark is already called {name}."
    :kept(name) => "The surveyors are keeping the name {name} for another landmark."
  }
}

// An era's landmarks, as the page calls them.
pub fn landmarks(surveyed: [Landmark], commission: Commission) -> List<Landmark> {
  claim result.size == surveyed.size
  claim every id, mark in surveyed {
    result[id] == Landmark { ..mark, name: commission.names.get(id)?.text else mark.name }
  }

  List.filled_by(surveyed.size, id => {
    Landmark { ..surveyed[id], name: commission.names.get(id)?.text else surveyed[id].name }
  })
}

// The landmarks that the present generation's eruption brought, until the commission closes.
pub fn nameable(commission: Commission, eras: [Frozen<Era>]) -> List<LandmarkId> {
  require commission.wordings.size <= eras.size
  claim every id: LandmarkId {
    result.has(id) == (commission.can_name(id) and is_new(id, commission.generation(), eras))
  }

  now = commission.generation()
  List
    .filled_by(eras[now].land.landmarks.size, id => id)
    .filter(id => id >= first_new(now, eras) and commission.can_name(id))
}

spec fn is_new(id: LandmarkId, generation: Int, eras: [Frozen<Era>]) -> Bool {
  generation > 0
    and eras[generation - 1].land.landmarks.size <= id < eras[generation].land.landmarks.size
}

// The names of the landmarks before this one stand for good.
fn first_new(generation: Int, eras: [Frozen<Era>]) -> LandmarkId {
  eras[max(generation - 1, 0)].land.landmarks.size
}

// Names a landmark as it was typed, or gives back the surveyors' name if nothing was.
pub fn give(edit commission: Commission, id: LandmarkId, typed: Str, eras: [Frozen<Era>]) {
  require commission.wordings.size <= eras.size

  name = unicode.trim(typed)
  if not nameable(commission, eras).has(id) { fail Refusal.not_new }
  if not name.is_empty() {
    check_spelling(name)
    check_free(name, id, commission, eras)
  }

  commission.set_name(id, name)
}

// A letter with its accents is one character, however it was typed.
fn check_spelling(name: Str) {
  characters = unicode.grapheme_count(name)
  if characters > most_characters { fail Refusal.too_long(characters) }
  if name.chars.list().any(is_disruptive) or gist(name).is_empty() { fail Refusal.unprintable }
}

// These would break a line, or turn round the rest of the sentence that a name is in.
fn is_disruptive(c: Char) -> Bool {
  unicode.category(c) == :control or c is '\u{2028}'..='\u{202e}' | '\u{2066}'..='\u{2069}'
}

// The last era has every landmark that the island ever will. The surveyors' name for one that's
// new, or still to come, has to stay free, since that's what it's called if it's left alone.
fn check_free(name: Str, id: LandmarkId, commission: Commission, eras: [Frozen<Era>]) {
  now = commission.generation()
  surveyed = eras[eras.size - 1].land.landmarks
  for other, mark in landmarks(surveyed, commission) {
    if other == id { continue }
    if passes_for(name, mark) and other < eras[now].land.landmarks.size {
      fail Refusal.taken(mark.name)
    }

    if passes_for(name, surveyed[other]) and other >= first_new(now, eras) {
      fail Refusal.kept(surveyed[other].name)
    }
  }
}

fn passes_for(name: Str, mark: Landmark) -> Bool {
  gist(name) == gist(mark.name) or gist(name) == gist(mark.point_name())
}

// What's left of a name without the differences that a reader could miss, or that the map hides.
fn gist(name: Str) -> Text {
  var seen = ""
  for c in unicode.nfkc(name).chars {
    if not unicode.is_default_ignorable(c) {
      seen.push_char(if c == '’' { '\'' } else { c })
    }
  }

  key = unicode.name_key(unicode.words(seen).join(" "))
  landmark.without_the(key.strip_suffix(" (lost)") else key)
}
