// Which landmarks the commissioner may name, and which names are free for them. The names are laid
// over the surveyors' only to be shown: the eras, which the border and the families' lots are
// worked out from, never have them.
import unicode
import ./history { Era }
import ./land/landmark { Landmark, LandmarkId }
import ./law/commission { Commission }
import ./law/territory { Republic }
import ./spelling { Flaw, are_alike, is_well_spelled, looks_lost }

pub type Refusal =
  | not_new
  | misspelled(Flaw)
  | taken(name: Text)
  | kept(name: Text)
  | mistakable(place: Text)
  | looks_lost

pub fn Refusal.reason(self) -> Text {
  match self {
    :not_new => "This landmark can’t be named now."
    :misspelled(flaw) => flaw.reason()
    :taken(name) => "Another landmark is already called {name}."
    :kept(name) => "The surveyors are keeping the name {name} for another landmark."
    :mistakable(place) => "That name could be mistaken for {place}."
    :looks_lost => "A name can’t end in “{landmark.lost_tag}”, which is how the map marks a landmark that’s gone."
  }
}

// An era's landmarks, as the page calls them.
pub fn landmarks(surveyed: [Landmark], commission: Commission) -> List<Landmark> {
  claim result.size == surveyed.size
  claim every id, mark in surveyed {
    result[id] == Landmark { ..mark, name: commission.names.get(id)?.text else mark.name }
  }

  List.filled_by(surveyed.size, id => {
    Landmark { ..surveyed[id], name: commission.names.get(id)?.text else surveyed[id].name }
  })
}

// The landmarks that the present generation's eruption brought, until the commission closes.
pub fn nameable(commission: Commission, eras: [Frozen<Era>]) -> List<LandmarkId> {
  require commission.wordings.size <= eras.size
  claim every id: LandmarkId {
    result.has(id) == (commission.can_name(id) and is_new(id, commission.generation(), eras))
  }

  now = commission.generation()
  List
    .filled_by(eras[now].land.landmarks.size, id => id)
    .filter(id => id >= first_new(now, eras) and commission.can_name(id))
}

spec fn is_new(id: LandmarkId, generation: Int, eras: [Frozen<Era>]) -> Bool {
  generation > 0
    and eras[generation - 1].land.landmarks.size <= id < eras[generation].land.landmarks.size
}

// The names of the landmarks before this one stand for good.
pub fn first_new(generation: Int, eras: [Frozen<Era>]) -> LandmarkId {
  eras[max(generation - 1, 0)].land.landmarks.size
}

// Names a landmark as it was typed, or gives back the surveyors' name if nothing was.
pub fn give(edit commission: Commission, id: LandmarkId, typed: Str, eras: [Frozen<Era>]) {
  require commission.wordings.size <= eras.size
  spec was = old commission
  spec wanted = unicode.trim(typed)
  claim succeeds
    == (was.can_name(id)
      and is_new(id, was.generation(), eras)
      and (wanted.is_empty() or (is_well_spelled(wanted) and is_free(wanted, id, was, eras))))
  claim if fails { identical(commission, was) }
  claim if succeeds {
    commission.names.get(id)?.text == if wanted.is_empty() { none } else { some(wanted) }
  }

  claim every other: LandmarkId {
    other == id or commission.names.get(other) == was.names.get(other)
  }

  // Naming changes no words, spends no amendment and takes back nobody's word.
  claim commission.island == was.island
    and identical(commission.wordings, was.wordings)
    and identical(commission.promised, was.promised)
    and commission.is_closed == was.is_closed

  claim if are_apart(was, eras) { are_apart(commission, eras) }

  name = unicode.trim(typed)
  if not nameable(commission, eras).has(id) { fail Refusal.not_new }
  if not name.is_empty() {
    if spelling.first_flaw(name) is some(flaw) { fail Refusal.misspelled(flaw) }
    check_free(name, id, commission, eras)
  }

  commission.set_name(id, name)
}

// The last era has every landmark that the island ever will. The surveyors' name for one that's
// new, or still to come, has to stay free, since that's what it's called if it's left alone.
fn check_free(name: Str, id: LandmarkId, commission: Commission, eras: [Frozen<Era>]) {
  require commission.wordings.size <= eras.size
  claim succeeds == is_free(name, id, commission, eras)

  now = commission.generation()
  surveyed = eras[eras.size - 1].land.landmarks
  for other, mark in landmarks(surveyed, commission) {
    if other == id { continue }
    if passes_for(name, mark) and other < eras[now].land.landmarks.size {
      fail Refusal.taken(mark.name)
    }

    if passes_for(name, surveyed[other]) and other >= first_new(now, eras) {
      fail Refusal.kept(surveyed[other].name)
    }
  }

  for place in other_places(surveyed) {
    if are_alike(name, place) { fail Refusal.mistakable(place) }
  }

  if looks_lost(name) { fail Refusal.looks_lost }
}

spec fn is_free(name: Str, id: LandmarkId, commission: Commission, eras: [Frozen<Era>]) -> Bool {
  now = commission.generation()
  surveyed = eras[eras.size - 1].land.landmarks
  not looks_lost(name)
    and (every place in other_places(surveyed) { not are_alike(name, place) })
    and every other, mark in landmarks(surveyed, commission) {
      other == id
        or ((other >= eras[now].land.landmarks.size or not passes_for(name, mark))
          and (other < first_new(now, eras) or not passes_for(name, surveyed[other])))
    }
}

// What the map and the articles name, besides landmarks.
fn other_places(surveyed: [Landmark]) -> List<Text> {
  Republic.all.map(one => "{one.title}")
    + Republic.all.map(one => "{one.port}")
    + surveyed.filter(mark => mark.kind == :stream).map(mark => "the mouth of {mark.name}")
}

// No two landmarks are called the same, nor would be if the surveyors' names were given back to
// those that are new.
pub spec fn are_apart(commission: Commission, eras: [Frozen<Era>]) -> Bool {
  now = commission.generation()
  surveyed = eras[eras.size - 1].land.landmarks
  (every id, _ in commission.names { id < eras[now].land.landmarks.size })
    and eras[now].land.landmarks.size <= surveyed.size
    and every id in 0..surveyed.size {
      every other in 0..surveyed.size {
        id == other
          or (called(id, commission, surveyed) != called(other, commission, surveyed)
            and (other < first_new(now, eras)
              or called(id, commission, surveyed) != surveyed[other].name))
      }
    }
}

spec fn called(id: LandmarkId, commission: Commission, surveyed: [Landmark]) -> Str {
  commission.names.get(id)?.text else surveyed[id].name
}

// A stream also goes by "the spring of" its name.
fn passes_for(name: Str, mark: Landmark) -> Bool {
  claim if name == mark.name { result }

  // A name is always like itself, so the first test changes no answer. It proves the claim, on
  // which `are_apart` rests, without the prover's having to follow Unicode's rules.
  name == mark.name or are_alike(name, mark.name) or are_alike(name, mark.point_name())
}
