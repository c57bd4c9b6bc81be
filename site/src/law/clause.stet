// The phrases that a treaty is made of.
import json { Json }
import ../land/landmark { Kind, Landmark, LandmarkId }

// Where in a treaty a phrase may stand. An opening starts at the shore and a closing ends at it, so
// every treaty cuts across the island.
pub type Part = opening | middle | closing

// What may be written in a blank. Any landmark is a place.
pub type Blank = cape | stream | place

// Each "_" in the words is a blank.
pub table Phrase     | part: Part | blank: Blank | blanks: Size | label: Str                       | words: Str {
  from_between_capes | :opening   | :cape        | 2            | "Halfway between two capes"      | "The border begins on the shore, halfway between _ and _."
  from_cape          | :opening   | :cape        | 1            | "At a cape"                      | "The border begins at the tip of _."
  from_mouth         | :opening   | :stream      | 1            | "At a stream’s mouth"            | "The border begins at the mouth of _."
  from_nearest_shore | :opening   | :place       | 1            | "At the shore nearest a place"   | "The border begins at the shore nearest to _."
  straight           | :middle    | :place       | 1            | "Straight to a place"            | "Thence it runs straight to _."
  to_midpoint        | :middle    | :place       | 2            | "To halfway between two places"  | "Thence it runs to a point halfway between _ and _."
  high_ground        | :middle    | :place       | 1            | "Along the high ground"          | "Thence it keeps to the high ground as far as _."
  upstream           | :middle    | :stream      | 1            | "Up a stream"                    | "Thence it joins _ and climbs it to its spring."
  with_shore         | :middle    | :place       | 1            | "Following the shore"            | "Thence it follows the shore, keeping its distance, until abreast of _."
  level              | :middle    | :place       | 1            | "Level round the mountain"       | "Thence it rounds the mountain, keeping its height, until abreast of _."
  downstream         | :closing   | :stream      | 1            | "Along a stream to its mouth"    | "Lastly it runs along _ to its mouth."
  to_between_capes   | :closing   | :cape        | 2            | "To halfway between two capes"   | "Lastly it runs to the shore, halfway between _ and _."
  to_cape            | :closing   | :cape        | 1            | "Straight to a cape"             | "Lastly it runs straight to the tip of _."
  downhill           | :closing   | :place       | 0            | "Downhill, as water would"       | "Lastly it runs downhill, as water would, to the sea."
  shortest_way       | :closing   | :place       | 0            | "By the shortest way to the sea" | "Lastly it takes the shortest way to the sea."
  due_south          | :closing   | :place       | 0            | "Due south to the sea"           | "Lastly it runs due south to the sea."
  due_north          | :closing   | :place       | 0            | "Due north to the sea"           | "Lastly it runs due north to the sea."
}

pub Phrase is Json

// A phrase with its blanks filled in.
pub data Clause { phrase: Phrase, names: List<LandmarkId> } where names.size == phrase.blanks
pub Clause is Json

pub table Blank.accepts(self, kind: Kind) -> Bool {
  :cape   | :cape   => true
  :stream | :stream => true
  :place  | _       => true
  _       | _       => false
}

// The words before each blank, and then those after the last.
pub fn Phrase.pieces(self) -> List<Text> { @words.split('_').list().map(piece => "{piece}") }

pub fn Clause.sentence(self, landmarks: [Landmark]) -> Text {
  var sentence = ""
  for i, piece in @phrase.pieces() {
    sentence.add(piece)
    if @names.get(i) is some(id) { sentence.add(@phrase.name_of(id, landmarks)) }
  }

  sentence
}

pub fn Phrase.name_of(self, id: LandmarkId, landmarks: [Landmark]) -> Text {
  // Only a save that was edited by hand can name a landmark that never was.
  mark = landmarks.get(id) else return "an unknown place"
  if @blank == :place { mark.point_name() } else { mark.name }
}
