// How a name is read, and compared with another, in any alphabet. An accent here is any of
// Unicode's combining marks, and a character is what a reader sees as one.
import unicode
import ./land/landmark { lost_tag, without_lost_tag, without_the }

pub const most_characters = 24
const most_accents = 5

// What's wrong with a name in itself, whatever else is on the map.
pub type Flaw = too_long(characters: Int) | unprintable | no_letter | too_many_accents

pub fn Flaw.reason(self) -> Text {
  match self {
    :too_long(characters) => "A name can have {most_characters} characters at most, and that one has {characters.with_commas()}."
    :unprintable => "That name has characters that can’t be printed."
    :no_letter => "A name needs at least one letter or digit that shows, besides a leading “the”."
    :too_many_accents =>
      "A name can have no more than {most_accents} accents or other combining marks in a row."
  }
}

pub fn first_flaw(name: Str) -> Flaw? {
  claim (result is none) == is_well_spelled(name)

  characters = unicode.grapheme_count(name)
  if characters > most_characters { return :too_long(characters) }
  if name.chars.list().any(is_disruptive) or folded(name).is_empty() { return :unprintable }
  if not shows_a_letter(name) { return :no_letter }
  if most_accents_in_a_row(name) > most_accents { return :too_many_accents }
  none
}

pub spec fn is_well_spelled(name: Str) -> Bool {
  unicode.grapheme_count(name) <= 24
    and not name.chars.list().any(is_disruptive)
    and not folded(name).is_empty()
    and shows_a_letter(name)
    and most_accents_in_a_row(name) <= 5
}

// A digit counts too, but a leading "the" doesn't, since the map drops it.
fn shows_a_letter(name: Str) -> Bool {
  unicode.nfkd(without_the(name)).chars.list().any(c => {
    if is_invisible(c) or is_blank(c) or is_punctuation(c) { return false }
    unicode.is_letter(c) or unicode.category(c).label.starts_with("N")
  })
}

// A letter's own accents count, and accents still pile up across something that's invisible.
fn most_accents_in_a_row(name: Str) -> Int {
  var most = 0, run = 0
  for c in unicode.nfkd(name).chars {
    if is_accent(c) { run += 1 } else if not is_invisible(c) { run = 0 }

    most = max(most, run)
  }

  most
}

// Two names are alike if they have the same letters, digits, accents and symbols, in the same
// order. Case, spaces, punctuation and invisible characters make no difference. Either name may
// first lose a leading "the", or both that and a closing "(lost)", since the map drops one and adds
// the other. So "theAnvil" and "Anvil" are each like "the Anvil", but "Theresa" isn't like "Resa".
pub fn are_alike(name: Str, other: Str) -> Bool {
  theirs = readings(other)
  readings(name).any(reading => theirs.has(reading))
}

// A name's three readings: whole, without "the", and without either "the" or "(lost)".
fn readings(name: Str) -> List<Text> {
  plain = folded(name)
  (whole, untagged) = (unpunctuated(plain), unpunctuated(without_lost_tag(plain)))
  [whole[..], without_the(whole), without_the(untagged)].map(words => words.replace(" ", ""))
}

// Whether a reader would take a name to end in "(lost)", however that's spaced or punctuated.
// `are_alike` asks what the map could have made of a name, so it takes off only the map's own tag.
pub fn looks_lost(name: Str) -> Bool {
  squeezed = folded(name).replace(" ", "")
  parts = squeezed.split_text(lost_tag).list()
  parts.size > 1 and unpunctuated(parts[parts.size - 1]).is_empty()
}

// A name in small letters, with single spaces and nothing that's invisible.
fn folded(name: Str) -> Text {
  var visible = ""
  for c in unicode.nfkc(name).chars {
    if not is_invisible(c) { visible.push_char(c) }
  }

  unicode.name_key(unicode.words(visible).join(" "))
}

// A folded name with one space for each run of punctuation, and none at its ends. An accent goes
// with what it's on, and folding has made one that stands alone, such as ´, into one on a space.
fn unpunctuated(plain: Str) -> Text {
  var spaced = "", is_in_word = false
  for c in plain.chars {
    if not is_accent(c) { is_in_word = not (is_blank(c) or is_punctuation(c)) }
    spaced.push_char(if is_in_word { c } else { ' ' })
  }

  unicode.words(spaced).join(" ")
}

fn is_accent(c: Char) -> Bool { unicode.mark_category(c) is not none }

// These would break a line, or turn round the rest of the sentence that a name is in.
fn is_disruptive(c: Char) -> Bool {
  unicode.category(c) == :control or c is '\u{2028}'..='\u{202e}' | '\u{2066}'..='\u{2069}'
}

fn is_invisible(c: Char) -> Bool {
  unicode.is_default_ignorable(c) or unicode.category(c) == :format
}

// Braille, hieroglyphs and music each have blanks that Unicode doesn't count as spaces.
fn is_blank(c: Char) -> Bool {
  unicode.category(c) == :space_separator
    or c is '\u{2800}' | '\u{13441}' | '\u{13442}' | '\u{1d159}'
}

// Unicode counts these apostrophes as letters or symbols.
const apostrophes = "`\u{2b9}\u{2ba}\u{2bb}\u{2bc}\u{2bd}\u{2be}\u{2bf}\u{2c8}\u{2ca}\u{2cb}\u{2ee}\u{2f4}\u{559}\u{7f4}\u{7f5}\u{275b}\u{275c}\u{a78c}"

fn is_punctuation(c: Char) -> Bool {
  unicode.category(c).label.starts_with("P") or apostrophes.chars.has(c)
}
