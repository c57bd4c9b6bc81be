// Tries made-up names against all that the map prints, and against the whole of Unicode.
import random
import unicode
import ./games { game_in }
import ./history { Era }
import ./law/commission { Commission }
import ./map/lettering { names_on_the_map }
import ./naming

fn is_taken(take commission: Commission, typed: Str, eras: [Frozen<Era>]) -> Bool {
  id = naming.nameable(commission, eras).last() else panic("nothing is new")
  naming.give(edit commission, id, typed, eras) catch refusal {
    expect refusal is not :too_long(_)
    return false
  }

  true
}

fn characters_where(fits: fn(Char) -> Bool) -> List<Char> {
  List.filled_by(0xe1000, code => Char.of(code)).filter_map(c => c).filter(fits)
}

// What's typed or printed for an apostrophe, and isn't punctuation to Unicode.
const apostrophes = "`´ʹʻʼʽʾʿˈˊ\u{02cb}΄᾽᾿῾\u{1fef}\u{1ffd}\u{ff40}ꞌꞋߴߵ"

// These show as a blank, though they aren't spaces to Unicode.
const blanks = "\u{2800}\u{3164}\u{200b}\u{13441}\u{1d159}\u{fff9}"

fn is_space_or_punctuation(c: Char) -> Bool {
  label = unicode.category(c).label
  label == "Zs" or label.starts_with("P") or apostrophes.chars.has(c) or blanks.chars.has(c)
}

// The same letters, in any case, with up to three of `gaps` among them.
fn disguised(name: Str, gaps: [Char], edit rng: random.Rng) -> Text {
  var letters = name.chars.list()
    .filter(c => not is_space_or_punctuation(c))
    .map(c => if rng.chance(0.3) { unicode.upper_char(c) } else { c })
  for _ in 0..rng.below(4) {
    letters.insert(rng.below(letters.size + 1), gaps[rng.below(gaps.size)])
  }

  letters.map(c => "{c}").join("")
}

test "no name on the map can be given again, however it's spaced or punctuated" {
  set_time_limit(3m)
  number = each(1, 35, 639)
  var rng = random.new(number), game = Commission(number)
  eras = history.unfold(number)
  gaps = characters_where(is_space_or_punctuation)
  for era in eras[1..] {
    game.advance()
    [hill, cape] = naming.nameable(game, eras) else panic("an eruption brings two")
    naming.give(edit game, hill, "the Crêpe-{era.year}", eras)
    landmarks = naming.landmarks(era.land.landmarks, game)
    for name in names_on_the_map(era, landmarks[..cape]) {
      if name.ends_with("(lost)") {
        expect name.char_count() > 24 or not is_taken(game, name, eras)
        continue
      }

      for _ in 0..3 {
        typed = disguised(name, gaps, edit rng)
        expect not is_taken(game, typed, eras) and is_taken(game, "Ö{typed}", eras)
      }
    }
  }
}

test "no space, punctuation or apostrophe tells one name from another" {
  set_time_limit(3m)
  (game, eras) = (game_in(1808), history.unfold(639))
  for gap in characters_where(is_space_or_punctuation) {
    expect not is_taken(game, "Hermit{gap}s Cairn", eras)
    expect is_taken(game, "Rosa{gap}s Cairn", eras)
  }
}

// Marks of each kind. U+0345 has a capital that's a letter, and U+034F is invisible.
const marks = "\u{301}\u{345}\u{34f}\u{93e}\u{e49}\u{20dd}"

// What a name is made of here: what shows as a letter or a digit, what doesn't, or some marks.
type Piece = readable(u8) | unreadable(u8) | invisible(u8) | stack(which: u8, height: u8)

fn one_of(choices: Str, which: u8) -> Text {
  all = choices.chars.list()
  "{all[Int(which) % all.size]}"
}

test "a made-up name is taken just when it has a letter or a digit, and no tall stack of marks" (
  names: List<List<Piece>>,
) {
  set_time_limit(3m)
  (game, eras) = (game_in(1808), history.unfold(639))
  for pieces in names {
    var typed = "", is_readable = false, run = 0, longest_run = 0
    for piece in pieces[..min(pieces.size, 6)] {
      match piece {
        :readable(which) => {
          typed.add(one_of("zж岬ب7٣", which))
          (is_readable, run) = (true, 0)
        }
        :unreadable(which) => {
          typed.add(one_of(".’\u{2bc}★+🌋\u{2800}\u{13441}", which))
          run = 0
        }
        :invisible(which) => typed.add(one_of("\u{200d}\u{3164}\u{fff9}", which))
        :stack(which, height) => {
          typed.add(one_of(marks, which).repeat(Int(height) % 7))
          run += Int(height) % 7
          longest_run = max(longest_run, run)
        }
      }
    }

    // An empty name gives back the surveyors'.
    if typed.is_empty() { continue }
    expect is_taken(game, typed, eras) == (is_readable and longest_run <= 5)
  }
}

test "no combining mark can be piled on a letter, and none is a name by itself" {
  set_time_limit(3m)
  (game, eras) = (game_in(1808), history.unfold(639))
  for mark in characters_where(c => unicode.category(c).label.starts_with("M")) {
    expect not is_taken(game, "e{"{mark}".repeat(6)}", eras) and not is_taken(game, "{mark}", eras)
  }
}
