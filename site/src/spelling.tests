// Most of these give a name as the page does, so that they also see that each check is made.
import random
import ./games { game_in }
import ./history { Era }
import ./law/commission { Commission }
import ./map/lettering { names_on_the_map }
import ./naming { cape, hill, refusal_of }

test "a name has 24 characters at most, in any alphabet" {
  eras = history.unfold(639)
  for letter in ["a", "É", "E\u{301}", "ж", "岬", "कि", "𐌰"] {
    expect refusal_of(game_in(1808), hill, " {letter.repeat(24)} ", eras) == ""
    expect refusal_of(game_in(1808), hill, letter.repeat(25), eras)
      == "A name can have 24 characters at most, and that one has 25."
  }

  expect refusal_of(game_in(1808), hill, "a{"👩‍🍳".repeat(23)}", eras) == ""
  expect refusal_of(game_in(1808), hill, "a{"👩‍🍳".repeat(24)}", eras)
    == "A name can have 24 characters at most, and that one has 25."
}

test "a name that can't be printed is refused, but Persian may have its non-joiner" {
  eras = history.unfold(639)
  for name in ["Rosa\nPoint", "Rosa\u{0}", "\u{202e}Rosa", "\u{200b}", "\u{3164} \u{200d}"] {
    expect refusal_of(game_in(1808), hill, name, eras)
      == "That name has characters that can’t be printed."
  }

  expect refusal_of(game_in(1808), hill, "دماغه\u{200c}ی نانوا", eras) == ""
}

test "a name needs a letter or a digit that shows, even where the map drops its “the”" {
  eras = history.unfold(639)
  for name in [
    "\u{2800}",
    "...",
    "\u{2bc}",
    "\u{301}",
    "★",
    "\u{3164}!",
    "\u{13441}",
    "the \u{2800}",
  ] {
    expect refusal_of(game_in(1808), cape, name, eras)
      == "A name needs at least one letter or digit that shows, besides a leading “the”."
  }

  for name in ["Мыс Роза", "1808", "١٨٠٨", "〇", "★ A", "The"] {
    expect refusal_of(game_in(1808), cape, name, eras) == ""
  }
}

test "a name has five combining marks in a row at most, however it was typed" {
  eras = history.unfold(639)
  (acute, five) = ("\u{301}", "\u{301}".repeat(5))
  for name in ["e{five}{acute}", "e{acute.repeat(300)}", "é{five}", "e{five}\u{200d}{five}"] {
    expect refusal_of(game_in(1808), cape, name, eras)
      == "A name can have no more than 5 accents or other combining marks in a row."
  }

  for name in ["Vie\u{323}\u{302}t", "e{five}", "e{five}a{five}", "မြှော်"] {
    expect refusal_of(game_in(1808), cape, name, eras) == ""
  }
}

test "spaces, punctuation and the kind of apostrophe don't make a name another" {
  eras = history.unfold(639)
  for (typed, name) in [
    ("St Florian\u{2018}s Chapel", "St Florian’s Chapel"),
    ("Hermit\u{2bc}s Cairn", "the Hermit’s Cairn"),
    ("Hermit´s Cairn", "the Hermit’s Cairn"),
    ("Hermit`s Cairn", "the Hermit’s Cairn"),
    ("Hermits Cairn", "the Hermit’s Cairn"),
    ("RedHill", "Red Hill"),
    ("Gull-Point", "Gull Point"),
  ] {
    expect refusal_of(game_in(1808), cape, typed, eras)
      == "Another landmark is already called {name}."
  }

  for free in ["Rosa’s Point", "Cape Vesper", "Réd Hill", "Lost Hope"] {
    expect refusal_of(game_in(1808), cape, free, eras) == ""
  }
}

test are_alike {
  "theAnvil", "the Anvil"    => true
  "An-vil", "the Anvil"      => true
  "“the Loaf”", "Loaf"       => true
  "Rosa", "the Rosa (lost)"  => true
  "Rosa lost", "Rosa (lost)" => true
  "Theresa", "Resa"          => false
  "Rosa lost", "Rosa"        => false
  "Rosa+", "Rosa"            => false
}

test "a name can't pass for that of something lost" {
  eras = history.unfold(639)
  for typed in [
    "Rosa (lost)",
    "Rosa(LOST)",
    "Rosa （lost）",
    "Rosa ( lost ).",
    "Rosa (lost)\u{2800}",
    "(lost)",
  ] {
    expect refusal_of(game_in(1808), cape, typed, eras)
      == "A name can’t end in “(lost)”, which is how the map marks a landmark that’s gone."
  }

  for free in ["Paradise Lost", "Rosa (lost) Point", "Rosa (found)"] {
    expect refusal_of(game_in(1808), cape, free, eras) == ""
  }
}

test "the tag that the map adds is known both ways, and one that's typed loosely only looks lost" {
  tagged = landmark.with_lost_tag(each("Rosa", "the Loaf", "мыс Розы"))
  expect looks_lost(tagged) and are_alike(tagged, without_lost_tag(tagged))
  expect not looks_lost(without_lost_tag(tagged))

  loose = each("Cape Mercy(lost)", "Cape Mercy ( lost )", "Cape Mercy (lost).")
  expect looks_lost(loose) and not are_alike(loose, "Cape Mercy")
}

// What follows tries made-up names against all that the map prints, and against the whole of
// Unicode.

fn is_accepted(take commission: Commission, typed: Str, eras: [Frozen<Era>]) -> Bool {
  id = naming.nameable(commission, eras).last() else panic("nothing is new")
  naming.give(edit commission, id, typed, eras) catch refusal {
    expect refusal is not :misspelled(:too_long(_))
    return false
  }

  true
}

fn characters_where(fits: fn(Char) -> Bool) -> List<Char> {
  List.filled_by(0xe1000, code => Char.of(code)).filter_map(c => c).filter(fits)
}

// What's typed or printed for an apostrophe, and isn't punctuation to Unicode.
const odd_apostrophes = "`´ʹʻʼʽʾʿˈˊ\u{02cb}΄᾽᾿῾\u{1fef}\u{1ffd}\u{ff40}ꞌꞋߴߵ"

// These show as a blank, though they aren't spaces to Unicode.
const blanks = "\u{2800}\u{3164}\u{200b}\u{13441}\u{1d159}\u{fff9}"

fn is_space_or_punctuation(c: Char) -> Bool {
  label = unicode.category(c).label
  label == "Zs" or label.starts_with("P") or odd_apostrophes.chars.has(c) or blanks.chars.has(c)
}

// The same letters, in any case, with up to three of `gaps` among them.
fn disguised(name: Str, gaps: [Char], edit rng: random.Rng) -> Text {
  var letters = name.chars.list()
    .filter(c => not is_space_or_punctuation(c))
    .map(c => if rng.chance(0.3) { unicode.upper_char(c) } else { c })
  for _ in 0..rng.below(4) {
    letters.insert(rng.below(letters.size + 1), gaps[rng.below(gaps.size)])
  }

  letters.map(c => "{c}").join("")
}

test "no name on the map can be given again, however it's spaced or punctuated" {
  set_time_limit(3m)
  number = each(1, 35, 639)
  var rng = random.new(number), game = game_in(1783, island: number)
  eras = history.unfold(number)
  gaps = characters_where(is_space_or_punctuation)
  for era in eras[1..] {
    game.advance()
    [new_hill, new_cape] = naming.nameable(game, eras) else panic("an eruption brings two")
    naming.give(edit game, new_hill, "the Crêpe-{era.year}", eras)
    landmarks = naming.landmarks(era.land.landmarks, game)
    for name in names_on_the_map(era, landmarks[..new_cape]) {
      if name.ends_with("(lost)") {
        expect name.char_count() > 24 or not is_accepted(game, name, eras)
        continue
      }

      for _ in 0..3 {
        typed = disguised(name, gaps, edit rng)
        expect not is_accepted(game, typed, eras) and is_accepted(game, "Ö{typed}", eras)
      }
    }
  }
}

test "no space, punctuation or apostrophe tells one name from another" {
  set_time_limit(3m)
  (game, eras) = (game_in(1808), history.unfold(639))
  for gap in characters_where(is_space_or_punctuation) {
    expect not is_accepted(game, "Hermit{gap}s Cairn", eras)
    expect is_accepted(game, "Rosa{gap}s Cairn", eras)
  }
}

// Accents of each kind. U+0345 has a capital that's a letter, and U+034F is invisible.
const accents = "\u{301}\u{345}\u{34f}\u{93e}\u{e49}\u{20dd}"

// What a name is made of here: what shows as a letter or a digit, what doesn't, or some accents.
type Piece = readable(u8) | unreadable(u8) | invisible(u8) | stack(which: u8, height: u8)

fn one_of(choices: Str, which: u8) -> Text {
  all = choices.chars.list()
  "{all[Int(which) % all.size]}"
}

test "a made-up name is taken just when it has a letter or a digit, and no tall stack of marks" (
  names: List<List<Piece>>,
) {
  set_time_limit(3m)
  (game, eras) = (game_in(1808), history.unfold(639))
  for pieces in names {
    var typed = "", is_readable = false, run = 0, longest_run = 0
    for piece in pieces[..min(pieces.size, 6)] {
      match piece {
        :readable(which) => {
          typed.add(one_of("zж岬ب7٣", which))
          (is_readable, run) = (true, 0)
        }
        :unreadable(which) => {
          typed.add(one_of(".’\u{2bc}★+🌋\u{2800}\u{13441}", which))
          run = 0
        }
        :invisible(which) => typed.add(one_of("\u{200d}\u{3164}\u{fff9}", which))
        :stack(which, height) => {
          typed.add(one_of(accents, which).repeat(Int(height) % 7))
          run += Int(height) % 7
          longest_run = max(longest_run, run)
        }
      }
    }

    // An empty name gives back the surveyors'.
    if typed.is_empty() { continue }
    expect is_accepted(game, typed, eras) == (is_readable and longest_run <= 5)
  }
}

test "no combining mark can be piled on a letter, and none is a name by itself" {
  set_time_limit(3m)
  (game, eras) = (game_in(1808), history.unfold(639))
  for accent in characters_where(c => unicode.category(c).label.starts_with("M")) {
    expect not is_accepted(game, "e{"{accent}".repeat(6)}", eras)
      and not is_accepted(game, "{accent}", eras)
  }
}
