import ./games { clause_on, family_id, game_in }
import ./naming { cape }

// These clash with each other, with the surveyors' names of every year, or with nothing.
const favorites: [Str] = [
  "", "the Loaf", "loaf", "Rosa Point", "Red Hill", "Cape Ember", "Anvil", "Clinker Point",
  "the Kettle", "Last Word", "Cape Mercy",
]

// Each choice is of a landmark near those that are new, a name for it, and whether time then
// passes.
test "however a game is named, it plays the same, and no two names can be confused" (
  choices: List<(u8, u8, Bool)>,
) {
  set_time_limit(3m)
  eras = history.unfold(639)
  offer = clause_on(eras[1], :to_cape, ["Cape Patience"])
  var deeds: List<Deed> = [:pass, :move(:adopt(2, offer, family_id("Ashby", eras[1])))]
  var newest = cape
  for (which, name, is_last) in choices[..min(choices.size, 16)] {
    deeds.push(:name(newest - Int(which) % 3, favorites[Int(name) % favorites.size]))
    if is_last {
      deeds.push(:pass)
      newest += 2
    }
  }

  game = after_deeds(game_in(1783), deeds)
  expect game.unnamed() == after_deeds(game_in(1783), deeds.filter(deed => deed is not :name(_, _)))
  on_the_map = landmarks(eras[7].land.landmarks, game)
    .map(mark => { mark.name.lower_ascii().replace("the ", "") })

  expect Set.of(on_the_map).size == on_the_map.size
}
