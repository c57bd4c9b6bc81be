// The names that an island's places are drawn from.
import random

const islands: [Str] = [
  "Brasa", "Cinder Holm", "Saint Ember", "Fumarola", "Ashlay", "Caldry", "Tephra", "Smoulder",
  "Pumice Rock", "Isla Tizona", "Great Kiln",
]

const capes: [Str] = [
  "Cape Gannet", "Cape Sorrow", "Widow Point", "Cape Herring", "Seal Head", "Cape Patience",
  "Gull Point", "Cape Farewell", "Wreck Head", "Cape Mercy", "Limpet Point", "Cape Thrift",
]

const streams: [Str] = [
  "the Merrow", "the Lark", "the Tansy", "the Ouzel", "the Wend", "the Sorrel", "the Linnet",
  "the Rush", "the Eider", "the Teal",
]

const saints: [Str] = ["Orla", "Agatha", "Blaise", "Elmo", "Florian", "Brigid"]

// One of each of these is used by each eruption.
pub const new_capes: [Str] = [
  "Cape Ember", "Clinker Point", "Cape Newcome", "Black Head", "Cape Sudden", "Upstart Point",
  "Cape Latecomer",
]

pub const cones: [Str] = [
  "Red Hill", "the Anvil", "the Kettle", "Little Sister", "the Bellows", "the Chimney", "Last Word",
]

pub fn island(number: Int) -> Str { islands[(number - 1).floor_mod(islands.size)] }

pub fn for_capes(edit rng: random.Rng, count: Size) -> List<Text> { pick(edit rng, capes, count) }

pub fn for_streams(edit rng: random.Rng, count: Size) -> List<Text> {
  pick(edit rng, streams, count)
}

pub fn for_chapel(edit rng: random.Rng) -> Text { "St {saints[rng.below(saints.size)]}’s Chapel" }

fn pick(edit rng: random.Rng, choices: [Str], count: Size) -> List<Text> {
  rng.sample(choices, count).map(name => "{name}")
}
