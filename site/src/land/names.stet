// The names that an island's places are drawn from.
import random

const islands: [Str] = [
  "Brasa", "Cinder Holm", "Saint Ember", "Fumarola", "Ashlay", "Caldry", "Tephra", "Smoulder",
  "Pumice Rock", "Isla Tizona", "Great Kiln",
]

const capes: [Str] = [
  "Cape Gannet", "Cape Sorrow", "Widow Point", "Cape Herring", "Seal Head", "Cape Patience",
  "Gull Point", "Cape Farewell", "Wreck Head", "Cape Mercy", "Limpet Point", "Cape Thrift",
]

const streams: [Str] = [
  "the Merrow", "the Lark", "the Tansy", "the Ouzel", "the Wend", "the Sorrel", "the Linnet",
  "the Rush", "the Eider", "the Teal",
]

pub const chapels: [Str] = [
  "St Orla’s Chapel", "St Agatha’s Chapel", "St Blaise’s Chapel", "St Elmo’s Chapel",
  "St Florian’s Chapel", "St Brigid’s Chapel",
]

// One of each of these is used by each eruption.
pub const new_capes: [Str] = [
  "Cape Ember", "Clinker Point", "Cape Newcome", "Black Head", "Cape Sudden", "Upstart Point",
  "Cape Latecomer",
]

pub const cones: [Str] = [
  "Red Hill", "the Anvil", "the Kettle", "Little Sister", "the Bellows", "the Chimney", "Last Word",
]

// Whether a name is kept for this eruption or a later one.
pub spec fn is_kept(name: Str, eruption: Int) -> Bool {
  any i in max(eruption, 0)..cones.size { name == cones[i] or name == new_capes[i] }
}

pub fn island(number: Int) -> Str { islands[(number - 1).floor_mod(islands.size)] }

pub fn for_capes(edit rng: random.Rng, count: Size) -> List<Text> {
  claim result.all_distinct(name => name) and every name in result { is_for_cape(name) }

  pick(edit rng, capes, count)
}

pub fn for_streams(edit rng: random.Rng, count: Size) -> List<Text> {
  claim result.all_distinct(name => name) and every name in result { is_for_stream(name) }

  pick(edit rng, streams, count)
}

pub fn for_chapel(edit rng: random.Rng) -> Text {
  claim chapels.has(result)

  chapels[rng.below(chapels.size)]
}

fn pick(edit rng: random.Rng, choices: [Str], count: Size) -> List<Text> {
  proved require choices.all_distinct(name => name)
  claim result.all_distinct(name => name) and every name in result { choices.has(name) }

  rng.sample(choices, count).map(name => "{name}")
}

// Each kind of name is used for nothing else.
pub spec fn is_for_cape(name: Str) -> Bool {
  opaque

  claim if result { not is_for_stream(name) and not is_kept(name, 0) }

  capes.has(name)
}

pub spec fn is_for_stream(name: Str) -> Bool {
  opaque

  claim if result { not is_kept(name, 0) }

  streams.has(name)
}

pub spec fn is_for_monument(name: Str) -> Bool {
  not is_for_cape(name) and not is_for_stream(name) and not is_kept(name, 0)
}
