// A household, which keeps its name and its trade from one generation to the next.
import ../land/grid { Cell }

// Each family has a workplace a short walk from its house, and a border can come between the two.
pub table Trade | title: Str    | workplace: Str | is_on_shore: Bool {
  baker         | "baker"       | "oven"         | false
  fisher        | "fisher"      | "boat"         | true
  goatherd      | "goatherd"    | "pasture"      | false
  teacher       | "teacher"     | "schoolroom"   | false
  beekeeper     | "beekeeper"   | "apiary"       | false
  vintner       | "vintner"     | "vineyard"     | false
  smith         | "smith"       | "forge"        | false
  salter        | "salter"      | "salt pan"     | true
  potter        | "potter"      | "kiln"         | false
  gravedigger   | "gravedigger" | "graveyard"    | false
  innkeeper     | "innkeeper"   | "cellar"       | false
  weaver        | "weaver"      | "loom shed"    | false
  doctor        | "doctor"      | "surgery"      | false
  astronomer    | "astronomer"  | "telescope"    | false
}

// A family's position in the island's list, which only grows.
pub type FamilyId = Int

// `head` is the first name of whoever writes its letters in this generation.
pub data Family { surname: Text, head: Text, trade: Trade, house: Cell, work: Cell }

pub fn Family.full_name(self) -> Text { "{@head} {@surname}" }

const surnames: [Str] = [
  "Alder", "Bellamy", "Corvo", "Dunmore", "Espina", "Farrow", "Galvan", "Hale", "Ibarra", "Jessop",
  "Kettering", "Lomba", "Marlow", "Navarro", "Oake", "Pereira", "Quill", "Roca", "Sable", "Tallis",
  "Ulloa", "Varga", "Wren", "Yarrow", "Zabala", "Amory", "Brandt", "Costa", "Delaney", "Ferrer",
  "Gannon", "Hollis", "Inchley", "Lacey", "Moreno", "Noakes", "Orrin", "Pike", "Rudd", "Serra",
  "Thorne", "Vidal", "Whitlock", "Ashby", "Bruna", "Crake", "Duarte", "Finch", "Garrido", "Hythe",
  "Iriarte", "Larkin", "Mercer", "Prado",
]

const first_names: [Str] = [
  "Marta", "Tomas", "Ines", "Abel", "Odile", "Bruno", "Hester", "Silas", "Lucia", "Emeric", "Nell",
  "Mateo", "Agnes", "Jonah", "Pilar", "Caspar", "Edith", "Rafael", "Dorcas", "Ivo", "Celia",
  "Barnaby", "Rosa", "Anselm", "Tabitha", "Felix", "Greta", "Osric", "Leonor", "Hugo", "Bettina",
]

// Stepping through a list by a number that shares no factor with its size repeats nothing.
pub fn surname_for(island: Int, id: FamilyId) -> Text {
  surnames[(11 * island + 7 * id).floor_mod(surnames.size)]
}

pub fn head_for(id: FamilyId, generation: Int) -> Text {
  first_names[(7 * id + 12 * generation).floor_mod(first_names.size)]
}
