// One family's fortunes, from generation to generation.
import ../law/territory { Standing }
import ./census { Lot }
import ./family { Family, FamilyId }
import ./letters { country }

pub data Chapter { generation: Int, lot: Lot }

// `lots` has every family's lot in each generation. A family's story begins when it arrives.
pub fn of(id: FamilyId, lots: [List<Lot>]) -> List<Chapter> {
  var chapters = List<Chapter>()
  for generation, all in lots {
    if all.get(id) is some(lot) { chapters.push(Chapter { generation, lot }) }
  }

  chapters
}

// How often the house has passed from one republic to the other, with or without a spell of
// dispute.
pub fn changes_of_country(chapters: [Chapter]) -> Int {
  flags = chapters.map(chapter => chapter.lot.house).filter(standing => standing is :held(_))
  List.filled_by(flags.size, i => i).count(i => i > 0 and flags[i] != flags[i - 1])
}

pub fn situation(one: Family, lot: Lot) -> Text {
  match lot.grievance() {
    none => "At peace in {country(lot.house)}."
    some(:parted) =>
      "Lives in {country(lot.house)}, but the {one.trade.workplace} is in {country(lot.work)}."
    some(:uprooted) =>
      "Lives in {country(lot.house)}, but is loyal to {lot.loyalty?.title else "neither"}."
    some(:disputed(dispute)) => "The house is disputed: {dispute.reason}."
  }
}

// The class that gives a standing its color in style.css.
pub table flag_class(standing: Standing) -> Literal {
  :held(:vesper) => "vesper"
  :held(:matin)  => "matin"
  :disputed(_)   => "disputed"
}
