// One family's fortunes, from generation to generation.
import ./census { Lot }
import ./family { Family, FamilyId }

pub data Chapter { generation: Int, lot: Lot }

// `lots` has every family's lot in each generation. A family's story begins when it arrives.
pub fn of(id: FamilyId, lots: [List<Lot>]) -> List<Chapter> {
  var chapters = List<Chapter>()
  for generation, all in lots {
    if all.get(id) is some(lot) { chapters.push(Chapter { generation, lot }) }
  }

  chapters
}

// How often the house has passed from one republic to the other, with or without a spell of
// dispute.
pub fn changes_of_country(chapters: [Chapter]) -> Int {
  flags = chapters.map(chapter => chapter.lot.house).filter(standing => standing is :held(_))
  List.filled_by(flags.size, i => i).count(i => i > 0 and flags[i] != flags[i - 1])
}

pub fn situation(one: Family, lot: Lot) -> Text {
  match lot.grievance() {
    none => "At peace in {lot.house.country()}."
    some(:parted) =>
      "Lives in {lot.house.country()}, but the {one.trade.workplace} is in {lot.work.country()}."
    some(:uprooted) =>
      "Lives in {lot.house.country()}, but is loyal to {lot.loyalty?.title else "neither"}."
    some(:disputed(dispute)) => "The house is disputed: {dispute.reason}."
  }
}
