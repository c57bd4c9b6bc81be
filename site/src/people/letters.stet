// The commissioner's post. Every fact in a letter comes from its writer's lot.
import ../history { year_of }
import ../law/commission { Promise }
import ./census { Grievance, Lot }
import ./family { Family, FamilyId }
import ./voices

// Why a letter is written now. The post is sorted in this order.
pub type Occasion = amendment | draft | eruption | rebuilding | arrival | old_trouble | relief

// A complaint `recalls` the word that its writer's family was given.
pub data Letter {
  from: FamilyId,
  occasion: Occasion,
  grievance: Grievance?,
  recalls: Promise? = none,
}

// Everyone who has a grievance writes. So do newcomers, and those whose trouble the lava has ended.
// `parents` and `parents_lots` are the generation before, and `promises` those given by its end.
pub fn after_eruption(
  families: [Family],
  lots: [Lot],
  parents: [Family],
  parents_lots: [Lot],
  promises: [Promise],
) -> List<Letter> {
  claim every letter in result { is_truthful(letter, lots) }
  claim every id in 0..lots.size {
    lots[id].grievance() is none or any letter in result { letter.from == id }
  }

  // The complaints of those who have the commissioner's word recall it, and lead the rest.
  claim every letter in result { is_mindful(letter, promises) }
  claim every later in 0..result.size {
    every earlier in 0..later {
      result[later].recalls is none or result[earlier].recalls is not none
    }
  }

  var post = List<Letter>()
  for id, lot in lots {
    grievance = lot.grievance()
    occasion: Occasion = if id >= parents.size {
      :arrival
    } else if grievance is none {
      if not was_lasting(parents_lots[id].grievance()) { continue }
      :relief
    } else if families[id].house != parents[id].house {
      :rebuilding
    } else if is_inherited(lot, parents_lots[id]) {
      :old_trouble
    } else {
      :eruption
    }

    recalls = if grievance is none { none } else { promises.first_where(one => one.family == id) }
    post.push(Letter { from: id, occasion, grievance, recalls })
  }

  post.sorted_by(letter => {
    trade = families[letter.from].trade
    (letter.recalls is none, letter.grievance is none, Int(letter.occasion), Int(trade))
  })
}

// A letter has its writer's grievance, if there is one, and no other.
spec fn is_truthful(letter: Letter, lots: [Lot]) -> Bool {
  0 <= letter.from < lots.size and letter.grievance == lots[letter.from].grievance()
}

spec fn is_mindful(letter: Letter, promises: [Promise]) -> Bool {
  match letter.recalls {
    some(promise) =>
      letter.grievance is not none and promises.has(promise) and promise.family == letter.from
    none => letter.grievance is none or every promise in promises { promise.family != letter.from }
  }
}

// Being uprooted passes by itself, as the children grow up in the new country.
fn was_lasting(grievance: Grievance?) -> Bool { grievance is not none and grievance != :uprooted }

// Work that's abroad may have been the lesser of the parents' troubles, but they had it too.
fn is_inherited(lot: Lot, parents: Lot) -> Bool {
  lot.house == parents.house and (lot.grievance() != :parted or lot.work == parents.work)
}

pub fn about_draft(lots: [Lot]) -> List<Letter> {
  claim every letter in result { is_truthful(letter, lots) }
  claim every id in 0..lots.size {
    (any letter in result { letter.from == id }) == (lots[id].grievance() is not none)
  }

  ids(lots)
    .filter_map(id => Letter { from: id, occasion: :draft, grievance: try lots[id].grievance() })
}

// Those to whom an amendment gives a grievance that they didn't have write too.
pub fn about_amendment(before: [Lot], after: [Lot]) -> List<Letter> {
  require before.size == after.size
  claim every letter in result { is_truthful(letter, after) }
  claim every id in 0..after.size {
    spec grievance = after[id].grievance()
    (any letter in result { letter.from == id })
      == (grievance is not none and grievance != before[id].grievance())
  }

  ids(after).filter_map(id => {
    grievance = try after[id].grievance()
    if before[id].grievance() == grievance { return none }
    Letter { from: id, occasion: :amendment, grievance }
  })
}

fn ids(lots: [Lot]) -> List<FamilyId> { List.filled_by(lots.size, id => id) }

// The words of each letter in a batch. None ends with the same remark as the one before it.
pub fn texts(post: [Letter], families: [Family], lots: [Lot], generation: Int) -> List<Text> {
  var written = List<Text>(), previous = ""
  for letter in post {
    writer = families[letter.from]
    is_taken = letter.remark(writer, generation, false) == previous
    previous = letter.remark(writer, generation, is_taken)
    written.push(
      "{letter.reminder()}{letter.opening(generation)} {letter.facts(writer, lots[letter.from])} {previous}"
    )
  }

  written
}

fn Letter.reminder(self) -> Text {
  promise = @recalls else return ""
  "In {year_of(promise.generation)} you gave my family your word, and we have not forgotten it. "
}

fn Letter.facts(self, writer: Family, lot: Lot) -> Text {
  match @grievance {
    some(:parted) => "I sleep in {lot.house.country()}, and my {writer.trade.workplace} is abroad, in {lot.work.country()}."
    some(:uprooted) =>
      "We are {lot.loyalty?.people else "islanders"}, and our house is in {lot.house.country()}."
    some(:disputed(dispute)) => "Our house is disputed, because {dispute.reason}."
    none if @occasion == :relief => "We are at peace in {lot.house.country()}."
    none => "By your treaty, that puts us in {lot.house.country()}."
  }
}

fn Letter.remark(self, writer: Family, generation: Int, is_second_choice: Bool) -> Text {
  pick = @from + 3 * generation + if is_second_choice { 1 } else { 0 }
  match @grievance {
    some(:parted) => voices.on_being_parted(writer.trade, pick, is_second_choice)
    some(:uprooted) => voices.on_being_uprooted(pick)
    some(:disputed(dispute)) => voices.on_being_disputed(dispute, pick)
    none if @occasion == :relief => voices.on_being_relieved(pick)
    none => voices.on_being_new(pick)
  }
}

fn Letter.opening(self, generation: Int) -> Text {
  match @occasion {
    :amendment => "Consider what your amendment does to us."
    :draft => "Consider what your draft does to us."
    :eruption => "The lava has not altered one word of the treaty, and yet see what it has done."
    :rebuilding => "The lava took our house, and we have built again."
    :arrival => "We have settled on land that was sea when the treaty was signed."
    :old_trouble =>
      "{family.head_for(@from, generation - 1)} bore this before me, and I bear it still."
    :relief => "The mountain has ended the trouble that I was born to."
  }
}
