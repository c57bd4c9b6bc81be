import random
import ./any_treaty { any_treaty }
import ./games { game_in }
import ./law/clause { Phrase }
import ./law/samples { words }
import ./people/census { Lot }

fn found_for(commission: Commission, eras: [Frozen<Era>]) -> List<Offer> {
  search(Brief.of(commission) else panic("it's a draft"), eras)
}

expect Brief.of(game_in(1783)) is none

test "in 1808 there are 344 amendments to try, and 23 of them bring more peace" {
  eras = history.unfold(639)
  commission = game_in(1808)
  expect drafting.every_amendment(commission.wording(), eras[1].land).size == 344
  expect found_for(commission, eras).count(offer => offer.at_peace > 35) == 23
}

// What follows is a slow clerk, written from the rule in README.md.

data Trial { position: Int, clause: Clause, peace: List<Bool>, moved: Int }

fn peace(lots: [Lot]) -> List<Bool> { lots.map(lot => lot.grievance() is none) }

fn Trial.score(self) -> (Int, Int) { (-@peace.count(is_at_peace => is_at_peace), @moved) }

// Two names are tried in both orders.
fn fillings(phrase: Phrase, era: Era) -> List<List<Int>> {
  var all: List<List<Int>> = [[]]
  for _ in 0..phrase.blanks {
    var longer = List<List<Int>>()
    for id, mark in era.land.landmarks {
      if not mark.stands() or not phrase.blank.accepts(mark.kind) { continue }
      longer.append(all.filter(names => not names.has(id)).map(names => names + [id]))
    }

    all = longer
  }

  all
}

fn trials_that_pass(commission: Commission, eras: [Frozen<Era>]) -> List<Trial> {
  now = commission.generation()
  (inherited, earlier) = (commission.wordings[now - 1], chronicle(commission.wordings[..now], eras))
  before = settle(inherited, eras[now], earlier)
  owed = commission.promised.filter((g, id) => g < now and peace(before.lots)[id]).values()

  var trials = List<Trial>()
  for position in 0..inherited.clauses.size {
    for phrase in Phrase.all {
      for names in fillings(phrase, eras[now]) {
        clause = words(phrase, names)
        after = settle(inherited.with_replaced(position, clause) else break, eras[now], earlier)
        if terms.loss_of_land(after, before) is not none { continue }
        if not owed.all(id => peace(after.lots)[id]) { continue }
        var moved = 0
        for cell, was in before.standings {
          if was != after.standings[cell] and was.country() != after.standings[cell].country() {
            moved += 1
          }
        }

        trials.push(Trial { position, clause, peace: peace(after.lots), moved })
      }
    }
  }

  trials
}

fn expect_the_best(offered: [Offer], trials: [Trial], writer: FamilyId) {
  answers = trials.filter(trial => trial.peace[writer])
  expect offered.map(offer => offer.position) == Set.of(answers.map(trial => trial.position)).keys()
  for offer in offered {
    rivals = answers.filter(trial => trial.position == offer.position)
    own = rivals.first_where(trial => trial.clause == offer.clause) else panic("it isn't an answer")
    expect rivals.all(rival => own.score() <= rival.score())
  }
}

// Adopts an offer and lets time pass, and expects just what the offer said.
fn adopt(edit sitting: Sitting, offer: Offer, writer: FamilyId, eras: [Frozen<Era>]) {
  now = sitting.commission.generation()
  before = peace(chronicle(sitting.commission.wordings, eras)[now].lots)
  sitting.commission = after_adopting(sitting, offer, writer, eras) else panic("it didn't pass")
  after = chronicle(sitting.commission.wordings, eras)[now]

  expect after.legs == offer.legs and at_peace(after.lots) == offer.at_peace
  for id, is_at_peace in peace(after.lots) {
    expect offer.put_right.has(id) == (is_at_peace and not before[id])
    expect offer.upset.has(id) == (before[id] and not is_at_peace)
  }
}

// The slow clerk is asked in just one generation, since he takes twice as long.
test "in made-up games, the offers are the best that pass, and one that's adopted does what it said" {
  set_time_limit(5m)
  var rng = random.new(each(0..12))
  number = rng.between(1, 9999)
  var sitting = Sitting { commission: Commission(number) }
  eras = history.unfold(number)
  loop {
    draft = any_treaty(eras[0].land, edit rng)
    if draft.clauses.size > 4 { continue }
    expect sitting.commission.reword(draft)
    if terms.hand_on(edit sitting.commission, eras) { break }
  }

  last = rng.between(1, 7)
  for now in 1..=last {
    found = found_for(sitting.commission, eras)
    lots = chronicle(sitting.commission.wordings, eras)[now].lots
    writers = List.filled_by(lots.size, id => id).filter(id => lots[id].grievance() is not none)
    if now == last {
      trials = trials_that_pass(sitting.commission, eras)
      for writer in writers { expect_the_best(offers(found, writer), trials, writer) }
    }

    if rng.choice(writers) is some(writer) and rng.choice(offers(found, writer)) is some(offer) {
      adopt(edit sitting, offer, writer, eras)
    } else {
      expect terms.hand_on(edit sitting.commission, eras)
    }
  }
}
