import ./land/island { Island }
import ./land/samples as isle { at, east_cape, island_on, pyramid, summit, west_cape }
import ./law/clause { Clause }
import ./law/samples { treaty_of, words }

fn eras_on(lands: [Island]) -> List<Frozen<Era>> {
  lands.map(land => Frozen.of(Era { year: 1783, land, families: [], flows: [] }))
}

// From the middle of the north shore to the summit, and then as the closing says.
fn reword(edit commission: Commission, closing: Clause) {
  opening = words(:from_between_capes, [west_cape, east_cape])
  expect commission.reword(treaty_of([opening, words(:straight, [summit]), closing]))
}

test "neither a draft nor an amendment passes unless it meets the terms" {
  eras = eras_on(List.filled(3, island_on(pyramid())))
  var commission = Commission(1)
  for generation in 0..2 {
    // The first leaves Matin an eighth of the land, and the second divides nothing.
    for closing in [words(:to_cape, [east_cape]), words(:due_north)] {
      reword(edit commission, closing)
      expect not hand_on(edit commission, eras) and commission.generation() == generation
    }

    reword(edit commission, words(:due_south))
    expect hand_on(edit commission, eras) and commission.generation() == generation + 1
  }
}

test "once the lava has broken the terms, time passes unless an amendment makes things worse" {
  // New land in the west shrinks Matin's share.
  wider = isle.shaped(point => {
    is_new = 2.0 <= point.x < 50.0 and 20.0 <= point.y <= 130.0
    if is_new { 3.0 } else { isle.pyramid_height(point) }
  })

  eras = eras_on([island_on(pyramid()), island_on(wider)])
  var commission = Commission(1)
  reword(edit commission, words(:due_south))
  expect hand_on(edit commission, eras)

  for closing in [words(:to_cape, [isle.south_cape]), words(:due_north)] {
    reword(edit commission, closing)
    expect not hand_on(edit commission, eras) and commission.generation() == 1
  }

  // The inherited words, and others that draw the same line.
  reword(edit commission, each(words(:due_south), words(:downstream, [isle.brook])))
  expect settle(commission.wording(), eras[1], []).objection() is not none
  expect hand_on(edit commission, eras) and commission.generation() == 2
}

fn household(surname: Str, x: Int) -> Family {
  Family { surname, head: "Marta", trade: :baker, house: at(x, 110), work: at(x, 111) }
}

// The line runs down x = 90, so all these live in Matin but Dunmore, whose house it runs through.
// In turn, each generation gives its word to one of `promised`, with words that draw the same line.
fn after_promises(promised: [Int]) -> (Commission, List<Frozen<Era>>) {
  families = [
    household("Alder", 95), household("Bellamy", 97), household("Corvo", 120),
    household("Dunmore", 90),
  ]
  eras =
    List.filled(8, Frozen.of(Era { year: 1783, land: island_on(pyramid()), families, flows: [] }))
  var commission = Commission(1)
  reword(edit commission, words(:due_south))
  expect hand_on(edit commission, eras)
  for i, family in promised {
    reword(
      edit commission,
      if i % 2 == 0 { words(:downstream, [isle.brook]) } else { words(:due_south) },
    )
    commission.give_word(family)
    expect hand_on(edit commission, eras)
  }

  (commission, eras)
}

// The objection to a new closing, which is there just when time won't pass.
fn objection_to(closing: Clause, promised: [Int]) -> Text? {
  (before, eras) = after_promises(promised)
  var commission = copy before
  reword(edit commission, closing)
  now = commission.generation()
  settled = chronicle(commission.wordings, eras)
  inherited = settle(before.wording(), eras[now], settled[..now])
  reason = objection(settled[now], inherited, commission.promises_before(now), eras[now].families)
  expect hand_on(edit commission, eras) == (reason is none)
  reason
}

test "an amendment that takes the peace of families who have the word is refused, and names them" {
  // This puts Alder and Bellamy in Vesper.
  closing = words(:to_cape, [isle.south_cape])
  expect objection_to(closing, each([], [2], [3], [99], [-1])) is none
  expect objection_to(closing, [2, 1])
    == "You gave your word to the Bellamy family in 1833, and this amendment would take their peace."
  expect objection_to(closing, [1, 2, 0, 1])
    == "You gave your word to the Bellamy family in 1808 and the Alder family in 1858, and this amendment would take their peace."
}

test "an objection about land comes before one about the word" {
  // This leaves both ports on one side, and so puts Alder's house in dispute.
  expect objection_to(words(:to_cape, [east_cape]), [0])
    == "This line doesn’t run between the two ports, so it divides nothing. Vesper would get 0% of the land, and won’t sign for less than 30%."
}
