import ./games { clause_on }
import ./land/island { Island }
import ./land/samples as isle { at, east_cape, island_on, pyramid, summit, west_cape }
import ./law/clause { Clause }
import ./law/samples { down_the_middle, treaty_of, words }
import ./settlement { due_south_from, era_on, with_shares }

test "the republics won't sign a line that's lopsided or divides nothing" {
  era = era_on(pyramid())
  expect fault_in_draft(settle(down_the_middle(), era, [])) is none

  lopsided = treaty_of([words(:from_cape, [east_cape]), words(:to_cape, [isle.south_cape])])
  expect fault_in_draft(settle(lopsided, era, []))
    == "Matin would get 12% of the land, and won’t sign for less than 30%."

  corner = treaty_of([words(:from_cape, [west_cape]), words(:to_cape, [east_cape])])
  expect fault_in_draft(settle(corner, era, []))
    == "This line doesn’t run between the two ports, so it divides nothing."
}

test "the first draft can be signed as it stands" {
  number = each(1..=12)
  expect fault_in_draft(settle(Commission(number).wording(), history.unfold(number)[0], [])) is none
}

test "30% of the land is enough" {
  // Without the line, the pyramid is 80 columns wide, and 24 of them are 30%.
  expect fault_in_draft(due_south_from(each(74, 106))) is none
  expect fault_in_draft(due_south_from(each(73, 107))) is not none
}

test "an amendment may leave a republic under 30%, but not with less than it inherited" {
  // Vesper has x - 50 of the 80 columns, and Matin has the rest.
  (was, now) = (each(60, 73, 74, 90, 107, 120), each(59, 60, 61, 73, 74, 106, 107, 120, 121))
  expect (loss_of_land(due_south_from(now), due_south_from(was)) is none)
    == (min(was, 74) <= now <= max(was, 106))
}

fn objection_to_moving(from: Int, to: Int) -> Text? {
  loss_of_land(due_south_from(to), due_south_from(from))
}

test objection_to_moving {
  90, 66   => "Vesper would get 20% of the land, and won’t sign for less than 30%."
  70, 66   => "Vesper would get 20% of the land, and won’t sign for less than 25%."
  110, 114 => "Matin would get 20% of the land, and won’t sign for less than 25%."
  110, 66  => "Vesper would get 20% of the land, and won’t sign for less than 30%."
}

test "shares are compared as fractions of the land, with no rounding" {
  inherited = with_shares(750, 250)
  expect loss_of_land(with_shares(747, 249), inherited) is none
  expect loss_of_land(with_shares(751, 250), inherited)
    == "Matin would get just under 25% of the land, and won’t sign for less than 25%."
}

test "a republic that has only a sliver of land won't give that up either" {
  expect loss_of_land(with_shares(1, 999), with_shares(2, 998))
    == "Vesper would get just under the share that it has, which rounds to 0% of the land, and won’t sign for less."
}

test "a line that doesn't part the ports passes only in place of one that gives nothing either" {
  (beside_the_port, halves) = (due_south_from(51), due_south_from(90))
  expect loss_of_land(beside_the_port, halves)
    == "This line doesn’t run between the two ports, so it divides nothing. Vesper would get 0% of the land, and won’t sign for less than 30%."
  expect loss_of_land(due_south_from(129), beside_the_port) is none
  expect loss_of_land(due_south_from(60), beside_the_port) is none
}

test "a share that only rounds up to 30% isn't enough" {
  // Matin has 2,384 cells of 8,049.
  era = history.unfold(639)[0]
  wording = treaty_of([
    clause_on(era, :from_between_capes, ["Gull Point", "Cape Mercy"]),
    clause_on(era, :straight, ["Cape Mercy"]),
    clause_on(era, :straight, ["the Linnet"]),
    clause_on(era, :downstream, ["the Wend"]),
  ])
  settled = settle(wording, era, [])
  expect settled.percents.matin == 30
  expect fault_in_draft(settled)
    == "Matin would get just under 30% of the land, and won’t sign for less than 30%."
}

fn eras_on(lands: [Island]) -> List<Frozen<Era>> {
  lands.map(land => Frozen.of(Era { year: 1783, land, families: [], flows: [] }))
}

// From the middle of the north shore to the summit, and then as the closing says.
fn reword(edit commission: Commission, closing: Clause) {
  opening = words(:from_between_capes, [west_cape, east_cape])
  expect commission.reword(treaty_of([opening, words(:straight, [summit]), closing]))
}

test "neither a draft nor an amendment passes unless it meets the terms" {
  eras = eras_on(List.filled(3, island_on(pyramid())))
  var commission = Commission(1)
  for generation in 0..2 {
    // The first leaves Matin an eighth of the land, and the second divides nothing.
    for closing in [words(:to_cape, [east_cape]), words(:due_north)] {
      reword(edit commission, closing)
      expect not hand_on(edit commission, eras) and commission.generation() == generation
    }

    reword(edit commission, words(:due_south))
    expect hand_on(edit commission, eras) and commission.generation() == generation + 1
  }
}

test "once the lava has broken the terms, time passes unless an amendment makes things worse" {
  // New land in the west shrinks Matin's share.
  wider = isle.shaped(point => {
    is_new = 2.0 <= point.x < 50.0 and 20.0 <= point.y <= 130.0
    if is_new { 3.0 } else { isle.pyramid_height(point) }
  })

  eras = eras_on([island_on(pyramid()), island_on(wider)])
  var commission = Commission(1)
  reword(edit commission, words(:due_south))
  expect hand_on(edit commission, eras)

  for closing in [words(:to_cape, [isle.south_cape]), words(:due_north)] {
    reword(edit commission, closing)
    expect not hand_on(edit commission, eras) and commission.generation() == 1
  }

  // The inherited words, and others that draw the same line.
  reword(edit commission, each(words(:due_south), words(:downstream, [isle.brook])))
  expect fault_in_draft(settle(commission.wording(), eras[1], [])) is not none
  expect hand_on(edit commission, eras) and commission.generation() == 2
}

fn household(surname: Str, x: Int) -> Family {
  Family { surname, head: "Marta", trade: :baker, house: at(x, 110), work: at(x, 111) }
}

// The line runs down x = 90, so all these live in Matin but Dunmore, whose house it runs through.
// In turn, each generation gives its word to one of `promised`, with words that draw the same line.
fn after_promises(promised: [Int]) -> (Commission, List<Frozen<Era>>) {
  families = [
    household("Alder", 95), household("Bellamy", 97), household("Corvo", 120),
    household("Dunmore", 90),
  ]
  eras =
    List.filled(8, Frozen.of(Era { year: 1783, land: island_on(pyramid()), families, flows: [] }))
  var commission = Commission(1)
  reword(edit commission, words(:due_south))
  expect hand_on(edit commission, eras)
  for i, family in promised {
    reword(
      edit commission,
      if i % 2 == 0 { words(:downstream, [isle.brook]) } else { words(:due_south) },
    )
    commission.give_word(family)
    expect hand_on(edit commission, eras)
  }

  (commission, eras)
}

// The objection to a new closing, which is there just when time won't pass.
fn objection_to(closing: Clause, promised: [Int]) -> Text? {
  (before, eras) = after_promises(promised)
  var commission = copy before
  reword(edit commission, closing)
  now = commission.generation()
  settled = chronicle(commission.wordings, eras)
  inherited = settle(before.wording(), eras[now], settled[..now])
  reason = objection(settled[now], inherited, commission.promises_before(now), eras[now].families)
  expect hand_on(edit commission, eras) == (reason is none)
  reason
}

test "an amendment that takes the peace of families who have the word is refused, and names them" {
  // This puts Alder and Bellamy in Vesper.
  closing = words(:to_cape, [isle.south_cape])
  expect objection_to(closing, each([], [2], [3], [99], [-1])) is none
  expect objection_to(closing, [2, 1])
    == "You gave your word to the Bellamy family in 1833, and this amendment would take their peace."
  expect objection_to(closing, [1, 2, 0, 1])
    == "You gave your word to the Bellamy family in 1808 and the Alder family in 1858, and this amendment would take their peace."
}

test "an objection about land comes before one about the word" {
  // This leaves both ports on one side, and so puts Alder's house in dispute.
  expect objection_to(words(:to_cape, [east_cape]), [0])
    == "This line doesn’t run between the two ports, so it divides nothing. Vesper would get 0% of the land, and won’t sign for less than 30%."
}
