import ./land/island { Island }
import ./land/samples as isle { east_cape, island_on, pyramid, summit, west_cape }
import ./law/clause { Clause }
import ./law/samples { treaty_of, words }

fn eras_on(lands: [Island]) -> List<Frozen<Era>> {
  lands.map(land => Frozen.of(Era { year: 1783, land, families: [], flows: [] }))
}

// From the middle of the north shore to the summit, and then as the closing says.
fn reword(edit commission: Commission, closing: Clause) {
  opening = words(:from_between_capes, [west_cape, east_cape])
  expect commission.reword(treaty_of([opening, words(:straight, [summit]), closing]))
}

test "neither a draft nor an amendment passes unless it meets the terms" {
  eras = eras_on(List.filled(3, island_on(pyramid())))
  var commission = Commission(1)
  for generation in 0..2 {
    // The first leaves Matin an eighth of the land, and the second divides nothing.
    for closing in [words(:to_cape, [east_cape]), words(:due_north)] {
      reword(edit commission, closing)
      expect not hand_on(edit commission, eras) and commission.generation() == generation
    }

    reword(edit commission, words(:due_south))
    expect hand_on(edit commission, eras) and commission.generation() == generation + 1
  }
}

test "once the lava has broken the terms, time passes unless an amendment makes things worse" {
  // New land in the west shrinks Matin's share.
  wider = isle.shaped(point => {
    is_new = 2.0 <= point.x < 50.0 and 20.0 <= point.y <= 130.0
    if is_new { 3.0 } else { isle.pyramid_height(point) }
  })

  eras = eras_on([island_on(pyramid()), island_on(wider)])
  var commission = Commission(1)
  reword(edit commission, words(:due_south))
  expect hand_on(edit commission, eras)

  for closing in [words(:to_cape, [isle.south_cape]), words(:due_north)] {
    reword(edit commission, closing)
    expect not hand_on(edit commission, eras) and commission.generation() == 1
  }

  // The inherited words, and others that draw the same line.
  reword(edit commission, each(words(:due_south), words(:downstream, [isle.brook])))
  expect settle(commission.wording(), eras[1], []).objection() is not none
  expect hand_on(edit commission, eras) and commission.generation() == 2
}
