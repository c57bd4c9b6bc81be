import ../land/eruption
import ../land/samples as isle { blob, brook, east_cape, island_on, pyramid, south_cape, west_cape }
import ./samples { down_the_middle, words }

fn signed() -> Commission {
  var commission = Commission(1)
  expect commission.reword(down_the_middle())
  commission.advance()
  commission
}

// The lava has taken West Cape, which flags the opening.
fn after(moves: [Move]) -> Sitting {
  after_moves(signed(), moves, eruption.after(island_on(pyramid()), blob(50, 35, 2.0)))
}

const to_mouth = Move.rephrase(0, :from_mouth, 0)

test "a flagged article's new phrase comes into force once its blank is picked" {
  waiting = after([to_mouth])
  expect waiting.commission == signed()
  expect waiting.half_made_in(0) == Proposal { phrase: :from_mouth, names: [none] }
  expect waiting.half_made_in(1) is none

  done = after([to_mouth, :pick(0, 0, brook)])
  expect done.commission.wording().clauses[0] == words(:from_mouth, [brook])
  expect done.half_made is none
}

test "a lost name stays in its blank when the other is picked" {
  expect after([:pick(0, 1, south_cape)]).commission.wording().clauses[0]
    == words(:from_between_capes, [west_cape, south_cape])
}

test "a move that the page wouldn't offer changes nothing" {
  move: Move = each(
    :add_article(0),
    :strike_out(1),
    :rephrase(0, :due_south, 0),
    :rephrase(3, :due_south, 0),
    :pick(-1, 0, east_cape),
    :pick(0, 2, east_cape),
  )
  expect after([move]) == after([]) and after([to_mouth, move]) == after([to_mouth])
}

test "an amendment locks the other articles, even against a half-made choice" {
  amendment = Move.rephrase(2, :due_south, 0)
  move: Move = each(to_mouth, :pick(0, 0, south_cape))
  expect after([amendment, move]) == after([amendment])
  expect after([amendment, :withdraw, move]) == after([move]) and after([move]) != after([])
}

const south_for_seven = Move.adopt(2, words(:due_south), 7)

fn promised_after(moves: [Move]) -> FamilyId? { after(moves).commission.promised.get(1) }

test "an adopted offer takes the place of whatever was pending or half made" {
  earlier: Move = each(
    to_mouth,
    :pick(0, 0, south_cape),
    :rephrase(2, :due_south, 0),
    :adopt(0, words(:from_mouth, [brook]), 3),
    :adopt(2, words(:due_south), 3),
  )
  adopted = after([earlier, south_for_seven])
  expect adopted == after([south_for_seven]) and adopted.commission.promised.get(1) == 7
  expect adopted.commission.wording() == after([:rephrase(2, :due_south, 0)]).commission.wording()
}

test "changing or withdrawing an adopted amendment takes the word back, and redoing it gives none" {
  change: Move = each(:withdraw, :rephrase(2, :downhill, 0), :rephrase(2, :downstream, 0))
  expect promised_after([south_for_seven, change]) is none
  expect promised_after([south_for_seven, change, :rephrase(2, :due_south, 0)]) is none
}

test "a move that leaves the adopted words in force leaves the word given" {
  at_the_cape = Move.adopt(0, words(:from_cape, [east_cape]), 7)
  move: Move = each(to_mouth, :pick(0, 0, east_cape), :rephrase(2, :due_south, 0))
  expect promised_after([at_the_cape, move]) == 7
}

test "there's no word without an amendment" {
  move: Move = each(:adopt(2, words(:downstream, [brook]), 7), :adopt(1, words(:due_south), 7))
  expect after([move]) == after([])

  var draft = Sitting { commission: Commission(1) }
  draft.make(south_for_seven, island_on(pyramid()))
  expect draft.commission == Commission(1)
}
