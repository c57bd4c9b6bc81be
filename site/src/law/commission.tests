import ./clause { Phrase }
import ./samples { amend, words }

test "a draft can be changed freely" {
  var commission = Commission(1)
  expect amend(edit commission, 0, words(:from_cape, [0]))
  expect amend(edit commission, 2, words(:due_south))
  expect commission.reword(commission.wording().without(1) else panic("it has no middle"))
  expect commission.amended(0) is none
}

test "a generation may change one clause as often as it likes, but not a second" {
  var commission = Commission(1)
  commission.advance()
  expect amend(edit commission, 2, words(:due_south))
    and amend(edit commission, 2, words(:downhill))
  expect commission.amended(1) == 2
  expect not amend(edit commission, 0, words(:from_cape, [0]))

  expect commission.reword(copy commission.inherited(1)) and commission.amended(1) is none
  expect amend(edit commission, 0, words(:from_cape, [0]))

  commission.advance()
  expect amend(edit commission, 2, words(:due_south))
  expect commission.amended(1) == 0 and commission.amended(2) == 2
}

test "a signed treaty can't gain or lose a clause" {
  var commission = Commission(1)
  commission.advance()
  expect not commission.reword(commission.wording().without(1) else panic("it has no middle"))
}

test "the commission closes after the eighth generation" {
  var commission = Commission(1)
  for _ in 0..7 { commission.advance() }
  expect commission.generation() == 7 and not commission.is_closed
  commission.advance()
  expect commission.generation() == 7 and commission.is_closed
  expect not amend(edit commission, 2, words(:due_south))
}

test "a save in which one generation changed two clauses can't be read" {
  var commission = Commission(1)
  commission.advance()
  _ = amend(edit commission, 0, words(:from_cape, [0]))
  text = json.encode(commission)
  expect json.try_decode<Commission>(text) == commission

  (first, rest) = text.cut_text("straight")
  expect json.try_decode<Commission>("{first}level{rest else ""}") is none
}

// Family 7 is given the commissioner's word in generations 1 and 3, and family 4 in between.
fn with_promises() -> Commission {
  var commission = Commission(1)
  for (phrase, family) in [(Phrase.due_south, 7), (:downhill, 4), (:shortest_way, 7)] {
    commission.advance()
    expect amend(edit commission, 2, words(phrase))
    commission.give_word(family)
  }

  commission
}

test "a family counts once, from the first generation that gave it the word" {
  (seven, four) = (Promise { family: 7, generation: 1 }, Promise { family: 4, generation: 2 })
  var commission = with_promises()
  expect commission.promises_before(1) == [] and commission.promises_before(2) == [seven]
  expect commission.promises_before(4) == [seven, four]

  // Withdrawing takes back only this generation's word.
  expect commission.reword(copy commission.inherited(3))
  expect commission.promises_before(4) == [seven, four] and commission.promised.size == 2
}

test "the word is saved, but a save that gives it without an amendment can't be read" {
  text = json.encode(with_promises())
  expect json.try_decode<Commission>(text) == with_promises()
  expect json.try_decode<Commission>(text.replace("shortest_way", "downhill")) is none
  expect json.try_decode<Commission>(text.replace("[3,7]", each("[0,7]", "[4,7]"))) is none
}

// Landmark 18 is named in generation 1, which is the present one.
fn with_a_name() -> Commission {
  var commission = Commission(1)
  commission.advance()
  if commission.can_name(18) { commission.set_name(18, "Étoile Point") }
  commission
}

test "a name can be changed or taken back until time passes" {
  expect not Commission(1).can_name(18)
  var commission = with_a_name()
  expect commission.names.get(18) == GivenName { text: "Étoile Point", generation: 1 }
  if commission.can_name(18) { commission.set_name(18, "") }
  expect commission == with_a_name().unnamed()

  commission = with_a_name()
  commission.advance()
  expect not commission.can_name(18) and commission.can_name(20)
  for _ in 0..6 { commission.advance() }
  expect commission.is_closed and not commission.can_name(30)
  expect commission.names == with_a_name().names
}

test "names are saved, but a save that has one from a year with no eruption can't be read" {
  text = json.encode(with_a_name())
  expect json.try_decode<Commission>(text) == with_a_name()
  misdated = text.replace(`"generation":1`, each(`"generation":0`, `"generation":2`))
  expect json.try_decode<Commission>(misdated) is none
}
