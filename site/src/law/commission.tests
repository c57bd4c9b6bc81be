import ./samples { words }

fn amend(edit commission: Commission, position: Int, clause: Clause) -> Bool {
  wording = commission.wording().with_replaced(position, clause) else return false
  commission.reword(wording)
}

test "a draft can be changed freely" {
  var commission = Commission(1)
  expect amend(edit commission, 0, words(:from_cape, [0]))
  expect amend(edit commission, 2, words(:due_south))
  expect commission.reword(commission.wording().without(1) else panic("it has no middle"))
  expect commission.amended(0) is none
}

test "a generation may change one clause as often as it likes, but not a second" {
  var commission = Commission(1)
  commission.advance()
  expect amend(edit commission, 2, words(:due_south))
    and amend(edit commission, 2, words(:downhill))
  expect commission.amended(1) == 2
  expect not amend(edit commission, 0, words(:from_cape, [0]))

  expect commission.reword(copy commission.inherited(1)) and commission.amended(1) is none
  expect amend(edit commission, 0, words(:from_cape, [0]))

  commission.advance()
  expect amend(edit commission, 2, words(:due_south))
  expect commission.amended(1) == 0 and commission.amended(2) == 2
}

test "a signed treaty can't gain or lose a clause" {
  var commission = Commission(1)
  commission.advance()
  expect not commission.reword(commission.wording().without(1) else panic("it has no middle"))
}

test "the commission closes after the eighth generation" {
  var commission = Commission(1)
  for _ in 0..7 { commission.advance() }
  expect commission.generation() == 7 and not commission.is_closed
  commission.advance()
  expect commission.generation() == 7 and commission.is_closed
  expect not amend(edit commission, 2, words(:due_south))
}

test "a save in which one generation changed two clauses can't be read" {
  var commission = Commission(1)
  commission.advance()
  _ = amend(edit commission, 0, words(:from_cape, [0]))
  text = json.encode(commission)
  expect json.try_decode<Commission>(text) == commission

  (first, rest) = text.cut_text("straight")
  expect json.try_decode<Commission>("{first}level{rest else ""}") is none
}
