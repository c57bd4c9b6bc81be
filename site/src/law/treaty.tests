import ./samples { down_the_middle, words }

fn phrases(treaty: Treaty?) -> List<Text> {
  treaty.map(it => it.clauses.map(clause => "{clause.phrase.name}")) else []
}

test "only a clause in the middle can be struck out" {
  treaty = down_the_middle()
  expect phrases(treaty.without(1)) == ["from_between_capes", "downstream"]
  expect treaty.without(each(-1, 0, 2, 3)) is none
}

test "a clause can be replaced only by one for the same part of the treaty" {
  treaty = down_the_middle()
  expect phrases(treaty.with_replaced(2, words(:due_south)))
    == ["from_between_capes", "straight", "due_south"]
  expect treaty.with_replaced(each(0, 1, 3), words(:due_south)) is none
}

test "clauses are added before the closing, up to six in all" {
  var treaty = down_the_middle()
  for _ in 0..3 {
    treaty = treaty.with_added(words(:level, [0])) else panic("it was refused")
  }

  expect phrases(treaty)[1..] == ["straight", "level", "level", "level", "downstream"]
  expect treaty.with_added(words(:level, [0])) is none
}

test "a saved treaty that doesn't reach the sea can't be read" {
  text = json.encode(down_the_middle())
  expect json.try_decode<Treaty>(text) == down_the_middle()
  expect json.try_decode<Treaty>(text.replace("downstream", "upstream")) is none
}
