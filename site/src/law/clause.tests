import ../land/samples { brook, east_cape, island_on, pyramid, west_cape }

test "each phrase has as many blanks as it says" (phrase: Phrase) {
  expect phrase.pieces().size == phrase.blanks + 1
}

test "a clause reads as a sentence, in which a stream that's used as a place is its spring" {
  marks = island_on(pyramid()).landmarks
  expect Clause { phrase: :from_between_capes, names: [west_cape, east_cape] }.sentence(marks)
    == "The border begins on the shore, halfway between West Cape and East Cape."
  expect Clause { phrase: :downstream, names: [brook] }.sentence(marks)
    == "Lastly it runs along the Brook to its mouth."
  expect Clause { phrase: :straight, names: [brook] }.sentence(marks)
    == "Thence it runs straight to the spring of the Brook."
  expect Clause { phrase: :straight, names: [99] }.sentence(marks)
    == "Thence it runs straight to an unknown place."
}
