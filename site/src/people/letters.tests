import ../law/territory { Standing }

const west = Standing.held(:vesper)
const east = Standing.held(:matin)

const content = Lot { house: west, work: west, loyalty: :vesper }
const parted = Lot { house: west, work: east, loyalty: :vesper }
const uprooted = Lot { house: east, work: east, loyalty: :vesper }

fn baker(house: Int = 0) -> Family {
  Family { surname: "Alder", head: "Marta", trade: :baker, house, work: 9 }
}

fn senders(post: [Letter]) -> List<Text> {
  post.map(letter => "{letter.from} {letter.occasion.name}")
}

test "the post has the aggrieved first, then newcomers and the relieved, and nobody else" {
  before = [content, content, parted, parted, uprooted, content, Lot { ..content, loyalty: :matin }]
  now = [content, parted, parted, content, content, uprooted, uprooted, content]
  families = List.filled_by(8, id => baker(house: if id == 5 { 77 } else { 0 }))
  expect senders(after_eruption(families, now, List.filled(7, baker()), before, []))
    == ["1 eruption", "6 eruption", "5 rebuilding", "2 old_trouble", "7 arrival", "3 relief"]
}

test "a complaint from a family that has the word leads the post, and recalls the year" {
  (before, now) = ([content, parted, parted, content], [parted, content, parted, content])
  promises = List.filled_by(3, i => Promise { family: i + 1, generation: i + 1 })
  families = List.filled(4, baker())
  post = after_eruption(families, now, families, before, promises)
  expect senders(post) == ["2 old_trouble", "0 eruption", "1 relief"]
  expect texts(post, families, now, 4).map(text => text.contains("your word"))
    == [true, false, false]
  expect texts(post, families, now, 4)[0].starts_with("In 1833 you gave my family your word")
}

test "every family with a grievance writes once about it" (pairs: List<(Lot, Lot)>) {
  (families, lots) = (List.filled(pairs.size, baker()), pairs.map(pair => pair.1))
  post = after_eruption(families, lots, families, pairs.map(pair => pair.0), [])
  for id, lot in lots {
    complaints = post.filter(letter => letter.from == id).filter_map(letter => letter.grievance)
    expect complaints.first() == lot.grievance() and complaints.size <= 1
  }
}

test "only those whom an amendment gives a new grievance protest at it" {
  expect senders(
    about_amendment([content, parted, parted, parted], [parted, parted, content, uprooted])
  ) == ["0 amendment", "3 amendment"]
  expect senders(about_draft([content, parted])) == ["1 draft"]
}

test "a letter names the right countries" {
  letter = Letter { from: 0, occasion: :old_trouble, grievance: :parted }
  expect texts([letter], [baker()], [parted], 1)[0].starts_with(
    "Marta bore this before me, and I bear it still. I sleep in Vesper, and my oven is abroad, in Matin."
  )
  expect texts([Letter { ..letter, grievance: :uprooted }], [baker()], [uprooted], 1)[0]
    .contains("We are Vesperine, and our house is in Matin.")
}

// Every list of remarks comes round to its start again in this many steps.
const full_circle = 84

test "neighbors with the same trade and the same trouble don't write the same letter" (
  lot: Lot,
  occasion: Occasion,
  generation: u8,
) {
  post =
    List.filled_by(4, i => Letter { from: i * full_circle, occasion, grievance: lot.grievance() })
  count = 4 * full_circle
  written = texts(post, List.filled(count, baker()), List.filled(count, lot), generation)
  for i in 1..4 { expect written[i] != written[i - 1] }
}
