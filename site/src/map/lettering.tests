import ../games { game_in }
import ../history
import ../law/commission { Commission, IslandNumber }
import ../naming
import ../settlement

// Every eighth family has a star.
const promises = List.filled_by(5, i => Promise { family: 8 * i, generation: 1 })

// Every island starts with this many landmarks.
const first_new = 17

// Only a browser can measure text, so this takes each letter to be half as wide as it's tall.
// `letters` has the length of each new landmark's name, if it isn't to keep the surveyors'.
fn labels_for(era: Era, settled: Settlement, size: F64, letters: [Int] = []) -> List<Label> {
  var landmarks = copy era.land.landmarks
  for i, count in letters {
    if edit landmarks.get(first_new + i) is some(mark) { mark.name = "m".repeat(count) }
  }

  lay_out(
    margin.title("Cinder Holm", era.year)
      .flat_map(line => line.covered(0.5 * line.points * F64(line.text.size))),
    era,
    landmarks,
    settled,
    promises,
    size,
    name => 0.5 * name.style.points * size * F64(name.text.char_count()),
  )
}

// Every name that the map has to find room for.
pub fn names_on_the_map(era: Era, landmarks: [Landmark]) -> List<Text> {
  names(era, landmarks).map(name => name.text)
}

// Points all over a name, a unit or two apart.
fn ink(label: Label) -> List<Point> {
  (along, down) = (heading(label.spot.tilt), heading(label.spot.tilt + 1.5708))
  List.filled_by(61 * 7, i => {
    label.spot.at
      + along * (label.width * (F64(i / 7) / 60.0 - 0.5))
      + down * (label.height * (F64(i % 7) / 6.0 - 0.5))
  })
}

// By the same measure, the title's lines are 187 and 143 units long.
fn is_on_the_title(point: Point) -> Bool {
  (30.0 <= point.x <= 217.0 and 32.0 <= point.y <= 66.0)
    or (31.0 <= point.x <= 174.0 and 69.0 <= point.y <= 85.0)
}

fn expect_clear_names(number: IslandNumber, size: F64, letters: [Int] = []) {
  eras = history.unfold(number)
  for g, settled in settlement.chronicle(List.filled(8, Commission(number).wording()), eras) {
    labels = labels_for(eras[g], settled, size, letters: letters)

    // No place goes without its name.
    expect labels.count(label => label.name.anchor is not :within(_))
      == names(eras[g], eras[g].land.landmarks).size - 2
    expect labels.all(label => not ink(label).any(is_on_the_title))

    // One name may touch another, but doesn't run into it.
    for i, label in labels {
      middles = label.footprint(steps: 60)
      expect labels[..i].all(
        other => middles.all(point => other.nearest(point).distance_to(point) > 0.001)
      )
    }

    for id, one in eras[g].families {
      house = place_cell(one.house)
      reach = size * if settled.lots[id].grievance() is none { 7.0 } else { 10.3 }
      for label in labels.filter(near => near.spot.at.distance_to(house) < near.width + 30.0) {
        expect ink(label).all(point => point.distance_to(house) > reach)
        if promises.any(promise => promise.family == id) {
          star = house + Point { x: 6.5, y: -8.5 } * size
          expect ink(label).all(point => point.distance_to(star) > 6.5 * size)
        }
      }
    }
  }
}

test "no house covers a name on the first island, on a wide screen or a narrow one" {
  set_time_limit(2m)
  expect_clear_names(639, each(1.0, 1.45))
}

test "a cape in the north-west corner keeps its name off the title" {
  set_time_limit(2m)
  expect_clear_names(35, each(1.0, 1.45))
}

test "no house covers a name on any island" (number: IslandNumber, is_narrow: Bool) {
  set_time_limit(3m)
  expect_clear_names(number, if is_narrow { 1.45 } else { 1.0 })
}

// Twenty-four Chinese characters are as wide as 48 of these letters, and some ligatures far wider.
test "on any island, names of any width are all on the map, and clear" (
  number: IslandNumber,
  is_mixed: Bool,
) {
  set_time_limit(3m)
  (hill, cape) = if is_mixed { (400, 1) } else { (48, 48) }
  expect_clear_names(number, 1.45, letters: List.filled_by(14, i => if i % 2 == 0 {
    hill
  } else {
    cape
  }))
}

test "the other names don't crowd a country's off a narrow map" {
  set_time_limit(2m)
  eras = history.unfold(1)
  for g, settled in settlement.chronicle(List.filled(8, Commission(1).wording()), eras) {
    expect labels_for(eras[g], settled, 1.45).count(label => label.name.anchor is :within(_)) == 2
  }
}

test "the map has my names without a leading the, and marks one that's lost" {
  eras = history.unfold(639)
  commission = game_in(1833, names: [
    ("Red Hill", each("the Loaf", "The Loaf")),
    ("Clinker Point", "Étoile Point"),
  ])

  texts = [1, 2, 4].map(g => {
    names(eras[g], naming.landmarks(eras[g].land.landmarks, commission)).map(name => name.text)
  })

  expect texts[0][texts[0].size - 2..] == ["Loaf", "Cape Ember"]
  expect texts[1].last() == "Étoile Point" and texts[2].has("Étoile Point (lost)")
  expect not texts.any(
    year => year.any(text => text.contains("Red Hill") or text.contains("Clinker"))
  )
}
