// Tries made-up treaties on real islands, in every generation.
import random
import ./history { Era }
import ./land/grid { Cell, center }
import ./land/island { Island }
import ./land/landmark { Landmark }
import ./land/ways { cells_under }
import ./law/border
import ./law/clause { Clause, Part, Phrase }
import ./law/commission { IslandNumber }
import ./law/samples { treaty_of, words }
import ./law/territory { Republic }
import ./law/treaty { Treaty }
import ./settlement

// It may name landmarks that are lost.
fn any_clause(part: Part, land: Island, edit rng: random.Rng) -> Clause {
  phrase = rng.choice(Phrase.all.filter(one => one.part == part)) else panic("there's no phrase")
  ids = List.filled_by(land.landmarks.size, id => id)
  fitting = ids.filter(id => phrase.blank.accepts(land.landmarks[id].kind))
  words(phrase, List.filled_by(phrase.blanks, _ => fitting[rng.below(fitting.size)]))
}

pub fn any_treaty(land: Island, edit rng: random.Rng) -> Treaty {
  count = rng.between(2, 6)
  treaty_of(List.filled_by(count, i => any_clause(treaty.part_at(i, count), land, edit rng)))
}

fn check(wording: Treaty, era: Era) {
  settled = settlement.settle(wording, era, [])
  ways = settled.legs.map(leg => cells_under(leg.way()))

  // The line is unbroken, and both of its ends touch the sea.
  for i in 1..ways.size { expect ways[i].first() == ways[i - 1].last() }
  for end in [ways[0][0], ways[ways.size - 1].last() else 0] {
    expect era.land.ground.is_shore(end) or not era.land.ground.is_land(end)
  }

  // Neither republic holds the ground under the line, or under a gap in it.
  expect ways.all(way => way.all(cell => settled.standings[cell] is :disputed(_)))
}

test "any treaty runs from shore to shore, and nobody holds the ground along it" {
  set_time_limit(2m)
  number = each(1, 2, 639, 9999)
  var rng = random.new(number)
  for era in history.unfold(number) {
    for _ in 0..12 { check(any_treaty(era.land, edit rng), era) }
  }
}

// The same island, on which everything that the treaty doesn't name is somewhere else, and lost.
fn with_the_rest_moved(land: Island, wording: Treaty, edit rng: random.Rng) -> Island {
  named = wording.clauses.flat_map(clause => clause.names)
  marks = List.filled_by(land.landmarks.size, id => {
    mark = land.landmarks[id]
    if named.has(id) { return mark }
    Landmark { ..mark, site: rng.below(grid.cell_count), lost_in: 1800, dry_bed: [] }
  })

  Island(land.ground, marks, land.ports)
}

test "a landmark that a treaty doesn't name has no say in where it runs" {
  set_time_limit(2m)
  var rng = random.new(1)
  land = history.unfold(639)[each(0, 7)].land
  for _ in 0..20 {
    wording = any_treaty(land, edit rng)
    moved = with_the_rest_moved(land, wording, edit rng)
    expect border.trace(wording, moved) == border.trace(wording, land)
  }
}

// The same island, on which one landmark is lost and nothing else has changed.
fn with_loss(land: Island, id: Int) -> Island {
  var marks = land.landmarks
  marks[id] = Landmark { ..marks[id], lost_in: 1800 }
  Island(land.ground, marks, land.ports)
}

test "losing a landmark puts a belt in dispute, and changes nothing else" (
  number: IslandNumber,
  seed: u32,
) {
  set_time_limit(3m)
  var rng = random.new(seed)
  for era in history.unfold(number) {
    wording = any_treaty(era.land, edit rng)
    id = rng.choice(wording.clauses.flat_map(clause => clause.names)) else panic("it names nothing")
    bereft = with_loss(era.land, id)
    before = territory.divide(border.trace(wording, era.land), era.land)
    after = territory.divide(border.trace(wording, bereft), bereft)
    expect after.has(:disputed(:in_the_gap))
    for cell, standing in after {
      expect standing == before[cell] or standing == :disputed(:in_the_gap)
    }
  }
}

// A wording for each generation. Most are left alone, and an amendment may name what's lost.
fn any_game(eras: [Frozen<Era>], edit rng: random.Rng) -> List<Treaty> {
  var wordings: List<Treaty> = [any_treaty(eras[0].land, edit rng)]
  for era in eras[1..] {
    var clauses = copy wordings[wordings.size - 1].clauses
    if rng.chance(0.4) {
      position = rng.below(clauses.size)
      clauses[position] = any_clause(clauses[position].phrase.part, era.land, edit rng)
    }

    wordings.push(treaty_of(clauses))
  }

  wordings
}

test "in any game, a gap hands no ground over, and otherwise the words alone decide" (
  number: IslandNumber,
  seed: u32,
) {
  set_time_limit(3m)
  var rng = random.new(seed)
  eras = history.unfold(number)
  for _ in 0..3 {
    var holders = List<Republic?>.filled(grid.cell_count, none)
    for generation, settled in settlement.chronicle(any_game(eras, edit rng), eras) {
      is_whole = settled.legs.all(leg => leg is :drawn(_))
      for cell, by_words in territory.divide(settled.legs, eras[generation].land) {
        standing = settled.standings[cell]
        if not is_whole and by_words is :held(taker) and holders[cell] == taker.other() {
          expect standing is :disputed(_)
        } else {
          expect standing == by_words
        }

        if standing is :held(holder) { holders[cell] = holder }
      }
    }
  }
}

test "a line from cape to cape runs between their very tips, however the coast has grown" {
  for era in history.unfold(each(1, 2, 639)) {
    for id, mark in era.land.landmarks {
      if mark.kind != :cape or not mark.stands() { continue }
      wording = treaty_of([words(:from_cape, [id]), words(:to_cape, [id])])
      expect border.trace(wording, era.land)
        == [:drawn([mark.site]), :drawn([mark.site, mark.site])]
    }
  }
}

// Which side of the line from a to b a cell is on, by the sign of a cross product.
fn side(a: Cell, b: Cell, cell: Cell) -> F64 {
  (along, out) = (center(b) - center(a), center(cell) - center(a))
  (along.x * out.y - along.y * out.x).sign()
}

test "under a straight border, a house is in the country whose port is on its side" {
  era = history.unfold(each(1, 2, 639))[0]
  (north, south) = (each(0, 1), each(3, 4))
  settled =
    settlement.settle(treaty_of([words(:from_cape, [north]), words(:to_cape, [south])]), era, [])
  (a, b) = (era.land.landmarks[north].site, era.land.landmarks[south].site)

  expect settled.census.disputed.size <= 4
  for id in settled.census.vesper {
    expect side(a, b, era.families[id].house) == side(a, b, era.land.ports.west)
  }

  for id in settled.census.matin {
    expect side(a, b, era.families[id].house) == side(a, b, era.land.ports.east)
  }
}
