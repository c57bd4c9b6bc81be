// The news of an eruption, worked out by comparing the island before and after.
import ./history { Era }
import ./land/grid { Cell, center, middle }
import ./land/landmark { Landmark }
import ./law/territory { Republic }
import ./notices { capitalized }
import ./settlement { Settlement }

const cells_to_a_hectare = 4

const compass: [Str] = [
  "east", "south-east", "south", "south-west", "west", "north-west", "north", "north-east",
]

// Which side of the mountain a cell is on.
pub fn flank(cell: Cell) -> Str {
  eighths = ((center(cell) - middle).bearing().to_degrees() / 45.0).round().to_int_clamped()
  compass[eighths.floor_mod(8)]
}

// `was` and `is_now` are the same wording, applied to the two eras. `landmarks` are the later
// one's, as they're called.
pub fn news(
  before: Era,
  after: Era,
  was: Settlement,
  is_now: Settlement,
  landmarks: [Landmark],
) -> List<Text> {
  flow = after.flows.last() else return []
  growth = after.land.ground.land_cells() - before.land.ground.land_cells()
  var items: List<Text> = [
    "Lava from the {flank(flow.vent)} flank built {area(growth)} of new land.",
  ]

  buried = before.families.count(one => flow.covers(one.house))
  if buried > 0 {
    items.push("It buried {buried.with_noun("house", "houses")}, and everyone got out.")
  }

  items.extend(diversions(before, after))
  for mark in landmarks {
    if mark.lost_in == after.year { items.push(notices.loss(mark)) }
  }

  new_names = landmarks[before.land.landmarks.size..].map(mark => mark.name)
  items.push("New on the map: {new_names.join(" and ")}.")

  for gainer in Republic.all {
    gained = cells_gained(gainer, was, is_now)
    if gained >= cells_to_a_hectare {
      items.push(
        "The same words now give {gainer.title} {area(gained)} of what was {gainer.other().title}."
      )
    }
  }

  items
}

// A mouth that has moved by less than 100 meters isn't news.
fn diversions(before: Era, after: Era) -> List<Text> {
  var items = List<Text>()
  for id, mark in before.land.landmarks {
    if mark.kind != :stream or not after.land.landmarks[id].stands() { continue }
    old_mouth = before.land.stream(mark).last() else continue
    new_mouth = after.land.stream(mark).last() else continue
    cells = grid.distance(old_mouth, new_mouth).round()
    if cells >= 2.0 {
      meters = (cells * grid.cell_meters).to_int_clamped()
      items.push(
        "{capitalized(mark.name)} meets the sea {meters.with_commas()} meters from its old mouth."
      )
    }
  }

  items
}

fn cells_gained(gainer: Republic, was: Settlement, is_now: Settlement) -> Int {
  var count = 0
  for cell, standing in is_now.standings {
    if standing == :held(gainer) and was.standings[cell] == :held(gainer.other()) { count += 1 }
  }

  count
}

fn area(cells: Int) -> Text {
  ((cells + cells_to_a_hectare / 2) / cells_to_a_hectare).with_noun("hectare", "hectares")
}
