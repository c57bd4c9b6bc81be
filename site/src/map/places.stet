// Paints the landmarks, the ports and the houses.
import browser
import ../history { Era }
import ../land/grid { Point }
import ../land/landmark { Landmark }
import ../law/commission { Promise }
import ../law/territory { Republic, Standing }
import ../people/census { Lot }
import ../people/family { Family }
import ./countries { alarm, color_of }
import ./sheet { Pen, fill, place_cell, stroke }
import ./symbols { stamp }
import ./terrain

// A family that has a grievance is ringed.
const ring_radius = 9.5

// One that has the commissioner's word has a star over its roof.
const star_offset = Point { x: 6.5, y: -8.5 }
const gold = "#ffd91a"

pub data Disc { at: Point, radius: F64 }

// The parts of the sheet that the houses and the other symbols cover.
pub fn covered(era: Era, lots: [Lot], promises: [Promise], size: F64) -> List<Disc> {
  sites = era.land.landmarks.map(mark => mark.site) + [era.land.ports.west, era.land.ports.east]
  var discs = sites.map(site => Disc { at: place_cell(site), radius: 7.0 * size })
  for id, one in era.families {
    radius = if lots[id].grievance() is none { 7.5 } else { ring_radius + 1.0 }
    discs.push(Disc { at: place_cell(one.house), radius: radius * size })
    if lots[id].grievance() == :parted {
      discs.push(Disc { at: place_cell(one.work), radius: 4.0 })
    }
  }

  discs + stars(era, promises, size).map(at => Disc { at, radius: 7.0 * size })
}

fn stars(era: Era, promises: [Promise], size: F64) -> List<Point> {
  promises.filter_map(
    one => place_cell((try era.families.get(one.family)).house) + star_offset * size
  )
}

pub fn paint(pen: Pen, era: Era, lots: [Lot], size: F64) {
  for mark in era.land.landmarks { paint_landmark(pen, mark, size) }
  stamp(pen, symbols.port, place_cell(era.land.ports.west), color_of(:vesper), size: size)
  stamp(pen, symbols.port, place_cell(era.land.ports.east), color_of(:matin), size: size)

  for id, one in era.families {
    if lots[id].grievance() == :parted { paint_walk_to_work(pen, one, lots[id]) }
  }

  for id, one in era.families { paint_house(pen, one, lots[id], size) }
}

pub fn paint_stars(pen: Pen, era: Era, promises: [Promise], size: F64) {
  for at in stars(era, promises, size) { stamp(pen, symbols.star, at, gold, size: size) }
}

fn paint_landmark(pen: Pen, mark: Landmark, size: F64) {
  at = place_cell(mark.site)
  if mark.stands() {
    body = if mark.kind == :stream { terrain.water } else { sheet.paper }
    stamp(pen, symbols.for_landmark(mark.kind), at, body, size: size)
  } else {
    stamp(pen, symbols.ruin, at, "transparent", edge: alarm, size: size)
  }
}

fn color_for(standing: Standing) -> Str {
  match standing {
    :held(republic) => color_of(republic)
    :disputed(_) => "#ffffff"
  }
}

fn paint_house(pen: Pen, one: Family, lot: Lot, size: F64) {
  at = place_cell(one.house)
  if lot.grievance() is not none {
    ring = sheet.circle(at, ring_radius * size)
    fill(pen, ring, "{sheet.halo}b0")
    stroke(pen, ring, alarm, 1.6)
  }

  stamp(pen, symbols.house, at, color_for(lot.house), size: size)
}

pub fn paint_walk_to_work(pen: Pen, one: Family, lot: Lot) {
  walk = sheet.line([grid.center(one.house), grid.center(one.work)])
  stroke(pen, walk, "{sheet.halo}c8", 3.5)
  stroke(pen, walk, if lot.grievance() == :parted { alarm } else { sheet.ink }, 1.5, dashes: [
    2.0, 3.0,
  ])

  workplace = sheet.circle(place_cell(one.work), 3.2)
  fill(pen, workplace, color_for(lot.work))
  stroke(pen, workplace, sheet.ink, 1.1)
}
