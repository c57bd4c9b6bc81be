// Says whose each piece of land is. A republic holds the land that can be reached from its own
// port, and not from the other's, without crossing the border.
import ../land/grid { Cell, Layer, Point, cell_count, center }
import ../land/island { Island }
import ../land/walk { are_side_by_side, is_joined }
import ../land/ways { cells_under, end_of }
import ./border { Leg }

pub table Republic | title: Str | people: Str | port: Str {
  vesper           | "Vesper"   | "Vesperine" | "Port Vesper"
  matin            | "Matin"    | "Matinese"  | "Port Matin"
}

pub fn Republic.other(self) -> Republic {
  claim result != self

  if self == :vesper { :matin } else { :vesper }
}

pub fn Republic.port_on(self, land: Island) -> Cell {
  if self == :vesper { land.ports.west } else { land.ports.east }
}

pub table Dispute | reason: Str {
  on_the_line     | "the border runs through it"
  in_the_gap      | "a flagged article leaves the border undrawn there"
  cut_off         | "the border cuts it off from both ports"
  claimed_by_both | "both ports are on its side of the border"
  not_given_up    | "neither republic gives up ground while the treaty has a gap"
}

// There's no third case, so nothing can be left unaccounted for.
pub type Standing = held(Republic) | disputed(Dispute)

// What it's called in a sentence, as in "our house is in Matin".
pub fn Standing.country(self) -> Str {
  if self is :held(republic) { republic.title } else { "disputed land" }
}

// What it's called by itself, in a list.
pub fn Standing.label(self) -> Str {
  if self is :held(republic) { republic.title } else { "Disputed" }
}

// The disputed belt round a gap widens at this rate from the ends of the line, up to this radius.
const belt_flare = 0.45
const widest_belt = 11.0

// What the words alone make of the land. A cell of the sea counts as cut off.
pub fn divide(legs: [Leg], land: Island) -> Layer<Standing> {
  // The line takes the cells under it, and no others. A gap takes only land that's near it.
  claim every cell in 0..cell_count {
    (result[cell] == :disputed(:on_the_line)) == is_under_line(cell, legs)
      and (result[cell] != :disputed(:in_the_gap) or is_near_gap(cell, legs))
  }

  // All the rest goes by which ports it can be walked to from, so none is disputed without cause.
  // A walk may cross a gap's belt, so the belt's width makes no difference to the land beyond it.
  claim every cell in 0..cell_count {
    spec is_from_west = is_joined(land.ports.west, cell, open_land(legs, land))
    spec is_from_east = is_joined(land.ports.east, cell, open_land(legs, land))
    match result[cell] {
      :held(:vesper) => is_from_west and not is_from_east
      :held(:matin) => is_from_east and not is_from_west
      :disputed(:claimed_by_both) => is_from_west and is_from_east
      :disputed(:cut_off) => not is_from_west and not is_from_east
      :disputed(:on_the_line | :in_the_gap) => true
      :disputed(:not_given_up) => false
    }
  }

  // Nobody holds the middle of a gap.
  claim every cell in 0..cell_count {
    if is_on_the_way(cell, legs) { result[cell] is :disputed(_) }
  }

  // Nobody can step from one country straight into the other.
  claim every here in 0..cell_count {
    every there in 0..cell_count {
      if are_side_by_side(here, there) and result[here] == :held(:vesper) {
        result[there] != :held(:matin)
      }
    }
  }

  // No republic is ever given the other's port.
  claim result[land.ports.west] != :held(:matin) and result[land.ports.east] != :held(:vesper)

  // One that holds any land holds its own port, unless the other can walk there too.
  claim if not result.has(:disputed(:claimed_by_both)) {
    (not result.has(:held(:vesper)) or result[land.ports.west] == :held(:vesper))
      and (not result.has(:held(:matin)) or result[land.ports.east] == :held(:matin))
  }

  // One whose port is under the line, or the middle of a gap, holds nothing.
  claim if is_on_the_way(land.ports.west, legs) { not result.has(:held(:vesper)) }
  claim if is_on_the_way(land.ports.east, legs) { not result.has(:held(:matin)) }

  // A line that doesn't part the ports gives each republic nothing.
  claim if result.has(:disputed(:claimed_by_both)) {
    not result.has(:held(:vesper)) and not result.has(:held(:matin))
  }

  is_wall = walls_of(legs)
  is_open = List.filled_by(cell_count, cell => land.ground.is_land(cell) and not is_wall[cell])
  prove open_land(legs, land) == is_open
  west = walk.reach(is_open, land.ports.west)
  east = walk.reach(is_open, land.ports.east)

  // Two walks that meet cover the same ground.
  prove every cell in 0..cell_count {
    (not west[cell] or east[cell] == east[land.ports.west])
      and (not east[cell] or west[cell] == west[land.ports.east])
  } by {
    if west[cell] {
      walk.none_crosses(east, land.ports.west, cell, open_land(legs, land))
    }

    // The same goes for the walk from the east.
    if east[cell] {
      walk.none_crosses(west, land.ports.east, cell, open_land(legs, land))
    }
  }

  // A belt that reaches a port goes round it.
  var strip = disputed_strip(legs)
  if not is_wall[land.ports.west] { strip[land.ports.west] = none }
  if not is_wall[land.ports.east] { strip[land.ports.east] = none }
  List.filled_by(cell_count, cell => standing(strip[cell], west[cell], east[cell]))
}

pub spec fn is_under_line(cell: Cell, legs: [Leg]) -> Bool {
  any leg in legs { leg is :drawn(way) and cells_under(way).has(cell) }
}

// Within 550 meters of where a leg that has no line is guessed to run.
pub spec fn is_near_gap(cell: Cell, legs: [Leg]) -> Bool {
  any leg in legs {
    leg is not :drawn(_)
      and any spot in cells_under(leg.way()) { grid.distance(cell, spot) <= 11.0 }
  }
}

// Under the line, or where a leg that has none is guessed to run.
pub spec fn is_on_the_way(cell: Cell, legs: [Leg]) -> Bool {
  any leg in legs { cells_under(leg.way()).has(cell) }
}

// The land that can be walked on without crossing the line, or the middle of a gap in it.
pub spec fn open_land(legs: [Leg], land: Island) -> [Bool] {
  List.filled_by(cell_count, cell => land.ground.is_land(cell) and not is_on_the_way(cell, legs))
}

fn standing(strip: Dispute?, is_reached_from_west: Bool, is_reached_from_east: Bool) -> Standing {
  if strip is some(dispute) { return :disputed(dispute) }
  match (is_reached_from_west, is_reached_from_east) {
    (true, false) => :held(:vesper)
    (false, true) => :held(:matin)
    (true, true) => :disputed(:claimed_by_both)
    (false, false) => :disputed(:cut_off)
  }
}

// The cells that no walk may cross.
fn walls_of(legs: [Leg]) -> Layer<Bool> {
  claim every cell in 0..cell_count { result[cell] == is_on_the_way(cell, legs) }

  var is_wall = List.filled(cell_count, false)
  for cell in legs.flat_map(leg => cells_under(leg.way())) { is_wall[cell] = true }
  is_wall
}

// The cells that neither republic may have: those under the line, and a belt round each gap in it.
fn disputed_strip(legs: [Leg]) -> Layer<Dispute?> {
  claim every cell in 0..cell_count {
    (result[cell] == :on_the_line) == is_under_line(cell, legs)
      and (result[cell] != :in_the_gap or is_near_gap(cell, legs))
      and result[cell] is none | some(:on_the_line | :in_the_gap)
  }

  var strip = List<Dispute?>.filled(cell_count, none)
  ends = sure_ends(legs)
  for leg in legs {
    invariant has_only_belts(strip, legs)

    if leg is :drawn(_) { continue }
    for spot in cells_under(leg.way()) {
      from_sure_end = ends.map(end => end.distance_to(center(spot))).min() else F64.infinity()
      for cell in grid.cells_near(
        center(spot),
        min(1.0 + belt_flare * from_sure_end, widest_belt),
      ) {
        invariant has_only_belts(strip, legs)

        prove grid.distance(cell, spot) <= 11.0
        prove is_near_gap(cell, legs)
        strip[cell] = :in_the_gap
      }
    }
  }

  spec belts = strip
  for done, leg in legs {
    invariant strip.size == cell_count and every cell in 0..cell_count {
      strip[cell]
        == if is_under_line(cell, legs[..done]) { some(:on_the_line) } else { belts[cell] }
    }

    :drawn(way) = leg else continue
    spec before = strip
    under = cells_under(way)
    for at, cell in under {
      invariant strip.size == cell_count and every other in 0..cell_count {
        strip[other] == if under[..at].has(other) { some(:on_the_line) } else { before[other] }
      }

      strip[cell] = :on_the_line
    }
  }

  strip
}

spec fn has_only_belts(strip: [Dispute?], legs: [Leg]) -> Bool {
  strip.size == cell_count and every cell in 0..cell_count {
    strip[cell] is none or (strip[cell] == :in_the_gap and is_near_gap(cell, legs))
  }
}

fn sure_ends(legs: [Leg]) -> List<Point> {
  var ends = List<Point>()
  for leg in legs {
    :drawn(way) = leg else continue
    ends.extend([center(way[0]), center(end_of(way))])
  }

  ends
}

// How many cells of land are under each flag. The line itself has no width, and isn't counted.
pub data Shares { vesper: Size = 0, matin: Size = 0, disputed: Size = 0 }

pub fn Shares.total(self) -> Int { @vesper + @matin + @disputed }

pub fn Shares.of(self, republic: Republic) -> Int {
  if republic == :vesper { @vesper } else { @matin }
}

pub fn shares(standings: Layer<Standing>, land: Island) -> Shares {
  claim result.vesper == acreage(standings, land, one => one == :held(:vesper))
  claim result.matin == acreage(standings, land, one => one == :held(:matin))
  claim result.disputed
    == acreage(standings, land, one => one is :disputed(why) and why != :on_the_line)
  claim result.vesper == 0 or standings.has(:held(:vesper))
  claim result.matin == 0 or standings.has(:held(:matin))

  var counted = Shares {}
  for cell, found in standings {
    if not land.ground.is_land(cell) { continue }
    match found {
      :held(:vesper) => counted.vesper += 1
      :held(:matin) => counted.matin += 1
      :disputed(:on_the_line) => {}
      :disputed(_) => counted.disputed += 1
    }
  }

  counted
}

spec fn acreage(standings: Layer<Standing>, land: Island, is_counted: fn(Standing) -> Bool) -> Int {
  range_list(0, cell_count).count(cell => land.ground.is_land(cell) and is_counted(standings[cell]))
}

// Each part is rounded so that the three add up to 100.
pub fn Shares.percents(self) -> Shares {
  claim result.total() == 100

  total = max(@total(), 1)
  vesper = (200 * @vesper + total) / (2 * total)
  held = (200 * (@vesper + @matin) + total) / (2 * total)
  Shares { vesper, matin: held - vesper, disputed: 100 - held }
}
