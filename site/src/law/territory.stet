// Says whose each piece of land is. A republic holds the land that can be reached from its own
// port, and not from the other's, without crossing the border.
import ../land/grid { Cell, Layer, Point, cell_count, center }
import ../land/island { Island }
import ../land/walk { are_side_by_side }
import ./border { Leg }
import ./route

pub table Republic | title: Str | people: Str | port: Str {
  vesper           | "Vesper"   | "Vesperine" | "Port Vesper"
  matin            | "Matin"    | "Matinese"  | "Port Matin"
}

pub fn Republic.other(self) -> Republic {
  if self == :vesper { :matin } else { :vesper }
}

pub table Dispute | reason: Str {
  on_the_line     | "the border runs through it"
  in_the_gap      | "a flagged article leaves the border undrawn there"
  cut_off         | "the border cuts it off from both ports"
  claimed_by_both | "both ports are on its side of the border"
}

// There's no third case, so nothing can be left unaccounted for.
pub type Standing = held(Republic) | disputed(Dispute)

// The disputed belt round a gap widens at this rate from the ends of the line, up to this radius.
const belt_flare = 0.45
const widest_belt = 11.0

// A cell of the sea counts as cut off.
pub fn divide(legs: [Leg], land: Island) -> Layer<Standing> {
  // Nobody can step from one country straight into the other.
  claim every here in 0..cell_count {
    every there in 0..cell_count {
      if are_side_by_side(here, there) and result[here] == :held(:vesper) {
        result[there] != :held(:matin)
      }
    }
  }

  // No republic is ever given the other's port.
  claim result[land.ports.west] != :held(:matin) and result[land.ports.east] != :held(:vesper)

  walls = walls_of(legs)
  is_open = List.filled_by(cell_count, cell => walls[cell] is none and land.ground.is_land(cell))
  west = walk.reach(is_open, land.ports.west)
  east = walk.reach(is_open, land.ports.east)
  List.filled_by(cell_count, cell => standing(walls[cell], west[cell], east[cell]))
}

fn standing(wall: Dispute?, is_reached_from_west: Bool, is_reached_from_east: Bool) -> Standing {
  if wall is some(dispute) { return :disputed(dispute) }
  match (is_reached_from_west, is_reached_from_east) {
    (true, false) => :held(:vesper)
    (false, true) => :held(:matin)
    (true, true) => :disputed(:claimed_by_both)
    (false, false) => :disputed(:cut_off)
  }
}

// The cells that neither republic may cross: those under the line, and a belt round each gap in it.
fn walls_of(legs: [Leg]) -> Layer<Dispute?> {
  var walls = List<Dispute?>.filled(cell_count, none)
  ends = sure_ends(legs)
  for leg in legs {
    if leg is :drawn(_) { continue }
    for spot in route.cells_under(leg.way()) {
      from_sure_end = ends.map(end => end.distance_to(center(spot))).min() else F64.infinity()
      for cell in grid.cells_near(
        center(spot),
        min(1.0 + belt_flare * from_sure_end, widest_belt),
      ) {
        walls[cell] = :in_the_gap
      }
    }
  }

  for leg in legs {
    :drawn(way) = leg else continue
    for cell in route.cells_under(way) { walls[cell] = :on_the_line }
  }

  walls
}

fn sure_ends(legs: [Leg]) -> List<Point> {
  var ends = List<Point>()
  for leg in legs {
    :drawn(way) = leg else continue
    ends.extend([center(way[0]), center(way[way.size - 1])])
  }

  ends
}

// How many cells of land are under each flag. The line itself has no width, and isn't counted.
pub data Shares { vesper: Int = 0, matin: Int = 0, disputed: Int = 0 }

pub fn shares(standings: Layer<Standing>, land: Island) -> Shares {
  var counted = Shares {}
  for cell, found in standings {
    if not land.ground.is_land(cell) { continue }
    match found {
      :held(:vesper) => counted.vesper += 1
      :held(:matin) => counted.matin += 1
      :disputed(:on_the_line) => {}
      :disputed(_) => counted.disputed += 1
    }
  }

  counted
}

// Each part is rounded so that the three add up to 100.
pub fn Shares.percents(self) -> Shares {
  total = max(@vesper + @matin + @disputed, 1)
  vesper = (200 * @vesper + total) / (2 * total)
  held = (200 * (@vesper + @matin) + total) / (2 * total)
  Shares { vesper, matin: held - vesper, disputed: 100 - held }
}
