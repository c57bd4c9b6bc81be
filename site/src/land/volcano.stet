// Decides where each eruption breaks out, and which way its lava runs. It knows nothing of the
// treaty, so an island's eruptions are the same whatever its commissioner writes.
import math { tau }
import random
import ./grid { Cell, Point, cell_at, center, heading, middle }
import ./island { Island }
import ./lava { Flow, Lobe }

const tongue_count = 9
const most_steps = 110

// These are in cells. Each port has a wall that turns lava away.
const stride = 1.1
pub const port_wall_radius = 5.0
const summit_clearance = 3.0
const map_margin = 5.0

// Eruptions take the island's flanks in this order, or its mirror image, so that they spread round
// it. They're bearings in degrees, clockwise from east.
const flanks: [F64] = [92.0, -104.0, 56.0, -66.0, 126.0, -138.0, 84.0]

// One of the streams of lava that leave a vent.
data Tongue { at: Point, direction: Point, lean: F64, steps_at_sea: Int }

// `index` counts an island's eruptions from 0.
pub fn plan(land: Island, number: Int, index: Size, year: Int) -> Flow {
  claim result.year == year

  var rng = random.stream(number, index + 1)
  flank = flanks[index % flanks.size] + 24.0 * (rng.float() - 0.5)
  outward = heading((if number % 2 == 1 { flank } else { 180.0 - flank }).to_radians())

  // The first vent opens below the springs, so that it bends a stream and doesn't end it.
  from_peak = if index == 0 { 19.0 } else { 9.0 + 13.0 * rng.float() }
  vent = weak_spot(land, middle + outward * from_peak)

  var tongues = List.filled_by(tongue_count, _ => Tongue {
    at: center(vent),
    direction: outward,
    lean: 0.7 * (rng.float() - 0.5),
    steps_at_sea: 3 + rng.below(11),
  })

  var lobes = List<Lobe>()
  for step in 0..most_steps {
    for edit tongue in tongues {
      lobe = tongue.advance(land, step, edit rng) else continue
      lobes.extend([lobe, toe_of(lobe, edit rng)].filter(one => has_room(land, one)))
    }
  }

  Flow { year, vent, lobes }
}

// The rock is thinnest where water has cut it, so a vent opens in a stream's bed if one is near.
// That's what turns the stream aside.
fn weak_spot(land: Island, near: Point) -> Cell {
  streams = land.landmarks.filter(mark => mark.kind == :stream and mark.stands())
  beds = streams.flat_map(mark => {
    land.stream(mark).filter(cell => grid.distance(cell, mark.site) > 4.0)
  })

  nearest = beds.min_by(cell => center(cell).distance_to(near)) else return cell_at(near)
  if center(nearest).distance_to(near) < 8.0 { nearest } else { cell_at(near) }
}

// Takes one step, and returns the lobe that it leaves. A tongue that has stopped leaves none.
fn Tongue.advance(edit self, land: Island, step: Int, edit rng: random.Rng) -> Lobe? {
  if @steps_at_sea == 0 { return none }

  // A tongue swells as it goes down, and in the sea it starts wide and tapers.
  is_at_sea = not land.ground.is_land(cell_at(@at))
  girth = if is_at_sea {
    1.6 + 0.3 * F64(min(@steps_at_sea, 7))
  } else {
    min(1.1 + 0.08 * F64(step), 2.0)
  }

  lobe = Lobe { at: @at, radius: girth * (0.75 + 0.5 * rng.float()) }
  if not has_room(land, lobe) {
    @steps_at_sea = 0
    return none
  }

  // On land it's drawn downhill and away from the peak, and in the sea it fans out.
  pull = if is_at_sea {
    @direction
  } else {
    unit(unit(@at - middle) - unit(land.ground.slope(cell_at(@at))) * 0.7)
  }

  @direction = unit(@direction + heading(pull.bearing() + @lean + 0.6 * rng.normal()) * 0.6)
  @at += @direction * stride
  if is_at_sea { @steps_at_sea -= 1 }
  lobe
}

// A small lobe that breaks out of a larger one's rim, which makes a flow's edge ragged.
fn toe_of(lobe: Lobe, edit rng: random.Rng) -> Lobe {
  Lobe { at: lobe.at + heading(tau * rng.float()) * lobe.radius, radius: 0.8 + 0.6 * rng.float() }
}

fn unit(vector: Point) -> Point { heading(vector.bearing()) }

fn has_room(land: Island, lobe: Lobe) -> Bool {
  offset = lobe.at - middle
  gap = lobe.radius + map_margin
  offset.x.abs() + gap < middle.x
    and offset.y.abs() + gap < middle.y
    and offset.length() > lobe.radius + summit_clearance
    and [land.ports.west, land.ports.east].all(port => {
      lobe.at.distance_to(center(port)) > lobe.radius + port_wall_radius
    })
}
