// Decides where each eruption breaks out, and which way its lava runs. It knows nothing of the
// treaty, so an island's eruptions are the same whatever its commissioner writes.
import random
import ./grid { Cell, Point, cell_at, center, heading, middle }
import ./island { Island }
import ./lava { Flow, Lobe }

const tongue_count = 7
const most_steps = 110

// These are in cells. Each port has a wall that turns lava away.
const stride = 1.1
pub const port_wall_radius = 5.0
const summit_clearance = 3.0
const map_margin = 5.0

// Eruptions take the island's flanks in this order, or its mirror image, so that they spread round
// it. They're bearings in degrees, clockwise from east.
const flanks: [F64] = [92.0, -104.0, 56.0, -66.0, 126.0, -138.0, 84.0]

// One of the streams of lava that leave a vent.
data Tongue { at: Point, direction: Point, lean: F64, steps_at_sea: Int }

// `index` counts an island's eruptions from 0.
pub fn plan(land: Island, number: Int, index: Size, year: Int) -> Flow {
  var rng = random.stream(number, index + 1)
  flank = flanks[index % flanks.size] + 24.0 * (rng.float() - 0.5)
  outward = heading((if number % 2 == 1 { flank } else { 180.0 - flank }).to_radians())
  vent = cell_at(middle + outward * (12.0 + 12.0 * rng.float()))

  var tongues = List.filled_by(tongue_count, _ => Tongue {
    at: center(vent),
    direction: outward,
    lean: 0.5 * (rng.float() - 0.5),
    steps_at_sea: 4 + rng.below(11),
  })

  var lobes = List<Lobe>()
  for _ in 0..most_steps {
    for edit tongue in tongues {
      if tongue.advance(land, edit rng) is some(lobe) { lobes.push(lobe) }
    }
  }

  Flow { year, vent, lobes }
}

// Takes one step, and returns the lobe that it leaves. A tongue that has stopped leaves none.
fn Tongue.advance(edit self, land: Island, edit rng: random.Rng) -> Lobe? {
  if @steps_at_sea == 0 { return none }

  is_at_sea = not land.ground.is_land(cell_at(@at))
  lobe = Lobe { at: @at, radius: (if is_at_sea { 2.8 } else { 1.4 }) + 1.3 * rng.float() }
  if not has_room(land, lobe) {
    @steps_at_sea = 0
    return none
  }

  // On land it's drawn downhill and away from the peak, and in the sea it fans out.
  pull = if is_at_sea {
    @direction
  } else {
    unit(unit(@at - middle) - unit(land.ground.slope(cell_at(@at))) * 0.6)
  }

  wander = @lean * (if is_at_sea { 0.6 } else { 1.0 }) + 0.5 * rng.normal()
  @direction = unit(@direction + heading(pull.bearing() + wander) * 0.6)
  @at += @direction * stride
  if is_at_sea { @steps_at_sea -= 1 }
  lobe
}

fn unit(vector: Point) -> Point { heading(vector.bearing()) }

fn has_room(land: Island, lobe: Lobe) -> Bool {
  offset = lobe.at - middle
  gap = lobe.radius + map_margin
  offset.x.abs() + gap < middle.x
    and offset.y.abs() + gap < middle.y
    and offset.length() > lobe.radius + summit_clearance
    and [land.ports.west, land.ports.east].all(port => {
      lobe.at.distance_to(center(port)) > lobe.radius + port_wall_radius
    })
}
