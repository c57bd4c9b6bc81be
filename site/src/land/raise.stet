// Raises a new island out of the sea. The same number always gives the same island.
import math { pi, tau }
import random
import extra/perlin { Noise }
import ./grid { Cell, Point, cell_at, cell_count, center, heading, middle }
import ./ground { Ground }
import ./island { Island, Ports }
import ./landmark { Kind, Landmark }
import ./names
import ./shore { Shore }
import ./walk

const peak_meters = 900.0
const valley_meters = 16.0

// These are in cells.
const coast_radius = 43.0
const spring_radius = 15.0

// The island is this much wider than it's tall.
const stretch = 1.2

// Bearings in degrees, clockwise from east. No stream runs due east or west, where the ports are.
const cape_bearings: [F64] = [-120.0, -60.0, -8.0, 58.0, 122.0, 188.0]
const valley_bearings: [F64] = [-148.0, -92.0, -38.0, 36.0, 88.0, 146.0]

// Every island lists its capes, then its streams and then its summit, so these ids are the same on
// all of them.
pub const north_west_cape = 0
pub const north_east_cape = 1
pub const south_stream = 10
pub const summit = 12

data Headland { bearing: F64, reach: F64 }

// All that's left to chance in the island's shape.
data Shape { headlands: List<Headland>, valleys: List<F64>, warp: Noise, roughness: Noise }

pub fn island(number: Int) -> Island {
  claim result.has_names_left(0) and result.is_surveyed()

  var rng = random.stream(number, 0)
  shape = Shape {
    headlands: cape_bearings.map(degrees => Headland {
      bearing: near(edit rng, degrees, 12.0),
      reach: 6.0 + 7.0 * rng.float(),
    }),
    valleys: valley_bearings.map(degrees => near(edit rng, degrees, 8.0)),
    warp: Noise { grid_spacing: 34.0, seed: rng.next(), octaves: 3 },
    roughness: Noise { grid_spacing: 16.0, seed: rng.next(), octaves: 3 },
  }

  land = shape.ground()
  landmarks = shape.capes(land, edit rng) + shape.springs(edit rng) + monuments(edit rng)
  Island(land, landmarks, Ports { west: port(land, pi - 0.1), east: port(land, 0.1) })
}

// A bearing in radians, up to `spread` degrees either side of the one given.
fn near(edit rng: random.Rng, degrees: F64, spread: F64) -> F64 {
  (degrees + spread * (2.0 * rng.float() - 1.0)).to_radians()
}

fn angle_between(a: F64, b: F64) -> F64 { ((a - b + pi).floor_mod(tau) - pi).abs() }

// A hump that's 1 at zero, and has nearly gone by 2.
fn bell(x: F64) -> F64 {
  if x > 3.0 { 0.0 } else { (-x * x).exp() }
}

// Where a point would be on a round island with straight valleys, measured from its peak.
fn Shape.unbent(self, point: Point) -> Point {
  offset = point - middle
  bend = Point { x: @warp.sample(point.x, point.y), y: @warp.sample(point.x + 500.0, point.y) }
  Point { x: offset.x / stretch, y: offset.y } + bend * min(offset.length() / 4.0, 6.0)
}

fn Shape.height(self, point: Point) -> F64 {
  offset = @unbent(point)
  (radius, bearing) = (offset.length(), offset.bearing())
  coast = coast_radius + @headlands.sum(
    headland => headland.reach * bell(angle_between(bearing, headland.bearing) / 0.2)
  )

  // Headlands shape only the lower slopes, so that the cone above them stays round.
  climb = 1.0 - radius / coast
  cone = max(1.0 - radius / coast_radius, 0.0)
  slope = peak_meters * (0.3 * climb + 0.7 * cone * cone * cone)

  valley = @valleys.sum(valley => bell(angle_between(bearing, valley) * radius / 3.0))
  slope
    - valley_meters * valley * min(radius / spring_radius, 1.0)
    + 16.0 * @roughness.sample(point.x, point.y)
}

// Rocks that aren't joined to the island are sunk.
fn Shape.ground(self) -> Ground {
  heights = List.filled_by(cell_count, cell => @height(center(cell)))
  is_joined = walk.reach(heights.map(height => height > 0.0), cell_at(middle))
  Ground(List.filled_by(cell_count, cell => {
    if is_joined[cell] { heights[cell] } else { min(heights[cell], -1.0) }
  }))
}

// Each headland's cape is the part of its shore that's farthest out.
fn Shape.capes(self, land: Ground, edit rng: random.Rng) -> List<Landmark> {
  claim result.all_distinct(mark => mark.name)
  claim every mark in result { names.is_for_cape(mark.name) }

  coast = Shore(land)
  cape_names = names.for_capes(edit rng, @headlands.size)
  List.filled_by(@headlands.size, i => {
    bearing = @headlands[i].bearing
    tips = coast.cells.filter(cell => angle_between(@unbent(center(cell)).bearing(), bearing) < 0.2)
    site = tips.max_by(cell => center(cell).distance_to(middle)) else panic("a shore has a gap")
    Landmark { name: cape_names[i], kind: :cape, site }
  })
}

fn Shape.springs(self, edit rng: random.Rng) -> List<Landmark> {
  claim result.all_distinct(mark => mark.name)
  claim every mark in result { names.is_for_stream(mark.name) }

  stream_names = names.for_streams(edit rng, @valleys.size)
  upper_slopes = grid.cells_near(middle, 2.0 * spring_radius)
  sites = @valleys.map(valley => {
    valley_head = heading(valley) * (spring_radius - 3.0 + 6.0 * rng.float())
    upper_slopes.min_by(cell => @unbent(center(cell)).distance_to(valley_head))
      else panic("the mountain has no slopes")
  })

  List.filled_by(sites.size, i => Landmark { name: stream_names[i], kind: :stream, site: sites[i] })
}

// The summit, and one monument on each of the four ridges that the border is likeliest to take.
fn monuments(edit rng: random.Rng) -> List<Landmark> {
  claim result.all_distinct(mark => mark.name)
  claim every mark in result { names.is_for_monument(mark.name) }

  var ridges = [-118.0, -64.0, 62.0, 118.0]
  rng.shuffle(edit ridges)
  sites = ridges.map(degrees => {
    cell_at(middle + heading(near(edit rng, degrees, 6.0)) * (23.0 + 8.0 * rng.float()))
  })

  [
    Landmark { name: "the summit", kind: :summit, site: cell_at(middle) },
    Landmark { name: names.for_chapel(edit rng), kind: :chapel, site: sites[0] },
    Landmark { name: "the Dragon Tree", kind: :tree, site: sites[1] },
    Landmark { name: "the Old Windmill", kind: :mill, site: sites[2] },
    Landmark { name: "the Hermit’s Cairn", kind: :cairn, site: sites[3] },
  ]
}

// A port stands a little back from its quay, with land all round it.
fn port(land: Ground, bearing: F64) -> Cell {
  quay = land.last_land(cell_at(middle), heading(bearing))
  sites = grid.cells_near(center(quay), 20.0).filter(site => {
    grid.cells_near(center(site), 2.0).all(cell => land.is_land(cell))
  })

  sites.min_by(site => grid.distance(site, quay)) else panic("there's no room for a port")
}
