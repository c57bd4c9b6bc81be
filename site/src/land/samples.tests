// Ground with simple shapes, on which a test's answers can be worked out by hand.
import ./grid { Cell, Point, cell_at, cell_count, center, middle }
import ./ground { Ground }
import ./island { Island, Ports }
import ./landmark { Landmark }
import ./lava { Flow, Lobe }

pub fn at(x: Int, y: Int) -> Cell { cell_at(Point { x: F64(x), y: F64(y) }) }

// A square island with a peak at (90, 75). Its shore is at x = 50 and 130, and y = 35 and 115.
pub fn pyramid_height(point: Point) -> F64 {
  405.0 - 10.0 * max((point.x - middle.x).abs(), (point.y - middle.y).abs())
}

pub fn shaped(height: fn(Point) -> F64) -> Ground {
  Ground(List.filled_by(cell_count, cell => height(center(cell))))
}

pub fn pyramid() -> Ground { shaped(pyramid_height) }

// The pyramid, with a pier from x = 60 to 70 that reaches north to y = 25.
pub fn pyramid_with_pier() -> Ground {
  shaped(point => {
    is_pier = 60.0 <= point.x <= 70.0 and 25.0 <= point.y < 35.0
    if is_pier { 3.0 } else { pyramid_height(point) }
  })
}

// The ids of the landmarks on a sample island.
pub const west_cape = 0
pub const east_cape = 1
pub const south_cape = 2
pub const summit = 3
pub const chapel = 4
pub const brook = 5

pub fn island_on(ground: Ground) -> Island {
  marks = [
    Landmark { name: "West Cape", kind: :cape, site: at(50, 35) },
    Landmark { name: "East Cape", kind: :cape, site: at(130, 35) },
    Landmark { name: "South Cape", kind: :cape, site: at(110, 115) },
    Landmark { name: "the summit", kind: :summit, site: at(90, 75) },
    Landmark { name: "the chapel", kind: :chapel, site: at(100, 55) },
    Landmark { name: "the Brook", kind: :stream, site: at(90, 90) },
  ]
  Island(ground, marks, Ports { west: at(52, 75), east: at(128, 75) })
}

// A flow of one lobe, in 1808.
pub fn blob(x: Int, y: Int, radius: F64) -> Flow {
  Flow { year: 1808, vent: at(x, y), lobes: [Lobe { at: center(at(x, y)), radius }] }
}
