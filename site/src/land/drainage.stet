// Where the rain goes. Water runs down the steepest slope, and fills each hollow until it spills.
import ./grid { Cell, Layer, all_steps, beside, cell_count, distance }
import ./ground { Ground }

// A lake's surface tilts this much toward its outlet, so that water can find the way across it.
const lake_tilt = 0.001

// `levels` has the height of the ground, or of the water that stands on it.
pub type Drainage { pub readonly levels: Layer<F64> }

data Visit { level: F64, cell: Cell }

fn is_lower(a: Visit, b: Visit) -> Bool { a.level < b.level }

// Floods the island from the sea upward, always at the lowest place that the water has reached.
pub fn Drainage.new(ground: Ground) -> Drainage {
  var levels = ground.heights.map(height => max(height, 0.0))
  var is_seen = ground.heights.map(height => height <= 0.0)
  var waiting = Heap<Visit>()
  for cell in 0..cell_count {
    if ground.is_shore(cell) {
      is_seen[cell] = true
      waiting.push(Visit { level: levels[cell], cell }, is_lower)
    }
  }

  while waiting.pop(is_lower) is some(visit) {
    for step in all_steps {
      cell = beside(visit.cell, step)
      if is_seen[cell] { continue }
      is_seen[cell] = true
      levels[cell] = max(levels[cell], visit.level + lake_tilt)
      waiting.push(Visit { level: levels[cell], cell }, is_lower)
    }
  }

  Drainage { levels }
}

// The cells that water passes on its way from a cell to the shore, including both.
pub fn Drainage.course(self, ground: Ground, from: Cell) -> List<Cell> {
  claim result.first() == from

  var course: List<Cell> = [from], here = from
  while not ground.is_shore(here) {
    here = @downhill(ground, here) else break
    course.push(here)
  }

  course
}

// The sea may touch a cell's corner, but water enters it only from the shore.
fn Drainage.downhill(self, ground: Ground, here: Cell) -> Cell? {
  var best: Cell? = none, steepest = 0.0
  for step in all_steps {
    there = beside(here, step)
    fall = (@levels[here] - @levels[there]) / distance(here, there)
    if ground.is_land(there) and fall > steepest { (best, steepest) = (there, fall) }
  }

  best
}
