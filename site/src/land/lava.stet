// A lava flow, and what it does to the ground.
import ./grid { Cell, Point, center }
import ./ground { Ground }

// Lava stands this many meters above what it covers, at the middle of a lobe.
const thickness = 42.0

// A flow is made of round lobes that overlap.
pub data Lobe { at: Point, radius: F64 }

// The lobes are in the order that they're laid down.
pub data Flow { year: Int, vent: Cell, lobes: List<Lobe> }

pub fn Flow.covers(self, cell: Cell) -> Bool {
  @lobes.any(lobe => lobe.at.distance_to(center(cell)) <= lobe.radius)
}

// The flow as it was partway through the eruption, from 0 at the start to 1 at the end.
pub fn Flow.so_far(self, progress: F64) -> Flow {
  count = (progress * F64(@lobes.size)).to_int_clamped(0, @lobes.size)
  Flow { ..self, lobes: @lobes[..count] }
}

pub fn Flow.poured_on(self, before: Ground) -> Ground {
  // The island never shrinks.
  claim every cell in 0..grid.cell_count {
    if before.is_land(cell) { result.is_land(cell) }
  }

  var heights = before.heights
  for lobe in @lobes {
    invariant keeps_land(before, heights)

    // A lobe slopes down to its rim, and in the sea its rim is the new shore.
    for cell in grid.cells_near(lobe.at, lobe.radius + 1.5) {
      out = lobe.at.distance_to(center(cell)) / lobe.radius
      top = max(before.heights[cell], 0.0) + thickness * (1.0 - out * out)
      if top > heights[cell] { heights[cell] = top }
    }
  }

  Ground(heights)
}

spec fn keeps_land(before: Ground, heights: [F64]) -> Bool {
  heights.size == grid.cell_count and every cell in 0..grid.cell_count {
    if before.is_land(cell) { heights[cell] > 0.0 }
  }
}
