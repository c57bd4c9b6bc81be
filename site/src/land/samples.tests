// Ground with simple shapes, on which a test's answers can be worked out by hand.
import ./grid { Cell, Point, cell_at, cell_count, center, middle }
import ./ground { Ground }

pub fn at(x: Int, y: Int) -> Cell { cell_at(Point { x: F64(x), y: F64(y) }) }

// A square island with a peak at (90, 75). Its shore is at x = 50 and 130, and y = 35 and 115.
pub fn pyramid_height(point: Point) -> F64 {
  405.0 - 10.0 * max((point.x - middle.x).abs(), (point.y - middle.y).abs())
}

pub fn shaped(height: fn(Point) -> F64) -> Ground {
  Ground(List.filled_by(cell_count, cell => height(center(cell))))
}

pub fn pyramid() -> Ground { shaped(pyramid_height) }

// The pyramid, with a pier from x = 60 to 70 that reaches north to y = 25.
pub fn pyramid_with_pier() -> Ground {
  shaped(point => {
    is_pier = 60.0 <= point.x <= 70.0 and 25.0 <= point.y < 35.0
    if is_pier { 3.0 } else { pyramid_height(point) }
  })
}
