// Finds where someone could walk without crossing a wall. It's how the sea is told from a lagoon,
// and one country from another.
import ./grid { Cell, Layer, cell_count, columns }

pub spec fn are_side_by_side(a: Int, b: Int) -> Bool {
  b == a + 1 or b == a - 1 or b == a + columns or b == a - columns
}

// Which cells can be reached from `start` by steps north, south, east and west over open cells.
pub fn reach(is_open: Layer<Bool>, start: Cell) -> Layer<Bool> {
  claim result[start] == is_open[start]
  claim every cell in 0..cell_count {
    if result[cell] { is_open[cell] }
  }

  // The walk never stops short of a wall.
  claim every here in 0..cell_count {
    every there in 0..cell_count {
      if result[here] and are_side_by_side(here, there) and is_open[there] { result[there] }
    }
  }

  var walk = Walk { is_reached: List.filled(cell_count, false), queue: [] }
  walk.enter(is_open, start)

  var done = 0
  while done < walk.queue.size {
    // Each cell that has had its turn has let the walk into all of its open neighbors.
    invariant every i in 0..done {
      every there in 0..cell_count {
        if are_side_by_side(walk.queue[i], there) and is_open[there] { walk.is_reached[there] }
      }
    }

    here = walk.queue[done]
    walk.enter(is_open, here + 1)
    walk.enter(is_open, here - 1)
    walk.enter(is_open, here + columns)
    walk.enter(is_open, here - columns)
    done += 1
  }

  walk.is_reached
}

type Walk { is_reached: Layer<Bool>, queue: List<Cell> }
  claim every cell in 0..cell_count {
    if @is_reached[cell] { @queue.has(cell) }
  }

fn Walk.enter(edit self, is_open: Layer<Bool>, cell: Int) {
  if 0 <= cell < cell_count and is_open[cell] and not @is_reached[cell] {
    @is_reached[cell] = true
    @queue.push(cell)
  }
}
