// Finds where someone could walk without crossing a wall. It's how the sea is told from a lagoon,
// and one country from another.
import ./grid { Cell, Layer, cell_count, columns }

pub spec fn are_side_by_side(a: Int, b: Int) -> Bool {
  b == a + 1 or b == a - 1 or b == a + columns or b == a - columns
}

pub spec data Path { cells: List<Int> }

// Whether a path leads from one cell to another, a step at a time, over open cells alone.
pub spec fn leads(path: Path, from: Int, to: Int, is_open: [Bool]) -> Bool {
  path.cells.first() == from
    and path.cells.last() == to
    and (every cell in path.cells { 0 <= cell < is_open.size and is_open[cell] })
    and (every i in 1..path.cells.size { are_side_by_side(path.cells[i - 1], path.cells[i]) })
}

pub spec fn is_joined(from: Int, to: Int, is_open: [Bool]) -> Bool {
  opaque

  any path: Path { leads(path, from, to, is_open) }
}

// Which cells can be reached from `start` by steps north, south, east and west over open cells.
pub fn reach(is_open: Layer<Bool>, start: Cell) -> Layer<Bool> {
  claim every cell in 0..cell_count { result[cell] == is_joined(start, cell, is_open) }
  claim result[start] == is_open[start] and (is_open[start] or not result.has(true))
  claim every cell in 0..cell_count {
    if result[cell] { is_open[cell] }
  }

  // The walk never stops short of a wall.
  claim every here in 0..cell_count {
    every there in 0..cell_count {
      if result[here] and are_side_by_side(here, there) and is_open[there] { result[there] }
    }
  }

  var walk = Walk { is_reached: List.filled(cell_count, false), queue: [] }
  proof joined_to_itself(start, is_open)
  walk.enter(is_open, start)

  var done = 0
  while done < walk.queue.size {
    // Each cell that has had its turn has let the walk into all of its open neighbors.
    invariant every i in 0..done {
      every there in 0..cell_count {
        if are_side_by_side(walk.queue[i], there) and is_open[there] { walk.is_reached[there] }
      }
    }

    invariant every cell in walk.queue { is_joined(start, cell, is_open) }

    here = walk.queue[done]
    prove every there in 0..cell_count {
      if are_side_by_side(here, there) and is_open[there] { is_joined(start, there, is_open) }
    } by {
      one_step_more(start, here, there, is_open)
    }

    walk.enter(is_open, here + 1)
    walk.enter(is_open, here - 1)
    walk.enter(is_open, here + columns)
    walk.enter(is_open, here - columns)
    done += 1
  }

  prove every cell in 0..cell_count {
    if is_joined(start, cell, is_open) { walk.is_reached[cell] }
  } by {
    none_crosses(walk.is_reached, start, cell, is_open)
  }

  walk.is_reached
}

proof fn path_joins(path: Path, from: Int, to: Int, is_open: [Bool]) {
  require leads(path, from, to, is_open)
  claim is_joined(from, to, is_open)
}

proof fn joined_to_itself(cell: Int, is_open: [Bool]) {
  require 0 <= cell < is_open.size
  claim if is_open[cell] { is_joined(cell, cell, is_open) }

  if is_open[cell] { path_joins(Path { cells: [cell] }, cell, cell, is_open) }
}

proof fn one_step_more(from: Int, here: Int, there: Int, is_open: [Bool]) {
  require is_joined(from, here, is_open), are_side_by_side(here, there)
  require 0 <= there < is_open.size and is_open[there]
  claim is_joined(from, there, is_open)

  prove every path: Path {
    if leads(path, from, here, is_open) { is_joined(from, there, is_open) }
  } by {
    path_joins(Path { cells: path.cells + [there] }, from, there, is_open)
  }
}

// No path leads into or out of a region that has all the open neighbors of its own cells.
pub proof fn none_crosses(region: [Bool], from: Int, to: Int, is_open: [Bool]) {
  require region.size == cell_count, is_open.size == cell_count
  require 0 <= from < cell_count, 0 <= to < cell_count
  require is_joined(from, to, is_open)
  require every here in 0..cell_count {
    every there in 0..cell_count {
      if region[here] and are_side_by_side(here, there) and is_open[there] { region[there] }
    }
  }

  claim is_open[from] and region[to] == region[from]

  prove every path: Path {
    if leads(path, from, to, is_open) { is_open[from] and region[to] == region[from] }
  } by {
    // By induction along the path.
    prove every i in 0..path.cells.size { region[path.cells[i]] == region[from] }
  }
}

type Walk { is_reached: Layer<Bool>, queue: List<Cell> }
  claim every cell in 0..cell_count {
    if @is_reached[cell] { @queue.has(cell) }
  }

fn Walk.enter(edit self, is_open: Layer<Bool>, cell: Int) {
  if 0 <= cell < cell_count and is_open[cell] and not @is_reached[cell] {
    @is_reached[cell] = true
    @queue.push(cell)
  }
}
