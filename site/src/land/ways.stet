// A way across the map is a list of cells that are joined by straight lines.
import ./grid { Cell, all_steps, beside, cell_at, cell_count, center, distance }

pub fn end_of(way: [Cell]) -> Cell { way[way.size - 1] }

// Every cell that a way passes through. Each touches the one before, at least by a corner.
pub fn cells_under(way: [Cell]) -> List<Cell> {
  var cells = List<Cell>()
  for i, corner in way {
    if i == 0 {
      cells.push(corner)
      continue
    }

    start = center(way[i - 1])
    offset = center(corner) - start
    steps = max(offset.x.abs(), offset.y.abs()).to_int_clamped()
    for step in 1..=steps {
      cells.push(cell_at(start + offset * (F64(step) / F64(steps))))
    }
  }

  cells
}

data Visit { total: F64, cell: Cell }

fn is_cheaper(a: Visit, b: Visit) -> Bool { a.total < b.total }

// Dijkstra's search. `cost` is the price of crossing a cell, and has to be more than zero.
// It's none for a cell that can't be crossed.
pub fn cheapest(from: Cell, to: Cell, cost: fn(Cell) -> F64?) -> List<Cell> {
  claim result.first() == from and result.last() == to
  claim every cell in result { cell == from or cell == to or cost(cell) is not none }

  // It searches from the far end, so that the way can be read off in order.
  var totals = List.filled(cell_count, F64.infinity()), next = List.filled(cell_count, to)
  var waiting = Heap<Visit>()
  totals[to] = 0.0
  waiting.push(Visit { total: 0.0, cell: to }, is_cheaper)
  while waiting.pop(is_cheaper) is some(visit) {
    invariant every onward in next { onward == to or cost(onward) is not none }

    if visit.cell == from { break }
    if visit.total > totals[visit.cell] { continue }
    price = cost(visit.cell) else continue
    for step in all_steps {
      cell = beside(visit.cell, step)
      total = visit.total + price * distance(visit.cell, cell)
      if total < totals[cell] {
        (totals[cell], next[cell]) = (total, visit.cell)
        waiting.push(Visit { total, cell }, is_cheaper)
      }
    }
  }

  var way: List<Cell> = [from]
  while end_of(way) != to { way.push(next[end_of(way)]) }
  way
}
