import ./grid { cell_count }
import ./samples { at, island_on, pyramid_height, shaped }

test "the main shore is all the shore there is, apart from an islet's" {
  islet = at(20, 20)
  land = island_on(shaped(point => if grid.cell_at(point) == islet {
    5.0
  } else {
    pyramid_height(point)
  }))

  for cell in 0..cell_count {
    expect land.is_on_main_shore(cell) == land.shore.cells.has(cell)
    expect land.ground.is_shore(cell) == (land.is_on_main_shore(cell) or cell == islet)
  }
}
