// Paints the bottom layer of the map: the sea, the relief, the lava and the lakes.
import browser
import ../history { Era }
import ../land/grid { Layer, Point, cell_count, columns, rows }
import ../land/ground { Ground }
import ../land/island { Island }
import ../land/lava { Flow, Lobe }
import ./outline
import ./sheet { Pen, fill, stroke }

pub const sea = "#bfd5d0"
pub const water = "#2f7fb8"

const contour_meters = 50.0

// Lava weathers from the first of these to the last, a shade for each generation.
const lava_shades: [Str] = ["#6a5d5b", "#9a8d82", "#b7ab97", "#c9bfa5", "#d5ccae"]

pub fn paint(pen: Pen, era: Era, first_ground: Ground) {
  coast = coastline(era.land.ground)
  paint_sea(pen, era.land)
  fill(pen, coast, "#f1e9cc")

  pen.save()
  pen.clip(coast, :nonzero)
  for i, flow in era.flows { paint_lava(pen, flow, era.flows.size - 1 - i) }
  paint_shading(pen, era.land.ground)
  paint_contours(pen, era.land.ground)
  stroke(pen, coastline(first_ground), "{sheet.halo}c0", 1.3, dashes: [1.0, 3.5])
  paint_lakes(pen, era.land)
  pen.restore()

  stroke(pen, coast, sheet.ink, 1.3)
}

pub fn coastline(land: Ground) -> Path2D { sheet.shape(outline.loops(land.heights, 0.0)) }

// An engraver shows the sea by lines that echo the coast, farther apart as they go out.
fn paint_sea(pen: Pen, land: Island) {
  pen.fill_style = sea
  pen.fill_rect(0, 0, sheet.width, sheet.height)

  inland: Layer<F64> = List.filled_by(cell_count, cell => {
    if land.ground.is_land(cell) { 1.0 } else { -land.shore_distances[cell] }
  })

  for i, cells_out in [11.5, 8.0, 5.4, 3.4, 1.9] {
    echo = sheet.shape(outline.loops(inland, -cells_out))
    fill(pen, echo, "#ffffff1c")
    stroke(pen, echo, "rgb(47 92 104 / {0.1 + 0.07 * F64(i)})", 0.7)
  }
}

fn paint_lava(pen: Pen, flow: Flow, age: Int) {
  field = lobes_shape(flow.lobes, 1.0)
  stroke(pen, field, "#4a3c3470", 1.2)
  fill(pen, field, lava_shades[min(age, lava_shades.size - 1)])
}

pub fn lobes_shape(lobes: [Lobe], scale: F64) -> Path2D {
  path = Path2D()
  for lobe in lobes {
    sheet.add_circle(path, sheet.place(lobe.at), lobe.radius * scale * sheet.cell_size)
  }

  path
}

// The light comes from the north-west. Each cell is one dot of a small picture, which the browser
// blurs as it enlarges it.
fn paint_shading(pen: Pen, land: Ground) {
  var dots = List<u8>()
  for cell in 0..cell_count {
    slope = land.slope(cell)
    light = (slope.x + slope.y) / (slope.length() + 30.0)
    dots.extend(if light > 0.0 { [u8(255), 252, 240] } else { [u8(74), 58, 62] })
    dots.push(u8((light.abs() * 125.0).to_int_clamped(0, 255)))
  }

  small = OffscreenCanvas(columns, rows)
  small_pen = small.get_context("2d") else return
  small_pen.put_image_data(ImageData(dots, columns, rows), 0, 0)
  pen.draw_image(small, 0, 0, sheet.width, sheet.height)
}

fn paint_contours(pen: Pen, land: Ground) {
  for i in 1..18 {
    contour = sheet.shape(outline.loops(land.heights, F64(i) * contour_meters))
    stroke(pen, contour, "#6b4a2648", if i % 4 == 0 { 1.0 } else { 0.5 })
  }
}

// Water ponds where lava has dammed it. The smallest puddles are left off the map.
fn paint_lakes(pen: Pen, land: Island) {
  depths = List.filled_by(cell_count, cell => {
    if land.ground.is_land(cell) {
      land.drainage.levels[cell] - land.ground.heights[cell]
    } else {
      0.0
    }
  })

  lakes = sheet.shape(outline.loops(depths, 3.0).filter(points => points.size > 14))
  fill(pen, lakes, "#8fbbd0")
  stroke(pen, lakes, water, 0.7)
}

// A stream widens on its way down.
pub fn paint_streams(pen: Pen, land: Island) {
  for mark in land.landmarks {
    if mark.kind != :stream or not mark.stands() { continue }
    points = outline.smoothed(land.stream(mark))
    for third in 0..3 {
      stroke(pen, sheet.line(points[third * points.size / 3..]), water, 1.6 + 0.6 * F64(third))
    }
  }
}
