// Paints what goes round the island: the title, the compass, the scale and the frame.
import browser
import ../land/grid { Point }
import ./sheet { Pen, fill, height, ink, serif, stroke, width }

pub fn paint(pen: Pen, island_name: Str, year: Int) {
  pen.fill_style = ink
  pen.font = "italic 34px {serif}"
  pen.fill_text(island_name, 30, 58)
  pen.font = "15px {serif}"
  pen.fill_text("as surveyed in {year}", 31, 81)

  paint_compass(pen, Point { x: width - 62.0, y: 76.0 })
  paint_scale(pen, Point { x: 32.0, y: height - 36.0 })

  frame = Path2D()
  frame.rect(9, 9, width - 18.0, height - 18.0)
  stroke(pen, frame, "{ink}a0", 1.0)
}

fn paint_compass(pen: Pen, at: Point) {
  pen.save()
  pen.translate(at.x, at.y)
  pen.text_align = :center
  pen.fill_text("N", 0, -35)
  stroke(pen, sheet.circle(Point { x: 0.0, y: 0.0 }, 18.0), "{ink}a0", 0.8)
  for _ in 0..4 {
    needle = Path2D("M0 0l-5-5 5-25 5 25z")
    fill(pen, needle, sheet.paper)
    stroke(pen, needle, ink, 0.8)
    fill(pen, Path2D("M0 0v-30l5 25z"), ink)
    pen.rotate(90.0.to_radians())
  }

  pen.restore()
}

fn paint_scale(pen: Pen, at: Point) {
  quarter = 250.0 / grid.cell_meters * sheet.cell_size
  for i in 0..4 {
    block = Path2D()
    block.rect(at.x + F64(i) * quarter, at.y, quarter, 4)
    fill(pen, block, if i % 2 == 0 { ink } else { sheet.paper })
    stroke(pen, block, ink, 0.8)
  }

  pen.fill_style = ink
  pen.font = "italic 13px {serif}"
  pen.fill_text("one kilometer", at.x, at.y - 7.0)
}
