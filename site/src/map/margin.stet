// Paints what goes round the island: the title, the compass, the scale and the frame.
import browser
import ../land/grid { Point }
import ./places { Disc }
import ./sheet { Pen, fill, height, ink, serif, stroke, width }

// A line of the title. `at` is the left end of its baseline.
pub data Line { text: Text, face: Text, points: F64, at: Point }

pub fn title(island_name: Str, year: Int) -> List<Line> {
  [
    Line { text: island_name, face: "italic", points: 34.0, at: Point { x: 30.0, y: 58.0 } },
    Line {
      text: "as surveyed in {year}",
      face: "normal",
      points: 15.0,
      at: Point { x: 31.0, y: 81.0 },
    },
  ]
}

pub fn Line.font(self) -> Text { "{@face} {@points}px {serif}" }

// The part of the sheet that a line of this length covers, with room for a name's halo.
pub fn Line.covered(self, length: F64) -> List<Disc> {
  steps = (2.0 * length / @points).ceil()
  List.filled_by(steps.to_int_clamped() + 1, i => Disc {
    at: @at + Point { x: length * F64(i) / steps, y: -0.3 * @points },
    radius: 0.6 * @points + 3.0,
  })
}

pub fn paint(pen: Pen, island_name: Str, year: Int) {
  pen.fill_style = ink
  for line in title(island_name, year) {
    pen.font = line.font()
    pen.fill_text(line.text, line.at.x, line.at.y)
  }

  paint_compass(pen, Point { x: width - 62.0, y: 76.0 })
  paint_scale(pen, Point { x: 32.0, y: height - 36.0 })

  frame = Path2D()
  frame.rect(9, 9, width - 18.0, height - 18.0)
  stroke(pen, frame, "{ink}a0", 1.0)
}

fn paint_compass(pen: Pen, at: Point) {
  pen.save()
  pen.translate(at.x, at.y)
  pen.font = "15px {serif}"
  pen.text_align = :center
  pen.fill_text("N", 0, -35)
  stroke(pen, sheet.circle(Point { x: 0.0, y: 0.0 }, 18.0), "{ink}a0", 0.8)
  for _ in 0..4 {
    needle = Path2D("M0 0l-5-5 5-25 5 25z")
    fill(pen, needle, sheet.paper)
    stroke(pen, needle, ink, 0.8)
    fill(pen, Path2D("M0 0v-30l5 25z"), ink)
    pen.rotate(90.0.to_radians())
  }

  pen.restore()
}

fn paint_scale(pen: Pen, at: Point) {
  quarter = 250.0 / grid.cell_meters * sheet.cell_size
  for i in 0..4 {
    block = Path2D()
    block.rect(at.x + F64(i) * quarter, at.y, quarter, 4)
    fill(pen, block, if i % 2 == 0 { ink } else { sheet.paper })
    stroke(pen, block, ink, 0.8)
  }

  pen.fill_style = ink
  pen.font = "italic 13px {serif}"
  pen.fill_text("one kilometer", at.x, at.y - 7.0)
}
