// The small pictures on the map. Each is an SVG path round its own origin.
import browser
import ../land/grid { Point }
import ../land/landmark { Kind }
import ./sheet { Pen }

pub const house = "M-4.5 4.5v-5l4.5-4.5 4.5 4.5v5z"
pub const port = "M-11 5v-7l3-3 3 3v-5h2v-2l3-4 3 4v2h2v5l3-3 3 3v7z"
pub const ruin = "M-4-4l8 8m0-8l-8 8"
pub const star = "M0-6l1.7 3.7 4 .4-3 2.8.8 4-3.5-2-3.5 2 .8-4-3-2.8 4-.4z"
pub const tick = "M-3.5 0l2.5 3 4.5-6"
pub const cross = "M-3-3l6 6m0-6l-6 6"

pub table for_landmark(kind: Kind) -> Str {
  :cape   => "M0-3.2l3.2 3.2-3.2 3.2-3.2-3.2z"
  :stream => "M-2.6 0a2.6 2.6 0 1 0 5.2 0a2.6 2.6 0 1 0-5.2 0z"
  :summit => "M-9 5l6-11h6l6 11z"
  :chapel => "M-4 5v-6l4-4 4 4v6zM0-5v-6M-2.5-8.5h5"
  :tree   => "M0 6v-6M-7-2a7 7 0 0 1 14 0q-7 3-14 0z"
  :mill   => "M-3.5 6l1.5-8h4l1.5 8zM-5.5-9l11 11M5.5-9l-11 11"
  :cairn  => "M-6 5v-3.5h12v3.5zM-4 1.5v-3.5h8v3.5zM-2-2v-3.5h4v3.5z"
  :cone   => "M-6 3.5l4-7h4l4 7z"
}

// A symbol has a pale halo, so that it shows on dark lava.
pub fn stamp(pen: Pen, symbol: Str, at: Point, body: Str, edge: Str = sheet.ink, size: F64 = 1.0) {
  path = Path2D(symbol)
  pen.save()
  pen.translate(at.x, at.y)
  pen.scale(size, size)
  sheet.stroke(pen, path, "{sheet.halo}c8", 3.6)
  sheet.fill(pen, path, body)
  sheet.stroke(pen, path, edge, 1.1)
  pen.restore()
}
