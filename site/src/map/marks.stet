// Paints the top layer of the map, which picks out a family or an article.
import browser
import ../land/grid { Point }
import ../land/island { Island }
import ../law/border { Leg }
import ../law/clause { Clause }
import ../people/census { Lot }
import ../people/family { Family }
import ./countries
import ./places
import ./sheet { Pen, fill, place_cell, stroke }

const highlighter = "#00a3a3"

pub fn paint_article(pen: Pen, clause: Clause, leg: Leg, land: Island) {
  stroke(pen, countries.border_line([leg]), "{highlighter}60", 12.0)
  if leg is :drawn(way) { ring(pen, place_cell(way[way.size - 1]), 8.0) }
  for id in clause.names {
    if land.landmarks.get(id) is some(mark) { ring(pen, place_cell(mark.site), 13.0) }
  }
}

pub fn paint_family(pen: Pen, one: Family, lot: Lot, size: F64) {
  places.paint_walk_to_work(pen, one, lot)
  (house, work) = (place_cell(one.house), place_cell(one.work))
  ring(pen, house, 12.5 * size)

  // The two tags go on opposite sides, so that neither covers the other.
  away = if house.y <= work.y { -size } else { size }
  tag(pen, "{one.surname}, {one.trade.title}", house + Point { x: 0.0, y: 27.0 * away }, size)
  tag(pen, one.trade.workplace, work - Point { x: 0.0, y: 17.0 * away }, size)
}

fn ring(pen: Pen, at: Point, radius: F64) {
  stroke(pen, sheet.circle(at, radius), "#fffaf0", 5.5)
  stroke(pen, sheet.circle(at, radius), highlighter, 3.0)
}

fn tag(pen: Pen, text: Str, at: Point, size: F64) {
  pen.font = "{14.0 * size}px {sheet.serif}"
  width = pen.measure_text(text).width + 12.0 * size
  plate = Path2D()
  plate.round_rect(at.x - width / 2.0, at.y - 10.0 * size, width, 20.0 * size, 4)
  fill(pen, plate, sheet.ink)

  pen.text_align = :center
  pen.text_baseline = :middle
  pen.fill_style = sheet.paper
  pen.fill_text(text, at.x, at.y + 1.0)
}
