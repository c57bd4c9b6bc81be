// Paints the top layer of the map, which picks out a family or an article, or sketches an offer.
import browser
import ../clerk { Offer }
import ../land/grid { Point }
import ../land/island { Island }
import ../land/ways { end_of }
import ../law/border { Leg }
import ../law/clause { Clause }
import ../people/census { Lot }
import ../people/family { Family }
import ./countries
import ./places
import ./sheet { Pen, fill, place_cell, stroke }
import ./symbols

const highlighter = "#00a3a3"
const pencil = "#0b57d0"
const comfort = "#14753a"

pub fn paint_article(pen: Pen, clause: Clause, leg: Leg, land: Island) {
  stroke(pen, countries.border_line([leg]), "{highlighter}60", 12.0)
  if leg is :drawn(way) { ring(pen, place_cell(end_of(way)), 8.0) }
  for id in clause.names {
    if land.landmarks.get(id) is some(mark) { ring(pen, place_cell(mark.site), 13.0) }
  }
}

pub fn paint_family(pen: Pen, one: Family, lot: Lot, size: F64) {
  places.paint_walk_to_work(pen, one, lot)
  (house, work) = (place_cell(one.house), place_cell(one.work))
  ring(pen, house, 12.5 * size)

  // The two tags go on opposite sides, so that neither covers the other.
  away = if house.y <= work.y { -size } else { size }
  tag(pen, "{one.surname}, {one.trade.title}", house + Point { x: 0.0, y: 27.0 * away }, size)
  tag(pen, one.trade.workplace, work - Point { x: 0.0, y: 17.0 * away }, size)
}

// The line is a row of blue dots, so that it can't be taken for the border. Like the border, it
// isn't drawn across a gap.
pub fn paint_offer(pen: Pen, offer: Offer, families: [Family], size: F64) {
  line = countries.border_line(offer.legs)
  stroke(pen, line, sheet.halo, 7.0 * size, dashes: [0.1, 9.0 * size])
  stroke(pen, line, pencil, 4.6 * size, dashes: [0.1, 9.0 * size])
  for id in offer.put_right { badge(pen, families[id], symbols.tick, comfort, size) }
  for id in offer.upset {
    badge(pen, families[id], symbols.cross, countries.alarm, size)
  }
}

fn badge(pen: Pen, one: Family, symbol: Str, color: Str, size: F64) {
  ring(pen, place_cell(one.house), 11.0 * size, color: color)
  pen.save()
  pen.translate(place_cell(one.house).x, place_cell(one.house).y)
  pen.scale(size, size)
  pen.translate(-10, -10)
  fill(pen, sheet.circle(Point { x: 0.0, y: 0.0 }, 7.0), color)
  stroke(pen, Path2D(symbol), "#ffffff", 1.8)
  pen.restore()
}

fn ring(pen: Pen, at: Point, radius: F64, color: Str = highlighter) {
  stroke(pen, sheet.circle(at, radius), sheet.halo, 5.5)
  stroke(pen, sheet.circle(at, radius), color, 3.0)
}

fn tag(pen: Pen, text: Str, at: Point, size: F64) {
  pen.font = "{14.0 * size}px {sheet.serif}"
  width = pen.measure_text(text).width + 12.0 * size
  plate = Path2D()
  plate.round_rect(at.x - width / 2.0, at.y - 10.0 * size, width, 20.0 * size, 4)
  fill(pen, plate, sheet.ink)

  pen.text_align = :center
  pen.text_baseline = :middle
  pen.fill_style = sheet.paper
  pen.fill_text(text, at.x, at.y + 1.0)
}
