// Paints the two countries, the land in dispute, and the border between them.
import browser
import ../land/grid { Layer, all_steps, beside, cell_count }
import ../land/ground { Ground }
import ../land/island { Island }
import ../land/ways { end_of }
import ../law/border { Leg }
import ../law/territory { Republic, Standing }
import ../settlement { Settlement }
import ./outline
import ./sheet { Pen, fill, stroke }
import ./terrain

pub const alarm = "#b3261e"

// A canvas can't use the style sheet's colors, so a test holds these to those in style.css.
pub table color_of(republic: Republic) -> Str {
  :vesper => "#7d4bb0"
  :matin  => "#d98a0b"
}

// A darker shade, for lettering.
pub table ink_of(republic: Republic) -> Str {
  :vesper => "#5b3187"
  :matin  => "#8a5400"
}

pub fn paint(pen: Pen, settled: Settlement, former: [Leg], land: Island) {
  pen.save()
  pen.clip(terrain.coastline(land.ground), :nonzero)
  for republic in Republic.all {
    country = region(settled.standings, land.ground, standing => standing == :held(republic))
    tint(pen, country, color_of(republic))
    paint_former_border(pen, former, country)
  }

  hatch(pen, region(settled.standings, land.ground, standing => standing is :disputed(_)))
  pen.restore()

  // The streams go between the border's halo and its dashes, so that one that it follows still
  // shows.
  line = border_line(settled.legs)
  stroke(pen, line, sheet.halo, 6.5)
  terrain.paint_streams(pen, land)
  stroke(pen, line, sheet.ink, 2.6, dashes: [7.0, 5.5, 0.1, 5.5])
  for leg in settled.legs {
    :drawn(way) = leg else continue
    post = sheet.circle(sheet.place_cell(end_of(way)), 4.0)
    fill(pen, post, sheet.halo)
    stroke(pen, post, sheet.ink, 2.0)
  }
}

// Only the legs that are drawn are in it, so a gap in the border is a gap on the map.
pub fn border_line(legs: [Leg]) -> Path2D {
  path = Path2D()
  for leg in legs {
    if leg is :drawn(way) { path.add_path(sheet.line(outline.smoothed(way))) }
  }

  path
}

// The shape of the land that has some standing. It reaches a little way out to sea, so that the
// coast can trim it, and it meets the border in the middle of the border's cells.
fn region(standings: Layer<Standing>, land: Ground, is_wanted: fn(Standing) -> Bool) -> Path2D {
  var weights: Layer<F64> = List.filled(cell_count, 0.0)
  for cell, standing in standings {
    if not land.is_land(cell) or standing == :disputed(:on_the_line) or not is_wanted(standing) {
      continue
    }

    weights[cell] = 1.0
    for step in all_steps {
      next = beside(cell, step)
      if not land.is_land(next) { weights[next] = 1.0 }
      if land.is_land(next) and standings[next] == :disputed(:on_the_line) { weights[next] = 0.5 }
    }
  }

  sheet.shape(outline.loops(weights, 0.49))
}

// A colorist gives a country a pale wash, and a deeper ribbon round its edge.
fn tint(pen: Pen, country: Path2D, color: Str) {
  pen.save()
  pen.clip(country, :nonzero)
  fill(pen, country, "{color}2c")
  for thickness in [30.0, 20.0, 12.0] { stroke(pen, country, "{color}20", thickness) }
  pen.restore()
}

// It's kept off disputed land, where it could be taken for a line that fills the gap.
fn paint_former_border(pen: Pen, former: [Leg], country: Path2D) {
  pen.save()
  pen.clip(country, :nonzero)
  stroke(pen, border_line(former), "{sheet.halo}a0", 3.6)
  stroke(pen, border_line(former), "{sheet.ink}b0", 1.2)
  pen.restore()
}

fn hatch(pen: Pen, area: Path2D) {
  lines = Path2D()
  for i in 0..220 {
    lines.move_to(8 * i, 0)
    lines.line_to(F64(8 * i) - sheet.height, sheet.height)
  }

  pen.save()
  pen.clip(area, :nonzero)
  fill(pen, area, "{sheet.halo}55")
  stroke(pen, lines, "{alarm}90", 1.2)
  pen.restore()
}
