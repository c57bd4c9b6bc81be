// Paints the volcano at work: glowing lava, and the smoke that warns of the next eruption.
import browser
import ../land/grid { Cell, Point }
import ../land/lava { Flow }
import ./sheet { Pen, fill, place_cell }
import ./terrain { lobes_shape }

// The newest lava is the hottest. `heat` falls from 1 to 0 as the flow cools.
pub fn paint_glow(pen: Pen, flow: Flow, heat: F64) {
  pen.save()
  pen.global_alpha = heat
  fill(pen, lobes_shape(flow.lobes, 1.0), "#8f1d0acc")
  fill(pen, lobes_shape(flow.lobes, 0.45), "#e2490fcc")
  for (count, scale, color) in [
    (130, 0.85, "#f26a14"), (60, 0.7, "#ffab2e"), (24, 0.5, "#ffe9a0"),
  ] {
    fill(pen, lobes_shape(flow.lobes[max(flow.lobes.size - count, 0)..], scale), color)
  }

  vent = place_cell(flow.vent)
  halo = pen.create_radial_gradient(vent.x, vent.y, 2, vent.x, vent.y, 40)
  halo.add_color_stop(0, "#fff6c8")
  halo.add_color_stop(0.25, "#ff9a2ab0")
  halo.add_color_stop(1, "#ff5a0000")
  pen.fill_style = halo
  pen.fill(sheet.circle(vent, 40.0), :nonzero)
  paint_plume(pen, vent, 26, F64(flow.lobes.size) / 60.0)
  pen.restore()
}

pub fn paint_warning(pen: Pen, vent: Cell) {
  at = place_cell(vent)
  paint_plume(pen, at, 8, 0.0)
  fill(pen, sheet.circle(at, 5.5), "#ff7a1a80")
  fill(pen, sheet.circle(at, 2.8), "#e2490f")
}

// Puffs swell and fade as they blow to the north-east. Each moves up one place as `drift` grows
// by 1.
fn paint_plume(pen: Pen, from: Point, puffs: Int, drift: F64) {
  for i in 0..puffs {
    age = F64(i) + drift.floor_mod(1.0)
    at = from
      + Point { x: 1.6 * age + 0.11 * age * age + 2.5 * (1.9 * age).sin(), y: -4.2 * age - 4.0 }
    fill(
      pen,
      sheet.circle(at, 2.5 + 0.8 * age),
      "rgb(70 62 62 / {0.42 * (1.0 - age / F64(puffs))})",
    )
  }
}
