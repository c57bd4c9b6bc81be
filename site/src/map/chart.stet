// The map, as it appears on the page. It's a stack of canvases, so that a change repaints only the
// layer that it touches.
import browser
import ../land/names
import ../session
import ./countries
import ./fire
import ./lettering
import ./margin
import ./places
import ./sheet
import ./terrain

const dots_across = sheet.width * sheet.sharpness
const dots_down = sheet.height * sheet.sharpness

pub view Chart() {
  task paint_land {
    restart on session.era

    await next_draw()
    pen = pen_for("canvas#land") else return
    terrain.paint(pen, session.era, session.eras[0].land.ground)
    margin.paint(pen, names.island(session.commission.island), session.era.year)
  }

  task paint_politics {
    restart on session.era, session.settled, session.former

    await next_draw()
    pen = pen_for("canvas#politics") else return
    countries.paint(pen, session.settled, session.former?.legs else [], session.era.land)
    lettering.paint(pen, session.era, session.settled.legs, 1.0)
    places.paint(pen, session.era, session.settled.lots, 1.0)
  }

  task paint_fire {
    restart on session.eruption_progress, session.era

    await next_draw()
    pen = pen_for("canvas#fire") else return
    if session.eruption_progress is some(progress) {
      heat = min((session.cooled - progress) / (session.cooled - 1.0), 1.0)
      fire.paint_glow(pen, session.era.flows.last() else return, heat)
    } else if session.eras.get(session.generation + 1) is some(next) {
      fire.paint_warning(pen, next.flows[session.generation].vent)
    }
  }

  <div class="chart">
    <canvas id="land" width={dots_across} height={dots_down}></canvas>
    <canvas id="fire" width={dots_across} height={dots_down}></canvas>
    <canvas id="politics" width={dots_across} height={dots_down}></canvas>
  </div>
}

fn pen_for(selector: Str) -> sheet.Pen? {
  sheet.fresh_pen(try document.query_selector(selector)?.as<HTMLCanvasElement>())
}
