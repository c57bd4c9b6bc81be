// The map, as it appears on the page.
import browser
import ../session
import ./sheet
import ./terrain

pub view Chart() {
  task paint_terrain {
    restart on session.era

    await next_draw()
    pen = pen_for("canvas#terrain") else return
    terrain.paint(pen, session.era, session.eras[0].land.ground)
  }

  <div class="chart">
    <canvas
      id="terrain"
      width={sheet.width * sheet.sharpness}
      height={sheet.height * sheet.sharpness}
      aria-hidden="true"
    ></canvas>
  </div>
}

fn pen_for(selector: Str) -> sheet.Pen? {
  sheet.fresh_pen(try document.query_selector(selector)?.as<HTMLCanvasElement>())
}
