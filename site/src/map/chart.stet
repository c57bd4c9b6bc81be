// The map, as it appears on the page. It's a stack of canvases, so that a change repaints only the
// layer that it touches.
import browser
import ../animation
import ../answers
import ../attention
import ../land/grid { Point }
import ../land/names
import ../people/family { FamilyId }
import ../session
import ./countries
import ./fire
import ./lettering
import ./margin
import ./marks
import ./places
import ./sheet { Pen }
import ./terrain

const dots_across = sheet.width * sheet.sharpness
const dots_down = sheet.height * sheet.sharpness

// How near to a house the pointer has to be, in the sheet's units.
const reach = 16.0

// Symbols and names are enlarged on a narrow screen, where the whole map is small.
var symbol_size = size_for_window()

live island_name = names.island(session.commission.island)

fn size_for_window() -> F64 {
  if Window.size().0 < 600 { 1.45 } else { 1.0 }
}

task watch_window {
  loop {
    await Window.wait_for(["resize"])
    @symbol_size = size_for_window()
  }
}

pub view Chart() {
  task paint_land {
    restart on session.era

    pen = await pen_for("land") else return
    terrain.paint(pen, session.era, session.eras[0].land.ground)
    margin.paint(pen, @island_name, session.era.year)
  }

  task paint_fire {
    restart on animation.progress, session.era

    paint_volcano(await pen_for("fire") else return)
  }

  task paint_politics {
    restart on session.era,
      session.landmarks,
      session.settled,
      session.former_legs,
      session.promises,
      @symbol_size

    pen = await pen_for("politics") else return
    countries.paint(pen, session.settled, session.former_legs, session.era.land)
    lettering.paint(
      pen, @island_name, session.era, session.landmarks, session.settled, session.promises,
      @symbol_size,
    )
    places.paint(pen, session.era, session.settled.lots, @symbol_size)
  }

  task paint_marks {
    restart on session.era,
      session.wording,
      attention.highlight,
      attention.followed,
      answers.sketched,
      session.promises,
      @symbol_size

    pen = await pen_for("marks") else return
    paint_highlights(pen)

    // The sketch goes on top, since the pointer may be resting on its writer's letter.
    if answers.sketched is some(offer) {
      marks.paint_offer(pen, offer, session.era.families, @symbol_size)
    }

    // The stars are on this layer so that a ring round a house doesn't hide them.
    places.paint_stars(pen, session.era, session.promises, @symbol_size)
  }

  // The register of families does for the keyboard what a click on a house does here.
  <div
    class="chart"
    class.over-house={attention.highlight is some(:family(_))}
    role="presentation"
    on.pointermove={
      if not event.touch { attention.point_out(house_at(event).map(id => :family(id))) }
    }
    on.pointerleave={attention.point_out(none)}
    on.click={attention.follow(house_at(event))}
  >
    <canvas id="land" width={dots_across} height={dots_down}></canvas>
    <canvas id="fire" width={dots_across} height={dots_down}></canvas>
    <canvas
      id="politics"
      role="img"
      aria-label="A map of the island and its border in {session.era.year}"
      width={dots_across}
      height={dots_down}
    ></canvas>
    <canvas id="marks" width={dots_across} height={dots_down}></canvas>
  </div>
}

// Waits for the canvas to be on the page.
fn pen_for(layer: Str) -> Pen? {
  await next_draw()
  sheet.fresh_pen(try document.get_element_by_id(layer)?.as<HTMLCanvasElement>())
}

fn paint_volcano(pen: Pen) {
  if animation.progress is some(progress) {
    heat = min((animation.cooled - progress) / (animation.cooled - 1.0), 1.0)
    fire.paint_glow(pen, session.era.flows.last() else return, heat)
  } else if session.next_vent is some(vent) {
    fire.paint_warning(pen, vent)
  }
}

fn paint_highlights(pen: Pen) {
  if attention.followed is some(id) { mark_family(pen, id) }
  match attention.highlight {
    some(:family(id)) => mark_family(pen, id)
    some(:article(position)) => {
      clause = session.wording.clauses.get(position) else return
      marks.paint_article(pen, clause, session.settled.legs[position], session.era.land)
    }
    none => {}
  }
}

fn mark_family(pen: Pen, id: FamilyId) {
  one = session.era.families.get(id) else return
  marks.paint_family(pen, one, session.settled.lots[id], @symbol_size)
}

fn house_at(event: PointerEvent) -> FamilyId? {
  at = Point { x: event.x, y: event.y } * (sheet.width / event.width)
  gaps = session.era.families.map(one => sheet.place_cell(one.house).distance_to(at))
  nearest = try List.filled_by(gaps.size, id => id).min_by(id => gaps[id])
  if gaps[nearest] <= reach * @symbol_size { nearest } else { none }
}
