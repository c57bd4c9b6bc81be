// Writes the names on the map, each in whichever of its possible spots is least crowded.
import browser
import ../history { Era }
import ../land/grid { Cell, Point, heading, middle }
import ../land/island { Island }
import ../land/landmark { Landmark }
import ../law/route
import ../law/territory { Republic }
import ../settlement { Settlement }
import ./countries
import ./sheet { Pen, place_cell }

data Style { face: Text, points: F64, color: Text }

// Where a name's middle goes, and how it's tilted.
data Spot { at: Point, tilt: F64 = 0.0 }

// `taken` has points that a name shouldn't cover.
type Scribe { pen: Pen, size: F64, taken: List<Point> }

pub fn paint(pen: Pen, era: Era, settled: Settlement, size: F64) {
  land = era.land
  cells = era.families.map(one => one.house)
    + land.landmarks.map(mark => mark.site)
    + [land.ports.west, land.ports.east]
    + settled.legs.flat_map(leg => route.cells_under(leg.way()))
  var scribe = Scribe { pen, size, taken: cells.map(cell => place_cell(cell)) }
  pen.text_align = :center
  pen.text_baseline = :middle

  bold = Style { face: "bold", points: 14.0, color: sheet.ink }
  scribe.write_beside(Republic.vesper.port, bold, land.ports.west)
  scribe.write_beside(Republic.matin.port, bold, land.ports.east)
  for mark in land.landmarks { scribe.write_name(mark, land, era.year) }
  scribe.write_country(:vesper, land.ports.west, settled)
  scribe.write_country(:matin, land.ports.east, settled)
}

// A lost landmark keeps its name on the map for one generation.
fn Scribe.write_name(edit self, mark: Landmark, land: Island, year: Int) {
  name = if mark.kind == :summit { "Summit" } else { mark.name.strip_prefix("the ") else mark.name }
  if mark.lost_in == year {
    style = Style { face: "italic", points: 13.0, color: countries.alarm }
    @write_beside("{name} (lost)", style, mark.site)
  } else if mark.stands() and mark.kind == :stream {
    @write_along(name, Style { face: "italic", points: 14.0, color: "#1d5780" }, land.stream(mark))
  } else if mark.stands() {
    @write_beside(name, Style { face: "normal", points: 13.0, color: sheet.ink }, mark.site)
  }
}

// A country's name goes between its port and the peak. It's left out if it won't fit in the
// country.
fn Scribe.write_country(edit self, republic: Republic, port: Cell, settled: Settlement) {
  letters = republic.title.upper_ascii().chars.list().map(letter => "{letter}").join(" ")
  style = Style { face: "bold", points: 19.0, color: countries.ink_of(republic) }
  width = @measure(letters, style)

  var spots = List<Spot>()
  for share in [0.38, 0.28, 0.18] {
    inland = place_cell(port) * (1.0 - share) + sheet.place(middle) * share
    for down in [-30.0, 30.0, -55.0, 55.0] {
      spots.push(Spot { at: inland + Point { x: 0.0, y: down } })
    }
  }

  spots.retain(spot => spot.footprint(width).all(point => {
    settled.standings[grid.cell_at(point / sheet.cell_size)] == :held(republic)
  }))

  @write(letters, style, spots)
}

// The side that faces the sea is tried first.
fn Scribe.write_beside(edit self, text: Str, style: Style, site: Cell) {
  half_width = @measure(text, style) / 2.0
  outward = (grid.center(site) - middle).bearing()
  spots = List.filled_by(16, i => {
    turn = F64((i + 1) / 2) * if i % 2 == 0 { 0.4 } else { -0.4 }
    way = heading(outward + turn)
    sideways = (1.5 * way.x).clamp(-1.0, 1.0) * (half_width + 15.0 * @size)
    Spot {
      at: place_cell(site)
        + Point { x: sideways, y: (15.0 * @size) * (1.4 * way.y).clamp(-1.0, 1.0) },
    }
  })

  @write(text, style, spots)
}

fn Scribe.write_along(edit self, text: Str, style: Style, course: [Cell]) {
  var spots = List<Spot>()
  for tenths in [5, 6, 4, 7, 3, 8, 2] {
    i = course.size * tenths / 10
    run = place_cell(course[min(i + 4, course.size - 1)]) - place_cell(course[max(i - 4, 0)])
    tilt = (if run.x < 0.0 { -run } else { run }).bearing()
    for side in [-1.57, 1.57] {
      spots.push(Spot { at: place_cell(course[i]) + heading(tilt + side) * (11.0 * @size), tilt })
    }
  }

  @write(text, style, spots)
}

// This also leaves the pen set to the style's font.
fn Scribe.measure(self, text: Str, style: Style) -> F64 {
  @pen.font = "{style.face} {style.points * @size}px {sheet.serif}"
  @pen.measure_text(text).width
}

fn Scribe.write(edit self, text: Str, style: Style, spots: [Spot]) {
  width = @measure(text, style)
  spot = spots.min_by(one => @crowding(one.footprint(width))) else return
  @taken.extend(spot.footprint(width))

  @pen.save()
  @pen.translate(spot.at.x, spot.at.y)
  @pen.rotate(spot.tilt)
  @pen.set_line_dash(List<F64>())
  @pen.stroke_style = "#fbf6e6d8"
  @pen.line_width = 3.4 * @size
  @pen.stroke_text(text, 0, 0)
  @pen.fill_style = style.color
  @pen.fill_text(text, 0, 0)
  @pen.restore()
}

// A row of points along the length of a name.
fn Spot.footprint(self, width: F64) -> List<Point> {
  List.filled_by(9, i => @at + heading(@tilt) * (width * (F64(i) / 8.0 - 0.5)))
}

// Running off the sheet is worse than any crowd.
fn Scribe.crowding(self, footprint: [Point]) -> Int {
  footprint.sum(point => {
    is_on_sheet = 12.0 < point.x < sheet.width - 12.0 and 16.0 < point.y < sheet.height - 16.0
    if is_on_sheet {
      @taken.count(other => other.distance_to(point) < 12.5 * @size)
    } else {
      100
    }
  })
}
