// Writes the names on the map, each in whichever of its possible spots is least crowded.
import browser
import ../history { Era }
import ../land/grid { Cell, Point, heading, middle }
import ../land/island { Island }
import ../land/landmark { Landmark }
import ../land/ways { cells_under }
import ../law/commission { Promise }
import ../law/territory { Republic }
import ../settlement { Settlement }
import ./countries
import ./margin
import ./places { Disc }
import ./sheet { Pen, place_cell }

// A name that has no room by its place moves out this far at a time, in the sheet's units.
const stride = 7.0
const most_strides = 40

// A name that's more than this many times as long as it's tall is squeezed.
const most_ems = 16.0

data Style { face: Text, points: F64, color: Text }

type Anchor = beside(site: Cell) | along(course: List<Cell>) | within(Republic)

data Name { text: Text, style: Style, anchor: Anchor }

// Where a name's middle goes, and how it's tilted. One that's far from its place has a line to it.
data Spot { at: Point, tilt: F64 = 0.0, leads_to: Point? = none }

data Label { name: Name, spot: Spot, width: F64, height: F64 }

// A name keeps clear of the `obstacles`, and covers as few of the points in `taken` as it can.
type Scribe { size: F64, obstacles: List<Disc>, taken: List<Point> }

pub fn paint(
  pen: Pen,
  island_name: Str,
  era: Era,
  landmarks: [Landmark],
  settled: Settlement,
  promises: [Promise],
  size: F64,
) {
  title = margin.title(island_name, era.year).flat_map(line => {
    pen.font = line.font()
    line.covered(pen.measure_text(line.text).width)
  })

  pen.text_align = :center
  pen.text_baseline = :middle
  labels = lay_out(title, era, landmarks, settled, promises, size, name => {
    pen.font = name.style.font(size)
    pen.measure_text(name.text).width
  })

  for label in labels { label.paint_leader(pen) }
  for label in labels { label.paint(pen, size) }
}

fn lay_out(
  title: [Disc],
  era: Era,
  landmarks: [Landmark],
  settled: Settlement,
  promises: [Promise],
  size: F64,
  measure: fn(Name) -> F64,
) -> List<Label> {
  land = era.land
  cells = era.families.map(one => one.house)
    + land.landmarks.map(mark => mark.site)
    + [land.ports.west, land.ports.east]
    + settled.legs.flat_map(leg => cells_under(leg.way()))
  var scribe = Scribe {
    size,
    obstacles: places.covered(era, settled.lots, promises, size) + title,
    taken: cells.map(cell => place_cell(cell)),
  }

  var labels = List<Label>()
  for name in names(era, landmarks) {
    label = scribe.fit(name, measure(name), land, settled) else continue
    scribe.taken.extend(label.footprint())
    scribe.obstacles.extend(label.covered())
    labels.push(label)
  }

  labels
}

// The earlier names get the better spots. The countries' are first, as they have least room to
// move.
fn names(era: Era, landmarks: [Landmark]) -> List<Name> {
  bold = Style { face: "bold", points: 14.0, color: sheet.ink }
  ports = Republic.all.map(one => Name {
    text: one.port,
    style: bold,
    anchor: :beside(one.port_on(era.land)),
  })

  Republic.all.map(name_of_country)
    + ports
    + landmarks.filter_map(mark => name_of(mark, era.land, era.year))
}

// A lost landmark keeps its name on the map for one generation.
fn name_of(mark: Landmark, land: Island, year: Int) -> Name? {
  text = if mark.kind == :summit { "Summit" } else { landmark.without_the(mark.name) }
  if mark.lost_in == year {
    style = Style { face: "italic", points: 13.0, color: countries.alarm }
    Name { text: landmark.with_lost_tag(text), style, anchor: :beside(mark.site) }
  } else if not mark.stands() {
    none
  } else if mark.kind == :stream {
    style = Style { face: "italic", points: 14.0, color: "#1d5780" }
    Name { text, style, anchor: :along(land.stream(mark)) }
  } else {
    style = Style { face: "normal", points: 13.0, color: sheet.ink }
    Name { text, style, anchor: :beside(mark.site) }
  }
}

fn name_of_country(republic: Republic) -> Name {
  Name {
    text: republic.title.upper_ascii().chars.list().map(letter => "{letter}").join(" "),
    style: Style { face: "bold", points: 19.0, color: countries.ink_of(republic) },
    anchor: :within(republic),
  }
}

// A country's name is left out if it won't fit in the country. Any other is squeezed to fit.
fn Scribe.fit(self, name: Name, width: F64, land: Island, settled: Settlement) -> Label? {
  if name.anchor is :within(_) { return @find_room(name, width, land, settled) }
  widest = min(width, most_ems * name.style.points * @size)
  for share in [1.0, 0.75, 0.5, 0.25] {
    if @find_room(name, widest * share, land, settled) is some(label) { return label }
  }

  none
}

fn Scribe.find_room(self, name: Name, width: F64, land: Island, settled: Settlement) -> Label? {
  for strides in 0..most_strides {
    spots = match name.anchor {
      :beside(site) => @spots_beside(site, width, strides)
      :along(course) => @spots_along(course, strides)
      :within(republic) => spots_inland(republic.port_on(land), strides)
    }

    clear = spots
      .map(spot => Label { name, spot, width, height: name.style.points * @size })
      .filter(
        label => label.is_in_bounds(settled) and not @obstacles.any(one => label.touches(one))
      )
    if clear.min_by(label => @crowding(label.footprint())) is some(best) { return best }
  }

  none
}

// A country's name goes between its port and the peak, or failing that, anywhere north or south.
fn spots_inland(port: Cell, strides: Int) -> List<Spot> {
  farther = stride * F64(strides)
  shares: List<F64> = if strides == 0 {
    [0.38, 0.28, 0.18]
  } else {
    List.filled_by(16, i => 0.15 + 0.05 * F64(i))
  }

  downs: List<F64> = if strides == 0 { [-30.0, 30.0, -55.0, 55.0] } else { [-farther, farther] }
  shares.flat_map(share => {
    inland = place_cell(port) * (1.0 - share) + sheet.place(middle) * share
    downs.map(down => Spot { at: inland + Point { x: 0.0, y: down } })
  })
}

// The side that faces the sea is tried first.
fn Scribe.spots_beside(self, site: Cell, width: F64, strides: Int) -> List<Spot> {
  gap = 15.0 * @size
  outward = (grid.center(site) - middle).bearing()
  List.filled_by(16, i => {
    turn = F64((i + 1) / 2) * if i % 2 == 0 { 0.4 } else { -0.4 }
    way = heading(outward + turn)
    offset = Point {
      x: (1.5 * way.x).clamp(-1.0, 1.0) * (width / 2.0 + gap),
      y: gap * (1.4 * way.y).clamp(-1.0, 1.0),
    }

    Spot { at: place_cell(site) + offset }.moved(way, strides, place_cell(site))
  })
}

fn Scribe.spots_along(self, course: [Cell], strides: Int) -> List<Spot> {
  var spots = List<Spot>()
  for tenths in [5, 6, 4, 7, 3, 8, 2] {
    i = course.size * tenths / 10
    run = place_cell(course[min(i + 4, course.size - 1)]) - place_cell(course[max(i - 4, 0)])
    tilt = (if run.x < 0.0 { -run } else { run }).bearing()
    for side in [-1.57, 1.57] {
      (bed, way) = (place_cell(course[i]), heading(tilt + side))
      spots.push(Spot { at: bed + way * (11.0 * @size), tilt }.moved(way, strides, bed))
    }
  }

  spots
}

fn Spot.moved(self, way: Point, strides: Int, place: Point) -> Spot {
  if strides == 0 { return self }
  Spot { ..self, at: @at + way * (stride * F64(strides)), leads_to: place }
}

fn Scribe.crowding(self, footprint: [Point]) -> Int {
  footprint.sum(point => @taken.count(other => other.distance_to(point) < 12.5 * @size))
}

// A row of points along the length of a name.
fn Label.footprint(self, steps: Int = 8) -> List<Point> {
  List.filled_by(
    steps + 1,
    i => @spot.at + heading(@spot.tilt) * (@width * (F64(i) / F64(steps) - 0.5)),
  )
}

// However long it is, a short name can't fit between these.
fn Label.covered(self) -> List<Disc> {
  steps = max((@width / @height).ceil().to_int_clamped(), 8)
  @footprint(steps: steps).map(at => Disc { at, radius: @height / 2.0 })
}

// A name stays on the sheet, and a country's stays in the country.
fn Label.is_in_bounds(self, settled: Settlement) -> Bool {
  @footprint().all(point => {
    if @name.anchor is :within(republic) {
      settled.standings[grid.cell_at(point / sheet.cell_size)] == :held(republic)
    } else {
      12.0 < point.x < sheet.width - 12.0 and 16.0 < point.y < sheet.height - 16.0
    }
  })
}

fn Label.touches(self, disc: Disc) -> Bool { @nearest(disc.at).distance_to(disc.at) < disc.radius }

// The nearest part of the name's box to a point.
fn Label.nearest(self, point: Point) -> Point {
  (offset, along) = (point - @spot.at, heading(@spot.tilt))
  down = Point { x: -along.y, y: along.x }
  @spot.at
    + along * (offset.x * along.x + offset.y * along.y).clamp(-@width / 2.0, @width / 2.0)
    + down * (offset.x * down.x + offset.y * down.y).clamp(-@height / 2.0, @height / 2.0)
}

fn Style.font(self, size: F64) -> Text { "{@face} {@points * size}px {sheet.serif}" }

fn Label.paint_leader(self, pen: Pen) {
  place = @spot.leads_to else return
  leader = Path2D()
  leader.move_to(place.x, place.y)
  leader.line_to(@nearest(place).x, @nearest(place).y)
  sheet.stroke(pen, leader, "#fbf6e6d8", 2.6)
  sheet.stroke(pen, leader, @name.style.color, 0.8)
}

fn Label.paint(self, pen: Pen, size: F64) {
  pen.save()
  pen.font = @name.style.font(size)
  pen.translate(@spot.at.x, @spot.at.y)
  pen.rotate(@spot.tilt)
  pen.set_line_dash(List<F64>())
  pen.stroke_style = "#fbf6e6d8"
  pen.line_width = 3.4 * size
  pen.stroke_text(@name.text, 0, 0, max_width: @width)
  pen.fill_style = @name.style.color
  pen.fill_text(@name.text, 0, 0, max_width: @width)
  pen.restore()
}
