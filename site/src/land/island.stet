// The island as it is at one moment.
import ./drainage { Drainage }
import ./grid { Cell, Layer }
import ./ground { Ground }
import ./landmark { Landmark, LandmarkId }
import ./names
import ./shore { Shore }

pub data Ports { west: Cell, east: Cell }

// The last three fields are worked out from the ground whenever an Island is made. No other module
// can set them, so they can't go stale.
pub type Island {
  pub readonly ground: Ground,
  pub readonly landmarks: List<Landmark>,
  pub readonly ports: Ports,
  pub readonly shore: Shore,
  pub readonly shore_distances: Layer<F64>,
  pub readonly drainage: Drainage,
}
  // No two landmarks share a name, so a new one can't pass for one that's lost.
  claim @landmarks.all_distinct(mark => mark.name)

pub fn Island.new(take ground: Ground, take landmarks: List<Landmark>, ports: Ports) -> Island {
  proved require landmarks.all_distinct(mark => mark.name)
  claim identical(result.ground, ground) and result.landmarks == landmarks
  claim result.ports == ports and result.is_surveyed()

  coast = Shore(ground)
  (shore_distances, flow) = (coast.distances(), Drainage(ground))
  Island { ground, landmarks, ports, shore: coast, shore_distances, drainage: flow }
}

// Whether the shore and the streams are those of this very ground.
pub spec fn Island.is_surveyed(self) -> Bool {
  opaque

  identical(@shore, Shore(@ground))
    and identical(@shore_distances, @shore.distances())
    and identical(@drainage, Drainage(@ground))
}

// Whether a cell is one of `shore.cells`, without searching them. An islet's shore isn't, though it
// is to `Ground.is_shore`.
pub fn Island.is_on_main_shore(self, cell: Cell) -> Bool {
  @ground.is_land(cell) and @shore_distances[cell] == 0.0
}

pub fn Island.add(edit self, take mark: Landmark) {
  proved require every other in @landmarks { other.name != mark.name }

  @landmarks.push(mark)
}

// Whether the names that are kept for this eruption and the later ones are all still unused.
pub spec fn Island.has_names_left(self, eruption: Int) -> Bool {
  every mark in @landmarks { not names.is_kept(mark.name, eruption) }
}

// The way that water runs today from a cell to the shore.
pub fn Island.course(self, from: Cell) -> List<Cell> { @drainage.course(@ground, from) }

// A stream's course from its spring to the shore. For one that's lost, it's the dry bed, carried on
// over any coast that has been built since.
pub fn Island.stream(self, mark: Landmark) -> List<Cell> {
  claim result.first() == mark.site

  // A stream that still runs goes by today's ground.
  claim if mark.stands() { result == @course(mark.site) }

  old_mouth = mark.dry_bed.last() else return @course(mark.site)
  mark.dry_bed + @course(old_mouth)[1..]
}

// The landmarks that are still there.
pub fn Island.standing(self) -> List<LandmarkId> {
  List.filled_by(@landmarks.size, id => id).filter(id => @landmarks[id].stands())
}
