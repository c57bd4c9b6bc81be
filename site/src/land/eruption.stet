// What an eruption does to the island's landmarks.
import ./grid { Cell, center, middle }
import ./ground { Ground }
import ./island { Island }
import ./landmark { Kind, Landmark }
import ./lava { Flow }
import ./names

// The island once a flow has been poured on it.
pub fn after(before: Island, flow: Flow) -> Island {
  claim is_left_by(flow, before, result) and result.landmarks.size == before.landmarks.size

  // Whatever still stands is clear of the lava, and a cape is still on the shore.
  claim every mark in result.landmarks {
    if mark.stands() {
      not flow.covers(mark.site) and (mark.kind != :cape or result.ground.is_shore(mark.site))
    }
  }

  land = flow.poured_on(before.ground)
  marks = before.landmarks.map(mark => {
    if mark.stands() and is_destroyed(mark, flow, land) {
      dry_bed = if mark.kind == :stream { before.stream(mark) } else { List<Cell>() }
      Landmark { ..mark, lost_in: flow.year, dry_bed }
    } else {
      mark
    }
  })

  Island(land, marks, before.ports)
}

// All that an eruption does to what was there before it.
pub spec fn is_left_by(flow: Flow, before: Island, now: Island) -> Bool {
  identical(now.ground, flow.poured_on(before.ground))
    and now.is_surveyed()
    and is_same_island(before, now)
    and every id in 0..before.landmarks.size {
      meets_its_fate(before.landmarks[id], now.landmarks[id], flow, now.ground)
    }
}

// The land doesn't shrink, and the ports stay put. A name never passes to something else: no
// landmark moves, and none that's lost comes back.
pub spec fn is_same_island(before: Island, now: Island) -> Bool {
  now.ports == before.ports
    and (every cell in 0..grid.cell_count {
      if before.ground.is_land(cell) { now.ground.is_land(cell) }
    })
    and now.landmarks.size >= before.landmarks.size
    and every id in 0..before.landmarks.size {
      is_same_thing(before.landmarks[id], now.landmarks[id])
    }
}

pub proof fn sameness_carries(first: Island, second: Island, third: Island) {
  require is_same_island(first, second), is_same_island(second, third)
  claim is_same_island(first, third)
}

// A landmark is lost just when the lava covers it, or it's a cape and no longer on the shore.
spec fn meets_its_fate(was: Landmark, now: Landmark, flow: Flow, ground: Ground) -> Bool {
  is_spared = not flow.covers(was.site) and (was.kind != :cape or ground.is_shore(was.site))
  if was.stands() and not is_spared { now.lost_in == flow.year } else { now == was }
}

spec fn is_same_thing(was: Landmark, now: Landmark) -> Bool {
  now.name == was.name
    and now.kind == was.kind
    and now.site == was.site
    and (was.stands() or now.lost_in == was.lost_in)
}

fn is_destroyed(mark: Landmark, flow: Flow, land: Ground) -> Bool {
  flow.covers(mark.site) or (mark.kind == :cape and not land.is_shore(mark.site))
}

// Once the lava has cooled, people name the cone at its vent and the tip of the coast that it
// built.
pub fn name_new_places(edit land: Island, flow: Flow, index: Size) {
  proved require land.has_names_left(index)
  claim land.has_names_left(index + 1)
  claim identical(land.ground, old land.ground) and land.ports == old land.ports
  claim if old land.is_surveyed() { land.is_surveyed() }
  claim land.landmarks.size >= old land.landmarks.size
  claim land.landmarks[..old land.landmarks.size] == old land.landmarks

  land.add(Landmark { name: names.cones[index], kind: :cone, site: flow.vent })
  new_shore = land.shore.cells.filter(cell => flow.covers(cell))
  tip = new_shore.max_by(cell => center(cell).distance_to(middle)) else return
  land.add(Landmark { name: names.new_capes[index], kind: :cape, site: tip })
}
