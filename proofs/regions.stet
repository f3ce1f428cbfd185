// Why a scan of a brick's labels finds each room's box, and knows whether the room fills it.

part of regions

// A scan of the box `around`, which has got as far as (x, y, z).
spec data Scan { layout: Layout, labels: Labels, around: Bounds, x: Int, y: Int, z: Int }

spec fn Scan.saw(self, place: Place, room: Room) -> Bool {
  @labels.say(@layout, place, room) and @around.has(place) and is_before(place, @x, @y, @z)
}

spec fn Scan.is_true_of(self, extent: Extent) -> Bool {
  opaque
  places = extent.places
  @around.has(extent.bounds.low)
    and @around.has(extent.bounds.high)
    and places.size == extent.probes
    and places.size > 0
    and (every place in places { @saw(place, extent.room) })
    and (every j in 0..places.size {
      every i in 0..j {
        is_before(places[i], places[j][0], places[j][1], places[j][2])
      }
    })
    and every place: Place {
      if @saw(place, extent.room) { extent.bounds.has(place) }
    }
}

spec fn Scan.found(self, extents: [Extent]) -> Bool {
  opaque
  (every extent in extents { @is_true_of(extent) })
    and (every j in 0..extents.size {
      every i in 0..j { extents[i].room != extents[j].room }
    })
    and every place: Place {
      every room: Room {
        if @saw(place, room) {
          any extent in extents { extent.room == room }
        }
      }
    }
}

// From the end of a row or a plane to the start of the next, there's nothing to see.
proof fn moves_on(scan: Scan, y: Int, z: Int, extents: [Extent]) {
  require scan.found(extents)
  require (scan.x > scan.around.high[0] and y == scan.y + 1 and z == scan.z)
    or (scan.y > scan.around.high[1] and y == scan.around.low[1] and z == scan.z + 1)

  spec next = Scan { ..scan, x: scan.around.low[0], y, z }
  claim next.found(extents)
}

// Whether the next probes are a run of this room's.
spec fn Scan.comes_to(self, run: Bounds, room: Room) -> Bool {
  @around.is_small(@layout)
    and @around.has(run.low)
    and @around.has(run.high)
    and run.low[0] == @x
    and @x <= run.high[0]
    and run.low[1] == @y
    and run.high[1] == @y
    and run.low[2] == @z
    and run.high[2] == @z
    and every place: Place {
      if run.has(place) { @labels.say(@layout, place, room) }
    }
}

spec fn Scan.after(self, run: Bounds) -> Scan { Scan { ..self, x: run.high[0] + 1 } }

proof fn sees_run(scan: Scan, run: Bounds, room: Room) {
  require scan.comes_to(run, room)
  claim every place: Place {
    every label: Room {
      scan.after(run).saw(place, label)
        == (scan.saw(place, label) or (run.has(place) and label == room))
    }
  }
}

proof fn takes_run(scan: Scan, before: Extent, extent: Extent, run: Bounds) {
  require scan.comes_to(run, extent.room), scan.is_true_of(before), before.room == extent.room
  require extent.probes == before.probes + run.length(),
    extent.places == before.places + run.places()
  require every axis in 0..3 {
    extent.bounds.low[axis] == min(before.bounds.low[axis], run.low[axis])
      and extent.bounds.high[axis] == max(before.bounds.high[axis], run.high[axis])
  }

  claim scan.after(run).is_true_of(extent)
}

proof fn finds_run(
  scan: Scan,
  before: [Extent],
  extents: [Extent],
  run: Bounds,
  room: Room,
  at: Int,
) {
  require scan.comes_to(run, room), scan.found(before)
  require 0 <= at <= before.size, extents.size == max(before.size, at + 1)
  require extents[at].room == room, scan.after(run).is_true_of(extents[at])
  require at == before.size or before[at].room == room
  require every i in 0..at { before[i].room != room }
  require every i in 0..before.size { i == at or extents[i] == before[i] }
  claim scan.after(run).found(extents)

  sees_run(scan, run, room)
}

// No probe is counted twice, so a room fills its box if it has as many probes as that has places.
proof fn count_fits_box(scan: Scan, extent: Extent) {
  require scan.is_true_of(extent), scan.around.is_small(scan.layout)

  spec bounds = extent.bounds
  claim extent.probes <= bounds.size() <= 1331
  claim if extent.probes == bounds.size() {
    bounds.is_full_of(scan.layout, scan.labels, extent.room)
  }

  places = extent.places
  is_at_most_a_cube(bounds, scan.layout)
  prove every j in 0..places.size {
    every i in 0..j { bounds.rank(places[i]) < bounds.rank(places[j]) }
  } by {
    ranks_are_in_order(bounds, places[i], places[j])
  }

  pigeonhole_in_range(places, place => bounds.rank(place), 0, bounds.size())
  if extent.probes == bounds.size() {
    prove every place: Place {
      if bounds.has(place) { scan.labels.say(scan.layout, place, extent.room) }
    } by {
      prove every seen in places {
        if bounds.rank(seen) == bounds.rank(place) { seen == place }
      }
    }
  }
}

pub spec fn Region.is_cut_from(self, bounds: Bounds, brick: Bounds) -> Bool {
  every axis in 0..3 {
    @low[axis] == min(max(bounds.low[axis], brick.low[axis]), brick.high[axis])
      and @high(axis) == min(max(bounds.high[axis], brick.low[axis]), brick.high[axis])
  }
}

// Whether this box holds the room's probes in and around the brick, and the region is its part of
// the brick, with a step to spare unless the room fills it.
pub spec fn Region.is_around(
  self,
  bounds: Bounds,
  layout: Layout,
  labels: Labels,
  brick: Bounds,
) -> Bool {
  opaque
  brick.is_brick(layout)
    and bounds.is_small(layout)
    and brick.reaches(bounds.low)
    and brick.reaches(bounds.high)
    and (any place: Place { bounds.has(place) and labels.say(layout, place, @room) })
    and (every place: Place {
      if brick.reaches(place) and labels.say(layout, place, @room) { bounds.has(place) }
    })
    and (@is_cut_from(bounds.widened(layout), brick)
      or (@is_cut_from(bounds, brick) and bounds.is_full_of(layout, labels, @room)))
}

pub spec fn Region.is_right(self, layout: Layout, labels: Labels, brick: Bounds) -> Bool {
  opaque
  any bounds: Bounds { @is_around(bounds, layout, labels, brick) }
}

proof fn region_is_right(extent: Extent, layout: Layout, labels: Labels, brick: Bounds) {
  spec around = brick.widened(layout)
  spec scan = Scan {
    layout,
    labels,
    around,
    x: around.low[0],
    y: around.low[1],
    z: around.high[2] + 1,
  }

  require brick.is_brick(layout), scan.is_true_of(extent)

  claim extent.bounds.is_small(layout)
    and extent.region(layout, brick).is_right(layout, labels, brick)

  count_fits_box(scan, extent)
  prove scan.saw(extent.places[0], extent.room) and extent.bounds.has(extent.places[0])
  prove every place: Place {
    if brick.reaches(place) and labels.say(layout, place, extent.room) {
      scan.saw(place, extent.room)
    }
  }
}

pub spec fn Region.is_in(self, layout: Layout) -> Bool {
  @high(0) < layout.counts[0] and @high(1) < layout.counts[1] and @high(2) < layout.counts[2]
}

// Whether a place is in the region's box, or one step outside it.
pub spec fn Region.reaches(self, place: Place) -> Bool {
  @low[0] - 1 <= place[0] <= @high(0) + 1
    and @low[1] - 1 <= place[1] <= @high(1) + 1
    and @low[2] - 1 <= place[2] <= @high(2) + 1
}

pub spec fn Region.has_a_probe(self, layout: Layout, labels: Labels) -> Bool {
  labels.fit(layout)
    and @is_in(layout)
    and any place: Place { @reaches(place) and labels.say(layout, place, @room) }
}

pub spec fn Region.fits_in(self, brick: Bounds) -> Bool {
  every axis in 0..3 {
    brick.low[axis] <= @low[axis] and @high(axis) <= brick.high[axis]
  }
}

// The place in the region's box that's nearest to this one.
pub spec fn Region.edge_by(self, place: Place) -> Place {
  [
    min(max(place[0], @low[0]), @high(0)),
    min(max(place[1], @low[1]), @high(1)),
    min(max(place[2], @low[2]), @high(2)),
  ]
}

pub proof fn has_a_probe_and_fits(region: Region, layout: Layout, labels: Labels, brick: Bounds) {
  require labels.fit(layout), region.is_right(layout, labels, brick)
  claim region.has_a_probe(layout, labels) and region.fits_in(brick)
}

pub proof fn numbers_its_places(region: Region, layout: Layout, place: Place) {
  require region.is_in(layout)
  claim if region.has(place) { region.place(region.number(place)) == place }
}
