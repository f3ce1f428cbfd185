// Why each place in a region gets the nearest probe of the region's own room.

part of bricks

pub spec fn Region.is_in(self, layout: Layout) -> Bool {
  @high(0) < layout.counts[0] and @high(1) < layout.counts[1] and @high(2) < layout.counts[2]
}

// Whether a place is in the region's box, or one step outside it.
pub spec fn Region.reaches(self, place: Place) -> Bool {
  @low[0] - 1 <= place[0] <= @high(0) + 1
    and @low[1] - 1 <= place[1] <= @high(1) + 1
    and @low[2] - 1 <= place[2] <= @high(2) + 1
}

pub spec fn Region.has_a_probe(self, layout: Layout, labels: Labels) -> Bool {
  labels.fit(layout)
    and @is_in(layout)
    and any place: Place { @reaches(place) and labels.say(layout, place, @room) }
}

pub spec fn Region.fits_in(self, brick: Bounds) -> Bool {
  every axis in 0..3 {
    brick.low[axis] <= @low[axis] and @high(axis) <= brick.high[axis]
  }
}

pub proof fn has_a_probe_and_fits(region: Region, layout: Layout, labels: Labels, brick: Bounds) {
  require labels.fit(layout), region.is_right(layout, labels, brick)
  claim region.has_a_probe(layout, labels) and region.fits_in(brick)
}

proof fn numbers_its_places(region: Region, layout: Layout, place: Place) {
  require region.is_in(layout)
  claim if region.has(place) { region.place(region.number(place)) == place }
}

spec fn is_right_choice(
  layout: Layout,
  labels: Labels,
  room: Room,
  place: Place,
  found: Place,
) -> Bool {
  labels.say(layout, found, room) and every source: Place {
    if is_source(layout, labels, room, place, source) { source == found }
  }
}

// Whether `found` is a probe of the room, and is ahead of any that's within a step of the place.
spec fn is_nearest_in_steps(
  layout: Layout,
  labels: Labels,
  room: Room,
  place: Place,
  found: Place,
) -> Bool {
  labels.say(layout, found, room) and every other: Place {
    if labels.say(layout, other, room) and steps_between(other, place) <= 1 {
      is_ahead(
        found[0] - place[0],
        found[1] - place[1],
        found[2] - place[2],
        other[0] - place[0],
        other[1] - place[1],
        other[2] - place[2],
      )
    }
  }
}

// A room's probes that are within a step of a place.
spec data Neighbors { layout: Layout, labels: Labels, room: Room, place: Place }

spec fn Neighbors.has(self, probe: Place) -> Bool {
  @labels.say(@layout, probe, @room) and steps_between(probe, @place) <= 1
}

spec fn Neighbors.has_none_nearer_before(self, x: Int, y: Int, z: Int, best: Place) -> Bool {
  @has(best) and every other: Place {
    if @has(other) and is_before(other, x, y, z) { not is_nearer(@layout, @place, other, best) }
  }
}

// The place that's this far into the box.
spec fn Bounds.at(self, x: Int, y: Int, z: Int) -> Place {
  last = max_count - 1
  [(@low[0] + x).clamp(0, last), (@low[1] + y).clamp(0, last), (@low[2] + z).clamp(0, last)]
}

spec fn Bounds.is_row(
  self,
  row: u16,
  y: Int,
  z: Int,
  room: Room,
  layout: Layout,
  labels: Labels,
) -> Bool {
  opaque
  every x in 0..max_side {
    ((row >> x) & 1 == 1) == (x < @length() and labels.say(layout, @at(x, y, z), room))
  }
}

spec fn Bounds.is_marked_in(
  self,
  closest: Nearest,
  room: Room,
  layout: Layout,
  labels: Labels,
) -> Bool {
  (every axis in 0..3 { closest.sides[axis] == @high[axis] - @low[axis] + 1 })
    and every z in 0..closest.sides[2] {
      every y in 0..closest.sides[1] { @is_row(closest.marks[z][y], y, z, room, layout, labels) }
    }
}

// Whether the box has this place, and all of the grid that's a step from it.
spec fn Bounds.surrounds(self, place: Place, layout: Layout) -> Bool {
  layout.has(place) and every axis in 0..3 {
    @low[axis] <= max(place[axis] - 1, 0)
      and min(place[axis] + 1, layout.counts[axis] - 1) <= @high[axis]
  }
}

proof fn beats_a_mark(closest: Nearest, x: Offset, y: Offset, z: Offset, mark: [Offset; 3]) {
  require x < closest.sides[0], y < closest.sides[1], z < closest.sides[2]
  require is_marked(closest.sides, closest.marks, mark[0], mark[1], mark[2])

  spec found = closest.to(x, y, z)
  claim is_marked(closest.sides, closest.marks, found[0], found[1], found[2])
  claim is_ahead(found[0] - x, found[1] - y, found[2] - z, mark[0] - x, mark[1] - y, mark[2] - z)
}

proof fn finds_the_source(
  around: Bounds,
  closest: Nearest,
  place: Place,
  room: Room,
  layout: Layout,
  labels: Labels,
) {
  require around.is_small(layout),
    around.is_marked_in(closest, room, layout, labels),
    around.surrounds(place, layout)
  require any probe: Place { around.has(probe) and labels.say(layout, probe, room) }

  spec low = around.low
  spec offset = closest.to(place[0] - low[0], place[1] - low[1], place[2] - low[2])
  spec found = around.at(offset[0], offset[1], offset[2])
  claim offset[0] < closest.sides[0]
    and offset[1] < closest.sides[1]
    and offset[2] < closest.sides[2]
  claim is_nearest_in_steps(layout, labels, room, place, found)

  (x, y, z) =
    (offset[0] + low[0] - place[0], offset[1] + low[1] - place[1], offset[2] + low[2] - place[2])
  prove every probe: Place {
    if around.has(probe) and labels.say(layout, probe, room) {
      is_marked(closest.sides, closest.marks, offset[0], offset[1], offset[2])
        and is_ahead(x, y, z, probe[0] - place[0], probe[1] - place[1], probe[2] - place[2])
    }
  } by {
    (i, j, k) = (probe[0] - low[0], probe[1] - low[1], probe[2] - low[2])
    prove around.is_row(closest.marks[k][j], j, k, room, layout, labels)
    beats_a_mark(closest, place[0] - low[0], place[1] - low[1], place[2] - low[2], [i, j, k])
  }

  prove is_marked(closest.sides, closest.marks, offset[0], offset[1], offset[2])
}

// The place in the region's box that's nearest to this one.
pub spec fn Region.edge_by(self, place: Place) -> Place {
  [
    min(max(place[0], @low[0]), @high(0)),
    min(max(place[1], @low[1]), @high(1)),
    min(max(place[2], @low[2]), @high(2)),
  ]
}

// A place with a source is in that room's region, or else is a step from the edge, and has the same
// source as that.
pub proof fn shares_the_edges_source(
  region: Region,
  layout: Layout,
  labels: Labels,
  brick: Bounds,
  place: Place,
  source: Place,
) {
  require region.is_right(layout, labels, brick),
    brick.has(place),
    is_source(layout, labels, region.room, place, source)

  spec edge = region.edge_by(place)
  claim region.reaches(place) and is_source(layout, labels, region.room, edge, source)
  claim region.has(edge) and region.number(edge) == region.number(place)

  prove every bounds: Bounds {
    if region.is_around(bounds, layout, labels, brick) {
      region.reaches(place) and is_source(layout, labels, region.room, edge, source)
    }
  } by {
    if not region.is_cut_from(bounds.widened(layout), brick) {
      is_straight_across(bounds, layout, labels, region.room, place, source)
      is_source_in_box(bounds, layout, labels, region.room, brick, edge, source)
    }
  }
}

spec fn Bounds.edge_by(self, place: Place) -> Place {
  [
    min(max(place[0], @low[0]), @high[0]),
    min(max(place[1], @low[1]), @high[1]),
    min(max(place[2], @low[2]), @high[2]),
  ]
}

proof fn is_straight_across(
  bounds: Bounds,
  layout: Layout,
  labels: Labels,
  room: Room,
  place: Place,
  source: Place,
) {
  require bounds.is_full_of(layout, labels, room),
    bounds.has(source),
    is_source(layout, labels, room, place, source)
  claim source == bounds.edge_by(place)
}

proof fn is_source_in_box(
  bounds: Bounds,
  layout: Layout,
  labels: Labels,
  room: Room,
  brick: Bounds,
  place: Place,
  source: Place,
) {
  require every other: Place {
    if brick.reaches(other) and labels.say(layout, other, room) { bounds.has(other) }
  }

  require brick.has(place), labels.say(layout, source, room)
  require every axis in 0..3 {
    source[axis] == bounds.edge_by(place)[axis] and -1 <= source[axis] - place[axis] <= 1
  }

  claim is_source(layout, labels, room, place, source)
}
