// Why each place in a region gets its source, or at least a probe of the region's own room.

part of sources

// Whether `found` is a probe of the room, and is the place's source if it has one.
spec fn is_right_choice(
  layout: Layout,
  labels: Labels,
  room: Room,
  place: Place,
  found: Place,
) -> Bool {
  labels.say(layout, found, room) and every source: Place {
    if is_source(layout, labels, room, place, source) { source == found }
  }
}

// Whether `found` is a probe of the room, and is ahead of any that's within a step of the place.
spec fn is_nearest_in_steps(
  layout: Layout,
  labels: Labels,
  room: Room,
  place: Place,
  found: Place,
) -> Bool {
  labels.say(layout, found, room) and every other: Place {
    if labels.say(layout, other, room) and steps_between(other, place) <= 1 {
      is_ahead(
        found[0] - place[0],
        found[1] - place[1],
        found[2] - place[2],
        other[0] - place[0],
        other[1] - place[1],
        other[2] - place[2],
      )
    }
  }
}

// A room's probes that are within a step of a place.
spec data Neighbors { layout: Layout, labels: Labels, room: Room, place: Place }

spec fn Neighbors.has(self, probe: Place) -> Bool {
  @labels.say(@layout, probe, @room) and steps_between(probe, @place) <= 1
}

spec fn Neighbors.has_none_nearer_before(self, x: Int, y: Int, z: Int, best: Place) -> Bool {
  @has(best) and every other: Place {
    if @has(other) and is_before(other, x, y, z) { not is_nearer(@layout, @place, other, best) }
  }
}

spec fn is_row(
  around: Bounds,
  row: u16,
  y: Int,
  z: Int,
  room: Room,
  layout: Layout,
  labels: Labels,
) -> Bool {
  opaque
  every x in 0..max_side {
    ((row >> x) & 1 == 1) == (x < around.length() and labels.say(layout, around.at(x, y, z), room))
  }
}

spec fn is_marked_in(
  around: Bounds,
  in_steps: Nearest,
  room: Room,
  layout: Layout,
  labels: Labels,
) -> Bool {
  (every axis in 0..3 {
    in_steps.sides[axis] == around.high[axis] - around.low[axis] + 1
  })
    and every z in 0..in_steps.sides[2] {
      every y in 0..in_steps.sides[1] {
        is_row(around, in_steps.marks[z][y], y, z, room, layout, labels)
      }
    }
}

proof fn beats_a_mark(in_steps: Nearest, x: Offset, y: Offset, z: Offset, mark: [Offset; 3]) {
  require x < in_steps.sides[0], y < in_steps.sides[1], z < in_steps.sides[2]
  require is_marked(in_steps.sides, in_steps.marks, mark[0], mark[1], mark[2])

  spec found = in_steps.to(x, y, z)
  claim is_marked(in_steps.sides, in_steps.marks, found[0], found[1], found[2])
  claim is_ahead(found[0] - x, found[1] - y, found[2] - z, mark[0] - x, mark[1] - y, mark[2] - z)
}

proof fn finds_the_nearest_in_steps(
  around: Bounds,
  in_steps: Nearest,
  place: Place,
  room: Room,
  layout: Layout,
  labels: Labels,
) {
  require around.is_small(layout),
    is_marked_in(around, in_steps, room, layout, labels),
    around.surrounds(place, layout)
  require any probe: Place { around.has(probe) and labels.say(layout, probe, room) }

  spec low = around.low
  spec offset = in_steps.to(place[0] - low[0], place[1] - low[1], place[2] - low[2])
  spec found = around.at(offset[0], offset[1], offset[2])
  claim offset[0] < in_steps.sides[0]
    and offset[1] < in_steps.sides[1]
    and offset[2] < in_steps.sides[2]
  claim is_nearest_in_steps(layout, labels, room, place, found)

  (x, y, z) =
    (offset[0] + low[0] - place[0], offset[1] + low[1] - place[1], offset[2] + low[2] - place[2])
  prove every probe: Place {
    if around.has(probe) and labels.say(layout, probe, room) {
      is_marked(in_steps.sides, in_steps.marks, offset[0], offset[1], offset[2])
        and is_ahead(x, y, z, probe[0] - place[0], probe[1] - place[1], probe[2] - place[2])
    }
  } by {
    (i, j, k) = (probe[0] - low[0], probe[1] - low[1], probe[2] - low[2])
    prove is_row(around, in_steps.marks[k][j], j, k, room, layout, labels)
    beats_a_mark(in_steps, place[0] - low[0], place[1] - low[1], place[2] - low[2], [i, j, k])
  }

  prove is_marked(in_steps.sides, in_steps.marks, offset[0], offset[1], offset[2])
}

// A place with a source is in that room's region, or else is a step from the edge, and has the same
// source as that.
pub proof fn shares_the_edges_source(
  region: Region,
  layout: Layout,
  labels: Labels,
  brick: Bounds,
  place: Place,
  source: Place,
) {
  require region.is_right(layout, labels, brick),
    brick.has(place),
    is_source(layout, labels, region.room, place, source)

  spec edge = region.edge_by(place)
  claim region.reaches(place) and is_source(layout, labels, region.room, edge, source)
  claim region.has(edge) and region.number(edge) == region.number(place)

  prove every bounds: Bounds {
    if region.is_around(bounds, layout, labels, brick) {
      region.reaches(place) and is_source(layout, labels, region.room, edge, source)
    }
  } by {
    if not region.is_cut_from(bounds.widened(layout), brick) {
      is_straight_across(bounds, layout, labels, region.room, place, source)
      is_source_in_box(bounds, layout, labels, region.room, brick, edge, source)
    }
  }
}

proof fn is_straight_across(
  bounds: Bounds,
  layout: Layout,
  labels: Labels,
  room: Room,
  place: Place,
  source: Place,
) {
  require bounds.is_full_of(layout, labels, room),
    bounds.has(source),
    is_source(layout, labels, room, place, source)
  claim source == bounds.edge_by(place)
}

proof fn is_source_in_box(
  bounds: Bounds,
  layout: Layout,
  labels: Labels,
  room: Room,
  brick: Bounds,
  place: Place,
  source: Place,
) {
  require every other: Place {
    if brick.reaches(other) and labels.say(layout, other, room) { bounds.has(other) }
  }

  require brick.has(place), labels.say(layout, source, room)
  require every axis in 0..3 {
    source[axis] == bounds.edge_by(place)[axis] and -1 <= source[axis] - place[axis] <= 1
  }

  claim is_source(layout, labels, room, place, source)
}
