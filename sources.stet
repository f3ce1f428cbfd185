// Chooses the probe whose light each place in a region takes.

import ./bricks { Bounds, is_before }
import ./grid { Room }
import ./labels { Labels }
import ./layout { Layout, Place, shortest_rank, steps_between }
import ./nearest { Marks, Nearest, Offset, Span, is_ahead, is_marked, max_side }
import ./regions { Region, numbers_its_places, volume_of }

part proofs/sources

// Takes two probes that are within a step of a place. Returns whether the first is nearer to it in
// the layout's units, or as near with a lower number.
pub inline fn is_nearer(layout: Layout, place: Place, one: Place, other: Place) -> Bool {
  (first, second) = (layout.distance_rank(place, one), layout.distance_rank(place, other))
  first < second or (first == second and (one[2], one[1], one[0]) < (other[2], other[1], other[0]))
}

// Whether `source` is the nearest of the room's probes that are within a step of this place, along
// every axis.
pub spec fn is_source(
  layout: Layout,
  labels: Labels,
  room: Room,
  place: Place,
  source: Place,
) -> Bool {
  labels.say(layout, source, room) and steps_between(source, place) <= 1 and every other: Place {
    if labels.say(layout, other, room) and steps_between(other, place) <= 1 {
      not is_nearer(layout, place, other, source)
    }
  }
}

// Takes any one of the room's probes that are within a step of a place, and returns the nearest.
fn source_of(layout: Layout, labels: Labels, room: Room, place: Place, probe: Place) -> Place {
  proved require labels.fit(layout),
    labels.say(layout, probe, room),
    steps_between(probe, place) <= 1
  proved require layout.has(place)
  claim never panics
  claim every source: Place {
    is_source(layout, labels, room, place, source) == (source == result)
  }

  claim is_source(layout, labels, room, place, result)

  if labels.at(layout, place) == room { return place }
  spec around = Neighbors { layout, labels, room, place }
  var best = probe
  for z in max(place[2] - 1, 0)..min(place[2] + 2, layout.counts[2]) {
    for y in max(place[1] - 1, 0)..min(place[1] + 2, layout.counts[1]) {
      for x in max(place[0] - 1, 0)..min(place[0] + 2, layout.counts[0]) {
        invariant around.has_none_nearer_before(x, y, z, best)

        other: Place = [x, y, z]
        if labels.at(layout, other) == room and is_nearer(layout, place, other, best) {
          best = other
        }
      }
    }
  }

  best
}

// Returns the places that take a probe's light: its own, and any that are one step past its room
// and have it as their nearest.
pub fn places_lit_by(layout: Layout, labels: Labels, room: Room, probe: Place) -> List<Place> {
  proved require labels.fit(layout), labels.say(layout, probe, room)
  claim never panics
  claim every place: Place {
    result.has(place) == (layout.has(place) and is_source(layout, labels, room, place, probe))
  }

  around = Bounds { low: probe, high: probe }.widened(layout)
  around.all_places().filter(place => source_of(layout, labels, room, place, probe) == probe)
}

// Returns the probe whose light stands at each place in the region's box. That's the probe which is
// there if it's in the room, and otherwise its source, which may be a step outside
// the brick. A place with none gets the nearest in steps.
pub fn sources_in(region: Region, layout: Layout, labels: Labels) -> List<Place> {
  proved require region.has_a_probe(layout, labels)
  claim never panics
  claim result.size == volume_of(region.shape)
  claim every source in result { labels.say(layout, source, region.room) }
  claim every place: Place {
    every source: Place {
      if region.has(place) and is_source(layout, labels, region.room, place, source) {
        result[region.number(place)] == source
      }
    }
  } by {
    numbers_its_places(region, layout, place)
  }

  places = region.places()

  if places.all(place => labels.at(layout, place) == region.room) { return places }

  around = region.bounds().widened(layout)
  closest = find_nearest(around, region.room, layout, labels)
  var sources = List<Place>()
  sources.reserve_exact(places.size)
  for n, place in places {
    invariant sources.size == n
    invariant every i in 0..n {
      is_right_choice(layout, labels, region.room, places[i], sources[i])
    }

    if labels.at(layout, place) == region.room {
      sources.push(place)
    } else {
      near = nearest_to(
        around,
        place,
        closest,
        proof_only(region.room),
        proof_only(layout),
        proof_only(labels),
      )

      // Nothing beats the first probe that's one of the shortest steps away.
      is_settled =
        steps_between(near, place) > 1 or layout.distance_rank(place, near) == shortest_rank
      sources.push(
        if is_settled { near } else { source_of(layout, labels, region.room, place, near) }
      )
    }
  }

  sources
}

// Finds the nearest of a room's probes in the box, in steps, for each place in it.
fn find_nearest(around: Bounds, room: Room, layout: Layout, labels: Labels) -> Nearest {
  proved require labels.fit(layout), around.is_small(layout)
  claim never panics
  claim is_marked_in(around, result, room, layout, labels)

  sides: [Span; 3] = [
    around.high[0] - around.low[0] + 1,
    around.high[1] - around.low[1] + 1,
    around.high[2] - around.low[2] + 1,
  ]
  var marks: Marks = [[0; max_side]; max_side]
  for z in 0..sides[2] {
    for y in 0..sides[1] {
      invariant every j in 0..y { is_row(around, marks[z][j], j, z, room, layout, labels) }

      marks[z][y] = marks_in_row(around, y, z, room, layout, labels)
    }
  }

  Nearest.of(sides, marks)
}

inline fn marks_in_row(
  around: Bounds,
  y: Size,
  z: Size,
  room: Room,
  layout: Layout,
  labels: Labels,
) -> u16 {
  proved require labels.fit(layout),
    around.is_small(layout),
    around.low[1] + y <= around.high[1],
    around.low[2] + z <= around.high[2]
  claim is_row(around, result, y, z, room, layout, labels)

  var row: u16 = 0
  for x in 0..around.length() {
    invariant every i in 0..max_side {
      ((row >> i) & 1 == 1) == (i < x and labels.say(layout, around.at(i, y, z), room))
    }

    is_own = labels.at(layout, [around.low[0] + x, around.low[1] + y, around.low[2] + z]) == room
    row |= u16(Int(is_own) << x)
  }

  row
}

inline fn nearest_to(
  around: Bounds,
  place: Place,
  closest: Nearest,
  room: ProofOnly<Room>,
  layout: ProofOnly<Layout>,
  labels: ProofOnly<Labels>,
) -> Place {
  proved require around.is_small(layout),
    is_marked_in(around, closest, room, layout, labels),
    around.surrounds(place, layout)
  proved require any probe: Place { around.has(probe) and labels.say(layout, probe, room) }
  claim never panics
  claim is_nearest_in_steps(layout, labels, room, place, result)

  found = closest.to(place[0] - around.low[0], place[1] - around.low[1], place[2] - around.low[2])
  proof finds_the_source(around, closest, place, room, layout, labels)
  [around.low[0] + found[0], around.low[1] + found[1], around.low[2] + found[2]]
}
