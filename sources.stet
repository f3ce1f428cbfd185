// Chooses the probe whose light each place in a region takes.
//
// A region is a box, so it can have places whose probes are in other rooms. They need light from
// the region's own room, and there are two rules for it:
// - A place's *source* is the nearest of the room's probes that are within a step of it along every
//   axis. Walls and furniture are lit from such places, so this goes by the layout's units.
// - A place with no source gets a *stand-in*, which is the nearest counting in steps.
//
// Under both, the lowest-numbered of equals wins. With uneven spacing they put probes in different
// orders, so each has its own search.

import ./bricks { Bounds, is_before }
import ./grid { Room }
import ./labels { Labels }
import ./layout { Layout, Place, steps_between }
import ./nearest { Marks, Nearest, Offset, Span, is_ahead, is_marked, max_side }
import ./ranks { shortest_rank }
import ./regions { Region, numbers_its_places, volume_of }

part proofs/sources

// Takes two probes that are within a step of a place. Returns whether the first is nearer to it in
// the layout's units, or as near with a lower number.
pub inline fn is_nearer(layout: Layout, place: Place, one: Place, other: Place) -> Bool {
  (first, second) = (layout.distance_rank(place, one), layout.distance_rank(place, other))
  first < second or (first == second and (one[2], one[1], one[0]) < (other[2], other[1], other[0]))
}

// Whether `source` is the nearest of the room's probes that are within a step of this place, along
// every axis.
pub spec fn is_source(
  layout: Layout,
  labels: Labels,
  room: Room,
  place: Place,
  source: Place,
) -> Bool {
  labels.say(layout, source, room) and steps_between(source, place) <= 1 and every other: Place {
    if labels.say(layout, other, room) and steps_between(other, place) <= 1 {
      not is_nearer(layout, place, other, source)
    }
  }
}

// Takes any one of the room's probes that are within a step of a place, and returns its source.
fn source_of(layout: Layout, labels: Labels, room: Room, place: Place, probe: Place) -> Place {
  proved require labels.fit(layout),
    labels.say(layout, probe, room),
    steps_between(probe, place) <= 1
  proved require layout.has(place)
  claim never panics
  claim every source: Place {
    is_source(layout, labels, room, place, source) == (source == result)
  }

  claim is_source(layout, labels, room, place, result)

  if labels.at(layout, place) == room { return place }
  spec around = Neighbors { layout, labels, room, place }
  var best = probe
  for z in max(place[2] - 1, 0)..min(place[2] + 2, layout.counts[2]) {
    for y in max(place[1] - 1, 0)..min(place[1] + 2, layout.counts[1]) {
      for x in max(place[0] - 1, 0)..min(place[0] + 2, layout.counts[0]) {
        invariant around.has_none_nearer_before(x, y, z, best)

        other: Place = [x, y, z]
        if labels.at(layout, other) == room and is_nearer(layout, place, other, best) {
          best = other
        }
      }
    }
  }

  best
}

// Returns the places that take a probe's light: its own, and any that are one step past its room
// and have it as their source.
pub fn places_lit_by(layout: Layout, labels: Labels, room: Room, probe: Place) -> List<Place> {
  proved require labels.fit(layout), labels.say(layout, probe, room)
  claim never panics
  claim every place: Place {
    result.has(place) == (layout.has(place) and is_source(layout, labels, room, place, probe))
  }

  around = Bounds { low: probe, high: probe }.widened(layout)
  around.all_places().filter(place => source_of(layout, labels, room, place, probe) == probe)
}

// Returns the source or the stand-in for each place in the region's box. It may be a step outside
// the brick.
pub fn sources_in(region: Region, layout: Layout, labels: Labels) -> List<Place> {
  proved require region.has_a_probe(layout, labels)
  claim never panics
  claim result.size == volume_of(region.shape)
  claim every source in result { labels.say(layout, source, region.room) }
  claim every place: Place {
    every source: Place {
      if region.has(place) and is_source(layout, labels, region.room, place, source) {
        result[region.number(place)] == source
      }
    }
  } by {
    numbers_its_places(region, layout, place)
  }

  places = region.places()

  if places.all(place => labels.at(layout, place) == region.room) { return places }

  around = region.bounds().widened(layout)
  in_steps = search_in_steps(around, region.room, layout, labels)
  var sources = List<Place>()
  sources.reserve_exact(places.size)
  for n, place in places {
    invariant sources.size == n
    invariant every i in 0..n {
      is_right_choice(layout, labels, region.room, places[i], sources[i])
    }

    sources.push(choose_probe(layout, labels, region.room, place, around, in_steps))
  }

  sources
}

// Returns a place's source, or else its stand-in. Calling `source_of` everywhere would make a bake
// about 7% slower, so this starts from the search in steps, which is done once for the whole box.
inline fn choose_probe(
  layout: Layout,
  labels: Labels,
  room: Room,
  place: Place,
  around: Bounds,
  in_steps: Nearest,
) -> Place {
  proved require labels.fit(layout), around.is_small(layout), around.surrounds(place, layout)
  proved require is_marked_in(around, in_steps, room, layout, labels)
  proved require any probe: Place { around.has(probe) and labels.say(layout, probe, room) }
  claim never panics
  claim is_right_choice(layout, labels, room, place, result)

  if labels.at(layout, place) == room { return place }
  low = around.low
  offset = in_steps.to(place[0] - low[0], place[1] - low[1], place[2] - low[2])
  proof finds_the_nearest_in_steps(around, in_steps, place, room, layout, labels)
  found: Place = [low[0] + offset[0], low[1] + offset[1], low[2] + offset[2]]

  // Any probe within a step would have been found first, so this is a stand-in.
  if steps_between(found, place) > 1 { return found }

  // Nothing is nearer than one of the shortest steps, so here the two searches agree.
  if layout.distance_rank(place, found) == shortest_rank { return found }
  source_of(layout, labels, room, place, found)
}

// Finds the nearest of a room's probes in the box, in steps, for each place in it.
fn search_in_steps(around: Bounds, room: Room, layout: Layout, labels: Labels) -> Nearest {
  proved require labels.fit(layout), around.is_small(layout)
  claim never panics
  claim is_marked_in(around, result, room, layout, labels)

  sides: [Span; 3] = [
    around.high[0] - around.low[0] + 1,
    around.high[1] - around.low[1] + 1,
    around.high[2] - around.low[2] + 1,
  ]
  var marks: Marks = [[0; max_side]; max_side]
  for z in 0..sides[2] {
    for y in 0..sides[1] {
      invariant every j in 0..y { is_row(around, marks[z][j], j, z, room, layout, labels) }

      marks[z][y] = marks_in_row(around, y, z, room, layout, labels)
    }
  }

  Nearest.of(sides, marks)
}

inline fn marks_in_row(
  around: Bounds,
  y: Size,
  z: Size,
  room: Room,
  layout: Layout,
  labels: Labels,
) -> u16 {
  proved require labels.fit(layout),
    around.is_small(layout),
    around.low[1] + y <= around.high[1],
    around.low[2] + z <= around.high[2]
  claim is_row(around, result, y, z, room, layout, labels)

  var row: u16 = 0
  for x in 0..around.length() {
    invariant every i in 0..max_side {
      ((row >> i) & 1 == 1) == (i < x and labels.say(layout, around.at(i, y, z), room))
    }

    is_own = labels.at(layout, [around.low[0] + x, around.low[1] + y, around.low[2] + z]) == room
    row |= u16(Int(is_own) << x)
  }

  row
}
