// Tells whether a position is beside one of a room's probes.
//
// Away from them, the room's patch may have the light of a far part of the room. So a lookup only
// steps out if it ends beside one.

import vectors { Vec3 }
import ./bricks { is_before }
import ./grid { Room }
import ./labels { Labels }
import ./layout {
  Coordinates, Layout, Place, Step, clamped_drift, converts_exactly, counting_error,
  counts_closely_along, exact_drift, exact_steps, limited, padded, steps_between, whole_quarters,
}

part proofs/zones

// The points that are within `reach` counted steps of a center, along every axis.
type Zone { center: Coordinates, reach: F32 }

inline fn Zone.around(place: Place, reach: F32) -> Zone {
  Zone { center: [F32(place[0]), F32(place[1]), F32(place[2]), 0.0], reach }
}

const nowhere = Zone { center: [0.0; 4], reach: -1.0 }

inline fn Zone.has(self, at: Coordinates) -> Bool {
  claim result == every axis in 0..3 { (at[axis] - @center[axis]).abs() <= @reach }

  var misses: u32 = 0
  for axis in 0..4 {
    misses |= if (at[axis] - @center[axis]).abs() <= @reach { 0 } else { u32(1) << axis }
  }

  // The fourth coordinate means nothing.
  misses & 0b111 == 0
}

// A position is beside a probe that's 1.25 true steps away, and not one that's over 1.26.
const beside_steps = 1.255

// Floats can count steps too badly to tell those apart, so between these two counts, the distance
// from the probe's position decides.
const surely_beside: F32 = 1.2
const maybe_beside: F32 = 1.3

// Whether a position is beside a probe along every axis, once it's brought inside the grid.
inline fn is_beside_probe(layout: Layout, position: Vec3<F32>, place: Place) -> Bool {
  at = layout.coordinates(position)
  Zone.around(place, surely_beside).has(at)
    or (Zone.around(place, maybe_beside).has(at)
      and measures_as_beside(layout, layout.inside(position), place))
}

fn measures_as_beside(layout: Layout, position: Vec3<F32>, place: Place) -> Bool {
  (here, probe) = (padded(position), padded(layout.position_of(place)))
  [0, 1, 2].all(axis => {
    (F64(here[axis]) - F64(probe[axis])).abs() <= beside_steps * F64(layout.spacing[axis])
  })
}

pub spec fn is_beside_room(
  layout: Layout,
  labels: Labels,
  room: Room,
  position: Vec3<F32>,
) -> Bool {
  opaque
  any place: Place { is_beside_at(layout, labels, room, position, place) }
}

// Whether a position is beside a room's probes, and a zone in which the answer is the same.
pub type Finding { room: Room, pub readonly is_beside: Bool, zone: Zone }

pub const no_finding = Finding { room: 0, is_beside: false, zone: nowhere }

pub inline fn Finding.covers(self, layout: Layout, room: Room, position: Vec3<F32>) -> Bool {
  (room == @room) & @zone.has(layout.coordinates(position))
}

pub inline fn find_beside(
  layout: Layout,
  labels: Labels,
  room: Room,
  position: Vec3<F32>,
) -> Finding {
  proved require labels.fit(layout)
  claim never panics
  claim result.is_beside == is_beside_room(layout, labels, room, position)
  claim result.is_true(layout, labels)

  middle = layout.rounded_place(position)
  proof is_around_its_rounded_place(layout, position)
  prove labels.at(layout, middle) != room or is_beside_at(layout, labels, room, position, middle)
  if labels.at(layout, middle) != room {
    return search_around(middle, layout, labels, room, position)
  }

  Finding { room, is_beside: true, zone: Zone.around(middle, surely_beside) }
}

// Within this many steps of a place, a point can only be beside its probe and the 26 around it.
const search_reach: F32 = 0.65

simd fn search_around(
  middle: Place,
  layout: Layout,
  labels: Labels,
  room: Room,
  position: Vec3<F32>,
) -> Finding {
  proved require labels.fit(layout)
  proved require Zone.around(middle, search_reach).has(layout.coordinates(position))
  claim never panics
  claim result.is_beside == is_beside_room(layout, labels, room, position)
  claim result.is_true(layout, labels)

  spec search = Search { layout, labels, room, position, middle }
  var zone = Zone.around(middle, search_reach)
  for z in max(middle[2] - 1, 0)..min(middle[2] + 2, layout.counts[2]) {
    for y in max(middle[1] - 1, 0)..min(middle[1] + 2, layout.counts[1]) {
      for x in max(middle[0] - 1, 0)..min(middle[0] + 2, layout.counts[0]) {
        invariant search.found_none_before(x, y, z, zone)

        place: Place = [x, y, z]
        if labels.at(layout, place) != room { continue }
        if is_beside_probe(layout, position, place) {
          proof is_true_beside(layout, labels, room, place)
          return Finding { room, is_beside: true, zone: Zone.around(place, surely_beside) }
        }

        zone = nowhere
      }
    }
  }

  proof finds_none(search, zone)
  Finding { room, is_beside: false, zone }
}
