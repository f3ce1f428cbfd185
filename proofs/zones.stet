// Why a finding holds all through its zone, and how the layout's steps compare with distances.

part of beside

// Whether the answer is right for every position in the zone.
pub spec fn Finding.is_true(self, layout: Layout, labels: Labels) -> Bool {
  opaque
  every position: Vec3<F32> {
    if @covers(layout, @room, position) {
      is_beside_room(layout, labels, @room, position) == @is_beside
    }
  }
}

spec fn is_beside_at(
  layout: Layout,
  labels: Labels,
  room: Room,
  position: Vec3<F32>,
  place: Place,
) -> Bool {
  opaque
  labels.say(layout, place, room) and is_beside_probe(layout, position, place)
}

proof fn is_around_its_rounded_place(layout: Layout, position: Vec3<F32>) {
  spec (at, middle) = (layout.coordinates(position), layout.rounded_place(position))
  claim Zone.around(middle, search_reach).has(at) and Zone.around(middle, surely_beside).has(at)
}

proof fn is_one_of_27(layout: Layout, position: Vec3<F32>, middle: Place, place: Place) {
  claim if Zone.around(middle, search_reach).has(layout.coordinates(position))
      and is_beside_probe(layout, position, place) {
    steps_between(middle, place) <= 1
  }

  at = layout.coordinates(position)
  is_a_step_at_most(at[0], middle[0], place[0])
  is_a_step_at_most(at[1], middle[1], place[1])
  is_a_step_at_most(at[2], middle[2], place[2])
}

proof fn is_a_step_at_most(at: F32, middle: Step, step: Step) {
  claim if (at - F32(middle)).abs() <= search_reach and (at - F32(step)).abs() <= maybe_beside {
    (middle - step).abs() <= 1
  }
}

proof fn is_true_beside(layout: Layout, labels: Labels, room: Room, place: Place) {
  require labels.say(layout, place, room)

  spec zone = Zone.around(place, surely_beside)
  claim Finding { room, is_beside: true, zone }.is_true(layout, labels)
}

spec data Search { layout: Layout, labels: Labels, room: Room, position: Vec3<F32>, middle: Place }

// Whether none of the probes so far is beside the position, and the zone is given up if any of them
// is the room's.
spec fn Search.found_none_before(self, x: Int, y: Int, z: Int, zone: Zone) -> Bool {
  (identical(zone, nowhere) or identical(zone, Zone.around(@middle, search_reach)))
    and every place: Place {
      if @labels.say(@layout, place, @room)
          and steps_between(@middle, place) <= 1
          and is_before(place, x, y, z) {
        identical(zone, nowhere) and not is_beside_at(@layout, @labels, @room, @position, place)
      }
    }
}

proof fn finds_none(search: Search, zone: Zone) {
  spec (layout, labels, room, middle) = (search.layout, search.labels, search.room, search.middle)

  require Zone.around(middle, search_reach).has(layout.coordinates(search.position))
  require search.found_none_before(0, 0, min(middle[2] + 2, layout.counts[2]), zone)

  claim not is_beside_room(layout, labels, room, search.position)
  claim Finding { room, is_beside: false, zone }.is_true(layout, labels)

  prove every place: Place {
    not is_beside_at(layout, labels, room, search.position, place)
  } by {
    is_one_of_27(layout, search.position, middle, place)
  }

  prove every position: Vec3<F32> {
    every place: Place {
      not (zone.has(layout.coordinates(position))
        and is_beside_at(layout, labels, room, position, place))
    }
  } by {
    is_one_of_27(layout, position, middle, place)
  }
}

pub proof fn a_probe_in_range_is_beside(
  layout: Layout,
  labels: Labels,
  room: Room,
  position: Vec3<F32>,
  place: Place,
) {
  require labels.say(layout, place, room), layout.is_ordinary()
  require layout.is_within_true_steps(layout.inside(position), 1.25, place)
  claim is_beside_room(layout, labels, room, position)

  counts_steps_closely(layout, position, place)
  prove is_beside_at(layout, labels, room, position, place)
}

pub proof fn beside_has_a_probe_in_range(
  layout: Layout,
  labels: Labels,
  room: Room,
  position: Vec3<F32>,
) {
  require is_beside_room(layout, labels, room, position)
  claim any place: Place {
    labels.say(layout, place, room) and is_in_range(layout, position, place)
  }

  prove every place: Place {
    if is_beside_at(layout, labels, room, position, place) {
      labels.say(layout, place, room) and is_in_range(layout, position, place)
    }
  } by {
    if layout.is_ordinary() { counts_steps_closely(layout, position, place) }
    prove every axis in 0..3 { -8 <= layout.quarters(position)[axis] - 4 * place[axis] < 8 } by {
      beside_is_within_eight_quarters(layout, position, axis, place[axis])
    }
  }
}

pub spec fn is_in_range(layout: Layout, position: Vec3<F32>, place: Place) -> Bool {
  (every axis in 0..3 { -8 <= layout.quarters(position)[axis] - 4 * place[axis] < 8 })
    and (not layout.is_ordinary()
      or layout.is_within_true_steps(layout.inside(position), 1.26, place))
}
