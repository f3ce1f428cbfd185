// Why a finding holds all through its zone, and how the layout's steps compare with distances.

part of beside

// Whether the answer is right for every position in the zone.
pub spec fn Finding.is_true(self, layout: Layout, labels: Labels) -> Bool {
  opaque
  every position: Vec3<F32> {
    if @covers(layout, @room, position) {
      is_beside_room(layout, labels, @room, position) == @is_beside
    }
  }
}

spec fn is_beside_at(
  layout: Layout,
  labels: Labels,
  room: Room,
  position: Vec3<F32>,
  place: Place,
) -> Bool {
  opaque
  labels.say(layout, place, room) and is_beside_probe(layout, position, place)
}

proof fn is_around_its_rounded_place(layout: Layout, position: Vec3<F32>) {
  spec (at, middle) = (layout.coordinates(position), layout.rounded_place(position))
  claim Zone.around(middle, search_reach).has(at) and Zone.around(middle, surely_beside).has(at)
}

proof fn is_one_of_27(layout: Layout, position: Vec3<F32>, middle: Place, place: Place) {
  claim if Zone.around(middle, search_reach).has(layout.coordinates(position))
      and is_beside_probe(layout, position, place) {
    steps_between(middle, place) <= 1
  }

  at = layout.coordinates(position)
  is_a_step_at_most(at[0], middle[0], place[0])
  is_a_step_at_most(at[1], middle[1], place[1])
  is_a_step_at_most(at[2], middle[2], place[2])
}

proof fn is_a_step_at_most(at: F32, middle: Step, step: Step) {
  claim if (at - F32(middle)).abs() <= search_reach and (at - F32(step)).abs() <= maybe_beside {
    (middle - step).abs() <= 1
  }
}

proof fn is_true_beside(layout: Layout, labels: Labels, room: Room, place: Place) {
  require labels.say(layout, place, room)

  spec zone = Zone.around(place, surely_beside)
  claim Finding { room, is_beside: true, zone }.is_true(layout, labels)
}

spec data Search { layout: Layout, labels: Labels, room: Room, position: Vec3<F32>, middle: Place }

// Whether none of the probes so far is beside the position, and the zone is given up if any of them
// is the room's.
spec fn Search.found_none_before(self, x: Int, y: Int, z: Int, zone: Zone) -> Bool {
  (identical(zone, nowhere) or identical(zone, Zone.around(@middle, search_reach)))
    and every place: Place {
      if @labels.say(@layout, place, @room)
          and steps_between(@middle, place) <= 1
          and is_before(place, x, y, z) {
        identical(zone, nowhere) and not is_beside_at(@layout, @labels, @room, @position, place)
      }
    }
}

proof fn finds_none(search: Search, zone: Zone) {
  spec (layout, labels, room, middle) = (search.layout, search.labels, search.room, search.middle)

  require Zone.around(middle, search_reach).has(layout.coordinates(search.position))
  require search.found_none_before(0, 0, min(middle[2] + 2, layout.counts[2]), zone)

  claim not is_beside_room(layout, labels, room, search.position)
  claim Finding { room, is_beside: false, zone }.is_true(layout, labels)

  prove every place: Place {
    not is_beside_at(layout, labels, room, search.position, place)
  } by {
    is_one_of_27(layout, search.position, middle, place)
  }

  prove every position: Vec3<F32> {
    every place: Place {
      not (zone.has(layout.coordinates(position))
        and is_beside_at(layout, labels, room, position, place))
    }
  } by {
    is_one_of_27(layout, position, middle, place)
  }
}

pub proof fn a_probe_in_range_is_beside(
  layout: Layout,
  labels: Labels,
  room: Room,
  position: Vec3<F32>,
  place: Place,
) {
  require labels.say(layout, place, room), layout.is_ordinary()
  require layout.is_within_true_steps(layout.inside(position), 1.25, place)
  claim is_beside_room(layout, labels, room, position)

  zones_follow_true_steps(layout, position, place)
  prove is_beside_at(layout, labels, room, position, place)
}

pub proof fn beside_has_a_probe_in_range(
  layout: Layout,
  labels: Labels,
  room: Room,
  position: Vec3<F32>,
) {
  require is_beside_room(layout, labels, room, position)
  claim any place: Place {
    labels.say(layout, place, room) and is_in_range(layout, position, place)
  }

  prove every place: Place {
    if is_beside_at(layout, labels, room, position, place) {
      labels.say(layout, place, room) and is_in_range(layout, position, place)
    }
  } by {
    if layout.is_ordinary() { zones_follow_true_steps(layout, position, place) }
    prove every axis in 0..3 { -8 <= layout.quarters(position)[axis] - 4 * place[axis] < 8 } by {
      beside_is_within_eight_quarters(layout, position, axis, place[axis])
    }
  }
}

// What follows from a position being beside a probe: its brick draws on that probe, and it's no
// more than 1.26 true steps away.
pub spec fn is_in_range(layout: Layout, position: Vec3<F32>, place: Place) -> Bool {
  (every axis in 0..3 { -8 <= layout.quarters(position)[axis] - 4 * place[axis] < 8 })
    and (not layout.is_ordinary()
      or layout.is_within_true_steps(layout.inside(position), 1.26, place))
}

proof fn beside_is_within_eight_quarters(
  layout: Layout,
  position: Vec3<F32>,
  axis: Int,
  step: Step,
) {
  require 0 <= axis < 3, (layout.coordinates(position)[axis] - F32(step)).abs() <= maybe_beside
  claim -8 <= layout.quarters(position)[axis] - 4 * step < 8

  limited_is_within_eight_quarters(layout.steps(position)[axis], step, layout.counts[axis] - 1)
}

proof fn limited_is_within_eight_quarters(steps: F32, step: Step, last: Step) {
  require (limited(steps, F32(last)) - F32(step)).abs() <= maybe_beside
  claim -8 <= min(whole_quarters(steps), max(4 * last - 1, 0)) - 4 * step < 8
}

// Counted steps are off by under a twentieth, so neither zone decides wrongly.
proof fn zones_follow_true_steps(layout: Layout, position: Vec3<F32>, place: Place) {
  require layout.has(place), layout.is_ordinary()

  spec (at, inside) = (layout.coordinates(position), layout.inside(position))
  claim if layout.is_within_true_steps(inside, 1.25, place) {
    measures_as_beside(layout, inside, place)
      and every axis in 0..3 { (at[axis] - F32(place[axis])).abs() <= maybe_beside }
  }

  claim if measures_as_beside(layout, inside, place)
      or (every axis in 0..3 { (at[axis] - F32(place[axis])).abs() <= surely_beside }) {
    layout.is_within_true_steps(inside, 1.26, place)
  }

  zones_follow_true_steps_along(layout, 0, position.x, place[0])
  zones_follow_true_steps_along(layout, 1, position.y, place[1])
  zones_follow_true_steps_along(layout, 2, position.z, place[2])
}

proof fn zones_follow_true_steps_along(layout: Layout, axis: Int, position: F32, step: Step) {
  require 0 <= axis < 3, step < layout.counts[axis], layout.is_ordinary()

  spec at = limited(layout.steps_along(axis, position), F32(layout.counts[axis] - 1))
  spec (inside, probe) = (layout.inside_along(axis, position), layout.position_along(axis, step))
  spec (apart, spacing) = ((F64(inside) - F64(probe)).abs(), layout.spacing[axis])
  claim if apart <= 1.25 * F64(spacing) {
    apart <= beside_steps * F64(spacing) and (at - F32(step)).abs() <= maybe_beside
  }

  claim if apart <= beside_steps * F64(spacing) or (at - F32(step)).abs() <= surely_beside {
    apart <= 1.26 * F64(spacing)
  }

  (counted, counted_probe) = (layout.steps_along(axis, inside), layout.steps_along(axis, probe))
  counts_closely_along(layout, axis, position, step)
  counts_agree(at, step, counted, counted_probe)
  scales_the_reach(apart, F64(spacing), (F64(counted) - F64(counted_probe)).abs())
}

proof fn counts_agree(at: F32, step: Step, steps: F32, probe: F32) {
  require 0.0 <= at <= 65_535.0,
    (F64(at) - F64(steps)).abs() <= clamped_drift,
    (F64(probe) - F64(step)).abs() <= exact_drift

  spec apart = (F64(steps) - F64(probe)).abs()
  claim 0.0 <= apart <= 70_000.0
  claim if apart <= 1.277 { (at - F32(step)).abs() <= maybe_beside }
  claim if (at - F32(step)).abs() <= surely_beside { apart <= 1.23 }

  converts_exactly(exact_steps, step)
}

proof fn scales_the_reach(distance: F64, spacing: F64, steps: F64) {
  require 9e-10 <= spacing <= 1e9, 0.0 <= steps <= 70_000.0, 0.0 <= distance <= 1e17
  require (distance - steps * spacing).abs() <= counting_error * spacing
  claim if distance <= 1.25 * spacing { steps <= 1.277 and distance <= beside_steps * spacing }
  claim if steps <= 1.23 or distance <= beside_steps * spacing { distance <= 1.26 * spacing }
}
