// How far rounding can move a position, on its way to steps and quarters.

part of layout

// The product is exact, but the prover allows for rounding it.
pub proof fn is_in_its_quarter(steps: F32) {
  spec quarter = whole_quarters(steps)
  claim 0 <= quarter <= 4 * max_count
  claim quarter == 0 or 4.0 * F64(steps) >= F64(quarter) - 0.04
  claim quarter == 4 * max_count or not (4.0 * F64(steps) > F64(quarter) + 1.04)

  cases steps >= 0.0, steps <= 70_000.0
}

proof fn nearest_is_in_reach(steps: F32, half: F32) {
  require 0.49 <= half <= 0.51

  spec nearest = (steps + half).to_int_clamped(0, max_count - 1)
  claim 4 * nearest - 3 <= whole_quarters(steps)
  claim nearest == max_count - 1 or whole_quarters(steps) <= 4 * nearest + 3
}

// A lookup at a probe's position lands within about a hundredth of a step of it.
pub proof fn is_at_its_position(layout: Layout, place: Place) {
  require layout.has(place)
  claim layout.is_within(layout.position_of(place), 0.0101, place)

  prove every axis in 0..3 {
    drift(layout.origin[axis], layout.spacing[axis], place[axis]).abs() <= max_drift
  } by {
    unfold is_steady(layout.origin[axis], layout.spacing[axis], layout.counts[axis])
  }

  prove every axis in 0..3 {
    (layout.steps(layout.position_of(place))[axis] - F32(place[axis])).abs() <= max_drift
  } by {
    cases axis
  }
}

pub proof fn is_the_nearest(layout: Layout, position: Vec3<F32>, place: Place) {
  require layout.has(place), layout.is_within(position, 0.49, place)
  claim layout.nearest_place(position) == place

  steps = layout.steps(position)
  rounds_to_its_step(steps[0], place[0])
  rounds_to_its_step(steps[1], place[1])
  rounds_to_its_step(steps[2], place[2])
}

proof fn rounds_to_its_step(steps: F32, step: Int) {
  require 0 <= step < max_count, (F64(steps) - F64(step)).abs() <= 0.49
  claim (steps + (0.5 - doubt)).to_int_clamped(0, max_count - 1) == step
  claim (steps + (0.5 + doubt)).to_int_clamped(0, max_count - 1) == step
}

pub proof fn is_near_in_steps(layout: Layout, position: Vec3<F32>, place: Place) {
  require layout.has(place), layout.is_plainly_near(position, place)
  claim layout.is_within(position, 1.9, place)

  is_at_its_position(layout, place)
  probe = layout.position_of(place)
  prove every axis in 0..3 {
    (F64(layout.steps(position)[axis]) - F64(place[axis])).abs() <= 1.9
  } by {
    (origin, spacing) = (layout.origin[axis], layout.spacing[axis])

    prove identical(layout.steps(probe)[axis], (padded(probe)[axis] - origin) * (1.0 / spacing))

    stays_near(origin, spacing, padded(position)[axis], place[axis])
  }
}

proof fn stays_near(origin: F32, spacing: F32, position: F32, step: Int) {
  spec probe = origin + F32(step) * spacing

  require 1e-9 <= spacing <= 1e9, origin.abs() <= 1e15, 0 <= step < max_count
  require (F64(position) - F64(probe)).abs() <= 1.5 * F64(spacing)
  require (F64((probe - origin) * (1.0 / spacing)) - F64(step)).abs() <= 0.13

  claim (F64((position - origin) * (1.0 / spacing)) - F64(step)).abs() <= 1.9

  offsets_are_near(origin, spacing, probe, position)
  steps_are_near(probe - origin, position - origin, spacing, step)
}

proof fn offsets_are_near(origin: F32, spacing: F32, probe: F32, position: F32) {
  require 1e-9 <= spacing <= 1e9, origin.abs() <= 1e18, probe.abs() <= 1e18, position.abs() <= 1e18
  require (F64(position) - F64(probe)).abs() <= 1.5 * F64(spacing)
  require F64(probe - origin).abs() <= 66_000.0 * F64(spacing)
  claim (F64(position - origin) - F64(probe - origin)).abs() <= 1.6 * F64(spacing) by {
    cases position - origin >= 0.0, probe - origin >= 0.0, F64(position) - F64(probe) >= 0.0
  }
}

proof fn steps_are_near(offset: F32, near: F32, spacing: F32, step: Int) {
  require 1e-9 <= spacing <= 1e9,
    0 <= step < max_count,
    (F64(offset * (1.0 / spacing)) - F64(step)).abs() <= 0.13
  require offset.abs() <= 1e18,
    near.abs() <= 1e18,
    (F64(near) - F64(offset)).abs() <= 1.6 * F64(spacing)
  claim (F64(near * (1.0 / spacing)) - F64(step)).abs() <= 1.9 by {
    cases near >= 0.0, offset >= 0.0
  }
}

proof fn is_a_stride_on(layout: Layout, probe: Size, axis: Int) {
  require probe < layout.probe_count(), 0 <= axis < 3

  spec (place, next) = (layout.place(probe), probe + layout.stride(axis))

  require place[axis] + 1 < layout.counts[axis]

  claim next < layout.probe_count()
    and every k in 0..3 { layout.place(next)[k] == place[k] + Int(k == axis) }

  moved: Place = [place[0] + Int(axis == 0), place[1] + Int(axis == 1), place[2] + Int(axis == 2)]
  prove layout.probe(moved) == next
}
