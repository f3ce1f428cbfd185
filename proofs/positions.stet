// How far rounding can move a position, on its way to steps and quarters.

part of layout

// How many steps a lookup at a probe's position can be off. That's `max_drift`, with an allowance
// for the rounding in its own test.
pub const exact_drift = 0.0101

// How far a coordinate that's limited to the grid can be from the counted steps of a position that
// was brought inside it.
pub const clamped_drift = 0.0102

// How far the counted steps between two positions in an ordinary grid can be from the true ones.
pub const counting_error = 0.026

// The product is exact, but the prover allows for rounding it.
pub proof fn is_in_its_quarter(steps: F32) {
  spec quarter = whole_quarters(steps)
  claim 0 <= quarter <= 4 * max_count
  claim quarter == 0 or 4.0 * F64(steps) >= F64(quarter) - 0.04
  claim quarter == 4 * max_count or not (4.0 * F64(steps) > F64(quarter) + 1.04)

  cases steps >= 0.0, steps <= 70_000.0
}

proof fn nearest_is_in_reach(steps: F32, half: F32) {
  require 0.49 <= half <= 0.51

  spec nearest = (steps + half).to_int_clamped(0, max_count - 1)
  claim 4 * nearest - 3 <= whole_quarters(steps)
  claim nearest == max_count - 1 or whole_quarters(steps) <= 4 * nearest + 3
}

// A lookup at a probe's position lands within about a hundredth of a step of it.
pub proof fn is_at_its_position(layout: Layout, place: Place) {
  require layout.has(place)
  claim layout.is_within_counted_steps(layout.position_of(place), exact_drift, place)

  steps = layout.steps(layout.position_of(place))
  drifts_little(steps[0], place[0])
  drifts_little(steps[1], place[1])
  drifts_little(steps[2], place[2])
}

// Floats hold every step exactly. The prover can't see that, so the build tries every case.
pub type ExactSteps { count: Int }
  where count == max_count and every step in 0..count { F64(F32(step)) == F64(step) }

pub const exact_steps = ExactSteps { count: max_count }

pub proof fn converts_exactly(_tried: ExactSteps, step: Step) { claim F64(F32(step)) == F64(step) }

proof fn drifts_little(steps: F32, step: Step) {
  require (steps - F32(step)).abs() <= max_drift
  claim (F64(steps) - F64(step)).abs() <= exact_drift

  prove -1.0 <= steps <= 70_000.0

  subtracts_closely(steps, F32(step))
  converts_exactly(exact_steps, step)
}

proof fn subtracts_closely(steps: F32, whole: F32) {
  require -1.0 <= steps <= 70_000.0, 0.0 <= whole <= 70_000.0, (steps - whole).abs() <= max_drift
  claim (F64(steps) - F64(whole)).abs() <= 0.01005
}

proof fn rounds_by_about_half(at: F32, last: Step) {
  require 0.0 <= at <= F32(last)
  claim (at - F32(min((at + 0.5).to_int_clamped(0, max_count - 1), last))).abs() <= 0.6
}

pub proof fn is_the_nearest(layout: Layout, position: Vec3<F32>, place: Place) {
  require layout.has(place), layout.is_within_counted_steps(position, 0.49, place)
  claim layout.nearest_place(position) == place

  steps = layout.steps(position)
  rounds_to_its_step(steps[0], place[0])
  rounds_to_its_step(steps[1], place[1])
  rounds_to_its_step(steps[2], place[2])
}

proof fn rounds_to_its_step(steps: F32, step: Int) {
  require 0 <= step < max_count, (F64(steps) - F64(step)).abs() <= 0.49
  claim (steps + (0.5 - doubt)).to_int_clamped(0, max_count - 1) == step
  claim (steps + (0.5 + doubt)).to_int_clamped(0, max_count - 1) == step
}

pub proof fn true_steps_bound_the_count(layout: Layout, position: Vec3<F32>, place: Place) {
  require layout.has(place), layout.is_ordinary()
  require layout.is_within_true_steps(position, lit_true_steps, place)
  claim layout.is_within_counted_steps(position, lit_counted_steps, place)

  is_at_its_position(layout, place)
  probe = layout.position_of(place)
  prove every axis in 0..3 {
    (F64(layout.steps(position)[axis]) - F64(place[axis])).abs() <= lit_counted_steps
  } by {
    (origin, spacing) = (layout.origin[axis], layout.spacing[axis])

    prove identical(layout.steps(probe)[axis], (padded(probe)[axis] - origin) * (1.0 / spacing))

    bounds_the_count_along(origin, spacing, padded(position)[axis], place[axis])
  }
}

proof fn bounds_the_count_along(origin: F32, spacing: F32, position: F32, step: Int) {
  spec probe = origin + F32(step) * spacing

  require 1e-9 <= spacing <= 1e9, origin.abs() <= 1e15, 0 <= step < max_count
  require (F64(position) - F64(probe)).abs() <= lit_true_steps * F64(spacing)
  require (F64((probe - origin) * (1.0 / spacing)) - F64(step)).abs() <= exact_drift

  claim (F64((position - origin) * (1.0 / spacing)) - F64(step)).abs() <= lit_counted_steps

  bounds_the_offset(origin, spacing, probe, position)
  bounds_the_scaled_offset(probe - origin, position - origin, spacing, step)
}

proof fn bounds_the_offset(origin: F32, spacing: F32, probe: F32, position: F32) {
  require 1e-9 <= spacing <= 1e9, origin.abs() <= 1e18, probe.abs() <= 1e18, position.abs() <= 1e18
  require (F64(position) - F64(probe)).abs() <= lit_true_steps * F64(spacing)
  require F64(probe - origin).abs() <= 66_000.0 * F64(spacing)
  claim (F64(position - origin) - F64(probe - origin)).abs() <= 1.6 * F64(spacing) by {
    cases position - origin >= 0.0, probe - origin >= 0.0, F64(position) - F64(probe) >= 0.0
  }
}

proof fn bounds_the_scaled_offset(offset: F32, other: F32, spacing: F32, step: Int) {
  require 1e-9 <= spacing <= 1e9,
    0 <= step < max_count,
    (F64(offset * (1.0 / spacing)) - F64(step)).abs() <= exact_drift
  require offset.abs() <= 1e18,
    other.abs() <= 1e18,
    (F64(other) - F64(offset)).abs() <= 1.6 * F64(spacing)
  claim (F64(other * (1.0 / spacing)) - F64(step)).abs() <= lit_counted_steps by {
    cases other >= 0.0, offset >= 0.0
  }
}

// How a position's coordinate and its counted steps from a probe follow its true distance.
pub proof fn counts_closely_along(layout: Layout, axis: Int, position: F32, step: Step) {
  require 0 <= axis < 3, step < layout.counts[axis], layout.is_ordinary()

  spec (origin, spacing, last) =
    (layout.origin[axis], layout.spacing[axis], layout.counts[axis] - 1)
  spec at = limited(layout.steps_along(axis, position), F32(last))
  spec (inside, probe) = (layout.inside_along(axis, position), layout.position_along(axis, step))
  spec apart = (F64(inside) - F64(probe)).abs()
  spec (counted, counted_probe) =
    (layout.steps_along(axis, inside), layout.steps_along(axis, probe))
  claim 0.0 <= at <= 65_535.0 and (F64(at) - F64(counted)).abs() <= clamped_drift
  claim (F64(counted_probe) - F64(step)).abs() <= exact_drift
  claim 0.0 <= apart <= 1e17
  claim (apart - (F64(counted) - F64(counted_probe)).abs() * F64(spacing)).abs()
    <= counting_error * F64(spacing)

  (start, end) = (layout.position_along(axis, 0), layout.position_along(axis, last))
  is_at_its_step(layout, axis, 0)
  is_at_its_step(layout, axis, step)
  is_at_its_step(layout, axis, last)
  steps_keep_the_order(origin, spacing, position, start)
  steps_keep_the_order(origin, spacing, position, end)
  clamps_alike(
    layout.steps_along(axis, position),
    layout.steps_along(axis, start),
    layout.steps_along(axis, end),
    last,
  )
  prove (F64(at) - F64(counted)).abs() <= clamped_drift
  prove inside.abs() <= 1e16
  counts_closely(origin, spacing, inside)
  counts_closely(origin, spacing, probe)
  distances_agree(origin, spacing, inside, probe, counted, counted_probe)
}

proof fn is_at_its_step(layout: Layout, axis: Int, step: Step) {
  require 0 <= axis < 3, step < layout.counts[axis], layout.is_ordinary()

  spec position = layout.position_along(axis, step)
  claim position.abs() <= 1e16
  claim (F64(layout.steps_along(axis, position)) - F64(step)).abs() <= exact_drift

  drifts_little(layout.steps_along(axis, position), step)
}

proof fn steps_keep_the_order(origin: F32, spacing: F32, position: F32, probe: F32) {
  require 1e-9 <= spacing <= 1e9, origin.abs() <= 1e15, probe.abs() <= 1e16

  spec (steps, fixed) = ((position - origin) * (1.0 / spacing), (probe - origin) * (1.0 / spacing))
  claim if position > probe { steps >= fixed } else { not (steps > fixed) }

  prove 1e-10 <= 1.0 / spacing <= 1e10
  prove if position > probe {
    position - origin >= probe - origin
  } else {
    not (position - origin > probe - origin)
  }
}

// Takes the steps to a position, and to the first and last probes.
proof fn clamps_alike(steps: F32, start: F32, end: F32, last: Step) {
  require F64(start).abs() <= exact_drift, (F64(end) - F64(last)).abs() <= exact_drift

  spec at = limited(steps, F32(last))
  claim 0.0 <= at <= 65_535.0
  claim if steps >= end { (F64(at) - F64(end)).abs() <= clamped_drift }
  claim if not (steps > start) { (F64(at) - F64(start)).abs() <= clamped_drift }
  claim if steps >= start and not (steps > end) { (F64(at) - F64(steps)).abs() <= clamped_drift }

  converts_exactly(exact_steps, last)
  cases steps > 0.0, steps < F32(last)
}

proof fn counts_closely(origin: F32, spacing: F32, position: F32) {
  spec steps = (position - origin) * (1.0 / spacing)

  require 1e-9 <= spacing <= 1e9,
    origin.abs() <= 1e15,
    position.abs() <= 1e16,
    steps.abs() <= 66_000.0

  claim (F64(steps) * F64(spacing) - (F64(position) - F64(origin))).abs() <= 0.0125 * F64(spacing)

  offset = position - origin
  prove (F64(offset) - (F64(position) - F64(origin))).abs() <= 0.0042 * F64(spacing) by {
    cases offset >= 0.0, F64(position) - F64(origin) >= 0.0
  }
}

proof fn distances_agree(
  origin: F32,
  spacing: F32,
  one: F32,
  other: F32,
  steps: F32,
  other_steps: F32,
) {
  require 1e-9 <= spacing <= 1e9, origin.abs() <= 1e15, one.abs() <= 1e16, other.abs() <= 1e16
  require steps.abs() <= 66_000.0, other_steps.abs() <= 66_000.0
  require (F64(steps) * F64(spacing) - (F64(one) - F64(origin))).abs() <= 0.0125 * F64(spacing)
  require (F64(other_steps) * F64(spacing) - (F64(other) - F64(origin))).abs()
    <= 0.0125 * F64(spacing)
  claim ((F64(one) - F64(other)).abs() - (F64(steps) - F64(other_steps)).abs() * F64(spacing)).abs()
    <= counting_error * F64(spacing)

  prove (F64(one) - F64(origin)).abs() <= 67_000.0 * F64(spacing)
  prove (F64(other) - F64(origin)).abs() <= 67_000.0 * F64(spacing)

  (from_one, from_other) = (F64(one) - F64(origin), F64(other) - F64(origin))
  prove ((F64(one) - F64(other)) - (from_one - from_other)).abs() <= 0.0001 * F64(spacing) by {
    cases from_one >= 0.0, from_other >= 0.0, F64(one) - F64(other) >= 0.0
  }

  prove ((from_one - from_other) - (F64(steps) - F64(other_steps)) * F64(spacing)).abs()
    <= 0.0255 * F64(spacing)
  sizes_agree(
    F64(one) - F64(other),
    from_one - from_other,
    F64(steps) - F64(other_steps),
    F64(spacing),
  )
}

proof fn sizes_agree(distance: F64, estimate: F64, steps: F64, spacing: F64) {
  require 9e-10 <= spacing <= 1e9,
    steps.abs() <= 140_000.0,
    distance.abs() <= 1e17,
    estimate.abs() <= 1e17
  require (distance - estimate).abs() <= 0.0001 * spacing,
    (estimate - steps * spacing).abs() <= 0.0255 * spacing
  claim (distance.abs() - steps.abs() * spacing).abs() <= counting_error * spacing

  cases distance >= 0.0, steps >= 0.0
}

proof fn is_a_stride_on(layout: Layout, probe: Size, axis: Int) {
  require probe < layout.probe_count(), 0 <= axis < 3

  spec (place, next) = (layout.place(probe), probe + layout.stride(axis))

  require place[axis] + 1 < layout.counts[axis]

  claim next < layout.probe_count()
    and every k in 0..3 { layout.place(next)[k] == place[k] + Int(k == axis) }

  moved: Place = [place[0] + Int(axis == 0), place[1] + Int(axis == 1), place[2] + Int(axis == 2)]
  prove layout.probe(moved) == next
}
