// How far rounding can move a position, on its way to steps and quarters.

part of layout

// The product is exact, but the prover allows for rounding it.
pub proof fn is_in_its_quarter(steps: F32) {
  spec quarter = whole_quarters(steps)
  claim 0 <= quarter <= 4 * max_count
  claim quarter == 0 or 4.0 * F64(steps) >= F64(quarter) - 0.04
  claim quarter == 4 * max_count or not (4.0 * F64(steps) > F64(quarter) + 1.04)

  cases steps >= 0.0, steps <= 70_000.0
}

proof fn nearest_is_in_reach(steps: F32, half: F32) {
  require 0.49 <= half <= 0.51

  spec nearest = (steps + half).to_int_clamped(0, max_count - 1)
  claim 4 * nearest - 3 <= whole_quarters(steps)
  claim nearest == max_count - 1 or whole_quarters(steps) <= 4 * nearest + 3
}

// A lookup at a probe's position lands within about a hundredth of a step of it.
pub proof fn is_at_its_position(layout: Layout, place: Place) {
  require layout.has(place)
  claim layout.is_within_counted_steps(layout.position_of(place), 0.0101, place)

  prove every axis in 0..3 {
    (layout.steps(layout.position_of(place))[axis] - F32(place[axis])).abs() <= max_drift
  }

  steps = layout.steps(layout.position_of(place))
  drifts_little(steps[0], place[0])
  drifts_little(steps[1], place[1])
  drifts_little(steps[2], place[2])
}

// Floats hold every step exactly. The prover can't see that, so the build tries every case.
type ExactSteps { count: Int }
  where count == max_count and every step in 0..count { F64(F32(step)) == F64(step) }

const exact_steps = ExactSteps { count: max_count }

proof fn converts_exactly(_tried: ExactSteps, step: Step) { claim F64(F32(step)) == F64(step) }

proof fn drifts_little(steps: F32, step: Step) {
  require (steps - F32(step)).abs() <= max_drift
  claim (F64(steps) - F64(step)).abs() <= 0.0101

  prove -1.0 <= steps <= 70_000.0

  subtracts_closely(steps, F32(step))
  converts_exactly(exact_steps, step)
}

proof fn subtracts_closely(steps: F32, whole: F32) {
  require -1.0 <= steps <= 70_000.0, 0.0 <= whole <= 70_000.0, (steps - whole).abs() <= max_drift
  claim (F64(steps) - F64(whole)).abs() <= 0.01005
}

proof fn rounds_by_about_half(at: F32, last: Step) {
  require 0.0 <= at <= F32(last)
  claim (at - F32(min((at + 0.5).to_int_clamped(0, max_count - 1), last))).abs() <= 0.6
}

pub proof fn beside_is_within_eight_quarters(
  layout: Layout,
  position: Vec3<F32>,
  axis: Int,
  step: Step,
) {
  require 0 <= axis < 3, (layout.coordinates(position)[axis] - F32(step)).abs() <= 1.3
  claim -8 <= layout.quarters(position)[axis] - 4 * step < 8

  limited_is_within_eight_quarters(layout.steps(position)[axis], step, layout.counts[axis] - 1)
}

proof fn limited_is_within_eight_quarters(steps: F32, step: Step, last: Step) {
  require (limited(steps, F32(last)) - F32(step)).abs() <= 1.3
  claim -8 <= min(whole_quarters(steps), max(4 * last - 1, 0)) - 4 * step < 8
}

pub proof fn is_the_nearest(layout: Layout, position: Vec3<F32>, place: Place) {
  require layout.has(place), layout.is_within_counted_steps(position, 0.49, place)
  claim layout.nearest_place(position) == place

  steps = layout.steps(position)
  rounds_to_its_step(steps[0], place[0])
  rounds_to_its_step(steps[1], place[1])
  rounds_to_its_step(steps[2], place[2])
}

proof fn rounds_to_its_step(steps: F32, step: Int) {
  require 0 <= step < max_count, (F64(steps) - F64(step)).abs() <= 0.49
  claim (steps + (0.5 - doubt)).to_int_clamped(0, max_count - 1) == step
  claim (steps + (0.5 + doubt)).to_int_clamped(0, max_count - 1) == step
}

pub proof fn true_steps_bound_the_count(layout: Layout, position: Vec3<F32>, place: Place) {
  require layout.has(place), layout.is_ordinary()
  require layout.is_within_true_steps(position, lit_true_steps, place)
  claim layout.is_within_counted_steps(position, lit_counted_steps, place)

  is_at_its_position(layout, place)
  probe = layout.position_of(place)
  prove every axis in 0..3 {
    (F64(layout.steps(position)[axis]) - F64(place[axis])).abs() <= lit_counted_steps
  } by {
    (origin, spacing) = (layout.origin[axis], layout.spacing[axis])

    prove identical(layout.steps(probe)[axis], (padded(probe)[axis] - origin) * (1.0 / spacing))

    bounds_the_count_along(origin, spacing, padded(position)[axis], place[axis])
  }
}

proof fn bounds_the_count_along(origin: F32, spacing: F32, position: F32, step: Int) {
  spec probe = origin + F32(step) * spacing

  require 1e-9 <= spacing <= 1e9, origin.abs() <= 1e15, 0 <= step < max_count
  require (F64(position) - F64(probe)).abs() <= lit_true_steps * F64(spacing)
  require (F64((probe - origin) * (1.0 / spacing)) - F64(step)).abs() <= 0.13

  claim (F64((position - origin) * (1.0 / spacing)) - F64(step)).abs() <= lit_counted_steps

  bounds_the_offset(origin, spacing, probe, position)
  bounds_the_scaled_offset(probe - origin, position - origin, spacing, step)
}

proof fn bounds_the_offset(origin: F32, spacing: F32, probe: F32, position: F32) {
  require 1e-9 <= spacing <= 1e9, origin.abs() <= 1e18, probe.abs() <= 1e18, position.abs() <= 1e18
  require (F64(position) - F64(probe)).abs() <= lit_true_steps * F64(spacing)
  require F64(probe - origin).abs() <= 66_000.0 * F64(spacing)
  claim (F64(position - origin) - F64(probe - origin)).abs() <= 1.6 * F64(spacing) by {
    cases position - origin >= 0.0, probe - origin >= 0.0, F64(position) - F64(probe) >= 0.0
  }
}

proof fn bounds_the_scaled_offset(offset: F32, other: F32, spacing: F32, step: Int) {
  require 1e-9 <= spacing <= 1e9,
    0 <= step < max_count,
    (F64(offset * (1.0 / spacing)) - F64(step)).abs() <= 0.13
  require offset.abs() <= 1e18,
    other.abs() <= 1e18,
    (F64(other) - F64(offset)).abs() <= 1.6 * F64(spacing)
  claim (F64(other * (1.0 / spacing)) - F64(step)).abs() <= lit_counted_steps by {
    cases other >= 0.0, offset >= 0.0
  }
}

// Near the edge of a probe's reach, coordinates are within a twentieth of a step of the truth.
pub proof fn counts_steps_closely(layout: Layout, position: Vec3<F32>, place: Place) {
  require layout.has(place), layout.is_ordinary()

  spec (at, inside) = (layout.coordinates(position), layout.inside(position))
  claim if layout.is_within_true_steps(inside, 1.25, place) {
    measures_as_beside(layout, inside, place)
      and every axis in 0..3 { (at[axis] - F32(place[axis])).abs() <= 1.3 }
  }

  claim if measures_as_beside(layout, inside, place)
      or (every axis in 0..3 { (at[axis] - F32(place[axis])).abs() <= 1.2 }) {
    layout.is_within_true_steps(inside, 1.26, place)
  }

  counts_closely_along(layout, 0, position.x, place[0])
  counts_closely_along(layout, 1, position.y, place[1])
  counts_closely_along(layout, 2, position.z, place[2])
}

proof fn counts_closely_along(layout: Layout, axis: Int, position: F32, step: Step) {
  require 0 <= axis < 3, step < layout.counts[axis], layout.is_ordinary()

  spec (origin, spacing, last) =
    (layout.origin[axis], layout.spacing[axis], layout.counts[axis] - 1)
  spec at = limited(layout.steps_along(axis, position), layout.last[axis])
  spec (inside, probe) = (layout.inside_along(axis, position), layout.position_along(axis, step))
  spec apart = (F64(inside) - F64(probe)).abs()
  claim if apart <= 1.25 * F64(spacing) {
    apart <= 1.255 * F64(spacing) and (at - F32(step)).abs() <= 1.3
  }

  claim if apart <= 1.255 * F64(spacing) or (at - F32(step)).abs() <= 1.2 {
    apart <= 1.26 * F64(spacing)
  }

  (start, end) = (layout.position_along(axis, 0), layout.position_along(axis, last))
  is_at_its_step(layout, axis, 0)
  is_at_its_step(layout, axis, step)
  is_at_its_step(layout, axis, last)
  steps_keep_the_order(origin, spacing, position, start)
  steps_keep_the_order(origin, spacing, position, end)
  clamps_alike(
    layout.steps_along(axis, position),
    layout.steps_along(axis, start),
    layout.steps_along(axis, end),
    last,
  )
  counted = layout.steps_along(axis, inside)
  prove (F64(at) - F64(counted)).abs() <= 0.0102
  prove inside.abs() <= 1e16
  counts_closely(origin, spacing, inside)
  counts_closely(origin, spacing, probe)
  distances_agree(origin, spacing, inside, probe, counted, layout.steps_along(axis, probe))
  counts_agree(at, step, counted, layout.steps_along(axis, probe))
  scales_the_reach(apart, F64(spacing), (F64(counted) - F64(layout.steps_along(axis, probe))).abs())
}

proof fn is_at_its_step(layout: Layout, axis: Int, step: Step) {
  require 0 <= axis < 3, step < layout.counts[axis], layout.is_ordinary()

  spec position = layout.position_along(axis, step)
  claim position.abs() <= 1e16
  claim (F64(layout.steps_along(axis, position)) - F64(step)).abs() <= 0.0101

  drifts_little(layout.steps_along(axis, position), step)
}

proof fn steps_keep_the_order(origin: F32, spacing: F32, position: F32, probe: F32) {
  require 1e-9 <= spacing <= 1e9, origin.abs() <= 1e15, probe.abs() <= 1e16

  spec (steps, fixed) = ((position - origin) * (1.0 / spacing), (probe - origin) * (1.0 / spacing))
  claim if position > probe { steps >= fixed } else { not (steps > fixed) }

  prove 1e-10 <= 1.0 / spacing <= 1e10
  prove if position > probe {
    position - origin >= probe - origin
  } else {
    not (position - origin > probe - origin)
  }
}

// Takes the steps to a position, and to the first and last probes.
proof fn clamps_alike(steps: F32, start: F32, end: F32, last: Step) {
  require F64(start).abs() <= 0.0101, (F64(end) - F64(last)).abs() <= 0.0101

  spec at = limited(steps, F32(last))
  claim 0.0 <= at <= 65_535.0
  claim if steps >= end { (F64(at) - F64(end)).abs() <= 0.0102 }
  claim if not (steps > start) { (F64(at) - F64(start)).abs() <= 0.0102 }
  claim if steps >= start and not (steps > end) { (F64(at) - F64(steps)).abs() <= 0.0102 }

  converts_exactly(exact_steps, last)
  cases steps > 0.0, steps < F32(last)
}

proof fn counts_closely(origin: F32, spacing: F32, position: F32) {
  spec steps = (position - origin) * (1.0 / spacing)

  require 1e-9 <= spacing <= 1e9,
    origin.abs() <= 1e15,
    position.abs() <= 1e16,
    steps.abs() <= 66_000.0

  claim (F64(steps) * F64(spacing) - (F64(position) - F64(origin))).abs() <= 0.0125 * F64(spacing)

  offset = position - origin
  prove (F64(offset) - (F64(position) - F64(origin))).abs() <= 0.0042 * F64(spacing) by {
    cases offset >= 0.0, F64(position) - F64(origin) >= 0.0
  }
}

proof fn distances_agree(
  origin: F32,
  spacing: F32,
  one: F32,
  other: F32,
  steps: F32,
  other_steps: F32,
) {
  require 1e-9 <= spacing <= 1e9, origin.abs() <= 1e15, one.abs() <= 1e16, other.abs() <= 1e16
  require steps.abs() <= 66_000.0, other_steps.abs() <= 66_000.0
  require (F64(steps) * F64(spacing) - (F64(one) - F64(origin))).abs() <= 0.0125 * F64(spacing)
  require (F64(other_steps) * F64(spacing) - (F64(other) - F64(origin))).abs()
    <= 0.0125 * F64(spacing)
  claim ((F64(one) - F64(other)).abs() - (F64(steps) - F64(other_steps)).abs() * F64(spacing)).abs()
    <= 0.026 * F64(spacing)

  prove (F64(one) - F64(origin)).abs() <= 67_000.0 * F64(spacing)
  prove (F64(other) - F64(origin)).abs() <= 67_000.0 * F64(spacing)

  (from_one, from_other) = (F64(one) - F64(origin), F64(other) - F64(origin))
  prove ((F64(one) - F64(other)) - (from_one - from_other)).abs() <= 0.0001 * F64(spacing) by {
    cases from_one >= 0.0, from_other >= 0.0, F64(one) - F64(other) >= 0.0
  }

  prove ((from_one - from_other) - (F64(steps) - F64(other_steps)) * F64(spacing)).abs()
    <= 0.0255 * F64(spacing)
  sizes_agree(
    F64(one) - F64(other),
    from_one - from_other,
    F64(steps) - F64(other_steps),
    F64(spacing),
  )
}

proof fn sizes_agree(distance: F64, estimate: F64, steps: F64, spacing: F64) {
  require 9e-10 <= spacing <= 1e9,
    steps.abs() <= 140_000.0,
    distance.abs() <= 1e17,
    estimate.abs() <= 1e17
  require (distance - estimate).abs() <= 0.0001 * spacing,
    (estimate - steps * spacing).abs() <= 0.0255 * spacing
  claim (distance.abs() - steps.abs() * spacing).abs() <= 0.026 * spacing

  cases distance >= 0.0, steps >= 0.0
}

proof fn counts_agree(at: F32, step: Step, steps: F32, probe: F32) {
  require 0.0 <= at <= 65_535.0,
    (F64(at) - F64(steps)).abs() <= 0.0102,
    (F64(probe) - F64(step)).abs() <= 0.0101

  spec apart = (F64(steps) - F64(probe)).abs()
  claim 0.0 <= apart <= 70_000.0
  claim if apart <= 1.277 { (at - F32(step)).abs() <= 1.3 }
  claim if (at - F32(step)).abs() <= 1.2 { apart <= 1.23 }

  converts_exactly(exact_steps, step)
}

proof fn scales_the_reach(distance: F64, spacing: F64, steps: F64) {
  require 9e-10 <= spacing <= 1e9, 0.0 <= steps <= 70_000.0, 0.0 <= distance <= 1e17
  require (distance - steps * spacing).abs() <= 0.026 * spacing
  claim if distance <= 1.25 * spacing { steps <= 1.277 and distance <= 1.255 * spacing }
  claim if steps <= 1.23 or distance <= 1.255 * spacing { distance <= 1.26 * spacing }
}

proof fn is_a_stride_on(layout: Layout, probe: Size, axis: Int) {
  require probe < layout.probe_count(), 0 <= axis < 3

  spec (place, next) = (layout.place(probe), probe + layout.stride(axis))

  require place[axis] + 1 < layout.counts[axis]

  claim next < layout.probe_count()
    and every k in 0..3 { layout.place(next)[k] == place[k] + Int(k == axis) }

  moved: Place = [place[0] + Int(axis == 0), place[1] + Int(axis == 1), place[2] + Int(axis == 2)]
  prove layout.probe(moved) == next
}
