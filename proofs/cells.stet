// Why a point's cell is among the lattice's nodes, and close to the point.

part of lattice

// The gap that's this many quarters past the first node.
spec fn gap_after(quarters: Int, steps: Int, gaps: Int) -> Int {
  opaque

  claim 0 <= result <= max(gaps - 1, 0)

  if steps <= 0 or gaps <= 0 { 0 } else { min(max(quarters * gaps / (4 * steps), 0), gaps - 1) }
}

spec fn is_gap_row(row: [Gap; brick_quarters], start: Int, steps: Int, gaps: Int) -> Bool {
  every quarter in 0..brick_quarters { row[quarter] == gap_after(quarter - 4 * start, steps, gaps) }
}

proof fn rounds_into_its_gap(along: F32, gaps: Int) {
  require 0 <= gaps <= 8, 0.0 <= along <= F32(gaps)
  claim is_close_to(min(along.to_int_clamped(0, 7), max(gaps - 1, 0)), along)
}

proof fn gap_is_close(past: F32, quarters: Int, steps: Int, gaps: Int) {
  require 1 <= gaps <= steps <= 8, quarters.abs() <= 300_000
  require quarters <= 0 or 4.0 * F64(past) >= F64(min(quarters, 32)) - 0.2
  require quarters >= 4 * steps - 1 or not (4.0 * F64(past) > F64(max(quarters, 0)) + 1.2)
  claim is_close_to(
    gap_after(quarters, steps, gaps),
    limited(past * (F32(gaps) / F32(steps)), F32(gaps)),
  )

  gap = gap_after(quarters, steps, gaps)
  scaled = past * (F32(gaps) / F32(steps))
  prove gap == 0 or (quarters > 0 and 4 * steps * gap <= min(quarters, 32) * gaps) by {
    cases steps, gaps
  }

  prove gap == gaps - 1
      or (quarters < 4 * steps - 1 and max(quarters, 0) * gaps < 4 * steps * (gap + 1)) by {
    cases steps, gaps
  }

  if gap > 0 { is_past_start(past, min(quarters, 32), gap, steps, gaps) }
  if gap < gaps - 1 { is_before_end(past, max(quarters, 0), gap, steps, gaps) }
}

proof fn scales(past: F32, steps: Int, gaps: Int) {
  require 1 <= gaps <= steps <= 8

  spec rate = F32(gaps) / F32(steps)
  claim if 0.0 <= past <= 100.0 {
    (F64(past * rate) * F64(steps) - F64(past) * F64(gaps)).abs() <= 0.01
      and 0.0 <= past * rate <= 101.0
  }

  claim if past > 100.0 { past * rate >= 10.0 }
  claim past >= 0.0 or not (past * rate > 0.0)

  stays_far(past, rate)
}

proof fn stays_far(past: F32, rate: F32) {
  require 0.12 <= rate <= 1.01
  claim if past > 100.0 { past * rate >= 10.0 }
  claim past >= 0.0 or not (past * rate > 0.0)
}

proof fn is_past_start(past: F32, quarters: Int, gap: Int, steps: Int, gaps: Int) {
  require 0 < gap < gaps <= steps <= 8, 0 < quarters <= 32, 4 * steps * gap <= quarters * gaps
  require 4.0 * F64(past) >= F64(quarters) - 0.2
  claim F64(past * (F32(gaps) / F32(steps))) >= F64(gap) - 0.2

  scales(past, steps, gaps)
  prove past >= 0.0
  if past <= 100.0 { multiplies_through(past, quarters, gaps, steps * gap) }
}

proof fn multiplies_through(past: F32, quarters: Int, gaps: Int, least: Int) {
  require 0 < quarters <= 32, 1 <= gaps <= 8, 0 <= least <= 64, 4 * least <= quarters * gaps
  require 0.0 <= past <= 100.0, 4.0 * F64(past) >= F64(quarters) - 0.2
  claim F64(past) * F64(gaps) >= F64(least) - 0.06 * F64(gaps)
}

proof fn is_before_end(past: F32, quarters: Int, gap: Int, steps: Int, gaps: Int) {
  require 0 <= gap < gaps <= steps <= 8,
    0 <= quarters <= 32,
    quarters * gaps < 4 * steps * (gap + 1)
  require not (4.0 * F64(past) > F64(quarters) + 1.2)
  claim not (F64(past * (F32(gaps) / F32(steps))) > F64(gap) + 1.4)

  scales(past, steps, gaps)
  if past >= 0.0 { cases steps, gaps }
}

proof fn is_past_low(at: F32, low: Int, last_quarter: Int) {
  require 0 <= low < 65_535, 0 <= last_quarter < 4 * 65_535

  spec quarters = min(whole_quarters(at), last_quarter) - 4 * low
  spec past = at - F32(low)
  claim quarters <= 0 or 4.0 * F64(past) >= F64(min(quarters, 32)) - 0.2
  claim quarters >= 32
    or whole_quarters(at) >= last_quarter
    or not (4.0 * F64(past) > F64(max(quarters, 0)) + 1.2)

  is_in_its_quarter(at)
  subtracts(at, low)
  cases at >= 0.0, at <= 70_000.0
}

proof fn stays_large(at: F32, low: F32) {
  require at > 70_000.0, 0.0 <= low <= 65_535.0
  claim at - low >= 100.0
}

proof fn subtracts(at: F32, low: Int) {
  require 0 <= low < 65_535

  spec past = at - F32(low)
  claim if 0.0 <= at <= 70_000.0 { (F64(past) - (F64(at) - F64(low))).abs() <= 0.03 }
  claim if at > 70_000.0 {
    past >= 100.0 and 4.0 * F64(past) >= 400.0 and 4.0 * F64(at) >= 280_000.0
  } by {
    stays_large(at, F32(low))
  }

  claim at >= 0.0 or not (4.0 * F64(past) > 0.0) by { cases at < 0.0, at >= F32.min_value() }
}

proof fn table_is_close(lattice: Lattice, layout: Layout, position: Vec3<F32>, axis: Int) {
  require 0 <= axis < 3, lattice.covers(layout, position)

  spec at = layout.steps(position)[axis]
  spec quarter = layout.quarters(position)[axis]
  claim is_close_to(lattice.gap_at(axis, quarter), lattice.nodes_along(axis, at))

  (low, steps, gaps) =
    (lattice.region.low[axis], lattice.region.shape[axis] - 1, lattice.shape[axis] - 1)
  if gaps > 0 {
    prove gaps <= steps and low + steps < layout.counts[axis] by { cases axis }
    prove quarter % brick_quarters - 4 * (low % brick_steps) == quarter - 4 * low
    prove lattice.gap_at(axis, quarter) == gap_after(quarter - 4 * low, steps, gaps)
    is_past_low(at, low, 4 * layout.counts[axis] - 5)
    gap_is_close(at - F32(low), quarter - 4 * low, steps, gaps)
  }
}

// Weights are small, and if one end has none, the other has it all.
pub proof fn weights_are_fair(gap: Gap, along: F32) {
  require is_close_to(gap, along)

  spec (low, high) = (weight_in(gap, along, 0), weight_in(gap, along, 1))
  claim 0.0 <= low <= 1.6 and 0.0 <= high <= 1.6
  claim (low > 0.0 or high == 1.0) and (high > 0.0 or low == 1.0)

  unfold is_close_to(gap, along)
  prove -1.0 <= along <= 10.0 by { cases along.is_finite() }
  cases gap
}

// Floats subtract whole steps exactly. The prover can't see that, so the build tries every case.
type WholeSteps { count: Int }
  where count == max_count and every low in 0..count {
    every past in 0..brick_steps + 1 { F32(low + past) - F32(low) == F32(past) }
  }

const whole_steps = WholeSteps { count: max_count }

proof fn counts_whole_steps(at: F32, step: Int, low: Int, steps: Int) {
  require 0 <= low < max_count, 0 <= step < max_count, 1 <= steps <= brick_steps, at == F32(step)
  claim limited(at - F32(low), F32(steps)) == F32(min(max(step - low, 0), steps))

  prove at - F32(low) == F32(step) - F32(low)

  keeps_the_order(step, low, steps)
  if 0 <= step - low <= steps { subtracts_exactly(whole_steps, low, step - low) }
}

proof fn subtracts_exactly(_tried: WholeSteps, low: Int, past: Int) {
  require 0 <= low < max_count, 0 <= past <= brick_steps
  claim F32(low + past) - F32(low) == F32(past)
}

proof fn keeps_the_order(step: Int, low: Int, steps: Int) {
  require 0 <= low < max_count, 0 <= step < max_count, 1 <= steps <= brick_steps
  claim if step < low { F32(step) - F32(low) < 0.0 }
  claim if step > low + steps { F32(step) - F32(low) > F32(steps) }
}

proof fn is_an_end_of_its_gap(gap: Gap, along: F32, node: Int) {
  require 0 <= node <= brick_steps, along == F32(node), is_close_to(gap, along)
  claim 0 <= node - gap <= 1
  claim weight_in(gap, along, node - gap) == 1.0 and weight_in(gap, along, 1 - (node - gap)) == 0.0

  unfold is_close_to(gap, along)
  prove 0 <= node - gap <= 1 by { cases gap, node }
  cases gap, node
}

// Whether one side of an axis has all of a cell's weight.
pub spec fn Cell.is_at(self, axis: Int, side: Int) -> Bool {
  require 0 <= axis < 3

  0 <= side <= 1 and @weight(axis, side) == 1.0 and @weight(axis, 1 - side) == 0.0
}

// At full detail, a position that's exactly on a step is on the nearest node.
pub proof fn is_on_its_node(
  lattice: Lattice,
  layout: Layout,
  position: Vec3<F32>,
  axis: Int,
  step: Int,
) {
  require lattice.shape == lattice.region.shape,
    lattice.is_on_quarters,
    lattice.covers(layout, position)
  require 0 <= axis < 3, 0 <= step < max_count, layout.steps(position)[axis] == F32(step)

  spec cell = lattice.cell_at(layout, position)
  spec (low, steps) = (lattice.region.low[axis], lattice.shape[axis] - 1)
  spec node = min(max(step - low, 0), steps)
  claim cell.is_at(axis, node - cell.gaps[axis])

  at = layout.steps(position)[axis]
  prove identical(cell.along[axis], lattice.nodes_along(axis, at))
  if steps > 0 {
    prove F32(steps) / F32(steps) == 1.0 by { cases steps }
    is_exactly_one(lattice.nodes_per_step[axis])
    times_one(at - F32(low), lattice.nodes_per_step[axis])
    counts_whole_steps(at, step, low, steps)
  }

  prove is_close_to(cell.gaps[axis], cell.along[axis]) by { cases axis }
  is_an_end_of_its_gap(cell.gaps[axis], cell.along[axis], node)
}
