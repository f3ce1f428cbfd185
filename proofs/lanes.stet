// Why each lane of a run gets the light of a single lookup.

part of runs

pub spec fn part_of(position: Vec3<F32>, axis: Int) -> F32 {
  if axis == 0 { position.x } else if axis == 1 { position.y } else { position.z }
}

// Whether, along one axis, a position is in the first one's brick and gap, and this many nodes in.
pub spec fn is_in_lane(
  layout: Layout,
  patch: Patch,
  cell: Cell,
  axis: Int,
  first: F32,
  position: F32,
  along: F32,
) -> Bool {
  opaque

  require 0 <= axis < 3

  steps = layout.steps_along(axis, position)
  quarter = layout.quarter(axis, steps)
  quarter / brick_quarters == layout.quarter(axis, layout.steps_along(axis, first)) / brick_quarters
    and patch.lattice.gap_at(axis, quarter) == cell.gaps[axis]
    and identical(along, patch.lattice.nodes_along(axis, steps))
}

// A lane's own cell, given the first one's.
pub spec fn Run.cell(self, first: Cell, lane: Int) -> Cell {
  require 0 <= lane < lanes

  Cell { gaps: first.gaps, along: [@along[0][lane], @along[1][lane], @along[2][lane], 0.0] }
}

pub proof fn is_in_the_cell(
  layout: Layout,
  patch: Patch,
  cell: Cell,
  first: Vec3<F32>,
  position: Vec3<F32>,
  run: Run,
  lane: Int,
) {
  require patch.lattice.is_on_quarters, 0 <= lane < lanes
  require every axis in 0..3 {
    is_in_lane(
      layout,
      patch,
      cell,
      axis,
      part_of(first, axis),
      part_of(position, axis),
      run.along[axis][lane],
    )
  }

  claim identical(patch.lattice.cell_at(layout, position), run.cell(cell, lane))
  claim every axis in 0..3 {
    layout.quarters(position)[axis] / brick_quarters
      == layout.quarters(first)[axis] / brick_quarters
  }

  own = patch.lattice.cell_in(layout.quarters(position), layout.steps(position))
  prove every axis in 0..3 {
    layout.quarters(position)[axis] / brick_quarters
        == layout.quarters(first)[axis] / brick_quarters
      and own.gaps[axis] == cell.gaps[axis]
      and identical(own.along[axis], run.along[axis][lane])
  } by {
    unfold is_in_lane(
      layout,
      patch,
      cell,
      axis,
      part_of(first, axis),
      part_of(position, axis),
      run.along[axis][lane],
    )
  }
}

spec fn facing_sum(facing: Facing, patch: Patch, cell: Cell, color: Int) -> F32 {
  opaque
  facing.add(
    patch.average(cell, color),
    patch.pattern(cell, 3 * facing.patterns[0] + color),
    patch.pattern(cell, 3 * facing.patterns[1] + color),
    patch.pattern(cell, 3 * facing.patterns[2] + color),
  )
}

pub spec fn facing_light(facing: Facing, patch: Patch, cell: Cell) -> Rgb {
  Rgb {
    r: larger(facing_sum(facing, patch, cell, 0), 0.0),
    g: larger(facing_sum(facing, patch, cell, 1), 0.0),
    b: larger(facing_sum(facing, patch, cell, 2), 0.0),
  }
}

pub proof fn is_lit_plainly(
  patch: Patch,
  cell: Cell,
  first: Vec3<F32>,
  normal: Vec3<F32>,
  facing: Facing,
) {
  require cell.is_close(), normal == first, identical(Facing.of(first), some(facing))
  claim identical(facing_light(facing, patch, cell), patch.plain_light(cell, normal))

  prove every color in 0..3 {
    patch.is_sum(facing_sum(facing, patch, cell, color), cell, normal, color)
  } by {
    sums_plainly(patch, cell, normal, facing, color)
  }
}

proof fn sums_plainly(patch: Patch, cell: Cell, normal: Vec3<F32>, facing: Facing, color: Int) {
  require cell.is_close(), identical(Facing.of(normal), some(facing)), 0 <= color < 3
  claim patch.is_sum(facing_sum(facing, patch, cell, color), cell, normal, color)

  (average, p) = (patch.average(cell, color), patch.patterns(cell, color))
  blend_is_modest(patch, cell, color)
  unfold facing_sum(facing, patch, cell, color)
  match axis_of(normal) {
    some(0) => faces_x(average, p, normal, average, p[0], p[2], p[3])
    some(1) => {
      faces_y(average, p, normal, average, p[1], p[3], p[2])
      is_a_negated_sum(p[1] * normal.y + p[3] * -0.5, p[2])
    }
    else => faces_z(average, p, normal, average, p[4], p[3])
  }
}

// Whether the first `count` lanes have their sums for this color.
spec fn Run.has_sums(
  self,
  sums: Row,
  count: Int,
  patch: Patch,
  cell: Cell,
  facing: Facing,
  color: Int,
) -> Bool {
  count <= lanes and every lane in 0..count {
    identical(sums[lane], facing_sum(facing, patch, @cell(cell, lane), color))
  }
}

spec fn corner_node(patch: Patch, cell: Cell, corner: Int) -> Node {
  [x, y, z] = patch.lattice.strides
  node_at(patch.nodes_around(cell), corner % 2 * x + corner / 2 % 2 * y + corner / 4 * z)
}

spec fn weight_of(cell: Cell, corner: Int) -> F32 {
  opaque
  corner_weight(cell, corner % 2, corner / 2 % 2, corner / 4)
}

spec fn Cube.holds(self, corner: Int, node: Node) -> Bool {
  require 0 <= corner < 8

  (every k in 0..4 { identical(@levels[corner][k], F32(node.levels[k])) })
    and every k in 0..16 { identical(@slots[corner][k], F32(node.patterns[k])) }
}

spec fn lane_terms<n>(weights: Weights, values: [[F32; n]; 8], k: Int, lane: Int) -> [F32] {
  opaque

  require 0 <= k < n, 0 <= lane < width
  claim result.size == 8
  claim every corner in 0..8 {
    identical(result[corner], weights[corner][lane] * values[corner][k])
  }

  range_list(0, 8).map(corner => weights[corner][lane] * values[corner][k])
}

spec fn sum_of_first(terms: [F32], count: Int) -> F32 {
  require 1 <= count <= terms.size

  if count == 1 { terms[0] } else { sum_of_first(terms, count - 1) + terms[count - 1] }
}

spec fn lane_sum<n>(weights: Weights, values: [[F32; n]; 8], k: Int, lane: Int) -> F32 {
  opaque

  require 0 <= k < n, 0 <= lane < width

  sum_of_first(lane_terms(weights, values, k, lane), 8)
}

proof fn lane_is_a_lookup(
  cube: Cube,
  weights: Weights,
  lane: Int,
  patch: Patch,
  first: Cell,
  cell: Cell,
) {
  require 0 <= lane < width, cell.gaps == first.gaps
  require every corner in 0..8 { cube.holds(corner, corner_node(patch, first, corner)) }
  require every corner in 0..8 { identical(weights[corner][lane], weight_of(cell, corner)) }

  spec strong = times_strongest(weights, cube)
  spec (nodes, strides) = (patch.nodes_around(cell), patch.lattice.strides)
  claim every k in 0..3 {
    identical(lane_sum(weights, cube.levels, k, lane) * patch.unit, patch.average(cell, k))
  }

  claim every k in 0..16 {
    identical(
      in_light_units(lane_sum(strong, cube.slots, k, lane), patch.unit),
      patch.pattern(cell, k),
    )
  }

  prove nodes == patch.nodes_around(first)
  prove every k in 0..3 {
    identical(lane_sum(weights, cube.levels, k, lane), cube_sum(nodes, strides, cell, k))
  } by {
    (terms, same) = (lane_terms(weights, cube.levels, k, lane), cube_terms(nodes, strides, cell, k))
    prove every n in 0..8 { identical(terms[n], same[n]) } by {
      numbers_its_corners(nodes, strides, cell, k, n)
      prove cube.holds(n, corner_node(patch, first, n))
    }
  }

  prove every k in 0..16 {
    identical(lane_sum(strong, cube.slots, k, lane), cube_sum(nodes, strides, cell, 4 + k))
  } by {
    (terms, same) =
      (lane_terms(strong, cube.slots, k, lane), cube_terms(nodes, strides, cell, 4 + k))
    prove every n in 0..8 { identical(terms[n], same[n]) } by {
      numbers_its_corners(nodes, strides, cell, 4 + k, n)
      prove cube.holds(n, corner_node(patch, first, n))
      unfold weight_of(cell, n)
      unfold corner_node(patch, first, n).term(weight_of(cell, n), 4 + k)
    }
  }
}
