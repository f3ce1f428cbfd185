// Lights a run of surfaces at once, with one in each lane of a vector.
//
// Points that are close together on a floor or a wall are between the same eight nodes, and face
// the same way. Each lane does a single lookup's arithmetic in the same order, so it gets the same
// light.

import vectors { Vec3 }
import ./bricks { brick_quarters }
import ./facing { Facing, axis_of }
import ./harmonics { Rgb, faces_x, faces_y, faces_z, is_a_negated_sum, larger }
import ./lattice { Cell, weight_in }
import ./layout { Layout }
import ./patch {
  Node, Patch, blend_is_modest, corner_weight, cube_sum, cube_terms, in_light_units, node_at,
  numbers_its_corners,
}
import ./surface { Surface }

part proofs/lanes

pub const lanes = 16

type Row = [F32; lanes]

// How many surfaces in a row have the first one's room, normal and cell, and how many nodes each is
// from the lattice's first along each axis.
pub data Run { size: Int where 0 <= it <= lanes, along: [Row; 3] }

// Takes the first surface's patch and cell.
pub inline fn Run.of(surfaces: [Surface], layout: Layout, patch: Patch, cell: Cell) -> Run {
  require surfaces.size == lanes

  claim never panics

  // Points are only lit together if they're in one room, one brick and one cell.
  claim every lane in 0..result.size {
    surfaces[lane].room == surfaces[0].room and surfaces[lane].normal == surfaces[0].normal
  }

  claim every lane in 0..result.size {
    every axis in 0..3 {
      is_in_lane(
        layout,
        patch,
        cell,
        axis,
        part_of(surfaces[0].position, axis),
        part_of(surfaces[lane].position, axis),
        result.along[axis][lane],
      )
    }
  }

  first = surfaces[0]
  var unlike = [u32(0); lanes], along = [[F32(0); lanes]; 3]
  for lane in 0..lanes {
    invariant every done in 0..lane {
      (unlike[done] != 0
          or (surfaces[done].room == first.room and surfaces[done].normal == first.normal))
        and identical(along[0][done], surfaces[done].position.x)
        and identical(along[1][done], surfaces[done].position.y)
        and identical(along[2][done], surfaces[done].position.z)
    }

    Surface { room, position, normal } = surfaces[lane]
    (along[0][lane], along[1][lane], along[2][lane]) = (position.x, position.y, position.z)
    is_like = (room == first.room)
      & (normal.x == first.normal.x)
      & (normal.y == first.normal.y)
      & (normal.z == first.normal.z)
    unlike[lane] = if is_like { 0 } else { 1 }
  }

  x = nodes_along(layout, patch, cell, 0, along[0], edit unlike)
  y = nodes_along(layout, patch, cell, 1, along[1], edit unlike)
  z = nodes_along(layout, patch, cell, 2, along[2], edit unlike)
  Run { size: leading_likes(unlike), along: [x, y, z] }
}

// Returns how many nodes each position is along an axis, and marks those that have left the cell.
inline fn nodes_along(
  layout: Layout,
  patch: Patch,
  cell: Cell,
  axis: Int,
  positions: Row,
  edit unlike: [u32; lanes],
) -> Row {
  proved require 0 <= axis < 3
  claim never panics
  claim every lane in 0..lanes {
    unlike[lane] != 0
      or ((old unlike)[lane] == 0
        and is_in_lane(layout, patch, cell, axis, positions[0], positions[lane], result[lane]))
  }

  var quarters = [u32(0); lanes], along = [F32(0); lanes]
  for lane in 0..lanes {
    steps = layout.steps_along(axis, positions[lane])
    quarters[lane] = layout.quarter(axis, steps)
    along[lane] = patch.lattice.nodes_along(axis, steps)
  }

  brick = quarters[0] / brick_quarters
  in_gap = patch.lattice.quarters_in(axis, cell.gaps[axis])
  for lane in 0..lanes {
    invariant every k in lane..lanes { unlike[k] == (old unlike)[k] }
    invariant every k in 0..lane {
      unlike[k] != 0
        or ((old unlike)[k] == 0
          and quarters[k] / brick_quarters == brick
          and patch.lattice.gap_at(axis, quarters[k]) == cell.gaps[axis])
    }

    is_inside = (quarters[lane] / brick_quarters == brick)
      & ((in_gap >> (quarters[lane] % brick_quarters)) & 1 == 1)
    unlike[lane] |= if is_inside { 0 } else { 1 }
  }

  along
}

inline fn leading_likes(unlike: [u32; lanes]) -> Int {
  claim 0 <= result <= lanes and every lane in 0..result { unlike[lane] == 0 }

  var ends: u32 = 1 << lanes
  for lane in 0..lanes {
    invariant (ends >> lanes) & 1 == 1
    invariant every done in 0..lane { unlike[done] == 0 or (ends >> done) & 1 == 1 }

    ends |= if unlike[lane] != 0 { u32(1) << lane } else { 0 }
  }

  ends.trailing_zeros()
}

// The sums for this many surfaces fit in the processor's registers.
const width = 8

// Each corner's weight in each lane.
type Weights = [[F32; width]; 8]

// The levels of a cell's eight nodes, and the first of their slots.
data Cube { levels: [[F32; 4]; 8] = [[0.0; 4]; 8], slots: [[F32; 16]; 8] = [[0.0; 16]; 8] }

// Sets the light on the run's first surfaces.
pub inline fn Run.light(self, patch: Patch, cell: Cell, facing: Facing, edit lights: [Rgb?]) {
  require lights.size <= lanes

  proved require patch.lattice.has(cell)
  claim never panics
  claim every lane, light in lights {
    identical(light, some(facing_light(facing, patch, @cell(cell, lane))))
  }

  cube = Cube.of(patch, cell)
  var sums = [[F32(0); lanes]; 3], start: Size = 0
  while start < lights.size and start + width <= lanes {
    invariant start % width == 0 and start <= lanes

    @add_sums(edit sums, start, cube, patch, cell, facing)
    start += width
  }

  for lane in 0..lights.size {
    lights[lane] = Rgb {
      r: larger(sums[0][lane], 0.0),
      g: larger(sums[1][lane], 0.0),
      b: larger(sums[2][lane], 0.0),
    }
  }
}

inline fn Cube.of(patch: Patch, cell: Cell) -> Cube {
  proved require patch.lattice.has(cell)
  claim never panics
  claim every corner in 0..8 { result.holds(corner, corner_node(patch, cell, corner)) }

  corners = patch.corners(cell)
  (x, y, z) = (patch.lattice.stride(0), patch.lattice.stride(1), patch.lattice.stride(2))
  var cube = Cube {}
  for corner in 0..8 {
    invariant every done in 0..corner { cube.holds(done, corner_node(patch, cell, done)) }

    node = corners[corner % 2 * x + corner / 2 % 2 * y + corner / 4 * z]
    var levels = [F32(0); 4], slots = [F32(0); 16]
    for k in 0..4 { levels[k] = F32(node.levels[k]) }
    for k in 0..16 { slots[k] = F32(node.patterns[k]) }
    (cube.levels[corner], cube.slots[corner]) = (levels, slots)
  }

  cube
}

// Works out the sums in the next lanes.
inline fn Run.add_sums(
  self,
  edit sums: [Row; 3],
  start: Size,
  cube: Cube,
  patch: Patch,
  cell: Cell,
  facing: Facing,
) {
  proved require start + width <= lanes, patch.lattice.has(cell)
  proved require every corner in 0..8 { cube.holds(corner, corner_node(patch, cell, corner)) }
  proved require every color in 0..3 { @has_sums(sums[color], start, patch, cell, facing, color) }
  claim never panics
  claim every color in 0..3 {
    @has_sums(sums[color], start + width, patch, cell, facing, color)
  }

  weights = @weights(cell, start)
  var averages = [[F32(0); width]; 3]
  for color in 0..3 {
    invariant every done in 0..color {
      identical(averages[done], blended(weights, cube.levels, done))
    }

    averages[color] = blended(weights, cube.levels, color)
  }

  strong = times_strongest(weights, cube)
  for color in 0..3 {
    sum = facing_sums(facing, averages[color], strong, cube, patch.unit, color)
    prove every lane in start..start + width {
      identical(sum[lane - start], facing_sum(facing, patch, @cell(cell, lane), color))
    } by {
      lane_is_a_lookup(cube, weights, lane - start, patch, cell, @cell(cell, lane))
    }

    sums[color] = with_lanes(sums[color], start, sum)
  }
}

inline fn with_lanes(row: Row, start: Size, part: [F32; width]) -> Row {
  require start + width <= lanes

  claim every lane in 0..start + width {
    identical(result[lane], if lane < start { row[lane] } else { part[lane - start] })
  }

  var filled = row
  for lane in 0..width { filled[start + lane] = part[lane] }
  filled
}

inline fn facing_sums(
  facing: Facing,
  average: [F32; width],
  strong: Weights,
  cube: Cube,
  unit: F32,
  color: Int,
) -> [F32; width] {
  proved require 0 <= color < 3
  claim never panics
  claim every lane in 0..width {
    identical(
      result[lane],
      facing.add(
        average[lane] * unit,
        in_light_units(lane_sum(strong, cube.slots, 3 * facing.patterns[0] + color, lane), unit),
        in_light_units(lane_sum(strong, cube.slots, 3 * facing.patterns[1] + color, lane), unit),
        in_light_units(lane_sum(strong, cube.slots, 3 * facing.patterns[2] + color, lane), unit),
      ),
    )
  }

  var terms = [[F32(0); width]; 3], sum = [F32(0); width]
  for k in 0..3 {
    pattern = blended(strong, cube.slots, 3 * facing.patterns[k] + color)
    for lane in 0..width {
      terms[k][lane] = in_light_units(pattern[lane], unit) * facing.values[k]
    }
  }

  for lane in 0..width {
    sum[lane] = average[lane] * unit + ((terms[0][lane] + terms[1][lane]) + terms[2][lane])
  }

  sum
}

inline fn Run.weights(self, cell: Cell, start: Size) -> Weights {
  proved require start + width <= lanes
  claim never panics
  claim every corner in 0..8 {
    every lane in 0..width {
      identical(result[corner][lane], weight_of(@cell(cell, start + lane), corner))
    }
  }

  var weights = [[F32(0); width]; 8]
  for corner in 0..8 {
    var row = [F32(0); width]
    for lane in 0..width {
      invariant every done in 0..lane {
        identical(row[done], weight_of(@cell(cell, start + done), corner))
      }

      row[lane] = @weight(cell, 0, start + lane, corner % 2)
        * @weight(cell, 1, start + lane, corner / 2 % 2)
        * @weight(cell, 2, start + lane, corner / 4)
    }

    weights[corner] = row
  }

  weights
}

inline fn Run.weight(self, cell: Cell, axis: Int, lane: Int, side: Int) -> F32 {
  weight_in(cell.gaps[axis], @along[axis][lane], side)
}

inline fn times_strongest(weights: Weights, cube: Cube) -> Weights {
  claim every corner in 0..8 {
    every lane in 0..width {
      identical(result[corner][lane], weights[corner][lane] * cube.levels[corner][3])
    }
  }

  var strong = weights
  for corner in 0..8 {
    var row = weights[corner]
    for lane in 0..width { row[lane] *= cube.levels[corner][3] }
    strong[corner] = row
  }

  strong
}

// Blends the corners' kth values.
inline fn blended<n>(weights: Weights, values: [[F32; n]; 8], k: Int) -> [F32; width] {
  proved require 0 <= k < n
  claim every lane in 0..width { identical(result[lane], lane_sum(weights, values, k, lane)) }

  var sum = [F32(0); width]
  for corner in 0..8 {
    invariant corner == 0 or every lane in 0..width {
      identical(sum[lane], sum_of_first(lane_terms(weights, values, k, lane), corner))
    }

    value = values[corner][k]
    for lane in 0..width {
      term = weights[corner][lane] * value
      sum[lane] = if corner == 0 { term } else { sum[lane] + term }
    }
  }

  sum
}
