// Lights a run of surfaces at once, with one in each lane of a vector.
//
// Points that are close together on a floor or a wall are between the same eight nodes, and face
// the same way. Each lane does a single lookup's arithmetic in the same order, so it gets the same
// light.

import vectors { Vec3 }
import ./bricks { brick_quarters }
import ./grid { Room }
import ./harmonics { Rgb, larger }
import ./lattice { Cell, weight_in }
import ./layout { Layout }
import ./patch { Patch, in_light_units }

// A point to light, such as a vertex of a mesh.
pub data Surface { room: Room, position: Vec3<F32>, normal: Vec3<F32> }

pub const lanes = 16

type Row = [F32; lanes]

// The only patterns that a direction along an axis has, in the order they're added, and their
// values.
pub data Facing { patterns: [Pattern; 3], values: [F32; 3] }

type Pattern = Int where 0 <= it <= 4

pub inline fn Facing.of(normal: Vec3<F32>) -> Facing? {
  (x, y, z) = (normal.x.abs(), normal.y.abs(), normal.z.abs())
  if y + z <= 0.0 and x == 1.0 {
    return Facing { patterns: [0, 2, 3], values: [normal.x, 1.0, -0.5] }
  }

  if x + z <= 0.0 and y == 1.0 {
    return Facing { patterns: [1, 3, 2], values: [normal.y, -0.5, -1.0] }
  }

  if x + y <= 0.0 and z == 1.0 {
    return Facing { patterns: [4, 3, 2], values: [normal.z, 1.0, 0.0] }
  }

  none
}

// How many surfaces in a row have the first one's room, normal and cell, and how many nodes each is
// from the lattice's first along each axis.
pub data Run { size: Int where 0 <= it <= lanes, along: [Row; 3] }

// Takes the first surface's patch and cell.
pub inline fn Run.of(surfaces: [Surface], layout: Layout, patch: Patch, cell: Cell) -> Run {
  require surfaces.size == lanes

  first = surfaces[0]
  var unlike = [u32(0); lanes], along = [[F32(0); lanes]; 3]
  for lane in 0..lanes {
    Surface { room, position, normal } = surfaces[lane]
    (along[0][lane], along[1][lane], along[2][lane]) = (position.x, position.y, position.z)
    is_like = (room == first.room)
      & (normal.x == first.normal.x)
      & (normal.y == first.normal.y)
      & (normal.z == first.normal.z)
    unlike[lane] = if is_like { 0 } else { 1 }
  }

  for axis in 0..3 {
    var quarters = [u32(0); lanes]
    for lane in 0..lanes {
      steps = layout.steps_along(axis, along[axis][lane])
      quarters[lane] = layout.quarter(axis, steps)
      along[axis][lane] = patch.lattice.nodes_along(axis, steps)
    }

    (brick, in_gap) =
      (quarters[0] / brick_quarters, patch.lattice.quarters_in(axis, cell.gaps[axis]))
    for lane in 0..lanes {
      is_inside = (quarters[lane] / brick_quarters == brick)
        & ((in_gap >> (quarters[lane] % brick_quarters)) & 1 == 1)
      unlike[lane] |= if is_inside { 0 } else { 1 }
    }
  }

  var ends: u32 = 1 << lanes
  for lane in 0..lanes {
    ends |= if unlike[lane] != 0 { u32(1) << lane } else { 0 }
  }

  Run { size: ends.trailing_zeros(), along }
}

// The sums for this many surfaces fit in the processor's registers.
const width = 8

// Sets the light on the run's first surfaces.
pub inline fn Run.light(self, patch: Patch, cell: Cell, facing: Facing, edit lights: [Rgb?]) {
  require lights.size <= lanes
  proved require patch.lattice.has(cell), cell.is_close()

  claim every light in lights {
    light is some(lit) and lit.r >= 0.0 and lit.g >= 0.0 and lit.b >= 0.0
  }

  corners = patch.corners(cell)
  (x, y, z) = (patch.lattice.stride(0), patch.lattice.stride(1), patch.lattice.stride(2))
  var levels = [[F32(0); 4]; 8], slots = [[F32(0); 16]; 8]
  for corner in 0..8 {
    node = corners[(corner & 1) * x + ((corner >> 1) & 1) * y + (corner >> 2) * z]
    for k in 0..4 { levels[corner][k] = F32(node.levels[k]) }
    for k in 0..16 { slots[corner][k] = F32(node.patterns[k]) }
  }

  var sums = [[F32(0); lanes]; 3], start: Size = 0
  while start < lights.size and start + width <= lanes {
    var weights = [[F32(0); width]; 8]
    for corner in 0..8 {
      for lane in 0..width {
        weights[corner][lane] = @weight(cell, 0, start + lane, corner & 1)
          * @weight(cell, 1, start + lane, (corner >> 1) & 1)
          * @weight(cell, 2, start + lane, corner >> 2)
      }
    }

    var averages = [[F32(0); width]; 3]
    for color in 0..3 {
      averages[color] = blended(weights, corner => levels[corner][color])
    }

    for corner in 0..8 {
      for lane in 0..width { weights[corner][lane] *= levels[corner][3] }
    }

    for color in 0..3 {
      var terms = [[F32(0); width]; 3]
      for k in 0..3 {
        pattern = blended(weights, corner => slots[corner][3 * facing.patterns[k] + color])
        for lane in 0..width {
          terms[k][lane] = in_light_units(pattern[lane], patch.unit) * facing.values[k]
        }
      }

      for lane in 0..width {
        sums[color][start + lane] =
          averages[color][lane] * patch.unit + ((terms[0][lane] + terms[1][lane]) + terms[2][lane])
      }
    }

    start += width
  }

  for lane, edit light in lights {
    light = Rgb {
      r: larger(sums[0][lane], 0.0),
      g: larger(sums[1][lane], 0.0),
      b: larger(sums[2][lane], 0.0),
    }
  }
}

inline fn Run.weight(self, cell: Cell, axis: Int, lane: Int, side: Int) -> F32 {
  weight_in(cell.gaps[axis], @along[axis][lane], side)
}

inline fn blended(weights: [[F32; width]; 8], value_at: fn(Int) -> F32) -> [F32; width] {
  var sum = [F32(0); width]
  for corner in 0..8 {
    value = value_at(corner)
    for lane in 0..width {
      term = weights[corner][lane] * value
      sum[lane] = if corner == 0 { term } else { sum[lane] + term }
    }
  }

  sum
}
