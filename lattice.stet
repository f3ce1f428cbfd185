// Spreads nodes evenly over a region's box, and finds the ones to blend for a point.

import vectors { Vec3 }
import ./bricks { Region, Shape, brick_quarters, brick_steps }
import ./layout { Coordinates, Layout, Quarters, limited }

// How far it is in a list of nodes to the next along each axis, or 0 if there's only one.
pub type Strides = [u8; 3]

// With the region's own shape, each node is at a probe. Along an axis with just one node, that node
// is in the middle and the light is the same all the way.
pub type Lattice {
  pub readonly shape: Shape,
  pub readonly is_coarse: Bool,
  low: Coordinates = [0.0; 4],
  nodes_per_step: [F32; 4] = [0.0; 4],
  last_node: [F32; 4] = [0.0; 4],
  last_gap: [u32; 4] = [0; 4],
  pub readonly strides: Strides = [0; 3],

  // Along each axis, the gap that each of the brick's quarters is in.
  gaps: [[Gap; brick_quarters]; 3] = [[0; brick_quarters]; 3],

  // A bake only puts nodes on whole quarters of a step, but a file may have them anywhere.
  pub readonly is_on_quarters: Bool = true,
}

pub fn Lattice.new(region: Region, shape: Shape) -> Lattice {
  claim result.shape == shape

  var lattice = Lattice { shape, is_coarse: shape != region.shape }
  strides = [1, shape[0], shape[0] * shape[1]]
  for axis in 0..3 {
    lattice.low[axis] = F32(region.low[axis])
    if shape[axis] == 1 { continue }
    lattice.nodes_per_step[axis] = F32(shape[axis] - 1) / F32(region.shape[axis] - 1)
    lattice.last_node[axis] = F32(shape[axis] - 1)
    lattice.last_gap[axis] = u32(shape[axis] - 2)
    lattice.strides[axis] = u8(strides[axis])
    (start, steps) = (region.low[axis] % brick_steps, region.shape[axis] - 1)
    lattice.gaps[axis] = gap_table[gap_row(start, steps, shape[axis] - 1)]
    if 4 * steps % (shape[axis] - 1) != 0 { lattice.is_on_quarters = false }
  }

  lattice
}

// Which of the gaps between a lattice's nodes, along one axis.
pub type Gap = u8 where it < 8

// A point in a lattice. Along each axis, it's `along` nodes from the first, which is in that gap.
pub data Cell { gaps: [Gap; 3] = [0; 3], along: [F32; 4] = [0.0; 4] }

// A point outside the box counts as the nearest one inside, so light stays level from a room's last
// probe up to its wall.
pub inline fn Lattice.cell(self, at: Coordinates) -> Cell {
  along = @along(at)
  var gaps = [u32(0); 4]
  for axis in 0..4 {
    gaps[axis] = min(u32(along[axis].to_int_clamped(0, 7)), @last_gap[axis])
  }

  Cell { gaps: [u8(gaps[0]), u8(gaps[1]), u8(gaps[2])], along }
}

inline fn Lattice.along(self, at: Coordinates) -> [F32; 4] {
  var along = [F32(0); 4]
  for axis in 0..4 { along[axis] = @nodes_along(axis, at[axis]) }

  along
}

pub inline fn Lattice.nodes_along(self, axis: Int, at: F32) -> F32 {
  limited((at - @low[axis]) * @nodes_per_step[axis], @last_node[axis])
}

// Returns the cell that every lookup at this position gets, and that a bake checks.
pub inline fn Lattice.cell_at(self, layout: Layout, position: Vec3<F32>) -> Cell {
  if not @is_on_quarters { return @cell(layout.coordinates(position)) }
  @cell_in(layout.quarters(position), layout.steps(position))
}

// Returns a bit for each of the brick's quarters that's in this gap.
pub inline fn Lattice.quarters_in(self, axis: Int, gap: Gap) -> u32 {
  var bits: u32 = 0
  for quarter in 0..brick_quarters {
    bits |= if @gaps[axis][quarter] == gap { u32(1) << quarter } else { 0 }
  }

  bits
}

// Like `cell`, for a point in the lattice's brick or past the grid's edge, if the nodes are on
// quarters. The gaps come from a table, so the nodes can be read while `along` is worked out. A
// point that's just on a node may get the gap on its other side, which gives the same light.
pub inline fn Lattice.cell_in(self, quarters: Quarters, steps: Coordinates) -> Cell {
  var gaps: [Gap; 3] = [0; 3]
  for axis in 0..3 { gaps[axis] = @gaps[axis][quarters[axis] % brick_quarters] }

  Cell { gaps, along: @along(steps) }
}

// There's a row for each way to lay nodes along an axis: where in the brick they start, and how
// many steps and gaps they span. It has the gap for each of the brick's quarters.
const row_count = brick_steps * 9 * 9

fn gap_row(start: Int, steps: Int, gaps: Int) -> Int { (start * 9 + steps) * 9 + gaps }

const gap_table: [[Gap; brick_quarters]; row_count] = all_gap_rows()

fn all_gap_rows() -> [[Gap; brick_quarters]; row_count] {
  var rows: [[Gap; brick_quarters]; row_count] = [[0; brick_quarters]; row_count]
  for start in 0..brick_steps {
    for steps in 1..=brick_steps {
      for gaps in 1..=steps {
        for quarter, edit gap in rows[gap_row(start, steps, gaps)] {
          gap = u8(((quarter - 4 * start) * gaps / (4 * steps)).clamp(0, gaps - 1))
        }
      }
    }
  }

  rows
}

// Returns the number of the first of the eight nodes around a cell.
pub inline fn Lattice.first_node(self, cell: Cell) -> Size {
  Int(cell.gaps[0]) + Int(cell.gaps[1]) * @stride(1) + Int(cell.gaps[2]) * @stride(2)
}

pub inline fn Lattice.stride(self, axis: Int) -> Size { @strides[axis] }

// The two ends of each gap: the far one four times, and then the near one. Loading these is quicker
// than converting the gap's number.
const ends: [[F32; 8]; 8] = all_ends()

fn all_ends() -> [[F32; 8]; 8] {
  var all = [[F32(0); 8]; 8]
  for gap in 0..8 {
    for k in 0..8 { all[gap][k] = F32(gap + 1 - k / 4) }
  }

  all
}

// The weights of the nodes on each side of the point, along one axis.
pub inline fn Cell.near(self, axis: Int) -> F32 { weight_in(@gaps[axis], @along[axis], 0) }
pub inline fn Cell.far(self, axis: Int) -> F32 { weight_in(@gaps[axis], @along[axis], 1) }

// A node's weight is how far the point is from the gap's other end.
pub inline fn weight_in(gap: Gap, along: F32, side: Int) -> F32 {
  (along - ends[gap][4 * side]).abs()
}

// Returns the near weight four times, and then the far one.
pub inline fn Cell.near_and_far(self, axis: Int) -> [F32; 8] {
  var weights = [F32(0); 8]
  for k in 0..8 { weights[k] = (@along[axis] - ends[@gaps[axis]][k]).abs() }
  weights
}

// The same for the nearer node, which is 0, or the farther, which is 1.
pub inline fn Cell.weight(self, axis: Int, side: Int) -> F32 {
  if side == 0 { @near(axis) } else { @far(axis) }
}
