// Spreads nodes evenly over a region's box, and finds the ones to blend for a point.

import vectors { Vec3 }
import ./bricks { brick_quarters, brick_steps }
import ./harmonics { is_exactly_one, times_one }
import ./layout {
  Coordinates, Layout, Quarters, is_in_its_quarter, limited, max_count, whole_quarters,
}
import ./regions { Region, Shape, volume_of }

part proofs/cells

// How far it is in a list of nodes to the next along each axis, or 0 if there's only one.
pub type Strides = [u8; 3]

// With the region's own shape, each node is at a probe. Along an axis with just one node, that node
// is in the middle and the light is the same all the way.
pub type Lattice {
  pub readonly region: ProofOnly<Region>,
  pub readonly shape: Shape,
  pub readonly is_coarse: Bool,
  low: Coordinates = [0.0; 4],
  nodes_per_step: [F32; 4] = [0.0; 4],
  last_node: [F32; 4] = [0.0; 4],
  last_gap: [u32; 4] = [0; 4],
  pub readonly strides: Strides = [0; 3],

  // Along each axis, the gap that each of the brick's quarters is in.
  gaps: [[Gap; brick_quarters]; 3] = [[0; brick_quarters]; 3],

  // A bake only puts nodes on whole quarters of a step, but a file may have them anywhere.
  pub readonly is_on_quarters: Bool = true,
}
  claim @region.has_room_for(@shape), identical(@last_node[3], 0.0)
  claim every axis in 0..3 {
    gaps = @shape[axis] - 1
    identical(@low[axis], F32(@region.low[axis]))
      and identical(@last_node[axis], F32(gaps))
      and @last_gap[axis] == max(gaps - 1, 0)
      and (gaps == 0 or identical(@nodes_per_step[axis], F32(gaps) / F32(@region.shape[axis] - 1)))
      and is_gap_row(@gaps[axis], @region.low[axis] % brick_steps, @region.shape[axis] - 1, gaps)
  }
  claim @strides[0] == if @shape[0] == 1 { 0 } else { 1 }
  claim @strides[1] == if @shape[1] == 1 { 0 } else { @shape[0] }
  claim @strides[2] == if @shape[2] == 1 { 0 } else { @shape[0] * @shape[1] }

pub fn Lattice.new(region: Region, shape: Shape) -> Lattice {
  proved require region.has_room_for(shape)
  claim never panics
  claim result.region == region and result.shape == shape
  claim result.is_coarse == (shape != region.shape)
  claim if every axis in 0..3 {
    shape[axis] is 1 | 2 | 3 | 5 or shape[axis] == region.shape[axis]
  } {
    result.is_on_quarters
  }

  var lattice = Lattice { region: proof_only(region), shape, is_coarse: shape != region.shape }
  strides = [1, shape[0], shape[0] * shape[1]]
  for axis in 0..3 {
    lattice.low[axis] = F32(region.low[axis])
    if shape[axis] == 1 { continue }
    lattice.nodes_per_step[axis] = F32(shape[axis] - 1) / F32(region.shape[axis] - 1)
    lattice.last_node[axis] = F32(shape[axis] - 1)
    lattice.last_gap[axis] = u32(shape[axis] - 2)
    lattice.strides[axis] = u8(strides[axis])
    (start, steps) = (region.low[axis] % brick_steps, region.shape[axis] - 1)
    lattice.gaps[axis] = gap_table.row(start, steps, shape[axis] - 1)
    if 4 * steps % (shape[axis] - 1) != 0 { lattice.is_on_quarters = false }
  }

  lattice
}

// Which of the gaps between a lattice's nodes, along one axis.
pub type Gap = u8 where it < 8

// A point in a lattice. Along each axis, it's `along` nodes from the first, which is in that gap.
pub data Cell { gaps: [Gap; 3] = [0; 3], along: [F32; 4] = [0.0; 4] }

// Whether the point is in its gaps, with a wide allowance for rounding.
pub spec fn Cell.is_close(self) -> Bool {
  is_close_to(@gaps[0], @along[0])
    and is_close_to(@gaps[1], @along[1])
    and is_close_to(@gaps[2], @along[2])
}

pub spec fn is_close_to(gap: Int, along: F32) -> Bool {
  opaque
  0 <= gap < 8 and F64(gap) - 0.25 <= F64(along) <= F64(gap) + 1.5
}

// Whether the lattice has all of a cell's corners.
pub spec fn Lattice.has(self, cell: Cell) -> Bool {
  every axis in 0..3 {
    cell.gaps[axis] <= max(@shape[axis] - 2, 0)
      and (@shape[axis] > 1 or identical(cell.along[axis], 0.0))
  }
}

// Whether a position is in the lattice's brick, or past the edge of the grid there.
pub spec fn Lattice.covers(self, layout: Layout, position: Vec3<F32>) -> Bool {
  @region.is_in(layout) and every axis in 0..3 {
    @region.shape[axis] == 1
      or layout.quarters(position)[axis] / brick_quarters == @region.low[axis] / brick_steps
  }
}

// A point outside the box counts as the nearest one inside, so light stays level from a room's last
// probe up to its wall.
pub inline fn Lattice.cell(self, at: Coordinates) -> Cell {
  claim never panics
  claim @has(result) and result.is_close()

  along = @along(at)
  prove every axis in 0..3 {
    is_close_to(min(along[axis].to_int_clamped(0, 7), @last_gap[axis]), along[axis])
  } by {
    rounds_into_its_gap(along[axis], @shape[axis] - 1)
  }

  var gaps = [u32(0); 4]
  for axis in 0..4 {
    gaps[axis] = min(u32(along[axis].to_int_clamped(0, 7)), @last_gap[axis])
  }

  Cell { gaps: [u8(gaps[0]), u8(gaps[1]), u8(gaps[2])], along }
}

inline fn Lattice.along(self, at: Coordinates) -> [F32; 4] {
  claim every axis in 0..4 { identical(result[axis], @nodes_along(axis, at[axis])) }

  var along = [F32(0); 4]
  for axis in 0..4 { along[axis] = @nodes_along(axis, at[axis]) }

  along
}

pub inline fn Lattice.nodes_along(self, axis: Int, at: F32) -> F32 {
  limited((at - @low[axis]) * @nodes_per_step[axis], @last_node[axis])
}

// Returns the cell that every lookup gets, at a position in the lattice's brick.
pub inline fn Lattice.cell_at(self, layout: Layout, position: Vec3<F32>) -> Cell {
  claim never panics
  claim @has(result)
  claim if @covers(layout, position) { result.is_close() }

  if not @is_on_quarters { return @cell(layout.coordinates(position)) }
  proof if @covers(layout, position) {
    table_is_close(self, layout, position, 0)
    table_is_close(self, layout, position, 1)
    table_is_close(self, layout, position, 2)
  }

  @cell_in(layout.quarters(position), layout.steps(position))
}

// Returns a bit for each of the brick's quarters that's in this gap.
pub inline fn Lattice.quarters_in(self, axis: Int, gap: Gap) -> u32 {
  proved require 0 <= axis < 3
  claim every quarter: u32 {
    if (result >> (quarter % brick_quarters)) & 1 == 1 { @gap_at(axis, quarter) == gap }
  }

  var bits: u32 = 0
  for quarter in 0..brick_quarters {
    invariant every k in 0..brick_quarters {
      if (bits >> k) & 1 == 1 { @gaps[axis][k] == gap }
    }

    bits |= if @gaps[axis][quarter] == gap { u32(1) << quarter } else { 0 }
  }

  bits
}

// Like `cell`, for a point in the lattice's brick or past the grid's edge, if the nodes are on
// quarters. The gaps come from a table, so the nodes can be read while `along` is worked out. A
// point that's just on a node may get the gap on its other side, which gives the same light.
pub inline fn Lattice.cell_in(self, quarters: Quarters, steps: Coordinates) -> Cell {
  claim @has(result) and identical(result.along, @along(steps))
  claim every axis in 0..3 { result.gaps[axis] == @gap_at(axis, quarters[axis]) }

  var gaps: [Gap; 3] = [0; 3]
  for axis in 0..3 { gaps[axis] = @gap_at(axis, quarters[axis]) }

  Cell { gaps, along: @along(steps) }
}

pub inline fn Lattice.gap_at(self, axis: Int, quarter: u32) -> Gap {
  @gaps[axis][quarter % brick_quarters]
}

// There's a row for each way to lay nodes along an axis: where in the brick they start, and how
// many steps and gaps they span. It has the gap for each of the brick's quarters.
type GapTable { rows: [[Gap; brick_quarters]; row_count] }
  claim every n in 0..row_count { is_gap_row(@rows[n], n / 81, n / 9 % 9, n % 9) }

const row_count = brick_steps * 9 * 9
const gap_table = GapTable.new()

fn GapTable.new() -> GapTable {
  var rows: [[Gap; brick_quarters]; row_count] = [[0; brick_quarters]; row_count]
  for n in 0..row_count { rows[n] = gap_row(n / 81, n / 9 % 9, n % 9) }

  GapTable { rows }
}

inline fn GapTable.row(self, start: Few, steps: Few, gaps: Few) -> [Gap; brick_quarters] {
  require start < brick_steps

  claim is_gap_row(result, start, steps, gaps)

  @rows[(start * 9 + steps) * 9 + gaps]
}

type Few = Int where 0 <= it <= brick_steps

fn gap_row(start: Few, steps: Few, gaps: Few) -> [Gap; brick_quarters] {
  claim is_gap_row(result, start, steps, gaps)

  var row: [Gap; brick_quarters] = [0; brick_quarters]
  if steps == 0 or gaps == 0 { return row }
  for quarter in 0..brick_quarters {
    row[quarter] = u8(((quarter - 4 * start) * gaps / (4 * steps)).clamp(0, gaps - 1))
  }

  row
}

// Returns the number of the first of the eight nodes around a cell.
pub inline fn Lattice.first_node(self, cell: Cell) -> Size {
  claim if @has(cell) {
    result + @stride(0) + @stride(1) + @stride(2) < volume_of(@shape)
  }

  Int(cell.gaps[0]) + Int(cell.gaps[1]) * @stride(1) + Int(cell.gaps[2]) * @stride(2)
}

pub inline fn Lattice.stride(self, axis: Int) -> Size { @strides[axis] }

// The two ends of each gap: the high one four times, and then the low one. Loading these is quicker
// than converting the gap's number.
const ends: [[F32; 8]; 8] = all_ends()

fn all_ends() -> [[F32; 8]; 8] {
  var all = [[F32(0); 8]; 8]
  for gap in 0..8 {
    for k in 0..8 { all[gap][k] = F32(gap + 1 - k / 4) }
  }

  all
}

// The weights of the nodes on each side of the point, along one axis.
pub inline fn Cell.low_weight(self, axis: Int) -> F32 { weight_in(@gaps[axis], @along[axis], 0) }
pub inline fn Cell.high_weight(self, axis: Int) -> F32 { weight_in(@gaps[axis], @along[axis], 1) }

// A node's weight is how far the point is from the gap's other end.
pub inline fn weight_in(gap: Gap, along: F32, side: Int) -> F32 {
  (along - ends[gap][4 * side]).abs()
}

// Returns the low weight four times, and then the high one.
pub inline fn Cell.both_weights(self, axis: Int) -> [F32; 8] {
  proved require 0 <= axis < 3
  claim every k in 0..8 {
    identical(result[k], weight_in(@gaps[axis], @along[axis], k / 4))
  }

  var weights = [F32(0); 8]
  for k in 0..8 { weights[k] = (@along[axis] - ends[@gaps[axis]][k]).abs() }
  weights
}

// Returns the weight of the node on the low side, which is 0, or the high side, which is 1.
pub inline fn Cell.weight(self, axis: Int, side: Int) -> F32 {
  if side == 0 { @low_weight(axis) } else { @high_weight(axis) }
}
