// Spreads nodes evenly over a region's box, and finds the ones to blend for a point.

import ./bricks { Region, Shape, offset_in, volume_of }
import ./layout { Coordinates, limited }

// With the region's own shape, each node is at a probe. Along an axis with just one node, that node
// is in the middle and the light is the same all the way.
pub type Lattice {
  pub readonly shape: Shape,
  pub readonly is_coarse: Bool,
  low: Coordinates = [0.0; 4],
  nodes_per_step: [F32; 4] = [0.0; 4],
  last_node: [F32; 4] = [0.0; 4],
  last_cell: [i32; 4] = [0; 4],

  // How far it is in the list of nodes to the next along each axis, or 0 if there's only one.
  strides: [u8; 3] = [0; 3],
}

pub fn Lattice.new(region: Region, shape: Shape) -> Lattice {
  claim result.shape == shape

  var lattice = Lattice { shape, is_coarse: shape != region.shape }
  strides = [1, shape[0], shape[0] * shape[1]]
  for axis in 0..3 {
    lattice.low[axis] = F32(region.low[axis])
    if shape[axis] == 1 { continue }
    lattice.nodes_per_step[axis] = F32(shape[axis] - 1) / F32(region.shape[axis] - 1)
    lattice.last_node[axis] = F32(shape[axis] - 1)
    lattice.last_cell[axis] = i32(shape[axis] - 2)
    lattice.strides[axis] = u8(strides[axis])
  }

  lattice
}

// Returns where each of that lattice's nodes is.
pub fn node_coordinates(region: Region, shape: Shape) -> List<Coordinates> {
  List.filled_by(volume_of(shape), node => {
    var at: Coordinates = [0.0; 4]
    for axis, nth in offset_in(shape, node) {
      steps = F32(region.shape[axis] - 1)
      offset = if shape[axis] == 1 { steps / 2.0 } else { steps * F32(nth) / F32(shape[axis] - 1) }
      at[axis] = F32(region.low[axis]) + offset
    }

    at
  })
}

// The eight nodes around a point, and their trilinear weights. A node may be listed more than once.
pub data Corners { nodes: [Int; 8], weights: [F32; 8] }

// A point outside the box counts as the nearest one inside, so light stays level from a room's last
// probe up to its wall.
pub inline fn Lattice.corners(self, at: Coordinates) -> Corners {
  var cell = [i32(0); 4], fraction = [F32(0); 4]
  for axis in 0..4 {
    along = limited((at[axis] - @low[axis]) * @nodes_per_step[axis], @last_node[axis])
    cell[axis] = min(i32(along.to_int_clamped(0, 8)), @last_cell[axis])
    fraction[axis] = along - F32(cell[axis])
  }

  // A far corner's weight along an axis is the fraction, and a near one's is 1 minus it.
  var weights = [F32(0); 8]
  for k in 0..8 {
    weights[k] = (fraction[0] - near_x[k]).abs() * (fraction[1] - near_y[k]).abs()
      * (fraction[2] - near_z[k]).abs()
  }

  (x, y, z) = (Int(@strides[0]), Int(@strides[1]), Int(@strides[2]))
  n = cell[0] * x + cell[1] * y + cell[2] * z
  Corners {
    nodes: [n, n + x, n + y, n + y + x, n + z, n + z + x, n + z + y, n + z + y + x],
    weights,
  }
}

const near_x: [F32; 8] = [1.0, 0.0, 1.0, 0.0, 1.0, 0.0, 1.0, 0.0]
const near_y: [F32; 8] = [1.0, 1.0, 0.0, 0.0, 1.0, 1.0, 0.0, 0.0]
const near_z: [F32; 8] = [1.0, 1.0, 1.0, 1.0, 0.0, 0.0, 0.0, 0.0]
