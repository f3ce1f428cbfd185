// Spreads nodes evenly over a region's box, and finds the ones to blend for a point.

import ./bricks { Region, Shape, offset_in, volume_of }
import ./layout { Coordinates, limited }

// With the region's own shape, each node is at a probe. Along an axis with just one node, that node
// is in the middle and the light is the same all the way.
pub type Lattice {
  pub readonly shape: Shape,
  pub readonly is_coarse: Bool,
  low: Coordinates,
  nodes_per_step: [F32; 3],
}

pub fn Lattice.new(region: Region, shape: Shape) -> Lattice {
  claim result.shape == shape

  var low = [F32(0); 3], nodes_per_step = [F32(0); 3]
  for axis in 0..3 {
    steps = region.shape[axis] - 1
    low[axis] = F32(region.low[axis])
    if steps > 0 { nodes_per_step[axis] = F32(shape[axis] - 1) / F32(steps) }
  }

  Lattice { shape, is_coarse: shape != region.shape, low, nodes_per_step }
}

// Returns where each of that lattice's nodes is.
pub fn node_coordinates(region: Region, shape: Shape) -> List<Coordinates> {
  List.filled_by(volume_of(shape), node => {
    var at = [F32(0); 3]
    for axis, nth in offset_in(shape, node) {
      steps = F32(region.shape[axis] - 1)
      offset = if shape[axis] == 1 { steps / 2.0 } else { steps * F32(nth) / F32(shape[axis] - 1) }
      at[axis] = F32(region.low[axis]) + offset
    }

    at
  })
}

// The eight nodes around a point, and their trilinear weights. A node may be listed more than once.
pub data Corners { nodes: [Size; 8], weights: [F32; 8] }

// A point outside the box counts as the nearest one inside, so light stays level from a room's last
// probe up to its wall.
pub inline fn Lattice.corners(self, at: Coordinates) -> Corners {
  x = @span(0, at, 1)
  y = @span(1, at, @shape[0])
  z = @span(2, at, @shape[0] * @shape[1])

  var corners = Corners { nodes: [0; 8], weights: [0.0; 8] }
  for corner in 0..8 {
    (i, j, k) = (corner & 1, (corner >> 1) & 1, corner >> 2)
    corners.nodes[corner] = x.offsets[i] + y.offsets[j] + z.offsets[k]
    corners.weights[corner] = x.weights[i] * (y.weights[j] * z.weights[k])
  }

  corners
}

// The nodes before and after a point along one axis.
type Span { offsets: [Size; 2], weights: [F32; 2] }

inline fn Lattice.span(self, axis: Int, at: Coordinates, stride: Size) -> Span {
  last = @shape[axis] - 1
  along = limited((at[axis] - @low[axis]) * @nodes_per_step[axis], F32(last))
  before = along.to_int_clamped(0, 8)
  fraction = along - F32(before)
  Span {
    offsets: [before * stride, min(before + 1, last) * stride],
    weights: [1.0 - fraction, fraction],
  }
}
