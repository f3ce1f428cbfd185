import ./regions { offset_in, volume_of }

// Returns where each of a lattice's nodes should be.
fn node_coordinates(region: Region, shape: Shape) -> List<Coordinates> {
  List.filled_by(volume_of(shape), node => {
    var at: Coordinates = [0.0; 4]
    for axis, nth in offset_in(shape, node) {
      steps = F32(region.shape[axis] - 1)
      offset = if shape[axis] == 1 { steps / 2.0 } else { steps * F32(nth) / F32(shape[axis] - 1) }
      at[axis] = F32(region.low[axis]) + offset
    }

    at
  })
}

// The eight nodes around a point, and their trilinear weights. A node may be listed more than once.
data Corners { nodes: [Int; 8], weights: [F32; 8] }

fn Lattice.corners(self, at: Coordinates) -> Corners {
  cell = @cell(at)
  var corners = Corners { nodes: [@first_node(cell); 8], weights: [1.0; 8] }
  for corner in 0..8 {
    for axis in 0..3 {
      side = (corner >> axis) & 1
      corners.nodes[corner] += side * @stride(axis)
      corners.weights[corner] *= cell.weight(axis, side)
    }
  }

  corners
}

test "at full detail, a probe gets its own node and no other" {
  region = Region { room: 0, low: [8, 0, 3], shape: [4, 9, 2] }
  lattice = Lattice.new(region, region.shape)
  for node, at in node_coordinates(region, region.shape) {
    corners = lattice.corners(at)
    expect corners.weights.sorted_by(weight => -weight) == [1.0, 0.0, 0.0, 0.0, 0.0, 0.0, 0.0, 0.0]
    expect corners.weights.find(1.0).map(corner => corners.nodes[corner]) == node
  }
}

test "blending the nodes' places gives the nearest point in the box" (
  sides: Shape,
  wanted: Shape,
  tenths: [i8; 3],
) {
  region = Region { room: 0, low: [1, 2, 3], shape: sides }
  shape: Shape = [min(wanted[0], sides[0]), min(wanted[1], sides[1]), min(wanted[2], sides[2])]
  at = [F32(tenths[0]) / 10.0, F32(tenths[1]) / 10.0, F32(tenths[2]) / 10.0, 0.0]
  places = node_coordinates(region, shape)
  corners = Lattice.new(region, shape).corners(at)
  for axis in 0..3 {
    var blended = F32(0)
    for k in 0..8 {
      blended += corners.weights[k] * places[corners.nodes[k]][axis]
    }

    (low, high) = (F32(region.low[axis]), F32(region.low[axis] + sides[axis] - 1))
    expected = if shape[axis] == 1 { (low + high) / 2.0 } else { at[axis].clamp(low, high) }
    expect (blended - expected).abs() < 1e-4
  }
}

// Returns the nodes that have any weight.
fn weights_along_x(cell: Cell) -> List<(Int, F32)> {
  gap = Int(cell.gaps[0])
  [(gap, cell.low_weight(0)), (gap + 1, cell.high_weight(0))].filter(((_, weight)) => weight != 0.0)
}

test "a point's quarter gives the same weights as its coordinates, even a hair from a node" {
  (brick, start) = (each(0, 1, 8000), each(0..8))
  for side in 1..=9 - start {
    region = Region { room: 0, low: [8 * brick + start, 0, 0], shape: [side, 1, 1] }
    for nodes in 1..=side {
      lattice = Lattice.new(region, [nodes, 1, 1])
      expect lattice.is_on_quarters or (nodes is 4 | 6 | 7 | 8 and nodes < side)
      if not lattice.is_on_quarters { continue }
      for quarter in 32 * brick..32 * brick + 32 {
        (low, high) = (F32(quarter) / 4.0, F32(quarter + 1) / 4.0)
        for x in [low, low.nextafter(high), high.nextafter(low), high] {
          at = [x, 0.0, 0.0, 0.0]
          found = lattice.cell_in([u32(quarter), 0, 0, 0], at)
          if x < high or quarter % 4 == 3 {
            expect weights_along_x(found) == weights_along_x(lattice.cell(at))
          }
        }
      }

      // The grid may end where the region does, and a position past it isn't moved to its edge.
      last = F32(region.low[0] + side - 1)
      expect lattice.along([last, 0.0, 0.0, 0.0]) == lattice.along([1e9, 0.0, 0.0, 0.0])
    }
  }
}
