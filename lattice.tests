test "nodes are spread from one side of the box to the other" {
  region = Region { room: 0, low: [8, 0, 3], shape: [4, 5, 1] }
  expect node_coordinates(region, [3, 1, 1])
    == [[8.0, 2.0, 3.0, 0.0], [9.5, 2.0, 3.0, 0.0], [11.0, 2.0, 3.0, 0.0]]
}

test "at full detail, a probe gets its own node and no other" {
  region = Region { room: 0, low: [8, 0, 3], shape: [4, 9, 2] }
  lattice = Lattice.new(region, region.shape)
  for node, at in node_coordinates(region, region.shape) {
    corners = lattice.corners(at)
    expect corners.weights.sorted_by(weight => -weight) == [1.0, 0.0, 0.0, 0.0, 0.0, 0.0, 0.0, 0.0]
    expect corners.weights.find(1.0).map(corner => corners.nodes[corner]) == node
  }
}

test "blending the nodes' places gives the nearest point in the box" (
  sides: Shape,
  wanted: Shape,
  tenths: [i8; 3],
) {
  region = Region { room: 0, low: [1, 2, 3], shape: sides }
  shape: Shape = [min(wanted[0], sides[0]), min(wanted[1], sides[1]), min(wanted[2], sides[2])]
  at = [F32(tenths[0]) / 10.0, F32(tenths[1]) / 10.0, F32(tenths[2]) / 10.0, 0.0]
  places = node_coordinates(region, shape)
  corners = Lattice.new(region, shape).corners(at)
  for axis in 0..3 {
    var blended = F32(0)
    for k in 0..8 {
      blended += corners.weights[k] * places[corners.nodes[k]][axis]
    }

    (low, high) = (F32(region.low[axis]), F32(region.low[axis] + sides[axis] - 1))
    expected = if shape[axis] == 1 { (low + high) / 2.0 } else { at[axis].clamp(low, high) }
    expect (blended - expected).abs() < 1e-4
  }
}
