// From places and patches to the probes and lookups that a caller knows.

part of proved

proof fn lookup_meets_limit(
  volume: Volume,
  grid: Grid,
  limit: Limit,
  room: Room,
  probe: Size,
  source: Size,
) {
  require is_baked_from(volume, grid, limit), probe < grid.rooms.size, source < grid.rooms.size
  require is_source(
    grid.layout,
    volume.labels,
    room,
    grid.layout.place(probe),
    grid.layout.place(source),
  )

  spec position = grid.layout.position(probe)
  claim volume.patch_at(room, position) is some(patch)
    and (not patch.lattice.is_coarse or every facing in 0..26 {
      volume.plain_light(room, position, test_directions[facing]) is some(light)
        and limit.holds(light, grid.readings_of(source), facing)
    })

  layout = grid.layout
  shows_the_source(volume, grid, limit, room, layout.place(probe), layout.place(source))
  is_for_its_region(volume, room, position)
  prove layout.probe(layout.place(source)) == source
}

proof fn finds_the_source_by_number(
  volume: Volume,
  grid: Grid,
  limit: Limit,
  probe: Size,
  source: Size,
) {
  require is_baked_from(volume, grid, limit),
    probe < grid.rooms.size,
    source < grid.rooms.size,
    is_source_by_number(grid, probe, source)

  spec (layout, room) = (grid.layout, grid.rooms[source])
  spec (at, own) = (layout.place(probe), layout.place(source))
  claim is_source(layout, volume.labels, room, at, own)

  prove every other: Place {
    if volume.labels.say(layout, other, room) and steps_between(other, at) <= 1 {
      not is_nearer(layout, at, other, own)
    }
  } by {
    rows_are_in_order(layout.counts[0], other[0], layout.row(other), own[0], layout.row(own))
  }
}

proof fn reads_just_its_node(
  patch: Patch,
  layout: Layout,
  position: Vec3<F32>,
  place: Place,
  node: Node,
  normal: Vec3<F32>,
) {
  spec lattice = patch.lattice

  require lattice.shape == lattice.region.shape,
    lattice.is_on_quarters,
    lattice.covers(layout, position)
  require every axis in 0..3 { layout.steps(position)[axis] == F32(place[axis]) }
  require patch.nodes.get(lattice.region.number(place)) == node

  spec cell = lattice.cell_at(layout, position)
  claim identical(
    patch.plain_light(cell, normal),
    node.harmonics(patch.unit).light(patterns_toward(normal)),
  )

  (low, shape) = (lattice.region.low, lattice.shape)
  x = min(max(place[0] - low[0], 0), shape[0] - 1)
  y = min(max(place[1] - low[1], 0), shape[1] - 1)
  z = min(max(place[2] - low[2], 0), shape[2] - 1)
  (i, j, k) = (x - cell.gaps[0], y - cell.gaps[1], z - cell.gaps[2])
  is_on_its_node(lattice, layout, position, 0, place[0])
  is_on_its_node(lattice, layout, position, 1, place[1])
  is_on_its_node(lattice, layout, position, 2, place[2])
  prove lattice.region.number(place) == x + shape[0] * (y + shape[1] * z)
  numbers_its_node(lattice, cell, i, j, k, x, y, z)
  a_node_lights_its_place(patch, cell, i, j, k, node, normal)
}

proof fn numbers_its_node(
  lattice: Lattice,
  cell: Cell,
  i: Int,
  j: Int,
  k: Int,
  x: Int,
  y: Int,
  z: Int,
) {
  spec (shape, strides) = (lattice.shape, lattice.strides)

  require 0 <= i <= 1, 0 <= j <= 1, 0 <= k <= 1, x < shape[0], y < shape[1], z < shape[2]
  require x == cell.gaps[0] + i, y == cell.gaps[1] + j, z == cell.gaps[2] + k

  claim lattice.first_node(cell) + i * strides[0] + j * strides[1] + k * strides[2]
    == x + shape[0] * (y + shape[1] * z)
}
