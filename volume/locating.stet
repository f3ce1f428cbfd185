// Finds the patch that lights a room at a position, and the position's cell in that patch.

part of volume

inline fn Volume.locate_anywhere(self, room: Room, position: Vec3<F32>) -> (read Patch, Cell)? {
  claim never panics
  claim @is_located(room, position, result)

  @locate(room, position, @shortcuts.suggest(room, @layout.quarters(position)))
}

// Returns the room's patch in a position's brick, and where the position is in it. If the patch
// that's suggested isn't the room's, the brick is searched.
inline fn Volume.locate(
  self,
  room: Room,
  position: Vec3<F32>,
  suggested: Int?,
) -> (read Patch, Cell)? {
  proved require if suggested is some(number) {
    is_in_brick(number, @brick_at(position), @starts)
      and every patch in @patches { patch.lattice.is_on_quarters }
  }

  claim never panics
  claim if result is some((patch, _)) { patch.room == room }
  claim @is_located(room, position, result)

  proof searches_its_brick(self, room, position)
  if suggested is some(number) and @patches[number].room == room {
    patch = @patches[number]
    quarters = @layout.quarters(position)
    return (patch, patch.lattice.cell_in(quarters, @layout.steps(position)))
  }

  brick = @tiling.brick_at(@layout.quarters(position))
  patch = try @patches[@starts[brick]..@starts[brick + 1]].first_where(patch => patch.room == room)
  (patch, patch.lattice.cell_at(@layout, position))
}

// Like light_in for each of the normals, but from this brick. A lookup on a face reads only one of
// the bricks that share it, and one that's a hair away may read another.
internal simd fn Volume.lights_in_brick(
  self,
  brick: Size,
  room: Room,
  position: Vec3<F32>,
  normals: [Vec3<F32>],
) -> List<Rgb>? {
  proved require brick < @bricks.size
  claim never panics
  claim terminates
  claim if any patch in @bricks[brick] { patch.room == room } { result is not none }
  claim if result is some(lights) { lights.size == normals.size }
  claim if result is some(lights) and brick == @brick_at(position) {
    every i, normal in normals {
      identical(some(lights[i]), @plain_light(room, position, normal))
    }
  }

  (patch, cell) = try @locate_in(brick, room, position)
  normals.map(normal => patch.light(cell, normal))
}

inline fn Volume.locate_in(
  self,
  brick: Size,
  room: Room,
  position: Vec3<F32>,
) -> (read Patch, Cell)? {
  proved require brick < @bricks.size
  claim never panics
  claim if any patch in @bricks[brick] { patch.room == room } { result is not none }
  claim if result is some((patch, cell)) { patch.lattice.has(cell) and cell.is_close() }
  claim if brick == @brick_at(position) { @is_located(room, position, result) }

  if brick == @tiling.brick_at(@layout.quarters(position)) {
    return @locate_anywhere(room, position)
  }

  patch = try @patches_in(brick).first_where(patch => patch.room == room)
  (patch, patch.lattice.cell(@layout.coordinates(position)))
}
