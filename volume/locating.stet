// Finds the patch that lights a room at a position, and the position's cell in that patch.

part of volume

// Returns none if the room has no patch in the position's brick.
internal inline fn Volume.locate(self, room: Room, position: Vec3<F32>) -> (read Patch, Cell)? {
  claim never panics
  claim @is_located(room, position, result)

  @accept_or_search(room, position, @shortcuts.suggest(room, @layout.quarters(position)))
}

// Gives what `locate` does. It's quicker for points that follow each other along a surface, and
// slower for scattered ones.
inline fn Volume.locate_along(self, room: Room, position: Vec3<F32>) -> (read Patch, Cell)? {
  claim never panics
  claim @is_located(room, position, result)

  proof suggests_its_brick(@shortcuts, @layout, @patches, @starts, room, position)
  @accept_or_search(room, position, @shortcuts.suggest_along(room, @layout.steps(position)))
}

// Takes the patch that a shortcut suggested if it's the room's, and otherwise searches the brick.
inline fn Volume.accept_or_search(
  self,
  room: Room,
  position: Vec3<F32>,
  suggested: Int?,
) -> (read Patch, Cell)? {
  proved require if suggested is some(number) {
    is_in_brick(number, @brick_at(position), @starts)
      and every patch in @patches { patch.lattice.is_on_quarters }
  }

  claim never panics
  claim if result is some((patch, _)) { patch.room == room }
  claim @is_located(room, position, result)

  proof searches_its_brick(self, room, position)
  if suggested is some(number) and @patches[number].room == room {
    patch = @patches[number]
    quarters = @layout.quarters(position)
    return (patch, patch.lattice.cell_in(quarters, @layout.steps(position)))
  }

  brick = @tiling.brick_at(@layout.quarters(position))
  patch = try @patches[@starts[brick]..@starts[brick + 1]].first_where(patch => patch.room == room)
  (patch, patch.lattice.cell_at(@layout, position))
}
