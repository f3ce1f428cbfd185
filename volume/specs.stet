// The terms in which a volume's claims are written. None of this runs.

part of volume

// Whether these are a patch for each of the brick's regions, in order.
internal spec fn are_patches_of(
  layout: Layout,
  labels: Labels,
  brick: Int,
  patches: [Patch],
) -> Bool {
  opaque
  if not (labels.fit(layout) and 0 <= brick < Tiling.of(layout).brick_count()) { return false }
  if not (regions_in(layout, labels, brick) returns _) { return false }
  regions = regions_in(layout, labels, brick)
  patches.size == regions.size and every i, patch in patches { patch.is_for(regions[i]) }
}

// Lookups depend on nothing else.
internal spec fn Volume.is_same_as(self, other: Volume) -> Bool {
  identical(@layout, other.layout) and @labels == other.labels and identical(@bricks, other.bricks)
}

internal spec fn Volume.brick_at(self, position: Vec3<F32>) -> Int {
  Tiling.of(@layout).brick_at(@layout.quarters(position))
}

// The one patch that lights a room at a position.
internal spec fn Volume.patch_at(self, room: Room, position: Vec3<F32>) -> Patch? {
  opaque
  patches = try @bricks.get(@brick_at(position))
  patches[try patches.find_where(patch => patch.room == room)]
}

// Whether `found` is that patch, and the position's cell in it.
internal spec fn Volume.is_located(
  self,
  room: Room,
  position: Vec3<F32>,
  found: (read Patch, Cell)?,
) -> Bool {
  (patch, cell) = found else return @patch_at(room, position) is none
  @patch_at(room, position) is some(own)
    and identical(own, patch)
    and identical(cell, patch.lattice.cell_at(@layout, position))
    and patch.lattice.has(cell)
    and cell.is_close()
}

// What every kind of lookup is proved to return.
internal spec fn Volume.plain_light(
  self,
  room: Room,
  position: Vec3<F32>,
  normal: Vec3<F32>,
) -> Rgb? {
  patch = try @patch_at(room, position)
  patch.plain_light(patch.lattice.cell_at(@layout, position), normal)
}

spec fn Volume.light_on(self, at: Surface) -> Rgb? {
  opaque
  @plain_light(at.room, at.position, at.normal)
}

// This rules out NaN too.
spec fn is_sound(found: Rgb?) -> Bool {
  light = found else return true
  is_level(light.r) and is_level(light.g) and is_level(light.b)
}

spec fn is_level(level: F32) -> Bool { level >= 0.0 and level.is_finite() }

// Where both kinds of stepped lookup are proved to look.
internal spec fn Volume.stepped(self, at: Surface) -> Surface {
  opaque
  if is_beside_room(@layout, @labels, at.room, @moved(at).position) { @moved(at) } else { at }
}

spec fn Volume.moved(self, at: Surface) -> Surface {
  Surface { ..at, position: @layout.step_out(at.position, at.normal) }
}

spec fn Volume.are_lit(self, surfaces: [Surface], lights: [Rgb?], count: Int) -> Bool {
  count <= surfaces.size
    and count <= lights.size
    and every i in 0..count { identical(lights[i], @light_on(surfaces[i])) }
}

spec fn Volume.are_lit_stepped(self, surfaces: [Surface], lights: [Rgb?], count: Int) -> Bool {
  count <= surfaces.size
    and count <= lights.size
    and every i in 0..count { identical(lights[i], @light_on(@stepped(surfaces[i]))) }
}
