// Why a lookup finds its room's patch in its position's brick, and when there is one.

part of volume

// Whether `patches` has those of the first `count` bricks, each from its start.
spec fn are_joined(bricks: [List<Patch>], count: Int, patches: [Patch], starts: [Size]) -> Bool {
  opaque
  0 <= count <= bricks.size
    and count < starts.size
    and starts[count] == patches.size
    and (every brick in 0..count {
      starts[brick + 1] == starts[brick] + bricks[brick].size
        and starts[brick + 1] <= patches.size
        and identical(patches[starts[brick]..starts[brick + 1]], bricks[brick])
    })
}

internal proof fn is_in_its_brick(layout: Layout, position: Vec3<F32>) {
  spec quarters = layout.quarters(position)
  spec brick = Tiling.of(layout).brick_at(quarters)
  claim 0 <= brick < Tiling.of(layout).brick_count()
  claim every axis in 0..3 {
    bounds_of(layout, brick).low[axis] == brick_steps * (quarters[axis] / brick_quarters)
  }

  [width, height, depth] = Tiling.of(layout).counts
  (x, y, z) = (
    Int(quarters[0] / brick_quarters),
    Int(quarters[1] / brick_quarters),
    Int(quarters[2] / brick_quarters),
  )
  prove x < width and y < height and z < depth
}

// A lookup at a probe's position lands within a quarter of it, in a brick that it's in.
internal proof fn is_in_its_own_brick(layout: Layout, place: Place) {
  require layout.has(place)

  spec quarters = layout.quarters(layout.position_of(place))
  claim every axis in 0..3 { -1 <= quarters[axis] - 4 * place[axis] <= 0 }
  claim bounds_of(layout, Tiling.of(layout).brick_at(quarters)).has(place)

  position = layout.position_of(place)
  is_at_its_position(layout, place)
  is_in_its_brick(layout, position)
  prove every axis in 0..3 { -1 <= quarters[axis] - 4 * place[axis] <= 0 } by {
    is_within_a_quarter(layout.steps(position)[axis], place[axis])
  }
}

proof fn is_within_a_quarter(steps: F32, step: Int) {
  require 0 <= step < 65_535, (F64(steps) - F64(step)).abs() <= exact_drift
  claim -1 <= whole_quarters(steps) - 4 * step <= 0
}

proof fn has_a_patch(layout: Layout, labels: Labels, brick: Int, patches: [Patch]) {
  require are_patches_of(layout, labels, brick, patches)
  claim patches.size > 0

  corner = bounds_of(layout, brick).low
  prove labels.say(layout, corner, labels.at(layout, corner))
}

// The patch at a position is that of the room's region in the position's brick.
internal proof fn is_for_its_region(volume: Volume, room: Room, position: Vec3<F32>) {
  spec brick = volume.brick_at(position)
  claim 0 <= brick < volume.bricks.size
  claim if volume.patch_at(room, position) is some(patch) {
    patch.room == room
      and patch.lattice.region.room == room
      and patch.lattice.region.is_right(
        volume.layout,
        volume.labels,
        bounds_of(volume.layout, brick),
      )
      and patch.lattice.covers(volume.layout, position)
      and any kept in volume.bricks[brick] { identical(kept, patch) }
  }

  (layout, labels) = (volume.layout, volume.labels)
  is_in_its_brick(layout, position)
  prove are_patches_of(layout, labels, brick, volume.bricks[brick])
  unfold are_patches_of(layout, labels, brick, volume.bricks[brick])
  unfold volume.patch_at(room, position)
  if volume.patch_at(room, position) is some(patch) {
    has_a_probe_and_fits(patch.lattice.region, layout, labels, bounds_of(layout, brick))
  }
}

// Which region lights a position depends only on the labels.
internal proof fn has_the_same_region(one: Volume, other: Volume, room: Room, position: Vec3<F32>) {
  require identical(one.layout, other.layout), one.labels == other.labels
  claim one.patch_at(room, position)?.lattice.region
    == other.patch_at(room, position)?.lattice.region

  brick = one.brick_at(position)
  is_in_its_brick(one.layout, position)
  (these, those) = (one.bricks[brick], other.bricks[brick])
  prove are_patches_of(one.layout, one.labels, brick, these)
    and are_patches_of(one.layout, one.labels, brick, those)
  prove these.size == those.size and every i in 0..these.size {
    these[i].room == those[i].room and these[i].lattice.region == those[i].lattice.region
  }

  unfold one.patch_at(room, position)
  unfold other.patch_at(room, position)
}

// A brick has just one patch for a room, so any that's found there is the right one.
proof fn searches_its_brick(volume: Volume, room: Room, position: Vec3<F32>) {
  spec brick = volume.brick_at(position)
  spec found = volume.patch_at(room, position)
  claim 0 <= brick < volume.starts.size - 1
    and volume.starts[brick] <= volume.starts[brick + 1] <= volume.patches.size
  claim every n in volume.starts[brick]..volume.starts[brick + 1] {
    if volume.patches[n].room == room {
      found is some(patch) and identical(patch, volume.patches[n])
    }
  }

  claim if found is some(patch) {
    patch.lattice.covers(volume.layout, position)
      and any n in volume.starts[brick]..volume.starts[brick + 1] { volume.patches[n].room == room }
  }

  is_for_its_region(volume, room, position)
  (start, patches) = (volume.starts[brick], volume.bricks[brick])
  prove volume.starts[brick + 1] == start + patches.size
    and start + patches.size <= volume.patches.size
    and identical(volume.patches[start..start + patches.size], patches)

  prove every j in 0..patches.size {
    every i in 0..j { patches[i].room != patches[j].room }
  } by {
    prove are_patches_of(volume.layout, volume.labels, brick, patches)
    unfold are_patches_of(volume.layout, volume.labels, brick, patches)
  }
}

// A room has a patch in every brick that's less than two steps from one of its probes.
internal proof fn has_a_patch_within_eight_quarters(
  volume: Volume,
  room: Room,
  position: Vec3<F32>,
  place: Place,
) {
  require volume.labels.say(volume.layout, place, room)
  require every axis in 0..3 {
    -8 <= volume.layout.quarters(position)[axis] - 4 * place[axis] < 8
  }

  claim volume.patch_at(room, position) is not none

  is_in_its_brick(volume.layout, position)
  has_a_patch_in(volume, volume.brick_at(position), room, place)
}

internal proof fn has_a_patch_in(volume: Volume, brick: Size, room: Room, place: Place) {
  require brick < volume.bricks.size, volume.labels.say(volume.layout, place, room)
  require bounds_of(volume.layout, brick).reaches(place)
  claim any patch in volume.bricks[brick] { patch.room == room }

  (layout, labels) = (volume.layout, volume.labels)
  prove are_patches_of(layout, labels, brick, volume.bricks[brick])
}

internal proof fn has_a_patch_within_lit_steps(
  volume: Volume,
  room: Room,
  position: Vec3<F32>,
  place: Place,
) {
  require volume.labels.say(volume.layout, place, room),
    volume.layout.is_within_counted_steps(position, lit_counted_steps, place)
  claim volume.patch_at(room, position) is not none

  prove every axis in 0..3 {
    -8 <= whole_quarters(volume.layout.steps(position)[axis]) - 4 * place[axis] < 8
  } by {
    is_within_eight_quarters(volume.layout.steps(position)[axis], place[axis])
  }

  has_a_patch_within_eight_quarters(volume, room, position, place)
}

proof fn is_within_eight_quarters(steps: F32, step: Int) {
  require 0 <= step < 65_535, (F64(steps) - F64(step)).abs() <= lit_counted_steps
  claim -8 <= whole_quarters(steps) - 4 * step < 8
}

proof fn lights_soundly(volume: Volume, at: Surface) {
  claim is_sound(volume.light_on(at))

  is_for_its_region(volume, at.room, at.position)
  if volume.patch_at(at.room, at.position) is some(patch) {
    light_is_finite(patch, patch.lattice.cell_at(volume.layout, at.position), at.normal)
  }
}

// A surface in a run has the first one's patch, and its lane gives its own light.
proof fn shares_the_patch(
  volume: Volume,
  first: Surface,
  at: Surface,
  patch: Patch,
  run: Run,
  lane: Int,
  facing: Facing,
) {
  spec cell = patch.lattice.cell_at(volume.layout, first.position)

  require volume.patch_at(first.room, first.position) is some(own) and identical(own, patch)
  require patch.lattice.is_on_quarters, identical(Facing.of(first.normal), some(facing))
  require at.room == first.room, at.normal == first.normal, 0 <= lane < lanes
  require every axis in 0..3 {
    is_in_lane(
      volume.layout,
      patch,
      cell,
      axis,
      part_of(first.position, axis),
      part_of(at.position, axis),
      run.along[axis][lane],
    )
  }

  claim identical(volume.light_on(at), some(facing_light(facing, patch, run.cell(cell, lane))))

  is_in_the_cell(volume.layout, patch, cell, first.position, at.position, run, lane)
  prove identical(
    volume.patch_at(at.room, at.position),
    volume.patch_at(first.room, first.position),
  )
  is_for_its_region(volume, at.room, at.position)
  is_lit_plainly(patch, run.cell(cell, lane), first.normal, at.normal, facing)
}

internal proof fn has_a_patch_beside(volume: Volume, room: Room, position: Vec3<F32>) {
  spec (layout, labels) = (volume.layout, volume.labels)
  claim if is_beside_room(layout, labels, room, position) {
    volume.patch_at(room, position) is not none
  } by {
    beside_has_a_probe_in_range(layout, labels, room, position)
    prove every place: Place {
      if labels.say(layout, place, room) and is_in_range(layout, position, place) {
        volume.patch_at(room, position) is not none
      }
    } by {
      has_a_patch_within_eight_quarters(volume, room, position, place)
    }
  }
}
