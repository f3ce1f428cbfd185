// What a baked patch has to do with the grid that it came from.

part of baking

// Whether the patch's light at a position is within the limit of a probe's readings.
pub spec fn matches(
  patch: Patch,
  layout: Layout,
  position: Vec3<F32>,
  original: Readings,
  limit: Limit,
) -> Bool {
  opaque
  cell = patch.lattice.cell_at(layout, position)
  not cell.is_close() or every facing in 0..test_count {
    limit.holds(patch.plain_light(cell, test_directions[facing]), original, facing)
  }
}

// Whether the patch's nth node is a probe's own harmonics, rounded.
pub spec fn is_kept_at(patch: Patch, n: Int, original: Readings) -> Bool {
  patch.nodes.get(n) == Node.round(Harmonics.fit(original), patch.unit)
}

// Whether the patch has a probe's light at this place.
pub spec fn shows(
  patch: Patch,
  layout: Layout,
  place: Place,
  original: Readings,
  limit: Limit,
) -> Bool {
  if patch.lattice.is_coarse {
    matches(patch, layout, layout.position_of(place), original, limit)
  } else {
    patch.lattice.shape == patch.lattice.region.shape
      and patch.lattice.is_on_quarters
      and is_kept_at(patch, patch.lattice.region.number(place), original)
  }
}

spec fn is_looked_up_in(brick: Bounds, layout: Layout, place: Place) -> Bool {
  quarters = layout.quarters(layout.position_of(place))
  brick.has(place) and brick.nearest_quarters(quarters) == quarters
}

spec fn passes(
  patch: Patch,
  layout: Layout,
  check: Check,
  original: Readings,
  limit: Limit,
) -> Bool {
  check.quarters != layout.quarters(check.position)
    or matches(patch, layout, check.position, original, limit)
}

proof fn passes_as_a_lookup(
  patch: Patch,
  layout: Layout,
  check: Check,
  original: Readings,
  limit: Limit,
) {
  spec cell = check.cell(patch.lattice, layout)

  require patch.lattice.is_on_quarters, limit.allows(patch.harmonics(cell), original)

  claim passes(patch, layout, check, original, limit)

  if cell.is_close() {
    prove every facing in 0..test_count {
      limit.holds(patch.plain_light(cell, test_directions[facing]), original, facing)
    } by {
      lights_plainly(patch, cell, patch.harmonics(cell), test_directions[facing])
    }
  }
}

// Whether a place has its check, or is too far from its source to need one.
spec fn is_checked(
  checks: [Check],
  layout: Layout,
  brick: Bounds,
  region: Region,
  sources: [Place],
  place: Place,
) -> Bool {
  opaque

  require sources.size == volume_of(region.shape)

  steps_between(sources[region.number(place)], place) > 1
    or any check in checks { identical(check, Check.at(layout, brick, region, place)) }
}

spec fn can_bake(grid: Grid, labels: Labels, brick: Bounds, region: Region) -> Bool {
  grid.rooms.size == grid.layout.probe_count()
    and labels.fit(grid.layout)
    and region.is_right(grid.layout, labels, brick)
}

spec fn is_baked(patch: Patch, grid: Grid, labels: Labels, brick: Bounds, limit: Limit) -> Bool {
  opaque
  region = patch.lattice.region
  can_bake(grid, labels, brick, region)
    and bake_region(grid, labels, brick, region, limit) returns _
    and identical(patch, bake_region(grid, labels, brick, region, limit))
}

pub spec fn is_baked_from(volume: Volume, grid: Grid, limit: Limit) -> Bool {
  grid.rooms.size == grid.layout.probe_count()
    and identical(volume.layout, grid.layout)
    and labels_of(grid) returns _
    and volume.labels == labels_of(grid)
    and every brick, patches in volume.bricks {
      every patch in patches {
        is_baked(patch, grid, volume.labels, bounds_of(grid.layout, brick), limit)
      }
    }
}

// At a place that has a source in a room, the room's patch shows that source's light.
pub proof fn shows_the_source(
  volume: Volume,
  grid: Grid,
  limit: Limit,
  room: Room,
  place: Place,
  source: Place,
) {
  require is_baked_from(volume, grid, limit), grid.layout.has(place)
  require is_source(grid.layout, volume.labels, room, place, source)
  claim volume.patch_at(room, grid.layout.position_of(place)) is some(patch)
    and shows(patch, grid.layout, place, grid.readings_of(grid.layout.probe(source)), limit)

  position = grid.layout.position_of(place)
  brick = bounds_of(grid.layout, volume.brick_at(position))
  is_in_its_own_brick(grid.layout, place)
  is_in_its_brick(grid.layout, position)
  prove is_looked_up_in(brick, grid.layout, place)
  has_a_patch_within_eight_quarters(volume, room, position, source)
  is_for_its_region(volume, room, position)
  if volume.patch_at(room, position) is some(patch) {
    prove is_baked(patch, grid, volume.labels, brick, limit)
  }
}

// Whether two grids are the same, apart from the light in other rooms than this one.
pub spec fn agree_in(room: Room, grid: Grid, relit: Grid) -> Bool {
  identical(grid.layout, relit.layout)
    and grid.rooms == relit.rooms
    and every probe, label in grid.rooms {
      if label == room { identical(grid.readings_of(probe), relit.readings_of(probe)) }
    }
}

proof fn bakes_alike(
  grid: Grid,
  relit: Grid,
  labels: Labels,
  brick: Bounds,
  region: Region,
  limit: Limit,
) {
  require agree_in(region.room, grid, relit), can_bake(grid, labels, brick, region)
  require bake_region(grid, labels, brick, region, limit) returns _
  require bake_region(relit, labels, brick, region, limit) returns _
  require every probe, room in grid.rooms {
    labels.say(grid.layout, grid.layout.place(probe), room)
  }

  claim identical(
    bake_region(grid, labels, brick, region, limit),
    bake_region(relit, labels, brick, region, limit),
  )

  has_a_probe_and_fits(region, grid.layout, labels, brick)
  sources = sources_in(region, grid.layout, labels)
  prove every source in sources {
    grid.rooms[grid.layout.probe(source)] == labels.at(grid.layout, source)
  }

  prove identical(readings_at(grid, sources), readings_at(relit, sources))
  unfold bake_region
}

pub proof fn has_the_same_patch(
  grid: Grid,
  relit: Grid,
  limit: Limit,
  before: Volume,
  after: Volume,
  room: Room,
  position: Vec3<F32>,
) {
  require agree_in(room, grid, relit),
    is_baked_from(before, grid, limit),
    is_baked_from(after, relit, limit)
  claim identical(before.patch_at(room, position), after.patch_at(room, position))

  has_the_same_region(before, after, room, position)
  is_for_its_region(after, room, position)
  brick = bounds_of(grid.layout, before.brick_at(position))
  if before.patch_at(room, position) is some(one)
      and after.patch_at(room, position) is some(other) {
    prove is_baked(one, grid, before.labels, brick, limit)
      and is_baked(other, relit, before.labels, brick, limit)
    unfold is_baked(one, grid, before.labels, brick, limit)
    unfold is_baked(other, relit, before.labels, brick, limit)
    bakes_alike(grid, relit, before.labels, brick, one.lattice.region, limit)
  }
}
