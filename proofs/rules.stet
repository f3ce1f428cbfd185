// From places and patches to the probes and lookups that a caller knows.

part of proved

proof fn looks_up_within_limit(
  volume: Volume,
  grid: Grid,
  limit: Limit,
  room: Room,
  probe: Size,
  source: Size,
) {
  require is_baked_from(volume, grid, limit), probe < grid.rooms.size, source < grid.rooms.size
  require is_beside(
    grid.layout,
    volume.labels,
    room,
    grid.layout.place(probe),
    grid.layout.place(source),
  )

  spec position = grid.layout.position(probe)
  claim volume.patch_at(room, position) is some(patch)
    and (not patch.lattice.is_coarse or every facing in 0..26 {
      volume.plain_light(room, position, test_directions[facing]) is some(light)
        and limit.holds(light, grid.readings_of(source), facing)
    })

  layout = grid.layout
  shows_the_nearest(volume, grid, limit, room, layout.place(probe), layout.place(source))
  is_for_its_region(volume, room, position)
  prove layout.probe(layout.place(source)) == source
  if volume.patch_at(room, position) is some(patch) and patch.lattice.is_coarse {
    unfold matches(patch, layout, position, grid.readings_of(source), limit)
  }
}

proof fn nearest_is_beside(volume: Volume, grid: Grid, limit: Limit, probe: Size, source: Size) {
  require is_baked_from(volume, grid, limit),
    probe < grid.rooms.size,
    source < grid.rooms.size,
    is_nearest(grid, probe, source)

  spec (layout, room) = (grid.layout, grid.rooms[source])
  spec (at, own) = (layout.place(probe), layout.place(source))
  claim is_beside(layout, volume.labels, room, at, own)

  prove every other: Place {
    if volume.labels.say(layout, other, room) {
      is_ahead(
        own[0] - at[0],
        own[1] - at[1],
        own[2] - at[2],
        other[0] - at[0],
        other[1] - at[1],
        other[2] - at[2],
      )
    }
  } by {
    number = layout.probe(other)
    prove grid.rooms[number] == volume.labels.at(layout, other)
    rows_are_in_order(layout.counts[1], other[1], other[2], own[1], own[2])
    rows_are_in_order(layout.counts[0], other[0], layout.row(other), own[0], layout.row(own))
  }
}
