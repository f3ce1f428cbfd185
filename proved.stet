// The rules of NOTES.md that are about more than one call. Those about one lookup are claims in
// volume/, where `light_each` and `light_at` are proved to give what `light_in` does.

import vectors { Vec3 }
import ./auditing { meets_limit, meets_limit_at, meets_limit_in_brick }
import ./baked_light { audit, bake, decode, encode, smooth, test_directions }
import ./baking { has_the_same_patch, is_baked_from, shows_the_source }
import ./beside { a_probe_in_range_is_beside, beside_has_a_probe_in_range, is_beside_room }
import ./bricks { is_place_in, rows_are_in_order }
import ./grid { Grid, Room }
import ./harmonics { Harmonics, patterns_toward }
import ./lattice { Cell, Lattice, is_on_its_node }
import ./layout {
  Layout, Place, is_at_its_position, is_the_nearest, lit_counted_steps, lit_true_steps,
  steps_between, true_steps_bound_the_count,
}
import ./limit { Limit }
import ./patch { Node, Patch, a_node_lights_its_place }
import ./smoothing {
  RoomPasses, Screen, blends_exactly, ends_alike, listed_passes, share_a_closed_zone,
  stays_in_range,
}
import ./sources { is_nearer, is_source }
import ./volume {
  Volume, has_a_patch_beside, has_a_patch_within_lit_steps, is_for_its_region, is_in_its_brick,
  is_in_its_own_brick,
}

part proofs/rules

spec fn bakes(grid: Grid, limit: Limit, volume: Volume) -> Bool {
  bake(grid, limit) returns _ and bake(grid, limit) returns baked and identical(baked, volume)
}

// Light never leaks through a wall: however the other rooms are relit, every lookup for this one
// gives the same bits.
pub proof fn light_never_leaks(
  grid: Grid,
  relit: Grid,
  limit: Limit,
  before: Volume,
  after: Volume,
  room: Room,
) {
  require bakes(grid, limit, before), bakes(relit, limit, after)
  require identical(grid.layout, relit.layout), grid.rooms == relit.rooms
  require every probe, label in grid.rooms {
    if label == room { identical(grid.readings_of(probe), relit.readings_of(probe)) }
  }

  claim every position: Vec3<F32> {
    every normal: Vec3<F32> {
      identical(before.light_in(room, position, normal), after.light_in(room, position, normal))
    }
  } by {
    has_the_same_patch(grid, relit, limit, before, after, room, position)
  }

  claim every position: Vec3<F32> {
    every normal: Vec3<F32> {
      identical(
        before.stepped_light_in(room, position, normal),
        after.stepped_light_in(room, position, normal),
      )
    }
  } by {
    // A stepped lookup reads the patch that's a step out, if that's beside the room.
    moved = before.layout.step_out(position, normal)
    has_the_same_patch(grid, relit, limit, before, after, room, moved)

    // Otherwise it reads the one at the surface.
    has_the_same_patch(grid, relit, limit, before, after, room, position)
  }
}

// Where a brick was made coarser, every original probe in it is still within the limit.
pub proof fn thinning_keeps_the_limit(grid: Grid, limit: Limit, volume: Volume, probe: Size) {
  require bakes(grid, limit, volume), probe < grid.rooms.size, volume.is_coarse(probe)
  claim every facing in 0..26 {
    volume.light_in(grid.rooms[probe], grid.layout.position(probe), test_directions[facing])
        is some(light)
      and limit.holds(light, grid.readings_of(probe), facing)
  }

  lookup_meets_limit(volume, grid, limit, grid.rooms[probe], probe, probe)
}

// A volume that's saved always loads, with the same layout, labels and patches.
pub proof fn a_saved_volume_loads(volume: Volume, file: List<u8>) {
  require encode(volume) returns _, file == encode(volume)
  claim decode(file).is_same_as(volume)
}

// So it gives the same answers.
pub proof fn a_loaded_volume_answers_alike(
  volume: Volume,
  loaded: Volume,
  probe: Size,
  room: Room,
  position: Vec3<F32>,
  normal: Vec3<F32>,
) {
  require loaded.is_same_as(volume), probe < volume.layout.probe_count()
  claim loaded.room_of(probe) == volume.room_of(probe)
    and loaded.room_at(position) == volume.room_at(position)
  claim loaded.is_coarse(probe) == volume.is_coarse(probe)
  claim identical(loaded.light_in(room, position, normal), volume.light_in(room, position, normal))
  claim identical(
    loaded.stepped_light_in(room, position, normal),
    volume.stepped_light_in(room, position, normal),
  )
}

// A room has light within a step and a quarter of each of its probes, with some to spare.
pub proof fn there_is_light_beside_a_probe(
  volume: Volume,
  probe: Size,
  position: Vec3<F32>,
  normal: Vec3<F32>,
) {
  spec layout = volume.layout

  require probe < layout.probe_count()
  require (layout.is_ordinary()
      and layout.is_within_true_steps(position, lit_true_steps, layout.place(probe)))
    or layout.is_within_counted_steps(position, lit_counted_steps, layout.place(probe))

  claim volume.light_in(volume.room_of(probe), position, normal) is not none

  if layout.is_ordinary()
      and layout.is_within_true_steps(position, lit_true_steps, layout.place(probe)) {
    true_steps_bound_the_count(layout, position, layout.place(probe))
  }

  has_a_patch_within_lit_steps(volume, volume.room_of(probe), position, layout.place(probe))
}

// So it does for a stepped lookup, whichever way the surface faces.
pub proof fn there_is_stepped_light_beside_a_probe(
  volume: Volume,
  probe: Size,
  position: Vec3<F32>,
  normal: Vec3<F32>,
) {
  require probe < volume.layout.probe_count(), volume.layout.is_ordinary()
  require volume.layout.is_within_true_steps(position, lit_true_steps, volume.layout.place(probe))

  claim volume.stepped_light_in(volume.room_of(probe), position, normal) is not none

  (layout, room) = (volume.layout, volume.room_of(probe))
  true_steps_bound_the_count(layout, position, layout.place(probe))
  has_a_patch_within_lit_steps(volume, room, position, layout.place(probe))
  has_a_patch_beside(volume, room, layout.step_out(position, normal))
}

// A stepped lookup gives some light from a step out, or else just what the unstepped one gives.
pub proof fn stepping_loses_no_light(
  volume: Volume,
  room: Room,
  position: Vec3<F32>,
  normal: Vec3<F32>,
) {
  spec stepped = volume.stepped_light_in(room, position, normal)
  spec moved = volume.layout.step_out(position, normal)
  claim (stepped is not none and identical(stepped, volume.light_in(room, moved, normal)))
    or identical(stepped, volume.light_in(room, position, normal))

  has_a_patch_beside(volume, room, moved)
}

// It's the first if the step ends within 1.25 steps of one of the room's probes.
pub proof fn a_step_to_a_probe_is_taken(
  volume: Volume,
  probe: Size,
  position: Vec3<F32>,
  normal: Vec3<F32>,
) {
  spec (layout, moved) = (volume.layout, volume.layout.step_out(position, normal))

  require probe < layout.probe_count(), layout.is_ordinary()
  require layout.is_within_true_steps(layout.inside(moved), 1.25, layout.place(probe))

  spec room = volume.room_of(probe)
  claim identical(
    volume.stepped_light_in(room, position, normal),
    volume.light_in(room, moved, normal),
  )

  a_probe_in_range_is_beside(layout, volume.labels, room, moved, layout.place(probe))
}

// It's the second if the step ends over 1.26 steps from them all, so light is never fetched from
// far away.
pub proof fn a_step_away_from_the_room_is_not(
  volume: Volume,
  room: Room,
  position: Vec3<F32>,
  normal: Vec3<F32>,
) {
  spec (layout, moved) = (volume.layout, volume.layout.step_out(position, normal))

  require layout.is_ordinary()
  require every probe in 0..layout.probe_count() {
    volume.room_of(probe) != room
      or not layout.is_within_true_steps(layout.inside(moved), 1.26, layout.place(probe))
  }

  claim identical(
    volume.stepped_light_in(room, position, normal),
    volume.light_in(room, position, normal),
  )

  prove every place: Place {
    if volume.labels.say(layout, place, room) {
      not layout.is_within_true_steps(layout.inside(moved), 1.26, place)
    }
  } by {
    prove volume.room_of(layout.probe(place)) == room
  }

  prove not is_beside_room(layout, volume.labels, room, moved) by {
    if is_beside_room(layout, volume.labels, room, moved) {
      beside_has_a_probe_in_range(layout, volume.labels, room, moved)
    }
  }
}

// Whether `source` is within a step of `probe` along every axis, and no other such probe of its
// room is nearer in the layout's units, or as near with a lower number. This says it in a caller's
// terms, where `is_source` uses places and stored labels.
spec fn is_source_by_number(grid: Grid, probe: Int, source: Int) -> Bool {
  require 0 <= probe < grid.rooms.size, 0 <= source < grid.rooms.size

  (layout, place) = (grid.layout, grid.layout.place(probe))
  least = layout.distance_rank(place, layout.place(source))
  steps_between(place, layout.place(source)) <= 1 and every other, room in grid.rooms {
    rank = layout.distance_rank(place, layout.place(other))
    if room == grid.rooms[source] and steps_between(place, layout.place(other)) <= 1 {
      least < rank or (least == rank and source <= other)
    }
  }
}

// One step past a room's probes, a thinned patch is within the limit of the nearest of them.
pub proof fn thinning_keeps_the_light_past_a_room(
  grid: Grid,
  limit: Limit,
  volume: Volume,
  probe: Size,
  source: Size,
) {
  require bakes(grid, limit, volume), probe < grid.rooms.size, source < grid.rooms.size
  require is_source_by_number(grid, probe, source)

  spec (room, position) = (grid.rooms[source], grid.layout.position(probe))

  require volume.patch_at(room, position) is some(patch) and patch.lattice.is_coarse

  claim every facing in 0..26 {
    volume.light_in(room, position, test_directions[facing]) is some(light)
      and limit.holds(light, grid.readings_of(source), facing)
  }

  finds_the_source_by_number(volume, grid, limit, probe, source)
  lookup_meets_limit(volume, grid, limit, room, probe, source)
}

// A patch with full detail gives that probe's own harmonics there, rounded and blended with no
// other. That needs a position that floats put exactly on its step, as they do with a spacing of
// 0.25.
pub proof fn full_detail_keeps_the_light_past_a_room(
  grid: Grid,
  limit: Limit,
  volume: Volume,
  probe: Size,
  source: Size,
  normal: Vec3<F32>,
) {
  require bakes(grid, limit, volume), probe < grid.rooms.size, source < grid.rooms.size
  require is_source_by_number(grid, probe, source)

  spec (room, place, position) =
    (grid.rooms[source], grid.layout.place(probe), grid.layout.position(probe))

  require every axis in 0..3 { grid.layout.steps(position)[axis] == F32(place[axis]) }

  spec own = Harmonics.fit(grid.readings_of(source))
  claim volume.patch_at(room, position) is some(patch)
    and (patch.lattice.is_coarse
      or identical(
        volume.light_in(room, position, normal),
        some(Node.round(own, patch.unit).harmonics(patch.unit).light(patterns_toward(normal))),
      ))

  finds_the_source_by_number(volume, grid, limit, probe, source)
  shows_the_source(volume, grid, limit, room, place, grid.layout.place(source))
  is_for_its_region(volume, room, position)
  prove grid.layout.probe(grid.layout.place(source)) == source
  if volume.patch_at(room, position) is some(patch) and not patch.lattice.is_coarse {
    reads_just_its_node(patch, grid.layout, position, place, Node.round(own, patch.unit), normal)
  }
}

// After a clean audit, a lookup at a probe, or one step past a room, is within the limit of the
// nearest probe, however the volume was baked.
pub proof fn a_clean_audit_hides_no_miss(
  grid: Grid,
  baked_to: Limit,
  volume: Volume,
  limit: Limit,
  probe: Size,
  source: Size,
) {
  require bakes(grid, baked_to, volume), probe < grid.rooms.size, source < grid.rooms.size
  require is_source_by_number(grid, probe, source)
  require audit(grid, volume, limit) returns found and found.probes_over_limit == 0

  spec (layout, room) = (grid.layout, grid.rooms[source])
  claim every facing in 0..26 {
    volume.light_in(room, layout.position(probe), test_directions[facing]) is some(light)
      and limit.holds(light, grid.readings_of(source), facing)
  }

  (place, brick) = (layout.place(probe), volume.brick_at(layout.position(probe)))
  finds_the_source_by_number(volume, grid, baked_to, probe, source)
  is_in_its_brick(layout, layout.position(probe))
  is_in_its_own_brick(layout, place)

  // The source passed, so it did at this place, and so in this brick.
  prove meets_limit(grid, volume, limit, source)
  prove meets_limit_at(grid, volume, limit, source, place) and is_place_in(layout, brick, place)
  prove meets_limit_in_brick(grid, volume, limit, source, place, brick)
}

// At a probe's position, `room_at`, and so `light_at`, finds that probe's room.
pub proof fn a_probe_is_in_its_room(volume: Volume, probe: Size) {
  require probe < volume.layout.probe_count()
  claim volume.room_at(volume.layout.position(probe)) == volume.room_of(probe)

  is_at_its_position(volume.layout, volume.layout.place(probe))
  a_point_is_in_its_nearest_probes_room(volume, probe, volume.layout.position(probe))
}

// So it does anywhere that's plainly nearer to that probe than to the next. Otherwise `light_at`
// could give a dark room the daylight from across its wall.
pub proof fn a_point_is_in_its_nearest_probes_room(
  volume: Volume,
  probe: Size,
  position: Vec3<F32>,
) {
  require probe < volume.layout.probe_count()
  require volume.layout.is_within_counted_steps(position, 0.49, volume.layout.place(probe))
  claim volume.room_at(position) == volume.room_of(probe)

  is_the_nearest(volume.layout, position, volume.layout.place(probe))
}

// What a call of `smooth` was given besides its screens, and what it returned.
pub data Smoothing { grid: Grid, passes: Int, rooms: List<RoomPasses>, smoothed: Grid }

spec fn Smoothing.is_made_with(self, screens: [Screen]) -> Bool {
  smooth(@grid, @passes, @rooms, screens) returns _
    and smooth(@grid, @passes, @rooms, screens) returns made
    and identical(made, @smoothed)
}

spec fn Smoothing.passes_for(self, room: Room) -> Int { listed_passes(@rooms, room) else @passes }

// Smoothing invents no light: a probe ends up between the least and the most that its room had.
pub proof fn smoothing_invents_no_light(
  call: Smoothing,
  screens: [Screen],
  probe: Size,
  color: Size,
  facing: Size,
  least: F32,
  most: F32,
) {
  spec grid = call.grid

  require call.is_made_with(screens), probe < grid.rooms.size, color < 3, facing < 26
  require blends_exactly(least), blends_exactly(most)
  require every other, room in grid.rooms {
    if room == grid.rooms[probe] { least <= grid.readings_of(other)[color][facing] <= most }
  }

  claim least <= call.smoothed.readings_of(probe)[color][facing] <= most

  sweeps = 3 * call.passes_for(grid.rooms[probe])
  stays_in_range(grid, screens, sweeps, probe, color, facing, least, most)
}

// Smoothing moves light only between joined probes. If walls and screens close off a zone, the
// light and the passes outside it change nothing inside.
pub proof fn smoothing_follows_the_joins(
  one: Smoothing,
  other: Smoothing,
  screens: [Screen],
  in_zone: [Bool],
) {
  require one.is_made_with(screens), other.is_made_with(screens)
  require share_a_closed_zone(one.grid, other.grid, screens, in_zone)

  claim every probe, room in one.grid.rooms {
    if in_zone[probe] and one.passes_for(room) == other.passes_for(room) {
      identical(one.smoothed.readings_of(probe), other.smoothed.readings_of(probe))
    }
  } by {
    (first, second) = (one.smoothed.readings_of(probe), other.smoothed.readings_of(probe))
    ends_alike(
      one.grid,
      other.grid,
      screens,
      in_zone,
      3 * one.passes_for(room),
      probe,
      first,
      second,
    )
  }
}

// So however the other rooms are relit, and whatever passes they get, every lookup for this one
// gives the same bits.
pub proof fn smoothing_never_leaks(
  one: Smoothing,
  other: Smoothing,
  screens: [Screen],
  limit: Limit,
  before: Volume,
  after: Volume,
  room: Room,
) {
  require one.is_made_with(screens), other.is_made_with(screens)
  require bakes(one.smoothed, limit, before), bakes(other.smoothed, limit, after)
  require identical(one.grid.layout, other.grid.layout), one.grid.rooms == other.grid.rooms
  require one.passes_for(room) == other.passes_for(room)
  require every probe, label in one.grid.rooms {
    if label == room {
      identical(one.grid.readings_of(probe), other.grid.readings_of(probe))
    }
  }

  claim every position: Vec3<F32> {
    every normal: Vec3<F32> {
      identical(before.light_in(room, position, normal), after.light_in(room, position, normal))
        and identical(
          before.stepped_light_in(room, position, normal),
          after.stepped_light_in(room, position, normal),
        )
    }
  }

  smoothing_follows_the_joins(one, other, screens, one.grid.rooms.map(label => label == room))
  light_never_leaks(one.smoothed, other.smoothed, limit, before, after, room)
}
