// Measures what a bake lost, through the same lookups that a renderer makes.
//
// A probe is compared with the light at its own position, and at each grid point one step past its
// room that takes its light, in every brick that has those points.

import vectors { Vec3 }
import ./bricks { bricks_with, is_place_in }
import ./grid { Grid, Room }
import ./harmonics { Rgb, test_directions }
import ./lattice { Cell }
import ./layout { Place }
import ./limit { Limit }
import ./patch { Patch }
import ./sources { is_source, places_lit_by }
import ./volume { Volume, has_a_patch_in }

pub data Audit {
  // How many probes are in a part of a brick that was thinned.
  coarse_probes: Size = 0,

  // With the limit that the volume was baked to, these all miss it in a brick at full detail. Their
  // light is too sharp for nine harmonics, or so dim next to their patch's brightest that rounding
  // loses it.
  probes_over_limit: Size = 0,

  // The largest difference from an original probe, in any color and along any test direction.
  worst_error: F32 = 0.0,
}

pub type CannotAudit = bad_limit | other_grid

CannotAudit is Shown {
  fn text(self) -> Text {
    match self {
      :bad_limit => "the error limit has to be finite and not negative"
      :other_grid => "the grid doesn't have the volume's probes and room labels"
    }
  }
}

// Whether a brick's light for a probe's room, at this place, meets the limit against the probe's
// readings.
pub spec fn meets_limit_in_brick(
  grid: Grid,
  volume: Volume,
  limit: Limit,
  probe: Size,
  place: Place,
  brick: Size,
) -> Bool {
  opaque
  position = volume.layout.position_of(place)
  probe < grid.rooms.size
    and brick < volume.bricks.size
    and lights_in_brick(volume, brick, grid.rooms[probe], position, test_directions) is some(lights)
    and every facing in 0..26 { limit.holds(lights[facing], grid.readings_of(probe), facing) }
}

// Whether it does in every brick that has the place.
pub spec fn meets_limit_at(
  grid: Grid,
  volume: Volume,
  limit: Limit,
  probe: Size,
  place: Place,
) -> Bool {
  opaque
  every brick: Size {
    if is_place_in(volume.layout, brick, place) {
      meets_limit_in_brick(grid, volume, limit, probe, place, brick)
    }
  }
}

// Whether it does at every place that takes the probe's light.
pub spec fn meets_limit(grid: Grid, volume: Volume, limit: Limit, probe: Int) -> Bool {
  opaque
  layout = volume.layout
  0 <= probe < min(grid.rooms.size, layout.probe_count()) and every place: Place {
    if layout.has(place)
        and is_source(layout, volume.labels, grid.rooms[probe], place, layout.place(probe)) {
      meets_limit_at(grid, volume, limit, probe, place)
    }
  }
}

pub fn audit(grid: Grid, volume: Volume, limit: Limit) -> Audit fails CannotAudit {
  claim never panics
  claim succeeds
    == (limit.is_valid()
      and grid.layout == volume.layout
      and every probe in 0..volume.layout.probe_count() {
        grid.rooms.get(probe) == volume.room_of(probe)
      })

  // A volume passes just when every one of its probes meets the limit.
  claim if succeeds {
    (result.probes_over_limit == 0)
      == every probe in 0..volume.layout.probe_count() { meets_limit(grid, volume, limit, probe) }
  }

  if not limit.is_valid() { fail :bad_limit }
  if grid.layout != volume.layout or grid.rooms.size < volume.layout.probe_count() {
    fail :other_grid
  }

  var found = Audit {}
  for probe, room in grid.rooms {
    invariant (found.probes_over_limit == 0)
      == every done in 0..probe { meets_limit(grid, volume, limit, done) }

    if volume.room_of(probe) != room { fail :other_grid }
    (error, is_over) = compare(grid, volume, limit, probe)
    found.worst_error = max(found.worst_error, error)
    found.coarse_probes += Int(volume.is_coarse(probe))
    found.probes_over_limit += Int(is_over)
  }

  found
}

// Returns a probe's worst error, and whether it's over the limit.
fn compare(grid: Grid, volume: Volume, limit: Limit, probe: Size) -> (F32, Bool) {
  proved require probe < grid.rooms.size, probe < volume.layout.probe_count()
  proved require grid.rooms[probe] == volume.room_of(probe)
  claim never panics
  claim result.1 != meets_limit(grid, volume, limit, probe)

  layout = volume.layout
  places = places_lit_by(layout, volume.labels, grid.rooms[probe], layout.place(probe))
  var worst = F32(0), is_over = false
  for i, place in places {
    invariant is_over
      != every done in 0..i { meets_limit_at(grid, volume, limit, probe, places[done]) }

    prove places.has(place)
    spec was_over = is_over
    bricks = bricks_with(layout, place)
    for k, brick in bricks {
      invariant is_over
        == (was_over or not every done in 0..k {
          meets_limit_in_brick(grid, volume, limit, probe, place, bricks[done])
        })

      prove bricks.has(brick)
      proof has_a_patch_in(volume, brick, grid.rooms[probe], layout.place(probe))
      (error, misses) = compare_at(grid, volume, limit, probe, place, brick)
      worst = max(worst, error)
      if misses { is_over = true }
    }
  }

  (worst, is_over)
}

// Does the same at one place, in one brick.
fn compare_at(
  grid: Grid,
  volume: Volume,
  limit: Limit,
  probe: Size,
  place: Place,
  brick: Size,
) -> (F32, Bool) {
  proved require probe < grid.rooms.size, brick < volume.bricks.size
  proved require any patch in volume.bricks[brick] { patch.room == grid.rooms[probe] }
  claim never panics
  claim result.1 != meets_limit_in_brick(grid, volume, limit, probe, place, brick)

  (room, original) = (grid.rooms[probe], grid.readings_of(probe))
  position = volume.layout.position_of(place)
  lights = lights_in_brick(volume, brick, room, position, test_directions) else never
  var worst = F32(0), is_over = false
  for facing, light in lights {
    invariant is_over != every done in 0..facing { limit.holds(lights[done], original, done) }

    for color, value in [light.r, light.g, light.b] {
      worst = max(worst, (value - original[color][facing]).abs())
      if not limit.allows_value(value, original[color][facing]) { is_over = true }
    }
  }

  (worst, is_over)
}

// Like light_in for each of the normals, but from this brick. A lookup on a face reads only one of
// the bricks that share it, and one that's a hair away may read another.
simd fn lights_in_brick(
  volume: Volume,
  brick: Size,
  room: Room,
  position: Vec3<F32>,
  normals: [Vec3<F32>],
) -> List<Rgb>? {
  proved require brick < volume.bricks.size
  claim never panics
  claim terminates
  claim if any patch in volume.bricks[brick] { patch.room == room } { result is not none }
  claim if result is some(lights) { lights.size == normals.size }
  claim if result is some(lights) and brick == volume.brick_at(position) {
    every i, normal in normals {
      identical(some(lights[i]), volume.plain_light(room, position, normal))
    }
  }

  (patch, cell) = try locate_in_brick(volume, brick, room, position)
  normals.map(normal => patch.light(cell, normal))
}

inline fn locate_in_brick(
  volume: Volume,
  brick: Size,
  room: Room,
  position: Vec3<F32>,
) -> (read Patch, Cell)? {
  proved require brick < volume.bricks.size
  claim never panics
  claim if any patch in volume.bricks[brick] { patch.room == room } { result is not none }
  claim if result is some((patch, cell)) { patch.lattice.has(cell) and cell.is_close() }
  claim if brick == volume.brick_at(position) { volume.is_located(room, position, result) }

  // In the brick that a lookup reads, an audit takes the lookup's own route, so that it's proved to
  // see the same bits. That route picks the brick from the position, so it can't reach the others.
  if brick == volume.tiling.brick_at(volume.layout.quarters(position)) {
    return volume.locate(room, position)
  }

  patch = try volume.patches_in(brick).first_where(patch => patch.room == room)
  (patch, patch.lattice.cell(volume.layout.coordinates(position)))
}
