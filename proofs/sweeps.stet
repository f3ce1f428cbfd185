// Smoothing's rule, for one probe and one of its readings at a time.

part of smoothing

// Whether two of the first `count` are for the same room.
spec fn has_a_repeat(rooms: [RoomPasses], count: Int) -> Bool {
  require count <= rooms.size

  any later in 0..count {
    any earlier in 0..later { rooms[earlier].room == rooms[later].room }
  }
}

spec fn is_the_first_repeat(rooms: [RoomPasses], room: Room) -> Bool {
  any at, own in rooms {
    own.room == room and has_a_repeat(rooms, at + 1) and not has_a_repeat(rooms, at)
  }
}

pub spec fn listed_passes(rooms: [RoomPasses], room: Room) -> Int? {
  if rooms.find_where(own => own.room == room) is some(at) { rooms[at].passes } else { none }
}

spec fn is_between(low: Vec3<F32>, point: Vec3<F32>, high: Vec3<F32>) -> Bool {
  low.x <= point.x <= high.x and low.y <= point.y <= high.y and low.z <= point.z <= high.z
}

proof fn meet_at_the_larger_start(screen: Screen, from: Vec3<F32>, to: Vec3<F32>) {
  spec (low, high) = (screen.low, screen.high)
  spec point = Vec3 { x: larger(from.x, low.x), y: larger(from.y, low.y), z: larger(from.z, low.z) }
  claim if is_at_most(low, high)
      and is_at_most(from, to)
      and is_at_most(low, to)
      and is_at_most(from, high) {
    is_between(from, point, to) and is_between(low, point, high)
  }
}

spec fn is_full(grid: Grid) -> Bool { grid.rooms.size == grid.layout.probe_count() }

pub spec fn has_the_same_probes(one: Grid, other: Grid) -> Bool {
  is_full(one) and identical(one.layout, other.layout) and one.rooms == other.rooms
}

spec fn is_joined_to_next(grid: Grid, screens: [Screen], probe: Int, axis: Int) -> Bool {
  opaque

  require is_full(grid), 0 <= axis < 3

  claim if result {
    next = probe + grid.layout.stride(axis)
    0 <= probe and next < grid.rooms.size and grid.rooms[probe] == grid.rooms[next]
  }

  layout = grid.layout
  0 <= probe < grid.rooms.size
    and layout.after(probe, axis) is some(next)
    and grid.rooms[probe] == grid.rooms[next]
    and every screen in screens {
      not screen.touches(layout.position(probe), layout.position(next))
    }
}

spec fn is_blended(grid: Grid, screens: [Screen], probe: Int, axis: Int) -> Bool {
  require is_full(grid), 0 <= axis < 3

  is_joined_to_next(grid, screens, probe - grid.layout.stride(axis), axis)
    and is_joined_to_next(grid, screens, probe, axis)
}

// One of a probe's readings, once its room has had this many sweeps.
pub spec fn swept(
  grid: Grid,
  screens: [Screen],
  sweeps: Int,
  probe: Int,
  color: Int,
  facing: Int,
) -> F32 {
  require is_full(grid), 0 <= probe < grid.rooms.size, 0 <= color < 3, 0 <= facing < test_count
  decreases sweeps

  if sweeps <= 0 { return grid.readings_of(probe)[color][facing] }
  axis = (sweeps - 1) % 3
  (before, after) = (probe - grid.layout.stride(axis), probe + grid.layout.stride(axis))
  own = swept(grid, screens, sweeps - 1, probe, color, facing)
  if is_blended(grid, screens, probe, axis) {
    weighted_mean(
      swept(grid, screens, sweeps - 1, before, color, facing),
      own,
      swept(grid, screens, sweeps - 1, after, color, facing),
    )
  } else {
    own
  }
}

pub spec fn is_after(
  light: Readings,
  grid: Grid,
  screens: [Screen],
  sweeps: Int,
  probe: Int,
) -> Bool {
  opaque

  require is_full(grid), 0 <= probe < grid.rooms.size

  every color in 0..3 {
    every facing in 0..test_count {
      identical(light[color][facing], swept(grid, screens, sweeps, probe, color, facing))
    }
  }
}

// Whether each probe has had three sweeps for each of its room's passes.
pub spec fn is_smoothed_from(
  smoothed: Grid,
  grid: Grid,
  passes: Int,
  rooms: [RoomPasses],
  screens: [Screen],
) -> Bool {
  has_the_same_probes(grid, smoothed) and every probe, room in grid.rooms {
    is_after(
      smoothed.readings_of(probe),
      grid,
      screens,
      3 * (listed_passes(rooms, room) else passes),
      probe,
    )
  }
}

spec fn are_by_room(passes: [Int], grid: Grid) -> Bool {
  passes.size == grid.rooms.size and every probe, own in passes {
    0 <= own <= max_passes and every other, room in grid.rooms {
      if room == grid.rooms[probe] { passes[other] == own }
    }
  }
}

// Whether each probe has had this many sweeps, or else all of its passes.
spec fn has_had(now: Grid, grid: Grid, screens: [Screen], passes: [Int], sweeps: Int) -> Bool {
  require passes.size == grid.rooms.size

  has_the_same_probes(grid, now) and every probe, own in passes {
    is_after(now.readings_of(probe), grid, screens, min(sweeps, 3 * own), probe)
  }
}

spec fn is_blend_of(light: Readings, before: Readings, own: Readings, after: Readings) -> Bool {
  opaque

  every color in 0..3 {
    every k in 0..test_count {
      identical(light[color][k], weighted_mean(before[color][k], own[color][k], after[color][k]))
    }
  }
}

spec fn is_swept_from(next: Grid, now: Grid, joins: [Joins], passes: [Int], nth: Size) -> Bool {
  require joins.size == now.rooms.size, passes.size == now.rooms.size

  (axis, stride) = (nth % 3, now.layout.stride(nth % 3))
  has_the_same_probes(now, next) and every probe, own in passes {
    if nth < 3 * own and probe >= stride and joins[probe - stride][axis] and joins[probe][axis] {
      probe + stride < passes.size
        and is_blend_of(
          next.readings_of(probe),
          now.readings_of(probe - stride),
          now.readings_of(probe),
          now.readings_of(probe + stride),
        )
    } else {
      identical(next.readings_of(probe), now.readings_of(probe))
    }
  }
}

proof fn has_one_more(
  now: Grid,
  next: Grid,
  grid: Grid,
  screens: [Screen],
  joins: [Joins],
  passes: [Int],
  nth: Size,
) {
  require are_by_room(passes, grid),
    has_had(now, grid, screens, passes, nth),
    joins.size == passes.size
  require every probe, own in joins {
    every axis in 0..3 { own[axis] == is_joined_to_next(grid, screens, probe, axis) }
  }

  require is_swept_from(next, now, joins, passes, nth)
  claim has_had(next, grid, screens, passes, nth + 1)

  (axis, stride) = (nth % 3, grid.layout.stride(nth % 3))
  prove every probe, own in passes {
    is_after(next.readings_of(probe), grid, screens, min(nth + 1, 3 * own), probe)
  } by {
    if nth < 3 * own {
      if is_blended(grid, screens, probe, axis) {
        prove passes[probe - stride] == own and passes[probe + stride] == own
        (before, after) = (now.readings_of(probe - stride), now.readings_of(probe + stride))
        a_blend_is_a_sweep(
          next.readings_of(probe),
          before,
          now.readings_of(probe),
          after,
          grid,
          screens,
          nth,
          probe,
        )
      } else {
        a_sweep_passes_by(now.readings_of(probe), grid, screens, nth, probe)
      }
    }
  }
}

proof fn a_blend_is_a_sweep(
  light: Readings,
  before: Readings,
  own: Readings,
  after: Readings,
  grid: Grid,
  screens: [Screen],
  nth: Size,
  probe: Size,
) {
  require is_full(grid), probe < grid.rooms.size, is_blended(grid, screens, probe, nth % 3)
  require is_after(before, grid, screens, nth, probe - grid.layout.stride(nth % 3))
  require is_after(after, grid, screens, nth, probe + grid.layout.stride(nth % 3))
  require is_after(own, grid, screens, nth, probe), is_blend_of(light, before, own, after)
  claim is_after(light, grid, screens, nth + 1, probe)
}

proof fn a_sweep_passes_by(light: Readings, grid: Grid, screens: [Screen], nth: Size, probe: Size) {
  require is_full(grid), probe < grid.rooms.size, not is_blended(grid, screens, probe, nth % 3)
  require is_after(light, grid, screens, nth, probe)
  claim is_after(light, grid, screens, nth + 1, probe)
}

// Whether three probes with this reading blend to just the same. The prover can't see that doubling
// a float is exact, so test/every_level.stet tries them all.
pub spec fn blends_exactly(level: F32) -> Bool {
  0.0 <= level <= 1e37 and weighted_mean(level, level, level) == level
}

proof fn a_mean_is_in_range(before: F32, own: F32, after: F32, least: F32, most: F32) {
  require blends_exactly(least), blends_exactly(most)
  require least <= before <= most, least <= own <= most, least <= after <= most
  claim least <= weighted_mean(before, own, after) <= most

  more_gives_no_less(least, least, least, before, own, after)
  more_gives_no_less(before, own, after, most, most, most)
}

// Rounding never makes a larger sum come out smaller.
proof fn more_gives_no_less(a: F32, b: F32, c: F32, x: F32, y: F32, z: F32) {
  require 0.0 <= a <= x <= 1e37, 0.0 <= b <= y <= 1e37, 0.0 <= c <= z <= 1e37
  claim ((a + c) + (b + b)) * 0.25 <= ((x + z) + (y + y)) * 0.25
}

pub proof fn stays_in_range(
  grid: Grid,
  screens: [Screen],
  sweeps: Int,
  probe: Int,
  color: Int,
  facing: Int,
  least: F32,
  most: F32,
) {
  require is_full(grid), 0 <= probe < grid.rooms.size, 0 <= color < 3, 0 <= facing < test_count
  require blends_exactly(least), blends_exactly(most)
  require every other, room in grid.rooms {
    if room == grid.rooms[probe] { least <= grid.readings_of(other)[color][facing] <= most }
  }

  decreases sweeps
  claim least <= swept(grid, screens, sweeps, probe, color, facing) <= most

  if sweeps > 0 {
    (nth, stride) = (sweeps - 1, grid.layout.stride((sweeps - 1) % 3))
    stays_in_range(grid, screens, nth, probe, color, facing, least, most)
    if is_blended(grid, screens, probe, nth % 3) {
      stays_in_range(grid, screens, nth, probe - stride, color, facing, least, most)
      stays_in_range(grid, screens, nth, probe + stride, color, facing, least, most)
      a_mean_is_in_range(
        swept(grid, screens, nth, probe - stride, color, facing),
        swept(grid, screens, nth, probe, color, facing),
        swept(grid, screens, nth, probe + stride, color, facing),
        least,
        most,
      )
    }
  }
}

// Whether no probe in the zone is joined to one outside it, and both grids light the zone alike.
pub spec fn share_a_closed_zone(
  grid: Grid,
  relit: Grid,
  screens: [Screen],
  in_zone: [Bool],
) -> Bool {
  has_the_same_probes(grid, relit)
    and in_zone.size == grid.rooms.size
    and every probe, is_in in in_zone {
      (not is_in or identical(grid.readings_of(probe), relit.readings_of(probe)))
        and every axis in 0..3 {
          if is_joined_to_next(grid, screens, probe, axis) {
            in_zone[probe + grid.layout.stride(axis)] == is_in
          }
        }
    }
}

proof fn is_swept_alike(
  grid: Grid,
  relit: Grid,
  screens: [Screen],
  in_zone: [Bool],
  sweeps: Int,
  probe: Int,
  color: Int,
  facing: Int,
) {
  require share_a_closed_zone(grid, relit, screens, in_zone),
    0 <= probe < in_zone.size,
    in_zone[probe]
  require 0 <= color < 3, 0 <= facing < test_count
  decreases sweeps
  claim identical(
    swept(grid, screens, sweeps, probe, color, facing),
    swept(relit, screens, sweeps, probe, color, facing),
  )

  if sweeps > 0 {
    (nth, stride) = (sweeps - 1, grid.layout.stride((sweeps - 1) % 3))

    // Relighting changes neither of its joins, so the probe is blended in both grids or in neither.
    is_joined_alike(grid, relit, screens, probe - stride, nth % 3)
    is_joined_alike(grid, relit, screens, probe, nth % 3)
    is_swept_alike(grid, relit, screens, in_zone, nth, probe, color, facing)
    if is_blended(grid, screens, probe, nth % 3) {
      is_swept_alike(grid, relit, screens, in_zone, nth, probe - stride, color, facing)
      is_swept_alike(grid, relit, screens, in_zone, nth, probe + stride, color, facing)
    }
  }
}

proof fn is_joined_alike(grid: Grid, relit: Grid, screens: [Screen], probe: Int, axis: Int) {
  require has_the_same_probes(grid, relit), 0 <= axis < 3
  claim is_joined_to_next(grid, screens, probe, axis)
    == is_joined_to_next(relit, screens, probe, axis)
}

pub proof fn ends_alike(
  grid: Grid,
  relit: Grid,
  screens: [Screen],
  in_zone: [Bool],
  sweeps: Int,
  probe: Int,
  one: Readings,
  other: Readings,
) {
  require share_a_closed_zone(grid, relit, screens, in_zone),
    0 <= probe < in_zone.size,
    in_zone[probe]
  require is_after(one, grid, screens, sweeps, probe),
    is_after(other, relit, screens, sweeps, probe)
  claim identical(one, other)

  prove every color in 0..3 {
    every facing in 0..test_count { identical(one[color][facing], other[color][facing]) }
  } by {
    is_swept_alike(grid, relit, screens, in_zone, sweeps, probe, color, facing)
  }
}
