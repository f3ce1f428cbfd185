// Smooths a tracer's noise away, by blending each probe with its neighbors in the same room.

import parallel
import vectors { Vec3 }
import ./grid { Grid, Room }
import ./harmonics { Readings, larger, test_count }

part proofs/sweeps

const max_passes = 8

// A room that gets its own number of passes.
pub data RoomPasses { room: Room, passes: Int }

// A box along the axes, such as a tabletop, that smoothing moves no light through. It may be flat.
pub data Screen { low: Vec3<F32>, high: Vec3<F32> }

fn Screen.is_valid(self) -> Bool {
  @low.is_finite() and @high.is_finite() and is_at_most(@low, @high)
}

// Takes the low and high ends of a line along an axis.
inline fn Screen.touches(self, from: Vec3<F32>, to: Vec3<F32>) -> Bool {
  claim if is_at_most(@low, @high) and is_at_most(from, to) {
    result == any point: Vec3<F32> {
      is_between(from, point, to) and is_between(@low, point, @high)
    }
  }

  proof meet_at_the_larger_start(self, from, to)
  is_at_most(@low, to) and is_at_most(from, @high)
}

inline fn is_at_most(a: Vec3<F32>, b: Vec3<F32>) -> Bool {
  a.x <= b.x and a.y <= b.y and a.z <= b.z
}

pub type CannotSmooth = bad_passes | repeated_room(Room) | bad_screen(Size) | missing_probes(Size)

CannotSmooth is Shown {
  fn text(self) -> Text {
    match self {
      :bad_passes => "a number of passes has to be from 0 to {max_passes}"
      :repeated_room(room) => "room {room} is listed twice"
      :bad_screen(index) =>
        "screen {index} needs finite corners, with the low one nowhere above the high one"
      :missing_probes(count) => "the grid still needs {count.with_noun("probe", "probes")}"
    }
  }
}

pub fn smooth(grid: Grid, passes: Int, rooms: [RoomPasses], screens: [Screen]) -> Grid
    fails CannotSmooth {
  claim if not (0 <= passes <= 8 and every own in rooms { 0 <= own.passes <= 8 }) {
    fails :bad_passes
  } else if has_a_repeat(rooms, rooms.size) {
    fails :repeated_room(room) and is_the_first_repeat(rooms, room)
  } else if screens.find_where(screen => not screen.is_valid()) is some(first) {
    fails :bad_screen(index) and index == first
  } else if not is_full(grid) {
    fails :missing_probes(missing) and grid.rooms.size + missing == grid.layout.probe_count()
  } else {
    succeeds
  }

  claim if succeeds { is_smoothed_from(result, grid, passes, rooms, screens) }

  if not is_in_range(passes) or rooms.any(own => not is_in_range(own.passes)) { fail :bad_passes }
  own_passes = passes_by_room(rooms)
  if screens.find_where(screen => not screen.is_valid()) is some(index) { fail :bad_screen(index) }
  count = grid.layout.probe_count()
  if grid.rooms.size < count { fail :missing_probes(count - grid.rooms.size) }
  run_passes(grid, screens, grid.rooms.map(room => own_passes.get(room) else passes))
}

fn is_in_range(passes: Int) -> Bool { 0 <= passes <= max_passes }

fn passes_by_room(rooms: [RoomPasses]) -> Map<Room, Int> fails CannotSmooth {
  claim if has_a_repeat(rooms, rooms.size) {
    fails :repeated_room(room) and is_the_first_repeat(rooms, room)
  } else {
    succeeds and every room: Room { result.get(room) == listed_passes(rooms, room) }
  }

  var passes = Map<Room, Int>()
  for at, own in rooms {
    invariant not has_a_repeat(rooms, at)
    invariant every room: Room {
      passes.has(room) == any done in 0..at { rooms[done].room == room }
    }

    invariant every done in 0..at { passes.get(rooms[done].room) == rooms[done].passes }

    if passes.has(own.room) { fail :repeated_room(own.room) }
    passes[own.room] = own.passes
  }

  passes
}

// Whether a probe is joined to the next one along x, y and z.
type Joins = [Bool; 3]

fn joins_of(grid: Grid, screens: [Screen], probe: Size) -> Joins {
  proved require is_full(grid), probe < grid.rooms.size
  claim every axis in 0..3 {
    result[axis] == is_joined_to_next(grid, screens, probe, axis)
  }

  from = grid.layout.position(probe)
  var joins = [false; 3]
  for axis in 0..3 {
    next = grid.layout.after(probe, axis) else continue
    to = grid.layout.position(next)
    joins[axis] =
      grid.rooms[probe] == grid.rooms[next] and not screens.any(screen => screen.touches(from, to))
  }

  joins
}

// Takes each probe's number of passes.
fn run_passes(grid: Grid, screens: [Screen], passes: [Int]) -> Grid {
  proved require is_full(grid), are_by_room(passes, grid)
  claim has_had(result, grid, screens, passes, 3 * max_passes)

  joins = parallel.filled_by(passes.size, probe => joins_of(grid, screens, probe))
  most = passes.max() else panic("a full grid has a probe")
  var smoothed = grid
  for nth in 0..3 * most {
    invariant has_had(smoothed, grid, screens, passes, nth)

    spec before = smoothed
    smoothed = sweep(smoothed, joins, passes, nth)
    proof has_one_more(before, smoothed, grid, screens, joins, passes, nth)
  }

  smoothed
}

fn sweep(grid: Grid, joins: [Joins], passes: [Int], nth: Size) -> Grid {
  proved require is_full(grid), joins.size == grid.rooms.size, passes.size == grid.rooms.size
  proved require every probe, own in joins {
    if own[nth % 3] { probe + grid.layout.stride(nth % 3) < joins.size }
  }

  claim is_swept_from(result, grid, joins, passes, nth)

  (pass, axis) = (nth / 3, nth % 3)
  stride = grid.layout.stride(axis)
  grid.relit(probe => {
    // A stride back from a line's first probe is another line's last, which has no join.
    is_joined = probe >= stride and joins[probe - stride][axis] and joins[probe][axis]
    if is_joined and pass < passes[probe] {
      blend(
        grid.readings_of(probe - stride),
        grid.readings_of(probe),
        grid.readings_of(probe + stride),
      )
    } else {
      grid.readings_of(probe)
    }
  })
}

inline fn blend(before: Readings, own: Readings, after: Readings) -> Readings {
  claim is_blend_of(result, before, own, after)

  var blended = own
  for color in 0..3 {
    for k in 0..test_count {
      blended[color][k] = weighted_mean(before[color][k], own[color][k], after[color][k])
    }
  }

  blended
}

// Adding before dividing keeps the mean between the least and the most of the three, despite
// rounding. A quarter of each could round the faintest light down to nothing.
pub inline fn weighted_mean(before: F32, own: F32, after: F32) -> F32 {
  spec exact = F64(own) / 2.0 + F64(before) / 4.0 + F64(after) / 4.0
  claim if 0.0 <= before <= 1e37 and 0.0 <= own <= 1e37 and 0.0 <= after <= 1e37 {
    (F64(result) - exact).abs() <= 1e-6 * exact + 1e-44
  }

  ((before + after) + (own + own)) * 0.25
}
