// Smooths a tracer's noise away, by blending each probe with its neighbors in the same room.

import parallel
import ./grid { Grid }
import ./harmonics { Readings, test_count }

const max_passes = 8

pub type CannotSmooth = bad_passes | missing_probes(Size)

CannotSmooth is Shown {
  fn text(self) -> Text {
    match self {
      :bad_passes => "a number of passes has to be from 0 to {max_passes}"
      :missing_probes(count) => "the grid still needs {count.with_noun("probe", "probes")}"
    }
  }
}

pub fn smooth(grid: Grid, passes: Int) -> Grid fails CannotSmooth {
  if not (0 <= passes <= max_passes) { fail :bad_passes }
  count = grid.layout.probe_count()
  if grid.rooms.size < count { fail :missing_probes(count - grid.rooms.size) }

  joins = parallel.filled_by(count, probe => joins_of(grid, probe))
  var smoothed = grid
  for nth in 0..3 * passes { smoothed = sweep(smoothed, joins, nth % 3) }
  smoothed
}

// Whether a probe is joined to the next one along x, y and z.
type Joins = [Bool; 3]

fn joins_of(grid: Grid, probe: Size) -> Joins {
  var joins = [false; 3]
  for axis in 0..3 {
    next = grid.layout.after(probe, axis) else continue
    joins[axis] = grid.rooms[probe] == grid.rooms[next]
  }

  joins
}

fn sweep(grid: Grid, joins: [Joins], axis: Int) -> Grid {
  stride = grid.layout.stride(axis)
  grid.relit(probe => {
    // A stride back from a line's first probe is another line's last, which has no join.
    if probe >= stride and joins[probe - stride][axis] and joins[probe][axis] {
      blend(
        grid.readings_of(probe - stride),
        grid.readings_of(probe),
        grid.readings_of(probe + stride),
      )
    } else {
      grid.readings_of(probe)
    }
  })
}

inline fn blend(before: Readings, own: Readings, after: Readings) -> Readings {
  var blended = own
  for color in 0..3 {
    for k in 0..test_count {
      blended[color][k] = weighted_mean(before[color][k], own[color][k], after[color][k])
    }
  }

  blended
}

// Adding before dividing keeps the mean between the least and the most of the three, despite
// rounding. A quarter of each could round the faintest light down to nothing.
inline fn weighted_mean(before: F32, own: F32, after: F32) -> F32 {
  ((before + after) + (own + own)) * 0.25
}
