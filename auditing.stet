// Measures what a bake lost, through the same lookups that a renderer makes.

import ./grid { Grid }
import ./harmonics { test_directions }
import ./limit { Limit }
import ./volume { Volume }

pub data Audit {
  // How many probes are in a part of a brick that was thinned.
  coarse_probes: Size = 0,

  // With the limit that the volume was baked to, these are all at full detail. Their light is too
  // sharp for nine harmonics, or so dim beside their patch's brightest that rounding loses it.
  probes_over_limit: Size = 0,

  // The largest difference from an original probe, in any color and along any test direction.
  worst_error: F32 = 0.0,
}

pub type CannotAudit = bad_limit | other_grid

CannotAudit is Shown {
  fn text(self) -> Text {
    match self {
      :bad_limit => "the error limit has to be finite and not negative"
      :other_grid => "the grid doesn't have the volume's probes and room labels"
    }
  }
}

// Whether the grid has this probe, and a lookup at its position is within the limit of its
// readings.
spec fn is_within(grid: Grid, volume: Volume, limit: Limit, probe: Int) -> Bool {
  0 <= probe < grid.rooms.size and every facing in 0..26 {
    limit.holds(
      volume.light_at(grid.layout.position(probe), test_directions[facing]),
      grid.readings_of(probe),
      facing,
    )
  }
}

pub fn audit(grid: Grid, volume: Volume, limit: Limit) -> Audit fails CannotAudit {
  claim never panics
  claim succeeds
    == (limit.is_valid()
      and grid.layout == volume.layout
      and every probe in 0..volume.layout.probe_count() {
        grid.rooms.get(probe) == volume.room_of(probe)
      })

  // A volume passes just when every one of its probes is within the limit.
  claim if succeeds {
    (result.probes_over_limit == 0)
      == every probe in 0..volume.layout.probe_count() { is_within(grid, volume, limit, probe) }
  }

  if not limit.is_valid() { fail :bad_limit }
  if grid.layout != volume.layout or grid.rooms.size < volume.layout.probe_count() {
    fail :other_grid
  }

  var found = Audit {}
  for probe, room in grid.rooms {
    invariant every done in 0..probe { grid.rooms[done] == volume.room_of(done) }
    invariant (found.probes_over_limit == 0)
      == every done in 0..probe { is_within(grid, volume, limit, done) }

    if volume.room_of(probe) != room { fail :other_grid }
    (error, is_over) = compare(grid, volume, limit, probe)
    found.worst_error = max(found.worst_error, error)
    found.coarse_probes += Int(volume.is_coarse(probe))
    found.probes_over_limit += Int(is_over)
  }

  found
}

// Returns a probe's worst error, and whether it's over the limit.
fn compare(grid: Grid, volume: Volume, limit: Limit, probe: Size) -> (F32, Bool) {
  proved require probe < grid.rooms.size
  claim never panics
  claim result.1 != is_within(grid, volume, limit, probe)

  original = grid.readings_of(probe)
  position = grid.layout.position(probe)
  var worst = F32(0), is_over = false
  for facing, normal in test_directions {
    invariant is_over != every done in 0..facing {
      limit.holds(volume.light_at(position, test_directions[done]), original, done)
    }

    light = volume.light_at(position, normal)
    for color, value in [light.r, light.g, light.b] {
      worst = max(worst, (value - original[color][facing]).abs())
      if not limit.allows_value(value, original[color][facing]) { is_over = true }
    }
  }

  (worst, is_over)
}
