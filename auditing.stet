// Measures what a bake lost, through the same lookups that a renderer makes.

import ./grid { Grid }
import ./harmonics { test_directions }
import ./limit { Limit }
import ./volume { Volume }

pub data Audit {
  // How many probes are in a part of a brick that was thinned.
  coarse_probes: Size = 0,

  // With the limit that the volume was baked to, these are all at full detail. Their light is too
  // sharp for nine rounded harmonics to come that close.
  probes_over_limit: Size = 0,

  // The largest difference from an original probe, in any color and along any test direction.
  worst_error: F32 = 0.0,
}

// Whether the grid has this probe, and a lookup at its position is within the limit of its
// readings.
spec fn is_within(grid: Grid, volume: Volume, limit: Limit, probe: Int) -> Bool {
  0 <= probe < grid.rooms.size and every facing in 0..26 {
    limit.holds(
      volume.light_at(grid.layout.position(probe), test_directions[facing]),
      grid.readings_of(probe),
      facing,
    )
  }
}

pub fn audit(grid: Grid, volume: Volume, limit: Limit) -> Audit {
  require grid.layout == volume.layout

  // A volume passes just when every one of its probes is within the limit.
  claim if succeeds {
    (result.probes_over_limit == 0)
      == every probe in 0..volume.layout.probe_count() { is_within(grid, volume, limit, probe) }
  }

  var found = Audit {}
  for probe in 0..grid.rooms.size {
    original = grid.readings_of(probe)
    position = grid.layout.position(probe)
    var is_over = false
    for facing, normal in test_directions {
      light = volume.light_at(position, normal)
      for color, value in [light.r, light.g, light.b] {
        found.worst_error = max(found.worst_error, (value - original[color][facing]).abs())
        if not limit.allows_value(value, original[color][facing]) { is_over = true }
      }
    }

    found.coarse_probes += Int(volume.is_coarse(probe))
    found.probes_over_limit += Int(is_over)
  }

  found
}
