// Checks the rules on the demo's apartment, at its real size.

import baked_light { Limit, Rgb, audit, bake, decode, encode }
import vectors { vec3 }
import ../demo/apartment

data Broken { rule: Text }

fn check(holds: Bool, rule: Str) {
  if not holds { fail Broken { rule } }
}

fn main() {
  grid = apartment.trace_probes(4, daylight: 5000.0)
  probes = grid.layout.probe_count()
  limit = Limit { absolute: 5.0, relative: 0.05 }
  file = encode(bake(grid, limit))
  volume = decode(file)
  check(file.size < 13 * probes, "a probe takes under 13 bytes")

  found = audit(grid, volume, limit)
  at_full_detail = audit(grid, bake(grid, Limit {}), limit)
  check(found.coarse_probes > probes * 3 / 4, "most probes are thinned")
  check(found.probes_over_limit <= at_full_detail.probes_over_limit, "thinning keeps the limit")

  // Every 5 cm, from wall to wall of the store room.
  for x in 0..=62 {
    for z in 52..=128 {
      position = vec3(F32(x) / 20.0, 1.4, F32(z) / 20.0)
      light = volume.light_in(apartment.store_room, position, vec3(0.0, 0.0, -1.0))
      check(light == Rgb { r: 0.0, g: 0.0, b: 0.0 }, "the store room is dark")
    }
  }
}
