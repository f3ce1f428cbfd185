// Bakes one apartment, loads it as a tablet would, and draws the light on its floor.

import baked_light { Limit, Volume, audit, bake, decode, encode }
import vectors { vec3 }
import ./apartment

fn main() {
  // On the workstation.
  grid = apartment.trace_probes(4, daylight: 5000.0)
  limit = Limit { absolute: 5.0, relative: 0.05 }
  file = encode(bake(grid, limit))

  // On the tablet.
  volume = decode(file)
  draw_floor(volume)

  // This point is on the store room's side of its wall, but the nearest probe is on the sunny side.
  wall = vec3(F32(1.5), 1.5, 2.61)
  for (name, room) in [
    ("living room", apartment.living_room),
    ("store room", apartment.store_room),
  ] {
    light =
      volume.light_in(room, wall, vec3(0.0, 1.0, 0.0)) else panic("the wall is beside both rooms")
    Console.print("At the wall, the {name} has {light.g.to_fixed(0)} lux.")
  }

  found = audit(grid, volume, limit)
  probes = grid.layout.probe_count()
  Console.print("{probes} probes became {volume.node_count()} nodes, in {file.size} bytes.")
  Console.print(
    "{found.coarse_probes} were thinned, and {found.probes_over_limit} are over the limit."
  )
}

// Each darker shade has about two thirds of the light, and a blank has none.
fn draw_floor(volume: Volume) {
  shades = " .,:-=+*#%@"
  for row in 0..=24 {
    var line = ""
    for column in 0..=64 {
      light = volume.light_at(vec3(F32(column) / 4.0, 0.0, F32(row) / 2.0), vec3(0.0, 1.0, 0.0))
      line.push(shades[(2.4 * (light.g / 30.0).ln()).to_int_clamped(0, shades.size - 1)])
    }

    Console.print("|{line}|")
  }
}
