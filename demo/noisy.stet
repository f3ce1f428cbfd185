// Bakes one of the gallery's noisy apartments with and without smoothing, and times the smoothing.

import baked_light { Grid, Layout, Limit, Rgb, Screen, audit, bake, encode, even_rays, smooth }
import crc { crc32 }
import random
import vectors { vec3 }
import ./furnished { Apartment }

const limit = Limit { absolute: 5.0, relative: 0.05 }

fn main() {
  grid = trace_probes(Apartment.new(1))
  for passes in [0, 1, 2, 8] {
    volume = bake(smooth(grid, passes), limit)
    over = audit(grid, volume, limit).probes_over_limit
    size = "{passes.with_noun("pass", "passes")}: {encode(volume).size} bytes"
    Console.print("{size}, and {over} unsmoothed probes are over the limit")
  }

  // Small shelves, all over the apartment.
  screens = List.filled_by(200, n => {
    low = vec3(0.8 * F32(n % 20), 0.4 + 0.3 * F32(n % 7), 1.2 * F32(n / 20))
    Screen { low, high: low + vec3(F32(0.6), 0.0, 0.6) }
  })

  start = Clock.monotonic()
  smoothed = smooth(grid, 2, screens: screens)
  spent = Clock.monotonic() - start
  Console.print(
    "{spent.ms()} ms for 2 passes over {grid.layout.probe_count()} probes, with 200 screens"
  )
  file = encode(bake(smoothed, Limit {}))
  Console.print("checksum {crc32(0, file[..file.size - 4])}")
}

fn trace_probes(apartment: Apartment) -> Grid {
  layout = Layout.new(vec3(0.0, 0.0, 0.0), vec3(0.25, 0.25, 0.25), [65, 13, 49])
  rays = even_rays(128)
  directions = rays.map(ray => ray.direction)
  var grid = Grid.new(layout, rays), rng = random.new(1)
  var samples = rays.map(_ => Rgb { r: 0.0, g: 0.0, b: 0.0 })
  for probe in 0..layout.probe_count() {
    position = layout.position(probe)
    apartment.trace(position, directions, edit rng, edit samples)
    grid.add(apartment.room_at(position), samples)
  }

  grid
}
