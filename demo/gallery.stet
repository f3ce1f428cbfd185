// Times a gallery of furnished apartments, from their samples to seven million lookups in each. The
// argument is the number of models. The checksums change if any byte or any light does.

import baked_light { Grid, Layout, Limit, Rgb, Surface, Volume, bake, decode, encode, even_rays }
import crc { crc32 }
import random
import vectors { vec3 }
import ./furnished { Apartment }

const rays = even_rays(128)
const counts = [65, 13, 49]
const batch_size = 4000

// Each apartment has this many of each kind, once singly and once in batches.
const along_surfaces = 1_500_000
const scattered = 500_000

// The time inside the package's calls, without the work of making up their input.
type Timer { spent: Duration = 0s }

fn Timer.time<T, E>(edit self, work: fn() -> T fails E) -> T fails E {
  start = Clock.monotonic()
  done = work()
  @spent += Clock.monotonic() - start
  done
}

fn Timer.print(self, count: Int, name: Str) {
  each = @spent.float_seconds() * 1e9 / F64(count)
  Console.print("{"{@spent.ms()}".pad_start(6)} ms {each.to_fixed(1).pad_start(7)} ns {name}")
}

fn main() -> u8 {
  models = match Env.args() {
    [] => 48
    [word] if word.to_int() is some(n) and 1 <= n <= 1000 => n
    else => {
      Log.line("usage: gallery [models, from 1 to 1000]")
      return 2
    }
  }

  apartments = List.filled_by(models, model => Apartment.new(model))
  volumes = prepare(apartments)
  look_up(apartments, volumes)
  look_up_stepped(apartments, volumes)
  0
}

fn prepare(apartments: [Apartment]) -> List<Volume> {
  var recording = Timer {}, baking = Timer {}, saving = Timer {}, loading = Timer {}
  var bytes = 0, checksum: u32 = 0
  volumes = apartments.map(apartment => {
    grid = record(apartment, edit recording)
    baked = baking.time(() => bake(grid, Limit { absolute: 5.0, relative: 0.05 }))
    file = saving.time(() => encode(baked))
    bytes += file.size
    checksum = crc32(checksum, file[..file.size - 4])
    loading.time(() => decode(file))
  })

  probes = volumes.sum(volume => volume.layout.probe_count())
  Console.print("{volumes.size} models, {probes} probes, {bytes} bytes, checksum {checksum}")
  recording.print(probes, "to record a probe")
  baking.print(probes, "to bake it")
  saving.print(probes, "to save it")
  loading.print(probes, "to load it")
  volumes
}

// Traces a row of probes at a time, so that the clock isn't read for each one.
fn record(apartment: Apartment, edit timer: Timer) -> Grid {
  layout = Layout.new(vec3(0.0, 0.0, 0.0), vec3(0.25, 0.25, 0.25), counts)
  directions = rays.map(ray => ray.direction)
  var grid = timer.time(() => Grid.new(layout, rays)), rng = random.new(1)
  var row = List.filled(counts[0], rays.map(_ => Rgb { r: 0.0, g: 0.0, b: 0.0 }))
  for first in 0..layout.probe_count() by row.size {
    positions = List.filled_by(row.size, x => layout.position(first + x))
    rooms = positions.map(position => apartment.room_at(position))
    for x, edit samples in row {
      apartment.trace(positions[x], directions, edit rng, edit samples)
    }

    timer.time(() => {
      for x, samples in row { grid.add(rooms[x], samples) }
    })
  }

  grid
}

fn look_up(apartments: [Apartment], volumes: [Volume]) {
  var named = Timer {}, by_position = Timer {}, along = Timer {}, anywhere = Timer {}
  var rng = random.new(2), checksum: u32 = 0
  for model, volume in volumes {
    var walk = apartments[model].walk()
    for _ in 0..along_surfaces / batch_size {
      add_lights(edit checksum, edit named, walk.next(batch_size), (surfaces, edit lights) => {
        for i, at in surfaces { lights[i] = volume.light_in(at.room, at.position, at.normal) }
      })
    }

    for _ in 0..scattered / batch_size {
      points = apartments[model].scattered(batch_size, edit rng)
      add_lights(edit checksum, edit by_position, points, (surfaces, edit lights) => {
        for i, at in surfaces { lights[i] = volume.light_at(at.position, at.normal) }
      })
    }

    for _ in 0..along_surfaces / batch_size {
      add_lights(edit checksum, edit along, walk.next(batch_size), (surfaces, edit lights) => {
        volume.light_each(surfaces, edit lights)
      })
    }

    for _ in 0..scattered / batch_size {
      points = apartments[model].scattered(batch_size, edit rng)
      add_lights(edit checksum, edit anywhere, points, (surfaces, edit lights) => {
        volume.light_each(surfaces, edit lights)
      })
    }
  }

  Console.print("{2 * volumes.size * (along_surfaces + scattered)} lookups, checksum {checksum}")
  named.print(volumes.size * along_surfaces, "a single lookup along a surface")
  by_position.print(volumes.size * scattered, "a single lookup at a scattered position")
  along.print(volumes.size * along_surfaces, "a lookup in a batch along a surface")
  anywhere.print(volumes.size * scattered, "a lookup in a scattered batch")
}

// Both ways get the same surfaces, so they have to give the same checksum.
fn look_up_stepped(apartments: [Apartment], volumes: [Volume]) {
  var singly = Timer {}, batched = Timer {}, single_sum: u32 = 0, batch_sum: u32 = 0
  for model, volume in volumes {
    var walk = apartments[model].walk()
    for _ in 0..along_surfaces / batch_size {
      add_lights(edit single_sum, edit singly, walk.next(batch_size), (surfaces, edit lights) => {
        for i, at in surfaces {
          lights[i] = volume.stepped_light_in(at.room, at.position, at.normal)
        }
      })
    }

    walk = apartments[model].walk()
    for _ in 0..along_surfaces / batch_size {
      add_lights(edit batch_sum, edit batched, walk.next(batch_size), (surfaces, edit lights) => {
        volume.stepped_light_each(surfaces, edit lights)
      })
    }
  }

  Console.print("stepped lookups, checksum {single_sum} singly and {batch_sum} in batches")
  singly.print(volumes.size * along_surfaces, "a single stepped lookup along a surface")
  batched.print(volumes.size * along_surfaces, "a stepped lookup in a batch along a surface")
}

fn add_lights(
  edit checksum: u32,
  edit timer: Timer,
  surfaces: [Surface],
  look_up_all: fn([Surface], edit [Rgb?]),
) {
  var lights = List<Rgb?>.filled(surfaces.size, none)
  timer.time(() => look_up_all(surfaces, edit lights))
  for found in lights {
    bits = if found is some(light) {
      light.r.bits() +% light.g.bits() *% 3 +% light.b.bits() *% 5
    } else {
      1
    }

    checksum = checksum *% 31 +% bits
  }
}
