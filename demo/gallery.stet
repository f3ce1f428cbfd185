// Times a gallery's worth of apartments. The argument is the number of probes to a meter.

import baked_light { Limit, Rgb, Surface, Volume, bake, decode, encode }
import random
import vectors { Vec3, vec3 }
import ./apartment

const models = 48

fn main() -> u8 {
  per_meter = match Env.args() {
    [] => 4
    [word] if word.to_int() is some(n) and 1 <= n <= 100 => n
    else => {
      Log.line("usage: gallery [probes to a meter, from 1 to 100]")
      return 2
    }
  }

  var files = List<List<u8>>(), probes = 0, baking = 0s
  for model in 0..models {
    grid = apartment.trace_probes(per_meter, daylight: 2000.0 + 200.0 * F32(model))
    start = Clock.monotonic()
    files.push(encode(bake(grid, Limit { absolute: 5.0, relative: 0.05 })))
    baking += Clock.monotonic() - start
    probes += grid.layout.probe_count()
  }

  start = Clock.monotonic()
  volumes = files.map(file => decode(file))
  loading = Clock.monotonic() - start
  Console.print("{models} models, {probes} probes, {files.sum(file => file.size)} bytes")
  Console.print("baked in {baking.ms()} ms, and loaded in {loading.ms()} ms")

  var rng = random.new(1)
  scattered = List.filled_by(
    1 << 20,
    _ => vec3(16.0 * rng.float(), 3.0 * rng.float(), 12.0 * rng.float()).to_f32(),
  )
  floor =
    List.filled_by(1 << 20, i => vec3(F32(i % 1024) / 64.0, 0.1, F32(i / 1024) * 12.0 / 1024.0))
  time_lookups("across a floor", volumes, floor)
  time_lookups("at random points", volumes, scattered)
  0
}

fn time_lookups(name: Str, volumes: [Volume], points: [Vec3<F32>]) {
  surfaces = points.map(position => {
    Surface {
      room: volumes[0].room_at(position),
      position,
      normal: vec3(position.z, 3.0, -position.x),
    }
  })

  var lights = List<Rgb?>.filled(surfaces.size, none)
  time_each("{name}, one at a time", volumes, edit lights, (volume, edit out) => {
    for i, at in surfaces { out[i] = volume.light_in(at.room, at.position, at.normal) }
  })

  time_each(
    "{name}, in a batch",
    volumes,
    edit lights,
    (volume, edit out) => volume.light_each(surfaces, edit out),
  )
}

fn time_each(name: Str, volumes: [Volume], edit lights: [Rgb?], look_up: fn(Volume, edit [Rgb?])) {
  start = Clock.monotonic()
  for volume in volumes { look_up(volume, edit lights) }
  nanoseconds = (Clock.monotonic() - start).float_seconds() * 1e9 / F64(volumes.size * lights.size)

  var sum = 0.0
  for light in lights {
    sum += F64(light?.g else panic("each point is in the room that it names"))
  }

  Console.print(
    "{nanoseconds.to_fixed(1)} ns a lookup {name} (mean {(sum / F64(lights.size)).to_fixed(1)} lux)"
  )
}
