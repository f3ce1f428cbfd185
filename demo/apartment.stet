// A made-up apartment, which stands in for a path tracer. It's 16 m wide, 3 m high and 12 m deep,
// with its windows at z = 0. Light is in lux.

import baked_light { Grid, Layout, Rgb, Room, even_rays }
import vectors { Vec3, vec3 }

pub const living_room: Room = 1
pub const bedroom: Room = 2
pub const bathroom: Room = 3
pub const store_room: Room = 4

// The store room has no window and no lamp, and the bedroom's wall is slanted.
fn room_at(position: Vec3<F32>) -> Room {
  if position.x < 3.1 and 2.6 < position.z < 6.4 { return store_room }
  if position.x < 9.4 + 0.2 * position.z { return living_room }
  if position.z < 7.6 { bedroom } else { bathroom }
}

// A window or a lamp. Its light has fallen by half at the distance `size`.
type Source { room: Room, position: Vec3<F32>, size: F32, color: Vec3<F32> }

fn sources(daylight: F32) -> List<Source> {
  sky = vec3(0.85 * daylight, 0.95 * daylight, daylight)
  [
    Source { room: living_room, position: vec3(2.5, 1.6, -0.4), size: 1.5, color: sky },
    Source { room: living_room, position: vec3(7.0, 1.6, -0.4), size: 1.5, color: sky },
    Source {
      room: living_room,
      position: vec3(6.0, 3.2, 9.0),
      size: 1.0,
      color: vec3(900.0, 700.0, 450.0),
    },
    Source { room: bedroom, position: vec3(13.0, 1.6, -0.4), size: 1.2, color: sky },
    Source {
      room: bathroom,
      position: vec3(13.6, 3.2, 10.0),
      size: 1.0,
      color: vec3(700.0, 650.0, 600.0),
    },
  ]
}

// `per_meter` is the number of steps from probe to probe in a meter.
pub fn trace_probes(per_meter: Int, daylight: F32) -> Grid {
  step = 1.0 / F32(per_meter)
  counts = [16 * per_meter + 1, 3 * per_meter + 1, 12 * per_meter + 1]
  layout = Layout.new(vec3(0.0, 0.0, 0.0), vec3(step, step, step), counts)
  rays = even_rays(64)
  lights = sources(daylight)

  var grid = Grid.new(layout, rays)
  var samples = List.filled(rays.size, Rgb { r: 0.0, g: 0.0, b: 0.0 })
  for probe in 0..layout.probe_count() {
    position = layout.position(probe)
    room = room_at(position)
    for i, ray in rays { samples[i] = seen(lights, room, position, ray.direction) }
    grid.add(room, samples)
  }

  grid
}

// Each source is seen as a soft glow, over a wash of its light from the walls.
fn seen(lights: [Source], room: Room, position: Vec3<F32>, direction: Vec3<F32>) -> Rgb {
  var sum: Vec3<F32> = vec3(0.0, 0.0, 0.0)
  for source in lights {
    if source.room != room { continue }
    toward = source.position - position
    falloff = 1.0 / (1.0 + toward.length_squared() / (source.size * source.size))
    facing = max(direction.dot(toward) / toward.length(), 0.0)
    sum += source.color * (falloff * (4.0 * facing.powi(4) + 0.15) + 0.02)
  }

  Rgb { r: sum.x, g: sum.y, b: sum.z }
}
