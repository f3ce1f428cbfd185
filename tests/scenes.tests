// Makes models for the tests. They keep their original samples, to judge the package's answers by.

import baked_light { Grid, Layout, Ray, Rgb, Room, even_rays }
import random { Rng }
import vectors { Vec3, vec3 }

pub data Scene { layout: Layout, rays: List<Ray>, rooms: List<Room>, samples: List<List<Rgb>> }

pub fn gray(level: F32) -> Rgb { Rgb { r: level, g: level, b: level } }

pub fn bits_of(found: Rgb?) -> [u32; 3]? {
  found.map(light => [light.r.bits(), light.g.bits(), light.b.bits()])
}

// Starts at zero, with the same step along each axis.
pub fn layout_of(counts: [Int; 3], step: F32 = 1.0) -> Layout {
  Layout.new(vec3(0.0, 0.0, 0.0), vec3(step, step, step), counts)
}

// `light` takes a probe's room and position, and a ray's direction.
pub fn Scene.new(
  layout: Layout,
  room_at: fn(Vec3<F32>) -> Room,
  light: fn(Room, Vec3<F32>, Vec3<F32>) -> Rgb,
) -> Scene {
  rays = even_rays(16)
  rooms = List.filled_by(layout.probe_count(), probe => room_at(layout.position(probe)))
  samples = List.filled_by(rooms.size, probe => {
    rays.map(ray => light(rooms[probe], layout.position(probe), ray.direction))
  })

  Scene { layout, rays, rooms, samples }
}

pub fn Scene.grid(self) -> Grid {
  var grid = Grid.new(@layout, @rays)
  for probe, room in @rooms { grid.add(room, @samples[probe]) }
  grid
}

// The plain model: the mean of a probe's samples, each weighted by how squarely it hits the
// surface.
pub fn original_light(scene: Scene, probe: Size, normal: Vec3<F32>) -> Vec3<F64> {
  var sum = vec3(0.0, 0.0, 0.0), total = 0.0
  for i, sample in scene.samples[probe] {
    cosine = max(scene.rays[i].direction.to_f64().dot(normal.to_f64()), 0.0)
    sum += vec3(sample.r, sample.g, sample.b).to_f64() * cosine
    total += cosine
  }

  sum / total
}

pub type Walls = open_plan | straight | slanted | scattered | furnished
pub type Lighting = even | sloping | curved | noisy | one_hot_probe | sunbeam
pub type Counts = dot | line | sheet | small_block | block

// Describes a scene in a few values, which a test can generate.
pub data Recipe { counts: Counts, walls: Walls, lighting: Lighting, seed: u16 }

const labels: [Room; 3] = [65_535, 0, 300]

// The step between a recipe's probes.
pub const spacing: Vec3<F32> = vec3(0.3, 0.1, 0.7)

pub fn Recipe.scene(self) -> Scene {
  var rng = random.new(@seed)
  var counts = match @counts {
    :dot => [1, 1, 1]
    :line => [rng.between(2, 40), 1, 1]
    :sheet => [rng.between(2, 19), rng.between(2, 12), 1]
    :small_block => [rng.between(2, 5), rng.between(2, 5), rng.between(2, 5)]
    :block => [rng.between(8, 12), rng.between(4, 10), rng.between(2, 4)]
  }

  rng.shuffle(edit counts)

  // These don't come out exactly in floats, so a probe's position is a little off its step.
  layout = Layout.new(vec3(-3.1, 0.7, 100.3), spacing, counts)
  (first, middle) = (layout.position(0), layout.position(rng.below(layout.probe_count())))
  corner = layout.position(rng.below(layout.probe_count())) - middle
  rooms = List.filled_by(layout.probe_count(), probe => {
    from = layout.position(probe) - middle
    labels[
      match @walls {
        :open_plan => 0
        :straight => Int(from.x > 0.0) + Int(from.x > 0.0 or from.z > 0.0)
        :slanted => Int(from.x + 2.0 * from.y - 0.5 * from.z > 0.0)
        :scattered => rng.below(3)
        :furnished => Int(is_in_box(from, corner))
      }
    ]
  })

  rays = even_rays(8)
  samples = List.filled_by(rooms.size, probe => {
    position = layout.position(probe)
    from = position - first
    rays.map(ray => {
      level = match @lighting {
        :even => F32(1)
        :sloping => 0.2 + 0.3 * from.x + 0.2 * from.y * (1.0 + ray.direction.z) + 0.05 * from.z
        :curved => (1.5 + ray.direction.x) / (1.0 + (position - middle).length_squared())
        :noisy => 1.0 + 0.2 * F32(rng.float())
        :one_hot_probe => if position == middle { 1.5 } else { 1.0 }
        :sunbeam => if ray.direction.z > 0.8 { 8.0 + from.x } else { 0.0 }
      }

      Rgb { r: level, g: level * (1.0 + F32(rooms[probe] % 7)), b: 0.5 * level * level }
    })
  })

  Scene { layout, rays, rooms, samples }
}

// Whether a point is in the box from zero to this corner.
fn is_in_box(at: Vec3<F32>, corner: Vec3<F32>) -> Bool {
  [(at.x, corner.x), (at.y, corner.y), (at.z, corner.z)].all(((n, end)) => n * (n - end) <= 0.0)
}

pub fn any_direction(edit rng: Rng) -> Vec3<F32> {
  vec3(rng.normal(), rng.normal(), rng.normal()).to_f32()
}

// Returns a point that's less than one step from a recipe's probe, along each axis.
pub fn point_around(layout: Layout, probe: Size, edit rng: Rng) -> Vec3<F32> {
  steps = vec3(rng.float() - 0.5, rng.float() - 0.5, rng.float() - 0.5).to_f32() * 1.98
  layout.position(probe) + steps.times(spacing)
}
