// Collects a model's original probes. Each one's samples are summed as they arrive, to the diffuse
// light along each test direction, so a grid's size doesn't depend on how many rays were traced.

import math { pi }
import vectors { Vec3, vec3 }
import ./harmonics { Readings, Rgb, test_count, test_directions }
import ./layout { Layout }

// A room's label. No value is special.
pub type Room = u16

// This leaves the sums in a lookup room to stay finite in 32-bit floats.
pub const max_light: F32 = 1e30

// A direction in which every probe looks. If the rays aren't evenly spread, as in a cube map, give
// each a weight in proportion to the solid angle that it stands for.
pub data Ray { direction: Vec3<F32>, weight: F32 = 1.0 }

pub type BadRays = bad_ray(Size) | one_sided

BadRays is Shown {
  fn text(self) -> Text {
    match self {
      :bad_ray(index) =>
        "ray {index} needs a finite, nonzero direction and a finite, positive weight"
      :one_sided => "the rays leave half of the sphere unseen"
    }
  }
}

pub type BadProbe = grid_full | sample_count | bad_sample(Size)

BadProbe is Shown {
  fn text(self) -> Text {
    match self {
      :grid_full => "the grid already has all of its probes"
      :sample_count => "a probe needs one sample for each ray"
      :bad_sample(index) => "sample {index} isn't a number from 0 to {max_light}"
    }
  }
}

// One ray's share of the light along each test direction, padded to a whole number of vectors.
type Shares = [F32; 32]

pub type Grid {
  pub readonly layout: Layout,
  shares: List<Shares>,
  internal readonly rooms: List<Room> = [],
  internal readonly readings: List<Readings> = [],
}

// Returns rays that are spread evenly over the sphere, along a Fibonacci spiral.
pub fn even_rays(count: Size) -> List<Ray> {
  List.filled_by(count, i => {
    z = 1.0 - (2.0 * F64(i) + 1.0) / F64(count)
    radius = (1.0 - z * z).sqrt()
    angle = F64(i) * pi * (3.0 - F64(5).sqrt())
    Ray { direction: vec3(radius * angle.cos(), radius * angle.sin(), z).to_f32() }
  })
}

// Returns a grid with no probes yet.
pub fn Grid.new(layout: Layout, rays: [Ray]) -> Grid fails BadRays {
  if rays.find_where(ray => not is_usable(ray)) is some(index) { fail :bad_ray(index) }
  var shares = List.filled(rays.size, [F32(0); 32])
  for facing, normal in test_directions {
    // Dividing by the total makes even light come out as it went in, whatever the rays are.
    var total = 0.0
    for ray in rays { total += incidence(ray, normal) }
    if total == 0.0 { fail :one_sided }
    for i, ray in rays { shares[i][facing] = F32(incidence(ray, normal) / total) }
  }

  Grid { layout, shares }
}

fn is_usable(ray: Ray) -> Bool {
  length = ray.direction.to_f64().length()
  length > 0.0 and length.is_finite() and ray.weight > 0.0 and ray.weight.is_finite()
}

// How much a ray counts on a matte surface, by Lambert's cosine law.
fn incidence(ray: Ray, normal: Vec3<F32>) -> F64 {
  direction = ray.direction.to_f64()
  max(direction.dot(normal.to_f64()), 0.0) / direction.length() * F64(ray.weight)
}

// Adds the next probe, in the layout's order, with the light that it saw along each ray. A probe
// that's refused leaves the grid as it was.
pub fn Grid.add(edit self, room: Room, samples: [Rgb]) fails BadProbe {
  claim @rooms == if succeeds { old @rooms + [room] } else { old @rooms }

  if @rooms.size >= @layout.probe_count() { fail :grid_full }
  if samples.size != @shares.size { fail :sample_count }
  if samples.find_where(sample => not is_light(sample)) is some(index) { fail :bad_sample(index) }
  @readings.push(diffuse(samples, @shares))
  @rooms.push(room)
}

fn is_light(sample: Rgb) -> Bool {
  0.0 <= sample.r <= max_light and 0.0 <= sample.g <= max_light and 0.0 <= sample.b <= max_light
}

simd fn diffuse(samples: [Rgb], shares: [Shares]) -> Readings {
  require samples.size == shares.size

  var red = [F32(0); 32], green = [F32(0); 32], blue = [F32(0); 32]
  for i, sample in samples {
    for k in 0..32 { red[k] += sample.r * shares[i][k] }
    for k in 0..32 { green[k] += sample.g * shares[i][k] }
    for k in 0..32 { blue[k] += sample.b * shares[i][k] }
  }

  var readings: Readings = [[0.0; test_count]; 3]
  for k in 0..test_count {
    (readings[0][k], readings[1][k], readings[2][k]) = (red[k], green[k], blue[k])
  }

  readings
}
