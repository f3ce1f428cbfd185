// Collects a model's original probes. Each one's samples are summed as they arrive, to the diffuse
// light along each test direction, so a grid's size doesn't depend on how many rays were traced.

import math { pi }
import vectors { Vec3, vec3 }
import ./harmonics { Readings, Rgb, test_count, test_directions }
import ./layout { Layout }

// A room's label. No value is special.
pub type Room = u16

// This leaves the sums in a lookup room to stay finite in 32-bit floats.
pub const max_light: F32 = 1e30

// A direction in which every probe looks. If the rays aren't evenly spread, as in a cube map, give
// each a weight in proportion to the solid angle that it stands for.
pub data Ray { direction: Vec3<F32>, weight: F32 = 1.0 }

pub type BadRays = bad_ray(Size) | one_sided

BadRays is Shown {
  fn text(self) -> Text {
    match self {
      :bad_ray(index) =>
        "ray {index} needs a finite, nonzero direction and a finite, positive weight"
      :one_sided => "there are no rays, or they give some test direction too little cover"
    }
  }
}

pub type BadProbe = grid_full | sample_count | bad_sample(Size)

BadProbe is Shown {
  fn text(self) -> Text {
    match self {
      :grid_full => "the grid already has all of its probes"
      :sample_count => "a probe needs one sample for each ray"
      :bad_sample(index) => "sample {index} isn't a number from 0 to {max_light}"
    }
  }
}

// One ray's share of the light along each test direction, padded to a whole number of vectors.
type Shares = [F32; 32]

pub type Grid {
  pub readonly layout: Layout,
  shares: List<Shares>,
  internal readonly rooms: List<Room> = [],

  // Probes inside walls and furniture see no light at all, and they share the first readings.
  readings: List<Readings> = [darkness],
  numbers: List<Size> = [],
}
  claim @rooms.size <= @layout.probe_count(), @numbers.size == @rooms.size
  claim every number in @numbers { number < @readings.size }
  claim @readings.size > 0 and identical(@readings[0], darkness)

const darkness: Readings = [[0.0; test_count]; 3]

internal inline fn Grid.readings_of(self, probe: Size) -> read Readings {
  @readings[@numbers[probe]]
}

// Returns rays that are spread evenly over the sphere, along a Fibonacci spiral.
pub fn even_rays(count: Size) -> List<Ray> {
  List.filled_by(count, i => {
    z = 1.0 - (2.0 * F64(i) + 1.0) / F64(count)
    radius = (1.0 - z * z).sqrt()
    angle = F64(i) * pi * (3.0 - F64(5).sqrt())
    Ray { direction: vec3(radius * angle.cos(), radius * angle.sin(), z).to_f32() }
  })
}

// A new grid has room for this many probes. A larger one grows, since it may never be filled.
const probes_reserved = 1 << 18

// How well the rays see what's in front of a surface. Many evenly spread rays give a quarter.
spec fn cover(rays: [Ray], normal: Vec3<F32>) -> F64 {
  rays.sum(ray => incidence(ray, normal)) / rays.sum(ray => F64(ray.weight))
}

// With less cover than this, a few grazing rays could stand for all that a surface faces.
const min_cover = 0.05

// Returns a grid with no probes yet.
pub fn Grid.new(layout: Layout, rays: [Ray]) -> Grid fails BadRays {
  claim if rays.find_where(ray => not is_usable(ray)) is some(first) {
    fails :bad_ray(index) and index == first
  } else if rays.is_empty() or any normal in test_directions { cover(rays, normal) < min_cover } {
    fails :one_sided
  } else {
    succeeds
  }

  if rays.find_where(ray => not is_usable(ray)) is some(index) { fail :bad_ray(index) }
  if rays.is_empty() { fail :one_sided }
  all_weight = rays.sum(ray => F64(ray.weight))
  var shares = List.filled(rays.size, [F32(0); 32])
  for facing, normal in test_directions {
    total = rays.sum(ray => incidence(ray, normal))
    if total / all_weight < min_cover { fail :one_sided }

    // Dividing by the total makes even light come out as it went in, whatever the rays are.
    for i, ray in rays { shares[i][facing] = F32(incidence(ray, normal) / total) }
  }

  var grid = Grid { layout, shares }
  reserved = min(layout.probe_count(), probes_reserved)
  grid.rooms.reserve_exact(reserved)
  grid.readings.reserve_exact(reserved)
  grid.numbers.reserve_exact(reserved)
  grid
}

fn is_usable(ray: Ray) -> Bool {
  length = ray.direction.to_f64().length()
  length > 0.0 and length.is_finite() and ray.weight > 0.0 and ray.weight.is_finite()
}

// How much a ray counts on a matte surface, by Lambert's cosine law.
fn incidence(ray: Ray, normal: Vec3<F32>) -> F64 {
  direction = ray.direction.to_f64()
  max(direction.dot(normal.to_f64()), 0.0) / direction.length() * F64(ray.weight)
}

// Adds the next probe, in the layout's order, with the light that it saw along each ray. A probe
// that's refused leaves the grid as it was.
pub fn Grid.add(edit self, room: Room, samples: [Rgb]) fails BadProbe {
  claim @rooms == if succeeds { old @rooms + [room] } else { old @rooms }
  claim if fails {
    @rooms.size == @layout.probe_count()
      or samples.size != @shares.size
      or samples.any(sample => not is_light(sample))
  }

  // A probe's readings come from its own samples, and no later probe changes them.
  claim identical(@layout, old @layout) and identical(@shares, old @shares)
  claim if succeeds {
    identical(
      @readings_of(old @rooms.size),
      if brightness(samples) is :dark { darkness } else { diffuse(samples, @shares) },
    )
  }

  claim every probe in 0..old @rooms.size {
    identical(@readings_of(probe), (old self).readings_of(probe))
  }

  if @rooms.size >= @layout.probe_count() { fail :grid_full }
  if samples.size != @shares.size { fail :sample_count }
  match brightness(samples) {
    :bad(index) => fail :bad_sample(index)
    :dark => @numbers.push(0)
    :lit => {
      @numbers.push(@readings.size)
      @readings.push(diffuse(samples, @shares))
    }
  }

  @rooms.push(room)
}

// Returns a grid with the same probes and labels as this full one, and other readings.
internal fn Grid.relit(self, readings_for: pure fn(Size) -> Readings) -> Grid {
  require @rooms.size == @layout.probe_count()

  claim identical(result.layout, @layout) and result.rooms == @rooms
  claim every probe in 0..@rooms.size { identical(result.readings_of(probe), readings_for(probe)) }

  var readings: List<Readings> = [darkness], numbers = List<Size>()
  readings.reserve_exact(@rooms.size)
  numbers.reserve_exact(@rooms.size)
  for probe in 0..@rooms.size {
    invariant numbers.size == probe and readings.size > 0 and identical(readings[0], darkness)
    invariant every done, number in numbers {
      number < readings.size and identical(readings[number], readings_for(done))
    }

    light = readings_for(probe)
    if is_darkness(light) {
      numbers.push(0)
    } else {
      numbers.push(readings.size)
      readings.push(light)
    }
  }

  // A full grid takes no more samples, so it needs no copy of the rays' shares.
  Grid { layout: @layout, shares: [], rooms: copy @rooms, readings, numbers }
}

fn is_darkness(light: Readings) -> Bool {
  claim if result { identical(light, darkness) }

  light.all(color => color.all(level => level.bits() == 0))
}

inline fn is_light(sample: Rgb) -> Bool {
  is_level(sample.r) & is_level(sample.g) & is_level(sample.b)
}

inline fn is_level(level: F32) -> Bool { (level >= 0.0) & (level <= max_light) }

type Brightness = bad(Size) | dark | lit

// Takes 16 samples at a time as 48 numbers, so that vectors needn't sort them into colors.
simd fn brightness(samples: [Rgb]) -> Brightness {
  claim if result is :bad(index) { index < samples.size and not is_light(samples[index]) }

  var bad = [u32(0); 16], lit = [u32(0); 16], at: Size = 0
  while at + 16 <= samples.size {
    part = samples[at..at + 16]
    var levels = [F32(0); 48]
    for k in 0..16 {
      (levels[3 * k], levels[3 * k + 1], levels[3 * k + 2]) = (part[k].r, part[k].g, part[k].b)
    }

    for k in 0..16 {
      three = Rgb { r: levels[k], g: levels[k + 16], b: levels[k + 32] }
      bad[k] |= if is_light(three) { 0 } else { 1 }
      lit[k] |= if is_lit(three) { 1 } else { 0 }
    }

    at += 16
  }

  var any_bad: u32 = 0, any_lit: u32 = 0
  for k in 0..16 { any_bad |= bad[k] }
  for k in 0..16 { any_lit |= lit[k] }
  unchecked = if any_bad == 0 { at } else { 0 }
  if samples[unchecked..].find_where(sample => not is_light(sample)) is some(index) {
    return :bad(unchecked + index)
  }

  if any_lit != 0 or samples[at..].any(is_lit) { :lit } else { :dark }
}

inline fn is_lit(sample: Rgb) -> Bool { sample.r + sample.g + sample.b > 0.0 }

// A long sum in 32-bit floats drops the faint samples that follow a bright one, such as the sky
// after the sun. So only this many are added that way, which loses less than 0.001%.
const block_size = 128

simd fn diffuse(samples: [Rgb], shares: [Shares]) -> Readings {
  require samples.size == shares.size

  var totals = [[F64(0); 32]; 3]
  for start in 0..samples.size by block_size {
    end = min(start + block_size, samples.size)
    sums = sum_block(samples[start..end], shares[start..end])
    for color in 0..3 {
      for k in 0..32 { totals[color][k] += F64(sums[color][k]) }
    }
  }

  var readings: Readings = [[0.0; test_count]; 3]
  for color in 0..3 {
    for k in 0..test_count { readings[color][k] = F32(totals[color][k]) }
  }

  readings
}

inline fn sum_block(samples: [Rgb], shares: [Shares]) -> [[F32; 32]; 3] {
  require samples.size == shares.size

  // Four rays at a time spend less on the loop itself.
  var sums = [[F32(0); 32]; 3], at: Size = 0
  while at + 4 <= samples.size {
    (seen, parts) = (samples[at..at + 4], shares[at..at + 4])
    add_ray(edit sums, seen[0], parts[0])
    add_ray(edit sums, seen[1], parts[1])
    add_ray(edit sums, seen[2], parts[2])
    add_ray(edit sums, seen[3], parts[3])
    at += 4
  }

  for ray in at..samples.size { add_ray(edit sums, samples[ray], shares[ray]) }

  sums
}

inline fn add_ray(edit sums: [[F32; 32]; 3], sample: Rgb, shares: Shares) {
  for k in 0..32 { sums[0][k] += sample.r * shares[k] }
  for k in 0..32 { sums[1][k] += sample.g * shares[k] }
  for k in 0..32 { sums[2][k] += sample.b * shares[k] }
}
