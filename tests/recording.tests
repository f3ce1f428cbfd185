// Which rays are accepted, and how their samples add up to the light that's baked.

import baked_light { Grid, Limit, Ray, bake, even_rays, test_directions }
import random
import vectors { Vec3, vec3 }
import ./scenes { any_direction, gray, layout_of }

// Returns a ray through each texel, one face after another.
fn cube_map(side: Size) -> List<Ray> {
  List.filled_by(6 * side * side, texel => {
    face = texel / side / side
    u = F64(2 * (texel % side) + 1) / F64(side) - 1.0
    v = F64(2 * (texel / side % side) + 1) / F64(side) - 1.0
    out = if face % 2 == 0 { 1.0 } else { -1.0 }
    direction = [vec3(out, u, v), vec3(u, out, v), vec3(u, v, out)][face / 2]
    Ray { direction: direction.to_f32(), weight: F32(direction.length().powi(-3)) }
  })
}

test "the sky isn't lost beside the sun in a large cube map" {
  rays = cube_map(256)
  layout = layout_of([2, 1, 1])
  var grid = Grid.new(layout, rays)
  for room, sky in [F32(0), 100.0] {
    // The sun is one texel, in the middle of the first face. It gives about 30,000.
    var samples = List.filled(rays.size, gray(sky))
    samples[128 * 256 + 128] = gray(1.5e9)
    grid.add(u16(room), samples)
  }

  volume = bake(grid, Limit {})
  averages = [0, 1].map(probe => volume.light_at(layout.position(probe), vec3(0.0, 0.0, 0.0)).g)
  expect (averages[1] - averages[0]).is_near(100.0, 0.5)
}

fn grid_of(rays: [Ray]) -> Grid { Grid.new(layout_of([1, 1, 1]), rays) }

test "a dome whose rim rounds below the horizon is refused, but a bad ray is reported first" {
  directions: List<Vec3<F32>> = [
    vec3(0.0, 1.0, 0.0),
    vec3(1.0, -1e-7, 0.0),
    vec3(-1.0, -1e-7, 0.0),
    vec3(0.0, -1e-7, 1.0),
    vec3(0.0, -1e-7, -1.0),
  ]

  dome = directions.map(direction => Ray { direction })
  expect grid_of(dome) fails :one_sided
  expect grid_of(dome + [Ray { direction: vec3(0.0, -1.0, 0.0), weight: 0.0 }]) fails :bad_ray(5)
}

test "rays have to reach well below the horizon" {
  rays = even_rays(2000)
  expect grid_of(rays.filter(ray => ray.direction.y > -0.3)) fails :one_sided
  expect grid_of(rays.filter(ray => ray.direction.y > -0.6)) succeeds
}

test "a direction needs a cover of a twentieth, at any length of ray and scale of weights" {
  (weak, length, scale) = (each(0..6), each(F32(1), 100.0), each(F32(1), 1e38, 1e-30))

  // These go both ways along each axis.
  var rays = cube_map(1).map(ray => Ray { ..ray, weight: scale })
  rays[weak].direction *= length
  rays[weak].weight = 0.27 * scale
  expect grid_of(rays) succeeds
  rays[weak].weight = 0.26 * scale
  expect grid_of(rays) fails :one_sided
}

test "four even rays are enough, and three aren't" {
  for count in 0..=3 { expect grid_of(even_rays(count)) fails :one_sided }
  for count in 4..=300 { expect grid_of(even_rays(count)) succeeds }
}

test "a cube map keeps even light, also without its weights or its bottom face" {
  whole = cube_map(8)
  unweighted = whole.map(ray => Ray { direction: ray.direction })
  open = whole.filter(ray => ray.direction.y > -1.0)
  expect open.size == 5 * 64
  for rays in [whole, unweighted, open] {
    var grid = grid_of(rays)
    grid.add(0, rays.map(_ => gray(100.0)))
    volume = bake(grid, Limit {})
    for normal in test_directions {
      expect volume.light_at(vec3(0.0, 0.0, 0.0), normal).g.is_near(100.0, 0.002)
    }
  }
}

test "the half of the sphere on one side of any plane is refused" (seed: u16) {
  var rng = random.new(seed)
  pole = any_direction(edit rng)
  for rays in [even_rays(2000), even_rays(rng.between(64, 300)), cube_map(8)] {
    expect grid_of(rays.filter(ray => ray.direction.dot(pole) > 0.0)) fails :one_sided
  }
}

// The plain model, which shares no code with the package.
fn least_cover(rays: [Ray]) -> F64 {
  var least = 1.0
  for n in 0..27 {
    normal = vec3(F64(n % 3 - 1), F64(n / 3 % 3 - 1), F64(n / 9 - 1)).normalize() else continue
    var in_front = 0.0, total = 0.0
    for ray in rays {
      cosine = ray.direction.to_f64().normalize_or_zero().dot(normal)
      if cosine > 0.0 { in_front += F64(ray.weight) * cosine }
      total += F64(ray.weight)
    }

    least = min(least, in_front / total)
  }

  least
}

test "any rays are refused just when a direction's cover is under a twentieth" (seed: u16) {
  var rng = random.new(seed)
  scale = F32(10).powi(rng.between(-36, 38))
  rays = List.filled_by(rng.between(1, 24), _ => {
    direction = any_direction(edit rng) * F32(10).powi(rng.between(-37, 37))
    Ray { direction, weight: scale * F32(0.01 + rng.float()) }
  })

  least = least_cover(rays)
  if least < 0.05 - 1e-6 { expect grid_of(rays) fails :one_sided }
  if least > 0.05 + 1e-6 { expect grid_of(rays) succeeds }
}

test "the least cover that's accepted is within a millionth of a twentieth, however rays lean" (
  seed: u16,
) {
  var rng = random.new(seed)
  even = even_rays(rng.between(4, 20))
  direction = any_direction(edit rng)

  // One more ray takes cover from the far side as it gets heavier. This finds the weight that
  // leaves the cover that's wanted.
  for wanted in [0.05 - 1.1e-6, 0.05 + 1.1e-6] {
    var rays = [Ray { direction, weight: 64.0 }] + even, step = F32(32)
    for _ in 0..24 {
      rays[0].weight += if least_cover(rays) > wanted { step } else { -step }
      step /= 2.0
    }

    expect least_cover(rays).is_near(wanted, 1e-7)
    if wanted < 0.05 {
      expect grid_of(rays) fails :one_sided
    } else {
      expect grid_of(rays) succeeds
    }
  }
}
