import random
import ./tests/scenes { gray, layout_of }

fn pair(rays: [Ray]) -> Grid { Grid.new(layout_of([2, 1, 1]), rays) }

// Under a sky of 1 and over a black floor, a matte surface gets (1 + cos tilt) / 2.
fn expect_open_sky(rays: [Ray]) {
  var grid = pair(rays)
  grid.add(0, rays.map(ray => gray(if ray.direction.y > 0.0 { 1.0 } else { 0.0 })))
  for facing, normal in test_directions {
    expect (grid.readings_of(0)[0][facing] - (1.0 + normal.y) / 2.0).abs() < 0.005
  }
}

test "even light comes out as it went in" {
  rays = even_rays(each(6, 33, 500))
  var grid = pair(rays)
  grid.add(7, rays.map(_ => Rgb { r: 1.0, g: 2.0, b: 3.0 }))
  expect grid.rooms == [7]
  for color in 0..3 {
    expect grid.readings_of(0)[color].all(reading => (reading - F32(color + 1)).abs() < 1e-4)
  }
}

test "an open sky gives the textbook answer" { expect_open_sky(even_rays(2000)) }

test "weights make up for rays that crowd at the poles, and lengths don't matter" {
  expect_open_sky(List.filled_by(40 * 40, i => {
    (tilt, turn) = ((F64(i / 40) + 0.5) * pi / 40.0, F64(i % 40) * pi / 20.0)
    direction = vec3(tilt.sin() * turn.cos(), tilt.cos(), tilt.sin() * turn.sin()) * F64(i + 1)
    Ray { direction: direction.to_f32(), weight: F32(tilt.sin()) }
  }))
}

test "a reading is within 0.001% of exact, however many and uneven the samples are" (seed: u16) {
  var rng = random.new(seed)
  rays = even_rays(6 + rng.below(1 << rng.between(4, 13)))
    .map(ray => { Ray { ..ray, weight: F32(0.5 + rng.float()) } })

  // A few of the samples are up to a trillion times as bright as the rest.
  var samples = rays.map(_ => Rgb { r: F32(rng.float()), g: 0.7, b: F32(rng.below(2)) })
  for _ in 0..rng.below(4) {
    samples[rng.below(rays.size)] = gray(F32(10).powi(rng.between(0, 12)))
  }

  var grid = pair(rays)
  grid.add(0, samples)
  for facing, normal in test_directions {
    var sum = vec3(0.0, 0.0, 0.0), total = 0.0
    for i, ray in rays {
      share = max(ray.direction.to_f64().dot(normal.to_f64()), 0.0) * F64(ray.weight)
      sum += vec3(samples[i].r, samples[i].g, samples[i].b).to_f64() * share
      total += share
    }

    for color, exact in [sum.x / total, sum.y / total, sum.z / total] {
      expect (F64(grid.readings_of(0)[color][facing]) - exact).abs() <= 1e-5 * exact
    }
  }
}

test "rays that can't be used are refused" {
  expect pair([]) fails :one_sided
  expect pair(even_rays(64).filter(ray => ray.direction.y > 0.0)) fails :one_sided

  bad = each(F32(0), F32.nan(), F32.infinity())
  expect pair(even_rays(8) + [Ray { direction: vec3(bad, 0.0, 0.0) }]) fails :bad_ray(8)
  expect pair([Ray { direction: vec3(1.0, 0.0, 0.0), weight: bad }]) fails :bad_ray(0)
  expect pair([Ray { direction: vec3(1.0, 0.0, 0.0), weight: -1.0 }]) fails :bad_ray(0)
}

test "a ceiling over a dark floor is dim, and a tilted dome that would miss the floor is refused" {
  rays = even_rays(2000)
  var grid = pair(rays)
  grid.add(0, rays.map(ray => gray(if ray.direction.y > -0.2 { 3000.0 } else { 20.0 })))
  expect test_directions.find_where(normal => normal.y == -1.0) is some(down)
    and grid.readings_of(0)[0][down].is_near(136.0, 1.0)

  expect pair(rays.filter(ray => ray.direction.x + 10.0 * ray.direction.y > 0.0)) fails :one_sided
}

test "a probe that's refused changes nothing" {
  var grid = pair(even_rays(8))
  good = List.filled(8, gray(max_light))
  bad = each(F32(-0.001), F32.nan(), F32.infinity(), 2e30)
  sample =
    each(Rgb { ..gray(1.0), r: bad }, Rgb { ..gray(1.0), g: bad }, Rgb { ..gray(1.0), b: bad })
  expect grid.add(1, good[..7] + [sample]) fails :bad_sample(7)
  expect grid.add(2, good[..7]) fails :sample_count
  grid.add(3, good)
  grid.add(4, good)
  expect grid.add(5, good) fails :grid_full
  expect grid.rooms == [3, 4] and grid.numbers == [1, 2] and grid.readings.size == 3
}

test "a bad sample is found wherever it is among many" {
  var grid = pair(even_rays(37)), samples = List.filled(37, gray(-0.0))
  (at, bad) = (each(0..37), each(F32(-1e-44), F32.nan(), max_light.nextafter(2e30)))
  for sample in [
    Rgb { ..gray(1.0), r: bad },
    Rgb { ..gray(1.0), g: bad },
    Rgb { ..gray(1.0), b: bad },
  ] {
    samples[at] = sample
    expect grid.add(1, samples) fails :bad_sample(at)
  }

  samples[at] = gray(max_light)
  grid.add(1, samples)
}

test "a grid that could never be filled can still be started" {
  layout = layout_of([65_535; 3])
  var grid = Grid.new(layout, even_rays(8))
  grid.add(1, List.filled(8, gray(1.0)))
}

test "a probe is only dark if every sample is" {
  var grid = pair(even_rays(37)), samples = List.filled(37, gray(0.0))
  grid.add(1, samples)
  faint: F32 = 1e-40
  samples[each(0..37)] = each(
    Rgb { ..gray(0.0), r: faint },
    Rgb { ..gray(0.0), g: faint },
    Rgb { ..gray(0.0), b: faint },
  )
  grid.add(1, samples)
  expect grid.readings_of(0) == [[0.0; test_count]; 3]
  expect grid.readings_of(1) == diffuse(samples, grid.shares)
    and grid.readings_of(1) != grid.readings_of(0)
}

test "a relit grid's dark probes share their readings too" {
  var grid = pair(even_rays(8)), faint = darkness
  for room in [u16(1), 2] { grid.add(room, List.filled(8, gray(1.0))) }
  faint[each(0..3)][each(0..test_count)] = 1e-45
  relit = grid.relit(probe => if probe == 0 { darkness } else { faint })
  expect relit.numbers == [0, 1] and relit.readings == [darkness, faint]
}
