import baked_light { Grid, Limit, Rgb, Surface, bake, decode, encode, even_rays }
import random
import vectors { Vec3, vec3 }
import ./flats { Flat, gray_grid, gray_grid_by, is_gray }
import ./scenes { Recipe, Scene, any_direction, gray, layout_of, point_around }

const up: Vec3<F32> = vec3(0.0, 1.0, 0.0)
const limit = Limit { absolute: 0.02, relative: 0.03 }

test "a dark room stays black beside a sunny one" {
  // The wall is tried inside a brick, and on each side of the face between two.
  wall = each(F32(0.5), 3.5, 7.5, 8.5, 10.5)
  grid =
    gray_grid_by(layout_of([12, 2, 2]), at => if at.x < wall { (1, 100_000.0) } else { (2, 0.0) })
  volume = bake(grid, limit)

  expect volume.light_at(vec3(wall + 0.01, 0.5, 0.5), up) == gray(0.0)
  expect volume.light_at(vec3(wall - 0.01, 0.5, 0.5), up).r.is_near(100_000.0, 10.0)

  // The real wall may be just beside the sunny probe.
  expect volume.room_at(vec3(wall - 0.49, 0.5, 0.5)) == 1
  expect volume.light_in(2, vec3(wall - 0.49, 0.5, 0.5), up) == gray(0.0)
  expect volume.light_in(3, vec3(wall, 0.5, 0.5), up) is none
}

test "relighting the other rooms changes nothing in this one" (recipe: Recipe) {
  var rng = random.new(recipe.seed), scene = recipe.scene()
  before = bake(scene.grid(), limit)
  room = scene.rooms[rng.below(scene.rooms.size)]
  for probe, edit samples in scene.samples {
    if scene.rooms[probe] != room { samples.fill(gray(F32(rng.float()) * 1e6)) }
  }

  after = bake(scene.grid(), limit)
  for probe in 0..scene.rooms.size {
    (point, normal) = (point_around(scene.layout, probe, edit rng), any_direction(edit rng))
    expect after.light_in(room, point, normal) == before.light_in(room, point, normal)
    expect after.stepped_light_in(room, point, normal)
      == before.stepped_light_in(room, point, normal)
  }
}

test "labels come back exactly, and each room has light within a step of it" (recipe: Recipe) {
  var rng = random.new(recipe.seed)
  scene = recipe.scene()
  volume = bake(scene.grid(), limit)
  for probe, room in scene.rooms {
    expect volume.room_of(probe) == room
    expect volume.room_at(scene.layout.position(probe)) == room

    point = point_around(scene.layout, probe, edit rng)
    expect volume.light_in(room, point, up) is not none
    expect volume.light_in(volume.room_at(point), point, up) == volume.light_at(point, up)
  }
}

test "a batch gets the answers of single lookups" (recipe: Recipe) {
  var rng = random.new(recipe.seed)
  scene = recipe.scene()
  volume = bake(scene.grid(), limit)
  surfaces = List.filled_by(each(0, 1, 64, 150), i => {
    position = point_around(scene.layout, rng.below(scene.rooms.size), edit rng)
    room = if i % 7 == 6 { 9 } else { scene.rooms[rng.below(scene.rooms.size)] }
    Surface { room, position, normal: any_direction(edit rng) }
  })

  var lights = List<Rgb?>.filled(surfaces.size, gray(-1.0))
  volume.light_each(surfaces, edit lights)
  expect lights == surfaces.map(at => volume.light_in(at.room, at.position, at.normal))
}

test "light is blended between the probes of one room" {
  scene = Scene.new(layout_of([11, 10, 3]), _ => 0, (_, at, _) => Rgb { r: at.x, g: at.y, b: at.z })

  volume = bake(scene.grid(), limit)

  point = vec3(each(F32(0.25), 7.9, 9.5), each(F32(3.3), 8.75), 1.5)
  light = volume.light_at(point, up)
  expect (vec3(light.r, light.g, light.b) - point).length() < 1e-3
}

test "light is a finite number from zero up, whatever is asked" (
  position: Vec3<F32>,
  normal: Vec3<F32>,
) {
  // A single ray as bright or as faint as can be overshoots the most.
  level = each(F32(1e30), 1.0, 1e-44)
  scene = Scene.new(
    layout_of([2, 2, 2]),
    at => if at.x + at.y + at.z > 1.5 { 1 } else { 0 },
    (_, at, ray) => gray(if ray.z > 0.9 and at.x == 0.0 { level } else { 0.0 }),
  )

  volume = bake(scene.grid(), limit)

  odd = [F32.nan(), F32.infinity(), F32.min_value(), 1e-20].map(n => vec3(n, -n, n))
  for point in odd + [position] {
    for facing in odd + baked_light.test_directions + [normal] {
      light = volume.light_at(point, facing)
      expect [light.r, light.g, light.b].all(color => color >= 0.0 and color.is_finite())
    }
  }
}

test "a grid that isn't full can't be baked" {
  grid = gray_grid(layout_of([2, 2, 1]), [(0, 1.0)])
  expect bake(grid, limit) fails :missing_probes(3)
}

test "the brightest light there can be is baked and loaded, from any number of rays" {
  rays = even_rays(each(6, 20_000))
  lowest = each(F32(-1), 0.0, 0.6)
  var grid = Grid.new(layout_of([2, 1, 1]), rays)
  grid.add(0, rays.map(ray => gray(if ray.direction.z >= lowest { 1e30 } else { 0.0 })))
  grid.add(0, rays.map(_ => gray(1e30)))
  volume = decode(encode(bake(grid, limit)))
  expect volume.light_at(vec3(1.0, 0.0, 0.0), up).r.is_near(1e30, 1e27)
}

test "a normal's length doesn't matter, unless it's too long or short to square" {
  scene = Scene.new(layout_of([1, 1, 1]), _ => 0, (_, _, ray) => gray(2.0 + ray.y))
  (volume, at) = (bake(scene.grid(), limit), scene.layout.position(0))
  (facing, average) = (volume.light_at(at, up).r, volume.light_at(at, up * 0.0).r)
  expect facing > average + 0.5
  expect volume.light_at(at, up * each(F32(2e-19), 3.0, 1e19)).r.is_near(facing, 1e-5)
  expect volume.light_at(at, up * each(F32(1e-20), 1e20)).r == average
}

test "just halfway between probes that are 850 apart, a position is in the higher one's room" {
  layout = layout_of([4, 1, 1], step: 850.0)
  flat = Flat.new(layout, at => if at.x < 1000.0 { (1, 3000.0) } else { (2, 20.0) })
  halfway = vec3(F32(1275), 0.0, 0.0)
  for volume in [flat.volume, decode(encode(flat.volume))] {
    expect volume.room_at(halfway) == 2
    expect is_gray(volume.light_at(halfway, vec3(1.0, 0.0, 0.0)), 20.0, flat.allowed(20.0))
  }
}

test "a position outside the grid gets the nearest end's room and light, and NaN the low end's" {
  flat = Flat.new(layout_of([4, 1, 1]), at => if at.x < 2.0 { (65_535, 3000.0) } else { (0, 20.0) })
  low = vec3(each(F32(-5), -F32.infinity(), F32.nan()), 0.0, 0.0)
  expect flat.volume.room_at(low) == 65_535
  expect is_gray(flat.volume.light_at(low, up), 3000.0, flat.allowed(3000.0))

  high = each(vec3(F32(100), 0.0, 0.0), vec3(F32.infinity(), 0.0, 0.0), vec3(3.0, F32.nan(), -7.0))
  expect flat.volume.room_at(high) == 0
  expect is_gray(flat.volume.light_at(high, up), 20.0, flat.allowed(20.0))
}
