// How far a bake thins each brick, and that it keeps to the limit.

import baked_light { Limit, Volume, audit, bake, test_directions }
import random
import vectors { Vec3, vec3 }
import ./flats { gray_grid, gray_grid_by }
import ./scenes { Recipe, Scene, gray, layout_of, original_light }

fn expect_within(limit: Limit, scene: Scene, volume: Volume, probe: Size) {
  for normal in test_directions {
    light = volume.light_at(scene.layout.position(probe), normal)
    exact = original_light(scene, probe, normal)
    for (found, original) in [(light.r, exact.x), (light.g, exact.y), (light.b, exact.z)] {
      // The package keeps the original in 32-bit floats, which accounts for the millionth.
      allowed = F64(limit.absolute) + (F64(limit.relative) + 1e-6) * original
      expect (F64(found) - original).abs() <= allowed
    }
  }
}

fn brick(light: fn(Vec3<F32>) -> F32) -> Scene {
  Scene.new(layout_of([9, 9, 9]), _ => 0, (_, at, _) => gray(light(at)))
}

test "every probe of a coarse brick is within the limit" (
  recipe: Recipe,
  absolute: u8,
  relative: u8,
) {
  limit = Limit { absolute: F32(absolute) / 500.0, relative: F32(relative) / 1000.0 }
  scene = recipe.scene()
  volume = bake(scene.grid(), limit)
  for probe in 0..scene.rooms.size {
    if volume.is_coarse(probe) { expect_within(limit, scene, volume, probe) }
  }
}

test "a brick keeps just the detail that each axis needs" {
  limit = Limit { absolute: 0.01 }
  expect bake(brick(_ => 1.0).grid(), limit).node_count() == 1
  expect bake(brick(at => at.y).grid(), limit).node_count() == 2
  expect bake(brick(at => at.x + (at.z - 4.0).abs()).grid(), limit).node_count() == 2 * 3
  expect bake(brick(at => at.x * at.x + at.y).grid(), limit).node_count() == 9 * 2
}

test "one bright probe is never thinned away" {
  hot = each(vec3(0.0, 0.0, 0.0), vec3(3.0, 5.0, 1.0), vec3(8.0, 8.0, 8.0)).to_f32()
  scene = brick(at => if at == hot { 1.11 } else { 1.0 })
  limit = Limit { absolute: 0.1 }
  volume = bake(scene.grid(), limit)
  expect volume.node_count() > 1
  for probe in 0..729 { expect_within(limit, scene, volume, probe) }
  expect bake(scene.grid(), Limit { absolute: 0.12 }).node_count() == 1
}

test "a wall doesn't stop the even rooms on each side from being thinned" {
  slant = each(F32(0), 1.0)
  scene = Scene.new(
    layout_of([9, 9, 9]),
    at => if at.x + slant * at.z < 5.5 { 1 } else { 2 },
    (room, _, _) => gray(if room == 1 { 1000.0 } else { 1.0 }),
  )

  limit = Limit { relative: 0.001 }
  volume = bake(scene.grid(), limit)
  expect volume.node_count() == 2
  for probe in 0..729 {
    expect volume.is_coarse(probe)
    expect_within(limit, scene, volume, probe)
  }
}

test "a brick keeps full detail if harmonics alone miss the limit" {
  beam = Scene.new(layout_of([3, 3, 3]), _ => 0, (_, _, ray) => gray(F32(Int(ray.z > 0.9))))
  volume = bake(beam.grid(), Limit { absolute: 0.001 })
  expect volume.node_count() == 27 and not volume.is_coarse(0)
}

test "a limit that makes no sense is refused" {
  grid = gray_grid(layout_of([1, 1, 1]), [(0, 1.0)])
  bad = each(F32(-0.1), F32.nan(), F32.infinity())
  limit = each(Limit { absolute: bad }, Limit { relative: bad })
  expect bake(grid, limit) fails :bad_limit
  expect audit(grid, bake(grid, Limit {}), limit) fails :bad_limit
}

test "a bright probe on the face between two bricks is kept by both" {
  hot = vec3(8.0, 1.0, 0.0).to_f32()
  grid = gray_grid_by(layout_of([17, 4, 1]), at => (0, if at == hot { 1.2 } else { 1.0 }))
  volume = bake(grid, Limit { absolute: 0.1 })
  off_the_face = vec3(hot.x.nextafter(each(F32(0), 16.0)), hot.y, hot.z)
  expect (volume.light_at(off_the_face, vec3(0.0, 1.0, 0.0)).g - 1.2).abs() <= 0.1
}

test "any probe on a brick's face, edge or corner is within the limit from every side" (seed: u16) {
  var rng = random.new(seed)
  steps = [0, 1, 2].map(_ => F32(if rng.chance(0.6) { 8 } else { rng.below(10) }))
  hot = vec3(steps[0], steps[1], steps[2])
  grid = gray_grid_by(layout_of([11; 3]), at => (0, if at == hot { 1.2 } else { 1.0 }))
  volume = bake(grid, Limit { absolute: 0.1 })
  for side in test_directions {
    expect (volume.light_at(hot + side * 1e-5, side).g - 1.2).abs() <= 0.1
  }
}

test "the test directions go to a cube's faces, edges and corners" {
  step = vec3(F32(each(-1..=1)), F32(each(-1..=1)), F32(each(-1..=1)))
  found = test_directions.count(direction => (direction * step.length() - step).length() < 1e-6)
  expect found == if step.length() == 0.0 { 26 } else { 1 }
}
