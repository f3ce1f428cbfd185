// What an audit counts, and what it refuses.

import baked_light {
  Grid, Layout, Limit, Rgb, Room, audit, bake, decode, encode, even_rays, test_directions,
}
import random
import vectors { Vec3, vec3 }
import ./flats { gray_grid, gray_grid_by, is_gray }
import ./plain { model_of }
import ./scenes { Recipe, gray, layout_of, original_light }

test "an audit finds the worst error, and counts the probes that are over a limit" {
  grid = gray_grid_by(layout_of([9, 9, 9]), at => {
    (0, if at == vec3(3.0, 5.0, 1.0) { 1.1 } else { 1.0 })
  })

  volume = bake(grid, Limit { absolute: 0.2 })
  found = audit(grid, volume, Limit { absolute: 0.2 })
  expect found.coarse_probes == 729 and found.probes_over_limit == 0
  expect (found.worst_error - 0.1).abs() < 1e-4
  expect audit(grid, volume, Limit { absolute: 0.05 }).probes_over_limit == 1
}

// Room 1 is sunny up to x = 3, and dim from this probe on.
fn sunny_and_dim(first_dim: F32) -> Grid {
  gray_grid_by(layout_of([17, 1, 1]), at => {
    if at.x < 4.0 { (1, 100_000.0) } else if at.x < first_dim { (0, 0.0) } else { (1, 0.5) }
  })
}

const strict = Limit { absolute: 0.01, relative: 0.02 }

test "an audit counts a dim probe whose light comes back black in the next brick" {
  grid = sunny_and_dim(8.0)
  volume = bake(grid, strict)
  expect volume.light_in(1, vec3(7.5, 0.0, 0.0), vec3(1.0, 0.0, 0.0)) == gray(0.0)
  found = audit(grid, each(volume, decode(encode(volume))), strict)
  expect found.probes_over_limit == 1 and found.worst_error.is_near(0.5, 0.001)
}

test "an audit counts a probe that comes back black once, unless the limit allows the loss" {
  (first_dim, count) = each((7, 2), (8, 1), (9, 1), (10, 0))
  (grid, loose) = (sunny_and_dim(F32(first_dim)), Limit { absolute: 1.0, relative: 0.02 })
  expect audit(grid, bake(grid, strict), strict).probes_over_limit == count
  expect audit(grid, bake(grid, loose), loose).probes_over_limit == 0
}

test "an audit counts just the probes by which some surface comes back wrong" (seed: u16) {
  // Each probe is sunny, dim or in a wall, and the walls are too thick to light from both sides.
  var rng = random.new(seed), levels = List<F32>(), counts = [1, 1, 1]
  while levels.size < 20 {
    levels.grow_by(rng.between(1, 6), if rng.chance(0.3) { 100_000.0 } else { 0.5 })
    levels.grow_by(rng.between(4, 6), 0.0)
  }

  axis = rng.below(3)
  counts[axis] = levels.size
  grid = gray_grid(layout_of(counts), levels.map(level => (Room(Int(level > 0.0)), level)))
  volume = bake(grid, strict)
  var wrong = 0
  for probe, level in levels {
    if level == 0.0 { continue }

    // A lookup that's a hair short of a brick's face reads the brick before it.
    wrong += Int([F32(-1.001), -1.0, -0.001, 0.0, 0.999, 1.0].any(offset => {
      point = probe + offset.round().to_int_clamped()
      if point != probe and levels.get(point) != 0.0 { return false }
      position = grid.layout.position(probe) + vec3(offset, offset, offset)
      light = volume.light_in(1, position, vec3(1.0, 0.0, 0.0)) else panic("it's beside a probe")
      (light.g - level).abs() > strict.absolute + strict.relative * level
    }))
  }

  expect audit(grid, volume, strict).probes_over_limit == wrong
}

test "a faint color loses its direction beside a strong one, and an audit counts that" {
  (rays, limit) = (even_rays(4000), Limit { absolute: 1.0, relative: 0.02 })
  var grid = Grid.new(layout_of([1, 1, 1]), rays)
  grid.add(1, rays.map(ray => {
    Rgb { r: 3000.0 * (1.0 + ray.direction.x), g: 0.0, b: 10.0 * (1.0 + ray.direction.y) }
  }))

  volume = bake(grid, limit)
  expect volume.light_at(Vec3.zero(), vec3(0.0, each(F32(1), -1.0), 0.0)).b.is_near(10.0, 0.1)
  expect audit(grid, volume, limit).probes_over_limit == 1
}

test "a sharp sun lights the side that faces away from it, and an audit counts that" {
  (rays, limit) = (even_rays(4000), Limit { absolute: 1.0, relative: 0.02 })
  var grid = Grid.new(layout_of([1, 1, 1]), rays)
  grid.add(1, rays.map(ray => gray(if ray.direction.y > 0.995 { 1e6 } else { 20.0 })))
  volume = bake(grid, limit)
  expect is_gray(volume.light_at(Vec3.zero(), vec3(0.0, -1.0, 0.0)), 1003.0, allowed: 0.5)
  expect audit(grid, volume, limit).probes_over_limit == 1
}

test "an audit's numbers are those that the original samples give" (recipe: Recipe, allowed: u8) {
  scene = recipe.scene()
  grid = scene.grid()
  volume = bake(grid, Limit { absolute: 0.1, relative: 0.1 })
  var errors = List.filled(scene.rooms.size, 0.0)
  for seen in model_of(recipe).load(encode(volume)).sightings() {
    (probe, lights) = (seen.probe, seen.lights)
    for facing, light in lights {
      exact = original_light(scene, probe, test_directions[facing])
      error = (vec3(light.r, light.g, light.b).to_f64() - exact).max_abs_component()
      errors[probe] = max(errors[probe], error)
    }
  }

  // The package keeps the originals in 32-bit floats.
  peak =
    scene.samples.flatten().map(sample => max(sample.g, sample.b)).max() else panic("no probes")
  rounding = 1e-6 * F64(peak)
  limit = Limit { absolute: F32(allowed) / 500.0 }
  found = audit(grid, volume, limit)
  expect errors.max() is some(worst) and F64(found.worst_error).is_near(worst, rounding)
  expect errors.count(error => error > F64(limit.absolute) + rounding) <= found.probes_over_limit
  expect errors.count(error => error > F64(limit.absolute) - rounding) >= found.probes_over_limit
  expect found.coarse_probes
    == List.filled_by(errors.size, probe => Int(volume.is_coarse(probe))).sum()
}

test "thinning puts no more probes over the limit than full detail does" (recipe: Recipe) {
  grid = recipe.scene().grid()
  limit = Limit { absolute: 0.03, relative: 0.02 }
  volume = bake(grid, limit)
  thinned = audit(grid, volume, limit)
  expect thinned.probes_over_limit <= audit(grid, bake(grid, Limit {}), limit).probes_over_limit
  unthinned = model_of(recipe).load(encode(volume)).sightings().filter(seen => not seen.is_coarse)
  expect thinned.probes_over_limit <= Set.of(unthinned.map(seen => seen.probe)).size
}

test "an audit doesn't pass a volume that it hasn't compared" {
  (layout, probes) = (layout_of([9, 9, 9]), List.filled_by(729, probe => (Room(0), F32(probe % 9))))
  volume = bake(gray_grid(layout, probes), Limit { absolute: 10.0 })
  grid = gray_grid(layout, probes[..each(0, 728)])
  expect audit(grid, volume, Limit {}) fails :other_grid
}

test "an audit refuses another model's volume" {
  (counts, wall) = each(([2, 2, 2], F32(9)), ([81, 9, 1], 81.0), ([9, 9, 9], 8.0))
  grid = gray_grid_by(layout_of([9, 9, 9]), _ => (0, 1.0))
  other = gray_grid_by(layout_of(counts), at => (if at.x < wall { 0 } else { 1 }, 1.0))
  expect audit(grid, bake(other, Limit {}), Limit {}) fails :other_grid
}

fn dim_row(origin: F32 = 0.0, step: F32 = 1.0) -> Grid {
  layout = Layout.new(vec3(origin, 0.0, 0.0), vec3(step, 1.0, 1.0), [4, 1, 1])
  gray_grid_by(layout, _ => (1, 20.0))
}

test "an audit takes a grid that's made alike, but not one with another origin or spacing" {
  limit = Limit { absolute: 1.0 }
  volume = bake(dim_row(), limit)
  expect audit(dim_row(), volume, limit).probes_over_limit == 0
  expect audit(dim_row(origin: 1.0), volume, limit) fails :other_grid
  expect audit(dim_row(step: 2.0), volume, limit) fails :other_grid
}

test "a bake and an audit refuse a negative limit in the same words" {
  (grid, negative) = (dim_row(), Limit { absolute: -1.0 })
  volume = bake(grid, Limit { absolute: 1.0 })
  words = "the error limit has to be finite and not negative"
  expect bake(grid, negative) fails refusal and "{refusal}" == words
  expect audit(grid, volume, negative) fails refusal and "{refusal}" == words
}
