// The light on surfaces that are past a room's last probe.

import baked_light { BadLayout, Layout, Limit, Rgb, Room, Surface, bake, decode, encode }
import random
import vectors { Vec3, vec3 }
import ./flats { Flat, gray_grid, gray_grid_by, is_gray }
import ./scenes { Recipe, Scene, any_direction, layout_of, spacing }

test "a wall on a round measurement is lit from both sides" {
  flat = Flat.new(layout_of([17, 7, 9], step: 0.5), at => if at.x < 4.0 {
    (1, 3000.0)
  } else {
    (2, 20.0)
  })

  flat.expect_gray(1, vec3(4.0, 1.5, 2.0), 3000.0)
  flat.expect_gray(1, vec3(4.1, 1.5, 2.0), 3000.0)
  flat.expect_gray(2, vec3(4.0, 1.5, 2.0), 20.0)
  expect flat.volume.light_in(9, vec3(4.0, 1.5, 2.0), vec3(1.0, 0.0, 0.0)) is none
}

test "a wall that has probes inside it is lit from both sides" {
  flat = Flat.new(layout_of([17, 7, 9], step: 0.5), at => {
    if at.x < 4.0 { (1, 3000.0) } else if at.x == 4.0 { (0, 0.0) } else { (2, 20.0) }
  })

  flat.expect_gray(1, vec3(4.0, 1.5, 2.0), 3000.0)
  flat.expect_gray(2, vec3(4.0, 1.5, 2.0), 20.0)
  flat.expect_gray(2, vec3(3.9, 1.5, 2.0), 20.0)
}

test "a ceiling, an edge and a corner get their own room's light" {
  flat = Flat.new(layout_of([17, 17, 17], step: 0.5), at => {
    if at.x < 4.0 and at.y < 4.0 and at.z < 4.0 { (1, 3000.0) } else { (2, 0.0) }
  })

  flat.expect_gray(1, vec3(2.0, 4.0, 2.0), 3000.0)
  flat.expect_gray(1, vec3(2.0, 2.0, 4.0), 3000.0)
  flat.expect_gray(1, vec3(4.0, 4.0, 2.0), 3000.0)
  flat.expect_gray(1, vec3(4.0, 4.0, 4.0), 3000.0)
  flat.expect_gray(2, vec3(4.0, 4.0, 4.0), 0.0)
}

test "a wall is lit wherever it falls, with a spacing that floats can't hold" {
  w = F32(each(1..=32))
  flat = Flat.new(layout_of([33, 2, 2], step: 0.3), at => {
    if at.x < 0.3 * (w - 0.5) { (1, 3000.0) } else { (2, 20.0) }
  })

  flat.expect_gray(1, vec3(0.3 * w, 0.0, 0.0), 3000.0)
  flat.expect_gray(2, vec3(0.3 * w - 0.3, 0.0, 0.0), 20.0)
}

test "a wardrobe's front and back each get the light on their own side" {
  flat = Flat.new(layout_of([17, 7, 9], step: 0.5), at => {
    if at.x < 4.0 { (1, 3000.0) } else if at.x <= 5.5 { (0, 0.0) } else { (1, 20.0) }
  })

  flat.expect_gray(1, vec3(4.0, 1.5, 2.0), 3000.0)
  flat.expect_gray(1, vec3(5.5, 1.5, 2.0), 20.0)
}

test "thinning doesn't blend a wardrobe's front with its back" {
  // Two nodes are enough for the room's own probes, which are at the two ends of one brick.
  flat = Flat.new(layout_of([9, 1, 1]), at => {
    if at.x == 0.0 { (1, 3000.0) } else if at.x < 8.0 { (0, 0.0) } else { (1, 20.0) }
  })

  flat.expect_gray(1, vec3(1.0, 0.0, 0.0), 3000.0)
  flat.expect_gray(1, vec3(7.0, 0.0, 0.0), 20.0)
}

test "a thin tabletop gets the light of the side that it faces, if it's looked up a step out" {
  flat = Flat.new(layout_of([3, 9, 3], step: 0.25), at => {
    if at.y < 0.75 { (1, 20.0) } else if at.y == 0.75 { (0, 0.0) } else { (1, 3000.0) }
  })

  thickness = each(F32(0), 0.05, 0.2)
  flat.expect_gray(1, vec3(0.3, 0.75 + thickness / 2.0 + 0.25, 0.3), 3000.0)
  flat.expect_gray(1, vec3(0.3, 0.75 - thickness / 2.0 - 0.25, 0.3), 20.0)
}

test "a tabletop between two rows of probes gets a blend, and each side's own light a step out" {
  flat =
    Flat.new(layout_of([3, 9, 3], step: 0.25), at => (1, if at.y < 0.875 { 20.0 } else { 3000.0 }))
  flat.expect_gray(1, vec3(0.3, 0.875, 0.3), 1510.0)
  flat.expect_gray(1, vec3(0.3, 0.875 + 0.25, 0.3), 3000.0)
  flat.expect_gray(1, vec3(0.3, 0.875 - 0.25, 0.3), 20.0)
}

test "the wall beside a pillar in a corner gets the light on its own side of the pillar" {
  // The room is 3 by 3 probes, without the one at (2, 2).
  flat = Flat.new(layout_of([5, 5, 1]), at => {
    is_outside = at.x > 2.0 or at.y > 2.0 or at.x + at.y == 4.0
    if is_outside { (0, 0.0) } else if at.y < 2.0 { (1, 3000.0) } else { (1, 20.0) }
  })

  flat.expect_gray(1, vec3(3.0, 2.0, 0.0), 3000.0)
  flat.expect_gray(1, vec3(2.0, 3.0, 0.0), 20.0)
}

test "a room has light within a step and a quarter of each of its probes" (recipe: Recipe) {
  var rng = random.new(recipe.seed), surfaces = List<Surface>()
  scene = recipe.scene()
  volume = decode(encode(bake(scene.grid(), Limit { absolute: 0.02, relative: 0.03 })))
  for probe, room in scene.rooms {
    // Between them, the eight farthest points are in every brick that a nearer one could be.
    for corner in 0..8 {
      steps = [1, 2, 4].map(bit => if corner & bit == 0 { F32(-1.25) } else { 1.25 })
      offset = vec3(steps[0] * spacing.x, steps[1] * spacing.y, steps[2] * spacing.z)
      position = scene.layout.position(probe) + offset
      surfaces.push(Surface { room, position, normal: any_direction(edit rng) })
    }
  }

  var lights = List<Rgb?>.filled(surfaces.size, none)
  volume.light_each(surfaces, edit lights)
  for i, at in surfaces {
    expect lights[i] is not none and lights[i] == volume.light_in(at.room, at.position, at.normal)
  }
}

test "a room has no light ten steps from its probes" {
  own = F32(each(0..33))
  flat = Flat.new(layout_of([33, 1, 1]), at => if at.x == own { (1, 3000.0) } else { (2, 20.0) })
  for quarter in 0..=128 {
    position = vec3(F32(quarter) / 4.0, 0.0, 0.0)
    if (position.x - own).abs() < 10.0 { continue }
    expect flat.volume.light_in(1, position, vec3(0.0, 1.0, 0.0)) is none
  }
}

// The plain model, which knows nothing of bricks. Of the room's probes that are within a step of
// this one along every axis, returns the nearest in the layout's units, and the first of equals.
fn plain_source(scene: Scene, room: Room, probe: Size) -> Size? {
  var found = List<(Size, F32)>()
  here = scene.layout.position(probe)
  for other, label in scene.rooms {
    if label != room { continue }
    steps = (scene.layout.position(other) - here).over(spacing).map(n => n.round())
    if steps.max_abs_component() <= 1.0 { found.push((other, steps.times(spacing).length())) }
  }

  found.min_by(neighbor => neighbor.1).map(neighbor => neighbor.0)
}

fn expect_light_from_sources(recipe: Recipe, limit: Limit) {
  // Harmonics hold light exactly if it's the same from all around.
  var rng = random.new(recipe.seed), scene = recipe.scene()
  for edit samples in scene.samples { samples.fill(samples[0]) }
  peak = scene.samples.map(samples => max(samples[0].g, samples[0].b)).max() else panic("no probes")
  volume = bake(scene.grid(), limit)
  for room in Set.of(scene.rooms) {
    for probe, label in scene.rooms {
      if label == room { continue }
      source = plain_source(scene, room, probe) else continue
      expect volume.light_in(room, scene.layout.position(probe), any_direction(edit rng))
          is some(light)
        and meets_limit(limit, peak / 30_000.0, light, scene.samples[source][0])
    }
  }
}

fn meets_limit(limit: Limit, rounding: F32, found: Rgb, original: Rgb) -> Bool {
  [(found.r, original.r), (found.g, original.g), (found.b, original.b)].all(((color, exact)) => {
    (color - exact).abs() <= limit.absolute + limit.relative * exact + rounding
  })
}

test "one step past a room's probes, its light is that of the nearest of them" (recipe: Recipe) {
  expect_light_from_sources(recipe, Limit {})
}

test "one step past a room's probes, thinned light is within the limit of the nearest of them" (
  recipe: Recipe,
  absolute: u8,
  relative: u8,
) {
  limit = Limit { absolute: F32(absolute) / 500.0, relative: F32(relative) / 1000.0 }
  expect_light_from_sources(recipe, limit)
}

test "any wardrobe's front and back get the light on their own side" {
  (axis, front, depth) = (each(0..3), F32(each(1..=10)), F32(each(2..=9)))
  along = [vec3(1.0, 0.0, 0.0), vec3(0.0, 1.0, 0.0), vec3(0.0, 0.0, 1.0)][axis].to_f32()
  back = front + depth - 1.0
  var counts = [1, 1, 1]
  counts[axis] = 20
  flat = Flat.new(layout_of(counts), at => {
    step = at.dot(along)
    if step < front { (1, 3000.0) } else if step <= back { (0, 0.0) } else { (1, 20.0) }
  })

  flat.expect_gray(1, along * front, 3000.0)
  flat.expect_gray(1, along * back, 20.0)

  // So does a skirting board, if the next probe in is also nearer to that side than to the other.
  if depth >= 4.0 {
    flat.expect_gray(1, along * (front + 0.25), 3000.0)
    flat.expect_gray(1, along * (back - 0.25), 20.0)
  }
}

test "the limit holds one step past a room, where floats put its last probes short of their step" {
  // The probes at x = 3 land 0.007 of a step short. There a thinned patch gives 299.3, which is
  // near enough to the dim one's 289.5, but from there to the wall it would give 300.
  layout = Layout.new(vec3(1e5, 0.0, 0.0), vec3(0.2506, 1.0, 1.0), [5, 3, 1])
  grid = gray_grid_by(layout, at => {
    x = ((at.x - 1e5) / 0.2506).round()
    (if at.x < 100_000.9 { 1 } else { 2 }, if x == 3.0 and at.y == 0.0 { 289.5 } else { 100.0 * x })
  })

  volume = bake(grid, Limit { absolute: 10.0 })
  light = volume.light_in(1, layout.position(4), vec3(-1.0, 0.0, 0.0)) else panic("no light")
  expect (light.g - 289.5).abs() <= 10.0
}

// Probes 6 and 7 are in a wardrobe, with 20 in front of it and 3000 behind.
fn wardrobe_at(origin: F32, step: F32) -> Flat {
  Flat.new(Layout.new(vec3(origin, 0.0, 0.0), vec3(step, step, step), [12, 1, 1]), at => {
    probe = ((at.x - origin) / step).round()
    if probe < 6.0 { (1, 20.0) } else if probe < 8.0 { (0, 0.0) } else { (1, 3000.0) }
  })
}

test "a grid is refused where floats would light a wardrobe's front from behind" {
  expect wardrobe_at(each(F32(325_000), 1e6), 0.3) fails BadLayout.too_far_out
}

test "a wardrobe's front gets nearly its own light in a grid that's 1000 from zero" {
  Flat { volume, limit } = wardrobe_at(1000.0, 0.3)
  allowed = limit.absolute + limit.relative * 20.0
  expect volume.light_in(1, volume.layout.position(6), vec3(1.0, 0.0, 0.0)) is some(light)
    and 19.9 - allowed <= light.g <= 20.5 + allowed
}

test "a wardrobe's front gets its own light far from zero, if floats hold the spacing exactly" {
  flat = wardrobe_at(325_000.0, 0.25)
  flat.expect_gray(1, flat.volume.layout.position(6), 20.0)
}

test "in any grid that's accepted, a wardrobe lets through at most a hundredth of the light" (
  seed: u16,
) {
  var rng = random.new(seed), counts = [1, 1, 1]
  axis = rng.below(3)
  counts[axis] = 20
  along = [vec3(1.0, 0.0, 0.0), vec3(0.0, 1.0, 0.0), vec3(0.0, 0.0, 1.0)][axis].to_f32()
  (step, front) = (F32(0.05 + rng.float()), rng.between(1, 17))

  // Grids begin to be refused at about 200,000 steps from zero.
  origin = along * (step * F32(F64(10).pow(4.0 + 2.5 * rng.float())) * each(F32(1), -1.0))
  layout = Layout.new(origin, vec3(step, step, step), counts) catch :too_far_out { return }
  flat = Flat.new(layout, at => {
    probe = ((at - origin).dot(along) / step).round().to_int_clamped()
    if probe < front { (1, 20.0) } else if probe < front + 2 { (0, 0.0) } else { (1, 3000.0) }
  })

  for (probe, level) in [(front, F32(20)), (front + 1, F32(3000))] {
    allowed = max(2980.0 / 100.0 + 0.03, flat.limit.absolute + flat.limit.relative * level)
    expect flat.volume.light_in(1, layout.position(probe), along) is some(light)
      and (light.g - level).abs() <= allowed
  }
}

const uneven: Vec3<F32> = vec3(0.25, 1.0, 0.25)

test "a wall cabinet's front gets the light just in front of it, and not that far below" {
  flat = Flat.new(Layout.new(vec3(0.0, 0.0, 0.0), uneven, [9, 4, 9]), at => {
    if at.x <= 0.5 and at.y == 2.0 { return (0, 0.0) }
    (1, if at.x <= 0.5 and at.y <= 1.0 { 20.0 } else { 3000.0 })
  })

  flat.expect_gray(1, vec3(0.5, 2.0, 1.0), 3000.0)
  flat.expect_gray(1, vec3(0.25, 1.4, 1.0), 20.0)
}

test "two short steps can be nearer than one long one" {
  (step, level) = each((uneven, F32(3000)), (vec3(F32(1), 1.0, 1.0), F32(20)))
  flat = Flat.new(Layout.new(vec3(0.0, 0.0, 0.0), step, [2, 2, 2]), at => {
    if at == vec3(step.x, 0.0, step.z) { return (1, 3000.0) }
    if at == vec3(0.0, 1.0, 0.0) { (1, 20.0) } else { (0, 0.0) }
  })

  flat.expect_gray(1, vec3(0.0, 0.0, 0.0), level)
}

// Floats hold these exactly. Among them are ties, such as 3 and 4 against 5, and steps that are so
// unlike that even 64-bit floats would lose one's square beside another's.
const whole_spacings: [Int; 8] = [1, 3, 4, 5, 7, 1 << 30, (1 << 30) + 128, 1 << 60]

test "whatever the spacing, a point gets the light of the nearest probe around it" (seed: u16) {
  var rng = random.new(seed)
  choices = if seed % 2 == 0 { whole_spacings[..] } else { whole_spacings[1..4] }
  steps = [0, 1, 2].map(_ => choices[rng.below(choices.size)])
  step = vec3(F32(steps[0]), F32(steps[1]), F32(steps[2])) * F32(2).powi(rng.between(-100, 60))
  layout = Layout.new(-step, step, [3, 3, 3])
  var probes = List.filled_by(27, probe => (Room(0), F32(probe)))

  // Probes join the room from the farthest to the nearest, so each takes over the middle.
  nearest_first = List.filled_by(27, probe => probe).sorted_by(probe => {
    [0, 1, 2].sum(axis => i128(steps[axis]) * steps[axis] * (probe / 3.pow(axis) % 3 - 1).abs())
  })

  for probe in reverse nearest_first {
    probes[probe].0 = 1
    volume = bake(gray_grid(layout, probes), Limit {})
    expect is_gray(volume.light_in(1, Vec3.zero(), vec3(1.0, 0.0, 0.0)), F32(probe), allowed: 0.01)
  }
}

test "a model and its mirror image are lit differently, where two probes are equally near" {
  (first, last, x, level) =
    each((F32(3000), F32(20), F32(4.75), F32(765)), (20.0, 3000.0, 3.25, 20.0))
  grid = gray_grid_by(layout_of([9, 1, 1]), at => {
    if at.x < 3.0 { (1, first) } else if at.x < 6.0 { (0, 0.0) } else { (1, last) }
  })

  expect is_gray(bake(grid, Limit {}).light_in(1, vec3(x, 0.0, 0.0), vec3(1.0, 0.0, 0.0)), level)
}
