// Lookups that step out from the surface.

import baked_light { Layout, Limit, Rgb, Room, Surface, Volume, bake, decode, encode }
import random
import vectors { Vec3, vec3 }
import ./flats { Flat, gray_grid, gray_grid_by, is_gray }
import ./scenes { Recipe, Scene, any_direction, bits_of, gray, layout_of, spacing }

const up: Vec3<F32> = vec3(0.0, 1.0, 0.0)
const east: Vec3<F32> = vec3(1.0, 0.0, 0.0)

// Takes the probes along y.
fn column(probes: [(Room, F32)]) -> Volume {
  bake(gray_grid(layout_of([1, probes.size, 1]), probes), Limit {})
}

// A tabletop is at y = 2.5.
fn with_a_table() -> Volume {
  column([(1, 10.0), (1, 20.0), (1, 40.0), (1, 800.0), (1, 600.0), (1, 400.0)])
}

test "a tabletop and its underside each get the light of their own side" {
  (volume, top) = (with_a_table(), up * 2.5)
  expect is_gray(volume.light_in(1, top, up), 420.0)
  expect is_gray(volume.stepped_light_in(1, top, up * each(F32(1), 5.0, 0.001)), 700.0)
  expect is_gray(volume.stepped_light_in(1, top, -up), 30.0)
}

test "a table with a probe inside it gets each side's own light on its top and underside" {
  volume = column([(1, 10.0), (1, 20.0), (0, 0.0), (1, 800.0), (1, 600.0), (1, 400.0)])
  expect is_gray(volume.light_in(1, up * 2.25, up), 215.0)
  expect is_gray(volume.stepped_light_in(1, up * 2.25, up), 750.0)
  expect is_gray(volume.stepped_light_in(1, up * 1.75, -up), 17.5)
}

test "each part of a step is scaled by the spacing along its axis" {
  layout = Layout.new(vec3(0.0, 0.0, 0.0), vec3(0.5, 2.0, 1.0), [5, 5, 1])
  grid = gray_grid_by(layout, at => (1, 100.0 + 10.0 * (at.x / 0.5) + 100.0 * (at.y / 2.0)))
  volume = bake(grid, Limit {})
  expect is_gray(volume.stepped_light_in(1, vec3(0.5, 2.0, 0.0), vec3(3.0, 4.0, 0.0)), 296.0)
  expect is_gray(volume.stepped_light_in(1, vec3(0.5, 2.0, 0.0), -east), 200.0)
}

test "a normal that faces no way moves nothing" {
  normal = each(up * 0.0, vec3(F32.nan(), 1.0, 0.0), vec3(0.0, F32.infinity(), 0.0), up * 1e30)
  expect is_gray(with_a_table().stepped_light_in(1, up * 2.5, normal), 420.0)
}

test "a normal moves the position just when it gets more than the average light" {
  scene = Scene.new(layout_of([1, 2, 1]), _ => 1, (_, at, ray) => gray(2.0 + ray.y + 9.0 * at.y))
  (volume, floor) = (bake(scene.grid(), Limit {}), up * 0.0)
  (facing, average) = (volume.light_in(1, up, up), volume.light_in(1, floor, up * 0.0))
  expect facing is some(light)
    and volume.stepped_light_in(1, floor, up * each(F32(1.1e-19), 1.8e19)) is some(stepped)
    and stepped.r.is_near(light.r, 1e-4)
    and stepped.r > 11.5
  expect volume.stepped_light_in(1, floor, up * each(F32(1e-19), 1.9e19)) == average
}

test "a position is moved before it's brought inside the grid" {
  volume = with_a_table()
  expect is_gray(volume.stepped_light_in(1, up * 4.5, up), 400.0)
  expect is_gray(volume.stepped_light_in(1, up * -0.5, up), 15.0)
  expect is_gray(volume.stepped_light_in(1, vec3(0.0, F32.nan(), 0.0), up), 10.0)
}

test "a step through a wall still gets the light of the room that's named" {
  grid = gray_grid_by(layout_of([8, 1, 1]), at => {
    if at.x < 4.0 { (1, 3000.0) } else { (2, 20.0 * (at.x - 3.0)) }
  })

  volume = bake(grid, Limit {})
  expect is_gray(volume.stepped_light_in(2, east * 3.5, east), 30.0)
  expect is_gray(volume.stepped_light_in(1, east * 3.5, -east), 3000.0)
  expect is_gray(volume.stepped_light_in(2, east * 4.25, -east), 20.0)
  expect volume.stepped_light_in(9, east * 3.5, east) is none
}

// Room 1 ends at y = 6, so it has no light in the second brick, which begins at y = 8.
fn with_a_ceiling() -> Volume {
  column(List.filled_by(17, y => if y <= 6 { (Room(1), F32(100 * y)) } else { (2, 3000.0) }))
}

test "a surface beside its room gets the unstepped light, if its step ends away from the room" {
  (volume, at) = (with_a_ceiling(), up * each(F32(7), 7.25))
  expect volume.light_in(1, at + up, up) is none
  expect is_gray(volume.stepped_light_in(1, at, up), 600.0)
}

test "a surface away from its room gets the unstepped light or none, unless it steps back to it" {
  (volume, at) = (with_a_ceiling(), up * each(F32(7.27), 7.9))
  expect is_gray(volume.light_in(1, at, up), 600.0)
  expect is_gray(volume.stepped_light_in(1, at, up), 600.0)
  expect volume.light_in(1, at + up, -up) is none
  expect volume.stepped_light_in(1, at + up, -up) is none
  expect is_gray(volume.stepped_light_in(1, up * 8.25, -up), 600.0)
}

test "a surface within a step and a quarter of a probe has light, though it faces away" (
  recipe: Recipe,
) {
  scene = recipe.scene()
  volume = bake(scene.grid(), Limit { absolute: 0.02, relative: 0.03 })
  for probe, room in scene.rooms {
    for corner in 0..8 {
      signs = [1, 2, 4].map(bit => if corner & bit == 0 { F32(-1) } else { 1.0 })
      away = vec3(signs[0], signs[1], signs[2])
      position = scene.layout.position(probe) + away.times(spacing) * 1.25
      for normal in [away, vec3(away.x, 0.0, 0.0), vec3(0.0, away.y, 0.0), vec3(0.0, 0.0, away.z)] {
        expect volume.stepped_light_in(room, position, normal) is not none
      }
    }
  }
}

// Returns a batch's lights, once they're seen to be those of single lookups.
fn in_a_batch(volume: Volume, surfaces: [Surface]) -> List<Rgb?> {
  var lights = List<Rgb?>.filled(surfaces.size, gray(-1.0))
  volume.stepped_light_each(surfaces, edit lights)
  for i, at in surfaces {
    expect bits_of(lights[i]) == bits_of(volume.stepped_light_in(at.room, at.position, at.normal))
  }

  lights
}

test "a batch in a loaded volume gets the bits of single stepped lookups" {
  volume = decode(encode(with_a_table()))
  surfaces = List.filled_by(500, i => {
    Surface { room: 1, position: up * (F32(i) / 100.0), normal: if i < 300 { up } else { -up } }
  })

  lights = in_a_batch(volume, surfaces)
  expect is_gray(lights[250], 700.0) and is_gray(lights[450], 700.0)
  expect in_a_batch(volume, []).is_empty()
}

test "a batch of any size gives the unstepped answer for surfaces that face away from their room" {
  surfaces = List.filled_by(each(1, 16, 127, 128, 129, 144, 145, 300), i => {
    Surface { room: 1, position: up * (6.5 + F32(i % 50) / 32.0), normal: up }
  })

  for i, light in in_a_batch(with_a_ceiling(), surfaces) {
    expect if surfaces[i].position.y < 8.0 { is_gray(light, 600.0) } else { light is none }
  }
}

fn facing_east(position: Vec3<F32>) -> Surface { Surface { room: 1, position, normal: east } }

test "a headboard's back doesn't get the daylight from beyond a bathroom" {
  layout = Layout.new(east * each(F32(0), -0.5, 0.5), vec3(0.5, 0.5, 0.5), [17, 7, 13])
  flat = Flat.new(layout, at => {
    if at.z <= 5.0 and at.x == 3.5 { return (0, 0.0) }
    if at.z <= 5.0 and 4.0 <= at.x <= 6.5 { return (2, 100.0) }
    (1, if at.x >= 7.0 { 3000.0 } else { 20.0 })
  })

  flat.expect_stepped(facing_east(vec3(3.6, 1.5, 2.0)), 20.0)
}

// Room 1 has this many dim probes, then room 2 has some, and then room 1 has seven sunny ones.
fn parted_row(dim: Int, between: Int) -> Flat {
  Flat.new(layout_of([dim + between + 7, 1, 1]), at => {
    if at.x < F32(dim) { return (1, 20.0) }
    if at.x < F32(dim + between) { (2, 100.0) } else { (1, 3000.0) }
  })
}

test "a wall that faces another room doesn't get the daylight from beyond it, wherever it falls" {
  dim = each(4..=16)
  parted_row(dim, each(3..=10)).expect_stepped(facing_east(east * F32(dim)), 20.0)
}

test "a step across a narrow room is taken just where it ends beside the room's own probes" {
  (x, level) = each((F32(3.2), F32(616)), (3.5, 20.0), (3.8, 2404.0), (4.0, 3000.0))
  parted_row(4, 2).expect_stepped(facing_east(east * x), level)
}

test "a surface that faces away from its room has light at any height, in a grid of one layer" {
  flat = Flat.new(layout_of([17, 1, 1]), at => if at.x < 7.0 { (1, 20.0) } else { (2, 100.0) })
  surface = facing_east(vec3(7.2, each(F32(0), -1.5, 100.0, F32.nan()), 0.0))
  flat.expect_stepped(surface, 20.0)
  flat.expect_stepped(Surface { ..surface, room: 9 }, none)
}

// Returns how far it is to the room's nearest probe, along the axis where that's most, once a
// position is brought inside the grid. This knows nothing of bricks.
fn steps_to_room(scene: Scene, room: Room, position: Vec3<F32>) -> F64 {
  layout = scene.layout
  inside = position.max(layout.position(0)).min(layout.position(scene.rooms.size - 1))
  var least = F64.infinity()
  for probe, label in scene.rooms {
    if label != room { continue }
    steps = (inside.to_f64() - layout.position(probe).to_f64()).over(spacing.to_f64())
    least = min(least, steps.max_abs_component())
  }

  least
}

test "a lookup steps out just where that ends beside the room's probes" (recipe: Recipe) {
  var rng = random.new(recipe.seed)
  scene = recipe.scene()
  volume = bake(scene.grid(), Limit { absolute: 0.02, relative: 0.03 })
  surfaces = List.filled_by(150, _ => {
    probe = rng.below(scene.rooms.size)
    position = scene.layout.position(probe) + any_direction(edit rng).times(spacing)
    Surface { room: scene.rooms[probe], position, normal: any_direction(edit rng) }
  })

  for i, light in in_a_batch(volume, surfaces) {
    Surface { room, position, normal } = surfaces[i]
    moved = position + (normal / normal.length()).times(spacing)
    steps = steps_to_room(scene, room, moved)
    expect (steps <= 1.26 and bits_of(light) == bits_of(volume.light_in(room, moved, normal)))
      or (steps > 1.25 and bits_of(light) == bits_of(volume.light_in(room, position, normal)))
  }
}

test "a lookup steps out by true steps in a long grid or a far one, where floats count badly" {
  (origin, count) = each((F32(0), 65_535), (-9000.0, 65_535), (60_000.0, 300))
  layout = Layout.new(east * origin, vec3(0.3, 0.3, 0.3), [count, 1, 1])

  // Every fourth probe is in room 1, and they're dim and sunny by turns.
  grid = gray_grid_by(layout, at => {
    probe = ((at.x - origin) / 0.3).round().to_int_clamped()
    if probe % 4 != 0 {
      (0, 0.0)
    } else {
      (1, if probe % 8 == 0 { 20.0 } else { 3000.0 })
    }
  })

  volume = bake(grid, Limit {})
  for probe in (count - 290).round_up(4)..count - 4 by 4 {
    for normal in [east, -east] {
      for thousandths in 240..270 {
        position = layout.position(probe) + normal * (0.3 * F32(thousandths) / 1000.0)
        moved = position + normal * 0.3
        steps = F64(moved.x - layout.position(probe).x).abs() / F64(F32(0.3))
        light = volume.stepped_light_in(1, position, normal)
        expect (steps <= 1.26 and light == volume.light_in(1, moved, normal))
          or (steps > 1.25 and light == volume.light_in(1, position, normal))
      }
    }
  }
}

test "a step takes the floor under a low table to the light above the table" {
  layout = layout_of([1, 5, 1], step: 0.5)
  grid = gray_grid_by(layout, at => (1, if at.y == 0.0 { 20.0 } else { 3000.0 }))
  volume = bake(grid, Limit {})
  expect is_gray(volume.light_in(1, Vec3.zero(), up), 20.0)
  expect is_gray(volume.stepped_light_in(1, Vec3.zero(), up), 3000.0)
}

test "a step leaves some of the sunny side's light on a slanted divider's dim side" {
  grid =
    gray_grid_by(layout_of([9, 1, 9]), at => (1, if at.x + at.z <= 8.0 { 3000.0 } else { 20.0 }))
  volume = bake(grid, Limit {})
  dim = Surface { room: 1, position: vec3(4.05, 0.0, 4.05), normal: vec3(1.0, 0.0, 1.0) }
  lights = in_a_batch(volume, [dim, Surface { ..dim, normal: -dim.normal }])
  expect is_gray(lights[0], 195.8) and is_gray(lights[1], 3000.0)
}

test "a tabletop at the foot of a row of books gets some of the light from under the table" {
  layout = layout_of([9, 9, 9], step: 0.25)
  grid = gray_grid_by(layout, at => {
    if at.x == 1.0 and 1.0 <= at.y <= 1.25 and 0.5 <= at.z <= 1.5 { return (0, 0.0) }
    (1, if at.y < 0.8 { 20.0 } else { 800.0 })
  })

  volume = bake(grid, Limit {})
  expect is_gray(volume.stepped_light_in(1, vec3(0.5, 0.78, 1.0), up), 800.0)
  expect is_gray(volume.stepped_light_in(1, vec3(0.95, 0.78, 1.0), up), 250.9)
}
