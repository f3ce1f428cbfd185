// Compares the package with its plain version, bit for bit.

import baked_light {
  Grid, Layout, Limit, Ray, Rgb, Room, Surface, Volume, bake, decode, encode, even_rays,
}
import crc { crc32 }
import random { Rng }
import vectors { Vec3, vec3 }
import ./plain { Model, PlainVolume, model_of }
import ./scenes { Recipe, any_direction, bits_of }

fn vector(point: [F32; 3]) -> Vec3<F32> { vec3(point[0], point[1], point[2]) }

fn Model.layout(self) -> Layout { Layout.new(vector(@origin), vector(@spacing), @counts) }

fn Model.baked(self, limit: Limit) -> Volume {
  var grid = Grid.new(@layout(), @rays)
  for probe, room in @rooms { grid.add(room, @samples[probe]) }
  bake(grid, limit)
}

fn pick<T: Copy>(edit rng: Rng, choices: [T]) -> T { choices[rng.below(choices.size)] }

// Has what recipes lack: many rooms, any rays, probes that are far from their steps in floats, and
// light that's as bright or as faint as can be.
fn odd_model(seed: u16) -> Model {
  var rng = random.new(seed)
  var counts = [rng.between(1, 19), rng.between(1, 6), rng.between(1, 3)]
  if rng.chance(0.2) { counts = [rng.between(90, 140), rng.between(1, 2), 1] }
  rng.shuffle(edit counts)
  (origin, step) =
    pick(edit rng, [(F32(0), F32(0.25)), (-7.0, 1.0), (100_000.0, 0.395), (0.0, 4e-39)])
  rays = even_rays(rng.between(6, 21)).map(ray => Ray { ..ray, weight: F32(0.5 + rng.float()) })
  var model = Model { origin: [origin; 3], spacing: [step; 3], counts, rays }
  (room_count, run) = (pick(edit rng, [1, 2, 5, 40]), pick(edit rng, [1, 7, 50]))
  level = pick(edit rng, [F32(0), 1e-42, 1e-33, 1.0, 1000.0, 4e29])
  noise = pick(edit rng, [0.0, 0.03, 0.5])
  apart = pick(edit rng, [1, 1024])
  var room: Room = 0
  for probe in 0..model.layout().probe_count() {
    if rng.below(run) == 0 { room = Room(rng.below(room_count) * apart) }
    model.rooms.push(room)
    slope = 0.4 * F32(probe) / F32(model.layout().probe_count())
    model.samples.push(rays.map(ray => {
      green = level * (1.0 + slope + 0.5 * ray.direction.x + F32(noise * rng.float()))
      Rgb { r: if ray.direction.y > 0.0 { green } else { -0.0 }, g: green, b: 0.01 * green }
    }))
  }

  model
}

const odd_numbers: [F32; 7] = [0.0, -0.0, 1e-20, 1e20, -1e9, F32.infinity(), F32.nan()]

// Runs along lines, as a mesh does, and jumps between them.
fn any_surfaces(model: Model, count: Size, edit rng: Rng) -> List<Surface> {
  var surfaces = List<Surface>()
  while surfaces.size < count {
    probe = rng.below(model.rooms.size)
    room = if rng.chance(0.8) {
      model.rooms[probe]
    } else {
      pick(edit rng, model.rooms) ^ Room(rng.below(2))
    }

    steps = [0, 1, 2].map(_ => pick(edit rng, [0.0, 0.0, 0.5, -1.0, F32(3.0 * rng.float() - 1.5)]))
    var position = model.layout().position(probe)
      + vec3(steps[0], steps[1], steps[2]).times(vector(model.spacing))
    var normal = if rng.chance(0.5) {
      any_direction(edit rng)
    } else {
      pick(edit rng, baked_light.test_directions)
    }

    if rng.chance(0.1) { position.y = pick(edit rng, odd_numbers) }
    if rng.chance(0.1) { normal = normal * pick(edit rng, odd_numbers) }
    stride = pick(edit rng, baked_light.test_directions).times(vector(model.spacing))
      * pick(edit rng, [F32(0.03), 0.4])
    for _ in 0..min(pick(edit rng, [1, 1, 1, 5, 40]), count - surfaces.size) {
      surfaces.push(Surface { room, position, normal })
      position += stride
    }
  }

  surfaces
}

fn expect_same_light(volume: Volume, plain: PlainVolume, surfaces: [Surface]) {
  var lights = List<Rgb?>.filled(surfaces.size, Rgb { r: -1.0, g: -1.0, b: -1.0 })
  volume.light_each(surfaces, edit lights)
  for i, at in surfaces {
    expected = bits_of(plain.light_in(at.room, at.position, at.normal))
    expect bits_of(volume.light_in(at.room, at.position, at.normal)) == expected
    expect bits_of(lights[i]) == expected

    room = plain.room_at(at.position)
    expect volume.room_at(at.position) == room
    expect bits_of(volume.light_at(at.position, at.normal))
      == bits_of(plain.light_in(room, at.position, at.normal))
  }

  volume.stepped_light_each(surfaces, edit lights)
  for i, at in surfaces {
    expected = bits_of(plain.stepped_light_in(at.room, at.position, at.normal))
    expect bits_of(volume.stepped_light_in(at.room, at.position, at.normal)) == expected
    expect bits_of(lights[i]) == expected
  }
}

fn expect_same_answers(model: Model, limit: Limit, seed: u16) {
  var rng = random.new(seed)
  (volume, file) = (model.baked(limit), model.file(limit))
  expect encode(volume) == file
  expect_same_light(
    if seed % 2 == 0 { volume } else { decode(file) },
    model.load(file),
    any_surfaces(model, 150, edit rng),
  )
}

test "a model gets the plain version's file and light" (
  recipe: Recipe,
  absolute: u8,
  relative: u8,
) {
  set_time_limit(120s)
  limit = Limit { absolute: F32(absolute) / 500.0, relative: F32(relative) / 1000.0 }
  expect_same_answers(model_of(recipe), limit, recipe.seed)
}

test "an odd model gets the plain version's file and light" (seed: u16, relative: u8) {
  set_time_limit(120s)
  limit = Limit {
    absolute: [F32(0), 1e-35, 0.1, 20.0, 3e38][seed % 5],
    relative: F32(relative) / 500.0,
  }

  expect_same_answers(odd_model(seed), limit, seed)
}

test "a model with hundreds of rays gets the plain version's file and light" {
  var rng = random.new(1)
  rays = even_rays(each(127, 128, 129, 256, 901))
  samples = List.filled_by(8, _ => {
    rays.map(_ => Rgb { r: F32(rng.float()), g: F32(rng.float()), b: F32(rng.float()) })
  })

  rooms = List.filled_by(8, probe => Room(probe))
  model = Model { origin: [0.0; 3], spacing: [1.0; 3], counts: [2; 3], rays, rooms, samples }
  expect_same_answers(model, Limit {}, 1)
}

test "a file with any nodes, in places that no bake chooses, gets the plain light" (seed: u16) {
  var rng = random.new(seed)
  counts = [rng.between(1, 9), rng.between(1, 9), rng.between(1, 9)]
  rooms = List<Room>.filled(counts[0] * counts[1] * counts[2], 3)
  rays = even_rays(8)
  samples = List.filled(rooms.size, rays.map(_ => Rgb { r: 0.0, g: 0.0, b: 0.0 }))
  model = Model { origin: [1.0; 3], spacing: [0.3; 3], counts, rays, rooms, samples }

  // Darkness has one patch with one node, which is replaced along with the checksum.
  var file = encode(model.baked(Limit {}))
  file.truncate(file.size - 7 - 32 - 4)
  shape = counts.map(count => rng.between(1, count))
  file.extend(shape.map(side => u8(side)))
  file.put_le32(pick(edit rng, [F32(1e-44), 0.01, 1e30]).bits())
  file.extend(rng.bytes(32 * shape[0] * shape[1] * shape[2]))
  file.put_le32(crc32(0, file))

  volume = decode(file)
  expect encode(volume) == file
  expect_same_light(volume, model.load(file), any_surfaces(model, 150, edit rng))
}

// Creeps along lines, facing along an axis, through walls and bricks and out of the grid. Now and
// then a point has another room or normal than its neighbors, or a height that's odd.
fn close_surfaces(model: Model, edit rng: Rng) -> List<Surface> {
  axes = baked_light.test_directions.filter(normal => normal.abs().dot(vec3(1.0, 1.0, 1.0)) == 1.0)
  var surfaces = List<Surface>()
  while surfaces.size < 300 {
    probe = rng.below(model.rooms.size)
    start = model.layout().position(probe)
      + (any_direction(edit rng) * F32(rng.below(2))).times(vector(model.spacing))
    stride = pick(edit rng, baked_light.test_directions).times(vector(model.spacing))
      * pick(edit rng, [F32(0.01), 0.0625, 0.125])
    normal = pick(edit rng, axes)
    for nth in 0..rng.between(5, 120) {
      var surface = Surface {
        room: model.rooms[probe],
        position: start + stride * F32(nth),
        normal,
      }

      match rng.below(150) {
        0 => surface.room = pick(edit rng, model.rooms) ^ Room(rng.below(2))
        1 => surface.normal = normal + pick(edit rng, axes)
        2 => surface.position.y = pick(edit rng, odd_numbers)
        else => {}
      }

      surfaces.push(surface)
    }
  }

  surfaces
}

test "points that are close together in a batch get the plain light" (
  recipe: Recipe,
  is_odd: Bool,
  relative: u8,
) {
  var rng = random.new(recipe.seed)
  model = if is_odd { odd_model(recipe.seed) } else { model_of(recipe) }
  volume = model.baked(Limit { relative: F32(relative) / 500.0 })
  expect_same_light(volume, model.load(encode(volume)), close_surfaces(model, edit rng))
}
