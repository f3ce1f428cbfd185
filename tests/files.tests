import baked_light { Limit, Rgb, bake, decode, encode }
import codec
import crc { crc32 }
import random
import vectors { vec3 }
import ./scenes { Recipe, Scene, any_direction, gray, layout_of, point_around }

const limit = Limit { absolute: 0.02, relative: 0.03 }

fn sealed(body: [u8]) -> List<u8> { concat([body, crc32(0, body).le_bytes()]) }

// Two bricks, three rooms, and both coarse and full patches.
fn sample_file() -> List<u8> {
  scene = Scene.new(
    layout_of([10, 2, 1]),
    at => if at.x + at.y < 2.0 { 1 } else if at.x < 9.0 { 2 } else { 3 },
    (room, at, ray) => gray(if room == 3 { at.y + ray.x + 1.0 } else { 1.0 }),
  )

  encode(bake(scene.grid(), limit))
}

// Two probes in rooms 7 and 258, written by hand from the format's description.
fn handwritten_body() -> List<u8> {
  parts = [
    "424c5632",
    "00000000 0000803f 0200  00000000 0000803f 0100  00000000 0000803f 0100",
    "01000000  0700 0201  00000000",
    "010101 0000003f  0200 0400 0600 0000  0000000000000000 0000000000000000 0000000000000000",
    "010101 0000803f  c800 c800 c800 7f00  0a00000000000000 f600000000000000 0005000000000000",
  ]

  codec.from_hex(parts.join("").replace(" ", "")) else panic("not hex")
}

test "a file that's written by hand gives its rooms and light, and is saved just as it was" {
  file = sealed(handwritten_body())
  volume = decode(file)
  expect volume.room_of(0) == 7 and volume.room_of(1) == 258
  expect volume.light_at(vec3(0.0, 0.0, 0.0), vec3(1.0, 0.0, 0.0)) == Rgb { r: 1.0, g: 2.0, b: 3.0 }
  light = volume.light_at(vec3(1.0, 0.0, 0.0), vec3(1.0, 0.0, 0.0))
  expect (vec3(light.r, light.g, light.b).to_f64() - vec3(210.0, 190.0, 200.0)).length() < 1e-3
  expect encode(volume) == file
}

test "a loaded volume gives the same answers" (recipe: Recipe) {
  var rng = random.new(recipe.seed)
  scene = recipe.scene()
  baked = bake(scene.grid(), limit)
  loaded = decode(encode(baked))
  expect loaded.layout == scene.layout
  for probe, room in scene.rooms {
    expect loaded.room_of(probe) == room and loaded.is_coarse(probe) == baked.is_coarse(probe)
    (point, normal) = (point_around(scene.layout, probe, edit rng), any_direction(edit rng))
    expect loaded.light_in(room, point, normal) == baked.light_in(room, point, normal)
  }
}

test "a file keeps the light that it was baked with, though a bake would now give other light" {
  // The origin has the 20 of a probe that's 1 away, and not the 3000 of one that's 0.25 away.
  parts = [
    "424c5632000000000000803f0200000000000000803e0200000000000000803f01000200000000000100010000",
    "000000000001000000010101000080000000000000000000000000000000000000000000000000000000000000",
    "000000020201bb803b3db501b501b5010100000000000000000000000000000000000000000000000000b501b5",
    "01b5010100000000000000000000000000000000000000000000000000ffffffffffff010000000000000000ff",
    "00000000000000ff00000000000000ffb501b501b5010100000000000000000000000000000000000000000000",
    "0000006eaf19cc",
  ]

  volume = decode(codec.from_hex(parts.join("")) else panic("not hex"))
  expect volume.light_in(1, vec3(0.0, 0.0, 0.0), vec3(1.0, 0.0, 0.0)) is some(light)
    and light.g.is_near(20.0, 0.1)
}

test "a file that's cut short or changed anywhere is refused" {
  file = sample_file()
  expect decode(file[..3]) fails :not_a_volume
  expect decode("BLV3 and so on") fails :not_a_volume
  for at in 4..file.size {
    expect decode(file[..at]) fails :damaged
    var changed = copy file
    changed[at] ^= 1
    expect decode(changed) fails :damaged
  }
}

test "a file of version 1, whose patches covered other boxes, is refused" {
  expect decode(sealed(concat(["BLV1", handwritten_body()[4..]]))) fails :not_a_volume
}

test "impossible contents are refused, even with the right checksum" {
  body = handwritten_body()
  expect decode(sealed(body + [0])) fails :invalid
  for size in 4..body.size { expect decode(sealed(body[..size])) fails :invalid }

  // No probes, a negative spacing, billions of rows, a missing row, no nodes, and a negative unit.
  for (at, byte) in [(12, 0), (11, 0xbf), (37, 0xff), (42, 1), (46, 0), (52, 0xbf)] {
    var changed = copy body
    changed[at] = u8(byte)
    expect decode(sealed(changed)) fails :invalid
  }
}

test "a file is refused if its grid is too far out" {
  // At ten million, floats put the second probe 1 from the first.
  var body = handwritten_body()
  body.store_le32(4, F32(1e7).bits())
  expect decode(sealed(body)).room_of(1) == 258
  body.store_le32(8, F32(1.02).bits())
  expect decode(sealed(body)) fails :invalid
}

test "any file that's accepted is safe to look up" (changes: List<(u16, u8)>) {
  var body = sample_file()
  body.truncate(body.size - 4)
  for (at, byte) in changes.first_items(3) { body[at % body.size] = byte }
  volume = decode(sealed(body)) catch _ { return }
  for probe in 0..volume.layout.probe_count() {
    position = volume.layout.position(probe)
    expect volume.room_at(position) == volume.room_of(probe)
    light = volume.light_at(position, vec3(1.0, -2.0, 0.5))
    expect [light.r, light.g, light.b].all(color => color >= 0.0 and color.is_finite())
  }
}
