// The light on surfaces that are past a room's last probe.

import baked_light { Layout, Limit, Rgb, Room, Surface, Volume, bake, decode, encode }
import vectors { Vec3, vec3 }
import ./scenes { Scene, gray }

fn layout_of(step: F32, counts: [Int; 3]) -> Layout {
  Layout.new(vec3(0.0, 0.0, 0.0), vec3(step, step, step), counts)
}

type Flat { volume: Volume, limit: Limit }

// Each probe has a room, and sees one gray from all around. A test runs once for each of two
// limits.
fn Flat.new(layout: Layout, probe_at: pure fn(Vec3<F32>) -> (Room, F32)) -> Flat {
  limit = each(Limit {}, Limit { absolute: 1.0, relative: 0.02 })
  scene = Scene.new(layout, at => probe_at(at).0, (_, at, _) => gray(probe_at(at).1))
  Flat { volume: bake(scene.grid(), limit), limit }
}

// Asks singly and in a batch, before and after saving.
fn Flat.expect_gray(self, room: Room, position: Vec3<F32>, level: F32) {
  // Light is rounded to 65,535ths of the room's brightest, which is 3000 here. Darkness is exact.
  allowed: F32 = if level == 0.0 { 0.0 } else { @limit.absolute + @limit.relative * level + 0.03 }
  surfaces = baked_light.test_directions.map(normal => Surface { room, position, normal })
  for volume in [@volume, decode(encode(@volume))] {
    var lights = List<Rgb?>.filled(surfaces.size, none)
    volume.light_each(surfaces, edit lights)
    for i, surface in surfaces {
      expect lights[i] == volume.light_in(room, position, surface.normal)
      expect lights[i] is some(light)
        and [light.r, light.g, light.b].all(color => (color - level).abs() <= allowed)
    }
  }
}

test "a wall on a round measurement is lit from both sides" {
  flat =
    Flat.new(layout_of(0.5, [17, 7, 9]), at => if at.x < 4.0 { (1, 3000.0) } else { (2, 20.0) })
  flat.expect_gray(1, vec3(4.0, 1.5, 2.0), 3000.0)
  flat.expect_gray(1, vec3(4.1, 1.5, 2.0), 3000.0)
  flat.expect_gray(2, vec3(4.0, 1.5, 2.0), 20.0)
  expect flat.volume.light_in(9, vec3(4.0, 1.5, 2.0), vec3(1.0, 0.0, 0.0)) is none
}

test "so is a wall that has probes inside it" {
  flat = Flat.new(layout_of(0.5, [17, 7, 9]), at => {
    if at.x < 4.0 { (1, 3000.0) } else if at.x == 4.0 { (0, 0.0) } else { (2, 20.0) }
  })

  flat.expect_gray(1, vec3(4.0, 1.5, 2.0), 3000.0)
  flat.expect_gray(2, vec3(4.0, 1.5, 2.0), 20.0)
  flat.expect_gray(2, vec3(3.9, 1.5, 2.0), 20.0)
}

test "so are a ceiling, an edge and a corner" {
  flat = Flat.new(layout_of(0.5, [17, 17, 17]), at => {
    if at.x < 4.0 and at.y < 4.0 and at.z < 4.0 { (1, 3000.0) } else { (2, 0.0) }
  })

  flat.expect_gray(1, vec3(2.0, 4.0, 2.0), 3000.0)
  flat.expect_gray(1, vec3(2.0, 2.0, 4.0), 3000.0)
  flat.expect_gray(1, vec3(4.0, 4.0, 2.0), 3000.0)
  flat.expect_gray(1, vec3(4.0, 4.0, 4.0), 3000.0)
  flat.expect_gray(2, vec3(4.0, 4.0, 4.0), 0.0)
}

test "a wall is lit wherever it falls, with a spacing that floats can't hold" {
  w = F32(each(1..=32))
  flat = Flat.new(layout_of(0.3, [33, 2, 2]), at => {
    if at.x < 0.3 * (w - 0.5) { (1, 3000.0) } else { (2, 20.0) }
  })

  flat.expect_gray(1, vec3(0.3 * w, 0.0, 0.0), 3000.0)
  flat.expect_gray(2, vec3(0.3 * w - 0.3, 0.0, 0.0), 20.0)
}

test "a wardrobe's front and back each get the light on their own side" {
  flat = Flat.new(layout_of(0.5, [17, 7, 9]), at => {
    if at.x < 4.0 { (1, 3000.0) } else if at.x <= 5.5 { (0, 0.0) } else { (1, 20.0) }
  })

  flat.expect_gray(1, vec3(4.0, 1.5, 2.0), 3000.0)
  flat.expect_gray(1, vec3(5.5, 1.5, 2.0), 20.0)
}

test "the wall beside a pillar in a corner gets the light on its own side of the pillar" {
  // The room is 3 by 3 probes, without the one at (2, 2).
  flat = Flat.new(layout_of(1.0, [5, 5, 1]), at => {
    is_outside = at.x > 2.0 or at.y > 2.0 or at.x + at.y == 4.0
    if is_outside { (0, 0.0) } else if at.y < 2.0 { (1, 3000.0) } else { (1, 20.0) }
  })

  flat.expect_gray(1, vec3(3.0, 2.0, 0.0), 3000.0)
  flat.expect_gray(1, vec3(2.0, 3.0, 0.0), 20.0)
}
