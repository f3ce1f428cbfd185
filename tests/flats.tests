// Small models in which each probe has a room, and sees one gray from all around.

import baked_light { Layout, Limit, Rgb, Room, Surface, Volume, bake, decode, encode }
import vectors { Vec3 }
import ./scenes { Scene, gray }

pub data Flat { volume: Volume, limit: Limit }

// A test runs once for each of two limits.
pub fn Flat.new(layout: Layout, probe_at: pure fn(Vec3<F32>) -> (Room, F32)) -> Flat {
  limit = each(Limit {}, Limit { absolute: 1.0, relative: 0.02 })
  scene = Scene.new(layout, at => probe_at(at).0, (_, at, _) => gray(probe_at(at).1))
  Flat { volume: bake(scene.grid(), limit), limit }
}

pub fn Flat.is_gray(self, found: Rgb?, level: F32) -> Bool {
  // Light is rounded to 65,535ths of the room's brightest, which is 3000 here. Darkness is exact.
  allowed: F32 = if level == 0.0 { 0.0 } else { @limit.absolute + @limit.relative * level + 0.03 }
  found is some(light)
    and [light.r, light.g, light.b].all(color => (color - level).abs() <= allowed)
}

// Asks singly and in a batch, before and after saving.
pub fn Flat.expect_gray(self, room: Room, position: Vec3<F32>, level: F32) {
  surfaces = baked_light.test_directions.map(normal => Surface { room, position, normal })
  for volume in [@volume, decode(encode(@volume))] {
    var lights = List<Rgb?>.filled(surfaces.size, none)
    volume.light_each(surfaces, edit lights)
    for i, surface in surfaces {
      expect lights[i] == volume.light_in(room, position, surface.normal)
      expect @is_gray(lights[i], level)
    }
  }
}

// Does the same for a stepped lookup, which may get none.
pub fn Flat.expect_stepped(self, at: Surface, level: F32?) {
  for volume in [@volume, decode(encode(@volume))] {
    var lights = List<Rgb?>.filled(20, gray(-1.0))
    volume.stepped_light_each(List.filled(20, at), edit lights)
    found = volume.stepped_light_in(at.room, at.position, at.normal)
    expect lights.all(light => light == found)
    expect if level is some(expected) { @is_gray(found, expected) } else { found is none }
  }
}
