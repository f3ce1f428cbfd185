// Small models in which each probe has a room, and sees one gray from all around.

import baked_light {
  Grid, Layout, Limit, Rgb, Room, Surface, Volume, bake, decode, encode, even_rays,
}
import vectors { Vec3 }
import ./scenes { gray }

// Takes each probe's room and gray, in order. With too few, the grid isn't full.
pub fn gray_grid(layout: Layout, probes: [(Room, F32)]) -> Grid {
  rays = even_rays(16)
  var grid = Grid.new(layout, rays)
  for (room, level) in probes { grid.add(room, rays.map(_ => gray(level))) }
  grid
}

// Works those out from each probe's position.
pub fn gray_grid_by(layout: Layout, probe_at: fn(Vec3<F32>) -> (Room, F32)) -> Grid {
  gray_grid(layout, List.filled_by(layout.probe_count(), probe => probe_at(layout.position(probe))))
}

pub fn is_gray(found: Rgb?, level: F32, allowed: F32 = 0.1) -> Bool {
  found is some(light)
    and [light.r, light.g, light.b].all(color => (color - level).abs() <= allowed)
}

// A gray grid once it's baked.
pub data Flat { volume: Volume, limit: Limit }

// A test runs once for each of two limits.
pub fn Flat.new(layout: Layout, probe_at: pure fn(Vec3<F32>) -> (Room, F32)) -> Flat {
  limit = each(Limit {}, Limit { absolute: 1.0, relative: 0.02 })
  Flat { volume: bake(gray_grid_by(layout, probe_at), limit), limit }
}

// Light is rounded to 65,535ths of the room's brightest, which is 3000 here. Darkness is exact.
pub fn Flat.allowed(self, level: F32) -> F32 {
  if level == 0.0 { 0.0 } else { @limit.absolute + @limit.relative * level + 0.03 }
}

// Asks singly and in a batch, before and after saving.
pub fn Flat.expect_gray(self, room: Room, position: Vec3<F32>, level: F32) {
  surfaces = baked_light.test_directions.map(normal => Surface { room, position, normal })
  for volume in [@volume, decode(encode(@volume))] {
    var lights = List<Rgb?>.filled(surfaces.size, none)
    volume.light_each(surfaces, edit lights)
    for i, surface in surfaces {
      expect lights[i] == volume.light_in(room, position, surface.normal)
      expect is_gray(lights[i], level, @allowed(level))
    }
  }
}

// Does the same for a stepped lookup, which may get none.
pub fn Flat.expect_stepped(self, at: Surface, level: F32?) {
  for volume in [@volume, decode(encode(@volume))] {
    var lights = List<Rgb?>.filled(20, gray(-1.0))
    volume.stepped_light_each(List.filled(20, at), edit lights)
    found = volume.stepped_light_in(at.room, at.position, at.normal)
    expect lights.all(light => light == found)
    expect if level is some(expected) {
      is_gray(found, expected, @allowed(expected))
    } else {
      found is none
    }
  }
}
