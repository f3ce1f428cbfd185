// How samples add up to the light that's baked.

import baked_light { Grid, Limit, Ray, bake }
import vectors { vec3 }
import ./scenes { gray, unit_layout }

// Returns a ray through each texel, one face after another.
fn cube_map(side: Size) -> List<Ray> {
  List.filled_by(6 * side * side, texel => {
    face = texel / side / side
    u = F64(2 * (texel % side) + 1) / F64(side) - 1.0
    v = F64(2 * (texel / side % side) + 1) / F64(side) - 1.0
    out = if face % 2 == 0 { 1.0 } else { -1.0 }
    direction = [vec3(out, u, v), vec3(u, out, v), vec3(u, v, out)][face / 2]
    Ray { direction: direction.to_f32(), weight: F32(direction.length().powi(-3)) }
  })
}

test "the sky isn't lost beside the sun in a large cube map" {
  rays = cube_map(256)
  layout = unit_layout([2, 1, 1])
  var grid = Grid.new(layout, rays)
  for room, sky in [F32(0), 100.0] {
    // The sun is one texel, in the middle of the first face. It gives about 30,000.
    var samples = List.filled(rays.size, gray(sky))
    samples[128 * 256 + 128] = gray(1.5e9)
    grid.add(u16(room), samples)
  }

  volume = bake(grid, Limit {})
  averages = [0, 1].map(probe => volume.light_at(layout.position(probe), vec3(0.0, 0.0, 0.0)).g)
  expect (averages[1] - averages[0]).is_near(100.0, 0.5)
}
