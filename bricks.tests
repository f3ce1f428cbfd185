import vectors { vec3 }
import ./tests/scenes { layout_of }

test "a brick spans eight steps" {
  counts = [1, 2, 9, 10, 17, 18].map(probes => Tiling.of(layout_of([probes, 1, 1])).brick_count())
  expect counts == [1, 1, 1, 2, 2, 3]

  layout = layout_of([17, 10, 20])
  points = [vec3(7.9, 0.0, 0.0), vec3(8.0, 0.0, 0.0), vec3(0.0, 8.5, 8.5), vec3(16.0, 9.0, 19.0)]
  expect Tiling.of(layout).brick_count() == 12
  expect points.map(at => Tiling.of(layout).brick_at(layout.quarters(at.to_f32()))) == [0, 1, 6, 11]
}
