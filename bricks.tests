import vectors { vec3 }

fn layout_of(counts: [Int; 3]) -> Layout {
  Layout.new(vec3(0.0, 0.0, 0.0), vec3(1.0, 1.0, 1.0), counts)
}

fn sources_of(region: Region, layout: Layout, rooms: [Room]) -> List<Size> {
  region.sources(layout, Labels.of(rooms, layout.counts[0])).map(place => layout.probe(place))
}

test "a brick spans eight steps" {
  counts = [1, 2, 9, 10, 17, 18].map(probes => Tiling.of(layout_of([probes, 1, 1])).brick_count())
  expect counts == [1, 1, 1, 2, 2, 3]

  layout = layout_of([17, 10, 20])
  points = [vec3(7.9, 0.0, 0.0), vec3(8.0, 0.0, 0.0), vec3(0.0, 8.5, 8.5), vec3(16.0, 9.0, 19.0)]
  expect Tiling.of(layout).brick_count() == 12
  expect points.map(at => Tiling.of(layout).brick_at(layout.quarters(at.to_f32()))) == [0, 1, 6, 11]
}

test "a wall cuts a brick in two, and neighbors share a face" {
  layout = layout_of([12, 2, 3])
  labels = Labels.of(List.filled_by(72, probe => if probe % 12 < 3 { 5 } else { 6 }), 12)
  expect regions_in(layout, labels, 0) == [
    Region { room: 5, low: [0, 0, 0], shape: [3, 2, 3] },
    Region { room: 6, low: [3, 0, 0], shape: [6, 2, 3] },
  ]

  expect regions_in(layout, labels, 1) == [Region { room: 6, low: [8, 0, 0], shape: [4, 2, 3] }]
}

test "a room that ends one step outside a brick has a region on the brick's face" {
  layout = layout_of([17, 2, 1])
  rooms: List<Room> = List.filled_by(34, probe => if probe % 17 < 8 { 5 } else { 6 })
  regions = regions_in(layout, Labels.of(rooms, 17), 1)
  expect regions == [
    Region { room: 5, low: [8, 0, 0], shape: [1, 2, 1] },
    Region { room: 6, low: [8, 0, 0], shape: [9, 2, 1] },
  ]

  expect sources_of(regions[0], layout, rooms) == [7, 24]
}

test "another room's place in a region is filled from the nearest probe of its own" {
  layout = layout_of([3, 3, 1])
  rooms: List<Room> = [
    1, 1, 2,
    1, 2, 2,
    2, 2, 2,
  ]

  regions = regions_in(layout, Labels.of(rooms, 3), 0)
  expect regions.map(region => region.shape) == [[3, 3, 1], [3, 3, 1]]
  expect sources_of(regions[0], layout, rooms) == [0, 1, 1, 3, 1, 1, 3, 3, 1]
  expect sources_of(regions[1], layout, rooms) == [4, 2, 2, 4, 4, 5, 6, 7, 8]
}
