import ./regions { regions_in }
import ./tests/scenes { layout_of }

fn sources_of(region: Region, layout: Layout, rooms: [Room]) -> List<Size> {
  sources_in(region, layout, Labels.of(rooms, layout.counts[0])).map(place => layout.probe(place))
}

test "a region on a brick's face takes its light from the probes just outside the brick" {
  layout = layout_of([17, 2, 1])
  rooms: List<Room> = List.filled_by(34, probe => if probe % 17 < 8 { 5 } else { 6 })
  on_the_face = regions_in(layout, Labels.of(rooms, 17), 1)[0]
  expect sources_of(on_the_face, layout, rooms) == [7, 24]
}

test "another room's place in a region is filled from the nearest probe of its own" {
  layout = layout_of([3, 3, 1])
  rooms: List<Room> = [
    1, 1, 2,
    1, 2, 2,
    2, 2, 2,
  ]

  regions = regions_in(layout, Labels.of(rooms, 3), 0)
  expect regions.map(region => region.shape) == [[3, 3, 1], [3, 3, 1]]
  expect sources_of(regions[0], layout, rooms) == [0, 1, 1, 3, 1, 1, 3, 3, 1]
  expect sources_of(regions[1], layout, rooms) == [4, 2, 2, 4, 4, 5, 6, 7, 8]
}
