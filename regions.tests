import ./tests/scenes { layout_of }

test "a wall cuts a brick in two, and neighbors share a face" {
  layout = layout_of([12, 2, 3])
  labels = Labels.of(List.filled_by(72, probe => if probe % 12 < 3 { 5 } else { 6 }), 12)
  expect regions_in(layout, labels, 0) == [
    Region { room: 5, low: [0, 0, 0], shape: [3, 2, 3] },
    Region { room: 6, low: [3, 0, 0], shape: [6, 2, 3] },
  ]

  expect regions_in(layout, labels, 1) == [Region { room: 6, low: [8, 0, 0], shape: [4, 2, 3] }]
}

test "a room that ends one step outside a brick has a region on the brick's face" {
  layout = layout_of([17, 2, 1])
  rooms: List<Room> = List.filled_by(34, probe => if probe % 17 < 8 { 5 } else { 6 })
  regions = regions_in(layout, Labels.of(rooms, 17), 1)
  expect regions == [
    Region { room: 5, low: [8, 0, 0], shape: [1, 2, 1] },
    Region { room: 6, low: [8, 0, 0], shape: [9, 2, 1] },
  ]
}
