test "a row that repeats is kept once" {
  labels = Labels.of([1, 1, 2, 1, 2, 2, 1, 1, 2], 3)
  expect labels.kinds == [[1, 1, 2], [1, 2, 2]]
  expect labels.kind_of_row == [0, 1, 0]
}

// There are just two labels, so that rows often repeat.
test "every label comes back" (is_first: List<Bool>, first: Room, second: Room, narrow: u8) {
  width = 1 + Int(narrow) % 4
  rooms = is_first[..is_first.size / width * width].map(it_is => if it_is { first } else { second })
  labels = Labels.of(rooms, width)
  for probe, room in rooms { expect labels.get(probe % width, probe / width) == room }
}
