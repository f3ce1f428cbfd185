// Keeps every probe's room label, with no loss. Walls are upright and mostly straight, so most rows
// of probes have the same labels as some other row, and each different row is kept once.

import ./grid { Room }
import ./layout { Count, Layout, Place }

pub type Labels {
  pub readonly width: Count,
  pub readonly kinds: List<List<Room>>,
  pub readonly kind_of_row: List<u32>,
}
  claim every kind in @kinds { kind.size == @width }
  claim every number in @kind_of_row { number < @kinds.size }

// Takes the labels of whole rows, one after another.
pub fn Labels.of(rooms: [Room], width: Count) -> Labels {
  require rooms.size % width == 0

  claim result.width == width and result.kind_of_row.size == rooms.size / width
  claim every row in 0..rooms.size / width {
    every x in 0..width { result.get(x, row) == rooms[row * width + x] }
  }

  var kinds = List<List<Room>>(), kind_of_row = List<u32>()
  var numbers = Map<List<Room>, u32>()
  for row in 0..rooms.size / width {
    invariant every labels, number in numbers { number < kinds.size and kinds[number] == labels }

    labels = rooms[row * width..row * width + width]
    if numbers.get(labels) is some(number) {
      kind_of_row.push(number)
    } else {
      numbers[copy labels] = u32(kinds.size)
      kind_of_row.push(u32(kinds.size))
      kinds.push(copy labels)
    }
  }

  Labels { width, kinds, kind_of_row }
}

// Returns none if the parts don't fit together.
pub fn Labels.from_parts(
  width: Count,
  take kinds: List<List<Room>>,
  take kind_of_row: List<u32>,
) -> Labels? {
  if kinds.any(kind => kind.size != width) { return none }
  if kind_of_row.any(number => number >= kinds.size) { return none }
  Labels { width, kinds, kind_of_row }
}

pub inline fn Labels.get(self, x: Size, row: Size) -> Room {
  require x < @width, row < @kind_of_row.size

  @kinds[@kind_of_row[row]][x]
}

// Whether there's a label for each of the layout's probes.
pub spec fn Labels.fit(self, layout: Layout) -> Bool {
  @width == layout.counts[0] and @kind_of_row.size == layout.counts[1] * layout.counts[2]
}

// Whether the grid has a probe at this place, with this label.
pub spec fn Labels.say(self, layout: Layout, place: Place, room: Room) -> Bool {
  opaque

  claim if result { layout.has(place) }

  @fit(layout) and layout.has(place) and @get(place[0], layout.row(place)) == room
}

pub inline fn Labels.at(self, layout: Layout, place: Place) -> Room {
  proved require @fit(layout), layout.has(place)
  claim never panics
  claim every room: Room { @say(layout, place, room) == (room == result) }

  @get(place[0], layout.row(place))
}
