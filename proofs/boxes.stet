// How a box's places and a grid's bricks are numbered.

part of bricks

// Whether this is a box in the grid, no larger than a brick and the step around it.
pub spec fn Bounds.is_small(self, layout: Layout) -> Bool {
  layout.has(@high)
    and @low[0] <= @high[0] < @low[0] + max_side
    and @low[1] <= @high[1] < @low[1] + max_side
    and @low[2] <= @high[2] < @low[2] + max_side
}

pub spec fn Bounds.is_full_of(self, layout: Layout, labels: Labels, room: Room) -> Bool {
  every place: Place {
    if @has(place) { labels.say(layout, place, room) }
  }
}

// The place that's this far into the box.
pub spec fn Bounds.at(self, x: Int, y: Int, z: Int) -> Place {
  last = max_count - 1
  [(@low[0] + x).clamp(0, last), (@low[1] + y).clamp(0, last), (@low[2] + z).clamp(0, last)]
}

// Whether the box has this place, and all of the grid that's a step from it.
pub spec fn Bounds.surrounds(self, place: Place, layout: Layout) -> Bool {
  layout.has(place) and every axis in 0..3 {
    @low[axis] <= max(place[axis] - 1, 0)
      and min(place[axis] + 1, layout.counts[axis] - 1) <= @high[axis]
  }
}

pub spec fn Bounds.edge_by(self, place: Place) -> Place {
  [
    min(max(place[0], @low[0]), @high[0]),
    min(max(place[1], @low[1]), @high[1]),
    min(max(place[2], @low[2]), @high[2]),
  ]
}

pub spec fn is_before(place: Place, x: Int, y: Int, z: Int) -> Bool {
  place[2] < z or (place[2] == z and (place[1] < y or (place[1] == y and place[0] < x)))
}

spec fn Bounds.at_x(self, x: Int) -> Place { [x.clamp(0, max_count - 1), @low[1], @low[2]] }

pub spec fn Bounds.places(self) -> [Place] {
  opaque

  claim result.size == max(@high[0] - @low[0] + 1, 0)
  claim every i, place in result {
    place[0] == @low[0] + i and place[1] == @low[1] and place[2] == @low[2]
  }

  range_list(@low[0], @high[0] + 1).map(x => @at_x(x))
}

// How many of the box's places come before this one.
pub spec fn Bounds.rank(self, place: Place) -> Int {
  opaque

  claim if @has(place) { 0 <= result < @size() }

  (width, height) = (@high[0] - @low[0] + 1, @high[1] - @low[1] + 1)
  place[0] - @low[0] + width * (place[1] - @low[1] + height * (place[2] - @low[2]))
}

pub proof fn ranks_are_in_order(bounds: Bounds, one: Place, other: Place) {
  require bounds.has(one), bounds.has(other)
  claim if is_before(one, other[0], other[1], other[2]) { bounds.rank(one) < bounds.rank(other) }

  [x, y, z] = bounds.low
  (width, height) = (bounds.high[0] - x + 1, bounds.high[1] - y + 1)
  rows_are_in_order(height, one[1] - y, one[2] - z, other[1] - y, other[2] - z)
}

pub proof fn rows_are_in_order(width: Int, x: Int, row: Int, later_x: Int, later_row: Int) {
  require 0 <= x < width, 0 <= later_x
  claim if row < later_row { x + width * row < later_x + width * later_row }
  claim if row == later_row { width * row == width * later_row }
}

pub proof fn is_at_most_a_cube(bounds: Bounds, layout: Layout) {
  require bounds.is_small(layout)
  claim bounds.size() <= 1331
}

spec fn Bounds.is_listed_before(self, x: Int, y: Int, z: Int, found: [Place]) -> Bool {
  every place: Place {
    found.has(place) == (@has(place) and is_before(place, x, y, z))
  }
}

// Whether the grid has this brick, and the place is in it or on its face.
pub spec fn is_place_in(layout: Layout, brick: Size, place: Place) -> Bool {
  opaque
  brick < Tiling.of(layout).brick_count() and bounds_of(layout, brick).has(place)
}

spec fn Tiling.nth(self, brick: Size) -> Place {
  [
    brick % @counts[0],
    brick / @counts[0] % @counts[1],
    brick / @counts[0] / @counts[1] % @counts[2],
  ]
}

proof fn numbers_its_brick(layout: Layout, brick: Size) {
  spec tiling = Tiling.of(layout)
  claim if brick < tiling.brick_count() { tiling.number(tiling.nth(brick)) == brick }
}

proof fn finds_its_bounds(layout: Layout, nth: Place) {
  spec tiling = Tiling.of(layout)

  require nth[0] < tiling.counts[0], nth[1] < tiling.counts[1], nth[2] < tiling.counts[2]

  claim tiling.number(nth) < tiling.brick_count()
  claim every axis in 0..3 {
    bounds_of(layout, tiling.number(nth)).low[axis] == brick_steps * nth[axis]
  }
}
