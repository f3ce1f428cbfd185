// Cuts a grid into bricks.
//
// A brick is 8 steps along each side, or less at the grid's far ends. Neighbors share the probes on
// the face between them, so the eight probes around any point are all in that point's brick.

import ./grid { Room }
import ./labels { Labels }
import ./layout { Count, Layout, Place, Quarters, max_count }
import ./nearest { max_side }

part proofs/boxes

pub const brick_steps = 8
pub const brick_quarters = 4 * brick_steps

fn bricks_along(probes: Count) -> Count { max(probes - 2, 0) / brick_steps + 1 }

// How many bricks a grid has. They're numbered in the same order as probes.
pub type Tiling { pub readonly counts: [Count; 3] }
  claim every count in @counts { count <= 8192 }

pub fn Tiling.of(layout: Layout) -> Tiling {
  [width, height, depth] = layout.counts
  Tiling { counts: [bricks_along(width), bricks_along(height), bricks_along(depth)] }
}

pub fn Tiling.brick_count(self) -> Size { @counts[0] * @counts[1] * @counts[2] }

pub inline fn Tiling.brick_at(self, quarters: Quarters) -> Int {
  [x, y, z, _] = quarters
  Int(x / brick_quarters)
    + @counts[0] * (Int(y / brick_quarters) + @counts[1] * Int(z / brick_quarters))
}

// Takes how many bricks come before one, along each axis.
fn Tiling.number(self, nth: Place) -> Size { nth[0] + @counts[0] * (nth[1] + @counts[1] * nth[2]) }

// A box, with both of its ends.
pub data Bounds { low: Place, high: Place }

pub spec fn Bounds.has(self, place: Place) -> Bool {
  @low[0] <= place[0] <= @high[0]
    and @low[1] <= place[1] <= @high[1]
    and @low[2] <= place[2] <= @high[2]
}

// Whether a place is in the box, or one step outside it.
pub spec fn Bounds.reaches(self, place: Place) -> Bool {
  @low[0] - 1 <= place[0] <= @high[0] + 1
    and @low[1] - 1 <= place[1] <= @high[1] + 1
    and @low[2] - 1 <= place[2] <= @high[2] + 1
}

pub fn Bounds.size(self) -> Int {
  (@high[0] - @low[0] + 1) * (@high[1] - @low[1] + 1) * (@high[2] - @low[2] + 1)
}

// Returns the box with a step more on each side, as far as the grid goes.
pub fn Bounds.widened(self, layout: Layout) -> Bounds {
  claim every axis in 0..3 {
    result.low[axis] == max(@low[axis] - 1, 0)
      and result.high[axis] == min(@high[axis] + 1, layout.counts[axis] - 1)
  }

  var wider = self
  for axis in 0..3 {
    wider.low[axis] = max(@low[axis] - 1, 0)
    wider.high[axis] = min(@high[axis] + 1, layout.counts[axis] - 1)
  }

  wider
}

pub fn Bounds.all_places(self) -> List<Place> {
  claim every place: Place { result.has(place) == @has(place) }

  var found = List<Place>()
  for z in @low[2]..@high[2] + 1 {
    for y in @low[1]..@high[1] + 1 {
      for x in @low[0]..@high[0] + 1 {
        invariant @is_listed_before(x, y, z, found)

        found.push([x, y, z])
      }
    }
  }

  found
}

// Whether this box is one of the layout's bricks.
pub spec fn Bounds.is_brick(self, layout: Layout) -> Bool {
  every axis in 0..3 {
    @low[axis] % brick_steps == 0
      and @low[axis] <= max(layout.counts[axis] - 2, 0)
      and @high[axis] == min(@low[axis] + brick_steps, layout.counts[axis] - 1)
  }
}

pub fn bounds_of(layout: Layout, brick: Size) -> Bounds {
  spec counts = Tiling.of(layout).counts
  claim result.is_brick(layout)
  claim result.low[0] == brick % counts[0] * brick_steps
  claim result.low[1] == brick / counts[0] % counts[1] * brick_steps
  claim result.low[2] == brick / counts[0] / counts[1] % counts[2] * brick_steps

  [width, height, depth] = Tiling.of(layout).counts
  nth = [brick % width, brick / width % height, brick / width / height % depth]
  var bounds = Bounds { low: [0; 3], high: [0; 3] }
  for axis in 0..3 {
    bounds.low[axis] = nth[axis] * brick_steps
    bounds.high[axis] = min(bounds.low[axis] + brick_steps, layout.counts[axis] - 1)
  }

  bounds
}

// Returns the bricks that a place is in. On a face, an edge or a corner, that's up to eight.
pub fn bricks_with(layout: Layout, place: Place) -> List<Size> {
  proved require layout.has(place)
  claim never panics
  claim every brick: Size { result.has(brick) == is_place_in(layout, brick, place) }

  tiling = Tiling.of(layout)
  var nths = Bounds { low: [0; 3], high: [0; 3] }
  for axis in 0..3 {
    nths.low[axis] = max(place[axis] - 1, 0) / brick_steps
    nths.high[axis] = min(place[axis] / brick_steps, tiling.counts[axis] - 1)
  }

  prove every nth: Place {
    if nths.has(nth) { is_place_in(layout, tiling.number(nth), place) }
  } by {
    finds_its_bounds(layout, nth)
  }

  prove every brick: Size {
    if is_place_in(layout, brick, place) {
      nths.has(tiling.nth(brick)) and tiling.number(tiling.nth(brick)) == brick
    }
  } by {
    numbers_its_brick(layout, brick)
  }

  nths.all_places().map(nth => tiling.number(nth))
}

// Returns the brick's quarters that are nearest to these.
pub inline fn Bounds.nearest_quarters(self, quarters: Quarters) -> Quarters {
  var nearest = quarters
  for axis in 0..3 {
    first = u32(4 * @low[axis])
    nearest[axis] = quarters[axis].clamp(first, first + brick_quarters - 1)
  }

  nearest
}

// How many places a run along x has.
pub fn Bounds.length(self) -> Int { @high[0] - @low[0] + 1 }
