// Finds a room's patch at a point, without a search.
//
// A lookup is one long chain of steps that each wait for the last, so its time is mostly how soon
// the first node can be read. These tables shorten that chain. They only suggest a patch, and the
// volume checks its room.

import vectors { Vec3 }
import ./bricks { Tiling, brick_steps }
import ./grid { Room }
import ./lattice { Quarters, brick_quarters }
import ./layout { Coordinates, Layout, max_count }
import ./patch { Patch }

// Each brick has this many entries. Rooms whose labels share one have to be searched for.
const entries = 16

pub type Shortcuts {
  quarters_per_unit: [F32; 4] = [0.0; 4],
  last_quarter: Quarters = [0; 4],
  last_brick: [u32; 3] = [0; 3],
  strides: [u32; 3] = [0; 3],

  // For each entry, the number of a patch in its brick, counting through all the bricks.
  numbers: List<u32> = [],
}

// A volume that quarters can't describe gets no entries. That's one whose spacing is below 1e-38,
// or whose file has nodes in places that no bake chooses.
pub fn Shortcuts.of(layout: Layout, bricks: [List<Patch>]) -> Shortcuts {
  var shortcuts = Shortcuts {}, stride = entries
  for axis, count in Tiling.of(layout).counts {
    shortcuts.quarters_per_unit[axis] = 4.0 * layout.steps_per_unit[axis]
    shortcuts.last_quarter[axis] = u32(max(4 * (layout.counts[axis] - 1) - 1, 0))
    shortcuts.last_brick[axis] = u32(count - 1)
    shortcuts.strides[axis] = u32(stride)
    stride *= count
  }

  if shortcuts.quarters_per_unit.any(scale => not scale.is_finite())
      or bricks.any(patches => patches.any(patch => not patch.lattice.is_on_quarters)) {
    return shortcuts
  }

  shortcuts.numbers.reserve_exact(entries * bricks.size)
  var first = 0
  for patches in bricks {
    var numbers = [u32(first); entries]
    for i, patch in reverse patches { numbers[patch.room % entries] = u32(first + i) }
    shortcuts.numbers.extend(numbers)
    first += patches.size
  }

  shortcuts
}

// Returns the quarter of a step that a position is in, or the nearest one in the grid.
pub inline fn Shortcuts.quarters(self, layout: Layout, position: Vec3<F32>) -> Quarters {
  offset = layout.offset(position)
  var quarters: Quarters = [0; 4]
  for axis in 0..4 {
    nth = (offset[axis] * @quarters_per_unit[axis]).to_int_clamped(0, 4 * max_count)
    quarters[axis] = min(u32(nth), @last_quarter[axis])
  }

  quarters
}

// Returns the number of a patch in this quarter's brick, which is usually the room's if it has one.
pub inline fn Shortcuts.suggest(self, room: Room, quarters: Quarters) -> Int? {
  @entry(room, axis => quarters[axis] / brick_quarters)
}

// Does the same by comparing the point with each brick's edge in turn. Along a surface the
// processor predicts those branches, so it reads the patch without waiting for the position. For
// scattered points they cost more than they save.
pub inline fn Shortcuts.suggest_along(self, room: Room, steps: Coordinates) -> Int? {
  @entry(room, axis => min(bricks_before(steps[axis]), Int(@last_brick[axis])))
}

// Past this many, the comparisons would take longer than the wait.
const edges_compared = 12

inline fn bricks_before(steps: F32) -> Int {
  for brick in 0..edges_compared {
    if not (steps >= F32(brick_steps * (brick + 1))) { return brick }
  }

  steps.to_int_clamped(0, max_count) / brick_steps
}

inline fn Shortcuts.entry(self, room: Room, brick_along: fn(Int) -> Int) -> Int? {
  first = entries * brick_along(0) + Int(room % entries)
  entry = first + Int(@strides[1]) * brick_along(1) + Int(@strides[2]) * brick_along(2)
  Int(try @numbers.get(entry))
}
