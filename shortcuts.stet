// Finds a room's patch at a point, without a search.
//
// A lookup is one long chain of steps that each wait for the last, so its time is mostly how soon
// the first node can be read. These tables shorten that chain. They only suggest a patch, and the
// volume checks its room.

import vectors { Vec3 }
import ./bricks { Tiling, brick_quarters }
import ./grid { Room }
import ./layout { Coordinates, Layout, Quarters, max_count, whole_quarters }
import ./patch { Patch }

// Each brick has this many entries. Rooms whose labels share one have to be searched for.
const entries = 16

pub type Shortcuts {
  last_brick: [u32; 3] = [0; 3],
  strides: [u32; 3] = [0; 3],

  // For each entry, the number of a patch in its brick, counting through all the bricks.
  numbers: List<u32> = [],
}

// Whether each entry numbers a patch of its own brick, and every patch has its nodes on quarters.
pub spec fn Shortcuts.suit(self, tiling: Tiling, patches: [Patch], starts: [Size]) -> Bool {
  [width, height, depth] = tiling.counts
  @last_brick[0] == width - 1
    and @last_brick[1] == height - 1
    and @last_brick[2] == depth - 1
    and @strides[1] == entries * width
    and @strides[2] == entries * width * height
    and (@numbers.is_empty() or every patch in patches { patch.lattice.is_on_quarters })
    and every entry, number in @numbers { is_in_brick(number, entry / entries, starts) }
}

pub spec fn is_in_brick(number: Int, brick: Int, starts: [Size]) -> Bool {
  0 <= brick < starts.size - 1 and starts[brick] <= number < starts[brick + 1]
}

// Both ways of suggesting a patch give one in the position's own brick.
pub proof fn suggests_its_brick(
  shortcuts: Shortcuts,
  layout: Layout,
  patches: [Patch],
  starts: [Size],
  room: Room,
  position: Vec3<F32>,
) {
  require shortcuts.suit(Tiling.of(layout), patches, starts)

  spec quarters = layout.quarters(position)
  claim shortcuts.suggest_along(room, layout.steps(position)) == shortcuts.suggest(room, quarters)
  claim if shortcuts.suggest(room, quarters) is some(number) {
    is_in_brick(number, Tiling.of(layout).brick_at(quarters), starts)
      and every patch in patches { patch.lattice.is_on_quarters }
  }
}

// Takes all the patches, and where each brick's start. A volume gets no entries if its file has
// nodes in places that no bake chooses, or more patches than an entry can number.
pub fn Shortcuts.of(tiling: Tiling, patches: [Patch], starts: [Size]) -> Shortcuts {
  proved require starts.size == tiling.brick_count() + 1
  proved require every brick in 0..tiling.brick_count() {
    starts[brick] < starts[brick + 1] <= patches.size
  }

  claim never panics
  claim result.suit(tiling, patches, starts)

  [width, height, depth] = tiling.counts
  var shortcuts = Shortcuts {
    last_brick: [u32(width - 1), u32(height - 1), u32(depth - 1)],
    strides: [entries, u32(entries * width), u32(entries * width * height)],
  }

  if patches.size > u32.max_value() or patches.any(patch => not patch.lattice.is_on_quarters) {
    return shortcuts
  }

  shortcuts.numbers.reserve_exact(entries * tiling.brick_count())
  for brick in 0..tiling.brick_count() {
    invariant every entry, number in shortcuts.numbers {
      is_in_brick(number, entry / entries, starts)
    }

    var numbers = [u32(starts[brick]); entries]
    for n in reverse starts[brick]..starts[brick + 1] {
      numbers[patches[n].room % entries] = u32(n)
    }

    shortcuts.numbers.extend(numbers)
  }

  shortcuts
}

// Returns the number of a patch in this quarter's brick, which is usually the room's if it has one.
pub inline fn Shortcuts.suggest(self, room: Room, quarters: Quarters) -> Int? {
  @entry(room, axis => quarters[axis] / brick_quarters)
}

// Does the same by comparing the point with each brick's edge in turn. Along a surface the
// processor predicts those branches, so it reads the patch without waiting for the position. For
// scattered points they cost more than they save.
pub inline fn Shortcuts.suggest_along(self, room: Room, steps: Coordinates) -> Int? {
  @entry(room, axis => min(bricks_before(steps[axis]), Int(@last_brick[axis])))
}

// Past this many, the comparisons would take longer than the wait.
const edges_compared = 12

inline fn bricks_before(steps: F32) -> Int {
  claim result == whole_quarters(steps) / brick_quarters

  for brick in 0..edges_compared {
    proof is_past_edge(4.0 * steps, brick + 1)
    if not (4.0 * steps >= F32(brick_quarters * (brick + 1))) { return brick }
  }

  whole_quarters(steps) / brick_quarters
}

proof fn is_past_edge(quarters: F32, edge: Int) {
  require 1 <= edge <= edges_compared
  claim (quarters >= F32(brick_quarters * edge))
      == (quarters.to_int_clamped(0, 4 * max_count) >= brick_quarters * edge) by {
    cases edge
  }
}

inline fn Shortcuts.entry(self, room: Room, brick_along: fn(Int) -> Int) -> Int? {
  first = entries * brick_along(0) + Int(room % entries)
  entry = first + Int(@strides[1]) * brick_along(1) + Int(@strides[2]) * brick_along(2)
  Int(try @numbers.get(entry))
}
