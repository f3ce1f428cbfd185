// Cuts a grid into bricks, and each brick into a region for each room that it touches.
//
// A brick is 8 steps along each side, or less at the grid's far ends. Neighbors share the probes on
// the face between them, so the eight probes around any point are all in that point's brick.

import ./grid { Room }
import ./labels { Labels }
import ./layout { Coordinates, Count, Layout, Place, max_count }

const brick_bits = 3
const brick_steps = 1 << brick_bits

// How many probes or nodes a part of a brick has along one axis.
pub type Side = Int where 1 <= it <= brick_steps + 1
pub type Shape = [Side; 3]

// The smallest box around one room's probes in one brick. Unless the room's walls follow the axes,
// it may hold other rooms' probes too.
pub data Region { room: Room, low: Place, shape: Shape }

pub fn volume_of(shape: Shape) -> Size { shape[0] * shape[1] * shape[2] }

// Returns the offset of a box's nth item, counting along x first.
pub fn offset_in(shape: Shape, n: Size) -> Place {
  require n < volume_of(shape)

  [n % shape[0], n / shape[0] % shape[1], n / shape[0] / shape[1]]
}

fn bricks_along(probes: Count) -> Count { max(probes - 2, 0) / brick_steps + 1 }

// How many bricks a grid has. They're numbered in the same order as probes.
pub type Tiling { counts: [Count; 3], last: [i32; 4] }

pub fn Tiling.of(layout: Layout) -> Tiling {
  [width, height, depth] = layout.counts
  (x, y, z) = (bricks_along(width), bricks_along(height), bricks_along(depth))
  Tiling { counts: [x, y, z], last: [i32(x - 1), i32(y - 1), i32(z - 1), 0] }
}

pub fn Tiling.brick_count(self) -> Size { @counts[0] * @counts[1] * @counts[2] }

pub inline fn Tiling.brick_at(self, at: Coordinates) -> Int {
  var nth = [i32(0); 4]
  for axis in 0..4 {
    nth[axis] = min(i32(at[axis].to_int_clamped(0, max_count)) >> brick_bits, @last[axis])
  }

  Int(nth[0]) + @counts[0] * (Int(nth[1]) + @counts[1] * Int(nth[2]))
}

// Returns a brick's regions, in the order of their rooms' first probes.
pub fn regions_in(layout: Layout, labels: Labels, brick: Size) -> List<Region> {
  require brick < Tiling.of(layout).brick_count()

  var low: Place = [0; 3], high: Place = [0; 3], rest = brick
  for axis in 0..3 {
    probes = layout.counts[axis]
    low[axis] = rest % bricks_along(probes) * brick_steps
    high[axis] = min(low[axis] + brick_steps, probes - 1)
    rest /= bricks_along(probes)
  }

  var regions = List<Region>()
  for z in low[2]..=high[2] {
    for y in low[1]..=high[1] {
      for x in low[0]..=high[0] {
        room = labels.get(x, layout.row([x, y, z]))
        if edit regions.first_where(region => region.room == room) is some(region) {
          region.grow_to([x, y, z])
        } else {
          regions.push(Region { room, low: [x, y, z], shape: [1; 3] })
        }
      }
    }
  }

  regions
}

fn Region.grow_to(edit self, place: Place) {
  for axis in 0..3 {
    end = max(@low[axis] + @shape[axis], place[axis] + 1)
    @low[axis] = min(@low[axis], place[axis])
    @shape[axis] = end - @low[axis]
  }
}

// Returns the number of the nth probe in the region's box.
pub fn Region.probe(self, layout: Layout, n: Size) -> Size {
  offset = offset_in(@shape, n)
  layout.probe([@low[0] + offset[0], @low[1] + offset[1], @low[2] + offset[2]])
}

// Returns the probe whose light stands at each place in the region's box. That's the probe which is
// there if it's in the room, and otherwise the nearest one that is. `rooms` has each probe's label.
pub fn Region.sources(self, layout: Layout, rooms: [Room]) -> List<Size> {
  claim result.size == volume_of(@shape)
  claim every probe in result { probe < rooms.size and rooms[probe] == @room }

  probes = List.filled_by(volume_of(@shape), n => @probe(layout, n))
  var members = List<Member>()
  for n, probe in probes {
    invariant every member in members { member.probe < rooms.size and rooms[member.probe] == @room }

    if rooms[probe] == @room { members.push(Member { probe, offset: offset_in(@shape, n) }) }
  }

  var sources = List<Size>()
  for n, probe in probes {
    sources.push(if rooms[probe] == @room { probe } else { nearest(members, offset_in(@shape, n)) })
  }

  sources
}

type Member { probe: Size, offset: Place }

fn nearest(members: [Member], offset: Place) -> Size {
  claim any member in members { member.probe == result }

  found = members.find_min_by(member => distance_squared(member.offset, offset))
  members[found else panic("a region has a probe of its room")].probe
}

fn distance_squared(a: Place, b: Place) -> Int {
  (x, y, z) = (a[0] - b[0], a[1] - b[1], a[2] - b[2])
  x * x + y * y + z * z
}
