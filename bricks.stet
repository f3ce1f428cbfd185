// Cuts a grid into bricks, and each brick into a region for each room that it touches.
//
// A brick is 8 steps along each side, or less at the grid's far ends. Neighbors share the probes on
// the face between them, so the eight probes around any point are all in that point's brick. A wall
// can be a whole step past its room's last probe, so a brick also draws on the probes that are one
// step outside it. That takes in every probe that's less than two steps from a point in the brick.

import ./grid { Room }
import ./labels { Labels }
import ./layout { Coordinates, Count, Layout, Place, max_count }
import ./nearest { Nearest, Span, max_side }

const brick_bits = 3
pub const brick_steps = 1 << brick_bits

// How many probes or nodes a part of a brick has along one axis.
pub type Side = Int where 1 <= it <= brick_steps + 1
pub type Shape = [Side; 3]

// The box in one brick over which one room's light is kept. It may hold other rooms' probes too, or
// only those, if the room ends just outside the brick.
pub data Region { room: Room, low: Place, shape: Shape }

pub fn volume_of(shape: Shape) -> Size { shape[0] * shape[1] * shape[2] }

// Returns the offset of a box's nth item, counting along x first.
pub fn offset_in(shape: Shape, n: Size) -> Place {
  require n < volume_of(shape)

  [n % shape[0], n / shape[0] % shape[1], n / shape[0] / shape[1]]
}

fn bricks_along(probes: Count) -> Count { max(probes - 2, 0) / brick_steps + 1 }

// How many bricks a grid has. They're numbered in the same order as probes.
pub type Tiling { pub readonly counts: [Count; 3], last: [i32; 4] }

pub fn Tiling.of(layout: Layout) -> Tiling {
  [width, height, depth] = layout.counts
  (x, y, z) = (bricks_along(width), bricks_along(height), bricks_along(depth))
  Tiling { counts: [x, y, z], last: [i32(x - 1), i32(y - 1), i32(z - 1), 0] }
}

pub fn Tiling.brick_count(self) -> Size { @counts[0] * @counts[1] * @counts[2] }

pub inline fn Tiling.brick_at(self, at: Coordinates) -> Int {
  var nth = [i32(0); 4]
  for axis in 0..4 { nth[axis] = @brick_along(axis, at[axis]) }

  Int(nth[0]) + @counts[0] * (Int(nth[1]) + @counts[1] * Int(nth[2]))
}

pub inline fn Tiling.brick_along(self, axis: Int, at: F32) -> i32 {
  min(i32(at.to_int_clamped(0, max_count)) >> brick_bits, @last[axis])
}

// A box, with both of its ends.
type Bounds { low: Place, high: Place }

fn Bounds.size(self) -> Size {
  (@high[0] - @low[0] + 1) * (@high[1] - @low[1] + 1) * (@high[2] - @low[2] + 1)
}

// Returns the box with a step more on each side, as far as the grid goes.
fn Bounds.widened(self, layout: Layout) -> Bounds {
  var wider = self
  for axis in 0..3 {
    wider.low[axis] = max(@low[axis] - 1, 0)
    wider.high[axis] = min(@high[axis] + 1, layout.counts[axis] - 1)
  }

  wider
}

// Where a room's probes are in and beside a brick, and how many there are.
type Extent { room: Room, bounds: Bounds, probes: Size }

// Returns a region for each room that has a probe in the brick or one step outside it, in the order
// of those rooms' first probes.
pub fn regions_in(layout: Layout, labels: Labels, brick: Size) -> List<Region> {
  require brick < Tiling.of(layout).brick_count()

  var inside = Bounds { low: [0; 3], high: [0; 3] }, rest = brick
  for axis in 0..3 {
    probes = layout.counts[axis]
    inside.low[axis] = rest % bricks_along(probes) * brick_steps
    inside.high[axis] = min(inside.low[axis] + brick_steps, probes - 1)
    rest /= bricks_along(probes)
  }

  extents_in(layout, labels, inside.widened(layout)).map(extent => extent.region(layout, inside))
}

fn extents_in(layout: Layout, labels: Labels, around: Bounds) -> List<Extent> {
  var extents = List<Extent>()
  for z in around.low[2]..=around.high[2] {
    for y in around.low[1]..=around.high[1] {
      // Loading spends its time here, so a run of probes in one room is added at once.
      row = layout.row([0, y, z])
      var start: Int = around.low[0]
      for x in around.low[0]..=around.high[0] {
        room = labels.get(x, row)
        if x < around.high[0] and labels.get(x + 1, row) == room { continue }
        run = Bounds { low: [start, y, z], high: [x, y, z] }
        if edit extents.first_where(extent => extent.room == room) is some(extent) {
          extent.add(run)
        } else {
          extents.push(Extent { room, bounds: run, probes: run.size() })
        }

        start = x + 1
      }
    }
  }

  extents
}

fn Extent.add(edit self, run: Bounds) {
  @probes += run.size()
  for axis in 0..3 {
    @bounds.low[axis] = min(@bounds.low[axis], run.low[axis])
    @bounds.high[axis] = max(@bounds.high[axis], run.high[axis])
  }
}

// A point outside a region gets the light of the nearest point inside. If the room fills its box,
// that's the light of the probes beside the point. Otherwise it may be a farther probe's, so the
// region takes in the next step too.
fn Extent.region(self, layout: Layout, brick: Bounds) -> Region {
  bounds = if @probes == @bounds.size() { @bounds } else { @bounds.widened(layout) }
  var region = Region { room: @room, low: [0; 3], shape: [1; 3] }
  for axis in 0..3 {
    (first, last) = (brick.low[axis], brick.high[axis])
    region.low[axis] = bounds.low[axis].clamp(first, last)
    region.shape[axis] = bounds.high[axis].clamp(first, last) - region.low[axis] + 1
  }

  region
}

// Returns the nth place in the region's box.
fn Region.place(self, n: Size) -> Place {
  offset = offset_in(@shape, n)
  [@low[0] + offset[0], @low[1] + offset[1], @low[2] + offset[2]]
}

// Returns the number of the nth probe in the region's box.
pub fn Region.probe(self, layout: Layout, n: Size) -> Size { layout.probe(@place(n)) }

// Returns the probe whose light stands at each place in the region's box. That's the probe which is
// there if it's in the room, and otherwise the nearest one that is, which may be a step outside the
// brick. `rooms` has each probe's label.
pub fn Region.sources(self, layout: Layout, rooms: [Room]) -> List<Size> {
  claim result.size == volume_of(@shape)
  claim every probe in result { probe < rooms.size and rooms[probe] == @room }
  claim every n in 0..volume_of(@shape) {
    if rooms[@probe(layout, n)] == @room { result[n] == @probe(layout, n) }
  }

  probes = List.filled_by(volume_of(@shape), n => @probe(layout, n))
  if probes.all(probe => rooms[probe] == @room) { return probes }

  around = Bounds { low: @low, high: @place(volume_of(@shape) - 1) }.widened(layout)
  closest = around.closest(@room, layout, rooms)
  [left, bottom, front] = around.low
  List.filled_by(probes.size, n => {
    if rooms[probes[n]] == @room { return probes[n] }
    [x, y, z] = @place(n)
    found = closest.to(x - left, y - bottom, z - front)
    source = layout.probe([left + found[0], bottom + found[1], front + found[2]])
    if rooms[source] != @room { panic("a region has a probe of its room in it or beside it") }
    source
  })
}

// Finds the nearest of a room's probes in the box, for each place in it.
fn Bounds.closest(self, room: Room, layout: Layout, rooms: [Room]) -> Nearest {
  sides: [Span; 3] = [@high[0] - @low[0] + 1, @high[1] - @low[1] + 1, @high[2] - @low[2] + 1]
  var marks = [[u16(0); max_side]; max_side]
  for z in 0..sides[2] {
    for y in 0..sides[1] {
      first = layout.probe([@low[0], @low[1] + y, @low[2] + z])
      var row: u16 = 0
      for x, label in rooms[first..first + sides[0]] { row |= u16(Int(label == room) << x) }
      marks[z][y] = row
    }
  }

  Nearest.of(sides, marks)
}
