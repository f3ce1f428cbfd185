// Cuts a grid into bricks, and each brick into a region for each room that it touches.
//
// A brick is 8 steps along each side, or less at the grid's far ends. Neighbors share the probes on
// the face between them, so the eight probes around any point are all in that point's brick. A wall
// can be a whole step past its room's last probe, so a brick also draws on the probes that are one
// step outside it. That takes in every probe that's less than two steps from a point in the brick.

import ./grid { Room }
import ./labels { Labels }
import ./layout { Coordinates, Count, Layout, Place, Step, max_count }
import ./nearest { Nearest, Span, max_side }

part proofs/regions

const brick_bits = 3
pub const brick_steps = 1 << brick_bits

// How many probes or nodes a part of a brick has along one axis.
pub type Side = Int where 1 <= it <= brick_steps + 1
pub type Shape = [Side; 3]

// The box in one brick over which one room's light is kept. It may hold other rooms' probes too, or
// only those, if the room ends just outside the brick.
pub data Region { room: Room, low: Place, shape: Shape }

pub spec fn Region.high(self, axis: Int) -> Int {
  require 0 <= axis < 3

  @low[axis] + @shape[axis] - 1
}

pub spec fn Region.has(self, place: Place) -> Bool {
  @low[0] <= place[0] <= @high(0)
    and @low[1] <= place[1] <= @high(1)
    and @low[2] <= place[2] <= @high(2)
}

pub fn volume_of(shape: Shape) -> Size { shape[0] * shape[1] * shape[2] }

// Returns the offset of a box's nth item, counting along x first.
pub fn offset_in(shape: Shape, n: Size) -> Place {
  require n < volume_of(shape)

  [n % shape[0], n / shape[0] % shape[1], n / shape[0] / shape[1]]
}

fn bricks_along(probes: Count) -> Count { max(probes - 2, 0) / brick_steps + 1 }

// How many bricks a grid has. They're numbered in the same order as probes.
pub type Tiling { pub readonly counts: [Count; 3], last: [i32; 4] }

pub fn Tiling.of(layout: Layout) -> Tiling {
  [width, height, depth] = layout.counts
  (x, y, z) = (bricks_along(width), bricks_along(height), bricks_along(depth))
  Tiling { counts: [x, y, z], last: [i32(x - 1), i32(y - 1), i32(z - 1), 0] }
}

pub fn Tiling.brick_count(self) -> Size { @counts[0] * @counts[1] * @counts[2] }

pub inline fn Tiling.brick_at(self, at: Coordinates) -> Int {
  var nth = [i32(0); 4]
  for axis in 0..4 { nth[axis] = @brick_along(axis, at[axis]) }

  Int(nth[0]) + @counts[0] * (Int(nth[1]) + @counts[1] * Int(nth[2]))
}

pub inline fn Tiling.brick_along(self, axis: Int, at: F32) -> i32 {
  min(i32(at.to_int_clamped(0, max_count)) >> brick_bits, @last[axis])
}

// A box, with both of its ends.
pub data Bounds { low: Place, high: Place }

pub spec fn Bounds.has(self, place: Place) -> Bool {
  @low[0] <= place[0] <= @high[0]
    and @low[1] <= place[1] <= @high[1]
    and @low[2] <= place[2] <= @high[2]
}

// Whether a place is in the box, or one step outside it.
pub spec fn Bounds.reaches(self, place: Place) -> Bool {
  @low[0] - 1 <= place[0] <= @high[0] + 1
    and @low[1] - 1 <= place[1] <= @high[1] + 1
    and @low[2] - 1 <= place[2] <= @high[2] + 1
}

fn Bounds.size(self) -> Int {
  (@high[0] - @low[0] + 1) * (@high[1] - @low[1] + 1) * (@high[2] - @low[2] + 1)
}

// Returns the box with a step more on each side, as far as the grid goes.
fn Bounds.widened(self, layout: Layout) -> Bounds {
  claim every axis in 0..3 {
    result.low[axis] == max(@low[axis] - 1, 0)
      and result.high[axis] == min(@high[axis] + 1, layout.counts[axis] - 1)
  }

  var wider = self
  for axis in 0..3 {
    wider.low[axis] = max(@low[axis] - 1, 0)
    wider.high[axis] = min(@high[axis] + 1, layout.counts[axis] - 1)
  }

  wider
}

// Whether this box is one of the layout's bricks.
pub spec fn Bounds.is_brick(self, layout: Layout) -> Bool {
  every axis in 0..3 {
    @low[axis] % brick_steps == 0
      and @low[axis] <= max(layout.counts[axis] - 2, 0)
      and @high[axis] == min(@low[axis] + brick_steps, layout.counts[axis] - 1)
  }
}

pub fn bounds_of(layout: Layout, brick: Size) -> Bounds {
  claim result.is_brick(layout)

  [width, height, depth] = Tiling.of(layout).counts
  nth = [brick % width, brick / width % height, brick / width / height % depth]
  var bounds = Bounds { low: [0; 3], high: [0; 3] }
  for axis in 0..3 {
    bounds.low[axis] = nth[axis] * brick_steps
    bounds.high[axis] = min(bounds.low[axis] + brick_steps, layout.counts[axis] - 1)
  }

  bounds
}

// Where a room's probes are in and beside a brick, and how many there are.
type Extent { room: Room, bounds: Bounds, probes: Size, places: ProofOnly<List<Place>> }

// Returns a region for each room that has a probe in the brick or one step outside it, in the order
// of those rooms' first probes.
pub fn regions_in(layout: Layout, labels: Labels, brick: Size) -> List<Region> {
  require brick < Tiling.of(layout).brick_count()

  proved require labels.fit(layout)
  claim never panics
  claim every region in result { region.is_right(layout, labels, bounds_of(layout, brick)) }
  claim every place: Place {
    every room: Room {
      if bounds_of(layout, brick).reaches(place) and labels.say(layout, place, room) {
        any region in result { region.room == room }
      }
    }
  }

  claim every j in 0..result.size {
    every i in 0..j { result[i].room != result[j].room }
  }

  inside = bounds_of(layout, brick)
  around = inside.widened(layout)
  extents = extents_in(layout, labels, around)
  prove every extent in extents {
    extent.region(layout, inside).is_right(layout, labels, inside)
  } by {
    region_is_right(extent, layout, labels, inside)
  }

  regions = extents.map(extent => extent.region(layout, inside))
  prove every i in 0..extents.size { regions[i].room == extents[i].room }
  prove every place: Place {
    if inside.reaches(place) and layout.has(place) { around.has(place) }
  }

  regions
}

fn extents_in(layout: Layout, labels: Labels, around: Bounds) -> List<Extent> {
  proved require labels.fit(layout), around.is_small(layout)
  claim Scan {
    layout,
    labels,
    around,
    x: around.low[0],
    y: around.low[1],
    z: around.high[2] + 1,
  }.found(result)

  var extents = List<Extent>()
  for z in around.low[2]..around.high[2] + 1 {
    invariant Scan { layout, labels, around, x: around.low[0], y: around.low[1], z }.found(extents)

    for y in around.low[1]..around.high[1] + 1 {
      invariant Scan { layout, labels, around, x: around.low[0], y, z }.found(extents)

      add_row(edit extents, layout, labels, around, y, z)
      proof moves_on(
        Scan { layout, labels, around, x: around.high[0] + 1, y, z },
        y + 1,
        z,
        extents,
      )
    }

    proof moves_on(
      Scan { layout, labels, around, x: around.low[0], y: around.high[1] + 1, z },
      around.low[1],
      z + 1,
      extents,
    )
  }

  extents
}

// Loading spends its time here, so a run of probes in one room is added at once.
inline fn add_row(
  edit extents: List<Extent>,
  layout: Layout,
  labels: Labels,
  around: Bounds,
  y: Step,
  z: Step,
) {
  proved require labels.fit(layout), around.is_small(layout), around.has([around.low[0], y, z])
  proved require Scan { layout, labels, around, x: around.low[0], y, z }.found(extents)
  claim Scan { layout, labels, around, x: around.high[0] + 1, y, z }.found(extents)

  var start: Int = around.low[0]
  for x in around.low[0]..around.high[0] + 1 {
    invariant around.low[0] <= start <= x and (x <= around.high[0] or start == x)
    invariant Scan { layout, labels, around, x: start, y, z }.found(extents)
    invariant every place: Place {
      if start <= place[0] < x and place[1] == y and place[2] == z {
        labels.say(layout, place, labels.at(layout, [x, y, z]))
      }
    }

    room = labels.at(layout, [x, y, z])
    prove every place: Place {
      if start <= place[0] <= x and place[1] == y and place[2] == z {
        labels.say(layout, place, room)
      }
    } by {
      prove if place[0] == x { place == [x, y, z] }
    }

    if x < around.high[0] and labels.at(layout, [x + 1, y, z]) == room { continue }
    run = Bounds { low: [start, y, z], high: [x, y, z] }
    add_run(edit extents, room, run, proof_only(Scan { layout, labels, around, x: start, y, z }))
    start = x + 1
  }
}

inline fn add_run(edit extents: List<Extent>, room: Room, run: Bounds, scan: ProofOnly<Scan>) {
  proved require scan.found(extents), scan.comes_to(run, room)
  claim scan.after(run).found(extents)

  spec before = extents
  if extents.find_where(extent => extent.room == room) is some(i) {
    prove scan.is_true_of(extents[i])
    proof count_fits_box(scan, extents[i])
    extents[i].add(run)
    proof takes_run(scan, before[i], extents[i], run)
    proof finds_run(scan, before, extents, run, room, i)
  } else {
    extents.push(Extent {
      room,
      bounds: run,
      probes: run.length(),
      places: proof_only(run.places()),
    })

    proof starts_with_run(scan, before, extents[before.size], run)
    proof finds_run(scan, before, extents, run, room, before.size)
  }
}

// How many places a run along x has.
fn Bounds.length(self) -> Int { @high[0] - @low[0] + 1 }

inline fn Extent.add(edit self, run: Bounds) {
  @probes += run.length()
  @places = proof_only(@places + run.places())
  for axis in 0..3 {
    @bounds.low[axis] = min(@bounds.low[axis], run.low[axis])
    @bounds.high[axis] = max(@bounds.high[axis], run.high[axis])
  }
}

// A point outside a region gets the light of the nearest point inside. If the room fills its box,
// that's the light of the probes beside the point. Otherwise it may be a farther probe's, so the
// region takes in the next step too.
fn Extent.region(self, layout: Layout, brick: Bounds) -> Region {
  proved require brick.is_brick(layout), @bounds.is_small(layout)
  claim never panics
  claim result.room == @room
  claim result.is_cut_from(
    if @probes == @bounds.size() { @bounds } else { @bounds.widened(layout) },
    brick,
  )

  bounds = if @probes == @bounds.size() { @bounds } else { @bounds.widened(layout) }
  var region = Region { room: @room, low: [0; 3], shape: [1; 3] }
  for axis in 0..3 {
    (first, last) = (brick.low[axis], brick.high[axis])
    region.low[axis] = bounds.low[axis].clamp(first, last)
    region.shape[axis] = bounds.high[axis].clamp(first, last) - region.low[axis] + 1
  }

  region
}

// Returns the nth place in the region's box.
fn Region.place(self, n: Size) -> Place {
  offset = offset_in(@shape, n)
  [@low[0] + offset[0], @low[1] + offset[1], @low[2] + offset[2]]
}

// Returns the number of the nth probe in the region's box.
pub fn Region.probe(self, layout: Layout, n: Size) -> Size { layout.probe(@place(n)) }

// Returns the probe whose light stands at each place in the region's box. That's the probe which is
// there if it's in the room, and otherwise the nearest one that is, which may be a step outside the
// brick. `rooms` has each probe's label.
pub fn Region.sources(self, layout: Layout, rooms: [Room]) -> List<Size> {
  claim result.size == volume_of(@shape)
  claim every probe in result { probe < rooms.size and rooms[probe] == @room }
  claim every n in 0..volume_of(@shape) {
    if rooms[@probe(layout, n)] == @room { result[n] == @probe(layout, n) }
  }

  probes = List.filled_by(volume_of(@shape), n => @probe(layout, n))
  if probes.all(probe => rooms[probe] == @room) { return probes }

  around = Bounds { low: @low, high: @place(volume_of(@shape) - 1) }.widened(layout)
  closest = around.closest(@room, layout, rooms)
  [left, bottom, front] = around.low
  List.filled_by(probes.size, n => {
    if rooms[probes[n]] == @room { return probes[n] }
    [x, y, z] = @place(n)
    found = closest.to(x - left, y - bottom, z - front)
    source = layout.probe([left + found[0], bottom + found[1], front + found[2]])
    if rooms[source] != @room { panic("a region has a probe of its room in it or beside it") }
    source
  })
}

// Finds the nearest of a room's probes in the box, for each place in it.
fn Bounds.closest(self, room: Room, layout: Layout, rooms: [Room]) -> Nearest {
  sides: [Span; 3] = [@high[0] - @low[0] + 1, @high[1] - @low[1] + 1, @high[2] - @low[2] + 1]
  var marks = [[u16(0); max_side]; max_side]
  for z in 0..sides[2] {
    for y in 0..sides[1] {
      first = layout.probe([@low[0], @low[1] + y, @low[2] + z])
      var row: u16 = 0
      for x, label in rooms[first..first + sides[0]] { row |= u16(Int(label == room) << x) }
      marks[z][y] = row
    }
  }

  Nearest.of(sides, marks)
}
