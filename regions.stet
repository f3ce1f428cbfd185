// Cuts a brick into a region for each room that it touches.
//
// A wall can be a whole step past its room's last probe, so a brick also draws on the probes that
// are one step outside it. That takes in every probe that's less than two steps from a point in the
// brick.

import ./bricks {
  Bounds, Tiling, bounds_of, brick_steps, is_at_most_a_cube, is_before, ranks_are_in_order,
}
import ./grid { Room }
import ./labels { Labels }
import ./layout { Layout, Place, Step, max_count }

part proofs/regions

// How many probes or nodes a part of a brick has along one axis.
pub type Side = Int where 1 <= it <= brick_steps + 1
pub type Shape = [Side; 3]

// The box in one brick over which one room's light is kept. It may hold other rooms' probes too, or
// only those, if the room ends just outside the brick.
pub data Region { room: Room, low: Place, shape: Shape }

pub inline fn Region.high(self, axis: Int) -> Int {
  require 0 <= axis < 3

  @low[axis] + @shape[axis] - 1
}

pub inline fn Region.has(self, place: Place) -> Bool {
  @low[0] <= place[0] <= @high(0)
    and @low[1] <= place[1] <= @high(1)
    and @low[2] <= place[2] <= @high(2)
}

// Whether the region has a place for each node of a lattice with this shape.
pub spec fn Region.has_room_for(self, shape: Shape) -> Bool {
  shape[0] <= @shape[0] and shape[1] <= @shape[1] and shape[2] <= @shape[2]
}

pub fn volume_of(shape: Shape) -> Size { shape[0] * shape[1] * shape[2] }

// Returns the offset of a box's nth item, counting along x first.
pub fn offset_in(shape: Shape, n: Size) -> Place {
  require n < volume_of(shape)

  claim result[0] < shape[0] and result[1] < shape[1] and result[2] < shape[2]

  [n % shape[0], n / shape[0] % shape[1], n / shape[0] / shape[1]]
}

// Returns the nth place in the region's box.
pub fn Region.place(self, n: Size) -> Place {
  offset = offset_in(@shape, n)
  [@low[0] + offset[0], @low[1] + offset[1], @low[2] + offset[2]]
}

// Returns which of the box's places is nearest to this one.
pub inline fn Region.number(self, place: Place) -> Size {
  claim result < volume_of(@shape)

  x = (place[0] - @low[0]).clamp(0, @shape[0] - 1)
  y = (place[1] - @low[1]).clamp(0, @shape[1] - 1)
  z = (place[2] - @low[2]).clamp(0, @shape[2] - 1)
  x + @shape[0] * (y + @shape[1] * z)
}

// Returns the part of its brick that's in the region, or one step outside it.
pub fn Region.reach_in(self, brick: Bounds) -> Bounds {
  claim every place: Place { result.has(place) == (brick.has(place) and @reaches(place)) }

  var reach = brick
  for axis in 0..3 {
    reach.low[axis] = max(@low[axis] - 1, brick.low[axis])
    reach.high[axis] = min(@high(axis) + 1, brick.high[axis])
  }

  reach
}

pub fn Region.bounds(self) -> Bounds {
  Bounds {
    low: @low,
    high: [@low[0] + @shape[0] - 1, @low[1] + @shape[1] - 1, @low[2] + @shape[2] - 1],
  }
}

pub fn Region.places(self) -> List<Place> {
  proved require every axis in 0..3 { @high(axis) < max_count }
  claim never panics
  claim result.size == volume_of(@shape)
  claim every n, place in result { place == @place(n) and @has(place) }

  List.filled_by(volume_of(@shape), n => @place(n))
}

// Where a room's probes are in a brick and one step outside it, and how many there are.
type Extent { room: Room, bounds: Bounds, probes: Size, places: ProofOnly<List<Place>> }

// Returns a region for each room that has a probe in the brick or one step outside it, in the order
// of those rooms' first probes.
pub fn regions_in(layout: Layout, labels: Labels, brick: Size) -> List<Region> {
  require brick < Tiling.of(layout).brick_count()

  proved require labels.fit(layout)
  claim never panics
  claim terminates
  claim every region in result { region.is_right(layout, labels, bounds_of(layout, brick)) }
  claim every place: Place {
    every room: Room {
      if bounds_of(layout, brick).reaches(place) and labels.say(layout, place, room) {
        any region in result { region.room == room }
      }
    }
  }

  claim every j in 0..result.size {
    every i in 0..j { result[i].room != result[j].room }
  }

  inside = bounds_of(layout, brick)
  around = inside.widened(layout)
  extents = extents_in(layout, labels, around)
  prove every extent in extents {
    extent.bounds.is_small(layout)
      and extent.region(layout, inside).is_right(layout, labels, inside)
  } by {
    region_is_right(extent, layout, labels, inside)
  }

  regions = extents.map(extent => extent.region(layout, inside))
  prove every i in 0..extents.size { regions[i].room == extents[i].room }
  prove every place: Place {
    if inside.reaches(place) and layout.has(place) { around.has(place) }
  }

  regions
}

fn extents_in(layout: Layout, labels: Labels, around: Bounds) -> List<Extent> {
  proved require labels.fit(layout), around.is_small(layout)
  claim Scan {
    layout,
    labels,
    around,
    x: around.low[0],
    y: around.low[1],
    z: around.high[2] + 1,
  }.found(result)

  var extents = List<Extent>()
  for z in around.low[2]..around.high[2] + 1 {
    invariant Scan { layout, labels, around, x: around.low[0], y: around.low[1], z }.found(extents)

    for y in around.low[1]..around.high[1] + 1 {
      invariant Scan { layout, labels, around, x: around.low[0], y, z }.found(extents)

      add_row(edit extents, layout, labels, around, y, z)
      proof moves_on(
        Scan { layout, labels, around, x: around.high[0] + 1, y, z },
        y + 1,
        z,
        extents,
      )
    }

    proof moves_on(
      Scan { layout, labels, around, x: around.low[0], y: around.high[1] + 1, z },
      around.low[1],
      z + 1,
      extents,
    )
  }

  extents
}

// Loading spends its time here, so a run of probes in one room is added at once.
inline fn add_row(
  edit extents: List<Extent>,
  layout: Layout,
  labels: Labels,
  around: Bounds,
  y: Step,
  z: Step,
) {
  proved require labels.fit(layout), around.is_small(layout), around.has([around.low[0], y, z])
  proved require Scan { layout, labels, around, x: around.low[0], y, z }.found(extents)
  claim Scan { layout, labels, around, x: around.high[0] + 1, y, z }.found(extents)

  var start: Int = around.low[0]
  for x in around.low[0]..around.high[0] + 1 {
    // The extents are right up to the start of this run.
    invariant Scan { layout, labels, around, x: start, y, z }.found(extents)
    invariant around.low[0] <= start <= x and (x <= around.high[0] or start == x)
    invariant every place: Place {
      if start <= place[0] < x and place[1] == y and place[2] == z {
        labels.say(layout, place, labels.at(layout, [x, y, z]))
      }
    }

    room = labels.at(layout, [x, y, z])

    if x < around.high[0] and labels.at(layout, [x + 1, y, z]) == room { continue }
    run = Bounds { low: [start, y, z], high: [x, y, z] }
    add_run(edit extents, room, run, proof_only(Scan { layout, labels, around, x: start, y, z }))
    start = x + 1
  }
}

inline fn add_run(edit extents: List<Extent>, room: Room, run: Bounds, scan: ProofOnly<Scan>) {
  proved require scan.found(extents), scan.comes_to(run, room)
  claim scan.after(run).found(extents)

  spec before = extents
  if extents.find_where(extent => extent.room == room) is some(i) {
    proof count_fits_box(scan, extents[i])
    extents[i].add(run)
    proof takes_run(scan, before[i], extents[i], run)
    proof finds_run(scan, before, extents, run, room, i)
  } else {
    extents.push(Extent {
      room,
      bounds: run,
      probes: run.length(),
      places: proof_only(run.places()),
    })

    proof finds_run(scan, before, extents, run, room, before.size)
  }
}

inline fn Extent.add(edit self, run: Bounds) {
  @probes += run.length()
  @places = proof_only(@places + run.places())
  for axis in 0..3 {
    @bounds.low[axis] = min(@bounds.low[axis], run.low[axis])
    @bounds.high[axis] = max(@bounds.high[axis], run.high[axis])
  }
}

// A point outside a region gets the light of the nearest point inside. If the room fills its box,
// that's the light of the point's nearest probes. Otherwise it may be a farther probe's, so the
// region takes in the next step too.
fn Extent.region(self, layout: Layout, brick: Bounds) -> Region {
  proved require brick.is_brick(layout), @bounds.is_small(layout)
  claim never panics
  claim result.room == @room
  claim result.is_cut_from(
    if @probes == @bounds.size() { @bounds } else { @bounds.widened(layout) },
    brick,
  )

  bounds = if @probes == @bounds.size() { @bounds } else { @bounds.widened(layout) }
  var region = Region { room: @room, low: [0; 3], shape: [1; 3] }
  for axis in 0..3 {
    (first, last) = (brick.low[axis], brick.high[axis])
    region.low[axis] = bounds.low[axis].clamp(first, last)
    region.shape[axis] = bounds.high[axis].clamp(first, last) - region.low[axis] + 1
  }

  region
}
