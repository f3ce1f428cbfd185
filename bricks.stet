// Cuts a grid into bricks, and each brick into a region for each room that it touches.
//
// A brick is 8 steps along each side, or less at the grid's far ends. Neighbors share the probes on
// the face between them, so the eight probes around any point are all in that point's brick. A wall
// can be a whole step past its room's last probe, so a brick also draws on the probes that are one
// step outside it. That takes in every probe that's less than two steps from a point in the brick.

import ./grid { Room }
import ./labels { Labels }
import ./layout { Count, Layout, Place, Quarters, Step, max_count, shortest_rank, steps_between }
import ./nearest { Marks, Nearest, Offset, Span, is_ahead, is_marked, max_side }

part proofs/regions, proofs/sources

pub const brick_steps = 8
pub const brick_quarters = 4 * brick_steps

// How many probes or nodes a part of a brick has along one axis.
pub type Side = Int where 1 <= it <= brick_steps + 1
pub type Shape = [Side; 3]

// The box in one brick over which one room's light is kept. It may hold other rooms' probes too, or
// only those, if the room ends just outside the brick.
pub data Region { room: Room, low: Place, shape: Shape }

pub inline fn Region.high(self, axis: Int) -> Int {
  require 0 <= axis < 3

  @low[axis] + @shape[axis] - 1
}

pub inline fn Region.has(self, place: Place) -> Bool {
  @low[0] <= place[0] <= @high(0)
    and @low[1] <= place[1] <= @high(1)
    and @low[2] <= place[2] <= @high(2)
}

// Whether the region has a place for each node of a lattice with this shape.
pub spec fn Region.has_room_for(self, shape: Shape) -> Bool {
  shape[0] <= @shape[0] and shape[1] <= @shape[1] and shape[2] <= @shape[2]
}

pub fn volume_of(shape: Shape) -> Size { shape[0] * shape[1] * shape[2] }

// Returns the offset of a box's nth item, counting along x first.
pub fn offset_in(shape: Shape, n: Size) -> Place {
  require n < volume_of(shape)

  claim result[0] < shape[0] and result[1] < shape[1] and result[2] < shape[2]

  [n % shape[0], n / shape[0] % shape[1], n / shape[0] / shape[1]]
}

fn bricks_along(probes: Count) -> Count { max(probes - 2, 0) / brick_steps + 1 }

// How many bricks a grid has. They're numbered in the same order as probes.
pub type Tiling { pub readonly counts: [Count; 3] }
  claim every count in @counts { count <= 8192 }

pub fn Tiling.of(layout: Layout) -> Tiling {
  [width, height, depth] = layout.counts
  Tiling { counts: [bricks_along(width), bricks_along(height), bricks_along(depth)] }
}

pub fn Tiling.brick_count(self) -> Size { @counts[0] * @counts[1] * @counts[2] }

pub inline fn Tiling.brick_at(self, quarters: Quarters) -> Int {
  [x, y, z, _] = quarters
  Int(x / brick_quarters)
    + @counts[0] * (Int(y / brick_quarters) + @counts[1] * Int(z / brick_quarters))
}

// Takes how many bricks come before one, along each axis.
fn Tiling.number(self, nth: Place) -> Size { nth[0] + @counts[0] * (nth[1] + @counts[1] * nth[2]) }

// A box, with both of its ends.
pub data Bounds { low: Place, high: Place }

pub spec fn Bounds.has(self, place: Place) -> Bool {
  @low[0] <= place[0] <= @high[0]
    and @low[1] <= place[1] <= @high[1]
    and @low[2] <= place[2] <= @high[2]
}

// Whether a place is in the box, or one step outside it.
pub spec fn Bounds.reaches(self, place: Place) -> Bool {
  @low[0] - 1 <= place[0] <= @high[0] + 1
    and @low[1] - 1 <= place[1] <= @high[1] + 1
    and @low[2] - 1 <= place[2] <= @high[2] + 1
}

fn Bounds.size(self) -> Int {
  (@high[0] - @low[0] + 1) * (@high[1] - @low[1] + 1) * (@high[2] - @low[2] + 1)
}

// Returns the box with a step more on each side, as far as the grid goes.
fn Bounds.widened(self, layout: Layout) -> Bounds {
  claim every axis in 0..3 {
    result.low[axis] == max(@low[axis] - 1, 0)
      and result.high[axis] == min(@high[axis] + 1, layout.counts[axis] - 1)
  }

  var wider = self
  for axis in 0..3 {
    wider.low[axis] = max(@low[axis] - 1, 0)
    wider.high[axis] = min(@high[axis] + 1, layout.counts[axis] - 1)
  }

  wider
}

fn Bounds.all_places(self) -> List<Place> {
  claim every place: Place { result.has(place) == @has(place) }

  var found = List<Place>()
  for z in @low[2]..@high[2] + 1 {
    for y in @low[1]..@high[1] + 1 {
      for x in @low[0]..@high[0] + 1 {
        invariant @is_listed_before(x, y, z, found)

        found.push([x, y, z])
      }
    }
  }

  found
}

// Whether this box is one of the layout's bricks.
pub spec fn Bounds.is_brick(self, layout: Layout) -> Bool {
  every axis in 0..3 {
    @low[axis] % brick_steps == 0
      and @low[axis] <= max(layout.counts[axis] - 2, 0)
      and @high[axis] == min(@low[axis] + brick_steps, layout.counts[axis] - 1)
  }
}

pub fn bounds_of(layout: Layout, brick: Size) -> Bounds {
  spec counts = Tiling.of(layout).counts
  claim result.is_brick(layout)
  claim result.low[0] == brick % counts[0] * brick_steps
  claim result.low[1] == brick / counts[0] % counts[1] * brick_steps
  claim result.low[2] == brick / counts[0] / counts[1] % counts[2] * brick_steps

  [width, height, depth] = Tiling.of(layout).counts
  nth = [brick % width, brick / width % height, brick / width / height % depth]
  var bounds = Bounds { low: [0; 3], high: [0; 3] }
  for axis in 0..3 {
    bounds.low[axis] = nth[axis] * brick_steps
    bounds.high[axis] = min(bounds.low[axis] + brick_steps, layout.counts[axis] - 1)
  }

  bounds
}

// Returns the bricks that a place is in. On a face, an edge or a corner, that's up to eight.
pub fn bricks_with(layout: Layout, place: Place) -> List<Size> {
  proved require layout.has(place)
  claim never panics
  claim every brick: Size { result.has(brick) == is_place_in(layout, brick, place) }

  tiling = Tiling.of(layout)
  var nths = Bounds { low: [0; 3], high: [0; 3] }
  for axis in 0..3 {
    nths.low[axis] = max(place[axis] - 1, 0) / brick_steps
    nths.high[axis] = min(place[axis] / brick_steps, tiling.counts[axis] - 1)
  }

  prove every nth: Place {
    if nths.has(nth) { is_place_in(layout, tiling.number(nth), place) }
  } by {
    finds_its_bounds(layout, nth)
  }

  prove every brick: Size {
    if is_place_in(layout, brick, place) {
      nths.has(tiling.nth(brick)) and tiling.number(tiling.nth(brick)) == brick
    }
  } by {
    numbers_its_brick(layout, brick)
  }

  nths.all_places().map(nth => tiling.number(nth))
}

// Returns the brick's quarters that are nearest to these.
pub inline fn Bounds.nearest_quarters(self, quarters: Quarters) -> Quarters {
  var nearest = quarters
  for axis in 0..3 {
    first = u32(4 * @low[axis])
    nearest[axis] = quarters[axis].clamp(first, first + brick_quarters - 1)
  }

  nearest
}

// Where a room's probes are in a brick and one step outside it, and how many there are.
type Extent { room: Room, bounds: Bounds, probes: Size, places: ProofOnly<List<Place>> }

// Returns a region for each room that has a probe in the brick or one step outside it, in the order
// of those rooms' first probes.
pub fn regions_in(layout: Layout, labels: Labels, brick: Size) -> List<Region> {
  require brick < Tiling.of(layout).brick_count()

  proved require labels.fit(layout)
  claim never panics
  claim terminates
  claim every region in result { region.is_right(layout, labels, bounds_of(layout, brick)) }
  claim every place: Place {
    every room: Room {
      if bounds_of(layout, brick).reaches(place) and labels.say(layout, place, room) {
        any region in result { region.room == room }
      }
    }
  }

  claim every j in 0..result.size {
    every i in 0..j { result[i].room != result[j].room }
  }

  inside = bounds_of(layout, brick)
  around = inside.widened(layout)
  extents = extents_in(layout, labels, around)
  prove every extent in extents {
    extent.bounds.is_small(layout)
      and extent.region(layout, inside).is_right(layout, labels, inside)
  } by {
    region_is_right(extent, layout, labels, inside)
  }

  regions = extents.map(extent => extent.region(layout, inside))
  prove every i in 0..extents.size { regions[i].room == extents[i].room }
  prove every place: Place {
    if inside.reaches(place) and layout.has(place) { around.has(place) }
  }

  regions
}

fn extents_in(layout: Layout, labels: Labels, around: Bounds) -> List<Extent> {
  proved require labels.fit(layout), around.is_small(layout)
  claim Scan {
    layout,
    labels,
    around,
    x: around.low[0],
    y: around.low[1],
    z: around.high[2] + 1,
  }.found(result)

  var extents = List<Extent>()
  for z in around.low[2]..around.high[2] + 1 {
    invariant Scan { layout, labels, around, x: around.low[0], y: around.low[1], z }.found(extents)

    for y in around.low[1]..around.high[1] + 1 {
      invariant Scan { layout, labels, around, x: around.low[0], y, z }.found(extents)

      add_row(edit extents, layout, labels, around, y, z)
      proof moves_on(
        Scan { layout, labels, around, x: around.high[0] + 1, y, z },
        y + 1,
        z,
        extents,
      )
    }

    proof moves_on(
      Scan { layout, labels, around, x: around.low[0], y: around.high[1] + 1, z },
      around.low[1],
      z + 1,
      extents,
    )
  }

  extents
}

// Loading spends its time here, so a run of probes in one room is added at once.
inline fn add_row(
  edit extents: List<Extent>,
  layout: Layout,
  labels: Labels,
  around: Bounds,
  y: Step,
  z: Step,
) {
  proved require labels.fit(layout), around.is_small(layout), around.has([around.low[0], y, z])
  proved require Scan { layout, labels, around, x: around.low[0], y, z }.found(extents)
  claim Scan { layout, labels, around, x: around.high[0] + 1, y, z }.found(extents)

  var start: Int = around.low[0]
  for x in around.low[0]..around.high[0] + 1 {
    // The extents are right up to the start of this run.
    invariant Scan { layout, labels, around, x: start, y, z }.found(extents)
    invariant around.low[0] <= start <= x and (x <= around.high[0] or start == x)
    invariant every place: Place {
      if start <= place[0] < x and place[1] == y and place[2] == z {
        labels.say(layout, place, labels.at(layout, [x, y, z]))
      }
    }

    room = labels.at(layout, [x, y, z])

    if x < around.high[0] and labels.at(layout, [x + 1, y, z]) == room { continue }
    run = Bounds { low: [start, y, z], high: [x, y, z] }
    add_run(edit extents, room, run, proof_only(Scan { layout, labels, around, x: start, y, z }))
    start = x + 1
  }
}

inline fn add_run(edit extents: List<Extent>, room: Room, run: Bounds, scan: ProofOnly<Scan>) {
  proved require scan.found(extents), scan.comes_to(run, room)
  claim scan.after(run).found(extents)

  spec before = extents
  if extents.find_where(extent => extent.room == room) is some(i) {
    proof count_fits_box(scan, extents[i])
    extents[i].add(run)
    proof takes_run(scan, before[i], extents[i], run)
    proof finds_run(scan, before, extents, run, room, i)
  } else {
    extents.push(Extent {
      room,
      bounds: run,
      probes: run.length(),
      places: proof_only(run.places()),
    })

    proof finds_run(scan, before, extents, run, room, before.size)
  }
}

// How many places a run along x has.
fn Bounds.length(self) -> Int { @high[0] - @low[0] + 1 }

inline fn Extent.add(edit self, run: Bounds) {
  @probes += run.length()
  @places = proof_only(@places + run.places())
  for axis in 0..3 {
    @bounds.low[axis] = min(@bounds.low[axis], run.low[axis])
    @bounds.high[axis] = max(@bounds.high[axis], run.high[axis])
  }
}

// A point outside a region gets the light of the nearest point inside. If the room fills its box,
// that's the light of the probes beside the point. Otherwise it may be a farther probe's, so the
// region takes in the next step too.
fn Extent.region(self, layout: Layout, brick: Bounds) -> Region {
  proved require brick.is_brick(layout), @bounds.is_small(layout)
  claim never panics
  claim result.room == @room
  claim result.is_cut_from(
    if @probes == @bounds.size() { @bounds } else { @bounds.widened(layout) },
    brick,
  )

  bounds = if @probes == @bounds.size() { @bounds } else { @bounds.widened(layout) }
  var region = Region { room: @room, low: [0; 3], shape: [1; 3] }
  for axis in 0..3 {
    (first, last) = (brick.low[axis], brick.high[axis])
    region.low[axis] = bounds.low[axis].clamp(first, last)
    region.shape[axis] = bounds.high[axis].clamp(first, last) - region.low[axis] + 1
  }

  region
}

// Returns the nth place in the region's box.
fn Region.place(self, n: Size) -> Place {
  offset = offset_in(@shape, n)
  [@low[0] + offset[0], @low[1] + offset[1], @low[2] + offset[2]]
}

// Returns which of the box's places is nearest to this one.
pub inline fn Region.number(self, place: Place) -> Size {
  claim result < volume_of(@shape)

  x = (place[0] - @low[0]).clamp(0, @shape[0] - 1)
  y = (place[1] - @low[1]).clamp(0, @shape[1] - 1)
  z = (place[2] - @low[2]).clamp(0, @shape[2] - 1)
  x + @shape[0] * (y + @shape[1] * z)
}

// Takes two probes that are within a step of a place. Returns whether the first is nearer to it in
// the layout's units, or as near with a lower number.
pub inline fn is_nearer(layout: Layout, place: Place, one: Place, other: Place) -> Bool {
  (first, second) = (layout.distance_rank(place, one), layout.distance_rank(place, other))
  first < second or (first == second and (one[2], one[1], one[0]) < (other[2], other[1], other[0]))
}

// Whether `source` is the nearest of the room's probes that are within a step of this place, along
// every axis.
pub spec fn is_source(
  layout: Layout,
  labels: Labels,
  room: Room,
  place: Place,
  source: Place,
) -> Bool {
  labels.say(layout, source, room) and steps_between(source, place) <= 1 and every other: Place {
    if labels.say(layout, other, room) and steps_between(other, place) <= 1 {
      not is_nearer(layout, place, other, source)
    }
  }
}

// Takes any one of the room's probes that are within a step of a place, and returns the nearest.
fn source_of(layout: Layout, labels: Labels, room: Room, place: Place, probe: Place) -> Place {
  proved require labels.fit(layout),
    labels.say(layout, probe, room),
    steps_between(probe, place) <= 1
  proved require layout.has(place)
  claim never panics
  claim every source: Place {
    is_source(layout, labels, room, place, source) == (source == result)
  }

  claim is_source(layout, labels, room, place, result)

  if labels.at(layout, place) == room { return place }
  spec around = Neighbors { layout, labels, room, place }
  var best = probe
  for z in max(place[2] - 1, 0)..min(place[2] + 2, layout.counts[2]) {
    for y in max(place[1] - 1, 0)..min(place[1] + 2, layout.counts[1]) {
      for x in max(place[0] - 1, 0)..min(place[0] + 2, layout.counts[0]) {
        invariant around.has_none_nearer_before(x, y, z, best)

        other: Place = [x, y, z]
        if labels.at(layout, other) == room and is_nearer(layout, place, other, best) {
          best = other
        }
      }
    }
  }

  best
}

// Returns the places that take a probe's light: its own, and any that are one step past its room
// and have it as their nearest.
pub fn places_lit_by(layout: Layout, labels: Labels, room: Room, probe: Place) -> List<Place> {
  proved require labels.fit(layout), labels.say(layout, probe, room)
  claim never panics
  claim every place: Place {
    result.has(place) == (layout.has(place) and is_source(layout, labels, room, place, probe))
  }

  around = Bounds { low: probe, high: probe }.widened(layout)
  around.all_places().filter(place => source_of(layout, labels, room, place, probe) == probe)
}

// Returns the probe whose light stands at each place in the region's box. That's the probe which is
// there if it's in the room, and otherwise its source, which may be a step outside
// the brick. A place with none gets the nearest in steps.
pub fn Region.sources(self, layout: Layout, labels: Labels) -> List<Place> {
  proved require @has_a_probe(layout, labels)
  claim never panics
  claim result.size == volume_of(@shape)
  claim every source in result { labels.say(layout, source, @room) }
  claim every place: Place {
    every source: Place {
      if @has(place) and is_source(layout, labels, @room, place, source) {
        result[@number(place)] == source
      }
    }
  } by {
    numbers_its_places(self, layout, place)
  }

  places = @places()

  if places.all(place => labels.at(layout, place) == @room) { return places }

  around = @bounds().widened(layout)
  closest = around.closest(@room, layout, labels)
  var sources = List<Place>()
  sources.reserve_exact(places.size)
  for n, place in places {
    invariant sources.size == n
    invariant every i in 0..n {
      is_right_choice(layout, labels, @room, places[i], sources[i])
    }

    if labels.at(layout, place) == @room {
      sources.push(place)
    } else {
      near =
        around.nearest_to(place, closest, proof_only(@room), proof_only(layout), proof_only(labels))

      // Nothing beats the first probe that's one of the shortest steps away.
      is_settled =
        steps_between(near, place) > 1 or layout.distance_rank(place, near) == shortest_rank
      sources.push(if is_settled { near } else { source_of(layout, labels, @room, place, near) })
    }
  }

  sources
}

// Returns the part of its brick that's in the region, or one step outside it.
pub fn Region.reach_in(self, brick: Bounds) -> Bounds {
  claim every place: Place { result.has(place) == (brick.has(place) and @reaches(place)) }

  var reach = brick
  for axis in 0..3 {
    reach.low[axis] = max(@low[axis] - 1, brick.low[axis])
    reach.high[axis] = min(@high(axis) + 1, brick.high[axis])
  }

  reach
}

fn Region.bounds(self) -> Bounds {
  Bounds {
    low: @low,
    high: [@low[0] + @shape[0] - 1, @low[1] + @shape[1] - 1, @low[2] + @shape[2] - 1],
  }
}

fn Region.places(self) -> List<Place> {
  proved require every axis in 0..3 { @high(axis) < max_count }
  claim never panics
  claim result.size == volume_of(@shape)
  claim every n, place in result { place == @place(n) and @has(place) }

  List.filled_by(volume_of(@shape), n => @place(n))
}

// Finds the nearest of a room's probes in the box, in steps, for each place in it.
fn Bounds.closest(self, room: Room, layout: Layout, labels: Labels) -> Nearest {
  proved require labels.fit(layout), @is_small(layout)
  claim never panics
  claim @is_marked_in(result, room, layout, labels)

  sides: [Span; 3] = [@high[0] - @low[0] + 1, @high[1] - @low[1] + 1, @high[2] - @low[2] + 1]
  var marks: Marks = [[0; max_side]; max_side]
  for z in 0..sides[2] {
    for y in 0..sides[1] {
      invariant every j in 0..y { @is_row(marks[z][j], j, z, room, layout, labels) }

      marks[z][y] = @marks_in_row(y, z, room, layout, labels)
    }
  }

  Nearest.of(sides, marks)
}

inline fn Bounds.marks_in_row(
  self,
  y: Size,
  z: Size,
  room: Room,
  layout: Layout,
  labels: Labels,
) -> u16 {
  proved require labels.fit(layout),
    @is_small(layout),
    @low[1] + y <= @high[1],
    @low[2] + z <= @high[2]
  claim @is_row(result, y, z, room, layout, labels)

  var row: u16 = 0
  for x in 0..@length() {
    invariant every i in 0..max_side {
      ((row >> i) & 1 == 1) == (i < x and labels.say(layout, @at(i, y, z), room))
    }

    is_own = labels.at(layout, [@low[0] + x, @low[1] + y, @low[2] + z]) == room
    row |= u16(Int(is_own) << x)
  }

  row
}

inline fn Bounds.nearest_to(
  self,
  place: Place,
  closest: Nearest,
  room: ProofOnly<Room>,
  layout: ProofOnly<Layout>,
  labels: ProofOnly<Labels>,
) -> Place {
  proved require @is_small(layout),
    @is_marked_in(closest, room, layout, labels),
    @surrounds(place, layout)
  proved require any probe: Place { @has(probe) and labels.say(layout, probe, room) }
  claim never panics
  claim is_nearest_in_steps(layout, labels, room, place, result)

  found = closest.to(place[0] - @low[0], place[1] - @low[1], place[2] - @low[2])
  proof finds_the_source(self, closest, place, room, layout, labels)
  [@low[0] + found[0], @low[1] + found[1], @low[2] + found[2]]
}
