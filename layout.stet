// Where a grid's probes are. They're numbered along x first, then y, and then z.

import vectors { Vec3, vec3 }
import ./facing { is_along_any_axis }
import ./harmonics { length_of }
import ./ranks { StepRank, ranks_of }

part proofs/positions

// A saved volume has 16 bits for each count.
pub const max_count = 65_535

pub type Count = Int where 1 <= it <= max_count
pub type Step = Int where 0 <= it < max_count

// A probe's place, as its number of steps from the first probe along x, y and z.
pub type Place = [Step; 3]

// A point in the same terms, which may be between probes. A fourth number, which means nothing,
// fills out a vector, so that a lookup can work on all three axes at once.
pub type Coordinates = [F32; 4]

// Which quarter of a step a point is in, along each axis. That decides its brick and its nodes.
pub type Quarters = [u32; 4]

pub type BadLayout = count | spacing | too_far_out

BadLayout is Shown {
  fn text(self) -> Text {
    match self {
      :count => "a grid needs from 1 to {max_count} probes along each axis"
      :spacing => "the spacing of the probes has to be positive and finite"
      :too_far_out => "the probes' positions can't be told apart in 32-bit floats"
    }
  }
}

pub type Layout {
  internal readonly counts: [Count; 3],
  internal readonly origin: [F32; 4],
  internal readonly spacing: [F32; 4],
  steps_per_unit: [F32; 4],
  last: Coordinates,
  last_step: [u32; 4],
  last_quarter: Quarters,
  step_ranks: [StepRank; 3],
}
  claim every axis in 0..3 {
    0.0 < @spacing[axis] <= F32.max_value()
      and is_steady(@origin[axis], @spacing[axis], @counts[axis])
  }
  // The rest follows from the origin, the spacing and the counts.
  claim every axis in 0..3 {
    identical(@steps_per_unit[axis], 1.0 / @spacing[axis])
      and identical(@last[axis], F32(@counts[axis] - 1))
      and @last_step[axis] == @counts[axis] - 1
      and @last_quarter[axis] == last_quarter_of(@counts[axis])
  }
  claim @step_ranks == ranks_of(@spacing[0], @spacing[1], @spacing[2])
  claim identical(@origin[3], 0.0), identical(@spacing[3], 0.0), identical(@steps_per_unit[3], 0.0)
  claim identical(@last[3], 0.0), @last_step[3] == 0, @last_quarter[3] == 0

// The origin is the first probe's position, and the counts are of probes along x, y and z.
pub fn Layout.new(origin: Vec3<F32>, spacing: Vec3<F32>, counts: [Int; 3]) -> Layout
    fails BadLayout {
  claim never panics
  claim every layout: Layout {
    if identical(layout.origin, padded(origin))
        and identical(layout.spacing, padded(spacing))
        and layout.counts == counts {
      succeeds and identical(result, layout)
    }
  }

  x = checked_count(origin.x, spacing.x, counts[0])
  y = checked_count(origin.y, spacing.y, counts[1])
  z = checked_count(origin.z, spacing.z, counts[2])
  Layout {
    counts: [x, y, z],
    origin: padded(origin),
    spacing: padded(spacing),
    steps_per_unit: [1.0 / spacing.x, 1.0 / spacing.y, 1.0 / spacing.z, 0.0],
    last: [F32(x - 1), F32(y - 1), F32(z - 1), 0.0],
    last_step: [u32(x - 1), u32(y - 1), u32(z - 1), 0],
    last_quarter: [last_quarter_of(x), last_quarter_of(y), last_quarter_of(z), 0],
    step_ranks: ranks_of(spacing.x, spacing.y, spacing.z),
  }
}

fn checked_count(origin: F32, spacing: F32, probes: Int) -> Count fails BadLayout {
  claim succeeds
    == (1 <= probes <= max_count
      and 0.0 < spacing <= F32.max_value()
      and is_steady(origin, spacing, probes))
  claim if succeeds { result == probes }

  count = Count.of(probes) else fail :count
  if not (0.0 < spacing <= F32.max_value()) { fail :spacing }
  for step in 0..count {
    if not (drift(origin, spacing, step).abs() <= max_drift) { fail :too_far_out }
  }

  count
}

// A lookup at a grid point can take this share of its light from the next one along each axis,
// which may be behind a wardrobe.
const max_drift = 0.01

// Returns how far from its step a lookup at a probe's position lands.
inline fn drift(origin: F32, spacing: F32, step: Int) -> F32 {
  (origin + F32(step) * spacing - origin) * (1.0 / spacing) - F32(step)
}

spec fn is_steady(origin: F32, spacing: F32, count: Int) -> Bool {
  opaque
  count <= max_count and every step in 0..count { drift(origin, spacing, step).abs() <= max_drift }
}

fn last_quarter_of(count: Count) -> u32 { u32(max(4 * (count - 1) - 1, 0)) }

pub inline fn padded(v: Vec3<F32>) -> [F32; 4] { [v.x, v.y, v.z, 0.0] }

internal fn Layout.position_along(self, axis: Int, step: Int) -> F32 {
  @origin[axis] + F32(step) * @spacing[axis]
}

internal inline fn Layout.steps_along(self, axis: Int, position: F32) -> F32 {
  (position - @origin[axis]) * @steps_per_unit[axis]
}

pub fn Layout.probe_count(self) -> Size { @counts[0] * @counts[1] * @counts[2] }

internal spec fn Layout.has(self, place: Place) -> Bool {
  place[0] < @counts[0] and place[1] < @counts[1] and place[2] < @counts[2]
}

// Returns the number of the probe at this place.
internal fn Layout.probe(self, place: Place) -> Size {
  require place[0] < @counts[0], place[1] < @counts[1], place[2] < @counts[2]

  claim result < @probe_count() and @place(result) == place

  place[0] + @counts[0] * @row(place)
}

// Returns the number of the row along x that this place is in.
internal inline fn Layout.row(self, place: Place) -> Size { place[1] + @counts[1] * place[2] }

internal fn Layout.place(self, probe: Size) -> Place {
  require probe < @probe_count()

  claim @has(result) and probe == result[0] + @counts[0] * @row(result)

  row = probe / @counts[0]
  [probe % @counts[0], row % @counts[1], row / @counts[1]]
}

// Returns how much a probe's number grows with a step along this axis.
internal fn Layout.stride(self, axis: Int) -> Size {
  require 0 <= axis < 3

  [1, @counts[0], @counts[0] * @counts[1]][axis]
}

// Returns the probe that's one step farther along this axis, unless the grid ends here.
internal fn Layout.after(self, probe: Size, axis: Int) -> Size? {
  require probe < @probe_count(), 0 <= axis < 3

  claim (result is none) == (@place(probe)[axis] == @counts[axis] - 1)
  claim if result is some(next) {
    next == probe + @stride(axis)
      and next < @probe_count()
      and every k in 0..3 { @place(next)[k] == @place(probe)[k] + Int(k == axis) }
  } by {
    is_a_stride_on(self, probe, axis)
  }

  if @place(probe)[axis] + 1 < @counts[axis] { probe + @stride(axis) } else { none }
}

// Returns how far apart two probes are, along the axis where that's most.
pub inline fn steps_between(a: Place, b: Place) -> Int {
  max((a[0] - b[0]).abs(), max((a[1] - b[1]).abs(), (a[2] - b[2]).abs()))
}

// For places that are within a step along every axis, returns a number that puts their distances in
// order, in the layout's units.
internal inline fn Layout.distance_rank(self, a: Place, b: Place) -> Int {
  (if a[0] == b[0] { 0 } else { @step_ranks[0] })
    + (if a[1] == b[1] { 0 } else { @step_ranks[1] })
    + (if a[2] == b[2] { 0 } else { @step_ranks[2] })
}

pub fn Layout.position(self, probe: Size) -> Vec3<F32> {
  require probe < @probe_count()

  @position_of(@place(probe))
}

internal inline fn Layout.position_of(self, place: Place) -> Vec3<F32> {
  [x, y, z] = place
  vec3(@position_along(0, x), @position_along(1, y), @position_along(2, z))
}

// Returns the position that's one step out from a surface, which may be outside the grid. A normal
// that faces no way moves nothing.
internal inline fn Layout.step_out(self, position: Vec3<F32>, normal: Vec3<F32>) -> Vec3<F32> {
  spacing = vec3(@spacing[0], @spacing[1], @spacing[2])

  // Most normals are 1 long and along an axis, and needn't wait for a square root and a division.
  if is_along_any_axis(normal) { return position + normal.times(spacing) }

  length = length_of(normal) else return position
  position + (normal / length).times(spacing)
}

internal inline fn Layout.offset(self, position: Vec3<F32>) -> [F32; 4] {
  // The fourth number is never used, and repeating z is the quickest way to fill it.
  var offset = [position.x, position.y, position.z, position.z]
  for axis in 0..4 { offset[axis] -= @origin[axis] }
  offset
}

// Returns a position's coordinates, which may be outside the grid, or NaN.
internal inline fn Layout.steps(self, position: Vec3<F32>) -> Coordinates {
  var steps = @offset(position)
  for axis in 0..4 { steps[axis] *= @steps_per_unit[axis] }
  steps
}

// Returns the coordinates of a position, or of the nearest point in the grid if it's outside. NaN
// counts as the low end of its axis.
internal inline fn Layout.coordinates(self, position: Vec3<F32>) -> Coordinates {
  var at = @steps(position)
  for axis in 0..4 { at[axis] = limited(at[axis], @last[axis]) }
  at
}

// Returns the quarters that a position is in, or the nearest ones in the grid.
internal inline fn Layout.quarters(self, position: Vec3<F32>) -> Quarters {
  claim every axis in 0..3 {
    result[axis] == min(whole_quarters(@steps(position)[axis]), max(4 * @counts[axis] - 5, 0))
  }

  steps = @steps(position)
  var quarters: Quarters = [0; 4]
  for axis in 0..4 { quarters[axis] = @quarter(axis, steps[axis]) }
  quarters
}

internal inline fn Layout.quarter(self, axis: Int, steps: F32) -> u32 {
  min(u32(whole_quarters(steps)), @last_quarter[axis])
}

pub inline fn whole_quarters(steps: F32) -> Int { (4.0 * steps).to_int_clamped(0, 4 * max_count) }

// Unlike clamp, this turns NaN into 0.
pub inline fn limited(value: F32, high: F32) -> F32 {
  above = if value > 0.0 { value } else { 0.0 }
  if above < high { above } else { high }
}

// Floats count steps a little off, so within this many of halfway, they don't decide which of two
// probes is nearer.
const doubt = 0.006

// Of two probes that are equally near, returns the higher.
internal inline fn Layout.nearest_place(self, position: Vec3<F32>) -> Place {
  claim never panics
  claim @has(result)
  claim every axis in 0..3 {
    result[axis] == @step_below(axis, @steps(position)[axis] + (0.5 - doubt))
      or result[axis] == @step_below(axis, @steps(position)[axis] + (0.5 + doubt))
  }

  claim every axis in 0..3 { (@quarters(position)[axis] - 4 * result[axis]).abs() <= 3 } by {
    nearest_is_in_reach(@steps(position)[axis], 0.5 - doubt)
    nearest_is_in_reach(@steps(position)[axis], 0.5 + doubt)
  }

  steps = @steps(position)
  var nearest = [u32(0); 4], higher = [u32(0); 4]
  for axis in 0..4 {
    nearest[axis] = @step_below(axis, steps[axis] + (0.5 - doubt))
    higher[axis] = @step_below(axis, steps[axis] + (0.5 + doubt))
  }

  if nearest != higher {
    here = padded(position)
    for axis in 0..4 {
      halfway = F64(@origin[axis]) + (F64(nearest[axis]) + 0.5) * F64(@spacing[axis])
      if F64(here[axis]) >= halfway { nearest[axis] = higher[axis] }
    }
  }

  [nearest[0], nearest[1], nearest[2]]
}

// Rounds down to one of the grid's steps.
inline fn Layout.step_below(self, axis: Int, steps: F32) -> u32 {
  min(u32(steps.to_int_clamped(0, max_count - 1)), @last_step[axis])
}

// Returns the nearest position in the grid. NaN counts as the low end of its axis.
internal fn Layout.inside(self, position: Vec3<F32>) -> Vec3<F32> {
  vec3(@inside_along(0, position.x), @inside_along(1, position.y), @inside_along(2, position.z))
}

internal fn Layout.inside_along(self, axis: Int, position: F32) -> F32 {
  (first, last) = (@position_along(axis, 0), @position_along(axis, @counts[axis] - 1))
  if position > last { last } else if position > first { position } else { first }
}

// Rounds a position's coordinates to a place. That's quicker than `nearest_place`, but at about
// halfway between two probes it may give either.
internal inline fn Layout.rounded_place(self, position: Vec3<F32>) -> Place {
  claim never panics
  claim @has(result)
  claim every axis in 0..3 {
    (@coordinates(position)[axis] - F32(result[axis])).abs() <= 0.6
  } by {
    rounds_by_about_half(@coordinates(position)[axis], @counts[axis] - 1)
  }

  at = @coordinates(position)
  var rounded = [u32(0); 4]
  for axis in 0..4 { rounded[axis] = @step_below(axis, at[axis] + 0.5) }
  [rounded[0], rounded[1], rounded[2]]
}

// There are two ways to say that a position is within some steps of a place, along every axis.
// Counted steps are the ones that a lookup works with, which `Layout.steps` rounds to 32 bits.
internal spec fn Layout.is_within_counted_steps(
  self,
  position: Vec3<F32>,
  steps: F64,
  place: Place,
) -> Bool {
  every axis in 0..3 {
    (F64(@steps(position)[axis]) - F64(place[axis])).abs() <= steps
  }
}

// True steps are the ones that a caller would measure, from the probe's position and the spacing.
internal spec fn Layout.is_within_true_steps(
  self,
  position: Vec3<F32>,
  steps: F64,
  place: Place,
) -> Bool {
  (here, probe) = (padded(position), padded(@position_of(place)))
  every axis in 0..3 {
    (F64(here[axis]) - F64(probe[axis])).abs() <= steps * F64(@spacing[axis])
  }
}

// Whether the layout is neither absurdly large nor absurdly small. Only then are counted steps
// proved to follow true ones.
internal spec fn Layout.is_ordinary(self) -> Bool {
  every axis in 0..3 {
    1e-9 <= @spacing[axis] <= 1e9 and @origin[axis].abs() <= 1e15
  }
}

// A room is proved to have light this far from each of its probes. A brick draws on every probe
// that's less than two counted steps from it, and rounding adds under 0.4 to the true steps. That
// covers the 1.25 that callers are promised, with some to spare.
pub const lit_counted_steps = 1.9
pub const lit_true_steps = 1.5
