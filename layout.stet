// Where a grid's probes are. They're numbered along x first, then y, and then z.

import vectors { Vec3, vec3 }

// A saved volume has 16 bits for each count.
pub const max_count = 65_535

pub type Count = Int where 1 <= it <= max_count
pub type Step = Int where 0 <= it < max_count

// A probe's place, as its number of steps from the first probe along x, y and z.
pub type Place = [Step; 3]

// A point in the same terms, which may be between probes.
pub type Coordinates = [F32; 3]

pub type BadLayout = count | spacing | too_far_out

BadLayout is Shown {
  fn text(self) -> Text {
    match self {
      :count => "a grid needs from 1 to {max_count} probes along each axis"
      :spacing => "the spacing of the probes has to be positive and finite"
      :too_far_out => "the probes' positions can't be told apart in 32-bit floats"
    }
  }
}

pub type Axis {
  pub readonly origin: F32,
  pub readonly spacing: F32,
  pub readonly count: Count,
  steps_per_unit: F32,
}

fn Axis.new(origin: F32, spacing: F32, probes: Int) -> Axis {
  count = Count.of(probes) else fail BadLayout.count
  if not (spacing > 0.0 and spacing.is_finite()) { fail BadLayout.spacing }
  axis = Axis { origin, spacing, count, steps_per_unit: 1.0 / spacing }

  // If rounding moved a probe much, a lookup at its position could land in the next room.
  for step in 0..count {
    drift = (axis.position(step) - origin) * axis.steps_per_unit - F32(step)
    if not (drift.abs() <= 0.125) { fail BadLayout.too_far_out }
  }

  axis
}

fn Axis.position(self, step: Int) -> F32 { @origin + F32(step) * @spacing }

// A position beyond an end counts as that end, and NaN as the low one.
inline fn Axis.coordinate(self, position: F32) -> F32 {
  limited((position - @origin) * @steps_per_unit, F32(@count - 1))
}

// Unlike clamp, this turns NaN into 0.
pub inline fn limited(value: F32, high: F32) -> F32 {
  above = if value > 0.0 { value } else { 0.0 }
  if above < high { above } else { high }
}

pub type Layout { internal readonly axes: [Axis; 3] }

// The origin is the first probe's position, and the counts are of probes along x, y and z.
pub fn Layout.new(origin: Vec3<F32>, spacing: Vec3<F32>, counts: [Int; 3]) -> Layout
    fails BadLayout {
  Layout {
    axes: [
      Axis.new(origin.x, spacing.x, counts[0]),
      Axis.new(origin.y, spacing.y, counts[1]),
      Axis.new(origin.z, spacing.z, counts[2]),
    ],
  }
}

pub fn Layout.probe_count(self) -> Size { @axes[0].count * @axes[1].count * @axes[2].count }

// Returns the number of the probe at this place.
internal fn Layout.probe(self, place: Place) -> Size {
  require place[0] < @axes[0].count, place[1] < @axes[1].count, place[2] < @axes[2].count

  place[0] + @axes[0].count * @row(place)
}

// Returns the number of the row along x that this place is in.
internal inline fn Layout.row(self, place: Place) -> Size { place[1] + @axes[1].count * place[2] }

pub fn Layout.position(self, probe: Size) -> Vec3<F32> {
  require probe < @probe_count()

  [x, y, z] = @axes
  row = probe / x.count
  vec3(x.position(probe % x.count), y.position(row % y.count), z.position(row / y.count))
}

// Returns the coordinates of a position, or of the nearest point in the grid if it's outside.
internal inline fn Layout.coordinates(self, position: Vec3<F32>) -> Coordinates {
  [
    @axes[0].coordinate(position.x),
    @axes[1].coordinate(position.y),
    @axes[2].coordinate(position.z),
  ]
}

pub inline fn nearest_place(at: Coordinates) -> Place {
  [nearest_step(at[0]), nearest_step(at[1]), nearest_step(at[2])]
}

inline fn nearest_step(coordinate: F32) -> Step {
  (coordinate + 0.5).to_int_clamped(0, max_count - 1)
}
