// Describes the light at a probe by nine spherical harmonics for each color: its average, and how
// much it has of each of eight smooth patterns.

import vectors { Vec3, vec3 }

part proofs/shading

// Linear light, in any unit.
pub data Rgb { r: F32, g: F32, b: F32 }

pub const test_count = 26
pub const pattern_count = 8

// The directions from a cube's center to its faces, edges and corners, as unit vectors.
pub const test_directions: List<Vec3<F32>> = cube_steps().map(step => step / step.length())

// The light along each test direction, for red, green and blue.
pub type Readings = [[F32; test_count]; 3]

// A number for each pattern.
pub type Patterns = [F32; pattern_count]

// The red, green and blue of the first pattern, then those of the second, and so on.
pub const slot_count = 3 * pattern_count

// A color, and a fourth number that fills out a vector and means nothing.
pub type Color = [F32; 4]

pub data Harmonics { average: Color = [0.0; 4], patterns: [F32; slot_count] = [0.0; slot_count] }

// Returns each pattern's value in a direction, which is from -1 to 1. A normal that can't be scaled
// to length 1 gets zeros, which leave just the average.
pub inline fn patterns_toward(normal: Vec3<F32>) -> Patterns {
  length = length_of(normal) else return [0.0; pattern_count]
  scale = 1.0 / length
  patterns_at(normal.x * scale, normal.y * scale, normal.z * scale)
}

// Returns none for a normal that faces no way, since it's NaN, or too long or short to square.
pub inline fn length_of(normal: Vec3<F32>) -> F32? {
  squared = normal.x * normal.x + normal.y * normal.y + normal.z * normal.z
  if F32.smallest_normal() <= squared <= F32.max_value() { squared.sqrt() } else { none }
}

inline fn patterns_at(x: F32, y: F32, z: F32) -> Patterns {
  var patterns = [F32(0); pattern_count]
  for k in 0..pattern_count {
    left = left_x[k] * x + left_y[k] * y + left_z[k] * z
    right = right_x[k] * x + right_y[k] * y + (right_z[k] * z + right_one[k])
    patterns[k] = left * right + offset[k]
  }

  patterns
}

// The patterns are x, y, (x + y)(x - y), 1.5zz - 0.5, z, 2xy, 2yz and 2zx. In this order, the ones
// that matter along each axis are side by side. Each is written as a product of two sums, so that
// all eight can be worked out in one vector.
const left_x: Patterns = [1.0, 0.0, 1.0, 0.0, 0.0, 2.0, 0.0, 0.0]
const left_y: Patterns = [0.0, 1.0, 1.0, 0.0, 0.0, 0.0, 2.0, 0.0]
const left_z: Patterns = [0.0, 0.0, 0.0, 1.5, 1.0, 0.0, 0.0, 2.0]
const right_x: Patterns = [0.0, 0.0, 1.0, 0.0, 0.0, 0.0, 0.0, 1.0]
const right_y: Patterns = [0.0, 0.0, -1.0, 0.0, 0.0, 1.0, 0.0, 0.0]
const right_z: Patterns = [0.0, 0.0, 0.0, 1.0, 0.0, 0.0, 1.0, 0.0]
const right_one: Patterns = [1.0, 1.0, 0.0, 0.0, 1.0, 0.0, 0.0, 0.0]
const offset: Patterns = [0.0, 0.0, 0.0, -0.5, 0.0, 0.0, 0.0, 0.0]

// The numbers of the first five, which are all that a direction along an axis has.
pub const x_pattern = 0
pub const y_pattern = 1
pub const xx_yy_pattern = 2
pub const zz_pattern = 3
pub const z_pattern = 4

// Returns the harmonics that are closest to the readings.
pub inline fn Harmonics.fit(readings: Readings) -> Harmonics {
  var fitted = Harmonics {}, sums = [[F32(0); pattern_count]; 3]
  for direction in 0..test_count {
    share = shares[direction]
    for color in 0..3 {
      reading = readings[color][direction]
      fitted.average[color] += share.average * reading
      for k in 0..pattern_count { sums[color][k] += share.patterns[k] * reading }
    }
  }

  for slot in 0..slot_count { fitted.patterns[slot] = sums[slot % 3][slot / 3] }
  fitted
}

pub inline fn Harmonics.strongest_pattern(self) -> F32 { largest_of(@strongest_in_rows()) }

// Returns the largest of the averages and of the patterns' sizes.
pub inline fn Harmonics.peak(self) -> F32 {
  var rows = @strongest_in_rows()
  for k in 0..4 { rows[k] = larger(rows[k], @average[k]) }
  largest_of(rows)
}

inline fn Harmonics.strongest_in_rows(self) -> [F32; 4] {
  var eight = [F32(0); 8], four = [F32(0); 4]
  for k in 0..8 {
    eight[k] = larger(larger(@patterns[k].abs(), @patterns[k + 8].abs()), @patterns[k + 16].abs())
  }

  for k in 0..4 { four[k] = larger(eight[k], eight[k + 4]) }
  four
}

inline fn largest_of(four: [F32; 4]) -> F32 {
  larger(larger(four[0], four[2]), larger(four[1], four[3]))
}

// Unlike `max`, this makes no allowance for NaN, so it's one instruction.
pub inline fn larger(a: F32, b: F32) -> F32 {
  if a > b { a } else { b }
}

// One color's light, from its average and its patterns.
pub spec fn shade(average: F32, patterns: Patterns, toward: Patterns) -> F32 {
  opaque

  claim result >= 0.0

  larger(average + sum_of_terms(k => patterns[k] * toward[k]), 0.0)
}

pub spec fn Harmonics.level(self, toward: Patterns, color: Int) -> F32 {
  require 0 <= color < 3

  shade(@average[color], @of_color(color), toward)
}

pub spec fn Harmonics.of_color(self, c: Int) -> Patterns {
  require 0 <= c < 3

  p = @patterns
  [p[c], p[3 + c], p[6 + c], p[9 + c], p[12 + c], p[15 + c], p[18 + c], p[21 + c]]
}

// Returns the light in the direction that has these patterns.
pub inline fn Harmonics.light(self, toward: Patterns) -> Rgb {
  claim result.r >= 0.0 and result.g >= 0.0 and result.b >= 0.0
  claim identical(result, Rgb { r: @level(toward, 0), g: @level(toward, 1), b: @level(toward, 2) })

  var terms = [F32(0); 32], sum: Color = [0.0; 4]
  for slot in 0..slot_count {
    terms[slot] = @patterns[slot] * toward[pattern_in_slot[slot]]
  }

  for color in 0..4 {
    sum[color] = @average[color] + sum_of_terms(k => terms[3 * k + color])
  }

  never_negative(sum)
}

const pattern_in_slot: [u32; slot_count] = [
  0, 0, 0, 1, 1, 1, 2, 2, 2, 3, 3, 3, 4, 4, 4, 5, 5, 5, 6, 6, 6, 7, 7, 7,
]

// Adds up what each pattern gives. The order decides a lookup's last bits, and saved volumes were
// checked against their limits with those.
pub inline fn sum_of_terms(term: fn(Int) -> F32) -> F32 {
  ((term(0) + term(6)) + (term(4) + term(2))) + ((term(1) + term(7)) + (term(5) + term(3)))
}

// Smooth patterns overshoot, and dip below zero on the side away from a strong light.
pub inline fn never_negative(sum: Color) -> Rgb {
  claim result.r >= 0.0 and result.g >= 0.0 and result.b >= 0.0

  var light = sum
  for color in 0..4 {
    light[color] = if light[color] > 0.0 { light[color] } else { 0.0 }
  }

  Rgb { r: light[0], g: light[1], b: light[2] }
}

// How much of one test direction's reading goes to each coefficient.
type Share { average: F32, patterns: Patterns }

const shares: List<Share> = cube_steps().map(share_of)

// With these weights (Lebedev's), a sum over the test directions is the exact mean over the sphere
// of any polynomial up to degree 7, so the patterns don't disturb each other's fit.
fn share_of(step: Vec3<F32>) -> Share {
  mean_squares: Patterns = [
    1.0 / 3.0,
    1.0 / 3.0,
    4.0 / 15.0,
    1.0 / 5.0,
    1.0 / 3.0,
    4.0 / 15.0,
    4.0 / 15.0,
    4.0 / 15.0,
  ]

  axes = step.length_squared()
  weight: F32 = if axes == 1.0 {
    1.0 / 21.0
  } else if axes == 2.0 {
    4.0 / 105.0
  } else {
    9.0 / 280.0
  }

  var patterns = patterns_toward(step)
  for k in 0..pattern_count { patterns[k] *= weight / mean_squares[k] }
  Share { average: weight, patterns }
}

fn cube_steps() -> List<Vec3<F32>> {
  steps = List.filled_by(27, i => vec3(F32(i % 3 - 1), F32(i / 3 % 3 - 1), F32(i / 9 - 1)))
  steps.filter(step => step.length_squared() > 0.0)
}
