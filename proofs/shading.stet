// Why light stays finite, and why a normal along an axis needs only some of the patterns.

part of harmonics

// Whether these are small enough that no sum of them overflows.
pub spec fn is_modest(average: F32, patterns: Patterns) -> Bool {
  average.abs() <= 3e36 and every k in 0..pattern_count { patterns[k].abs() <= 3e36 }
}

proof fn unit_patterns_are_small(x: F32, y: F32, z: F32) {
  require x.abs() <= 1.1, y.abs() <= 1.1, z.abs() <= 1.1
  claim every k in 0..pattern_count { patterns_at(x, y, z)[k].abs() <= 6.0 } by { cases k }
}

proof fn patterns_are_small(normal: Vec3<F32>) {
  claim every k in 0..pattern_count { patterns_toward(normal)[k].abs() <= 6.0 }

  squared = normal.x * normal.x + normal.y * normal.y + normal.z * normal.z
  if F32.smallest_normal() <= squared <= F32.max_value() {
    scale = 1.0 / squared.sqrt()
    unit_patterns_are_small(normal.x * scale, normal.y * scale, normal.z * scale)
  }
}

proof fn sums_alike(
  average: F32,
  patterns: Patterns,
  toward: Patterns,
  same_average: F32,
  same: Patterns,
) {
  require is_modest(average, patterns), every k in 0..pattern_count { toward[k].abs() <= 6.0 }
  require same_average == average, every k in 0..pattern_count { same[k] == patterns[k] }
  claim shade(average, patterns, toward) <= 2e38
  claim identical(shade(same_average, same, toward), shade(average, patterns, toward))

  prove every k in 0..pattern_count {
    (patterns[k] * toward[k]).abs() <= 2e37 and same[k] * toward[k] == patterns[k] * toward[k]
  }

  prove sum_of_terms(k => patterns[k] * toward[k]).abs() <= 1.7e38
  prove sum_of_terms(k => same[k] * toward[k]) == sum_of_terms(k => patterns[k] * toward[k])
}

pub proof fn shade_is_finite(average: F32, patterns: Patterns, normal: Vec3<F32>) {
  require is_modest(average, patterns)
  claim shade(average, patterns, patterns_toward(normal)).is_finite()

  patterns_are_small(normal)
  sums_alike(average, patterns, patterns_toward(normal), average, patterns)
}

// The signs of zeros make no difference.
pub proof fn shades_alike(
  average: F32,
  patterns: Patterns,
  normal: Vec3<F32>,
  same_average: F32,
  same: Patterns,
) {
  require is_modest(average, patterns)
  require same_average == average, every k in 0..pattern_count { same[k] == patterns[k] }

  spec toward = patterns_toward(normal)
  claim identical(shade(same_average, same, toward), shade(average, patterns, toward))

  patterns_are_small(normal)
  sums_alike(average, patterns, toward, same_average, same)
}

// Whether a normal with these parts is 1 long, and along the first one's axis.
pub spec fn is_along(part: F32, other: F32, third: F32) -> Bool {
  other.abs() + third.abs() <= 0.0 and part.abs() == 1.0
}

proof fn has_length_one(part: F32, other: F32, third: F32) {
  require is_along(part, other, third)
  claim other == 0.0 and third == 0.0
  claim part * part + other * other + third * third == 1.0
  claim other * other + third * third + part * part == 1.0
}

pub proof fn is_exactly_one(n: F32) {
  require n == 1.0
  claim identical(n, 1.0)
}

proof fn patterns_at_x(x: F32, y: F32, z: F32, k: Int) {
  require x.abs() == 1.0, y == 0.0, z == 0.0, 0 <= k < pattern_count
  claim patterns_at(x, y, z)[k] == [x, 0.0, 1.0, -0.5, 0.0, 0.0, 0.0, 0.0][k] by {
    cases k, identical(x, 1.0), identical(x, -1.0)
  }
}

proof fn patterns_at_y(x: F32, y: F32, z: F32, k: Int) {
  require y.abs() == 1.0, x == 0.0, z == 0.0, 0 <= k < pattern_count
  claim patterns_at(x, y, z)[k] == [0.0, y, -1.0, -0.5, 0.0, 0.0, 0.0, 0.0][k] by {
    cases k, identical(y, 1.0), identical(y, -1.0)
  }
}

proof fn patterns_at_z(x: F32, y: F32, z: F32, k: Int) {
  require z.abs() == 1.0, x == 0.0, y == 0.0, 0 <= k < pattern_count
  claim patterns_at(x, y, z)[k] == [0.0, 0.0, 0.0, 1.0, z, 0.0, 0.0, 0.0][k] by {
    cases k, identical(z, 1.0), identical(z, -1.0)
  }
}

proof fn needs_no_scaling(normal: Vec3<F32>) {
  spec squared = normal.x * normal.x + normal.y * normal.y + normal.z * normal.z

  require squared == 1.0

  claim identical(patterns_toward(normal), patterns_at(normal.x, normal.y, normal.z))

  scale = 1.0 / squared.sqrt()
  is_exactly_one(scale)
  times_one(normal.x, scale)
}

pub proof fn times_one(n: F32, one: F32) {
  require identical(one, 1.0)
  claim identical(n * one, n)

  prove identical(n * 1.0, n)
}

proof fn patterns_along_axes(normal: Vec3<F32>) {
  spec (x, y, z) = (normal.x, normal.y, normal.z)
  spec toward = patterns_toward(normal)
  claim every k in 0..pattern_count {
    if is_along(x, y, z) { toward[k] == [x, 0.0, 1.0, -0.5, 0.0, 0.0, 0.0, 0.0][k] }
  } by {
    has_length_one(x, y, z)
    needs_no_scaling(normal)
    patterns_at_x(x, y, z, k)
  }

  claim every k in 0..pattern_count {
    if is_along(y, x, z) { toward[k] == [0.0, y, -1.0, -0.5, 0.0, 0.0, 0.0, 0.0][k] }
  } by {
    has_length_one(y, x, z)
    patterns_at_y(x, y, z, k)
  }

  claim every k in 0..pattern_count {
    if is_along(z, x, y) { toward[k] == [0.0, 0.0, 0.0, 1.0, z, 0.0, 0.0, 0.0][k] }
  } by {
    has_length_one(z, x, y)
    patterns_at_z(x, y, z, k)
  }
}

pub proof fn faces_x(
  average: F32,
  p: Patterns,
  normal: Vec3<F32>,
  mean: F32,
  a: F32,
  b: F32,
  c: F32,
) {
  require is_modest(average, p), is_along(normal.x, normal.y, normal.z)
  require mean == average, a == p[0], b == p[2], c == p[3]

  spec toward = patterns_toward(normal)
  claim identical(larger(mean + ((a * normal.x + b) + c * -0.5), 0.0), shade(average, p, toward))

  patterns_along_axes(normal)
  sum_along_x(p, toward, normal.x, a, b, c)
  ends_alike(mean, (a * normal.x + b) + c * -0.5, average, sum_of_terms(k => p[k] * toward[k]))
}

pub proof fn faces_y(
  average: F32,
  p: Patterns,
  normal: Vec3<F32>,
  mean: F32,
  a: F32,
  b: F32,
  c: F32,
) {
  require is_modest(average, p), is_along(normal.y, normal.x, normal.z)
  require mean == average, a == p[1], b == p[3], c == p[2]

  spec toward = patterns_toward(normal)
  claim identical(larger(mean + ((a * normal.y + b * -0.5) - c), 0.0), shade(average, p, toward))

  patterns_along_axes(normal)
  sum_along_y(p, toward, normal.y, a, b, c)
  ends_alike(mean, (a * normal.y + b * -0.5) - c, average, sum_of_terms(k => p[k] * toward[k]))
}

pub proof fn faces_z(average: F32, p: Patterns, normal: Vec3<F32>, mean: F32, a: F32, b: F32) {
  require is_modest(average, p), is_along(normal.z, normal.x, normal.y)
  require mean == average, a == p[4], b == p[3]

  spec toward = patterns_toward(normal)
  claim identical(larger(mean + (a * normal.z + b), 0.0), shade(average, p, toward))
  claim identical(larger(mean + ((a * normal.z + b) + p[2] * 0.0), 0.0), shade(average, p, toward))

  patterns_along_axes(normal)
  sum_along_z(p, toward, normal.z, a, b)
  ends_alike(mean, a * normal.z + b, average, sum_of_terms(k => p[k] * toward[k]))
  ends_alike(mean, (a * normal.z + b) + p[2] * 0.0, average, sum_of_terms(k => p[k] * toward[k]))
}

proof fn sum_along_x(p: Patterns, toward: Patterns, x: F32, a: F32, b: F32, c: F32) {
  require is_modest(0.0, p), x.abs() == 1.0, toward == [x, 0.0, 1.0, -0.5, 0.0, 0.0, 0.0, 0.0]
  require a == p[0], b == p[2], c == p[3]
  claim sum_of_terms(k => p[k] * toward[k]) == (a * x + b) + c * -0.5
}

proof fn sum_along_y(p: Patterns, toward: Patterns, y: F32, a: F32, b: F32, c: F32) {
  require is_modest(0.0, p), y.abs() == 1.0, toward == [0.0, y, -1.0, -0.5, 0.0, 0.0, 0.0, 0.0]
  require a == p[1], b == p[3], c == p[2]
  claim sum_of_terms(k => p[k] * toward[k]) == (a * y + b * -0.5) - c

  prove (p[0] * toward[0] + p[6] * toward[6]) + (p[4] * toward[4] + p[2] * toward[2]) == c * -1.0
  prove (p[1] * toward[1] + p[7] * toward[7]) + (p[5] * toward[5] + p[3] * toward[3])
    == a * y + b * -0.5

  subtracts_alike(
    (p[0] * toward[0] + p[6] * toward[6]) + (p[4] * toward[4] + p[2] * toward[2]),
    (p[1] * toward[1] + p[7] * toward[7]) + (p[5] * toward[5] + p[3] * toward[3]),
    c,
    a * y + b * -0.5,
  )
}

proof fn subtracts_alike(negated: F32, rest: F32, c: F32, same_rest: F32) {
  require negated == c * -1.0, rest == same_rest, c.abs() <= 3e36, same_rest.abs() <= 1e37
  claim negated + rest == same_rest - c

  adds_alike(negated, c * -1.0, rest)
  is_a_negated_sum(same_rest, c)
}

proof fn adds_alike(n: F32, same: F32, other: F32) {
  require n == same, n.abs() <= 1e37, other.abs() <= 1e37
  claim n + other == same + other
}

pub proof fn is_a_negated_sum(n: F32, c: F32) { claim identical(n - c, n + c * -1.0) }

proof fn sum_along_z(p: Patterns, toward: Patterns, z: F32, a: F32, b: F32) {
  require is_modest(0.0, p), z.abs() == 1.0, toward == [0.0, 0.0, 0.0, 1.0, z, 0.0, 0.0, 0.0]
  require a == p[4], b == p[3]
  claim sum_of_terms(k => p[k] * toward[k]) == a * z + b
  claim sum_of_terms(k => p[k] * toward[k]) == (a * z + b) + p[2] * 0.0
}

proof fn ends_alike(a: F32, b: F32, same_a: F32, same_b: F32) {
  require a == same_a, b == same_b, same_a.abs() <= 3e36
  claim identical(larger(a + b, 0.0), larger(same_a + same_b, 0.0))
}
