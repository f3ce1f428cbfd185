// Recognizes a normal that's 1 long and along an axis, as those of floors, walls and furniture
// mostly are. Such a normal needs no scaling, and all but two or three of its patterns are zero.

import vectors { Vec3 }
import ./harmonics { x_pattern, xx_yy_pattern, y_pattern, z_pattern, zz_pattern }

pub type Axis = Int where 0 <= it < 3

// Floors and ceilings are the commonest, so y is tried first.
pub inline fn axis_of(normal: Vec3<F32>) -> Axis? {
  (x, y, z) = (normal.x.abs(), normal.y.abs(), normal.z.abs())
  if x + z <= 0.0 and is_one(y) { return 1 }
  if y + z <= 0.0 and is_one(x) { return 0 }
  if x + y <= 0.0 and is_one(z) { return 2 }
  none
}

// This is `n == 1.0` in fewer instructions. An x86 can branch straight from a `<=` of floats, but
// an `==` is built as a mask, which has to be moved to another register and tested.
inline fn is_one(n: F32) -> Bool { 1.0 <= n <= 1.0 }

// This is for code that needn't know which axis. `axis_of` branches on that, which slows a stepped
// batch by over a tenth when its surfaces face different ways. A normal that's a hair off an axis
// passes here too, so the second test makes sure that its length still rounds to 1.
pub inline fn is_along_any_axis(normal: Vec3<F32>) -> Bool {
  normal.x.abs() + normal.y.abs() + normal.z.abs() == 1.0 and normal.length_squared() == 1.0
}

// The only patterns that a direction along an axis has, in the order they're added, and their
// values.
pub data Facing { patterns: [Pattern; 3], values: [F32; 3] }

type Pattern = Int where 0 <= it <= z_pattern

// Along z there are just two, so the third has a value of zero.
pub inline fn Facing.along(axis: Axis, normal: Vec3<F32>) -> Facing {
  match axis {
    0 => Facing { patterns: [x_pattern, xx_yy_pattern, zz_pattern], values: [normal.x, 1.0, -0.5] }
    1 => Facing { patterns: [y_pattern, zz_pattern, xx_yy_pattern], values: [normal.y, -0.5, -1.0] }
    2 => Facing { patterns: [z_pattern, zz_pattern, xx_yy_pattern], values: [normal.z, 1.0, 0.0] }
  }
}

pub inline fn Facing.of(normal: Vec3<F32>) -> Facing? { Facing.along(try axis_of(normal), normal) }

pub spec fn Facing.add(self, average: F32, a: F32, b: F32, c: F32) -> F32 {
  average + ((a * @values[0] + b * @values[1]) + c * @values[2])
}
