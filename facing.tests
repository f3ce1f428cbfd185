import vectors { vec3 }
import ./harmonics { length_of, patterns_toward }

fn any_normal() -> Vec3<F32> {
  parts: List<F32> = [0.0, -0.0, 1.0, -1.0, 1e-9, 0.5, 0.99999994, F32.nan()]
  vec3(each(parts), each(parts), each(parts))
}

test "a normal has an axis just when one part is 1 or -1 and the others are zero" {
  normal = any_normal()
  parts = [normal.x, normal.y, normal.z]
  is_alone = parts.count(n => n == 0.0) == 2
  expect axis_of(normal) == if is_alone { parts.find_where(n => n.abs() == 1.0) } else { none }
}

test "is_along_any_axis passes every normal that has an axis, and none that needs scaling" {
  normal = any_normal()
  expect if is_along_any_axis(normal) { length_of(normal) == 1.0 } else { axis_of(normal) is none }
}

test "a facing has all of its direction's patterns" {
  normal = any_normal()
  facing = Facing.of(normal) else return
  var patterns = [F32(0); 8]
  for k, pattern in facing.patterns { patterns[pattern] = facing.values[k] }
  expect patterns == patterns_toward(normal)
}
