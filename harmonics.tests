fn fit_of(light: fn(Vec3<F32>) -> F32) -> Harmonics {
  var readings: Readings = [[0.0; test_count]; 3]
  for i, direction in test_directions {
    for color in 0..3 { readings[color][i] = light(direction) * F32(color + 1) }
  }

  Harmonics.fit(readings)
}

// Any polynomial of degree 2 is a sum of the nine harmonics.
fn quadratic(terms: [i8; 9], d: Vec3<F32>) -> F32 {
  parts = [d.x, d.y, d.z, d.x * d.x, d.y * d.y, d.z * d.z, d.x * d.y, d.y * d.z, d.z * d.x]
  var sum = F32(10)
  for k in 0..9 { sum += F32(terms[k]) / 128.0 * parts[k] }
  sum
}

test "the test directions are 26 different unit vectors" {
  expect test_directions.size == test_count
  for direction in test_directions {
    expect (direction.length() - 1.0).abs() < 1e-6
    expect test_directions.count(other => other.dot(direction) > 0.9) == 1
  }
}

test "smooth light comes back in every direction" (terms: [i8; 9], x: i8, y: i8, z: i8) {
  normal = vec3(F32(x), F32(y), F32(z) + 0.5)
  expected = quadratic(terms, normal / normal.length())
  light = fit_of(d => quadratic(terms, d)).light(patterns_toward(normal))
  expect (light.r - expected).abs() < 1e-4
  expect (light.g - 2.0 * expected).abs() < 1e-4
  expect (light.b - 3.0 * expected).abs() < 1e-4
}

test "the dip beside a strong light is cut off at zero" {
  sun = fit_of(d => max(d.z, 0.0))
  expect sun.light(patterns_toward(vec3(0.85, 0.0, -0.53))) == Rgb { r: 0.0, g: 0.0, b: 0.0 }
  expect sun.light(patterns_toward(vec3(0.0, 0.0, 1.0))).r > 1.0
}

test "a normal with no direction gets the average" {
  normal = vec3(each(F32(0), F32.nan(), F32.infinity()), 0.0, 0.0)
  expect (fit_of(d => 2.0 + d.x + d.y * d.z).light(patterns_toward(normal)).r - 2.0).abs() < 1e-5
}
