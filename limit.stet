// The error limit, and the test of a probe against it.

import ./harmonics { Harmonics, Patterns, Readings, patterns_toward, test_directions }

// Each color may be off by `absolute`, which is in the samples' unit, plus `relative` times its
// original value. So `Limit { absolute: 2.0, relative: 0.05 }` allows 100 to be from 93 to 107.
pub data Limit { absolute: F32 = 0.0, relative: F32 = 0.0 }

internal fn Limit.is_valid(self) -> Bool {
  [@absolute, @relative].all(part => part >= 0.0 and part.is_finite())
}

const test_patterns: List<Patterns> = test_directions.map(direction => patterns_toward(direction))

// Whether the light is within the limit of the original, along every test direction. It's worked
// out by the same steps as in a lookup, so rounding can't make the two disagree.
internal fn Limit.allows(self, baked: Harmonics, original: Readings) -> Bool {
  for facing, toward in test_patterns {
    light = baked.light(toward)
    for color, value in [light.r, light.g, light.b] {
      if not @allows_value(value, original[color][facing]) { return false }
    }
  }

  true
}

internal fn Limit.allows_value(self, baked: F32, original: F32) -> Bool {
  (baked - original).abs() <= @absolute + @relative * original
}
