// The error limit, and the test of a probe against it.

import ./harmonics {
  Harmonics, Readings, larger, pattern_count, patterns_toward, sum_of_terms, test_count,
  test_directions,
}

// Each color may be off by `absolute`, which is in the samples' unit, plus `relative` times its
// original value. So `Limit { absolute: 2.0, relative: 0.05 }` allows 100 to be from 93 to 107.
pub data Limit { absolute: F32 = 0.0, relative: F32 = 0.0 }

internal fn Limit.is_valid(self) -> Bool {
  [@absolute, @relative].all(part => part >= 0.0 and part.is_finite())
}

// The test directions are checked in two runs of 16, which overlap.
const lanes = 16
const run_starts = [0, test_count - lanes]

// For each run and each pattern, its value along each direction.
const test_patterns: [[[F32; lanes]; pattern_count]; 2] = patterns_in_runs()

fn patterns_in_runs() -> [[[F32; lanes]; pattern_count]; 2] {
  var runs = [[[F32(0); lanes]; pattern_count]; 2]
  for run, start in run_starts {
    for lane in 0..lanes {
      for k, value in patterns_toward(test_directions[start + lane]) { runs[run][k][lane] = value }
    }
  }

  runs
}

// Whether the light is within the limit of the original, along every test direction. It's worked
// out by the same steps as in a lookup, so rounding can't make the two disagree.
internal simd fn Limit.allows(self, baked: Harmonics, original: Readings) -> Bool {
  var misses = [u32(0); lanes]
  for color in 0..3 {
    for run in 0..2 {
      for lane in 0..lanes {
        sum = sum_of_terms(k => baked.patterns[3 * k + color] * test_patterns[run][k][lane])
        light = larger(baked.average[color] + sum, 0.0)
        misses[lane] |= if @allows_value(light, original[color][run_starts[run] + lane]) {
          0
        } else {
          1
        }
      }
    }
  }

  var any_miss: u32 = 0
  for lane in 0..lanes { any_miss |= misses[lane] }
  any_miss == 0
}

internal inline fn Limit.allows_value(self, baked: F32, original: F32) -> Bool {
  (baked - original).abs() <= @absolute + @relative * original
}
