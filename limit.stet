// The error limit, and the test of a probe against it.

import ./harmonics {
  Harmonics, Readings, Rgb, larger, pattern_count, patterns_toward, sum_of_terms, test_count,
  test_directions,
}

// Each color may be off by `absolute`, which is in the samples' unit, plus `relative` times its
// original value. So `Limit { absolute: 2.0, relative: 0.05 }` allows 100 to be from 93 to 107.
pub data Limit { absolute: F32 = 0.0, relative: F32 = 0.0 }

internal fn Limit.is_valid(self) -> Bool {
  [@absolute, @relative].all(part => part >= 0.0 and part.is_finite())
}

// The test directions are checked in two runs of 16, which overlap.
const lanes = 16
const run_starts = [0, test_count - lanes]

// Whether each color of a light is within the limit of what a probe read along a test direction.
internal spec fn Limit.holds(self, light: Rgb, original: Readings, facing: Int) -> Bool {
  require 0 <= facing < test_count

  (red, green, blue) = (original[0][facing], original[1][facing], original[2][facing])
  (light.r - red).abs() <= @absolute + @relative * red
    and (light.g - green).abs() <= @absolute + @relative * green
    and (light.b - blue).abs() <= @absolute + @relative * blue
}

// For each run and each pattern, its value along each direction. The build tests the `where`.
type TestPatterns { runs: [[[F32; lanes]; pattern_count]; 2] }
  where every run in 0..2 {
    every lane in 0..lanes {
      every k in 0..pattern_count {
        runs[run][k][lane].bits()
          == patterns_toward(test_directions[run_starts[run] + lane])[k].bits()
      }
    }
  }

const test_patterns = patterns_in_runs()

fn patterns_in_runs() -> TestPatterns {
  var runs = [[[F32(0); lanes]; pattern_count]; 2]
  for run, start in run_starts {
    for lane in 0..lanes {
      for k, value in patterns_toward(test_directions[start + lane]) { runs[run][k][lane] = value }
    }
  }

  TestPatterns { runs }
}

// Whether the light is within the limit of the original, along every test direction. It's worked
// out by the same steps as in a lookup, so rounding can't make the two disagree.
internal simd fn Limit.allows(self, baked: Harmonics, original: Readings) -> Bool {
  claim if result {
    every facing in 0..test_count {
      @holds(baked.light(patterns_toward(test_directions[facing])), original, facing)
    }
  }

  var misses = [u32(0); lanes]
  for color in 0..3 {
    invariant every lane in 0..lanes {
      every done in 0..color {
        misses[lane] != 0
          or (@passes(baked, original, done, lane)
            and @passes(baked, original, done, test_count - lanes + lane))
      }
    }

    @mark_misses(edit misses, test_patterns, baked, original, color, 0)
    @mark_misses(edit misses, test_patterns, baked, original, color, 1)
  }

  var any_miss: u32 = 0
  for lane in 0..lanes {
    invariant any_miss != 0 or every done in 0..lane { misses[done] == 0 }

    any_miss |= misses[lane]
  }

  prove every facing in 0..test_count {
    if any_miss == 0 {
      @passes(baked, original, 0, facing)
        and @passes(baked, original, 1, facing)
        and @passes(baked, original, 2, facing)
    }
  } by {
    prove misses[if facing < lanes { facing } else { facing + lanes - test_count }] == 0
  }

  any_miss == 0
}

spec fn Limit.passes(self, baked: Harmonics, original: Readings, color: Int, facing: Int) -> Bool {
  opaque

  require 0 <= color < 3, 0 <= facing < test_count

  @allows_value(
    baked.level(patterns_toward(test_directions[facing]), color),
    original[color][facing],
  )
}

inline fn Limit.mark_misses(
  self,
  edit misses: [u32; lanes],
  patterns: TestPatterns,
  baked: Harmonics,
  original: Readings,
  color: Int,
  run: Int,
) {
  proved require 0 <= color < 3, 0 <= run < 2
  claim every lane in 0..lanes {
    misses[lane] != 0
      or ((old misses)[lane] == 0 and @passes(baked, original, color, run_starts[run] + lane))
  }

  for lane in 0..lanes {
    invariant every k in lane..lanes { misses[k] == (old misses)[k] }
    invariant every k in 0..lane {
      misses[k] != 0
        or ((old misses)[k] == 0 and @passes(baked, original, color, run_starts[run] + k))
    }

    spec toward = patterns_toward(test_directions[run_starts[run] + lane])
    sum = sum_of_terms(k => baked.patterns[3 * k + color] * patterns.runs[run][k][lane])
    light = larger(baked.average[color] + sum, 0.0)
    prove identical(light, baked.level(toward, color))
    misses[lane] |= if @allows_value(light, original[color][run_starts[run] + lane]) {
      0
    } else {
      1
    }
  }
}

internal inline fn Limit.allows_value(self, baked: F32, original: F32) -> Bool {
  (baked - original).abs() <= @absolute + @relative * original
}
