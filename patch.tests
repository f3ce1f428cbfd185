import ./bricks { Region }

fn row_of(lights: [Harmonics]) -> Patch {
  region = Region { room: 1, low: [0, 0, 0], shape: [lights.size, 1, 1] }
  Patch.round(1, Lattice.new(region, region.shape), lights)
}

test "rounding loses at most half a step" (averages: [u16; 3], patterns: [[i16; 8]; 3], power: i8) {
  scale = F32(2).powi(Int(power) / 2)
  var exact = Harmonics {}, strongest = F32(0)
  for color in 0..3 {
    exact.average[color] = F32(averages[color]) / 3.0 * scale
    for k in 0..8 {
      exact.patterns[color][k] = F32(patterns[color][k]) / 7.0 * scale
      strongest = max(strongest, exact.patterns[color][k].abs())
    }
  }

  // Half a step is 1/131,070 of the peak for an average, and 1/254 of the strongest for a pattern.
  peak = max(strongest, F32(averages.max() else 0) / 3.0 * scale)
  rounded = row_of([exact]).harmonics([0.0; 4])
  for color in 0..3 {
    expect (rounded.average[color] - exact.average[color]).abs() <= peak / 125_000.0
    for k in 0..8 {
      error = (rounded.patterns[color][k] - exact.patterns[color][k]).abs()
      expect error <= (strongest + peak / 65_535.0) / 253.0
    }
  }
}

test "light between nodes is blended" {
  var lit = Harmonics { average: [8.0, 4.0, 0.0] }
  lit.patterns[0][1] = 4.0
  up: Patterns = [0.0, 1.0, 0.0, 0.0, 0.0, 0.0, -1.0, -0.5]
  light = row_of([Harmonics {}, lit]).light([0.25, 0.0, 0.0, 0.0], up)
  expect (light.r - 3.0).abs() < 1e-3 and (light.g - 1.0).abs() < 1e-3 and light.b == 0.0
}

test "darkness stays exactly dark" {
  expect row_of([Harmonics {}]).harmonics([0.0; 4]) == Harmonics {}
}
