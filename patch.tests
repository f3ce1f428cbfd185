import vectors { vec3 }
import ./harmonics { test_directions }
import ./regions { Region }

fn row_of(lights: [Harmonics]) -> Patch {
  region = Region { room: 1, low: [0, 0, 0], shape: [lights.size, 1, 1] }
  Patch.round(1, Lattice.new(region, region.shape), lights)
}

test "rounding loses at most half a step" (averages: [u16; 3], patterns: [[i16; 8]; 3], power: i8) {
  scale = F32(2).powi(Int(power) / 2)
  var exact = Harmonics {}, strongest = F32(0)
  for color in 0..3 {
    exact.average[color] = F32(averages[color]) / 3.0 * scale
    for k in 0..8 {
      exact.patterns[3 * k + color] = F32(patterns[color][k]) / 7.0 * scale
      strongest = max(strongest, exact.patterns[3 * k + color].abs())
    }
  }

  // Half a step is 1/131,070 of the peak for an average, and 1/254 of the strongest for a pattern.
  peak = max(strongest, F32(averages.max() else 0) / 3.0 * scale)
  rounded = row_of([exact]).harmonics(Cell {})
  for color in 0..3 {
    expect (rounded.average[color] - exact.average[color]).abs() <= peak / 125_000.0
    for k in 0..8 {
      error = (rounded.patterns[3 * k + color] - exact.patterns[3 * k + color]).abs()
      expect error <= (strongest + peak / 65_535.0) / 253.0
    }
  }
}

test "light between nodes is blended" {
  var lit = Harmonics { average: [8.0, 4.0, 0.0, 0.0] }
  lit.patterns[3] = 4.0
  patch = row_of([Harmonics {}, lit])
  light = patch.light(patch.lattice.cell([0.25, 0.0, 0.0, 0.0]), vec3(0.0, 1.0, 0.0))
  expect (light.r - 3.0).abs() < 1e-3 and (light.g - 1.0).abs() < 1e-3 and light.b == 0.0
}

test "darkness stays exactly dark" {
  expect row_of([Harmonics {}]).harmonics(Cell {}) == Harmonics {}
}

test "a surface that faces along an axis gets what all the patterns give" (
  nodes: [Node; 8],
  sevenths: [u8; 3],
) {
  region = Region { room: 1, low: [0, 0, 0], shape: [2, 2, 2] }
  patch = Patch {
    room: 1,
    unit: 0.3,
    lattice: Lattice.new(region, [2, 2, 2]),
    nodes: nodes[..].list(),
  }

  at = sevenths.map(n => F32(n % 12) / 7.0 - 0.2)
  cell = patch.lattice.cell([at[0], at[1], at[2], 0.0])
  for normal in test_directions {
    expect patch.light(cell, normal) == patch.harmonics(cell).light(patterns_toward(normal))
  }
}
