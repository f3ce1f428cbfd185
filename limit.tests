test "one color along one direction is enough to break the limit" {
  limit = Limit { absolute: 2.0, relative: 0.25 }
  baked = Harmonics { average: [102.0; 4] }
  var original: Readings = [[102.0; 26]; 3]
  (color, facing) = (each(0..3), each(0..26))
  for (reading, is_allowed) in [(79.9, false), (80.0, true), (138.6, true), (138.7, false)] {
    original[color][facing] = F32(reading)
    expect limit.allows(baked, original) == is_allowed
  }
}
