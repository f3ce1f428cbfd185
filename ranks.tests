test "sums of ranks are in the order of the squared distances that they stand for" {
  steps = [each(1..=6), each(1..=6), each(1..=6)]
  ranks = ranks_of(F32(steps[0]), F32(steps[1]), F32(steps[2]))

  // Each bit says whether a distance has a step along that axis.
  squared =
    List.filled_by(8, bits => [0, 1, 2].sum(axis => ((bits >> axis) & 1) * steps[axis].pow(2)))
  ranked = List.filled_by(8, bits => [0, 1, 2].sum(axis => ((bits >> axis) & 1) * ranks[axis]))
  for one in 0..8 {
    for other in 0..8 {
      expect (ranked[one] < ranked[other]) == (squared[one] < squared[other])
    }
  }
}
