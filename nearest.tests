import random

test "each place gets the nearest mark, and the first of equals" (sides: [Span; 3], seed: u16) {
  var rng = random.new(seed), marks = [[u16(0); max_side]; max_side], marked = List<[Int; 3]>()
  places = List.filled_by(sides[0] * sides[1] * sides[2], n => {
    [n % sides[0], n / sides[0] % sides[1], n / sides[0] / sides[1]]
  })

  (surely, share) = (rng.below(places.size), [0.0, 0.01, 0.1][seed % 3])
  for n, at in places {
    if n != surely and not rng.chance(share) { continue }
    marks[at[2]][at[1]] |= u16(1) << at[0]
    marked.push(at)
  }

  nearest = Nearest.of(sides, marks)
  for at in places {
    expected = marked.min_by(mark => [0, 1, 2].sum(axis => (mark[axis] - at[axis]).pow(2)))
    [x, y, z] = nearest.to(at[0], at[1], at[2])
    expect expected == [Int(x), Int(y), Int(z)]
  }
}
