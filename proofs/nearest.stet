// Why the least candidate is the nearest mark: first in a row, then in a plane, and then in the
// box.

part of nearest

spec fn x_of(best: Int) -> Int {
  opaque
  best % 16
}

spec fn y_of(best: Int) -> Int {
  opaque
  best / 16 % 16
}

spec fn z_of(best: Int) -> Int {
  opaque
  best / 256 % 16
}

// The candidate for the mark (i, j, k), as seen from (x, y, z).
spec fn candidate(i: Int, j: Int, k: Int, x: Int, y: Int, z: Int) -> Int {
  per_square * (square(i - x) + square(j - y) + square(k - z)) + (k * 16 + j) * 16 + i
}

spec fn is_a_mark(best: Int, sides: [Span; 3], marks: Marks, x: Int, y: Int, z: Int) -> Bool {
  (i, j, k) = (x_of(best), y_of(best), z_of(best))
  is_marked(sides, marks, i, j, k) and best == candidate(i, j, k, x, y, z)
}

proof fn names_its_mark(i: Int, j: Int, k: Int, x: Int, y: Int, z: Int) {
  require 0 <= i < 16, 0 <= j < 16, 0 <= k < 16

  spec best = candidate(i, j, k, x, y, z)
  claim x_of(best) == i and y_of(best) == j and z_of(best) == k
}

proof fn squares_are_right(from: Int, to: Int) {
  require 0 <= from < max_side, 0 <= to < max_side
  claim squares[from][to] == per_square * square(from - to)
  claim square(from - to) == square(to - from)
}

// Whether this is the best of the row's first `count` places.
spec fn is_best_in_row(
  best: Int,
  sides: [Span; 3],
  marks: Marks,
  x: Int,
  y: Int,
  z: Int,
  count: Int,
) -> Bool {
  (best == no_candidate
      or (is_a_mark(best, sides, marks, x, y, z) and y_of(best) == y and z_of(best) == z))
    and best <= no_candidate
    and every i in 0..count {
      if is_marked(sides, marks, i, y, z) { best <= candidate(i, y, z, x, y, z) }
    }
}

proof fn one_more_in_row(
  before: Int,
  best: Int,
  sides: [Span; 3],
  marks: Marks,
  x: Int,
  y: Int,
  z: Int,
  i: Int,
) {
  require is_best_in_row(before, sides, marks, x, y, z, i)
  require best
    == if is_marked(sides, marks, i, y, z) {
      min(before, per_square * square(i - x) + (z * 16 + y) * 16 + i)
    } else {
      before
    }

  claim is_best_in_row(best, sides, marks, x, y, z, i + 1)
}

spec fn is_capped(row: Row) -> Bool {
  every x in 0..16 { row[x] <= no_candidate }
}

spec fn is_line_row(row: Row, sides: [Span; 3], marks: Marks, y: Int, z: Int) -> Bool {
  opaque

  claim if result { is_capped(row) }

  is_capped(row)
    and every x in 0..sides[0] { is_best_in_row(row[x], sides, marks, x, y, z, sides[0]) }
}

// Whether this is the least that the first `count` rows offer at x, as seen from one of them.
spec fn is_least(best: Int, line: [Row; max_side], count: Int, from: Int, x: Int) -> Bool {
  require count <= max_side, 0 <= x < 16

  best <= no_candidate
    and (every other in 0..count { best <= line[other][x] + per_square * square(other - from) })
    and (best == no_candidate
      or any other in 0..count { best == line[other][x] + per_square * square(other - from) })
}

spec fn is_best_in_plane(
  best: Int,
  sides: [Span; 3],
  marks: Marks,
  x: Int,
  y: Int,
  z: Int,
) -> Bool {
  (best == no_candidate or (is_a_mark(best, sides, marks, x, y, z) and z_of(best) == z))
    and every j in 0..sides[1] {
      every i in 0..sides[0] {
        if is_marked(sides, marks, i, j, z) { best <= candidate(i, j, z, x, y, z) }
      }
    }
}

spec fn is_plane_row(row: Row, sides: [Span; 3], marks: Marks, y: Int, z: Int) -> Bool {
  opaque

  claim if result { is_capped(row) }

  is_capped(row) and every x in 0..sides[0] { is_best_in_plane(row[x], sides, marks, x, y, z) }
}

proof fn rows_make_a_plane(
  best: Row,
  line: [Row; max_side],
  sides: [Span; 3],
  marks: Marks,
  y: Int,
  z: Int,
) {
  require every j in 0..sides[1] { is_line_row(line[j], sides, marks, j, z) }
  require every x in 0..16 { is_least(best[x], line, sides[1], y, x) }
  claim is_plane_row(best, sides, marks, y, z)

  prove every x in 0..sides[0] { is_best_in_plane(best[x], sides, marks, x, y, z) } by {
    prove every j in 0..sides[1] { is_best_in_row(line[j][x], sides, marks, x, j, z, sides[0]) }
  }
}

spec fn is_best(best: Int, sides: [Span; 3], marks: Marks, x: Int, y: Int, z: Int) -> Bool {
  (best == no_candidate or is_a_mark(best, sides, marks, x, y, z)) and every k in 0..sides[2] {
    every j in 0..sides[1] {
      every i in 0..sides[0] {
        if is_marked(sides, marks, i, j, k) { best <= candidate(i, j, k, x, y, z) }
      }
    }
  }
}

spec fn is_box_row(row: Row, sides: [Span; 3], marks: Marks, y: Int, z: Int) -> Bool {
  opaque
  every x in 0..sides[0] { is_best(row[x], sides, marks, x, y, z) }
}

proof fn planes_make_a_box(
  best: Row,
  line: [Row; max_side],
  sides: [Span; 3],
  marks: Marks,
  y: Int,
  z: Int,
) {
  require every k in 0..sides[2] { is_plane_row(line[k], sides, marks, y, k) }
  require every x in 0..16 { is_least(best[x], line, sides[2], z, x) }
  claim is_box_row(best, sides, marks, y, z)

  prove every x in 0..sides[0] { is_best(best[x], sides, marks, x, y, z) } by {
    prove every k in 0..sides[2] { is_best_in_plane(line[k][x], sides, marks, x, y, k) }

    prove every k in 0..sides[2] {
      if best[x] < no_candidate and best[x] == line[k][x] + per_square * square(k - z) {
        is_a_mark(best[x], sides, marks, x, y, z)
      }
    } by {
      names_its_mark(x_of(line[k][x]), y_of(line[k][x]), k, x, y, z)
    }
  }
}
