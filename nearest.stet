// Finds the nearest marked place to every place in a small box, one axis at a time.

part proofs/nearest

// A brick and the step around it.
pub const max_side = 11

pub type Span = Int where 1 <= it <= max_side
pub type Offset = Int where 0 <= it < 16

// A candidate is its squared distance, and then its z, y and x in four bits each. So the least is
// the nearest, and of those the first.
type Row = [u32; 16]

const per_square: u32 = 1 << 12
const no_candidate: u32 = 1 << 30

// The squared distance from each x to all the others.
const squares: [Row; max_side] = all_squares()

fn all_squares() -> [Row; max_side] {
  var rows = [[u32(0); 16]; max_side]
  for from in 0..max_side {
    for to in 0..16 { rows[from][to] = per_square * u32((from - to) * (from - to)) }
  }

  rows
}

// A bit for each marked x in each row, by z and then y.
pub type Marks = [[u16; max_side]; max_side]

pub spec fn is_marked(sides: [Span; 3], marks: Marks, x: Int, y: Int, z: Int) -> Bool {
  0 <= x < sides[0] and 0 <= y < sides[1] and 0 <= z < sides[2] and (marks[z][y] >> x) & 1 == 1
}

pub spec fn square(n: Int) -> Int {
  opaque

  claim result >= 0 and (result <= 100 or n.abs() > 10)
  claim if n == 0 { result == 0 } else if n.abs() == 1 { result == 1 } else { result >= 4 }

  n * n
}

// Whether one offset is shorter than another, or as long and no later along z, then y and then x.
pub spec fn is_ahead(x: Int, y: Int, z: Int, i: Int, j: Int, k: Int) -> Bool {
  (one, other) = (square(x) + square(y) + square(z), square(i) + square(j) + square(k))
  one < other or (one == other and (z < k or (z == k and (y < j or (y == j and x <= i)))))
}

pub type Nearest {
  rows: [[Row; max_side]; max_side],
  pub readonly sides: ProofOnly<[Span; 3]>,
  pub readonly marks: ProofOnly<Marks>,
}
  claim every y in 0..@sides[1] {
    every z in 0..@sides[2] { is_box_row(@rows[y][z], @sides, @marks, y, z) }
  }

// Takes the box's sides, and its marks.
pub simd fn Nearest.of(sides: [Span; 3], marks: Marks) -> Nearest {
  claim never panics
  claim result.sides == sides and result.marks == marks

  var rows = [[[no_candidate; 16]; max_side]; max_side]
  for z in 0..sides[2] {
    var plane = [[no_candidate; 16]; max_side]
    for y in 0..sides[1] { plane[y] = nearest_in_row(sides, marks, y, z) }

    for y in 0..sides[1] {
      // The earlier planes are done, and stay so.
      invariant every j in 0..sides[1] {
        every k in 0..z { is_plane_row(rows[j][k], sides, marks, j, k) }
      }

      invariant every j in 0..y { is_plane_row(rows[j][z], sides, marks, j, z) }

      best = nearest_of(plane, sides[1], y)
      proof rows_make_a_plane(best, plane, sides, marks, y, z)
      rows[y][z] = best
    }
  }

  for y in 0..sides[1] {
    invariant every j in y..sides[1] {
      every k in 0..sides[2] { is_plane_row(rows[j][k], sides, marks, j, k) }
    }

    // The columns so far have their nearest marks in the whole box.
    invariant every j in 0..y {
      every k in 0..sides[2] { is_box_row(rows[j][k], sides, marks, j, k) }
    }

    column = rows[y]
    for z in 0..sides[2] {
      invariant every k in 0..z { is_box_row(rows[y][k], sides, marks, y, k) }

      best = nearest_of(column, sides[2], z)
      proof planes_make_a_box(best, column, sides, marks, y, z)
      rows[y][z] = best
    }
  }

  Nearest { rows, sides: proof_only(sides), marks: proof_only(marks) }
}

inline fn nearest_in_row(sides: [Span; 3], marks: Marks, y: Size, z: Size) -> Row {
  require y < sides[1], z < sides[2]

  claim is_line_row(result, sides, marks, y, z)

  var best = [no_candidate; 16]
  for x in 0..sides[0] {
    invariant every k in 0..sides[0] { is_best_in_row(best[k], sides, marks, k, y, z, x) }

    place = if (marks[z][y] >> x) & 1 == 1 { u32((z * 16 + y) * 16 + x) } else { no_candidate }
    spec before = best
    for k in 0..16 { best[k] = min(best[k], squares[x][k] + place) }
    prove every k in 0..sides[0] { is_best_in_row(best[k], sides, marks, k, y, z, x + 1) } by {
      squares_are_right(x, k)
      one_more_in_row(before[k], best[k], sides, marks, k, y, z, x)
    }
  }

  best
}

// Returns the best of a line of rows, as seen from one of them.
inline fn nearest_of(line: [Row; max_side], count: Span, from: Size) -> Row {
  require from < count
  proved require every other in 0..count { is_capped(line[other]) }
  claim never panics
  claim is_capped(result)

  claim every k in 0..16 { is_least(result[k], line, count, from, k) }

  var best = [no_candidate; 16]
  for other in 0..count {
    proof squares_are_right(from, other)
    for k in 0..16 {
      best[k] = min(best[k], line[other][k] + squares[from][other])
    }
  }

  best
}

// Of equally near places, returns the first along z, then y and then x. The box needs a mark.
pub inline fn Nearest.to(self, x: Int, y: Int, z: Int) -> [Offset; 3] {
  claim every mark: [Offset; 3] {
    if 0 <= x < @sides[0]
        and 0 <= y < @sides[1]
        and 0 <= z < @sides[2]
        and is_marked(@sides, @marks, mark[0], mark[1], mark[2]) {
      is_marked(@sides, @marks, result[0], result[1], result[2])
        and is_ahead(
          result[0] - x,
          result[1] - y,
          result[2] - z,
          mark[0] - x,
          mark[1] - y,
          mark[2] - z,
        )
    }
  }

  best = Int(@rows[y][z][x])
  [best % 16, best / 16 % 16, best / 256 % 16]
}
