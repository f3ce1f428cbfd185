// Finds the nearest marked place to every place in a small box, one axis at a time.

// A brick and the step around it.
pub const max_side = 11

pub type Span = Int where 1 <= it <= max_side
pub type Offset = Int where 0 <= it < 16

// A candidate is its squared distance, and then its z, y and x in four bits each. So the least is
// the nearest, and of those the first.
type Row = [u32; 16]

const per_square: u32 = 1 << 12
const no_candidate: u32 = 1 << 30

// The squared distance from each x to all the others.
const squares: [Row; max_side] = all_squares()

fn all_squares() -> [Row; max_side] {
  var rows = [[u32(0); 16]; max_side]
  for from in 0..max_side {
    for to in 0..16 { rows[from][to] = per_square * u32((from - to) * (from - to)) }
  }

  rows
}

pub type Nearest { rows: [[Row; max_side]; max_side] }

// Takes the box's sides, and a bit for each marked x in each row, by z and then y.
pub simd fn Nearest.of(sides: [Span; 3], marks: [[u16; max_side]; max_side]) -> Nearest {
  var rows = [[[no_candidate; 16]; max_side]; max_side]
  for z in 0..sides[2] {
    var plane = [[no_candidate; 16]; max_side]
    for y in 0..sides[1] {
      var best = [no_candidate; 16]
      for x in 0..sides[0] {
        place = if (marks[z][y] >> x) & 1 == 1 { u32((z * 16 + y) * 16 + x) } else { no_candidate }
        for k in 0..16 { best[k] = min(best[k], squares[x][k] | place) }
      }

      plane[y] = best
    }

    for y in 0..sides[1] { rows[y][z] = nearest_of(plane, sides[1], y) }
  }

  for y in 0..sides[1] {
    column = rows[y]
    for z in 0..sides[2] { rows[y][z] = nearest_of(column, sides[2], z) }
  }

  Nearest { rows }
}

// Returns the best of a line of rows, as seen from one of them.
inline fn nearest_of(line: [Row; max_side], count: Span, from: Int) -> Row {
  var best = [no_candidate; 16]
  for other in 0..count {
    for k in 0..16 {
      best[k] = min(best[k], line[other][k] + squares[from][other])
    }
  }

  best
}

// Of equally near places, returns the first along z, then y and then x. The box needs a mark.
pub inline fn Nearest.to(self, x: Int, y: Int, z: Int) -> [Offset; 3] {
  best = Int(@rows[y][z][x])
  [best % 16, best / 16 % 16, best / 256 % 16]
}
