// Puts the 26 places around a probe in order of their distance from it, with no rounding.
//
// A squared distance to one of them is a sum of up to three squared spacings, and in floats that
// would lose a short step next to a long one. So each axis gets a small whole number, its rank, and
// sums of ranks are in just the same order as sums of the true squares.

pub type StepRank = Int where shortest_rank <= it <= 8

// Any two of these add up to more than any one, so a diagonal outranks a single step.
pub const shortest_rank = 3
const middle_rank = 4
const longest_rank = 5

// Takes the spacing along each axis.
pub fn ranks_of(x: F32, y: F32, z: F32) -> [StepRank; 3] {
  [rank_among(x, y, z), rank_among(y, z, x), rank_among(z, x, y)]
}

fn rank_among(step: F32, one: F32, other: F32) -> StepRank {
  (own, long, short) = (F64(step), F64(max(one, other)), F64(min(one, other)))
  if own <= short { return shortest_rank }
  if own <= long { return middle_rank }

  // The longest step may be as long as the diagonal of the other two, or longer. Then it has to
  // match or beat the sum of their ranks. The squares are exact, and so is their difference
  // wherever the comparison could be close.
  excess = own * own - long * long
  if excess < short * short { return longest_rank }
  diagonal_rank = shortest_rank + if long > short { middle_rank } else { shortest_rank }
  if excess > short * short { diagonal_rank + 1 } else { diagonal_rank }
}
