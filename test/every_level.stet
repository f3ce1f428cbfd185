// The proof that smoothing invents no light rests on this: three equal readings blend to just the
// same. This tries every 32-bit float from 0 to 1e37.

import ../smoothing { weighted_mean }

data Changed { level: F32 }

fn main() {
  for bits in 0..=F32(1e37).bits() {
    level = F32.from_bits(bits)
    if weighted_mean(level, level, level) != level { fail Changed { level } }
  }
}
