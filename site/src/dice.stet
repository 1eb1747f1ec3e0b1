// Random numbers by xorshift. The shuffle draws millions a second, and std's generator works in 64
// bits, which is slow in a browser.

pub type Dice { state: u32 }

// The state must never be zero, or it would stay there.
pub fn Dice.new(seed: u32) -> Dice { Dice { state: (seed *% 2_654_435_761) | 1 } }

// A number from 0 to 1.
pub fn Dice.fraction(edit self) -> F32 { F32(@below(4096)) / 4096 }

pub inline fn Dice.below(edit self, limit: Int) -> Int {
  require 1 <= limit <= 4096
  claim 0 <= result < limit

  @state ^= @state <<% 13
  @state ^= @state >> 17
  @state ^= @state <<% 5
  (Int(@state >> 14) * limit) >> 18
}
