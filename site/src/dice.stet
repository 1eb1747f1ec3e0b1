// Random numbers by xorshift. The shuffle draws millions a second, and std's generator works in 64
// bits, which is slow in a browser.

pub type Dice { state: u32 }
  // A state of zero would stay there, and the shuffle would stop for good.
  claim @state != 0

pub fn Dice.new(seed: u32) -> Dice { Dice { state: (seed *% 2_654_435_761) | 1 } }

// A number from 0 to 1.
pub fn Dice.fraction(edit self) -> F32 { F32(@below(4096)) / 4096 }

pub inline fn Dice.below(edit self, limit: Int) -> Int {
  require 1 <= limit <= 4096
  claim 0 <= result < limit

  proof shifts_keep_a_bit(@state)
  @state ^= @state <<% 13
  proof shifts_keep_a_bit(@state)
  @state ^= @state >> 17
  proof shifts_keep_a_bit(@state)
  @state ^= @state <<% 5
  (Int(@state >> 14) * limit) >> 18
}

proof fn shifts_keep_a_bit(state: u32) {
  require state != 0
  claim (state ^ (state <<% 13)) != 0
  claim (state ^ (state >> 17)) != 0
  claim (state ^ (state <<% 5)) != 0
}
