// All that happens in the world. None of it is on the GPU, so it outlasts the loss of one.
import math { tau }
import shading { modulo }
import ./dice { Dice }
import ./frost { Frost }
import ./glimpses { Glimpses }
import ./outline { Outline }
import ./pace { Pace }
import ./pile { Pile }
import ./shuffle { shuffle }

// `time` goes round in this many seconds, so that an F32 keeps it precise however long the page
// is open. Whatever the picture does with it has to repeat in that time too.
const time_period = 10 * tau

// `owed_tries` carries the part of a try that a frame was too short for, and `unseen_sweeps` counts
// the shuffling since the last glimpse.
pub type World {
  pub readonly pile: Pile,
  pub readonly glimpses: Glimpses,
  pub readonly frost: Frost,
  pub readonly time: F32 = 0,
  pub readonly moves: Int = 0,
  owed_tries: F32 = 0,
  unseen_sweeps: F32 = 0,
  dice: Dice,
}

pub fn World.new(outline: Outline, seed: u32) -> World {
  pile = Pile.sloped(outline)
  World { glimpses: Glimpses(pile), frost: Frost(pile), pile, dice: Dice(seed) }
}

pub fn World.step(edit self, seconds: F32, pace: Pace) {
  @time = modulo(@time + seconds, time_period)
  @shuffle_for(pace.sweeps_per_second * seconds)
  if @glimpses.step(@pile, seconds) { @frost.observe(@pile, replace(edit @unseen_sweeps, 0)) }
}

fn World.shuffle_for(edit self, sweeps: F32) {
  @unseen_sweeps += sweeps
  @owed_tries += sweeps * F32(@pile.outline.side * @pile.outline.side)
  tries = @owed_tries.to_int_clamped(0, 1_000_000)
  @owed_tries -= F32(tries)
  @moves += shuffle(edit @pile, edit @dice, tries)
}
