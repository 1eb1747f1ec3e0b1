// All that happens in the world. None of it is on the GPU, so it outlasts the loss of one.
import math { tau }
import shading { Vec2, direction, modulo, vec2 }
import ./dice { Dice }
import ./flights { Flight, fly }
import ./frost { Frost }
import ./glimpses { Glimpses }
import ./outline { Outline }
import ./pace { Pace }
import ./pile { Pile }
import ./plane { top_of }
import ./pouring { Flow, flow_near }
import ./shuffle { shuffle }

// `time` goes round in this many seconds, so that an F32 keeps it precise however long the page
// is open. Whatever the picture does with it has to repeat in that time too.
const time_period = 10 * tau

// A thick stream would hide the pavement, so only some of its cubes are shown.
const most_flights = 130

pub table Refusal | message: Str {
  full            | "No stack has room for another cube."
  empty           | "No stack has a cube to spare."
}

// `owed_tries` carries the part of a try that a frame was too short for, and `unseen_sweeps` counts
// the shuffling since the last glimpse.
pub type World {
  pub readonly pile: Pile,
  pub readonly glimpses: Glimpses,
  pub readonly frost: Frost,
  pub readonly flights: List<Flight> = [],
  pub readonly time: F32 = 0,
  pub readonly moves: Int = 0,
  owed_tries: F32 = 0,
  unseen_sweeps: F32 = 0,
  dice: Dice,
}

pub fn World.new(outline: Outline, seed: u32) -> World {
  pile = Pile.sloped(outline)
  World { glimpses: Glimpses(pile), frost: Frost(pile), pile, dice: Dice(seed) }
}

pub fn World.step(edit self, seconds: F32, pace: Pace) {
  @time = modulo(@time + seconds, time_period)
  fly(edit @flights, seconds)
  @shuffle_for(pace.sweeps_per_second * seconds)
  if @glimpses.step(@pile, seconds) { @frost.observe(@pile, replace(edit @unseen_sweeps, 0)) }
}

fn World.shuffle_for(edit self, sweeps: F32) {
  @unseen_sweeps += sweeps
  @owed_tries += sweeps * F32(@pile.outline.side * @pile.outline.side)
  tries = @owed_tries.to_int_clamped(0, 1_000_000)
  @owed_tries -= F32(tries)
  @moves += shuffle(edit @pile, edit @dice, tries)
}

// Pours or scoops some cubes, scattered around a place.
pub fn World.flow(edit self, flow: Flow, place: Vec2, count: Size) -> Refusal? {
  side = F32(@pile.outline.side)
  for k in 0..count {
    aim = place + direction(@dice.fraction() * tau) * (@dice.fraction().sqrt() * side * 0.2)
    stack = flow_near(edit @pile, aim, flow) else return if flow == :pour { :full } else { :empty }
    if k < 3 and @flights.size < most_flights {
      low = top_of(stack, @pile.height(stack) + Int(flow == :scoop)) + vec2(0, 0.5)
      @flights.push(Flight { high: place - vec2(0, side * 0.5), low, is_rising: flow == :scoop })
    }
  }

  none
}
