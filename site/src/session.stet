// The world that's on show, and what the viewer has chosen.
import ./outline { Outline, Side }
import ./pace { Pace }
import ./world { World }

pub const sides: List<Side> = [12, 24, 36, 48]

pub var world = World(Outline.hexagon(36), new_seed())
pub var pace = Pace.boil
pub var shows_boundary = true

// This counts the fresh starts, each of which needs a clean picture.
pub var starts = 0

pub live side = @world.pile.outline.side

fn new_seed() -> u32 { u32.wrap(Random.below(1_000_000_000)) }

pub fn start_over(new_side: Side) {
  @world = World(Outline.hexagon(new_side), new_seed())
  @starts += 1
}

pub fn set_pace(chosen: Pace) { @pace = chosen }

pub fn toggle_boundary() { @shows_boundary = not @shows_boundary }

pub fn advance(seconds: F32) { @world.step(seconds, @pace) }
