// A tour, for a viewer who would rather watch. It makes the same edits that a hand can.
import shading { direction }
import ./outline { Side }
import ./pile { Pile, keeps_pins }
import ./pouring { Flow, can_flow_anywhere }
import ./shapes { Shape }
import ./world { World, take_whole }

const rest_seconds: F32 = 22

// `percent` is how much of the whole room the cubes fill.
table Stop  | shape: Shape | percent: Int | caption: Str {
  heart     | :heart       | 54           | "One bite bends the circle into a heart."
  trefoil   | :trefoil     | 40           | "Three bites leave three lobes."
  low       | :hexagon     | 17           | "With few cubes, the bare walls and floor freeze over."
  star      | :star        | 50           | "Every new corner grows ice of its own."
  high      | :hexagon     | 81           | "In a crowded room, the other three corners take over."
  butterfly | :butterfly   | 50           | "Two bites pinch the middle."
  pinwheel  | :pinwheel    | 50           | "Lopsided bites give it a twist."
  circle    | :hexagon     | 50           | "Half full, the middle is as near a circle as it gets."
}

fn Stop.cubes(self, side: Side) -> Int { side.pow(3) * @percent / 100 }

fn Stop.is_open(self, pile: Pile) -> Bool { pile.can_reshape(@shape.outline(pile.outline.side)) }

// This stop, or else the next whose shape the pins allow. No pin refuses the last, a hexagon.
fn Stop.or_next_open(self, pile: Pile) -> Stop {
  claim result.is_open(pile)
  claim every stop: Stop {
    if Int(self) <= Int(stop) < Int(result) { not stop.is_open(pile) }
  }

  Stop.all.first_where(stop => Int(stop) >= Int(self) and stop.is_open(pile)) else :circle
}

pub type Tour { stop: Stop, rested: F32 = 0, owed_cubes: F32 = 0 }

pub fn Tour.new(pile: Pile) -> Tour {
  claim result.stop.is_open(pile)

  Tour { stop: Stop.heart.or_next_open(pile) }
}

pub fn Tour.caption(self) -> Str { @stop.caption }

pub fn Tour.shape(self) -> Shape { @stop.shape }

// At each stop the outline changes first, then the cubes, and then the shuffle is left to itself.
pub fn Tour.advance(edit self, edit world: World, seconds: F32) {
  spec before = old world.pile
  spec wanted = (old @stop).cubes(before.outline.side)
  claim keeps_pins(before, world.pile) and world.pile.outline.side == before.outline.side

  // A stop that the pins refuse changes nothing, and is never the one whose caption shows.
  claim if not before.pins_allow((old @stop).shape.outline(before.outline.side)) {
    identical(world, old world)
  }

  claim world.pile.pins_allow(@stop.shape.outline(before.outline.side))

  // Once the outline is in place, the count only goes toward the stop's, and never past it.
  claim if before.outline == (old @stop).shape.outline(before.outline.side) {
    world.pile.outline == before.outline
      and min(before.cubes, wanted) <= world.pile.cubes <= max(before.cubes, wanted)
  }

  // A stroke that was begun before the tour can still set a pin.
  if not @stop.is_open(world.pile) {
    self = Tour { stop: @stop.or_next_open(world.pile) }
    return
  }

  goal = @stop.shape.outline(world.pile.outline.side)
  if world.pile.outline != goal {
    _ = world.glide(goal, seconds / 2)
    return
  }

  if @fill(edit world, seconds) { return }

  @rested += seconds
  if @rested >= rest_seconds {
    self = Tour { stop: Stop.all[(Int(@stop) + 1) % Stop.all.size].or_next_open(world.pile) }
  }
}

// Returns whether there's more to pour or scoop. The spout circles, so that no tower builds up.
// This looks ahead for cubes that the pins refuse, since most frames are too short to pour one, and
// so would bring no refusal.
fn Tour.fill(edit self, edit world: World, seconds: F32) -> Bool {
  side = world.pile.outline.side
  lacking = @stop.cubes(side) - world.pile.cubes
  flow: Flow = if lacking > 0 { :pour } else { :scoop }
  if lacking == 0 or not can_flow_anywhere(world.pile, flow) { return false }

  @owed_cubes += F32(side).powi(3) / 32 * seconds
  count = min(take_whole(edit @owed_cubes), lacking.abs())
  place = direction(world.time) * (F32(side) * 0.3)
  world.flow(flow, place, count) is none
}
