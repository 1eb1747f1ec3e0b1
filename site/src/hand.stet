// What the viewer's pointer does to the world.
import shading { Vec2, mix, saturate }
import ./handles { corner_near, dragged }
import ./outline { Corner, Outline, longest_side }
import ./pile { Pile }
import ./pins { pin_near }
import ./pouring { Flow }
import ./world { Refusal, World, take_whole }

pub table Tool | label: Str | hint: Str {
  pour         | "Pour"     | "Hold on the pavement to pour cubes in."
  scoop        | "Scoop"    | "Hold on the pavement to scoop cubes out."
  pin          | "Pin"      | "Click or drag to pin stacks, and again to unpin."
}

type Grip = open | flowing(Flow) | pinning(is_pinned: Bool) | dragging(Corner)

// `place` is none while the pointer is elsewhere.
pub type Hand {
  place: Vec2? = none,
  grip: Grip = :open,
  held_seconds: F32 = 0,
  owed_cubes: F32 = 0,
}

pub fn Hand.new() -> Hand { Hand {} }

// The corner that the hand holds, or would take hold of.
pub fn Hand.corner(self, outline: Outline) -> Corner? {
  match @grip {
    :dragging(corner) => corner
    :open => corner_near(outline, try @place)
    else => none
  }
}

// A press acts at once, since a quick tap may be over before the next frame.
pub fn Hand.press(edit self, edit world: World, place: Vec2, tool: Tool) -> Refusal? {
  self = Hand { place, grip: grip_at(world.pile, place, tool), owed_cubes: 1 }
  if @grip is :pinning(is_pinned) { world.set_pin_near(place, is_pinned) }
  @hold(edit world, 0)
}

// Any tool can drag a handle.
fn grip_at(pile: Pile, place: Vec2, tool: Tool) -> Grip {
  if corner_near(pile.outline, place) is some(corner) { return :dragging(corner) }
  match tool {
    :pour => :flowing(:pour)
    :scoop => :flowing(:scoop)
    :pin => :pinning(pin_near(pile, place) is none)
  }
}

pub fn Hand.move_to(edit self, edit world: World, place: Vec2) -> Refusal? {
  if @grip is :pinning(is_pinned) { @stitch(edit world, place, is_pinned) } else { @place = place }
  :dragging(corner) = @grip else return none
  world.reshape(dragged(world.pile.outline, corner, place), longest_side)
}

// The hand follows the pointer a tile at a time, so a quick stroke leaves no gaps, and a shaky
// click sets just one pin.
fn Hand.stitch(edit self, edit world: World, goal: Vec2, is_pinned: Bool) {
  while @place is some(place) and (goal - place).length() >= 1 {
    next = place + (goal - place).normalize_or_zero()
    world.set_pin_near(next, is_pinned)
    @place = next
  }
}

pub fn Hand.release(edit self) { @grip = :open }

pub fn Hand.leave(edit self) { self = Hand {} }

// A stream starts as a trickle, and at its fullest would fill any room in forty seconds.
pub fn Hand.hold(edit self, edit world: World, seconds: F32) -> Refusal? {
  (:flowing(flow), some(place)) = (@grip, @place) else return none
  @held_seconds += seconds
  @owed_cubes += F32(world.pile.outline.side).powi(3) / 40 * mix(0.05, 1, saturate(@held_seconds))
    * seconds
  world.flow(flow, place, take_whole(edit @owed_cubes))
}
