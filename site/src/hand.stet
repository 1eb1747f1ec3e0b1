// What the viewer's pointer does to the world.
import shading { Vec2, mix, saturate }
import ./knobs { corner_near, dragged, knob_place }
import ./outline { Corner, longest_side }
import ./picking { pin_drawn_at, pin_for_click, pin_hides_knob }
import ./pile { Pile, has_only_pinned, keeps_pinned_heights, keeps_pins }
import ./pouring { Flow, has_only_flowed }
import ./rim { is_by_pavement }
import ./world { Refusal, World, take_whole }

pub table Tool | label: Str | hint: Str {
  pour         | "Pour"     | "Hold on the pavement to pour cubes in."
  scoop        | "Scoop"    | "Hold on the pavement to scoop cubes out."
  pin          | "Pin"      | "Click or drag to pin stacks, and again to unpin."
}

// A press that missed the pavement holds nothing until it's let go, wherever it's dragged.
type Grip = open | missed | flowing(Flow) | pinning(is_pinned: Bool) | dragging(Corner)

// Whether a grip has done only its own job, and has left every pinned stack as it was.
spec fn Grip.allows(self, before: Pile, after: Pile) -> Bool {
  keeps_pinned_heights(before, after) and match self {
    :open | :missed => identical(after, before)
    :flowing(flow) => has_only_flowed(before, after, flow)
    :pinning(is_pinned) => has_only_pinned(before, after, is_pinned)
    :dragging(corner) => keeps_pins(before, after) and every other: Corner {
      other == corner or after.outline.bite(other) == before.outline.bite(other)
    }
  }
}

// `place` is none while the pointer is elsewhere. `to_knob` is the way from the pointer to the knob
// that it holds, as that was at the press.
pub type Hand {
  place: Vec2? = none,
  grip: Grip = :open,
  to_knob: Vec2 = Vec2.zero(),
  last_stitch: Vec2 = Vec2.zero(),
  held_seconds: F32 = 0,
  owed_cubes: F32 = 0,
}

pub fn Hand.new() -> Hand { Hand {} }

pub fn Hand.is_pressed(self) -> Bool { @grip is not :open }

// The corner that the hand holds, or that a press with this tool would take hold of.
pub fn Hand.corner(self, pile: Pile, tool: Tool) -> Corner? {
  match @grip {
    :dragging(corner) => corner
    :open => corner_at(pile, try @place, tool)
    else => none
  }
}

// A press acts at once, since a quick tap may be over before the next frame.
pub fn Hand.press(edit self, edit world: World, place: Vec2, tool: Tool) -> Refusal? {
  claim @grip.allows(old world.pile, world.pile)
  claim match @grip {
    :open => false
    :missed => tool != :pin and not is_by_pavement(old world.pile.outline, place)
    :flowing(flow) => tool == if flow == :pour { :pour } else { :scoop }
    :pinning(_) => tool == :pin
    :dragging(corner) => identical(world.pile, old world.pile)
      and identical(@to_knob, knob_place(world.pile.outline, corner) - place)
  }

  // Away from the pavement, Pour and Scoop change nothing, and take hold of nothing but a knob.
  claim if tool != :pin and not is_by_pavement(old world.pile.outline, place) {
    identical(world, old world) and @grip is :missed | :dragging(_)
  }

  // The Pin tool pulls any pin that's drawn under it, even over a knob.
  claim if tool == :pin and pin_drawn_at(old world.pile, place) is some(stack) {
    not world.pile.is_pinned(stack)
  }

  // A press takes the knob that was lit for it, and no other.
  claim if old @grip is :open and identical(old @place, some(place)) {
    @corner(world.pile, tool) == (old self).corner(old world.pile, tool)
  }

  self = Hand { place, grip: grip_at(world.pile, place, tool), last_stitch: place, owed_cubes: 1 }
  if @grip is :pinning(is_pinned) { world.set_pin_near(place, is_pinned) }
  if @grip is :dragging(corner) { @to_knob = knob_place(world.pile.outline, corner) - place }
  @hold(edit world, 0)
}

// Any tool can drag a knob, but Pin has to be able to get at the stacks and pins beside one.
fn corner_at(pile: Pile, place: Vec2, tool: Tool) -> Corner? {
  reach = F32(pile.outline.side) / (if tool == :pin { 20 } else { 10 })
  corner = try corner_near(pile.outline, place, reach)
  if tool == :pin and pin_hides_knob(pile, place) { none } else { corner }
}

fn grip_at(pile: Pile, place: Vec2, tool: Tool) -> Grip {
  if corner_at(pile, place, tool) is some(corner) { return :dragging(corner) }
  match tool {
    :pin => :pinning(pin_for_click(pile, place) is none)
    _ if not is_by_pavement(pile.outline, place) => :missed
    :pour => :flowing(:pour)
    :scoop => :flowing(:scoop)
  }
}

pub fn Hand.move_to(edit self, edit world: World, place: Vec2) -> Refusal? {
  claim @grip == old @grip and @grip.allows(old world.pile, world.pile)
  claim if @grip is :flowing(_) { identical(world.pile, old world.pile) }
  claim if @grip is :missed { identical(world, old world) }

  // A knob goes as far as the pointer has, unless the outline there would change a pinned stack.
  claim identical(@to_knob, old @to_knob)
  claim if @grip is :dragging(corner) {
    goal = dragged(old world.pile.outline, corner, place + @to_knob)
    (result is none) == (old world.pile).pins_allow(goal)
      and (result is none) == (world.pile.outline == goal)
  }

  @place = place
  if @grip is :pinning(is_pinned) { @stitch(edit world, place, is_pinned) }
  :dragging(corner) = @grip else return none
  world.reshape(dragged(world.pile.outline, corner, place + @to_knob), longest_side)
}

// The stitches follow the pointer a tile at a time, so a quick stroke leaves no gaps, and a shaky
// click sets just one pin.
fn Hand.stitch(edit self, edit world: World, goal: Vec2, is_pinned: Bool) {
  claim @grip == old @grip and has_only_pinned(old world.pile, world.pile, is_pinned)

  while (goal - @last_stitch).length() >= 1 {
    @last_stitch += (goal - @last_stitch).normalize_or_zero()
    world.set_pin_near(@last_stitch, is_pinned)
  }
}

pub fn Hand.release(edit self) { @grip = :open }

pub fn Hand.leave(edit self) { self = Hand {} }

// A stream starts as a trickle, and at its fullest would fill any room in forty seconds.
pub fn Hand.hold(edit self, edit world: World, seconds: F32) -> Refusal? {
  claim @grip == old @grip and @grip.allows(old world.pile, world.pile)
  claim if @grip is not :flowing(_) { identical(world, old world) }

  (:flowing(flow), some(place)) = (@grip, @place) else return none
  @held_seconds += seconds
  @owed_cubes += F32(world.pile.outline.side).powi(3) / 40 * mix(0.05, 1, saturate(@held_seconds))
    * seconds
  world.flow(flow, place, take_whole(edit @owed_cubes))
}
