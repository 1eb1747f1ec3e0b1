// All that happens in the world. None of it is on the GPU, so it outlasts the loss of one.
import math { tau }
import shading { Vec2, direction, modulo, vec2 }
import ./dice { Dice }
import ./flights { Flight, fly, launch }
import ./frost { Frost }
import ./glimpses { Glimpses }
import ./marks { RefusedEdit }
import ./outline { Corner, Outline, Stack }
import ./pace { Pace }
import ./picking { pin_for_stroke, stack_near }
import ./pile {
  Pile, has_mirrored, has_only_pinned, is_fitted_toward, keeps_cubes, keeps_pinned_heights,
  keeps_pins,
}
import ./plane { top_of }
import ./pouring { Flow, flow_near, has_only_flowed, is_blocked }
import ./shuffle { shake, shuffle }

// `time` goes round in this many seconds, so that an F32 keeps it precise however long the page
// is open. Whatever the picture does with it has to repeat in that time too.
const time_period = 10 * tau

const shake_seconds: F32 = 4

// A slow device shuffles less, where catching up would only make its next frame slower still.
const most_tries_per_frame = 120_000

// Why an edit wasn't made.
pub type Refusal = full | empty | pinned | lopsided

// `refused` is an edit that was lately asked for, and the pins in its way are marked.
// `unseen_sweeps` counts the shuffling since the last glimpse.
pub type World {
  pub readonly pace: Pace,
  pub readonly pile: Pile,
  pub readonly glimpses: Glimpses,
  pub readonly frost: Frost,
  pub readonly flights: List<Flight> = [],
  pub readonly time: F32 = 0,
  pub readonly moves: Int = 0,
  pub readonly refused: RefusedEdit? = none,
  shaking_left: F32 = 0,
  owed_tries: F32 = 0,
  owed_steps: F32 = 0,
  unseen_sweeps: F32 = 0,
  dice: Dice,
}
  // These cover each method that's added later, too.
  claim every method { keeps_pinned_heights(old @pile, @pile) }
  claim every method except [set_pin_near, unpin_all] { keeps_pins(old @pile, @pile) }
  claim every method {
    if (old @pile).has_pins_only_in_room() { @pile.has_pins_only_in_room() }
  }
  claim every method except [flow, reshape, glide, mirror] { @pile.cubes == old @pile.cubes }
  claim every method except [reshape, glide] { @pile.outline == old @pile.outline }

  // A shake begins only when it's asked for, or with an edit at a boil.
  claim every method except [start_shaking] {
    if @is_shaking() { old @is_shaking() or old @pace == :boil }
  }
  claim every method except [start_shaking, jolt, flow, set_pin_near, unpin_all, reshape, glide] {
    if @is_shaking() { old @is_shaking() }
  }
  claim every method except [set_pace] { @pace == old @pace }
  claim every method except [reshape, glide, mirror, refuse, clear_marks] {
    @refused == old @refused
  }

pub fn World.new(outline: Outline, pace: Pace, seed: u32) -> World {
  claim result.pile.outline == outline and every stack: Stack { not result.pile.is_pinned(stack) }

  World.of(Pile.sloped(outline), pace, seed)
}

// A world in which nothing has happened to this pile yet.
pub fn World.of(pile: Pile, pace: Pace, seed: u32) -> World {
  claim identical(result.pile, pile) and result.pace == pace
  claim result.moves == 0 and result.refused is none and not result.is_shaking()

  World { pace, glimpses: Glimpses(pile), frost: Frost(pile), pile, dice: Dice(seed) }
}

pub fn World.step(edit self, seconds: F32) {
  // Outside a shake, cubes move only by the shuffle, and so only between neighbors.
  claim if not old @is_shaking() { shake never called }
  claim never uses Pile.add except [shuffle, shake]
  claim never uses Pile.remove except [shuffle, shake]

  @time = modulo(@time + seconds, time_period)
  fly(edit @flights, seconds)
  if @is_shaking() { @shake_for(seconds) } else { @shuffle_for(seconds) }
  if @glimpses.step(@pile, seconds) { @frost.observe(@pile, replace(edit @unseen_sweeps, 0)) }
}

fn World.shuffle_for(edit self, seconds: F32) {
  tries = @tries_for(@pace.sweeps_per_second * seconds)
  made = shuffle(edit @pile, edit @dice, tries)
  @moves = @moves.checked_add(made) else panic("that many moves would take thousands of years")
}

// The sweeps that a shape needs to settle grow with the square of its side. At this rate a heap of
// any size slumps in a couple of seconds.
fn World.shake_for(edit self, seconds: F32) {
  proved require @is_shaking()

  @shaking_left -= seconds
  tries = @tries_for(1.6 * F32(@pile.outline.side).powi(2) * seconds)
  toss = shake(edit @pile, edit @dice, tries) else return
  shown_per_second = F32(@pile.outline.side) * 0.6
  if @dice.fraction() < shown_per_second * seconds {
    launch(edit @flights, @cube_on(toss.from), @cube_on(toss.to))
  }
}

fn World.tries_for(edit self, sweeps: F32) -> Size {
  @unseen_sweeps += sweeps
  @owed_tries += sweeps * F32(@pile.outline.side).powi(2)
  min(take_whole(edit @owed_tries), most_tries_per_frame)
}

fn World.cube_on(self, stack: Stack) -> Vec2 { top_of(stack, @pile.height(stack)) + vec2(0, 0.5) }

pub fn World.set_pace(edit self, pace: Pace) { (@pace, @shaking_left) = (pace, 0) }

pub fn World.is_shaking(self) -> Bool { @shaking_left > 0 }

pub fn World.start_shaking(edit self) { @shaking_left = shake_seconds }

// At a boil, an edit shakes the pile so that it settles. At a gentler pace it can be sculpted.
fn World.jolt(edit self) {
  if @pace == :boil { @start_shaking() }
}

// Pours or scoops some cubes, scattered around a place.
pub fn World.flow(edit self, flow: Flow, place: Vec2, count: Size) -> Refusal? {
  spec before = old @pile
  claim has_only_flowed(before, @pile, flow)

  // Every cube flows, unless there comes a point at which none can.
  claim match result {
    none => @pile.cubes == before.cubes + count * flow.change
    some(refusal) => 0 <= (@pile.cubes - before.cubes) * flow.change < count
      and is_blocked(@pile, flow)
      and refusal == if flow == :pour { :full } else { :empty }
  }

  side = F32(@pile.outline.side)
  spout = place - vec2(0, side * 0.5)
  for k in 0..count {
    aim = place + direction(@dice.fraction() * tau) * (@dice.fraction().sqrt() * side * 0.25)
    stack = flow_near(edit @pile, aim, flow) else return if flow == :pour { :full } else { :empty }
    @jolt()
    if k >= 3 { continue }
    (from, to) = if flow == :pour { (spout, @cube_on(stack)) } else { (@cube_on(stack), spout) }
    launch(edit @flights, from, to)
  }

  none
}

// Pins the stack that's nearest to a place, or pulls out the nearest pin.
pub fn World.set_pin_near(edit self, place: Vec2, is_pinned: Bool) {
  claim has_only_pinned(old @pile, @pile, is_pinned)
  claim every stack: Stack {
    nearest = if is_pinned {
      stack_near(old @pile, place)
    } else {
      pin_for_stroke(old @pile, place)
    }

    @pile.is_pinned(stack)
      == if nearest == stack { is_pinned } else { (old @pile).is_pinned(stack) }
  }

  if is_pinned {
    if stack_near(@pile, place) is some(stack) { @pile.set_pin(stack, true) }
    return
  }

  stack = pin_for_stroke(@pile, place) else return
  @pile.set_pin(stack, false)
  @jolt()
}

pub fn World.unpin_all(edit self) {
  claim keeps_cubes(old @pile, @pile) and every stack: Stack { not @pile.is_pinned(stack) }

  @pile.unpin_all()
  @jolt()
}

// What holds after any number of steps toward an outline. They're refused only if the goal itself
// would change a pinned stack, and they change no stack or corner that the goal wouldn't.
pub spec fn has_reshaped(before: Pile, after: Pile, goal: Outline, refusal: Refusal?) -> Bool {
  keeps_pins(before, after)
    and is_fitted_toward(before, after, goal)
    and after.outline.side == before.outline.side
    and (refusal is none or (refusal == :pinned and not before.pins_allow(goal)))
    and every corner: Corner {
      if before.outline.bite(corner) == goal.bite(corner) {
        after.outline.bite(corner) == goal.bite(corner)
      }
    }
}

// Moves the outline toward a goal, a tile at a time, so that it gets as far as the pins allow.
pub fn World.reshape(edit self, goal: Outline, most_steps: Size) -> Refusal? {
  require goal.side == @pile.outline.side
  spec before = old @pile
  claim has_reshaped(before, @pile, goal, result)
  claim @refused == if result is none { old @refused } else { some(:reshape(goal)) }

  // Unless it's refused, it takes every step that it may, and a side's worth is always enough.
  claim if result is none {
    @pile.outline.steps_to(goal) == max(0, before.outline.steps_to(goal) - most_steps)
  }

  claim if most_steps >= goal.side {
    (result is none) == before.pins_allow(goal) and (result is none) == (@pile.outline == goal)
  }

  for step in 0..most_steps {
    invariant has_reshaped(before, @pile, goal, none)
    invariant @pile.outline.steps_to(goal) == before.outline.steps_to(goal) - step

    if @pile.outline == goal { break }
    if not @pile.reshape(@pile.outline.step_toward(goal)) { return @refuse(:reshape(goal)) }
    @jolt()
  }

  none
}

// The same, at a speed that takes the deepest bite in about a second, except that a goal which the
// pins don't allow is refused whole.
pub fn World.glide(edit self, goal: Outline, seconds: F32) -> Refusal? {
  require goal.side == @pile.outline.side
  claim has_reshaped(old @pile, @pile, goal, result)
  claim (result is none) == (old @pile).pins_allow(goal)
  claim @refused == if result is none { old @refused } else { some(:reshape(goal)) }
  claim if result is not none {
    identical(@pile, old @pile) and identical(@shaking_left, old @shaking_left)
  }

  if not @pile.can_reshape(goal) { return @refuse(:reshape(goal)) }
  @owed_steps += F32(goal.side) / 2 * seconds
  @reshape(goal, take_whole(edit @owed_steps))
}

// Makes the right half the mirror image of the left, and shows that at once.
pub fn World.mirror(edit self) -> Refusal? {
  spec before = old @pile
  claim @moves == old @moves
  claim match result {
    none => before.outline.is_symmetric()
      and before.pins_allow_mirror()
      and has_mirrored(before, @pile)
      and @refused == old @refused
    some(:lopsided) => not before.outline.is_symmetric() and identical(self, old self)
    some(:pinned) => before.outline.is_symmetric()
      and not before.pins_allow_mirror()
      and identical(self, World { ..old self, refused: some(:mirror(before)) })
    else => false
  }

  if not @pile.outline.is_symmetric() { return :lopsided }
  if not @pile.mirror() { return @refuse(:mirror(@pile)) }
  @glimpses.skip_to(@pile)
  @flights.clear()
  none
}

fn World.refuse(edit self, take asked: RefusedEdit) -> Refusal {
  @refused = asked
  :pinned
}

pub fn World.clear_marks(edit self) { @refused = none }

// A frame is often too short for a whole try, step or cube, so the fraction is kept for the next.
pub fn take_whole(edit owed: F32) -> Size {
  whole = owed.to_int_clamped(0, 1_000_000)
  owed -= F32(whole)
  whole
}
