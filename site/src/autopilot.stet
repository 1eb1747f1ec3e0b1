// What changes the pavement while the viewer only watches: a chosen shape that's on its way, and
// the tour.
import ./shapes { Shape }
import ./tour { Tour }
import ./world { Refusal, World }

const wait_seconds: F32 = 40

// The tour starts by itself when `wait` runs out. Once the wait has been ended, it never comes
// back.
pub type Autopilot { pub readonly shape: Shape?, pub readonly tour: Tour?, wait: F32? }

pub fn Autopilot.new(waits_for_tour: Bool) -> Autopilot {
  Autopilot { shape: none, tour: none, wait: if waits_for_tour { wait_seconds } else { none } }
}

pub fn Autopilot.end_wait(edit self) { @wait = none }

pub fn Autopilot.end_tour_and_wait(edit self) { (@tour, @wait) = (none, none) }

pub fn Autopilot.end_shape(edit self) { @shape = none }

pub fn Autopilot.restart_wait(edit self) {
  if @wait is not none { @wait = wait_seconds }
}

// The tour takes the place of the wait, and of any shape.
pub fn Autopilot.start_tour(edit self, edit world: World) {
  world.set_pace(:boil)
  self = Autopilot { shape: none, tour: Tour(world.pile), wait: none }
}

// If the pins refuse it, the shape that was on its way carries on. If that was the tour's, it's now
// the viewer's, so it will outlast the tour.
pub fn Autopilot.choose_shape(edit self, edit world: World, chosen: Shape) -> Refusal? {
  if @tour is some(tour) { @shape = tour.shape() }
  refusal = world.glide(chosen.outline(world.pile.outline.side), 0)
  if refusal is none { @shape = chosen }
  refusal
}

// The refusal is the chosen shape's, since the tour passes over one without a word.
pub fn Autopilot.advance(edit self, edit world: World, seconds: F32) -> Refusal? {
  refusal = @glide(edit world, seconds)
  if edit @tour is some(tour) { tour.advance(edit world, seconds) }
  if @wait is some(left) {
    if left > seconds { @wait = left - seconds } else { @start_tour(edit world) }
  }

  refusal
}

fn Autopilot.glide(edit self, edit world: World, seconds: F32) -> Refusal? {
  goal = (try @shape).outline(world.pile.outline.side)
  refusal = world.glide(goal, seconds)
  if refusal is not none or world.pile.outline == goal { @end_shape() }
  refusal
}
