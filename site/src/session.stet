// The world that's on show, and each thing that the viewer can do to it.
//
// An action that ends something says so by `@autopilot.end_…`, or by `@hand.release` or `leave`. A
// shake belongs to the world, so it ends with that, or when the pace is set.
import shading { Vec2 }
import ./album
import ./autopilot { Autopilot }
import ./hand { Hand, Tool }
import ./outline { Outline, Side }
import ./pace { Pace }
import ./paint { Look }
import ./palettes { Theme }
import ./pattern { Pattern }
import ./pouring { Flow }
import ./refusals
import ./scene { Display }
import ./shapes { Shape }
import ./world { Refusal, World }

pub const sides: List<Side> = [12, 24, 36, 48]

pub var world = first_world()
pub var tool = Tool.pour
pub var display = Display {}

var hand = Hand()
var autopilot = Autopilot(first_pace() == :boil)

// This counts the new worlds. Each gets a clean picture, puts the cursor away and closes the album.
pub var starts = 0

pub live side = @world.pile.outline.side
pub live tour = @autopilot.tour
pub live shape = if @autopilot.shape is not none { @autopilot.shape } else { @current_shape }
live current_shape = Shape.all.first_where(one => one.outline(@side) == @world.pile.outline)
pub live lit_corner = @hand.corner(@world.pile, @tool)
pub live is_pressed = @hand.is_pressed()
pub live pin_count = @world.pile.pin_count()

pub fn first_world() -> World { World(Outline.hexagon(36), first_pace(), new_seed()) }

fn first_pace() -> Pace {
  if Window.matches_media("(prefers-reduced-motion: reduce)") { :drip } else { :boil }
}

fn new_seed() -> u32 { u32.wrap(Random.below(1_000_000_000)) }

pub fn pattern() -> Pattern {
  Pattern { pile: @world.pile, look: @display.look, theme: @display.theme }
}

pub fn start_over(new_side: Side) {
  album.add_to_recent_unless_kept(pattern())
  replace_world(World(Outline.hexagon(new_side), @world.pace, new_seed()))
  @autopilot.restart_wait()
}

pub fn open(opened: Pattern) {
  album.add_to_recent_unless_kept(pattern())
  begin_with(opened)
}

// A link that the page loads with comes straight here, as nobody has seen the pavement before it.
pub fn begin_with(opened: Pattern) {
  replace_world(World.of(opened.pile, :still, new_seed()))
  @display = Display { ..@display, look: opened.look, theme: opened.theme }
  @autopilot.end_tour_and_wait()
}

fn replace_world(take fresh: World) {
  @world = fresh
  @autopilot.end_shape()
  @hand.leave()
  @starts += 1
}

pub fn toggle_tour() {
  if @tour is none { @autopilot.start_tour(edit @world) } else { @autopilot.end_tour_and_wait() }
}

pub fn set_tool(chosen: Tool) { @tool = chosen }

pub fn set_pace(chosen: Pace) {
  @autopilot.end_tour_and_wait()
  @world.set_pace(chosen)
}

// The tour ends last, since a refusal leaves its shape to be finished.
pub fn set_shape(chosen: Shape) {
  report(@autopilot.choose_shape(edit @world, chosen))
  @autopilot.end_tour_and_wait()
}

// A handful is half a percent of the room.
pub fn flow_handful(flow: Flow) {
  @autopilot.end_tour_and_wait()
  report(@world.flow(flow, Vec2.zero(), @side.pow(3) / 200))
}

pub fn shake() {
  @autopilot.end_wait()
  @world.start_shaking()
}

// A refusal disturbs nothing. Otherwise all that could spoil the result is stopped.
pub fn mirror() {
  before = pattern()
  refusal = @world.mirror()
  report(refusal)
  if refusal is not none { return }
  if @world.pile != before.pile { album.add_to_recent_unless_kept(before) }
  @world.set_pace(:still)
  @autopilot.end_tour_and_wait()
  @autopilot.end_shape()
  @hand.release()
}

pub fn unpin_all() { @world.unpin_all() }

pub fn set_look(look: Look) { @display.look = look }

pub fn set_theme(theme: Theme) { @display.theme = theme }

pub fn toggle_boundary() { @display.shows_boundary = not @display.shows_boundary }

pub fn advance(seconds: F32) {
  // Time alone, and so the tour, never replaces the world, mirrors it or touches a pin.
  claim never uses replace_world
  claim never uses World.mirror
  claim never uses World.unpin_all
  claim never uses World.set_pin_near

  report(@hand.hold(edit @world, seconds))
  report(@autopilot.advance(edit @world, seconds))
  @world.step(seconds)
}

pub fn press_at(place: Vec2) {
  report(@hand.press(edit @world, place, @tool))
  @autopilot.end_tour_and_wait()

  // A shape that's still on its way would pull against the knob.
  if @lit_corner is not none { @autopilot.end_shape() }
}

pub fn point_at(place: Vec2) { report(@hand.move_to(edit @world, place)) }

pub fn let_go() { @hand.release() }

pub fn take_hand_away() { @hand.leave() }

fn report(refusal: Refusal?) {
  if refusal is some(reason) { refusals.explain(reason) }
  if refusal == :pinned { time_marks() }
}

action time_marks() {
  restart if running

  await sleep(3s)
  @world.clear_marks()
}
