// The world that's on show, and what the viewer has chosen.
import shading { Vec2, vec2 }
import widgets/toasts
import ./album
import ./autopilot { Autopilot }
import ./cursor { Cursor, Steps }
import ./hand { Hand, Tool }
import ./outline { Outline, Side }
import ./pace { Pace }
import ./paint { Look }
import ./palettes { Theme }
import ./pattern { Pattern }
import ./plane { camera_for }
import ./pouring { Flow }
import ./scene { Display }
import ./shapes { Shape }
import ./world { Refusal, World }

pub const sides: List<Side> = [12, 24, 36, 48]

pub var world = first_world()
pub var tool = Tool.pour
pub var display = Display {}

type Holder = pointer(id: Int) | keys

// The hand has one holder at a time, so that a second finger doesn't jerk it about.
var hand = Hand()
var holder: Holder? = none

// This is none until a key uses it, and again once the pointer is pressed.
pub var cursor: Cursor? = none

var autopilot = Autopilot(first_pace() == :boil)

// This counts the fresh starts, each of which needs a clean picture.
pub var starts = 0

pub live side = @world.pile.outline.side
pub live tour = @autopilot.tour
pub live shape = if @autopilot.shape is not none { @autopilot.shape } else { @current_shape }
live current_shape = Shape.all.first_where(one => one.outline(@side) == @world.pile.outline)
pub live lit_corner = @hand.corner(@world.pile, @tool)
pub live is_held_by_keys = @holder == :keys
pub live pin_count = @world.pile.pin_count()

pub fn first_world() -> World { World(Outline.hexagon(36), first_pace(), new_seed()) }

fn first_pace() -> Pace {
  if Window.matches_media("(prefers-reduced-motion: reduce)") { :drip } else { :boil }
}

fn new_seed() -> u32 { u32.wrap(Random.below(1_000_000_000)) }

pub fn pattern() -> Pattern {
  Pattern { pile: @world.pile, look: @display.look, theme: @display.theme }
}

pub fn start_over(new_side: Side) {
  album.add_to_recent_unless_kept(pattern())
  replace_world(World(Outline.hexagon(new_side), @world.pace, new_seed()))
  @autopilot.restart_wait()
}

pub fn open(opened: Pattern) {
  album.add_to_recent_unless_kept(pattern())
  begin_with(opened)
}

// A link that the page loads with comes straight here, as nobody has seen the pavement before it.
pub fn begin_with(opened: Pattern) {
  replace_world(World.of(opened.pile, :still, new_seed()))
  @display = Display { ..@display, look: opened.look, theme: opened.theme }
  @autopilot.end_tour_and_wait()
}

fn replace_world(take fresh: World) {
  @world = fresh
  @autopilot.end_shape()
  @hand.leave()
  (@holder, @cursor) = (none, none)
  @starts += 1
}

pub fn toggle_tour() {
  if @tour is none { @autopilot.start_tour(edit @world) } else { @autopilot.end_tour_and_wait() }
}

pub fn set_tool(chosen: Tool) { @tool = chosen }

pub fn set_pace(chosen: Pace) {
  @autopilot.end_tour_and_wait()
  @world.set_pace(chosen)
}

pub fn set_shape(chosen: Shape) {
  report(@autopilot.choose_shape(edit @world, chosen))
  @autopilot.end_tour_and_wait()
}

// A handful is half a percent of the room.
pub fn flow_handful(flow: Flow) {
  @autopilot.end_tour_and_wait()
  report(@world.flow(flow, Vec2.zero(), @side.pow(3) / 200))
}

pub fn shake() {
  @autopilot.end_wait()
  @world.start_shaking()
}

// A refusal disturbs nothing. Otherwise all that could spoil the result is stopped.
pub fn mirror() {
  before = pattern()
  refusal = @world.mirror()
  report(refusal)
  if refusal is not none { return }
  if @world.pile != before.pile { album.add_to_recent_unless_kept(before) }
  @world.set_pace(:still)
  @autopilot.end_tour_and_wait()
  @autopilot.end_shape()
  let_go()
}

pub fn unpin_all() { @world.unpin_all() }

pub fn set_look(look: Look) { @display.look = look }

pub fn set_theme(theme: Theme) { @display.theme = theme }

pub fn toggle_boundary() { @display.shows_boundary = not @display.shows_boundary }

pub fn advance(seconds: F32) {
  // Time alone, and so the tour, never replaces the world, mirrors it or touches a pin.
  claim never uses start_over
  claim never uses replace_world
  claim never uses World.mirror
  claim never uses World.unpin_all
  claim never uses World.set_pin_near

  report(@hand.hold(edit @world, seconds))
  report(@autopilot.advance(edit @world, seconds))
  @world.step(seconds)
}

fn place_under(event: PointerEvent) -> Vec2 {
  size = vec2(F32(max(event.width, 1.0)), F32(max(event.height, 1.0)))
  camera = camera_for(@side, size.x / size.y)
  camera.top_left + vec2(F32(event.x), F32(event.y)) / size * camera.size
}

// The mouse can take the hand from the keys, so that it can always stop a stream.
pub fn press(event: PointerEvent) {
  if event.button != 0 or @holder is some(:pointer(_)) { return }
  @cursor = none
  press_at(place_under(event), :pointer(event.id))
}

pub fn point(event: PointerEvent) {
  if is_followed(event) { point_at(place_under(event)) }
}

pub fn release(event: PointerEvent) {
  if is_followed(event) { let_go() }
}

pub fn leave(event: PointerEvent) {
  if not is_followed(event) { return }
  @holder = none
  @hand.leave()
}

fn is_followed(event: PointerEvent) -> Bool { @holder is none or @holder == :pointer(event.id) }

pub fn move_cursor(across: Steps, down: Steps) {
  if @holder is some(:pointer(_)) { return }
  moved = (@cursor else Cursor()).moved(across, down, @side)
  @cursor = moved
  point_at(moved.place())
}

pub fn toggle_hold() {
  match @holder {
    none => {
      shown = @cursor else Cursor()
      @cursor = shown
      press_at(shown.place(), :keys)
    }
    some(:keys) => let_go()
    some(:pointer(_)) => {}
  }
}

pub fn click_cursor() {
  toggle_hold()
  if @is_held_by_keys { let_go() }
}

fn press_at(place: Vec2, presser: Holder) {
  @autopilot.end_tour_and_wait()
  @holder = presser
  report(@hand.press(edit @world, place, @tool))

  // A shape that's still on its way would pull against the knob.
  if @lit_corner is not none { @autopilot.end_shape() }
}

fn point_at(place: Vec2) { report(@hand.move_to(edit @world, place)) }

fn let_go() {
  @holder = none
  @hand.release()
}

fn report(refusal: Refusal?) {
  if refusal is some(reason) { explain(reason) }
  if refusal == :pinned { time_marks() }
}

action time_marks() {
  restart if running

  await sleep(3s)
  @world.clear_marks()
}

// An edit that's held is refused in every frame, but one toast at a time is enough.
action explain(refusal: Refusal) {
  skip if running for refusal

  toasts.show(refusal.message, duration: 3s)
  await sleep(3s)
}
