// Draws the world. All that's kept on the GPU is here.
import browser
import gpu
import graphics { Frame, Grid, RenderPass }
import shading { Rgb, Vec2, black, smoothstep, vec2 }
import ./backdrop { backdrop_at, night }
import ./flights { cube_color }
import ./frontier { Frontier, climate_at, with_thread }
import ./knobs { knobs_of }
import ./outline { Corner }
import ./paint { Look, Paint }
import ./palettes { Theme }
import ./pins { pins_of }
import ./plane { camera_for, lattice_point }
import ./rim { Rim }
import ./rings { Rings, with_rings }
import ./spots { Spot, Spots }
import ./surface { sight_at }
import ./world { World }

const glimpses_per_ring = 5

// The viewer's choices that change only the picture.
pub data Display { look: Look = :cubes, theme: Theme = :harbor, shows_boundary: Bool = true }

pub type Scene {
  spots: Spots,
  frontier: Frontier,
  rings: Rings,
  glimpse_count: Int = -1,
  ring_count: Int = 0,
}

pub fn Scene.new() -> Scene {
  Scene { spots: Spots(), frontier: Frontier(), rings: Rings() }
}

pub fn Scene.draw(
  edit self,
  world: World,
  display: Display,
  lit_corner: Corner?,
  canvas: HTMLCanvasElement,
) {
  @follow(world)
  (frame, outline) = (Frame.new(canvas), world.pile.outline)
  camera = camera_for(outline.side, F32(frame.width) / F32(frame.height))
  paint = Paint {
    look: display.look,
    palette: display.theme.palette(),
    side: F32(outline.side),
    pixel: camera.size.y / F32(frame.height),
    time: world.time,
  }

  frame.render_to_screen(night, (edit pass) => {
    pass.camera = camera
    @draw_pavement(edit pass, Rim.of(outline), paint, display.shows_boundary)
    draw_pieces(edit pass, world, paint, lit_corner)
  })
}

fn Scene.follow(edit self, world: World) {
  if @glimpse_count != world.glimpses.count {
    @glimpse_count = world.glimpses.count
    @spots.load(world.glimpses)
    @frontier.load(world.frost)
  }

  @spots.confine(world.pile)
  @spots.animate(world.glimpses.progress, world.time)
  @frontier.animate(world.glimpses.progress)
  rings_due = world.frost.age.to_int_clamped() / glimpses_per_ring
  if @ring_count != rings_due {
    @ring_count = rings_due
    @rings.add(@frontier.climates, F32(world.pile.outline.side))
  }
}

fn Scene.draw_pavement(self, edit pass: RenderPass, rim: Rim, paint: Paint, shows_boundary: Bool) {
  pass.fill(pixel => {
    place = pixel.position_2d()
    coverage = smoothstep(-paint.pixel, paint.pixel, rim.depth_at(place))
    backdrop = backdrop_at(place, rim, paint.pixel)
    if coverage == 0 { return backdrop }

    climate = climate_at(@frontier.climates, place)
    var color = tiles_at(@spots.grid, paint, place, smoothstep(0.1, -0.1, climate.warmth))
    if shows_boundary {
      color = with_rings(color, @rings.ink, place, rim.side)
      color = with_thread(color, climate, max(rim.side / 200, paint.pixel * 1.5))
    }

    backdrop.mix(color, coverage)
  })
}

// Three samples in each pixel smooth the edges of the tiles.
fn tiles_at(spots: Grid<Spot>, paint: Paint, place: Vec2, frozen: F32) -> Rgb {
  var sum = black
  for nudge in [vec2(0.33, 0.1), vec2(-0.25, 0.24), vec2(-0.08, -0.34)] {
    sum += paint.color_of(sight_at(spots, lattice_point(place + nudge * paint.pixel)), frozen)
  }

  sum / 3
}

// The pins go over the knobs and the marks, so that neither hides one.
fn draw_pieces(edit pass: RenderPass, world: World, paint: Paint, lit_corner: Corner?) {
  pins = pins_of(world.pile, world.refused)
  pass.draw_quads(
    gpu.Buffer.of(knobs_of(world.pile.outline, lit_corner)),
    :alpha,
    knob => knob.quad(),
    (pixel, knob) => knob.color_at(pixel.position_2d(), paint.pixel),
  )
  pass.draw_quads(
    gpu.Buffer.of(pins.filter(pin => pin.is_marked)),
    :alpha,
    pin => pin.mark_quad(),
    (pixel, pin) => pin.mark_at(pixel.position_2d(), paint.pixel),
  )
  pass.draw_quads(
    gpu.Buffer.of(pins),
    :alpha,
    pin => pin.quad(),
    (pixel, pin) => pin.color_at(pixel.position_2d(), paint.pixel),
  )
  pass.draw_quads(
    gpu.Buffer.of(world.flights),
    :alpha,
    flight => flight.quad(),
    (pixel, _) => cube_color(pixel.uv, paint.palette),
  )
}
