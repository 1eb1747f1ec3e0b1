// Draws the world. All that's kept on the GPU is here.
import browser
import gpu
import graphics { Frame, Grid }
import shading { Rgb, Vec2, black, smoothstep, vec2 }
import ./backdrop { backdrop_at, night }
import ./flights { cube_color }
import ./frontier { Frontier, climate_at, with_thread }
import ./glaze { Paint }
import ./pins { pins_of }
import ./plane { Rim, camera_for, lattice_point }
import ./rings { Rings, with_rings }
import ./spots { Spot, Spots }
import ./surface { sight_at }
import ./world { World }

const glimpses_per_ring = 4

pub type Scene {
  spots: Spots,
  frontier: Frontier,
  rings: Rings,
  glimpse_count: Int = -1,
  ring_count: Int = 0,
}

pub fn Scene.new() -> Scene {
  Scene { spots: Spots(), frontier: Frontier(), rings: Rings() }
}

pub fn Scene.draw(edit self, world: World, shows_boundary: Bool, canvas: HTMLCanvasElement) {
  @follow(world)
  frame = Frame.new(canvas)
  camera = camera_for(world.pile.outline.side, F32(frame.width) / F32(frame.height))
  rim = Rim.of(world.pile.outline)
  paint = Paint {
    palette: glaze.harbor,
    side: rim.side,
    pixel: camera.size.y / F32(frame.height),
    time: world.time,
  }

  frame.render_to_screen(night, (edit pass) => {
    pass.camera = camera
    pass.fill(pixel => {
      place = pixel.position_2d()
      coverage = smoothstep(-paint.pixel, paint.pixel, rim.depth_at(place))
      backdrop = backdrop_at(place, rim, paint.pixel)
      if coverage == 0 { return backdrop }

      climate = climate_at(@frontier.climates, place)
      tiles = tiles_at(@spots.grid, paint, place, smoothstep(0.1, -0.1, climate.warmth))
      if not shows_boundary { return backdrop.mix(tiles, coverage) }

      traced = with_rings(tiles, @rings.ink, place, rim.side)
      backdrop.mix(with_thread(traced, climate, max(rim.side / 200, paint.pixel * 1.5)), coverage)
    })

    pass.draw_quads(
      gpu.Buffer.of(pins_of(world.pile)),
      :alpha,
      pin => pin.quad(),
      (pixel, pin) => pin.color_at(pixel.position_2d(), paint.pixel),
    )
    pass.draw_quads(
      gpu.Buffer.of(world.flights),
      :alpha,
      flight => flight.quad(),
      (pixel, _) => cube_color(pixel.uv, paint.palette),
    )
  })
}

fn Scene.follow(edit self, world: World) {
  if @glimpse_count != world.glimpses.count {
    @glimpse_count = world.glimpses.count
    @spots.load(world.glimpses)
    @frontier.load(world.frost)
  }

  @spots.animate(world.glimpses.progress, world.time)
  @frontier.animate(world.glimpses.progress)
  if @ring_count != world.frost.age / glimpses_per_ring {
    @ring_count = world.frost.age / glimpses_per_ring
    @rings.add(@frontier.climates, F32(world.pile.outline.side))
  }
}

// Three samples in each pixel smooth the edges of the tiles.
fn tiles_at(spots: Grid<Spot>, paint: Paint, place: Vec2, frozen: F32) -> Rgb {
  var sum = black
  for nudge in [vec2(0.33, 0.1), vec2(-0.25, 0.24), vec2(-0.08, -0.34)] {
    sum += paint.color_of(sight_at(spots, lattice_point(place + nudge * paint.pixel)), frozen)
  }

  sum / 3
}
