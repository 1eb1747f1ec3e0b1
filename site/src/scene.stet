// Draws the world. All that's kept on the GPU is here.
import browser
import graphics { Frame, Grid }
import shading { Rgb, Vec2, black, exp, smoothstep, srgb, vec2 }
import ./frontier { Frontier, climate_at, with_thread }
import ./glaze { Paint }
import ./plane { Rim, camera_for, lattice_point }
import ./spots { Spot, Spots }
import ./surface { sight_at }
import ./world { World }

const night = srgb(0x0b1020)

pub type Scene { spots: Spots, frontier: Frontier, glimpse_count: Int = -1 }

pub fn Scene.new() -> Scene { Scene { spots: Spots(), frontier: Frontier() } }

pub fn Scene.draw(edit self, world: World, canvas: HTMLCanvasElement) {
  @follow(world)
  frame = Frame.new(canvas)
  camera = camera_for(world.pile.outline.side, F32(frame.width) / F32(frame.height))
  rim = Rim.of(world.pile.outline)
  paint = Paint {
    palette: glaze.harbor,
    side: rim.side,
    pixel: camera.size.y / F32(frame.height),
    time: world.time,
  }

  frame.render_to_screen(night, (edit pass) => {
    pass.camera = camera
    pass.fill(pixel => {
      place = pixel.position_2d()
      coverage = smoothstep(-paint.pixel, paint.pixel, rim.depth_at(place))
      if coverage == 0 { return night }

      climate = climate_at(@frontier.climates, place)
      tiles = tiles_at(@spots.grid, paint, place, smoothstep(0.1, -0.1, climate.warmth))
      night.mix(with_thread(tiles, climate, max(rim.side / 200, paint.pixel * 1.5)), coverage)
    })
  })
}

fn Scene.follow(edit self, world: World) {
  if @glimpse_count != world.glimpses.count {
    @glimpse_count = world.glimpses.count
    @spots.load(world.glimpses)
    @frontier.load(world.frost)
  }

  @spots.animate(world.glimpses.progress, world.time)
  @frontier.animate(world.glimpses.progress)
}

// Three samples in each pixel smooth the edges of the tiles.
fn tiles_at(spots: Grid<Spot>, paint: Paint, place: Vec2, frozen: F32) -> Rgb {
  var sum = black
  for nudge in [vec2(0.33, 0.1), vec2(-0.25, 0.24), vec2(-0.08, -0.34)] {
    sum += paint.color_of(sight_at(spots, lattice_point(place + nudge * paint.pixel)), frozen)
  }

  sum / 3
}
