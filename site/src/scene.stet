// Draws the world. All that's kept on the GPU is here.
import browser
import graphics { Frame, Grid }
import shading { Rgb, Vec2, black, smoothstep, srgb, vec2 }
import ./glaze { Palette }
import ./plane { Rim, camera_for, lattice_point }
import ./spots { Spot, Spots }
import ./surface { sight_at }
import ./world { World }

const night = srgb(0x0b1020)

pub type Scene { spots: Spots, glimpse_count: Int = -1 }

pub fn Scene.new() -> Scene { Scene { spots: Spots() } }

pub fn Scene.draw(edit self, world: World, canvas: HTMLCanvasElement) {
  @follow(world)
  frame = Frame.new(canvas)
  camera = camera_for(world.pile.outline.side, F32(frame.width) / F32(frame.height))
  (rim, pixel_size) = (Rim.of(world.pile.outline), camera.size.y / F32(frame.height))
  frame.render_to_screen(night, (edit pass) => {
    pass.camera = camera
    pass.fill(pixel => {
      place = pixel.position_2d()
      depth = rim.depth_at(place)
      if depth < -pixel_size { return night }
      night.mix(
        tiles_at(@spots.grid, glaze.harbor, place, rim.side, pixel_size),
        smoothstep(-pixel_size, pixel_size, depth),
      )
    })
  })
}

fn Scene.follow(edit self, world: World) {
  if @glimpse_count != world.glimpses.count {
    @glimpse_count = world.glimpses.count
    @spots.load(world.glimpses)
  }

  @spots.animate(world.glimpses.progress, world.time)
}

// Three samples in each pixel smooth the edges of the tiles.
fn tiles_at(spots: Grid<Spot>, palette: Palette, place: Vec2, side: F32, pixel_size: F32) -> Rgb {
  var sum = black
  for nudge in [vec2(0.33, 0.1), vec2(-0.25, 0.24), vec2(-0.08, -0.34)] {
    sum += palette.color_of(
      sight_at(spots, lattice_point(place + nudge * pixel_size)),
      side,
      pixel_size,
    )
  }

  sum / 3
}
