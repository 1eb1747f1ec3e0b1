// A small picture of a pattern. It has every tile and pin, and takes its colors from the same paint
// as the pavement.
import browser
import math { tau }
import shading { Vec2, vec3 }
import ./backdrop { brass }
import ./drawing { hex_of }
import ./paint { Look, Paint, grout }
import ./pattern { Pattern }
import ./pins { pins_of }
import ./plane { normal_of, vertices_of }
import ./rim { polygon_of }
import ./surface { Sight }
import ./tiling { Tile, tiles_of }

// The hexagon is two sides high, and the rest leaves room for the line around it.
const height_in_sides = 2.08

pub view Miniature(pattern: Pattern) {
  <canvas width="240" height="276" aria-hidden="true" on.mount={draw(pattern, element)}></canvas>
}

fn draw(pattern: Pattern, canvas: HTMLCanvasElement) {
  pen = canvas.get_context("2d") else return
  (pile, side) = (pattern.pile, pattern.pile.outline.side)
  edge = F64(canvas.height) / height_in_sides / F64(side)
  pen.set_transform(edge, 0, 0, edge, F64(canvas.width) / 2.0, F64(canvas.height) / 2.0)

  trace_around(pen, polygon_of(pile.outline))
  pen.stroke_style = hex_of(brass)
  pen.line_width = 4.0 / edge
  pen.stroke()
  pen.fill_style = hex_of(grout)
  pen.fill()

  paint = Paint {
    look: pattern.look,
    palette: pattern.theme.palette(),
    side: F32(side),
    pixel: 0.01,
    time: 0,
  }

  for tile in tiles_of(pile) {
    trace_around(pen, painted_part(tile, pattern.look))
    pen.fill_style = hex_of(paint.color_of(middle_of(tile), 0))
    pen.fill()
  }

  pen.fill_style = "white"
  pen.stroke_style = hex_of(grout)
  pen.line_width = 0.3
  for pin in pins_of(pile, none) {
    pen.begin_path()
    pen.arc(F64(pin.foot.x), F64(pin.foot.y), F64(pin.size * 0.2 + 0.25), 0, tau)
    pen.stroke()
    pen.fill()
  }
}

fn trace_around(pen: CanvasRenderingContext2D, points: [Vec2]) {
  pen.begin_path()
  for point in points { pen.line_to(F64(point.x), F64(point.y)) }
  pen.close_path()
}

fn middle_of(tile: Tile) -> Sight {
  (cube, normal) =
    (vec3(F32(tile.cube.x), F32(tile.cube.y), F32(tile.cube.z)), normal_of(tile.face))
  Sight { cube, within: (normal + 1) / 2, height: 1, normal, relief: 0 }
}

// The grout shows around a tile, and above and below a ribbon.
fn painted_part(tile: Tile, look: Look) -> List<Vec2> {
  vertices = vertices_of(tile)
  List.filled_by(4, k => match look {
    :cubes => vertices[k]
    :tiles => vertices[k].mix(vertices[(k + 2) % 4], 0.06)
    :ribbons => vertices[k].mix(vertices[3 - k], 0.24)
  })
}
