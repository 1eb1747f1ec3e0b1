// A pattern as an SVG file, to print and to cut a quilt from.
import markup
import shading { Rgb }
import ./pattern { Pattern }
import ./plane { normal_of, vertices_of }
import ./tiling { Face, Tile, tiles_of }

// The drawing is measured in millimeters, and fits a sheet of A4 or Letter.
const side_length: F32 = 100

table name_of(face: Face) -> Str {
  :top   => "top"
  :left  => "left"
  :right => "right"
}

pub fn drawing_of(pattern: Pattern) -> Text {
  (tiles, side) = (tiles_of(pattern.pile), pattern.pile.outline.side)
  var diamonds = List<Html>(), key = List<Html>()
  for column, face in [Face.top, :left, :right] {
    color = hex_of(pattern.theme.palette().along(normal_of(face)).middle())
    alike = tiles.filter(tile => tile.face == face)
    for tile in alike {
      diamonds.push(
        "<polygon points=\"{points_of(tile, side_length / F32(side))}\" fill=\"{color}\"/>\n"
      )
    }

    left = column * 50 - 64
    key.push("""
      <rect x="{left}" y="108" width="7" height="7" fill="{color}" stroke="#141a33" stroke-width="0.15"/>
      <text x="{left + 10}" y="113">{alike.size.with_commas()} {name_of(face)}</text>
      """)
  }

  drawing: Html = """
    <svg xmlns="http://www.w3.org/2000/svg" width="180mm" height="222mm" viewBox="-90 -103 180 222">
    <title>The Frozen Corners</title>
    <g stroke="#141a33" stroke-width="0.15" stroke-linejoin="round">
    {diamonds}</g>
    <g font-family="Georgia, serif" font-size="4.5" fill="#141a33">{key}</g>
    </svg>
    """
  drawing.xml()
}

fn points_of(tile: Tile, scale: F32) -> Text {
  vertices_of(tile)
    .map(vertex => "{F64(vertex.x * scale).to_fixed(3)},{F64(vertex.y * scale).to_fixed(3)}")
    .join(" ")
}

pub fn hex_of(color: Rgb) -> Text {
  shown = color.to_srgb() * 255
  "#" + [shown.r, shown.g, shown.b].map(part => part.round().to_int_clamped(0, 255).hex(2)).join("")
}
