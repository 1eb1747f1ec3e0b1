import shading { Vec2, vec2 }
import test_tabs { open_tab, wait }
import ./pattern { heart, heart_code, scrambled }
import ./plane { lattice_point }
import ./tiling { Triangle, paved_triangles, tile_at }
import ./viewer { Viewer, is_on, pattern_in }

// What stands between each `start` and the next `end`.
fn pieces(text: Str, start: Str, end: Str) -> List<Text> {
  text.split_text(start).list()[1..].map(piece => Text(piece.cut_text(end).0))
}

fn fill_of(tag: Str) -> Text { pieces(tag, `fill="`, `"`)[0] }

pub fn key_of(svg: Str) -> List<Text> {
  pieces(svg, "<text", "</text>").map(tag => Text(tag.cut('>').1 else ""))
}

fn triangle_around(place: Vec2) -> Triangle {
  point = lattice_point(place)
  (u, v) = (point.x.floor(), point.y.floor())
  Triangle { u: u.to_int_clamped(), v: v.to_int_clamped(), points_right: point.x - u > point.y - v }
}

// Each shape has to be a whole diamond, each triangle of the pavement has to lie under just one, in
// its tile's color, and the key has to count them.
fn expect_true_drawing(svg: Str, pattern: Pattern) {
  (polygons, swatches) =
    (pieces(svg, "<polygon", ">"), pieces(svg, "<rect", ">").map(tag => fill_of(tag)))
  var fills = Map<Triangle, Text>()
  for polygon in polygons {
    numbers = pieces(polygon, `points="`, `"`)[0].replace(",", " ").words().list().map(word => {
      F32(word.to_float() else panic("not a number")) * F32(pattern.pile.outline.side) / 100
    })

    expect numbers.size == 8
    vertices = List.filled_by(6, k => vec2(numbers[k % 4 * 2], numbers[k % 4 * 2 + 1]))
    for k in 0..4 {
      point = lattice_point(vertices[k])
      expect (point - vec2(point.x.round(), point.y.round())).length() < 0.001
      expect ((vertices[k + 1] - vertices[k]).length() - 1).abs() < 0.001
      if (vertices[k + 2] - vertices[k]).length() > 1.5 { continue }
      fills[triangle_around((vertices[k] + vertices[k + 1] + vertices[k + 2]) / 3)] =
        fill_of(polygon)
    }
  }

  paved = paved_triangles(pattern.pile.outline)
  expect fills.size == paved.size and polygons.size * 2 == paved.size
  for triangle in paved {
    expect fills.get(triangle) == swatches[2 - Int(tile_at(pattern.pile, triangle).face)]
  }

  counts = swatches.map(swatch => (fills.count((_, fill) => fill == swatch) / 2).with_commas())
  expect key_of(svg) == ["{counts[0]} top", "{counts[1]} left", "{counts[2]} right"]
}

test "the drawing of a pattern with any bites covers its outline exactly" {
  set_time_limit(2m)
  pattern = scrambled(each(1, 2, 7, 12, 48), u32(each(0..4)))
  expect_true_drawing(drawing_of(pattern), pattern)
}

test "the heart's drawing has 396 diamonds in Dusk's colors, whatever its look and pins"
    with test_tabs {
  tab = open_tab("/#{heart_code}")
  for button in ["Save drawing", "Tiles", "Unpin 1", "Save drawing"] { tab.click(button) }
  svg = tab.downloads()[0].text()
  expect tab.downloads()[0].name == "frozen-corners-12-899.svg" and tab.downloads()[1].text() == svg
  expect pieces(svg, "<polygon", ">").size == 396
  expect key_of(svg) == ["108 top", "144 left", "144 right"]
  expect pieces(svg, "<rect", ">").map(tag => fill_of(tag)) == ["#ffb997", "#d24085", "#542f93"]
  expect_true_drawing(svg, heart())
}

test "a butterfly that's saved in mid-boil has 3,240 whole diamonds, and boils on" with test_tabs {
  set_time_limit(5m)
  viewer = Viewer()
  viewer.reach("Butterfly")
  viewer.tab.click("Save drawing")
  svg = viewer.tab.downloads()[0].text()
  expect key_of(svg) == ["648 top", "1,296 left", "1,296 right"] and is_on(viewer.tab, "Boil")
  expect_true_drawing(svg, pattern_in(viewer.tab))
}
