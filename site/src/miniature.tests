import test_tabs { BrowserTab, TestColor, css, open_tab }
import ./pattern { heart, plain, scrambled }
import ./tiling { paved_triangles, tile_at }
import ./viewer { hue_of }

with test_tabs

fn album_of(patterns: [Pattern]) -> BrowserTab {
  tab = open_tab("/")
  for pattern in patterns.reversed() {
    tab.visit("/#{pattern.code()}")
    tab.click("Keep")
  }

  tab.click("Album")
  tab
}

// The color that a card with a side of 12 shows for the point (x, y, z) of the room.
fn color_at(tab: BrowserTab, card: Int, x: F64, y: F64, z: F64) -> TestColor {
  canvas = css("#album li:nth-child({card}) canvas")
  box = tab.bounding_box(canvas)
  edge = box.height / 2.08 / 12.0
  tab.color_at(
    canvas,
    box.width / 2.0 + (x - y) * 0.866 * edge,
    box.height / 2.0 + ((x + y) / 2.0 - z) * edge,
  )
}

test "a card shows every triangle of its own pattern in its tile's color" {
  set_time_limit(5m)
  var pattern = Pattern { ..scrambled(12, 3), look: :cubes, theme: :harbor }
  pattern.pile.unpin_all()
  tab = album_of([plain(:star, 12), pattern])
  for triangle in paved_triangles(pattern.pile.outline) {
    along = if triangle.points_right { 0.67 } else { 0.33 }
    color = color_at(tab, 2, F64(triangle.u) + along, F64(triangle.v) + 1.0 - along, 0.0)
    expect hue_of(color) == match tile_at(pattern.pile, triangle).face {
      :top => :gold
      :left => :red
      :right => :blue
    }
  }
}

test "a card shows its pattern's bite, pin, look and colors" {
  set_time_limit(5m)
  tab = album_of([heart(), Pattern { ..plain(:heart, 12), look: :tiles, theme: :glacier }])
  expect color_at(tab, 1, 3.0, 3.0, 12.0).a == 0
  expect hue_of(color_at(tab, 1, 8.5, 8.5, 1.0)) == :white
  expect hue_of(color_at(tab, 2, 8.5, 8.5, 1.0)) == :blue

  // A ribbon runs along the middle of a wall, and the rest of it is as dark as a top.
  expect hue_of(color_at(tab, 1, 9.0, 8.5, 0.5)) != :dark
  expect hue_of(color_at(tab, 1, 9.0, 8.5, 0.05)) == :dark
  expect hue_of(color_at(tab, 1, 10.5, 10.5, 0.0)) == :dark
}
