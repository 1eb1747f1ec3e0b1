import test_tabs { css, open_tab }
import ./outline { Outline, Stack }
import ./picking { pin_drawn_at }
import ./pile { Pile }
import ./viewer { Viewer }

test "the ring is drawn where the keys point, stays in sight, and goes at a press of the mouse"
    with test_tabs {
  tab = open_tab("/")
  (width, height) = each((1000, 700), (360, 740))
  tab.resize(width, height)
  tab.click("Start over with a side of 12")
  expect tab.count(css(".cursor")) == 0

  for _ in 0..5 { tab.press("shift+left") }
  for _ in 0..30 { tab.press("shift+up") }
  (stage, ring) = (tab.bounding_box(css("canvas")), tab.bounding_box(css(".cursor circle")))
  edge = min(stage.height / 2.2, stage.width / 1.92) / 12.0
  expect (ring.x + ring.width / 2.0 - (stage.x + stage.width / 2.0 - 5.0 * 0.866 * edge)).abs()
    < 1.0
  expect (ring.y + ring.height / 2.0 - (stage.y + stage.height / 2.0 - 12.0 * edge)).abs() < 1.0

  tab.click(css("canvas"))
  expect tab.count(css(".cursor")) == 0
}

test "what the keys hold is let go by starting over or by the mouse, but not by a key's repeat"
    with test_tabs {
  tab = open_tab("/")
  tab.key_down("g")
  tab.key_repeat("g")
  tab.key_up("g")
  expect tab.count(css(".cursor.held")) == 1

  tab.click(each("Start over with a side of 12", css("canvas")))
  expect tab.count(css(".cursor")) == 0
  tab.press("shift+left")
  expect tab.count(css(".cursor")) == 1 and tab.count(css(".cursor.held")) == 0
}

// The pearl of the pin at (1, 1) covers the top of (0, 0), so the cursor has to get above that.
test "the keys can pull the pin at the very back, from behind another" with test_tabs {
  set_time_limit(5m)
  viewer = Viewer.still(36)
  viewer.tab.click("Pin")
  viewer.drag((2.6, 2.6, 36.0), (0.4, 0.4, 36.0))
  expect viewer.tab.is_visible("Unpin 3")

  for _ in 0..73 { viewer.tab.press("shift+up") }
  viewer.tab.press("x")
  viewer.look()
  expect viewer.pearl_hue(0, 0, 36) != :white and viewer.pearl_hue(1, 1, 36) == :white
}

// With every stack pinned, each pin is as hidden as it can be. This tries those round the edge of
// the floor, which are the farthest from the middle, and those down its diagonal.
test "the cursor can get to a part of any pin that no other covers, and stays in sight" {
  set_time_limit(3m)
  side = each(12, 24, 36, 48)
  var pile = Pile.sloped(Outline.hexagon(side))
  stacks = List.filled_by(side * side, at => Stack { x: at / side, y: at % side })
  for stack in stacks { pile.set_pin(stack, true) }
  for stack in stacks {
    (x, y) = (stack.x, stack.y)
    if min(x, y) > 0 and max(x, y) < side - 1 and x != y { continue }
    on_top = Cursor().moved(x - y, x + y + 1 - 2 * pile.height(stack), side)
    places = [-3, -2, -1, 0].map(down => on_top.moved(0, down, side).place())
    expect places.any(place => pin_drawn_at(pile, place) == stack)
    expect places.all(place => place.y.abs() / F32(side) + 0.04 < view_size.y / 2)
  }
}
