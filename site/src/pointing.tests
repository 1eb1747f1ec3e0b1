import test_tabs { css }
import ./outline { Stack }
import ./pattern { plain }
import ./viewer { Viewer, figure, pattern_in, rests_at }

with test_tabs

test "a second finger neither pins anything nor ends the first one's stroke" {
  set_time_limit(5m)
  viewer = Viewer.still(12)
  (tab, canvas) = (viewer.tab, css("canvas"))
  (start, end, other) =
    (viewer.pixel_of(3.5, 8.5, 6.0), viewer.pixel_of(8.5, 3.5, 6.0), viewer.pixel_of(8.5, 8.5, 1.0))
  tab.click("Pin")
  tab.finger_down(canvas, start.0, start.1)
  tab.finger_down(canvas, other.0, other.1, finger: 2)
  tab.finger_move(canvas, other.0 + 60.0, other.1, finger: 2)
  tab.finger_up(finger: 2)
  expect tab.is_visible("Unpin 1")

  tab.finger_move(canvas, end.0, end.1)
  tab.finger_up()
  expect tab.is_visible("Unpin 6")
}

// The point (7, -1.5) of the ceiling is 1.3 tiles outside the outline.
test "the right button does nothing, and only Pin reaches the pavement from outside it" {
  set_time_limit(5m)
  viewer = Viewer.still(12)
  tab = viewer.tab
  for tool in ["Pin", "Pour"] {
    tab.click(tool)
    tab.right_click(css("canvas"))
    expect rests_at(tab, plain(:hexagon, 12))
  }

  viewer.hold_at(7.0, -1.5, 12.0, 0s)
  expect figure(tab, "cubes") == 864
  tab.click("Pin")
  viewer.hold_at(7.0, -1.5, 12.0, 0s)
  expect tab.is_visible("Unpin 1") and pattern_in(tab).pile.is_pinned(Stack { x: 6, y: 0 })

  tab.click("Tour")
  tab.right_click(css("canvas"))
  expect tab.is_checked("Tour")
}
