import test_tabs { css, wait }
import ./outline { Bite }
import ./viewer { Viewer, figure }

test "dragging a corner to where a knob would be gives that knob's bite" {
  (corner, hexagon) = (Corner.all[each(0..6)], Outline.hexagon(12))
  bitten = hexagon.with_bite(corner, each(0, 2, 6), each(0, 5))
  place = knob_place(bitten, corner)
  expect dragged(hexagon, corner, place) == bitten
  expect corner_near(bitten, place, 1.2) == corner
}

test "where two bites meet, each knob can still be picked up" {
  outline = Outline.hexagon(12).with_bite(:top, 1, 6).with_bite(:upper_right, 6, 1)
  expect corner_near(outline, knob_place(outline, :top), 1.2) == :top
  expect corner_near(outline, knob_place(outline, :upper_right), 1.2) == :upper_right
}

// Two knobs may be in the very same place, and then either will do.
test "a press on any knob picks up that one, whatever the bite beside it" {
  (corner, side) = (Corner.all[each(0..6)], each(12, 24, 36, 48))
  reaches = [0, 1, 2, side / 2 - 1, side / 2]
  for k in 0..5 * 5 * 5 * 5 {
    outline = Outline.hexagon(side)
      .with_bite(corner, reaches[k % 5], reaches[k / 5 % 5])
      .with_bite(corner.next(), reaches[k / 25 % 5], reaches[k / 125])
    for knob in knobs_of(outline, none) {
      picked = corner_near(outline, knob.center, F32(side) / 10) else panic("no knob was picked up")
      expect (knob_place(outline, picked) - knob.center).length() < 0.001
    }
  }
}

fn Viewer.has_knob_at(self, x: F64, y: F64) -> Bool {
  color = @color_at(x, y, F64(@side))
  color.r > 200 and 150 < color.b < 185
}

test "dragging a knob takes a bite out of the pavement" with test_tabs {
  set_time_limit(5m)
  viewer = Viewer.boiling(12)
  viewer.tab.click("Boundary")
  viewer.settle()
  expect viewer.has_knob_at(0.0, 0.0) and viewer.hue_at(4.3, 1.3, 12.0) != :dark

  viewer.drag((0.0, 0.0, 12.0), (6.0, 3.0, 12.0))
  viewer.settle()
  expect viewer.has_knob_at(6.0, 3.0) and not viewer.has_knob_at(0.0, 0.0)
  expect viewer.hue_at(4.3, 1.3, 12.0) == :dark and viewer.hue_at(1.3, 4.5, 12.0) != :dark
}

test "a knob stops at a pin, and the viewer is told why" with test_tabs {
  set_time_limit(5m)
  viewer = Viewer.still(12, pins: [(4, 4)])
  viewer.tab.click("Pin")
  viewer.drag((0.0, 0.0, 12.0), (6.0, 6.0, 12.0))
  viewer.look()
  expect viewer.tab.has_text(css(".toasts"), "A pinned stack is in the way.")
  expect viewer.has_knob_at(4.0, 4.0)

  // The block of four by four lacked only the one cube at its corner.
  expect figure(viewer.tab, "cubes") == 865
}

// The top knob is at (bite, bite) on the ceiling, and a tile down the picture is a tile along each.
test "the pin that stops a knob is in sight, and a click pulls it" with test_tabs {
  set_time_limit(5m)
  viewer = Viewer.still(36, pins: [(9, 9)])
  viewer.tab.click("Pin")
  viewer.drag((0.0, 0.0, 36.0), (12.0, 12.0, 36.0))
  viewer.look()
  expect figure(viewer.tab, "cubes") == 23_328 and viewer.is_marked(9, 9, 35)

  // The pin is over the middle of the knob, so this looks at its rim.
  expect viewer.has_knob_at(8.5, 9.5) and viewer.has_knob_at(9.5, 8.5)

  viewer.point_at(9.5, 9.5, 36.0)
  expect viewer.tab.count(css(".on-knob")) == 0
  viewer.tab.click("Pour")
  viewer.point_at(9.5, 9.5, 36.0)
  expect viewer.tab.count(css(".on-knob")) == 1

  viewer.tab.click("Pin")
  viewer.hold_at(9.5, 9.5, 36.0, 0s)
  expect not viewer.tab.screen().contains("Unpin")
  viewer.drag((9.0, 9.0, 36.0), (12.0, 12.0, 36.0))
  viewer.look()
  expect figure(viewer.tab, "cubes") == 23_363 and viewer.has_knob_at(12.0, 12.0)
}

test "the Pin tool reaches a stack that's two and a half tiles from a knob" with test_tabs {
  set_time_limit(5m)
  expect Viewer.still(36, pins: [(2, 2)]).tab.is_visible("Unpin 1")
}

test "a slip near a knob changes nothing, and a drag from there moves it just as far"
    with test_tabs {
  set_time_limit(5m)
  viewer = Viewer.still(36, pins: [(2, 2)])
  viewer.tab.click("Unpin 1")
  viewer.tab.click("Star")
  wait(1s)
  (across, down) = viewer.pixel_of(15.0, 15.0, 36.0)
  viewer.tab.point_at(css("canvas"), across, down)
  viewer.tab.pointer_down()
  viewer.tab.point_at(css("canvas"), across, down + 1.0)
  viewer.tab.pointer_up()
  expect viewer.shows("Star", 23_328)

  viewer.drag((15.0, 15.0, 36.0), (16.0, 16.0, 36.0))
  viewer.look()
  expect figure(viewer.tab, "cubes") == 23_377 and viewer.has_knob_at(13.0, 13.0)
}

test "the keys too move a knob only as far as the cursor has gone" with test_tabs {
  set_time_limit(5m)
  viewer = Viewer.still(36)
  viewer.tab.click("Star")
  wait(1s)
  for _ in 0..42 { viewer.tab.press("shift+up") }
  for key in ["g", "shift+down", "shift+down", "g"] { viewer.tab.press(key) }
  expect figure(viewer.tab, "cubes") == 23_377
}
