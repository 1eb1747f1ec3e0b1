import test_tabs { wait }
import ./viewer { Viewer, figure }

test "a pin stands on its stack, which keeps its height while the rest are scooped away"
    with test_tabs {
  set_time_limit(5m)
  viewer = Viewer.boiling(12)
  viewer.tab.click("Boundary")
  viewer.tab.click("Pin")

  // The stack at (7, 4) starts six cubes high.
  viewer.hold_at(7.5, 4.5, 6.0, 0s)
  wait(1s)
  viewer.tab.click("Scoop")
  viewer.hold_at(0.0, 0.0, 0.0, 18s)
  viewer.settle()
  expect figure(viewer.tab, "cubes") == 8 * 5 * 6
  expect viewer.hue_at(7.5, 4.5, 6.7) == :white and viewer.hue_at(7.75, 4.25, 6.0) == :dark
  expect viewer.hue_at(8.0, 4.5, 5.5) == :blue and viewer.hue_at(7.5, 5.0, 5.5) == :red

  expect viewer.tab.is_visible("Unpin 1")
  viewer.tab.click("Pin")
  viewer.hold_at(7.5, 4.5, 6.7, 0s)
  viewer.look()
  expect viewer.hue_at(7.75, 4.25, 6.0) == :gold and not viewer.tab.is_visible("Unpin 1")
}

test "a quick stroke pins every stack on its way, and Unpin frees them" with test_tabs {
  set_time_limit(5m)
  viewer = Viewer.boiling(12)
  viewer.tab.click("Pin")
  viewer.drag((3.5, 8.5, 6.0), (8.5, 3.5, 6.0))
  viewer.tab.click("Unpin 6")
  expect not viewer.tab.screen().contains("Unpin")
}
