import test_tabs
import ./viewer { Viewer }

with test_tabs

// The stack at (5, 5) starts seven cubes high, and one higher than those in front of it.
test "tiles have dark joints, ribbons leave the tops dark, and cubes do neither" {
  set_time_limit(5m)
  viewer = Viewer.still(12)
  viewer.look()
  expect viewer.hue_at(5.5, 5.5, 7.0) == :gold and viewer.hue_at(6.0, 6.0, 6.5) != :dark

  viewer.tab.click("Tiles")
  viewer.look()
  expect viewer.hue_at(5.5, 5.5, 7.0) == :gold and viewer.hue_at(6.0, 6.0, 6.5) == :dark

  viewer.tab.click("Ribbons")
  viewer.look()
  expect viewer.hue_at(5.5, 5.5, 7.0) == :dark and viewer.hue_at(6.0, 5.5, 6.5) == :red
  expect viewer.hue_at(6.0, 5.5, 6.9) == :dark
}

test "another theme paints the same tiles in other colors" {
  set_time_limit(5m)
  viewer = Viewer.still(12)
  viewer.tab.click("Glacier")
  viewer.look()
  expect viewer.hue_at(5.5, 6.0, 6.5) == :blue

  viewer.tab.click("Harbor")
  viewer.look()
  expect viewer.hue_at(5.5, 6.0, 6.5) == :red
}
