import test_tabs { open_tab, wait }
import ./viewer { Viewer }

with test_tabs

test "the corners keep their colors around a middle that keeps changing" {
  set_time_limit(120s)
  viewer = Viewer()
  wait(1s)
  viewer.look()
  before = viewer.middle()
  expect before.has(:gold) and before.has(:red) and before.has(:blue)
  expect viewer.corners() == [:gold, :red, :blue, :gold, :red, :blue]
  expect viewer.hue_at(38.0, 0.0, 18.0) == :dark

  wait(1s)
  viewer.look()
  expect viewer.middle() != before
  expect viewer.corners() == [:gold, :red, :blue, :gold, :red, :blue]
}

test "a browser that has no GPU is told so" {
  expect open_tab("/").is_visible("This page needs WebGPU.")
}
