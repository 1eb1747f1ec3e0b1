import test_tabs { TestColor, css, open_tab, wait }
import ./drawing { key_of }
import ./viewer { Viewer, figure, hue_of }

with test_tabs

test "the corners keep their colors around a middle that keeps changing" {
  set_time_limit(5m)
  viewer = Viewer()
  wait(1s)
  viewer.look()
  before = viewer.middle()
  expect before.has(:gold) and before.has(:red) and before.has(:blue)
  expect viewer.corners() == [:gold, :red, :blue, :gold, :red, :blue]
  expect viewer.hue_at(38.0, 0.0, 18.0) == :dark

  wait(1s)
  viewer.look()
  expect viewer.middle() != before
  expect viewer.corners() == [:gold, :red, :blue, :gold, :red, :blue]
}

test "the example in README.md runs as it's shown" {
  set_time_limit(5m)
  viewer = Viewer()
  tab = viewer.tab
  wait(1s)
  expect figure(tab, "cubes") == 23_328
  for button in ["Still", "Start over with a side of 12"] { tab.click(button) }
  expect figure(tab, "cubes") == 864
  viewer.reach("Heart")
  expect viewer.shows("Heart", 899)
  tab.press("up")
  expect figure(tab, "cubes") == 907

  tab.click("Keep")
  expect tab.is_visible("Kept. It's first in your album.")
  tab.click("Save drawing")
  drawing = tab.downloads()[0]
  expect drawing.name == "frozen-corners-12-907.svg"
  expect key_of(drawing.text()) == ["108 top", "144 left", "144 right"]

  tab.click("Album")
  expect tab.texts(css("#album .open span, #album small")) == ["Side 12", "907 cubes"]
  expect tab.texts(css("#recent small")) == ["23,328 cubes"]
}

test "a browser that has no GPU is told so" {
  expect open_tab("/").is_visible("This page needs WebGPU.")
}

test "a white thread comes in from the corner, and stops where the tiles move" {
  set_time_limit(5m)
  viewer = Viewer()
  wait(1900ms)
  viewer.look()
  expect (viewer.thread_height() else 0.0) > 32.0

  wait(5s)
  viewer.look()
  expect 25.0 < (viewer.thread_height() else 0.0) < 32.0
}

test "the boundary leaves pale rings in the frozen corners" {
  set_time_limit(5m)
  viewer = Viewer()
  wait(7s)
  viewer.look()

  // This goes in from the tip of the blue corner, which has hardly any red of its own.
  reds = List.filled_by(40, k => viewer.color_at(0.0, 35.6 - F64(k) * 0.08, 35.6 - F64(k) * 0.08).r)
  expect reds.count(red => red < 50) > 20
  expect reds.any(red => 110 < red < 215)
}

test "after shuffling, the picture and the panel both still have every cube" {
  set_time_limit(20m)
  viewer = Viewer.boiling(12)
  viewer.tab.click("Boundary")
  wait(5s)
  viewer.settle()
  expect figure(viewer.tab, "moves") > 100_000 and 5 < figure(viewer.tab, "frozen") < 40
  expect figure(viewer.tab, "cubes") == 864
  expect viewer.count_cubes() == 864
  expect viewer.thread_height() is none
}

test "a still pavement stays as it is, even if the GPU is lost for a while" {
  set_time_limit(5m)
  viewer = Viewer.boiling(12)
  wait(1s)
  viewer.settle()
  (before, moves) = (viewer.middle(), figure(viewer.tab, "moves"))
  viewer.tab.lose_gpu(missing_for: 1s)
  wait(5s)
  viewer.look()
  expect viewer.middle() == before and figure(viewer.tab, "moves") == moves

  viewer.tab.click("Drip")
  wait(2s)
  expect moves < figure(viewer.tab, "moves") < moves + 60
}

test "Shake rearranges a still pavement, and keeps its cubes" {
  set_time_limit(5m)
  viewer = Viewer.boiling(12)
  viewer.settle()
  before = viewer.middle()
  viewer.tab.click("Shake")
  wait(2s)
  viewer.settle()
  expect viewer.middle() != before and figure(viewer.tab, "cubes") == 864
}

// These points go along a joint between the tiles of the blue corner.
fn along_joint(viewer: Viewer) -> List<TestColor> {
  List.filled_by(30, k => viewer.color_at(0.0, 11.0, 11.8 - F64(k) * 0.03))
}

// This crosses the blue corner, which has hardly any red of its own.
fn has_pale_line(viewer: Viewer) -> Bool {
  steps = List.filled_by(70, k => 11.0 - F64(k) * 0.03)
  steps.any(step => viewer.color_at(0.0, step, step).r > 90)
}

test "a frozen corner's joints close, and starting over opens them and wipes the rings" {
  set_time_limit(5m)
  viewer = Viewer.still(12)
  viewer.tab.click("Tiles")
  viewer.look()
  expect along_joint(viewer).count(color => hue_of(color) == :dark) > 10

  viewer.tab.click("Boil")
  wait(9s)
  viewer.settle()
  expect along_joint(viewer).all(color => hue_of(color) != :dark) and has_pale_line(viewer)

  viewer.tab.click("Start over with a side of 12")
  viewer.look()
  expect not has_pale_line(viewer)
  expect along_joint(viewer).count(color => hue_of(color) == :dark) > 10
}
