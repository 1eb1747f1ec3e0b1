import test_tabs { css, wait }
import ./viewer { Viewer }

with test_tabs

test "a tap pours one cube, and holding pours a stream, all of which are in the picture" {
  set_time_limit(5m)
  viewer = Viewer.small()
  viewer.tab.click("Boundary")
  viewer.hold_at(3.0, 0.0, 0.0, 0s)
  expect viewer.figure("cubes") == 865

  viewer.hold_at(3.0, 0.0, 0.0, 2s)
  viewer.settle()
  expect 910 < viewer.figure("cubes") < 950
  expect viewer.count_cubes() == viewer.figure("cubes")
}

// Whether there's anything bright in a patch of the dark, to the left of the pavement.
fn has_cubes_beside(viewer: Viewer) -> Bool {
  List.filled_by(8, k => viewer.hue_at(-6.6, 6.6, 6.0 - F64(k) * 0.1)).any(hue => hue != :dark)
}

test "poured cubes are seen to fall, even from outside the pavement" {
  set_time_limit(5m)
  viewer = Viewer.small()
  viewer.point_at(-6.8, 6.8, 0.0)
  viewer.tab.pointer_down()
  wait(1500ms)
  viewer.look()
  expect List
    .filled_by(8, k => viewer.hue_at(-6.8, 6.8, 6.0 - F64(k) * 0.1))
    .any(hue => hue != :dark)

  viewer.tab.pointer_up()
  viewer.settle()
  expect List
    .filled_by(8, k => viewer.hue_at(-6.8, 6.8, 6.0 - F64(k) * 0.1))
    .all(hue => hue == :dark)
}

test "scooping empties the room to its walls and floor, and then is refused" {
  set_time_limit(5m)
  viewer = Viewer.small()
  viewer.tab.click("Still")
  viewer.tab.click("Scoop")
  viewer.hold_at(0.0, 0.0, 0.0, 22s)
  expect viewer.figure("cubes") == 0
  expect viewer.tab.has_text(css(".toasts"), "No stack has a cube to spare.")

  viewer.tab.click("Boundary")
  viewer.settle()
  expect viewer.hue_at(3.5, 3.5, 0.0) == :gold
  expect viewer.hue_at(3.5, 0.0, 3.5) == :red and viewer.hue_at(0.0, 3.5, 3.5) == :blue
}
