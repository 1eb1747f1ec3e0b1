import test_tabs { css, open_blank_tab, open_tab, wait }
import ./viewer { Viewer }

with test_tabs

test "a second finger neither pins anything nor ends the first one's stroke" {
  set_time_limit(5m)
  viewer = Viewer.unshuffled()
  (tab, canvas) = (viewer.tab, css("canvas"))
  (start, end, other) =
    (viewer.pixel_of(3.5, 8.5, 6.0), viewer.pixel_of(8.5, 3.5, 6.0), viewer.pixel_of(8.5, 8.5, 1.0))
  tab.click("Pin")
  tab.finger_down(canvas, start.0, start.1)
  tab.finger_down(canvas, other.0, other.1, finger: 2)
  tab.finger_move(canvas, other.0 + 60.0, other.1, finger: 2)
  tab.finger_up(finger: 2)
  expect tab.is_visible("Unpin 1")

  tab.finger_move(canvas, end.0, end.1)
  tab.finger_up()
  expect tab.is_visible("Unpin 6")
}

test "a shape that's chosen is still reached if the pace changes on the way" {
  set_time_limit(5m)
  viewer = Viewer.small()
  viewer.tab.click("Heart")
  wait(300ms)
  viewer.settle()
  expect viewer.tab.attribute("Heart", "aria-pressed") == "true"
  expect viewer.hue_at(4.5, 4.5, 12.0) == :dark
}

test "someone who asks for less motion starts at a drip" {
  tab = open_blank_tab()
  tab.set_reduced_motion(true)
  tab.visit("/")
  expect tab.attribute("Drip", "aria-pressed") == "true"
  expect open_tab("/", browser: "other").attribute("Boil", "aria-pressed") == "true"
}

test "on a phone, the pavement is above the controls and nothing spills over" {
  tab = open_tab("/")
  tab.resize(360, 740)
  (stage, panel) = (tab.bounding_box(css("canvas")), tab.bounding_box(css("aside")))
  expect stage.width == 360.0 and stage.y == 0.0 and not stage.overlaps(panel)
  expect not tab.overflows_horizontally(css("html"))
    and not tab.overflows_horizontally(css("aside"))
}
