import test_tabs { css, open_blank_tab, open_tab, role, wait }
import ./album { open_from }
import ./outline { Stack }
import ./viewer { Viewer, figure, is_on, pattern_in }

with test_tabs

test "a shape that's chosen is still reached if the pace changes on the way" {
  set_time_limit(5m)
  viewer = Viewer.boiling(12)
  viewer.tab.click("Heart")
  wait(300ms)
  viewer.settle()
  expect is_on(viewer.tab, "Heart")
  expect viewer.hue_at(4.5, 4.5, 12.0) == :dark
}

// No bite of the heart's reaches the stack at (8, 8), so a pin there refuses nothing.
test "no tool or key keeps a chosen shape from being reached, but taking hold of a knob does" {
  set_time_limit(5m)
  viewer = Viewer.still(12)
  tab = viewer.tab
  for k, step in ["Pour", "Scoop", "Pin", "up", "down", "s", "h", "l", "c", "b", "p"] {
    chosen = if k % 2 == 0 { "Heart" } else { "Hexagon" }
    tab.click(role(:button, chosen))
    wait(300ms)
    if step is "Pour" | "Scoop" | "Pin" {
      tab.click(step)
      viewer.hold_at(8.5, 8.5, 1.0, 0s)
    } else {
      tab.press(step)
    }

    wait(1s)
    expect is_on(tab, role(:button, chosen))
  }

  tab.click(role(:button, "Hexagon"))
  wait(300ms)
  viewer.hold_at(12.0, 12.0, 0.0, 0s)
  wait(1s)
  expect not is_on(tab, role(:button, "Hexagon"))
}

test "starting over keeps every choice, and opening keeps just the tool and the Boundary switch" {
  set_time_limit(5m)
  viewer = Viewer.still(24, pins: [(5, 5)])
  tab = viewer.tab
  for button in ["Scoop", "Tiles", "Dusk", "Boundary", "Drip", "Start over with a side of 12"] {
    tab.click(button)
  }

  expect figure(tab, "cubes") == 864 and pattern_in(tab).pile.pin_count() == 0
  expect ["Scoop", "Tiles", "Dusk", "Drip"].all(button => is_on(tab, button))
  expect not tab.is_checked("Boundary")

  tab.click("Cubes")
  open_from(tab, "recent", 1)
  expect figure(tab, "cubes") == 6912 and tab.is_visible("Unpin 1")
  expect pattern_in(tab).pile.is_pinned(Stack { x: 5, y: 5 })
  expect ["Scoop", "Tiles", "Dusk", "Still"].all(button => is_on(tab, button))
  expect not tab.is_checked("Boundary")
}

test "the tour outlasts a shake, a look and starting over, and a pace ends it and the shake" {
  set_time_limit(5m)
  viewer = Viewer.still(36)
  tab = viewer.tab
  tab.click("Tour")
  wait(1s)
  for button in ["Shake", "Ribbons", "Start over with a side of 12"] { tab.click(button) }
  wait(6s)
  expect tab.is_checked("Tour") and viewer.shows("Heart", 933)
  expect tab.texts(css(".caption")) == ["One bite bends the circle into a heart."]

  tab.click("Shake")
  expect tab.is_checked("Tour") and tab.count(css(".busy")) == 1
  tab.click("Simmer")
  expect not tab.is_checked("Tour") and tab.count(css(".busy")) == 0
}

test "starting over gives up a shape that's on its way" {
  set_time_limit(5m)
  viewer = Viewer.still(12)
  viewer.tab.click("Heart")
  wait(300ms)
  viewer.tab.click("Start over with a side of 12")
  wait(2s)
  expect viewer.shows("Hexagon", 864)
}

// The trefoil's bites are one tile deep by then, and this watches the next tile at the bottom.
test "the tour gives up a shape that's on its way" {
  set_time_limit(5m)
  viewer = Viewer.still(12)
  viewer.tab.click("Boundary")
  viewer.tab.click("Trefoil")
  wait(200ms)
  viewer.tab.click("Tour")
  expect not is_on(viewer.tab, "Trefoil")
  for _ in 0..5 {
    viewer.look()
    expect viewer.hue_at(10.9, 10.35, 0.0) != :dark
  }

  wait(9500ms)
  expect viewer.shows("Heart", 933)
}

// The stack at (3, 4) starts ten cubes high. A heart's bite would fill it, and the others'
// wouldn't.
test "a pin outlasts the buttons, the keys and the tour, and refuses only a shape that reaches it" {
  set_time_limit(5m)
  viewer = Viewer.still(12, pins: [(3, 4)])
  tab = viewer.tab
  for shape in ["Pinwheel", "Star", "Pinwheel", "Heart"] {
    expect not viewer.is_told_of_pin()
    tab.click(shape)
    wait(2s)
    expect is_on(tab, shape) == (shape != "Heart")
  }

  expect viewer.is_told_of_pin()
  for key in ["t", "t", "up", "s", "down"] {
    tab.press(key)
    wait(1s)
  }

  // Scooping the hexagon bare leaves just the block that the pin holds up.
  expect not tab.is_checked("Tour") and tab.is_visible("Unpin 1")
  tab.click("Hexagon")
  tab.click("Still")
  wait(2s)
  tab.click("Scoop")
  viewer.hold_at(0.0, 0.0, 0.0, 20s)
  expect figure(tab, "cubes") == 4 * 5 * 10
}

test "a stream stops when the pointer is let go, or when the pavement starts over" {
  set_time_limit(5m)
  viewer = Viewer.still(12)
  viewer.point_at(3.0, 0.0, 0.0)
  viewer.tab.pointer_down()
  wait(1s)
  expect figure(viewer.tab, "cubes") > 870

  viewer.tab.pointer_up()
  stopped_at = figure(viewer.tab, "cubes")
  wait(1s)
  expect figure(viewer.tab, "cubes") == stopped_at

  viewer.tab.pointer_down()
  viewer.tab.press_in("Start over with a side of 12", "enter")
  wait(1s)
  expect figure(viewer.tab, "cubes") == 864
}

test "someone who asks for less motion starts at a drip" {
  tab = open_blank_tab()
  tab.set_reduced_motion(true)
  tab.visit("/")
  expect is_on(tab, "Drip")
  expect is_on(open_tab("/", browser: "other"), "Boil")
}

test "on a phone, the pavement is above the controls and nothing spills over" {
  tab = open_tab("/")
  tab.resize(360, 740)
  (stage, panel) = (tab.bounding_box(css("canvas")), tab.bounding_box(css("aside")))
  expect stage.width == 360.0 and stage.y == 0.0 and not stage.overlaps(panel)
  expect not tab.overflows_horizontally(css("html"))
    and not tab.overflows_horizontally(css("aside"))
}
