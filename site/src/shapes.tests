import test_tabs { css, wait }
import ./viewer { Hue, Viewer, figure, is_on }

test "a heart's icon has a notch at the top" {
  expect Shape.heart.icon().starts_with("-5.2,-9.0 ")
  expect Shape.heart.icon().contains("0.0,-6.0 5.2,-9.0 10.4,-6.0")
}

test "a shape's button bites the corners that it should, and Hexagon mends them" with test_tabs {
  set_time_limit(5m)
  viewer = Viewer.still(12)
  viewer.tab.click("Boundary")
  viewer.tab.click("Trefoil")
  wait(2s)
  viewer.settle()
  expect viewer.corners() == [:gold, :dark, :blue, :dark, :red, :dark]
  expect is_on(viewer.tab, "Trefoil")

  viewer.tab.click("Hexagon")
  wait(2s)
  viewer.settle()
  expect viewer.corners() == [:gold, :red, :blue, :gold, :red, :blue]
}

test "a shape that a pin refuses changes nothing, and another is then reached" with test_tabs {
  set_time_limit(5m)
  viewer = Viewer.still(36, pins: [(17, 17)])
  viewer.tab.click("Heart")
  expect viewer.shows("Hexagon", 23_328) and viewer.is_told_of_pin()
  wait(2s)
  viewer.look()
  expect viewer.shows("Hexagon", 23_328) and viewer.is_marked(17, 17, 19)

  viewer.tab.click("Trefoil")
  wait(2s)
  expect viewer.shows("Trefoil", 20_421)
}

test "a shape that a pin refuses starts no shake at a boil, where another does" with test_tabs {
  set_time_limit(5m)
  viewer = Viewer.still(36, pins: [(17, 17)])
  viewer.tab.click("Boil")
  viewer.tab.click("Heart")
  wait(300ms)
  expect viewer.tab.count(css(".busy")) == 0 and viewer.shows("Hexagon", 23_328)

  viewer.tab.click("Trefoil")
  wait(300ms)
  expect viewer.tab.count(css(".busy")) == 1
}

test "a shape that's on its way carries on when another is refused" with test_tabs {
  set_time_limit(5m)
  viewer = Viewer.still(12, pins: [(5, 5)])
  viewer.tab.click("Trefoil")
  wait(300ms)
  viewer.tab.click("Heart")
  wait(2s)
  expect viewer.shows("Trefoil", 759) and viewer.is_told_of_pin()
}

// The heart's bite is two tiles deep by then, and has yet to change a stack.
test "a shape stops where it is if a pin that's set on the way refuses it" with test_tabs {
  set_time_limit(5m)
  viewer = Viewer.still(12)
  viewer.tab.click("Pin")
  viewer.tab.click("Heart")
  wait(400ms)
  viewer.hold_at(5.5, 5.5, 7.0, 0s)
  wait(2s)
  expect viewer.is_told_of_pin() and figure(viewer.tab, "cubes") == 864
  expect viewer.tab.count(css("[aria-label=Outline] [aria-pressed=true]")) == 0

  viewer.look()
  expect viewer.hue_at(0.5, 0.5, 12.0) == :dark and viewer.hue_at(2.8, 2.8, 12.0) == :gold
}

test "each refused shape marks just the pins that are in its way" with test_tabs {
  set_time_limit(5m)
  viewer = Viewer.still(12, pins: [(5, 5), (8, 8), (7, 4)])
  for (shape, pearls) in [
    ("Heart", [Hue.red, :white, :white]),
    ("Star", [:white, :red, :white]),
    ("Butterfly", [:red, :red, :white]),
    ("Pinwheel", [:white, :white, :white]),
  ] {
    viewer.tab.click(shape)
    viewer.look()
    for k, (x, y, height) in [(5, 5, 7), (8, 8, 1), (7, 4, 6)] {
      expect viewer.pearl_hue(x, y, height) == pearls[k]
      expect viewer.is_marked(x, y, height) == (pearls[k] == :red)
    }

    wait(3900ms)
    expect viewer.shows(if shape == "Pinwheel" { shape } else { "Hexagon" }, 864)
  }
}

test "a mark shows in every look and set of colors, for three seconds from the last refusal"
    with test_tabs {
  set_time_limit(5m)
  viewer = Viewer.still(12, pins: [(5, 5)])
  viewer.tab.click("Heart")
  wait(1s)
  viewer.tab.click("Heart")
  for k in 0..12 {
    viewer.tab.press(if k % 4 == 0 { "l" } else { "c" })
    viewer.look()
    expect viewer.is_marked(5, 5, 7)
  }

  wait(1600ms)
  viewer.look()
  expect viewer.is_marked(5, 5, 7)
  wait(150ms)
  viewer.look()
  expect not viewer.is_marked(5, 5, 7) and viewer.pearl_hue(5, 5, 7) == :white
}
