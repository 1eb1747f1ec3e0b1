import test_tabs { wait }
import ./viewer { Viewer }

test "a heart's icon has a notch at the top" {
  expect Shape.heart.icon().starts_with("-5.2,-9.0 ")
  expect Shape.heart.icon().contains("0.0,-6.0 5.2,-9.0 10.4,-6.0")
}

test "a shape's button bites the corners that it should, and Hexagon mends them" with test_tabs {
  set_time_limit(5m)
  viewer = Viewer.small()
  viewer.tab.click("Still")
  viewer.tab.click("Boundary")
  viewer.tab.click("Trefoil")
  wait(2s)
  viewer.settle()
  expect viewer.corners() == [:gold, :dark, :blue, :dark, :red, :dark]
  expect viewer.tab.attribute("Trefoil", "aria-pressed") == "true"

  viewer.tab.click("Hexagon")
  wait(2s)
  viewer.settle()
  expect viewer.corners() == [:gold, :red, :blue, :gold, :red, :blue]
}
