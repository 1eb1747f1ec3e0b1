import test_tabs { BoundingBox, BrowserTab, css, open_tab, wait }
import ./links { Copier, LockedClipboard }
import ./pattern { plain }
import ./viewer { Viewer, pattern_in, rests_at }

with test_tabs

// A point of the window.
data Spot { x: F64, y: F64 }

fn middle(box: BoundingBox) -> Spot {
  Spot { x: box.x + box.width / 2.0, y: box.y + box.height / 2.0 }
}

fn middle_of(tab: BrowserTab, target: Str) -> Spot { middle(tab.bounding_box(target)) }

// Clicks or taps whatever is at a spot.
fn click_at(tab: BrowserTab, spot: Spot, by_finger: Bool, held: Duration = 0s) {
  front = css(if tab.count(css("dialog")) > 0 { "dialog" } else { "html" })
  box = tab.bounding_box(front)
  if by_finger {
    tab.finger_down(front, spot.x - box.x, spot.y - box.y)
    wait(held)
    tab.finger_up()
  } else {
    tab.point_at(front, spot.x - box.x, spot.y - box.y)
    tab.pointer_down()
    wait(held)
    tab.pointer_up()
  }
}

fn double_click_at(tab: BrowserTab, spot: Spot, gap: Duration, by_finger: Bool = false) {
  click_at(tab, spot, by_finger)
  wait(gap)
  click_at(tab, spot, by_finger)
  wait(1s)
}

test "a double click that closes the album or Help leaves the mirrored hexagon alone" {
  set_time_limit(10m)
  viewer = Viewer("/#{plain(:hexagon, 12).code()}", side: 12)
  tab = viewer.tab
  for shape in ["Pinwheel", "Hexagon"] { viewer.reach(shape) }
  for button in ["Mirror", each("Pour", "Pin")] { tab.click(button) }
  mirrored = pattern_in(tab)
  expect mirrored.pile.cubes == 872
  (over_pavement, over_24) =
    (Spot { x: 664.0, y: 560.0 }, middle_of(tab, "Start over with a side of 24"))
  for (gap, by_finger) in [(100ms, false), (480ms, false), (100ms, true), (480ms, true)] {
    for (dialog, outside) in [
      ("Album", none),
      ("Help", none),
      ("Album", some(over_pavement)),
      ("Album", some(over_24)),
    ] {
      tab.click(dialog)
      double_click_at(tab, outside else middle_of(tab, "Close"), gap, by_finger)
      expect tab.count(css("dialog")) == 0 and pattern_in(tab) == mirrored
    }
  }
}

test "a slow double click on a card opens its pattern, and one on the pavement is two clicks" {
  set_time_limit(5m)
  viewer = Viewer.unshuffled()
  tab = viewer.tab
  tab.press("up")
  work = pattern_in(tab)
  for button in ["Start over with a side of 12", "Album"] { tab.click(button) }
  double_click_at(tab, middle_of(tab, css("#recent li:first-child .open")), 480ms)
  expect work.pile.cubes == 872 and rests_at(tab, work)

  for button in ["Start over with a side of 12", "Help", "Close"] { tab.click(button) }
  wait(1s)
  viewer.point_at(5.5, 5.5, 7.0)
  tab.double_click(css("canvas"))
  expect viewer.figure("cubes") == 866
}

// The gap before the second press, and how long that's held. One is let go after a card's dialog
// has faded, and one after clicks are heard again.
const timings = [(0ms, 0ms), (350ms, 100ms), (500ms, 0ms), (500ms, 2s)]

fn is_inside(spot: Spot, box: BoundingBox) -> Bool {
  box.overlaps(BoundingBox { x: spot.x, y: spot.y, width: 1.0, height: 1.0 })
}

// Each card has the pattern that's on the pavement, so that no first click changes anything.
test "wherever a click closes any dialog, a second one changes nothing that the page shows"
    with Copier = LockedClipboard {} {
  set_time_limit(10m)
  (opener, by_finger) = (each("Album", "Help", "Copy link"), each(false, true))
  tab = open_tab("/#{plain(:hexagon, 12).code()}")
  tab.resize(1000, 700)
  tab.click("Keep")
  wait(6s)
  behind = tab.bounding_boxes(css("aside button, aside label, canvas")).map(middle)
  tab.click(opener)
  dialog = tab.bounding_box(css("dialog"))
  inside = tab.bounding_boxes(css("dialog .open, dialog .close, dialog footer button")).map(middle)
  tab.press("escape")
  before = tab.screen()
  for k, spot in behind.filter(spot => not is_inside(spot, dialog))
      + inside.flat_map(spot => [spot; 4]) {
    (gap, held) = timings[k % 4]
    tab.click(opener)
    click_at(tab, spot, by_finger)
    wait(gap)
    click_at(tab, spot, by_finger, held: held)
    wait(1s)
    expect tab.screen() == before
  }
}
