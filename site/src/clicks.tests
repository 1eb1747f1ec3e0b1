import test_tabs { BoundingBox, BrowserTab, css, open_tab, role, wait }
import ./links { Copier, LockedClipboard }
import ./viewer { Viewer, figure, is_on, pattern_in, rests_at, still_without_gpu }

with test_tabs

// A point of the window.
data Spot { x: F64, y: F64 }

fn middle(box: BoundingBox) -> Spot {
  Spot { x: box.x + box.width / 2.0, y: box.y + box.height / 2.0 }
}

fn middle_of(tab: BrowserTab, target: Str) -> Spot { middle(tab.bounding_box(target)) }

// Help has to be scrolled to its Close. Without the wait, Stet would drop a tap that's where the
// button was, as the rest of a double click on that.
fn open_dialog(tab: BrowserTab, button: Str) {
  tab.click(button)
  tab.hover("Close")
  wait(600ms)
}

// Clicks or taps whatever is at a spot.
fn click_at(tab: BrowserTab, spot: Spot, by_finger: Bool, held: Duration = 0s) {
  front = css(if tab.count(css("dialog")) > 0 { "dialog" } else { "html" })
  box = tab.bounding_box(front)
  if by_finger {
    tab.finger_down(front, spot.x - box.x, spot.y - box.y)
    wait(held)
    tab.finger_up()
  } else {
    tab.point_at(front, spot.x - box.x, spot.y - box.y)
    tab.pointer_down()
    wait(held)
    tab.pointer_up()
  }
}

fn double_click_at(tab: BrowserTab, spot: Spot, gap: Duration, by_finger: Bool = false) {
  click_at(tab, spot, by_finger)
  wait(gap)
  click_at(tab, spot, by_finger)
  wait(1s)
}

test "a double click that closes the album or Help leaves the mirrored hexagon alone" {
  set_time_limit(10m)
  viewer = Viewer.still(12)
  tab = viewer.tab
  for shape in ["Pinwheel", "Hexagon"] { viewer.reach(shape) }
  for button in ["Mirror", each("Pour", "Pin")] { tab.click(button) }
  mirrored = pattern_in(tab)
  expect mirrored.pile.cubes == 872
  (over_pavement, over_24) =
    (Spot { x: 664.0, y: 560.0 }, middle_of(tab, "Start over with a side of 24"))
  for (gap, by_finger) in [(100ms, false), (480ms, false), (100ms, true), (480ms, true)] {
    for (dialog, outside) in [
      ("Album", none),
      ("Help", none),
      ("Album", some(over_pavement)),
      ("Album", some(over_24)),
    ] {
      // "Link copied." would lie over the 24.
      wait(3s)
      open_dialog(tab, dialog)
      double_click_at(tab, outside else middle_of(tab, "Close"), gap, by_finger)
      expect tab.count(css("dialog")) == 0 and pattern_in(tab) == mirrored
    }
  }
}

test "a slow double click on a card opens its pattern, and one on the pavement is two clicks" {
  set_time_limit(5m)
  viewer = Viewer.still(12)
  tab = viewer.tab
  tab.press("up")
  work = pattern_in(tab)
  for button in ["Start over with a side of 12", "Album"] { tab.click(button) }
  double_click_at(tab, middle_of(tab, css("#recent li:first-child .open")), 480ms)
  expect work.pile.cubes == 872 and rests_at(tab, work)

  for button in ["Start over with a side of 12", "Help", "Close"] { tab.click(button) }
  wait(1s)
  viewer.point_at(5.5, 5.5, 7.0)
  tab.double_click(css("canvas"))
  expect figure(tab, "cubes") == 866
}

// The gap before the second press, and how long that's held. The last outlasts the page's wait.
const timings = [(0ms, 0ms), (350ms, 100ms), (500ms, 0ms), (500ms, 2s)]

fn is_inside(spot: Spot, box: BoundingBox) -> Bool {
  box.overlaps(BoundingBox { x: spot.x, y: spot.y, width: 1.0, height: 1.0 })
}

// All that the page shows, but for a tooltip, which comes last and which a tap may leave behind.
fn shown_by(tab: BrowserTab) -> Text {
  (screen, tips) = (tab.screen(), tab.texts(role(:tooltip)))
  screen.strip_suffix("\n{tips.join("")}") else screen
}

// Each card has the pattern that's on the pavement, so that no first click changes anything.
test "wherever a click closes any dialog, a second one changes nothing that the page shows"
    with Copier = LockedClipboard {} {
  set_time_limit(10m)
  (opener, by_finger) = (each("Album", "Help", "Copy link"), each(false, true))
  tab = still_without_gpu(12)
  tab.resize(1000, 700)
  tab.click("Keep")
  wait(6s)
  behind = tab.bounding_boxes(css("aside button, aside label, canvas")).map(middle)
  open_dialog(tab, opener)
  dialog = tab.bounding_box(css("dialog"))
  inside = tab.bounding_boxes(css("dialog .open, dialog .close, dialog footer button")).map(middle)
  tab.press("escape")
  before = shown_by(tab)
  for k, spot in behind.filter(spot => not is_inside(spot, dialog))
      + inside.flat_map(spot => [spot; 4]) {
    (gap, held) = timings[k % 4]
    open_dialog(tab, opener)
    click_at(tab, spot, by_finger)
    wait(gap)
    click_at(tab, spot, by_finger, held: held)
    wait(1s)
    expect shown_by(tab) == before and tab.is_focused(opener)
  }
}

test "a message can be pressed at once after a click closes the album" {
  tab = still_without_gpu(12)
  for target in ["Keep", "Album", css("#album .remove"), "Close", "Put it back"] {
    tab.click(target)
  }

  expect tab.stored_keys(:unsent).size == 1
}

test "only a click that closes a dialog makes the page wait, and the keys never have to" {
  tab = open_tab("/")
  for target in ["Album", css("#recent h2")] { tab.click(target) }
  tab.press("escape")
  tab.click("Scoop")
  expect is_on(tab, "Scoop")

  tab.click("Album")
  tab.press_in("Close", "enter")
  tab.click("Pin")
  expect is_on(tab, "Pin")

  for button in ["Album", "Close", "Scoop"] { tab.click(button) }
  expect is_on(tab, "Pin")
  tab.press_in("Pour", "enter")
  expect is_on(tab, "Pour")
}
