import test_tabs { BrowserTab, css, open_tab, role, wait }
import ./album { cubes_in }
import ./dice { Dice }
import ./viewer { Viewer, figure, is_on, messages_in, still_without_gpu }

with test_tabs

test "the arrow keys pour and scoop a handful" {
  tab = open_tab("/")
  tab.press("up")
  expect figure(tab, "cubes") == 23_561
  tab.press("down")
  tab.press("down")
  expect figure(tab, "cubes") == 23_095
}

test "letting go of Shift before the arrow pours nothing, and an arrow that's held alone repeats" {
  tab = open_tab("/")
  for arrow in ["up", "down"] {
    for key in ["shift", arrow] { tab.key_down(key) }
    tab.key_up("shift")
    for _ in 0..3 { tab.key_repeat(arrow) }
    tab.key_up(arrow)
    expect figure(tab, "cubes") == 23_328
  }

  tab.key_down("up")
  expect figure(tab, "cubes") == 23_561
  tab.key_repeat("up")
  expect figure(tab, "cubes") == 23_794
}

// Keys go down and come up in any order, and also while Help is open and keeps them from the page.
test "an arrow pours or scoops just when it went down without Shift, and Shift isn't held" {
  set_time_limit(5m)
  tab = still_without_gpu(12)
  var dice = Dice(u32(each(0..4))), cubes = 864, is_in_help = false

  // For each key that's down, whether Shift was when it went down.
  var held = Map<Text, Bool>()
  for _ in 0..150 {
    key = ["shift", "up", "down"][dice.below(3)]
    if dice.below(if is_in_help { 4 } else { 12 }) == 0 {
      if is_in_help { tab.press_in("Close", "enter") } else { tab.click("Help") }
      is_in_help = not is_in_help
    } else if held.has(key) and (key == "shift" or dice.below(3) == 0) {
      tab.key_up(key)
      _ = held.swap_remove(key)
    } else {
      if held.has(key) { tab.key_repeat(key) } else { tab.key_down(key) }
      is_shifted = held.has("shift")
      began_shifted = held.get_or_insert(key, is_shifted)
      if key != "shift" and not (began_shifted or is_shifted or is_in_help) {
        cubes += if key == "up" { 8 } else { -8 }
      }
    }

    expect figure(tab, "cubes") == cubes
  }
}

fn hold_through_repeats(tab: BrowserTab, key: Str) {
  tab.key_down(key)
  for _ in 0..3 { tab.key_repeat(key) }
  tab.key_up(key)
}

test "X and K act once, however long they're held" {
  tab = still_without_gpu(12)
  hold_through_repeats(tab, "x")
  expect figure(tab, "cubes") == 865
  hold_through_repeats(tab, "k")
  expect messages_in(tab) == ["Kept. It's first in your album."] and cubes_in(tab, "album") == [865]
}

test "the handful that fills the room says so, and the next ones add no cube or message" {
  set_time_limit(2m)
  tab = still_without_gpu(12)
  tab.press("x")
  for _ in 0..107 { tab.press("up") }
  expect figure(tab, "cubes") == 1721 and messages_in(tab).is_empty()
  for _ in 0..3 {
    tab.press("up")
    expect figure(tab, "cubes") == 1728
    expect messages_in(tab) == ["No stack has room for another cube."]
  }

  tab.press("down")
  expect figure(tab, "cubes") == 1720
}

test "keys go round the choices, and the panel follows them" {
  tab = open_tab("/")
  for key in ["h", "l", "l", "c", "c", "c", "c", "p", "b"] { tab.press(key) }
  expect tab.texts(css("button[aria-pressed=true]")).filter(text => not text.is_empty())
    == ["Scoop", "Still", "Ribbons", "36"]
  expect is_on(tab, "Harbor")
  expect not tab.is_checked("Boundary")
}

test "the help explains the corners, Mirror and the album, and lists the keys" {
  tab = open_tab("/")
  tab.click("Help")
  expect tab.has_text(role(:dialog), "Why do the corners freeze?")
  expect tab.has_text(role(:dialog), "Pour in a handful")
  expect tab.has_text(role(:dialog), "Mirror makes the right half the mirror image of the left")
  expect tab.has_text(role(:dialog), "Mirror the left half onto the right")
  for words in ["Keep the pattern", "Album", "Recent", "Copy link", "Save drawing"] {
    expect tab.has_text(role(:dialog), words)
  }

  tab.click("Close")
  expect tab.count(role(:dialog)) == 0
}

test "the help opens at its title, in a window that's too short for all of it" {
  tab = open_tab("/")
  tab.resize(1000, 500)
  tab.press("?")
  expect tab.bounding_box(css("dialog h2")).y > 0.0
}

// The shapes that six presses of the key come to, with a pin on the stack at (x, y).
fn shapes_reached_past_pin(x: Int, y: Int) -> Set<Shape> {
  viewer = Viewer.still(12, pins: [(x, y)])
  var reached = Set<Shape>()
  for _ in Shape.all {
    viewer.tab.press("o")
    wait(2s)
    for shape in Shape.all {
      if is_on(viewer.tab, shape.label) { reached.add(shape) }
    }
  }

  reached
}

test "the key for the next outline goes round all those that the pins allow" {
  set_time_limit(5m)
  ((x, y), allowed) = each(
    ((3, 4), Set.of([Shape.hexagon, :trefoil, :star, :pinwheel])),
    ((8, 8), Set.of([Shape.hexagon, :heart, :pinwheel])),
  )
  expect shapes_reached_past_pin(x, y) == allowed
}

// Between them, these pins refuse every shape but the hexagon.
test "when the pins refuse every other outline, the key says why and changes nothing" {
  set_time_limit(5m)
  viewer = Viewer.still(12, pins: [(5, 5), (8, 8), (2, 5)])
  viewer.tab.press("o")
  wait(1s)
  viewer.look()
  expect viewer.shows("Hexagon", 864) and viewer.is_told_of_pin()
  expect viewer.is_marked(5, 5, 7) and viewer.pearl_hue(8, 8, 1) == :white
}

test "a stack can be pinned and unpinned by the keyboard alone" {
  tab = open_tab("/")
  for key in ["h", "h", "x"] { tab.press(key) }
  expect tab.screen().contains("Unpin 1")
  tab.press("x")
  expect not tab.screen().contains("Unpin")
}

// The cursor starts in the middle. It steps across by a row of tiles, and down by half an edge.
data Steps { across: Int, down: Int }

fn walk(tab: BrowserTab, from: Steps, to: Steps) {
  for _ in from.across..to.across { tab.press("shift+right") }
  for _ in to.across..from.across { tab.press("shift+left") }
  for _ in from.down..to.down { tab.press("shift+down") }
  for _ in to.down..from.down { tab.press("shift+up") }
}

fn Viewer.point_at_steps(self, steps: Steps) {
  @point_at(F64(steps.across), 0.0, F64(steps.across - steps.down) / 2.0)
}

// The last stroke starts on the knob at the bottom.
test "a stroke does the same by the keys as by the mouse, with each tool and on a knob" {
  set_time_limit(5m)
  (tool, from, to) = each(
    ("Pour", Steps { across: -5, down: 1 }, Steps { across: -5, down: 1 }),
    ("Scoop", Steps { across: 4, down: -3 }, Steps { across: 4, down: -3 }),
    ("Pin", Steps { across: -5, down: 0 }, Steps { across: 5, down: 0 }),
    ("Pour", Steps { across: 0, down: 24 }, Steps { across: 0, down: 12 }),
  )
  var outcomes = List<(Int, Text)>()
  viewer = Viewer.still(12)
  tab = viewer.tab
  tab.click(tool)
  for is_by_keys in [false, true] {
    tab.click("Start over with a side of 12")
    if is_by_keys {
      walk(tab, Steps { across: 0, down: 0 }, from)
      tab.press("g")
      walk(tab, from, to)
      wait(1s)
      tab.press("g")
    } else {
      viewer.point_at_steps(from)
      tab.pointer_down()
      viewer.point_at_steps(to)
      wait(1s)
      tab.pointer_up()
    }

    wait(1s)
    outcomes.push((figure(tab, "cubes"), tab.texts(css("button", showing: "Unpin")).join("")))
  }

  expect outcomes[0] != (864, "") and outcomes[1] == outcomes[0]
}
