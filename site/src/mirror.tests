// The Mirror button and its key, on the page.
import test_tabs { BrowserTab, css, open_tab, wait }
import ./album { cubes_in, open_from }
import ./drawing { key_of }
import ./outline { Side, Stack }
import ./pile { Pile }
import ./shapes { Shape }
import ./viewer { Viewer, figure, is_on, link_from, pattern_in, rests_at }

with test_tabs

const refusal = "This outline isn't the same on both sides."

fn stacks_where(pile: Pile, is_wanted: fn(Stack) -> Bool) -> List<Stack> {
  side = pile.outline.side
  List.filled_by(side * side, at => Stack { x: at / side, y: at % side }).filter(is_wanted)
}

fn halves_match(pile: Pile) -> Bool {
  stacks_where(pile, one => pile.height(one) != pile.height(Stack { x: one.y, y: one.x }))
    .is_empty()
}

fn changes(before: Pile, after: Pile) -> List<Stack> {
  stacks_where(before, stack => before.height(stack) != after.height(stack))
}

// A pavement at Still that has reached Pinwheel, and then this shape. That leaves its stacks
// lopsided, and Recent empty.
fn by_way_of_pinwheel(shape: Shape, side: Side) -> Viewer {
  viewer = Viewer.still(side)
  viewer.reach("Pinwheel")
  viewer.reach(shape.label)
  viewer
}

test "the lopsided hexagon is mirrored once, and comes back from Recent" {
  set_time_limit(5m)
  viewer = by_way_of_pinwheel(:hexagon, 12)
  tab = viewer.tab
  before = pattern_in(tab)
  tab.click("Mirror")
  after = pattern_in(tab)
  expect viewer.shows("Hexagon", 872) and changes(before.pile, after.pile).size == 18
  for (x, y, was, now) in [
    (5, 2, 10, 12), (11, 2, 6, 4), (2, 5, 12, 12), (2, 11, 4, 4), (5, 5, 7, 7),
  ] {
    expect before.pile.height(Stack { x, y }) == was and after.pile.height(Stack { x, y }) == now
  }

  expect cubes_in(tab, "recent") == [864]
  tab.press("m")
  expect pattern_in(tab) == after and cubes_in(tab, "recent") == [864]
  open_from(tab, "recent", 1)
  expect rests_at(tab, before)
}

test "the M key mirrors a kept pattern, which stays in the album and out of Recent" {
  set_time_limit(5m)
  viewer = by_way_of_pinwheel(:hexagon, 12)
  tab = viewer.tab
  tab.click("Keep")
  tab.press("m")
  expect figure(tab, "cubes") == 872 and cubes_in(tab, "recent").is_empty()
  open_from(tab, "album", 1)
  expect figure(tab, "cubes") == 864
}

test "a mirrored heart keeps its outline, look and colors, and can be shared and drawn" {
  set_time_limit(5m)
  viewer = by_way_of_pinwheel(:heart, 36)
  tab = viewer.tab
  expect viewer.shows("Heart", 24_177)
  for button in ["Ribbons", "Dusk", "Mirror", "Save drawing"] { tab.click(button) }
  expect viewer.shows("Heart", 24_297) and is_on(tab, "Ribbons") and is_on(tab, "Dusk")
  expect key_of(tab.downloads()[0].text()) == ["972 top", "1,296 left", "1,296 right"]
  expect rests_at(open_tab(link_from(tab), browser: "friend"), pattern_in(tab))
}

test "a boiling butterfly is mirrored as it stands, and its halves part when it boils again" {
  set_time_limit(5m)
  viewer = Viewer.still(48)
  tab = viewer.tab
  viewer.reach("Butterfly")
  tab.click("Boil")
  wait(5s)

  // This many moves may be rounded to millions, which `figure` can't read.
  moves = tab.texts(css("#moves"))
  tab.click("Mirror")
  mirrored = pattern_in(tab).pile
  expect is_on(tab, "Still") and halves_match(mirrored)
  expect tab.texts(css("#moves")) == moves and moves != ["0"]

  tab.click("Boil")
  wait(2s)
  expect not halves_match(pattern_in(tab).pile)
  open_from(tab, "recent", 1)
  changed = changes(pattern_in(tab).pile, mirrored)
  expect not changed.is_empty() and changed.all(stack => stack.x > stack.y)
}

// Mirrors, and whatever was going on leaves the result alone.
fn expect_lasting_mirror(tab: BrowserTab, time: Duration) {
  tab.click("Mirror")
  mirrored = pattern_in(tab)
  wait(time)
  expect pattern_in(tab) == mirrored and halves_match(mirrored.pile)
  expect is_on(tab, "Still") and tab.count(css(".caption")) == 0
}

test "mirroring ends the tour, a shape that's on its way, a stream and a shake" {
  set_time_limit(5m)
  tab = Viewer.still(36).tab
  for (step, time) in [("Tour", 1s), ("Star", 300ms), ("g", 500ms), ("Shake", 500ms)] {
    before = pattern_in(tab)
    if step == "g" { tab.press(step) } else { tab.click(step) }
    wait(time)
    expect pattern_in(tab) != before
    expect_lasting_mirror(tab, 10s)
    expect tab.count(css(".held")) == 0
  }
}

test "no tour starts by itself after a mirroring, even one that changed no stack" {
  set_time_limit(5m)
  viewer = Viewer.boiling(12)
  expect halves_match(pattern_in(viewer.tab).pile) and is_on(viewer.tab, "Boil")
  expect_lasting_mirror(viewer.tab, 45s)
}

test "mirroring takes a knob or a stream from the pointer, which can then press again" {
  set_time_limit(5m)
  viewer = Viewer.still(12)
  tab = viewer.tab
  viewer.point_at(0.0, 0.0, each(12.0, 3.0))
  tab.pointer_down()
  tab.press("m")
  mirrored = figure(tab, "cubes")
  viewer.point_at(5.0, 5.0, 12.0)
  wait(1s)
  tab.pointer_up()
  expect viewer.shows("Hexagon", mirrored)
  viewer.hold_at(0.0, 0.0, 0.0, 0s)
  expect viewer.shows("Hexagon", mirrored + 1)
}

test "a pinwheel is refused, and boils on" {
  set_time_limit(5m)
  viewer = by_way_of_pinwheel(:pinwheel, 12)
  tab = viewer.tab
  tab.click("Boil")
  tab.click("Mirror")
  moves = figure(tab, "moves")
  wait(1s)
  expect tab.is_visible(refusal) and is_on(tab, "Boil") and figure(tab, "moves") > moves
  expect viewer.shows("Pinwheel", 864) and cubes_in(tab, "recent").is_empty()
}

test "a refusal leaves the tour, and a shape that's on its way, to carry on" {
  set_time_limit(5m)
  viewer = by_way_of_pinwheel(:pinwheel, 12)
  tab = viewer.tab
  tab.click("Hexagon")
  tab.click("Mirror")
  wait(1200ms)
  expect tab.is_visible(refusal) and pattern_in(tab).pile.outline == Shape.hexagon.outline(12)

  viewer.reach("Pinwheel")
  tab.click("Tour")
  tab.click("Mirror")
  expect tab.is_checked("Tour") and is_on(tab, "Boil")
}

// Each wait lets the last message go.
test "an outline that's made by the knobs is refused unless its bites match" {
  set_time_limit(5m)
  viewer = Viewer.still(12)
  tab = viewer.tab
  tab.click("Pin")
  viewer.drag((0.0, 12.0, 0.0), (4.0, 12.0, 4.0))
  tab.click("Mirror")
  expect tab.is_visible(refusal) and figure(tab, "cubes") == 865

  wait(4s)
  viewer.drag((12.0, 0.0, 0.0), (12.0, 4.0, 4.0))
  before = pattern_in(tab)
  tab.click("Mirror")
  expect not tab.is_visible(refusal) and figure(tab, "cubes") == 866 and pattern_in(tab) == before

  wait(4s)
  viewer.drag((0.0, 0.0, 12.0), (4.0, 2.0, 12.0))
  tab.click("Mirror")
  expect tab.is_visible(refusal)
}

// (5, 2) would rise to its twin's 12. (2, 11) is on the left, and (7, 4) matches its twin.
test "a pin whose stack would change refuses a mirroring and is marked, and no other pin does" {
  set_time_limit(5m)
  viewer = by_way_of_pinwheel(:hexagon, 12)
  tab = viewer.tab
  tab.click("Pin")
  for (x, y, z) in [(5.5, 2.5, 10.0), (2.5, 11.5, 4.0), (7.5, 4.5, 6.0)] {
    viewer.hold_at(x, y, z, 0s)
  }

  before = pattern_in(tab)
  tab.click("Drip")
  tab.click("Mirror")
  expect viewer.is_told_of_pin() and is_on(tab, "Drip") and pattern_in(tab) == before
  expect cubes_in(tab, "recent").is_empty()
  tab.click("Still")
  viewer.look()
  expect viewer.is_marked(5, 2, 10)
  expect viewer.pearl_hue(2, 11, 4) == :white and viewer.pearl_hue(7, 4, 6) == :white
  wait(3s)
  viewer.look()
  expect viewer.pearl_hue(5, 2, 10) == :white

  viewer.hold_at(5.5, 2.5, 10.0, 0s)
  tab.click("Mirror")
  pile = pattern_in(tab).pile
  expect pile.cubes == 872
  expect stacks_where(pile, stack => pile.is_pinned(stack))
    == [Stack { x: 2, y: 11 }, Stack { x: 7, y: 4 }]
}

test "the picture shows a mirroring at once" {
  set_time_limit(20m)
  viewer = by_way_of_pinwheel(:hexagon, 12)
  viewer.tab.click("Boundary")
  viewer.settle()
  expect viewer.count_cubes() == 864
  viewer.tab.click("Mirror")
  viewer.look()
  expect viewer.count_cubes() == 872
}
