import math { tau }
import shading { direction, vec2 }
import test_tabs { css, wait }
import ./cursor { Cursor }
import ./dice { Dice }
import ./knobs { knob_place }
import ./outline { Outline, Stack, any_outline }
import ./pins { pins_of }
import ./plane { place_of, row_gap }
import ./rim { polygon_of }
import ./tiling { Triangle, is_paved }
import ./viewer { Viewer, figure, pattern_in }

type Gesture = press(Tool, i8, i8) | move(i8, i8) | release | pause

// Gestures reach well outside the pavement, and onto its knobs.
test "whatever a hand does, a stack keeps its height for as long as it's pinned" (
  gestures: List<Gesture>,
) {
  var world = World(Outline.hexagon(4), :boil, 1), hand = Hand()
  world.set_pin_near(vec2(0, 0), true)
  for gesture in gestures {
    before = copy world.pile
    match gesture {
      :press(tool, x, y) => _ = hand.press(edit world, vec2(F32(x), F32(y)) / 20, tool)
      :move(x, y) => _ = hand.move_to(edit world, vec2(F32(x), F32(y)) / 20)
      :release => hand.release()
      :pause => _ = hand.hold(edit world, 2)
    }

    for at in 0..16 {
      stack = Stack { x: at / 4, y: at % 4 }
      if before.is_pinned(stack) { expect world.pile.height(stack) == before.height(stack) }
    }
  }
}

// A place that's up to `reach` across and down from another.
fn around(place: Vec2, reach: F32, edit dice: Dice) -> Vec2 {
  place + vec2(dice.fraction() - 0.5, dice.fraction() - 0.5) * (2 * reach)
}

// An outline of any size on offer, and the one corner that it has a bite at.
fn bitten_once(edit dice: Dice) -> (Outline, Corner) {
  (side, corner) = (12 + 12 * dice.below(4), Corner.all[dice.below(6)])
  (Outline.hexagon(side).with_bite(corner, dice.below(side / 2), dice.below(side / 2)), corner)
}

// Each stroke ends where the next begins, so a light that a stroke leaves behind is tried too.
test "around any knob, a press means the pin or the knob that's seen there, and lit" (seed: u32) {
  set_time_limit(3m)
  var dice = Dice(seed), hand = Hand()
  (outline, corner) = bitten_once(edit dice)
  side = outline.side
  var world = World(outline, :still, seed)
  knob = knob_place(outline, corner)
  for _ in 0..4 { world.set_pin_near(around(knob, 2, edit dice), true) }

  var place = knob
  _ = hand.move_to(edit world, place)
  for _ in 0..12 {
    (tool, before) = (Tool.all[dice.below(3)], copy world.pile)
    drawn = pins_of(before, none).last_where(pin => pin.color_at(place, 0.0001).a >= 0.5)
    reach = F32(side) / (if tool == :pin { 20 } else { 10 })
    means_knob = (place - knob).length() < reach and not (tool == :pin and drawn is not none)
    expect hand.corner(before, tool) == if means_knob { some(corner) } else { none }

    _ = hand.press(edit world, place, tool)
    expect (hand.grip is :dragging(_)) == means_knob
    if tool == :pin and drawn is some(pin) {
      expect pins_of(world.pile, none) == pins_of(before, none).filter(other => other != pin)
    }

    if means_knob { hand.release() }
    place = around(knob, reach * 1.2, edit dice)
    _ = hand.move_to(edit world, place)
    hand.release()
  }
}

// How far a place is from the edges of the paved triangles, or 2 if none is nearer than that.
fn gap_to_tiles(outline: Outline, place: Vec2) -> F32 {
  var least: F32 = 2
  for u in -outline.side..outline.side {
    for v in -outline.side..outline.side {
      point = vec2(F32(u), F32(v))
      if (place_of(point) - place).length() > 3 { continue }
      for (points_right, third) in [(true, vec2(1, 0)), (false, vec2(0, 1))] {
        if not is_paved(outline, Triangle { u, v, points_right }) { continue }
        for step in 0..=20 {
          share = F32(step) / 20
          for offset in [vec2(share, share), third * share, third + (1 - third) * share] {
            least = min(least, (place_of(point + offset) - place).length())
          }
        }
      }
    }
  }

  least
}

// The presses crowd round the outline's points. Bites are often as wide as they can be, since two
// that meet make the sharpest point.
test "a press pours or scoops just if it's within a tile of the pavement, wherever it then goes" (
  seed: u32,
) {
  set_time_limit(3m)
  var dice = Dice(seed)
  outline = any_outline(4 + 2 * dice.below(11), edit dice, often_widest: true)
  (start, points) = (World(outline, :boil, seed), polygon_of(outline))
  for k in 0..8 {
    var world = copy start, hand = Hand()
    place = around(points[dice.below(points.size)], if k == 0 { 40 } else { 2 }, edit dice)
    (tool, gap) = (Tool.all[dice.below(2)], gap_to_tiles(outline, place))
    refusal = hand.press(edit world, place, tool)
    if hand.corner(world.pile, tool) is not none { continue }
    if gap < 0.99 {
      expect (world.pile.cubes - start.pile.cubes).abs() == 1 or refusal is not none
    }

    if gap < 1.01 { continue }

    _ = hand.move_to(edit world, Vec2.zero())
    _ = hand.hold(edit world, 2)
    expect world.pile == start.pile and not world.is_shaking() and refusal is none
  }
}

// The pointer goes from one place for the knob to another, and misses each by a slip. The first
// move is only a slip.
test "a knob moves as far as the pointer has, wherever it was taken hold of" (seed: u32) {
  set_time_limit(3m)
  var dice = Dice(seed), hand = Hand()
  (outline, corner) = bitten_once(edit dice)
  side = outline.side
  var world = World(outline, :still, seed), goal = outline
  pressed = around(knob_place(outline, corner), F32(side) * 0.07, edit dice)
  _ = hand.press(edit world, pressed, :pour)
  for k in 0..4 {
    moved = knob_place(goal, corner) - knob_place(outline, corner)
    _ = hand.move_to(edit world, pressed + moved + direction(dice.fraction() * tau) / 3)
    expect world.pile.outline == goal
    if k == 0 { expect world.pile == Pile.sloped(outline) }
    goal = outline.with_bite(corner, dice.below(side / 2 + 1), dice.below(side / 2 + 1))
  }
}

// One step of the cursor is halfway between two places for a knob, and either is half a tile off.
test "a step of the cursor takes a knob to a nearest place, wherever it was taken hold of" {
  (corner, (across, down)) = (Corner.all[each(0..6)], each((1, 0), (-1, 0), (0, 1), (0, -1)))
  outline = Outline.hexagon(36).with_bite(corner, each(1, 9, 17), each(3, 14))
  (start, knob) = (World(outline, :still, 1), knob_place(outline, corner))
  on_knob = Cursor().moved(
    (knob.x / row_gap).round().to_int_clamped(-36, 36),
    (knob.y * 2).round().to_int_clamped(-72, 72),
    36,
  )
  for aside in -3..=3 {
    var world = copy start, hand = Hand()
    pressed = on_knob.moved(aside, 0, 36)
    _ = hand.press(edit world, pressed.place(), :pour)
    moved = pressed.moved(across, down, 36).place()
    _ = hand.move_to(edit world, moved)
    expect (knob_place(world.pile.outline, corner) - knob - (moved - pressed.place())).length()
      < 0.51
  }
}

test "a tap pours one cube, and holding pours a stream, all of which are in the picture"
    with test_tabs {
  set_time_limit(5m)
  viewer = Viewer.boiling(12)
  viewer.tab.click("Boundary")
  viewer.hold_at(3.0, 0.0, 0.0, 0s)
  expect figure(viewer.tab, "cubes") == 865

  viewer.hold_at(3.0, 0.0, 0.0, 2s)
  viewer.settle()
  expect 910 < figure(viewer.tab, "cubes") < 950
  expect viewer.count_cubes() == figure(viewer.tab, "cubes")
}

test "holding on the bare background or in a bite changes nothing, but a click by the rim does"
    with test_tabs {
  set_time_limit(5m)
  viewer = Viewer.still(36)
  (tab, canvas) = (viewer.tab, viewer.tab.bounding_box(css("canvas")))
  for tool in ["Pour", "Scoop"] {
    tab.click(tool)
    tab.point_at(css("canvas"), canvas.width - 2.0, canvas.height - 2.0)
    tab.pointer_down()
    wait(1s)
    tab.pointer_up()
    expect figure(tab, "cubes") == 23_328
  }

  viewer.reach("Heart")
  heart = pattern_in(tab)
  for tool in ["Pour", "Scoop"] {
    tab.click(tool)
    viewer.hold_at(9.0, 9.0, 36.0, 1s)
    expect figure(tab, "cubes") == 24_297 and pattern_in(tab) == heart
  }

  tab.click("Start over with a side of 12")
  for (tool, cubes) in [("Pour", 865), ("Scoop", 864)] {
    tab.click(tool)
    Viewer { tab, side: 12 }.hold_at(6.5, 0.5, 11.0, 0s)
    expect figure(tab, "cubes") == cubes
  }
}

test "a press outside, by the mouse or the keys, ends the tour and starts no shake or stream"
    with test_tabs {
  set_time_limit(5m)
  viewer = Viewer.boiling(12)
  tab = viewer.tab
  tab.click("Tour")
  if each(false, true) {
    for _ in 0..12 { tab.press("shift+left") }
    for _ in 0..24 { tab.press("shift+up") }
    for key in ["x", "g"] { tab.press(key) }
    for _ in 0..24 { tab.press("shift+down") }
  } else {
    viewer.point_at(-7.0, 7.0, 0.0)
    tab.pointer_down()
    viewer.point_at(0.0, 0.0, 0.0)
  }

  wait(1s)
  expect figure(tab, "cubes") == 864 and tab.count(css(".busy")) == 0
  expect not tab.is_checked("Tour")
}

// Whether there's anything bright in a patch of the dark, to the left of the pavement.
fn has_cubes_beside(viewer: Viewer) -> Bool {
  List.filled_by(8, k => viewer.hue_at(-6.8, 6.8, 6.0 - F64(k) * 0.1)).any(hue => hue != :dark)
}

test "poured cubes are seen to fall, even once the stream is dragged off the pavement"
    with test_tabs {
  set_time_limit(5m)
  viewer = Viewer.boiling(12)
  viewer.point_at(0.0, 0.0, 0.0)
  viewer.tab.pointer_down()
  viewer.point_at(-6.8, 6.8, 0.0)
  wait(1500ms)
  viewer.look()
  expect has_cubes_beside(viewer)

  viewer.tab.pointer_up()
  viewer.settle()
  expect not has_cubes_beside(viewer)
}

test "scooping empties the room to its walls and floor, and then is refused" with test_tabs {
  set_time_limit(5m)
  viewer = Viewer.still(12)
  viewer.tab.click("Scoop")
  viewer.hold_at(0.0, 0.0, 0.0, 22s)
  expect figure(viewer.tab, "cubes") == 0
  expect viewer.tab.has_text(css(".toasts"), "No stack has a cube to spare.")

  viewer.tab.click("Boundary")
  viewer.settle()
  expect viewer.hue_at(3.5, 3.5, 0.0) == :gold
  expect viewer.hue_at(3.5, 0.0, 3.5) == :red and viewer.hue_at(0.0, 3.5, 3.5) == :blue
}
