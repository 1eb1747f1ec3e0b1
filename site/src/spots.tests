import ./dice { Dice }
import ./glimpses { seconds_apart }
import ./outline { Outline }
import ./pile { Pile }
import ./pouring { flow_near }
import ./plane { for_each_vertex }
import ./shuffle { shake, shuffle }
import ./tiling

test "a stack eases through each glimpse in turn, and rests at each" {
  column = Column { older: 2, previous: 3, latest: 1 }
  times: List<F32> = [-1, -0.75, -0.25, 0, 0.25, 0.75]
  expect times.map(time => column.height_at(time)) == [2, 2.5, 3, 3, 2, 1]
}

test "at rest, the levels that are drawn are those of the proved tiling" {
  var pile = Pile.sloped(Outline.hexagon(each(5, longest_side))), dice = Dice(1), spots = Spots()
  _ = shuffle(edit pile, edit dice, 20_000)
  spots.load(Glimpses(pile))
  spots.animate(0.3, 0)
  drawn = for_each_vertex((u, v) => spot_at(spots.grid, vec2(F32(u), F32(v))).level)
  expect drawn == for_each_vertex((u, v) => F32(tiling.level(pile, u, v)))
}

// The height that a stack is drawn with. The walls go on up, and the floor goes on out.
pub fn drawn_height(spots: Spots, x: Int, y: Int) -> F32 {
  if x < 0 or y < 0 { return 1000 }
  if max(x, y) >= longest_side { 0 } else { spots.shown.at(x, y) }
}

// Three glimpses that are far apart: a shaken pile, a heap that's poured on it, and its slump.
pub fn busy_glimpses(outline: Outline) -> Glimpses {
  var pile = Pile.sloped(outline), dice = Dice(1)
  _ = shake(edit pile, edit dice, 20_000)
  var glimpses = Glimpses(pile)
  for _ in 0..outline.side * 4 { _ = flow_near(edit pile, vec2(2, 1), :pour) }
  glimpses.step(pile, seconds_apart)
  _ = shake(edit pile, edit dice, 20_000)
  glimpses.step(pile, seconds_apart)
  glimpses
}

test "in motion, the stacks are drawn as stairs, each within the heights that it was seen at" {
  set_time_limit(2m)
  side = each(12, 24, 36, 48)
  glimpses = busy_glimpses(Outline.hexagon(side))
  var spots = Spots(), sliding = 0
  spots.load(glimpses)
  for tenth in 0..10 {
    spots.animate(F32(tenth) / 10, F32(tenth) * 6)
    for at in 0..side * side {
      (x, y) = (at / side, at % side)
      drawn = drawn_height(spots, x, y)
      expect drawn >= drawn_height(spots, x + 1, y) and drawn >= drawn_height(spots, x, y + 1)

      stack = Stack { x, y }
      (a, b, c) = (
        glimpses.older.height(stack),
        glimpses.previous.height(stack),
        glimpses.latest.height(stack),
      )
      expect F32(min(a, min(b, c))) - 0.001 < drawn < F32(max(a, max(b, c))) + 0.001
      sliding += Int((drawn - drawn.round()).abs() > 0.01)
    }
  }

  expect sliding > side * side
}

test "the picture doesn't jump when a glimpse is taken, and comes to rest on a pile that's still" {
  var glimpses = busy_glimpses(Outline.hexagon(12)), spots = Spots()
  pile = copy glimpses.latest
  for _ in 0..2 {
    spots.load(glimpses)
    spots.animate(1, 5)
    before = List.filled_by(144, at => drawn_height(spots, at / 12, at % 12))
    glimpses.step(pile, seconds_apart)
    spots.load(glimpses)
    spots.animate(0, 5)
    for at, height in before {
      expect (drawn_height(spots, at / 12, at % 12) - height).abs() < 0.001
    }
  }

  for at in 0..144 {
    (x, y) = (at / 12, at % 12)
    expect drawn_height(spots, x, y) == F32(pile.height(Stack { x, y }))
  }
}
