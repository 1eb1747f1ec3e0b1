import ./dice { Dice }

// An outline with a random bite at each corner. With `often_widest`, about half of the bites' edges
// are as long as they can be.
pub fn any_outline(side: Side, edit dice: Dice, often_widest: Bool = false) -> Outline {
  limit = if often_widest { side } else { side / 2 + 1 }
  var outline = Outline.hexagon(side)
  for corner in Corner.all {
    outline = outline.with_bite(corner, dice.below(limit), dice.below(limit))
  }

  outline
}

// The limits of the stacks of a small room, a row for each x, as in "0-4".
fn limits(outline: Outline) -> List<Text> {
  List.filled_by(outline.side, x => {
    row = List.filled_by(outline.side, y => Stack { x, y })
    row.map(stack => "{outline.least(stack)}-{outline.most(stack)}").join(" ")
  })
}

fn bitten_at(corner: Corner) -> List<Text> { limits(Outline.hexagon(4).with_bite(corner, 1, 2)) }

const free = "0-4 0-4 0-4 0-4"

test "a hexagon lets each of its stacks have any height, and has no room outside it" {
  expect limits(Outline.hexagon(4)) == [free, free, free, free]
  expect Outline.hexagon(4).most(Stack { x: 4, y: 0 }) == 0
}

test "three of the corners fill a block of the room" {
  expect bitten_at(:top) == ["4-4 0-4 0-4 0-4", "4-4 0-4 0-4 0-4", free, free]
  expect bitten_at(:lower_right) == List.filled(4, Text("1-4 1-4 0-4 0-4"))
  expect bitten_at(:lower_left) == ["2-4 2-4 2-4 2-4", free, free, free]
}

test "the other three close a block off" {
  expect bitten_at(:bottom) == [free, free, "0-4 0-4 0-4 0-0", "0-4 0-4 0-4 0-0"]
  expect bitten_at(:upper_right) == [free, free, free, "0-2 0-2 0-2 0-2"]
  expect bitten_at(:upper_left) == List.filled(4, Text("0-4 0-4 0-3 0-3"))
}

test "an outline is the same on both sides if its bites face each other, or have no depth" {
  hexagon = Outline.hexagon(12)
  for (left, right) in [(Corner.upper_left, Corner.upper_right), (:lower_left, :lower_right)] {
    bitten = hexagon.with_bite(left, 2, 4)
    expect not bitten.is_symmetric() and not bitten.with_bite(right, 2, 4).is_symmetric()
    expect bitten.with_bite(right, 4, 2).is_symmetric()
  }

  for corner in [Corner.top, :bottom] {
    expect hexagon.with_bite(corner, 4, 4).is_symmetric()
    expect not hexagon.with_bite(corner, 2, 4).is_symmetric()
  }

  expect Corner.all.all(corner => hexagon.with_bite(corner, 0, 5).is_symmetric())
}

test "a bite stops at the corner, and at the middle of a side" {
  expect Outline.hexagon(9).with_bite(:top, -3, 70).bite(:top) == Bite { before: 0, after: 4 }
}

test "a bite that changes its shape shrinks before it grows" {
  goal = Outline.hexagon(12).with_bite(:top, 4, 5)
  var outline = Outline.hexagon(12).with_bite(:top, 6, 3), bites = List<(Int, Int)>()
  while outline != goal {
    outline = outline.step_toward(goal)
    bites.push((outline.bite(:top).before, outline.bite(:top).after))
  }

  expect bites == [(5, 3), (4, 3), (4, 4), (4, 5)]
}
