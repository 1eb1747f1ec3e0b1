import ./outline { Corner }

// The heights of a small room, a row for each x.
pub fn rows(pile: Pile) -> List<Text> {
  side = pile.outline.side
  List.filled_by(side, x => List.filled_by(side, y => "{pile.height(Stack { x, y })}").join(" "))
}

pub fn small_pile() -> Pile { Pile.sloped(Outline.hexagon(4)) }

test "a new pile is an even slope, which half fills the room" {
  expect rows(small_pile()) == ["4 4 3 2", "4 3 2 1", "3 2 1 0", "2 1 0 0"]
  expect small_pile().cubes == 32
}

test "a cube is added only where the stairs still descend, and under the ceiling" {
  var pile = small_pile()
  expect pile.add(Stack { x: 1, y: 2 })
  expect not pile.add(Stack { x: 1, y: 2 })
  expect not pile.add(Stack { x: 3, y: 3 })
  expect not pile.add(Stack { x: 0, y: 0 })
  expect not pile.add(Stack { x: 4, y: 0 })
  expect rows(pile) == ["4 4 3 2", "4 3 3 1", "3 2 1 0", "2 1 0 0"]
  expect pile.cubes == 33
}

test "a cube is removed only if nothing leans on it" {
  var pile = small_pile()
  expect pile.remove(Stack { x: 1, y: 1 })
  expect not pile.remove(Stack { x: 1, y: 1 })
  expect not pile.remove(Stack { x: 0, y: 0 })
  expect not pile.remove(Stack { x: 3, y: 3 })
  expect rows(pile) == ["4 4 3 2", "4 2 2 1", "3 2 1 0", "2 1 0 0"]
  expect pile.cubes == 31
}

test "a pinned stack neither takes a cube nor gives one, until it's unpinned" {
  var pile = small_pile()
  stack = Stack { x: 1, y: 1 }
  pile.set_pin(stack, true)
  expect not pile.add(stack) and not pile.remove(stack)
  pile.set_pin(stack, false)
  expect pile.add(stack)
}

test "a cube moves only to a neighbor, and a refused move puts it back" {
  var pile = small_pile()
  expect not pile.move(Stack { x: 0, y: 3 }, Stack { x: 3, y: 0 })
  expect not pile.move(Stack { x: 1, y: 1 }, Stack { x: 1, y: 2 })
  expect pile == small_pile()
  expect pile.move(Stack { x: 1, y: 2 }, Stack { x: 2, y: 1 })
  expect rows(pile) == ["4 4 3 2", "4 3 1 1", "3 3 1 0", "2 1 0 0"]
}

test "a cube is tossed any distance, but not onto its own stack, an overhang or a pin" {
  var pile = small_pile()
  (left, right) = (Stack { x: 0, y: 3 }, Stack { x: 3, y: 0 })
  expect not pile.toss(left, left) and not pile.toss(left, Stack { x: 3, y: 3 })
  expect pile == small_pile()
  expect pile.toss(left, right)
  expect rows(pile) == ["4 4 3 1", "4 3 2 1", "3 2 1 0", "3 1 0 0"]

  pile.set_pin(left, true)
  before = copy pile
  expect not pile.toss(right, left) and pile == before
}

test "reshaping fills and trims just the stacks that the bites reach" {
  var pile = small_pile()
  expect pile.reshape(pile.outline.with_bite(:top, 2, 2).with_bite(:bottom, 2, 2))
  expect rows(pile) == ["4 4 3 2", "4 4 2 1", "3 2 0 0", "2 1 0 0"]
  expect pile.cubes == 32
  expect not pile.remove(Stack { x: 1, y: 1 }) and not pile.add(Stack { x: 2, y: 2 })
}

test "a pin refuses the bite that would change its stack, and no other" {
  var pile = small_pile()
  pile.set_pin(Stack { x: 1, y: 1 }, true)
  before = copy pile
  expect not pile.reshape(pile.outline.with_bite(:top, 2, 2))
  expect pile == before
  expect pile.reshape(pile.outline.with_bite(:bottom, 2, 2))
  expect pile.cubes == 31
}

// (1, 2) is on the left, and (3, 0) is on the right.
pub fn lopsided_pile() -> Pile {
  var pile = small_pile()
  expect pile.add(Stack { x: 1, y: 2 }) and pile.add(Stack { x: 3, y: 0 })
  expect pile.add(Stack { x: 2, y: 2 })
  expect rows(pile) == ["4 4 3 2", "4 3 3 1", "3 2 2 0", "3 1 0 0"]
  pile
}

test "mirroring raises and lowers the stacks on the right to their twins' heights" {
  var pile = lopsided_pile()
  expect pile.outline.is_symmetric() and pile.mirror()
  expect rows(pile) == ["4 4 3 2", "4 3 3 1", "3 3 2 0", "2 1 0 0"] and pile.cubes == 35
}

test "a pin refuses a mirroring only if its own stack would change, and isn't copied" {
  (x, y) = (each(0..4), each(0..4))
  var pile = lopsided_pile()
  pile.set_pin(Stack { x, y }, true)
  before = copy pile
  is_in_way = (x, y) == (2, 1) or (x, y) == (3, 0)
  expect pile.outline.is_symmetric() and pile.mirror() != is_in_way
  expect (pile == before) == is_in_way
  expect pile.is_pinned(Stack { x, y }) and pile.pin_count() == 1
}

fn unpinned(heights: [List<Int>]) -> List<Row> {
  heights.map(row => Row { heights: row, pins: List.filled(row.size, false) })
}

test "a pile is made from its rows, and its pins hold" {
  given = [
    Row { heights: [2, 1], pins: [false, true] },
    Row { heights: [2, 0], pins: [false, false] },
  ]
  var pile = Pile.of(Outline.hexagon(2), given) else panic("these are stairs")
  expect rows(pile) == ["2 1", "2 0"] and pile.cubes == 5 and pile.pin_count() == 1
  expect not pile.remove(Stack { x: 0, y: 1 }) and pile.remove(Stack { x: 1, y: 0 })
}

test "rows that break the stairs, leave the room or don't cover the floor make no pile" {
  cases: List<List<List<Int>>> = [
    [[1, 0], [2, 0]],
    [[1, 2], [0, 0]],
    [[3, 0], [0, 0]],
    [[1, 0], [0, -1]],
    [[1, 0], [0]],
    [[1, 0]],
    [[1, 0], [0, 0], [0, 0]],
  ]
  for heights in cases {
    expect Pile.of(Outline.hexagon(2), unpinned(heights)) is none
  }
}

test "rows that a bite would change make no pile" {
  level = unpinned([[1, 1], [1, 1]])
  expect Pile.of(Outline.hexagon(2), level) is not none
  expect Pile.of(Outline.hexagon(2).with_bite(each(Corner.top, :bottom), 1, 1), level) is none
}
