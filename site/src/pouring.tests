import shading { vec2 }
import ./outline { Outline }
import ./pile { rows, small_pile }

test "a cube goes to the nearest stack that has room, and comes from the nearest that's loose" {
  var pile = small_pile()
  expect flow_near(edit pile, vec2(9, -1), :pour) == Stack { x: 3, y: 0 }
  expect flow_near(edit pile, vec2(0, -9), :scoop) == Stack { x: 0, y: 1 }
  expect rows(pile) == ["4 3 3 2", "4 3 2 1", "3 2 1 0", "3 1 0 0"]
}

test "pouring fills the room and scooping empties it, up to what a pin holds" {
  var pile = small_pile()
  pile.set_pin(Stack { x: 1, y: 2 }, true)
  while flow_near(edit pile, Vec2.zero(), :pour) is not none {}
  expect rows(pile) == ["4 4 4 4", "4 4 2 2", "4 4 2 2", "4 4 2 2"]
  while flow_near(edit pile, Vec2.zero(), :scoop) is not none {}
  expect rows(pile) == ["2 2 2 0", "2 2 2 0", "0 0 0 0", "0 0 0 0"]
}
