// Shuffling. A move and its reverse are tried equally often, so in the long run every pile that the
// moves can reach is equally likely. Nothing here favors the corners: they freeze by themselves.
import ./dice { Dice }
import ./outline { Place, Stack }
import ./pile { Pile, keeps_pins }

const steps_x = [1, 1, 0, -1, -1, -1, 0, 1]
const steps_y = [0, 1, 1, 1, 0, -1, -1, -1]

// Tries random moves between neighbors, and returns how many of them were allowed.
pub fn shuffle(edit pile: Pile, edit dice: Dice, tries: Size) -> Size {
  claim pile.cubes == old pile.cubes and pile.outline == old pile.outline
  claim keeps_pins(old pile, pile)

  // Cubes move only between neighbors.
  claim never uses Pile.add except [Pile.move]
  claim never uses Pile.remove except [Pile.move]

  side = pile.outline.side
  var moves = 0
  for _ in 0..tries {
    // Most tries end at the first test, and asking it here is much quicker than a refused move.
    (x, y) = (dice.below(side), dice.below(side))
    if not pile.has_loose_cube_on(Stack { x, y }) { continue }

    way = dice.below(8)
    to_x = Place.of(x + steps_x[way]) else continue
    to_y = Place.of(y + steps_y[way]) else continue
    if pile.move(Stack { x, y }, Stack { x: to_x, y: to_y }) { moves += 1 }
  }

  moves
}

pub data Toss { from: Stack, to: Stack }

// A sheer block can jam the shuffle for good, as no neighbor can take the cube at its corner.
// Shaking frees it, by tossing cubes between any two stacks. This returns the last toss that was
// allowed.
pub fn shake(edit pile: Pile, edit dice: Dice, tries: Size) -> Toss? {
  claim pile.cubes == old pile.cubes and pile.outline == old pile.outline
  claim keeps_pins(old pile, pile)

  side = pile.outline.side
  var last: Toss? = none
  for _ in 0..tries {
    from = Stack { x: dice.below(side), y: dice.below(side) }
    if not pile.has_loose_cube_on(from) { continue }

    to = Stack { x: dice.below(side), y: dice.below(side) }
    if pile.has_room_on(to) and pile.toss(from, to) { last = Toss { from, to } }
  }

  last
}
