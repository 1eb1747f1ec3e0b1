import ./dice { Dice }
import ./shuffle { shuffle }

pub fn paved_triangles(outline: Outline) -> List<Triangle> {
  var found = List<Triangle>()
  for u in -reach..reach {
    for v in -reach..reach {
      found.push(Triangle { u, v, points_right: true })
      found.push(Triangle { u, v, points_right: false })
    }
  }

  found.filter(triangle => is_paved(outline, triangle))
}

// How many right, left and top faces there are inside the outline.
fn count_tiles(pile: Pile) -> List<Int> {
  var halves = Map<Tile, Int>()
  for triangle in paved_triangles(pile.outline) {
    halves.get_or_insert(tile_at(pile, triangle), 0) += 1
  }

  expect halves.all((_, count) => count == 2)
  Face.all.map(face => halves.count((tile, _) => tile.face == face))
}

test "the smallest room flips between its two pavements" {
  var pile = Pile.sloped(Outline.hexagon(1))
  upper = Triangle { u: -1, v: -1, points_right: true }
  expect tile_at(pile, upper) == Tile { cube: Cube { x: 0, y: -1, z: 0 }, face: :left }
  expect pile.add(Stack { x: 0, y: 0 })
  expect tile_at(pile, upper) == Tile { cube: Cube { x: 0, y: 0, z: 0 }, face: :top }
}

test "a shuffled hexagon has as many tiles of each kind as its floor has squares" (seed: u32) {
  var pile = Pile.sloped(Outline.hexagon(7)), dice = Dice(seed)
  _ = shuffle(edit pile, edit dice, 2000)
  expect count_tiles(pile) == [49, 49, 49]
}

test "a bite takes away tiles of the one kind that freezes in its corner" {
  corner = Corner.all[each(0..6)]
  pile = Pile.sloped(Outline.hexagon(8).with_bite(corner, 2, 3))
  expect count_tiles(pile) == match corner {
    :top | :bottom => [64, 64, 58]
    :upper_right | :lower_left => [64, 58, 64]
    :lower_right | :upper_left => [58, 64, 64]
  }
}

// Random bites would seldom match, so these are made to, and then one of them is changed.
test "an outline is called symmetric just when its pavement is" (seed: u32) {
  var dice = Dice(seed), outline = Outline.hexagon(5)
  for k in 0..4 {
    (before, after) = (dice.below(3), dice.below(3))
    outline = outline
      .with_bite(Corner.all[k], before, after)
      .with_bite(Corner.all[(6 - k) % 6], after, if k % 3 == 0 { after } else { before })
  }

  outline = outline.with_bite(Corner.all[dice.below(6)], dice.below(3), dice.below(3))
  expect outline.is_symmetric() == paved_triangles(outline).all(one => {
    is_paved(outline, Triangle { u: one.v, v: one.u, points_right: not one.points_right })
  })
}
