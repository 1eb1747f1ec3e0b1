import ./dice { Dice }
import ./outline { Outline }
import ./pile { Pile }
import ./plane { for_each_vertex }
import ./shuffle { shuffle }
import ./tiling

test "a stack eases through each glimpse in turn, and rests at each" {
  column = Column { older: 2, previous: 3, latest: 1 }
  times: List<F32> = [-1, -0.75, -0.25, 0, 0.25, 0.75]
  expect times.map(time => column.height_at(time)) == [2, 2.5, 3, 3, 2, 1]
}

test "at rest, the levels that are drawn are those of the proved tiling" {
  var pile = Pile.sloped(Outline.hexagon(each(5, longest_side))), dice = Dice(1), spots = Spots()
  _ = shuffle(edit pile, edit dice, 20_000)
  spots.load(Glimpses(pile))
  spots.animate(0.3, 0)
  drawn = for_each_vertex((u, v) => spot_at(spots.grid, vec2(F32(u), F32(v))).level)
  expect drawn == for_each_vertex((u, v) => F32(tiling.level(pile, u, v)))
}
