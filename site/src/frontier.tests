import ./dice { Dice }
import ./outline { Outline, Stack }
import ./pile { Pile }
import ./plane { place_of }
import ./shuffle { shuffle }
import ./tiling { level }

// The pins hold the right of the pavement still, so a boundary that was mirrored would be wrong.
test "the thread has the tiles that have moved on one side, and the still ones on the other" {
  var pile = Pile.sloped(Outline.hexagon(24)), dice = Dice(1)
  for at in 0..12 * 24 { pile.set_pin(Stack { x: 12 + at / 24, y: at % 24 }, true) }

  var frost = Frost(pile), changes = Map<(Int, Int), Int>(), frontier = Frontier()
  for _ in 0..30 {
    before = copy pile
    _ = shuffle(edit pile, edit dice, 30_000)
    frost.observe(pile, 50)
    for u in -24..=24 {
      for v in max(-24, u - 24)..=min(24, u + 24) {
        changes.get_or_insert((u, v), 0) += Int(level(pile, u, v) != level(before, u, v))
      }
    }
  }

  frontier.load(frost)
  frontier.animate(1)

  // The thread is an average, so this leaves out the vertices whose neighborhoods are mixed.
  var still = 0, restless = 0
  for (u, v), _ in changes {
    nearby = List.filled_by(25, k => changes.get((u + k / 5 - 2, v + k % 5 - 2)) else 0)
    climate = climate_at(frontier.climates, place_of(vec2(F32(u), F32(v))))
    if nearby.all(count => count == 0) {
      expect climate.distance() < 0
      still += 1
    } else if nearby.sum() >= 25 * 7 {
      expect climate.distance() > 0
      restless += 1
    }
  }

  expect still > 300 and restless > 100
}
