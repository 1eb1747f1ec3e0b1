// Which tiles move, and which stay still. A vertex warms whenever the cubes behind it are seen to
// have changed, and cools as the shuffling goes on without it.
import shading { saturate, vec2 }
import ./pile { Pile }
import ./plane { for_each_vertex, place_of, slot_of, span }
import ./tiling { Triangle, is_paved, level }

// Warmth runs from 0 to 1, and what's colder than this counts as frozen.
pub const freezing_point: F32 = 0.42

const warming: F32 = 0.45
const cooling: F32 = 0.12

// Even a restless tile can go several sweeps without a move, so it takes this many to cool one in
// full. With fewer, the middle would pass for frozen at a gentle pace.
const sweeps_to_cool: F32 = 24

// The rings are spaced by age, and come as often at a simmer as at a boil.
const sweeps_to_age: F32 = 6

// `latest` is `warmth` after a blur, which rounds its edge, and `previous` is what that was before.
// `age` counts the observations, each weighted by how much shuffling it saw.
pub type Frost {
  levels: List<Int>,
  warmth: List<F32>,
  pub readonly previous: List<F32>,
  pub readonly latest: List<F32>,
  pub readonly frozen_percent: Int = 0,
  pub readonly age: F32 = 0,
}
  claim @levels.size == span * span and @warmth.size == span * span
  claim @previous.size == span * span and @latest.size == span * span

// Nothing has been seen to stay still yet. The tips start coolest, so the frost creeps in from
// them.
pub fn Frost.new(pile: Pile) -> Frost {
  side = F32(pile.outline.side)
  warmth = for_each_vertex((u, v) => {
    saturate(freezing_point + 3 * (1 - place_of(vec2(F32(u), F32(v))).length() / side))
  })

  Frost { levels: levels_of(pile), warmth, previous: warmth, latest: warmth }
}

fn levels_of(pile: Pile) -> List<Int> { for_each_vertex((u, v) => level(pile, u, v)) }

// `sweeps` is how many moves each stack has been offered since the last call. A tile that has had
// no chance to move hasn't shown that it's frozen, so a pause cools nothing.
pub fn Frost.observe(edit self, pile: Pile, sweeps: F32) {
  levels = levels_of(pile)
  kept = 1 - cooling * saturate(sweeps / sweeps_to_cool)
  for at, edit warmth in @warmth {
    warmth = min(1, warmth * kept + (if levels[at] == @levels[at] { 0 } else { warming }))
  }

  @age += saturate(sweeps / sweeps_to_age)
  @levels = levels
  @previous = replace(edit @latest, blurred(@warmth, 1 + pile.outline.side / 16))
  @frozen_percent = @percent_frozen_in(pile)
}

// Each pass averages along the lattice's three directions in turn.
fn blurred(values: [F32], passes: Int) -> List<F32> {
  var from = values.list(), to = values.list()
  for _ in 0..passes {
    for step in [1, span, span + 1] {
      for at in step..from.size - step {
        to[at] = (from[at - step] + from[at] + from[at + step]) / 3
      }

      swap(edit from, edit to)
    }
  }

  from
}

fn Frost.percent_frozen_in(self, pile: Pile) -> Int {
  side = pile.outline.side
  var paved = 0, frozen = 0
  for u in -side..side {
    invariant u <= 0 or paved > 0

    for v in -side..side {
      invariant u < 0 or (u == 0 and v <= 0) or paved > 0

      if not is_paved(pile.outline, Triangle { u, v, points_right: true }) { continue }
      warmth = @latest[slot_of(u, v)] + @latest[slot_of(u + 1, v)] + @latest[slot_of(u + 1, v + 1)]
      paved += 1
      frozen += Int(warmth / 3 < freezing_point)
    }
  }

  (100 * frozen + paved / 2) / paved
}
