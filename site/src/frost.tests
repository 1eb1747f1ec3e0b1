import ./dice { Dice }
import ./glimpses { seconds_apart }
import ./hand { Hand }
import ./outline { Outline, Side, Stack }
import ./pace { Pace }
import ./shuffle { shuffle }
import ./world { World }

fn Frost.is_frozen(self, u: Int, v: Int) -> Bool { @latest[slot_of(u, v)] < freezing_point }

fn watch(edit pile: Pile) -> Frost {
  var frost = Frost(pile), dice = Dice(1)
  for _ in 0..20 {
    _ = shuffle(edit pile, edit dice, 30_000)
    frost.observe(pile, 50)
  }

  frost
}

test "shuffling freezes the six corners, and not the middle" {
  var pile = Pile.sloped(Outline.hexagon(24))
  frost = watch(edit pile)
  corners = [(-22, -22), (0, -22), (22, 0), (22, 22), (0, 22), (-22, 0)]
  expect corners.all(((u, v)) => frost.is_frozen(u, v))
  expect corners.all(((u, v)) => not frost.is_frozen(u / 2, v / 2))
  expect 10 <= frost.frozen_percent <= 40
}

test "a patch of pins makes a frozen island" {
  var pile = Pile.sloped(Outline.hexagon(24))
  for x in 9..15 {
    for y in 9..15 { pile.set_pin(Stack { x, y }, true) }
  }

  frost = watch(edit pile)
  expect frost.is_frozen(0, 0) and not frost.is_frozen(13, 0)
}

// A stroke of pins that goes round the middle of the default pavement, once at each radius.
fn circled(radii: [F32]) -> Pile {
  var world = World(Outline.hexagon(36), :still, 1), hand = Hand()
  _ = hand.press(edit world, vec2(radii[0], 0), :pin)
  for radius in radii {
    for k in 0..=63 {
      _ = hand.move_to(edit world, shading.direction(F32(k) / 10) * radius)
    }
  }

  world.pile
}

test "the middle of a loop of pins goes on shuffling, and freezes once it's filled in" {
  set_time_limit(2m)
  var hollow = circled([8]), filled = circled([8, 7, 6, 5, 4, 3, 2, 1])
  expect hollow.pin_count() > 20 and not watch(edit hollow).is_frozen(0, 0)

  frost = watch(edit filled)
  expect frost.is_frozen(0, 0) and not frost.is_frozen(18, 0)
}

test "a pile that can't move freezes all over, but one that's only paused doesn't" {
  pile = Pile.sloped(Outline.hexagon(12))
  var stuck = Frost(pile), paused = Frost(pile)
  for _ in 0..20 {
    stuck.observe(pile, 50)
    paused.observe(pile, 0)
  }

  expect stuck.frozen_percent == 100
  expect paused.frozen_percent < 5
}

// Runs the world for some glimpses, in frames that are short enough for none of its tries to be
// dropped.
fn run(edit world: World, glimpses: Int) {
  frames = if world.pace == :boil or world.is_shaking() { 30 } else { 1 }
  for _ in 0..glimpses * frames { world.step(seconds_apart / F32(frames)) }
}

fn settled(side: Side) -> World {
  var world = World(Outline.hexagon(side), :boil, 1)
  world.start_shaking()
  run(edit world, 30)
  world
}

test "slowing to a simmer doesn't freeze the middle" {
  set_time_limit(2m)
  var world = settled(24)
  expect 12 < world.frost.frozen_percent < 25
  world.set_pace(:simmer)
  run(edit world, 120)
  expect 12 < world.frost.frozen_percent < 25
}

// Some three hundred sweeps make the frost forget the pace that it had before.
test "at every pace, nearly all the tiles that move are inside the thread, and the corners aren't" {
  set_time_limit(3m)
  (side, pace) = (each(12, 24, 36, 48), Pace.all[each(1..Pace.all.size)])
  var world = settled(side), inside = 0, outside = 0
  world.set_pace(pace)
  run(edit world, (300 / (pace.sweeps_per_second * seconds_apart)).to_int_clamped())
  while inside + outside < 1000 {
    before = copy world.frost
    run(edit world, 1)
    for at, level_now in levels_of(world.pile) {
      if level_now == before.levels[at] { continue }
      if before.latest[at] < freezing_point { outside += 1 } else { inside += 1 }
    }
  }

  expect outside * 100 / (inside + outside) <= 6
  tip = side - 1
  corners = [(-tip, -tip), (0, -tip), (tip, 0), (tip, tip), (0, tip), (-tip, 0)]
  expect corners.all(((u, v)) => world.frost.is_frozen(u, v))
}
