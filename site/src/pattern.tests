import ./dice { Dice }
import ./outline { Stack, any_outline }
import ./shapes { Shape }
import ./shuffle { shuffle }

pub fn plain(shape: Shape, side: Side) -> Pattern {
  Pattern { pile: Pile.sloped(shape.outline(side)), look: :cubes, theme: :harbor }
}

pub fn heart() -> Pattern {
  var pile = Pile.sloped(Shape.heart.outline(12))
  pile.set_pin(Stack { x: 8, y: 8 }, true)
  Pattern { pile, look: :ribbons, theme: :dusk }
}

// Another program wrote this, from the description of the format.
pub const heart_code = "AQwCAwYGAAAAAAAAAAAAAL-qAgAAP1UFAAA_qgoAAD9UFQAAP6gqAAA_UFUAAKqqqgAAVFXVAACoquoAAVBV9QAAoKr6AABAVf0AAAe185fa63"

test "the heart's code never changes, and nor do the numbers of the looks and the colors" {
  expect heart().code() == heart_code and Pattern.read(heart_code) == heart()
  expect heart().pile.cubes == 899
  expect Look.all[..3] == [:cubes, :tiles, :ribbons]
  expect Theme.all[..4] == [:harbor, :glacier, :orchard, :dusk]
}

// A shuffled pattern with any bites, pins, look and colors.
pub fn scrambled(side: Side, seed: u32) -> Pattern {
  var dice = Dice(seed), pile = Pile.sloped(any_outline(side, edit dice))
  _ = shuffle(edit pile, edit dice, 10 * side * side)
  for _ in 0..dice.below(side * side + 1) {
    pile.set_pin(Stack { x: dice.below(side), y: dice.below(side) }, true)
  }

  Pattern { pile, look: Look.all[dice.below(3)], theme: Theme.all[dice.below(4)] }
}

test "a pattern of any side comes back from its code" (size: u8, seed: u32) {
  pattern = scrambled(Int(size) % 48 + 1, seed)
  expect Pattern.read(pattern.code()) == pattern
}

test "a code that's cut short or added to is refused" {
  for size in 0..heart_code.size { expect Pattern.read(heart_code.first_bytes(size)) is none }
  for extra in ["0", "=", " ", "é"] { expect Pattern.read(heart_code + extra) is none }
}

test "a code with any one character changed to any other is refused" {
  set_time_limit(2m)
  for at in 0..heart_code.size {
    for other in 32..127 {
      var bytes = heart_code.bytes.list()
      if replace(edit bytes[at], u8(other)) == u8(other) { continue }
      expect Pattern.read(bytes.utf8_lossy()) is none
    }
  }
}

// A well-made code, in which the stacks at x = 0 are as low as those at x = 11.
pub fn code_without_stairs() -> Text {
  hexagon = plain(:hexagon, 12)
  stacks = pack(hexagon.pile)
  sealed(hexagon.header() + stacks[55..] + stacks[5..])
}

test "a well-made code is refused if (1, 0) is taller than (0, 0)" {
  expect Pattern.read(code_without_stairs()) is none
}

// The last bite fits its corner, but the stacks don't fit the bite.
test "a well-made code is refused for its format, side, look, colors or bites" {
  expect Pattern.read(sealed(heart().bytes())) == heart()
  changes: List<(Int, List<u8>)> = [
    (0, [2]),
    (1, [0]),
    (1, [24]),
    (1, [49]),
    (2, [3]),
    (3, [4]),
    (4, [7]),
    (10, [6, 6]),
  ]
  for (at, values) in changes {
    var bytes = heart().bytes()
    for k, value in values { bytes[at + k] = value }
    expect Pattern.read(sealed(bytes)) is none
  }
}
