// The outline of the pavement: a hexagon, with a bite out of any of its corners.
//
// Seen as cubes, the hexagon is a room that's `side` cubes long, wide and high. x runs from its
// back corner down to the right, and y runs down to the left. A bite either fills a block of the
// room for good or closes one off, so an outline gives each stack a least and a most height.

pub const longest_side = 48

pub type Side = Int where 1 <= it <= longest_side
pub type Height = Int where 0 <= it <= longest_side
pub type Place = Int where 0 <= it < longest_side

// One square of the floor. In a small room, the squares that lie outside it stay empty.
pub data Stack { x: Place, y: Place }

// The corners go clockwise.
pub type Corner = top | upper_right | lower_right | bottom | lower_left | upper_left

pub fn Corner.previous(self) -> Corner { Corner.all[(Int(self) + 5) % 6] }

pub fn Corner.next(self) -> Corner { Corner.all[(Int(self) + 1) % 6] }

// How far a bite reaches along the side that leads to its corner, and along the one that leaves it.
pub data Bite { before: Height = 0, after: Height = 0 }

// No bite takes more than half of a side, so two of them never overlap.
pub type Outline { pub readonly side: Side, bites: [Bite; 6] }
  claim every corner: Corner { @bite(corner).fits(@side) }

fn Bite.fits(self, side: Side) -> Bool { @before <= side / 2 and @after <= side / 2 }

pub fn Outline.hexagon(side: Side) -> Outline { Outline { side, bites: [Bite {}; 6] } }

pub fn Outline.bite(self, corner: Corner) -> Bite { @bites[Int(corner)] }

// The same outline, with the nearest bite to this one that fits.
pub fn Outline.with_bite(self, corner: Corner, before: Int, after: Int) -> Outline {
  claim result.side == @side
  claim every other: Corner { other == corner or result.bite(other) == @bite(other) }

  var bites = @bites
  bites[Int(corner)] = Bite { before: before.clamp(0, @side / 2), after: after.clamp(0, @side / 2) }
  Outline { side: @side, bites }
}

// The outline whose bites are each one tile nearer to the goal's.
pub fn Outline.step_toward(self, goal: Outline) -> Outline {
  var next = self
  for corner in Corner.all {
    (bite, wanted) = (@bite(corner), goal.bite(corner))
    before = wanted.before.clamp(bite.before - 1, bite.before + 1)
    next = next.with_bite(corner, before, wanted.after.clamp(bite.after - 1, bite.after + 1))
  }

  next
}

pub fn Outline.has(self, stack: Stack) -> Bool { stack.x < @side and stack.y < @side }

// The bites at the top and the two lower corners are blocks of cubes that can't be taken away.
pub fn Outline.least(self, stack: Stack) -> Height {
  (top, right, left) = (@bite(:top), @bite(:lower_right), @bite(:lower_left))
  if not @has(stack) { return 0 }
  if stack.x < top.after and stack.y < top.before { return @side }

  max(
    if stack.y < right.after { right.before } else { 0 },
    if stack.x < left.before { left.after } else { 0 },
  )
}

// The bites at the bottom and the two upper corners are blocks of air that can't be filled.
pub fn Outline.most(self, stack: Stack) -> Height {
  (bottom, right, left) = (@bite(:bottom), @bite(:upper_right), @bite(:upper_left))
  if not @has(stack) { return 0 }
  if stack.x >= @side - bottom.after and stack.y >= @side - bottom.before { return 0 }

  min(
    if stack.x >= @side - right.before { @side - right.after } else { @side },
    if stack.y >= @side - left.after { @side - left.before } else { @side },
  )
}

// The nearest height to this one that the outline lets the stack have.
pub fn Outline.fit(self, stack: Stack, height: Int) -> Height {
  claim @least(stack) <= result <= @most(stack)
  claim if @least(stack) <= height <= @most(stack) { result == height }

  height.clamp(@least(stack), @most(stack))
}
