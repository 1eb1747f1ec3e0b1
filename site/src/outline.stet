// The outline of the pavement: a hexagon, with a bite out of any of its corners.
//
// Seen as cubes, the hexagon is a room that's `side` cubes long, wide and high. x runs from its
// back corner down to the right, and y runs down to the left. A bite either fills a block of the
// room for good or closes one off, so an outline gives each stack a least and a most height.

pub const longest_side = 48

pub type Side = Int where 1 <= it <= longest_side
pub type Height = Int where 0 <= it <= longest_side
pub type Place = Int where 0 <= it < longest_side

// One square of the floor. In a small room, the squares that lie outside it stay empty.
pub data Stack { x: Place, y: Place }

// The stack that's across the upright line down the middle. Those with x > y are on its right.
pub fn Stack.twin(self) -> Stack { Stack { x: @y, y: @x } }

// The corners go clockwise.
pub type Corner = top | upper_right | lower_right | bottom | lower_left | upper_left

pub fn Corner.previous(self) -> Corner { Corner.all[(Int(self) + 5) % 6] }

pub fn Corner.next(self) -> Corner { Corner.all[(Int(self) + 1) % 6] }

// How far a bite reaches along the side that leads to its corner, and along the one that leaves it.
pub data Bite { before: Height = 0, after: Height = 0 }

// No bite takes more than half of a side, so two of them never overlap.
pub type Outline { pub readonly side: Side, bites: [Bite; 6] }
  claim every corner: Corner { @bite(corner).fits(@side) }

fn Bite.fits(self, side: Side) -> Bool { @before <= side / 2 and @after <= side / 2 }

pub fn Outline.hexagon(side: Side) -> Outline { Outline { side, bites: [Bite {}; 6] } }

// This is none if a bite doesn't fit.
pub fn Outline.of(side: Side, bites: [Bite; 6]) -> Outline? {
  claim every outline: Outline {
    (result == outline)
      == (outline.side == side
        and every corner: Corner { outline.bite(corner) == bites[Int(corner)] })
  }

  if bites.all(bite => bite.fits(side)) { Outline { side, bites } } else { none }
}

pub fn Outline.bite(self, corner: Corner) -> Bite { @bites[Int(corner)] }

// The same outline, with the nearest bite to this one that fits.
pub fn Outline.with_bite(self, corner: Corner, before: Int, after: Int) -> Outline {
  claim result.side == @side
  claim every other: Corner { other == corner or result.bite(other) == @bite(other) }

  var bites = @bites
  bites[Int(corner)] = Bite { before: before.clamp(0, @side / 2), after: after.clamp(0, @side / 2) }
  Outline { side: @side, bites }
}

// A bite gives back all that it has to before it takes any more. If it did both at once, it could
// sweep over a stack that neither its old shape nor its new one touches.
fn Bite.step_toward(self, goal: Bite) -> Bite {
  claim result.is_within(self) or result.is_within(goal)
  claim result.steps_to(goal) == max(0, @steps_to(goal) - 1)

  if @is_within(goal) {
    return Bite { before: min(@before + 1, goal.before), after: min(@after + 1, goal.after) }
  }

  Bite { before: @before - Int(@before > goal.before), after: @after - Int(@after > goal.after) }
}

fn Bite.is_within(self, other: Bite) -> Bool { @before <= other.before and @after <= other.after }

spec fn Bite.steps_to(self, goal: Bite) -> Int {
  (before, after) = (goal.before - @before, goal.after - @after)
  max(0, max(-before, -after)) + max(0, max(before, after))
}

// How many steps it takes for the slowest corner to get there.
pub spec fn Outline.steps_to(self, goal: Outline) -> Int {
  max(
    max(@steps_at(:top, goal), max(@steps_at(:upper_right, goal), @steps_at(:lower_right, goal))),
    max(@steps_at(:bottom, goal), max(@steps_at(:lower_left, goal), @steps_at(:upper_left, goal))),
  )
}

spec fn Outline.steps_at(self, corner: Corner, goal: Outline) -> Int {
  @bite(corner).steps_to(goal.bite(corner))
}

// The outline whose bites are each one tile nearer to the goal's.
pub fn Outline.step_toward(self, goal: Outline) -> Outline {
  require goal.side == @side
  claim result.side == @side and result.steps_to(goal) == max(0, @steps_to(goal) - 1)
  claim every corner: Corner {
    if @bite(corner) == goal.bite(corner) { result.bite(corner) == @bite(corner) }
  }

  // A height that both this outline and the goal allow is allowed all the way.
  claim every stack: Stack {
    result.least(stack) <= max(@least(stack), goal.least(stack))
      and result.most(stack) >= min(@most(stack), goal.most(stack))
  }

  var bites = @bites
  for at in 0..6 { bites[at] = @bites[at].step_toward(goal.bites[at]) }
  Outline { side: @side, bites }
}

pub fn Outline.has(self, stack: Stack) -> Bool { stack.x < @side and stack.y < @side }

// The bites at the top and the two lower corners are blocks of cubes that can't be taken away.
pub fn Outline.least(self, stack: Stack) -> Height {
  (top, right, left) = (@bite(:top), @bite(:lower_right), @bite(:lower_left))
  if not @has(stack) { return 0 }
  if stack.x < top.after and stack.y < top.before { return @side }

  max(
    if stack.y < right.after { right.before } else { 0 },
    if stack.x < left.before { left.after } else { 0 },
  )
}

// The bites at the bottom and the two upper corners are blocks of air that can't be filled.
pub fn Outline.most(self, stack: Stack) -> Height {
  (bottom, right, left) = (@bite(:bottom), @bite(:upper_right), @bite(:upper_left))
  if not @has(stack) { return 0 }
  if stack.x >= @side - bottom.after and stack.y >= @side - bottom.before { return 0 }

  min(
    if stack.x >= @side - right.before { @side - right.after } else { @side },
    if stack.y >= @side - left.after { @side - left.before } else { @side },
  )
}

// This compares the stacks' limits and not the bites, since a bite with no depth takes nothing.
pub fn Outline.is_symmetric(self) -> Bool {
  claim result == every stack: Stack {
    @least(stack) == @least(stack.twin()) and @most(stack) == @most(stack.twin())
  }

  for x in 0..@side {
    invariant every stack: Stack {
      if stack.x < x { @treats_like_twin(stack) }
    }

    for y in 0..@side {
      invariant every stack: Stack {
        if stack.x == x and stack.y < y { @treats_like_twin(stack) }
      }

      if not @treats_like_twin(Stack { x, y }) { return false }
    }
  }

  true
}

fn Outline.treats_like_twin(self, stack: Stack) -> Bool {
  @least(stack) == @least(stack.twin()) and @most(stack) == @most(stack.twin())
}

// The nearest height to this one that the outline lets the stack have.
pub fn Outline.fit(self, stack: Stack, height: Int) -> Height {
  claim @least(stack) <= result <= @most(stack)
  claim if @least(stack) <= height <= @most(stack) { result == height }
  claim if height < @least(stack) { result == @least(stack) }
  claim if height > @most(stack) { result == @most(stack) }

  height.clamp(@least(stack), @most(stack))
}
