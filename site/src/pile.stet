// The stacks of cubes, and every way in which they can change. Other modules can't write a Pile's
// fields, so the rules here hold whatever they do.
import ./outline { Height, Outline, Place, Stack, longest_side }

const stack_count = longest_side * longest_side

type Slot = Int where 0 <= it < stack_count

inline fn slot(stack: Stack) -> Slot { stack.x * longest_side + stack.y }

pub type Pile {
  pub readonly outline: Outline,
  pub readonly cubes: Int,
  heights: List<Height>,
  pins: List<Bool>,
} where heights.size == stack_count and pins.size == stack_count
  claim @cubes == @heights.sum()
  claim descends(@heights)
  claim is_inside(@heights, @outline)
  claim every method { keeps_pinned_heights(old self, self) }

// The staircase order: no stack is taller than any that's behind it.
spec fn descends(heights: [Int]) -> Bool {
  every back: Stack, front: Stack {
    if back.x <= front.x and back.y <= front.y { heights[slot(back)] >= heights[slot(front)] }
  }
}

spec fn is_inside(heights: [Int], outline: Outline) -> Bool {
  every stack: Stack {
    outline.least(stack) <= heights[slot(stack)] <= outline.most(stack)
  }
}

// An even slope that about half fills the room. As tiles, it's the tumbling blocks of a quilt.
pub fn Pile.sloped(outline: Outline) -> Pile {
  claim result.outline == outline
  claim every stack: Stack { not result.is_pinned(stack) }

  heights = List<Height>.filled_by(stack_count, at => {
    stack = stack_at(at)
    outline.fit(stack, outline.side * 3 / 2 - 1 - stack.x - stack.y)
  })

  Pile { outline, cubes: heights.sum(), heights, pins: List.filled(stack_count, false) }
}

// The stacks that share an x, as someone says they are. They may break any rule.
pub data Row { heights: List<Int>, pins: List<Bool> }

pub spec fn Row.is_of(self, pile: Pile, x: Place) -> Bool {
  @heights.size == pile.outline.side and @pins.size == pile.outline.side and every y: Place {
    if y < pile.outline.side {
      @heights[y] == pile.height(Stack { x, y }) and @pins[y] == pile.is_pinned(Stack { x, y })
    }
  }
}

pub spec fn Pile.has_rows(self, rows: [Row]) -> Bool {
  rows.size == @outline.side and every x: Place {
    if x < rows.size { rows[x].is_of(self, x) }
  }
}

pub spec fn Pile.has_pins_only_in_room(self) -> Bool {
  every stack: Stack {
    if @is_pinned(stack) { @outline.has(stack) }
  }
}

// The pile that has just these rows. It's none exactly if no pile does, and nothing is made to fit.
pub fn Pile.of(outline: Outline, rows: [Row]) -> Pile? {
  claim every pile: Pile {
    (result == pile)
      == (pile.outline == outline and pile.has_rows(rows) and pile.has_pins_only_in_room())
  }

  claim if result is some(pile) { pile.has_pins_only_in_room() }

  side = outline.side
  if rows.size != side or rows.any(row => row.heights.size != side or row.pins.size != side) {
    return none
  }

  heights = List<Height>.filled_by(stack_count, at => {
    stack = stack_at(at)
    if outline.has(stack) { outline.fit(stack, rows[stack.x].heights[stack.y]) } else { 0 }
  })

  for at in 0..stack_count {
    stack = stack_at(at)
    if outline.has(stack) and heights[at] != rows[stack.x].heights[stack.y] { return none }
    if not is_supported(heights, stack) { return none }
  }

  prove every back: Stack, front: Stack {
    if back.x <= front.x and back.y <= front.y { heights[slot(back)] >= heights[slot(front)] }
  } by {
    supported_stacks_descend(heights, back, front)
  }

  pins = List.filled_by(stack_count, at => {
    stack = stack_at(at)
    outline.has(stack) and rows[stack.x].pins[stack.y]
  })

  made = Pile { outline, cubes: heights.sum(), heights, pins }
  prove every pile: Pile {
    if pile.outline == outline and pile.has_rows(rows) and pile.has_pins_only_in_room() {
      made == pile
    }
  } by {
    stacks_decide_a_pile(made, pile)
  }

  made
}

proof fn stacks_decide_a_pile(a: Pile, b: Pile) {
  claim if a.outline == b.outline and every stack: Stack {
    a.height(stack) == b.height(stack) and a.is_pinned(stack) == b.is_pinned(stack)
  } {
    a == b
  }

  prove every at: Slot {
    a.heights[at] == a.height(stack_at(at))
      and b.heights[at] == b.height(stack_at(at))
      and a.pins[at] == a.is_pinned(stack_at(at))
      and b.pins[at] == b.is_pinned(stack_at(at))
  }
}

// Whether a stack is no taller than the two that are just behind it.
fn is_supported(heights: [Height], stack: Stack) -> Bool {
  require heights.size == stack_count

  (x, y, height) = (stack.x, stack.y, heights[slot(stack)])
  (x == 0 or heights[slot(Stack { x: x - 1, y })] >= height)
    and (y == 0 or heights[slot(Stack { x, y: y - 1 })] >= height)
}

proof fn supported_stacks_descend(heights: [Height], back: Stack, front: Stack) {
  require heights.size == stack_count and every stack: Stack { is_supported(heights, stack) }
  claim if back.x <= front.x and back.y <= front.y { heights[slot(back)] >= heights[slot(front)] }
  decreases front.x + front.y

  if back.x < front.x {
    supported_stacks_descend(heights, back, Stack { x: front.x - 1, y: front.y })
  } else if back.y < front.y {
    supported_stacks_descend(heights, back, Stack { x: front.x, y: front.y - 1 })
  }
}

fn stack_at(at: Slot) -> Stack { Stack { x: at / longest_side, y: at % longest_side } }

pub inline fn Pile.height(self, stack: Stack) -> Height {
  claim @outline.least(stack) <= result <= @outline.most(stack)

  @heights[slot(stack)]
}

// The staircase order again, by what callers can read.
pub proof fn stairs_descend(pile: Pile, back: Stack, front: Stack) {
  claim if back.x <= front.x and back.y <= front.y { pile.height(back) >= pile.height(front) }
}

pub inline fn Pile.is_pinned(self, stack: Stack) -> Bool { @pins[slot(stack)] }

pub fn Pile.set_pin(edit self, stack: Stack, is_pinned: Bool) {
  claim @is_pinned(stack) == is_pinned
  claim every other: Stack {
    other == stack or @is_pinned(other) == (old self).is_pinned(other)
  }

  claim @heights == old @heights and @outline == old @outline

  @pins[slot(stack)] = is_pinned
}

pub fn Pile.pin_count(self) -> Size { @pins.count(is_pinned => is_pinned) }

pub fn Pile.unpin_all(edit self) {
  claim every stack: Stack { not @is_pinned(stack) }
  claim @heights == old @heights and @outline == old @outline

  @pins.fill(false)
}

// Whether each stack that was pinned is as tall as it was. Pins may have been set or pulled.
pub spec fn keeps_pinned_heights(before: Pile, after: Pile) -> Bool {
  every stack: Stack {
    if before.is_pinned(stack) { after.height(stack) == before.height(stack) }
  }
}

// The same, and no pin has been set or pulled.
pub spec fn keeps_pins(before: Pile, after: Pile) -> Bool {
  keeps_pinned_heights(before, after)
    and every stack: Stack { after.is_pinned(stack) == before.is_pinned(stack) }
}

// Whether nothing has changed but the pins.
pub spec fn keeps_cubes(before: Pile, after: Pile) -> Bool {
  after.cubes == before.cubes
    and after.outline == before.outline
    and every stack: Stack { after.height(stack) == before.height(stack) }
}

// Whether pins have only been set, or only been pulled.
pub spec fn has_only_pinned(before: Pile, after: Pile, is_pinned: Bool) -> Bool {
  keeps_cubes(before, after) and every stack: Stack {
    after.is_pinned(stack) == before.is_pinned(stack) or after.is_pinned(stack) == is_pinned
  }
}

spec fn Pile.allows(self, heights: [Int]) -> Bool {
  descends(heights) and is_inside(heights, @outline)
}

spec fn changed(heights: [Int], stack: Stack, by: Int) -> [Int] {
  heights.with_item_at(slot(stack), heights[slot(stack)] + by)
}

// Puts a cube on a stack, and returns false if that's refused.
pub fn Pile.add(edit self, stack: Stack) -> Bool {
  spec wanted = changed(old @heights, stack, 1)
  claim result == (not @is_pinned(stack) and @allows(wanted))
  claim if result { @heights == wanted } else { identical(self, old self) }
  claim @cubes == old @cubes + Int(result) and @outline == old @outline
  claim keeps_pins(old self, self)

  if not @has_room_on(stack) { return false }
  @heights[slot(stack)] += 1
  @cubes += 1
  true
}

// Takes the top cube off a stack, and returns false if that's refused.
pub fn Pile.remove(edit self, stack: Stack) -> Bool {
  spec wanted = changed(old @heights, stack, -1)
  claim result == (not @is_pinned(stack) and @allows(wanted))
  claim if result { @heights == wanted } else { identical(self, old self) }
  claim @cubes == old @cubes - Int(result) and @outline == old @outline
  claim keeps_pins(old self, self)

  if not @has_loose_cube_on(stack) { return false }
  @heights[slot(stack)] -= 1
  @cubes -= 1
  true
}

// Whether two squares of the floor touch, along a side or at a corner.
pub inline fn are_neighbors(a: Stack, b: Stack) -> Bool {
  claim result == (a != b and a.x - 1 <= b.x <= a.x + 1 and a.y - 1 <= b.y <= a.y + 1)

  max((a.x - b.x).abs(), (a.y - b.y).abs()) == 1
}

// Moves the top cube of one stack to its neighbor, and returns false if that's refused.
pub fn Pile.move(edit self, from: Stack, to: Stack) -> Bool {
  spec wanted = changed(changed(old @heights, from, -1), to, 1)
  spec is_held = old (@is_pinned(from) or @is_pinned(to))
  claim result == (are_neighbors(from, to) and not is_held and @allows(wanted))
  claim if result { @heights == wanted } else { identical(self, old self) }
  claim @cubes == old @cubes and @outline == old @outline
  claim keeps_pins(old self, self)

  are_neighbors(from, to) and @toss(from, to)
}

// The same for two stacks that may be any distance apart.
pub fn Pile.toss(edit self, from: Stack, to: Stack) -> Bool {
  spec wanted = changed(changed(old @heights, from, -1), to, 1)
  spec is_held = old (@is_pinned(from) or @is_pinned(to))
  claim result == (from != to and not is_held and @allows(wanted))
  claim if result { @heights == wanted } else { identical(self, old self) }
  claim @cubes == old @cubes and @outline == old @outline
  claim keeps_pins(old self, self)

  // This says the same by what callers can read, so it doesn't rest on `changed` or `slot`.
  claim every stack: Stack {
    @height(stack) - (old self).height(stack)
      == if result { Int(stack == to) - Int(stack == from) } else { 0 }
  }

  if from == to or not @remove(from) { return false }
  if @add(to) { return true }

  // The cube's own place always takes it back.
  _ = @add(from)
  false
}

// Whether an outline would leave every pinned stack as it is.
pub spec fn Pile.pins_allow(self, outline: Outline) -> Bool {
  every stack: Stack {
    if @is_pinned(stack) {
      outline.least(stack) <= @height(stack) <= outline.most(stack)
    }
  }
}

// Whether each stack has gone only part or all of the way to where the goal would put it. So one
// that the goal allows hasn't changed, and once the outline is the goal, each is just there.
pub spec fn is_fitted_toward(before: Pile, after: Pile, goal: Outline) -> Bool {
  every stack: Stack {
    min(before.height(stack), goal.most(stack))
      <= after.height(stack)
      <= max(before.height(stack), goal.least(stack))
  }
}

// Trims and fills the stacks to fit a new outline, unless that would change a pinned one.
pub fn Pile.reshape(edit self, outline: Outline) -> Bool {
  spec before = old self
  claim result == before.pins_allow(outline)
  claim if result {
    @outline == outline
      and every stack: Stack { @height(stack) == outline.fit(stack, before.height(stack)) }
  } else {
    identical(self, before)
  }

  claim keeps_pins(before, self)

  if not @can_reshape(outline) { return false }
  heights = List<Height>.filled_by(stack_count, at => outline.fit(stack_at(at), @heights[at]))
  self = Pile { outline, cubes: heights.sum(), heights, pins: @pins }
  true
}

pub fn Pile.can_reshape(self, outline: Outline) -> Bool {
  claim result == @pins_allow(outline)

  for at in 0..stack_count {
    if @pins[at] and outline.fit(stack_at(at), @heights[at]) != @heights[at] { return false }
  }

  true
}

// Whether a stack is pinned, and an outline would change it.
pub fn Pile.is_in_way_of(self, stack: Stack, outline: Outline) -> Bool {
  @is_pinned(stack) and outline.fit(stack, @height(stack)) != @height(stack)
}

// So a refusal always has a pin to show for it.
pub proof fn only_pins_in_the_way_refuse(pile: Pile, outline: Outline) {
  claim pile.pins_allow(outline) == every stack: Stack { not pile.is_in_way_of(stack, outline) }
}

// Whether the halves match, and no stack has changed on the left or on the middle line.
pub spec fn has_mirrored(before: Pile, after: Pile) -> Bool {
  after.outline == before.outline and every x: Place, y: Place {
    after.height(Stack { x, y }) == after.height(Stack { x: y, y: x })
      and (x > y or after.height(Stack { x, y }) == before.height(Stack { x, y }))
  }
}

// Whether each pinned stack on the right is as tall as its twin already.
pub spec fn Pile.pins_allow_mirror(self) -> Bool {
  every x: Place, y: Place {
    if x > y and @is_pinned(Stack { x, y }) {
      @height(Stack { x, y }) == @height(Stack { x: y, y: x })
    }
  }
}

// Gives each stack on the right its twin's height, unless that would change a pinned one.
pub fn Pile.mirror(edit self) -> Bool {
  proved require @outline.is_symmetric()
  spec before = old self
  claim result == before.pins_allow_mirror()
  claim if result { has_mirrored(before, self) } else { identical(self, before) }
  claim keeps_pins(before, self)

  for at in 0..stack_count {
    if @is_in_way_of_mirror(stack_at(at)) { return false }
  }

  heights = List<Height>.filled_by(stack_count, at => @mirrored_height(stack_at(at)))
  self = Pile { outline: @outline, cubes: heights.sum(), heights, pins: @pins }
  true
}

fn Pile.mirrored_height(self, stack: Stack) -> Height {
  @height(if stack.x > stack.y { stack.twin() } else { stack })
}

pub fn Pile.is_in_way_of_mirror(self, stack: Stack) -> Bool {
  @is_pinned(stack) and @mirrored_height(stack) != @height(stack)
}

pub proof fn only_pins_in_the_way_refuse_a_mirror(pile: Pile) {
  claim pile.pins_allow_mirror() == every stack: Stack { not pile.is_in_way_of_mirror(stack) }
}

// A new cube has to lean on the two stacks behind it, or on the walls.
pub inline fn Pile.has_room_on(self, stack: Stack) -> Bool {
  claim result == (not @is_pinned(stack) and @allows(changed(@heights, stack, 1)))

  (x, y, height) = (stack.x, stack.y, @height(stack))
  (x == 0 or @height(Stack { x: x - 1, y }) > height)
    and (y == 0 or @height(Stack { x, y: y - 1 }) > height)
    and not @is_pinned(stack)
    and height < @outline.most(stack)
}

// A cube is loose if the two stacks in front don't lean on it.
pub inline fn Pile.has_loose_cube_on(self, stack: Stack) -> Bool {
  claim result == (not @is_pinned(stack) and @allows(changed(@heights, stack, -1)))

  (x, y, height) = (stack.x, stack.y, @height(stack))
  (x == longest_side - 1 or @height(Stack { x: x + 1, y }) < height)
    and (y == longest_side - 1 or @height(Stack { x, y: y + 1 }) < height)
    and not @is_pinned(stack)
    and height > @outline.least(stack)
}
