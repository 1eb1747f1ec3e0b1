// A pile's stacks and pins, in three bits for each stack.
//
// A row is a walk down its stairs, from the ceiling at the back to the floor at the front. That's
// `side` steps down, each a 0, and `side` steps along a top, each a 1. Then comes a bit for each
// pin.
import ./outline { Place, Side, Stack }
import ./pile { Pile, Row }

// Which step of its row's walk goes along a stack's top.
fn step_of(pile: Pile, stack: Stack) -> Int { stack.y + pile.outline.side - pile.height(stack) }

spec fn holds_row(bits: [Bool], pile: Pile, x: Place) -> Bool {
  side = pile.outline.side
  bits.size == 3 * side
    and every step in 0..2 * side {
      bits[step] == any y: Place { y < side and step_of(pile, Stack { x, y }) == step }
    }
    and every y: Place {
      if y < side { bits[2 * side + y] == pile.is_pinned(Stack { x, y }) }
    }
}

fn row_bits(pile: Pile, x: Place) -> List<Bool> {
  claim holds_row(result, pile, x)

  side = pile.outline.side
  var bits = List.filled(3 * side, false)
  for y in 0..side {
    bits[step_of(pile, Stack { x, y })] = true
    bits[2 * side + y] = pile.is_pinned(Stack { x, y })
  }

  bits
}

// Whether these are the heights of just the tops that a row's walk passes before a step.
spec fn are_heights_before(heights: [Int], pile: Pile, x: Place, step: Int) -> Bool {
  heights.size <= pile.outline.side and every y: Place {
    stack = Stack { x, y }
    if y < heights.size {
      step_of(pile, stack) < step and heights[y] == pile.height(stack)
    } else {
      y >= pile.outline.side or step_of(pile, stack) >= step
    }
  }
}

fn read_row(bits: [Bool], side: Side) -> Row {
  require bits.size == 3 * side
  claim every pile: Pile, x: Place {
    if holds_row(bits, pile, x) { result.is_of(pile, x) }
  }

  var heights = List<Int>()
  for step in 0..2 * side {
    invariant every pile: Pile, x: Place {
      if holds_row(bits, pile, x) { are_heights_before(heights, pile, x, step) }
    }

    if bits[step] { heights.push(heights.size + side - step) }
  }

  Row { heights, pins: bits[2 * side..] }
}

fn bit_at(bytes: [u8], at: Size) -> Bool {
  require at / 8 < bytes.size

  ((bytes[at / 8] >> (at % 8)) & 1) == 1
}

fn bytes_of(bits: [Bool]) -> List<u8> {
  claim result.size == (bits.size + 7) / 8
  claim bits_of(result, bits.size) == bits

  var bytes = List.filled((bits.size + 7) / 8, u8(0))
  for at, bit in bits {
    invariant every k in 0..bits.size { bit_at(bytes, k) == (k < at and bits[k]) }

    if bit { bytes[at / 8] |= 1 << (at % 8) }
  }

  bytes
}

fn bits_of(bytes: [u8], count: Size) -> List<Bool> {
  require count <= 8 * bytes.size

  List.filled_by(count, at => bit_at(bytes, at))
}

// Each row takes a whole number of bytes.
fn row_size(side: Side) -> Int { (3 * side + 7) / 8 }

fn row_bytes(bytes: [u8], side: Side, x: Place) -> [u8] {
  require (x + 1) * row_size(side) <= bytes.size

  bytes[x * row_size(side)..(x + 1) * row_size(side)]
}

pub fn pack(pile: Pile) -> List<u8> {
  // The largest pile has 48 rows of 18 bytes.
  claim result.size <= 864
  claim unpack(result, pile.outline.side) is some(rows) and pile.has_rows(rows)

  var bytes = List<u8>()
  side = pile.outline.side
  for x in 0..side {
    invariant bytes.size == x * row_size(side)
    invariant every done: Place {
      if done < x {
        holds_row(bits_of(row_bytes(bytes, side, done), 3 * side), pile, done)
      }
    }

    spec before = bytes
    row = bytes_of(row_bits(pile, x))
    bytes.extend(row)
    prove every done: Place {
      if done < x {
        row_bytes(bytes, side, done) == row_bytes(before, side, done)
      }
    }
  }

  bytes
}

pub fn unpack(bytes: [u8], side: Side) -> List<Row>? {
  if bytes.size != side * row_size(side) { return none }
  List.filled_by(side, x => read_row(bits_of(row_bytes(bytes, side, x), 3 * side), side))
}
