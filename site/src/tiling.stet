// The pile, seen along the room's long diagonal, as a pavement of diamonds.
//
// The picture is a lattice of triangles, and the point (x, y, z) of the room appears at its vertex
// (x - z, y - z). So a whole line of cubes hides behind each vertex. Each face of a cube that
// meets the air appears as a diamond of two triangles.
import ./outline { Corner, Outline, Stack, longest_side }
import ./pile { Pile }

// The lattice goes a little past the largest room, on every side of the room's back corner.
pub const reach = longest_side + 2

pub type Coordinate = Int where -reach <= it <= reach

// The triangle that has the vertices (u, v) and (u + 1, v + 1). Its third is (u + 1, v) if it
// points right, and (u, v + 1) if it points left.
pub data Triangle { u: Coordinate, v: Coordinate, points_right: Bool } where u < reach and v < reach

pub data Cube { x: Int, y: Int, z: Int }

// A cube's right face is toward x, its left face is toward y, and its top is toward z.
pub type Face = right | left | top

pub data Tile { cube: Cube, face: Face }

// The floor and the two back walls count as solid, so they make tiles too.
pub fn is_solid(pile: Pile, x: Int, y: Int, z: Int) -> Bool {
  if x < 0 or y < 0 or z < 0 { return true }
  x < longest_side and y < longest_side and z < pile.height(Stack { x, y })
}

// The z of the first cube of air on the line that's behind a vertex.
pub fn level(pile: Pile, u: Coordinate, v: Coordinate) -> Int {
  claim 0 <= result <= reach
  claim every z in -1..=reach { is_solid(pile, u + z, v + z, z) == (z < result) }

  var z = max(0, -min(u, v))
  while is_solid(pile, u + z, v + z, z) { z += 1 }

  z
}

// The tile that covers a triangle. It's a face of the nearest of the cubes behind its vertices.
pub fn tile_at(pile: Pile, triangle: Triangle) -> Tile {
  claim is_exposed(pile, result) and covers(result, triangle)
  claim never panics
  claim terminates

  (u, v) = (triangle.u, triangle.v)
  (side_u, side_v) = if triangle.points_right { (u + 1, v) } else { (u, v + 1) }
  (upper, side, lower) = (level(pile, u, v), level(pile, side_u, side_v), level(pile, u + 1, v + 1))
  if side < upper {
    Tile {
      cube: cube_at(u, v, upper - 1),
      face: if triangle.points_right { :right } else { :left },
    }
  } else if lower < side {
    Tile {
      cube: cube_at(side_u, side_v, side - 1),
      face: if triangle.points_right { :left } else { :right },
    }
  } else {
    Tile { cube: cube_at(u + 1, v + 1, lower - 1), face: :top }
  }
}

fn cube_at(u: Int, v: Int, z: Int) -> Cube { Cube { x: u + z, y: v + z, z } }

spec fn is_exposed(pile: Pile, tile: Tile) -> Bool {
  (x, y, z) = (tile.cube.x, tile.cube.y, tile.cube.z)
  is_solid(pile, x, y, z) and not match tile.face {
    :right => is_solid(pile, x + 1, y, z)
    :left => is_solid(pile, x, y + 1, z)
    :top => is_solid(pile, x, y, z + 1)
  }
}

// A face covers two of the six triangles around its cube's vertex, one that points each way.
spec fn covers(tile: Tile, triangle: Triangle) -> Bool {
  offset = (triangle.u - (tile.cube.x - tile.cube.z), triangle.v - (tile.cube.y - tile.cube.z))
  offset == match tile.face {
    :right => if triangle.points_right { (0, 0) } else { (0, -1) }
    :left => if triangle.points_right { (-1, 0) } else { (0, 0) }
    :top => (-1, -1)
  }
}

// tile_at claims that there are no gaps, and this that there are no overlaps. All that's behind a
// cube is solid, so a line of sight passes from air to cubes just once.
pub proof fn only_one_tile_covers(pile: Pile, triangle: Triangle, a: Tile, b: Tile) {
  require is_exposed(pile, a) and covers(a, triangle)
  require is_exposed(pile, b) and covers(b, triangle)
  claim a == b
}

// How many rows of triangles lie between this one and the side that leaves a corner.
fn rows_from_side(triangle: Triangle, side: Int, corner: Corner) -> Int {
  across = triangle.u - triangle.v - Int(not triangle.points_right)
  match corner {
    :top => side + triangle.v
    :upper_right => side - 1 - across
    :lower_right => side - 1 - triangle.u
    :bottom => side - 1 - triangle.v
    :lower_left => side + across
    :upper_left => side + triangle.u
  }
}

pub fn is_paved(outline: Outline, triangle: Triangle) -> Bool {
  // No bite reaches the middle, so there's always some pavement.
  claim if triangle.u == 0 and triangle.v == 0 { result }
  claim never panics

  is_clear_of(outline, triangle, :top)
    and is_clear_of(outline, triangle, :upper_right)
    and is_clear_of(outline, triangle, :lower_right)
    and is_clear_of(outline, triangle, :bottom)
    and is_clear_of(outline, triangle, :lower_left)
    and is_clear_of(outline, triangle, :upper_left)
}

fn is_clear_of(outline: Outline, triangle: Triangle, corner: Corner) -> Bool {
  bite = outline.bite(corner)
  from_next = rows_from_side(triangle, outline.side, corner)
  from_previous = rows_from_side(triangle, outline.side, corner.previous())
  from_next >= 0 and (from_next >= bite.before or from_previous >= bite.after)
}

// No diamond is cut by the outline: it's either all inside or all outside.
pub proof fn tiles_fit_the_outline(pile: Pile, tile: Tile, a: Triangle, b: Triangle) {
  require is_exposed(pile, tile) and covers(tile, a) and covers(tile, b)
  claim is_paved(pile.outline, a) == is_paved(pile.outline, b)
}

// Every diamond of the pavement, once. Each has just one triangle that points right.
pub fn tiles_of(pile: Pile) -> List<Tile> {
  side = pile.outline.side
  var tiles = List<Tile>()
  for u in -side..side {
    for v in -side..side {
      triangle = Triangle { u, v, points_right: true }
      if is_paved(pile.outline, triangle) { tiles.push(tile_at(pile, triangle)) }
    }
  }

  tiles
}

// The stacks whose tops are on the pavement. A bite may hide a top, along with its pin.
pub fn stacks_in_view(pile: Pile, is_wanted: fn(Stack) -> Bool) -> List<Stack> {
  claim every stack in result { pile.outline.has(stack) }

  var stacks = List<Stack>()
  for x in 0..pile.outline.side {
    for y in 0..pile.outline.side {
      stack = Stack { x, y }
      if is_wanted(stack) and is_paved(pile.outline, half_of_top(pile, stack)) {
        stacks.push(stack)
      }
    }
  }

  stacks
}

pub fn half_of_top(pile: Pile, stack: Stack) -> Triangle {
  Triangle { u: stack.x - pile.height(stack), v: stack.y - pile.height(stack), points_right: true }
}
