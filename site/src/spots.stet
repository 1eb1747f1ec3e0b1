// What the picture knows of each vertex of the lattice. It's worked out on the GPU in every frame.
import gpu
import graphics { Grid }
import shading { Vec2, mix, noise, saturate, smoothstep, vec2 }
import ./glimpses { Glimpses }
import ./outline { Stack, longest_side }
import ./pile { Pile }
import ./plane { span }
import ./tiling { Coordinate, reach }

// `level` is tiling.level, except that 3.5 means three whole cubes and the lower half of a fourth.
// `relief` is above 0 where the pile juts out, and below 0 in a hollow.
pub data Spot { level: F32 = 0, relief: F32 = 0 }

// A stack's heights in the last three glimpses, and how far it has got between them.
data Column { older: F32 = 0, previous: F32 = 0, latest: F32 = 0, eased: F32 = 0 }

// The heights that a stack may be drawn at.
data Leeway { least: F32 = 0, most: F32 = longest_side }

// `shown` has the heights that are drawn, and `least_along_x` is a step on the way to them.
pub type Spots {
  columns: Grid<Column>,
  leeways: Grid<Leeway>,
  least_along_x: Grid<F32>,
  shown: Grid<F32>,
  levels: Grid<F32>,
  pub readonly grid: Grid<Spot>,
}
  where columns.cells.size == longest_side * longest_side
    and leeways.cells.size == longest_side * longest_side
    and levels.width == span
    and levels.height == span

pub fn Spots.new() -> Spots {
  Spots {
    columns: Grid.filled(longest_side, longest_side, Column {}),
    leeways: Grid.filled(longest_side, longest_side, Leeway {}),
    least_along_x: Grid.filled(longest_side, longest_side, F32(0)),
    shown: Grid.filled(longest_side, longest_side, F32(0)),
    levels: Grid.filled(span, span, F32(0)),
    grid: Grid.filled(span, span, Spot {}),
  }
}

pub fn Spots.load(edit self, glimpses: Glimpses) {
  columns = List.filled_by(longest_side * longest_side, at => {
    stack = Stack { x: at % longest_side, y: at / longest_side }
    Column {
      older: F32(glimpses.older.height(stack)),
      previous: F32(glimpses.previous.height(stack)),
      latest: F32(glimpses.latest.height(stack)),
    }
  })

  @columns.cells = gpu.Buffer.of(columns)
}

// The glimpses may be older than a bite or a pin, which the picture has to keep to at once. A
// pinned stack also holds up all those that are behind it.
pub fn Spots.confine(edit self, pile: Pile) {
  var leeways = List.filled(longest_side * longest_side, Leeway {})
  for y in reverse 0..longest_side {
    for x in reverse 0..longest_side {
      (stack, at) = (Stack { x, y }, y * longest_side + x)
      var least = F32(pile.outline.least(stack)), most = F32(pile.outline.most(stack))
      if pile.is_pinned(stack) {
        (least, most) = (F32(pile.height(stack)), F32(pile.height(stack)))
      }

      if x + 1 < longest_side { least = max(least, leeways[at + 1].least) }
      if y + 1 < longest_side { least = max(least, leeways[at + longest_side].least) }
      leeways[at] = Leeway { least, most }
    }
  }

  @leeways.cells = gpu.Buffer.of(leeways)
}

// Each part of the floor runs late by its own amount, so the changes roll across it in waves.
pub fn Spots.animate(edit self, progress: F32, time: F32) {
  drift = vec2((time * 0.2).sin(), (time * 0.2).cos()) * 1.5
  @columns.update((x, y, edit column) => {
    delay = noise(vec2(F32(x), F32(y)) * 0.13 + drift)
    leeway = @leeways.at(x, y)
    column.eased = max(leeway.least, min(column.height_at(progress - delay), leeway.most))
  })

  @keep_stairs()
  @levels.update((x, y, edit level) => { level = level_behind(@shown, x - reach, y - reach) })
  @grid.update((x, y, edit spot) => {
    level = @levels.at(x, y)
    spot = Spot { level, relief: (level - mean_around(@levels, x, y)) * 2 }
  })
}

// A stack that runs early could rise above one that's behind it, and its top would overlap that
// one's. So each is drawn no taller than any that's behind it.
fn Spots.keep_stairs(edit self) {
  @least_along_x.update((x, y, edit least) => {
    least = @columns.at(x, y).eased
    for behind in 0..x { least = min(least, @columns.at(behind, y).eased) }
  })

  @shown.update((x, y, edit least) => {
    least = @least_along_x.at(x, y)
    for behind in 0..y { least = min(least, @least_along_x.at(x, behind)) }
  })
}

// `time` runs from -1 at the previous glimpse to 1 at the next one.
fn Column.height_at(self, time: F32) -> F32 {
  if time < 0 { return mix(@older, @previous, smoothstep(-1, -0.5, time)) }
  mix(@previous, @latest, smoothstep(0, 0.5, time))
}

fn level_behind(heights: Grid<F32>, u: Coordinate, v: Coordinate) -> F32 {
  (first, last) = (max(0, -min(u, v)), longest_side - max(u, v))
  for z in first..last {
    filled = saturate(heights.at(u + z, v + z) - F32(z))
    if filled < 1 { return F32(z) + filled }
  }

  F32(max(first, last))
}

fn mean_around(levels: Grid<F32>, x: Size, y: Size) -> F32 {
  behind = levels.at(x - 1, y) + levels.at(x, y - 1) + levels.at(x - 1, y - 1)
  ahead = levels.at(x + 1, y) + levels.at(x, y + 1) + levels.at(x + 1, y + 1)
  (behind + ahead) / 6
}

pub fn spot_at(spots: Grid<Spot>, vertex: Vec2) -> Spot {
  spots.at(index_of(vertex.x), index_of(vertex.y))
}

fn index_of(coordinate: F32) -> Int { (coordinate + F32(reach) + 0.5).to_int_clamped(0, span - 1) }
