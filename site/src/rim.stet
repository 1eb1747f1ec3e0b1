// Where an outline lies in the plane of the picture. A corner is always one of the hexagon's six,
// bitten or not, and the polygon that goes round the bites has points.
import math { tau }
import shading { Vec2, direction, vec2 }
import ./outline { Corner, Outline }
import ./plane { lattice_point, row_gap }

// Going clockwise, the outline leaves one side at `start`, turns in the `crook` of the bite, and
// joins the next side at `end`. With no bite, all three are at the corner.
pub data Notch { start: Vec2, crook: Vec2, end: Vec2 }

pub fn notch_at(outline: Outline, corner: Corner) -> Notch {
  (way, bite) = (toward(corner), outline.bite(corner))
  tip = way * F32(outline.side)
  back = (toward(corner.previous()) - way) * F32(bite.before)
  ahead = (toward(corner.next()) - way) * F32(bite.after)
  Notch { start: tip + back, crook: tip + back + ahead, end: tip + ahead }
}

// The way to a corner from the middle of the hexagon.
fn toward(corner: Corner) -> Vec2 { direction((F32(Int(corner)) - 1.5) * tau / 6) }

// The outline's eighteen points, clockwise.
pub fn polygon_of(outline: Outline) -> List<Vec2> {
  var points = List<Vec2>()
  for corner in Corner.all {
    notch = notch_at(outline, corner)
    points.extend([notch.start, notch.crook, notch.end])
  }

  points
}

// An outline, in the form that shaders read.
pub data Rim { side: F32, bites: [Vec2; 6] }

pub fn Rim.of(outline: Outline) -> Rim {
  var bites = [Vec2.zero(); 6]
  for corner in Corner.all {
    bite = outline.bite(corner)
    bites[Int(corner)] = vec2(F32(bite.before), F32(bite.after))
  }

  Rim { side: F32(outline.side), bites }
}

// How many rows a place is inside each side of a hexagon, starting from the one at its upper right.
pub fn rows_from_sides(side: F32, place: Vec2) -> [F32; 6] {
  point = lattice_point(place)
  (u, v) = (point.x, point.y)
  [side + v, side - u + v, side - u, side - v, side + u - v, side + u]
}

// How far a place is inside the outline. It's negative outside.
pub fn Rim.depth_at(self, place: Vec2) -> F32 {
  rows = rows_from_sides(@side, place)
  var least = @side
  for k in 0..6 {
    from_bite = max(rows[k] - @bites[k].x, rows[(k + 5) % 6] - @bites[k].y)
    least = min(least, min(rows[k], from_bite))
  }

  least * row_gap
}

// Whether a place is on the pavement, or at most a tile from it. The rim's depth alone would reach
// twice that far beyond a sharp point. The cursor can be exactly a tile away, which still counts.
pub fn is_by_pavement(outline: Outline, place: Vec2) -> Bool {
  if Rim.of(outline).depth_at(place) >= 0 { return true }
  points = polygon_of(outline)
  for at, from in points {
    if distance_to_edge(place, from, points[(at + 1) % points.size]) < 1.001 { return true }
  }

  false
}

fn distance_to_edge(place: Vec2, from: Vec2, to: Vec2) -> F32 {
  along = (to - from).normalize_or_zero()
  nearest = from + along * (place - from).dot(along).clamp(0, (to - from).length())
  (place - nearest).length()
}
