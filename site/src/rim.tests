import ./outline { Side }
import ./plane { place_of }
import ./tiling { Triangle, is_paved }

test "the rim that's drawn has just the paved triangles inside it" (
  side: Side,
  bites: [(u8, u8); 6],
) {
  var bitten = Outline.hexagon(side)
  for corner in Corner.all {
    (before, after) = bites[Int(corner)]
    bitten = bitten.with_bite(corner, Int(before) % (side / 2 + 1), Int(after) % (side / 2 + 1))
  }

  rim = Rim.of(bitten)
  for u in -side - 1..=side {
    for v in -side - 1..=side {
      for points_right in [true, false] {
        inside = if points_right { vec2(0.7, 0.3) } else { vec2(0.3, 0.7) }
        depth = rim.depth_at(place_of(vec2(F32(u), F32(v)) + inside))
        expect (depth > 0) == is_paved(bitten, Triangle { u, v, points_right })
      }
    }
  }
}
